// Why no verdict on a block is wrong, and so why it ends up with just the plate's pixels.
part of press

spec fn Scene.is_at(self, site: Site, tile: Tile) -> Bool {
  site.siting.x == @area.x + tile * side and site.siting.y == @area.y
}

spec fn Scene.has_sites(
  self,
  rough: RoughScreen,
  tiles: Tiles,
  spots: Spots,
  sites: Sites,
) -> Bool {
  every tile in 0..block_tiles {
    if has(tiles, tile) {
      rough.suits(sites[tile], spots, tile) and @is_at(sites[tile], tile)
    }
  }
}

spec fn Scene.is_row_judged(
  self,
  rough: RoughScreen,
  site: Site,
  tile: Tile,
  row: Lane,
  verdict: Verdict,
) -> Bool {
  opaque

  every k in 0..side {
    rough.is_right(site, row, k, @coverage_at(tile, row, k), verdict)
  }
}

// True if a tile's verdicts are right, except at the edges of cells.
spec fn Scene.is_judged(
  self,
  rough: RoughScreen,
  site: Site,
  tile: Tile,
  rows: Int,
  verdicts: Verdicts,
) -> Bool {
  every row in 0..min(rows, side) {
    @is_row_judged(rough, site, tile, row, verdicts.at(tile, row))
  }
}

spec fn Scene.is_row_allowed(
  self,
  tile: Tile,
  row: Lane,
  is_turned: Bool,
  verdict: Verdict,
) -> Bool {
  opaque

  every k in 0..side { verdict.allows(k, @inks(tile, row, k) != is_turned) }
}

// True if each verdict in a tile allows the plate's answer, or its opposite if the tile is turned.
spec fn Scene.is_allowed(self, tile: Tile, rows: Int, is_turned: Bool, verdicts: Verdicts) -> Bool {
  every row in 0..min(rows, side) {
    @is_row_allowed(tile, row, is_turned, verdicts.at(tile, row))
  }
}

// True if each tile's plane admits all of its coverages.
spec fn Scene.is_near_coverages(self, planes: Planes) -> Bool {
  opaque

  every tile in 0..block_tiles {
    every row in 0..side {
      every k in 0..side { planes.at(tile).admits(row, k, @coverage_at(tile, row, k)) }
    }
  }
}

proof fn dark_tiles_have_ink(scene: Scene, rough: RoughScreen, spots: Spots) {
  require rough.has_spots(spots), scene.is_near_coverages(spots.tones)

  claim every tile in 0..block_tiles {
    if has(spots.are_clear, tile) { scene.coverage_at(tile, 0, 0) > 0 and has(spots.tiles, tile) }
  } by {
    dark_spots_have_ink(rough, spots, tile, 0, 0, scene.coverage_at(tile, 0, 0))
  }
}

proof fn spots_are_judged(
  scene: Scene,
  rough: RoughScreen,
  site: Site,
  tile: Tile,
  tones: Planes,
  verdicts: Verdicts,
) {
  require scene.is_near_coverages(tones),
    every row in 0..side {
      rough.is_right_near(site, row, tones.at(tile), verdicts.at(tile, row))
    }

  claim scene.is_judged(rough, site, tile, side, verdicts)
}

proof fn row_edges_are_doubted(
  scene: Scene,
  rough: RoughScreen,
  site: Site,
  tile: Tile,
  row: Lane,
  before: Verdict,
  after: Verdict,
) {
  require rough.grid.screen == scene.plate.screen, scene.is_at(site, tile)
  require scene.is_row_judged(rough, site, tile, row, before),
    rough.doubts_edges(site, row, before, after)

  claim scene.is_row_allowed(tile, row, site.siting.is_turned, after)

  unfold scene.is_row_judged(rough, site, tile, row, before)
}

proof fn edges_are_doubted(
  scene: Scene,
  rough: RoughScreen,
  site: Site,
  tile: Tile,
  rows: Int,
  before: Verdicts,
  after: Verdicts,
) {
  require rough.grid.screen == scene.plate.screen,
    scene.is_at(site, tile),
    scene.is_judged(rough, site, tile, rows, before)
  require every row in 0..side {
    rough.doubts_edges(site, row, before.at(tile, row), after.at(tile, row))
  }

  claim scene.is_allowed(tile, rows, site.siting.is_turned, after)

  prove every row in 0..min(rows, side) {
    scene.is_row_allowed(tile, row, site.siting.is_turned, after.at(tile, row))
  } by {
    row_edges_are_doubted(scene, rough, site, tile, row, before.at(tile, row), after.at(tile, row))
  }
}

proof fn exact_word_is_allowed(scene: Scene, tile: Tile, row: Lane, word: u32) {
  require every k in 0..side {
    has_bit(word, k)
      == (scene.plate.screen.threshold_at(scene.area.x + tile * side + k, scene.area.y + row)
        < scene.coverage_at(tile, row, k))
  }

  spec verdict = Verdict { surely: word, maybe: word, in_doubt: 0 }
  claim scene.is_row_allowed(tile, row, false, verdict)
}

// True if a word has just the plate's pixels in a row of a tile.
spec fn Scene.is_drawn(self, tile: Tile, row: Lane, word: u32) -> Bool {
  opaque

  every k in 0..side { has_bit(word, k) == @inks(tile, row, k) }
}

proof fn word_is_drawn(
  scene: Scene,
  survey: Survey,
  screened: Tiles,
  turned: Tiles,
  verdict: Verdict,
  sure: BlockBits,
  unsure: u32,
  inked: BlockBits,
  tile: Tile,
  row: Lane,
) {
  spec is_inverted = has(survey.solid, tile) or has(turned, tile)

  require scene.is_level(survey.clear, 0), scene.is_level(survey.solid, solid)
  require has(screened, tile) == not (has(survey.clear, tile) or has(survey.solid, tile))
  require if has(screened, tile) { scene.is_row_allowed(tile, row, has(turned, tile), verdict) }
  require if has(turned, tile) { scene.coverage_at(tile, 0, 0) > 0 }
  require verdict.reads_as(has(screened, tile), is_inverted, sure[row][tile], unsure),
    scene.adds_right_ink(sure, inked)
  require every k in 0..side { not has_bit(unsure, k) or scene.is_done(inked, tile, row, k) }

  claim scene.is_drawn(tile, row, inked[row][tile])

  prove every k in 0..side { has_bit(inked[row][tile], k) == scene.inks(tile, row, k) } by {
    unfold is_set(sure, tile, row, k)
  }
}
