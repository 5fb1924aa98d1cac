// Why ceilings over a tile's tones become ones over its coverages, with a curve and a mesh.
part of press

// True if a scene is of this press's plate, at this block.
spec fn Press.draws(self, scene: Scene, block: Block) -> Bool {
  identical(scene.plate, @plate)
    and scene.area.x == block.x
    and scene.area.y == block.y
    and 0 <= block.rows <= side
}

// True if each ceiling in a tile's first rows is at most `slack` over its tone.
spec fn Scene.is_over_tones(self, tile: Tile, rows: Int, ceilings: Rows, slack: u16) -> Bool {
  rows <= side and slack <= most_slack and every row in 0..rows {
    every k in 0..side {
      @tone_at(tile, row, k) <= ceilings[row][k] <= @tone_at(tile, row, k) + slack
    }
  }
}

// Likewise, over the coverage that the curve gives its tone.
spec fn Scene.is_over_corrected(self, tile: Tile, rows: Int, ceilings: Rows, slack: u16) -> Bool {
  rows <= side and every row in 0..rows {
    every k in 0..side {
      corrected = @corrected_at(tile, row, k)
      corrected <= ceilings[row][k] <= min(corrected + slack, max_ceiling)
    }
  }
}

// Likewise, over what its threshold is compared with. Those that may be lighter have no lower
// bound.
spec fn Scene.is_over_held(
  self,
  tile: Tile,
  rows: Int,
  ceilings: Rows,
  slack: u16,
  may_be_lighter: Bits,
) -> Bool {
  rows <= side and every row in 0..rows {
    every k in 0..side {
      coverage = @coverage_at(tile, row, k)
      coverage <= ceilings[row][k] <= solid
        and (slack > 0 and has_bit(may_be_lighter[row], k) or ceilings[row][k] <= coverage + slack)
    }
  }
}

spec fn is_screened(
  rough: RoughScreen,
  site: Site,
  tile: Tile,
  ceilings: Rows,
  slack: u16,
  verdicts: Verdicts,
) -> Bool {
  every row in 0..side {
    rough.is_right_under(site, row, ceilings[row], slack, verdicts.at(tile, row))
  }
}

proof fn ceilings_are_judged(
  scene: Scene,
  rough: RoughScreen,
  site: Site,
  tile: Tile,
  rows: Int,
  ceilings: Rows,
  slack: u16,
  verdicts: Verdicts,
) {
  require scene.plate.mesh is none, scene.is_over_corrected(tile, rows, ceilings, slack)
  require is_screened(rough, site, tile, ceilings, slack, verdicts)

  claim scene.is_judged(rough, site, tile, rows, verdicts)
}

proof fn held_ceilings_are_judged(
  scene: Scene,
  rough: RoughScreen,
  site: Site,
  tile: Tile,
  rows: Int,
  ceilings: Rows,
  slack: u16,
  may_be_lighter: Bits,
  before: Verdicts,
  after: Verdicts,
) {
  require scene.is_over_held(tile, rows, ceilings, slack, may_be_lighter), not site.siting.is_turned
  require is_screened(rough, site, tile, ceilings, slack, before)
  require every row in 0..side {
    after.at(tile, row) == before.at(tile, row).with_ink_doubted(may_be_lighter[row])
  }

  claim scene.is_judged(rough, site, tile, rows, after)

  prove every row in 0..rows {
    every k in 0..side {
      rough.is_right(site, row, k, scene.coverage_at(tile, row, k), after.at(tile, row))
    }
  } by {
    (coverage, verdict) = (scene.coverage_at(tile, row, k), before.at(tile, row))
    doubted_ink_is_right(
      rough,
      site,
      row,
      k,
      coverage,
      ceilings[row][k],
      slack,
      verdict,
      may_be_lighter[row],
    )
  }
}
