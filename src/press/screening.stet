// Gives a verdict on each pixel of a block's tiles: roughly if the screen has a rough version, and
// otherwise exactly.
part of press

// Screens the tiles that have only spots.
inline fn judge_spots(
  rough: RoughScreen,
  tiles: Tiles,
  spots: Spots,
  sites: Sites,
  edit verdicts: Verdicts,
  scene: ProofOnly<Scene>,
) {
  proved require rough.has_spots(spots),
    scene.is_near_coverages(spots.tones),
    scene.has_sites(rough, tiles, spots, sites)

  claim every tile in 0..block_tiles {
    if has(tiles, tile) and has(spots.tiles, tile) {
      scene.is_judged(rough, sites[tile], tile, side, verdicts)
    }
  }

  var left = tiles & spots.tiles
  while left != 0 {
    invariant every tile in 0..block_tiles {
      if has(left, tile) {
        has(tiles, tile) and has(spots.tiles, tile)
      } else {
        not (has(tiles, tile) and has(spots.tiles, tile))
          or scene.is_judged(rough, sites[tile], tile, side, verdicts)
      }
    }

    tile = take_tile(edit left)
    rough.judge_spots(sites[tile], tile, spots, edit verdicts)
    proof spots_are_judged(scene, rough, sites[tile], tile, spots.tones, verdicts)
  }
}

// Screens a tile, given ceilings that are at most `tone_slack` over its tones.
inline fn Press.judge_tile(
  self,
  rough: RoughScreen,
  block: Block,
  site: Site,
  tile: Tile,
  tone_slack: u16,
  edit ceilings: Rows,
  edit verdicts: Verdicts,
  scene: ProofOnly<Scene>,
) {
  proved require @draws(scene, block), rough.can_judge(site)
  proved require scene.is_over_tones(tile, block.rows, ceilings, tone_slack)

  claim scene.is_judged(rough, site, tile, block.rows, verdicts),
    verdicts.same_except(old verdicts, tile)

  (slack, may_be_lighter) = @adjust_roughly(block, tile, tone_slack, edit ceilings, scene)
  rough.judge(site, tile, ceilings, slack, edit verdicts)
  if may_be_lighter is some(pixels) {
    spec before = verdicts
    verdicts.doubt_ink(tile, pixels)
    proof held_ceilings_are_judged(
      scene, rough, site, tile, block.rows, ceilings, slack, pixels, before, verdicts,
    )
  } else {
    proof ceilings_are_judged(scene, rough, site, tile, block.rows, ceilings, slack, verdicts)
  }
}

// Paints and screens the tiles that have more than spots.
inline fn Press.judge_others(
  self,
  rough: RoughScreen,
  cover: Cover,
  block: Block,
  tiles: Tiles,
  spots: Spots,
  coats: [Coat],
  sites: Sites,
  edit tones: Rows,
  edit verdicts: Verdicts,
) {
  spec scene = @scene(cover, block)
  proved require @can_draw(cover, block), scene.has_coats(cover, block, coats, cover.layers.size)
  proved require scene.has_sites(rough, tiles, spots, sites),
    every tile in 0..block_tiles { has(spots.tiles, tile) or not has(spots.are_clear, tile) }
  proved require every tile in 0..block_tiles {
    if has(tiles, tile) and has(spots.tiles, tile) {
      scene.is_judged(rough, sites[tile], tile, block.rows, verdicts)
    }
  }

  claim every tile in 0..block_tiles {
    if has(tiles, tile) {
      scene.is_judged(rough, sites[tile], tile, block.rows, verdicts)
    }
  }

  var left = tiles & ~spots.tiles
  while left != 0 {
    invariant every tile in 0..block_tiles {
      if has(left, tile) {
        has(tiles, tile) and not has(spots.tiles, tile)
      } else {
        not has(tiles, tile) or scene.is_judged(rough, sites[tile], tile, block.rows, verdicts)
      }
    }

    tile = take_tile(edit left)
    slack = @paint(cover, block, tile, coats, may_estimate: true, edit tones)
    @judge_tile(
      rough,
      block,
      sites[tile],
      tile,
      slack,
      edit tones,
      edit verdicts,
      proof_only(scene),
    )
  }
}

// Puts in doubt the pixels at the edges of cells, after which no verdict is wrong.
inline fn doubt_edges(
  rough: RoughScreen,
  tiles: Tiles,
  sites: Sites,
  edit verdicts: Verdicts,
  scene: ProofOnly<Scene>,
  rows: ProofOnly<Int>,
) {
  proved require rough.grid.screen == scene.plate.screen,
    every tile in 0..block_tiles {
      if has(tiles, tile) {
        scene.is_at(sites[tile], tile) and scene.is_judged(rough, sites[tile], tile, rows, verdicts)
      }
    }

  claim every tile in 0..block_tiles {
    if has(tiles, tile) {
      scene.is_allowed(tile, rows, sites[tile].siting.is_turned, verdicts)
    }
  }

  var left = tiles
  while left != 0 {
    invariant every tile in 0..block_tiles {
      if has(left, tile) {
        has(tiles, tile) and scene.is_judged(rough, sites[tile], tile, rows, verdicts)
      } else {
        not has(tiles, tile) or scene.is_allowed(tile, rows, sites[tile].siting.is_turned, verdicts)
      }
    }

    spec before = verdicts
    tile = take_tile(edit left)
    rough.doubt_edges(sites[tile], tile, edit verdicts)
    proof edges_are_doubted(scene, rough, sites[tile], tile, rows, before, verdicts)
  }
}

// Screens some of a block's tiles, and returns those whose verdicts are about their clear pixels.
fn Press.screen_roughly(
  self,
  rough: RoughScreen,
  cover: Cover,
  block: Block,
  tiles: Tiles,
  tones: Planes,
  coats: [Coat],
  edit scratch: Scratch,
) -> Tiles {
  spec scene = @scene(cover, block)
  proved require @can_draw(cover, block), rough.grid.screen == @plate.screen
  proved require scene.has_coats(cover, block, coats, cover.layers.size), scene.is_near(tones)

  claim every tile in 0..block_tiles {
    if has(tiles, tile) {
      scene.is_allowed(tile, block.rows, has(result, tile), scratch.verdicts)
    }
  }

  claim every tile in 0..block_tiles {
    if has(result, tile) { scene.coverage_at(tile, 0, 0) > 0 }
  }

  spots = rough.spots(@adjust_planes(tones, proof_only(scene)))
  proof dark_tiles_have_ink(scene, rough, spots)
  rough.find_sites(block.x, block.y, tiles, spots, edit scratch.sites)
  judge_spots(rough, tiles, spots, scratch.sites, edit scratch.verdicts, proof_only(scene))
  @judge_others(
    rough,
    cover,
    block,
    tiles,
    spots,
    coats,
    scratch.sites,
    edit scratch.tones,
    edit scratch.verdicts,
  )
  doubt_edges(
    rough,
    tiles,
    scratch.sites,
    edit scratch.verdicts,
    proof_only(scene),
    proof_only(block.rows),
  )
  spots.are_clear
}

// Works out the tone and the threshold of every pixel in some of a block's tiles.
fn Press.screen_exactly(
  self,
  cover: Cover,
  block: Block,
  tiles: Tiles,
  coats: [Coat],
  edit scratch: Scratch,
) {
  spec scene = @scene(cover, block)
  proved require @can_draw(cover, block), scene.has_coats(cover, block, coats, cover.layers.size)

  claim every tile in 0..block_tiles {
    if has(tiles, tile) { scene.is_allowed(tile, block.rows, false, scratch.verdicts) }
  }

  var left = tiles
  while left != 0 {
    invariant every tile in 0..block_tiles {
      not has(tiles, tile)
        or has(left, tile)
        or scene.is_allowed(tile, block.rows, false, scratch.verdicts)
    }

    tile = take_tile(edit left)
    _ = @paint(cover, block, tile, coats, may_estimate: false, edit scratch.tones)
    @adjust_exactly(block, tile, edit scratch.tones, proof_only(scene))
    @screen_tile(block, tile, scratch.tones, edit scratch.verdicts, proof_only(scene))
  }
}

inline fn Press.screen_tile(
  self,
  block: Block,
  tile: Tile,
  tones: Rows,
  edit verdicts: Verdicts,
  scene: ProofOnly<Scene>,
) {
  proved require scene.plate.screen == @plate.screen,
    scene.area.x == block.x,
    scene.area.y == block.y,
    block.rows <= side
  proved require every row in 0..block.rows {
    every k in 0..side { tones[row][k] == scene.coverage_at(tile, row, k) }
  }

  claim scene.is_allowed(tile, block.rows, false, verdicts),
    verdicts.same_except(old verdicts, tile)

  for row in 0..block.rows {
    invariant scene.is_allowed(tile, row, false, verdicts)
      and verdicts.same_except(old verdicts, tile)

    word = @plate.screen.ink_run(u32(block.x + tile * side), u32(block.y + row), tones[row])
    proof exact_word_is_allowed(scene, tile, row, word)
    verdicts.put(tile, row, Verdict { surely: word, maybe: word, in_doubt: 0 })
  }
}
