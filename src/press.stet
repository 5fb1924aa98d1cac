// Draws a plate, which gives the rows of that ink's sheet.
//
// For each block it finds a plane that's near each tile's tones, screens the tiles roughly, and
// then works out exactly the few pixels that are left unsure.
part press/adjusting, press/painting, press/queue
part proofs/press
part proofs/press_adjusting
part proofs/press_blocks
part proofs/press_points
part proofs/press_strips

import masks
import cpu/simd512
import ./cover { Area, Cover, Layer, Piece, piece_is_its_layer, skipped_layers_dont_show }
import ./curve { CurveTable }
import ./fill { Fill, over }
import ./geometry { Extent }
import ./grid { Site, Sites }
import ./mesh { Mesh }
import ./plane { Ceiling, Ceilings, Plane, Planes, endless_slack, unknown }
import ./plate { Plate, tone_after }
import ./rough {
  RoughScreen, Spots, Verdict, Verdicts, dark_spots_have_ink, doubted_ink_is_right, max_ceiling,
}

import ./tile {
  Bits, BlockBits, Lane, Points, Rows, Start, Tile, Tiles, block_tiles, block_width, full_row, has,
  max_points, side, take_tile,
}
import ./tone { Tone, solid }

// A plate that's ready to draw.
pub type Press { pub readonly plate: read Plate, rough: RoughScreen?, curve: CurveTable? }
  claim if @rough is some(rough) { rough.grid.screen == @plate.screen }
  claim if @curve is some(lookup) { @plate.curve == lookup.curve } else { @plate.curve.is_empty() }

pub fn Press.new(plate: Plate) -> Press {
  claim result.plate == plate

  Press {
    plate,
    rough: RoughScreen.of(plate.screen),
    curve: if plate.curve.is_empty() { none } else { CurveTable(plate.curve) },
  }
}

pub fn words_per_row(width: Extent) -> Int { width.ceil_div(side) }

// The block of a cover that's being drawn. Only its first tiles and rows may be on the sheet.
data Block { number: Int, x: Start, y: Start, tiles: Int, rows: Int }

// Space that each block of a strip uses in turn.
type Scratch { tones: Rows, sites: Sites, verdicts: Verdicts, inked: BlockBits, unsure: BlockBits }

// Screens the tiles that have only spots.
inline fn judge_spots(
  rough: RoughScreen,
  tiles: Tiles,
  spots: Spots,
  sites: Sites,
  edit verdicts: Verdicts,
  scene: ProofOnly<Scene>,
) {
  proved require rough.has_spots(spots),
    scene.is_near_coverages(spots.tones),
    scene.has_sites(rough, tiles, spots, sites)

  claim every tile in 0..block_tiles {
    if has(tiles, tile) and has(spots.tiles, tile) {
      scene.is_judged(rough, sites[tile], tile, side, verdicts)
    }
  }

  var left = tiles & spots.tiles
  while left != 0 {
    invariant every tile in 0..block_tiles {
      if has(left, tile) {
        has(tiles, tile) and has(spots.tiles, tile)
      } else {
        not (has(tiles, tile) and has(spots.tiles, tile))
          or scene.is_judged(rough, sites[tile], tile, side, verdicts)
      }
    }

    tile = take_tile(edit left)
    rough.judge_spots(sites[tile], tile, spots, edit verdicts)
    proof spots_are_judged(scene, rough, sites[tile], tile, spots.tones, verdicts)
  }
}

// Screens a tile, given ceilings that are at most `tone_slack` over its tones.
inline fn Press.judge_tile(
  self,
  rough: RoughScreen,
  block: Block,
  site: Site,
  tile: Tile,
  tone_slack: u16,
  edit ceilings: Rows,
  edit verdicts: Verdicts,
  scene: ProofOnly<Scene>,
) {
  proved require @draws(scene, block), rough.can_judge(site)
  proved require scene.is_over_tones(tile, block.rows, ceilings, tone_slack)

  claim scene.is_judged(rough, site, tile, block.rows, verdicts),
    verdicts.same_except(old verdicts, tile)

  (slack, may_be_lighter) = @adjust_roughly(block, tile, tone_slack, edit ceilings, scene)
  rough.judge(site, tile, ceilings, slack, edit verdicts)
  if may_be_lighter is some(pixels) {
    spec before = verdicts
    verdicts.doubt_ink(tile, pixels)
    proof held_ceilings_are_judged(
      scene, rough, site, tile, block.rows, ceilings, slack, pixels, before, verdicts,
    )
  } else {
    proof ceilings_are_judged(scene, rough, site, tile, block.rows, ceilings, slack, verdicts)
  }
}

// Paints and screens the tiles that have more than spots.
inline fn Press.judge_others(
  self,
  rough: RoughScreen,
  cover: Cover,
  block: Block,
  tiles: Tiles,
  spots: Spots,
  coats: [Coat],
  sites: Sites,
  edit tones: Rows,
  edit verdicts: Verdicts,
) {
  spec scene = @scene(cover, block)
  proved require @can_draw(cover, block), scene.has_coats(cover, block, coats, cover.layers.size)
  proved require scene.has_sites(rough, tiles, spots, sites),
    every tile in 0..block_tiles { has(spots.tiles, tile) or not has(spots.are_clear, tile) }
  proved require every tile in 0..block_tiles {
    if has(tiles, tile) and has(spots.tiles, tile) {
      scene.is_judged(rough, sites[tile], tile, block.rows, verdicts)
    }
  }

  claim every tile in 0..block_tiles {
    if has(tiles, tile) {
      scene.is_judged(rough, sites[tile], tile, block.rows, verdicts)
    }
  }

  var left = tiles & ~spots.tiles
  while left != 0 {
    invariant every tile in 0..block_tiles {
      if has(left, tile) {
        has(tiles, tile) and not has(spots.tiles, tile)
      } else {
        not has(tiles, tile) or scene.is_judged(rough, sites[tile], tile, block.rows, verdicts)
      }
    }

    tile = take_tile(edit left)
    slack = @paint(cover, block, tile, coats, may_estimate: true, edit tones)
    @judge_tile(
      rough,
      block,
      sites[tile],
      tile,
      slack,
      edit tones,
      edit verdicts,
      proof_only(scene),
    )
  }
}

// Puts in doubt the pixels at the edges of cells, after which no verdict is wrong.
inline fn doubt_edges(
  rough: RoughScreen,
  tiles: Tiles,
  sites: Sites,
  edit verdicts: Verdicts,
  scene: ProofOnly<Scene>,
  rows: ProofOnly<Int>,
) {
  proved require rough.grid.screen == scene.plate.screen,
    every tile in 0..block_tiles {
      if has(tiles, tile) {
        scene.is_at(sites[tile], tile) and scene.is_judged(rough, sites[tile], tile, rows, verdicts)
      }
    }

  claim every tile in 0..block_tiles {
    if has(tiles, tile) {
      scene.is_allowed(tile, rows, sites[tile].siting.is_turned, verdicts)
    }
  }

  var left = tiles
  while left != 0 {
    invariant every tile in 0..block_tiles {
      if has(left, tile) {
        has(tiles, tile) and scene.is_judged(rough, sites[tile], tile, rows, verdicts)
      } else {
        not has(tiles, tile) or scene.is_allowed(tile, rows, sites[tile].siting.is_turned, verdicts)
      }
    }

    spec before = verdicts
    tile = take_tile(edit left)
    rough.doubt_edges(sites[tile], tile, edit verdicts)
    proof edges_are_doubted(scene, rough, sites[tile], tile, rows, before, verdicts)
  }
}

// Screens some of a block's tiles, and returns those whose verdicts are about their clear pixels.
fn Press.screen_roughly(
  self,
  rough: RoughScreen,
  cover: Cover,
  block: Block,
  tiles: Tiles,
  tones: Planes,
  coats: [Coat],
  edit scratch: Scratch,
) -> Tiles {
  spec scene = @scene(cover, block)
  proved require @can_draw(cover, block), rough.grid.screen == @plate.screen
  proved require scene.has_coats(cover, block, coats, cover.layers.size), scene.is_near(tones)

  claim every tile in 0..block_tiles {
    if has(tiles, tile) {
      scene.is_allowed(tile, block.rows, has(result, tile), scratch.verdicts)
    }
  }

  claim every tile in 0..block_tiles {
    if has(result, tile) { scene.coverage_at(tile, 0, 0) > 0 }
  }

  spots = rough.spots(@adjust_planes(tones, proof_only(scene)))
  proof dark_tiles_have_ink(scene, rough, spots)
  rough.find_sites(block.x, block.y, tiles, spots, edit scratch.sites)
  judge_spots(rough, tiles, spots, scratch.sites, edit scratch.verdicts, proof_only(scene))
  @judge_others(
    rough,
    cover,
    block,
    tiles,
    spots,
    coats,
    scratch.sites,
    edit scratch.tones,
    edit scratch.verdicts,
  )
  doubt_edges(
    rough,
    tiles,
    scratch.sites,
    edit scratch.verdicts,
    proof_only(scene),
    proof_only(block.rows),
  )
  spots.are_clear
}

// Works out the tone and the threshold of every pixel in some of a block's tiles.
fn Press.screen_exactly(
  self,
  cover: Cover,
  block: Block,
  tiles: Tiles,
  coats: [Coat],
  edit scratch: Scratch,
) {
  spec scene = @scene(cover, block)
  proved require @can_draw(cover, block), scene.has_coats(cover, block, coats, cover.layers.size)

  claim every tile in 0..block_tiles {
    if has(tiles, tile) { scene.is_allowed(tile, block.rows, false, scratch.verdicts) }
  }

  var left = tiles
  while left != 0 {
    invariant every tile in 0..block_tiles {
      not has(tiles, tile)
        or has(left, tile)
        or scene.is_allowed(tile, block.rows, false, scratch.verdicts)
    }

    tile = take_tile(edit left)
    _ = @paint(cover, block, tile, coats, may_estimate: false, edit scratch.tones)
    @adjust_exactly(block, tile, edit scratch.tones, proof_only(scene))
    @screen_tile(block, tile, scratch.tones, edit scratch.verdicts, proof_only(scene))
  }
}

inline fn Press.screen_tile(
  self,
  block: Block,
  tile: Tile,
  tones: Rows,
  edit verdicts: Verdicts,
  scene: ProofOnly<Scene>,
) {
  proved require scene.plate.screen == @plate.screen,
    scene.area.x == block.x,
    scene.area.y == block.y,
    block.rows <= side
  proved require every row in 0..block.rows {
    every k in 0..side { tones[row][k] == scene.coverage_at(tile, row, k) }
  }

  claim scene.is_allowed(tile, block.rows, false, verdicts),
    verdicts.same_except(old verdicts, tile)

  for row in 0..block.rows {
    invariant scene.is_allowed(tile, row, false, verdicts)
      and verdicts.same_except(old verdicts, tile)

    word = @plate.screen.ink_run(u32(block.x + tile * side), u32(block.y + row), tones[row])
    proof exact_word_is_allowed(scene, tile, row, word)
    verdicts.put(tile, row, Verdict { surely: word, maybe: word, in_doubt: 0 })
  }
}

// Leaves a block's pixels in `scratch.inked`.
fn Press.draw_block(
  self,
  cover: Cover,
  block: Block,
  edit coats: List<Coat>,
  edit scratch: Scratch,
) {
  spec scene = @scene(cover, block)
  proved require @can_draw(cover, block)

  claim every row in 0..block.rows {
    every tile in 0..block.tiles { scene.is_drawn(tile, row, scratch.inked[row][tile]) }
  }

  survey = @survey(cover, block, edit coats)
  screened = u16((1 << block.tiles) - 1) & ~(survey.clear | survey.solid)
  var turned: Tiles = 0
  if @rough is some(rough) {
    turned = @screen_roughly(rough, cover, block, screened, survey.tones, coats, edit scratch)
  } else {
    @screen_exactly(cover, block, screened, coats, edit scratch)
  }

  spec verdicts = scratch.verdicts
  scratch.verdicts.read(screened, survey.solid | turned, edit scratch.inked, edit scratch.unsure)
  spec sure = scratch.inked
  @settle_all(cover, block, scratch.unsure, edit scratch.inked)
  prove every row in 0..block.rows {
    every tile in 0..block.tiles { scene.is_drawn(tile, row, scratch.inked[row][tile]) }
  } by {
    word_is_drawn(
      scene,
      survey,
      screened,
      turned,
      verdicts.at(tile, row),
      sure,
      scratch.unsure[row][tile],
      scratch.inked,
      tile,
      row,
    )
  }
}

// Copies a block's pixels to a strip whose rows are `stride` words apart.
simd fn store(inked: BlockBits, block: Block, stride: Int, edit words: [u32]) {
  proved require 0 < block.tiles <= block_tiles, block.x / side + block.tiles <= stride
  proved require block.rows == words.size / stride, block.rows <= side

  claim has_block(old words, words, stride, block, inked, block.rows)

  simd512.enable()
  for row in 0..block.rows {
    at = row * stride + block.x / side
    if block.tiles == block_tiles {
      words[at..at + block_tiles].copy_from(inked[row])
    } else {
      for tile in 0..block.tiles { words[at + tile] = inked[row][tile] }
    }
  }
}

// Clears each row's bits after the last column.
fn trim(width: Extent, edit words: [u32]) {
  spec apart = words_per_row(width)
  claim is_trimmed(old words, words, apart, full_row >> (apart * side - width), words.size / apart)

  stride = words_per_row(width)
  kept = full_row >> (stride * side - width)
  for row in 0..words.size / stride {
    invariant is_trimmed(old words, words, stride, kept, row)

    words[row * stride + stride - 1] &= kept
  }
}

// A strip's pixel. Each row takes `words_per_row` words, and column x is bit x % 32 of word x / 32.
pub spec fn is_inked(words: [u32], width: Extent, x: Int, row: Int) -> Bool {
  has_bit(words.get(row * words_per_row(width) + x / side) else 0, x % side)
}

// Draws the rows of a strip, which is at most a tile high. The bits after the last column are
// clear.
pub fn Press.draw_strip(self, width: Extent, top: Start, edit cover: Cover, edit words: [u32]) {
  require words.size <= side * words_per_row(width), cover.layers.size == @plate.fills.size

  claim cover.layers == old cover.layers
  claim every row in 0..words.size / words_per_row(width) {
    every x in 0..words_per_row(width) * side {
      is_inked(words, width, x, row) == (x < width and @plate.inks(cover.layers, x, top + row))
    }
  }

  stride = words_per_row(width)
  rows = words.size / stride
  blank: BlockBits = [[0; block_tiles]; side]
  var scratch = Scratch {
    tones: [[0; side]; side],
    sites: grid.blank_sites(),
    verdicts: Verdicts(),
    inked: blank,
    unsure: blank,
  }

  var coats = List<Coat>(), done = 0
  while done < stride {
    invariant @has_drawn(cover.layers, top, stride, words, done)

    cover.find(done * side, top, (stride - done).ceil_div(block_tiles))
    spec first = done
    for number in 0..cover.block_count() {
      invariant done == min(first + number * block_tiles, stride)

      tiles = min(block_tiles, stride - done)
      block = Block { number, x: done * side, y: top, tiles, rows }
      @draw_block(cover, block, edit coats, edit scratch)
      spec before = copy words
      store(scratch.inked, block, stride, edit words)
      proof block_is_drawn(self, cover, block, scratch.inked, stride, before, words, done)
      done += tiles
    }
  }

  spec drawn = copy words
  trim(width, edit words)
  prove every row in 0..rows {
    every x in 0..stride * side {
      is_inked(words, width, x, row) == (x < width and @plate.inks(cover.layers, x, top + row))
    }
  } by {
    pixel_is_in_place(self, cover.layers, width, top, drawn, words, row, x)
  }
}
