// Draws a plate, which gives the rows of that ink's sheet.
//
// For each block it finds a plane that's near each tile's tones, screens the tiles roughly, and
// then works out exactly the few pixels that are left unsure.
part press/adjusting, press/painting
part proofs/press
part proofs/press_adjusting
part proofs/press_blocks
part proofs/press_points
part proofs/press_strips

import masks
import cpu/simd512
import ./cover { Area, Cover, Layer, Piece, piece_is_its_layer, skipped_layers_dont_show }
import ./curve { CurveTable }
import ./fill { Fill, over }
import ./geometry { Extent }
import ./grid { Site, Sites }
import ./mesh { Mesh }
import ./plane { Ceiling, Ceilings, Plane, Planes, endless_slack, unknown }
import ./plate { Plate, tone_after }
import ./rough {
  RoughScreen, Spots, Verdict, Verdicts, dark_spots_have_ink, doubted_ink_is_right, max_ceiling,
}

import ./tile {
  Bits, BlockBits, Lane, Points, Rows, Start, Tile, Tiles, block_tiles, block_width, full_row, has,
  max_points, side, take_tile,
}
import ./tone { Tone, solid }

// A plate that's ready to draw.
pub type Press { pub readonly plate: read Plate, rough: RoughScreen?, curve: CurveTable? }
  claim if @rough is some(rough) { rough.grid.screen == @plate.screen }
  claim if @curve is some(lookup) { @plate.curve == lookup.curve } else { @plate.curve.is_empty() }

pub fn Press.new(plate: Plate) -> Press {
  claim result.plate == plate

  Press {
    plate,
    rough: RoughScreen.of(plate.screen),
    curve: if plate.curve.is_empty() { none } else { CurveTable(plate.curve) },
  }
}

pub fn words_per_row(width: Extent) -> Int { width.ceil_div(side) }

// The block of a cover that's being drawn. Only its first tiles and rows may be on the sheet.
data Block { number: Int, x: Start, y: Start, tiles: Int, rows: Int }

// Unsure pixels that are waiting to be worked out.
data Queue { points: Points, count: Int }

// Returns those of a queue's points that a piece paints. `tiles` has the bit of each one's tile.
inline fn Queue.painted_by(
  self,
  cover: Cover,
  block: Block,
  piece: Piece,
  tiles: [u32; max_points],
) -> u16 {
  proved require cover.has_piece(block.number, piece), @is_in(block), @has_tiles(block, tiles)

  claim every at in 0..@count { has(result, at) == @is_painted(cover, block, piece, at) }

  waiting = u16((1 << @count) - 1)
  var covered = waiting & masks.bitmask_x16(at => (tiles[at] & u32(piece.part.whole)) != 0)
  var at_edge = waiting & masks.bitmask_x16(at => (tiles[at] & u32(piece.part.partial)) != 0)
  prove every at in 0..max_points { @is_sorted_out(cover, block, piece, at, covered, at_edge) } by {
    point_is_sorted_out(self, cover, block, piece, tiles, at, waiting, covered, at_edge)
  }

  while at_edge != 0 {
    invariant every at in 0..max_points {
      @is_sorted_out(cover, block, piece, at, covered, at_edge)
    }

    at = take_tile(edit at_edge)
    (x, row) = (@points.xs[at] - block.x, @points.ys[at] - block.y)
    word = cover.mask(piece, x / side)[row]
    covered |= u16((word >> (x % side)) & 1) << at
  }

  covered
}

// Paints a piece on the tones of a queue's points.
inline fn Press.paint_points(
  self,
  cover: Cover,
  block: Block,
  queue: Queue,
  piece: Piece,
  tiles: [u32; max_points],
  edit tones: [Tone; max_points],
) {
  spec scene = @scene(cover, block)
  proved require @can_draw(cover, block),
    cover.has_piece(block.number, piece),
    queue.is_in(block),
    queue.has_tiles(block, tiles)

  claim every at in 0..queue.count {
    scene.has_painted(cover, block, queue, piece, at, (old tones)[at], tones[at])
  }

  covered = queue.painted_by(cover, block, piece, tiles)
  if covered == 0 { return }
  var wanted = [Tone(0); max_points]
  @plate.fills[piece.layer].shade_points(queue.points, edit wanted)
  for at in 0..max_points {
    tone = if piece.overprints { max(tones[at], wanted[at]) } else { wanted[at] }
    tones[at] = if has(covered, at) { tone } else { tones[at] }
  }
}

// Returns those of a queue's points that should be inked.
inline fn Press.inked_points(self, cover: Cover, block: Block, queue: Queue) -> u16 {
  spec scene = @scene(cover, block)
  proved require @can_draw(cover, block), queue.is_in(block)

  claim every at in 0..queue.count { has(result, at) == scene.inks_point(block, queue, at) }

  var tones = [Tone(0); max_points], tiles = [u32(0); max_points]
  for at in 0..max_points {
    tiles[at] = u32(1) << (((queue.points.xs[at] -% i32(block.x)) >> 5) & 15)
  }

  var next = cover.lowest(block.number)
  proof points_start_clear(scene, block, queue, cover.layer_of(next), tones)
  while next is some(piece) {
    invariant scene.has_tones(block, queue, cover.layer_of(next), tones)

    spec under = tones
    @paint_points(cover, block, queue, piece, tiles, edit tones)
    next = cover.above(piece, proof_only(block.number))
    proof points_are_painted(scene, cover, block, queue, piece, under, tones, cover.layer_of(next))
  }

  proof points_have_their_tones(scene, block, queue, tones)
  @adjust_points(queue.points, edit tones)
  @plate.screen.ink_points(queue.points, tones)
}

// Inks one pixel of a block if `bit` is 1.
inline fn ink_pixel(edit inked: BlockBits, x: Int, row: Int, bit: u32) {
  proved require 0 <= x < block_width, 0 <= row < side, bit <= 1

  claim is_inked_at(old inked, inked, x / side, row, x % side, bit == 1)

  inked[row][x / side] |= bit << (x % side)
}

// Works out a queue's points, and inks those that should be.
simd fn Press.settle(self, cover: Cover, block: Block, queue: Queue, edit inked: BlockBits) {
  spec scene = @scene(cover, block)
  proved require @can_draw(cover, block), queue.is_in(block)

  claim scene.adds_right_ink(old inked, inked)
  claim every at in 0..queue.count { scene.is_point_done(block, queue, at, inked) }

  simd512.enable()
  found = @inked_points(cover, block, queue)
  for at in 0..queue.count {
    ink_pixel(
      edit inked,
      queue.points.xs[at] - block.x,
      queue.points.ys[at] - block.y,
      u32((found >> at) & 1),
    )
  }
}

// Adds a pixel to the queue, and settles that if it's then full.
inline fn Press.enqueue(
  self,
  cover: Cover,
  block: Block,
  tile: Tile,
  row: Lane,
  k: Lane,
  edit queue: Queue,
  edit inked: BlockBits,
) {
  spec scene = @scene(cover, block)
  proved require @can_draw(cover, block), queue.has_room(block)

  claim queue.has_room(block), scene.follows(block, old queue, old inked, queue, inked)
  claim scene.is_handled(block, queue, inked, tile, row, k)

  (queue.points.xs[queue.count], queue.points.ys[queue.count]) =
    (i32(block.x + tile * side + k), i32(block.y + row))
  queue.count += 1
  proof pixel_is_queued(scene, block, old queue, queue, inked, tile, row, k)
  if queue.count == max_points {
    spec full = queue
    @settle(cover, block, queue, edit inked)
    queue.count = 0
    proof queue_is_emptied(scene, block, full, old inked, queue, inked)
  }
}

// Adds a word's pixels to the queue.
inline fn Press.enqueue_word(
  self,
  cover: Cover,
  block: Block,
  tile: Tile,
  row: Lane,
  word: u32,
  edit queue: Queue,
  edit inked: BlockBits,
) {
  spec scene = @scene(cover, block)
  proved require @can_draw(cover, block), queue.has_room(block)

  claim queue.has_room(block), scene.follows(block, old queue, old inked, queue, inked)
  claim scene.is_word_handled(block, queue, inked, tile, row, word)

  var left = u64(word)
  while left != 0 {
    invariant queue.has_room(block) and scene.follows(block, old queue, old inked, queue, inked)

    invariant every k in 0..side {
      not has_bit(word, k)
        or has_bit(left, k)
        or scene.is_handled(block, queue, inked, tile, row, k)
    }

    k = take_bit(edit left)
    @enqueue(cover, block, tile, row, k, edit queue, edit inked)
  }
}

// Removes a word's lowest bit, and returns its place.
inline fn take_bit(edit word: u64) -> Int {
  proved require word != 0

  claim 0 <= result < 64, has_bit(old word, result)
  claim every k in 0..64 { has_bit(word, k) == (has_bit(old word, k) and k != result) }

  first = masks.first_set_bit(word)
  word = masks.clear_first_set_bit(word)
  first
}

// Adds the unsure pixels of four rows to the queue.
inline fn Press.enqueue_rows(
  self,
  cover: Cover,
  block: Block,
  first: Int,
  unsure: BlockBits,
  edit queue: Queue,
  edit inked: BlockBits,
) {
  spec scene = @scene(cover, block)
  proved require @can_draw(cover, block), queue.has_room(block), 0 <= first <= side - 4

  claim queue.has_room(block), scene.follows(block, old queue, old inked, queue, inked)
  claim every row in first..first + 4 {
    every tile in 0..block_tiles {
      scene.is_word_handled(block, queue, inked, tile, row, unsure[row][tile])
    }
  }

  var words = masks.bitmask_x64(at => unsure[first + at / block_tiles][at % block_tiles] != 0)
  prove every row in first..first + 4 {
    every tile in 0..block_tiles {
      has_bit(words, (row - first) * block_tiles + tile) or unsure[row][tile] == 0
    }
  }

  while words != 0 {
    invariant every row in first..first + 4 {
      every tile in 0..block_tiles {
        has_bit(words, (row - first) * block_tiles + tile)
          or scene.is_word_handled(block, queue, inked, tile, row, unsure[row][tile])
      }
    }

    at = take_bit(edit words)
    (row, tile) = (first + at / block_tiles, at % block_tiles)
    @enqueue_word(cover, block, tile, row, unsure[row][tile], edit queue, edit inked)
  }
}

// Works out the pixels that are unsure, which have to be clear in `inked`.
simd fn Press.settle_all(
  self,
  cover: Cover,
  block: Block,
  unsure: BlockBits,
  edit inked: BlockBits,
) {
  spec scene = @scene(cover, block)
  proved require @can_draw(cover, block)

  claim scene.adds_right_ink(old inked, inked)
  claim every row in 0..block.rows {
    every tile in 0..block_tiles {
      every k in 0..side {
        not has_bit(unsure[row][tile], k) or scene.is_done(inked, tile, row, k)
      }
    }
  }

  simd512.enable()
  var queue = Queue {
    points: Points { xs: [i32(block.x); max_points], ys: [i32(block.y); max_points] },
    count: 0,
  }

  for group in 0..(block.rows + 3) / 4 {
    invariant every row in 0..4 * group {
      every tile in 0..block_tiles {
        scene.is_word_handled(block, queue, inked, tile, row, unsure[row][tile])
      }
    }

    @enqueue_rows(cover, block, 4 * group, unsure, edit queue, edit inked)
  }

  spec before = inked
  if queue.count > 0 { @settle(cover, block, queue, edit inked) }
  proof queue_is_settled(scene, block, queue, before, inked)
}

// Space that each block of a strip uses in turn.
type Scratch { tones: Rows, sites: Sites, verdicts: Verdicts, inked: BlockBits, unsure: BlockBits }

// Screens the tiles that have only spots.
inline fn judge_spots(
  rough: RoughScreen,
  tiles: Tiles,
  spots: Spots,
  sites: Sites,
  edit verdicts: Verdicts,
  scene: ProofOnly<Scene>,
) {
  proved require rough.has_spots(spots),
    scene.is_near_coverages(spots.tones),
    scene.has_sites(rough, tiles, spots, sites)

  claim every tile in 0..block_tiles {
    if has(tiles, tile) and has(spots.tiles, tile) {
      scene.is_judged(rough, sites[tile], tile, side, verdicts)
    }
  }

  var left = tiles & spots.tiles
  while left != 0 {
    invariant every tile in 0..block_tiles {
      if has(left, tile) {
        has(tiles, tile) and has(spots.tiles, tile)
      } else {
        not (has(tiles, tile) and has(spots.tiles, tile))
          or scene.is_judged(rough, sites[tile], tile, side, verdicts)
      }
    }

    tile = take_tile(edit left)
    rough.judge_spots(sites[tile], tile, spots, edit verdicts)
    proof spots_are_judged(scene, rough, sites[tile], tile, spots.tones, verdicts)
  }
}

// Screens a tile, given ceilings that are at most `tone_slack` over its tones.
inline fn Press.judge_tile(
  self,
  rough: RoughScreen,
  block: Block,
  site: Site,
  tile: Tile,
  tone_slack: u16,
  edit ceilings: Rows,
  edit verdicts: Verdicts,
  scene: ProofOnly<Scene>,
) {
  proved require @draws(scene, block), rough.can_judge(site)
  proved require scene.is_over_tones(tile, block.rows, ceilings, tone_slack)

  claim scene.is_judged(rough, site, tile, block.rows, verdicts),
    verdicts.same_except(old verdicts, tile)

  (slack, may_be_lighter) = @adjust_roughly(block, tile, tone_slack, edit ceilings, scene)
  rough.judge(site, tile, ceilings, slack, edit verdicts)
  if may_be_lighter is some(pixels) {
    spec before = verdicts
    verdicts.doubt_ink(tile, pixels)
    proof held_ceilings_are_judged(
      scene, rough, site, tile, block.rows, ceilings, slack, pixels, before, verdicts,
    )
  } else {
    proof ceilings_are_judged(scene, rough, site, tile, block.rows, ceilings, slack, verdicts)
  }
}

// Paints and screens the tiles that have more than spots.
inline fn Press.judge_others(
  self,
  rough: RoughScreen,
  cover: Cover,
  block: Block,
  tiles: Tiles,
  spots: Spots,
  coats: [Coat],
  sites: Sites,
  edit tones: Rows,
  edit verdicts: Verdicts,
) {
  spec scene = @scene(cover, block)
  proved require @can_draw(cover, block), scene.has_coats(cover, block, coats, cover.layers.size)
  proved require scene.has_sites(rough, tiles, spots, sites),
    every tile in 0..block_tiles { has(spots.tiles, tile) or not has(spots.are_clear, tile) }
  proved require every tile in 0..block_tiles {
    if has(tiles, tile) and has(spots.tiles, tile) {
      scene.is_judged(rough, sites[tile], tile, block.rows, verdicts)
    }
  }

  claim every tile in 0..block_tiles {
    if has(tiles, tile) {
      scene.is_judged(rough, sites[tile], tile, block.rows, verdicts)
    }
  }

  var left = tiles & ~spots.tiles
  while left != 0 {
    invariant every tile in 0..block_tiles {
      if has(left, tile) {
        has(tiles, tile) and not has(spots.tiles, tile)
      } else {
        not has(tiles, tile) or scene.is_judged(rough, sites[tile], tile, block.rows, verdicts)
      }
    }

    tile = take_tile(edit left)
    slack = @paint(cover, block, tile, coats, may_estimate: true, edit tones)
    @judge_tile(
      rough,
      block,
      sites[tile],
      tile,
      slack,
      edit tones,
      edit verdicts,
      proof_only(scene),
    )
  }
}

// Puts in doubt the pixels at the edges of cells, after which no verdict is wrong.
inline fn doubt_edges(
  rough: RoughScreen,
  tiles: Tiles,
  sites: Sites,
  edit verdicts: Verdicts,
  scene: ProofOnly<Scene>,
  rows: ProofOnly<Int>,
) {
  proved require rough.grid.screen == scene.plate.screen,
    every tile in 0..block_tiles {
      if has(tiles, tile) {
        scene.is_at(sites[tile], tile) and scene.is_judged(rough, sites[tile], tile, rows, verdicts)
      }
    }

  claim every tile in 0..block_tiles {
    if has(tiles, tile) {
      scene.is_allowed(tile, rows, sites[tile].siting.is_turned, verdicts)
    }
  }

  var left = tiles
  while left != 0 {
    invariant every tile in 0..block_tiles {
      if has(left, tile) {
        has(tiles, tile) and scene.is_judged(rough, sites[tile], tile, rows, verdicts)
      } else {
        not has(tiles, tile) or scene.is_allowed(tile, rows, sites[tile].siting.is_turned, verdicts)
      }
    }

    spec before = verdicts
    tile = take_tile(edit left)
    rough.doubt_edges(sites[tile], tile, edit verdicts)
    proof edges_are_doubted(scene, rough, sites[tile], tile, rows, before, verdicts)
  }
}

// Screens some of a block's tiles, and returns those whose verdicts are about their clear pixels.
fn Press.screen_roughly(
  self,
  rough: RoughScreen,
  cover: Cover,
  block: Block,
  tiles: Tiles,
  tones: Planes,
  coats: [Coat],
  edit scratch: Scratch,
) -> Tiles {
  spec scene = @scene(cover, block)
  proved require @can_draw(cover, block), rough.grid.screen == @plate.screen
  proved require scene.has_coats(cover, block, coats, cover.layers.size), scene.is_near(tones)

  claim every tile in 0..block_tiles {
    if has(tiles, tile) {
      scene.is_allowed(tile, block.rows, has(result, tile), scratch.verdicts)
    }
  }

  claim every tile in 0..block_tiles {
    if has(result, tile) { scene.coverage_at(tile, 0, 0) > 0 }
  }

  spots = rough.spots(@adjust_planes(tones, proof_only(scene)))
  proof dark_tiles_have_ink(scene, rough, spots)
  rough.find_sites(block.x, block.y, tiles, spots, edit scratch.sites)
  judge_spots(rough, tiles, spots, scratch.sites, edit scratch.verdicts, proof_only(scene))
  @judge_others(
    rough,
    cover,
    block,
    tiles,
    spots,
    coats,
    scratch.sites,
    edit scratch.tones,
    edit scratch.verdicts,
  )
  doubt_edges(
    rough,
    tiles,
    scratch.sites,
    edit scratch.verdicts,
    proof_only(scene),
    proof_only(block.rows),
  )
  spots.are_clear
}

// Works out the tone and the threshold of every pixel in some of a block's tiles.
fn Press.screen_exactly(
  self,
  cover: Cover,
  block: Block,
  tiles: Tiles,
  coats: [Coat],
  edit scratch: Scratch,
) {
  spec scene = @scene(cover, block)
  proved require @can_draw(cover, block), scene.has_coats(cover, block, coats, cover.layers.size)

  claim every tile in 0..block_tiles {
    if has(tiles, tile) { scene.is_allowed(tile, block.rows, false, scratch.verdicts) }
  }

  var left = tiles
  while left != 0 {
    invariant every tile in 0..block_tiles {
      not has(tiles, tile)
        or has(left, tile)
        or scene.is_allowed(tile, block.rows, false, scratch.verdicts)
    }

    tile = take_tile(edit left)
    _ = @paint(cover, block, tile, coats, may_estimate: false, edit scratch.tones)
    @adjust_exactly(block, tile, edit scratch.tones, proof_only(scene))
    @screen_tile(block, tile, scratch.tones, edit scratch.verdicts, proof_only(scene))
  }
}

inline fn Press.screen_tile(
  self,
  block: Block,
  tile: Tile,
  tones: Rows,
  edit verdicts: Verdicts,
  scene: ProofOnly<Scene>,
) {
  proved require scene.plate.screen == @plate.screen,
    scene.area.x == block.x,
    scene.area.y == block.y,
    block.rows <= side
  proved require every row in 0..block.rows {
    every k in 0..side { tones[row][k] == scene.coverage_at(tile, row, k) }
  }

  claim scene.is_allowed(tile, block.rows, false, verdicts),
    verdicts.same_except(old verdicts, tile)

  for row in 0..block.rows {
    invariant scene.is_allowed(tile, row, false, verdicts)
      and verdicts.same_except(old verdicts, tile)

    word = @plate.screen.ink_run(u32(block.x + tile * side), u32(block.y + row), tones[row])
    proof exact_word_is_allowed(scene, tile, row, word)
    verdicts.put(tile, row, Verdict { surely: word, maybe: word, in_doubt: 0 })
  }
}

// Leaves a block's pixels in `scratch.inked`.
fn Press.draw_block(
  self,
  cover: Cover,
  block: Block,
  edit coats: List<Coat>,
  edit scratch: Scratch,
) {
  spec scene = @scene(cover, block)
  proved require @can_draw(cover, block)

  claim every row in 0..block.rows {
    every tile in 0..block.tiles { scene.is_drawn(tile, row, scratch.inked[row][tile]) }
  }

  survey = @survey(cover, block, edit coats)
  screened = u16((1 << block.tiles) - 1) & ~(survey.clear | survey.solid)
  var turned: Tiles = 0
  if @rough is some(rough) {
    turned = @screen_roughly(rough, cover, block, screened, survey.tones, coats, edit scratch)
  } else {
    @screen_exactly(cover, block, screened, coats, edit scratch)
  }

  spec verdicts = scratch.verdicts
  scratch.verdicts.read(screened, survey.solid | turned, edit scratch.inked, edit scratch.unsure)
  spec sure = scratch.inked
  @settle_all(cover, block, scratch.unsure, edit scratch.inked)
  prove every row in 0..block.rows {
    every tile in 0..block.tiles { scene.is_drawn(tile, row, scratch.inked[row][tile]) }
  } by {
    word_is_drawn(
      scene,
      survey,
      screened,
      turned,
      verdicts.at(tile, row),
      sure,
      scratch.unsure[row][tile],
      scratch.inked,
      tile,
      row,
    )
  }
}

// Copies a block's pixels to a strip whose rows are `stride` words apart.
simd fn store(inked: BlockBits, block: Block, stride: Int, edit words: [u32]) {
  proved require 0 < block.tiles <= block_tiles, block.x / side + block.tiles <= stride
  proved require block.rows == words.size / stride, block.rows <= side

  claim has_block(old words, words, stride, block, inked, block.rows)

  simd512.enable()
  for row in 0..block.rows {
    at = row * stride + block.x / side
    if block.tiles == block_tiles {
      words[at..at + block_tiles].copy_from(inked[row])
    } else {
      for tile in 0..block.tiles { words[at + tile] = inked[row][tile] }
    }
  }
}

// Clears each row's bits after the last column.
fn trim(width: Extent, edit words: [u32]) {
  spec apart = words_per_row(width)
  claim is_trimmed(old words, words, apart, full_row >> (apart * side - width), words.size / apart)

  stride = words_per_row(width)
  kept = full_row >> (stride * side - width)
  for row in 0..words.size / stride {
    invariant is_trimmed(old words, words, stride, kept, row)

    words[row * stride + stride - 1] &= kept
  }
}

// A strip's pixel. Each row takes `words_per_row` words, and column x is bit x % 32 of word x / 32.
pub spec fn is_inked(words: [u32], width: Extent, x: Int, row: Int) -> Bool {
  has_bit(words.get(row * words_per_row(width) + x / side) else 0, x % side)
}

// Draws the rows of a strip, which is at most a tile high. The bits after the last column are
// clear.
pub fn Press.draw_strip(self, width: Extent, top: Start, edit cover: Cover, edit words: [u32]) {
  require words.size <= side * words_per_row(width), cover.layers.size == @plate.fills.size

  claim cover.layers == old cover.layers
  claim every row in 0..words.size / words_per_row(width) {
    every x in 0..words_per_row(width) * side {
      is_inked(words, width, x, row) == (x < width and @plate.inks(cover.layers, x, top + row))
    }
  }

  stride = words_per_row(width)
  rows = words.size / stride
  blank: BlockBits = [[0; block_tiles]; side]
  var scratch = Scratch {
    tones: [[0; side]; side],
    sites: grid.blank_sites(),
    verdicts: Verdicts(),
    inked: blank,
    unsure: blank,
  }

  var coats = List<Coat>(), done = 0
  while done < stride {
    invariant @has_drawn(cover.layers, top, stride, words, done)

    cover.find(done * side, top, (stride - done).ceil_div(block_tiles))
    spec first = done
    for number in 0..cover.block_count() {
      invariant done == min(first + number * block_tiles, stride)

      tiles = min(block_tiles, stride - done)
      block = Block { number, x: done * side, y: top, tiles, rows }
      @draw_block(cover, block, edit coats, edit scratch)
      spec before = copy words
      store(scratch.inked, block, stride, edit words)
      proof block_is_drawn(self, cover, block, scratch.inked, stride, before, words, done)
      done += tiles
    }
  }

  spec drawn = copy words
  trim(width, edit words)
  prove every row in 0..rows {
    every x in 0..stride * side {
      is_inked(words, width, x, row) == (x < width and @plate.inks(cover.layers, x, top + row))
    }
  } by {
    pixel_is_in_place(self, cover.layers, width, top, drawn, words, row, x)
  }
}
