// Works out exactly the pixels that screening left unsure. They're queued, so that each fills a
// lane of a vector wherever it is in the block.
part of press

// Unsure pixels that are waiting to be worked out.
data Queue { points: Points, count: Int }

// Returns those of a queue's points that a piece paints. `tiles` has the bit of each one's tile.
inline fn Queue.painted_by(
  self,
  cover: Cover,
  block: Block,
  piece: Piece,
  tiles: [u32; max_points],
) -> u16 {
  proved require cover.has_piece(block.number, piece), @is_in(block), @has_tiles(block, tiles)

  claim every at in 0..@count { has(result, at) == @is_painted(cover, block, piece, at) }

  waiting = u16((1 << @count) - 1)
  var covered = waiting & masks.bitmask_x16(at => (tiles[at] & u32(piece.part.whole)) != 0)
  var at_edge = waiting & masks.bitmask_x16(at => (tiles[at] & u32(piece.part.partial)) != 0)
  prove every at in 0..max_points { @is_sorted_out(cover, block, piece, at, covered, at_edge) } by {
    point_is_sorted_out(self, cover, block, piece, tiles, at, waiting, covered, at_edge)
  }

  while at_edge != 0 {
    invariant every at in 0..max_points {
      @is_sorted_out(cover, block, piece, at, covered, at_edge)
    }

    at = take_tile(edit at_edge)
    (x, row) = (@points.xs[at] - block.x, @points.ys[at] - block.y)
    word = cover.mask(piece, x / side)[row]
    covered |= u16((word >> (x % side)) & 1) << at
  }

  covered
}

// Paints a piece on the tones of a queue's points.
inline fn Press.paint_points(
  self,
  cover: Cover,
  block: Block,
  queue: Queue,
  piece: Piece,
  tiles: [u32; max_points],
  edit tones: [Tone; max_points],
) {
  spec scene = @scene(cover, block)
  proved require @can_draw(cover, block),
    cover.has_piece(block.number, piece),
    queue.is_in(block),
    queue.has_tiles(block, tiles)

  claim every at in 0..queue.count {
    scene.has_painted(cover, block, queue, piece, at, (old tones)[at], tones[at])
  }

  covered = queue.painted_by(cover, block, piece, tiles)
  if covered == 0 { return }
  var wanted = [Tone(0); max_points]
  @plate.fills[piece.layer].shade_points(queue.points, edit wanted)
  for at in 0..max_points {
    tone = if piece.overprints { max(tones[at], wanted[at]) } else { wanted[at] }
    tones[at] = if has(covered, at) { tone } else { tones[at] }
  }
}

// Returns those of a queue's points that should be inked.
inline fn Press.inked_points(self, cover: Cover, block: Block, queue: Queue) -> u16 {
  spec scene = @scene(cover, block)
  proved require @can_draw(cover, block), queue.is_in(block)

  claim every at in 0..queue.count { has(result, at) == scene.inks_point(block, queue, at) }

  var tones = [Tone(0); max_points], tiles = [u32(0); max_points]
  for at in 0..max_points {
    tiles[at] = u32(1) << (((queue.points.xs[at] -% i32(block.x)) >> 5) & 15)
  }

  var next = cover.lowest(block.number)
  proof points_start_clear(scene, block, queue, cover.layer_of(next), tones)
  while next is some(piece) {
    invariant scene.has_tones(block, queue, cover.layer_of(next), tones)

    spec under = tones
    @paint_points(cover, block, queue, piece, tiles, edit tones)
    next = cover.above(piece, proof_only(block.number))
    proof points_are_painted(scene, cover, block, queue, piece, under, tones, cover.layer_of(next))
  }

  proof points_have_their_tones(scene, block, queue, tones)
  @adjust_points(queue.points, edit tones)
  @plate.screen.ink_points(queue.points, tones)
}

// Inks one pixel of a block if `bit` is 1.
inline fn ink_pixel(edit inked: BlockBits, x: Int, row: Int, bit: u32) {
  proved require 0 <= x < block_width, 0 <= row < side, bit <= 1

  claim is_inked_at(old inked, inked, x / side, row, x % side, bit == 1)

  inked[row][x / side] |= bit << (x % side)
}

// Works out a queue's points, and inks those that should be.
simd fn Press.settle(self, cover: Cover, block: Block, queue: Queue, edit inked: BlockBits) {
  spec scene = @scene(cover, block)
  proved require @can_draw(cover, block), queue.is_in(block)

  claim scene.adds_right_ink(old inked, inked)
  claim every at in 0..queue.count { scene.is_point_done(block, queue, at, inked) }

  simd512.enable()
  found = @inked_points(cover, block, queue)
  for at in 0..queue.count {
    ink_pixel(
      edit inked,
      queue.points.xs[at] - block.x,
      queue.points.ys[at] - block.y,
      u32((found >> at) & 1),
    )
  }
}

// Adds a pixel to the queue, and settles that if it's then full.
inline fn Press.enqueue(
  self,
  cover: Cover,
  block: Block,
  tile: Tile,
  row: Lane,
  k: Lane,
  edit queue: Queue,
  edit inked: BlockBits,
) {
  spec scene = @scene(cover, block)
  proved require @can_draw(cover, block), queue.has_room(block)

  claim queue.has_room(block), scene.follows(block, old queue, old inked, queue, inked)
  claim scene.is_handled(block, queue, inked, tile, row, k)

  (queue.points.xs[queue.count], queue.points.ys[queue.count]) =
    (i32(block.x + tile * side + k), i32(block.y + row))
  queue.count += 1
  proof pixel_is_queued(scene, block, old queue, queue, inked, tile, row, k)
  if queue.count == max_points {
    spec full = queue
    @settle(cover, block, queue, edit inked)
    queue.count = 0
    proof queue_is_emptied(scene, block, full, old inked, queue, inked)
  }
}

// Adds a word's pixels to the queue.
inline fn Press.enqueue_word(
  self,
  cover: Cover,
  block: Block,
  tile: Tile,
  row: Lane,
  word: u32,
  edit queue: Queue,
  edit inked: BlockBits,
) {
  spec scene = @scene(cover, block)
  proved require @can_draw(cover, block), queue.has_room(block)

  claim queue.has_room(block), scene.follows(block, old queue, old inked, queue, inked)
  claim scene.is_word_handled(block, queue, inked, tile, row, word)

  var left = u64(word)
  while left != 0 {
    invariant queue.has_room(block) and scene.follows(block, old queue, old inked, queue, inked)

    invariant every k in 0..side {
      not has_bit(word, k)
        or has_bit(left, k)
        or scene.is_handled(block, queue, inked, tile, row, k)
    }

    k = take_bit(edit left)
    @enqueue(cover, block, tile, row, k, edit queue, edit inked)
  }
}

// Removes a word's lowest bit, and returns its place.
inline fn take_bit(edit word: u64) -> Int {
  proved require word != 0

  claim 0 <= result < 64, has_bit(old word, result)
  claim every k in 0..64 { has_bit(word, k) == (has_bit(old word, k) and k != result) }

  first = masks.first_set_bit(word)
  word = masks.clear_first_set_bit(word)
  first
}

// Adds the unsure pixels of four rows to the queue.
inline fn Press.enqueue_rows(
  self,
  cover: Cover,
  block: Block,
  first: Int,
  unsure: BlockBits,
  edit queue: Queue,
  edit inked: BlockBits,
) {
  spec scene = @scene(cover, block)
  proved require @can_draw(cover, block), queue.has_room(block), 0 <= first <= side - 4

  claim queue.has_room(block), scene.follows(block, old queue, old inked, queue, inked)
  claim every row in first..first + 4 {
    every tile in 0..block_tiles {
      scene.is_word_handled(block, queue, inked, tile, row, unsure[row][tile])
    }
  }

  var words = masks.bitmask_x64(at => unsure[first + at / block_tiles][at % block_tiles] != 0)
  prove every row in first..first + 4 {
    every tile in 0..block_tiles {
      has_bit(words, (row - first) * block_tiles + tile) or unsure[row][tile] == 0
    }
  }

  while words != 0 {
    invariant every row in first..first + 4 {
      every tile in 0..block_tiles {
        has_bit(words, (row - first) * block_tiles + tile)
          or scene.is_word_handled(block, queue, inked, tile, row, unsure[row][tile])
      }
    }

    at = take_bit(edit words)
    (row, tile) = (first + at / block_tiles, at % block_tiles)
    @enqueue_word(cover, block, tile, row, unsure[row][tile], edit queue, edit inked)
  }
}

// Works out the pixels that are unsure, which have to be clear in `inked`.
simd fn Press.settle_all(
  self,
  cover: Cover,
  block: Block,
  unsure: BlockBits,
  edit inked: BlockBits,
) {
  spec scene = @scene(cover, block)
  proved require @can_draw(cover, block)

  claim scene.adds_right_ink(old inked, inked)
  claim every row in 0..block.rows {
    every tile in 0..block_tiles {
      every k in 0..side {
        not has_bit(unsure[row][tile], k) or scene.is_done(inked, tile, row, k)
      }
    }
  }

  simd512.enable()
  var queue = Queue {
    points: Points { xs: [i32(block.x); max_points], ys: [i32(block.y); max_points] },
    count: 0,
  }

  for group in 0..(block.rows + 3) / 4 {
    invariant every row in 0..4 * group {
      every tile in 0..block_tiles {
        scene.is_word_handled(block, queue, inked, tile, row, unsure[row][tile])
      }
    }

    @enqueue_rows(cover, block, 4 * group, unsure, edit queue, edit inked)
  }

  spec before = inked
  if queue.count > 0 { @settle(cover, block, queue, edit inked) }
  proof queue_is_settled(scene, block, queue, before, inked)
}
