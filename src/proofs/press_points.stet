// Why each unsure pixel gets the exact screen's answer at its exact tone.
part of press

// True if the plate inks this pixel of the block.
spec fn Scene.inks(self, tile: Tile, row: Lane, k: Lane) -> Bool {
  opaque

  @plate.screen.threshold_at(@area.x + tile * side + k, @area.y + row) < @coverage_at(tile, row, k)
}

spec fn Queue.is_in(self, block: Block) -> Bool {
  0 <= @count <= max_points and every at in 0..max_points {
    0 <= @points.xs[at] - block.x < block_width and 0 <= @points.ys[at] - block.y < side
  }
}

spec fn Queue.has_room(self, block: Block) -> Bool { @is_in(block) and @count < max_points }

// A pixel of a block.
spec data Place { tile: Tile, row: Lane, k: Lane }

spec fn Queue.place_at(self, block: Block, at: Int) -> Place {
  if not (0 <= at < max_points) { return Place { tile: 0, row: 0, k: 0 } }
  (x, row) = (@points.xs[at] - block.x, @points.ys[at] - block.y)
  if not (0 <= x < block_width and 0 <= row < side) { return Place { tile: 0, row: 0, k: 0 } }
  Place { tile: x / side, row, k: x % side }
}

spec fn Queue.has_tiles(self, block: Block, tiles: [u32; max_points]) -> Bool {
  every at in 0..max_points { tiles[at] == u32(1) << @place_at(block, at).tile }
}

spec fn Queue.is_painted(self, cover: Cover, block: Block, piece: Piece, at: Int) -> Bool {
  Place { tile, row, k } = @place_at(block, at)
  cover.paints(piece, tile, row, k)
}

// True if `covered` is right about a point, or else it's still to be looked up in its tile's mask.
spec fn Queue.is_sorted_out(
  self,
  cover: Cover,
  block: Block,
  piece: Piece,
  at: Tile,
  covered: u16,
  at_edge: u16,
) -> Bool {
  is_painted = @is_painted(cover, block, piece, at)
  if has(at_edge, at) {
    return has(piece.tiles(), @place_at(block, at).tile) and (is_painted or not has(covered, at))
  }

  at >= @count or has(covered, at) == is_painted
}

proof fn point_is_sorted_out(
  queue: Queue,
  cover: Cover,
  block: Block,
  piece: Piece,
  tiles: [u32; max_points],
  at: Tile,
  waiting: u16,
  covered: u16,
  at_edge: u16,
) {
  require cover.has_piece(block.number, piece),
    queue.is_in(block),
    queue.has_tiles(block, tiles),
    waiting == (1 << queue.count) - 1
  require has(covered, at) == (has(waiting, at) and (tiles[at] & u32(piece.part.whole)) != 0)
  require has(at_edge, at) == (has(waiting, at) and (tiles[at] & u32(piece.part.partial)) != 0)

  claim queue.is_sorted_out(cover, block, piece, at, covered, at_edge)

  Place { tile, row, k } = queue.place_at(block, at)
  one_bit_picks_a_tile(piece.part.whole, piece.part.partial, tile)
}

proof fn one_bit_picks_a_tile(whole: Tiles, partial: Tiles, tile: Tile) {
  claim (((u32(1) << tile) & u32(whole)) != 0) == has(whole, tile)
  claim (((u32(1) << tile) & u32(partial)) != 0) == has(partial, tile)
  claim has(whole | partial, tile) == (has(whole, tile) or has(partial, tile))
}

spec fn Scene.has_painted(
  self,
  cover: Cover,
  block: Block,
  queue: Queue,
  piece: Piece,
  at: Int,
  under: Tone,
  tone: Tone,
) -> Bool {
  Place { tile, row, k } = queue.place_at(block, at)
  @is_painted(cover, piece, tile, row, k, piece.overprints, under, tone, 0)
}

spec fn Scene.has_tone(self, place: Place, count: Int, tone: Tone) -> Bool {
  @is_under(count, place.tile, place.row, place.k, tone, 0)
}

spec fn Scene.has_tones(
  self,
  block: Block,
  queue: Queue,
  count: Int,
  tones: [Tone; max_points],
) -> Bool {
  every at in 0..min(queue.count, max_points) {
    @has_tone(queue.place_at(block, at), count, tones[at])
  }
}

proof fn points_start_clear(
  scene: Scene,
  block: Block,
  queue: Queue,
  lowest: Int,
  tones: [Tone; max_points],
) {
  require 0 <= lowest <= scene.area.layers.size,
    scene.area.layers.size == scene.plate.fills.size,
    scene.area.skips(0, lowest)
  require every at in 0..max_points { tones[at] == 0 }

  claim scene.has_tones(block, queue, lowest, tones)

  prove every at in 0..max_points {
    scene.has_tone(queue.place_at(block, at), lowest, tones[at])
  } by {
    Place { tile, row, k } = queue.place_at(block, at)
    paper_is_clear(scene, lowest, tile, row, k)
  }
}

proof fn points_are_painted(
  scene: Scene,
  cover: Cover,
  block: Block,
  queue: Queue,
  piece: Piece,
  under: [Tone; max_points],
  tones: [Tone; max_points],
  above: Int,
) {
  require scene.is_of(cover, block), is_below(cover, block, piece, above), queue.count <= max_points
  require scene.has_tones(block, queue, piece.layer, under)
  require every at in 0..queue.count {
    scene.has_painted(cover, block, queue, piece, at, under[at], tones[at])
  }

  claim scene.has_tones(block, queue, above, tones)

  prove every at in 0..queue.count {
    scene.has_tone(queue.place_at(block, at), above, tones[at])
  } by {
    Place { tile, row, k } = queue.place_at(block, at)
    piece_is_painted(scene, cover, block, piece, above, tile, row, k, under[at], 0, tones[at], 0)
  }
}

spec fn Scene.inks_point(self, block: Block, queue: Queue, at: Int) -> Bool {
  Place { tile, row, k } = queue.place_at(block, at)
  @inks(tile, row, k)
}

proof fn points_have_their_tones(
  scene: Scene,
  block: Block,
  queue: Queue,
  tones: [Tone; max_points],
) {
  require queue.is_in(block),
    scene.area.x == block.x,
    scene.area.y == block.y,
    scene.has_tones(block, queue, scene.area.layers.size, tones)

  claim every at in 0..queue.count {
    (x, y) = (queue.points.xs[at], queue.points.ys[at])
    scene.inks_point(block, queue, at)
      == (scene.plate.screen.threshold_at(x, y) < scene.plate.coverage(tones[at], x, y))
  } by {
    Place { tile, row, k } = queue.place_at(block, at)
    last_tone_shows(scene, tile, row, k, tones[at], 0)
  }
}

spec fn is_set(inked: BlockBits, tile: Tile, row: Lane, k: Lane) -> Bool {
  opaque

  has_bit(inked[row][tile], k)
}

// True if `after` is `before`, with this one pixel inked too if `is_inked`.
spec fn is_inked_at(
  before: BlockBits,
  after: BlockBits,
  at_tile: Int,
  at_row: Int,
  at_k: Int,
  is_inked: Bool,
) -> Bool {
  every tile in 0..block_tiles {
    every row in 0..side {
      every k in 0..side {
        is_set(after, tile, row, k)
          == (is_set(before, tile, row, k)
            or is_inked and tile == at_tile and row == at_row and k == at_k)
      }
    }
  }
}

// True if no ink was taken away, and any that was added belongs there.
spec fn Scene.adds_right_ink(self, before: BlockBits, after: BlockBits) -> Bool {
  every tile in 0..block_tiles {
    every row in 0..side {
      every k in 0..side {
        is_set(after, tile, row, k) == is_set(before, tile, row, k)
          or is_set(after, tile, row, k) and @inks(tile, row, k)
      }
    }
  }
}

// True if a pixel has its ink, or should have none.
spec fn Scene.is_done(self, inked: BlockBits, tile: Tile, row: Lane, k: Lane) -> Bool {
  is_set(inked, tile, row, k) or not @inks(tile, row, k)
}

spec fn Scene.is_point_done(self, block: Block, queue: Queue, at: Int, inked: BlockBits) -> Bool {
  Place { tile, row, k } = queue.place_at(block, at)
  @is_done(inked, tile, row, k)
}

// True if a pixel is done, or is waiting in the queue.
spec fn Scene.is_handled(
  self,
  block: Block,
  queue: Queue,
  inked: BlockBits,
  tile: Tile,
  row: Lane,
  k: Lane,
) -> Bool {
  opaque

  @is_done(inked, tile, row, k)
    or any at in 0..queue.count { queue.place_at(block, at) == Place { tile, row, k } }
}

spec fn Scene.is_word_handled(
  self,
  block: Block,
  queue: Queue,
  inked: BlockBits,
  tile: Tile,
  row: Lane,
  word: u32,
) -> Bool {
  every k in 0..side {
    not has_bit(word, k) or @is_handled(block, queue, inked, tile, row, k)
  }
}

// True if only the right ink was added, and each pixel that was handled still is.
spec fn Scene.follows(
  self,
  block: Block,
  old_queue: Queue,
  old_inked: BlockBits,
  queue: Queue,
  inked: BlockBits,
) -> Bool {
  @adds_right_ink(old_inked, inked) and every tile in 0..block_tiles {
    every row in 0..side {
      every k in 0..side {
        not @is_handled(block, old_queue, old_inked, tile, row, k)
          or @is_handled(block, queue, inked, tile, row, k)
      }
    }
  }
}

proof fn pixel_is_queued(
  scene: Scene,
  block: Block,
  before: Queue,
  after: Queue,
  inked: BlockBits,
  tile: Tile,
  row: Lane,
  k: Lane,
) {
  require 0 <= before.count,
    after.count == before.count + 1,
    after.place_at(block, before.count) == Place { tile, row, k }
  require every at in 0..before.count { after.place_at(block, at) == before.place_at(block, at) }

  claim scene.is_handled(block, after, inked, tile, row, k),
    scene.follows(block, before, inked, after, inked)
}

proof fn queue_is_settled(
  scene: Scene,
  block: Block,
  queue: Queue,
  before: BlockBits,
  after: BlockBits,
) {
  require scene.adds_right_ink(before, after),
    every at in 0..queue.count { scene.is_point_done(block, queue, at, after) }

  claim every tile in 0..block_tiles {
    every row in 0..side {
      every k in 0..side {
        not scene.is_handled(block, queue, before, tile, row, k)
          or scene.is_done(after, tile, row, k)
      }
    }
  }
}

proof fn queue_is_emptied(
  scene: Scene,
  block: Block,
  full: Queue,
  before: BlockBits,
  queue: Queue,
  after: BlockBits,
) {
  require scene.adds_right_ink(before, after),
    every at in 0..full.count { scene.is_point_done(block, full, at, after) }

  claim scene.follows(block, full, before, queue, after)
}
