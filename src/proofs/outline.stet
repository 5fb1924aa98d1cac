// What an outline holds while it's traced and swept, and why that gives a shape's pixels.
part of outline

spec fn is_empty(bits: Bits) -> Bool {
  every row in 0..side { bits[row] == 0 }
}

spec fn Outline.is_crossed(self, at: Int) -> Bool {
  0 <= at < @crossed.size * block_tiles and has(@crossed[at / block_tiles], at % block_tiles)
}

// How much of a shape has been traced. A polygon has its first edges, and the next one above `row`.
// A circle has the rows above `row`, and with one edge, that row's left end too.
spec data Trace { shape: Shape, bounds: Bounds, edges: Int, row: Int }

spec fn Trace.at(self, edges: Int, row: Int) -> Trace { Trace { ..self, edges, row } }

spec fn Trace.is_start(self) -> Bool { @edges == 0 and @row == 0 and @shape.is_within(@bounds) }

spec fn Trace.finished(self) -> Trace {
  match @shape {
    :circle(_, _) => @at(0, max_pixels)
    :polygon(corners) => @at(corners.size, 0)
  }
}

spec fn Trace.has_edge(self, edge: Int, a: Point, b: Point) -> Bool {
  @is_start()
    and @shape is :polygon(corners)
    and 0 <= edge < corners.size
    and a == start_of(corners, edge).point()
    and b == corners[edge].point()
}

// True if an odd number of the crossings so far are in a pixel's column or to the left of it.
spec fn Trace.has(self, x: Int, y: Int) -> Bool {
  opaque

  match @shape {
    :circle(center, radius) => {
      is_inside = is_in_circle(center, radius, x, y)
      if y == @row and @edges == 1 { is_inside or x >= center.x } else { y < @row and is_inside }
    }
    :polygon(corners) => {
      if not (0 <= @edges <= corners.size) { return false }
      is_odd(corners, @edges, x, y)
        != (y < @row
          and @edges < corners.size
          and passes_left(start_of(corners, @edges).point(), corners[@edges].point(), x, y))
    }
  }
}

// True if it has one more crossing than `before`.
spec fn Trace.adds(self, before: Trace, column: Int, row: Int) -> Bool {
  opaque

  @bounds == before.bounds
    and @bounds.left <= column <= @bounds.right
    and every x in 0..max_pixels {
      every y in 0..max_pixels {
        @has(x, y) == (before.has(x, y) != (y == row and column <= x))
      }
    }
}

// The column that a tile's flips are counted from: the one before it, or the first tile's own.
spec fn before_tile(at: Int) -> Int { max(at * side - 1, 0) }

spec fn Trace.is_flipped(self, bits: Bits, x: Int, before: Int, y: Int) -> Bool {
  opaque

  every row in 0..side {
    every k in 0..side {
      has_bit(bits[row], k) == (@has(x + k, y + row) != @has(before, y + row))
    }
  }
}

spec fn Outline.shows(self, trace: Trace) -> Bool {
  opaque

  @is_tidy(@blocks_in(trace.bounds).0, @blocks_in(trace.bounds).1)
    and @crossed.size * block_tiles <= @flipped.size
    and @left + @crossed.size * block_width <= max_pixels
    and (every row in 0..side { has_bit(@inside, row) == trace.has(@left, @top + row) })
    and every at in 0..@crossed.size * block_tiles {
      trace.is_flipped(@flipped[at], @left + at * side, @left + before_tile(at), @top)
    }
}

proof fn circle_starts(outline: Outline, start: Trace, first: Int) {
  require outline.shows(start), start.is_start()
  require start.shape is :circle(center, radius) and first == max(outline.top, center.y - radius)

  claim outline.shows(start.at(0, first))

  if start.shape is :circle(center, radius) {
    prove every x in 0..max_pixels {
      every y in outline.top..outline.top + side { start.at(0, first).has(x, y) == start.has(x, y) }
    } by {
      shape.circle_is_in_its_square(center, radius, x, y)
    }
  }
}

proof fn circle_ends(outline: Outline, start: Trace, end: Int) {
  require outline.shows(start.at(0, end))
  require start.shape is :circle(center, radius)
    and end >= min(outline.top + side, center.y + radius)

  claim outline.shows(start.finished())

  if start.shape is :circle(center, radius) {
    prove every x in 0..max_pixels {
      every y in outline.top..outline.top + side {
        start.finished().has(x, y) == start.at(0, end).has(x, y)
      }
    } by {
      shape.circle_is_in_its_square(center, radius, x, y)
    }
  }
}

proof fn circle_row_is_crossed(start: Trace, center: Point, radius: Extent, row: Int, reach: Int) {
  require start.is_start(),
    start.shape == :circle(center, radius),
    shape.is_half_width(center, radius, row, reach)

  spec (before, between, after) = (start.at(0, row), start.at(1, row), start.at(0, row + 1))
  claim between.adds(before, center.x - reach, row), after.adds(between, center.x + reach, row)
}

proof fn edge_starts(outline: Outline, start: Trace, edge: Int, a: Point, b: Point, first: Int) {
  require outline.shows(start.at(edge, 0)),
    start.has_edge(edge, a, b),
    first == max(outline.top, min(a.y, b.y))

  claim outline.shows(start.at(edge, first))
}

proof fn edge_ends(outline: Outline, start: Trace, edge: Int, a: Point, b: Point, end: Int) {
  require outline.shows(start.at(edge, end)),
    start.has_edge(edge, a, b),
    end >= min(outline.top + side, max(a.y, b.y))

  claim outline.shows(start.at(edge + 1, 0))
}

proof fn edge_row_is_crossed(start: Trace, edge: Int, a: Point, b: Point, row: Int, column: Int) {
  spec (upper, lower) = (if a.y < b.y { a } else { b }, if a.y < b.y { b } else { a })

  require start.has_edge(edge, a, b), shape.is_crossing(upper, lower, row, column)

  spec (before, after) = (start.at(edge, row), start.at(edge, row + 1))
  claim after.adds(before, column, row)
}

// A tile of a shape that's been traced, and the column that its flips are counted from.
spec data TileView { shape: Shape, x: Int, y: Int, before: Int }

spec fn TileView.after(self, tiles: Int) -> TileView {
  TileView {
    ..self,
    x: @x + tiles * side,
    before: if tiles == 0 { @before } else { @x + tiles * side - 1 },
  }
}

spec fn TileView.next(self) -> TileView { @after(1) }

spec fn TileView.is_traced(self, bits: Bits) -> Bool {
  opaque

  every row in 0..side {
    every k in 0..side {
      has_bit(bits[row], k) == (@shape.covers(@x + k, @y + row) != @shape.covers(@before, @y + row))
    }
  }
}

spec fn TileView.starts_as(self, inside: u32) -> Bool {
  opaque

  every row in 0..side { has_bit(inside, row) == @shape.covers(@before, @y + row) }
}

spec fn Outline.view_at(self, shape: Shape, at: Int) -> TileView {
  TileView { shape, x: @left + at * side, y: @top, before: @left + before_tile(at) }
}

// True if the blocks `block..end` hold a shape's crossings, and are all that's left to sweep.
pub spec fn Outline.is_ready(self, shape: Shape, block: Int, end: Int) -> Bool {
  opaque

  0 <= block
    and @is_tidy(block, end)
    and @crossed.size * block_tiles <= @flipped.size
    and (block >= end or @view_at(shape, block * block_tiles).starts_as(@inside))
    and every at in block * block_tiles..@crossed.size * block_tiles {
      @view_at(shape, at).is_traced(@flipped[at])
    }
}

pub proof fn swept_outline_is_blank(outline: Outline, shape: Shape, block: Int, end: Int) {
  require outline.is_ready(shape, block, end), block >= end

  claim outline.is_tidy(0, 0)
}

proof fn finished_trace_is_ready(outline: Outline, start: Trace) {
  require outline.shows(start.finished()), start.is_start()

  spec (first, end) = (outline.blocks_in(start.bounds).0, outline.blocks_in(start.bounds).1)
  claim outline.is_ready(start.shape, first, end)

  (left, top, done) = (outline.left, outline.top, start.finished())
  prove every x in 0..max_pixels {
    every y in 0..max_pixels { done.has(x, y) == start.shape.covers(x, y) }
  }

  view = outline.view_at(start.shape, first * block_tiles)
  prove every row in 0..side {
    has_bit(outline.inside, row) == start.shape.covers(view.before, top + row)
  } by {
    shape.shape_is_in_bounds(start.shape, start.bounds, left, top + row)
  }
}

proof fn flips_give_mask(view: TileView, flipped: Bits, inside: u32, mask: Bits) {
  require view.is_traced(flipped), view.starts_as(inside)
  require every row in 0..side { mask[row] == flipped[row] ^ row_start(inside, row) }

  claim is_mask_of(mask, view.shape, view.x, view.y)
  claim if every row in 0..side { mask[row] == 0 } { is_uniform(view.shape, view.x, view.y, false) }
  claim if every row in 0..side { mask[row] == full_row } {
    is_uniform(view.shape, view.x, view.y, true)
  }

  unfold is_uniform(view.shape, view.x, view.y, false)
}

proof fn mask_starts_next(view: TileView, mask: Bits, inside: u32) {
  require is_mask_of(mask, view.shape, view.x, view.y)
  require every row in 0..side { has_bit(inside, row) == (i32.wrap(mask[row]) < 0) }

  claim view.next().starts_as(inside)
}

proof fn uncrossed_tile_is_even(view: TileView, flipped: Bits, inside: u32) {
  require view.is_traced(flipped), view.starts_as(inside), is_empty(flipped)

  claim view.next().starts_as(inside)
  claim if inside == 0 { is_uniform(view.shape, view.x, view.y, false) }
  claim if inside == full_row { is_uniform(view.shape, view.x, view.y, true) }

  prove every row in 0..side {
    every k in 0..side {
      view.shape.covers(view.x + k, view.y + row) == has_bit(inside, row)
    }
  }
}

proof fn uncrossed_block_is_even(view: TileView, inside: u32, count: Int) {
  require 0 <= count,
    view.starts_as(inside),
    every tile in 0..count { view.after(tile).is_traced([0; side]) }
  decreases count

  claim every tile in 0..count + 1 { view.after(tile).starts_as(inside) }
  claim every tile in 0..count {
    if inside == 0 or inside == full_row {
      is_uniform(view.shape, view.x + tile * side, view.y, inside != 0)
    }
  }

  if count > 0 {
    uncrossed_block_is_even(view, inside, count - 1)
    uncrossed_tile_is_even(view.after(count - 1), [0; side], inside)
  }
}

// True if a part has a block's first tiles and no others, and its masks are the last ones.
spec fn Part.has_tiles(
  self,
  tile_masks: [Bits],
  count: Int,
  hidden: Tiles,
  view: TileView,
) -> Bool {
  0 <= count <= block_tiles
    and not @has_one_mask
    and @whole < 1 << count
    and @partial < 1 << count
    and tile_masks.size == @first_mask + @partial.count_ones()
    and every tile in 0..count {
      @is_of(tile_masks, tile, has(hidden, tile), view.shape, view.x + tile * side, view.y)
    }
}

proof fn later_tile_is_apart(tiles: Tiles, tile: Tile, is_set: Bool, other: Tile) {
  require tiles < 1 << tile, other <= tile

  spec more = tiles | (u16(Int(is_set)) << tile)
  claim more < 1 << (tile + 1), more.count_ones() == tiles.count_ones() + Int(is_set)
  claim has(more, other) == if other == tile { is_set } else { has(tiles, other) }
  claim count_before(more, other)
    == if other == tile { tiles.count_ones() } else { count_before(tiles, other) }
}

proof fn tile_is_added(
  part: Part,
  before: [Bits],
  after: [Bits],
  tile: Tile,
  overlap: Overlap,
  hidden: Tiles,
  view: TileView,
) {
  spec x = view.x + tile * side

  require part.has_tiles(before, tile, hidden, view), extends(after, before)
  require after.size == before.size + (if overlap is :partial { 1 } else { 0 })
  require match overlap {
    :empty => has(hidden, tile) or is_uniform(view.shape, x, view.y, false)
    :partial => is_mask_of(after[after.size - 1], view.shape, x, view.y)
    :whole => is_uniform(view.shape, x, view.y, true)
  }

  spec more = part.with_tile(tile, overlap)
  claim more.has_tiles(after, tile + 1, hidden, view)

  later_tile_is_apart(part.partial, tile, overlap is :partial, tile)
  prove every other in 0..tile + 1 {
    more.is_of(after, other, has(hidden, other), view.shape, view.x + other * side, view.y)
  } by {
    later_tile_is_apart(part.whole, tile, overlap is :whole, other)
    later_tile_is_apart(part.partial, tile, overlap is :partial, other)
  }
}

proof fn hidden_tile_is_dropped(
  part: Part,
  tile_masks: [Bits],
  tile: Tile,
  hidden: Tiles,
  shape: Shape,
  x: Int,
  y: Int,
) {
  require part.is_of(tile_masks, tile, has(hidden, tile), shape, x, y)

  claim part.without(hidden).is_of(tile_masks, tile, has(hidden, tile), shape, x, y)
}

proof fn block_is_ready(outline: Outline, shape: Shape, block: Int, end: Int) {
  require 0 <= block < end <= outline.crossed.size, outline.is_ready(shape, block, end)

  spec (first, view) = (block * block_tiles, outline.view_at(shape, block * block_tiles))
  claim first + block_tiles <= outline.flipped.size
    and view.starts_as(outline.inside)
    and every tile in 0..block_tiles {
      view.after(tile).is_traced(outline.flipped[first + tile])
        and (has(outline.crossed[block], tile) or is_empty(outline.flipped[first + tile]))
    }

  claim if outline.crossed[block] == 0 {
    every tile in 0..block_tiles { view.after(tile).is_traced([0; side]) }
  }
}
