// Turns a shape into a mask for each tile of some blocks in a row.
//
// A row's pixels are inside the shape after an odd number of crossings, so the crossings needn't be
// sorted. They're traced in any order, and then the blocks are swept from left to right.
part proofs/outline

import masks
import ./geometry { Extent, Point, max_pixels }
import ./shape { Bounds, Shape, is_in_circle, is_odd, passes_left, start_of }
import ./tile { Bits, Start, Tile, Tiles, block_tiles, block_width, full_row, has, per_lane, side }

pub type Outline {
  pub readonly left: Start = 0,
  pub readonly top: Start = 0,
  inside: u32 = 0,            // the rows that are inside the shape, before the next block to sweep
  crossed: List<Tiles> = [],  // for each block
  flipped: List<Bits> = [],   // in each tile, the pixels after an odd number of its crossings
}

pub fn Outline.new() -> Outline {
  claim result.is_tidy(0, 0), result.block_count() == 0

  Outline {}
}

pub inline fn Outline.block_count(self) -> Size { @crossed.size }

// True if no block outside `first..end` has a crossing.
pub spec fn Outline.is_tidy(self, first: Int, end: Int) -> Bool {
  opaque

  @crossed.size * block_tiles <= @flipped.size
    and @left + @crossed.size * block_width <= max_pixels
    and (every block in 0..@crossed.size { first <= block < end or @crossed[block] == 0 })
    and every at in 0..@flipped.size { @is_crossed(at) or is_empty(@flipped[at]) }
}

// Moves a blank outline to other blocks.
pub fn Outline.place(edit self, left: Start, top: Start, blocks: Size) {
  proved require @is_tidy(0, 0), left + blocks * block_width <= max_pixels

  claim @is_tidy(0, 0), @left == left, @top == top, @block_count() == blocks

  (@left, @top) = (left, top)
  @crossed.clear()
  @crossed.grow_to(blocks, 0)
  @flipped.grow_to(blocks * block_tiles, [0; side])
}

// The blocks that a shape's crossings may be in.
pub inline fn Outline.blocks_in(self, bounds: Bounds) -> (Int, Int) {
  (
    max(bounds.left - @left, 0) / block_width,
    min((bounds.right - @left) / block_width + 1, @crossed.size),
  )
}

// Records that row y enters or leaves the shape at a column, which may be off the sheet.
inline fn Outline.cross(
  edit self,
  column: Int,
  y: Int,
  from: ProofOnly<Trace>,
  to: ProofOnly<Trace>,
) {
  proved require @shows(from), to.adds(from, column, y), @top <= y < @top + side

  claim @shows(to), @is_placed_as(old self)

  (x, row) = (column - @left, y - @top)
  if x <= 0 {
    @inside ^= u32(1) << row
  } else if x < @crossed.size * block_width {
    @flipped[x / side][row] ^= full_row <<% (x % side)
    @crossed[x / block_width] |= u16(1) << (x / side % block_tiles)
  }
}

inline fn Outline.trace_circle(edit self, center: Point, radius: Extent, start: ProofOnly<Trace>) {
  proved require @shows(start), start.is_start(), start.shape == :circle(center, radius)

  claim @shows(start.finished()), @is_placed_as(old self)

  (first, end) = (max(@top, center.y - radius), min(@top + side, center.y + radius))
  proof circle_starts(self, start, first)
  if first < end {
    for y in first..end {
      reach = shape.half_width(center, radius, y)
      proof circle_row_is_crossed(start, center, radius, y, reach)
      @cross(center.x - reach, y, proof_only(start.at(0, y)), proof_only(start.at(1, y)))
      @cross(center.x + reach, y, proof_only(start.at(1, y)), proof_only(start.at(0, y + 1)))
    }
  }

  proof circle_ends(self, start, max(first, end))
}

// Traces the edge from `a` to `b`, which has this number.
inline fn Outline.trace_edge(
  edit self,
  a: Point,
  b: Point,
  start: ProofOnly<Trace>,
  edge: ProofOnly<Int>,
) {
  proved require @shows(start.at(edge, 0)), start.has_edge(edge, a, b)

  claim @shows(start.at(edge + 1, 0)), @is_placed_as(old self)

  (first, end) = (max(@top, min(a.y, b.y)), min(@top + side, max(a.y, b.y)))
  proof edge_starts(self, start, edge, a, b, first)
  if first < end {
    (upper, lower) = if a.y < b.y { (a, b) } else { (b, a) }
    for y in first..end {
      column = shape.crossing(upper, lower, y)
      proof edge_row_is_crossed(start, edge, a, b, y, column)
      @cross(column, y, proof_only(start.at(edge, y)), proof_only(start.at(edge, y + 1)))
    }
  }

  proof edge_ends(self, start, edge, a, b, max(first, end))
}

// Records where the rows cross a shape's outline.
pub inline fn Outline.trace(edit self, outline: Shape, bounds: Bounds) {
  proved require @is_tidy(0, 0), outline.is_within(bounds)

  claim @is_ready(outline, @blocks_in(bounds).0, @blocks_in(bounds).1), @is_placed_as(old self)

  spec start = Trace { shape: outline, bounds, edges: 0, row: 0 }
  @inside = 0
  match outline {
    :circle(center, radius) => @trace_circle(center, radius, proof_only(start))
    :polygon(corners) => {
      var previous = corners[corners.size - 1].point()
      for edge, corner in corners {
        @trace_edge(previous, corner.point(), proof_only(start), proof_only(edge))
        previous = corner.point()
      }
    }
  }

  proof finished_trace_is_ready(self, start)
}

pub spec fn Outline.is_placed_as(self, other: Outline) -> Bool {
  @left == other.left and @top == other.top and @crossed.size == other.crossed.size
}

// True if a mask has just the pixels that a shape covers in the tile at x and y.
pub spec fn is_mask_of(mask: Bits, shape: Shape, x: Int, y: Int) -> Bool {
  opaque

  every row in 0..side {
    every k in 0..side { has_bit(mask[row], k) == shape.covers(x + k, y + row) }
  }
}

// True if a shape covers all of the tile at x and y, or else none of it.
pub spec fn is_uniform(shape: Shape, x: Int, y: Int, is_inside: Bool) -> Bool {
  opaque

  every row in 0..side {
    every k in 0..side { shape.covers(x + k, y + row) == is_inside }
  }
}

// The tiles of a block that a shape fills, and those that it partly covers.
pub data Part { whole: Tiles, partial: Tiles, has_one_mask: Bool, first_mask: u32 }

// The place of a partial tile's mask.
pub inline fn Part.mask_at(self, tile: Tile) -> Int {
  @first_mask + (if @has_one_mask { 0 } else { count_before(@partial, tile) })
}

inline fn count_before(tiles: Tiles, tile: Tile) -> Int {
  (tiles & ((u16(1) << tile) - 1)).count_ones()
}

// True if a part has what a shape covers of the tile at x and y. It may leave out one that's
// hidden.
pub spec fn Part.is_of(
  self,
  masks: [Bits],
  tile: Tile,
  is_hidden: Bool,
  shape: Shape,
  x: Int,
  y: Int,
) -> Bool {
  if has(@whole, tile) {
    return not has(@partial, tile) and is_uniform(shape, x, y, true)
  }

  if not has(@partial, tile) { return is_hidden or is_uniform(shape, x, y, false) }
  0 <= @mask_at(tile) < masks.size and is_mask_of(masks[@mask_at(tile)], shape, x, y)
}

pub spec fn extends(longer: [Bits], masks: [Bits]) -> Bool {
  masks.size <= longer.size and every at in 0..masks.size { longer[at] == masks[at] }
}

// A row's pixels before any crossing.
inline fn row_start(inside: u32, row: Int) -> u32 {
  if ((inside >> row) & 1) == 1 { full_row } else { 0 }
}

// Returns a tile's mask, and the columns that are in any of its rows and in all of them.
inline fn mask_after(flipped: Bits, inside: u32) -> (Bits, u32, u32) {
  claim every row in 0..side { result.0[row] == flipped[row] ^ row_start(inside, row) }
  claim if result.1 == 0 {
    every row in 0..side { result.0[row] == 0 }
  }

  claim if result.2 == full_row {
    every row in 0..side { result.0[row] == full_row }
  }

  var mask = copy flipped, in_any: u32 = 0, in_all = full_row
  for row in 0..side {
    mask[row] ^= row_start(inside, row)
    in_any |= mask[row]
    in_all &= mask[row]
  }

  (mask, in_any, in_all)
}

// How much of a tile a shape covers.
type Overlap = empty | partial | whole

// Clears a tile's crossings, and moves `inside` past it. If it's partly covered and isn't hidden,
// this adds its mask.
inline fn sweep_tile(
  edit flipped: Bits,
  edit inside: u32,
  edit tile_masks: List<Bits>,
  is_crossed: Bool,
  is_hidden: Bool,
  view: ProofOnly<TileView>,
) -> Overlap {
  proved require view.is_traced(flipped), view.starts_as(inside), is_crossed or is_empty(flipped)

  claim is_empty(flipped), view.next().starts_as(inside), extends(tile_masks, old tile_masks)
  claim tile_masks.size == (old tile_masks).size + (if result is :partial { 1 } else { 0 })
  claim match result {
    :empty => is_hidden or is_uniform(view.shape, view.x, view.y, false)
    :partial => is_mask_of(tile_masks[tile_masks.size - 1], view.shape, view.x, view.y)
    :whole => is_uniform(view.shape, view.x, view.y, true)
  }

  if not is_crossed and (inside == 0 or inside == full_row) {
    proof uncrossed_tile_is_even(view, flipped, inside)
    return if inside == 0 { :empty } else { :whole }
  }

  (mask, in_any, in_all) = mask_after(flipped, inside)
  flipped = [0; side]
  inside = masks.bitmask_x32(row => i32.wrap(mask[row]) < 0)
  proof mask_starts_next(view, mask, inside)
  if in_all == full_row { return :whole }
  if in_any == 0 or is_hidden { return :empty }
  tile_masks.push(mask)
  :partial
}

// Sweeps a block whose crossings are in the `crossed` tiles.
inline fn sweep_tiles(
  edit flipped: [Bits],
  edit inside: u32,
  edit tile_masks: List<Bits>,
  crossed: Tiles,
  hidden: Tiles,
  view: ProofOnly<TileView>,
) -> Part {
  proved require flipped.size == block_tiles, view.starts_as(inside)
  proved require every tile in 0..block_tiles {
    view.after(tile).is_traced(flipped[tile]) and (has(crossed, tile) or is_empty(flipped[tile]))
  }

  claim view.after(block_tiles).starts_as(inside), extends(tile_masks, old tile_masks)
  claim every tile in 0..block_tiles { is_empty(flipped[tile]) }
  claim every tile in 0..block_tiles {
    result.is_of(tile_masks, tile, has(hidden, tile), view.shape, view.x + tile * side, view.y)
  }

  var part = Part { whole: 0, partial: 0, has_one_mask: false, first_mask: u32(tile_masks.size) }
  for tile in 0..block_tiles {
    invariant part.has_tiles(tile_masks, tile, hidden, view)

    spec (part_before, masks_before) = (part, tile_masks)
    overlap = sweep_tile(
      edit flipped[tile],
      edit inside,
      edit tile_masks,
      has(crossed, tile),
      has(hidden, tile),
      proof_only(view.after(tile)),
    )
    part = part.with_tile(tile, overlap)
    proof tile_is_added(part_before, masks_before, tile_masks, tile, overlap, hidden, view)
  }

  part
}

inline fn Part.with_tile(self, tile: Tile, overlap: Overlap) -> Part {
  Part {
    ..self,
    whole: @whole | (u16(Int(overlap is :whole)) << tile),
    partial: @partial | (u16(Int(overlap is :partial)) << tile),
  }
}

// Sweeps a block that has no crossings. Where the outline only runs along the rows, as a thin
// rule's does, the tiles share one mask.
inline fn sweep_rows(inside: u32, edit tile_masks: List<Bits>, view: ProofOnly<TileView>) -> Part {
  proved require view.starts_as(inside),
    every tile in 0..block_tiles { view.after(tile).is_traced([0; side]) }

  claim view.after(block_tiles).starts_as(inside), extends(tile_masks, old tile_masks)
  claim every tile in 0..block_tiles {
    result.is_of(tile_masks, tile, false, view.shape, view.x + tile * side, view.y)
  }

  proof uncrossed_block_is_even(view, inside, block_tiles)
  part = Part { whole: 0, partial: 0, has_one_mask: true, first_mask: u32(tile_masks.size) }
  if inside == 0 { return part }
  if inside == full_row { return Part { ..part, whole: 0xffff } }
  mask: Bits = per_lane(u32(0), row => row_start(inside, row))
  prove every tile in 0..block_tiles {
    is_mask_of(mask, view.shape, view.x + tile * side, view.y)
  } by {
    flips_give_mask(view.after(tile), [0; side], inside, mask)
  }

  tile_masks.push(mask)
  Part { ..part, partial: 0xffff }
}

// Returns the traced shape's part of the next block, less the tiles that are hidden, and adds its
// masks.
pub inline fn Outline.sweep(
  edit self,
  block: Int,
  hidden: Tiles,
  edit tile_masks: List<Bits>,
  shape: ProofOnly<Shape>,
  end: ProofOnly<Int>,
) -> Part {
  proved require 0 <= block < end <= @block_count(), @is_ready(shape, block, end)

  claim @is_ready(shape, block + 1, end),
    @is_placed_as(old self),
    extends(tile_masks, old tile_masks)
  claim every tile in 0..block_tiles {
    result.is_of(
      tile_masks,
      tile,
      has(hidden, tile),
      shape,
      @left + block * block_width + tile * side,
      @top,
    )
  }

  spec (before, view) = (self, @view_at(shape, block * block_tiles))
  proof block_is_ready(self, shape, block, end)
  (crossed, first) = (replace(edit @crossed[block], 0), block * block_tiles)
  part = if crossed == 0 {
    sweep_rows(@inside, edit tile_masks, proof_only(view))
  } else {
    sweep_tiles(
      edit @flipped[first..first + block_tiles],
      edit @inside,
      edit tile_masks,
      crossed,
      hidden,
      proof_only(view),
    )
  }

  shown = part.without(hidden)
  prove every tile in 0..block_tiles {
    shown.is_of(tile_masks, tile, has(hidden, tile), shape, view.x + tile * side, view.y)
  } by {
    hidden_tile_is_dropped(part, tile_masks, tile, hidden, shape, view.x + tile * side, view.y)
  }

  shown
}

// A partial tile that has its own mask has been left out already.
inline fn Part.without(self, hidden: Tiles) -> Part {
  Part {
    ..self,
    whole: @whole & ~hidden,
    partial: if @has_one_mask { @partial & ~hidden } else { @partial },
  }
}
