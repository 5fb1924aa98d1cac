// Finds which layers show in each tile of a strip. That's the same for every ink.
import masks
import ./geometry { max_pixels }
import ./shape { Bounds, Shape }
import ./tile { Bits, Start, Tile, Tiles, block_tiles, block_width, full_row, has, per_lane, side }

// A layer replaces the tones that are under it. One that overprints only replaces lighter ones.
// All inks have the same layers, which are painted in order on a sheet that starts with no ink.
pub type Layer { pub readonly shape: Shape, pub readonly overprints: Bool, bounds: Bounds }

pub fn Layer.new(take shape: Shape, overprints: Bool = false) -> Layer {
  Layer { bounds: shape.bounds(), shape, overprints }
}

// The part of a layer that's in one block, less any tiles where it's hidden.
pub type Piece {
  pub readonly layer: u32,
  pub readonly overprints: Bool,
  pub readonly whole: Tiles,
  pub readonly partial: Tiles,  // these have masks
  has_one_mask: Bool,
  first_mask: u32,
  above: u32,  // the place in `pieces` of the next one up
}

pub inline fn Piece.tiles(self) -> Tiles { @whole | @partial }

// The first mask is a whole tile, and the first piece stands for none.
const whole_mask = 0
const no_piece: u32 = 0

// One block's pieces, and the outline of the layer that's being added. A row's pixels are inside
// the layer after an odd number of crossings, so the crossings needn't be sorted.
type Stack {
  lowest: u32 = no_piece,
  opaque: Tiles = 0,  // no lower layer can show in these
  crossed: Tiles = 0,
}

pub type Cover {
  layers: [Layer],
  max_parts: Size,
  likely_blocks: Size = max_blocks,  // about as many as last fit
  pub readonly left: Start = 0,
  pub readonly top: Start = 0,
  stacks: List<Stack> = [],
  flipped: List<Bits> = [],  // in each tile, the pixels after an odd number of its crossings
  pieces: List<Piece> = [],
  masks: List<Bits> = [],
}

// These keep a cover to about 5 MB, however wide the sheet is. Its parts are its pieces and masks.
const max_blocks = 256
const usual_max_parts = 1 << 15

pub fn Cover.new(layers: [Layer], max_parts: Size = usual_max_parts) -> Cover {
  Cover { layers, max_parts }
}

pub fn Cover.block_count(self) -> Size { @stacks.size }

// The pixels of one of a piece's tiles.
pub inline fn Cover.mask(self, piece: Piece, tile: Tile) -> read Bits {
  before = if piece.has_one_mask {
    0
  } else {
    (piece.partial & ((u16(1) << tile) - 1)).count_ones()
  }

  @masks[if has(piece.partial, tile) { piece.first_mask + before } else { whole_mask }]
}

// Calls `visit` with a block's pieces, from the bottom up.
pub inline fn Cover.each_piece(self, block: Int, visit: fn(Piece)) {
  var at = @stacks[block].lowest
  while at != no_piece {
    piece = @pieces[at]
    visit(piece)
    at = piece.above
  }
}

// Records where the rows cross a shape's outline, and returns those that start inside it.
inline fn Cover.trace(edit self, shape: Shape) -> u32 {
  (left, top, width) = (@left, @top, @stacks.size * block_width)
  var inside: u32 = 0
  shape.each_crossing(top, top + side, (column, y) => {
    (x, row) = (column - left, y - top)
    if x <= 0 {
      inside ^= u32(1) << row
    } else if x < width {
      @flipped[x / side][row] ^= full_row <<% (x % side)
      @stacks[x / block_width].crossed |= u16(1) << (x / side % block_tiles)
    }
  })

  inside
}

// A row's pixels before any crossing.
inline fn row_start(inside: u32, row: Int) -> u32 {
  if ((inside >> row) & 1) == 1 { full_row } else { 0 }
}

// Returns the tiles of a block that the traced layer fills, and those that it partly covers, whose
// masks it adds. `inside` has the rows that are inside the layer, and is moved past the block.
inline fn Cover.sweep(edit self, block: Int, edit inside: u32) -> (Tiles, Tiles) {
  Stack { opaque, crossed, .. } = @stacks[block]
  if crossed == 0 and inside == 0 { return (0, 0) }
  if crossed == 0 and inside == full_row { return (~opaque, 0) }

  // Where the outline only runs along the rows, as a thin rule's does, the tiles share one mask.
  if crossed == 0 {
    @masks.push(per_lane(u32(0), row => row_start(inside, row)))
    return (0, ~opaque)
  }

  var whole: Tiles = 0, partial: Tiles = 0
  for tile in 0..block_tiles {
    if not has(crossed, tile) and (inside == 0 or inside == full_row) {
      whole |= u16(inside & 1) << tile
      continue
    }

    var mask = replace(edit @flipped[block * block_tiles + tile], [0; side])
    var in_any: u32 = 0, in_all = full_row
    for row in 0..side {
      mask[row] ^= row_start(inside, row)
      in_any |= mask[row]
      in_all &= mask[row]
    }

    inside = masks.bitmask_x32(row => i32.wrap(mask[row]) < 0)
    if in_all == full_row {
      whole |= u16(1) << tile
    } else if in_any != 0 and not has(opaque, tile) {
      partial |= u16(1) << tile
      @masks.push(mask)
    }
  }

  (whole & ~opaque, partial)
}

// Adds a layer under those that are there.
simd fn Cover.add(edit self, number: u32, layer: Layer) {
  var inside = @trace(layer.shape)
  first = max(layer.bounds.left - @left, 0) / block_width
  for block in first..min((layer.bounds.right - @left) / block_width + 1, @stacks.size) {
    first_mask = u32(@masks.size)
    (whole, partial) = @sweep(block, edit inside)
    edit stack = @stacks[block]
    has_one_mask = stack.crossed == 0
    stack.crossed = 0
    if (whole | partial) == 0 { continue }
    @pieces.push(Piece {
      layer: number,
      overprints: layer.overprints,
      whole,
      partial,
      has_one_mask,
      first_mask,
      above: stack.lowest,
    })

    stack.lowest = u32(@pieces.size - 1)
    if not layer.overprints { stack.opaque |= whole }
  }
}

fn Cover.part_count(self) -> Int { @pieces.size + @masks.size }

// Returns false if there are too many parts, unless they're all in one block.
fn Cover.try_blocks(edit self, count: Size) -> Bool {
  @stacks.clear()
  @stacks.grow_to(count, Stack {})
  @flipped.grow_to(count * block_tiles, [0; side])
  @pieces.clear()
  @pieces.push(Piece {
    layer: 0,
    overprints: false,
    whole: 0,
    partial: 0,
    has_one_mask: true,
    first_mask: 0,
    above: no_piece,
  })

  @masks.clear()
  @masks.push([full_row; side])
  layers = @layers
  for number, layer in reverse layers {
    bounds = layer.bounds
    if (bounds.top >= @top + side) | (bounds.bottom <= @top) { continue }
    if bounds.left >= @left + count * block_width or bounds.right <= @left { continue }
    @add(u32(number), layer)
    if @part_count() > @max_parts and count > 1 { return false }
  }

  true
}

// Covers `wanted` blocks in a row, or fewer if they'd take too much memory, but at least one.
pub fn Cover.find(edit self, left: Start, top: Start, wanted: Size) {
  require wanted > 0, left + wanted * block_width <= max_pixels

  // Each ink asks for the same blocks in turn.
  if (@left, @top) == (left, top) and 0 < @stacks.size <= wanted { return }
  (@left, @top) = (left, top)
  while not @try_blocks(min(wanted, @likely_blocks)) { @likely_blocks = @stacks.size / 2 }
  if @part_count() < @max_parts / 2 { @likely_blocks = min(2 * @likely_blocks, max_blocks) }
}
