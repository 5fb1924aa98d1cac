// Finds which layers show in each tile of a strip. That's the same for every ink.
import ./geometry { max_pixels }
import ./shape { Bounds, Shape }
import ./tile { Bits, Start, full_row, side }

// A layer replaces the tones that are under it. One that overprints only replaces lighter ones.
// All inks have the same layers, which are painted in order on a sheet that starts with no ink.
pub type Layer { pub readonly shape: Shape, pub readonly overprints: Bool, bounds: Bounds }

pub fn Layer.new(take shape: Shape, overprints: Bool = false) -> Layer {
  Layer { bounds: shape.bounds(), shape, overprints }
}

// The part of a layer that's in one tile.
pub type Piece {
  pub readonly layer: u32,
  pub readonly overprints: Bool,
  mask: u32,   // its place in `masks`
  above: u32,  // the place in `pieces` of the next one up
}

// The first mask is a whole tile, and the first piece stands for none.
const whole: u32 = 0
const no_piece: u32 = 0

pub fn Piece.is_whole(self) -> Bool { @mask == whole }

// The pieces of one tile, and the outline of the layer that's being added. A row's pixels are
// inside the layer after an odd number of crossings, so the crossings needn't be sorted.
type Stack {
  lowest: u32 = no_piece,
  is_opaque: Bool = false,  // no lower layer can show
  is_crossed: Bool = false,
  flipped_rows: u32 = 0,  // the rows that are crossed an odd number of times
}

pub type Cover {
  layers: [Layer],
  pub readonly left: Start = 0,
  pub readonly top: Start = 0,
  stacks: List<Stack> = [],
  flipped: List<Bits> = [],  // in each tile, the pixels after an odd number of its crossings
  pieces: List<Piece> = [],
  masks: List<Bits> = [],
  max_pieces: Size,
}

// These keep a cover to about 5 MB, however wide the sheet is and however many layers it has.
const max_tiles = 4096
const usual_max_pieces = 1 << 15

pub fn Cover.new(layers: [Layer], max_pieces: Size = usual_max_pieces) -> Cover {
  Cover { layers, max_pieces }
}

pub fn Cover.tile_count(self) -> Size { @stacks.size }

pub fn Cover.mask(self, piece: Piece) -> read Bits { @masks[piece.mask] }

// Calls `visit` with a tile's pieces, from the bottom up. Those that are hidden may be left out.
pub inline fn Cover.each_piece(self, tile: Int, visit: fn(Piece)) {
  var at = @stacks[tile].lowest
  while at != no_piece {
    piece = @pieces[at]
    visit(piece)
    at = piece.above
  }
}

// Records where the rows cross a shape's outline, and returns those that start inside it.
fn Cover.trace(edit self, shape: Shape) -> u32 {
  (left, top, width) = (@left, @top, @stacks.size * side)
  var inside: u32 = 0
  shape.each_crossing(top, top + side, (column, y) => {
    (x, row) = (column - left, y - top)
    if x <= 0 {
      inside ^= u32(1) << row
    } else if x < width {
      @flipped[x / side][row] ^= full_row <<% (x % side)
      edit stack = @stacks[x / side]
      stack.flipped_rows ^= u32(1) << row
      stack.is_crossed = true
    }
  })

  inside
}

inline fn Cover.put_under(edit self, tile: Int, layer: u32, overprints: Bool, mask: u32) {
  edit stack = @stacks[tile]
  @pieces.push(Piece { layer, overprints, mask, above: stack.lowest })
  stack.lowest = u32(@pieces.size - 1)
  stack.is_opaque = mask == whole and not overprints
}

// Adds a layer under those that are there.
simd fn Cover.add(edit self, number: u32, layer: Layer) {
  var inside = @trace(layer.shape)
  first = max(layer.bounds.left - @left, 0) / side
  for tile in first..min((layer.bounds.right - @left) / side + 1, @stacks.size) {
    stack = @stacks[tile]
    if not stack.is_crossed and (inside == 0 or stack.is_opaque) { continue }
    if not stack.is_crossed and inside == full_row {
      @put_under(tile, number, layer.overprints, whole)
      continue
    }

    var mask = replace(edit @flipped[tile], [0; side]), in_any: u32 = 0, in_all = full_row
    for row in 0..side {
      mask[row] ^= if ((inside >> row) & 1) == 1 { full_row } else { 0 }
      in_any |= mask[row]
      in_all &= mask[row]
    }

    inside ^= stack.flipped_rows
    @stacks[tile] = Stack { lowest: stack.lowest, is_opaque: stack.is_opaque }
    if stack.is_opaque or in_any == 0 { continue }
    if in_all == full_row {
      @put_under(tile, number, layer.overprints, whole)
    } else {
      @masks.push(mask)
      @put_under(tile, number, layer.overprints, u32(@masks.size - 1))
    }
  }
}

// Returns false if there are too many pieces, unless they're all in one tile.
fn Cover.try_tiles(edit self, count: Size) -> Bool {
  @stacks.clear()
  @stacks.grow_to(count, Stack {})
  @flipped.grow_to(count, [0; side])
  @pieces.clear()
  @pieces.push(Piece { layer: 0, overprints: false, mask: whole, above: no_piece })
  @masks.clear()
  @masks.push([full_row; side])
  layers = @layers
  for number, layer in reverse layers {
    bounds = layer.bounds
    if (bounds.top >= @top + side) | (bounds.bottom <= @top) { continue }
    if bounds.left >= @left + count * side or bounds.right <= @left { continue }
    @add(u32(number), layer)
    if @pieces.size > @max_pieces and count > 1 { return false }
  }

  true
}

// Covers `wanted` tiles in a row, or fewer if they'd take too much memory, but at least one.
pub fn Cover.find(edit self, left: Start, top: Start, wanted: Size) {
  require wanted > 0, left + wanted * side <= max_pixels

  // Each ink asks for the same tiles in turn.
  if (@left, @top) == (left, top) and 0 < @stacks.size <= wanted { return }
  (@left, @top) = (left, top)
  var count = min(wanted, max_tiles)
  while not @try_tiles(count) { count /= 2 }
}
