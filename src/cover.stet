// Finds which layers show in each tile of a strip. That's the same for every ink.

import ./geometry { max_pixels }
import ./outline { Outline, Part }
import ./shape { Bounds, Shape }
import ./tile { Bits, Start, Tile, Tiles, block_width, full_row, has, side }

// A layer replaces the tones that are under it. One that overprints only replaces lighter ones.
// All inks have the same layers, which are painted in order on a sheet that starts with no ink.
pub type Layer { pub readonly shape: Shape, pub readonly overprints: Bool, bounds: Bounds }
  claim @shape.is_within(@bounds)

pub fn Layer.new(take shape: Shape, overprints: Bool = false) -> Layer {
  Layer { bounds: shape.bounds(), shape, overprints }
}

// The part of a layer that's in one block, less any tiles where it's hidden.
pub type Piece {
  pub readonly layer: u32,
  pub readonly overprints: Bool,
  pub readonly part: Part,
  above: u32,  // the place in `pieces` of the next one up
}

pub inline fn Piece.tiles(self) -> Tiles { @part.whole | @part.partial }

// The first mask is a whole tile, and the first piece stands for none.
const whole_mask = 0
const no_piece: u32 = 0

// One block's pieces.
type Stack {
  lowest: u32 = no_piece,
  opaque: Tiles = 0,  // no lower layer can show in these
}

pub type Cover {
  layers: [Layer],
  max_parts: Size,
  likely_blocks: Size = max_blocks,  // about as many as last fit
  pub readonly left: Start = 0,
  pub readonly top: Start = 0,
  outline: Outline = Outline(),  // of the layer that's being added
  stacks: List<Stack> = [],
  pieces: List<Piece> = [],
  masks: List<Bits> = [],
}

// These keep a cover to about 5 MB, however wide the sheet is. Its parts are its pieces and masks.
const max_blocks = 256
const usual_max_parts = 1 << 15

pub fn Cover.new(layers: [Layer], max_parts: Size = usual_max_parts) -> Cover {
  Cover { layers, max_parts }
}

pub fn Cover.block_count(self) -> Size { @stacks.size }

// The pixels of one of a piece's tiles.
pub inline fn Cover.mask(self, piece: Piece, tile: Tile) -> read Bits {
  @masks[if has(piece.part.partial, tile) { piece.part.mask_at(tile) } else { whole_mask }]
}

// Calls `visit` with a block's pieces, from the bottom up.
pub inline fn Cover.each_piece(self, block: Int, visit: fn(Piece)) {
  var at = @stacks[block].lowest
  while at != no_piece {
    piece = @pieces[at]
    visit(piece)
    at = piece.above
  }
}

// Adds a layer under those that are there.
simd fn Cover.add(edit self, number: u32, layer: Layer) {
  @outline.trace(layer.shape, layer.bounds)
  (first, end) = @outline.blocks_in(layer.bounds)
  for block in first..end {
    edit stack = @stacks[block]
    part =
      @outline.sweep(block, stack.opaque, edit @masks, proof_only(layer.shape), proof_only(end))
    if (part.whole | part.partial) == 0 { continue }
    @pieces.push(Piece { layer: number, overprints: layer.overprints, part, above: stack.lowest })
    stack.lowest = u32(@pieces.size - 1)
    if not layer.overprints { stack.opaque |= part.whole }
  }
}

fn Cover.part_count(self) -> Int { @pieces.size + @masks.size }

// Returns false if there are too many parts, unless they're all in one block.
fn Cover.try_blocks(edit self, count: Size) -> Bool {
  @stacks.clear()
  @stacks.grow_to(count, Stack {})
  @outline.place(@left, @top, count)
  @pieces.clear()
  @pieces.push(Piece {
    layer: 0,
    overprints: false,
    part: Part { whole: 0, partial: 0, has_one_mask: true, first_mask: 0 },
    above: no_piece,
  })

  @masks.clear()
  @masks.push([full_row; side])
  layers = @layers
  for number, layer in reverse layers {
    bounds = layer.bounds
    if (bounds.top >= @top + side) | (bounds.bottom <= @top) { continue }
    if bounds.left >= @left + count * block_width or bounds.right <= @left { continue }
    @add(u32(number), layer)
    if @part_count() > @max_parts and count > 1 { return false }
  }

  true
}

// Covers `wanted` blocks in a row, or fewer if they'd take too much memory, but at least one.
pub fn Cover.find(edit self, left: Start, top: Start, wanted: Size) {
  require wanted > 0, left + wanted * block_width <= max_pixels

  // Each ink asks for the same blocks in turn.
  if (@left, @top) == (left, top) and 0 < @stacks.size <= wanted { return }
  (@left, @top) = (left, top)
  while not @try_blocks(min(wanted, @likely_blocks)) { @likely_blocks = @stacks.size / 2 }
  if @part_count() < @max_parts / 2 { @likely_blocks = min(2 * @likely_blocks, max_blocks) }
}
