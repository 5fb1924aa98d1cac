// Finds which layers show in each tile of a strip. That's the same for every ink.

part proofs/cover

import ./geometry { max_pixels }
import ./outline { Outline, Part, extends, is_mask_of, is_uniform, swept_outline_is_blank }
import ./shape { Bounds, Shape, shape_is_in_bounds }
import ./tile { Bits, Lane, Start, block_tiles, Tile, Tiles, block_width, full_row, has, side }

// A layer replaces the tones that are under it. One that overprints only replaces lighter ones.
// All inks have the same layers, which are painted in order on a sheet that starts with no ink.
pub type Layer { pub readonly shape: Shape, pub readonly overprints: Bool, bounds: Bounds }
  claim @shape.is_within(@bounds)

pub fn Layer.new(take shape: Shape, overprints: Bool = false) -> Layer {
  Layer { bounds: shape.bounds(), shape, overprints }
}

// True if a layer replaces whatever is under it at a pixel.
pub spec fn hides(layer: Layer, x: Int, y: Int) -> Bool {
  layer.shape.covers(x, y) and not layer.overprints
}

// The last of the first `count` layers that hides those under it at a pixel, or else -1.
pub spec fn base_of(layers: [Layer], count: Int, x: Int, y: Int) -> Int {
  opaque

  require 0 <= count <= layers.size
  decreases count

  claim -1 <= result < count
  claim result == -1 or hides(layers[result], x, y)
  claim every at in result + 1..count { not hides(layers[at], x, y) }

  if count == 0 or hides(layers[count - 1], x, y) { return count - 1 }
  base_of(layers, count - 1, x, y)
}

// Leads to a block's next piece up.
data Link {
  at: u32,                // its place in `pieces`
  layer: ProofOnly<Int>,  // its layer, or the number of layers if there's no such piece
}

// The part of a layer that's in one block, less any tiles where it's hidden.
pub type Piece {
  pub readonly layer: u32,
  pub readonly overprints: Bool,
  pub readonly part: Part,
  above: Link,
  block: ProofOnly<Int>,
}

pub inline fn Piece.tiles(self) -> Tiles { @part.whole | @part.partial }

// The first mask is a whole tile, and the first piece stands for none.
const whole_mask = 0
const no_piece: u32 = 0

// One block's pieces.
data Stack {
  lowest: Link,
  opaque: Tiles,  // no lower layer can show in these
}

// The pieces of some blocks in a row.
type Pile { stacks: List<Stack> = [], pieces: List<Piece> = [], masks: List<Bits> = [] }

pub type Cover {
  pub readonly layers: [Layer],
  max_parts: Size,
  likely_blocks: Size = max_blocks,  // about as many as last fit
  pub readonly left: Start = 0,
  pub readonly top: Start = 0,
  outline: Outline,
  pile: Pile = Pile {},
}
  claim @likely_blocks > 0 and @outline.is_tidy(0, 0)
  claim @pile.stacks.size == 0 or @pile.has(Strip { layers: @layers, left: @left, top: @top }, 0)

// These keep a cover to about 5 MB, however wide the sheet is. Its parts are its pieces and masks.
const max_blocks = 256
const usual_max_parts = 1 << 15

pub fn Cover.new(layers: [Layer], max_parts: Size = usual_max_parts) -> Cover {
  claim result.layers == layers

  Cover { layers, max_parts, outline: Outline() }
}

pub fn Cover.block_count(self) -> Size { @pile.stacks.size }

// The pixels of one of a piece's tiles.
pub inline fn Cover.mask(self, piece: Piece, tile: Tile) -> read Bits {
  claim if has(piece.tiles(), tile) {
    every row in 0..side {
      every k in 0..side { has_bit(result[row], k) == @paints(piece, tile, row, k) }
    }
  }

  @pile.masks[if has(piece.part.partial, tile) { piece.part.mask_at(tile) } else { whole_mask }]
}

// The layer of a piece, or the number of layers if there's none.
pub spec fn Cover.layer_of(self, piece: Piece?) -> Int {
  if piece is some(one) { one.layer } else { @layers.size }
}

// True if `next` is a block's first piece from layer `from` up. None of the layers between shows.
pub spec fn Cover.is_next(self, block: Int, from: Int, next: Piece?) -> Bool {
  from <= @layer_of(next)
    and @area(block).skips(from, @layer_of(next))
    and (next is not some(piece) or @has_piece(block, piece))
}

inline fn Cover.follow(self, link: Link) -> Piece? {
  if link.at == no_piece { none } else { @pile.pieces[link.at] }
}

// Returns a block's lowest piece.
pub inline fn Cover.lowest(self, block: Int) -> Piece? {
  claim @is_next(block, 0, result)

  link = @pile.stacks[block].lowest
  @follow(link)
}

// Returns the next piece up in the same block.
pub inline fn Cover.above(self, piece: Piece, block: ProofOnly<Int>) -> Piece? {
  proved require @has_piece(block, piece)

  claim @is_next(block, piece.layer + 1, result)

  @follow(piece.above)
}

// Puts a layer's part of a block under those that are there.
inline fn Pile.push(edit self, block: Int, number: u32, overprints: Bool, part: Part) {
  claim @has_pushed(old self, block, number, overprints, part)

  edit stack = @stacks[block]
  if (part.whole | part.partial) == 0 { return }
  @pieces.push(Piece {
    layer: number,
    overprints,
    part,
    above: stack.lowest,
    block: proof_only(block),
  })

  stack.lowest = Link { at: u32(@pieces.size - 1), layer: proof_only(number) }
  if not overprints { stack.opaque |= part.whole }
}

// Adds a layer under those that are there.
simd fn Pile.add(
  edit self,
  number: u32,
  layer: Layer,
  edit outline: Outline,
  strip: ProofOnly<Strip>,
) {
  proved require number < strip.layers.size and layer == strip.layers[number],
    @has(strip, number + 1)
  proved require outline.is_tidy(0, 0), strip.has_outline(outline, @stacks.size)

  claim @has(strip, number), @stacks.size == (old @stacks).size
  claim outline.is_tidy(0, 0), outline.is_placed_as(old outline)

  outline.trace(layer.shape, layer.bounds)
  (first, end) = outline.blocks_in(layer.bounds)
  if first < end {
    for block in first..end {
      spec before = self
      part = outline.sweep(
        block,
        @stacks[block].opaque,
        edit @masks,
        proof_only(layer.shape),
        proof_only(end),
      )
      spec swept = self
      @push(block, number, layer.overprints, part)
      proof part_is_piled(before, swept, self, strip, number, first, block, part)
    }
  }

  proof other_blocks_are_outside(self, strip, number, first, max(first, end))
}

fn Pile.part_count(self) -> Int { @pieces.size + @masks.size }

// Leaves `count` blocks that have no pieces.
fn Pile.clear(edit self, count: Size, strip: ProofOnly<Strip>) {
  proved require strip.layers.size <= 1 << 56

  claim @has(strip, strip.layers.size), @stacks.size == count

  nothing = Link { at: no_piece, layer: proof_only(strip.layers.size) }
  @stacks.clear()
  @stacks.grow_to(count, Stack { lowest: nothing, opaque: 0 })
  @pieces.clear()
  @pieces.push(Piece {
    layer: 0,
    overprints: false,
    part: Part { whole: 0, partial: 0, has_one_mask: true, first_mask: 0 },
    above: nothing,
    block: proof_only(0),
  })

  @masks.clear()
  @masks.push([full_row; side])
}

// Returns false if there are too many parts, unless they're all in one block.
fn Pile.try_blocks(edit self, layers: [Layer], edit outline: Outline, max_parts: Size) -> Bool {
  proved require outline.is_tidy(0, 0)

  claim outline.is_tidy(0, 0),
    outline.is_placed_as(old outline),
    @stacks.size == outline.block_count()
  claim if result {
    @has(Strip { layers, left: outline.left, top: outline.top }, 0)
  } else {
    @stacks.size > 1
  }

  (left, top, count) = (outline.left, outline.top, outline.block_count())
  spec strip = Strip { layers, left, top }
  @clear(count, proof_only(strip))
  for number, layer in reverse layers {
    bounds = layer.bounds
    is_above_or_below = (bounds.top >= top + side) | (bounds.bottom <= top)
    if is_above_or_below or bounds.left >= left + count * block_width or bounds.right <= left {
      proof layer_is_outside(self, strip, number)
      continue
    }

    @add(u32(number), layer, edit outline, proof_only(strip))
    if @part_count() > max_parts and count > 1 { return false }
  }

  true
}

// Covers `wanted` blocks in a row, or fewer if they'd take too much memory, but at least one.
pub fn Cover.find(edit self, left: Start, top: Start, wanted: Size) {
  require wanted > 0, left + wanted * block_width <= max_pixels

  claim @left == left, @top == top, 0 < @block_count() <= wanted, @layers == old @layers

  // Each ink asks for the same blocks in turn.
  if (@left, @top) == (left, top) and 0 < @pile.stacks.size <= wanted { return }
  (@left, @top) = (left, top)
  loop {
    @outline.place(left, top, min(wanted, @likely_blocks))
    if @pile.try_blocks(@layers, edit @outline, @max_parts) { break }
    @likely_blocks = @pile.stacks.size / 2
  }

  if @pile.part_count() < @max_parts / 2 { @likely_blocks = min(2 * @likely_blocks, max_blocks) }
}
