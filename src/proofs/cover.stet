// What a cover's pieces say about its layers.
part of cover

spec data Strip { layers: List<Layer>, left: Int, top: Int }

spec fn Strip.area(self, block: Int) -> Area {
  Area { layers: @layers, x: @left + block * block_width, y: @top }
}

spec fn Strip.has_outline(self, outline: Outline, blocks: Int) -> Bool {
  outline.left == @left and outline.top == @top and outline.block_count() == blocks
}

// The layers, and the top left pixel of a block.
pub spec data Area { layers: List<Layer>, x: Int, y: Int }

pub spec fn Cover.area(self, block: Int) -> Area {
  Strip { layers: @layers, left: @left, top: @top }.area(block)
}

pub spec fn Area.base_at(self, tile: Tile, row: Lane, k: Lane) -> Int {
  base_of(@layers, @layers.size, @x + tile * side + k, @y + row)
}

// True if no layer under `number` shows in a tile.
spec fn Area.is_hidden(self, tile: Tile, number: Int) -> Bool {
  opaque

  every row in 0..side {
    every k in 0..side { @base_at(tile, row, k) >= number }
  }
}

// True if a layer shows in none of the block's pixels.
spec fn Area.is_unseen(self, number: Int) -> Bool {
  opaque

  0 <= number < @layers.size and every tile in 0..block_tiles {
    every row in 0..side {
      every k in 0..side {
        number < @base_at(tile, row, k)
          or not @layers[number].shape.covers(@x + tile * side + k, @y + row)
      }
    }
  }
}

pub spec fn Area.skips(self, from: Int, to: Int) -> Bool {
  opaque

  every number in from..to { @is_unseen(number) }
}

spec fn Area.has_part(self, number: Int, part: Part, masks: [Bits]) -> Bool {
  0 <= number < @layers.size and every tile in 0..block_tiles {
    part.is_of(
      masks,
      tile,
      @is_hidden(tile, number + 1),
      @layers[number].shape,
      @x + tile * side,
      @y,
    )
  }
}

spec fn Area.has(self, piece: Piece, masks: [Bits]) -> Bool {
  opaque

  @has_part(piece.layer, piece.part, masks)
    and piece.overprints == @layers[piece.layer].overprints
    and piece.layer < piece.above.layer
    and @skips(piece.layer + 1, piece.above.layer)
}

// True if a stack accounts for the layers from `number` up.
spec fn Area.is_stacked(self, stack: Stack, number: Int) -> Bool {
  opaque

  number <= stack.lowest.layer
    and @skips(number, stack.lowest.layer)
    and every tile in 0..block_tiles {
      if has(stack.opaque, tile) { @is_hidden(tile, number) }
    }
}

spec fn is_link(pieces: [Piece], link: Link, block: Int, layers: Int) -> Bool {
  if link.at == no_piece { return link.layer == layers }
  link.at < pieces.size and pieces[link.at].block == block and pieces[link.at].layer == link.layer
}

spec fn Pile.has_piece(self, strip: Strip, piece: Piece) -> Bool {
  strip.area(piece.block).has(piece, @masks)
    and is_link(@pieces, piece.above, piece.block, strip.layers.size)
}

spec fn Pile.is_linked(self, strip: Strip) -> Bool {
  opaque

  @pieces.size > 0
    and @masks.size > 0
    and (every row in 0..side { @masks[whole_mask][row] == full_row })
    and (every at in 1..@pieces.size { @has_piece(strip, @pieces[at]) })
    and every block in 0..@stacks.size {
      is_link(@pieces, @stacks[block].lowest, block, strip.layers.size)
    }
}

// True if it has the layers above `number`, and has that one too in the blocks `first..end`.
spec fn Pile.has_some(self, strip: Strip, number: Int, first: Int, end: Int) -> Bool {
  @is_linked(strip) and every block in 0..@stacks.size {
    strip.area(block)
      .is_stacked(@stacks[block], if first <= block < end { number } else { number + 1 })
  }
}

// True if it has the layers from `number` up.
spec fn Pile.has(self, strip: Strip, number: Int) -> Bool {
  @is_linked(strip)
    and every block in 0..@stacks.size { strip.area(block).is_stacked(@stacks[block], number) }
}

spec fn Pile.has_pushed(
  self,
  before: Pile,
  block: Int,
  number: u32,
  overprints: Bool,
  part: Part,
) -> Bool {
  if not (0 <= block < before.stacks.size) { return false }
  if (part.whole | part.partial) == 0 { return self == before }
  (stack, count) = (before.stacks[block], before.pieces.size)
  @masks == before.masks
    and @pieces.size == count + 1
    and @stacks.size == before.stacks.size
    and (every at in 0..count { @pieces[at] == before.pieces[at] })
    and (every at in 0..@stacks.size { at == block or @stacks[at] == before.stacks[at] })
    and @pieces[count].layer == number
    and @pieces[count].overprints == overprints
    and @pieces[count].part == part
    and @pieces[count].above == stack.lowest
    and @pieces[count].block == block
    and @stacks[block].lowest.at == count
    and @stacks[block].lowest.layer == number
    and @stacks[block].opaque == if overprints { stack.opaque } else { stack.opaque | part.whole }
}

spec fn Area.is_outside(self, bounds: Bounds) -> Bool {
  bounds.top >= @y + side
    or bounds.bottom <= @y
    or bounds.left >= @x + block_width
    or bounds.right <= @x
}

proof fn outside_layer_is_stacked(area: Area, stack: Stack, number: Int) {
  require 0 <= number < area.layers.size

  claim if area.is_stacked(stack, number + 1) and area.is_outside(area.layers[number].bounds) {
    area.is_stacked(stack, number)
  }

  layer = area.layers[number]
  if area.is_stacked(stack, number + 1) and area.is_outside(layer.bounds) {
    prove every tile in 0..block_tiles {
      every row in 0..side {
        every k in 0..side {
          not layer.shape.covers(area.x + tile * side + k, area.y + row)
        }
      }
    } by {
      shape_is_in_bounds(layer.shape, layer.bounds, area.x + tile * side + k, area.y + row)
    }
  }
}

proof fn other_blocks_are_outside(pile: Pile, strip: Strip, number: Int, first: Int, end: Int) {
  require 0 <= number < strip.layers.size, pile.has_some(strip, number, first, end)
  require every block in 0..pile.stacks.size {
    first <= block < end or strip.area(block).is_outside(strip.layers[number].bounds)
  }

  claim pile.has(strip, number)

  prove every block in 0..pile.stacks.size {
    strip.area(block).is_stacked(pile.stacks[block], number)
  } by {
    outside_layer_is_stacked(strip.area(block), pile.stacks[block], number)
  }
}

proof fn layer_is_outside(pile: Pile, strip: Strip, number: Int) {
  require 0 <= number < strip.layers.size, pile.has(strip, number + 1)
  require every block in 0..pile.stacks.size {
    strip.area(block).is_outside(strip.layers[number].bounds)
  }

  claim pile.has(strip, number)

  other_blocks_are_outside(pile, strip, number, 0, 0)
}

proof fn more_masks_keep_links(before: Pile, after: Pile, strip: Strip) {
  require before.is_linked(strip), extends(after.masks, before.masks)
  require after.stacks == before.stacks, after.pieces == before.pieces

  claim after.is_linked(strip)
}

proof fn empty_part_is_unseen(area: Area, number: Int, part: Part, masks: [Bits]) {
  require area.has_part(number, part, masks), (part.whole | part.partial) == 0

  claim area.is_unseen(number)

  prove part.whole == 0 and part.partial == 0
}

proof fn pushed_piece_is_stacked(
  area: Area,
  before: Stack,
  after: Stack,
  piece: Piece,
  masks: [Bits],
) {
  require area.is_stacked(before, piece.layer + 1), area.has_part(piece.layer, piece.part, masks)
  require piece.above == before.lowest, piece.overprints == area.layers[piece.layer].overprints
  require after.lowest.layer == piece.layer
  require after.opaque
    == if piece.overprints { before.opaque } else { before.opaque | piece.part.whole }

  claim area.has(piece, masks), area.is_stacked(after, piece.layer)
}

proof fn part_is_piled(
  before: Pile,
  swept: Pile,
  after: Pile,
  strip: Strip,
  number: u32,
  first: Int,
  block: Int,
  part: Part,
) {
  require number < strip.layers.size,
    0 <= first <= block < before.stacks.size,
    before.has_some(strip, number, first, block)

  spec (layer, area, stack) = (strip.layers[number], strip.area(block), before.stacks[block])

  require extends(swept.masks, before.masks),
    swept.stacks == before.stacks,
    swept.pieces == before.pieces
  require every tile in 0..block_tiles {
    part.is_of(
      swept.masks,
      tile,
      has(stack.opaque, tile),
      layer.shape,
      area.x + tile * side,
      area.y,
    )
  }

  require after.has_pushed(swept, block, number, layer.overprints, part)

  claim after.has_some(strip, number, first, block + 1)

  more_masks_keep_links(before, swept, strip)
  prove area.has_part(number, part, swept.masks) by { unfold area.is_stacked(stack, number + 1) }
  if (part.whole | part.partial) == 0 {
    empty_part_is_unseen(area, number, part, swept.masks)
  } else {
    pushed_piece_is_stacked(
      area,
      stack,
      after.stacks[block],
      after.pieces[swept.pieces.size],
      after.masks,
    )
  }
}

// True if this is one of a block's pieces.
pub spec fn Cover.has_piece(self, block: Int, piece: Piece) -> Bool {
  opaque

  claim if result { piece.layer < @layers.size } by { unfold @area(block).has(piece, @pile.masks) }

  0 <= block < @pile.stacks.size
    and piece.block == block
    and @pile.has_piece(Strip { layers: @layers, left: @left, top: @top }, piece)
}

// The mask of one of a piece's tiles. Unlike `mask`, this is empty for any other tile.
pub spec fn Cover.paints(self, piece: Piece, tile: Tile, row: Lane, k: Lane) -> Bool {
  opaque

  at = if has(piece.part.partial, tile) { piece.part.mask_at(tile) } else { whole_mask }
  has(piece.tiles(), tile) and 0 <= at < @pile.masks.size and has_bit(@pile.masks[at][row], k)
}

// A piece paints the pixels that its layer covers, except perhaps where a later layer hides it.
pub proof fn piece_is_its_layer(
  cover: Cover,
  block: Int,
  piece: Piece,
  tile: Tile,
  row: Lane,
  k: Lane,
) {
  require cover.has_piece(block, piece)

  spec (area, layer, paints) =
    (cover.area(block), cover.layers[piece.layer], cover.paints(piece, tile, row, k))
  spec covers = layer.shape.covers(area.x + tile * side + k, area.y + row)
  claim piece.overprints == layer.overprints
  claim if paints { covers and has(piece.tiles(), tile) }
  claim if covers { paints or piece.layer < area.base_at(tile, row, k) }
  claim if has(piece.part.whole, tile) { paints }

  unfold area.has(piece, cover.pile.masks)
}

// Each layer that's skipped misses a pixel, or is hidden there.
pub proof fn skipped_layers_dont_show(
  area: Area,
  from: Int,
  to: Int,
  tile: Tile,
  row: Lane,
  k: Lane,
) {
  require area.skips(from, to), 0 <= from, to <= area.layers.size

  claim every number in from..to {
    number < area.base_at(tile, row, k)
      or not area.layers[number].shape.covers(area.x + tile * side + k, area.y + row)
  }
}
