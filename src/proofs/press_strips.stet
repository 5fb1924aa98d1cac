// Why each pixel lands at its own bit of a strip's words.
part of press

// A word of a strip whose rows are `stride` words apart.
spec fn word_at(words: [u32], stride: Int, row: Int, column: Int) -> u32 {
  opaque

  words.get(row * stride + column) else 0
}

// True if a word has just the plate's pixels for its place in row y.
spec fn is_word_of(plate: Plate, layers: [Layer], column: Int, y: Int, word: u32) -> Bool {
  opaque

  layers.size == plate.fills.size
    and every k in 0..side { has_bit(word, k) == plate.inks(layers, column * side + k, y) }
}

proof fn drawn_word_is_the_plates(scene: Scene, first: Int, tile: Tile, row: Lane, word: u32) {
  require scene.is_drawn(tile, row, word), scene.area.x == first * side
  require scene.area.layers.size == scene.plate.fills.size

  claim is_word_of(scene.plate, scene.area.layers, first + tile, scene.area.y + row, word)

  (x, y) = ((first + tile) * side, scene.area.y + row)
  prove every k in 0..side {
    has_bit(word, k) == scene.plate.inks(scene.area.layers, x + k, y)
  } by {
    unfold scene.inks(tile, row, k)
    unfold scene.coverage_at(tile, row, k)
    unfold scene.tone_after(scene.area.layers.size, tile, row, k)
  }
}

// True if the first `done` words in each row are the plate's.
spec fn Press.has_drawn(
  self,
  layers: [Layer],
  top: Int,
  stride: Int,
  words: [u32],
  done: Int,
) -> Bool {
  every row in 0..words.size / max(stride, 1) {
    every column in 0..done {
      is_word_of(@plate, layers, column, top + row, word_at(words, stride, row, column))
    }
  }
}

spec fn has_block(
  before: [u32],
  after: [u32],
  stride: Int,
  block: Block,
  inked: BlockBits,
  rows: Int,
) -> Bool {
  block.tiles <= block_tiles and every row in 0..min(block.rows, side) {
    every column in 0..stride {
      tile = column - block.x / side
      word_at(after, stride, row, column)
        == if row < rows and 0 <= tile < block.tiles {
          inked[row][tile]
        } else {
          word_at(before, stride, row, column)
        }
    }
  }
}

proof fn block_is_drawn(
  press: Press,
  cover: Cover,
  block: Block,
  inked: BlockBits,
  stride: Int,
  before: [u32],
  after: [u32],
  done: Int,
) {
  spec scene = press.scene(cover, block)

  require press.can_draw(cover, block), block.x == done * side, done + block.tiles <= stride
  require before.size == after.size, block.rows == after.size / stride
  require press.has_drawn(cover.layers, block.y, stride, before, done)
  require has_block(before, after, stride, block, inked, block.rows)
  require every row in 0..block.rows {
    every tile in 0..block.tiles { scene.is_drawn(tile, row, inked[row][tile]) }
  }

  claim press.has_drawn(cover.layers, block.y, stride, after, done + block.tiles)

  prove every row in 0..block.rows {
    every column in 0..done + block.tiles {
      is_word_of(
        press.plate,
        cover.layers,
        column,
        block.y + row,
        word_at(after, stride, row, column),
      )
    }
  } by {
    if column >= done {
      drawn_word_is_the_plates(scene, done, column - done, row, inked[row][column - done])
    }
  }
}

spec fn is_trimmed(before: [u32], after: [u32], stride: Int, kept: u32, rows: Int) -> Bool {
  every row in 0..before.size / max(stride, 1) {
    every column in 0..stride {
      word = word_at(before, stride, row, column)
      word_at(after, stride, row, column)
        == if row < rows and column == stride - 1 { word & kept } else { word }
    }
  }
}

proof fn low_bits_are_kept(word: u32, spare: Int, k: Lane) {
  require 0 <= spare < side

  claim has_bit(word & (full_row >> spare), k) == (k < side - spare and has_bit(word, k))
}

proof fn pixel_is_in_place(
  press: Press,
  layers: [Layer],
  width: Extent,
  top: Int,
  drawn: [u32],
  words: [u32],
  row: Int,
  x: Int,
) {
  spec stride = words_per_row(width)

  require drawn.size == words.size, 0 <= row < words.size / stride, 0 <= x < stride * side
  require layers.size == press.plate.fills.size, press.has_drawn(layers, top, stride, drawn, stride)
  require is_trimmed(drawn, words, stride, full_row >> (stride * side - width), words.size / stride)

  claim is_inked(words, width, x, row) == (x < width and press.plate.inks(layers, x, top + row))

  (column, k) = (x / side, x % side)
  word = word_at(drawn, stride, row, column)
  low_bits_are_kept(word, stride * side - width, k)
}
