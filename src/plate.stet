// A plate is all that a design says about one ink. Drawing it gives the rows of that ink's sheet.
import ./cover { Cover, Layer }
import ./fill { Fill, Tones }
import ./geometry { Extent, max_pixels }
import ./screen { Screen }
import ./tile { Bits, Start, full_row, side }

// It has a fill for each layer.
pub data Plate { screen: Screen, fills: List<Fill> }

pub fn words_per_row(width: Extent) -> Int { width.ceil_div(side) }

// Works out the tone and the threshold of each pixel in a tile's first rows.
fn Plate.draw_exactly(self, cover: Cover, tile: Int, rows: Int, edit inked: Bits) {
  x = cover.left + tile * side
  var tones: Tones = [0; side * side]
  cover.each_piece(tile, piece => {
    @fills[piece.layer].paint(
      x,
      cover.top,
      cover.mask(piece),
      piece.overprints,
      edit tones[..rows * side],
    )
  })

  @screen.ink_tile(u32(x), u32(cover.top), tones[..rows * side], edit inked[..rows])
}

// Draws the rows of a strip, which is at most a tile high. Each row takes `words_per_row` words, in
// which bit x % 32 of word x / 32 is set if column x is inked. The bits after the last column are
// clear.
pub fn Plate.draw_strip(
  self,
  layers: [Layer],
  width: Extent,
  top: Start,
  edit cover: Cover,
  edit words: [u32],
) {
  require layers.size == @fills.size, words.size <= side * words_per_row(width)

  stride = words_per_row(width)
  rows = words.size / stride
  var done = 0, inked: Bits = [0; side]
  while done < stride {
    cover.find(layers, done * side, top, stride - done)
    for tile in 0..cover.tile_count() {
      @draw_exactly(cover, tile, rows, edit inked)
      for row in 0..rows { words[row * stride + done + tile] = inked[row] }
    }

    done += cover.tile_count()
  }

  for row in 1..=rows {
    words[row * stride - 1] &= full_row >> (stride * side - width)
  }
}

// Draws `count` rows from `top` down, on all cores.
pub fn Plate.draw(self, layers: [Layer], width: Extent, top: Start, count: Extent) -> List<u32> {
  require top + count <= max_pixels

  stride = words_per_row(width)
  var words = List.filled(stride * count, u32(0))
  words.parallel_chunks(stride * side, (start, edit strip) => {
    var cover = Cover()
    @draw_strip(layers, width, top + start / stride, edit cover, edit strip)
  })

  words
}
