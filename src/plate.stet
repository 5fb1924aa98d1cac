// A plate is all that a design says about one ink. Drawing it gives the rows of that ink's sheet.
import ./geometry { Extent, Pixel, max_pixels }
import ./gradient { Gradient, Position }
import ./ramp { Ramp }
import ./screen { Screen, lanes }
import ./shape { Shape }
import ./tone { Tone }

pub type Fill = flat(Tone) | graded(Gradient, Ramp)

pub data Layer { shape: Shape, fill: Fill }

// A pixel has the tone of the last layer that covers it, or no ink if none does.
pub data Plate { screen: Screen, layers: List<Layer> }

// A gradient is shaded in runs that are short enough to touch few of its stops.
const run_size = 256

// The rows that one core draws at a time.
const strip_rows = 16

pub fn words_per_row(width: Extent) -> Int { width.ceil_div(lanes) }

// Sets the tones of a span of row y that starts in column x.
fn Fill.paint(self, x: Int, y: Pixel, edit tones: [Tone]) {
  match self {
    :flat(tone) => tones.fill(tone)
    :graded(gradient, ramp) => {
      if ramp.level_tone() is some(tone) { return tones.fill(tone) }
      var positions = [Position(0); run_size]
      for start in 0..tones.size by run_size {
        size = min(run_size, tones.size - start)
        gradient.locate(x + start, y, edit positions[..size])
        ramp.shade(positions[..size], edit tones[start..start + size])
      }
    }
  }
}

// `edges` is scratch space.
fn Layer.paint(self, y: Pixel, edit tones: [Tone], edit edges: List<Int>) {
  @shape.find_edges(y, edit edges)
  for span in edges.chunks(2) {
    (left, right) = (max(span[0], 0), min(span[1], tones.size))
    if left < right { @fill.paint(left, y, edit tones[left..right]) }
  }
}

fn Plate.draw_strip(self, width: Extent, top: Pixel, edit words: [u32]) {
  stride = words_per_row(width)
  var tones = List.filled(stride * lanes, Tone(0)), edges = List<Int>()
  for row in 0..words.size / stride {
    tones.fill(0)
    for layer in @layers { layer.paint(top + row, edit tones[..width], edit edges) }
    @screen.ink_row(u32(top + row), tones, edit words[row * stride..(row + 1) * stride])
  }
}

// Draws `count` rows from `top` down, on all cores. Each row takes `words_per_row` words, in which
// bit x % 32 of word x / 32 is set if column x is inked. The bits after the last column are clear.
pub fn Plate.draw(self, width: Extent, top: Pixel, count: Extent) -> List<u32> {
  require top + count <= max_pixels

  stride = words_per_row(width)
  var words = List.filled(stride * count, u32(0))
  words.parallel_chunks(stride * strip_rows, (start, edit strip) => {
    @draw_strip(width, top + start / stride, edit strip)
  })

  words
}
