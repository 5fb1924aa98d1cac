// A plate is all that a design says about one ink. Drawing it gives the rows of that ink's sheet.
import ./geometry { Extent, Pixel, max_pixels }
import ./gradient { Gradient, Position }
import ./ramp { Ramp }
import ./screen { Screen, lanes }
import ./shape { Shape }
import ./tone { Tone }

pub type Fill = flat(Tone) | graded(Gradient, Ramp)

// A layer replaces the tones that are under it. One that overprints only replaces lighter ones.
// All inks have the same layers, which are painted in order on a sheet that starts with no ink.
pub data Layer { shape: Shape, overprints: Bool = false }

// It has a fill for each layer.
pub data Plate { screen: Screen, fills: List<Fill> }

// A gradient is shaded in runs that are short enough to touch few of its stops.
const run_size = 256

// The rows that one core draws at a time.
const strip_rows = 16

pub fn words_per_row(width: Extent) -> Int { width.ceil_div(lanes) }

// Sets the tones of a span of row y that starts in column x.
fn Fill.paint(self, x: Int, y: Pixel, edit tones: [Tone]) {
  match self {
    :flat(tone) => tones.fill(tone)
    :graded(gradient, ramp) => {
      if ramp.level_tone() is some(tone) { return tones.fill(tone) }
      var positions = [Position(0); run_size]
      for start in 0..tones.size by run_size {
        size = min(run_size, tones.size - start)
        gradient.locate(x + start, y, edit positions[..size])
        ramp.shade(positions[..size], edit tones[start..start + size])
      }
    }
  }
}

simd fn keep_darker(edit tones: [Tone], others: [Tone]) {
  require others.size == tones.size

  for k in 0..tones.size { tones[k] = max(tones[k], others[k]) }
}

// Space that each row of a strip uses in turn.
type Scratch { edges: List<Int>, overprint: List<Tone> }

fn Layer.paint(self, fill: Fill, y: Pixel, edit tones: [Tone], edit scratch: Scratch) {
  @shape.find_edges(y, edit scratch.edges)
  for span in scratch.edges.chunks(2) {
    (left, right) = (max(span[0], 0), min(span[1], tones.size))
    if left >= right { continue }
    if @overprints {
      fill.paint(left, y, edit scratch.overprint[left..right])
      keep_darker(edit tones[left..right], scratch.overprint[left..right])
    } else {
      fill.paint(left, y, edit tones[left..right])
    }
  }
}

fn Plate.draw_strip(self, layers: [Layer], width: Extent, top: Pixel, edit words: [u32]) {
  stride = words_per_row(width)
  var tones = List.filled(stride * lanes, Tone(0))
  var scratch = Scratch { edges: [], overprint: List.filled(width, Tone(0)) }
  for row in 0..words.size / stride {
    tones.fill(0)
    for at, layer in layers {
      layer.paint(@fills[at], top + row, edit tones[..width], edit scratch)
    }

    @screen.ink_row(u32(top + row), tones, edit words[row * stride..(row + 1) * stride])
  }
}

// Draws `count` rows from `top` down, on all cores. Each row takes `words_per_row` words, in which
// bit x % 32 of word x / 32 is set if column x is inked. The bits after the last column are clear.
pub fn Plate.draw(self, layers: [Layer], width: Extent, top: Pixel, count: Extent) -> List<u32> {
  require top + count <= max_pixels, layers.size == @fills.size

  stride = words_per_row(width)
  var words = List.filled(stride * count, u32(0))
  words.parallel_chunks(stride * strip_rows, (start, edit strip) => {
    @draw_strip(layers, width, top + start / stride, edit strip)
  })

  words
}
