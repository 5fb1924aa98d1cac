// A figure is a shape in a design, with the lines after it that say how it's colored.
import ./cover { Layer }
import ./fill { Fill }
import ./gradient { Axis, Gradient, Position }
import ./ramp { Ramp, Stop }
import ./shape { Corner, Shape }
import ./tone { Tone }
import ./values { Mistake, Ruler, complaint }

// The tones of some inks, by their numbers. Any other ink is at 0%.
type Color { tones: List<(u32, Tone)> }

type ColorStop { position: Position, color: Color }

type Coloring = missing | flat(Color) | graded(Gradient, List<ColorStop>)

pub type Figure {
  line: Int,
  pub readonly shape: Shape,
  coloring: Coloring = :missing,
  pub readonly overprints: Bool = false,
}

fn Color.tone_of(self, ink: Size) -> Tone {
  claim if (any named in @tones { named.0 == ink }) {
    any named in @tones { named.0 == ink and named.1 == result }
  } else {
    result == 0
  }

  @tones.first_where(tone => tone.0 == ink)?.1 else 0
}

fn read_color(words: [Str], inks: Map<Text, Size>) -> Color {
  var tones = List<(u32, Tone)>()
  tones.reserve(words.size / 2)
  for pair in words.chunks(2) {
    number = inks.get(pair[0]) else fail complaint("no ink above is named '{pair[0]}'")
    [ink, percent] = pair else fail complaint("{pair[0]} needs a tone, such as 50%")
    if tones.any(tone => tone.0 == number) { fail complaint("{ink} is given twice") }
    tones.push((u32(number), values.read_tone(percent)))
  }

  Color { tones }
}

fn read_shape(words: [Str], ruler: Ruler) -> Shape {
  match words {
    ["rectangle", a, b] => shape.rectangle(ruler.point(a), ruler.point(b))
    ["rectangle", ..] => fail complaint("expected 'rectangle X,Y X,Y'")
    ["circle", center, radius] => :circle(ruler.point(center), ruler.extent(radius))
    ["circle", ..] => fail complaint("expected 'circle X,Y RADIUS'")
    ["polygon", _, _, _, ..] => :polygon(words[1..].map(word => Corner(ruler.point(word))))
    else => fail complaint("a polygon needs at least three corners")
  }
}

fn read_gradient(words: [Str], ruler: Ruler) -> Gradient {
  match words {
    ["linear", start, end] => {
      (from, to) = (ruler.point(start), ruler.point(end))
      if from == to {
        fail complaint("a gradient's ends have to be at least a pixel apart")
      }

      :linear(Axis { from, to })
    }
    ["linear", ..] => fail complaint("expected 'linear X,Y X,Y'")
    ["radial", center, radius] => :radial(ruler.point(center), ruler.extent(radius))
    else => fail complaint("expected 'radial X,Y RADIUS'")
  }
}

// Takes a rectangle, circle or polygon line.
pub fn Figure.new(line: Int, words: [Str], ruler: Ruler) -> Figure {
  Figure { line, shape: read_shape(words, ruler) }
}

fn Figure.color(edit self, take coloring: Coloring) {
  if @coloring is not :missing {
    fail complaint("a shape has only one flat color or gradient")
  }

  @coloring = coloring
}

fn Figure.add_stop(edit self, words: [Str], inks: Map<Text, Size>) {
  :graded(_, stops) =
    edit @coloring else fail complaint("a stop belongs after a linear or radial line")
  percent = words.first() else fail complaint("expected 'stop N% INK N% ...'")
  position = values.read_position(percent)
  if stops.last() is some(last) and last.position > position {
    fail complaint("a stop can't be at a lower percentage than the one above it")
  }

  stops.push(ColorStop { position, color: read_color(words[1..], inks) })
}

// Takes a flat, linear, radial, stop or overprint line.
pub fn Figure.add_line(edit self, words: [Str], ruler: Ruler, inks: Map<Text, Size>) {
  match words[0] {
    "flat" => @color(:flat(read_color(words[1..], inks)))
    "stop" => @add_stop(words[1..], inks)
    "overprint" => {
      if words.size > 1 { fail complaint("expected nothing after 'overprint'") }
      @overprints = true
    }
    else => @color(:graded(read_gradient(words, ruler), []))
  }
}

// True if a fill has the figure's flat color, or its gradient and stops, in this ink.
pub spec fn Figure.separates_into(self, ink: Size, fill: Fill) -> Bool {
  match @coloring {
    :missing => false
    :flat(color) => fill == :flat(color.tone_of(ink))
    :graded(gradient, colors) => fill is :graded(same, ramp)
      and same == gradient
      and ramp.stops.size == colors.size
      and every at in 0..colors.size {
        ramp.stops[at].position == colors[at].position
          and ramp.stops[at].tone == colors[at].color.tone_of(ink)
      }
  }
}

// True if it has a flat color, or a gradient with enough stops.
pub spec fn Figure.is_finished(self) -> Bool {
  @coloring is :flat(_) or @coloring is :graded(_, stops) and stops.size >= 2
}

fn Figure.check_finished(self) {
  claim succeeds == @is_finished()

  lack = match @coloring {
    :missing => "this shape needs a flat, linear or radial line after it"
    :graded(_, stops) if stops.size < 2 => "this shape's gradient needs at least two stops"
    :flat(_) | :graded(_, _) => return
  }

  fail Mistake { line: @line, message: lack }
}

pub spec fn are_finished(figures: [Figure]) -> Bool {
  every at in 0..figures.size { figures[at].is_finished() }
}

// Call this once no more lines can belong to the figures.
pub fn check_finished(figures: [Figure]) {
  claim succeeds == are_finished(figures)

  for figure in figures { figure.check_finished() }
}

// Returns the figure's coloring as one ink's plate has it.
pub fn Figure.fill(self, ink: Size) -> Fill {
  proved require @is_finished()

  claim @separates_into(ink, result)

  match @coloring {
    :missing => panic("a finished figure has a coloring")
    :flat(color) => :flat(color.tone_of(ink))
    :graded(gradient, colors) => {
      stops = colors.map(stop => Stop { position: stop.position, tone: stop.color.tone_of(ink) })

      // allow(slow-guard): the order is checked once for each ink, and never while drawing.
      :graded(gradient, Ramp { stops })
    }
  }
}

pub fn Figure.into_layer(take self) -> Layer { Layer(@shape, @overprints) }
