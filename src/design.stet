// Reads a design, whose format is in README.md, and separates it into one plate for each ink.
import ./angles { Angle }
import ./comments { has_web_color, words_of }
import ./cover { Layer }
import ./figure { Figure }
import ./fill { Fill }
import ./geometry { Extent }
import ./ink_request { Adjustment, InkRequest, read_ink, settle_angles }
import ./plate { Plate }
import ./png { Dpi, max_dpi }
import ./screen { Screen }
import ./sheet_name { InkName, read_ink_name }
import ./values { Complaint, Mistake, Ruler, complaint }

pub data Sheet { width: Extent, height: Extent, dpi: Dpi }

pub data Ink { name: InkName, lpi: F64, angle: Angle, plate: Plate }

// True if the ink's screen is made from its lpi and angle, which are the ones that are printed.
spec fn Ink.has_its_screen(self, dpi: Dpi) -> Bool {
  (cells_per_pixel, degrees) = (@lpi / F64(dpi), F64(@angle) / 10.0)
  0.0 <= cells_per_pixel <= 1.0
    and @plate.screen == Screen(@plate.screen.dot, cells_per_pixel, degrees)
}

// True if two screens don't line up. Dots do at each quarter turn, and two line screens at each
// half.
spec fn Ink.is_turned_from(self, other: Ink) -> Bool {
  if @plate.screen.dot is :line and other.plate.screen.dot is :line {
    @angle % 1800 != other.angle % 1800
  } else {
    @angle % 900 != other.angle % 900
  }
}

pub data Design { sheet: Sheet, layers: List<Layer>, inks: List<Ink> }

type Reader {
  sheet_line: Int,
  sheet: Sheet,
  ruler: Ruler,
  ink_numbers: Map<Text, Size> = Map(),
  inks: List<InkRequest> = [],
  figures: List<Figure> = [],
}

fn read_dpi(word: Str) -> Dpi? { Dpi.of(try word.to_int()) }

fn read_sheet(line: Int, words: [Str]) -> Reader {
  ["sheet", width, "x", height, unit, "at", resolution, "dpi"] =
    words else fail complaint("a design begins with a line such as 'sheet 8 x 10 in at 600 dpi'")
  dpi = read_dpi(resolution)
    else fail complaint("the dpi is a whole number from 1 to {max_dpi.with_commas()}")
  ruler = Ruler(unit, dpi)
  Reader {
    sheet_line: line,
    sheet: Sheet { width: ruler.extent(width), height: ruler.extent(height), dpi },
    ruler,
  }
}

fn Reader.add_ink(edit self, line: Int, words: [Str]) {
  word = words.first() else fail complaint("an ink needs a name")
  name = read_ink_name(word)
  if @ink_numbers.has(name) { fail complaint("there's already an ink named {name}") }
  ink = read_ink(line, name, words[1..], @sheet.dpi)
  @ink_numbers[name] = @inks.size
  @inks.push(ink)
}

// Takes a nudge, gain or mesh line.
fn Reader.adjust_ink(edit self, adjustment: Adjustment, words: [Str]) {
  // It changes nothing but the ink that it names.
  claim identical(self, Reader { ..old self, inks: @inks }), @inks.size == old @inks.size
  claim every at in 0..@inks.size {
    identical(@inks[at], (old @inks)[at]) or words.size > 1 and @ink_numbers.get(words[1]) == at
  }

  name = words.get(1) else fail complaint("{adjustment.name} needs the name of an ink")
  number = @ink_numbers.get(name) else fail complaint("no ink above is named '{name}'")
  @inks[number].adjust(adjustment, words[2..])
}

fn Reader.add_line(edit self, line: Int, words: [Str]) {
  if Adjustment.from_name(words[0]) is some(adjustment) { return @adjust_ink(adjustment, words) }
  match words[0] {
    "sheet" => fail complaint("a design has only one sheet line")
    "ink" => @add_ink(line, words[1..])
    "rectangle" | "circle" | "polygon" => @figures.push(Figure(line, words, @ruler))
    "flat" | "linear" | "radial" | "stop" | "overprint" => {
      if @figures.is_empty() { fail complaint("{words[0]} belongs after a shape") }
      @figures[@figures.size - 1].add_line(words, @ruler, @ink_numbers)
    }
    else => fail complaint("a line can't begin with '{words[0]}'")
  }
}

// True if there's a fill for each figure, with that figure's tones of this ink.
spec fn Reader.separates_into(self, ink: Size, fills: [Fill]) -> Bool {
  fills.size == @figures.size
    and every at in 0..fills.size { @figures[at].separates_into(ink, fills[at]) }
}

// True if an ink has the dot, lpi, curve and mesh that were asked for, and the angle if one was.
spec fn Ink.meets(self, request: InkRequest) -> Bool {
  @plate.screen.dot == request.dot
    and @lpi == request.lpi
    and (request.angle is none or request.angle == @angle)
    and @plate.curve == request.curve
    and @plate.mesh == request.mesh
}

fn Reader.fills(self, ink: Size) -> List<Fill> {
  proved require are_finished(@figures)

  claim @separates_into(ink, result)

  @figures.map(figure => figure.fill(ink))
}

spec fn are_finished(figures: [Figure]) -> Bool {
  every at in 0..figures.size { figures[at].is_finished() }
}

fn check_finished(figures: [Figure]) {
  claim succeeds == are_finished(figures)

  for figure in figures { figure.check_finished() }
}

// Fails if the lines so far have a mistake that no later line could mend. Those that are only found
// once every line is read come in the same order as they do then.
fn Reader.refuse_lasting_mistakes(self) {
  _ = settle_angles(@inks)

  // The last shape's color may be still to come.
  if not @figures.is_empty() { check_finished(@figures[..@figures.size - 1]) }
}

fn Reader.separate(take self) -> Design {
  // Each ink gets its own tones, and the shapes keep their order.
  claim if succeeds {
    result.inks.size == @inks.size and every at in 0..@inks.size {
      result.inks[at].name == @inks[at].name and @separates_into(at, result.inks[at].plate.fills)
    }
  }

  claim if succeeds {
    result.layers.size == @figures.size and every at in 0..@figures.size {
      result.layers[at].shape == @figures[at].shape
        and result.layers[at].overprints == @figures[at].overprints
    }
  }

  // Each ink gets the screen that it asked for, and that's printed for it.
  claim if succeeds {
    result.sheet == @sheet and every at in 0..@inks.size {
      result.inks[at].meets(@inks[at]) and result.inks[at].has_its_screen(@sheet.dpi)
    }
  }

  // No two inks share an angle, though two line screens may cross.
  claim if succeeds {
    every at in 0..@inks.size {
      every earlier in 0..at { result.inks[at].is_turned_from(result.inks[earlier]) }
    }
  }

  var inks = List<Ink>()
  settled = settle_angles(@inks)
  check_finished(@figures)
  for at, angle in settled {
    invariant inks.size == at and every done in 0..at {
      inks[done].angle == settled[done]
        and inks[done].meets(@inks[done])
        and inks[done].has_its_screen(@sheet.dpi)
    }

    request = @inks[at]
    screen = Screen(request.dot, request.lpi / F64(@sheet.dpi), F64(angle) / 10.0)
    inks.push(Ink {
      name: request.name,
      lpi: request.lpi,
      angle,
      plate: Plate { screen, fills: @fills(at), curve: request.curve, mesh: request.mesh },
    })
  }

  var layers = List<Layer>()
  layers.reserve(@figures.size)
  for figure in take @figures { layers.push(figure.into_layer()) }
  Design { sheet: @sheet, layers, inks }
}

// Takes a design a line at a time, so that its text is never all in memory.
pub type Parser { lines: Size = 0, reader: Reader? = none }

pub fn Parser.new() -> Parser { Parser {} }

// Takes a line as it is in the file. Passes over comments, blank lines and a byte-order mark.
pub fn Parser.add_line(edit self, bytes: [u8]) {
  // No kind of line gets by with a web color.
  claim if bytes.utf8() is some(text)
      and has_web_color(if old @lines == 0 { text.trim_prefix("\u{feff}") } else { text }) {
    fails Mistake { line: number, .. } and number == old @lines + 1
  }

  @lines += 1
  line = @lines
  text = bytes.utf8() else {
    // A bad line above this one is reported first.
    if @reader is some(reader) { reader.refuse_lasting_mistakes() }
    fail Mistake { line, message: "this line isn't UTF-8 text" }
  }

  {
    words = words_of(if line == 1 { text.trim_prefix("\u{feff}") } else { text })
    if words.is_empty() { return }
    if edit @reader is some(reader) {
      reader.add_line(line, words)
    } else {
      @reader = read_sheet(line, words)
    }
  } catch e {
    fail Mistake { line, message: e.message }
  }
}

pub fn Parser.finish(take self) -> Design {
  reader = take @reader else fail Mistake { line: 1, message: "the design is empty" }
  if reader.inks.is_empty() {
    fail Mistake { line: reader.sheet_line, message: "the design has no inks" }
  }

  reader.separate()
}
