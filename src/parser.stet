// Reads a design's lines, whose format is in README.md.
import ./comments { has_web_color, words_of }
import ./design { Design, Sheet }
import ./figure { Figure, check_finished }
import ./ink_request { Adjustment, InkRequest, read_ink, settle_angles }
import ./png { Dpi, max_dpi }
import ./sheet_name { read_ink_name }
import ./values { Mistake, Ruler, complaint }

// What has been read of a design, from its sheet line on.
type Reader {
  sheet_line: Int,
  sheet: Sheet,
  ruler: Ruler,
  ink_numbers: Map<Text, Size> = Map(),
  inks: List<InkRequest> = [],
  figures: List<Figure> = [],
}

fn read_dpi(word: Str) -> Dpi? { Dpi.of(try word.to_int()) }

fn read_sheet(line: Int, words: [Str]) -> Reader {
  ["sheet", width, "x", height, unit, "at", resolution, "dpi"] =
    words else fail complaint("a design begins with a line such as 'sheet 8 x 10 in at 600 dpi'")
  dpi = read_dpi(resolution)
    else fail complaint("the dpi is a whole number from 1 to {max_dpi.with_commas()}")
  ruler = Ruler(unit, dpi)
  Reader {
    sheet_line: line,
    sheet: Sheet { width: ruler.extent(width), height: ruler.extent(height), dpi },
    ruler,
  }
}

fn Reader.add_ink(edit self, line: Int, words: [Str]) {
  word = words.first() else fail complaint("an ink needs a name")
  name = read_ink_name(word)
  if @ink_numbers.has(name) { fail complaint("there's already an ink named {name}") }
  ink = read_ink(line, name, words[1..], @sheet.dpi)
  @ink_numbers[name] = @inks.size
  @inks.push(ink)
}

// Takes a nudge, gain or mesh line.
fn Reader.adjust_ink(edit self, adjustment: Adjustment, words: [Str]) {
  // It changes nothing but the ink that it names.
  claim identical(self, Reader { ..old self, inks: @inks }), @inks.size == old @inks.size
  claim every at in 0..@inks.size {
    identical(@inks[at], (old @inks)[at]) or words.size > 1 and @ink_numbers.get(words[1]) == at
  }

  name = words.get(1) else fail complaint("{adjustment.name} needs the name of an ink")
  number = @ink_numbers.get(name) else fail complaint("no ink above is named '{name}'")
  @inks[number].adjust(adjustment, words[2..])
}

fn Reader.add_line(edit self, line: Int, words: [Str]) {
  match words[0] {
    "sheet" => fail complaint("a design has only one sheet line")
    "ink" => @add_ink(line, words[1..])
    "rectangle" | "circle" | "polygon" => @figures.push(Figure(line, words, @ruler))
    "flat" | "linear" | "radial" | "stop" | "overprint" => {
      if @figures.is_empty() { fail complaint("{words[0]} belongs after a shape") }
      @figures[@figures.size - 1].add_line(words, @ruler, @ink_numbers)
    }
    else => {
      adjustment =
        Adjustment.from_name(words[0]) else fail complaint("a line can't begin with '{words[0]}'")
      @adjust_ink(adjustment, words)
    }
  }
}

// Fails if the lines so far have a mistake that no later line could mend. Those that are only found
// once every line is read come in the same order as they do then.
fn Reader.refuse_lasting_mistakes(self) {
  _ = settle_angles(@inks)

  // The last shape's color may be still to come.
  if not @figures.is_empty() { check_finished(@figures[..@figures.size - 1]) }
}

// Takes a design a line at a time, so that its text is never all in memory.
pub type Parser { lines: Size = 0, reader: Reader? = none }

pub fn Parser.new() -> Parser { Parser {} }

// Takes a line as it is in the file. Passes over comments, blank lines and a byte-order mark.
pub fn Parser.add_line(edit self, bytes: [u8]) {
  // No kind of line gets by with a web color.
  claim if bytes.utf8() is some(text)
      and has_web_color(if old @lines == 0 { text.trim_prefix("\u{feff}") } else { text }) {
    fails Mistake { line: number, .. } and number == old @lines + 1
  }

  @lines += 1
  line = @lines
  text = bytes.utf8() else {
    // A bad line above this one is reported first.
    if @reader is some(reader) { reader.refuse_lasting_mistakes() }
    fail Mistake { line, message: "this line isn't UTF-8 text" }
  }

  {
    words = words_of(if line == 1 { text.trim_prefix("\u{feff}") } else { text })
    if words.is_empty() { return }
    if edit @reader is some(reader) {
      reader.add_line(line, words)
    } else {
      @reader = read_sheet(line, words)
    }
  } catch e {
    fail Mistake { line, message: e.message }
  }
}

pub fn Parser.finish(take self) -> Design {
  reader = take @reader else fail Mistake { line: 1, message: "the design is empty" }
  if reader.inks.is_empty() {
    fail Mistake { line: reader.sheet_line, message: "the design has no inks" }
  }

  design.separate(reader.sheet, reader.inks, take reader.figures)
}
