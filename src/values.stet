// Reads the single words of a design: lengths, points, percentages and angles.
import ./angles { Angle }
import ./geometry { Coordinate, Extent, Point, max_pixels }
import ./gradient { Position }
import ./tone { Tenths, Tone, solid }

// What's wrong with a line, in words for the design's author.
pub data Complaint { message: Text }

pub fn complaint(message: Str) -> Complaint { Complaint { message } }

// A complaint, with the number of the line that it's about.
pub data Mistake { line: Int, message: Text }

pub fn number(word: Str) -> F64 {
  word.to_float() else fail complaint("expected a number, but found '{word}'")
}

// Turns the design's unit of length into the nearest whole pixel.
pub data Ruler { pixels_per_unit: F64 }

pub fn Ruler.new(unit: Str, dpi: Int) -> Ruler {
  match unit {
    "in" => Ruler { pixels_per_unit: F64(dpi) }
    "mm" => Ruler { pixels_per_unit: F64(dpi) / 25.4 }
    "px" => Ruler { pixels_per_unit: 1.0 }
    else => fail complaint("expected in, mm or px, but found '{unit}'")
  }
}

fn Ruler.coordinate(self, word: Str) -> Coordinate {
  (number(word) * @pixels_per_unit).round().to_int(-max_pixels, max_pixels)
    else fail complaint("{word} is more than {max_pixels.with_commas()} pixels")
}

pub fn Ruler.extent(self, word: Str) -> Extent {
  Extent.of(@coordinate(word)) else fail complaint("{word} is less than a pixel")
}

pub fn Ruler.point(self, word: Str) -> Point {
  (x, some(y)) = word.cut(',') else fail not_a_point(word)
  if x.is_empty() or y.is_empty() { fail not_a_point(word) }
  Point { x: @coordinate(x), y: @coordinate(y) }
}

fn not_a_point(word: Str) -> Complaint {
  complaint("expected a point such as 2,3.5 with no space, but found '{word}'")
}

pub type Percent = F64 where 0.0 <= it <= 100.0

fn read_percent(word: Str) -> Percent {
  if word.strip_suffix("%")?.to_float() is some(percent) and 0.0 <= percent <= 100.0 {
    return Percent(percent)
  }

  fail complaint("expected 0% to 100%, but found '{word}'")
}

// Returns that percentage of `whole`, to the nearest whole number.
fn share(percent: Percent, whole: Size) -> Int {
  (percent / 100.0 * F64(whole)).round().to_int_clamped(0, whole)
}

pub fn tone_of(percent: Percent) -> Tone {
  claim if percent == 0.0 { result == 0 }
  claim if percent == 100.0 { result == solid }
  claim (F64(result) - percent / 100.0 * 32_768.0).abs() <= 1.0

  spec nearest = (percent / 100.0 * 32_768.0).round()
  prove 0.0 <= nearest <= 32_768.0
  prove (nearest - percent / 100.0 * 32_768.0).abs() <= 0.6
  prove F64(nearest.to_int_clamped(0, solid)) == nearest
  prove share(percent, solid) == nearest.to_int_clamped(0, solid)
  Tone(share(percent, solid))
}

pub proof fn higher_percent_is_never_lighter(low: Percent, high: Percent) {
  require low <= high

  claim tone_of(low) <= tone_of(high)

  (less, more) = ((low / 100.0 * 32_768.0).round(), (high / 100.0 * 32_768.0).round())
  prove 0.0 <= less <= more <= 32_768.0
  prove less.to_int_clamped(0, solid) <= more.to_int_clamped(0, solid)
  prove tone_of(low) == less.to_int_clamped(0, solid)
  prove tone_of(high) == more.to_int_clamped(0, solid)
}

pub fn read_tone(word: Str) -> Tone { tone_of(read_percent(word)) }

// Rounds a percentage to a tenth, and then checks that it's from `low` to `high` percent.
pub fn read_tenths(word: Str, low: Int, high: Int) -> Tenths {
  require 0 <= low <= high <= 100

  if word.strip_suffix("%")?.to_float() is some(percent)
      and (percent * 10.0).round().to_int(10 * low, 10 * high) is some(tenths) {
    return Tenths(tenths)
  }

  fail complaint("expected {low}% to {high}%, but found '{word}'")
}

pub fn read_position(word: Str) -> Position { Position(share(read_percent(word), gradient.end)) }

pub fn read_angle(word: Str) -> Angle {
  tenths = (number(word) * 10.0).round().to_int(-3600, 3600)
    else fail complaint("expected an angle from -360 to 360, but found '{word}'")
  tenths.floor_mod(3600)
}
