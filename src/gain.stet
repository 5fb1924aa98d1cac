// Ink spreads, so a coverage on the sheet prints as a darker tone. A gain says by how much, and
// finds the coverage that prints as each tone.
part proofs/gain

import cpu/simd512
import ./tile { Lane, Row, look_up, per_lane, side }
import ./tone { Tenths, Tone, of_tenths, solid }
import ./values { complaint }

// This coverage prints as this tone.
pub data Pair { coverage: Tenths, tone: Tenths }

const clear = Pair { coverage: 0, tone: 0 }
const full = Pair { coverage: 1000, tone: 1000 }

// Straight lines join the pairs.
pub data Gain { pairs: List<Pair> }
  where pairs.size >= 2
    and pairs[0] == clear
    and pairs[pairs.size - 1] == full
    and every i in 1..pairs.size {
      pairs[i - 1].coverage < pairs[i].coverage and pairs[i - 1].tone <= pairs[i].tone
    }

fn read_pair(words: [Str]) -> Pair {
  [coverage, "as", tone] =
    words else fail complaint("expected a pair such as '50% as 70%', but found '{words.join(" ")}'")
  pair = Pair {
    coverage: values.read_tenths(coverage, 0, 100),
    tone: values.read_tenths(tone, 0, 100),
  }

  if pair.coverage is 0 | 1000 and pair.tone != pair.coverage {
    fail complaint("{coverage} can't print as anything but {pair.coverage / 10}%")
  }

  pair
}

// Takes the words after the ink's name.
pub fn read_gain(words: [Str]) -> Gain {
  if words.is_empty() { fail complaint("expected 'gain INK N% as N% ...'") }

  var pairs = List<Pair>()
  for three in words.chunks(3) {
    pair = read_pair(three)
    if pairs.last() is some(last) {
      if pair.coverage <= last.coverage {
        fail complaint("coverages have to rise, but {three[0]} isn't above the one before it")
      }

      if pair.tone < last.tone {
        fail complaint("tones mustn't fall, but {three[2]} is below the one before it")
      }
    }

    pairs.push(pair)
  }

  if pairs[0] != clear { pairs.insert(0, clear) }
  if pairs[pairs.size - 1] != full { pairs.push(full) }

  // allow(slow-guard): the order is checked once for each line, and never while drawing.
  Gain { pairs }
}

// The nearest coverage to the straight line between two pairs, at a tone that's between theirs.
fn between(from: Pair, to: Pair, tone: Tone) -> Tone {
  require of_tenths(from.tone) < tone < of_tenths(to.tone), from.coverage < to.coverage

  claim result == coverage_between(from, to, tone)

  (run, rise) = (to.tone - from.tone, to.coverage - from.coverage)
  scaled = from.coverage * solid * run + (1000 * Int(tone) - from.tone * solid) * rise
  Tone((scaled + 500 * run) / (1000 * run))
}

// The lowest coverage that prints as a tone, except that 100% stays solid.
//
// A pair's tone is matched by its step. Where several coverages print as 70%, a color of 70% would
// otherwise get the highest of them, since its step is a little over that.
pub fn Gain.coverage(self, tone: Tone) -> Tone {
  claim result == @coverage_at(tone)

  proof pairs_are_in_order(self)
  if tone == solid { return solid }
  next = @pairs.partition_point(pair => of_tenths(pair.tone) < tone)
  if of_tenths(@pairs[next].tone) == tone { return of_tenths(@pairs[next].coverage) }
  between(@pairs[next - 1], @pairs[next], tone)
}

// A gain's coverage for every tone, which is quicker to look up than to work out.
pub type GainTable { pub readonly gain: read Gain, coverages: List<Tone> }
  claim @coverages.size == solid + 1
  claim every tone in 0..solid + 1 { @coverages[tone] == @gain.coverage_at(Tone(tone)) }

pub fn GainTable.new(gain: Gain) -> GainTable {
  claim result.gain == gain

  GainTable { gain, coverages: List.filled_by(solid + 1, tone => gain.coverage(Tone(tone))) }
}

pub inline fn GainTable.coverage(self, tone: Tone) -> Tone {
  claim result == @gain.coverage_at(tone)

  @coverages[tone]
}

// Turns the tones of a tile's first rows into coverages.
pub fn GainTable.correct(self, edit tones: [Row]) {
  claim every row in 0..tones.size {
    every k in 0..side {
      (old tones)[row][k] <= solid and tones[row][k] == @gain.coverage_at(Tone((old tones)[row][k]))
    }
  }

  for row in 0..tones.size {
    for k in 0..side { tones[row][k] = @coverage(Tone(tones[row][k])) }
  }
}

// Cuts the range of a tile's ceilings into 32 bins, whose width is a power of two.
data Bins { lowest: u16, highest: u16, shift: Shift }

type Shift = Int where 0 <= it <= 11

inline fn Bins.of(ceilings: [Row]) -> Bins {
  claim every row in 0..ceilings.size {
    every k in 0..side { result.lowest <= ceilings[row][k] <= result.highest }
  }

  claim result.lowest > result.highest or result.is_wide_enough()

  var lows: Row = [65_535; side], highs: Row = [0; side]
  for row in 0..ceilings.size {
    invariant every done in 0..row {
      every k in 0..side { lows[k] <= ceilings[done][k] <= highs[k] }
    }

    for k in 0..side {
      (lows[k], highs[k]) = (min(lows[k], ceilings[row][k]), max(highs[k], ceilings[row][k]))
    }
  }

  var lowest: u16 = 65_535, highest: u16 = 0
  for k in 0..side {
    (lowest, highest) = (min(lowest, lows[k]), max(highest, highs[k]))
  }

  Bins { lowest, highest, shift: max(highest.saturating_sub(lowest).bit_width() - 5, 0) }
}

inline fn Bins.number_of(self, ceiling: u16) -> u16 { (ceiling -% @lowest) >> @shift }

inline fn Bins.first(self, bin: Lane) -> Int { @lowest + (bin << @shift) }

inline fn Bins.last(self, bin: Lane) -> Int { @first(bin) + (1 << @shift) - 1 }

// The lightest and the darkest tone that a pixel in a bin may have.
inline fn Bins.lightest(self, bin: Lane, slack: u16) -> Tone {
  Tone((min(@first(bin), @highest) - slack).clamp(0, solid))
}

inline fn Bins.darkest(self, bin: Lane) -> Tone { Tone(min(@last(bin), min(@highest, solid))) }

// Turns ceilings that are at most `slack` over a tile's tones into ones over its coverages, and
// returns their slack.
//
// Looking up each pixel would be slow, so each gets the highest coverage in its bin. Tones seldom
// differ much in a tile, so that adds little.
pub simd fn GainTable.correct_roughly(self, slack: u16, edit ceilings: [Row]) -> u16 {
  claim every row in 0..ceilings.size {
    every k in 0..side {
      @gain.is_corrected((old ceilings)[row][k], slack, ceilings[row][k], result)
    }
  }

  simd512.enable()
  bins = Bins.of(ceilings)
  var tops: Row = [0; side], widest: u16 = 0
  for bin in 0..side {
    invariant every done in 0..bin { @gain.has_top(bins, done, slack, tops[done], widest) }

    tops[bin] = @coverage(bins.darkest(bin))
    widest = max(widest, tops[bin].saturating_sub(@coverage(bins.lightest(bin, slack))))
  }

  for row in 0..ceilings.size {
    invariant every at in 0..ceilings.size {
      every k in 0..side {
        before = (old ceilings)[at][k]
        ceilings[at][k] == if at < row { look_up(tops, bins.number_of(before)) } else { before }
      }
    }

    ceilings[row] = per_lane(u16(0), k => look_up(tops, bins.number_of(ceilings[row][k])))
  }

  prove every row in 0..ceilings.size {
    every k in 0..side {
      @gain.is_corrected((old ceilings)[row][k], slack, ceilings[row][k], widest)
    }
  } by {
    bin_is_corrected(@gain, bins, (old ceilings)[row][k], slack, ceilings[row][k], widest)
  }

  widest
}
