// An ink's curve turns each of its tones into a coverage, once the shapes have been painted.
part proofs/curve

import cpu/simd512
import ./gain { Gain, darker_tone_never_covers_less }
import ./nudge { Nudge, nudged_tones_keep_order }
import ./tile { Lane, Row, look_up, per_lane, side }
import ./tone { Tone, solid }

// The nudge applies before the gain.
pub data Curve { nudge: Nudge? = none, gain: Gain? = none }

// True if there's nothing to apply, so that coverage is tone.
pub inline fn Curve.is_empty(self) -> Bool { @nudge is none and @gain is none }

fn Curve.coverage(self, tone: Tone) -> Tone {
  claim result == @coverage_at(tone)

  nudged = if @nudge is some(nudge) { nudge.apply(tone) } else { tone }
  if @gain is some(gain) { gain.coverage(nudged) } else { nudged }
}

// A curve's coverage for every tone, which is quicker to look up than to work out.
pub type CurveTable { pub readonly curve: read Curve, coverages: List<Tone> }
  claim @coverages.size == solid + 1
  claim every tone in 0..solid + 1 { @coverages[tone] == @curve.coverage_at(Tone(tone)) }

pub fn CurveTable.new(curve: Curve) -> CurveTable {
  claim result.curve == curve

  CurveTable { curve, coverages: List.filled_by(solid + 1, tone => curve.coverage(Tone(tone))) }
}

pub inline fn CurveTable.coverage(self, tone: Tone) -> Tone {
  claim result == @curve.coverage_at(tone)

  @coverages[tone]
}

// Turns the tones of a tile's first rows into coverages.
pub fn CurveTable.correct(self, edit tones: [Row]) {
  claim every row in 0..tones.size {
    every k in 0..side {
      (old tones)[row][k] <= solid
        and tones[row][k] == @curve.coverage_at(Tone((old tones)[row][k]))
    }
  }

  for row in 0..tones.size {
    for k in 0..side { tones[row][k] = @coverage(Tone(tones[row][k])) }
  }
}

// Cuts the range of a tile's ceilings into 32 bins, whose width is a power of two.
data Bins { lowest: u16, highest: u16, shift: Shift }

type Shift = Int where 0 <= it <= 11

inline fn Bins.of(ceilings: [Row]) -> Bins {
  claim every row in 0..ceilings.size {
    every k in 0..side { result.lowest <= ceilings[row][k] <= result.highest }
  }

  claim result.lowest > result.highest or result.is_wide_enough()

  var lows: Row = [65_535; side], highs: Row = [0; side]
  for row in 0..ceilings.size {
    invariant every done in 0..row {
      every k in 0..side { lows[k] <= ceilings[done][k] <= highs[k] }
    }

    for k in 0..side {
      (lows[k], highs[k]) = (min(lows[k], ceilings[row][k]), max(highs[k], ceilings[row][k]))
    }
  }

  var lowest: u16 = 65_535, highest: u16 = 0
  for k in 0..side {
    (lowest, highest) = (min(lowest, lows[k]), max(highest, highs[k]))
  }

  Bins { lowest, highest, shift: max(highest.saturating_sub(lowest).bit_width() - 5, 0) }
}

inline fn Bins.number_of(self, ceiling: u16) -> u16 { (ceiling -% @lowest) >> @shift }

inline fn Bins.first(self, bin: Lane) -> Int { @lowest + (bin << @shift) }

inline fn Bins.last(self, bin: Lane) -> Int { @first(bin) + (1 << @shift) - 1 }

// The lightest and the darkest tone that a pixel in a bin may have.
inline fn Bins.lightest(self, bin: Lane, slack: u16) -> Tone {
  Tone((min(@first(bin), @highest) - slack).clamp(0, solid))
}

inline fn Bins.darkest(self, bin: Lane) -> Tone { Tone(min(@last(bin), min(@highest, solid))) }

// Turns ceilings that are at most `slack` over a tile's tones into ones over its coverages, and
// returns their slack.
//
// Looking up each pixel would be slow, so each gets the highest coverage in its bin. Tones seldom
// differ much in a tile, so that adds little.
pub simd fn CurveTable.correct_roughly(self, slack: u16, edit ceilings: [Row]) -> u16 {
  claim every row in 0..ceilings.size {
    every k in 0..side {
      @curve.is_corrected((old ceilings)[row][k], slack, ceilings[row][k], result)
    }
  }

  simd512.enable()
  bins = Bins.of(ceilings)
  var tops: Row = [0; side], widest: u16 = 0
  for bin in 0..side {
    invariant every done in 0..bin { @curve.has_top(bins, done, slack, tops[done], widest) }

    tops[bin] = @coverage(bins.darkest(bin))
    widest = max(widest, tops[bin].saturating_sub(@coverage(bins.lightest(bin, slack))))
  }

  for row in 0..ceilings.size {
    invariant every at in 0..ceilings.size {
      every k in 0..side {
        before = (old ceilings)[at][k]
        ceilings[at][k] == if at < row { look_up(tops, bins.number_of(before)) } else { before }
      }
    }

    ceilings[row] = per_lane(u16(0), k => look_up(tops, bins.number_of(ceilings[row][k])))
  }

  prove every row in 0..ceilings.size {
    every k in 0..side {
      @curve.is_corrected((old ceilings)[row][k], slack, ceilings[row][k], widest)
    }
  } by {
    bin_is_corrected(@curve, bins, (old ceilings)[row][k], slack, ceilings[row][k], widest)
  }

  widest
}
