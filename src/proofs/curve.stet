// Which coverage a curve gives each tone, and why a ceiling that's corrected is still one.
part of curve

spec fn Curve.nudged(self, tone: Tone) -> Tone {
  if @nudge is some(nudge) { nudge.apply(tone) } else { tone }
}

pub spec fn Curve.coverage_at(self, tone: Tone) -> Tone {
  opaque

  claim if tone == 0 or tone == solid or @is_empty() { result == tone }

  if @gain is some(gain) { gain.coverage_at(@nudged(tone)) } else { @nudged(tone) }
}

pub proof fn curve_never_falls(curve: Curve, light: Tone, dark: Tone) {
  claim if light <= dark { curve.coverage_at(light) <= curve.coverage_at(dark) }

  // The nudge keeps the tones in order, and then so does the gain.
  if curve.nudge is some(nudge) { nudged_tones_keep_order(nudge, light, dark) }
  if curve.gain is some(gain) {
    darker_tone_never_covers_less(gain, curve.nudged(light), curve.nudged(dark))
  }
}

pub proof fn nudge_moves_coverage_one_way(curve: Curve, nudge: Nudge, tone: Tone) {
  require curve.nudge is none

  spec (before, after) = (curve.coverage_at(tone), Curve { ..curve, nudge }.coverage_at(tone))
  claim if nudge.direction is :darker { before <= after } else { after <= before }

  if curve.gain is some(gain) {
    darker_tone_never_covers_less(gain, tone, nudge.apply(tone))
    darker_tone_never_covers_less(gain, nudge.apply(tone), tone)
  }
}

// True if `after` is at most `new_slack` over the coverage of any tone that `before` is at most
// `slack` over.
pub spec fn Curve.is_corrected(self, before: u16, slack: u16, after: u16, new_slack: u16) -> Bool {
  opaque

  after <= solid and every tone in 0..solid + 1 {
    if tone <= before <= tone + slack {
      @coverage_at(Tone(tone)) <= after <= @coverage_at(Tone(tone)) + new_slack
    }
  }
}

proof fn bin_is_corrected(
  curve: Curve,
  bins: Bins,
  ceiling: u16,
  slack: u16,
  top: u16,
  widest: u16,
) {
  require bins.lowest <= ceiling <= bins.highest, bins.is_wide_enough()

  spec bin = Int(bins.number_of(ceiling))

  require 0 <= bin < side, curve.has_top(bins, bin, slack, top, widest)

  claim curve.is_corrected(ceiling, slack, top, widest)

  prove every tone in 0..solid + 1 {
    if tone <= ceiling <= tone + slack {
      curve.coverage_at(Tone(tone)) <= top <= curve.coverage_at(Tone(tone)) + widest
    }
  } by {
    curve_never_falls(curve, bins.lightest(bin, slack), Tone(tone))
    curve_never_falls(curve, Tone(tone), bins.darkest(bin))
  }
}

spec fn Bins.is_wide_enough(self) -> Bool { @number_of(@highest) < side }

// True if `top` is the highest coverage in a bin, and is at most `widest` over the lowest.
spec fn Curve.has_top(self, bins: Bins, bin: Lane, slack: u16, top: u16, widest: u16) -> Bool {
  top == @coverage_at(bins.darkest(bin)) and top <= @coverage_at(bins.lightest(bin, slack)) + widest
}
