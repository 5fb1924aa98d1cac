// Which coverage a gain gives each tone, and why that's the lowest that prints as it.
part of gain

// The number of the first `count` pairs whose tones are lighter than a tone.
spec fn Gain.lighter_pairs(self, count: Int, tone: Int) -> Int {
  opaque

  require 0 <= count <= @pairs.size
  decreases count

  claim 0 <= result <= count
  claim result == 0 or of_tenths(@pairs[result - 1].tone) < tone
  claim every at in result..count { tone <= of_tenths(@pairs[at].tone) }

  if count == 0 or of_tenths(@pairs[count - 1].tone) < tone { return count }
  @lighter_pairs(count - 1, tone)
}

spec fn is_between(from: Pair, to: Pair, tone: Int) -> Bool {
  of_tenths(from.tone) < tone < of_tenths(to.tone) and from.coverage < to.coverage
}

// The height of the line between two pairs, in steps of coverage times `weight_of`.
spec fn line_at(from: Pair, to: Pair, tone: Int) -> Int {
  from.coverage * (to.tone * solid - 1000 * tone) + to.coverage * (1000 * tone - from.tone * solid)
}

spec fn weight_of(from: Pair, to: Pair) -> Int { 1000 * (to.tone - from.tone) }

spec fn coverage_between(from: Pair, to: Pair, tone: Int) -> Int {
  opaque

  require is_between(from, to, tone)

  claim of_tenths(from.coverage) <= result <= of_tenths(to.coverage)

  (2 * line_at(from, to, tone) + weight_of(from, to)) / (2 * weight_of(from, to))
}

pub spec fn Gain.coverage_at(self, tone: Tone) -> Tone {
  opaque

  claim if tone == 0 or tone == solid { result == tone }

  if tone == solid { return solid }
  next = @lighter_pairs(@pairs.size, tone)
  if of_tenths(@pairs[next].tone) == tone { return of_tenths(@pairs[next].coverage) }
  Tone(coverage_between(@pairs[next - 1], @pairs[next], tone))
}

proof fn pairs_are_in_order(gain: Gain) {
  claim every j in 0..gain.pairs.size {
    every i in 0..j {
      gain.pairs[i].coverage < gain.pairs[j].coverage and gain.pairs[i].tone <= gain.pairs[j].tone
    }
  }
}

// Under 100%, a tone that some pairs have gets the coverage of the first of them.
pub proof fn pair_gives_its_coverage(gain: Gain, at: Int) {
  require 0 < at < gain.pairs.size, gain.pairs[at - 1].tone < gain.pairs[at].tone < 1000

  claim gain.coverage_at(of_tenths(gain.pairs[at].tone)) == of_tenths(gain.pairs[at].coverage)
}

// Any other is within half of a step of the straight line between the pairs on each side.
pub proof fn line_gives_the_rest(gain: Gain, at: Int, tone: Tone) {
  require 0 < at < gain.pairs.size

  spec (from, to) = (gain.pairs[at - 1], gain.pairs[at])

  require of_tenths(from.tone) < tone < of_tenths(to.tone)

  claim 2 * (gain.coverage_at(tone) * weight_of(from, to) - line_at(from, to, tone)).abs()
    <= weight_of(from, to)

  pairs_are_in_order(gain)
}

proof fn line_rises(from: Pair, to: Pair, light: Int, dark: Int) {
  require is_between(from, to, light), is_between(from, to, dark), light <= dark

  claim coverage_between(from, to, light) <= coverage_between(from, to, dark)

  prove line_at(from, to, light) <= line_at(from, to, dark)
}

pub proof fn darker_tone_never_covers_less(gain: Gain, light: Tone, dark: Tone) {
  claim if light <= dark { gain.coverage_at(light) <= gain.coverage_at(dark) }

  if light < dark < solid {
    pairs_are_in_order(gain)
    next = gain.lighter_pairs(gain.pairs.size, light)
    if next > 0
        and is_between(gain.pairs[next - 1], gain.pairs[next], light)
        and is_between(gain.pairs[next - 1], gain.pairs[next], dark) {
      line_rises(gain.pairs[next - 1], gain.pairs[next], light, dark)
    }
  }
}
