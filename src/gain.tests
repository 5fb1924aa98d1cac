import random
import ./values { Complaint, read_tone }
import /test/any_adjustment
import /test/plain

fn gain_of(pairs: Str) -> Gain { read_gain(pairs.words().list()) }

// Gives both as percentages, to a hundredth.
fn coverage_for(pairs: Str, tone: Str) -> Text {
  (100.0 * F64(gain_of(pairs).coverage(read_tone(tone))) / F64(solid)).to_fixed(2)
}

const usual = "25% as 40%  50% as 70%  75% as 90%"
const clogged = "0% as 0%  4% as 0%  50% as 70%  90% as 100%  95% as 100%  100% as 100%"

test coverage_for {
  usual, "20%"                        => "12.50"
  usual, "40%"                        => "25.00"
  usual, "55%"                        => "37.50"
  usual, "95%"                        => "87.50"
  clogged, "0%"                       => "0.00"
  clogged, "0.003%"                   => "4.00"
  clogged, "3.5%"                     => "6.30"
  clogged, "99.997%"                  => "90.00"
  clogged, "100%"                     => "100.00"
  "10% as 50%  90% as 50.1%", "50.1%" => "90.00"
}

test "a tone that many coverages print as gets the lowest" {
  for tenths in 1..1000 {
    tone = "{F64(tenths) / 10.0}%"
    expect coverage_for("20% as {tone}  40% as {tone}  60% as {tone}", tone) == "20.00"
  }
}

test "a gain that prints each coverage as itself changes no tone" {
  gain = gain_of(each("0% as 0%", "100% as 100%", "0.1% as 0.1%  33.3% as 33.3%  70% as 70%"))
  for tone in 0..=solid { expect gain.coverage(Tone(tone)) == tone }
}

// The percentage that a coverage prints as.
fn printed_tone(gain: Gain, coverage: F64) -> F64 {
  tenths = 10.0 * coverage.clamp(0.0, 100.0)
  next = gain.pairs.count(pair => pair == clear or F64(pair.coverage) < tenths)
  (from, to) = (gain.pairs[next - 1], gain.pairs[next])
  part = (tenths - F64(from.coverage)) / F64(to.coverage - from.coverage)
  (F64(from.tone) + part * F64(to.tone - from.tone)) / 10.0
}

test "each coverage prints as its tone, to within a step of each" (seed: u64) {
  var rng = random.new(seed)
  (gain, step) = (gain_of(any_adjustment.gain_words(edit rng)), 100.0 / F64(solid))
  for _ in 0..200 {
    tone = Tone(rng.below(solid + 1))
    (wanted, coverage) = (F64(tone) * step, F64(gain.coverage(tone)) * step)
    expect printed_tone(gain, coverage - step) <= wanted + step
    expect printed_tone(gain, coverage + step) >= wanted - step
    expect gain.coverage(tone) == plain.coverage_for(gain, tone)
  }
}

fn refusal(pairs: Str) -> Text {
  _ = gain_of(pairs) catch Complaint(complaint) { return complaint.message }
  "none"
}

test refusal {
  ""                         => "expected 'gain INK N% as N% ...'"
  "50% as"                   => "expected a pair such as '50% as 70%', but found '50% as'"
  "50% to 70%"               => "expected a pair such as '50% as 70%', but found '50% to 70%'"
  "50% as 70% 80%"           => "expected a pair such as '50% as 70%', but found '80%'"
  "50 as 70%"                => "expected 0% to 100%, but found '50'"
  "50% as 100.05%"           => "expected 0% to 100%, but found '100.05%'"
  "0.04% as 1%"              => "0.04% can't print as anything but 0%"
  "100% as 99.9%"            => "100% can't print as anything but 100%"
  "5% as 6%  5.04% as 7%"    => "coverages have to rise, but 5.04% isn't above the one before it"
  "0% as 0%  0% as 0%"       => "coverages have to rise, but 0% isn't above the one before it"
  "25% as 40%  50% as 39.9%" => "tones mustn't fall, but 39.9% is below the one before it"
  "5% as 40%  9% as 39.96%"  => "none"
  "100.04% as 99.96%"        => "none"
}
