import ./values { Complaint, read_tone }
import /test/plain

fn nudge_of(words: Str) -> Nudge { read_nudge(words.words().list()) }

// Gives both tones as percentages, to a hundredth.
fn nudged(tone: Str, words: Str) -> Text {
  (100.0 * F64(nudge_of(words).apply(read_tone(tone))) / F64(solid)).to_fixed(2)
}

test nudged {
  "40%", "5% darker"       => "45.00"
  "40%", "2.5% lighter"    => "37.50"
  "42.5%", "12.46% darker" => "55.00"
  "12.34%", "5% darker"    => "17.34"
  "30%", "0% lighter"      => "30.00"
  "95%", "12.5% darker"    => "100.00"
  "7%", "8% lighter"       => "0.00"
  "7.94%", "8% lighter"    => "0.00"
  "0.003%", "50% darker"   => "50.00"
  "99.997%", "50% lighter" => "50.00"
  "0%", "50% darker"       => "0.00"
  "100%", "50% lighter"    => "100.00"
}

test "a whole number of tenths goes to the tone that a color has for their sum" (nudge: Nudge) {
  change = if nudge.direction is :darker { nudge.amount } else { -nudge.amount }
  for tenths in 1..1000 {
    expect nudge.apply(of_tenths(tenths)) == of_tenths((tenths + change).clamp(0, 1000))
  }
}

test "each tone is nudged as in the plain version" {
  nudge = nudge_of("{each("0%", "0.1%", "8%", "33.3%", "50%")} {each("darker", "lighter")}")
  for tone in 0..=solid { expect nudge.apply(Tone(tone)) == plain.nudged(nudge, tone) }
}

fn refusal(words: Str) -> Text {
  _ = nudge_of(words) catch Complaint(complaint) { return complaint.message }
  "none"
}

test "a nudge has an amount and a direction, and nothing else" {
  expect refusal(each("", "5%", "darker", "darker 5%", "5% Darker", "5 % darker", "5% darker 2%"))
    == "expected 'nudge INK N% darker' or 'nudge INK N% lighter'"
}

test refusal {
  "-0.04% darker"  => "none"
  "50.04% lighter" => "none"
  "-0.05% darker"  => "expected 0% to 50%, but found '-0.05%'"
  "50.05% lighter" => "expected 0% to 50%, but found '50.05%'"
  "5 darker"       => "expected 0% to 50%, but found '5'"
  "nan% darker"    => "expected 0% to 50%, but found 'nan%'"
}
