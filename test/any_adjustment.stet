// Generates what comes after the ink's name in a nudge, gain or mesh line.
import random { Rng }

fn percent(tenths: Int) -> Text { "{F64(tenths) / 10.0}%" }

// Its amount is often at an end of its range, or a tenth from one.
pub fn nudge_words(edit rng: Rng) -> Text {
  amount = if rng.chance(0.7) { rng.below(501) } else { [0, 1, 499, 500][rng.below(4)] }
  "{percent(amount)} {if rng.chance(0.5) { "darker" } else { "lighter" }}"
}

// It has a few pairs or hundreds. Many have stretches that are level or very steep, even at the
// ends.
pub fn gain_words(edit rng: Rng) -> Text {
  count = rng.between(1, if rng.chance(0.1) { 900 } else { 6 })
  var coverages = List.filled_by(count, _ => rng.between(1, 999)).sorted()
  coverages.dedup()
  often = rng.below(1000)
  tones = coverages
    .map(_ => if rng.chance(0.6) {
      rng.below(1001)
    } else {
      [0, often, often + 1, 1000][rng.below(4)]
    })
    .sorted()
  List.filled_by(tones.size, at => "{percent(coverages[at])} as {percent(tones[at])}").join("  ")
}

// Each limit is often at an end of its range, or a tenth from one.
pub fn mesh_words(edit rng: Rng) -> Text {
  margins = List.filled_by(2, _ => if rng.chance(0.6) {
    rng.below(301)
  } else {
    [0, 1, 300, 300][rng.below(4)]
  })

  "{percent(margins[0])} to {percent(1000 - margins[1])}"
}
