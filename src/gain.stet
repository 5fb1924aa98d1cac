// Ink spreads, so a coverage on the sheet prints as a darker tone. A gain says by how much, and
// finds the coverage that prints as each tone.
part proofs/gain

import ./tone { Tenths, Tone, of_tenths, solid }
import ./values { complaint }

// This coverage prints as this tone.
pub data Pair { coverage: Tenths, tone: Tenths }

const clear = Pair { coverage: 0, tone: 0 }
const full = Pair { coverage: 1000, tone: 1000 }

// Straight lines join the pairs.
pub data Gain { pairs: List<Pair> }
  where pairs.size >= 2
    and pairs[0] == clear
    and pairs[pairs.size - 1] == full
    and every i in 1..pairs.size {
      pairs[i - 1].coverage < pairs[i].coverage and pairs[i - 1].tone <= pairs[i].tone
    }

fn read_pair(words: [Str]) -> Pair {
  [coverage, "as", tone] =
    words else fail complaint("expected a pair such as '50% as 70%', but found '{words.join(" ")}'")
  pair = Pair {
    coverage: values.read_tenths(coverage, 0, 100),
    tone: values.read_tenths(tone, 0, 100),
  }

  if pair.coverage is 0 | 1000 and pair.tone != pair.coverage {
    fail complaint("{coverage} can't print as anything but {pair.coverage / 10}%")
  }

  pair
}

// Takes the words after the ink's name.
pub fn read_gain(words: [Str]) -> Gain {
  if words.is_empty() { fail complaint("expected 'gain INK N% as N% ...'") }

  var pairs = List<Pair>()
  for three in words.chunks(3) {
    pair = read_pair(three)
    if pairs.last() is some(last) {
      if pair.coverage <= last.coverage {
        fail complaint("coverages have to rise, but {three[0]} isn't above the one before it")
      }

      if pair.tone < last.tone {
        fail complaint("tones mustn't fall, but {three[2]} is below the one before it")
      }
    }

    pairs.push(pair)
  }

  if pairs[0] != clear { pairs.insert(0, clear) }
  if pairs[pairs.size - 1] != full { pairs.push(full) }

  // allow(slow-guard): the order is checked once for each line, and never while drawing.
  Gain { pairs }
}

// The nearest coverage to the straight line between two pairs, at a tone that's between theirs.
fn between(from: Pair, to: Pair, tone: Tone) -> Tone {
  require of_tenths(from.tone) < tone < of_tenths(to.tone), from.coverage < to.coverage

  claim result == coverage_between(from, to, tone)

  (run, rise) = (to.tone - from.tone, to.coverage - from.coverage)
  scaled = from.coverage * solid * run + (1000 * Int(tone) - from.tone * solid) * rise
  Tone((scaled + 500 * run) / (1000 * run))
}

// The lowest coverage that prints as a tone, except that 100% stays solid.
//
// A pair's tone is matched by its step. Where several coverages print as 70%, a color of 70% would
// otherwise get the highest of them, since its step is a little over that.
pub fn Gain.coverage(self, tone: Tone) -> Tone {
  claim result == @coverage_at(tone)

  proof pairs_are_in_order(self)
  if tone == solid { return solid }
  next = @pairs.partition_point(pair => of_tenths(pair.tone) < tone)
  if of_tenths(@pairs[next].tone) == tone { return of_tenths(@pairs[next].coverage) }
  between(@pairs[next - 1], @pairs[next], tone)
}
