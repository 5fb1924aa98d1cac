// A nudge makes one ink's tones darker or lighter by some points, after a test print.
import ./tone { Tenths, Tone, of_tenths, solid }
import ./values { complaint }

pub type Direction = darker | lighter

pub data Nudge { amount: Tenths, direction: Direction } where amount <= 500

// Takes the words after the ink's name.
pub fn read_nudge(words: [Str]) -> Nudge {
  usage = complaint("expected 'nudge INK N% darker' or 'nudge INK N% lighter'")
  [amount, way] = words else fail usage
  direction = Direction.from_name(way) else fail usage
  Nudge { amount: values.read_tenths(amount, 0, 50), direction }
}

// The tenths of a point that it adds, which are negative if it's lighter.
pub fn Nudge.change(self) -> Int {
  if @direction is :darker { @amount } else { -@amount }
}

// A tone moves as far as the tenth that's nearest to it does. Adding the amount's own steps would
// take 20% and 20% to a step over 40%, which a gain can give a very different coverage.
pub fn Nudge.apply(self, tone: Tone) -> Tone {
  // Bare paper stays clear and full strength stays solid, which outranks any nudge.
  claim if tone == 0 or tone == solid { result == tone }

  // Any other tone moves by the amount, to within a step. These are in thousandths of a step.
  spec points = if @direction is :darker { @amount * solid } else { -@amount * solid }
  spec wanted = (1000 * Int(tone) + points).clamp(0, 1000 * solid)
  claim if 0 < tone < solid { (1000 * Int(result) - wanted).abs() <= 1000 }

  claim if @direction is :darker { result >= tone } else { result <= tone }

  if tone == 0 or tone == solid { return tone }

  from = (1000 * Int(tone) + solid / 2) / solid
  to = from + @change()
  if to < 0 { return 0 }
  if to > 1000 { return solid }
  Tone((Int(tone) - of_tenths(from) + of_tenths(to)).clamp(0, solid))
}

// A whole number of tenths goes to just the tone that a color has for the sum.
pub proof fn tenths_add_up(nudge: Nudge, tenths: Tenths) {
  require 0 < tenths < 1000

  spec sum = if nudge.direction is :darker { tenths + nudge.amount } else { tenths - nudge.amount }
  claim nudge.apply(of_tenths(tenths)) == of_tenths(sum.clamp(0, 1000))
}

pub proof fn nudged_tones_keep_order(nudge: Nudge, light: Tone, dark: Tone) {
  claim if light <= dark { nudge.apply(light) <= nudge.apply(dark) }
}
