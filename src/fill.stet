// A fill gives one ink's tone at each pixel of a layer.
import cpu/simd512
import ./geometry { Pixel }
import ./gradient { Gradient, Position }
import ./plane { Plane }
import ./ramp { Ramp }
import ./tile { Bits, Row, Rows, Start, side }
import ./tone { Tone }

pub type Fill = flat(Tone) | graded(Gradient, Ramp)

pub inline fn Fill.tone_at(self, x: Pixel, y: Pixel) -> Tone {
  match self {
    :flat(tone) => tone
    :graded(gradient, ramp) => ramp.tone_at(gradient.position_at(x, y))
  }
}

// Sets the tones of a tile's first rows.
fn Fill.shade(self, x: Start, y: Start, edit tones: [Tone]) {
  match self {
    :flat(tone) => tones.fill(tone)
    :graded(gradient, ramp) => {
      if ramp.level_tone() is some(tone) { return tones.fill(tone) }
      var positions = [Position(0); side * side]
      gradient.locate_tile(x, y, edit positions[..tones.size])
      ramp.shade(positions[..tones.size], edit tones)
    }
  }
}

// Paints the pixels of a row that are in the mask.
inline fn paint_row(mask: u32, overprints: Bool, edit under: Row, tone_of: fn(Int) -> u16) {
  kept = if overprints { u16(0xffff) } else { 0 }
  for k in 0..side {
    tone = max(tone_of(k), under[k] & kept)
    under[k] = if ((mask >> k) & 1) == 1 { tone } else { under[k] }
  }
}

// Paints the pixels of a tile's first rows that are in the mask.
pub simd fn Fill.paint(self, x: Start, y: Start, mask: Bits, overprints: Bool, edit tones: [Row]) {
  require tones.size <= side

  simd512.enable()
  var wanted = [Tone(0); side * side]
  @shade(x, y, edit wanted[..tones.size * side])
  for row in 0..tones.size {
    paint_row(mask[row], overprints, edit tones[row], k => wanted[row * side + k])
  }
}

// Past this, so many pixels would be unsure that it's quicker to work out all of their tones.
const max_error = 150.0

// Returns the plane of a tile's tones, if they're near enough to one.
pub inline fn Fill.plane(self, x: Start, y: Start) -> Plane? {
  match self {
    :flat(tone) => Plane.level(F64(tone))
    :graded(gradient, ramp) => {
      tones = try ramp.plane(gradient.plane(x, y))
      if tones.error <= max_error
          and tones.per_column.abs() + tones.per_row.abs() < plane.max_slope {
        tones
      } else {
        none
      }
    }
  }
}

// Paints a plane's ceiling, and returns its slack.
pub simd fn paint_ceiling(tones: Plane, mask: Bits, overprints: Bool, edit ceilings: Rows) -> u16 {
  simd512.enable()
  ceiling = tones.ceiling()
  middle = ceiling.middle()
  for row in 0..side {
    paint_row(mask[row], overprints, edit ceilings[row], k => ceiling.at(middle, row, k))
  }

  ceiling.slack
}
