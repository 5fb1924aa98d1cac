// A fill gives one ink's tone at each pixel of a layer.
import cpu/simd512
import ./geometry { Pixel }
import ./gradient { Gradient, Position }
import ./ramp { Ramp }
import ./tile { Bits, Rows, Start, side }
import ./tone { Tone }

pub type Fill = flat(Tone) | graded(Gradient, Ramp)

// The tones of a tile, row by row.
pub type Tones = [Tone; side * side]

pub inline fn Fill.tone_at(self, x: Pixel, y: Pixel) -> Tone {
  match self {
    :flat(tone) => tone
    :graded(gradient, ramp) => ramp.tone_at(gradient.position_at(x, y))
  }
}

// Sets the tones of a tile's first rows.
fn Fill.shade(self, x: Start, y: Start, edit tones: [Tone]) {
  match self {
    :flat(tone) => tones.fill(tone)
    :graded(gradient, ramp) => {
      if ramp.level_tone() is some(tone) { return tones.fill(tone) }
      var positions = [Position(0); side * side]
      gradient.locate_tile(x, y, edit positions[..tones.size])
      ramp.shade(positions[..tones.size], edit tones)
    }
  }
}

// Paints the pixels of a tile's first rows that are in the mask.
pub simd fn Fill.paint(self, x: Start, y: Start, mask: Bits, overprints: Bool, edit tones: [Tone]) {
  simd512.enable()
  var wanted: Tones = [0; side * side]
  @shade(x, y, edit wanted[..tones.size])
  for row in 0..tones.size / side {
    edit under = tones[row * side..(row + 1) * side]
    for k in 0..side {
      tone = max(wanted[row * side + k], if overprints { under[k] } else { 0 })
      under[k] = if ((mask[row] >> k) & 1) == 1 { tone } else { under[k] }
    }
  }
}
