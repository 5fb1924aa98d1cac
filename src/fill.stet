// A fill gives one ink's tone at each pixel of a layer.
part proofs/fill

import cpu/simd512
import ./gradient { Gradient, Position }
import ./plane { Ceiling, Plane, Planes, max_error, max_slope }
import ./ramp { Ramp, level_stops_give_their_tone, ramp_plane_is_near }
import ./tile { Bits, Points, max_points, Row, Lane, Rows, Start, block_tiles, side }
import ./tone { Tone }

pub type Fill = flat(Tone) | graded(Gradient, Ramp)

// The tone of the pixel in column x and row y.
pub spec fn Fill.tone_at(self, x: Int, y: Int) -> Tone {
  opaque

  match self {
    :flat(tone) => tone
    :graded(gradient, ramp) => ramp.tone_at(gradient.position_at(x, y))
  }
}

// True if it asks for just this tone at a pixel, as a flat color or at the stops on each side.
pub spec fn Fill.asks_for(self, tone: Int, x: Int, y: Int) -> Bool {
  match self {
    :flat(level) => level == tone
    :graded(gradient, ramp) => ramp.asks_for(tone, gradient.position_at(x, y))
  }
}

// True if it's the same as `light`, except that any of its tones may be darker.
pub spec fn Fill.darkens(self, light: Fill) -> Bool {
  match self {
    :flat(tone) => light is :flat(lighter) and lighter <= tone
    :graded(gradient, ramp) =>
      light is :graded(same, lighter) and same == gradient and ramp.darkens(lighter)
  }
}

// A pixel's tone once another has been painted over it.
pub spec fn over(tone: Int, under: Int, overprints: Bool) -> Int {
  if overprints { max(tone, under) } else { tone }
}

pub inline fn Fill.shade_points(self, points: Points, edit tones: [Tone; max_points]) {
  claim every at in 0..max_points { tones[at] == @tone_at(points.xs[at], points.ys[at]) }

  match self {
    :flat(tone) => tones = [tone; max_points]
    :graded(gradient, ramp) => {
      var positions = [Position(0); max_points]
      gradient.locate_points(points, edit positions)
      ramp.shade(positions, edit tones)
    }
  }
}

// Sets the tones of a tile's first rows.
fn Fill.shade(self, x: Start, y: Start, edit tones: [Tone]) {
  claim every at in 0..tones.size { tones[at] == @tone_at(x + at % side, y + at / side) }

  match self {
    :flat(tone) => tones.fill(tone)
    :graded(gradient, ramp) => {
      if ramp.level_tone() is some(tone) { return tones.fill(tone) }

      var positions = [Position(0); side * side]
      gradient.locate_tile(x, y, edit positions[..tones.size])
      ramp.shade(positions[..tones.size], edit tones)
    }
  }
}

// Paints the pixels of a row that are in the mask.
inline fn paint_row(mask: u32, overprints: Bool, edit under: Row, tone_of: fn(Int) -> u16) {
  claim every k in 0..side {
    under[k]
      == if has_bit(mask, k) {
        over(tone_of(k), (old under)[k], overprints)
      } else {
        (old under)[k]
      }
  }

  kept = if overprints { u16(0xffff) } else { 0 }
  for k in 0..side {
    tone = max(tone_of(k), under[k] & kept)
    under[k] = if ((mask >> k) & 1) == 1 { tone } else { under[k] }
  }
}

// Paints the pixels of a tile's first rows that are in the mask.
pub simd fn Fill.paint(self, x: Start, y: Start, mask: Bits, overprints: Bool, edit tones: [Row]) {
  require tones.size <= side

  claim every row in 0..tones.size {
    every k in 0..side {
      tones[row][k]
        == if has_bit(mask[row], k) {
          over(@tone_at(x + k, y + row), (old tones)[row][k], overprints)
        } else {
          (old tones)[row][k]
        }
    }
  }

  simd512.enable()
  var wanted = [Tone(0); side * side]
  @shade(x, y, edit wanted[..tones.size * side])
  for row in 0..tones.size {
    paint_row(mask[row], overprints, edit tones[row], k => wanted[row * side + k])
  }
}

// True if a plane admits the tone of each pixel in the tile at x and y.
pub spec fn Fill.is_near(self, plane: Plane, x: Int, y: Int) -> Bool {
  opaque

  every row in 0..side {
    every k in 0..side { plane.admits(row, k, @tone_at(x + k, y + row)) }
  }
}

inline fn if_gentle(plane: Plane) -> Plane {
  if plane.is_gentle() { plane } else { Plane.unknown() }
}

// Returns the planes of a block's tones. Those that are too steep or too far off are unknown.
pub inline fn Fill.planes(self, x: Start, y: Start) -> Planes {
  claim every tile in 0..block_tiles { @is_near(result.at(tile), x + tile * side, y) }

  match self {
    :flat(tone) => Planes.by(_ => Plane.level(F32(tone)))
    :graded(gradient, ramp) => {
      positions = gradient.planes(x, y)
      tones = ramp.planes(positions)
      prove every tile in 0..block_tiles {
        @is_near(if_gentle(tones.at(tile)), x + tile * side, y)
      } by {
        graded_plane_is_near(self, positions.at(tile), x + tile * side, y)
      }

      Planes.by(tile => if_gentle(tones.at(tile)))
    }
  }
}

// Paints the pixels of a tile that are in the mask.
pub simd fn paint_ceiling(ceiling: Ceiling, mask: Bits, overprints: Bool, edit tones: Rows) {
  claim every row in 0..side {
    every k in 0..side {
      tones[row][k]
        == if has_bit(mask[row], k) {
          over(ceiling.value_at(row, k), (old tones)[row][k], overprints)
        } else {
          (old tones)[row][k]
        }
    }
  }

  simd512.enable()
  middle = ceiling.middle()
  for row in 0..side {
    paint_row(mask[row], overprints, edit tones[row], k => ceiling.at(middle, row, k))
  }
}
