// A ramp says how one ink's tone changes along a gradient.
import cpu/simd512
import ./gradient { Position }
import ./plane { Plane }
import ./tone { Tone }

pub data Stop { position: Position, tone: Tone }

// The tone is level before the first stop and after the last, and fades evenly between each two.
// Two stops at one position make a hard edge, and the position itself takes the later one's tone.
pub data Ramp { stops: List<Stop> }
  where stops.size > 0 and every i in 1..stops.size { stops[i - 1].position <= stops[i].position }

// How far a pixel is from one stop to the next.
const whole = 1 << 15
type Weight = i32 where 0 <= it <= whole

// This is done in integers, where raising either tone can never lower the result. It could in
// floats, by the rounding of `from + (to - from) * weight`.
inline fn blend(from: Tone, to: Tone, weight: Weight) -> Tone {
  claim min(from, to) <= result <= max(from, to)

  Tone((i32(from) * (whole - weight) + i32(to) * weight + whole / 2) >> 15)
}

pub proof fn darker_stops_never_blend_lighter(
  from: Tone,
  to: Tone,
  darker_from: Tone,
  darker_to: Tone,
  weight: Weight,
) {
  require from <= darker_from, to <= darker_to

  claim blend(from, to, weight) <= blend(darker_from, darker_to, weight)
}

// Returns the tone if it's the same at every position.
pub fn Ramp.level_tone(self) -> Tone? {
  first = @stops[0].tone
  if @stops.all(stop => stop.tone == first) { first } else { none }
}

// The number of stops that are at a position or before it.
inline fn Ramp.passed(self, position: Position) -> Size {
  @stops.partition_point(stop => stop.position <= position)
}

inline fn faded(from: Stop, to: Stop, position: Position) -> Tone {
  scale = F32(whole) / F32(to.position - from.position)
  blend(
    from.tone,
    to.tone,
    Weight((F32(position - from.position) * scale).to_int_clamped(0, whole)),
  )
}

pub inline fn Ramp.tone_at(self, position: Position) -> Tone {
  passed = @passed(position)
  if passed == 0 { return @stops[0].tone }
  from = @stops[passed - 1]
  if passed == @stops.size { from.tone } else { faded(from, @stops[passed], position) }
}

// Sets the tone of each pixel that's at `from` or beyond it.
inline fn fade(from: Stop, to: Stop, positions: [Position], edit tones: [Tone]) {
  require from.position < to.position, tones.size == positions.size

  for k in 0..positions.size {
    tones[k] = if positions[k] >= from.position { faded(from, to, positions[k]) } else { tones[k] }
  }
}

// Works out the tones of a run of pixels. Rather than look up each pixel's stops, it makes one pass
// over the run for each fade that the run touches, and a short run seldom touches more than two.
pub simd fn Ramp.shade(self, positions: [Position], edit tones: [Tone]) {
  require tones.size == positions.size

  simd512.enable()
  var lowest: i32 = gradient.end, highest: i32 = -1
  for position in positions {
    lowest = min(lowest, position)
    highest = max(highest, position)
  }

  passed = @passed(Position(lowest))
  if passed == 0 { tones.fill(@stops[0].tone) }
  for at in max(passed, 1)..@stops.size {
    (from, to) = (@stops[at - 1], @stops[at])
    if from.position > highest { break }
    if from.position < to.position { fade(from, to, positions, edit tones) }
  }

  last = @stops[@stops.size - 1]
  if highest >= last.position {
    for k in 0..positions.size {
      tones[k] = if positions[k] >= last.position { last.tone } else { tones[k] }
    }
  }
}

// Returns the plane of a tile's tones, unless a stop may lie in the tile.
pub inline fn Ramp.plane(self, positions: Plane) -> Plane? {
  lowest = positions.lowest()
  passed = @stops.partition_point(stop => F64(stop.position) <= lowest)
  if passed == @stops.size { return Plane.level(F64(@stops[passed - 1].tone)) }
  to = @stops[passed]
  if positions.highest() >= F64(to.position) { return none }
  from = @stops[max(passed - 1, 0)]
  if from.tone == to.tone { return Plane.level(F64(to.tone)) }

  // The weight is rounded down, which loses up to one step of it, and then the tone is rounded.
  change = F64(to.tone) - F64(from.tone)
  slope = change / F64(to.position - from.position)
  half_step = change / F64(2 * whole)
  tones = positions.scaled(F64(from.tone) - half_step - slope * F64(from.position), slope)
  Plane { ..tones, error: tones.error + half_step.abs() + 0.51 }
}
