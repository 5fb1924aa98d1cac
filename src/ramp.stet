// A ramp says how one ink's tone changes along a gradient.
import cpu/simd512
import ./gradient { Position }
import ./plane { Plane, Planes, unknown }
import ./tile { block_tiles }
import ./tone { Tone }

pub data Stop { position: Position, tone: Tone }

// The tone is level before the first stop and after the last, and fades evenly between each two.
// Two stops at one position make a hard edge, and the position itself takes the later one's tone.
pub data Ramp { stops: List<Stop> }
  where stops.size > 0 and every i in 1..stops.size { stops[i - 1].position <= stops[i].position }

// How far a pixel is from one stop to the next.
const whole = 1 << 15
type Weight = i32 where 0 <= it <= whole

// This is done in integers, where raising either tone can never lower the result. It could in
// floats, by the rounding of `from + (to - from) * weight`.
inline fn blend(from: Tone, to: Tone, weight: Weight) -> Tone {
  claim min(from, to) <= result <= max(from, to)

  Tone((i32(from) * (whole - weight) + i32(to) * weight + whole / 2) >> 15)
}

pub proof fn darker_stops_never_blend_lighter(
  from: Tone,
  to: Tone,
  darker_from: Tone,
  darker_to: Tone,
  weight: Weight,
) {
  require from <= darker_from, to <= darker_to

  claim blend(from, to, weight) <= blend(darker_from, darker_to, weight)
}

// Returns the tone if it's the same at every position.
pub fn Ramp.level_tone(self) -> Tone? {
  first = @stops[0].tone
  if @stops.all(stop => stop.tone == first) { first } else { none }
}

// The number of stops that are at a position or before it.
inline fn Ramp.passed(self, position: Position) -> Size {
  @stops.partition_point(stop => stop.position <= position)
}

inline fn faded(from: Stop, to: Stop, position: Position) -> Tone {
  scale = F32(whole) / F32(to.position - from.position)
  blend(
    from.tone,
    to.tone,
    Weight((F32(position - from.position) * scale).to_int_clamped(0, whole)),
  )
}

// Sets the tone of each pixel that's at `from` or beyond it.
inline fn fade(from: Stop, to: Stop, positions: [Position], edit tones: [Tone]) {
  require from.position < to.position, tones.size == positions.size

  for k in 0..positions.size {
    tones[k] = if positions[k] >= from.position { faded(from, to, positions[k]) } else { tones[k] }
  }
}

// Works out the tones of a run of pixels. Rather than look up each pixel's stops, it makes one pass
// over the run for each fade that the run touches, and a short run seldom touches more than two.
pub simd fn Ramp.shade(self, positions: [Position], edit tones: [Tone]) {
  require tones.size == positions.size

  simd512.enable()
  var lowest: i32 = gradient.end, highest: i32 = -1
  for position in positions {
    lowest = min(lowest, position)
    highest = max(highest, position)
  }

  passed = @passed(Position(lowest))
  if passed == 0 { tones.fill(@stops[0].tone) }
  for at in max(passed, 1)..@stops.size {
    (from, to) = (@stops[at - 1], @stops[at])
    if from.position > highest { break }
    if from.position < to.position { fade(from, to, positions, edit tones) }
  }

  last = @stops[@stops.size - 1]
  if highest >= last.position {
    for k in 0..positions.size {
      tones[k] = if positions[k] >= last.position { last.tone } else { tones[k] }
    }
  }
}

// Returns the planes of a block's tones. That of a tile which a stop may lie in is unknown.
pub inline fn Ramp.planes(self, positions: Planes) -> Planes {
  var starts = [i32(0); block_tiles], lowest: i32 = gradient.end, highest: i32 = -1
  for tile in 0..block_tiles {
    starts[tile] = i32(positions.at(tile).lowest().floor().to_int_clamped(-1, gradient.end))
    (lowest, highest) = (min(lowest, starts[tile]), max(highest, starts[tile]))
  }

  // Each tile gets the last stop at or before its start, and the next, or the same one at either
  // end.
  first = @stops[0]
  var from_position = [F32(0); block_tiles], to_position = [F32(first.position); block_tiles]
  var from_tone = [F32(first.tone); block_tiles], to_tone = copy from_tone
  for at in max(@passed(Position(lowest)) - 1, 0)..@stops.size {
    (from, to) = (@stops[at], @stops[min(at + 1, @stops.size - 1)])
    if from.position > highest { break }
    limit = if at + 1 == @stops.size { F32.infinity() } else { F32(to.position) }
    for tile in 0..block_tiles {
      is_past = starts[tile] >= from.position
      from_position[tile] = if is_past { F32(from.position) } else { from_position[tile] }
      to_position[tile] = if is_past { limit } else { to_position[tile] }
      from_tone[tile] = if is_past { F32(from.tone) } else { from_tone[tile] }
      to_tone[tile] = if is_past { F32(to.tone) } else { to_tone[tile] }
    }
  }

  Planes.by(tile => {
    // The weight is rounded down, which loses up to one step of it, and then the tone is rounded.
    places = positions.at(tile)
    change = to_tone[tile] - from_tone[tile]
    slope = if change == 0.0 { 0.0 } else { change / (to_position[tile] - from_position[tile]) }
    half_step = change * (0.5 / F32(whole))
    tones = Plane { ..places, center: places.center - from_position[tile] }.scaled(
      from_tone[tile] - half_step,
      slope,
    )
    error = if change == 0.0 { 0.0 } else { tones.error + half_step.abs() + 0.6 }
    Plane { ..tones, error: if places.highest() < to_position[tile] { error } else { unknown } }
  })
}
