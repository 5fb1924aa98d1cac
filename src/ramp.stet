// A ramp says how one ink's tone changes along a gradient.
part proofs/ramp

import cpu/simd512
import ./gradient { Position, is_located, magnitude_of }
import ./plane { Plane, Planes, from_middle, unknown }
import ./tile { Lane, Tile, block_tiles, per_lane }
import ./tone { Tone }

// Only a pixel can be before the start of its gradient.
pub data Stop { position: Position, tone: Tone } where position >= 0

// The tone is level before the first stop and after the last, and fades evenly between each two.
// Two stops at one position make a hard edge, and the position itself takes the later one's tone.
pub data Ramp { stops: List<Stop> }
  where stops.size > 0 and every i in 1..stops.size { stops[i - 1].position <= stops[i].position }

// The number of the first `count` stops that are at a position or before it.
spec fn Ramp.passed_of(self, count: Int, position: Int) -> Int {
  opaque

  require 0 <= count <= @stops.size
  decreases count

  claim 0 <= result <= count
  claim result == 0 or @stops[result - 1].position <= position
  claim every at in result..count { position < @stops[at].position }

  if count == 0 or @stops[count - 1].position <= position { return count }
  @passed_of(count - 1, position)
}

// The tone at a position that's from one stop to the next.
spec fn tone_between(from: Stop, to: Stop, position: Position) -> Tone {
  opaque

  claim min(from.tone, to.tone) <= result <= max(from.tone, to.tone)

  weight = weight_between(from, to, position)
  Tone((from.tone * (32_768 - weight) + to.tone * weight + 16_384) / 32_768)
}

spec fn weight_between(from: Stop, to: Stop, position: Position) -> Int {
  exact = F32(position - from.position) * (32_768.0 / F32(to.position - from.position))
  exact.to_int_clamped(0, 32_768)
}

pub spec fn Ramp.tone_at(self, position: Position) -> Tone {
  opaque

  passed = @passed_of(@stops.size, position)
  if passed == 0 { return @stops[0].tone }
  if passed == @stops.size { return @stops[passed - 1].tone }
  tone_between(@stops[passed - 1], @stops[passed], position)
}

pub spec fn Ramp.is_level_at(self, tone: Int) -> Bool {
  every at in 0..@stops.size { @stops[at].tone == tone }
}

// True if the stops on each side of a position have this tone. Past either end there's only one.
pub spec fn Ramp.asks_for(self, tone: Int, position: Position) -> Bool {
  every at in 0..@stops.size {
    is_past_previous = at == 0 or @stops[at - 1].position <= position
    is_before_next = at == @stops.size - 1 or position < @stops[at + 1].position
    if is_past_previous and is_before_next { @stops[at].tone == tone }
  }
}

// It has the stops of `light`, each at the same tone or a darker one.
pub spec fn Ramp.darkens(self, light: Ramp) -> Bool {
  @stops.size == light.stops.size and every at in 0..@stops.size {
    @stops[at].position == light.stops[at].position and @stops[at].tone >= light.stops[at].tone
  }
}

pub proof fn level_stops_give_their_tone(ramp: Ramp, tone: Int) {
  require ramp.is_level_at(tone)

  claim every position: Position { ramp.tone_at(position) == tone }
}

pub proof fn level_stretch_gives_its_tone(ramp: Ramp, tone: Int, position: Position) {
  require ramp.asks_for(tone, position)

  claim ramp.tone_at(position) == tone
}

pub proof fn darker_stops_never_shade_lighter(light: Ramp, dark: Ramp, position: Position) {
  require dark.darkens(light)

  claim light.tone_at(position) <= dark.tone_at(position)
}

proof fn stops_are_in_order(ramp: Ramp) {
  claim every j in 0..ramp.stops.size {
    every i in 0..j { ramp.stops[i].position <= ramp.stops[j].position }
  }
}

// How far a pixel is from one stop to the next.
const whole = 1 << 15
type Weight = i32 where 0 <= it <= whole

// This is done in integers, where raising either tone can never lower the result. It could in
// floats, by the rounding of `from + (to - from) * weight`.
inline fn blend(from: Tone, to: Tone, weight: Weight) -> Tone {
  claim min(from, to) <= result <= max(from, to)

  Tone((i32(from) * (whole - weight) + i32(to) * weight + whole / 2) >> 15)
}

// Returns the tone if it's the same at every position.
pub fn Ramp.level_tone(self) -> Tone? {
  claim if result is some(tone) { @is_level_at(tone) }

  first = @stops[0].tone
  if @stops.all(stop => stop.tone == first) { first } else { none }
}

// The number of stops that are at a position or before it.
inline fn Ramp.passed(self, position: Position) -> Size {
  claim result == @passed_of(@stops.size, position)

  proof stops_are_in_order(self)
  @stops.partition_point(stop => stop.position <= position)
}

inline fn faded(from: Stop, to: Stop, position: Position) -> Tone {
  claim result == tone_between(from, to, position)

  scale = F32(whole) / F32(to.position - from.position)
  blend(
    from.tone,
    to.tone,
    Weight((F32(position - from.position) * scale).to_int_clamped(0, whole)),
  )
}

// Sets the tone of each pixel that's at `from` or beyond it.
inline fn fade(from: Stop, to: Stop, positions: [Position], edit tones: [Tone]) {
  require from.position < to.position, tones.size == positions.size

  claim every k in 0..tones.size {
    tones[k]
      == if positions[k] >= from.position {
        tone_between(from, to, positions[k])
      } else {
        (old tones)[k]
      }
  }

  for k in 0..positions.size {
    tones[k] = if positions[k] >= from.position { faded(from, to, positions[k]) } else { tones[k] }
  }
}

// Works out the tones of a run of pixels. Rather than look up each pixel's stops, it makes one pass
// over the run for each fade that the run touches, and a short run seldom touches more than two.
pub simd fn Ramp.shade(self, positions: [Position], edit tones: [Tone]) {
  require tones.size == positions.size

  claim every k in 0..tones.size { tones[k] == @tone_at(positions[k]) }

  simd512.enable()
  var lowest: i32 = gradient.end, highest: i32 = -1
  for at, position in positions {
    invariant every k in 0..at { lowest <= positions[k] <= highest }

    lowest = min(lowest, position)
    highest = max(highest, position)
  }

  passed = @passed(Position(lowest))
  if passed == 0 { tones.fill(@stops[0].tone) }
  for at in max(passed, 1)..@stops.size {
    invariant every k in 0..tones.size {
      if @passed_of(@stops.size, positions[k]) < at { tones[k] == @tone_at(positions[k]) }
    }

    (from, to) = (@stops[at - 1], @stops[at])
    if from.position > highest { break }
    if from.position < to.position { fade(from, to, positions, edit tones) }
  }

  last = @stops[@stops.size - 1]
  if highest >= last.position {
    for k in 0..positions.size {
      tones[k] = if positions[k] >= last.position { last.tone } else { tones[k] }
    }
  }
}

// No position in a plane's tile is before this, unless it's `end`.
inline fn start_of(places: Plane) -> i32 {
  i32(places.lowest().floor().to_int_clamped(-1, gradient.end))
}

// A tile's last stop at or before its start, and the next, or the same one at either end.
data Fade { from_position: i32, to_position: i32, from_tone: i32, to_tone: i32 }

inline fn Fade.new(from: Stop, to: Stop) -> Fade {
  Fade {
    from_position: from.position,
    to_position: to.position,
    from_tone: from.tone,
    to_tone: to.tone,
  }
}

// The plane of a tile's tones, given that of its positions.
inline fn Fade.plane(self, places: Plane, start: i32) -> Plane {
  (change, is_level) = (F32(@to_tone -% @from_tone), @to_tone == @from_tone)
  slope = if is_level { 0.0 } else { change / F32(@to_position -% @from_position) }

  // The weight is rounded down, which loses up to one step of it, and then the tone is rounded.
  half_step = change * (0.5 / F32(whole))
  shifted = Plane { ..places, center: places.center - F32(@from_position) }
  tones = shifted.scaled(F32(@from_tone) - half_step, slope)
  error = if is_level { 0.0 } else { tones.error + half_step.abs() + 0.6 }
  has_no_stop = (places.highest() < F32(@to_position)) | (start >= @to_position)
  Plane { ..tones, error: if has_no_stop { error } else { unknown } }
}

// The plane of a tile's tones, given that of its positions.
pub spec fn Ramp.plane_of(self, places: Plane) -> Plane {
  opaque

  @fade_after(@passed_of(@stops.size, start_of(places))).plane(places, start_of(places))
}

// Returns the planes of a block's tones. That of a tile which a stop may lie in is unknown.
pub inline fn Ramp.planes(self, positions: Planes) -> Planes {
  claim every tile in 0..block_tiles { identical(result.at(tile), @plane_of(positions.at(tile))) }

  var starts = [i32(0); block_tiles], lowest: i32 = gradient.end, highest: i32 = -1
  for tile in 0..block_tiles {
    starts[tile] = start_of(positions.at(tile))
    (lowest, highest) = (min(lowest, starts[tile]), max(highest, starts[tile]))
  }

  fades = @fades(starts, lowest, highest)
  Planes.by(tile => fades.at(tile).plane(positions.at(tile), starts[tile]))
}

// A fade for each tile of a block.
type Fades {
  from_position: [i32; block_tiles],
  to_position: [i32; block_tiles],
  from_tone: [i32; block_tiles],
  to_tone: [i32; block_tiles],
}

inline fn Fades.at(self, tile: Tile) -> Fade {
  Fade {
    from_position: @from_position[tile],
    to_position: @to_position[tile],
    from_tone: @from_tone[tile],
    to_tone: @to_tone[tile],
  }
}

// Finds the fade that each of some starts is in.
inline fn Ramp.fades(self, starts: [i32; block_tiles], lowest: i32, highest: i32) -> Fades {
  proved require every tile in 0..block_tiles { lowest <= starts[tile] <= highest }

  claim every tile in 0..block_tiles {
    result.at(tile) == @fade_after(@passed_of(@stops.size, starts[tile]))
  }

  first = @stops[0]
  var from_position = [i32(first.position); block_tiles], to_position = copy from_position
  var from_tone = [i32(first.tone); block_tiles], to_tone = copy from_tone
  skipped = max(@passed(Position(lowest)) - 1, 0)
  for at in skipped..@stops.size {
    invariant every tile in 0..block_tiles {
      passed = @passed_of(@stops.size, starts[tile])
      if passed <= at {
        Fades { from_position, to_position, from_tone, to_tone }.at(tile) == @fade_after(passed)
      }
    }

    next = Fade(@stops[at], @stops[min(at + 1, @stops.size - 1)])
    if next.from_position > highest { break }
    from_position = pick(starts, next.from_position, next.from_position, from_position)
    to_position = pick(starts, next.from_position, next.to_position, to_position)
    from_tone = pick(starts, next.from_position, next.from_tone, from_tone)
    to_tone = pick(starts, next.from_position, next.to_tone, to_tone)
  }

  Fades { from_position, to_position, from_tone, to_tone }
}

// Gives `value` to each tile that starts at a position or past it.
inline fn pick(
  starts: [i32; block_tiles],
  position: i32,
  value: i32,
  others: [i32; block_tiles],
) -> [i32; block_tiles] {
  claim every tile in 0..block_tiles {
    result[tile] == if starts[tile] >= position { value } else { others[tile] }
  }

  per_lane(i32(0), tile => if starts[tile] >= position { value } else { others[tile] })
}
