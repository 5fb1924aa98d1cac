// Why a ramp's plane is near its tones, if the plane of the positions is near those.
part of ramp

// The fade after this many stops.
spec fn Ramp.fade_after(self, passed: Int) -> Fade {
  require 0 <= passed <= @stops.size

  Fade(@stops[max(passed - 1, 0)], @stops[min(passed, @stops.size - 1)])
}

spec fn is_bounded(places: Plane) -> Bool {
  places.center.abs() <= 1e16
    and places.per_column.abs() <= 1e8
    and places.per_row.abs() <= 1e8
    and 1.0 <= places.error <= 1e16
}

// A plane's value, lowest and highest are rounded by little beside its magnitude.
proof fn ends_are_near(places: Plane, row: Lane, k: Lane) {
  require is_bounded(places)

  spec (value, size) = (places.value_at(row, k), magnitude_of(places))
  claim 0.99 <= size <= 3e16,
    -1.001 * size <= value - F64(places.error),
    value + F64(places.error) <= 1.001 * size
  claim F64(places.lowest()) <= value - F64(places.error) + 2.6e-7 * size
  claim F64(places.highest()) >= value + F64(places.error) - 2.6e-7 * size
  claim places.lowest().abs() <= 1e17,
    places.highest().abs() <= 1e17,
    F64(places.center.abs()) <= 1.001 * size

  slopes = 15.5 * (F64(places.per_column.abs()) + F64(places.per_row.abs()))
  spread = tile.half_span * (places.per_column.abs() + places.per_row.abs()) + places.error
  plane.rise_is_bounded(from_middle(k), places.per_column)
  plane.rise_is_bounded(from_middle(row), places.per_row)
  spread_is_near(places.per_column.abs(), places.per_row.abs(), places.error)
  unfold places.value_at(row, k)
  value_is_in_reach(
    places.center,
    from_middle(k) * F64(places.per_column),
    from_middle(row) * F64(places.per_row),
    slopes,
    places.error,
  )
  center_rounds_little(places.center, spread, slopes + F64(places.error), size)
  ends_add_up(
    F64(places.center),
    value,
    slopes,
    F64(places.error),
    size,
    F64(places.center - spread),
    F64(places.center + spread),
  )
}

proof fn spread_is_near(across: F32, down: F32, error: F32) {
  require 0.0 <= across <= 1e8, 0.0 <= down <= 1e8, 1.0 <= error <= 1e16

  spec (spread, exact) =
    (tile.half_span * (across + down) + error, 15.5 * (F64(across) + F64(down)) + F64(error))
  claim 0.5 <= spread <= 2e16, (F64(spread) - exact).abs() <= 1.85e-7 * exact
}

proof fn value_is_in_reach(center: F32, across: F64, down: F64, slopes: F64, error: F32) {
  require center.abs() <= 1e16, 0.0 <= slopes <= 4e9, 1.0 <= error <= 1e16
  require across.abs() <= 2e9,
    down.abs() <= 2e9,
    across.abs() + down.abs() <= 1.000000001 * slopes + 1e-10

  spec (value, size) = (F64(center) + across + down, F64(center.abs()) + slopes + F64(error))
  claim 0.99 <= size <= 3e16, slopes + F64(error) <= 1.001 * size, F64(center.abs()) <= 1.001 * size
  claim -1.000001 * size <= F64(center) - slopes - F64(error),
    F64(center) + slopes + F64(error) <= 1.000001 * size
  claim F64(center) - slopes - 5e-9 * size <= value <= F64(center) + slopes + 5e-9 * size
}

proof fn center_rounds_little(center: F32, spread: F32, exact: F64, size: F64) {
  require center.abs() <= 1e16,
    0.5 <= spread <= 2e16,
    (F64(spread) - exact).abs() <= 1.85e-7 * exact
  require 0.99 <= size <= 3e16, 0.0 <= exact, F64(center.abs()) + exact <= 1.001 * size

  claim F64(center - spread) <= F64(center) - exact + 2.5e-7 * size
  claim F64(center + spread) >= F64(center) + exact - 2.5e-7 * size
  claim (center - spread).abs() <= 1e17, (center + spread).abs() <= 1e17

  cases center < 0.0, center - spread < 0.0, center + spread < 0.0
}

proof fn ends_add_up(
  center: F64,
  value: F64,
  slopes: F64,
  error: F64,
  size: F64,
  lowest: F64,
  highest: F64,
) {
  require 0.99 <= size <= 3e16, 0.0 <= slopes, 0.0 <= error, slopes + error <= 1.001 * size
  require -1.000001 * size <= center - slopes - error, center + slopes + error <= 1.000001 * size
  require center - slopes - 5e-9 * size <= value <= center + slopes + 5e-9 * size
  require lowest <= center - (slopes + error) + 2.5e-7 * size,
    highest >= center + (slopes + error) - 2.5e-7 * size

  claim -1.001 * size <= value - error, value + error <= 1.001 * size
  claim lowest <= value - error + 2.6e-7 * size, highest >= value + error - 2.6e-7 * size

  prove center.abs() <= 1e17
  prove -1.1 * size <= center <= 1.1 * size by { cases size <= 1e5, size <= 1e10 }

  cases size <= 1e5, size <= 1e10
}

// The room that `is_located` leaves covers the rounding of the lowest, the highest and a stop.
proof fn room_is_enough(
  position: Position,
  value: F64,
  error: F64,
  size: F64,
  lowest: F32,
  highest: F32,
) {
  require 0.99 <= size <= 3e16,
    0.0 <= error,
    -1.001 * size <= value - error,
    value + error <= 1.001 * size
  require lowest.abs() <= 1e17, highest.abs() <= 1e17, error <= 2e16
  require F64(lowest) <= value - error + 2.6e-7 * size,
    F64(highest) >= value + error - 2.6e-7 * size
  require position == -1 or F64(Int(position)) <= value + (error - 3.6e-7 * size)
  require position == gradient.end or F64(Int(position)) >= value - (error - 3.6e-7 * size)

  claim position == gradient.end or F64(lowest) <= F64(Int(position))
  claim position == -1 or F64(Int(position)) <= 1.002 * size
  claim position == -1 or F64(Int(position)) + 8e-8 * size <= F64(highest)

  prove value.abs() <= 1e17
  prove -1.1 * size <= value <= 1.1 * size and error <= 1.1 * size by {
    cases size <= 1e5, size <= 1e10
  }

  cases size <= 1e5, size <= 1e10
}

proof fn start_is_before(lowest: F32, position: Position) {
  require lowest.abs() <= 1e17, position == gradient.end or F64(lowest) <= F64(Int(position))

  claim lowest.floor().to_int_clamped(-1, gradient.end) <= position
}

// A position is at its tile's start or past it, and before any stop that's above the highest.
proof fn position_is_in_range(places: Plane, row: Lane, k: Lane, position: Position, stop: i32) {
  require is_located(places, row, k, position), stop >= 0

  claim is_bounded(places), start_of(places) <= position
  claim if places.highest() < F32(stop) { position < stop }
  claim position == -1 or F64(Int(position)) <= 1.002 * magnitude_of(places)

  ends_are_near(places, row, k)
  room_is_enough(
    position,
    places.value_at(row, k),
    F64(places.error),
    magnitude_of(places),
    places.lowest(),
    places.highest(),
  )
  start_is_before(places.lowest(), position)
}

proof fn weight_is_near(distance: i32, span: i32) {
  require 0 <= distance < span <= gradient.end

  spec weight = (F32(distance) * (32_768.0 / F32(span))).to_int_clamped(0, 32_768)
  spec part = F64(Int(distance)) / F64(Int(span))
  claim 0.0 <= part <= 1.000001, -1.01 <= F64(weight) - 32_768.0 * part <= 0.01
}

proof fn slope_is_near(change: i32, distance: i32, span: i32) {
  require 0 <= distance < span <= gradient.end, -32_768 <= change <= 32_768, change != 0

  spec (slope, part) = (F32(change) / F32(span), F64(Int(distance)) / F64(Int(span)))
  claim 5e-8 <= slope.abs() <= 33_000.0
  claim (F64(slope) * F64(Int(distance)) - F64(Int(change)) * part).abs() <= 0.007
  claim (F64(slope) * F64(Int(distance))).abs() <= 33_000.0

  cases change < 0
}

proof fn blend_adds_up(tone: F64, from: F64, change: F64, weight: F64, part: F64) {
  require 0.0 <= tone <= 32_769.0,
    0.0 <= from <= 32_769.0,
    change.abs() <= 32_769.0,
    0.0 <= weight <= 32_769.0
  require 0.0 <= part <= 1.000001, -1.01 <= weight - 32_768.0 * part <= 0.01
  require (tone - from - change * weight / 32_768.0).abs() <= 0.5001

  claim (tone - (from - change / 65_536.0 + change * part)).abs() <= 0.512 + change.abs() / 65_536.0
}

proof fn blend_is_near(from: Tone, to: Tone, weight: Int, part: F64) {
  require 0 <= weight <= 32_768,
    0.0 <= part <= 1.000001,
    -1.01 <= F64(weight) - 32_768.0 * part <= 0.01

  spec (tone, change) = ((from * (32_768 - weight) + to * weight + 16_384) / 32_768, F64(to - from))
  claim (F64(tone) - (F64(Int(from)) - change / 65_536.0 + change * part)).abs()
    <= 0.512 + change.abs() / 65_536.0

  product = (to - from) * weight
  prove -16_384 <= 32_768 * (tone - from) - product <= 16_384
  blend_adds_up(F64(tone), F64(Int(from)), change, F64(weight), part)
}

proof fn shift_rounds_little(center: F32, stop: i32, position: Position, size: F64) {
  require 0 <= stop <= position, 0.99 <= size <= 3e16, center.abs() <= 1e16
  require F64(center.abs()) <= 1.001 * size, F64(Int(position)) <= 1.002 * size

  claim (F64(center - F32(stop)) - (F64(center) - F64(Int(stop)))).abs() <= 2e-7 * size
}

proof fn shift_adds_up(
  center: F64,
  shifted: F32,
  across: F64,
  down: F64,
  error: F64,
  size: F64,
  position: F64,
  stop: F64,
  distance: F64,
) {
  require 0.99 <= size <= 3e16,
    0.0 <= stop <= 2e7,
    0.0 <= position <= 2e7,
    0.0 <= error <= 1e10,
    across.abs() <= 2e9,
    down.abs() <= 2e9
  require center.abs() <= 1.1e16, (size - (center.abs() + error)).abs() <= 4e9 + 1e-9 * size
  require center.abs() <= 1.002 * size,
    across.abs() <= 1.002 * size,
    down.abs() <= 1.002 * size,
    error <= 1.002 * size
  require stop <= 1.003 * size, position <= 1.003 * size
  require (F64(shifted) - (center - stop)).abs() <= 2e-7 * size,
    (distance - (position - stop)).abs() <= 1e-8
  require position <= center + across + down + (error - 3.6e-7 * size)
  require position >= center + across + down - (error - 3.6e-7 * size)

  claim shifted.abs() <= 2e10, (distance - (F64(shifted) + across + down)).abs() <= error + 0.0

  prove center.abs() <= 1.5e10
  prove size <= 3e10
  prove shifted.abs() <= 2e10

  cases size <= 1e5, distance < F64(shifted) + across + down
}

proof fn terms_are_in_magnitude(places: Plane, row: Lane, k: Lane) {
  require is_bounded(places)

  spec (size, center, error) = (magnitude_of(places), F64(places.center), F64(places.error))
  spec (across, down) =
    (from_middle(k) * F64(places.per_column), from_middle(row) * F64(places.per_row))
  claim across.abs() <= 2e9, down.abs() <= 2e9, center.abs() <= 1.1e16
  claim (size - (center.abs() + error)).abs() <= 4e9 + 1e-9 * size
  claim center.abs() <= 1.002 * size,
    across.abs() <= 1.002 * size,
    down.abs() <= 1.002 * size,
    error <= 1.002 * size

  plane.rise_is_bounded(from_middle(k), places.per_column)
  plane.rise_is_bounded(from_middle(row), places.per_row)
  cases places.center < 0.0
}

// Counting the positions from a stop leaves them within the plane's error.
proof fn shifted_plane_is_near(places: Plane, row: Lane, k: Lane, position: Position, stop: i32) {
  require is_located(places, row, k, position),
    0 <= stop <= position < gradient.end,
    places.error <= 1e10

  spec shifted = Plane { ..places, center: places.center - F32(stop) }
  claim shifted.center.abs() <= 2e10
  claim (F64(Int(position - stop)) - shifted.value_at(row, k)).abs() <= F64(places.error) + 0.0

  position_is_in_range(places, row, k, position, stop)
  ends_are_near(places, row, k)
  terms_are_in_magnitude(places, row, k)
  shift_rounds_little(places.center, stop, position, magnitude_of(places))
  unfold is_located(places, row, k, position)
  unfold places.value_at(row, k)
  unfold shifted.value_at(row, k)
  (across, down) = (from_middle(k) * F64(places.per_column), from_middle(row) * F64(places.per_row))
  shift_adds_up(
    F64(places.center),
    shifted.center,
    across,
    down,
    F64(places.error),
    magnitude_of(places),
    F64(Int(position)),
    F64(Int(stop)),
    F64(Int(position - stop)),
  )
}

proof fn small_error_was_small(slope: F32, error: F32, half_step: F32) {
  require 5e-8 <= slope.abs() <= 33_000.0, 1.0 <= error <= 1e16, half_step.abs() <= 1.0
  require slope.abs() * error + half_step.abs() + 0.6 <= plane.max_error

  claim slope.abs() * error <= 402.0, error <= 1e10
}

proof fn half_step_is_near(from: Tone, change: i32) {
  require -32_768 <= change <= 32_768

  spec half_step = F32(change) * (0.5 / F32(whole))
  claim half_step.abs() <= 1.0, (F32(i32(from)) - half_step).abs() <= 33_000.0
  claim (F64(half_step.abs()) - F64(Int(change)).abs() / 65_536.0).abs() <= 1e-4
  claim (F64(F32(i32(from)) - half_step) - (F64(Int(from)) - F64(Int(change)) / 65_536.0)).abs()
    <= 0.005
}

proof fn fade_errors_add_up(
  tone: F64,
  exact_start: F64,
  start: F32,
  rise: F64,
  rough_rise: F64,
  value: F64,
  step: F64,
  half_step: F32,
  error: F32,
) {
  require 0.0 <= tone <= 33_000.0, start.abs() <= 33_000.0, rough_rise.abs() <= 33_000.0
  require half_step.abs() <= 1.0, 0.0 <= error <= 402.0, (F64(half_step.abs()) - step).abs() <= 1e-4
  require (F64(start) - exact_start).abs() <= 0.005, (rough_rise - rise).abs() <= 0.007
  require (tone - (exact_start + rise)).abs() <= 0.512 + step
  require (F64(start) + rough_rise - value).abs() <= F64(error) + 0.02

  claim 0.0 <= error + half_step.abs() + 0.6,
    (tone - value).abs() <= F64(error + half_step.abs() + 0.6) + 0.005

  prove F64(error + half_step.abs() + 0.6) >= F64(error) + step + 0.59
}

proof fn sloping_fade_is_near(
  from: Stop,
  to: Stop,
  places: Plane,
  start: i32,
  row: Lane,
  k: Lane,
  position: Position,
) {
  spec tones = Fade(from, to).plane(places, start)

  require is_located(places, row, k, position), from.position <= position < to.position
  require from.tone != to.tone, tones.is_gentle()

  claim tones.is_near(row, k, tone_between(from, to, position))

  (change, distance, span) =
    (i32(to.tone - from.tone), i32(position - from.position), i32(to.position - from.position))
  (slope, half_step) = (F32(change) / F32(span), F32(change) * (0.5 / F32(whole)))
  shifted = Plane { ..places, center: places.center - F32(from.position) }
  scaled = shifted.scaled(F32(i32(from.tone)) - half_step, slope)
  (part, tone) = (F64(Int(distance)) / F64(Int(span)), tone_between(from, to, position))
  prove identical(tones, Plane { ..scaled, error: scaled.error + half_step.abs() + 0.6 })
  position_is_in_range(places, row, k, position, from.position)
  weight_is_near(distance, span)
  slope_is_near(change, distance, span)
  half_step_is_near(from.tone, change)
  blend_is_near(from.tone, to.tone, weight_between(from, to, position), part)
  unfold tone_between(from, to, position)
  small_error_was_small(slope, places.error, half_step)
  shifted_plane_is_near(places, row, k, position, from.position)
  plane.scaled_plane_is_near(
    shifted,
    F32(i32(from.tone)) - half_step,
    slope,
    row,
    k,
    F64(Int(distance)),
    0.0,
  )
  exact_change = F64(Int(change))
  fade_errors_add_up(
    F64(Int(tone)),
    F64(Int(from.tone)) - exact_change / 65_536.0,
    F32(i32(from.tone)) - half_step,
    exact_change * part,
    F64(slope) * F64(Int(distance)),
    scaled.value_at(row, k),
    exact_change.abs() / 65_536.0,
    half_step,
    scaled.error,
  )
  prove identical(tones.value_at(row, k), scaled.value_at(row, k)) by {
    unfold tones.value_at(row, k)
    unfold scaled.value_at(row, k)
  }

  unfold tones.is_near(row, k, tone)
}

proof fn level_fade_is_near(from: Stop, to: Stop, places: Plane, start: i32, row: Lane, k: Lane) {
  spec tones = Fade(from, to).plane(places, start)

  require is_bounded(places), from.tone == to.tone, tones.is_gentle()

  claim tones.is_near(row, k, from.tone)

  prove identical(
    tones.center,
    F32(i32(from.tone))
      - F32(i32(0)) * (0.5 / F32(whole))
      + 0.0 * (places.center - F32(from.position)),
  )
  level_center_is_near(
    from.tone,
    F32(i32(0)) * (0.5 / F32(whole)),
    places.center - F32(from.position),
  )
}

proof fn level_center_is_near(tone: Tone, half_step: F32, center: F32) {
  require half_step == 0.0, center.abs() <= 1e17

  claim (F64(F32(i32(tone)) - half_step + 0.0 * center) - F64(Int(tone))).abs() <= 0.004

  prove F32(i32(tone)) - half_step == F32(i32(tone))
}

// If a ramp's plane is gentle, it's near the tone of each position that the positions' plane is
// near.
pub proof fn ramp_plane_is_near(ramp: Ramp, places: Plane, row: Lane, k: Lane, position: Position) {
  require is_located(places, row, k, position), ramp.plane_of(places).is_gentle()

  claim ramp.plane_of(places).is_near(row, k, ramp.tone_at(position))

  (start, count) = (start_of(places), ramp.stops.size)
  passed = ramp.passed_of(count, start)
  (from, to) = (ramp.stops[max(passed - 1, 0)], ramp.stops[min(passed, count - 1)])

  position_is_in_range(places, row, k, position, to.position)
  stops_are_in_order(ramp)
  if from.tone == to.tone {
    level_fade_is_near(from, to, places, start, row, k)
  } else {
    sloping_fade_is_near(from, to, places, start, row, k, position)
  }
}
