// Why the tones that a plane admits are within its lowest and highest, and under its ceiling.
part of plane

proof fn slopes_add_little(plane: Plane, row: Lane, k: Lane) {
  require plane.per_column.abs() + plane.per_row.abs() < max_slope, plane.center.abs() <= 1e5

  spec slopes = F64(plane.per_column.abs()) + F64(plane.per_row.abs())
  claim 0.0 <= slopes <= 1000.001
  claim (plane.value_at(row, k) - F64(plane.center)).abs() <= 15.5 * slopes + 1e-6

  rise_is_bounded(from_middle(k), plane.per_column)
  rise_is_bounded(from_middle(row), plane.per_row)
}

pub proof fn rise_is_bounded(distance: F64, slope: F32) {
  require -15.5 <= distance <= 15.5, slope.abs() <= 1e9

  claim (distance * F64(slope)).abs() <= 15.500000001 * F64(slope.abs()) + 1e-12
}

pub proof fn unknown_plane_admits(plane: Plane, row: Lane, k: Lane, tone: Tone) {
  require plane.is_of_tones()

  spec vague = Plane { ..plane, error: unknown }
  claim vague.admits(row, k, tone)

  slopes_add_little(vague, row, k)
  unfold vague.admits(row, k, tone)
}

// A tone that's admitted is from the lowest to the highest, but for rounding.
pub proof fn admitted_tone_is_in_range(plane: Plane, row: Lane, k: Lane, tone: Int) {
  require plane.admits(row, k, tone)

  claim plane.is_of_tones(), 0 <= tone <= solid
  claim -2e9 <= F64(plane.lowest()) <= F64(tone) + 0.1,
    F64(tone) - 0.1 <= F64(plane.highest()) <= 2e9
  claim if plane.error == unknown { plane.lowest() < -1e8 and plane.highest() > 1e8 }

  unfold plane.admits(row, k, tone)
  unfold plane.is_of_tones()
  slopes_add_little(plane, row, k)
  slopes = F64(plane.per_column.abs()) + F64(plane.per_row.abs())
  if plane.error == unknown {
    prove 9e8 <= plane.spread() <= 1.1e9
  } else {
    spread_is_near(plane.per_column.abs(), plane.per_row.abs(), plane.error)
    spread_reaches(plane.center, plane.spread(), plane.error, slopes, plane.value_at(row, k), tone)
  }
}

proof fn spread_is_near(across: F32, down: F32, error: F32) {
  require 0.0 <= across, 0.0 <= down, across + down < max_slope, 0.0 <= error <= max_error

  spec spread = half_span * (across + down) + error
  claim (F64(spread) - (15.5 * (F64(across) + F64(down)) + F64(error))).abs() <= 0.01
}

proof fn spread_reaches(center: F32, spread: F32, error: F32, slopes: F64, value: F64, tone: Int) {
  require center.abs() <= 34_000.0,
    0.0 <= error <= max_error,
    0.0 <= slopes <= 1001.0,
    0 <= tone <= solid
  require (F64(spread) - (15.5 * slopes + F64(error))).abs() <= 0.01
  require (value - F64(center)).abs() <= 15.5 * slopes + 1e-6,
    (F64(tone) - value).abs() <= F64(error) + 0.005

  claim -2e9 <= F64(center - spread) <= F64(tone) + 0.1,
    F64(tone) - 0.1 <= F64(center + spread) <= 2e9
}

// A slope in 32nds gives a rise that's off by under 0.25, and is then rounded down.
proof fn rise_is_near(slope: F32, lane: Lane) {
  require slope.abs() <= 1000.1

  spec rounded = i16.wrap(rise(i16((2 * lane - 31) * 1024), i16.wrap(to_slope(slope))))
  claim -1.25 <= F64(Int(rounded)) - from_middle(lane) * F64(slope) <= 0.25
  claim if slope == 0.0 { rounded == 0 }

  steps = Int(to_slope(slope))
  prove (F64(steps) - 32.0 * F64(slope)).abs() <= 0.51
  prove -32_005 <= steps <= 32_005
  prove if slope == 0.0 { steps == 0 }
  rise_is_rounded_down(steps, lane)
  prove (from_middle(lane) * (F64(steps) - 32.0 * F64(slope))).abs() <= 7.95
}

proof fn rise_is_rounded_down(steps: Int, lane: Lane) {
  require -32_005 <= steps <= 32_005

  spec rounded = i16.wrap(rise(i16((2 * lane - 31) * 1024), i16.wrap(steps)))
  claim -0.99 <= F64(Int(rounded)) - from_middle(lane) * F64(steps) / 32.0 <= 0.001
  claim if steps == 0 { rounded == 0 }

  product = (2 * lane - 31) * steps
  prove 64 * rounded <= product < 64 * rounded + 64
}

proof fn lane_is_rounded_up(number: F32) {
  require -0.5 <= number <= 60_000.0

  claim (F64(Int(to_lane(number.ceil()))) - F64(number.ceil())).abs() <= 0.001
  claim number <= number.ceil(), F64(number.ceil()) <= F64(number) + 1.001
}

proof fn raising_is_enough(plane: Plane, lost: F32, gained: F32) {
  require -500.0 <= plane.center <= 34_000.0, 0.0 <= plane.error <= 410.0
  require F64(plane.center) + F64(plane.error) >= -0.2, 0.0 <= lost <= 2.5, 0.0 <= gained <= 0.5

  spec raised = (plane.center + plane.error + lost).ceil()
  spec (center, slack) =
    (Int(to_lane(raised)), Int(to_lane((raised - plane.center + plane.error + gained).ceil())))
  claim F64(center) >= F64(plane.center) + F64(plane.error) + F64(lost) - 0.01
  claim F64(center - slack) <= F64(plane.center) - F64(plane.error) - F64(gained) + 0.01
  claim slack <= 830

  lane_is_rounded_up(plane.center + plane.error + lost)
  slack_is_enough(plane.center, plane.error, gained, raised, center)
}

proof fn slack_is_enough(center: F32, error: F32, gained: F32, raised: F32, lane: Int) {
  require -500.0 <= center <= 34_000.0, 0.0 <= error <= 410.0, 0.0 <= gained <= 0.5
  require -0.01 <= F64(raised) - (F64(center) + F64(error)) <= 3.6
  require 0 <= lane <= 65_535, (F64(lane) - F64(raised)).abs() <= 0.001

  spec slack = Int(to_lane((raised - center + error + gained).ceil()))
  claim F64(lane - slack) <= F64(center) - F64(error) - F64(gained) + 0.01, slack <= 830

  wanted = raised - center + error + gained
  prove -0.02 <= raised - center <= 414.0
  prove (F64(wanted) - (F64(raised) - F64(center) + F64(error) + F64(gained))).abs() <= 0.006 by {
    cases raised - center >= 0.0
  }

  prove -0.1 <= wanted <= 825.0
  lane_is_rounded_up(wanted)
  prove F64(wanted) - 0.002 <= F64(slack) <= 827.0
}

proof fn level_has_no_slopes(plane: Plane, row: Lane, k: Lane) {
  require plane.per_column.abs() + plane.per_row.abs() == 0.0, plane.center.abs() <= 1e5

  claim plane.per_column == 0.0, plane.per_row == 0.0
  claim (plane.value_at(row, k) - F64(plane.center)).abs() <= 1e-6
}

proof fn rises_are_near(plane: Plane, row: Lane, k: Lane, across: Int, down: Int) {
  require plane.center.abs() <= 1e5, plane.per_column.abs() <= 1000.1, plane.per_row.abs() <= 1000.1
  require -32_768 <= across <= 32_767,
    -1.25 <= F64(across) - from_middle(k) * F64(plane.per_column) <= 0.25
  require -32_768 <= down <= 32_767,
    -1.25 <= F64(down) - from_middle(row) * F64(plane.per_row) <= 0.25

  claim -2.501 <= F64(across + down) - (plane.value_at(row, k) - F64(plane.center)) <= 0.501
}

// A ceiling is over all that its plane allows at a pixel, and its slack reaches under all of that.
pub proof fn ceiling_is_around(plane: Plane, row: Lane, k: Lane) {
  require -500.0 <= plane.center <= 34_000.0, 0.0 <= plane.error <= 410.0
  require plane.per_column.abs() <= 1000.1, plane.per_row.abs() <= 1000.1
  require F64(plane.center) + F64(plane.error) >= -0.2
  require plane.value_at(row, k) + F64(plane.error) >= -0.2, plane.value_at(row, k) <= 35_000.0

  spec (top, slack) = (plane.ceiling().value_at(row, k), plane.ceiling().slack)
  claim F64(top) >= plane.value_at(row, k) + F64(plane.error) - 0.015
  claim F64(top - slack) <= plane.value_at(row, k) - F64(plane.error) + 0.015
  claim slack <= 830

  across = Int(i16.wrap(rise(i16((2 * k - 31) * 1024), i16.wrap(to_slope(plane.per_column)))))
  down = Int(i16.wrap(rise(i16((2 * row - 31) * 1024), i16.wrap(to_slope(plane.per_row)))))
  (center, spare) = (Int(plane.raised().0), Int(plane.raised().1))
  rise_is_near(plane.per_column, k)
  rise_is_near(plane.per_row, row)
  if plane.per_column.abs() + plane.per_row.abs() == 0.0 {
    raising_is_enough(plane, 0.0, 0.0)
    level_has_no_slopes(plane, row, k)
    sums_are_around(plane, plane.value_at(row, k), center, spare, across + down, 0.0, 0.0)
  } else {
    raising_is_enough(plane, 2.5, 0.5)
    rises_are_near(plane, row, k, across, down)
    sums_are_around(plane, plane.value_at(row, k), center, spare, across + down, 2.5, 0.5)
  }

  prove top == center + across + down and slack == spare by {
    unfold plane.ceiling()
    unfold plane.ceiling().value_at(row, k)
  }
}

proof fn sums_are_around(
  plane: Plane,
  value: F64,
  center: Int,
  slack: Int,
  rises: Int,
  lost: F32,
  gained: F32,
) {
  require -500.0 <= plane.center <= 34_000.0,
    0.0 <= plane.error <= 410.0,
    0.0 <= lost <= 2.5,
    0.0 <= gained <= 0.5
  require 0 <= center <= 65_535, 0 <= slack <= 830, -70_000 <= rises <= 70_000
  require value + F64(plane.error) >= -0.2, value <= 35_000.0
  require F64(center) >= F64(plane.center) + F64(plane.error) + F64(lost) - 0.01
  require F64(center - slack) <= F64(plane.center) - F64(plane.error) - F64(gained) + 0.01
  require -F64(lost) - 0.002 <= F64(rises) - (value - F64(plane.center)) <= F64(gained) + 0.002

  claim 0 <= center + rises <= 65_535
  claim F64(center + rises) >= value + F64(plane.error) - 0.015
  claim F64(center + rises - slack) <= value - F64(plane.error) + 0.015
}

// Unless its slack is endless, a ceiling bounds each tone that its plane admits.
pub proof fn ceiling_bounds_tone(plane: Plane, row: Lane, k: Lane, tone: Int) {
  require plane.admits(row, k, tone)

  spec ceiling = plane.ceiling()
  claim ceiling.slack == endless_slack or ceiling.slack <= 830 and ceiling.bounds(row, k, tone)

  unfold plane.admits(row, k, tone)
  unfold plane.is_of_tones()
  if plane.error == unknown {
    unknown_ceiling_is_endless(plane)
  } else {
    ceiling_is_around(plane, row, k)
    whole_tone_is_bounded(
      plane.value_at(row, k),
      plane.error,
      tone,
      ceiling.value_at(row, k),
      ceiling.slack,
    )
  }
}

proof fn whole_tone_is_bounded(value: F64, error: F32, tone: Int, top: u16, slack: u16) {
  require 0 <= tone <= solid,
    0.0 <= error <= max_error,
    (F64(tone) - value).abs() <= F64(error) + 0.005
  require F64(top) >= value + F64(error) - 0.015, F64(top - slack) <= value - F64(error) + 0.015

  claim tone <= top <= tone + slack

  prove F64(top) >= F64(tone) - 0.1
  prove F64(top - slack) <= F64(tone) + 0.1
}

proof fn unknown_ceiling_is_endless(plane: Plane) {
  require plane.error == unknown, plane.center.abs() <= 1e5

  claim plane.ceiling().slack == endless_slack
}

// A gentle plane that's near the tones of two opposite corners has its center among the tones.
pub proof fn near_plane_admits(
  plane: Plane,
  first: Tone,
  last: Tone,
  row: Lane,
  k: Lane,
  tone: Tone,
) {
  require plane.is_gentle(), plane.is_near(0, 0, first), plane.is_near(side - 1, side - 1, last)
  require plane.is_near(row, k, tone)

  claim plane.admits(row, k, tone)

  unfold plane.is_near(0, 0, first)
  unfold plane.is_near(side - 1, side - 1, last)
  unfold plane.is_near(row, k, tone)
  corners_surround_center(plane)
  prove plane.is_of_tones() by { unfold plane.is_of_tones() }
  unfold plane.admits(row, k, tone)
}

proof fn corners_surround_center(plane: Plane) {
  require plane.per_column.abs() + plane.per_row.abs() < max_slope, plane.center.abs() <= 1e5

  spec (first, last) = (plane.value_at(0, 0), plane.value_at(side - 1, side - 1))
  claim first.abs() <= 2e5,
    last.abs() <= 2e5,
    (first + last - 2.0 * F64(plane.center)).abs() <= 1e-6

  prove plane.per_column.abs() <= 1001.0 and plane.per_row.abs() <= 1001.0
}

// One term of a scaled plane, with its rounding.
proof fn scaled_rise_is_near(distance: F64, slope: F32, factor: F32) {
  require distance.abs() <= 15.5,
    slope.abs() <= 1e8,
    factor.abs() <= 33_000.0,
    (factor * slope).abs() <= 1002.0

  spec (exact, scaled) = (F64(factor) * (distance * F64(slope)), distance * F64(factor * slope))
  claim (scaled - exact).abs() <= 0.001, scaled.abs() <= 15.5 * F64((factor * slope).abs()) + 0.001
  claim if factor.abs() >= 1.0 { slope.abs() <= 1003.0 }

  prove (F64(factor) * F64(slope)).abs() <= 1002.1 by { cases factor < 0.0, slope < 0.0 }
  prove (F64(factor * slope) - F64(factor) * F64(slope)).abs() <= 6.1e-5
  rise_is_bounded(distance, factor * slope)
  cases factor < 0.0, slope < 0.0
}

// Scaling a value's distance from a plane scales each of the plane's terms.
proof fn scaling_spreads(factor: F64, value: F64, center: F64, across: F64, down: F64, error: F64) {
  require factor.abs() <= 33_000.0, value.abs() <= 2e7, 0.0 <= error <= 1.1e10, center.abs() <= 2e10
  require across.abs() <= 2e9, down.abs() <= 2e9, (value - (center + across + down)).abs() <= error
  require factor.abs() <= 1.0
    or value.abs() <= 1e5 and across.abs() <= 1e5 and down.abs() <= 1e5 and error <= 1e5

  spec terms = factor * center + factor * across + factor * down
  claim (factor * value - terms).abs() <= factor.abs() * error + 0.001

  rest = value - (center + across + down)
  if factor.abs() <= 1.0 {
    prove (factor * rest).abs() <= factor.abs() * error + 1e-4 by { cases factor < 0.0 }
    prove (factor * value - terms - factor * rest).abs() <= 1e-4
  } else {
    prove center.abs() <= 5e5
    prove (factor * rest).abs() <= factor.abs() * error + 1e-4 by { cases factor < 0.0 }
    prove (factor * value - terms - factor * rest).abs() <= 1e-4
  }
}

proof fn scaled_error_is_near(factor: F32, error: F32, extra: F64, value: F64) {
  require factor.abs() <= 33_000.0, 0.0 <= error <= 1e10, factor.abs() * error <= 402.0
  require 0.0 <= extra <= 0.01, F64(factor).abs() * extra <= 0.006
  require value.abs() <= 2e7, (F64(factor) * value).abs() <= 33_000.0

  claim 0.0 <= factor.abs() * error
  claim F64(factor).abs() * (F64(error) + extra) <= F64(factor.abs() * error) + 0.007
  claim if factor.abs() >= 1.0 { error <= 403.0 and value.abs() <= 33_001.0 }
}

proof fn scaled_center_is_near(start: F32, factor: F32, center: F32) {
  require start.abs() <= 33_000.0, factor.abs() <= 33_000.0, center.abs() <= 2e10
  require (F64(factor) * F64(center)).abs() <= 50_000.0

  claim (F64(start + factor * center) - (F64(start) + F64(factor) * F64(center))).abs() <= 0.009
  claim (start + factor * center).abs() <= 1e5

  prove (F64(factor * center) - F64(factor) * F64(center)).abs() <= 0.0031 by {
    cases factor < 0.0, center < 0.0
  }
}

// The terms of a scaled plane: exact, and as they're rounded.
spec data Scaling {
  value: F64,
  center: F64,
  across: F64,
  down: F64,
  rough_across: F64,
  rough_down: F64,
  reach: F64,
  error: F64,
}

spec fn Scaling.is_near(self) -> Bool {
  @across.abs() <= 1e15
    and @down.abs() <= 1e15
    and @rough_across.abs() <= 16_000.0
    and @rough_down.abs() <= 16_000.0
    and @value.abs() <= 33_000.0
    and @center.abs() <= 1e15
    and 0.0 <= @error <= 402.0
    and @rough_across.abs() + @rough_down.abs() <= 15_600.0
    and (@rough_across - @across).abs() <= 0.001
    and (@rough_down - @down).abs() <= 0.001
    and 0.0 <= @reach <= @error + 0.007
    and (@value - (@center + @across + @down)).abs() <= @reach + 0.001
}

proof fn scaled_terms_add_up(terms: Scaling, start: F32, center: F32) {
  require terms.is_near(), start.abs() <= 33_000.0

  claim terms.center.abs() <= 50_000.0
  claim if (F64(center) - (F64(start) + terms.center)).abs() <= 0.009 {
    (F64(start) + terms.value - (F64(center) + terms.rough_across + terms.rough_down)).abs()
      <= terms.error + 0.02
  }

  prove terms.center.abs() <= 50_000.0
}

// A value that's near a plane is near it once both are scaled, if the result is gentle.
pub proof fn scaled_plane_is_near(
  plane: Plane,
  start: F32,
  factor: F32,
  row: Lane,
  k: Lane,
  value: F64,
  extra: F64,
) {
  spec scaled = plane.scaled(start, factor)

  require plane.center.abs() <= 2e10, plane.per_column.abs() <= 1e8, plane.per_row.abs() <= 1e8
  require 0.0 <= plane.error <= 1e10, start.abs() <= 33_000.0, factor.abs() <= 33_000.0
  require value.abs() <= 2e7, (F64(factor) * value).abs() <= 33_000.0
  require 0.0 <= extra <= 0.01, F64(factor).abs() * extra <= 0.006
  require (value - plane.value_at(row, k)).abs() <= F64(plane.error) + extra
  require scaled.error <= 402.0, scaled.per_column.abs() + scaled.per_row.abs() <= 1001.0

  claim 0.0 <= scaled.error, scaled.center.abs() <= 1e5
  claim (F64(start) + F64(factor) * value - scaled.value_at(row, k)).abs()
    <= F64(scaled.error) + 0.02

  (across, down) = (from_middle(k) * F64(plane.per_column), from_middle(row) * F64(plane.per_row))
  terms = Scaling {
    value: F64(factor) * value,
    center: F64(factor) * F64(plane.center),
    across: F64(factor) * across,
    down: F64(factor) * down,
    rough_across: from_middle(k) * F64(scaled.per_column),
    rough_down: from_middle(row) * F64(scaled.per_row),
    reach: F64(factor).abs() * (F64(plane.error) + extra),
    error: F64(scaled.error),
  }

  unfold plane.value_at(row, k)
  slopes_are_each_gentle(scaled.per_column, scaled.per_row)
  scaled_rise_is_near(from_middle(k), plane.per_column, factor)
  scaled_rise_is_near(from_middle(row), plane.per_row, factor)
  scaled_error_is_near(factor, plane.error, extra, value)
  scaling_spreads(F64(factor), value, F64(plane.center), across, down, F64(plane.error) + extra)
  prove terms.is_near()
  scaled_terms_add_up(terms, start, scaled.center)
  scaled_center_is_near(start, factor, plane.center)
  unfold scaled.value_at(row, k)
}

pub proof fn slopes_are_each_gentle(a: F32, b: F32) {
  require a.abs() + b.abs() <= 1001.0

  claim a.abs() <= 1002.0, b.abs() <= 1002.0, F64(a.abs()) + F64(b.abs()) <= 1001.1
}
