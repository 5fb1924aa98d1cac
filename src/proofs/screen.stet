// What the exact thresholds come to, with all of their rounding. Rough ones are compared with
// these.
part of screen

pub proof fn phases_are_linear(screen: Screen, x: Int, y: Int, right: Int, down: Int) {
  require 0 <= x <= 1 << 24, 0 <= y <= 1 << 24, 0 <= right < side, 0 <= down < side
  require screen.step.u.abs() <= cell, screen.step.v.abs() <= cell

  spec (corner, moved) = (screen.phase_of(x, y), screen.phase_of(x + right, y + down))
  claim moved.u == corner.u +% (right * screen.step.u - down * screen.step.v)
  claim moved.v == corner.v +% (right * screen.step.v + down * screen.step.u)
}

// How far a place is from the center of its cell, where `solid` is the edge.
pub spec fn distance_of(place: i32) -> F64 {
  opaque

  claim 0.0 <= result <= 32_768.0
  claim (result * 65_536.0 - F64(Int(place).abs())).abs() <= 0.001

  F64(Int(place).abs()) / 65_536.0
}

proof fn from_center_is_near(place: i32) {
  claim (F64(from_center(place)) * 32_768.0 - distance_of(place)).abs() <= 0.0041

  prove (F64(F32(place).abs()) - F64(Int(place).abs())).abs() <= 129.1
}

proof fn sum_and_difference_are_near(u: i32, v: i32) {
  spec (a, b) = (distance_of(u), distance_of(v))
  claim (F64(from_center(u) + from_center(v)) * 32_768.0 - (a + b)).abs() <= 0.015
  claim (F64(from_center(u) - from_center(v)) * 32_768.0 - (a - b)).abs() <= 0.015

  from_center_is_near(u)
  from_center_is_near(v)
}

// A dot's threshold at a place, before it's rounded down.
pub spec fn dot_level(dot: Dot, u: i32, v: i32) -> F64 {
  opaque

  claim -1e6 <= result <= 1e6

  F64(coverage_at(dot, u, v) * F32(solid))
}

// True if a threshold is a level that's been rounded down, and kept below `solid`.
pub spec fn is_threshold_of(threshold: Int, level: F64) -> Bool {
  opaque

  0 <= threshold < solid
    and (threshold == 0 or F64(threshold) <= level + 0.001)
    and (threshold == solid - 1 or level <= F64(threshold) + 1.001)
}

pub proof fn threshold_is_near(threshold: Int, level: F64, rough: u16, error: u16) {
  require is_threshold_of(threshold, level), rough < solid + error
  require 0.01 - F64(error) <= level - F64(rough) <= F64(error) + 0.99

  claim rough - error <= threshold <= rough + error
}

pub proof fn dot_threshold_is_its_level(screen: Screen, x: Int, y: Int) {
  require screen.dot is not :line

  spec (u, v) = (screen.from_dot(x, y).0, screen.from_dot(x, y).1)
  claim is_threshold_of(screen.threshold_at(x, y), dot_level(screen.dot, u, v))

  phase = screen.phase_of(x, y)
  bits = screen.dither_for(x, y, false)
  prove bits == dither_at(screen.dot, phase.u +% cell / 2, phase.v +% cell / 2)
  prove screen.moved(phase, bits) == (u, v) by { unfold screen.move_of(bits) }

  prove screen.threshold(screen.dot, phase)
    == (coverage_at(screen.dot, u, v) * F32(solid)).to_int_clamped(0, solid - 1)
  unfold dot_level(screen.dot, u, v)
  is_rounded_down(coverage_at(screen.dot, u, v) * F32(solid))
}

proof fn is_rounded_down(level: F32) {
  require -1e6 <= F64(level) <= 1e6

  claim is_threshold_of(level.to_int_clamped(0, solid - 1), F64(level))
}

// A diamond's level is a parabola in the sum of the two distances, and a hole's is that upside
// down.
pub proof fn diamond_level_is_a_parabola(u: i32, v: i32) {
  spec (sum, level) = (distance_of(u) + distance_of(v), dot_level(:diamond, u, v))
  claim if sum <= 32_768.0 { (level - sum * sum / 65_536.0).abs() <= 0.04 }
  claim if sum >= 32_768.0 {
    (32_768.0 - level - (65_536.0 - sum) * (65_536.0 - sum) / 65_536.0).abs() <= 0.04
  }

  unfold dot_level(:diamond, u, v)
  both = from_center(u) + from_center(v)
  sum_and_difference_are_near(u, v)
  cases both <= 1.0
}

// The level of a round dot whose radius has this square, where 8,192 is a radius of 1.
pub spec fn circle_level(square: F64) -> F64 {
  opaque

  claim if 0.0 <= square <= 16_390.0 { -1e5 <= result <= 1e5 }

  excess = max(square / 8192.0 - 1.0, 0.0)
  pi / 2.0 * square - 16_384.0 * overhang(excess.sqrt())
}

spec fn overhang(root: F64) -> F64 { root * root * root * (0.65 - 0.0792 * root * root) }

proof fn overhang_grows_gently(low: F64, high: F64) {
  require 0.0 <= low <= high <= 1.001

  claim -1e-9 <= overhang(high) - overhang(low) <= 0.785 * (high * high - low * low) + 1e-9

  (squares, product) = (high * high + low * low, high * low)
  slope = 0.65 * (squares + product) - 0.0792 * (squares * (squares + product) - product * product)
  slope_is_gentle(low, high)
  gentle_slope_adds_little(low, high, slope)
}

proof fn slope_is_gentle(low: F64, high: F64) {
  require 0.0 <= low <= high <= 1.001

  spec (squares, product) = (high * high + low * low, high * low)
  spec slope =
    0.65 * (squares + product) - 0.0792 * (squares * (squares + product) - product * product)
  claim -1e-10 <= slope <= 0.785 * (high + low) + 1e-10

  middle = (high + low) / 2.0
  prove squares * (squares + product) - product * product
    >= 5.0 * middle * middle * middle * middle - 1e-12
}

proof fn gentle_slope_adds_little(low: F64, high: F64, slope: F64) {
  require 0.0 <= low <= high <= 1.001, -1e-10 <= slope <= 0.785 * (high + low) + 1e-10

  claim -5e-10 <= (high - low) * slope <= 0.785 * (high * high - low * low) + 5e-10
}

// A circle's level rises with its square, by at most pi / 2 for each step.
pub proof fn circle_level_is_gentle(low: F64, high: F64) {
  require 0.0 <= low <= high <= 16_390.0

  claim -0.001 <= circle_level(high) - circle_level(low) <= 1.571 * (high - low) + 0.001

  unfold circle_level(low)
  unfold circle_level(high)
  (a, b) = (max(low / 8192.0 - 1.0, 0.0).sqrt(), max(high / 8192.0 - 1.0, 0.0).sqrt())
  prove (a * a - max(low / 8192.0 - 1.0, 0.0)).abs() <= 1e-12
  prove (b * b - max(high / 8192.0 - 1.0, 0.0)).abs() <= 1e-12
  prove -1e-11 <= b * b - a * a <= (high - low) / 8192.0 + 1e-11
  if a <= b { overhang_grows_gently(a, b) } else { overhang_grows_gently(b, a) }
}

proof fn circle_in_square_is_near(radius_squared: F32) {
  require 0.0 <= radius_squared <= 2.0005

  claim (
    16_384.0 * F64(circle_in_square(radius_squared)) - circle_level(8192.0 * F64(radius_squared))
  ).abs() <= 0.02

  root = max(8192.0 * F64(radius_squared) / 8192.0 - 1.0, 0.0).sqrt()
  if radius_squared > 1.0 {
    excess = radius_squared - 1.0
    overhang_is_near(excess, root)
    outside = excess * excess.sqrt() * (0.65 - 0.0792 * excess)
    difference_rounds_little(radius_squared, outside, overhang(root))
  }
}

proof fn difference_rounds_little(radius_squared: F32, outside: F32, exact: F64) {
  require 0.0 <= radius_squared <= 2.0005, 0.0 <= exact <= 0.7, (F64(outside) - exact).abs() <= 6e-7

  spec level = pi / 2.0 * (8192.0 * F64(radius_squared)) - 16_384.0 * exact
  claim (16_384.0 * F64(F32(pi / 4.0) * radius_squared - outside) - level).abs() <= 0.02
}

proof fn overhang_is_near(excess: F32, root: F64) {
  require 0.0 <= excess <= 1.001, 0.0 <= root <= 1.001, (root * root - F64(excess)).abs() <= 7e-8

  claim (F64(excess * excess.sqrt() * (0.65 - 0.0792 * excess)) - overhang(root)).abs() <= 6e-7

  rounded = F64(excess.sqrt())
  prove (rounded * rounded - F64(excess)).abs() <= 1.3e-7
  prove 0.0 <= rounded <= 1.001
  prove (F64(excess * excess.sqrt() * (0.65 - 0.0792 * excess)) - overhang(rounded)).abs() <= 4e-7
  if root <= rounded {
    overhang_grows_gently(root, rounded)
  } else {
    overhang_grows_gently(rounded, root)
  }
}

pub spec fn square_at(along_u: F64, along_v: F64) -> F64 {
  (along_u * along_u + along_v * along_v) / 65_536.0
}

pub spec fn is_in_dot(u: i32, v: i32) -> Bool {
  opaque

  from_center(u) + from_center(v) <= 1.0
}

// The level is that of a circle around the center of the dot or of the hole. Just where those meet,
// rounding picks either.
pub proof fn round_level_is_a_circle(u: i32, v: i32) {
  spec (a, b, level) = (distance_of(u), distance_of(v), dot_level(:round, u, v))
  claim if is_in_dot(u, v) { a + b <= 32_768.02 } else { a + b >= 32_767.98 }
  claim if is_in_dot(u, v) { (level - circle_level(square_at(a, b))).abs() <= 0.07 }
  claim if not is_in_dot(u, v) {
    (32_768.0 - level - circle_level(square_at(32_768.0 - a, 32_768.0 - b))).abs() <= 0.07
  }

  unfold is_in_dot(u, v)
  (both, across) = (from_center(u) + from_center(v), from_center(u) - from_center(v))
  sum_and_difference_are_near(u, v)
  if both <= 1.0 {
    filled = circle_in_square(both * both + across * across)
    prove a + b <= 32_768.02
    circle_is_near(both, across, a, b)
    prove identical(level, F64(0.5 * filled * F32(solid))) by { unfold dot_level(:round, u, v) }
    halves_round_little(filled, circle_level(square_at(a, b)))
    prove (level - circle_level(square_at(a, b))).abs() <= 0.07
  } else {
    along = 2.0 - both
    filled = circle_in_square(along * along + across * across)
    (c, d) = (32_768.0 - a, 32_768.0 - b)
    prove a + b >= 32_767.98
    circle_is_near(along, across, d, c)
    prove identical(square_at(d, c), square_at(c, d))
    prove identical(level, F64((1.0 - 0.5 * filled) * F32(solid))) by {
      unfold dot_level(:round, u, v)
    }

    halves_round_little(filled, circle_level(square_at(c, d)))
    prove (32_768.0 - level - circle_level(square_at(c, d))).abs() <= 0.07
  }
}

proof fn halves_round_little(filled: F32, level: F64) {
  require -2.0 <= filled <= 2.0, (16_384.0 * F64(filled) - level).abs() <= 0.056

  claim (F64(0.5 * filled * F32(solid)) - level).abs() <= 0.07
  claim (32_768.0 - F64((1.0 - 0.5 * filled) * F32(solid)) - level).abs() <= 0.07
}

proof fn circle_is_near(along: F32, across: F32, a: F64, b: F64) {
  require 0.0 <= a <= 32_768.001, 0.0 <= b <= 32_768.001, a + b <= 32_768.02
  require (F64(along) * 32_768.0 - (a + b)).abs() <= 0.018
  require (F64(across) * 32_768.0 - (a - b)).abs() <= 0.018

  spec filled = circle_in_square(along * along + across * across)
  claim (16_384.0 * F64(filled) - circle_level(square_at(a, b))).abs() <= 0.056
  claim -2.0 <= filled <= 2.0

  radius_squared = along * along + across * across
  circle_in_square_is_a_level(radius_squared, square_at(a, b))
}

pub proof fn circle_in_square_is_a_level(radius_squared: F32, square: F64) {
  require 0.0 <= radius_squared <= 2.0005, 0.0 <= square
  require (8192.0 * F64(radius_squared) - square).abs() <= 0.022

  claim (16_384.0 * F64(circle_in_square(radius_squared)) - circle_level(square)).abs() <= 0.056

  rounded = 8192.0 * F64(radius_squared)
  circle_in_square_is_near(radius_squared)
  if rounded <= square {
    circle_level_is_gentle(rounded, square)
  } else {
    circle_level_is_gentle(square, rounded)
  }
}

// Until a dot touches its neighbors, its level is its area.
pub proof fn circle_level_is_straight(square: F64) {
  require 0.0 <= square <= 8191.9

  claim (circle_level(square) - pi / 2.0 * square).abs() <= 0.001

  prove max(square / 8192.0 - 1.0, 0.0) == 0.0
}

pub proof fn circle_level_is_at_most_half(square: F64) {
  require 0.0 <= square <= 16_390.0

  claim circle_level(square) <= 16_400.0

  circle_level_is_gentle(square, 16_390.0)
}
