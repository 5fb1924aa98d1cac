// Why a dot's rough threshold is within its error of the exact one.
part of rough

spec fn RoughScreen.is_near_level(
  self,
  site: Site,
  row: Lane,
  k: Lane,
  level: u16,
  sum: u16,
) -> Bool {
  threshold = @grid.screen.threshold_at(site.siting.x + k, site.siting.y + row)
  @grid.is_at_edge(site, row, k)
    or @dot is :round and is_at_seam(sum)
    or level - error_of(@dot) <= threshold <= level + error_of(@dot)
}

proof fn dot_level_is_near(
  rough: RoughScreen,
  chords: FittedChords,
  site: Site,
  row: Lane,
  k: Lane,
) {
  require rough.dot is not :line, rough.can_judge(site)

  spec (u, v) =
    (rough.grid.from_dot(site, row, k).0.abs(), rough.grid.from_dot(site, row, k).1.abs())
  spec sum = u.saturating_add(v)
  spec level = if rough.dot is :round {
    round_level(chords, u, v, sum > half)
  } else {
    diamond_level(sum)
  }

  claim rough.is_near_level(site, row, k, level, sum)

  if not rough.grid.is_at_edge(site, row, k) {
    (x, y) = (site.siting.x + k, site.siting.y + row)
    (exact, threshold) = (rough.grid.screen.from_dot(x, y), rough.grid.screen.threshold_at(x, y))
    from_dot_is_near(rough.grid, site, row, k)
    screen.dot_threshold_is_its_level(rough.grid.screen, x, y)
    if rough.dot is :diamond {
      diamond_is_near(u, v, exact.0, exact.1, threshold)
    } else if not is_at_seam(sum) {
      round_is_near(chords, u, v, exact.0, exact.1, threshold)
    }
  }
}

proof fn distance_is_near(rough: u16, exact: i32, is_turned: Bool, error: Int) {
  require 0 <= error <= 2, is_near(rough, exact, is_turned, error)

  claim (F64(rough) - turned(distance_of(exact), is_turned)).abs() <= F64(error) + 0.001
}

proof fn square_is_rounded_down(n: u16) {
  claim -0.001 <= F64(n) * F64(n) / 65_536.0 - F64(high_product(n, n)) <= 1.001
}

proof fn diamond_is_near(u: u16, v: u16, exact_u: i32, exact_v: i32, threshold: Int) {
  require is_near(u, exact_u, false, 1), is_near(v, exact_v, false, 1)
  require screen.is_threshold_of(threshold, dot_level(:diamond, exact_u, exact_v))

  spec level = diamond_level(u.saturating_add(v))
  claim level - diamond_error <= threshold <= level + diamond_error

  distance_is_near(u, exact_u, false, 1)
  distance_is_near(v, exact_v, false, 1)
  screen.diamond_level_is_a_parabola(exact_u, exact_v)
  (sum, exact_sum) = (u.saturating_add(v), distance_of(exact_u) + distance_of(exact_v))
  prove (F64(sum) - exact_sum).abs() <= 2.003
  diamond_level_is_near(sum, exact_sum, dot_level(:diamond, exact_u, exact_v))
  screen.threshold_is_near(threshold, dot_level(:diamond, exact_u, exact_v), level, diamond_error)
}

proof fn diamond_level_is_near(sum: u16, exact: F64, level: F64) {
  require 0.0 <= exact <= 65_536.001, (F64(sum) - exact).abs() <= 2.003
  require if exact <= 32_768.0 { (level - exact * exact / 65_536.0).abs() <= 0.04 }
  require if exact >= 32_768.0 {
    (32_768.0 - level - (65_536.0 - exact) * (65_536.0 - exact) / 65_536.0).abs() <= 0.04
  }

  claim -4.5 <= level - F64(diamond_level(sum)) <= 3.5
  claim diamond_level(sum) < solid + diamond_error

  prove level <= 32_768.05 by { cases exact <= 32_768.0 }

  past = sum.saturating_sub(half)
  square_is_rounded_down(sum)
  square_is_rounded_down(past)
  smooth = F64(sum) * F64(sum) / 65_536.0 - 2.0 * (F64(past) * F64(past) / 65_536.0)
  prove (smooth - level).abs() <= 2.1 by { cases sum <= half, exact <= 32_768.0 }
  prove high_product(sum, sum) >= 2 * high_product(past, past) by { cases sum <= half }
  prove diamond_level(sum) == high_product(sum, sum) - 2 * high_product(past, past)
}

// Two distances that are each off by 1 move a square by 1, and rounding it down loses up to 2.
proof fn rough_square_is_near(u: u16, v: u16, a: F64, b: F64) {
  require (F64(u) - a).abs() <= 1.002, (F64(v) - b).abs() <= 1.002, u + v <= half + 8

  claim -1.01 <= square_at(a, b) - F64(high_product(u, u) + high_product(v, v)) <= 3.01
  claim if u + v <= half { high_product(u, u) + high_product(v, v) <= 2 * whole_circle }
}

proof fn chords_are_near(chords: FittedChords, square: u16, exact: F64) {
  require square <= 2 * whole_circle, 0.0 <= exact, -1.01 <= exact - F64(square) <= 3.01

  claim (F64(chords.at(square)) - circle_level(exact)).abs() <= 10.8
  claim chords.at(square) <= half

  prove chords.fits_at(square)

  screen.circle_in_square_is_a_level(F32(Int(square)) / F32(whole_circle), F64(square))
  prove (F64(chords.at(square)) - circle_level(F64(square))).abs() <= 6.06
  circle_level_is_near(F64(square), exact)
}

proof fn circle_level_is_near(square: F64, exact: F64) {
  require 0.0 <= square <= 16_385.0, 0.0 <= exact, -1.01 <= exact - square <= 3.01

  claim (circle_level(exact) - circle_level(square)).abs() <= 4.735

  if square <= exact {
    screen.circle_level_is_gentle(square, exact)
  } else {
    screen.circle_level_is_gentle(exact, square)
  }
}

spec fn filled_of(chords: Chords, u: u16, v: u16) -> u16 {
  opaque

  chords.at(high_product(u, u) +% high_product(v, v))
}

proof fn filled_is_near(chords: FittedChords, u: u16, v: u16, a: F64, b: F64) {
  require (F64(u) - a).abs() <= 1.002, (F64(v) - b).abs() <= 1.002, u + v <= half

  claim (F64(filled_of(chords, u, v)) - circle_level(square_at(a, b))).abs() <= 10.8
  claim filled_of(chords, u, v) <= half

  rough_square_is_near(u, v, a, b)
  chords_are_near(chords, high_product(u, u) +% high_product(v, v), square_at(a, b))
}

proof fn disk_is_near(filled: u16, circle: F64, exact: F64, threshold: Int) {
  require filled <= half, (F64(filled) - circle).abs() <= 10.8, (exact - circle).abs() <= 0.07
  require screen.is_threshold_of(threshold, exact)

  claim filled - round_error <= threshold <= filled + round_error
}

proof fn hole_is_near(filled: u16, circle: F64, exact: F64, threshold: Int) {
  require filled <= half, (F64(filled) - circle).abs() <= 10.8
  require -1e6 <= exact <= 1e6, (32_768.0 - exact - circle).abs() <= 0.07
  require screen.is_threshold_of(threshold, exact)

  claim half - filled - round_error <= threshold <= half - filled + round_error
}

proof fn round_is_near(
  chords: FittedChords,
  u: u16,
  v: u16,
  exact_u: i32,
  exact_v: i32,
  threshold: Int,
) {
  require is_near(u, exact_u, false, 1), is_near(v, exact_v, false, 1), u <= half, v <= half
  require screen.is_threshold_of(threshold, dot_level(:round, exact_u, exact_v))
  require not is_at_seam(u.saturating_add(v))

  spec level = round_level(chords, u, v, u.saturating_add(v) > half)
  claim level - round_error <= threshold <= level + round_error

  distance_is_near(u, exact_u, false, 1)
  distance_is_near(v, exact_v, false, 1)
  screen.round_level_is_a_circle(exact_u, exact_v)
  (a, b, exact) = (distance_of(exact_u), distance_of(exact_v), dot_level(:round, exact_u, exact_v))
  if u.saturating_add(v) > half {
    prove u + v >= half + 4
    prove not screen.is_in_dot(exact_u, exact_v)
    filled = filled_of(chords, half -% u, half -% v)
    filled_is_near(chords, half -% u, half -% v, 32_768.0 - a, 32_768.0 - b)
    prove level == half - filled by { unfold filled_of(chords, half -% u, half -% v) }
    hole_is_near(filled, circle_level(square_at(32_768.0 - a, 32_768.0 - b)), exact, threshold)
  } else {
    prove u + v <= half - 4
    prove screen.is_in_dot(exact_u, exact_v)
    filled = filled_of(chords, u, v)
    filled_is_near(chords, u, v, a, b)
    prove level == filled by { unfold filled_of(chords, u, v) }
    disk_is_near(filled, circle_level(square_at(a, b)), exact, threshold)
  }
}

// A pixel that's clear at its ceiling is clear however far under that it is.
pub proof fn doubted_ink_is_right(
  rough: RoughScreen,
  site: Site,
  row: Lane,
  k: Lane,
  tone: Int,
  ceiling: u16,
  slack: u16,
  verdict: Verdict,
  doubted: u32,
) {
  require not site.siting.is_turned, rough.is_right_at(site, row, k, ceiling, slack, verdict)
  require 0 <= tone <= ceiling <= solid, has_bit(doubted, k) or ceiling <= tone + slack

  claim rough.is_right(site, row, k, tone, verdict.with_ink_doubted(doubted))

  prove rough.is_right(site, row, k, if has_bit(doubted, k) { Int(ceiling) } else { tone }, verdict)
}
