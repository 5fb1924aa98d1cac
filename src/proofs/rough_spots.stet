// Why comparing a spot's rough sizes gives the exact screen's answer, or none.
part of rough

// True if these are the spots that this screen finds for their tones.
pub spec fn RoughScreen.has_spots(self, spots: Spots) -> Bool {
  every tile in 0..block_tiles { @has_spot(spots, tile) }
}

spec fn RoughScreen.has_spot(self, spots: Spots, tile: Tile) -> Bool {
  opaque

  (unit, tones) = (@spot_unit(), spots.tones.at(tile))
  has(spots.are_clear, tile) == unit.is_dark(tones)
    and has(spots.tiles, tile) == (unit.is_light(tones) or unit.is_dark(tones))
    and spots.sizes.at(tile) == unit.sizes(tones, has(spots.are_clear, tile)).ceiling()
}

spec fn RoughScreen.has_parts(self, site: Site, parts: Row) -> Bool {
  every lane in 0..side {
    parts[lane] == high_product(site.line_dithers()[lane], @thickness.pixel)
  }
}

spec fn RoughScreen.spot_bounds_at(self, site: Site, row: Lane, k: Lane) -> (u16, u16) {
  opaque

  if @dot is :line {
    (low, high) = @thickness.whole_pixels(@grid.from_line(site, row, k).abs())
    part = high_product(look_up(site.line_dithers(), @grid.lane(site, row, k)), @thickness.pixel)
    return (low | part, high | part)
  }

  (u, v) = @grid.from_dot(site, row, k)
  sum = u.abs().saturating_add(v.abs())
  level = if @dot is :round { square_of(u) +% square_of(v) } else { high_product(sum, sum) }
  (level, level)
}

spec fn RoughScreen.compares_sizes(
  self,
  site: Site,
  row: Lane,
  size: Ceiling,
  verdict: Verdict,
) -> Bool {
  opaque

  every k in 0..side {
    ((low, high), top) = (@spot_bounds_at(site, row, k), size.value_at(row, k))
    has_bit(verdict.surely, k) == (high < top - size.slack)
      and has_bit(verdict.maybe, k) == (low < top)
  }
}

// The part of a cell that its spot should fill.
spec fn amount_of(tone: Int, is_dark: Bool) -> Int {
  if is_dark { solid - tone } else { tone }
}

spec fn SpotUnit.is_moderate(self) -> Bool {
  0.0 <= @largest_inked <= 20_000.0
    and 0.0 <= @largest_clear <= 20_000.0
    and 0.3 <= @per_tone <= 1.00001
    and -1.0 <= @bias <= 0.0
    and 0.7 <= @error <= 2.7
    and F64(@bias) + F64(@error) >= 0.29
}

// True if a ceiling is over a size and its error, and its slack reaches under them.
spec fn SpotUnit.surrounds(self, amount: Int, top: u16, slack: u16) -> Bool {
  size = F64(@bias) + F64(@per_tone) * F64(amount)
  F64(top) >= size + F64(@error) - 0.045 and F64(top - slack) <= size - F64(@error) + 0.045
}

proof fn spot_is_small(unit: SpotUnit, tones: Plane, row: Lane, k: Lane, tone: Int) {
  require unit.is_moderate(), tones.admits(row, k, tone)

  claim 0 <= tone <= solid
  claim if unit.is_light(tones) or unit.is_dark(tones) { tones.error != plane.unknown }
  claim if unit.is_light(tones) { F64(tone) <= F64(unit.largest_inked) - 1.8 }
  claim if unit.is_dark(tones) { F64(solid - tone) <= F64(unit.largest_clear) - 1.8 }

  plane.admitted_tone_is_in_range(tones, row, k, tone)
  ends_are_small(unit, tones.lowest(), tones.highest(), tone)
}

proof fn ends_are_small(unit: SpotUnit, lowest: F32, highest: F32, tone: Int) {
  require unit.is_moderate(), 0 <= tone <= solid
  require -2e9 <= F64(lowest) <= F64(tone) + 0.1, F64(tone) - 0.1 <= F64(highest) <= 2e9

  claim if highest < unit.largest_inked - 2.0 {
    highest <= 1e8 and F64(tone) <= F64(unit.largest_inked) - 1.8
  }

  claim if F32(solid) - lowest < unit.largest_clear - 2.0 {
    lowest >= -1e8 and F64(solid - tone) <= F64(unit.largest_clear) - 1.8
  }
}

proof fn start_is_near(unit: SpotUnit, tone: Int, is_dark: Bool) {
  require unit.is_moderate(), 0 <= tone <= solid

  spec start = if is_dark { unit.bias + unit.per_tone * F32(solid) } else { unit.bias }
  spec factor = if is_dark { -unit.per_tone } else { unit.per_tone }
  spec size = F64(unit.bias) + F64(unit.per_tone) * F64(amount_of(tone, is_dark))
  claim (F64(start) + F64(factor) * F64(tone) - size).abs() <= 0.0045,
    size + F64(unit.error) >= 0.28,
    -2.0 <= size <= 33_100.0
  claim -1.0 <= start <= 33_000.0, factor.abs() <= 1.00001
}

proof fn scaled_tones_are_gentle(tones: Plane, factor: F32) {
  require tones.is_of_tones(), tones.error != plane.unknown, factor.abs() <= 1.00001

  claim tones.center.abs() <= 34_000.0,
    tones.per_column.abs() <= 1001.0,
    tones.per_row.abs() <= 1001.0,
    0.0 <= tones.error <= 400.0
  claim factor.abs() * tones.error <= 401.0
  claim (factor * tones.per_column).abs() + (factor * tones.per_row).abs() <= 1001.0
  claim (factor * tones.per_column).abs() <= 1000.1, (factor * tones.per_row).abs() <= 1000.1
}

proof fn size_center_is_in_range(unit: SpotUnit, center: F32, error: F32, is_dark: Bool) {
  require unit.is_moderate(), -401.0 <= center <= 33_200.0, 0.0 <= error <= 400.0
  require F64(center) + F64(error) >= -0.01, F64(center) - F64(error) <= 32_768.01

  spec size = unit.sizes(Plane { center, per_column: 0.0, per_row: 0.0, error }, is_dark)
  claim -500.0 <= size.center <= 34_000.0,
    0.0 <= size.error <= 410.0,
    F64(size.center) + F64(size.error) >= -0.2

  if is_dark {
    prove F64(unit.per_tone) * (32_768.0 - F64(center) + F64(error)) >= -0.02
  } else {
    prove F64(unit.per_tone) * (F64(center) + F64(error)) >= -0.02
  }
}

proof fn size_errors_add_up(size: F64, near: F64, value: F64, error: F32, extra: F32) {
  require -2.0 <= size <= 33_100.0,
    (near - size).abs() <= 0.0045,
    0.0 <= error <= 402.0,
    0.7 <= extra <= 2.7
  require (near - value).abs() <= F64(error) + 0.02, size + F64(extra) >= 0.28

  claim value + F64(error + extra) >= -0.2, -1000.0 <= value <= 35_000.0
  claim value + F64(error + extra) >= size + F64(extra) - 0.026
  claim value - F64(error + extra) <= size - F64(extra) + 0.026
}

proof fn sizes_surround(
  unit: SpotUnit,
  tones: Plane,
  is_dark: Bool,
  row: Lane,
  k: Lane,
  tone: Int,
) {
  require unit.is_moderate(), tones.admits(row, k, tone), tones.error != plane.unknown

  spec ceiling = unit.sizes(tones, is_dark).ceiling()
  claim unit.surrounds(amount_of(tone, is_dark), ceiling.value_at(row, k), ceiling.slack)

  start = if is_dark { unit.bias + unit.per_tone * F32(solid) } else { unit.bias }
  factor = if is_dark { -unit.per_tone } else { unit.per_tone }
  (scaled, sizes) = (tones.scaled(start, factor), unit.sizes(tones, is_dark))
  size = F64(unit.bias) + F64(unit.per_tone) * F64(amount_of(tone, is_dark))
  start_is_near(unit, tone, is_dark)
  scaled_tones_are_gentle(tones, factor)

  size_center_is_in_range(unit, tones.center, tones.error, is_dark)
  plane.scaled_plane_is_near(tones, start, factor, row, k, F64(tone), 0.005)

  size_errors_add_up(
    size,
    F64(start) + F64(factor) * F64(tone),
    scaled.value_at(row, k),
    scaled.error,
    unit.error,
  )
  plane.ceiling_is_around(sizes, row, k)
  ceiling_adds_up(
    size,
    scaled.value_at(row, k),
    sizes.error,
    unit.error,
    ceiling.value_at(row, k),
    ceiling.slack,
  )
}

proof fn ceiling_adds_up(size: F64, value: F64, error: F32, extra: F32, top: u16, slack: u16) {
  require -2.0 <= size <= 33_100.0,
    -1000.0 <= value <= 35_000.0,
    0.0 <= error <= 410.0,
    0.7 <= extra <= 2.7
  require value + F64(error) >= size + F64(extra) - 0.026,
    value - F64(error) <= size - F64(extra) + 0.026
  require F64(top) >= value + F64(error) - 0.015, F64(top - slack) <= value - F64(error) + 0.015

  claim F64(top) >= size + F64(extra) - 0.045, F64(top - slack) <= size - F64(extra) + 0.045
}

// A spot that's a little past a pixel's level has it, and one that's a little short doesn't.
proof fn level_decides(threshold: Int, level: F64, tone: Int, is_dark: Bool) {
  require screen.is_threshold_of(threshold, level), 0 <= tone <= solid, -1e6 <= level <= 1e6

  spec (amount, is_in_spot) = (amount_of(tone, is_dark), (threshold < tone) != is_dark)
  claim if amount > 0 and turned(level, is_dark) <= F64(amount) - 0.01 { is_in_spot }
  claim if amount < solid and turned(level, is_dark) >= F64(amount) + 0.01 { not is_in_spot }

  unfold screen.is_threshold_of(threshold, level)
  cases is_dark
}

// True if bounds on a pixel's size say nothing wrong about its level, beside a spot's ceiling.
spec fn decides(low: u16, high: u16, top: u16, slack: u16, level: F64, amount: Int) -> Bool {
  (high >= top - slack or amount > 0 and level <= F64(amount) - 0.01)
    and (low < top or level >= F64(amount) + 0.01)
}

proof fn diamond_spot_decides(sum: u16, exact: F64, level: F64, amount: Int, top: u16, slack: u16) {
  require (F64(sum) - exact).abs() <= 2.004,
    0 <= amount <= 16_382,
    top >= amount + 3,
    top - slack <= amount - 3
  require if exact <= 32_768.0 {
    (level - exact * exact / 65_536.0).abs() <= 0.05
  } else {
    level >= 16_383.0
  }

  claim decides(high_product(sum, sum), high_product(sum, sum), top, slack, level, amount)

  square_is_rounded_down(sum)
  prove if high_product(sum, sum) <= 16_378 { sum <= 32_765 }
  if exact <= 32_768.0 {
    prove (exact * exact / 65_536.0 - F64(sum) * F64(sum) / 65_536.0).abs() <= 2.01
  }
}

proof fn diamond_spot_is_a_parabola(u: i32, v: i32, is_dark: Bool) {
  spec exact = turned(distance_of(u), is_dark) + turned(distance_of(v), is_dark)
  spec level = turned(dot_level(:diamond, u, v), is_dark)
  claim if exact <= 32_768.0 {
    (level - exact * exact / 65_536.0).abs() <= 0.05
  } else {
    level >= 16_383.0
  }

  screen.diamond_level_is_a_parabola(u, v)
  parabola_turns(distance_of(u) + distance_of(v), exact, dot_level(:diamond, u, v), is_dark)
}

proof fn parabola_turns(sum: F64, exact: F64, level: F64, is_dark: Bool) {
  require 0.0 <= sum <= 65_536.001,
    -1e6 <= level <= 1e6,
    (exact - (if is_dark { 65_536.0 - sum } else { sum })).abs() <= 1e-6
  require if sum <= 32_768.0 { (level - sum * sum / 65_536.0).abs() <= 0.04 }
  require if sum >= 32_768.0 {
    (32_768.0 - level - (65_536.0 - sum) * (65_536.0 - sum) / 65_536.0).abs() <= 0.04
  }

  claim if exact <= 32_768.0 {
    (turned(level, is_dark) - exact * exact / 65_536.0).abs() <= 0.05
  } else {
    turned(level, is_dark) >= 16_383.0
  }

  cases is_dark, sum <= 32_768.0
}

// True if a level is a circle's at these distances from its center, or is past half where they're
// beyond the seam.
spec fn is_round_spot(a: F64, b: F64, level: F64) -> Bool {
  a + b <= 32_768.03 and (level - circle_level(square_at(a, b))).abs() <= 0.07
    or a + b >= 32_767.9 and level >= 16_000.0
}

proof fn far_side_is_past_half(a: F64, b: F64, level: F64) {
  require 0.0 <= a <= 32_768.0, 0.0 <= b <= 32_768.0, a + b <= 32_768.03, -1e6 <= level <= 1e6
  require (level - circle_level(square_at(a, b))).abs() <= 0.07

  claim level <= 16_500.0

  screen.circle_level_is_at_most_half(square_at(a, b))
}

proof fn round_spot_is_a_circle(u: i32, v: i32, is_dark: Bool) {
  spec (a, b, level) = (distance_of(u), distance_of(v), dot_level(:round, u, v))
  claim if not is_dark { is_round_spot(a, b, level) }
  claim if is_dark { is_round_spot(32_768.0 - a, 32_768.0 - b, 32_768.0 - level) }

  screen.round_level_is_a_circle(u, v)
  if screen.is_in_dot(u, v) {
    far_side_is_past_half(a, b, level)
    prove (32_768.0 - a) + (32_768.0 - b) >= 32_767.9 and 32_768.0 - level >= 16_000.0
  } else {
    prove (32_768.0 - a) + (32_768.0 - b) <= 32_768.03
    far_side_is_past_half(32_768.0 - a, 32_768.0 - b, 32_768.0 - level)
    prove a + b >= 32_767.9 and level >= 16_000.0
  }
}

proof fn small_square_is_in_dot(u: u16, v: u16) {
  require high_product(u, u) + high_product(v, v) <= 8187

  claim u + v <= 32_765
}

proof fn circle_decides(square: Int, exact: F64, level: F64, amount: Int) {
  require 0 <= square <= 40_000,
    0.0 <= exact <= 16_390.0,
    -1.01 <= exact - F64(square) <= 3.01,
    0 <= amount <= 12_866
  require (level - circle_level(exact)).abs() <= 0.07

  claim if F64(square) + 4.0 <= 2.0 / pi * F64(amount) { level <= F64(amount) - 0.01 }
  claim if F64(square) >= 2.0 / pi * F64(amount) + 1.13 { level >= F64(amount) + 0.01 }

  if F64(square) + 4.0 <= 2.0 / pi * F64(amount) { screen.circle_level_is_straight(exact) }
  if F64(square) >= 2.0 / pi * F64(amount) + 1.13 {
    screen.circle_level_is_straight(2.0 / pi * F64(amount) + 0.1)
    screen.circle_level_is_gentle(2.0 / pi * F64(amount) + 0.1, exact)
  }
}

proof fn round_spot_decides(
  u: u16,
  v: u16,
  a: F64,
  b: F64,
  level: F64,
  amount: Int,
  top: u16,
  slack: u16,
) {
  require u <= half,
    v <= half,
    (F64(u) - a).abs() <= 1.002,
    (F64(v) - b).abs() <= 1.002,
    is_round_spot(a, b, level)
  require 0.0 <= a <= 32_768.0, 0.0 <= b <= 32_768.0, 0 <= amount <= 12_866
  require F64(top) >= 2.0 / pi * F64(amount) + 1.14,
    F64(top - slack) <= 2.0 / pi * F64(amount) - 3.1

  spec square = high_product(u, u) +% high_product(v, v)
  claim decides(square, square, top, slack, level, amount)

  prove high_product(u, u) <= 16_384 and high_product(v, v) <= 16_384
  prove square == high_product(u, u) + high_product(v, v)
  prove top - slack <= 8188 and (top - slack <= 0 or amount > 0)
  if square <= 8187 { small_square_is_in_dot(u, v) }
  if a + b >= 32_767.9 and level >= 16_000.0 {
    prove u + v > 32_765
  } else {
    prove 0.0 <= square_at(a, b) <= 16_390.0
    rough_square_is_near(u, v, a, b)
    circle_decides(square, square_at(a, b), level, amount)
  }
}

proof fn square_ignores_sign(place: i16) {
  claim square_of(place) == high_product(place.abs(), place.abs())
}

proof fn dot_sizes_are_near(rough: RoughScreen, amount: Int, top: u16, slack: u16) {
  spec unit = rough.spot_unit()

  require rough.dot is not :line, unit.surrounds(amount, top, slack)
  require 0 <= amount <= solid, F64(amount) <= F64(unit.largest_inked) - 1.8

  claim if rough.dot is :diamond {
    amount <= 16_382 and top >= amount + 3 and top - slack <= amount - 3
  }

  claim if rough.dot is :round {
    amount <= 12_866
      and F64(top) >= 2.0 / pi * F64(amount) + 1.14
      and F64(top - slack) <= 2.0 / pi * F64(amount) - 3.1
  }

  cases rough.dot
}

proof fn dot_spot_is_right(
  rough: RoughScreen,
  site: Site,
  row: Lane,
  k: Lane,
  tone: Int,
  top: u16,
  slack: u16,
) {
  spec (is_dark, x, y) = (site.siting.is_turned, site.siting.x + k, site.siting.y + row)
  spec (unit, amount) = (rough.spot_unit(), amount_of(tone, is_dark))

  require rough.dot is not :line,
    rough.grid.fits(site),
    not site.siting.is_by_gaps,
    not rough.grid.is_at_edge(site, row, k)
  require 0 <= tone <= solid,
    unit.surrounds(amount, top, slack),
    F64(amount) <= F64(unit.largest_inked) - 1.8

  spec (bounds, is_in_spot) =
    (rough.spot_bounds_at(site, row, k), (rough.grid.screen.threshold_at(x, y) < tone) != is_dark)
  claim if bounds.1 < top - slack { is_in_spot }
  claim if bounds.0 >= top { not is_in_spot }

  (near, exact) = (rough.grid.from_dot(site, row, k), rough.grid.screen.from_dot(x, y))
  (u, v, level) = (near.0.abs(), near.1.abs(), dot_level(rough.dot, exact.0, exact.1))
  (a, b) = (distance_of(exact.0), distance_of(exact.1))
  from_dot_is_near(rough.grid, site, row, k)
  distance_is_near(u, exact.0, is_dark, 1)
  distance_is_near(v, exact.1, is_dark, 1)
  screen.dot_threshold_is_its_level(rough.grid.screen, x, y)
  dot_sizes_are_near(rough, amount, top, slack)
  level_decides(rough.grid.screen.threshold_at(x, y), level, tone, is_dark)
  if rough.dot is :diamond {
    sum = u.saturating_add(v)
    prove bounds == (high_product(sum, sum), high_product(sum, sum)) by {
      unfold rough.spot_bounds_at(site, row, k)
    }

    diamond_spot_is_a_parabola(exact.0, exact.1, is_dark)
    sum_is_near(u, v, turned(a, is_dark), turned(b, is_dark))
    diamond_spot_decides(
      sum,
      turned(a, is_dark) + turned(b, is_dark),
      turned(level, is_dark),
      amount,
      top,
      slack,
    )
  } else {
    square = high_product(u, u) +% high_product(v, v)
    square_ignores_sign(near.0)
    square_ignores_sign(near.1)
    prove bounds == (square, square) by { unfold rough.spot_bounds_at(site, row, k) }
    round_spot_is_a_circle(exact.0, exact.1, is_dark)
    if is_dark {
      round_spot_decides(u, v, 32_768.0 - a, 32_768.0 - b, 32_768.0 - level, amount, top, slack)
    } else {
      round_spot_decides(u, v, a, b, level, amount, top, slack)
    }
  }
}

proof fn sum_is_near(u: u16, v: u16, a: F64, b: F64) {
  require 0.0 <= a <= 32_768.0,
    0.0 <= b <= 32_768.0,
    (F64(u) - a).abs() <= 1.0011,
    (F64(v) - b).abs() <= 1.0011

  claim (F64(u.saturating_add(v)) - (a + b)).abs() <= 2.004
}

// A part of a pixel fits in the bits that the mask cleared.
proof fn part_is_added(thickness: Thickness, distance: u16, dither: u16) {
  require is_power(thickness.pixel)

  spec (bounds, part) = (thickness.whole_pixels(distance), high_product(dither, thickness.pixel))
  claim (bounds.0 | part) == thickness.low_of(distance) + part
  claim (bounds.1 | part) == thickness.high_of(distance) + part

  low_bits_are_added(thickness.scaled(distance).saturating_sub(3), thickness.pixel, part)
  low_bits_are_added(thickness.scaled(distance) +% 4, thickness.pixel, part)
}

proof fn low_bits_are_added(number: u16, pixel: u16, part: u16) {
  require is_power(pixel), part < pixel

  claim ((number & ~(pixel -% 1)) | part) == (number & ~(pixel -% 1)) + part by bits
}

// True if a ceiling is over a scaled amount, and its slack reaches well under it.
spec fn Thickness.surrounds(self, amount: Int, top: u16, slack: u16) -> Bool {
  F64(top) >= @unit.scale * F64(amount) + 0.09
    and F64(top - slack) <= @unit.scale * F64(amount) - 1.0
}

proof fn line_sizes_are_near(
  thickness: Thickness,
  unit: SpotUnit,
  amount: Int,
  top: u16,
  slack: u16,
) {
  require 0.33 <= thickness.unit.scale <= 1.0,
    is_rounding_of(thickness.per_tone, 65_536.0 * thickness.unit.scale)
  require identical(unit.per_tone, F32(thickness.per_tone) / 65_536.0),
    unit.bias == -0.5,
    unit.error == 0.8
  require 0 <= amount <= 20_000, unit.surrounds(amount, top, slack)

  claim thickness.surrounds(amount, top, slack)
}

proof fn scaled_bounds_decide(
  thickness: Thickness,
  rough: Int,
  filled: F64,
  low: Int,
  high: Int,
  amount: Int,
  top: u16,
  slack: u16,
) {
  require 0.33 <= thickness.unit.scale <= 1.0,
    0 <= amount <= solid,
    thickness.surrounds(amount, top, slack)
  require 0 <= low <= rough <= high <= 200_000, -1.0 <= filled <= 40_000.0
  require -0.02 <= thickness.unit.scale * filled - F64(rough) <= 1.02

  claim if high < top - slack { amount > 0 and filled <= F64(amount) - 0.03 }
  claim if low >= top { filled >= F64(amount) + 0.03 }
}

// A pixel that's past the whole pixels of the largest spot is never surely in one.
proof fn far_pixel_is_not_sure(
  thickness: Thickness,
  pixel_tone: F64,
  most: Int,
  distance: u16,
  amount: Int,
  top: u16,
  slack: u16,
) {
  require thickness.has_unit(pixel_tone),
    is_power(thickness.pixel),
    0 <= most <= 8200,
    distance <= half
  require F64(most) * pixel_tone <= F64(distance) + 2.02, 0 <= amount <= solid
  require F64(amount) + 1.0 <= F64(most) * pixel_tone, thickness.surrounds(amount, top, slack)

  claim thickness.high_of(distance) >= top - slack

  high_is_above(thickness, pixel_tone, distance, most)
  pixels_are_scaled(thickness, pixel_tone, most)
  scaled_amount_is_under(
    thickness.unit.scale,
    amount,
    F64(most) * pixel_tone,
    thickness.of_pixels(most),
    top - slack,
  )
}

proof fn scaled_amount_is_under(scale: F64, amount: Int, whole: F64, units: Int, bottom: Int) {
  require 0.33 <= scale <= 1.0,
    0 <= amount <= solid,
    F64(amount) + 1.0 <= whole <= 4e7,
    0 <= units <= 34_000_000
  require (scale * whole - F64(units)).abs() <= 1e-4,
    -70_000 <= bottom <= 70_000,
    F64(bottom) <= scale * F64(amount) - 1.0

  claim bottom <= units
}

// A pixel in the spot's own line or gap, whose whole pixels are at `most`.
proof fn own_stripe_decides(
  thickness: Thickness,
  pixel_tone: F64,
  most: Int,
  stripe: Stripe,
  exact: F64,
  thickest: F64,
  dither: u16,
  distance: u16,
  amount: Int,
  top: u16,
  slack: u16,
) {
  require thickness.has_unit(pixel_tone),
    is_power(thickness.pixel),
    0 <= most <= 8200,
    distance <= half
  require stripe.is_of(exact, thickest, pixel_tone, dither), (F64(distance) - exact).abs() <= 2.002
  require F64(most) * pixel_tone <= thickest + 0.002, thickest <= 20_000.0, 0 <= amount <= solid
  require F64(amount) + 1.0 <= F64(most) * pixel_tone, thickness.surrounds(amount, top, slack)

  spec part = high_product(dither, thickness.pixel)
  claim if thickness.high_of(distance) + part < top - slack {
    amount > 0 and stripe.filled <= F64(amount) - 0.03
  }

  claim if thickness.low_of(distance) + part >= top { stripe.filled >= F64(amount) + 0.03 }

  stripe_is_in_cell(stripe, exact, thickest, pixel_tone, dither)
  step_is_whole(pixel_tone, stripe.pixels, most, thickest)
  if stripe.pixels < most {
    stripe_is_within(thickness, pixel_tone, stripe, exact, thickest, dither, distance)
    whole_step_is_scaled(thickness, pixel_tone, stripe, exact, thickest, dither)
    scaled_bounds_decide(
      thickness,
      thickness.of_pixels(stripe.pixels) + part,
      stripe.filled,
      thickness.low_of(distance) + part,
      thickness.high_of(distance) + part,
      amount,
      top,
      slack,
    )
  } else {
    prove F64(stripe.pixels) * pixel_tone <= exact + 0.001 by {
      unfold stripe.is_of(exact, thickest, pixel_tone, dither)
    }

    far_pixel_is_not_sure(thickness, pixel_tone, most, distance, amount, top, slack)
    prove stripe.filled >= F64(amount) + 0.03
  }
}

// What one side of a line screen is like: its lines, or its gaps.
spec fn Thickness.has_side(
  self,
  pixel_tone: F64,
  line_tone: F64,
  is_dark: Bool,
  most: Int,
) -> Bool {
  largest = if is_dark { @whole_gap_tone } else { @thickest_line_tone }
  @has_unit(pixel_tone)
    and is_power(@pixel)
    and 13_000.0 <= line_tone <= 19_100.0
    and 0 <= most <= 8200
    and F64(most) * pixel_tone <= turned(line_tone, is_dark) + 0.002
    and F64(largest) <= F64(most) * pixel_tone + 0.51
    and largest <= 20_000
}

proof fn has_both_sides(rough: RoughScreen) {
  spec (exact, thickness) = (rough.grid.screen, rough.thickness)
  claim thickness.has_side(exact.pixel_tone(), exact.line_tone(), false, exact.line_pixels())
  claim thickness.has_side(exact.pixel_tone(), exact.line_tone(), true, thickness.unit.gap_pixels)
  claim thickness.whole_gap_tone <= 20_000, thickness.thickest_line_tone <= 20_000

  line_steps_are_near(exact)
  sides_are_scaled(thickness, exact.pixel_tone(), exact.line_tone(), exact.line_pixels())
}

proof fn sides_are_scaled(thickness: Thickness, pixel_tone: F64, line_tone: F64, line_pixels: Int) {
  require thickness.is_scaled(pixel_tone, line_tone), 0 <= line_pixels <= 8200
  require (line_tone - F64(line_pixels) * pixel_tone).abs() <= 0.001

  claim thickness.has_side(pixel_tone, line_tone, false, line_pixels)
  claim thickness.has_side(pixel_tone, line_tone, true, thickness.unit.gap_pixels)

  unfold thickness.is_scaled(pixel_tone, line_tone)
}

proof fn stripe_decides(
  thickness: Thickness,
  pixel_tone: F64,
  line_tone: F64,
  is_dark: Bool,
  most: Int,
  stripe: Stripe,
  exact: F64,
  level: F64,
  dither: u16,
  own_dither: u16,
  distance: u16,
  amount: Int,
  top: u16,
  slack: u16,
) {
  require thickness.has_side(pixel_tone, line_tone, is_dark, most),
    distance <= half,
    0.0 <= exact <= 32_768.0
  require stripe.is_of(
    turned(exact, stripe.is_gap),
    turned(line_tone, stripe.is_gap),
    pixel_tone,
    own_dither,
  )
  require (level - turned(stripe.filled, stripe.is_gap)).abs() <= 0.01,
    stripe.is_gap != is_dark or dither == own_dither
  require (F64(distance) - turned(exact, is_dark)).abs() <= 2.002,
    thickness.surrounds(amount, top, slack)
  require 0
    <= amount
    <= (if is_dark { thickness.whole_gap_tone } else { thickness.thickest_line_tone }) - 2

  spec part = high_product(dither, thickness.pixel)
  claim -1e6 <= level <= 1e6
  claim if thickness.high_of(distance) + part < top - slack {
    amount > 0 and turned(level, is_dark) <= F64(amount) - 0.01
  }

  claim if thickness.low_of(distance) + part >= top { turned(level, is_dark) >= F64(amount) + 0.01 }

  prove F64(amount) + 1.0 <= F64(most) * pixel_tone
  stripe_is_in_cell(
    stripe,
    turned(exact, stripe.is_gap),
    turned(line_tone, stripe.is_gap),
    pixel_tone,
    own_dither,
  )
  turned_level_is_near(level, stripe.filled, stripe.is_gap, is_dark)
  if stripe.is_gap == is_dark {
    own_stripe_decides(
      thickness,
      pixel_tone,
      most,
      stripe,
      turned(exact, stripe.is_gap),
      turned(line_tone, stripe.is_gap),
      own_dither,
      distance,
      amount,
      top,
      slack,
    )
  } else {
    other_side_is_far(
      exact,
      line_tone,
      stripe.filled,
      stripe.is_gap,
      is_dark,
      F64(most) * pixel_tone,
      distance,
    )
    far_pixel_is_not_sure(thickness, pixel_tone, most, distance, amount, top, slack)
    prove turned(level, is_dark) >= F64(amount) + 0.01
  }
}

proof fn turned_level_is_near(level: F64, filled: F64, is_gap: Bool, is_dark: Bool) {
  require -1.0 <= filled <= 20_001.0, (level - turned(filled, is_gap)).abs() <= 0.01

  claim -1e6 <= level <= 1e6
  claim if is_gap == is_dark {
    (turned(level, is_dark) - filled).abs() <= 0.011
  } else {
    turned(level, is_dark) >= 32_767.98 - filled
  }
}

proof fn other_side_is_far(
  exact: F64,
  line_tone: F64,
  filled: F64,
  is_gap: Bool,
  is_dark: Bool,
  whole: F64,
  distance: u16,
) {
  require is_gap != is_dark, 0.0 <= exact <= 32_768.0, 13_000.0 <= line_tone <= 19_100.0
  require turned(exact, is_gap) <= turned(line_tone, is_gap) + 0.001,
    -1.0 <= filled <= turned(line_tone, is_gap) + 0.02
  require whole <= turned(line_tone, is_dark) + 0.002,
    (F64(distance) - turned(exact, is_dark)).abs() <= 2.002

  claim whole <= F64(distance) + 2.02, whole <= 32_768.1 - filled

  cases is_gap
}

proof fn line_spot_is_right(
  rough: RoughScreen,
  site: Site,
  row: Lane,
  k: Lane,
  tone: Int,
  top: u16,
  slack: u16,
) {
  spec (is_dark, x, y) = (site.siting.is_turned, site.siting.x + k, site.siting.y + row)
  spec (unit, amount) = (rough.spot_unit(), amount_of(tone, is_dark))

  require rough.dot is :line,
    rough.grid.fits(site),
    site.siting.is_by_gaps == is_dark,
    not rough.grid.is_at_edge(site, row, k)
  require 0 <= tone <= solid, unit.surrounds(amount, top, slack)
  require F64(amount) <= F64(if is_dark { unit.largest_clear } else { unit.largest_inked }) - 1.8

  spec (bounds, is_in_spot) =
    (rough.spot_bounds_at(site, row, k), (rough.grid.screen.threshold_at(x, y) < tone) != is_dark)
  claim if bounds.1 < top - slack { is_in_spot }
  claim if bounds.0 >= top { not is_in_spot }

  (exact, thickness) = (rough.grid.screen, rough.thickness)
  (distance, stripe) = (rough.grid.from_line(site, row, k).abs(), exact.stripe_at(x, y))
  dither = look_up(site.line_dithers(), rough.grid.lane(site, row, k))
  has_both_sides(rough)
  part_is_added(thickness, distance, dither)

  largest = if is_dark { thickness.whole_gap_tone } else { thickness.thickest_line_tone }
  whole_amount_is_under(amount, largest)
  line_sizes_are_near(thickness, unit, amount, top, slack)
  from_line_is_near(rough.grid, site, row, k)
  distance_is_near(distance, exact.from_line(x, y), is_dark, 2)
  screen.line_threshold_is_its_stripe(exact, x, y)
  most = if is_dark { thickness.unit.gap_pixels } else { exact.line_pixels() }
  stripe_decides(
    thickness,
    exact.pixel_tone(),
    exact.line_tone(),
    is_dark,
    most,
    stripe,
    distance_of(exact.from_line(x, y)),
    exact.line_level(x, y),
    dither,
    u16(exact.dither_for(x, y, stripe.is_gap) >> 16),
    distance,
    amount,
    top,
    slack,
  )
  level_decides(exact.threshold_at(x, y), exact.line_level(x, y), tone, is_dark)
}

proof fn whole_amount_is_under(amount: Int, largest: u16) {
  require 0 <= amount <= solid, F64(amount) <= F64(F32(largest)) - 1.8

  claim amount <= largest - 2
}

proof fn unit_is_moderate(rough: RoughScreen) {
  claim rough.spot_unit().is_moderate()

  has_a_unit(rough)
  has_both_sides(rough)
  prove rough.thickness.per_tone >= 21_000
  cases rough.dot
}

// No tile whose tones are all clear has its verdicts turned over.
pub proof fn dark_spots_have_ink(
  rough: RoughScreen,
  spots: Spots,
  tile: Tile,
  row: Lane,
  k: Lane,
  tone: Int,
) {
  require rough.has_spots(spots), spots.tones.at(tile).admits(row, k, tone)

  claim if has(spots.are_clear, tile) { tone > 0 and has(spots.tiles, tile) }

  unfold rough.has_spot(spots, tile)
  unit_is_moderate(rough)
  spot_is_small(rough.spot_unit(), spots.tones.at(tile), row, k, tone)
}

proof fn spot_is_right(
  rough: RoughScreen,
  site: Site,
  spots: Spots,
  tile: Tile,
  row: Lane,
  k: Lane,
  tone: Int,
  verdict: Verdict,
) {
  require rough.has_spot(spots, tile), has(spots.tiles, tile), rough.suits(site, spots, tile)
  require rough.compares_sizes(site, row, spots.sizes.at(tile), verdict)

  claim if spots.tones.at(tile).admits(row, k, tone) { rough.is_right(site, row, k, tone, verdict) }

  (unit, tones, size) = (rough.spot_unit(), spots.tones.at(tile), spots.sizes.at(tile))
  if tones.admits(row, k, tone) and not rough.grid.is_at_edge(site, row, k) {
    unit_is_moderate(rough)
    spot_is_small(unit, tones, row, k, tone)
    sizes_surround(unit, tones, site.siting.is_turned, row, k, tone)
    if rough.dot is :line {
      line_spot_is_right(rough, site, row, k, tone, size.value_at(row, k), size.slack)
    } else {
      dot_spot_is_right(rough, site, row, k, tone, size.value_at(row, k), size.slack)
    }
  }
}

proof fn spot_row_is_right(
  rough: RoughScreen,
  site: Site,
  spots: Spots,
  tile: Tile,
  row: Lane,
  verdict: Verdict,
) {
  require rough.has_spot(spots, tile), has(spots.tiles, tile), rough.suits(site, spots, tile)
  require rough.compares_sizes(site, row, spots.sizes.at(tile), verdict)

  claim rough.is_right_near(site, row, spots.tones.at(tile), verdict)

  prove every k in 0..side {
    every tone in 0..solid + 1 {
      if spots.tones.at(tile).admits(row, k, tone) { rough.is_right(site, row, k, tone, verdict) }
    }
  } by {
    spot_is_right(rough, site, spots, tile, row, k, tone, verdict)
  }
}
