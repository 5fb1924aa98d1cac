// Why a line's exact threshold is between its rough bounds.
part of rough

// What a Thickness was rounded from: its units in a tone, and the whole pixels in the thickest gap.
data Unit { scale: F64, gap_pixels: Int }

spec fn is_power(n: Int) -> Bool {
  n is 2 | 4 | 8 | 16 | 32 | 64 | 128 | 256 | 512 | 1024 | 2048 | 4096
}

spec fn is_nearest(rounded: u16, exact: F64) -> Bool {
  opaque

  (F64(rounded) - exact).abs() <= 0.501
}

spec fn is_rounding_of(rounded: u16, exact: F64) -> Bool { (F64(rounded) - exact).abs() <= 0.502 }

// True if the unit suits a pixel that's this thick.
spec fn Thickness.has_unit(self, pixel_tone: F64) -> Bool {
  3.999 <= pixel_tone <= 4300.001
    and 0.33 <= @unit.scale <= 1.0
    and 2 <= @pixel <= 4096
    and (@unit.scale * pixel_tone - F64(@pixel)).abs() <= 1e-9
    and is_rounding_of(@per_tone, 65_536.0 * @unit.scale)
}

spec fn Thickness.is_scaled(self, pixel_tone: F64, line_tone: F64) -> Bool {
  opaque

  whole_gap = F64(@unit.gap_pixels) * pixel_tone
  @has_unit(pixel_tone)
    and is_power(@pixel)
    and 13_000.0 <= line_tone <= 19_100.0
    and 0 <= @unit.gap_pixels <= 8200
    and whole_gap <= 32_768.0 - line_tone + 0.001
    and is_rounding_of(@whole_cell, 32_768.0 * @unit.scale)
    and is_rounding_of(@thickest_gap, (32_768.0 - line_tone) * @unit.scale)
    and is_rounding_of(@thickest_line_tone, line_tone)
    and is_rounding_of(@whole_gap_tone, whole_gap)
}

spec fn Thickness.is_of(self, screen: Screen) -> Bool {
  opaque

  screen.is_moderate() and @is_scaled(screen.pixel_tone(), screen.line_tone())
}

proof fn scale_is_moderate(pixel: Int, pixel_tone: F64) {
  require 3.999 <= pixel_tone <= 4300.001, 2 <= pixel <= 4096
  require pixel <= (pixel_tone - 1.0).to_int_clamped(1, solid) < 2 * pixel

  claim 0.33 <= F64(pixel) / pixel_tone <= 1.0
  claim (F64(pixel) / pixel_tone * pixel_tone - F64(pixel)).abs() <= 1e-9
}

proof fn rounding_is_kept(rounded: u16, near: F64, exact: F64) {
  require is_nearest(rounded, near), (exact - near).abs() <= 1e-4

  claim is_rounding_of(rounded, exact)
}

proof fn is_scaled_by_parts(thickness: Thickness, pixel_tone: F64, line_tone: F64) {
  spec (scale, whole_gap) = (thickness.unit.scale, F64(thickness.unit.gap_pixels) * pixel_tone)

  require 3.999 <= pixel_tone <= 4300.001,
    13_000.0 <= line_tone <= 19_100.0,
    is_power(thickness.pixel)
  require 0.33 <= scale <= 1.0, (scale * pixel_tone - F64(thickness.pixel)).abs() <= 1e-9
  require 0 <= thickness.unit.gap_pixels <= 8200, whole_gap <= 32_768.0 - line_tone + 0.001
  require is_nearest(thickness.per_tone, 65_536.0 * scale),
    is_nearest(thickness.whole_cell, 32_768.0 * scale)
  require is_nearest(thickness.thickest_gap, (32_768.0 - line_tone) * scale)
  require is_nearest(thickness.thickest_line_tone, line_tone),
    is_rounding_of(thickness.whole_gap_tone, whole_gap)

  claim thickness.is_scaled(pixel_tone, line_tone)
}

proof fn whole_gap_is_near(pixel_tone: F64, line_tone: F64) {
  require 3.999 <= pixel_tone <= 4300.001, 13_000.0 <= line_tone <= 19_100.0

  spec count = ((F64(solid) - line_tone) / pixel_tone).floor()
  spec pixels = count.to_int_clamped(0, 65_535)
  claim pixels <= 8200, 0.0 <= count * pixel_tone <= 20_000.0
  claim (F64(pixels) * pixel_tone - count * pixel_tone).abs() <= 1e-4
  claim F64(pixels) * pixel_tone <= 32_768.0 - line_tone + 0.001
}

spec fn Thickness.scaled(self, tone: u16) -> u16 { high_product(tone, @per_tone) }

proof fn product_is_rounded_down(a: u16, b: u16) {
  claim -0.001 <= F64(a) * F64(b) / 65_536.0 - F64(high_product(a, b)) <= 1.001
  claim high_product(a, b) <= a, b == 0 or high_product(a, b) < b
}

// Scaling a tone may lose 1 by rounding down, and is off a little more the darker the tone is.
proof fn scaled_is_near(thickness: Thickness, tone: u16) {
  require 0.33 <= thickness.unit.scale <= 1.0
  require is_rounding_of(thickness.per_tone, 65_536.0 * thickness.unit.scale)

  spec lost = thickness.unit.scale * F64(tone) - F64(thickness.scaled(tone))
  claim -0.51 <= lost <= 1.51, thickness.scaled(tone) <= tone
}

proof fn mask_rounds_down(number: u16, pixel: u16, pixels: Int) {
  require is_power(pixel), 0 <= pixels <= 8200

  spec rounded = number & ~(pixel -% 1)
  claim rounded <= number
  claim if pixels * pixel <= number { pixels * pixel <= rounded }
  claim if number < pixels * pixel + pixel { rounded <= pixels * pixel }

  prove rounded == number / pixel * pixel by { cases pixel.trailing_zeros() }
}

// The thickness of some whole pixels, in the unit of a Thickness.
spec fn Thickness.of_pixels(self, pixels: Int) -> Int {
  opaque

  pixels * @pixel
}

proof fn pixels_are_scaled(thickness: Thickness, pixel_tone: F64, pixels: Int) {
  require thickness.has_unit(pixel_tone), 0 <= pixels <= 8200

  claim 0 <= thickness.of_pixels(pixels) <= 34_000_000
  claim (thickness.unit.scale * (F64(pixels) * pixel_tone) - F64(thickness.of_pixels(pixels))).abs()
    <= 1e-4
}

proof fn scaling_keeps_order(scale: F64, low: F64, high: F64, excess: F64) {
  require 0.33 <= scale <= 1.0, low.abs() <= 4e7, high.abs() <= 4e7, 0.0 <= excess <= 70_000.0
  require low <= high + excess

  claim scale * low <= scale * high + excess + 1e-4
}

spec fn Thickness.low_of(self, distance: u16) -> u16 {
  opaque

  @whole_pixels(distance).0
}

spec fn Thickness.high_of(self, distance: u16) -> u16 {
  opaque

  @whole_pixels(distance).1
}

proof fn bounds_are_rounded_down(thickness: Thickness, distance: u16, pixels: Int) {
  require is_power(thickness.pixel), 0 <= pixels <= 8200, distance <= half

  spec (scaled, whole) = (thickness.scaled(distance), thickness.of_pixels(pixels))
  claim thickness.high_of(distance) <= scaled + 4 <= half + 4
  claim if whole <= scaled + 4 { whole <= thickness.high_of(distance) }
  claim if scaled - 3 < whole + thickness.pixel { thickness.low_of(distance) <= whole }

  mask_rounds_down(scaled.saturating_sub(3), thickness.pixel, pixels)
  mask_rounds_down(scaled +% 4, thickness.pixel, pixels)
}

proof fn scaling_keeps_pixels(scale: F64, distance: u16, scaled: u16, tone: F64, units: Int) {
  require 0.33 <= scale <= 1.0, -0.51 <= scale * F64(distance) - F64(scaled) <= 1.51
  require 0.0 <= tone <= 4e7, 0 <= units <= 40_000_000, (scale * tone - F64(units)).abs() <= 0.001

  claim if tone <= F64(distance) + 2.02 { units <= scaled + 4 }
  claim if F64(distance) <= tone + 2.02 { scaled - 3 < units }
}

// The upper bound has any whole pixels that are in the exact distance.
proof fn high_is_above(thickness: Thickness, pixel_tone: F64, distance: u16, pixels: Int) {
  require thickness.has_unit(pixel_tone), is_power(thickness.pixel), 0 <= pixels <= 8200
  require distance <= half, F64(pixels) * pixel_tone <= F64(distance) + 2.02

  claim thickness.of_pixels(pixels) <= thickness.high_of(distance) <= half + 4
  claim F64(thickness.high_of(distance)) <= thickness.unit.scale * F64(distance) + 4.6

  scaled_is_near(thickness, distance)
  pixels_are_scaled(thickness, pixel_tone, pixels)
  scaling_keeps_pixels(
    thickness.unit.scale,
    distance,
    thickness.scaled(distance),
    F64(pixels) * pixel_tone,
    thickness.of_pixels(pixels),
  )
  bounds_are_rounded_down(thickness, distance, pixels)
}

// The lower bound has no more whole pixels than the exact distance does.
proof fn low_is_below(thickness: Thickness, pixel_tone: F64, distance: u16, pixels: Int) {
  require thickness.has_unit(pixel_tone), is_power(thickness.pixel), 0 <= pixels <= 8200
  require distance <= half, F64(distance) <= F64(pixels) * pixel_tone + pixel_tone + 2.02

  claim thickness.low_of(distance) <= thickness.of_pixels(pixels)

  scaled_is_near(thickness, distance)
  pixels_are_scaled(thickness, pixel_tone, pixels)
  next_pixel_is_scaled(
    thickness.unit.scale,
    F64(pixels) * pixel_tone,
    thickness.of_pixels(pixels),
    pixel_tone,
    thickness.pixel,
  )
  scaling_keeps_pixels(
    thickness.unit.scale,
    distance,
    thickness.scaled(distance),
    F64(pixels) * pixel_tone + pixel_tone,
    thickness.of_pixels(pixels) + thickness.pixel,
  )
  bounds_are_rounded_down(thickness, distance, pixels)
}

proof fn next_pixel_is_scaled(scale: F64, whole: F64, units: Int, pixel_tone: F64, pixel: u16) {
  require 0.33 <= scale <= 1.0,
    0.0 <= whole <= 3.6e7,
    0 <= units <= 34_000_000,
    0.0 <= pixel_tone <= 4301.0
  require (scale * whole - F64(units)).abs() <= 1e-4,
    (scale * pixel_tone - F64(pixel)).abs() <= 1e-9

  claim (scale * (whole + pixel_tone) - F64(units + pixel)).abs() <= 0.001
}

// If a distance is off by at most 2, a stripe's whole pixels are between the bounds.
proof fn stripe_is_within(
  thickness: Thickness,
  pixel_tone: F64,
  stripe: Stripe,
  exact: F64,
  thickest: F64,
  dither: u16,
  distance: u16,
) {
  require thickness.has_unit(pixel_tone), is_power(thickness.pixel), distance <= half
  require stripe.is_of(exact, thickest, pixel_tone, dither), (F64(distance) - exact).abs() <= 2.002

  claim thickness.low_of(distance)
    <= thickness.of_pixels(stripe.pixels)
    <= thickness.high_of(distance)
    <= half + 4
  claim F64(thickness.high_of(distance)) <= thickness.unit.scale * F64(distance) + 4.6

  whole = F64(stripe.pixels) * pixel_tone
  prove 0 <= stripe.pixels <= 8200
      and whole <= exact + 0.001
      and exact <= whole + pixel_tone + 0.001 by {
    unfold stripe.is_of(exact, thickest, pixel_tone, dither)
  }

  high_is_above(thickness, pixel_tone, distance, stripe.pixels)
  low_is_below(thickness, pixel_tone, distance, stripe.pixels)
}

// A stripe with fewer than the most whole pixels has a whole step.
proof fn step_is_whole(pixel_tone: F64, pixels: Int, most: Int, thickest: F64) {
  require 3.999 <= pixel_tone <= 4300.001, 0 <= pixels <= 8200, 0 <= most <= 8200
  require F64(most) * pixel_tone <= thickest + 0.002, thickest <= 40_000.0

  claim if pixels < most { thickest - F64(pixels) * pixel_tone >= pixel_tone - 0.003 }
  claim if pixels >= most { F64(pixels) * pixel_tone >= F64(most) * pixel_tone - 0.001 }
}

// What a stripe is in the unit of a Thickness, if its step is `step` there.
proof fn stripe_is_scaled(scale: F64, filled: F64, whole: F64, part: F64, step_tone: F64) {
  require 0.33 <= scale <= 1.0,
    0.0 <= whole <= 40_000.0,
    0.0 <= part <= 1.0,
    -1.0 <= step_tone <= 4301.0
  require (filled - (whole + part * step_tone)).abs() <= 0.015

  claim (scale * filled - (scale * whole + part * (scale * step_tone))).abs() <= 0.016
}

proof fn part_keeps_order(part: F64, low: F64, high: F64, excess: F64) {
  require 0.0 <= part <= 1.0, low.abs() <= 1e5, high.abs() <= 1e5, 0.0 <= excess <= 1e5
  require low <= high + excess

  claim part * low <= part * high + excess + 1e-4
}

// With a whole step, a stripe is filled at its whole pixels plus the dither's part of a pixel.
proof fn whole_step_is_scaled(
  thickness: Thickness,
  pixel_tone: F64,
  stripe: Stripe,
  exact: F64,
  thickest: F64,
  dither: u16,
) {
  require thickness.has_unit(pixel_tone), stripe.is_of(exact, thickest, pixel_tone, dither)
  require thickest <= 20_000.0, 0 <= stripe.pixels <= 8200
  require thickest - F64(stripe.pixels) * pixel_tone >= pixel_tone - 0.003

  spec rough = thickness.of_pixels(stripe.pixels) + high_product(dither, thickness.pixel)
  claim 0 <= thickness.of_pixels(stripe.pixels) <= 34_000_000
  claim -0.02 <= thickness.unit.scale * stripe.filled - F64(rough) <= 1.02

  unfold stripe.is_of(exact, thickest, pixel_tone, dither)
  (scale, whole, part) =
    (thickness.unit.scale, F64(stripe.pixels) * pixel_tone, F64(Int(dither)) / 65_536.0)
  step = min(pixel_tone, thickest - whole)
  pixels_are_scaled(thickness, pixel_tone, stripe.pixels)
  part_keeps_order(part, step, pixel_tone, 0.0)
  part_keeps_order(part, pixel_tone, step, 0.004)
  stripe_is_scaled(scale, stripe.filled, whole, part, pixel_tone)
  product_is_rounded_down(dither, thickness.pixel)
  prove (part * (scale * pixel_tone) - F64(dither) * F64(thickness.pixel) / 65_536.0).abs() <= 1e-6
}

// True if a scaled level is between two bounds, or just outside.
spec fn is_between(level: F64, low: u16, high: u16) -> Bool {
  F64(low) - 2.1 <= level <= F64(high) + 1.1
}

proof fn line_is_between(
  thickness: Thickness,
  pixel_tone: F64,
  line_tone: F64,
  line_pixels: Int,
  stripe: Stripe,
  distance: u16,
  exact: F64,
  dither: u16,
) {
  require thickness.is_scaled(pixel_tone, line_tone),
    stripe.is_of(exact, line_tone, pixel_tone, dither)
  require 0 <= line_pixels <= 8200, (line_tone - F64(line_pixels) * pixel_tone).abs() <= 0.001
  require (F64(distance) - exact).abs() <= 2.002, exact <= line_tone - 1.0

  spec bounds = thickness.bounds(distance, false, dither)
  claim is_between(thickness.unit.scale * stripe.filled, bounds.0, bounds.1)

  unfold thickness.is_scaled(pixel_tone, line_tone)
  prove 0 <= stripe.pixels <= 8200 and F64(stripe.pixels) * pixel_tone <= exact + 0.001 by {
    unfold stripe.is_of(exact, line_tone, pixel_tone, dither)
  }

  step_is_whole(pixel_tone, stripe.pixels, line_pixels, line_tone)
  prove stripe.pixels < line_pixels
  whole_step_is_scaled(thickness, pixel_tone, stripe, exact, line_tone, dither)
  stripe_is_within(thickness, pixel_tone, stripe, exact, line_tone, dither, distance)
  line_bounds_add_a_part(
    thickness,
    distance,
    dither,
    thickness.of_pixels(stripe.pixels),
    thickness.unit.scale * stripe.filled,
  )
}

proof fn line_bounds_add_a_part(
  thickness: Thickness,
  distance: u16,
  dither: u16,
  whole: Int,
  level: F64,
) {
  spec (low, high) = (thickness.low_of(distance), thickness.high_of(distance))
  spec part = high_product(dither, thickness.pixel)

  require thickness.pixel <= 4096, low <= whole <= high <= half + 4
  require -0.02 <= level - F64(whole + part) <= 1.02

  spec bounds = thickness.bounds(distance, false, dither)
  claim is_between(level, bounds.0, bounds.1)
}

// A gap's last step is found from the lower bound, so it may be longer than the exact one.
proof fn gap_step_is_near(
  thickness: Thickness,
  gap: F64,
  whole: F64,
  low: u16,
  high: u16,
  dither: u16,
  step: F64,
  filled: F64,
) {
  require 2 <= thickness.pixel <= 4096, is_rounding_of(thickness.thickest_gap, gap)
  require F64(low) - 0.001 <= whole <= F64(high) + 0.001, whole <= gap + 0.01, gap <= 20_000.0
  require (step - min(F64(thickness.pixel), gap - whole)).abs() <= 0.001
  require (filled - (whole + F64(Int(dither)) / 65_536.0 * step)).abs() <= 0.016

  spec rough_step = min(thickness.pixel, thickness.thickest_gap.saturating_sub(low))
  spec part = high_product(dither, rough_step)
  claim part <= thickness.pixel
  claim F64(low) + F64(part) - 0.56 <= filled <= F64(high) + F64(part) + 1.57

  fraction = F64(Int(dither)) / 65_536.0
  product_is_rounded_down(dither, rough_step)
  prove (fraction * F64(rough_step) - F64(dither) * F64(rough_step) / 65_536.0).abs() <= 1e-6
  part_keeps_order(fraction, step, F64(rough_step), 0.51)
  part_keeps_order(fraction, F64(rough_step), step, whole - F64(low) + 0.52)
}

proof fn gap_is_scaled(scale: F64, pixel: F64, pixel_tone: F64, gap_tone: F64, whole: F64) {
  require 0.33 <= scale <= 1.0,
    3.999 <= pixel_tone <= 4300.001,
    (scale * pixel_tone - pixel).abs() <= 1e-9
  require 0.0 <= whole <= gap_tone + 0.003, gap_tone <= 19_800.0

  claim scale * whole <= gap_tone * scale + 0.01, gap_tone * scale <= 20_000.0
  claim (
    scale * min(pixel_tone, gap_tone - whole) - min(pixel, gap_tone * scale - scale * whole)
  ).abs() <= 0.001

  scaling_keeps_order(scale, whole, gap_tone, 0.003)
  if pixel_tone <= gap_tone - whole {
    scaling_keeps_order(scale, pixel_tone, gap_tone - whole, 0.0)
  } else {
    scaling_keeps_order(scale, gap_tone - whole, pixel_tone, 0.0)
  }
}

proof fn gap_is_taken_from_cell(
  scale: F64,
  pixel_tone: F64,
  pixel: u16,
  whole_cell: u16,
  distance: u16,
  filled: F64,
  low: u16,
  high: u16,
  part: u16,
) {
  require 0.33 <= scale <= 1.0,
    3.999 <= pixel_tone <= 4300.001,
    (scale * pixel_tone - F64(pixel)).abs() <= 1e-9
  require is_rounding_of(whole_cell, 32_768.0 * scale),
    distance <= 20_000,
    part <= pixel,
    low <= high
  require F64(high) <= scale * F64(distance) + 4.6, -1.0 <= filled <= 32_769.0
  require F64(low) + F64(part) - 0.56 <= scale * filled <= F64(high) + F64(part) + 1.57

  claim is_between(
    scale * (32_768.0 - filled),
    whole_cell -% (high +% part),
    whole_cell -% (low +% part),
  )

  scaling_keeps_order(scale, F64(distance), 20_000.0, 0.0)
  scaling_keeps_order(scale, pixel_tone, 4301.0, 0.0)
  prove high + part <= whole_cell
  prove whole_cell -% (high +% part) == whole_cell - high - part
  prove whole_cell -% (low +% part) == whole_cell - low - part
}

proof fn order_is_kept(low: u16, units: Int, high: u16, near: F64) {
  require low <= units <= high, (near - F64(units)).abs() <= 1e-4

  claim F64(low) - 0.001 <= near <= F64(high) + 0.001
}

proof fn gap_is_between(
  thickness: Thickness,
  pixel_tone: F64,
  line_tone: F64,
  stripe: Stripe,
  distance: u16,
  exact: F64,
  dither: u16,
) {
  require thickness.is_scaled(pixel_tone, line_tone), (F64(distance) - exact).abs() <= 2.002
  require stripe.is_of(exact, 32_768.0 - line_tone, pixel_tone, dither)

  spec bounds = thickness.bounds(distance, true, dither)
  claim -1.0 <= stripe.filled <= 32_769.0
  claim is_between(thickness.unit.scale * (32_768.0 - stripe.filled), bounds.0, bounds.1)

  unfold thickness.is_scaled(pixel_tone, line_tone)
  unfold stripe.is_of(exact, 32_768.0 - line_tone, pixel_tone, dither)
  (scale, whole, gap_tone) =
    (thickness.unit.scale, F64(stripe.pixels) * pixel_tone, 32_768.0 - line_tone)
  step_tone = min(pixel_tone, gap_tone - whole)
  prove distance <= 20_000 and 0.0 <= whole <= gap_tone + 0.003 and -1.0 <= step_tone <= 4301.0
  prove -1.0 <= stripe.filled <= 32_769.0 by {
    part_keeps_order(F64(Int(dither)) / 65_536.0, 0.0, step_tone, 0.01)
  }

  stripe_is_within(thickness, pixel_tone, stripe, exact, gap_tone, dither, distance)
  pixels_are_scaled(thickness, pixel_tone, stripe.pixels)
  (low, high) = (thickness.low_of(distance), thickness.high_of(distance))
  order_is_kept(low, thickness.of_pixels(stripe.pixels), high, scale * whole)
  stripe_is_scaled(scale, stripe.filled, whole, F64(Int(dither)) / 65_536.0, step_tone)
  gap_is_scaled(scale, F64(thickness.pixel), pixel_tone, gap_tone, whole)
  gap_step_is_near(
    thickness,
    gap_tone * scale,
    scale * whole,
    low,
    high,
    dither,
    scale * step_tone,
    scale * stripe.filled,
  )
  part = high_product(dither, min(thickness.pixel, thickness.thickest_gap.saturating_sub(low)))
  gap_is_taken_from_cell(
    scale, pixel_tone, thickness.pixel, thickness.whole_cell, distance, stripe.filled, low, high,
    part,
  )
  prove bounds
      == (thickness.whole_cell -% (high +% part), thickness.whole_cell -% (low +% part)) by {
    unfold thickness.low_of(distance)
    unfold thickness.high_of(distance)
  }
}

// True if a threshold, once it's scaled, is between two bounds or just outside.
spec fn Thickness.brackets(self, threshold: Int, low: u16, high: u16) -> Bool {
  opaque

  0 <= threshold < solid
    and F64(low) - 2.2 <= @unit.scale * (F64(threshold) + 1.0)
    and @unit.scale * F64(threshold) <= F64(high) + 2.2
}

proof fn level_is_bracketed(
  thickness: Thickness,
  threshold: Int,
  level: F64,
  near_level: F64,
  low: u16,
  high: u16,
) {
  require 0.33 <= thickness.unit.scale <= 1.0, screen.is_threshold_of(threshold, level)
  require -0.05 <= near_level <= 32_768.05, (level - near_level).abs() <= 0.01
  require is_between(thickness.unit.scale * near_level, low, high)

  claim thickness.brackets(threshold, low, high)

  unfold thickness.brackets(threshold, low, high)
}

proof fn stripe_is_in_cell(
  stripe: Stripe,
  exact: F64,
  thickest: F64,
  pixel_tone: F64,
  dither: Int,
) {
  require stripe.is_of(exact, thickest, pixel_tone, dither),
    3.999 <= pixel_tone <= 4300.001,
    thickest <= 20_000.0

  claim 0 <= stripe.pixels <= 8200, exact <= thickest + 0.001
  claim F64(stripe.pixels) * pixel_tone - 0.02 <= stripe.filled,
    -0.03 <= stripe.filled <= thickest + 0.02

  unfold stripe.is_of(exact, thickest, pixel_tone, dither)
  (whole, part) = (F64(stripe.pixels) * pixel_tone, F64(dither) / 65_536.0)
  part_keeps_order(part, 0.0, min(pixel_tone, thickest - whole), 0.003)
  part_keeps_order(part, min(pixel_tone, thickest - whole), 0.0, thickest - whole + 0.003)
}

// Away from the seam, a rough distance tells a line from a gap as the exact one does.
proof fn stripe_is_bracketed(
  thickness: Thickness,
  pixel_tone: F64,
  line_tone: F64,
  line_pixels: Int,
  stripe: Stripe,
  reach: u16,
  exact: F64,
  dither: u16,
  threshold: Int,
  level: F64,
) {
  require thickness.is_scaled(pixel_tone, line_tone)
  require 0 <= line_pixels <= 8200, (line_tone - F64(line_pixels) * pixel_tone).abs() <= 0.001
  require stripe.is_of(
    turned(exact, stripe.is_gap),
    turned(line_tone, stripe.is_gap),
    pixel_tone,
    dither,
  )
  require reach <= half, (F64(reach) - exact).abs() <= 2.001, not thickness.is_at_seam(reach)
  require screen.is_threshold_of(threshold, level),
    (level - turned(stripe.filled, stripe.is_gap)).abs() <= 0.01

  spec bounds =
    thickness.bounds(if stripe.is_gap { half -% reach } else { reach }, stripe.is_gap, dither)
  claim stripe.is_gap == (reach >= thickness.thickest_line_tone), stripe.is_gap or reach < 20_000
  claim thickness.brackets(threshold, bounds.0, bounds.1)

  prove 3.999 <= pixel_tone <= 4300.001
      and 13_000.0 <= line_tone <= 19_100.0
      and 0.33 <= thickness.unit.scale <= 1.0
      and is_rounding_of(thickness.thickest_line_tone, line_tone) by {
    unfold thickness.is_scaled(pixel_tone, line_tone)
  }

  prove 12_999 <= thickness.thickest_line_tone <= 19_101
  prove reach >= thickness.thickest_line_tone + 4 or reach <= thickness.thickest_line_tone - 4
  if stripe.is_gap {
    stripe_is_in_cell(stripe, 32_768.0 - exact, 32_768.0 - line_tone, pixel_tone, dither)
    prove reach >= thickness.thickest_line_tone
    gap_is_between(
      thickness,
      pixel_tone,
      line_tone,
      stripe,
      half -% reach,
      32_768.0 - exact,
      dither,
    )
    level_is_bracketed(thickness, threshold, level, 32_768.0 - stripe.filled, bounds.0, bounds.1)
  } else {
    stripe_is_in_cell(stripe, exact, line_tone, pixel_tone, dither)
    prove reach <= thickness.thickest_line_tone - 4
    line_is_between(thickness, pixel_tone, line_tone, line_pixels, stripe, reach, exact, dither)
    level_is_bracketed(thickness, threshold, level, stripe.filled, bounds.0, bounds.1)
  }
}

spec fn RoughScreen.is_bracketed(
  self,
  site: Site,
  row: Lane,
  k: Lane,
  low: u16,
  high: u16,
  reach: u16,
) -> Bool {
  opaque

  threshold = @grid.screen.threshold_at(site.siting.x + k, site.siting.y + row)
  @grid.is_at_edge(site, row, k)
    or @thickness.is_at_seam(reach)
    or @thickness.brackets(threshold, low, high)
}

proof fn line_is_bracketed(rough: RoughScreen, site: Site, row: Lane, k: Lane, dither: u16) {
  spec (place, gap) = (rough.grid.from_line(site, row, k), rough.grid.lane(site, row, k))
  spec (reach, is_in_gap) = (place.abs(), place.abs() >= rough.thickness.thickest_line_tone)

  require rough.dot is :line, rough.can_judge(site)
  require dither
    == look_up(site.line_dithers(), if place < 0 and not is_in_gap { gap +% 1 } else { gap })

  spec bounds =
    rough.thickness.bounds(if is_in_gap { half -% reach } else { reach }, is_in_gap, dither)
  claim rough.is_bracketed(site, row, k, bounds.0, bounds.1, reach)

  if not rough.grid.is_at_edge(site, row, k) and not rough.thickness.is_at_seam(reach) {
    (exact, x, y) = (rough.grid.screen, site.siting.x + k, site.siting.y + row)
    stripe = exact.stripe_at(x, y)
    from_line_is_near(rough.grid, site, row, k)
    distance_is_near(reach, exact.from_line(x, y), false, 2)
    line_steps_are_near(exact)
    screen.line_threshold_is_its_stripe(exact, x, y)
    exact_dither = u16(exact.dither_for(x, y, stripe.is_gap) >> 16)
    stripe_is_bracketed(
      rough.thickness,
      exact.pixel_tone(),
      exact.line_tone(),
      exact.line_pixels(),
      stripe,
      reach,
      distance_of(exact.from_line(x, y)),
      exact_dither,
      exact.threshold_at(x, y),
      exact.line_level(x, y),
    )
  }
}

// Comparing the bounds with a scaled ceiling leaves enough room for the errors of both.
proof fn bounds_decide(
  thickness: Thickness,
  threshold: Int,
  low: u16,
  high: u16,
  ceiling: u16,
  slack: u16,
) {
  require 0.33 <= thickness.unit.scale <= 1.0, thickness.brackets(threshold, low, high)
  require is_rounding_of(thickness.per_tone, 65_536.0 * thickness.unit.scale)

  claim thickness.scaled(ceiling) <= ceiling
  claim if high + line_error + slack < thickness.scaled(ceiling) { threshold < ceiling - slack }
  claim if low >= thickness.scaled(ceiling) + line_error { threshold >= ceiling }

  if threshold >= ceiling - slack {
    scaling_keeps_order(thickness.unit.scale, F64(ceiling), F64(threshold), F64(slack) + 0.01)
  }

  if threshold < ceiling {
    scaling_keeps_order(thickness.unit.scale, F64(threshold) + 1.0, F64(ceiling), 0.01)
  }
}

proof fn line_verdict_is_right(
  rough: RoughScreen,
  site: Site,
  row: Lane,
  k: Lane,
  low: u16,
  high: u16,
  reach: u16,
  ceiling: u16,
  slack: u16,
  verdict: Verdict,
) {
  spec tone = rough.thickness.scaled(ceiling)

  require rough.is_bracketed(site, row, k, low, high, reach), not site.siting.is_turned
  require has_bit(verdict.surely, k) == (high + line_error + slack < tone)
  require has_bit(verdict.maybe, k) == (low < tone +% line_error)
  require has_bit(verdict.in_doubt, k) == rough.thickness.is_at_seam(reach)

  claim rough.is_right_at(site, row, k, ceiling, slack, verdict)

  if not rough.grid.is_at_edge(site, row, k) and not rough.thickness.is_at_seam(reach) {
    threshold = rough.grid.screen.threshold_at(site.siting.x + k, site.siting.y + row)
    has_a_unit(rough)
    bounds_decide(rough.thickness, threshold, low, high, ceiling, slack)
  }
}

proof fn has_a_unit(rough: RoughScreen) {
  claim 0.33 <= rough.thickness.unit.scale <= 1.0, is_power(rough.thickness.pixel)
  claim is_rounding_of(rough.thickness.per_tone, 65_536.0 * rough.thickness.unit.scale)
}
