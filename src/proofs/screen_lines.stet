// What a line's exact threshold comes to. Thicknesses here are tones, so a whole cell is `solid`.
part of screen

// A pixel's thickness, and that of the thickest line.
pub spec fn Screen.pixel_tone(self) -> F64 { @line_steps().0 / 131_072.0 }
pub spec fn Screen.line_tone(self) -> F64 { @line_steps().1 / 131_072.0 }

// True if a pixel is from 4 to 4,300 tones thick, as it is on any screen that has a rough version.
pub spec fn Screen.is_moderate(self) -> Bool {
  4 * 131_072 <= max(@step.u.abs(), @step.v.abs()) <= 4300 * 131_072
}

spec fn reach_of(place: i32) -> F64 { (2.0 * F64(place) + 0.5).abs() }

// Where a pixel is in the line or the gap that it belongs to.
pub spec data Stripe {
  is_gap: Bool,
  pixels: Int,  // the whole pixels that are filled before it
  filled: F64,  // the thickness at which it's filled itself
}

pub spec fn Screen.stripe_at(self, x: Int, y: Int) -> Stripe {
  opaque

  (pixel, thickest_line) = @line_steps()
  reach = reach_of(@from_line(x, y))
  is_gap = not (reach < thickest_line)
  (thickness, thickest) = if is_gap {
    (F64(cell) - reach, F64(cell) - thickest_line)
  } else {
    (reach, thickest_line)
  }

  Stripe {
    is_gap,
    pixels: pixels_in(thickness, pixel),
    filled: F64(part_filled(thickness, thickest, pixel, @dither_for(x, y, is_gap))) * 32_768.0,
  }
}

spec fn pixels_in(thickness: F64, pixel: F64) -> Int {
  (thickness * (1.0 / pixel)).floor().to_int_clamped(0, 65_535)
}

spec fn part_filled(thickness: F64, thickest: F64, pixel: F64, bits: u32) -> F32 {
  opaque

  rounded_down = (thickness * (1.0 / pixel)).floor() * pixel
  F32(rounded_down + F64(i32(bits >> 16)) / 65_536.0 * min(pixel, thickest - rounded_down))
    / F32(cell)
}

// True if a stripe has the whole pixels of a thickness, and then the part of a step that a dither
// picks. Its last step is cut short at `thickest`.
pub spec fn Stripe.is_of(self, thickness: F64, thickest: F64, pixel: F64, dither: Int) -> Bool {
  opaque

  whole = F64(@pixels) * pixel
  0 <= @pixels <= 8200
    and 0 <= dither < 65_536
    and 0.0 <= thickness <= thickest + 0.001
    and whole <= thickness + 0.001
    and thickness <= whole + pixel + 0.001
    and (@filled - (whole + F64(dither) / 65_536.0 * min(pixel, thickest - whole))).abs() <= 0.01
}

// A distance from the middle of a gap or a hole, given that from a line or a dot.
pub spec fn turned(distance: F64, is_turned: Bool) -> F64 {
  if is_turned { 32_768.0 - distance } else { distance }
}

proof fn floor_is_whole(number: F64) {
  require 0.0 <= number <= 60_000.0

  claim (F64(number.floor().to_int_clamped(0, 65_535)) - number.floor()).abs() <= 1e-9
}

proof fn part_filled_is_near(
  thickness: F64,
  thickest: F64,
  pixel: F64,
  bits: u32,
  is_gap: Bool,
  near_thickness: F64,
  near_thickest: F64,
) {
  require 524_287.0 <= pixel <= 6e8, 0.0 <= thickness <= thickest + 1.0, thickest <= 2.6e9
  require 0.0 <= near_thickness, (thickness / 131_072.0 - near_thickness).abs() <= 1e-4
  require (thickest / 131_072.0 - near_thickest).abs() <= 1e-4

  spec part = part_filled(thickness, thickest, pixel, bits)
  spec stripe = Stripe { is_gap, pixels: pixels_in(thickness, pixel), filled: F64(part) * 32_768.0 }
  claim stripe.is_of(near_thickness, near_thickest, pixel / 131_072.0, bits >> 16)
  claim -0.001 <= part <= 0.7

  count = (thickness * (1.0 / pixel)).floor()
  floor_is_whole(thickness * (1.0 / pixel))
  prove 0 <= stripe.pixels <= 8200
  whole = F64(stripe.pixels) * (pixel / 131_072.0)
  prove count * pixel <= thickness + 1.0 and thickness <= count * pixel + pixel + 1.0
  whole_pixels_are_near(count, F64(stripe.pixels), pixel, thickness, near_thickness)
  step_is_near(count * pixel, thickest, pixel, F64(i32(bits >> 16)), whole, near_thickest)
  prove identical(F64(i32(bits >> 16)), F64(Int(bits >> 16)))
  unfold part_filled(thickness, thickest, pixel, bits)
  unfold stripe.is_of(near_thickness, near_thickest, pixel / 131_072.0, bits >> 16)
}

proof fn whole_pixels_are_near(
  count: F64,
  pixels: F64,
  pixel: F64,
  thickness: F64,
  near_thickness: F64,
) {
  require 524_287.0 <= pixel <= 6e8, 0.0 <= pixels <= 8201.0, (pixels - count).abs() <= 1e-9
  require 0.0 <= thickness <= 2.7e9, (thickness / 131_072.0 - near_thickness).abs() <= 1e-4
  require count * pixel <= thickness + 1.0, thickness <= count * pixel + pixel + 1.0

  spec whole = pixels * (pixel / 131_072.0)
  claim (count * pixel / 131_072.0 - whole).abs() <= 1e-5
  claim whole <= near_thickness + 0.001, near_thickness <= whole + pixel / 131_072.0 + 0.001

  prove ((pixels - count) * pixel).abs() <= 0.7
  prove (count * pixel - pixels * pixel).abs() <= 0.8
}

proof fn gap_is_near(reach: F64, thickest_line: F64, distance: F64) {
  require 1.8e9 <= thickest_line <= 2.5e9, thickest_line <= reach <= 4_294_967_296.0
  require distance <= 32_768.0, (reach / 131_072.0 - distance).abs() <= 1e-5

  spec (thickness, thickest) = (F64(cell) - reach, F64(cell) - thickest_line)
  claim 0.0 <= thickness <= thickest + 1.0, thickest <= 2.6e9
  claim 0.0 <= 32_768.0 - distance, (thickness / 131_072.0 - (32_768.0 - distance)).abs() <= 1e-4
  claim (thickest / 131_072.0 - (32_768.0 - thickest_line / 131_072.0)).abs() <= 1e-4
}

proof fn step_is_near(
  rounded_down: F64,
  thickest: F64,
  pixel: F64,
  dither: F64,
  whole: F64,
  near_thickest: F64,
) {
  require 524_287.0 <= pixel <= 6e8, -1.0 <= rounded_down <= thickest + 3.0, thickest <= 2.6e9
  require 0.0 <= dither <= 65_535.5
  require (rounded_down / 131_072.0 - whole).abs() <= 1e-5,
    (thickest / 131_072.0 - near_thickest).abs() <= 1e-4

  spec part =
    F32(rounded_down + dither / 65_536.0 * min(pixel, thickest - rounded_down)) / F32(cell)
  claim (
    F64(part) * 32_768.0
      - (whole + dither / 65_536.0 * min(pixel / 131_072.0, near_thickest - whole))
  ).abs() <= 0.01
  claim -0.001 <= part <= 0.7

  (step, near_step) =
    (min(pixel, thickest - rounded_down), min(pixel / 131_072.0, near_thickest - whole))
  prove (step / 131_072.0 - near_step).abs() <= 2e-4
  prove -4.0 <= step <= 6e8
  prove -10.0 <= rounded_down + dither / 65_536.0 * step <= 2.7e9
}

pub spec fn Screen.line_pixels(self) -> Int {
  opaque

  (F64(cell / 2) / @line_steps().0).round().to_int_clamped(0, 65_535)
}

// The thickest line is a whole number of pixels, and is about half of a cell.
pub proof fn line_steps_are_near(screen: Screen) {
  require screen.is_moderate()

  claim 3.999 <= screen.pixel_tone() <= 4300.001
  claim 524_287.0 <= screen.line_steps().0 <= 6e8, 1.8e9 <= screen.line_steps().1 <= 2.5e9
  claim 0 <= screen.line_pixels() <= 8200
  claim (screen.line_tone() - F64(screen.line_pixels()) * screen.pixel_tone()).abs() <= 0.001

  pixel = screen.line_steps().0
  prove 524_287.0 <= pixel <= 563_609_601.0
  rounded_line_is_near(pixel)
  unfold screen.line_pixels()
}

proof fn rounded_line_is_near(pixel: F64) {
  require 524_287.0 <= pixel <= 563_609_601.0

  spec count = (F64(cell / 2) / pixel).round()
  spec pixels = count.to_int_clamped(0, 65_535)
  claim 1.8e9 <= count * pixel <= 2.5e9, pixels <= 8200
  claim (count * pixel / 131_072.0 - F64(pixels) * (pixel / 131_072.0)).abs() <= 0.001

  prove (F64(pixels) - count).abs() <= 1e-9
}

proof fn reach_is_near(place: i32) {
  claim 0.0 <= reach_of(place) <= 4_294_967_296.0
  claim (reach_of(place) / 131_072.0 - distance_of(place)).abs() <= 1e-5
}

proof fn part_is_a_level(part: F32) {
  require -0.001 <= part <= 0.7

  claim is_threshold_of((part * F32(solid)).to_int_clamped(0, solid - 1), F64(part * F32(solid)))
  claim is_threshold_of(
    ((1.0 - part) * F32(solid)).to_int_clamped(0, solid - 1),
    F64((1.0 - part) * F32(solid)),
  )
  claim (F64(part * F32(solid)) - F64(part) * 32_768.0).abs() <= 0.01
  claim (F64((1.0 - part) * F32(solid)) - (32_768.0 - F64(part) * 32_768.0)).abs() <= 0.01

  is_rounded_down(part * F32(solid))
  is_rounded_down((1.0 - part) * F32(solid))
}

// A line's threshold, before it's rounded down.
pub spec fn Screen.line_level(self, x: Int, y: Int) -> F64 {
  opaque

  F64(@line_coverage(@phase_of(x, y)) * F32(solid))
}

pub proof fn line_threshold_is_its_stripe(screen: Screen, x: Int, y: Int) {
  require screen.dot is :line, screen.is_moderate()

  spec (stripe, level) = (screen.stripe_at(x, y), screen.line_level(x, y))
  claim is_threshold_of(screen.threshold_at(x, y), level)
  claim (level - turned(stripe.filled, stripe.is_gap)).abs() <= 0.01
  claim stripe.is_of(
    turned(distance_of(screen.from_line(x, y)), stripe.is_gap),
    turned(screen.line_tone(), stripe.is_gap),
    screen.pixel_tone(),
    screen.dither_for(x, y, stripe.is_gap) >> 16,
  )

  (pixel, thickest_line) = screen.line_steps()
  (phase, place) = (screen.phase_of(x, y), screen.from_line(x, y))
  (reach, distance) = (reach_of(place), distance_of(place))
  line_steps_are_near(screen)
  reach_is_near(place)
  prove screen.threshold_at(x, y)
      == (screen.line_coverage(phase) * F32(solid)).to_int_clamped(0, solid - 1) by {
    unfold screen.threshold_at(x, y)
    unfold screen.phase_of(x, y)
  }

  unfold screen.stripe_at(x, y)
  unfold screen.line_level(x, y)
  if reach < thickest_line {
    bits = screen.dither_for(x, y, false)
    part = part_filled(reach, thickest_line, pixel, bits)
    prove bits == dither_at(:line, phase.u +% cell / 2, phase.v +% cell / 2)
    prove identical(screen.line_coverage(phase), part) by {
      unfold part_filled(reach, thickest_line, pixel, bits)
    }

    part_filled_is_near(reach, thickest_line, pixel, bits, false, distance, screen.line_tone())
    part_is_a_level(part)
  } else {
    gap_is_near(reach, thickest_line, distance)
    bits = screen.dither_for(x, y, true)
    (thickness, thickest) = (F64(cell) - reach, F64(cell) - thickest_line)
    part = part_filled(thickness, thickest, pixel, bits)
    prove bits == dither_at(:line, phase.u +% cell / 2, phase.v)
    prove identical(screen.line_coverage(phase), 1.0 - part) by {
      unfold part_filled(thickness, thickest, pixel, bits)
    }

    part_filled_is_near(
      thickness,
      thickest,
      pixel,
      bits,
      true,
      32_768.0 - distance,
      32_768.0 - screen.line_tone(),
    )
    part_is_a_level(part)
  }
}
