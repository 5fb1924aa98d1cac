// The plain version: it works out one pixel at a time, with the same arithmetic as the real one.
// It takes the program's types, but calls none of its drawing code, so that a slip there shows.
import math { pi }
import /src/cover { Layer }
import /src/gain { Gain }
import /src/gradient { Gradient }
import /src/mesh { Mesh }
import /src/nudge { Nudge }
import /src/plate { Plate }
import /src/ramp { Ramp }
import /src/screen { Dot, Phase, Screen }
import /src/shape { Shape }

const cell = 1 << 32

fn fixed_point(cells: F64) -> Int {
  (cells * 4294967296.0).round().to_int() else panic("a cell is at least a pixel wide")
}

// Returns the screen that the program's line for a sheet describes.
pub fn printed_screen(line: Str, dpi: Int) -> Screen {
  [_, _, "x", _, "pixels,", lpi, "lpi", "at", degrees, "degrees,", dot, "dots" | "dots,", ..] =
    line.words().list() else panic("that isn't a sheet's line")
  pixel = (lpi.to_float() else panic("the lpi isn't a number")) / F64(dpi)
  radians = (degrees.to_float() else panic("the angle isn't a number")).to_radians()
  Screen {
    dot: Dot.from_name(dot) else panic("there's no such dot"),
    origin: Phase { u: fixed_point(0.13 * pixel), v: fixed_point(0.31 * pixel) },
    step: Phase { u: fixed_point(radians.cos() * pixel), v: fixed_point(radians.sin() * pixel) },
  }
}

fn from_center(phase: Int) -> F32 { F32(i32.wrap(phase)).abs() / 2147483648.0 }

fn circle_in_square(radius_squared: F32) -> F32 {
  circle = F32(pi / 4.0) * radius_squared
  if radius_squared <= 1.0 { return circle }
  excess = radius_squared - 1.0
  circle - excess * excess.sqrt() * (0.65 - 0.0792 * excess)
}

fn dither(column: Int, row: Int) -> u32 {
  var bits = u32.wrap(column * 0x9e37_79b1 + row)
  bits ^= bits >> 16
  bits = bits *% 0x21f0_aaad
  bits ^= bits >> 15
  bits = bits *% 0x735a_2d97
  bits ^ (bits >> 15)
}

fn line_dither(column: Int, row: Int) -> u32 {
  eighths = 3 * column.floor_mod(8)
  u32.wrap(Int(dither(Int(u32.wrap(column)) / 8, row)) + eighths * (cell / 8))
}

fn nearest_cell(phase: Int) -> Int { (phase + cell / 2).floor_div(cell) }

// A pixel's phase once its cell's dot has been moved.
fn moved(screen: Screen, exact_u: Int, exact_v: Int) -> (Int, Int) {
  bits = dither(nearest_cell(exact_u), nearest_cell(exact_v))
  (right, down) = (Int(i16.wrap(bits)), Int(i16.wrap(bits >> 16)))
  (
    exact_u + right * (screen.step.u / 65_536) - down * (screen.step.v / 65_536),
    exact_v + right * (screen.step.v / 65_536) + down * (screen.step.u / 65_536),
  )
}

fn dot_coverage(screen: Screen, exact_u: Int, exact_v: Int) -> F32 {
  (moved_u, moved_v) = moved(screen, exact_u, exact_v)
  (u, v) = (from_center(moved_u), from_center(moved_v))
  along = if u + v <= 1.0 { u + v } else { 2.0 - (u + v) }
  filled = if screen.dot is :diamond {
    along * along
  } else {
    circle_in_square(along * along + (u - v) * (u - v))
  }

  if u + v <= 1.0 { filled / 2.0 } else { 1.0 - filled / 2.0 }
}

// Returns the part of a cell at some place from `low` to `high`, which the bits choose.
fn between(low: Int, high: Int, bits: u32) -> F32 {
  F32(F64(low) + F64(bits >> 16) / 65_536.0 * F64(high - low)) / 4294967296.0
}

fn line_coverage(screen: Screen, u: Int, v: Int) -> F32 {
  pixel = max(screen.step.u.abs(), screen.step.v.abs())
  line_pixels = (cell / pixel + 1) / 2
  offset = v - nearest_cell(v) * cell
  thickness = if offset >= 0 { 2 * offset } else { -2 * offset - 1 }
  from_line = thickness / pixel
  if from_line < line_pixels {
    bits = line_dither(nearest_cell(u), nearest_cell(v))
    return between(from_line * pixel, (from_line + 1) * pixel, bits)
  }

  from_gap = (cell - 1 - thickness) / pixel
  bits = line_dither(nearest_cell(u), v.floor_div(cell))
  1.0 - between(from_gap * pixel, min((from_gap + 1) * pixel, cell - line_pixels * pixel), bits)
}

fn phase_at(screen: Screen, x: Int, y: Int) -> (Int, Int) {
  u = screen.origin.u + x * screen.step.u - y * screen.step.v
  v = screen.origin.v + x * screen.step.v + y * screen.step.u
  (u, v)
}

fn coverage_at(screen: Screen, x: Int, y: Int) -> F32 {
  (u, v) = phase_at(screen, x, y)
  if screen.dot is :line { line_coverage(screen, u, v) } else { dot_coverage(screen, u, v) }
}

pub fn threshold_at(screen: Screen, x: Int, y: Int) -> Int {
  (coverage_at(screen, x, y) * 32768.0).to_int_clamped(0, 32767)
}

pub fn is_inked_at_tone(screen: Screen, x: Int, y: Int, tone: Int) -> Bool {
  tone > threshold_at(screen, x, y)
}

pub fn position_at(gradient: Gradient, x: Int, y: Int) -> Int {
  exact = match gradient {
    :linear(axis) => {
      (run, rise) = (axis.to.x - axis.from.x, axis.to.y - axis.from.y)
      scale = 16777216.0 / F64(run * run + rise * rise)
      (across, down) = (F32(x - axis.from.x) + 0.5, F32(y - axis.from.y) + 0.5)
      across * F32(F64(run) * scale) + down * F32(F64(rise) * scale)
    }
    :radial(center, radius) => {
      (across, down) = (F32(x - center.x) + 0.5, F32(y - center.y) + 0.5)
      (across * across + down * down).sqrt() * (16777216.0 / F32(radius))
    }
  }

  exact.to_int_clamped(-1, 16777216)
}

pub fn tone_at_position(ramp: Ramp, position: Int) -> Int {
  passed = ramp.stops.count(stop => stop.position <= position)
  if passed == 0 { return ramp.stops[0].tone }
  from = ramp.stops[passed - 1]
  to = ramp.stops.get(passed) else return from.tone
  exact = F32(position - from.position) * (32768.0 / F32(to.position - from.position))
  weight = exact.to_int_clamped(0, 32768)
  (Int(from.tone) * (32768 - weight) + Int(to.tone) * weight + 16384) / 32768
}

// Lengths here are in half pixels, so that a pixel's center is at a whole number.
pub fn covers(shape: Shape, x: Int, y: Int) -> Bool {
  match shape {
    :circle(center, radius) => {
      (across, down) = (2 * (x - center.x) + 1, 2 * (y - center.y) + 1)
      across * across + down * down <= 4 * radius * radius
    }
    :polygon(corners) => {
      // A point is inside if an odd number of edges pass on its left.
      var is_inside = false
      for i in 0..corners.size {
        (a, b) =
          (corners[i].point(), corners[if i == 0 { corners.size - 1 } else { i - 1 }].point())
        if (a.y <= y) == (b.y <= y) { continue }
        (top, bottom) = if a.y < b.y { (a, b) } else { (b, a) }
        (across, down) = (2 * (x - top.x) + 1, 2 * (y - top.y) + 1)
        if down * (bottom.x - top.x) <= across * (bottom.y - top.y) { is_inside = not is_inside }
      }

      is_inside
    }
  }
}

fn tone_at(layers: [Layer], plate: Plate, x: Int, y: Int) -> Int {
  var tone = 0
  for at, layer in layers {
    if not covers(layer.shape, x, y) { continue }
    wanted = match plate.fills[at] {
      :flat(level) => Int(level)
      :graded(gradient, ramp) => tone_at_position(ramp, position_at(gradient, x, y))
    }

    if wanted > tone or not layer.overprints { tone = wanted }
  }

  tone
}

fn step_of(tenths: Int) -> Int { nearest(F64(tenths) * 32768.0 / 1000.0) }

fn nearest(number: F64) -> Int { number.round().to_int() else panic("it's a number of steps") }

// Adds a nudge's points or takes them off, within 0% to 100%, but leaves those two as they are.
// A tone stays as many steps from its nearest tenth as it was.
pub fn nudged(nudge: Nudge, tone: Int) -> Int {
  if tone is 0 | 32768 { return tone }
  tenths = nearest(F64(tone) * 1000.0 / 32768.0)
  wanted = match nudge.direction {
    :darker => tenths + nudge.amount
    :lighter => tenths - nudge.amount
  }

  (step_of(wanted) + tone - step_of(tenths)).clamp(0, 32768)
}

// The lowest coverage that prints as a tone, except that 100% stays solid.
pub fn coverage_for(gain: Gain, tone: Int) -> Int {
  if tone == 32768 { return tone }
  for at, to in gain.pairs {
    if step_of(to.tone) == tone { return step_of(to.coverage) }
    if step_of(to.tone) < tone { continue }
    from = gain.pairs[at - 1]
    (past, left) = (1000 * tone - 32768 * from.tone, 32768 * to.tone - 1000 * tone)
    return nearest(
      F64(from.coverage * left + to.coverage * past) / F64(1000 * (to.tone - from.tone))
    )
  }

  panic("the last pair is 100% as 100%")
}

// The column and row of the dot or the hole that a pixel is part of, if it's part of one.
fn spot_at(screen: Screen, x: Int, y: Int, is_hole: Bool) -> (Int, Int) {
  (exact_u, exact_v) = phase_at(screen, x, y)
  (u, v) = if screen.dot is :line { (exact_u, exact_v) } else { moved(screen, exact_u, exact_v) }
  if not is_hole { return (nearest_cell(u), nearest_cell(v)) }
  (if screen.dot is :line { nearest_cell(u) } else { u.floor_div(cell) }, v.floor_div(cell))
}

// True if a spot is among those that are inked, when `part` of each `whole` of them are. They take
// their turns in the order of a Bayer matrix of 32 by 32.
// Some rows of a line screen are a cell further along it.
fn has_its_turn(dot: Dot, spot: (Int, Int), part: Int, whole: Int) -> Bool {
  var turn = 0, column = spot.0
  if dot is :line and spot.1.floor_mod(32) / 2 is 3 | 6 | 11 | 12 | 13 | 15 { column += 1 }
  for bit in 0..5 {
    turn = 4 * turn + [[0, 2], [3, 1]][(spot.1 >> bit) & 1][(column >> bit) & 1]
  }

  (2 * turn + 1) * whole < 2048 * part
}

pub fn is_inked_on_mesh(screen: Screen, mesh: Mesh, x: Int, y: Int, coverage: Int) -> Bool {
  (lightest, darkest) = (step_of(mesh.lightest), step_of(mesh.darkest))
  if coverage < lightest {
    return is_inked_at_tone(screen, x, y, lightest)
      and has_its_turn(screen.dot, spot_at(screen, x, y, false), coverage, lightest)
  }

  if coverage > darkest {
    return is_inked_at_tone(screen, x, y, darkest)
      or has_its_turn(screen.dot, spot_at(screen, x, y, true), coverage - darkest, 32768 - darkest)
  }

  is_inked_at_tone(screen, x, y, coverage)
}

pub fn is_inked(layers: [Layer], plate: Plate, x: Int, y: Int) -> Bool {
  painted = tone_at(layers, plate, x, y)
  tone = if plate.curve.nudge is some(nudge) { nudged(nudge, painted) } else { painted }
  coverage = if plate.curve.gain is some(gain) { coverage_for(gain, tone) } else { tone }
  if plate.mesh is some(mesh) { return is_inked_on_mesh(plate.screen, mesh, x, y, coverage) }
  is_inked_at_tone(plate.screen, x, y, coverage)
}
