import random { Rng }
import ./geometry { max_pixels }
import ./png { max_dpi }
import ./rulings { Ruling, any_ruling }
import ./tile { per_lane }
import /test/plain

type Height = u32 where it < 1 << 20

fn screened(screen: Screen, y: u32, tones: [Tone]) -> List<u32> {
  List.filled_by(tones.size / side, at => {
    screen.ink_run(u32(at * side), y, per_lane(u16(0), k => u16(tones[at * side + k])))
  })
}

fn flat(tone: Int, size: Int) -> List<Tone> { List.filled(size, Tone(tone)) }

fn random_tones(seed: u64) -> List<Tone> {
  var rng = random.new(seed), tones = List<Tone>()
  for _ in 0..3 * side { tones.push(Tone(rng.below(solid + 1))) }
  tones
}

// The part of a square of 256 by 256 pixels that a flat tone inks.
fn coverage(screen: Screen, tone: Int) -> F64 {
  var inked = 0
  for y in 0..256 {
    inked += screened(screen, u32(y), flat(tone, 256)).sum(w => w.count_ones())
  }

  F64(inked) / 65536.0
}

fn picture(screen: Screen, tone: Int, height: Int) -> List<Text> {
  List.filled_by(height, y => {
    word = screened(screen, u32(y), flat(tone, side))[0]
    var row = ""
    for k in 0..16 {
      row.add(if ((word >> k) & 1) == 1 { "#" } else { "." })
    }

    row
  })
}

// A pixel is inked at every tone above this, as `ink_run` claims.
fn threshold_at(screen: Screen, x: Int, y: Int) -> Int {
  screen.threshold(screen.dot, screen.phase_at(u32(x), u32(y)))
}

// The thresholds of a square that's 50 cells wide, row by row.
fn Ruling.square(self, left: Int, top: Int) -> List<List<Int>> {
  (screen, size) = (@screen(), @square_size())
  List.filled_by(size, y => List.filled_by(size, x => threshold_at(screen, left + x, top + y)))
}

// It may be anywhere on the largest sheet.
fn any_square(ruling: Ruling, edit rng: Rng) -> List<List<Int>> {
  reach = if rng.chance(0.5) { 100 } else { max_pixels - ruling.square_size() }
  ruling.square(rng.below(reach), rng.below(reach))
}

// The most that the inked part of a square differs from the tone, at any tone.
fn worst_tone_error(square: [List<Int>]) -> F64 {
  var counts = List.filled(solid, 0), inked = 0, worst = 0.0
  for row in square {
    for level in row { counts[level] += 1 }
  }

  for level, count in counts {
    inked += count
    part = F64(inked) / F64(square.size * square.size)
    worst = max(worst, (part - F64(level + 1) / F64(solid)).abs())
  }

  worst
}

// The most pixels of a square that are inked and touch no other ink, at any tone from `lightest`.
fn most_loose_pixels(square: [List<Int>], lightest: Int) -> Int {
  var changes = List.filled(solid, 0)
  for y in 1..square.size - 1 {
    for x in 1..square.size - 1 {
      var joined = min(square[y][x - 1], square[y][x + 1])
      for k in x - 1..=x + 1 {
        joined = min(joined, min(square[y - 1][k], square[y + 1][k]))
      }

      if square[y][x] < joined {
        changes[square[y][x]] += 1
        changes[joined] -= 1
      }
    }
  }

  var loose = 0, most = 0
  for level, change in changes {
    loose += change
    if level + 1 >= lightest { most = max(most, loose) }
  }

  most
}

// How far a pixel is from the nearest center of a dot, in pixels along the grid's two axes.
fn Ruling.offset(self, x: Int, y: Int) -> (F64, F64) {
  (cos, sin) = (@degrees.to_radians().cos(), @degrees.to_radians().sin())
  u = (0.13 + F64(x) * cos - F64(y) * sin) / @cell
  v = (0.31 + F64(x) * sin + F64(y) * cos) / @cell
  ((u - u.round()).abs() * @cell, (v - v.round()).abs() * @cell)
}

// How far a place is outside an exact dot or line that covers `part` of a cell. It's negative
// inside. A round dot is a whole circle only up to 39%.
fn Ruling.outside(self, u: F64, v: F64, part: F64) -> F64 {
  match @dot {
    :round => u.hypot(v) - @cell * (part / pi).sqrt()
    :diamond => (u + v) / F64(2.0).sqrt() - @cell * part.sqrt() / 2.0
    :line => v - @cell * part / 2.0
  }
}

test "a flat square 50 cells wide gets every tone, to 1.5 points" (dot: Dot, seed: u64) {
  var rng = random.new(seed)
  ruling = any_ruling(dot, edit rng)
  expect worst_tone_error(any_square(ruling, edit rng)) <= 0.015
}

// A search of billions of squares found these, where cells that are each rounded by their own
// chance mostly go the same way.
test "so do the unluckiest squares of fine lines" {
  (width, left, top) = each((5.0297, 71_440, 140_631), (5.02475, 325_366, 198_508))
  ruling = Ruling { dot: :line, cell: width, degrees: 0.0 }
  expect worst_tone_error(ruling.square(left, top)) <= 0.015
}

test "dots and lines have their shape, spacing and angle, to within a pixel" (dot: Dot, seed: u64) {
  var rng = random.new(seed)
  ruling = any_ruling(dot, edit rng)
  screen = ruling.screen()
  tone = rng.below(solid * (if dot is :round { 39 } else { 50 }) / 100)
  (part, half) = (F64(tone) / F64(solid), ruling.cell / 2.0)
  for _ in 0..2000 {
    (x, y) = (rng.below(10_000), rng.below(10_000))
    (u, v) = ruling.offset(x, y)
    from_dot = ruling.outside(u, v, part)
    if from_dot.abs() > 0.75 {
      expect (threshold_at(screen, x, y) < tone) == (from_dot < 0.0)
    }

    // At the opposite tone, the holes have that shape.
    from_hole = ruling.outside(half - u, half - v, part)
    if from_hole.abs() > 0.75 {
      expect (threshold_at(screen, x, y) < solid - tone) == (from_hole > 0.0)
    }
  }
}

// No sheet in a test can show several cells of the widest screens, so this measures their steps.
test "a screen of any size has its spacing, at every angle" (seed: u64) {
  var rng = random.new(seed)
  (narrowest, widest) = (2.0, F64(max_dpi))
  for width in [narrowest, narrowest * (widest / narrowest).pow(rng.float()), widest] {
    length = F64(cell) / width
    for tenths in 0..3600 {
      degrees = F64(tenths) / 10.0
      step = Screen(:round, 1.0 / width, degrees).step
      (u, v) = (F64(step.u), F64(step.v))

      // Rounding its two parts moves the end of a step by up to half of a square's diagonal.
      expect u.hypot(v).is_near(length, 0.71)
      turn = (v.atan2(u).to_degrees() - degrees) / 360.0
      expect (turn - turn.round()).abs() * 2.0 * pi * length <= 0.71
    }
  }
}

test "fewer than one cell in 100 has a loose pixel, once a dot is four pixels" (
  dot: Dot,
  seed: u64,
) {
  var rng = random.new(seed)
  ruling = any_ruling(dot, edit rng)
  lightest = (F64(4 * solid) / (ruling.cell * ruling.cell)).to_int_clamped(0, solid)
  expect most_loose_pixels(any_square(ruling, edit rng), lightest) < 25
}

test "a line or a gap that's a pixel wide is unbroken" (seed: u64) {
  var rng = random.new(seed)
  ruling = any_ruling(:line, edit rng)
  screen = ruling.screen()
  one_pixel = (F64(solid) / ruling.cell).to_int_clamped(0, solid) + 1

  // The pixels that are this near to a straight line make a chain along it.
  radians = ruling.degrees.to_radians()
  reach = max(radians.cos().abs(), radians.sin().abs()) / 2.0 - 0.0001
  for _ in 0..2000 {
    (x, y) = (rng.below(10_000), rng.below(10_000))
    (_, v) = ruling.offset(x, y)
    if v < reach { expect threshold_at(screen, x, y) < one_pixel }
    if v > ruling.cell / 2.0 - reach { expect threshold_at(screen, x, y) >= solid - one_pixel }
  }
}

test "a row is screened as the plain version does it" (
  dot: Dot,
  pitch: u8,
  degrees: u8,
  y: Height,
  seed: u64,
) {
  screen = Screen(dot, 1.0 / (2.0 + F64(pitch) / 7.0), F64(degrees))
  tones = random_tones(seed)
  words = screened(screen, y, tones)
  for x, tone in tones {
    is_inked = ((words[x / side] >> (x % side)) & 1) == 1
    expect is_inked == plain.is_inked_at_tone(screen, x, y, tone)
  }
}

test "no ink is clear, and full strength is solid" (screen: Screen, y: u32) {
  expect screened(screen, y, flat(0, 64)) == [0, 0]
  expect screened(screen, y, flat(solid, 64)) == [0xffff_ffff, 0xffff_ffff]
}

test "the very center of a dot can be clear, and the very corner of a cell can be inked" {
  still = Phase { u: 0, v: 0 }
  center = Screen { dot: each(Dot.all), origin: still, step: still }
  corner = Screen { ..center, origin: Phase { u: 1 << 31, v: 1 << 31 } }
  expect screened(center, 0, flat(0, side)) == [0]
  expect screened(corner, 0, flat(solid, side)) == [0xffff_ffff]
}

test "a darker tone keeps all of the ink" (screen: Screen, y: u32, seed: u64, extra: Tone) {
  light = random_tones(seed)
  dark = light.map(tone => Tone(min(Int(tone) + extra, solid)))
  dark_words = screened(screen, y, dark)
  for at, word in screened(screen, y, light) { expect (word & ~dark_words[at]) == 0 }
}

test "the dots cover what the tone asks for, to half a percent" {
  screen = Screen(each(Dot.all), 0.09, each(22.5, 52.5))
  percent = each(2, 10, 30, 45, 50, 55, 70, 90, 98)
  expect coverage(screen, solid * percent / 100).is_near(F64(percent) / 100.0, 0.005)
}

test "a screen that lines up with the pixels still has a step for nearly each pixel of a cell" {
  screen = Screen(:round, 1.0 / 12.0, 0.0)
  var thresholds = Set<Int>()
  for y in 0..12 {
    for x in 0..12 {
      thresholds.add(screen.threshold(:round, screen.phase_at(u32(x), u32(y))))
    }
  }

  expect thresholds.size >= 130
}

test "round dots are round, and a cell apart" {
  expect picture(Screen(:round, 1.0 / 8.0, 0.0), solid / 3, 11) == [
    "###...#####..###",
    "###...#####...##",
    "##......#.......",
    "................",
    "................",
    "...............#",
    "##.....###....##",
    "###...#####...##",
    "###...#####...##",
    "###...#####...##",
    "##.....###......",
  ]
}

test "the angle is counterclockwise" {
  expect picture(Screen(:line, 0.125 * F64(2.0).sqrt(), 45.0), solid / 4, 3) == [
    "#......##......#",
    "......##......##",
    ".....##......##.",
  ]
}
