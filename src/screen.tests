import random
import /test/plain

type Row = u32 where it < 1 << 20

fn screened(screen: Screen, y: u32, tones: [Tone]) -> List<u32> {
  var words = List.filled(tones.size / lanes, u32(0))
  screen.ink_row(y, tones, edit words)
  words
}

fn flat(tone: Int, size: Int) -> List<Tone> { List.filled(size, Tone(tone)) }

fn random_tones(seed: u64) -> List<Tone> {
  var rng = random.new(seed), tones = List<Tone>()
  for _ in 0..3 * lanes { tones.push(Tone(rng.below(solid + 1))) }
  tones
}

// The part of a square of 256 by 256 pixels that a flat tone inks.
fn coverage(screen: Screen, tone: Int) -> F64 {
  var inked = 0
  for y in 0..256 {
    inked += screened(screen, u32(y), flat(tone, 256)).sum(w => w.count_ones())
  }

  F64(inked) / 65536.0
}

fn picture(screen: Screen, tone: Int, height: Int) -> List<Text> {
  List.filled_by(height, y => {
    word = screened(screen, u32(y), flat(tone, lanes))[0]
    var row = ""
    for k in 0..16 {
      row.add(if ((word >> k) & 1) == 1 { "#" } else { "." })
    }

    row
  })
}

test "a row is screened as the plain version does it" (
  dot: Dot,
  pitch: u8,
  degrees: u8,
  y: Row,
  seed: u64,
) {
  screen = Screen(dot, 1.0 / (2.0 + F64(pitch) / 7.0), F64(degrees))
  tones = random_tones(seed)
  words = screened(screen, y, tones)
  for x, tone in tones {
    is_inked = ((words[x / lanes] >> (x % lanes)) & 1) == 1
    expect is_inked == plain.is_inked_at_tone(screen, x, y, tone)
  }
}

test "no ink is clear, and full strength is solid" (screen: Screen, y: u32) {
  expect screened(screen, y, flat(0, 64)) == [0, 0]
  expect screened(screen, y, flat(solid, 64)) == [0xffff_ffff, 0xffff_ffff]
}

test "the very center of a dot can be clear, and the very corner of a cell can be inked" {
  still = Phase { u: 0, v: 0 }
  center = Screen { dot: each(Dot.all), origin: still, step: still }
  corner = Screen { ..center, origin: Phase { u: 1 << 31, v: 1 << 31 } }
  expect screened(center, 0, flat(0, lanes)) == [0]
  expect screened(corner, 0, flat(solid, lanes)) == [0xffff_ffff]
}

test "a darker tone keeps all of the ink" (screen: Screen, y: u32, seed: u64, extra: Tone) {
  light = random_tones(seed)
  dark = light.map(tone => Tone(min(Int(tone) + extra, solid)))
  dark_words = screened(screen, y, dark)
  for at, word in screened(screen, y, light) { expect (word & ~dark_words[at]) == 0 }
}

test "the dots cover what the tone asks for, to half a percent" {
  screen = Screen(each(Dot.all), 0.09, each(22.5, 52.5))
  percent = each(2, 10, 30, 45, 50, 55, 70, 90, 98)
  expect coverage(screen, solid * percent / 100).is_near(F64(percent) / 100.0, 0.005)
}

test "a screen that lines up with the pixels still has a step for nearly each pixel of a cell" {
  screen = Screen(:round, 1.0 / 12.0, 0.0)
  var thresholds = Set<Int>()
  for y in 0..12 {
    for x in 0..12 {
      thresholds.add(threshold(:round, screen.phase_at(u32(x), u32(y))))
    }
  }

  expect thresholds.size >= 130
}

test "round dots are round, and a cell apart" {
  expect picture(Screen(:round, 1.0 / 8.0, 0.0), solid / 3, 11) == [
    "###...#####...##",
    "###...#####...##",
    "##.....###.....#",
    "................",
    "................",
    "................",
    "##....####....##",
    "###...#####...##",
    "###...#####...##",
    "###...#####...##",
    "##.....###.....#",
  ]
}

test "the angle is counterclockwise" {
  expect picture(Screen(:line, 0.125 * F64(2.0).sqrt(), 45.0), solid / 4, 3) == [
    "#......##......#",
    "......##......##",
    ".....##......##.",
  ]
}
