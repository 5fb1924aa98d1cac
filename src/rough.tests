import random { Rng }
import ./geometry { max_pixels }
import /test/plain

// Its cells are from 11 to 4,000 pixels wide, and many line up with the pixels.
fn any_screen(dot: Dot, edit rng: Rng) -> Screen {
  width = [
    11.0 + 30.0 * rng.float(),
    F64(11 + rng.below(30)),
    11.0 * F64(360.0).pow(rng.float()),
  ][rng.below(3)]
  Screen(
    dot,
    1.0 / width,
    if rng.chance(0.3) { 45.0 * F64(rng.below(8)) } else { 360.0 * rng.float() },
  )
}

fn rough_of(screen: Screen) -> RoughScreen {
  RoughScreen.of(screen) else panic("its cells are wide enough")
}

fn any_start(edit rng: Rng) -> Start {
  rng.below(if rng.chance(0.5) { 200 } else { max_pixels - tile.block_width })
}

fn rows_of(value: fn(Int, Int) -> Int) -> Rows {
  var rows: Rows = [[0; side]; side]
  for row in 0..side {
    for k in 0..side { rows[row][k] = u16(value(k, row)) }
  }

  rows
}

// Which of a row's pixels are surely inked, and which are unsure.
data RowVerdict { inked: u32, unsure: u32 }

// Screens the first tile of a block, which has these spots.
fn verdicts_of(
  rough: RoughScreen,
  x: Start,
  y: Start,
  spots: Spots,
  screen_tile: fn(Site, edit Verdicts),
) -> List<RowVerdict> {
  var sites = grid.blank_sites(), verdicts = Verdicts()
  var inked: BlockBits = [[0; block_tiles]; side], unsure = copy inked
  rough.find_sites(x, y, 1, spots, edit sites)
  screen_tile(sites[0], edit verdicts)
  rough.doubt_edges(sites[0], 0, edit verdicts)
  verdicts.read(1, spots.are_clear, edit inked, edit unsure)
  List.filled_by(side, row => RowVerdict { inked: inked[row][0], unsure: unsure[row][0] })
}

fn judged(rough: RoughScreen, x: Start, y: Start, ceilings: Rows, slack: u16) -> List<RowVerdict> {
  no_spots = rough.spots(Planes.by(_ => Plane.unknown()))
  verdicts_of(
    rough,
    x,
    y,
    no_spots,
    (site, edit verdicts) => rough.judge(site, 0, ceilings, slack, edit verdicts),
  )
}

// Gives each pixel the darkest tone that leaves it clear, and then the lightest that inks it, each
// at the far end of the slack. If no verdict on those is wrong, nor is one on any other tone.
fn check_hardest_tones(screen: Screen, x: Start, y: Start, slack: u16) {
  rough = rough_of(screen)
  thresholds = rows_of((k, row) => plain.threshold_at(screen, x + k, y + row))
  expect judged(rough, x, y, rows_of((k, row) => thresholds[row][k] + slack), slack)
    .all(row => row.inked == 0)
  expect judged(rough, x, y, rows_of((k, row) => thresholds[row][k] + 1), slack)
    .all(row => (row.inked | row.unsure) == full_row)
}

test "a pixel is never sure and wrong" (dot: Dot, seed: u64) {
  var rng = random.new(seed)
  screen = any_screen(dot, edit rng)
  check_hardest_tones(
    screen,
    any_start(edit rng),
    any_start(edit rng),
    u16([0, 7, 400][rng.below(3)]),
  )
}

test "nor is a pixel that's right at the edge of a cell, or at the middle of one" (
  dot: Dot,
  seed: u64,
) {
  var rng = random.new(seed), screen = any_screen(dot, edit rng)
  (x, y) = (any_start(edit rng), any_start(edit rng))
  phase = screen.phase_at(u32(x + rng.below(side)), u32(y + rng.below(side)))
  near_edge = cell / 2 * rng.below(2) + rng.between(-70_000, 70_000)
  if rng.chance(0.5) {
    screen.origin.u += near_edge - phase.u
  } else {
    screen.origin.v += near_edge - phase.v
  }

  check_hardest_tones(screen, x, y, 0)
}

test "nor is one on the finest screen that's accepted" (dot: Dot, degrees: u8) {
  radians = F64(degrees).to_radians()
  check_hardest_tones(
    Screen(dot, 0.129 / (radians.cos().abs() + radians.sin().abs()), F64(degrees)),
    0,
    0,
    0,
  )
}

test "a spot's pixel is never sure and wrong, at a flat tone that's right at its threshold" (
  dot: Dot,
  seed: u64,
) {
  var rng = random.new(seed)
  screen = any_screen(dot, edit rng)
  (rough, x, y) = (rough_of(screen), any_start(edit rng), any_start(edit rng))
  thresholds = rows_of((k, row) => plain.threshold_at(screen, x + k, y + row))
  for _ in 0..8 {
    tone = Int(thresholds[rng.below(side)][rng.below(side)]) + rng.below(2)
    spots = rough.spots(Planes.by(_ => Plane.level(F32(tone))))
    if spots.tiles == 0 { continue }
    found = verdicts_of(
      rough,
      x,
      y,
      spots,
      (site, edit verdicts) => rough.judge_spots(site, 0, spots, edit verdicts),
    )
    for row, verdict in found {
      expect verdict.inked == (masks.bitmask_x32(k => thresholds[row][k] < tone) & ~verdict.unsure)
    }
  }
}

test "fewer than one pixel in 500 is unsure" {
  rough = rough_of(Screen(each(Dot.all), 45.0 / 1200.0, 22.5))
  var rng = random.new(1), unsure = 0
  for at in 0..50 {
    found = judged(rough, at * side, 0, rows_of((_, _) => rng.below(solid + 1)), 0)
    unsure += found.sum(row => row.unsure.count_ones())
  }

  expect unsure < 50 * side * side / 500
}

test "screens that are very fine or very coarse have no rough version" {
  expect RoughScreen.of(Screen(:round, each(1.0 / 7.0, 1.0 / 10_000.0), 0.0)) is none
}
