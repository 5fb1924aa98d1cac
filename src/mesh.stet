// A mesh can't hold tiny dots or holes. So past its limits they keep their size, and get fewer.
//
// Each pixel's coverage is held: where its dot is kept it's raised to the mesh's lightest, and
// where it's not it's 0. Holes go likewise. The pixel is then screened as usual.
part proofs/mesh

import masks
import cpu/simd512
import ./geometry { max_pixels }
import ./screen { Phase, Screen, cell }
import ./tile { Bits, Lane, Points, Row, Start, high_product, look_up, max_points, per_lane, side }
import ./tone { Tenths, Tone, of_tenths, solid }
import ./values { complaint }

// The lightest and the darkest coverage that it holds.
pub data Mesh { lightest: Tenths, darkest: Tenths } where lightest <= 300 and darkest >= 700

// Takes the words after the ink's name.
pub fn read_mesh(words: [Str]) -> Mesh {
  [lightest, "to", darkest] = words else fail complaint("expected 'mesh INK N% to N%'")
  Mesh {
    lightest: values.read_tenths(lightest, 0, 30),
    darkest: values.read_tenths(darkest, 70, 100),
  }
}

// Each number's bits, in reverse order and with a space after each.
const spaced_bits: Row = per_lane(
  u16(0),
  n => u16((n & 1) << 15 | (n & 2) << 12 | (n & 4) << 9 | (n & 8) << 6 | (n & 16) << 3),
)

// A dot or a hole is inked once the share that's inked is above its rank, which is in 65,536ths.
// The ranks are a Bayer matrix of 32 by 32 cells, which spreads every share evenly.
inline fn rank_of(column: u16, row: u16) -> u16 {
  look_up(spaced_bits, column ^ row) | (look_up(spaced_bits, row) >> 1) | 32
}

// A line is cut into cells along whole pixels, so on a fine screen every other piece may be a pixel
// longer, and the matrix could keep just those. So some pairs of rows are moved along by a cell.
// They're chosen by the Rudin-Shapiro sequence, which lines up with no regular pattern.
const staggers: Row = per_lane(u16(0), row => u16(((row >> 1) & (row >> 2)).count_ones() % 2))

inline fn rank_on(is_line: Bool, column: u16, row: u16) -> u16 {
  rank_of(if is_line { column +% look_up(staggers, row) } else { column }, row)
}

// The ranks of the dot and of the hole that are nearest to a pixel.
data Ranks { dot: u16, hole: u16 }

// A pixel's place along an axis of the matrix, in 2,048ths of a cell.
inline fn place_of(phase: Int) -> u16 { u16.wrap(phase >> 21) }

inline fn Ranks.new(is_line: Bool, u: u16, v: u16) -> Ranks {
  (column, row) = ((u +% 1024) >> 11, (v +% 1024) >> 11)

  // A hole is at a cell's corner, but a gap runs beside a cell's length of line.
  Ranks {
    dot: rank_on(is_line, column, row),
    hole: rank_on(is_line, if is_line { column } else { u >> 11 }, v >> 11),
  }
}

// True if moving a dot or a hole can take part of it past the edge of its cell. A diamond of 30% is
// over a tenth of a cell from there, and it's moved by at most half of this sum.
inline fn may_stray(screen: Screen) -> Bool {
  screen.dot is not :line and F64(screen.step.u).abs() + F64(screen.step.v).abs() > F64(cell) / 5.0
}

inline fn place_at(screen: Screen, is_moved: Bool, x: u32, y: u32) -> (u16, u16) {
  phase = screen.phase_at(x, y)
  Phase { u, v } = if is_moved { screen.moved_phase(phase) } else { phase }
  (place_of(u), place_of(v))
}

inline fn ranks_at(screen: Screen, x: u32, y: u32) -> Ranks {
  (u, v) = place_at(screen, may_stray(screen), x, y)
  Ranks(screen.dot is :line, u, v)
}

// A mesh's limits, in steps of coverage.
data Limits { lightest: u16, darkest: u16 }

inline fn Mesh.limits(self) -> Limits {
  Limits { lightest: of_tenths(@lightest), darkest: of_tenths(@darkest) }
}

inline fn Limits.hold(self, coverage: u16, ranks: Ranks) -> u16 {
  has_dot = high_product(ranks.dot, @lightest) < coverage
  is_filled = @darkest +% high_product(ranks.hole, solid -% @darkest) < coverage
  if is_filled { solid } else if has_dot { min(max(coverage, @lightest), @darkest) } else { 0 }
}

// Holds the coverages of pixels that needn't be side by side.
pub inline fn Mesh.hold_points(
  self,
  screen: Screen,
  points: Points,
  edit coverages: [Tone; max_points],
) {
  claim every at in 0..max_points {
    coverages[at] == @held(screen, (old coverages)[at], points.xs[at], points.ys[at])
  }

  var us = [u16(0); max_points], vs = [u16(0); max_points]
  if may_stray(screen) {
    for at in 0..max_points {
      (us[at], vs[at]) = place_at(screen, true, u32.wrap(points.xs[at]), u32.wrap(points.ys[at]))
    }
  } else {
    for at in 0..max_points {
      (us[at], vs[at]) = place_at(screen, false, u32.wrap(points.xs[at]), u32.wrap(points.ys[at]))
    }
  }

  limits = @limits()
  for at in 0..max_points {
    coverages[at] = Tone(limits.hold(coverages[at], Ranks(screen.dot is :line, us[at], vs[at])))
  }
}

// The places of a run of row y that starts in column x.
inline fn places_along(screen: Screen, x: u32, y: u32) -> (Row, Row) {
  proved require x <= max_pixels

  claim every k in 0..side {
    (result.0[k], result.1[k]) == place_at(screen, may_stray(screen), x +% u32(k), y)
  }

  var us: Row = [0; side], vs: Row = [0; side]
  if may_stray(screen) {
    for k in 0..side { (us[k], vs[k]) = place_at(screen, true, x +% u32(k), y) }
    return (us, vs)
  }

  // The loops are kept short and apart, since otherwise they aren't vectorized.
  start = screen.phase_at(x, y)
  for k in 0..side { us[k] = place_of(start.u +% k *% screen.step.u) }
  for k in 0..side { vs[k] = place_of(start.v +% k *% screen.step.v) }
  prove every k in 0..side { (us[k], vs[k]) == place_at(screen, false, x +% u32(k), y) } by {
    run_is_straight(screen, x, y, k)
  }

  (us, vs)
}

// Holds a run of row y that starts in column x, and returns the pixels that may be lighter.
inline fn Mesh.hold_run(
  self,
  screen: Screen,
  is_line: Bool,
  x: Start,
  y: Int,
  slack: u16,
  edit ceilings: Row,
) -> u32 {
  proved require is_line == (screen.dot is :line)

  claim every k in 0..side {
    @is_held(screen, x + k, y, slack, (old ceilings)[k], ceilings[k], has_bit(result, k))
  }

  var lows: Row = [0; side], may_be_lighter: u32 = 0
  for k in 0..side { lows[k] = ceilings[k].saturating_sub(slack) }

  // Much of a sheet is within the limits, and there the ranks don't matter.
  limits = @limits()
  if masks.bitmask_x32(k => (lows[k] < limits.lightest) | (ceilings[k] > limits.darkest)) != 0 {
    (us, vs) = places_along(screen, u32(x), u32.wrap(y))
    for k in 0..side {
      ranks = Ranks(is_line, us[k], vs[k])
      (lows[k], ceilings[k]) = (limits.hold(lows[k], ranks), limits.hold(ceilings[k], ranks))
    }

    may_be_lighter = masks.bitmask_x32(k => ceilings[k] -% lows[k] > slack)
  }

  prove every k in 0..side {
    @is_held(screen, x + k, y, slack, (old ceilings)[k], ceilings[k], has_bit(may_be_lighter, k))
  } by {
    ceiling_is_held(self, screen, x + k, y, slack, (old ceilings)[k])
    unfold ranks_of(screen, x + k, y)
  }

  may_be_lighter
}

inline fn Mesh.hold_rows(
  self,
  screen: Screen,
  is_line: Bool,
  x: Start,
  y: Start,
  slack: u16,
  edit ceilings: [Row],
) -> Bits {
  proved require is_line == (screen.dot is :line), ceilings.size <= side

  claim @are_held(screen, x, y, slack, old ceilings, ceilings, result, ceilings.size)

  var may_be_lighter: Bits = [0; side]
  for row in 0..ceilings.size {
    may_be_lighter[row] = @hold_run(screen, is_line, x, y + row, slack, edit ceilings[row])
  }

  may_be_lighter
}

// Holds the first rows of the tile at x and y, given ceilings that are at most `slack` over its
// coverages. Returns the pixels that may be lighter than that, since their dot or hole comes or
// goes within the slack.
pub simd fn Mesh.hold(
  self,
  screen: Screen,
  x: Start,
  y: Start,
  slack: u16,
  edit ceilings: [Row],
) -> Bits {
  require ceilings.size <= side

  claim @are_held(screen, x, y, slack, old ceilings, ceilings, result, ceilings.size)

  simd512.enable()

  // Lines get their own copy of the loop, with no test of the dot inside it.
  if screen.dot is :line {
    @hold_rows(screen, true, x, y, slack, edit ceilings)
  } else {
    @hold_rows(screen, false, x, y, slack, edit ceilings)
  }
}
