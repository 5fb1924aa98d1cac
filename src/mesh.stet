// A mesh can't hold tiny dots or holes. So past its limits they keep their size, and get fewer.
//
// Each pixel's coverage is held: where its dot is kept it's raised to the mesh's lightest, and
// where it's not it's 0. Holes go likewise. The pixel is then screened as usual.
import cpu/simd512
import ./screen { Dot, Screen }
import ./tile { Row, Start, high_product, look_up, per_lane, side }
import ./tone { Tenths, Tone, of_tenths, solid }
import ./values { complaint }

// The lightest and the darkest coverage that it holds.
pub data Mesh { lightest: Tenths, darkest: Tenths } where lightest <= 300 and darkest >= 700

// Takes the words after the ink's name.
pub fn read_mesh(words: [Str]) -> Mesh {
  [lightest, "to", darkest] = words else fail complaint("expected 'mesh INK N% to N%'")
  Mesh {
    lightest: values.read_tenths(lightest, 0, 30),
    darkest: values.read_tenths(darkest, 70, 100),
  }
}

// Each number's bits, in reverse order and with a space after each.
const spaced_bits: Row = per_lane(
  u16(0),
  n => u16((n & 1) << 15 | (n & 2) << 12 | (n & 4) << 9 | (n & 8) << 6 | (n & 16) << 3),
)

// A dot or a hole is inked once the share that's inked is above its rank, which is in 65,536ths.
// The ranks are a Bayer matrix of 32 by 32 cells, which spreads every share evenly.
inline fn rank_of(column: u16, row: u16) -> u16 {
  look_up(spaced_bits, column ^ row) | (look_up(spaced_bits, row) >> 1) | 32
}

// The ranks of the dot and of the hole that are nearest to a pixel.
data Ranks { dot: u16, hole: u16 }

inline fn ranks_at(screen: Screen, dot: Dot, x: u32, y: u32) -> Ranks {
  // These are in 2,048ths of a cell, so they repeat with the matrix.
  phase = screen.moved_phase(dot, screen.phase_at(x, y))
  (u, v) = (u16.wrap(phase.u >> 21), u16.wrap(phase.v >> 21))
  (column, row) = ((u +% 1024) >> 11, (v +% 1024) >> 11)

  // A hole is at a cell's corner, but a gap runs beside a cell's length of line.
  Ranks {
    dot: rank_of(column, row),
    hole: rank_of(if dot is :line { column } else { u >> 11 }, v >> 11),
  }
}

// A mesh's limits, in steps of coverage.
data Limits { lightest: u16, darkest: u16 }

inline fn Mesh.limits(self) -> Limits {
  Limits { lightest: of_tenths(@lightest), darkest: of_tenths(@darkest) }
}

inline fn Limits.hold(self, coverage: u16, ranks: Ranks) -> u16 {
  has_dot = high_product(ranks.dot, @lightest) < coverage
  is_filled = @darkest +% high_product(ranks.hole, solid -% @darkest) < coverage
  if is_filled { solid } else if has_dot { min(max(coverage, @lightest), @darkest) } else { 0 }
}

// What the threshold of the pixel in column x and row y is compared with.
pub spec fn Mesh.held(self, screen: Screen, coverage: Tone, x: Int, y: Int) -> Int {
  @limits().hold(coverage, ranks_at(screen, screen.dot, u32.wrap(x), u32.wrap(y)))
}

inline fn Mesh.hold_rows(
  self,
  screen: Screen,
  dot: Dot,
  x: Start,
  y: Start,
  edit coverages: [Row],
) {
  limits = @limits()
  for row in 0..coverages.size {
    for k in 0..side {
      ranks = ranks_at(screen, dot, u32(x + k), u32.wrap(y + row))
      coverages[row][k] = limits.hold(coverages[row][k], ranks)
    }
  }
}

// Holds the coverages in the first rows of the tile at x and y.
pub simd fn Mesh.hold(self, screen: Screen, x: Start, y: Start, edit coverages: [Row]) {
  simd512.enable()
  if screen.dot is :line {
    @hold_rows(screen, :line, x, y, edit coverages)
  } else {
    @hold_rows(screen, :round, x, y, edit coverages)
  }
}
