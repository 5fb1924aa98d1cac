// A halftone screen: a rotated grid of square cells, each with one dot that grows with the tone.
//
// A screen gives each pixel a threshold that depends only on where the pixel is. The pixel is inked
// if the tone is above that threshold.
//
// A cell has only a few pixels, so it can't cover just the part that's asked for. Where the grid
// lines up with the pixels, every cell would miss in the same way. So each cell is dithered as a
// whole, which keeps its dot in one piece and makes the misses cancel.
part proofs/screen, proofs/screen_lines

import masks
import math { pi }
import cpu/simd512
import ./tile { Points, Row, max_points, side }
import ./tone { Tone, solid }

// Round and diamond dots meet in a checkerboard at 50%, and turn into holes above that.
pub type Dot = round | diamond | line

// A place along the grid's two axes, in fixed point, so that no error builds up along a row. The
// high 32 bits count cells, and the low 32 are the place in a cell, with the dot's center at 0.
pub data Phase { u: Int, v: Int }

pub const cell = 1 << 32

pub data Screen {
  dot: Dot,
  origin: Phase,  // the phase of the top left pixel
  step: Phase,    // what one pixel to the right adds
}

// Every threshold is below `solid`, so full strength inks each pixel, and none is below 0.
type Threshold = Int where 0 <= it < solid

fn to_phase(cells: F64) -> Int {
  (cells * F64(cell)).round().to_int() else panic("a cell is at least a pixel wide")
}

// The angle is counterclockwise from the horizontal.
pub fn Screen.new(dot: Dot, cells_per_pixel: F64, degrees: F64) -> Screen {
  require 0.0 <= cells_per_pixel <= 1.0, 0.0 <= degrees <= 360.0

  radians = degrees.to_radians()
  Screen {
    dot,
    // An uneven part of a pixel, so that at 0 or 45 degrees no pixel is just between two cells.
    origin: Phase { u: to_phase(0.13 * cells_per_pixel), v: to_phase(0.31 * cells_per_pixel) },
    step: Phase {
      u: to_phase(radians.cos() * cells_per_pixel),
      v: to_phase(radians.sin() * cells_per_pixel),
    },
  }
}

pub inline fn Screen.phase_at(self, x: u32, y: u32) -> Phase {
  Phase {
    u: @origin.u +% Int(x) *% @step.u -% Int(y) *% @step.v,
    v: @origin.v +% Int(x) *% @step.v +% Int(y) *% @step.u,
  }
}

// Returns bits that look random for each cell. A regular pattern would be cheaper, but some screen
// would line up with that too.
inline fn scramble(column: u32, row: u32) -> u32 {
  var bits = column *% 0x9e37_79b1 +% row
  bits = (bits ^ (bits >> 16)) *% 0x21f0_aaad
  bits = (bits ^ (bits >> 15)) *% 0x735a_2d97
  bits ^ (bits >> 15)
}

// A line's cells share their bits in runs of eight, and each adds three eighths of the range to the
// one before. A whole pixel of thickness is too much to leave to each cell's own chance.
pub inline fn dither(dot: Dot, column: u32, row: u32) -> u32 {
  if dot is :line {
    scramble(column >> 3, row) +% column *% (3 << 29)
  } else {
    scramble(column, row)
  }
}

// Each run of eight cells along a line has a dither in each eighth of the range. So at any tone,
// the right share of them is rounded up, to within one cell, and no run of luck can build up.
pub proof fn line_dithers_are_spread(run: u32, row: u32, eighth: u32) {
  require eighth < 8

  claim any k in 0..8 { dither(:line, (run <<% 3) +% u32(k), row) >> 29 == eighth }
}

// The dither of the cell whose corner is at or before this place.
inline fn dither_at(dot: Dot, u: Int, v: Int) -> u32 {
  dither(dot, u32.wrap(u >> 32), u32.wrap(v >> 32))
}

// Returns a phase's place in its cell, when the cell's dot has been moved by its dither.
pub inline fn Screen.moved(self, phase: Phase, bits: u32) -> (i32, i32) {
  // The move is in 65,536ths of a pixel.
  (right, down) = (i32(i16.wrap(bits)), i32.wrap(bits) >> 16)
  (step_u, step_v) = (i32.wrap(@step.u / 65_536), i32.wrap(@step.v / 65_536))
  (
    i32.wrap(phase.u) +% right *% step_u -% down *% step_v,
    i32.wrap(phase.v) +% right *% step_v +% down *% step_u,
  )
}

// Returns a phase that's been moved with its cell's dot. On a fine screen, that can take a pixel
// into a dot or a hole that isn't the nearest one.
pub inline fn Screen.moved_phase(self, phase: Phase) -> Phase {
  bits = dither_at(:round, phase.u +% cell / 2, phase.v +% cell / 2)
  (along_u, along_v) = @moved(Phase { u: 0, v: 0 }, bits)
  Phase { u: phase.u +% Int(along_u), v: phase.v +% Int(along_v) }
}

pub spec fn Screen.phase_of(self, x: Int, y: Int) -> Phase {
  opaque

  @phase_at(u32.wrap(x), u32.wrap(y))
}

pub spec fn dither_of(dot: Dot, column: u32, row: u32) -> u32 {
  opaque

  dither(dot, column, row)
}

// The dither of a pixel's cell. A gap's cell is half of a cell along v from a line's or a dot's.
pub spec fn Screen.dither_for(self, x: Int, y: Int, is_gap: Bool) -> u32 {
  Phase { u, v } = @phase_of(x, y)
  dither_of(
    @dot,
    u32.wrap((u +% cell / 2) >> 32),
    u32.wrap((v +% (if is_gap { 0 } else { cell / 2 })) >> 32),
  )
}

// What a dither adds to the places in its cell.
pub spec fn Screen.move_of(self, bits: u32) -> (i32, i32) {
  opaque

  @moved(Phase { u: 0, v: 0 }, bits)
}

// A pixel's place from the center of its cell's dot.
pub spec fn Screen.from_dot(self, x: Int, y: Int) -> (i32, i32) {
  (phase, move) = (@phase_of(x, y), @move_of(@dither_for(x, y, false)))
  (i32.wrap(phase.u) +% move.0, i32.wrap(phase.v) +% move.1)
}

// A pixel's place from the middle of the nearest line.
pub spec fn Screen.from_line(self, x: Int, y: Int) -> i32 { i32.wrap(@phase_of(x, y).v) }

// Returns 0 at the center of a cell, and 1 at its edge.
inline fn from_center(place: i32) -> F32 { F32(place).abs() * (1.0 / 2147483648.0) }

// The part of a square from -1 to 1 that a centered circle covers. The second term takes off what
// lies outside the square, and is fitted to within 0.001 of the exact one, which needs an atan.
pub inline fn circle_in_square(radius_squared: F32) -> F32 {
  excess = if radius_squared > 1.0 { radius_squared - 1.0 } else { 0.0 }
  F32(pi / 4.0) * radius_squared - excess * excess.sqrt() * (0.65 - 0.0792 * excess)
}

// The part of a cell that's inked by the time that its dot reaches this place.
inline fn coverage_at(dot: Dot, place_u: i32, place_v: i32) -> F32 {
  (u, v) = (from_center(place_u), from_center(place_v))

  // The dot fills the diamond u + v <= 1, and then the hole at the cell's corner shrinks likewise.
  is_in_dot = u + v <= 1.0
  along = if is_in_dot { u + v } else { 2.0 - (u + v) }
  across = u - v
  filled = if dot is :round {
    circle_in_square(along * along + across * across)
  } else {
    along * along
  }

  if is_in_dot { 0.5 * filled } else { 1.0 - 0.5 * filled }
}

// Each dot is moved by up to half a pixel each way. So a pixel is judged at any of its points with
// the same chance, and on average it's inked as much as the exact dot covers it.
inline fn Screen.dot_coverage(self, dot: Dot, phase: Phase) -> F32 {
  (place_u, place_v) = @moved(phase, dither_at(dot, phase.u +% cell / 2, phase.v +% cell / 2))
  coverage_at(dot, place_u, place_v)
}

// Returns a pixel's thickness, and that of the thickest line, past which it's the gap that's
// rounded.
//
// A thickness is measured along a column, or along a row if the line is steep. This is all in F64,
// where it's exact, since a pixel that's miscounted would be so all along a straight line.
pub inline fn Screen.line_steps(self) -> (F64, F64) {
  pixel = max(F64(@step.u).abs(), F64(@step.v).abs())
  (pixel, (F64(cell / 2) / pixel).round() * pixel)
}

// The part of a cell that's inked by the time that its line reaches this pixel.
//
// Moving a thin line as a dot is moved would break it. So each cell's piece of the line stays where
// it is, and its thickness is rounded up or down to whole pixels, by chances that make the average
// exact. Above about 50% it's the gap that's rounded, which keeps a thin gap open.
inline fn Screen.line_coverage(self, phase: Phase) -> F32 {
  (pixel, thickest_line) = @line_steps()

  // The line reaches this pixel at this thickness. The half keeps two pixels from tying.
  reach = (2.0 * F64(i32.wrap(phase.v)) + 0.5).abs()
  is_in_line = reach < thickest_line
  thickness = if is_in_line { reach } else { F64(cell) - reach }
  thickest = if is_in_line { thickest_line } else { F64(cell) - thickest_line }

  // A cell needn't be a whole number of pixels, so the gap's last step may be a short one.
  rounded_down = (thickness * (1.0 / pixel)).floor() * pixel
  last_step = min(pixel, thickest - rounded_down)
  bits =
    dither_at(:line, phase.u +% cell / 2, if is_in_line { phase.v +% cell / 2 } else { phase.v })
  filled = F32(rounded_down + F64(i32(bits >> 16)) / 65_536.0 * last_step) / F32(cell)
  if is_in_line { filled } else { 1.0 - filled }
}

// With the coverage as the threshold, a tone of 30% inks 30% of the paper.
inline fn Screen.threshold(self, dot: Dot, phase: Phase) -> Threshold {
  coverage = if dot is :line { @line_coverage(phase) } else { @dot_coverage(dot, phase) }
  (coverage * F32(solid)).to_int_clamped(0, solid - 1)
}

// The pixel in column x and row y is inked at any tone that's above this.
pub spec fn Screen.threshold_at(self, x: Int, y: Int) -> Int {
  opaque

  claim 0 <= result < solid

  @threshold(@dot, @phase_at(u32.wrap(x), u32.wrap(y)))
}

inline fn Screen.ink_word(self, dot: Dot, x: u32, y: u32, tones: Row) -> u32 {
  claim every k in 0..side {
    has_bit(result, k) == (@threshold(dot, @phase_at(x +% u32(k), y)) < tones[k])
  }

  // Much of a sheet is usually clear, and there the thresholds don't matter.
  if masks.bitmask_x32(k => tones[k] > 0) == 0 { return 0 }
  masks.bitmask_x32(k => @threshold(dot, @phase_at(x +% u32(k), y)) < tones[k])
}

// Screens a run of row y that starts in column x. Bit k is set if the run's pixel k is inked.
pub simd fn Screen.ink_run(self, x: u32, y: u32, tones: Row) -> u32 {
  claim every k in 0..side { has_bit(result, k) == (@threshold_at(x + k, y) < tones[k]) }

  // No ink stays clear, and full strength is solid.
  claim every k in 0..side {
    if tones[k] == 0 { not has_bit(result, k) }
  }

  claim every k in 0..side {
    if tones[k] == solid { has_bit(result, k) }
  }

  simd512.enable()

  // Each dot gets its own copy of the loop, with no test of the dot inside it.
  match @dot {
    :round => @ink_word(:round, x, y, tones)
    :diamond => @ink_word(:diamond, x, y, tones)
    :line => @ink_word(:line, x, y, tones)
  }
}

inline fn Screen.ink_points_of(self, dot: Dot, points: Points, tones: [Tone; max_points]) -> u16 {
  claim every at in 0..max_points {
    has_bit(result, at)
      == (@threshold(dot, @phase_at(u32.wrap(points.xs[at]), u32.wrap(points.ys[at]))) < tones[at])
  }

  masks.bitmask_x16(
    at => @threshold(dot, @phase_at(u32.wrap(points.xs[at]), u32.wrap(points.ys[at]))) < tones[at]
  )
}

// Screens pixels that needn't be side by side, and sets the bit of each that's inked.
pub inline fn Screen.ink_points(self, points: Points, tones: [Tone; max_points]) -> u16 {
  claim every at in 0..max_points {
    has_bit(result, at) == (@threshold_at(points.xs[at], points.ys[at]) < tones[at])
  }

  match @dot {
    :round => @ink_points_of(:round, points, tones)
    :diamond => @ink_points_of(:diamond, points, tones)
    :line => @ink_points_of(:line, points, tones)
  }
}
