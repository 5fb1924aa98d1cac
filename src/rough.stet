// Screens a tile roughly, with a row of 32 pixels in the 16-bit lanes of one vector.
//
// A rough threshold is within a known distance of the exact one, which settles about 999 pixels in
// 1,000. The others are reported as unsure, and the caller works them out exactly.
import arrays
import hint
import masks
import math { pi }
import cpu/simd512
import ./plane { Ceilings, Plane, Planes }
import ./screen { Dot, Phase, Screen, cell }
import ./tile {
  BlockBits, Row, Rows, Start, Tile, Tiles, block_tiles, full_row, has, high_product, side,
}
import ./tone { solid }

// What screening found for each pixel of a block.
pub type Verdicts {
  pub surely: BlockBits = [[0; block_tiles]; side],
  pub maybe: BlockBits = [[0; block_tiles]; side],
  in_doubt: BlockBits = [[0; block_tiles]; side],  // the other two say nothing about these
}

pub fn Verdicts.new() -> Verdicts { Verdicts {} }

// Finds the pixels that are surely inked and those that are unsure, and gets ready for the next
// block. A tile that wasn't screened is clear, and then each that's inverted has its ink reversed.
pub inline fn Verdicts.read(
  edit self,
  screened: Tiles,
  inverted: Tiles,
  edit inked: BlockBits,
  edit unsure: BlockBits,
) {
  var kept = [u32(0); block_tiles], flipped = copy kept
  for tile in 0..block_tiles {
    kept[tile] = if has(screened, tile) { full_row } else { 0 }
    flipped[tile] = if has(inverted, tile) { full_row } else { 0 }
  }

  for row in 0..side {
    for tile in 0..block_tiles {
      surely = @surely[row][tile]
      doubt = ((surely ^ @maybe[row][tile]) | @in_doubt[row][tile]) & kept[tile]
      inked[row][tile] = ((surely & kept[tile]) ^ flipped[tile]) & ~doubt
      unsure[row][tile] = doubt
      @in_doubt[row][tile] = 0
    }
  }
}

// The cells that a tile may touch, along u and v. Each has a lane in a row, with v counting
// fastest.
const cells_across = 5
const cells_down = 6

// One of the grid's axes. A pixel's phase along it is the least in its tile, plus an offset that's
// the same in every tile.
type Axis {
  least: Int,               // from the tile's top left pixel
  places: Rows,             // each offset's place in a cell, in 65,536ths, rounded down
  is_a_place: [u64; 1024],  // a bit for each value in `places`
}

// A line's thickness is rounded to whole pixels. These are in a unit that makes a pixel a power of
// two, so that a mask does the rounding.
type Thickness {
  per_tone: u16,  // in 65,536ths
  pixel: u16,
  whole_cell: u16,
  thickest_gap: u16,
  thickest_line_tone: u16,
  whole_gap_tone: u16,  // the thickest gap that's a whole number of pixels
}

pub type RoughScreen {
  u: Axis,
  v: Axis,
  cells: Rows,  // the lane of each offset's whole cells
  screen: Screen,
  thickness: Thickness,
}

// Also adds the offsets' whole cells to `cells`, with `stride` lanes for each.
fn Axis.new(per_column: Int, per_row: Int, stride: Int, edit cells: Rows) -> Axis {
  least = (side - 1) * (min(per_column, 0) + min(per_row, 0))
  var axis = Axis { least, places: [[0; side]; side], is_a_place: [0; 1024] }
  for row in 0..side {
    for k in 0..side {
      offset = k * per_column + row * per_row - least
      place = u16.wrap(offset >> 16)
      axis.places[row][k] = place
      axis.is_a_place[place / 64] |= u64(1) << (place % 64)
      cells[row][k] += u16((offset >> 32) * stride)
    }
  }

  axis
}

fn Thickness.new(screen: Screen) -> Thickness {
  (exact_pixel, thickest_line) = screen.line_steps()
  (pixel_tone, line_tone) = (exact_pixel / F64(cell / solid), thickest_line / F64(cell / solid))
  pixel = 1 << ((pixel_tone - 1.0).to_int_clamped(1, solid).bit_width() - 1)
  scale = F64(pixel) / pixel_tone
  Thickness {
    per_tone: nearest(65_536.0 * scale),
    pixel: u16(pixel),
    whole_cell: nearest(F64(solid) * scale),
    thickest_gap: nearest((F64(solid) - line_tone) * scale),
    thickest_line_tone: nearest(line_tone),
    whole_gap_tone: nearest(((F64(solid) - line_tone) / pixel_tone).floor() * pixel_tone),
  }
}

fn nearest(number: F64) -> u16 {
  u16(number.round().to_int(0, 65_535) else panic("it fits a lane"))
}

// Returns none if a tile could touch too many cells, which may be so if they're under 11 pixels
// wide, or if they're so wide that a pixel is only a few steps of tone.
pub fn RoughScreen.of(screen: Screen) -> RoughScreen? {
  Phase { u, v } = screen.step
  per_pixel = u.abs() + v.abs()
  if (side - 1) * per_pixel >= (cells_across - 1) * cell or per_pixel < 8 * cell / solid {
    return none
  }

  var cells: Rows = [[0; side]; side]
  (along_u, along_v) = (Axis(u, -v, cells_down, edit cells), Axis(v, u, 1, edit cells))
  RoughScreen { u: along_u, v: along_v, cells, screen, thickness: Thickness(screen) }
}

// Where a tile lies on the grid.
type Site {
  least: Phase,  // the least phase of its pixels, along each axis
  last_u: u16,   // an offset whose place is above this reaches one cell further
  last_v: u16,
  dithers: [u32; side],
}

// The cells change at half a cell along u, and at `v_edge` along v.
inline fn RoughScreen.site(self, x: Start, y: Start, v_edge: Int) -> Site {
  corner = @screen.phase_at(u32(x), u32(y))
  least = Phase { u: corner.u +% @u.least, v: corner.v +% @v.least }
  (u, v) = (least.u +% cell / 2, least.v +% v_edge)
  var dithers = [u32(0); side]
  for k in 0..side {
    dithers[k] =
      screen.dither(u32.wrap(u >> 32) +% lane_columns[k], u32.wrap(v >> 32) +% lane_rows[k])
  }

  Site { least, last_u: ~u16.wrap(u >> 16), last_v: ~u16.wrap(v >> 16), dithers }
}

const lane_columns: [u32; side] = arrays.filled_by(k => u32(k / cells_down))
const lane_rows: [u32; side] = arrays.filled_by(k => u32(k % cells_down))

// The lane of a pixel's cell.
inline fn RoughScreen.cell_at(self, site: Site, row: Int, k: Int) -> u16 {
  whole = @cells[row][k]
  across = if @u.places[row][k] > site.last_u { whole +% cells_down } else { whole }
  if @v.places[row][k] > site.last_v { across +% 1 } else { across }
}

inline fn Axis.has_place(self, place: u16) -> Bool {
  ((@is_a_place[place / 64] >> (place % 64)) & 1) == 1
}

simd fn Axis.doubt_place(self, place: u16, tile: Tile, edit in_doubt: BlockBits) {
  hint.no_inline()
  for row in 0..side {
    in_doubt[row][tile] |= masks.bitmask_x32(k => @places[row][k] == place)
  }
}

// Sixteen bits can't tell which cell a pixel is in if it's right at the edge. Few tiles have one.
inline fn RoughScreen.doubt_cell_edges(self, site: Site, tile: Tile, edit in_doubt: BlockBits) {
  if @u.has_place(site.last_u) { @u.doubt_place(site.last_u, tile, edit in_doubt) }
  if @v.has_place(site.last_v) { @v.doubt_place(site.last_v, tile, edit in_doubt) }
}

// What each cell adds to an offset's place along u and v, to make it the place from the center of
// the cell's dot, plus `turn`. The sum is within 1 of the exact place.
inline fn RoughScreen.dot_shifts(self, site: Site, turn: u16) -> (Row, Row) {
  var along_u: Row = [0; side], along_v: Row = [0; side]
  for k in 0..side {
    (u, v) = @screen.moved(site.least, site.dithers[k])
    (along_u[k], along_v[k]) = (u16.wrap(u >> 16) +% (turn +% 1), u16.wrap(v >> 16) +% (turn +% 1))
  }

  (along_u, along_v)
}

// A round dot's threshold is a curve in the square of its radius, where 8,192 is a radius of 1. The
// curve is straight up to there, and is cut into 31 straight pieces beyond.
type Curve { starts: Row, slopes: Row }

const whole_circle = 8192
const piece_size = 272

inline fn Curve.at(self, square: u16) -> u16 {
  piece = high_product(square.saturating_sub(whole_circle - piece_size), 65_536 / piece_size + 1)
  @starts[piece & 31] +% high_product(square +% square, @slopes[piece & 31])
}

fn exact_curve(square: Int) -> F64 {
  F64(screen.circle_in_square(F32(square) / F32(whole_circle))) * F64(solid / 2)
}

// Each piece is its chord, raised by half of the curve's bulge.
fn fit_curve() -> Curve {
  var curve = Curve { starts: [0; side], slopes: [0; side] }
  for piece in 0..side {
    first = whole_circle + (piece - 1) * piece_size
    last = min(first + piece_size, 2 * whole_circle)
    slope = nearest((exact_curve(last) - exact_curve(first)) / F64(last - first) * 32_768.0)
    middle = (first + last) / 2
    start = (
      exact_curve(first) - F64(first * slope) / 32_768.0 + exact_curve(middle)
        - F64(middle * slope) / 32_768.0
    ) / 2.0
    (curve.starts[piece], curve.slopes[piece]) = (nearest(max(start + 0.5, 0.0)), slope)
  }

  curve
}

const round_curve = fit_curve()

// Each is more than a rough threshold can be from the exact one. Places that are off by 1 account
// for 2, and products that are rounded down for 2 more. A round dot also has its curve's 6.
const diamond_error: u16 = 5
const round_error: u16 = 11

const half: u16 = 32_768

inline fn diamond_level(sum: u16) -> u16 {
  past = sum.saturating_sub(half)
  excess = high_product(past, past)
  high_product(sum, sum) -% excess -% excess
}

inline fn round_level(curve: Curve, u: u16, v: u16, is_in_hole: Bool) -> u16 {
  near_u = if is_in_hole { half -% u } else { u }
  near_v = if is_in_hole { half -% v } else { v }
  filled = curve.at(high_product(near_u, near_u) +% high_product(near_v, near_v))
  if is_in_hole { half -% filled } else { filled }
}

inline fn RoughScreen.judge_dots(
  self,
  dot: Dot,
  x: Start,
  y: Start,
  tile: Tile,
  ceilings: Rows,
  slack: u16,
  edit verdicts: Verdicts,
) {
  site = @site(x + tile * side, y, cell / 2)
  (shifts_u, shifts_v) = @dot_shifts(site, 0)
  curve = round_curve
  error = if dot is :round { round_error } else { diamond_error }
  margin = error + slack
  for row in 0..side {
    var levels: Row = [0; side], sums: Row = [0; side]
    for k in 0..side {
      lane = Int(@cell_at(site, row, k) & 31)
      u = i16.wrap(@u.places[row][k] +% shifts_u[lane]).abs()
      v = i16.wrap(@v.places[row][k] +% shifts_v[lane]).abs()
      sums[k] = u.saturating_add(v)
      levels[k] = if dot is :round {
        round_level(curve, u, v, sums[k] > half)
      } else {
        diamond_level(sums[k])
      }
    }

    verdicts.surely[row][tile] =
      masks.bitmask_x32(k => levels[k] < ceilings[row][k].saturating_sub(margin))
    verdicts.maybe[row][tile] = masks.bitmask_x32(k => levels[k] < ceilings[row][k] +% error)

    // A round dot's threshold jumps where the dot ends and the hole begins.
    if dot is :round {
      verdicts.in_doubt[row][tile] = masks.bitmask_x32(k => sums[k] -% (half - 3) <= 6)
    }
  }

  @doubt_cell_edges(site, tile, edit verdicts.in_doubt)
}

// Returns bounds on a thickness, each rounded down to whole pixels. It's given as a tone that may
// be off by 2, and scaling it may lose 1.25 or gain 0.25.
inline fn Thickness.whole_pixels(self, tone: u16) -> (u16, u16) {
  scaled = high_product(tone, @per_tone)
  (scaled.saturating_sub(3) & ~(@pixel -% 1), (scaled +% 4) & ~(@pixel -% 1))
}

// More than is lost or gained in scaling the tone, the dither, the gap's last step and the cell.
const line_error: u16 = 4

inline fn RoughScreen.judge_lines(
  self,
  x: Start,
  y: Start,
  tile: Tile,
  ceilings: Rows,
  slack: u16,
  edit verdicts: Verdicts,
) {
  // These cells are the gaps'. Below a gap's middle, a line has the dither of the next one.
  site = @site(x + tile * side, y, 0)
  var dithers: Row = [0; side]
  for k in 0..side { dithers[k] = u16.wrap(site.dithers[k] >> 16) }
  (shift, scale, margin) = (u16.wrap(site.least.v >> 16), @thickness, line_error + slack)
  for row in 0..side {
    var lows: Row = [0; side]
    var highs: Row = [0; side]
    var tones: Row = [0; side]
    var reaches: Row = [0; side]
    for k in 0..side {
      place = i16.wrap(@v.places[row][k] +% shift)
      reaches[k] = place.abs()
      is_in_gap = reaches[k] >= scale.thickest_line_tone
      gap = @cell_at(site, row, k)
      lane = if (place < 0) & (not is_in_gap) { gap +% 1 } else { gap }
      (low, high) = scale.whole_pixels(if is_in_gap { half -% reaches[k] } else { reaches[k] })
      step = if is_in_gap {
        min(scale.pixel, scale.thickest_gap.saturating_sub(low))
      } else {
        scale.pixel
      }

      part = high_product(dithers[Int(lane & 31)], step)
      lows[k] = if is_in_gap { scale.whole_cell -% (high +% part) } else { low +% part }
      highs[k] = if is_in_gap { scale.whole_cell -% (low +% part) } else { high +% part }
      tones[k] = high_product(ceilings[row][k], scale.per_tone)
    }

    verdicts.surely[row][tile] = masks.bitmask_x32(k => highs[k] < tones[k].saturating_sub(margin))
    verdicts.maybe[row][tile] = masks.bitmask_x32(k => lows[k] < tones[k] +% line_error)
    verdicts.in_doubt[row][tile] =
      masks.bitmask_x32(k => reaches[k] -% (scale.thickest_line_tone -% 3) <= 6)
  }

  @doubt_cell_edges(site, tile, edit verdicts.in_doubt)
}

// Screens a tile of the block at x and y. Each pixel's tone is at most its ceiling, and at most
// `slack` under.
pub simd fn RoughScreen.judge(
  self,
  x: Start,
  y: Start,
  tile: Tile,
  ceilings: Rows,
  slack: u16,
  edit verdicts: Verdicts,
) {
  hint.no_inline()
  simd512.enable()
  match @screen.dot {
    :round => @judge_dots(:round, x, y, tile, ceilings, slack, edit verdicts)
    :diamond => @judge_dots(:diamond, x, y, tile, ceilings, slack, edit verdicts)
    :line => @judge_lines(x, y, tile, ceilings, slack, edit verdicts)
  }
}

// Where all of a tile is light, its pattern is only dots or lines, and where all of it is dark,
// only holes or gaps. Either is a *spot*, which takes far fewer steps to screen.
pub type Spots {
  pub readonly tiles: Tiles,      // those of a block that have only spots
  pub readonly are_clear: Tiles,  // those whose spots are holes or gaps
  sizes: Ceilings,
}

// Returns the spots of a block with these tones.
pub inline fn RoughScreen.spots(self, tones: Planes) -> Spots {
  // A spot's size is compared in a unit of its own. A pixel's rough size is its exact one plus
  // `bias`, to within `error`.
  (largest_inked, largest_clear, per_tone, bias, error): (
    F32,
    F32,
    F32,
    F32,
    F32,
  ) = match @screen.dot {
    :round => (F32(F64(solid) * pi / 8.0), F32(F64(solid) * pi / 8.0), F32(2.0 / pi), -1.0, 2.1)
    :diamond => (F32(solid / 2), F32(solid / 2), 1.0, -0.5, 2.6)
    :line => (
      F32(@thickness.thickest_line_tone),
      F32(@thickness.whole_gap_tone),
      F32(@thickness.per_tone) / 65_536.0,
      -0.5,
      0.8,
    )
  }

  light = masks.bitmask_x16(tile => tones.at(tile).highest() < largest_inked - 2.0)
  dark = masks.bitmask_x16(tile => F32(solid) - tones.at(tile).lowest() < largest_clear - 2.0)
  sizes = Planes.by(tile => {
    start = if has(dark, tile) { bias + per_tone * F32(solid) } else { bias }
    size = tones.at(tile).scaled(start, if has(dark, tile) { -per_tone } else { per_tone })
    Plane { ..size, error: size.error + error }
  })

  Spots { tiles: light | dark, are_clear: dark, sizes: sizes.ceilings() }
}

inline fn square_of(place: u16) -> u16 {
  u16.wrap((i32(i16.wrap(place)) * i32(i16.wrap(place))) >> 16)
}

inline fn RoughScreen.judge_spots_of(
  self,
  dot: Dot,
  x: Start,
  y: Start,
  tile: Tile,
  spots: Spots,
  edit verdicts: Verdicts,
) {
  // A hole or a gap is half a cell from a dot or a line. A gap has a dither of its own.
  are_clear = has(spots.are_clear, tile)
  turn = if are_clear { half } else { 0 }
  site = @site(x + tile * side, y, if dot is :line and are_clear { 0 } else { cell / 2 })
  (shifts_u, shifts_v) = @dot_shifts(site, turn)
  var parts: Row = [0; side]
  for k in 0..side {
    parts[k] = high_product(u16.wrap(site.dithers[k] >> 16), @thickness.pixel)
  }

  (line_shift, scale) = (u16.wrap(site.least.v >> 16) +% turn, @thickness)
  size = spots.sizes.at(tile)
  middle = size.middle()
  for row in 0..side {
    var lows: Row = [0; side], highs: Row = [0; side], sizes: Row = [0; side]
    for k in 0..side {
      lane = Int(@cell_at(site, row, k) & 31)
      (lows[k], highs[k]) = if dot is :line {
        (low, high) = scale.whole_pixels(i16.wrap(@v.places[row][k] +% line_shift).abs())
        (low | parts[lane], high | parts[lane])
      } else {
        (u, v) = (@u.places[row][k] +% shifts_u[lane], @v.places[row][k] +% shifts_v[lane])
        sum = i16.wrap(u).abs().saturating_add(i16.wrap(v).abs())
        level = if dot is :round { square_of(u) +% square_of(v) } else { high_product(sum, sum) }
        (level, level)
      }

      sizes[k] = size.at(middle, row, k)
    }

    verdicts.surely[row][tile] =
      masks.bitmask_x32(k => highs[k] < sizes[k].saturating_sub(size.slack))
    verdicts.maybe[row][tile] = masks.bitmask_x32(k => lows[k] < sizes[k])
  }

  @doubt_cell_edges(site, tile, edit verdicts.in_doubt)
}

// Screens a tile of the block at x and y.
pub simd fn RoughScreen.judge_spots(
  self,
  x: Start,
  y: Start,
  tile: Tile,
  spots: Spots,
  edit verdicts: Verdicts,
) {
  hint.no_inline()
  simd512.enable()
  match @screen.dot {
    :round => @judge_spots_of(:round, x, y, tile, spots, edit verdicts)
    :diamond => @judge_spots_of(:diamond, x, y, tile, spots, edit verdicts)
    :line => @judge_spots_of(:line, x, y, tile, spots, edit verdicts)
  }
}
