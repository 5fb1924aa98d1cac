// Screens a tile roughly, with a row of 32 pixels in the 16-bit lanes of one vector.
//
// A rough threshold is within a known distance of the exact one, which settles about 999 pixels in
// 1,000. The others are reported as unsure, and the caller works them out exactly.
part proofs/rough, proofs/rough_lines, proofs/rough_spots

import masks
import math { pi }
import cpu/simd512
import ./grid { Grid, Site, Sites, from_dot_is_near, from_line_is_near, half, is_near }
import ./plane { Ceiling, Ceilings, Plane, Planes }
import ./screen {
  Dot, Screen, Stripe, cell, circle_level, distance_of, dot_level, square_at, turned,
  line_steps_are_near,
}
import ./tile {
  Bits, BlockBits, Lane, Row, Rows, Start, Tile, Tiles, block_tiles, full_row, has, high_product,
  look_up, per_lane, side,
}
import ./tone { solid }

// What screening found for each pixel of a block.
pub type Verdicts {
  pub surely: BlockBits = [[0; block_tiles]; side],
  pub maybe: BlockBits = [[0; block_tiles]; side],
  in_doubt: BlockBits = [[0; block_tiles]; side],  // the other two say nothing about these
}

// What screening found for a row of a tile.
pub data Verdict { surely: u32, maybe: u32, in_doubt: u32 }

pub inline fn Verdicts.at(self, tile: Tile, row: Lane) -> Verdict {
  Verdict { surely: @surely[row][tile], maybe: @maybe[row][tile], in_doubt: @in_doubt[row][tile] }
}

pub inline fn Verdicts.put(edit self, tile: Tile, row: Lane, verdict: Verdict) {
  claim every other in 0..block_tiles {
    every at in 0..side {
      @at(other, at) == if other == tile and at == row { verdict } else { (old self).at(other, at) }
    }
  }

  (@surely[row][tile], @maybe[row][tile]) = (verdict.surely, verdict.maybe)
  @in_doubt[row][tile] = verdict.in_doubt
}

// Puts some of a tile's pixels in doubt, unless they're surely clear.
pub fn Verdicts.doubt_ink(edit self, tile: Tile, pixels: Bits) {
  claim every row in 0..side {
    @at(tile, row) == (old self).at(tile, row).with_ink_doubted(pixels[row])
  }

  claim @same_except(old self, tile)

  for row in 0..side {
    @in_doubt[row][tile] |= pixels[row] & (@surely[row][tile] | @maybe[row][tile])
  }
}

pub spec fn Verdict.with_ink_doubted(self, pixels: u32) -> Verdict {
  Verdict { ..self, in_doubt: @in_doubt | (pixels & (@surely | @maybe)) }
}

// True if the verdict on a pixel is unsure, or is `answer`.
pub spec fn Verdict.allows(self, k: Int, answer: Bool) -> Bool {
  has_bit(@in_doubt, k) or has_bit(@surely, k) == answer or has_bit(@maybe, k) == answer
}

pub spec fn Verdicts.same_except(self, other: Verdicts, changed: Tile) -> Bool {
  every tile in 0..block_tiles {
    every row in 0..side { tile == changed or @at(tile, row) == other.at(tile, row) }
  }
}

// True if each pixel of a tile's row is unsure and left clear, or else has the only answer that its
// verdict allows.
pub spec fn Verdict.reads_as(
  self,
  is_screened: Bool,
  is_inverted: Bool,
  inked: u32,
  unsure: u32,
) -> Bool {
  opaque

  every k in 0..side {
    answer = has_bit(inked, k) != is_inverted
    if has_bit(unsure, k) {
      not has_bit(inked, k)
    } else if is_screened {
      not @allows(k, not answer)
    } else {
      not answer
    }
  }
}

pub fn Verdicts.new() -> Verdicts { Verdicts {} }

// Finds the pixels that are surely inked and those that are unsure, and gets ready for the next
// block. A tile that wasn't screened is clear, and then each that's inverted has its ink reversed.
pub simd fn Verdicts.read(
  edit self,
  screened: Tiles,
  inverted: Tiles,
  edit inked: BlockBits,
  edit unsure: BlockBits,
) {
  claim every row in 0..side {
    every tile in 0..block_tiles {
      (old self).at(tile, row)
        .reads_as(has(screened, tile), has(inverted, tile), inked[row][tile], unsure[row][tile])
    }
  }

  simd512.enable()
  kept: [u32; block_tiles] =
    per_lane(u32(0), tile => if has(screened, tile) { full_row } else { 0 })
  flipped: [u32; block_tiles] =
    per_lane(u32(0), tile => if has(inverted, tile) { full_row } else { 0 })
  for row in 0..side {
    for tile in 0..block_tiles {
      (inked[row][tile], unsure[row][tile]) = @at(tile, row).read(kept[tile], flipped[tile])
    }
  }

  @in_doubt = [[0; block_tiles]; side]
}

inline fn Verdict.read(self, kept: u32, flipped: u32) -> (u32, u32) {
  proved require kept == 0 or kept == full_row, flipped == 0 or flipped == full_row

  claim @reads_as(kept != 0, flipped != 0, result.0, result.1)

  doubt = ((@surely ^ @maybe) | @in_doubt) & kept
  (((@surely & kept) ^ flipped) & ~doubt, doubt)
}

// A line's thickness is rounded to whole pixels. These are in a unit that makes a pixel a power of
// two, so that a mask does the rounding.
type Thickness {
  unit: ProofOnly<Unit>,
  per_tone: u16,  // in 65,536ths
  pixel: u16,
  whole_cell: u16,
  thickest_gap: u16,
  thickest_line_tone: u16,
  whole_gap_tone: u16,  // the thickest gap that's a whole number of pixels
}

pub type RoughScreen { pub readonly grid: Grid, dot: Dot, thickness: Thickness }
  claim @dot == @grid.screen.dot
  claim @grid.screen.is_moderate() and @thickness.is_of(@grid.screen)

// True if a row's verdict allows the exact screen's answer for a pixel at this tone. In a site
// that's turned, the verdict is about clear pixels. One at the edge of a cell is left to
// `doubt_edges`.
pub spec fn RoughScreen.is_right(
  self,
  site: Site,
  row: Lane,
  k: Lane,
  tone: Int,
  verdict: Verdict,
) -> Bool {
  opaque

  is_inked = @grid.screen.threshold_at(site.siting.x + k, site.siting.y + row) < tone
  @grid.is_at_edge(site, row, k) or verdict.allows(k, is_inked != site.siting.is_turned)
}

// A ceiling has to leave room in its lane for the errors that are added to it.
pub const max_ceiling = 60_000

// True if a pixel's verdict is right for any tone that's at most `slack` under its ceiling.
pub spec fn RoughScreen.is_right_at(
  self,
  site: Site,
  row: Lane,
  k: Lane,
  ceiling: u16,
  slack: u16,
  verdict: Verdict,
) -> Bool {
  every tone in 0..solid + 1 {
    if ceiling - slack <= tone <= ceiling <= max_ceiling { @is_right(site, row, k, tone, verdict) }
  }
}

pub spec fn RoughScreen.is_right_under(
  self,
  site: Site,
  row: Lane,
  ceilings: Row,
  slack: u16,
  verdict: Verdict,
) -> Bool {
  opaque

  every k in 0..side { @is_right_at(site, row, k, ceilings[k], slack, verdict) }
}

// True if a site is one that `judge` can use.
pub spec fn RoughScreen.can_judge(self, site: Site) -> Bool {
  @grid.fits(site) and not site.siting.is_turned and site.siting.is_by_gaps == (@dot is :line)
}

fn Thickness.new(screen: Screen) -> Thickness {
  proved require screen.is_moderate()

  claim result.is_of(screen)

  (exact_pixel, thickest_line) = screen.line_steps()
  (pixel_tone, line_tone) = (exact_pixel / F64(cell / solid), thickest_line / F64(cell / solid))
  proof line_steps_are_near(screen)
  Thickness.of(pixel_tone, line_tone)
}

fn Thickness.of(pixel_tone: F64, line_tone: F64) -> Thickness {
  proved require 3.999 <= pixel_tone <= 4300.001, 13_000.0 <= line_tone <= 19_100.0

  claim result.is_scaled(pixel_tone, line_tone)

  pixel = power_within((pixel_tone - 1.0).to_int_clamped(1, solid))
  scale = F64(pixel) / pixel_tone
  gap_pixels = ((F64(solid) - line_tone) / pixel_tone).floor()
  spec unit = Unit { scale, gap_pixels: gap_pixels.to_int_clamped(0, 65_535) }
  proof scale_is_moderate(pixel, pixel_tone)
  proof whole_gap_is_near(pixel_tone, line_tone)
  thickness = Thickness {
    unit: proof_only(unit),
    per_tone: nearest(65_536.0 * scale),
    pixel: u16(pixel),
    whole_cell: nearest(F64(solid) * scale),
    thickest_gap: nearest((F64(solid) - line_tone) * scale),
    thickest_line_tone: nearest(line_tone),
    whole_gap_tone: nearest(gap_pixels * pixel_tone),
  }

  proof rounding_is_kept(
    thickness.whole_gap_tone,
    gap_pixels * pixel_tone,
    F64(unit.gap_pixels) * pixel_tone,
  )
  proof is_scaled_by_parts(thickness, pixel_tone, line_tone)
  thickness
}

// The largest power of two that's at most a number.
fn power_within(number: Int) -> Int {
  require 2 <= number < 8192

  claim is_power(result), result <= number < 2 * result

  1 << (number.bit_width() - 1)
}

fn nearest(number: F64) -> u16 {
  claim if -1e6 <= number <= 1e6 { is_nearest(result, number) }

  u16(number.round().to_int(0, 65_535) else panic("it fits a lane"))
}

// Returns none if the cells are too narrow for a grid, or so wide that a pixel is only a few steps
// of tone.
pub fn RoughScreen.of(screen: Screen) -> RoughScreen? {
  claim if result is some(rough) { rough.grid.screen == screen }

  if screen.step.u.abs() + screen.step.v.abs() < 8 * cell / solid { return none }
  RoughScreen { grid: try Grid.of(screen), dot: screen.dot, thickness: Thickness(screen) }
}

// A round dot's threshold, by the square of its radius, where 8,192 is a radius of 1. Its graph is
// straight up to there, and is cut into 31 straight pieces beyond.
type Chords { starts: Row, slopes: Row }

const whole_circle = 8192
const piece_size = 272

inline fn Chords.at(self, square: u16) -> u16 {
  piece = high_product(square.saturating_sub(whole_circle - piece_size), 65_536 / piece_size + 1)
  look_up(@starts, piece) +% high_product(square +% square, look_up(@slopes, piece))
}

fn exact_round_level(square: Int) -> F64 {
  F64(screen.circle_in_square(F32(square) / F32(whole_circle))) * F64(solid / 2)
}

// Each piece is its chord, raised by half of the graph's bulge.
fn fit_chords() -> Chords {
  var chords = Chords { starts: [0; side], slopes: [0; side] }
  for piece in 0..side {
    first = whole_circle + (piece - 1) * piece_size
    last = min(first + piece_size, 2 * whole_circle)
    slope =
      nearest((exact_round_level(last) - exact_round_level(first)) / F64(last - first) * 32_768.0)
    middle = (first + last) / 2
    start = (
      exact_round_level(first) - F64(first * slope) / 32_768.0 + exact_round_level(middle)
        - F64(middle * slope) / 32_768.0
    ) / 2.0
    (chords.starts[piece], chords.slopes[piece]) = (nearest(max(start + 0.5, 0.0)), slope)
  }

  chords
}

// The build checks every square, so proofs can rely on the fit without knowing how it was found.
type FittedChords = Chords where every square in 0..2 * whole_circle + 1 { it.fits_at(square) }

fn Chords.fits_at(self, square: Int) -> Bool {
  level = @at(u16.wrap(square))
  level <= half and (F64(level) - exact_round_level(square)).abs() <= 6.0
}

const round_chords: FittedChords = fit_chords()

// Each is more than a rough threshold can be from the exact one. Places that are off by 1 account
// for 2, and products that are rounded down for 2 more. A round dot also has its chords' 6.
const diamond_error: u16 = 5
const round_error: u16 = 11

inline fn diamond_level(sum: u16) -> u16 {
  past = sum.saturating_sub(half)
  excess = high_product(past, past)
  high_product(sum, sum) -% excess -% excess
}

inline fn round_level(chords: Chords, u: u16, v: u16, is_in_hole: Bool) -> u16 {
  near_u = if is_in_hole { half -% u } else { u }
  near_v = if is_in_hole { half -% v } else { v }
  filled = chords.at(high_product(near_u, near_u) +% high_product(near_v, near_v))
  if is_in_hole { half -% filled } else { filled }
}

// Returns a pixel's rough threshold, and the sum of its distances from its dot.
inline fn RoughScreen.level_at(
  self,
  dot: Dot,
  chords: FittedChords,
  site: Site,
  row: Lane,
  k: Lane,
) -> (u16, u16) {
  proved require dot == @dot, dot is not :line, @can_judge(site)

  claim @is_near_level(site, row, k, result.0, result.1)

  (along_u, along_v) = @grid.from_dot(site, row, k)
  (u, v) = (along_u.abs(), along_v.abs())
  sum = u.saturating_add(v)
  proof dot_level_is_near(self, chords, site, row, k)
  (if dot is :round { round_level(chords, u, v, sum > half) } else { diamond_level(sum) }, sum)
}

// A round dot's threshold jumps where the dot ends and the hole begins.
inline fn is_at_seam(sum: u16) -> Bool { sum -% (half - 3) <= 6 }

inline fn error_of(dot: Dot) -> u16 {
  if dot is :round { round_error } else { diamond_error }
}

inline fn RoughScreen.judge_dot_row(
  self,
  dot: Dot,
  chords: FittedChords,
  site: Site,
  row: Lane,
  ceilings: Row,
  slack: u16,
) -> Verdict {
  proved require dot == @dot, dot is not :line, @can_judge(site)

  claim @is_right_under(site, row, ceilings, slack, result)

  (error, margin) = (error_of(dot), error_of(dot) + slack)
  var levels: Row = [0; side], sums: Row = [0; side]
  for k in 0..side {
    invariant every j in 0..k { @is_near_level(site, row, j, levels[j], sums[j]) }

    (levels[k], sums[k]) = @level_at(dot, chords, site, row, k)
  }

  Verdict {
    surely: masks.bitmask_x32(k => levels[k] < ceilings[k].saturating_sub(margin)),
    maybe: masks.bitmask_x32(k => levels[k] < ceilings[k] +% error),
    in_doubt: if dot is :round { masks.bitmask_x32(k => is_at_seam(sums[k])) } else { 0 },
  }
}

inline fn RoughScreen.judge_dots(
  self,
  dot: Dot,
  site: Site,
  tile: Tile,
  ceilings: Rows,
  slack: u16,
  edit verdicts: Verdicts,
) {
  proved require dot == @dot, dot is not :line, @can_judge(site)

  claim every row in 0..side {
    @is_right_under(site, row, ceilings[row], slack, verdicts.at(tile, row))
  }

  claim verdicts.same_except(old verdicts, tile)

  chords = round_chords
  for row in 0..side {
    invariant every done in 0..row {
      @is_right_under(site, done, ceilings[done], slack, verdicts.at(tile, done))
    }

    verdicts.put(tile, row, @judge_dot_row(dot, chords, site, row, ceilings[row], slack))
  }
}

// Returns bounds on a thickness, each rounded down to whole pixels. It's given as a tone that may
// be off by 2, and scaling it may lose 1.25 or gain 0.25.
inline fn Thickness.whole_pixels(self, tone: u16) -> (u16, u16) {
  scaled = high_product(tone, @per_tone)
  (scaled.saturating_sub(3) & ~(@pixel -% 1), (scaled +% 4) & ~(@pixel -% 1))
}

// More than is lost or gained in scaling the tone, the dither, the gap's last step and the cell.
const line_error: u16 = 4

// Returns bounds on a pixel's scaled threshold, given its rough distance from the middle of its
// line or its gap.
inline fn Thickness.bounds(self, distance: u16, is_in_gap: Bool, dither: u16) -> (u16, u16) {
  (low, high) = @whole_pixels(distance)
  step = if is_in_gap { min(@pixel, @thickest_gap.saturating_sub(low)) } else { @pixel }
  part = high_product(dither, step)
  (
    if is_in_gap { @whole_cell -% (high +% part) } else { low +% part },
    if is_in_gap { @whole_cell -% (low +% part) } else { high +% part },
  )
}

// A line's threshold jumps where the line ends and the gap begins.
inline fn Thickness.is_at_seam(self, reach: u16) -> Bool {
  reach -% (@thickest_line_tone -% 3) <= 6
}

// Returns bounds on a pixel's scaled threshold, and its distance from the middle of its line.
inline fn RoughScreen.bounds_at(
  self,
  scale: Thickness,
  dithers: Row,
  site: Site,
  row: Lane,
  k: Lane,
) -> (u16, u16, u16) {
  proved require @dot is :line, @can_judge(site)
  proved require identical(scale, @thickness), dithers == site.line_dithers()

  claim @is_bracketed(site, row, k, result.0, result.1, result.2)

  place = @grid.from_line(site, row, k)
  reach = place.abs()
  is_in_gap = reach >= scale.thickest_line_tone

  // The cells are the gaps'. Past a gap's middle, a line has the dither of the next one.
  gap = @grid.lane(site, row, k)
  dither = look_up(dithers, if (place < 0) & (not is_in_gap) { gap +% 1 } else { gap })
  (low, high) = scale.bounds(if is_in_gap { half -% reach } else { reach }, is_in_gap, dither)
  proof line_is_bracketed(self, site, row, k, dither)
  (low, high, reach)
}

inline fn RoughScreen.judge_line_row(
  self,
  scale: Thickness,
  dithers: Row,
  site: Site,
  row: Lane,
  ceilings: Row,
  slack: u16,
) -> Verdict {
  proved require @dot is :line, @can_judge(site)
  proved require identical(scale, @thickness), dithers == site.line_dithers()

  claim @is_right_under(site, row, ceilings, slack, result)

  margin = line_error + slack
  var lows: Row = [0; side]
  var highs: Row = [0; side]
  var tones: Row = [0; side]
  var reaches: Row = [0; side]
  for k in 0..side {
    invariant every j in 0..k {
      @is_bracketed(site, row, j, lows[j], highs[j], reaches[j])
        and tones[j] == scale.scaled(ceilings[j])
    }

    (lows[k], highs[k], reaches[k]) = @bounds_at(scale, dithers, site, row, k)
    tones[k] = high_product(ceilings[k], scale.per_tone)
  }

  verdict = Verdict {
    surely: masks.bitmask_x32(k => highs[k] < tones[k].saturating_sub(margin)),
    maybe: masks.bitmask_x32(k => lows[k] < tones[k] +% line_error),
    in_doubt: masks.bitmask_x32(k => scale.is_at_seam(reaches[k])),
  }

  prove every k in 0..side { @is_right_at(site, row, k, ceilings[k], slack, verdict) } by {
    line_verdict_is_right(
      self,
      site,
      row,
      k,
      lows[k],
      highs[k],
      reaches[k],
      ceilings[k],
      slack,
      verdict,
    )
  }

  verdict
}

inline fn RoughScreen.judge_lines(
  self,
  site: Site,
  tile: Tile,
  ceilings: Rows,
  slack: u16,
  edit verdicts: Verdicts,
) {
  proved require @dot is :line, @can_judge(site)

  claim every row in 0..side {
    @is_right_under(site, row, ceilings[row], slack, verdicts.at(tile, row))
  }

  claim verdicts.same_except(old verdicts, tile)

  (dithers, scale) = (site.line_dithers(), @thickness)
  for row in 0..side {
    invariant every done in 0..row {
      @is_right_under(site, done, ceilings[done], slack, verdicts.at(tile, done))
    }

    verdicts.put(tile, row, @judge_line_row(scale, dithers, site, row, ceilings[row], slack))
  }
}

// Screens a tile in which each pixel's tone is at most its ceiling, and at most `slack` under it.
pub simd fn RoughScreen.judge(
  self,
  site: Site,
  tile: Tile,
  ceilings: Rows,
  slack: u16,
  edit verdicts: Verdicts,
) {
  proved require @can_judge(site)

  claim every row in 0..side {
    @is_right_under(site, row, ceilings[row], slack, verdicts.at(tile, row))
  }

  claim verdicts.same_except(old verdicts, tile)

  simd512.enable()
  match @dot {
    :round => @judge_dots(:round, site, tile, ceilings, slack, edit verdicts)
    :diamond => @judge_dots(:diamond, site, tile, ceilings, slack, edit verdicts)
    :line => @judge_lines(site, tile, ceilings, slack, edit verdicts)
  }
}

// Where all of a tile is light, its pattern is only dots or lines, and where all of it is dark,
// only holes or gaps. Either is a *spot*, which takes far fewer steps to screen.
pub type Spots {
  pub readonly tiles: Tiles,      // those of a block that have only spots
  pub readonly are_clear: Tiles,  // those whose spots are holes or gaps
  pub readonly tones: ProofOnly<Planes>,
  sizes: Ceilings,
}

// A spot's size is compared in a unit of its own. A pixel's rough size is its exact one plus
// `bias`, to within `error`.
data SpotUnit { largest_inked: F32, largest_clear: F32, per_tone: F32, bias: F32, error: F32 }

inline fn RoughScreen.spot_unit(self) -> SpotUnit {
  (largest_inked, largest_clear, per_tone, bias, error): (F32, F32, F32, F32, F32) = match @dot {
    :round => (F32(F64(solid) * pi / 8.0), F32(F64(solid) * pi / 8.0), F32(2.0 / pi), -1.0, 2.2)
    :diamond => (F32(solid / 2), F32(solid / 2), 1.0, -0.5, 2.6)
    :line => (
      F32(@thickness.thickest_line_tone),
      F32(@thickness.whole_gap_tone),
      F32(@thickness.per_tone) / 65_536.0,
      -0.5,
      0.8,
    )
  }

  SpotUnit { largest_inked, largest_clear, per_tone, bias, error }
}

inline fn SpotUnit.is_light(self, tones: Plane) -> Bool { tones.highest() < @largest_inked - 2.0 }

inline fn SpotUnit.is_dark(self, tones: Plane) -> Bool {
  F32(solid) - tones.lowest() < @largest_clear - 2.0
}

inline fn SpotUnit.sizes(self, tones: Plane, is_dark: Bool) -> Plane {
  start = if is_dark { @bias + @per_tone * F32(solid) } else { @bias }
  size = tones.scaled(start, if is_dark { -@per_tone } else { @per_tone })
  Plane { ..size, error: size.error + @error }
}

// Returns the spots of a block with these tones.
pub simd fn RoughScreen.spots(self, tones: Planes) -> Spots {
  claim identical(result.tones, tones), @has_spots(result)

  simd512.enable()
  unit = @spot_unit()
  light = masks.bitmask_x16(tile => unit.is_light(tones.at(tile)))
  dark = masks.bitmask_x16(tile => unit.is_dark(tones.at(tile)))
  sizes = Planes.by(tile => unit.sizes(tones.at(tile), has(dark, tile)))
  spots = Spots {
    tiles: light | dark,
    are_clear: dark,
    tones: proof_only(tones),
    sizes: sizes.ceilings(),
  }

  prove every tile in 0..block_tiles { @has_spot(spots, tile) } by {
    prove identical(sizes.at(tile), unit.sizes(tones.at(tile), has(dark, tile)))
  }

  spots
}

// True if a site is the one for a tile that has these spots, or has none.
pub spec fn RoughScreen.suits(self, site: Site, spots: Spots, tile: Tile) -> Bool {
  @grid.fits(site)
    and site.siting.is_turned == has(spots.are_clear, tile)
    and site.siting.is_by_gaps
      == (@grid.screen.dot is :line and (has(spots.are_clear, tile) or not has(spots.tiles, tile)))
}

// Finds the sites of some tiles of the block at x and y, which has these spots.
pub fn RoughScreen.find_sites(
  self,
  x: Start,
  y: Start,
  tiles: Tiles,
  spots: Spots,
  edit sites: Sites,
) {
  claim every tile in 0..block_tiles {
    if has(tiles, tile) {
      @suits(sites[tile], spots, tile)
        and sites[tile].siting.x == x + tile * side
        and sites[tile].siting.y == y
    }
  }

  @grid.find_sites(x, y, tiles, spots.are_clear, spots.tiles & ~spots.are_clear, edit sites)
}

inline fn square_of(place: i16) -> u16 { u16.wrap((i32(place) * i32(place)) >> 16) }

// Returns bounds on the size at which a spot reaches a pixel. `parts` has what each cell's dither
// adds to a line.
inline fn RoughScreen.spot_bounds(
  self,
  dot: Dot,
  scale: Thickness,
  parts: Row,
  site: Site,
  row: Lane,
  k: Lane,
) -> (u16, u16) {
  proved require dot == @dot, identical(scale, @thickness), @has_parts(site, parts)

  claim result == @spot_bounds_at(site, row, k)

  if dot is :line {
    (low, high) = scale.whole_pixels(@grid.from_line(site, row, k).abs())
    part = look_up(parts, @grid.lane(site, row, k))
    (low | part, high | part)
  } else {
    (u, v) = @grid.from_dot(site, row, k)
    sum = u.abs().saturating_add(v.abs())
    level = if dot is :round { square_of(u) +% square_of(v) } else { high_product(sum, sum) }
    (level, level)
  }
}

// True if a verdict is right for any tones that a plane admits in a row.
pub spec fn RoughScreen.is_right_near(
  self,
  site: Site,
  row: Lane,
  tones: Plane,
  verdict: Verdict,
) -> Bool {
  opaque

  every k in 0..side {
    every tone in 0..solid + 1 {
      if tones.admits(row, k, tone) { @is_right(site, row, k, tone, verdict) }
    }
  }
}

inline fn RoughScreen.judge_spot_row(
  self,
  dot: Dot,
  scale: Thickness,
  parts: Row,
  site: Site,
  row: Lane,
  size: Ceiling,
  middle: Row,
) -> Verdict {
  proved require dot == @dot,
    identical(scale, @thickness),
    @has_parts(site, parts),
    size.has_middle(middle)

  claim @compares_sizes(site, row, size, result)

  var lows: Row = [0; side], highs: Row = [0; side], sizes: Row = [0; side]
  for k in 0..side {
    invariant every j in 0..k {
      (lows[j], highs[j]) == @spot_bounds_at(site, row, j) and sizes[j] == size.value_at(row, j)
    }

    (lows[k], highs[k]) = @spot_bounds(dot, scale, parts, site, row, k)
    sizes[k] = size.at(middle, row, k)
  }

  Verdict {
    surely: masks.bitmask_x32(k => highs[k] < sizes[k].saturating_sub(size.slack)),
    maybe: masks.bitmask_x32(k => lows[k] < sizes[k]),
    in_doubt: 0,
  }
}

inline fn RoughScreen.judge_spots_of(
  self,
  dot: Dot,
  site: Site,
  tile: Tile,
  spots: Spots,
  edit verdicts: Verdicts,
) {
  proved require dot == @dot

  claim every row in 0..side {
    @compares_sizes(site, row, spots.sizes.at(tile), verdicts.at(tile, row))
  }

  claim verdicts.same_except(old verdicts, tile)

  (dithers, scale) = (site.line_dithers(), @thickness)
  var parts: Row = [0; side]
  for k in 0..side { parts[k] = high_product(dithers[k], scale.pixel) }
  size = spots.sizes.at(tile)
  middle = size.middle()
  prove @has_parts(site, parts)
  for row in 0..side {
    invariant every done in 0..row { @compares_sizes(site, done, size, verdicts.at(tile, done)) }

    verdicts.put(tile, row, @judge_spot_row(dot, scale, parts, site, row, size, middle))
  }
}

// Screens one of the tiles that have only spots. A pixel that's in a spot counts as inked.
pub simd fn RoughScreen.judge_spots(
  self,
  site: Site,
  tile: Tile,
  spots: Spots,
  edit verdicts: Verdicts,
) {
  proved require @has_spots(spots), has(spots.tiles, tile), @suits(site, spots, tile)

  claim every row in 0..side {
    @is_right_near(site, row, spots.tones.at(tile), verdicts.at(tile, row))
  }

  claim verdicts.same_except(old verdicts, tile)

  simd512.enable()
  match @dot {
    :round => @judge_spots_of(:round, site, tile, spots, edit verdicts)
    :diamond => @judge_spots_of(:diamond, site, tile, spots, edit verdicts)
    :line => @judge_spots_of(:line, site, tile, spots, edit verdicts)
  }

  prove every row in 0..side {
    @is_right_near(site, row, spots.tones.at(tile), verdicts.at(tile, row))
  } by {
    spot_row_is_right(self, site, spots, tile, row, verdicts.at(tile, row))
  }
}

// Puts in doubt the pixels that may have been judged in the wrong cell. It follows either `judge`.
pub fn RoughScreen.doubt_edges(self, site: Site, tile: Tile, edit verdicts: Verdicts) {
  claim every row in 0..side {
    @doubts_edges(site, row, (old verdicts).at(tile, row), verdicts.at(tile, row))
  }

  claim verdicts.same_except(old verdicts, tile)

  @grid.mark_edges(site, tile, edit verdicts.in_doubt)
}

// True if `after` allows all that `before` does, and any answer at the edge of a cell.
pub spec fn RoughScreen.doubts_edges(
  self,
  site: Site,
  row: Lane,
  before: Verdict,
  after: Verdict,
) -> Bool {
  opaque

  after.surely == before.surely and after.maybe == before.maybe and every k in 0..side {
    has_bit(after.in_doubt, k) == (has_bit(before.in_doubt, k) or @grid.is_at_edge(site, row, k))
  }
}
