// Over one tile, a gradient is nearly always close to a plane, which is far cheaper to work out.
part proofs/plane

import ./tile { Lane, Row, Tile, block_tiles, half_span, per_lane, side }
import ./tone { Tone, solid }

// Each pixel's true value is within `error` of the plane.
pub data Plane { center: F32, per_column: F32, per_row: F32, error: F32 }

pub inline fn Plane.level(value: F32) -> Plane {
  Plane { center: value, per_column: 0.0, per_row: 0.0, error: 0.0 }
}

// The error of a plane that says nothing about its tile.
pub const unknown: F32 = 1.0e9

pub inline fn Plane.unknown() -> Plane { Plane { ..Plane.level(0.0), error: unknown } }

// Past this, so many pixels would be unsure that it's quicker to work out all of their tones.
pub const max_error: F32 = 400.0

// How far a column or a row of a tile is from its center.
pub spec fn from_middle(lane: Lane) -> F64 {
  opaque

  claim -15.5 <= result <= 15.5, (result - (F64(lane) - 15.5)).abs() <= 1e-12

  F64(lane) - 15.5
}

// The plane's value at a pixel, with next to no rounding.
pub spec fn Plane.value_at(self, row: Lane, k: Lane) -> F64 {
  opaque

  F64(@center) + from_middle(k) * F64(@per_column) + from_middle(row) * F64(@per_row)
}

// True if a plane of tones is unknown, or is gentle and near enough to have a ceiling.
pub spec fn Plane.is_of_tones(self) -> Bool {
  opaque

  -401.0 <= @center <= 33_200.0
    and @per_column.abs() + @per_row.abs() < max_slope
    and (@error == unknown
      or 0.0 <= @error <= max_error
        and F64(@center) + F64(@error) >= -0.01
        and F64(@center) - F64(@error) <= 32_768.01)
}

// True if a pixel may have this tone. The small allowance is for rounding, and since tones are
// whole numbers, it changes no comparison of them.
pub spec fn Plane.admits(self, row: Lane, k: Lane, tone: Int) -> Bool {
  opaque

  @is_of_tones()
    and 0 <= tone <= solid
    and (F64(tone) - @value_at(row, k)).abs() <= F64(@error) + 0.005
}

// True if it's near enough to its tones, and level enough, to be worth having.
pub inline fn Plane.is_gentle(self) -> Bool {
  (@error <= max_error) & (@per_column.abs() + @per_row.abs() < max_slope)
}

// True if a pixel's tone is within the error.
pub spec fn Plane.is_near(self, row: Lane, k: Lane, tone: Int) -> Bool {
  opaque

  0.0 <= @error
    and @center.abs() <= 1e5
    and (F64(tone) - @value_at(row, k)).abs() <= F64(@error) + 0.005
}

// The furthest that a pixel's true value is from the center's.
inline fn Plane.spread(self) -> F32 { half_span * (@per_column.abs() + @per_row.abs()) + @error }

pub inline fn Plane.lowest(self) -> F32 { @center - @spread() }

pub inline fn Plane.highest(self) -> F32 { @center + @spread() }

// The plane of `start + factor * value`.
pub inline fn Plane.scaled(self, start: F32, factor: F32) -> Plane {
  Plane {
    center: start + factor * @center,
    per_column: factor * @per_column,
    per_row: factor * @per_row,
    error: factor.abs() * @error,
  }
}

// A plane for each tile of a block. They start out level at 0.
pub type Planes {
  center: [F32; block_tiles] = [0.0; block_tiles],
  per_column: [F32; block_tiles] = [0.0; block_tiles],
  per_row: [F32; block_tiles] = [0.0; block_tiles],
  error: [F32; block_tiles] = [0.0; block_tiles],
}

pub inline fn Planes.by(plane_of: fn(Tile) -> Plane) -> Planes {
  claim every tile in 0..block_tiles { identical(result.at(tile), plane_of(tile)) }

  var center = [F32(0); block_tiles], per_column = center, per_row = center, error = center
  for tile in 0..block_tiles {
    one = plane_of(tile)
    (center[tile], per_column[tile]) = (one.center, one.per_column)
    (per_row[tile], error[tile]) = (one.per_row, one.error)
  }

  Planes { center, per_column, per_row, error }
}

pub inline fn Planes.at(self, tile: Tile) -> Plane {
  Plane {
    center: @center[tile],
    per_column: @per_column[tile],
    per_row: @per_row[tile],
    error: @error[tile],
  }
}

// A plane in 16-bit lanes. It's never below a true value, and is at most `slack` above it.
pub type Ceiling { center: u16, per_column: i16, per_row: i16, pub readonly slack: u16 }

// A slope is in 32nds, and a pixel's distance from the center is in 2,048ths.
pub const max_slope: F32 = 1000.0
const distances: [i16; side] = per_lane(i16(0), k => i16((2 * k - (side - 1)) * 1024))
const row_distances: [[i16; side]; side] = per_lane(distances, row => [distances[row]; side])

// A ceiling for each tile of a block.
pub type Ceilings {
  center: [i32; block_tiles],
  per_column: [i32; block_tiles],
  per_row: [i32; block_tiles],
  slack: [i32; block_tiles],
}

// The slack of a ceiling whose plane is unknown.
pub const endless_slack: u16 = 65_535

inline fn to_lane(number: F32) -> i32 { i32(number.to_int_clamped(0, endless_slack)) }

inline fn to_slope(slope: F32) -> i32 { to_lane(32.0 * slope + 32_768.5) - 32_768 }

// Returns a ceiling's center and slack. Each of its two products is rounded down, and its slope's
// rounding moves it by under 0.25.
inline fn Plane.raised(self) -> (i32, i32) {
  is_level = @per_column.abs() + @per_row.abs() == 0.0
  (lost, gained) = if is_level { (F32(0), F32(0)) } else { (F32(2.5), F32(0.5)) }
  raised = (@center + @error + lost).ceil()
  (to_lane(raised), to_lane((raised - @center + @error + gained).ceil()))
}

pub spec fn Plane.ceiling(self) -> Ceiling {
  opaque

  Ceiling {
    center: u16.wrap(@raised().0),
    per_column: i16.wrap(to_slope(@per_column)),
    per_row: i16.wrap(to_slope(@per_row)),
    slack: u16.wrap(@raised().1),
  }
}

// A known plane's slopes have to be under `max_slope`, and its true values have to fit in a lane
// with room for the slack.
pub inline fn Planes.ceilings(self) -> Ceilings {
  claim every tile in 0..block_tiles { result.at(tile) == @at(tile).ceiling() }

  var center = [i32(0); block_tiles], per_column = center, per_row = center, slack = center
  for tile in 0..block_tiles {
    one = @at(tile)
    (center[tile], slack[tile]) = one.raised()
    (per_column[tile], per_row[tile]) = (to_slope(one.per_column), to_slope(one.per_row))
  }

  Ceilings { center, per_column, per_row, slack }
}

pub inline fn Ceilings.at(self, tile: Tile) -> Ceiling {
  Ceiling {
    center: u16.wrap(@center[tile]),
    per_column: i16.wrap(@per_column[tile]),
    per_row: i16.wrap(@per_row[tile]),
    slack: u16.wrap(@slack[tile]),
  }
}

inline fn rise(distance: i16, slope: i16) -> u16 { u16.wrap((i32(distance) * i32(slope)) >> 16) }

pub spec fn Ceiling.value_at(self, row: Lane, k: Lane) -> u16 {
  opaque

  @center
    +% rise(i16((2 * k - 31) * 1024), @per_column)
    +% rise(i16((2 * row - 31) * 1024), @per_row)
}

// True if a pixel's value is at most the ceiling, and at most the slack under it.
pub spec fn Ceiling.bounds(self, row: Lane, k: Lane, value: Int) -> Bool {
  value <= @value_at(row, k) <= value + @slack
}

// The ceiling halfway down the tile.
pub inline fn Ceiling.middle(self) -> Row {
  claim @has_middle(result)

  var middle: Row = [0; side]
  for k in 0..side { middle[k] = @center +% rise(distances[k], @per_column) }
  middle
}

pub spec fn Ceiling.has_middle(self, middle: Row) -> Bool {
  every k in 0..side { middle[k] == @center +% rise(distances[k], @per_column) }
}

pub inline fn Ceiling.at(self, middle: Row, row: Lane, k: Lane) -> u16 {
  claim if @has_middle(middle) { result == @value_at(row, k) }

  prove row_distances[row][k] == (2 * row - 31) * 1024
  middle[k] +% rise(row_distances[row][k], @per_row)
}
