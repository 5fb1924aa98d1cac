// Over one tile, a gradient is nearly always close to a plane, which is far cheaper to work out.
import ./tile { Row, Tile, block_tiles, half_span, per_lane, side }

// Each pixel's true value is within `error` of the plane. Unless the plane is level, that leaves
// room for the rounding of the few sums below.
pub data Plane { center: F32, per_column: F32, per_row: F32, error: F32 }

pub inline fn Plane.level(value: F32) -> Plane {
  Plane { center: value, per_column: 0.0, per_row: 0.0, error: 0.0 }
}

// The error of a plane that says nothing about its tile.
pub const unknown: F32 = 1.0e9

// The furthest that a pixel's true value is from the center's.
inline fn Plane.spread(self) -> F32 { half_span * (@per_column.abs() + @per_row.abs()) + @error }

pub inline fn Plane.lowest(self) -> F32 { @center - @spread() }

pub inline fn Plane.highest(self) -> F32 { @center + @spread() }

// The plane of `start + factor * value`.
pub inline fn Plane.scaled(self, start: F32, factor: F32) -> Plane {
  Plane {
    center: start + factor * @center,
    per_column: factor * @per_column,
    per_row: factor * @per_row,
    error: factor.abs() * @error,
  }
}

// A plane for each tile of a block. They start out level at 0.
pub type Planes {
  center: [F32; block_tiles] = [0.0; block_tiles],
  per_column: [F32; block_tiles] = [0.0; block_tiles],
  per_row: [F32; block_tiles] = [0.0; block_tiles],
  error: [F32; block_tiles] = [0.0; block_tiles],
}

pub inline fn Planes.by(plane_of: fn(Tile) -> Plane) -> Planes {
  var center = [F32(0); block_tiles], per_column = center, per_row = center, error = center
  for tile in 0..block_tiles {
    one = plane_of(tile)
    (center[tile], per_column[tile]) = (one.center, one.per_column)
    (per_row[tile], error[tile]) = (one.per_row, one.error)
  }

  Planes { center, per_column, per_row, error }
}

pub inline fn Planes.at(self, tile: Tile) -> Plane {
  Plane {
    center: @center[tile],
    per_column: @per_column[tile],
    per_row: @per_row[tile],
    error: @error[tile],
  }
}

// A plane in 16-bit lanes. It's never below a true value, and is at most `slack` above it.
pub type Ceiling { center: u16, per_column: i16, per_row: i16, pub readonly slack: u16 }

// A slope is in 32nds, and a pixel's distance from the center is in 2,048ths.
pub const max_slope: F32 = 1000.0
const distances: [i16; side] = per_lane(i16(0), k => i16((2 * k - (side - 1)) * 1024))
const row_distances: [[i16; side]; side] = per_lane(distances, row => [distances[row]; side])

// A ceiling for each tile of a block.
pub type Ceilings {
  center: [i32; block_tiles],
  per_column: [i32; block_tiles],
  per_row: [i32; block_tiles],
  slack: [i32; block_tiles],
}

// The slack of a ceiling whose plane is unknown.
pub const endless_slack: u16 = 65_535

inline fn to_lane(number: F32) -> i32 { i32(number.to_int_clamped(0, endless_slack)) }

inline fn to_slope(slope: F32) -> i32 { to_lane(32.0 * slope + 32_768.5) - 32_768 }

// A known plane's slopes have to be under `max_slope`, and its true values have to fit in a lane
// with room for the slack.
pub inline fn Planes.ceilings(self) -> Ceilings {
  var center = [i32(0); block_tiles], per_column = center, per_row = center, slack = center
  for tile in 0..block_tiles {
    // Each of the two products is rounded down, and its slope's rounding moves it by under 0.25.
    one = @at(tile)
    is_level = one.per_column.abs() + one.per_row.abs() == 0.0
    (lost, gained) = if is_level { (F32(0), F32(0)) } else { (F32(2.5), F32(0.5)) }
    raised = (one.center + one.error + lost).ceil()
    (center[tile], slack[tile]) =
      (to_lane(raised), to_lane((raised - one.center + one.error + gained).ceil()))
    (per_column[tile], per_row[tile]) = (to_slope(one.per_column), to_slope(one.per_row))
  }

  Ceilings { center, per_column, per_row, slack }
}

pub inline fn Ceilings.at(self, tile: Tile) -> Ceiling {
  Ceiling {
    center: u16.wrap(@center[tile]),
    per_column: i16.wrap(@per_column[tile]),
    per_row: i16.wrap(@per_row[tile]),
    slack: u16.wrap(@slack[tile]),
  }
}

inline fn rise(distance: i16, slope: i16) -> u16 { u16.wrap((i32(distance) * i32(slope)) >> 16) }

// The ceiling halfway down the tile.
pub inline fn Ceiling.middle(self) -> Row {
  var middle: Row = [0; side]
  for k in 0..side { middle[k] = @center +% rise(distances[k], @per_column) }
  middle
}

pub inline fn Ceiling.at(self, middle: Row, row: Int, k: Int) -> u16 {
  middle[k] +% rise(row_distances[row][k], @per_row)
}
