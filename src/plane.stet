// Over one tile, a gradient is nearly always close to a plane, which is far cheaper to work out.
import arrays
import ./tile { Row, half_span, side }

// Each pixel's true value is within `error` of the plane.
pub data Plane { center: F64, per_column: F64, per_row: F64, error: F64 }

pub inline fn Plane.level(value: F64) -> Plane {
  Plane { center: value, per_column: 0.0, per_row: 0.0, error: 0.0 }
}

// The furthest that a pixel's true value is from the center's.
pub inline fn Plane.spread(self) -> F64 {
  half_span * (@per_column.abs() + @per_row.abs()) + @error
}

pub inline fn Plane.lowest(self) -> F64 { @center - @spread() }

pub inline fn Plane.highest(self) -> F64 { @center + @spread() }

// The plane of `start + factor * value`.
pub inline fn Plane.scaled(self, start: F64, factor: F64) -> Plane {
  Plane {
    center: start + factor * @center,
    per_column: factor * @per_column,
    per_row: factor * @per_row,
    error: factor.abs() * @error,
  }
}

// A plane in 16-bit lanes. It's never below a true value, and is at most `slack` above it.
pub type Ceiling { center: u16, per_column: i16, per_row: i16, pub readonly slack: u16 }

// A slope is in 32nds, and a pixel's distance from the center is in 2,048ths.
pub const max_slope = 1000.0
const distances: [i16; side] = arrays.filled_by(k => i16((2 * k - (side - 1)) * 1024))
const row_distances: [[i16; side]; side] = arrays.filled_by(row => [distances[row]; side])

inline fn to_lane(number: F64) -> u16 { u16.wrap(number.to_int_clamped(0, 65_535)) }

inline fn to_slope(slope: F64) -> i16 { i16.wrap(to_lane(32.0 * slope + 32_768.5) ^ 32_768) }

// The plane's slopes have to be under `max_slope`, and its true values have to fit in a lane with
// room for the slack.
pub inline fn Plane.ceiling(self) -> Ceiling {
  // Each of the two products is rounded down, and its slope's rounding moves it by under 0.25.
  (lost, gained) = if @per_column == 0.0 and @per_row == 0.0 { (0.0, 0.0) } else { (2.5, 0.5) }
  center = (@center + @error + lost).ceil()
  Ceiling {
    center: to_lane(center),
    per_column: to_slope(@per_column),
    per_row: to_slope(@per_row),
    slack: to_lane((center - @center + @error + gained).ceil()),
  }
}

inline fn rise(distance: i16, slope: i16) -> u16 { u16.wrap((i32(distance) * i32(slope)) >> 16) }

// The ceiling halfway down the tile.
pub inline fn Ceiling.middle(self) -> Row {
  var middle: Row = [0; side]
  for k in 0..side { middle[k] = @center +% rise(distances[k], @per_column) }
  middle
}

pub inline fn Ceiling.at(self, middle: Row, row: Int, k: Int) -> u16 {
  middle[k] +% rise(row_distances[row][k], @per_row)
}
