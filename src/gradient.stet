// Gradients, which give each pixel a position from 0 to `end`. A ramp turns that into a tone.
part proofs/gradient

import cpu/simd512
import ./geometry { Coordinate, Extent, Point }
import ./plane { Plane, Planes, from_middle }
import ./tile { Lane, Points, Start, Tile, block_tiles, max_points, half_span, reach, side }

pub const end = 1 << 24

// A pixel before the start is at -1, so that a ramp can have a hard edge at 0.
pub type Position = i32 where -1 <= it <= end

pub data Axis { from: Point, to: Point } where from != to

pub type Gradient = linear(Axis) | radial(center: Point, radius: Extent)

// The position of the pixel in column x and row y.
pub spec fn Gradient.position_at(self, x: Int, y: Int) -> Position {
  opaque

  exact = match self {
    :linear(axis) => {
      (per_column, per_row) = axis.steps()
      past(axis.from.x, x) * per_column + past(axis.from.y, y) * per_row
    }
    :radial(center, radius) => {
      (across, down) = (past(center.x, x), past(center.y, y))
      (across * across + down * down).sqrt() * (F32(end) / F32(radius))
    }
  }

  Position(exact.to_int_clamped(-1, end))
}

spec fn past(origin: Int, pixel: Int) -> F32 { F32(i32.wrap(pixel - origin)) + 0.5 }

// The distance from a coordinate to the center of a pixel.
inline fn offset(pixel: i32, origin: Coordinate) -> F32 { F32(pixel -% i32(origin)) + 0.5 }

inline fn to_position(exact: F32) -> Position { Position(exact.to_int_clamped(-1, end)) }

// What a pixel to the right and a pixel down add to the position.
inline fn Axis.steps(self) -> (F32, F32) {
  (run, rise) = (@to.x - @from.x, @to.y - @from.y)
  scale = F64(end) / F64(run * run + rise * rise)
  (F32(F64(run) * scale), F32(F64(rise) * scale))
}

// Finds the position of each pixel, whose column and row `pixel` gives.
inline fn Gradient.locate(self, edit positions: [Position], pixel: fn(i32) -> (i32, i32)) {
  require positions.size <= side * side

  claim every at in 0..positions.size {
    positions[at] == @position_at(pixel(i32(at)).0, pixel(i32(at)).1)
  }

  match self {
    :linear(axis) => {
      (per_column, per_row) = axis.steps()
      for at in 0..positions.size {
        (x, y) = pixel(i32(at))
        positions[at] =
          to_position(offset(x, axis.from.x) * per_column + offset(y, axis.from.y) * per_row)
      }
    }
    :radial(center, radius) => {
      scale = F32(end) / F32(radius)
      for at in 0..positions.size {
        (x, y) = pixel(i32(at))
        (across, down) = (offset(x, center.x), offset(y, center.y))
        positions[at] = to_position((across * across + down * down).sqrt() * scale)
      }
    }
  }
}

// Finds the positions of a tile's first pixels, row by row.
pub simd fn Gradient.locate_tile(self, x: Start, y: Start, edit positions: [Position]) {
  require positions.size <= side * side

  claim every at in 0..positions.size {
    positions[at] == @position_at(x + at % side, y + at / side)
  }

  simd512.enable()
  @locate(edit positions, at => (i32(x) + (at & 31), i32(y) + (at >> 5)))
}

pub inline fn Gradient.locate_points(self, points: Points, edit positions: [Position; max_points]) {
  claim every at in 0..max_points { positions[at] == @position_at(points.xs[at], points.ys[at]) }

  @locate(edit positions, at => (points.xs[at], points.ys[at]))
}

// F32 rounds a position and its plane fewer than 32 times in all, each time by up to 2^-24 of the
// sizes that go into them. A position then loses its fraction.
inline fn rounding(size: F32) -> F32 { 1.01 + size * (1.0 / 524_288.0) }

// The distance from a coordinate to the center of a block's tile.
inline fn to_center(start: Start, tile: Tile, origin: Coordinate) -> F32 {
  F32(i32(start + side / 2 - origin) + i32.wrap(tile) *% side)
}

// The plane of a linear gradient's tile, whose center is `across` and `down` from its start.
inline fn linear_plane(across: F32, down: F32, per_column: F32, per_row: F32) -> Plane {
  size = (across.abs() + half_span) * per_column.abs() + (down.abs() + half_span) * per_row.abs()
  Plane { center: across * per_column + down * per_row, per_column, per_row, error: rounding(size) }
}

// A cone is above its tangent, by at most twice `bend`. Near its tip, the plane is level.
inline fn radial_plane(across: F32, down: F32, scale: F32) -> Plane {
  distance = (across * across + down * down).sqrt()
  is_near_tip = distance < 2.0 * reach
  bend = if is_near_tip { 0.0 } else { scale * (reach * reach / 4.0) / (distance - reach) }
  per_pixel = if is_near_tip { 0.0 } else { scale / distance }
  Plane {
    center: distance * scale + bend,
    per_column: across * per_pixel,
    per_row: down * per_pixel,
    error: (if is_near_tip { reach * scale } else { bend }) + rounding((distance + reach) * scale),
  }
}

// True if a pixel's position is within a plane's error, with room for six more roundings, or else
// would be if it hadn't been limited to -1 or `end`.
pub spec fn is_located(plane: Plane, row: Lane, k: Lane, position: Position) -> Bool {
  opaque

  (value, leeway) = (plane.value_at(row, k), F64(plane.error) - 3.6e-7 * magnitude_of(plane))
  plane.center.abs() <= 1e16
    and plane.per_column.abs() <= 1e8
    and plane.per_row.abs() <= 1e8
    and 1.0 <= plane.error <= 1e16
    and (position == -1 or F64(Int(position)) <= value + leeway)
    and (position == end or F64(Int(position)) >= value - leeway)
}

// No position in a plane's tile is further than this from 0.
pub spec fn magnitude_of(plane: Plane) -> F64 {
  F64(plane.center.abs())
    + 15.5 * (F64(plane.per_column.abs()) + F64(plane.per_row.abs()))
    + F64(plane.error)
}

// True if a plane is near the position of each pixel in the tile at x and y.
pub spec fn Gradient.is_near(self, plane: Plane, x: Int, y: Int) -> Bool {
  opaque

  every row in 0..side {
    every k in 0..side { is_located(plane, row, k, @position_at(x + k, y + row)) }
  }
}

// Returns the planes of a block's positions, as they are before they're limited to -1 and `end`.
pub inline fn Gradient.planes(self, x: Start, y: Start) -> Planes {
  claim every tile in 0..block_tiles { @is_near(result.at(tile), x + tile * side, y) }

  planes = match self {
    :linear(axis) => {
      (per_column, per_row) = axis.steps()
      down = to_center(y, 0, axis.from.y)
      Planes.by(tile => linear_plane(to_center(x, tile, axis.from.x), down, per_column, per_row))
    }
    :radial(center, radius) => {
      scale = F32(end) / F32(radius)
      down = to_center(y, 0, center.y)
      Planes.by(tile => radial_plane(to_center(x, tile, center.x), down, scale))
    }
  }

  prove every tile in 0..block_tiles { @is_near(planes.at(tile), x + tile * side, y) } by {
    prove identical(planes.at(tile), @plane_at(x, y, tile))
    plane_is_near(self, x, y, tile)
  }

  planes
}
