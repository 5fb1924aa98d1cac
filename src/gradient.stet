// Gradients, which give each pixel a position from 0 to `end`. A ramp turns that into a tone.
import cpu/simd512
import ./geometry { Coordinate, Extent, Point }
import ./plane { Plane, Planes }
import ./tile { Points, Start, max_points, half_span, reach, side }

pub const end = 1 << 24

// A pixel before the start is at -1, so that a ramp can have a hard edge at 0.
pub type Position = i32 where -1 <= it <= end

pub data Axis { from: Point, to: Point } where from != to

pub type Gradient = linear(Axis) | radial(center: Point, radius: Extent)

// The position of the pixel in column x and row y.
pub spec fn Gradient.position_at(self, x: Int, y: Int) -> Position {
  opaque

  exact = match self {
    :linear(axis) => {
      (per_column, per_row) = axis.steps()
      past(axis.from.x, x) * per_column + past(axis.from.y, y) * per_row
    }
    :radial(center, radius) => {
      (across, down) = (past(center.x, x), past(center.y, y))
      (across * across + down * down).sqrt() * (F32(end) / F32(radius))
    }
  }

  Position(exact.to_int_clamped(-1, end))
}

spec fn past(origin: Int, pixel: Int) -> F32 { F32(i32.wrap(pixel - origin)) + 0.5 }

// The distance from a coordinate to the center of a pixel.
inline fn offset(pixel: i32, origin: Coordinate) -> F32 { F32(pixel -% i32(origin)) + 0.5 }

inline fn to_position(exact: F32) -> Position { Position(exact.to_int_clamped(-1, end)) }

// What a pixel to the right and a pixel down add to the position.
inline fn Axis.steps(self) -> (F32, F32) {
  (run, rise) = (@to.x - @from.x, @to.y - @from.y)
  scale = F64(end) / F64(run * run + rise * rise)
  (F32(F64(run) * scale), F32(F64(rise) * scale))
}

// Finds the position of each pixel, whose column and row `pixel` gives.
inline fn Gradient.locate(self, edit positions: [Position], pixel: fn(i32) -> (i32, i32)) {
  require positions.size <= side * side

  claim every at in 0..positions.size {
    positions[at] == @position_at(pixel(i32(at)).0, pixel(i32(at)).1)
  }

  match self {
    :linear(axis) => {
      (per_column, per_row) = axis.steps()
      for at in 0..positions.size {
        (x, y) = pixel(i32(at))
        positions[at] =
          to_position(offset(x, axis.from.x) * per_column + offset(y, axis.from.y) * per_row)
      }
    }
    :radial(center, radius) => {
      scale = F32(end) / F32(radius)
      for at in 0..positions.size {
        (x, y) = pixel(i32(at))
        (across, down) = (offset(x, center.x), offset(y, center.y))
        positions[at] = to_position((across * across + down * down).sqrt() * scale)
      }
    }
  }
}

// Finds the positions of a tile's first pixels, row by row.
pub simd fn Gradient.locate_tile(self, x: Start, y: Start, edit positions: [Position]) {
  require positions.size <= side * side

  claim every at in 0..positions.size {
    positions[at] == @position_at(x + at % side, y + at / side)
  }

  simd512.enable()
  @locate(edit positions, at => (i32(x) + (at & 31), i32(y) + (at >> 5)))
}

pub inline fn Gradient.locate_points(self, points: Points, edit positions: [Position; max_points]) {
  claim every at in 0..max_points { positions[at] == @position_at(points.xs[at], points.ys[at]) }

  @locate(edit positions, at => (points.xs[at], points.ys[at]))
}

// F32 rounds a position and its plane fewer than 32 times in all, each time by up to 2^-24 of the
// sizes that go into them. A position then loses its fraction.
inline fn rounding(size: F32) -> F32 { 1.0 + size * (1.0 / 524_288.0) }

// The distance from a coordinate to the center of a block's tile.
inline fn to_center(start: Start, tile: Int, origin: Coordinate) -> F32 {
  F32(i32(start + side / 2 - origin) + i32.wrap(tile) *% side)
}

// Returns the planes of a block's positions, as they are before they're limited to -1 and `end`.
pub inline fn Gradient.planes(self, x: Start, y: Start) -> Planes {
  match self {
    :linear(axis) => {
      (per_column, per_row) = axis.steps()
      down = to_center(y, 0, axis.from.y)
      Planes.by(tile => {
        across = to_center(x, tile, axis.from.x)
        size =
          (across.abs() + half_span) * per_column.abs() + (down.abs() + half_span) * per_row.abs()
        Plane {
          center: across * per_column + down * per_row,
          per_column,
          per_row,
          error: rounding(size),
        }
      })
    }
    :radial(center, radius) => {
      scale = F32(end) / F32(radius)
      down = to_center(y, 0, center.y)
      Planes.by(tile => {
        across = to_center(x, tile, center.x)
        distance = (across * across + down * down).sqrt()

        // A cone is above its tangent, by at most twice `bend`. Near its tip, the plane is level.
        is_near_tip = distance < 2.0 * reach
        bend = if is_near_tip { 0.0 } else { scale * (reach * reach / 4.0) / (distance - reach) }
        per_pixel = if is_near_tip { 0.0 } else { scale / distance }
        Plane {
          center: distance * scale + bend,
          per_column: across * per_pixel,
          per_row: down * per_pixel,
          error: (if is_near_tip { reach * scale } else { bend })
            + rounding((distance + reach) * scale),
        }
      })
    }
  }
}
