// Gradients, which give each pixel a position from 0 to `end`. A ramp turns that into a tone.
import cpu/simd512
import ./geometry { Coordinate, Extent, Pixel, Point, max_pixels }
import ./plane { Plane }
import ./tile { Start, half_span, reach, side }

pub const end = 1 << 24

// A pixel before the start is at -1, so that a ramp can have a hard edge at 0.
pub type Position = i32 where -1 <= it <= end

pub data Axis { from: Point, to: Point } where from != to

pub type Gradient = linear(Axis) | radial(center: Point, radius: Extent)

// The distance from a coordinate to the center of a pixel.
inline fn offset(pixel: Pixel, origin: Coordinate) -> F32 { F32(i32(pixel) - i32(origin)) + 0.5 }

inline fn to_position(exact: F32) -> Position { Position(exact.to_int_clamped(-1, end)) }

// What a pixel to the right and a pixel down add to the position.
inline fn Axis.steps(self) -> (F32, F32) {
  (run, rise) = (@to.x - @from.x, @to.y - @from.y)
  scale = F64(end) / F64(run * run + rise * rise)
  (F32(F64(run) * scale), F32(F64(rise) * scale))
}

// Finds the positions of a run of pixels in row y, the first of which is in column x.
inline fn Gradient.locate(self, x: Pixel, y: Pixel, edit positions: [Position]) {
  require x + positions.size <= max_pixels

  match self {
    :linear(axis) => {
      (per_column, per_row) = axis.steps()
      from_row = offset(y, axis.from.y) * per_row
      for k in 0..positions.size {
        positions[k] = to_position(offset(x + k, axis.from.x) * per_column + from_row)
      }
    }
    :radial(center, radius) => {
      scale = F32(end) / F32(radius)
      down = offset(y, center.y)
      for k in 0..positions.size {
        across = offset(x + k, center.x)
        positions[k] = to_position((across * across + down * down).sqrt() * scale)
      }
    }
  }
}

pub inline fn Gradient.position_at(self, x: Pixel, y: Pixel) -> Position {
  var positions = [Position(0)]
  @locate(x, y, edit positions)
  positions[0]
}

// Finds the positions of a tile's first rows.
pub simd fn Gradient.locate_tile(self, x: Start, y: Start, edit positions: [Position]) {
  require positions.size <= side * side

  simd512.enable()
  for row in 0..positions.size / side {
    @locate(x, y + row, edit positions[row * side..(row + 1) * side])
  }
}

// F32 rounds a position four times at most, each by up to 2^-24 of the sizes that go into it.
const float_error = 1.0 / 2_097_152.0

// Returns the plane of a tile's positions, as they are before they're limited to -1 and `end`.
pub inline fn Gradient.plane(self, x: Start, y: Start) -> Plane {
  match self {
    :linear(axis) => {
      (column_step, row_step) = axis.steps()
      (per_column, per_row) = (F64(column_step), F64(row_step))
      (across, down) = (F64(x + side / 2 - axis.from.x), F64(y + side / 2 - axis.from.y))
      size =
        (across.abs() + half_span) * per_column.abs() + (down.abs() + half_span) * per_row.abs()
      Plane {
        center: across * per_column + down * per_row,
        per_column,
        per_row,
        error: 1.0 + float_error * size,
      }
    }
    :radial(center, radius) => {
      scale = F64(end) / F64(radius)
      (across, down) = (F64(x + side / 2 - center.x), F64(y + side / 2 - center.y))
      distance = (across * across + down * down).sqrt()
      rounding = 1.0 + float_error * (distance + reach) * scale
      if distance < 2.0 * reach {
        return Plane { ..Plane.level(distance * scale), error: reach * scale + rounding }
      }

      // A cone is above its tangent, by at most twice this.
      bend = scale * (reach * reach / 4.0) / (distance - reach)
      per_pixel = scale / distance
      Plane {
        center: distance * scale + bend,
        per_column: across * per_pixel,
        per_row: down * per_pixel,
        error: bend + rounding,
      }
    }
  }
}
