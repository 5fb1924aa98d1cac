// Gradients, which give each pixel a position from 0 to `end`. A ramp turns that into a tone.
import cpu/simd512
import ./geometry { Coordinate, Extent, Pixel, Point, max_pixels }
import ./tile { Start, side }

pub const end = 1 << 24

// A pixel before the start is at -1, so that a ramp can have a hard edge at 0.
pub type Position = i32 where -1 <= it <= end

pub data Axis { from: Point, to: Point } where from != to

pub type Gradient = linear(Axis) | radial(center: Point, radius: Extent)

// The distance from a coordinate to the center of a pixel.
inline fn offset(pixel: Pixel, origin: Coordinate) -> F32 { F32(i32(pixel) - i32(origin)) + 0.5 }

inline fn to_position(exact: F32) -> Position { Position(exact.to_int_clamped(-1, end)) }

// What a pixel to the right and a pixel down add to the position.
inline fn Axis.steps(self) -> (F32, F32) {
  (run, rise) = (@to.x - @from.x, @to.y - @from.y)
  scale = F64(end) / F64(run * run + rise * rise)
  (F32(F64(run) * scale), F32(F64(rise) * scale))
}

// Finds the positions of a run of pixels in row y, the first of which is in column x.
inline fn Gradient.locate(self, x: Pixel, y: Pixel, edit positions: [Position]) {
  require x + positions.size <= max_pixels

  match self {
    :linear(axis) => {
      (per_column, per_row) = axis.steps()
      from_row = offset(y, axis.from.y) * per_row
      for k in 0..positions.size {
        positions[k] = to_position(offset(x + k, axis.from.x) * per_column + from_row)
      }
    }
    :radial(center, radius) => {
      scale = F32(end) / F32(radius)
      down = offset(y, center.y)
      for k in 0..positions.size {
        across = offset(x + k, center.x)
        positions[k] = to_position((across * across + down * down).sqrt() * scale)
      }
    }
  }
}

pub inline fn Gradient.position_at(self, x: Pixel, y: Pixel) -> Position {
  var positions = [Position(0)]
  @locate(x, y, edit positions)
  positions[0]
}

// Finds the positions of a tile's first rows.
pub simd fn Gradient.locate_tile(self, x: Start, y: Start, edit positions: [Position]) {
  require positions.size <= side * side

  simd512.enable()
  for row in 0..positions.size / side {
    @locate(x, y + row, edit positions[row * side..(row + 1) * side])
  }
}
