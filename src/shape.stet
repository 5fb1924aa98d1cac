// The areas that a design fills. A shape covers a pixel if it covers the pixel's center. All of
// this is exact, in half pixels, so two shapes that share an edge neither overlap nor leave a gap.
import ./geometry { Extent, Pixel, Point, max_pixels }

// A point in half the room, since traced outlines are most of a large design.
pub type Corner { x: Short, y: Short }
type Short = i32 where -max_pixels <= it <= max_pixels

pub fn Corner.new(point: Point) -> Corner { Corner { x: i32(point.x), y: i32(point.y) } }

pub inline fn Corner.point(self) -> Point { Point { x: @x, y: @y } }

pub type Corners = List<Corner> where it.size >= 3

// Where a polygon crosses itself, the parts that it encloses twice are left out.
pub type Shape = circle(center: Point, radius: Extent) | polygon(Corners)

pub fn polygon(points: [Point]) -> Shape { :polygon(points.map(point => Corner(point))) }

pub fn rectangle(a: Point, b: Point) -> Shape {
  polygon([a, Point { x: b.x, y: a.y }, b, Point { x: a.x, y: b.y }])
}

// True if an edge crosses a pixel's row at the pixel's center or to the left of it.
pub spec fn passes_left(a: Corner, b: Corner, x: Int, y: Int) -> Bool {
  opaque

  (top, bottom) = if a.y < b.y { (a, b) } else { (b, a) }
  (across, down) = (2 * (x - top.x) + 1, 2 * (y - top.y) + 1)
  top.y <= y < bottom.y and down * (bottom.x - top.x) <= across * (bottom.y - top.y)
}

// The corner at which an edge starts. It ends at the one that has its number.
pub spec fn start_of(corners: Corners, edge: Int) -> Corner {
  require 0 <= edge <= corners.size

  corners[if edge == 0 { corners.size - 1 } else { edge - 1 }]
}

// True if an odd number of a polygon's first edges pass on a pixel's left.
pub spec fn is_odd(corners: Corners, edges: Int, x: Int, y: Int) -> Bool {
  require 0 <= edges <= corners.size
  decreases edges

  if edges == 0 { return false }
  is_odd(corners, edges - 1, x, y)
    != passes_left(start_of(corners, edges - 1), corners[edges - 1], x, y)
}

pub spec fn is_in_circle(center: Point, radius: Int, x: Int, y: Int) -> Bool {
  opaque

  (across, down) = (2 * (x - center.x) + 1, 2 * (y - center.y) + 1)
  across * across + down * down <= 4 * radius * radius
}

pub spec fn Shape.covers(self, x: Int, y: Int) -> Bool {
  opaque

  match self {
    :circle(center, radius) => is_in_circle(center, radius, x, y)
    :polygon(corners) => is_odd(corners, corners.size, x, y)
  }
}

// A shape has no pixel outside the columns `left..right` and the rows `top..bottom`.
pub data Bounds { left: Int, top: Int, right: Int, bottom: Int }

pub fn Shape.bounds(self) -> Bounds {
  match self {
    :circle(Point { x, y }, radius) => Bounds {
      left: x - radius,
      top: y - radius,
      right: x + radius,
      bottom: y + radius,
    }
    :polygon(corners) => {
      Point { x, y } = corners[0].point()
      var bounds = Bounds { left: x, top: y, right: x, bottom: y }
      for corner in corners {
        (bounds.left, bounds.right) = (min(bounds.left, corner.x), max(bounds.right, corner.x))
        (bounds.top, bounds.bottom) = (min(bounds.top, corner.y), max(bounds.bottom, corner.y))
      }

      bounds
    }
  }
}

// The first column whose pixel in row y is centered on this edge or to the right of it.
inline fn crossing(top: Point, bottom: Point, y: Pixel) -> Int {
  require top.y <= y < bottom.y

  height = bottom.y - top.y
  along = (2 * (y - top.y) + 1) * (bottom.x - top.x)
  top.x + (along - height).ceil_div(2 * height)
}

// Calls `cross` with each column and row at which the rows `top..bottom` enter or leave the shape,
// in no order. The column may be off the sheet. A pixel is in the shape if an odd number of its
// row's crossings are in its column or to the left of it.
pub inline fn Shape.each_crossing(self, top: Pixel, bottom: Extent, cross: fn(Int, Pixel)) {
  match self {
    :circle(center, radius) => for y in max(top, center.y - radius)..min(
      bottom,
      center.y + radius,
    ) {
      down = 2 * (y - center.y) + 1
      reach = ((4 * radius * radius - down * down).isqrt() + 1) / 2
      cross(center.x - reach, y)
      cross(center.x + reach, y)
    }
    :polygon(corners) => {
      var previous = corners[corners.size - 1].point()
      for next in corners {
        corner = next.point()
        (first, end) = (max(top, min(previous.y, corner.y)), min(bottom, max(previous.y, corner.y)))
        if first < end {
          (upper, lower) = if previous.y < corner.y {
            (previous, corner)
          } else {
            (corner, previous)
          }

          for y in first..end { cross(crossing(upper, lower, y), y) }
        }

        previous = corner
      }
    }
  }
}
