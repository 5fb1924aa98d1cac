// The areas that a design fills. A shape covers a pixel if it covers the pixel's center. All of
// this is exact, in half pixels, so two shapes that share an edge neither overlap nor leave a gap.
part proofs/shape

import ./geometry { Extent, Pixel, Point, max_pixels }

// A point in half the room, since traced outlines are most of a large design.
pub type Corner { x: Short, y: Short }
type Short = i32 where -max_pixels <= it <= max_pixels

pub fn Corner.new(point: Point) -> Corner { Corner { x: i32(point.x), y: i32(point.y) } }

pub inline fn Corner.point(self) -> Point { Point { x: @x, y: @y } }

pub type Corners = List<Corner> where it.size >= 3

// Where a polygon crosses itself, the parts that it encloses twice are left out.
pub type Shape = circle(center: Point, radius: Extent) | polygon(Corners)

pub fn polygon(points: [Point]) -> Shape { :polygon(points.map(point => Corner(point))) }

pub fn rectangle(a: Point, b: Point) -> Shape {
  polygon([a, Point { x: b.x, y: a.y }, b, Point { x: a.x, y: b.y }])
}

// True if an edge crosses a pixel's row at the pixel's center or to the left of it.
pub spec fn passes_left(a: Point, b: Point, x: Int, y: Int) -> Bool {
  opaque

  (top, bottom) = if a.y < b.y { (a, b) } else { (b, a) }
  (across, down) = (2 * (x - top.x) + 1, 2 * (y - top.y) + 1)
  top.y <= y < bottom.y and down * (bottom.x - top.x) <= across * (bottom.y - top.y)
}

// The corner at which an edge starts. It ends at the one that has its number.
pub spec fn start_of(corners: Corners, edge: Int) -> Corner {
  require 0 <= edge <= corners.size

  corners[if edge == 0 { corners.size - 1 } else { edge - 1 }]
}

// True if an odd number of a polygon's first edges pass on a pixel's left.
pub spec fn is_odd(corners: Corners, edges: Int, x: Int, y: Int) -> Bool {
  require 0 <= edges <= corners.size
  decreases edges

  if edges == 0 { return false }
  is_odd(corners, edges - 1, x, y)
    != passes_left(start_of(corners, edges - 1).point(), corners[edges - 1].point(), x, y)
}

pub spec fn is_in_circle(center: Point, radius: Int, x: Int, y: Int) -> Bool {
  opaque

  (across, down) = (2 * (x - center.x) + 1, 2 * (y - center.y) + 1)
  across * across + down * down <= 4 * radius * radius
}

pub spec fn Shape.covers(self, x: Int, y: Int) -> Bool {
  opaque

  match self {
    :circle(center, radius) => is_in_circle(center, radius, x, y)
    :polygon(corners) => is_odd(corners, corners.size, x, y)
  }
}

// A shape has no pixel outside the columns `left..right` and the rows `top..bottom`.
pub data Bounds { left: Reach, top: Reach, right: Reach, bottom: Reach }
type Reach = Int where -2 * max_pixels <= it <= 2 * max_pixels

pub spec fn Bounds.has(self, corner: Corner) -> Bool {
  @left <= corner.x <= @right and @top <= corner.y <= @bottom
}

pub spec fn Shape.is_within(self, bounds: Bounds) -> Bool {
  match self {
    :circle(Point { x, y }, radius) => bounds.left <= x - radius
      and x + radius <= bounds.right
      and bounds.top <= y - radius
      and y + radius <= bounds.bottom
    :polygon(corners) => every at in 0..corners.size { bounds.has(corners[at]) }
  }
}

pub fn Shape.bounds(self) -> Bounds {
  claim @is_within(result)

  match self {
    :circle(Point { x, y }, radius) => Bounds {
      left: x - radius,
      top: y - radius,
      right: x + radius,
      bottom: y + radius,
    }
    :polygon(corners) => {
      Point { x, y } = corners[0].point()
      var bounds = Bounds { left: x, top: y, right: x, bottom: y }
      for corner in corners {
        (bounds.left, bounds.right) = (min(bounds.left, corner.x), max(bounds.right, corner.x))
        (bounds.top, bounds.bottom) = (min(bounds.top, corner.y), max(bounds.bottom, corner.y))
      }

      bounds
    }
  }
}

// The first column whose pixel in row y is centered on this edge or to the right of it.
pub inline fn crossing(top: Point, bottom: Point, y: Pixel) -> Int {
  require top.y <= y < bottom.y

  claim is_crossing(top, bottom, y, result)

  height = bottom.y - top.y
  along = (2 * (y - top.y) + 1) * (bottom.x - top.x)
  proof quotient_is_the_crossing(top, bottom, y, (along - height).ceil_div(2 * height))
  top.x + (along - height).ceil_div(2 * height)
}

pub spec fn is_crossing(top: Point, bottom: Point, y: Int, column: Int) -> Bool {
  opaque

  min(top.x, bottom.x) <= column <= max(top.x, bottom.x)
    and every x in 0..2 * max_pixels { passes_left(top, bottom, x, y) == (column <= x) }
}

// A circle has this many pixels of row y on each side of its center.
pub inline fn half_width(center: Point, radius: Extent, y: Pixel) -> Int {
  require center.y - radius <= y < center.y + radius

  claim is_half_width(center, radius, y, result)

  down = 2 * (y - center.y) + 1
  root = (4 * radius * radius - down * down).isqrt()
  (root + 1) / 2
}

pub spec fn is_half_width(center: Point, radius: Int, y: Int, width: Int) -> Bool {
  opaque

  0 <= width <= radius and every x in 0..2 * max_pixels {
    is_in_circle(center, radius, x, y) == (center.x - width <= x < center.x + width)
  }
}
