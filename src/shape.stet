// The areas that a design fills. A shape covers a pixel if it covers the pixel's center. All of
// this is exact, in half pixels, so two shapes that share an edge neither overlap nor leave a gap.
import ./geometry { Extent, Pixel, Point }

pub type Corners = List<Point> where it.size >= 3

// Where a polygon crosses itself, the parts that it encloses twice are left out.
pub type Shape = circle(center: Point, radius: Extent) | polygon(Corners)

pub fn rectangle(a: Point, b: Point) -> Shape {
  :polygon([a, Point { x: b.x, y: a.y }, b, Point { x: a.x, y: b.y }])
}

// The first column whose pixel in row y is centered on this edge or to the right of it.
fn crossing(top: Point, bottom: Point, y: Pixel) -> Int {
  require top.y <= y < bottom.y

  height = bottom.y - top.y
  along = (2 * (y - top.y) + 1) * (bottom.x - top.x)
  top.x + (along - height).ceil_div(2 * height)
}

// Finds the columns at which row y enters and leaves the shape, from left to right. The shape
// covers `edges[0]..edges[1]`, `edges[2]..edges[3]` and so on, which may be empty or off the sheet.
pub fn Shape.find_edges(self, y: Pixel, edit edges: List<Int>) {
  edges.clear()
  match self {
    :circle(center, radius) => {
      down = 2 * (y - center.y) + 1
      room = 4 * radius * radius - down * down
      if room < 0 { return }
      reach = (room.isqrt() + 1) / 2
      edges.extend([center.x - reach, center.x + reach])
    }
    :polygon(corners) => {
      var previous = corners[corners.size - 1]
      for corner in corners {
        if previous.y <= y < corner.y { edges.push(crossing(previous, corner, y)) }
        if corner.y <= y < previous.y { edges.push(crossing(corner, previous, y)) }
        previous = corner
      }

      edges.sort()
    }
  }
}
