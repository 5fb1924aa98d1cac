// Why a row's crossings give just the pixels that a shape covers, and why those are in its bounds.
part of shape

proof fn quotient_divides_row(top: Point, bottom: Point, y: Int, quotient: Int, x: Int) {
  spec (height, along) = (bottom.y - top.y, (2 * (y - top.y) + 1) * (bottom.x - top.x))

  require top.y <= y < bottom.y,
    (quotient - 1) * (2 * height) < along - height <= quotient * (2 * height)

  claim passes_left(top, bottom, x, y) == (top.x + quotient <= x)
}

proof fn quotient_is_the_crossing(top: Point, bottom: Point, y: Int, quotient: Int) {
  spec (height, along) = (bottom.y - top.y, (2 * (y - top.y) + 1) * (bottom.x - top.x))

  require top.y <= y < bottom.y,
    (quotient - 1) * (2 * height) < along - height <= quotient * (2 * height)

  claim is_crossing(top, bottom, y, top.x + quotient)

  prove every x in 0..2 * max_pixels { passes_left(top, bottom, x, y) == (top.x + quotient <= x) }

  (before, after) = (min(top.x, bottom.x) - 1, max(top.x, bottom.x))
  quotient_divides_row(top, bottom, y, quotient, before)
}

pub proof fn circle_is_in_its_square(center: Point, radius: Extent, x: Int, y: Int) {
  claim if is_in_circle(center, radius, x, y) {
    center.x - radius <= x < center.x + radius and center.y - radius <= y < center.y + radius
  }
}

// To the right of a polygon, an odd number of edges have passed if they've gone up or down past the
// row.
proof fn edges_cancel(corners: Corners, bounds: Bounds, edges: Int, x: Int, y: Int) {
  require 0 <= edges <= corners.size, every at in 0..corners.size { bounds.has(corners[at]) }
  require not (bounds.left <= x < bounds.right and bounds.top <= y < bounds.bottom)
  decreases edges

  claim is_odd(corners, edges, x, y)
    == (x >= bounds.right and (start_of(corners, 0).y <= y) != (start_of(corners, edges).y <= y))

  if edges > 0 { edges_cancel(corners, bounds, edges - 1, x, y) }
}

pub proof fn shape_is_in_bounds(shape: Shape, bounds: Bounds, x: Int, y: Int) {
  require shape.is_within(bounds)

  claim if shape.covers(x, y) {
    bounds.left <= x < bounds.right and bounds.top <= y < bounds.bottom
  }

  if shape is :circle(center, radius) { circle_is_in_its_square(center, radius, x, y) }
  if shape is :polygon(corners)
      and not (bounds.left <= x < bounds.right and bounds.top <= y < bounds.bottom) {
    edges_cancel(corners, bounds, corners.size, x, y)
  }
}
