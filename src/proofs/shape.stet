// Why a row's crossings give just the pixels that a shape covers, and why those are in its bounds.
part of shape

proof fn product_keeps_order(low: Int, high: Int, factor: Int) {
  require factor >= 0

  claim if low <= high { low * factor <= high * factor }
}

// An edge passes on the left of all that's beyond both of its ends, and of nothing before them.
proof fn edge_is_between_ends(a: Point, b: Point, x: Int, y: Int) {
  claim if x < min(a.x, b.x) or (a.y <= y) == (b.y <= y) { not passes_left(a, b, x, y) }
  claim if x >= max(a.x, b.x) { passes_left(a, b, x, y) == ((a.y <= y) != (b.y <= y)) }

  (top, bottom) = if a.y < b.y { (a, b) } else { (b, a) }
  unfold passes_left(a, b, x, y)
  if top.y <= y < bottom.y {
    part_is_between(2 * (y - top.y) + 1, bottom.y - top.y, bottom.x - top.x, 2 * (x - top.x) + 1)
  }
}

proof fn part_is_between(down: Int, height: Int, width: Int, across: Int) {
  require 0 < down < 2 * height

  claim if across < 2 * min(width, 0) { down * width > across * height }
  claim if across > 2 * max(width, 0) { down * width <= across * height }

  product_keeps_order(down, 2 * height, width.abs())
  product_keeps_order(across + 1, 2 * min(width, 0), height)
  product_keeps_order(2 * max(width, 0), across, height)
  cases width < 0
}

proof fn quotient_divides_row(top: Point, bottom: Point, y: Int, quotient: Int, x: Int) {
  spec (height, along) = (bottom.y - top.y, (2 * (y - top.y) + 1) * (bottom.x - top.x))

  require top.y <= y < bottom.y,
    (quotient - 1) * (2 * height) < along - height <= quotient * (2 * height)

  claim passes_left(top, bottom, x, y) == (top.x + quotient <= x)

  unfold passes_left(top, bottom, x, y)
  product_keeps_order(quotient, x - top.x, 2 * height)
  product_keeps_order(x - top.x, quotient - 1, 2 * height)
}

proof fn quotient_is_the_crossing(top: Point, bottom: Point, y: Int, quotient: Int) {
  spec (height, along) = (bottom.y - top.y, (2 * (y - top.y) + 1) * (bottom.x - top.x))

  require top.y <= y < bottom.y,
    (quotient - 1) * (2 * height) < along - height <= quotient * (2 * height)

  claim is_crossing(top, bottom, y, top.x + quotient)

  prove every x in 0..2 * max_pixels {
    passes_left(top, bottom, x, y) == (top.x + quotient <= x)
  } by {
    quotient_divides_row(top, bottom, y, quotient, x)
  }

  (before, after) = (min(top.x, bottom.x) - 1, max(top.x, bottom.x))
  quotient_divides_row(top, bottom, y, quotient, before)
  quotient_divides_row(top, bottom, y, quotient, after)
  edge_is_between_ends(top, bottom, before, y)
  edge_is_between_ends(top, bottom, after, y)
  unfold is_crossing(top, bottom, y, top.x + quotient)
}

proof fn squares_keep_order(low: Int, high: Int) {
  claim if low.abs() <= high { low * low <= high * high }
  claim if 0 <= low <= high.abs() { low * low <= high * high }
}

proof fn root_divides_row(center: Point, radius: Int, y: Int, root: Int, x: Int) {
  spec down = 2 * (y - center.y) + 1

  require 0 <= root, root * root <= 4 * radius * radius - down * down < (root + 1) * (root + 1)

  claim is_in_circle(center, radius, x, y)
    == (center.x - (root + 1) / 2 <= x < center.x + (root + 1) / 2)

  squares_keep_order(2 * (x - center.x) + 1, root)
  squares_keep_order(root + 1, 2 * (x - center.x) + 1)
  unfold is_in_circle(center, radius, x, y)
}

proof fn root_is_the_width(center: Point, radius: Extent, y: Int, root: Int) {
  spec down = 2 * (y - center.y) + 1

  require 0 <= root, root * root <= 4 * radius * radius - down * down < (root + 1) * (root + 1)

  claim is_half_width(center, radius, y, (root + 1) / 2)

  prove every x in 0..2 * max_pixels {
    is_in_circle(center, radius, x, y)
      == (center.x - (root + 1) / 2 <= x < center.x + (root + 1) / 2)
  } by {
    root_divides_row(center, radius, y, root, x)
  }

  squares_keep_order(2 * radius + 1, root)
  prove down * down >= 0
  unfold is_half_width(center, radius, y, (root + 1) / 2)
}

pub proof fn circle_is_in_its_square(center: Point, radius: Extent, x: Int, y: Int) {
  claim if is_in_circle(center, radius, x, y) {
    center.x - radius <= x < center.x + radius and center.y - radius <= y < center.y + radius
  }

  (across, down) = (2 * (x - center.x) + 1, 2 * (y - center.y) + 1)
  squares_keep_order(2 * radius + 1, across)
  squares_keep_order(2 * radius + 1, down)
  prove across * across >= 0 and down * down >= 0
  unfold is_in_circle(center, radius, x, y)
}

// To the right of a polygon, an odd number of edges have passed if they've gone up or down past the
// row.
proof fn edges_cancel(corners: Corners, bounds: Bounds, edges: Int, x: Int, y: Int) {
  require 0 <= edges <= corners.size, every at in 0..corners.size { bounds.has(corners[at]) }
  require not (bounds.left <= x < bounds.right and bounds.top <= y < bounds.bottom)
  decreases edges

  claim is_odd(corners, edges, x, y)
    == (x >= bounds.right and (start_of(corners, 0).y <= y) != (start_of(corners, edges).y <= y))

  if edges > 0 {
    edges_cancel(corners, bounds, edges - 1, x, y)
    edge_is_between_ends(start_of(corners, edges - 1).point(), corners[edges - 1].point(), x, y)
  }
}

pub proof fn shape_is_in_bounds(shape: Shape, bounds: Bounds, x: Int, y: Int) {
  require shape.is_within(bounds)

  claim if shape.covers(x, y) {
    bounds.left <= x < bounds.right and bounds.top <= y < bounds.bottom
  }

  unfold shape.covers(x, y)
  if shape is :circle(center, radius) { circle_is_in_its_square(center, radius, x, y) }
  if shape is :polygon(corners)
      and not (bounds.left <= x < bounds.right and bounds.top <= y < bounds.bottom) {
    edges_cancel(corners, bounds, corners.size, x, y)
  }
}
