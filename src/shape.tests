import ./geometry { max_pixels }
import /test/plain

type Near = Int where -3 <= it <= 12

fn at(x: Int, y: Int) -> Point { Point { x, y } }

fn edges_of(shape: Shape, y: Int) -> List<Int> {
  match shape {
    :circle(center, radius) => {
      if not (center.y - radius <= y < center.y + radius) { return [] }
      reach = half_width(center, radius, y)
      [center.x - reach, center.x + reach]
    }
    :polygon(corners) => {
      var edges = List<Int>()
      for number, corner in corners {
        (a, b) = (corner.point(), corners[(number + 1) % corners.size].point())
        if a.y <= y < b.y { edges.push(crossing(a, b, y)) }
        if b.y <= y < a.y { edges.push(crossing(b, a, y)) }
      }

      edges.sorted()
    }
  }
}

fn covers(shape: Shape, x: Int, y: Int) -> Bool {
  edges_of(shape, y).chunks(2).any(span => span[0] <= x < span[1])
}

fn picture(shape: Shape, height: Int) -> List<Text> {
  List.filled_by(
    height,
    y => List.filled_by(8, x => if covers(shape, x, y) { "#" } else { "." }).join(""),
  )
}

test "a rectangle covers the pixels between its corners, in either order" {
  expected: List<Text> = ["........", "..###...", "..###...", "........"]
  expect picture(rectangle(at(2, 1), at(5, 3)), 4) == expected
  expect picture(rectangle(at(5, 1), at(2, 3)), 4) == expected
}

test "a circle" {
  expect picture(:circle(at(4, 3), 3), 7)
    == ["..####..", ".######.", ".######.", ".######.", ".######.", "..####..", "........"]
}

test "a polygon can have several spans in a row" {
  expect picture(polygon([at(0, 0), at(4, 3), at(8, 0), at(8, 4), at(0, 4)]), 4)
    == ["#......#", "##....##", "###..###", "########"]
}

test "two triangles that share an edge cover each pixel of their rectangle once" (
  x: Near,
  y: Near,
) {
  (a, b) = (at(1, 2), at(x, y))
  upper = polygon([a, at(x, 2), b])
  lower = polygon([a, at(1, y), b])
  for row in 0..12 {
    for column in 0..12 {
      times = Int(covers(upper, column, row)) + Int(covers(lower, column, row))
      expect times == Int(covers(rectangle(a, b), column, row))
    }
  }
}

test "small shapes cover what the plain version's do" (
  points: [(Near, Near)],
  x: Near,
  radius: u8,
) {
  corners = points.map(((across, down)) => at(across, down)) + [at(x, 0), at(9, x), at(0, 9)]
  for shape in [polygon(corners), :circle(at(x, 4), 1 + Int(radius) % 9)] {
    for row in 0..12 {
      for column in 0..12 {
        expect covers(shape, column, row) == plain.covers(shape, column, row)
      }
    }
  }
}

test "large shapes end where the plain version's do" (shape: Shape, y: Pixel) {
  edges = edges_of(shape, y)
  expect edges.size % 2 == 0
  for edge in edges {
    for x in edge - 1..=edge { expect covers(shape, x, y) == plain.covers(shape, x, y) }
  }
}

test "the largest shapes don't overflow" {
  far = max_pixels
  expect edges_of(:circle(at(far, far), far), far - 1) == [0, 2 * far]
  expect edges_of(polygon([at(-far, -far), at(far, far), at(-far, far)]), far - 1)
    == [-far, far - 1]
}
