import ./geometry { Pixel, max_pixels }
import /test/plain

fn located(gradient: Gradient, x: Int, y: Int, count: Int) -> List<Position> {
  var positions = List.filled(count, Position(0))
  gradient.locate(edit positions, at => (i32(x + at), i32(y)))
  positions
}

fn percents(gradient: Gradient, y: Int) -> List<Int> {
  located(gradient, 0, y, 8).map(position => (Int(position) * 100 + end / 2) / end)
}

fn line(x: Int, y: Int, to_x: Int, to_y: Int) -> Gradient {
  :linear(Axis { from: Point { x, y }, to: Point { x: to_x, y: to_y } })
}

test "a linear gradient runs from one point to the other, and is level beyond them" {
  expect percents(line(1, 0, 6, 0), 3) == [0, 10, 30, 50, 70, 90, 100, 100]
  expect percents(line(6, 0, 1, 0), 3) == [100, 90, 70, 50, 30, 10, 0, 0]
  expect percents(line(0, 0, 0, 10), 3) == [35, 35, 35, 35, 35, 35, 35, 35]
  expect percents(line(0, 0, 5, 5), 3) == [40, 50, 60, 70, 80, 90, 100, 100]
}

test "a radial gradient runs outward from its center" {
  expect percents(:radial(Point { x: 3, y: 2 }, 4), 2) == [64, 40, 18, 18, 40, 64, 88, 100]
}

test "the longest gradient still moves at each pixel" {
  positions = located(line(-max_pixels, 0, max_pixels, 0), max_pixels - 3, 0, 3)
  expect positions == [end - 5, end - 3, end - 1]
}

test "a run has the plain version's positions" (gradient: Gradient, x: Pixel, y: Pixel, size: u8) {
  for k, position in located(gradient, x, y, min(Int(size), max_pixels - x)) {
    expect position == plain.position_at(gradient, x + k, y)
  }
}
