import random { Rng }
import ./geometry { Point, max_pixels }
import ./gradient { Axis }
import ./ramp { Stop }
import ./tile { block_tiles, block_width, full_row, per_lane }
import ./tone { solid }
import /test/plain

// Each power of two up to the largest length is as likely as the next.
fn any_length(edit rng: Rng) -> Int { 1 + rng.below(4 << rng.below(21)) }

fn any_point_near(edit rng: Rng, x: Int, y: Int, length: Int) -> Point {
  Point {
    x: (x + rng.between(-length, length)).clamp(-max_pixels, max_pixels),
    y: (y + rng.between(-length, length)).clamp(-max_pixels, max_pixels),
  }
}

// The tile at x and y is usually in the gradient's fades, however long or steep they are.
fn any_gradient(edit rng: Rng, x: Int, y: Int) -> Gradient {
  length = any_length(edit rng)
  from = any_point_near(edit rng, x, y, length)
  across = Point {
    x: (2 * x - from.x).clamp(-max_pixels, max_pixels),
    y: (2 * y - from.y).clamp(-max_pixels, max_pixels),
  }

  to = any_point_near(edit rng, across.x, across.y, any_length(edit rng))
  if from != to and rng.chance(0.5) { return :linear(Axis { from, to }) }
  :radial(from, min(length + rng.below(length), max_pixels))
}

// Its stops are spread over the whole gradient, or are crowded around one position.
fn any_ramp(edit rng: Rng, position: Int) -> Ramp {
  spread = if rng.chance(0.5) { gradient.end } else { 1 << rng.below(24) }
  stops = List.filled_by(2 + rng.below(3), _ => Stop {
    position: Position((position + rng.between(-spread, spread)).clamp(0, gradient.end)),
    tone: Tone([0, solid, rng.below(solid + 1)][rng.below(3)]),
  })

  Ramp { stops: stops.sorted_by(stop => stop.position) }
}

test "a tile's tones are the plain version's, and are under their ceilings by at most the slack" (
  seed: u64,
) {
  var rng = random.new(seed)
  (left, tile) = (min(any_length(edit rng), max_pixels - block_width), rng.below(block_tiles))
  (x, y) = (left + tile * side, min(any_length(edit rng), max_pixels - side))
  shading = any_gradient(edit rng, x, y)
  fades = any_ramp(edit rng, plain.position_at(shading, x, y))
  coloring = Fill.graded(shading, fades)
  var tones: Rows = [[0; side]; side], ceilings: Rows = [[0; side]; side]
  coloring.paint(x, y, [full_row; side], false, edit tones)
  for row in 0..side {
    for k in 0..side {
      expect tones[row][k]
        == plain.tone_at_position(fades, plain.position_at(shading, x + k, y + row))
    }
  }

  picks = List.filled_by(2 * max_points, _ => rng.below(side))
  points = Points {
    xs: per_lane(i32(0), at => i32(x + picks[at])),
    ys: per_lane(i32(0), at => i32(y + picks[max_points + at])),
  }

  var picked = [Tone(1); max_points]
  coloring.shade_points(points, edit picked)
  for at, tone in picked { expect tone == tones[picks[max_points + at]][picks[at]] }

  planes = coloring.planes(left, y)
  (near, ceiling) = (planes.at(tile), planes.ceilings().at(tile))
  if ceiling.slack == plane.endless_slack { return }
  paint_ceiling(ceiling, [full_row; side], false, edit ceilings)
  for row in 0..side {
    for k, tone in tones[row] {
      expect near.lowest() <= F32(tone) <= near.highest()
      expect tone <= ceilings[row][k] <= tone + ceiling.slack
    }
  }
}

test "a long gradient has a plane with little slack, and a flat tone has one with none" {
  stops: List<Stop> = [Stop { position: 0, tone: 0 }, Stop { position: gradient.end, tone: solid }]
  (coloring, most) =
    each((Fill.graded(:radial(Point { x: 0, y: 0 }, 5000), Ramp { stops }), 7), (Fill.flat(900), 0))
  expect coloring.planes(2000, 2000).ceilings().at(each(0, 15)).slack <= most
}
