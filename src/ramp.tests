import ./tone { solid }
import /test/plain

fn ramp_of(stops: [(Int, Int)]) -> Ramp {
  Ramp {
    stops: stops.map(((position, tone)) => Stop { position: Position(position), tone: Tone(tone) }),
  }
}

// The tones start out wrong, so that a pixel that's skipped shows.
fn shaded(ramp: Ramp, positions: [Int]) -> List<Int> {
  var tones = List.filled(positions.size, Tone(12345))
  ramp.shade(positions.map(position => Position(position)), edit tones)
  tones.map(tone => Int(tone))
}

fn in_order(first: Stop, others: [Stop]) -> Ramp {
  var stops = copy others
  stops.push(first)
  Ramp { stops: stops.sorted_by(stop => stop.position) }
}

// Generated positions seldom fall on a stop, so add those, and the ones beside them.
fn with_edges(ramp: Ramp, positions: [Position]) -> List<Int> {
  var chosen = positions.map(position => Int(position))
  for stop in ramp.stops {
    for near in max(stop.position - 1, -1)..=min(stop.position + 1, gradient.end) {
      chosen.push(near)
    }
  }

  chosen
}

test "a ramp fades between its stops, and is level outside them" {
  ramp = ramp_of([(100, 0), (200, solid), (600, 1000)])
  expect shaded(ramp, [-1, 100, 125, 150, 200, 400, 600, 700])
    == [0, 0, 8192, 16384, solid, 16884, 1000, 1000]
}

test "two stops at one position make a hard edge, even at either end" {
  expect shaded(ramp_of([(50, 0), (50, solid)]), [49, 50, 51]) == [0, solid, solid]
  expect shaded(ramp_of([(0, 0), (0, solid)]), [-1, 0]) == [0, solid]
  end = gradient.end
  expect shaded(ramp_of([(end, solid), (end, 0)]), [end - 1, end]) == [solid, 0]
}

test "a level ramp is known by its tone" {
  expect ramp_of([(0, 7)]).level_tone() == 7
  expect ramp_of([(0, 7), (9, 7)]).level_tone() == 7
  expect ramp_of([(0, 7), (5, 8), (9, 7)]).level_tone() is none
}

test "a run has the plain version's tones" (
  first: Stop,
  others: [Stop],
  some_positions: [Position],
) {
  ramp = in_order(first, others)
  positions = with_edges(ramp, some_positions)
  expected = positions.map(position => plain.tone_at_position(ramp, position))
  expect shaded(ramp, positions) == expected

  // A pixel by itself skips every fade but its own.
  expect positions.map(position => shaded(ramp, [position])[0]) == expected
}

test "darkening a stop lightens no pixel" (
  first: Stop,
  others: [Stop],
  extra: Tone,
  some_positions: [Position],
) {
  darker = Stop { ..first, tone: Tone(min(Int(first.tone) + extra, solid)) }
  positions = with_edges(in_order(first, others), some_positions)
  dark = shaded(in_order(darker, others), positions)
  for k, light in shaded(in_order(first, others), positions) { expect light <= dark[k] }
}
