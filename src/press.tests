import random { Rng }
import ./cover { Layer }
import ./gain { read_gain }
import ./geometry { Pixel, Point, max_pixels }
import ./gradient { Axis, Position }
import ./mesh { read_mesh }
import ./nudge { Nudge, read_nudge }
import ./ramp { Ramp, Stop }
import ./screen { Dot, Screen }
import ./shape { Shape }
import ./tone { Tone, solid }
import /test/any_adjustment
import /test/plain

// The part of a sheet that a test draws.
data Window { width: Extent, top: Pixel, height: Extent }

// It's either many tiles wide or more than one high, and may be far down the sheet.
fn any_window(edit rng: Rng) -> Window {
  top = if rng.below(2) == 0 { 0 } else { rng.below(max_pixels - 100) }
  if rng.below(2) == 0 { return Window { width: 1 + rng.below(1100), top, height: 3 } }
  Window { width: 1 + rng.below(70), top, height: 1 + rng.below(40) }
}

// The point may be a little outside the window.
fn any_point(edit rng: Rng, window: Window) -> Point {
  Point { x: rng.below(window.width + 20) - 10, y: window.top + rng.below(window.height + 20) - 10 }
}

fn any_tone(edit rng: Rng) -> Tone { Tone([0, solid, rng.below(solid + 1)][rng.below(3)]) }

fn any_shape(edit rng: Rng, window: Window) -> Shape {
  (a, b) = (any_point(edit rng, window), any_point(edit rng, window))
  match rng.below(4) {
    0 => shape.rectangle(a, b)
    1 => :circle(a, 1 + rng.below(window.width))
    2 => shape.polygon([a, b, any_point(edit rng, window), any_point(edit rng, window)])
    else => shape.polygon(List.filled_by(3 + rng.below(14), _ => any_point(edit rng, window)))
  }
}

// It has a few stops, which often share a position, or up to 40 that may be anywhere.
fn any_ramp(edit rng: Rng) -> Ramp {
  has_many = rng.chance(0.3)
  stops = List.filled_by(1 + rng.below(if has_many { 40 } else { 5 }), _ => Stop {
    position: Position(if has_many { rng.below(gradient.end + 1) } else { rng.below(9) << 21 }),
    tone: any_tone(edit rng),
  })

  Ramp { stops: stops.sorted_by(stop => stop.position) }
}

// Some gradients are far longer than the window, since only a gentle one has planes.
fn any_fill(edit rng: Rng, window: Window) -> Fill {
  if rng.below(4) == 0 { return :flat(any_tone(edit rng)) }
  ramp = any_ramp(edit rng)
  reach = if rng.chance(0.4) { rng.below(64 << rng.below(10)) } else { 0 }
  (first, last) = (any_point(edit rng, window), any_point(edit rng, window))
  from = Point { x: first.x - reach, y: first.y - rng.below(reach + 1) }
  to = Point { x: last.x + reach, y: last.y }
  if from != to and rng.below(2) == 0 { return :graded(:linear(Axis { from, to }), ramp) }
  :graded(:radial(from, 1 + 2 * reach + rng.below(window.width)), ramp)
}

// Its cells are from 2 to 8,000 pixels wide, and most are of a width that's screened roughly. Many
// screens line up with the pixels, so that whole rows of those are at the edge of a cell.
fn any_screen(edit rng: Rng) -> Screen {
  width = [
    1.0 / (0.01 + 0.49 * rng.float()),
    1.0 / (0.01 + 0.08 * rng.float()),
    F64(2 + rng.below(40)),
    F64(2 + rng.below(40)) * F64(2.0).sqrt(),
    100.0 * F64(80.0).pow(rng.float()),
  ][rng.below(5)]
  slope = [0.0, 0.0, 1.0, 1.0, 1.0 / 2.0, 3.0 / 4.0][rng.below(6)]
  lined_up = slope.atan().to_degrees() + 90.0 * F64(rng.below(4))
  degrees = if rng.chance(0.5) { lined_up } else { 360.0 * rng.float() }
  Screen(Dot.all[rng.below(3)], 1.0 / width, degrees)
}

// The layers of a design, with one ink's plate.
data Artwork { layers: List<Layer>, plate: Plate }

fn Artwork.add_any_layer(edit self, edit rng: Rng, window: Window, overprints: Bool) {
  @layers.push(Layer(any_shape(edit rng, window), overprints))
  @plate.fills.push(any_fill(edit rng, window))
}

fn any_nudge(edit rng: Rng) -> Nudge {
  read_nudge(any_adjustment.nudge_words(edit rng).words().list())
}

fn any_artwork(edit rng: Rng, window: Window, is_adjusted: Bool) -> Artwork {
  var artwork = Artwork { layers: [], plate: Plate { screen: any_screen(edit rng), fills: [] } }
  for _ in 0..=rng.below(4) {
    overprints = rng.below(3) == 0
    artwork.add_any_layer(edit rng, window, overprints)
  }

  if is_adjusted {
    (has_gain, has_mesh) = [(true, false), (false, true), (true, true)][rng.below(3)]
    if has_gain {
      artwork.plate.curve.gain = read_gain(any_adjustment.gain_words(edit rng).words().list())
    }

    if has_mesh {
      artwork.plate.mesh = read_mesh(any_adjustment.mesh_words(edit rng).words().list())
    }

    if rng.chance(0.5) { artwork.plate.curve.nudge = any_nudge(edit rng) }
  }

  artwork
}

fn drawn(artwork: Artwork, window: Window) -> List<u32> {
  stride = words_per_row(window.width)
  press = Press(artwork.plate)
  var words = List.filled(stride * window.height, u32(0x1234_5678)), cover = Cover(artwork.layers)
  for top in 0..window.height by side {
    end = min(top + side, window.height)
    press.draw_strip(
      window.width,
      window.top + top,
      edit cover,
      edit words[top * stride..end * stride],
    )
  }

  words
}

// Calls `check` with each bit of the drawing, including those after the last column.
fn each_bit(artwork: Artwork, window: Window, check: fn(Int, Int, Bool)) {
  stride = words_per_row(window.width)
  words = drawn(artwork, window)
  expect words.size == stride * window.height
  for at, word in words {
    for k in 0..32 {
      check(at % stride * 32 + k, window.top + at / stride, ((word >> k) & 1) == 1)
    }
  }
}

// Changes each tone of a fill, in order.
fn retone(edit fill: Fill, change: fn(Tone) -> Tone) {
  fill = match fill {
    :flat(tone) => :flat(change(tone))
    :graded(gradient, ramp) => {
      :graded(gradient, Ramp {
        stops: ramp.stops.map(stop => Stop { ..stop, tone: change(stop.tone) }),
      })
    }
  }
}

fn check_against_plain(artwork: Artwork, window: Window) {
  each_bit(artwork, window, (x, y, is_inked) => {
    expect is_inked == (x < window.width and plain.is_inked(artwork.layers, artwork.plate, x, y))
  })
}

test "a plate is drawn as the plain version draws it" (seed: u64) {
  var rng = random.new(seed)
  window = any_window(edit rng)
  check_against_plain(any_artwork(edit rng, window, is_adjusted: each(false, true)), window)
}

// A window shows only a little of a wide cell, so other tones would seldom put an edge in it.
test "so is one whose tones are all near to a threshold in the window" (seed: u64) {
  var rng = random.new(seed)
  window = any_window(edit rng)
  var artwork = any_artwork(edit rng, window, is_adjusted: each(false, true))
  artwork.layers[0] = Layer(:circle(Point { x: 0, y: window.top }, 2000))
  middle = plain.threshold_at(artwork.plate.screen, rng.below(window.width), window.top)
  spread = 1 << rng.below(10)
  for edit fill in artwork.plate.fills {
    retone(edit fill, _ => Tone((middle + rng.between(-spread, spread)).clamp(0, solid)))
  }

  check_against_plain(artwork, window)
}

test "so is one with many thin rules, which hide each other" (seed: u64) {
  var rng = random.new(seed)
  window = Window { width: 40, top: 0, height: side }
  var artwork = any_artwork(edit rng, window, is_adjusted: each(false, true))
  for _ in 0..2 * side {
    y = rng.below(side + 8) - 8
    rule = shape.rectangle(
      Point { x: -1, y },
      Point { x: [35, 600][rng.below(2)], y: y + 1 + rng.below(8) },
    )
    artwork.layers.push(Layer(rule, rng.chance(0.1)))
    artwork.plate.fills.push(any_fill(edit rng, window))
  }

  check_against_plain(artwork, window)
}

test "a top layer of no ink is clear, and one at full strength is solid" (
  seed: u64,
  is_solid: Bool,
) {
  var rng = random.new(seed)
  window = any_window(edit rng)
  var artwork = any_artwork(edit rng, window, is_adjusted: each(false, true))
  last = artwork.layers.size - 1

  // If it overprinted, the ink under it would stay.
  if not is_solid { artwork.layers[last] = Layer(artwork.layers[last].shape) }
  retone(edit artwork.plate.fills[last], _ => if is_solid { solid } else { 0 })
  each_bit(artwork, window, (x, y, is_inked) => {
    if x < window.width and plain.covers(artwork.layers[last].shape, x, y) {
      expect is_inked == is_solid
    }
  })
}

test "darkening any of a plate's tones keeps all of its ink" (seed: u64, most: Tone) {
  var rng = random.new(seed)
  window = any_window(edit rng)
  var artwork = any_artwork(edit rng, window, is_adjusted: each(false, true))
  light = drawn(artwork, window)
  for edit fill in artwork.plate.fills {
    retone(edit fill, tone => Tone(min(tone + rng.below(2) * rng.below(most + 1), solid)))
  }

  for at, dark in drawn(artwork, window) { expect (light[at] & ~dark) == 0 }
}

test "a darker nudge keeps all of a plate's ink, and a lighter one adds none" (seed: u64) {
  var rng = random.new(seed)
  window = any_window(edit rng)
  var artwork = any_artwork(edit rng, window, is_adjusted: each(false, true))
  artwork.plate.curve.nudge = none
  before = drawn(artwork, window)
  nudge = any_nudge(edit rng)
  artwork.plate.curve.nudge = nudge
  for at, after in drawn(artwork, window) {
    (light, dark) = if nudge.direction is :darker {
      (before[at], after)
    } else {
      (after, before[at])
    }

    expect (light & ~dark) == 0
  }
}

test "a layer that overprints keeps all of the ink under it" (seed: u64) {
  var rng = random.new(seed)
  window = any_window(edit rng)
  var artwork = any_artwork(edit rng, window, is_adjusted: each(false, true))
  under = drawn(artwork, window)
  artwork.add_any_layer(edit rng, window, overprints: true)
  for at, over in drawn(artwork, window) { expect (under[at] & ~over) == 0 }
}

test "a plate with no layers is clear" {
  blank = Artwork { layers: [], plate: Plate { screen: Screen(:round, 0.1, 22.5), fills: [] } }
  expect drawn(blank, Window { width: 33, top: 0, height: 2 }) == [0, 0, 0, 0]
}
