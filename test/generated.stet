// Runs the built program on generated posters, with overlapping circles and outlines, and compares
// every pixel with the plain version's. Like poster.stet, it runs the processor's real vector
// instructions.
import math { tau }
import random { Rng }
import ./any_adjustment
import ./compare

// The sheet is several blocks wide and several bands high.
const width = 1300
const height = 600

const inks: List<Text> = ["a", "b", "c"]

fn any_point(edit rng: Rng) -> Text {
  "{rng.between(-200, width + 200)},{rng.between(-200, height + 200)}"
}

fn any_color(edit rng: Rng) -> Text {
  inks
    .map(
      ink => " {ink} {[0.0, 50.0, 100.0, 100.0 * rng.float(), 100.0 * rng.float()][rng.below(5)]}%"
    )
    .join("")
}

// Half of the outlines go around their centers more than once, and so cross themselves.
fn any_outline(edit rng: Rng) -> Text {
  (x, y, radius) = (F64(rng.below(width)), F64(rng.below(height)), F64(rng.between(10, 500)))
  count = rng.between(3, 20)
  turns = if rng.chance(0.5) { 1 } else { rng.between(2, 5) }
  corners = List.filled_by(count, at => {
    (angle, reach) = (tau * F64(turns * at) / F64(count), radius * (0.6 + 0.4 * rng.float()))
    "{x + reach * angle.cos()},{y + reach * angle.sin()}"
  })

  "polygon {corners.join(" ")}"
}

// A gradient is from 20 to 20,000 pixels long.
fn any_coloring(edit rng: Rng) -> Text {
  if rng.chance(0.3) { return "flat{any_color(edit rng)}\n" }
  length = 20 << rng.below(11)
  (x, y) = (rng.below(width) - length / 2, rng.below(height))
  var text = if rng.chance(0.5) {
    "radial {x},{y} {length}\n"
  } else {
    "linear {x},{y} {x + length},{rng.below(length)}\n"
  }

  most_stops = if rng.chance(0.2) { 30 } else { 6 }
  for percent in List.filled_by(rng.between(2, most_stops), _ => rng.below(101)).sorted() {
    text.add("stop {percent}%{any_color(edit rng)}\n")
  }

  text
}

// It has each kind of dot, on cells that are from 6 to 1,200 pixels wide. In half of the posters,
// two of the screens line up with the pixels.
fn any_poster(edit rng: Rng) -> Text {
  var text = "sheet {width} x {height} px at 1200 dpi\n"
  (is_lined_up, first) = (rng.chance(0.5), rng.below(3))
  for at, dot in ["round", "diamond", "line"] {
    (lowest, highest) = [(1, 20), (20, 200), (35, 55), (35, 55), (35, 55)][rng.below(5)]
    angle = if is_lined_up {
      [0, 45, 30][(first + at) % 3] + 90 * rng.below(4)
    } else {
      3 * rng.below(120) + at
    }

    text.add("ink {inks[at]} dot {dot} lpi {rng.between(lowest, highest)} angle {angle}\n")
  }

  text.add("rectangle 5,5 {width - 5},{height - 5}\n{any_coloring(edit rng)}")
  for _ in 0..rng.below(12) {
    outline = if rng.chance(0.5) {
      any_outline(edit rng)
    } else {
      "circle {any_point(edit rng)} {rng.between(5, 600)}"
    }

    text.add("{outline}\n{any_coloring(edit rng)}")
    if rng.chance(0.33) { text.add("overprint\n") }
  }

  text
}

// Most inks get both lines.
fn any_gains_and_meshes(edit rng: Rng) -> Text {
  var text = ""
  for ink in inks {
    if rng.chance(0.8) {
      text.add("gain {ink} {any_adjustment.gain_words(edit rng)}\n")
    }

    if rng.chance(0.8) {
      text.add("mesh {ink} {any_adjustment.mesh_words(edit rng)}\n")
    }
  }

  text
}

fn any_nudges(edit rng: Rng) -> Text {
  inks.map(ink => "nudge {ink} {any_adjustment.nudge_words(edit rng)}\n").join("")
}

fn main() {
  var rng = random.new(1)
  for _ in 0..30 { compare.check_design(any_poster(edit rng)) }
  for _ in 0..30 {
    compare.check_design(any_poster(edit rng) + any_gains_and_meshes(edit rng))
  }

  for at in 0..20 {
    text = any_poster(edit rng) + any_nudges(edit rng)
    compare.check_design(if at % 2 == 0 { text } else { text + any_gains_and_meshes(edit rng) })
  }
}
