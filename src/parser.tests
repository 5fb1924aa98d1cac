import random { Rng }
import ./cover { Layer }
import ./geometry { Point }
import ./gradient { Axis }
import ./nudge { Nudge }
import ./ramp { Ramp, Stop }
import ./screen { Screen }
import ./shape
import ./tone { Tone, solid }
import /test/parsing { parse }

const header = "sheet 8 x 4 px at 100 dpi\n"

// Returns the first mistake in a design, with its line.
fn mistake(text: Str) -> Text {
  _ = parse(text) catch e { return "{e.line}: {e.message}" }
  "none"
}

test "a sheet and its inks" {
  design = parse("""
    \u{feff}# A card
    sheet 4 x 6 in at 300 dpi  # upright\r

    ink red
    \tink sky-2   dot line  angle 22.5  lpi 37.5
    """)

  expect design.sheet == Sheet { width: 1200, height: 1800, dpi: 300 }
  expect design.inks.map(ink => "{ink.name} {ink.lpi} {ink.angle}")
    == ["red 45 525", "sky-2 37.5 225"]
  expect design.inks[0].plate.screen == Screen(:round, 0.15, 52.5)
  expect design.inks[1].plate.screen == Screen(:line, 0.125, 22.5)
}

test "mistakes in the sheet line" {
  expect mistake("# nothing") == "1: the design is empty"
  expect mistake("\nink red")
    == "2: a design begins with a line such as 'sheet 8 x 10 in at 600 dpi'"
  expect mistake("sheet 8 x 0 in at 600 dpi") == "1: 0 is less than a pixel"
  expect mistake("sheet 8 x 4 px at {each("0", "1.5", "50000001")} dpi")
    == "1: the dpi is a whole number from 1 to 50,000,000"
  expect mistake(header) == "1: the design has no inks"
  expect mistake(header + header) == "2: a design has only one sheet line"
  expect mistake(header + "inks red") == "2: a line can't begin with 'inks'"
}

test "mistakes in the inks" {
  expect mistake(header + "ink") == "2: an ink needs a name"
  expect mistake(header + "ink red\nink red") == "3: there's already an ink named red"
  expect mistake(header + "ink red lpi")
    == "2: expected 'lpi N', 'angle N' or 'dot SHAPE', but found 'lpi'"
  expect mistake(header + "ink red lpi 9 lpi 9") == "2: lpi is given twice"
  expect mistake(header + "ink red dot star") == "2: a dot is round, diamond or line"
  expect mistake(header + "ink red angle 15\nink blue angle 105")
    == "3: red already has this angle, or one that's quarter turns from it"
}

test "two line screens clash at half turns, and any other two at quarter turns" {
  crossed = header + "ink red angle 0 dot line\nink blue angle 90 dot line\n"
  expect mistake(crossed + "ink gold angle 270 dot line")
    == "4: blue already has this angle, or one that's half turns from it"
  expect mistake(header + "ink red angle 15 dot line\nink blue angle 105")
    == "3: red already has this angle, or one that's quarter turns from it"

  slanted = header + "ink red angle 45 dot line\nink blue angle 135 dot line\n"
  expect mistake(slanted + "ink gold angle 10 dot diamond\nink teal angle 100 dot line")
    == "5: gold already has this angle, or one that's quarter turns from it"
}

test "an ink's name can't lead to another folder, or to another ink's file" {
  expect mistake(header + "ink {each("../red", "a.b", "Red", "rosé")}")
    == "2: an ink's name has only lower-case letters, digits, - and _"
}

test "a name's length is counted in characters, and checked first" {
  char = each("A", "é")
  expect mistake(header + "ink {char.repeat(252)}") == "2: an ink's name has at most 251 characters"
  expect mistake(header + "ink {char.repeat(251)}")
    == "2: an ink's name has only lower-case letters, digits, - and _"
}

test "a cell is from two pixels to an inch across" {
  expect mistake(header + "ink red lpi {each("1", "50")}") == "none"
  lpi = each("0.9", "50.1")
  expect mistake(header + "ink red lpi {lpi}")
    == "2: red has {lpi} lpi, but it has to be from 1 to half of the dpi"
}

test "a cell is at most 4,194,304 pixels wide" {
  too_wide = "cells are over 4,194,304 pixels wide"
  expect mistake("sheet 10 x 10 px at 4194304 dpi\nink red lpi 1") == "none"
  expect mistake("sheet 10 x 10 px at 4194305 dpi\nink red lpi 1") == "2: red's {too_wide}"
  expect mistake("sheet 10 x 10 px at 8388608 dpi\nink red lpi 2\nink gold lpi 1.9")
    == "3: gold's {too_wide}"
}

test "each ink's plate has every shape, with that ink's tones" {
  design = parse("""
    sheet 2 x 1 in at 100 dpi
    ink red
    ink blue
    rectangle 0,0 2,1
      linear 0,0.5 2,0.5
      stop 0% red 100%
      stop 50% blue 25% red 50%
    circle 1,0.5 0.25
      flat blue 100%
    """)

  sky = shape.rectangle(Point { x: 0, y: 0 }, Point { x: 200, y: 100 })
  axis = Axis { from: Point { x: 0, y: 50 }, to: Point { x: 200, y: 50 } }
  (ink, start, middle, moon) = each((0, solid, solid / 2, 0), (1, 0, solid / 4, solid))
  stops: List<Stop> = [
    Stop { position: 0, tone: Tone(start) },
    Stop { position: 1 << 23, tone: Tone(middle) },
  ]
  expect design.layers == [Layer(sky), Layer(:circle(Point { x: 100, y: 50 }, 25))]
  expect design.inks[ink].plate.fills == [:graded(:linear(axis), Ramp { stops }), :flat(Tone(moon))]
}

test "a polygon with a radial gradient and a hard edge" {
  text = header + "ink red\npolygon 0,0 8,0 4,4\nradial 4,0 3\nstop 100% red 100%\nstop 100%"
  corners: List<Point> = [Point { x: 0, y: 0 }, Point { x: 8, y: 0 }, Point { x: 4, y: 4 }]
  stops: List<Stop> = [Stop { position: 1 << 24, tone: solid }, Stop { position: 1 << 24, tone: 0 }]
  expect parse(text).layers == [Layer(shape.polygon(corners))]
  expect parse(text).inks[0].plate.fills
    == [:graded(:radial(Point { x: 4, y: 0 }, 3), Ramp { stops })]
}

// The lines begin at line 3.
fn figure_mistake(lines: Str) -> Text { mistake(header + "ink red\n" + lines) }

test figure_mistake {
  "flat red 5%"     => "3: flat belongs after a shape"
  "rectangle 0,0"   => "3: expected 'rectangle X,Y X,Y'"
  "circle 0,0"      => "3: expected 'circle X,Y RADIUS'"
  "circle 0,0 -1"   => "3: -1 is less than a pixel"
  "polygon 0,0 1,1" => "3: a polygon needs at least three corners"
  "circle 0,0 1"    => "3: this shape needs a flat, linear or radial line after it"
}

// The lines begin at line 4.
fn adjustment_mistake(lines: Str) -> Text { figure_mistake("ink gold\n" + lines) }

test adjustment_mistake {
  "gain"                                         => "4: gain needs the name of an ink"
  "gain red"                                     => "4: expected 'gain INK N% as N% ...'"
  "gain blue 5% as 9%\nink blue"                 => "4: no ink above is named 'blue'"
  "gain red 5% as 9%\ngain red 5% as 9%"         => "5: red already has a gain line"
  "gain red 50% as 70%\ngain gold 50% as 70%  100% as 98%" => "5: 100% can't print as anything but 100%"
  "mesh blue 8% to 90%"                          => "4: no ink above is named 'blue'"
  "mesh red 8% 90%"                              => "4: expected 'mesh INK N% to N%'"
  "mesh red 8% to 90% 95%"                       => "4: expected 'mesh INK N% to N%'"
  "mesh red 30% to 100%\nmesh gold 30.1% to 90%" => "5: expected 0% to 30%, but found '30.1%'"
  "mesh red 8% to 69.94%"                        => "4: expected 70% to 100%, but found '69.94%'"
  "mesh red 0% to 100%\nmesh red 8% to 90%"      => "5: red already has a mesh line"
  "nudge"                                        => "4: nudge needs the name of an ink"
  "nudge red 5% lighter\nnudge blue 5% lighter\nink blue" => "5: no ink above is named 'blue'"
  "nudge red 50% lighter\nnudge gold 50.1% lighter" => "5: expected 0% to 50%, but found '50.1%'"
  "nudge red 5% lighter\nnudge gold 5%"          => "5: expected 'nudge INK N% darker' or 'nudge INK N% lighter'"
  "nudge red 0% darker\nnudge red 0% darker"     => "5: red already has a nudge line"
}

// The lines begin at line 4.
fn coloring_mistake(lines: Str) -> Text { figure_mistake("circle 0,0 1\n" + lines) }

test coloring_mistake {
  "flat blue 5%"                   => "4: no ink above is named 'blue'"
  "overprint red"                  => "4: expected nothing after 'overprint'"
  "flat red"                       => "4: red needs a tone, such as 50%"
  "flat red 101%"                  => "4: expected 0% to 100%, but found '101%'"
  "flat red 5% red 6%"             => "4: red is given twice"
  "flat\nradial 0,0 1"             => "5: a shape has only one flat color or gradient"
  "flat\nstop 0%"                  => "5: a stop belongs after a linear or radial line"
  "linear 0,0"                     => "4: expected 'linear X,Y X,Y'"
  "linear 1,1 1.2,1"               => "4: a gradient's ends have to be at least a pixel apart"
  "radial 0,0"                     => "4: expected 'radial X,Y RADIUS'"
  "radial 0,0 1\nstop"             => "5: expected 'stop N% INK N% ...'"
  "radial 0,0 1\nstop 0%"          => "3: this shape's gradient needs at least two stops"
  "radial 0,0 1\nstop 9%\nstop 8%" => "6: a stop can't be at a lower percentage than the one above it"
}

// It has each kind of line, and a blank one.
const every_line: List<Text> = [
  "sheet 8 x 4 px at 100 dpi",
  "ink red lpi 20 angle 15",
  " \t",
  "rectangle 0,0 8,4",
  "  flat red 40%",
  "circle 4,2 2",
  "  radial 4,2 2",
  "  stop 0% red 100%",
  "gain red 25% as 40%",
  "  stop 100%",
  "  overprint",
  "polygon 0,0 8,0 4,4",
  "mesh red 8% to 90%",
  "  linear 0,0 8,0",
  "nudge red 5% darker",
  "  stop 0%",
  "  stop 100% red 5%",
]

test "a nudge changes only its own ink's curve, wherever it stands" (nudge: Nudge) {
  lines = every_line[..1] + ["ink gold", "ink blue"] + every_line[1..]
  var wanted = parse(lines.join("\n"))
  wanted.inks[1].plate.curve.nudge = nudge
  line = "nudge blue {F64(nudge.amount) / 10.0}% {nudge.direction.name}"
  for at in 3..=lines.size {
    expect parse((lines[..at] + [line] + lines[at..]).join("\n")) == wanted
  }
}

const hex = "0123456789abcdefABCDEF"

// None of these goes on with a run of ASCII letters and digits.
const endings: List<Text> = ["", " lpi 35", "; warm", "_a", "-1", "é", "#", " #fff", "\r"]

fn any_run(chars: Str, size: Int, edit rng: Rng) -> Text {
  List.filled_by(size, _ => "{Char(chars[rng.below(chars.size)])}").join("")
}

fn any_of(choices: [Text], edit rng: Rng) -> Text { choices[rng.below(choices.size)] }

fn any_web_color(edit rng: Rng) -> Text { "#{any_run(hex, rng.between(3, 8), edit rng)}" }

// It just misses being a web color.
fn any_comment(edit rng: Rng) -> Text {
  start = match rng.below(4) {
    0 => any_run(hex, rng.between(0, 2), edit rng)
    1 => any_run(hex, rng.between(9, 12), edit rng)
    2 => any_run(" \t#_", 1, edit rng) + any_run(hex, 6, edit rng)
    else => any_run(hex, rng.between(0, 8), edit rng) + any_run("gGzZ", 1, edit rng)
  }

  "#{start}{any_of(endings, edit rng)}"
}

test "a web color is refused on any line, ahead of that line's other mistakes" (seed: u64) {
  var rng = random.new(seed)
  for at, line in every_line {
    if line.is_blank() { continue }

    // Cutting the line short, or adding a word, usually gives it another mistake.
    before = any_of([line, line + " ", line[..line.size - 2], "oops {line}\t"], edit rng)
    color = any_web_color(edit rng)
    var lines = copy every_line
    lines[at] = before + color + any_of(endings, edit rng)
    expect mistake(lines.join("\n")).starts_with("{at + 1}: {color} is a web color")
  }
}

test "adding other comments is accepted, and changes nothing" (seed: u64) {
  var rng = random.new(seed), text = any_of(["", "\u{feff}"], edit rng)
  for line in every_line {
    // On a line of its own, a web color is a comment too.
    text.add("{any_of(["", " ", "\t"], edit rng)}{any_web_color(edit rng)}\n")
    text.add("{line}{any_of(["", " "], edit rng)}{any_comment(edit rng)}\n")
  }

  expect parse(text) == parse(every_line.join("\n"))
}
