// Which mistake in a design is reported, and that nothing is then written.
import random
import server/scenarios { read_file, read_file_bytes, write_file }
import ./helpers { card, expect_mistake, expect_same, printed_for, refusal, run_design, with_tool }

test "a mistake is named by its line, and no sheet is written" with scenarios {
  text = card + "\ncircle 1,1 1\nflat green 5%"
  with_tool(() => expect_mistake(text, "line 12: no ink above is named 'green'"))
}

test "a gradient with one stop is a mistake on its shape's line" with scenarios {
  faded = "rectangle 0,0 2,2\n  linear 0,0 0,2\n  stop 0% red 100%\n"
  text = "sheet 2 x 2 in at 300 dpi\nink red\n{faded}circle 1,1 0.5\n  flat\n"
  with_tool(() => expect_mistake(text, "line 3: this shape's gradient needs at least two stops"))
}

test "a bad line is reported ahead of a clash of angles above it" with scenarios {
  inks = "ink red angle 15\nink blue angle 105\n"
  text = "sheet 2 x 2 in at 300 dpi\n{inks}rectangle 0,0 2,2\n  flat red 101%\n"
  with_tool(() => expect_mistake(text, "line 5: expected 0% to 100%, but found '101%'"))
}

test "a web color is named with its line, and no sheet is written or replaced" with scenarios {
  shape = "ink red\nink gold\nrectangle 0,0 2,2\n"
  (lines, line, color) = each(
    (shape + "  flat #ff8800", 5, "#ff8800"),
    (shape + "  linear 0,0 0,2\n  stop 0% red 100%#Fc0; warm\n  stop 100% #203060", 6, "#Fc0"),
    ("ink red #ff0000cc lpi 35 angle 45", 2, "#ff0000cc"),
    (shape + "  flat red #c01020", 5, "#c01020"),
  )

  advice = "name inks and tones instead, or put a space after the # for a comment"
  with_tool(() => {
    write_file("out/red.png", "an old sheet")
    expect run_design("out", "sheet 2 x 2 in at 300 dpi\n{lines}\n")
      == refusal(1, "line {line}: {color} is a web color: {advice}")
    expect read_file("out/red.png") == "an old sheet"
    expect read_file_bytes("out/gold.png") is none
  })
}

test "every other # starts a comment, which changes no sheet" with scenarios {
  commented = """
    #ff8800 is the orange I want
    sheet 2 x 2 in at 300 dpi #12
    ink red # fade
    ink gold #sky
      #fc0
    rectangle 0,0 2,2 #123456789
      flat red 40% gold 100% # like #ff8800
    circle 1,1 0.5 #faces
      flat #
    """

  bare = """
    sheet 2 x 2 in at 300 dpi
    ink red
    ink gold
    rectangle 0,0 2,2
      flat red 40% gold 100%
    circle 1,1 0.5
      flat
    """

  with_tool(() => {
    for (name, text) in [("commented", commented), ("bare", bare)] {
      expect printed_for(name, text)
        == "red.png: 600 x 600 pixels, 45 lpi at 22.5 degrees, round dots\n"
          + "gold.png: 600 x 600 pixels, 45 lpi at 52.5 degrees, round dots\n"
    }

    for ink in ["red", "gold"] { expect_same(ink, "commented", "bare") }
  })
}

test "a degree sign in a comment is a mistake on its line in Latin-1, but not in UTF-8"
    with scenarios {
  start = "sheet 2 x 2 in at 360 dpi  # 5 × 5 cm\nink red angle 45  # 45"
  with_tool(() => {
    expect_mistake(concat([start, [u8(0xb0)], "\n"]), "line 2: this line isn't UTF-8 text")
    expect printed_for("good", "{start}°\n")
      == "red.png: 720 x 720 pixels, 45 lpi at 45 degrees, round dots\n"
  })
}

test "a byte that isn't UTF-8 waits for a bad line above it" with scenarios {
  text = concat(["nonsense\n", [u8(0xff)]])
  message = "line 1: a design begins with a line such as 'sheet 8 x 10 in at 600 dpi'"
  with_tool(() => expect_mistake(text, message))
}

// A stray byte, one that can't occur, a character that's cut off, one that's too long, a surrogate,
// and one that's past the last.
const bad_bytes: List<List<u8>> = [
  [0xb0],
  [0xff],
  [0xe2, 0x82],
  [0xc0, 0xaf],
  [0xed, 0xa0, 0x80],
  [0xf4, 0x90, 0x80, 0x80],
]

test "bytes that aren't UTF-8 are a mistake on their line, ahead of its others" (seed: u64)
    with scenarios {
  var rng = random.new(seed), lines = card.lines().map(line => copy line.bytes)
  at = rng.below(lines.size)
  line = concat([lines[at], ["", " # a comment", " #ff8800 ", " oops"][rng.below(4)]])
  place = rng.between(0, line.size)
  lines[at] = concat([line[..place], bad_bytes[rng.below(bad_bytes.size)], line[place..]])
  if rng.chance(0.5) { lines.push(copy "a later mistake".bytes) }
  ending = ["\n", "\r\n"][rng.below(2)]
  text = lines.join(ending.bytes)
  with_tool(() => expect_mistake(text, "line {at + 1}: this line isn't UTF-8 text"))
}

// Most of these mistakes are otherwise found only once the whole design has been read.
test "any kind of bad line is reported ahead of a bad byte below it" with scenarios {
  good_shape = "circle 1,1 1\nflat"
  (lines, line) = each(
    ("oops", 3),
    ("ink blue #0000ff", 3),
    ("ink blue angle 90", 3),
    ("circle 1,1 1\n{good_shape}", 3),
    ("circle 1,1 1\nradial 1,1 1\nstop 0%\n{good_shape}", 3),
    (List.filled_by(900, at => "ink i{at}").join("\n"), 902),
  )

  text = "sheet 2 x 2 in at 360 dpi\nink red angle 0\n{lines}\n# 45"
  with_tool(() => {
    wanted = run_design("out", text)
    expect wanted.stderr.starts_with("halftone: line {line}: ")
    expect run_design("out", concat([text, [u8(0xb0)]])) == wanted
  })
}

test "an ink's name may have 251 characters, and one more is a mistake on its line" with scenarios {
  (sheet, longest) = ("sheet 2 x 2 in at 360 dpi\n", "a".repeat(250) + "b")
  with_tool(() => {
    expect printed_for("longest", "{sheet}ink {longest}\n")
      == "{longest}.png: 720 x 720 pixels, 45 lpi at 22.5 degrees, round dots\n"
    expect_mistake(
      "{sheet}ink red\nink a{longest}\nrectangle 0,0 2,2\n  flat red 40%\n",
      "line 3: an ink's name has at most 251 characters",
    )
  })
}
