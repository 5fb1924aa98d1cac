// These tests run the real main on a simulated machine.
import crc
import random { Rng }
import server/scenarios {
  CommandResult, check_all_or_nothing, check_concurrent, main_host, read_file, read_file_bytes,
  run_command, write_file,
}
import ./end_to_end/helpers {
  card, expect_mistake, expect_plain, expect_same, percent_inked, printed_for, refusal, ribbon,
  run_design, sheet_at, with_tool,
}
import ./geometry { max_pixels }
import ./png { max_dpi }
import ./screen { Dot }
import ./tone { solid }
import /test/plain

const sample: [u8] = embed "../samples/sunset.txt"

test "each ink gets a sheet, and a shape knocks out what's under it" with scenarios {
  with_tool(() => {
    write_file("card", card)
    expect run_command("card out/new") == CommandResult {
      stdout: "red.png: 12 x 3 pixels, 45 lpi at 52.5 degrees, round dots\n"
        + "blue.png: 12 x 3 pixels, 25 lpi at 15 degrees, diamond dots\n",
    }

    expect sheet_at("out/new/red.png").rows() == ["############", "####......##", "####......##"]
    expect sheet_at("out/new/blue.png").rows() == ["............", "....###.....", "....###....."]
    expect sheet_at("out/new/red.png").pixels_per_meter == 3937
  })
}

test "a shape that overprints leaves the other inks" with scenarios {
  with_tool(() => {
    _ = printed_for("out", card + "\noverprint")
    expect sheet_at("out/red.png").rows() == ["############", "############", "############"]
    expect sheet_at("out/blue.png").rows() == ["............", "....###.....", "....###....."]
  })
}

// Returns the CRC-32 of each of these inks' files in `out`. The tests give those of known good
// sheets.
fn checksums_of(inks: [Str]) -> List<u32> {
  inks.map(
    ink => crc.crc32(0, read_file_bytes("out/{ink}.png") else panic("there's no such sheet"))
  )
}

test "an A4 sheet with a hard edge that overprints keeps its bytes" with scenarios {
  run_as_written()
  text = """
    sheet 210 x 297 mm at 300 dpi
    ink navy
    ink gold lpi 37.5 dot diamond
    polygon -20,297 105,40 230,297
      flat navy 60%
    circle 105,100 80
      radial 105,100 80
      stop 25% gold 100%
      stop 25% gold 70%
      stop 100%
      overprint
    """

  with_tool(() => {
    expect printed_for("out", text)
      == "navy.png: 2480 x 3508 pixels, 45 lpi at 22.5 degrees, round dots\n"
        + "gold.png: 2480 x 3508 pixels, 37.5 lpi at 52.5 degrees, diamond dots\n"
    expect checksums_of(["navy", "gold"]) == [0xb0fa_510a, 0x198e_601e]
  })
}

test "nine inks with no angles keep their angles and their bytes" with scenarios {
  run_as_written()
  inks = ["white", "yellow", "gold", "red", "pink", "teal", "blue", "navy", "black"]
  var text = "sheet 333 x 257 px at 360 dpi\n", printed = ""
  for at, degrees in [22.5, 52.5, 82.5, 7.5, 37.5, 67.5, 0.0, 15.0, 30.0] {
    text.add("ink {inks[at]}\n")
    printed.add("{inks[at]}.png: 333 x 257 pixels, 45 lpi at {degrees} degrees, round dots\n")
  }

  text.add("circle 166,128 120\n  flat white 100% red 50% black 10%\n")
  with_tool(() => {
    expect printed_for("out", text) == printed
    expect checksums_of(["white", "red", "black"]) == [0xa754_b673, 0x5c42_0ce7, 0x0dca_6e0d]
    expect checksums_of(["yellow", "gold", "pink", "teal", "blue", "navy"]) == [0x0aab_0660; 6]
  })
}

test "two inks that make way for a later one's angle keep their bytes" with scenarios {
  run_as_written()
  text = """
    sheet 2 x 2 in at 300 dpi
    ink red
    ink blue
    ink gold angle 45
    rectangle 0,0 2,2
      flat red 20% blue 40% gold 60%
    """

  with_tool(() => {
    expect printed_for("out", text)
      == "red.png: 600 x 600 pixels, 45 lpi at 82.5 degrees, round dots\n"
        + "blue.png: 600 x 600 pixels, 45 lpi at 18.7 degrees, round dots\n"
        + "gold.png: 600 x 600 pixels, 45 lpi at 45 degrees, round dots\n"
    expect checksums_of(["red", "blue", "gold"]) == [0xba04_cf14, 0x877b_d35e, 0x6a7d_0d5f]
  })
}

test "a sheet of several bands is the plain version's" with scenarios {
  artwork = design.parse(ribbon)
  expect (artwork.sheet.width, artwork.sheet.height) == (9, 260)
  with_tool(() => {
    _ = printed_for("out", ribbon)
    expect_plain("out", artwork)
  })
}

// With --thorough, stet also damages this design to look for panics.
test "a small copy of the sample poster is the plain version's" with scenarios {
  text = sample.utf8_lossy().replace("in at 500 dpi", "mm at 600 dpi")
  with_tool(() => {
    _ = printed_for("out", text)
    artwork = design.parse(text)
    expect (artwork.sheet.width, artwork.sheet.height, artwork.inks.size) == (189, 236, 4)
    expect_plain("out", artwork)
  })
}

// Expects the sheet that a printed line names to be a flat 50%, on the screen that the line gives.
fn expect_printed_screen(line: Str, dpi: Int) {
  (sheet, screen) = (sheet_at("out/{line.cut(':').0}"), plain.printed_screen(line, dpi))
  expect (F64(sheet.pixels_per_meter) * 0.0254).is_near(F64(dpi), 0.02)
  for y in 0..sheet.height {
    for x in 0..sheet.width {
      expect sheet.is_black(x, y) == plain.is_inked_at_tone(screen, x, y, solid / 2)
    }
  }
}

// Returns an ink's settings, and what has to be printed for them. Each may be left out. The angle
// is `turn` tenths of a degree past a whole one, so that inks with different turns can't clash.
fn any_settings(dpi: Int, turn: Int, edit rng: Rng) -> (Text, List<Text>) {
  var settings = "", lpi = 45.0, dot = Dot.round, printed = List<Text>()
  if dpi < 90 or rng.chance(0.8) {
    // Most cells are small enough for the sheet to show several.
    widest = if rng.chance(0.8) { min(dpi, 30) } else { min(dpi, max_pixels) }
    lpi = F64(dpi) / (2.0 * (F64(widest) / 2.0).pow(rng.float()))
    settings.add(" lpi {lpi}")
  }

  if rng.chance(0.6) {
    tenths = 10 * rng.between(-360, 359) + turn
    settings.add(" angle {F64(tenths) / 10.0}")
    printed.push(" at {F64(tenths.floor_mod(3600)) / 10.0} degrees")
  }

  if rng.chance(0.8) {
    dot = Dot.all[rng.below(3)]
    settings.add(" dot {dot.name}")
  }

  (settings, printed + [", {lpi} lpi ", ", {dot.name} dots"])
}

test "each sheet has the dot, lpi and angle that are printed for it" (seed: u64) with scenarios {
  var rng = random.new(seed)
  dpi = rng.between(2, max(2, max_dpi >> rng.below(26)))

  // There may be more inks than are drawn together, or than there are customary angles.
  inks = List.filled_by(rng.between(1, 10), at => any_settings(dpi, at, edit rng))
  var text = "sheet 64 x 40 px at {dpi} dpi\n", color = ""
  for at, (settings, _) in inks {
    text.add("ink i{at}{settings}\n")
    color.add(" i{at} 50%")
  }

  with_tool(() => {
    printed = printed_for("out", "{text}rectangle 0,0 64,40\nflat{color}")
    expect printed.lines().size == inks.size
    for at, line in printed.lines() {
      expect line.starts_with("i{at}.png: 64 x 40 pixels")
      for part in inks[at].1 { expect line.contains(part) }
      expect_printed_screen(line, dpi)
    }
  })
}

test "inks at 15 and 17.4 degrees are each at their own angle" with scenarios {
  text = """
    sheet 1 x 1 in at 600 dpi
    ink red angle 15
    ink blue angle 17.4
    rectangle 0,0 1,1
      flat red 50% blue 50%
    """

  with_tool(() => {
    printed = "red.png: 600 x 600 pixels, 45 lpi at 15 degrees, round dots\n"
      + "blue.png: 600 x 600 pixels, 45 lpi at 17.4 degrees, round dots\n"
    expect printed_for("out", text) == printed
    expect sheet_at("out/red.png") != sheet_at("out/blue.png")
    for line in printed.lines() { expect_printed_screen(line, 600) }
  })
}

test "lines at 90 degrees stand upright" with scenarios {
  text = "sheet 1 x 1 in at 360 dpi\nink red angle 90 dot line\nrectangle 0,0 1,1\n  flat red 50%\n"
  with_tool(() => {
    expect printed_for("out", text)
      == "red.png: 360 x 360 pixels, 45 lpi at 90 degrees, line dots\n"
    for row in sheet_at("out/red.png").rows() { expect row == "##....##".repeat(45) }
  })
}

test "75 lines to the inch repeat every eight rows at 600 dpi" with scenarios {
  text = """
    sheet 1 x 1 in at 600 dpi
    ink red lpi 75 angle 0 dot line
    rectangle 0,0 1,1
      flat red 50%
    """

  with_tool(() => {
    expect printed_for("out", text) == "red.png: 600 x 600 pixels, 75 lpi at 0 degrees, line dots\n"
    for y, row in sheet_at("out/red.png").rows() {
      expect row == (if y % 8 is 2..=5 { "." } else { "#" }).repeat(600)
    }
  })
}

test "two inks at one angle are refused" with scenarios {
  text = "sheet 2 x 2 in at 360 dpi\nink red angle 22.5\nink blue angle 22.5\n"
  message = "line 3: red already has this angle, or one that's quarter turns from it"
  with_tool(() => expect_mistake(text, message))
}

test "each of two crossed line screens has the sheet that it would get alone" with scenarios {
  inks = [("red", 0), ("blue", 90)]
  lines = inks.map(((name, angle)) => "ink {name} angle {angle} dot line\n")
  (sheet, shape) = ("sheet 2 x 2 in at 360 dpi\n", "rectangle 0,0 2,2\n  flat")
  with_tool(() => {
    expect printed_for("crossed", "{sheet}{lines.join("")}{shape} red 30% blue 30%\n")
      == "red.png: 720 x 720 pixels, 45 lpi at 0 degrees, line dots\n"
        + "blue.png: 720 x 720 pixels, 45 lpi at 90 degrees, line dots\n"
    for at, (name, _) in inks {
      _ = printed_for(name, "{sheet}{lines[at]}{shape} {name} 30%\n")
      expect_same(name, "crossed", name)
    }
  })
}

test "a line screen with no angle keeps clear of two that cross" with scenarios {
  text = """
    sheet 2 x 2 in at 360 dpi
    ink gold dot line
    ink red angle 22.5 dot line
    ink blue dot line lpi 35 angle -67.5
    rectangle 0,0 2,2
      flat gold 20% red 40% blue 60%
    """

  with_tool(() => {
    expect printed_for("crossed", text)
      == "gold.png: 720 x 720 pixels, 45 lpi at 52.5 degrees, line dots\n"
        + "red.png: 720 x 720 pixels, 45 lpi at 22.5 degrees, line dots\n"
        + "blue.png: 720 x 720 pixels, 35 lpi at 292.5 degrees, line dots\n"
  })
}

test "a mistake is named by its line, and no sheet is written" with scenarios {
  text = card + "\ncircle 1,1 1\nflat green 5%"
  with_tool(() => expect_mistake(text, "line 12: no ink above is named 'green'"))
}

test "a gradient with one stop is a mistake on its shape's line" with scenarios {
  faded = "rectangle 0,0 2,2\n  linear 0,0 0,2\n  stop 0% red 100%\n"
  text = "sheet 2 x 2 in at 300 dpi\nink red\n{faded}circle 1,1 0.5\n  flat\n"
  with_tool(() => expect_mistake(text, "line 3: this shape's gradient needs at least two stops"))
}

test "a bad line is reported ahead of a clash of angles above it" with scenarios {
  inks = "ink red angle 15\nink blue angle 105\n"
  text = "sheet 2 x 2 in at 300 dpi\n{inks}rectangle 0,0 2,2\n  flat red 101%\n"
  with_tool(() => expect_mistake(text, "line 5: expected 0% to 100%, but found '101%'"))
}

test "a web color is named with its line, and no sheet is written or replaced" with scenarios {
  shape = "ink red\nink gold\nrectangle 0,0 2,2\n"
  (lines, line, color) = each(
    (shape + "  flat #ff8800", 5, "#ff8800"),
    (shape + "  linear 0,0 0,2\n  stop 0% red 100%#Fc0; warm\n  stop 100% #203060", 6, "#Fc0"),
    ("ink red #ff0000cc lpi 35 angle 45", 2, "#ff0000cc"),
    (shape + "  flat red #c01020", 5, "#c01020"),
  )

  advice = "name inks and tones instead, or put a space after the # for a comment"
  with_tool(() => {
    write_file("out/red.png", "an old sheet")
    expect run_design("out", "sheet 2 x 2 in at 300 dpi\n{lines}\n")
      == refusal(1, "line {line}: {color} is a web color: {advice}")
    expect read_file("out/red.png") == "an old sheet"
    expect read_file_bytes("out/gold.png") is none
  })
}

test "every other # starts a comment, which changes no sheet" with scenarios {
  commented = """
    #ff8800 is the orange I want
    sheet 2 x 2 in at 300 dpi #12
    ink red # fade
    ink gold #sky
      #fc0
    rectangle 0,0 2,2 #123456789
      flat red 40% gold 100% # like #ff8800
    circle 1,1 0.5 #faces
      flat #
    """

  bare = """
    sheet 2 x 2 in at 300 dpi
    ink red
    ink gold
    rectangle 0,0 2,2
      flat red 40% gold 100%
    circle 1,1 0.5
      flat
    """

  with_tool(() => {
    for (name, text) in [("commented", commented), ("bare", bare)] {
      expect printed_for(name, text)
        == "red.png: 600 x 600 pixels, 45 lpi at 22.5 degrees, round dots\n"
          + "gold.png: 600 x 600 pixels, 45 lpi at 52.5 degrees, round dots\n"
    }

    for ink in ["red", "gold"] { expect_same(ink, "commented", "bare") }
  })
}

test "files that can't be read or written" with scenarios {
  with_tool(() => {
    write_file("card", card)
    write_file("ribbon", ribbon)
    expect run_command("x out") == refusal(2, "\"x\": no such file or folder")
    expect run_command("card ribbon").exit_code == 3
    expect run_command("card").exit_code == 2
    expect run_command("--help").stdout.contains("DESIGN FOLDER")
  })
}

test "a run that's refused for its paths writes no sheet and changes no file" with scenarios {
  text = "sheet 2 x 2 in at 300 dpi\nink blue\nink red\nrectangle 0,0 2,2\n  flat red 40%\n"
  (path, command, wanted) = each(
    ("out/red.png", "out/red.png out", refusal(2, "red.png would replace the design")),
    ("design", "missing out", refusal(2, "\"missing\": no such file or folder")),
    ("out", "design out", refusal(3, "\"out\": it isn't a folder")),
  )

  with_tool(() => {
    write_file("design", text)
    write_file(path, text)
    before = main_host().edit_disk(disk => copy disk.files)
    expect run_command(command) == wanted
    expect main_host().edit_disk(disk => copy disk.files) == before
  })
}

test "a degree sign in a comment is a mistake on its line in Latin-1, but not in UTF-8"
    with scenarios {
  start = "sheet 2 x 2 in at 360 dpi  # 5 × 5 cm\nink red angle 45  # 45"
  with_tool(() => {
    expect_mistake(concat([start, [u8(0xb0)], "\n"]), "line 2: this line isn't UTF-8 text")
    expect printed_for("good", "{start}°\n")
      == "red.png: 720 x 720 pixels, 45 lpi at 45 degrees, round dots\n"
  })
}

test "a byte that isn't UTF-8 waits for a bad line above it" with scenarios {
  text = concat(["nonsense\n", [u8(0xff)]])
  message = "line 1: a design begins with a line such as 'sheet 8 x 10 in at 600 dpi'"
  with_tool(() => expect_mistake(text, message))
}

// A stray byte, one that can't occur, a character that's cut off, one that's too long, a surrogate,
// and one that's past the last.
const bad_bytes: List<List<u8>> = [
  [0xb0],
  [0xff],
  [0xe2, 0x82],
  [0xc0, 0xaf],
  [0xed, 0xa0, 0x80],
  [0xf4, 0x90, 0x80, 0x80],
]

test "bytes that aren't UTF-8 are a mistake on their line, ahead of its others" (seed: u64)
    with scenarios {
  var rng = random.new(seed), lines = card.lines().map(line => copy line.bytes)
  at = rng.below(lines.size)
  line = concat([lines[at], ["", " # a comment", " #ff8800 ", " oops"][rng.below(4)]])
  place = rng.between(0, line.size)
  lines[at] = concat([line[..place], bad_bytes[rng.below(bad_bytes.size)], line[place..]])
  if rng.chance(0.5) { lines.push(copy "a later mistake".bytes) }
  ending = ["\n", "\r\n"][rng.below(2)]
  text = lines.join(ending.bytes)
  with_tool(() => expect_mistake(text, "line {at + 1}: this line isn't UTF-8 text"))
}

// Most of these mistakes are otherwise found only once the whole design has been read.
test "any kind of bad line is reported ahead of a bad byte below it" with scenarios {
  good_shape = "circle 1,1 1\nflat"
  (lines, line) = each(
    ("oops", 3),
    ("ink blue #0000ff", 3),
    ("ink blue angle 90", 3),
    ("circle 1,1 1\n{good_shape}", 3),
    ("circle 1,1 1\nradial 1,1 1\nstop 0%\n{good_shape}", 3),
    (List.filled_by(900, at => "ink i{at}").join("\n"), 902),
  )

  text = "sheet 2 x 2 in at 360 dpi\nink red angle 0\n{lines}\n# 45"
  with_tool(() => {
    wanted = run_design("out", text)
    expect wanted.stderr.starts_with("halftone: line {line}: ")
    expect run_design("out", concat([text, [u8(0xb0)]])) == wanted
  })
}

test "an ink's name may have 251 characters, and one more is a mistake on its line" with scenarios {
  (sheet, longest) = ("sheet 2 x 2 in at 360 dpi\n", "a".repeat(250) + "b")
  with_tool(() => {
    expect printed_for("longest", "{sheet}ink {longest}\n")
      == "{longest}.png: 720 x 720 pixels, 45 lpi at 22.5 degrees, round dots\n"
    expect_mistake(
      "{sheet}ink red\nink a{longest}\nrectangle 0,0 2,2\n  flat red 40%\n",
      "line 3: an ink's name has at most 251 characters",
    )
  })
}

test "a sheet never replaces the design" with scenarios {
  with_tool(() => {
    write_file("blue.png", card)
    expect run_command("blue.png .") == refusal(2, "blue.png would replace the design")
    expect read_file("blue.png") == card
    expect read_file_bytes("red.png") is none
  })
}

test "whatever fails, a sheet is the old one or the new one" with scenarios {
  with_tool(() => {
    write_file("out/red.png", "an old sheet")
    write_file("ribbon", ribbon)
    check_all_or_nothing("ribbon out")
  })
}

test "a disk that fails once the first sheet is synced leaves both old sheets" with scenarios {
  with_tool(() => {
    write_file("out/red.png", "an old sheet")
    write_file("out/blue.png", "an old sheet")
    write_file("card", card)
    main_host().edit_disk(disk => { disk.syncs_before_failure = 2 })
    expect run_command("card out").exit_code == 3
    expect read_file_bytes("out/red.png") == "an old sheet".bytes
    expect read_file_bytes("out/blue.png") == "an old sheet".bytes
  })
}

test "two runs that write the same sheet leave one of theirs, whole" with scenarios {
  with_tool(() => {
    write_file("ribbon", ribbon)
    write_file("card", card)
    check_concurrent("ribbon out", "card out")
  })
}
