// These tests run the real main on a simulated machine.
import crc
import random { Rng }
import server/scenarios {
  CommandResult, check_all_or_nothing, check_concurrent, main_host, read_file, read_file_bytes,
  run_command, write_file,
}
import ./end_to_end/helpers {
  card, expect_mistake, expect_plain, expect_same, percent_inked, printed_for, refusal, ribbon,
  run_design, sheet_at, with_tool,
}
import ./geometry { max_pixels }
import ./png { max_dpi }
import ./screen { Dot }
import ./tone { solid }
import /test/plain

const sample: [u8] = embed "../samples/sunset.txt"
const wedge: [u8] = embed "../samples/wedge.txt"

test "each ink gets a sheet, and a shape knocks out what's under it" with scenarios {
  with_tool(() => {
    write_file("card", card)
    expect run_command("card out/new") == CommandResult {
      stdout: "red.png: 12 x 3 pixels, 45 lpi at 52.5 degrees, round dots\n"
        + "blue.png: 12 x 3 pixels, 25 lpi at 15 degrees, diamond dots\n",
    }

    expect sheet_at("out/new/red.png").rows() == ["############", "####......##", "####......##"]
    expect sheet_at("out/new/blue.png").rows() == ["............", "....###.....", "....###....."]
    expect sheet_at("out/new/red.png").pixels_per_meter == 3937
  })
}

test "a shape that overprints leaves the other inks" with scenarios {
  with_tool(() => {
    _ = printed_for("out", card + "\noverprint")
    expect sheet_at("out/red.png").rows() == ["############", "############", "############"]
    expect sheet_at("out/blue.png").rows() == ["............", "....###.....", "....###....."]
  })
}

// Returns the CRC-32 of each of these inks' files in `out`. The tests give those of known good
// sheets.
fn checksums_of(inks: [Str]) -> List<u32> {
  inks.map(
    ink => crc.crc32(0, read_file_bytes("out/{ink}.png") else panic("there's no such sheet"))
  )
}

test "an A4 sheet with a hard edge that overprints keeps its bytes" with scenarios {
  run_as_written()
  text = """
    sheet 210 x 297 mm at 300 dpi
    ink navy
    ink gold lpi 37.5 dot diamond
    polygon -20,297 105,40 230,297
      flat navy 60%
    circle 105,100 80
      radial 105,100 80
      stop 25% gold 100%
      stop 25% gold 70%
      stop 100%
      overprint
    """

  with_tool(() => {
    expect printed_for("out", text)
      == "navy.png: 2480 x 3508 pixels, 45 lpi at 22.5 degrees, round dots\n"
        + "gold.png: 2480 x 3508 pixels, 37.5 lpi at 52.5 degrees, diamond dots\n"
    expect checksums_of(["navy", "gold"]) == [0xb0fa_510a, 0x198e_601e]
  })
}

test "nine inks with no angles keep their angles and their bytes" with scenarios {
  run_as_written()
  inks = ["white", "yellow", "gold", "red", "pink", "teal", "blue", "navy", "black"]
  var text = "sheet 333 x 257 px at 360 dpi\n", printed = ""
  for at, degrees in [22.5, 52.5, 82.5, 7.5, 37.5, 67.5, 0.0, 15.0, 30.0] {
    text.add("ink {inks[at]}\n")
    printed.add("{inks[at]}.png: 333 x 257 pixels, 45 lpi at {degrees} degrees, round dots\n")
  }

  text.add("circle 166,128 120\n  flat white 100% red 50% black 10%\n")
  with_tool(() => {
    expect printed_for("out", text) == printed
    expect checksums_of(["white", "red", "black"]) == [0xa754_b673, 0x5c42_0ce7, 0x0dca_6e0d]
    expect checksums_of(["yellow", "gold", "pink", "teal", "blue", "navy"]) == [0x0aab_0660; 6]
  })
}

test "two inks that make way for a later one's angle keep their bytes" with scenarios {
  run_as_written()
  text = """
    sheet 2 x 2 in at 300 dpi
    ink red
    ink blue
    ink gold angle 45
    rectangle 0,0 2,2
      flat red 20% blue 40% gold 60%
    """

  with_tool(() => {
    expect printed_for("out", text)
      == "red.png: 600 x 600 pixels, 45 lpi at 82.5 degrees, round dots\n"
        + "blue.png: 600 x 600 pixels, 45 lpi at 18.7 degrees, round dots\n"
        + "gold.png: 600 x 600 pixels, 45 lpi at 45 degrees, round dots\n"
    expect checksums_of(["red", "blue", "gold"]) == [0xba04_cf14, 0x877b_d35e, 0x6a7d_0d5f]
  })
}

test "a sheet of several bands is the plain version's" with scenarios {
  artwork = design.parse(ribbon)
  expect (artwork.sheet.width, artwork.sheet.height) == (9, 260)
  with_tool(() => {
    _ = printed_for("out", ribbon)
    expect_plain("out", artwork)
  })
}

// With --thorough, stet also damages this design to look for panics.
test "a small copy of the sample poster is the plain version's" with scenarios {
  text = sample.utf8_lossy().replace("in at 500 dpi", "mm at 600 dpi")
  with_tool(() => {
    _ = printed_for("out", text)
    artwork = design.parse(text)
    expect (artwork.sheet.width, artwork.sheet.height, artwork.inks.size) == (189, 236, 4)
    expect_plain("out", artwork)
  })
}

test "a flat square gets its tone on a screen that lines up with the pixels" with scenarios {
  (dpi, settings, percent, printed) = each(
    (360, "angle 0 dot line", 7, "45 lpi at 0 degrees, line dots"),
    (300, "lpi 50 angle 90 dot line", 23, "50 lpi at 90 degrees, line dots"),
    (360, "angle 0 dot diamond", 46, "45 lpi at 0 degrees, diamond dots"),
    (300, "lpi 53 angle 45", 65, "53 lpi at 45 degrees, round dots"),
  )

  text = """
    sheet 2 x 2 in at {dpi} dpi
    ink red {settings}
    rectangle 0,0 2,2
      flat red {percent}%
    """

  with_tool(() => {
    expect printed_for("out", text) == "red.png: {2 * dpi} x {2 * dpi} pixels, {printed}\n"
    expect percent_inked(sheet_at("out/red.png")).is_near(F64(percent), 1.5)
  })
}

test "each strip of a fade in horizontal lines gets its own tone" with scenarios {
  text = """
    sheet 2 x 12 in at 360 dpi
    ink red angle 0 dot line
    rectangle 0,0 2,12
      linear 0,0 0,12
      stop 0%
      stop 100% red 100%
    """

  with_tool(() => {
    expect printed_for("out", text)
      == "red.png: 720 x 4320 pixels, 45 lpi at 0 degrees, line dots\n"
    sheet = sheet_at("out/red.png")
    for strip in 0..10 {
      expect percent_inked(sheet, top: 432 * strip, height: 432).is_near(F64(5 + 10 * strip), 1.5)
    }
  })
}

test "a fade is corrected for gain after it's blended" with scenarios {
  text = """
    sheet 10 x 2 in at 360 dpi
    ink red dot diamond
    gain red 25% as 40%  50% as 70%  75% as 90%
    rectangle 0,0 10,2
      linear 0,0 10,0
      stop 0%
      stop 100% red 100%
    """

  with_tool(() => {
    screen = "45 lpi at 22.5 degrees, diamond dots"
    expect printed_for("out", text) == "red.png: 3600 x 720 pixels, {screen}, corrected for gain\n"

    // The strips' tones are 5%, 15% and so on.
    sheet = sheet_at("out/red.png")
    for strip, coverage in [3.1, 9.4, 15.6, 21.9, 29.2, 37.5, 45.8, 56.3, 68.8, 87.5] {
      expect percent_inked(sheet, left: 360 * strip, width: 360).is_near(coverage, 0.3)
    }
  })
}

test "a mesh keeps a quarter of the dots at 2%, and half of the holes at 95%" with scenarios {
  text = """
    sheet 4 x 2 in at 600 dpi
    ink red
    mesh red 8% to 90%
    rectangle 0,0 2,2
      flat red 2%
    rectangle 2,0 4,2
      flat red 95%
    """

  with_tool(() => {
    expect printed_for("held", text)
      == "red.png: 2400 x 1200 pixels, 45 lpi at 22.5 degrees, round dots, held from 8% to 90%\n"
    _ = printed_for(
      "limits",
      text.replace("mesh red 8% to 90%", "").replace("2%", "8%").replace("95%", "90%"),
    )
    (held, limits) = (sheet_at("held/red.png"), sheet_at("limits/red.png"))
    expect percent_inked(held, left: 0, width: 1200).is_near(2.0, 0.05)
    expect percent_inked(held, left: 1200, width: 1200).is_near(95.0, 0.05)
    for y in 0..1200 {
      for x in 0..1200 {
        expect limits.is_black(x, y) or not held.is_black(x, y)
        expect held.is_black(1200 + x, y) or not limits.is_black(1200 + x, y)
      }
    }
  })
}

test "gain and mesh lines may stand anywhere below their ink, and change no other" with scenarios {
  lines: List<Text> = [
    "sheet 6 x 2 in at 600 dpi",
    "ink gold",
    "ink blue lpi 35 dot line",
    "rectangle 0,0 2,2",
    "  flat gold 3% blue 0%",
    "rectangle 2,0 4,2",
    "  mesh blue 12.54% to 69.96%",
    "  flat gold 50% blue 3.5%",
    "rectangle 4,0 6,2",
    "  flat gold 97% blue 100%",
    "gain blue 0% as 0%  4% as 0%  50% as 70%  90% as 100%  95% as 100%  100% as 100%",
  ]

  with_tool(() => {
    expect printed_for("fitted", lines.join("\n"))
      == "gold.png: 3600 x 1200 pixels, 45 lpi at 22.5 degrees, round dots\n"
        + "blue.png: 3600 x 1200 pixels, 35 lpi at 52.5 degrees, line dots, corrected for gain, "
        + "held from 12.5% to 70%\n"
    blue = sheet_at("fitted/blue.png")
    expect (percent_inked(blue, left: 0, width: 1200), percent_inked(blue, left: 2400, width: 1200))
      == (0.0, 100.0)
    expect percent_inked(blue, left: 1200, width: 1200).is_near(6.3, 0.1)

    _ = printed_for("bare", (lines[..6] + lines[7..10]).join("\n"))
    expect_same("gold", "fitted", "bare")
  })
}

test "40% nudged 5% darker is 45%" with scenarios {
  with_tool(() => {
    start = "sheet 2 x 2 in at 600 dpi\nink pink\n"
    expect printed_for("nudged", start + "nudge pink 5% darker\nrectangle 0,0 2,2\n  flat pink 40%")
      == "pink.png: 1200 x 1200 pixels, 45 lpi at 22.5 degrees, round dots, nudged 5% darker\n"
    expect percent_inked(sheet_at("nudged/pink.png")).is_near(45.0, 0.1)

    _ = printed_for("edited", start + "rectangle 0,0 2,2\n  flat pink 45%")
    expect_same("pink", "nudged", "edited")
  })
}

test "a fade is nudged after it's blended, and no other ink changes" with scenarios {
  text = """
    sheet 2 x 10 in at 360 dpi
    ink gold
    ink navy lpi 35 dot line
    rectangle 0,0 2,10
      linear 0,0 0,10
      stop 0%  gold 100%
      nudge navy 8% lighter
      stop 100%  gold 20%  navy 80%
    """

  with_tool(() => {
    expect printed_for("nudged", text)
      == "gold.png: 720 x 3600 pixels, 45 lpi at 22.5 degrees, round dots\n"
        + "navy.png: 720 x 3600 pixels, 35 lpi at 52.5 degrees, line dots, nudged 8% lighter\n"
    navy = sheet_at("nudged/navy.png")
    expect percent_inked(navy, top: 0, height: 360) == 0.0
    for strip in 1..10 {
      expect percent_inked(navy, top: 360 * strip, height: 360).is_near(F64(8 * strip - 4), 0.3)
    }

    _ = printed_for("bare", text.replace("nudge navy 8% lighter", ""))
    expect_same("gold", "nudged", "bare")
  })
}

test "a nudge comes after overprinting, and before gain and mesh" with scenarios {
  text = """
    sheet 4 x 2 in at 600 dpi
    ink red dot diamond
    mesh red 8% to 90%
    gain red 25% as 40%  50% as 70%  75% as 90%
    rectangle 0,0 4,2
      flat red 42.5%
    rectangle 0,0 2,2
      flat red 30%
      overprint
    rectangle 2,0 4,2
      flat red 95%
    nudge red 12.46% darker
    """

  with_tool(() => {
    expect printed_for("nudged", text)
      == "red.png: 2400 x 1200 pixels, 45 lpi at 22.5 degrees, diamond dots, nudged 12.5% darker, "
        + "corrected for gain, held from 8% to 90%\n"
    red = sheet_at("nudged/red.png")
    expect percent_inked(red, left: 0, width: 1200).is_near(37.5, 0.1)
    expect percent_inked(red, left: 1200, width: 1200) == 100.0
  })
}

test "a nudge may be from 0% to 50%, once it's rounded" with scenarios {
  text = """
    sheet 2 x 2 in at 300 dpi
    ink red
    ink gold
    nudge red 50.04% lighter
    nudge gold 0% darker
    rectangle 0,0 2,2
      flat red 60%  gold 30%
    """

  with_tool(() => {
    expect printed_for("nudged", text)
      == "red.png: 600 x 600 pixels, 45 lpi at 22.5 degrees, round dots, nudged 50% lighter\n"
        + "gold.png: 600 x 600 pixels, 45 lpi at 52.5 degrees, round dots, nudged 0% darker\n"
    expect percent_inked(sheet_at("nudged/red.png")).is_near(10.0, 0.1)
    expect percent_inked(sheet_at("nudged/gold.png")).is_near(30.0, 0.1)
  })
}

test "a nudge leaves bare paper and 0% clear, and 100% solid" with scenarios {
  nudge = each("50% darker", "50% lighter", "0% lighter")
  with_tool(() => {
    expect printed_for("nudged", "{card}\nnudge red {nudge}\nnudge blue {nudge}")
        .count(", nudged {nudge}\n")
      == 2
    expect sheet_at("nudged/red.png").rows() == ["############", "####......##", "####......##"]
    expect sheet_at("nudged/blue.png").rows() == ["............", "....###.....", "....###....."]
  })
}

test "a tone that's nudged to where a gain is level gets the lowest coverage" with scenarios {
  text = """
    sheet 2 x 2 in at 300 dpi
    ink red
    gain red 20% as 40%  60% as 40%
    nudge red 20% darker
    rectangle 0,0 2,2
      flat red 20%
    """

  with_tool(() => {
    _ = printed_for("level", text)
    expect percent_inked(sheet_at("level/red.png")).is_near(20.0, 0.1)
  })
}

test "a second nudge line is refused, and no sheet is written" with scenarios {
  text = """
    sheet 2 x 2 in at 300 dpi
    ink red
    nudge red 5% lighter
    rectangle 0,0 2,2
      flat red 40%
    nudge red 5% darker
    """

  with_tool(() => expect_mistake(text, "line 6: red already has a nudge line"))
}

// The percentages that README.md gives for the wedge's patches.
const wedge_tones: [[Int; 6]; 7] = [
  [0, 1, 2, 3, 4, 5],
  [6, 7, 8, 10, 12, 15],
  [18, 20, 22, 25, 28, 30],
  [35, 40, 45, 50, 55, 60],
  [65, 70, 72, 75, 78, 80],
  [82, 85, 88, 90, 92, 94],
  [95, 96, 97, 98, 99, 100],
]

// At 225 dpi a cell is five pixels wide, and each patch has a square of 50 cells.
fn expect_wedge(lines: Str, coverage_for: fn(F64) -> F64) {
  _ = printed_for("wedge", wedge.utf8_lossy().replace("600 dpi", "225 dpi") + lines)
  sheet = sheet_at("wedge/wedge.png")
  for row, tones in wedge_tones {
    for column, tone in tones {
      (left, top) = (44 + 585 * column / 2, 122 + 585 * row / 2)
      inked = percent_inked(sheet, left, top, width: 250, height: 250)
      is_exact = tone == 0 or tone == 100
      expect inked.is_near(coverage_for(F64(tone)), if is_exact { 0.0 } else { 0.5 })
    }
  }
}

test "each patch of the wedge has its tone" with scenarios {
  with_tool(() => expect_wedge("", tone => tone))
}

test "with a gain and a mesh, each has the coverage that prints as its tone" with scenarios {
  with_tool(
    () => expect_wedge("gain wedge 40% as 80%\nmesh wedge 15% to 85%\n", tone => if tone <= 80.0 {
      tone / 2.0
    } else {
      3.0 * tone - 200.0
    })
  )
}

test "with a nudge, each has its nudged tone, except the first and the last" with scenarios {
  (words, points) = each(("7.5% darker", 7.5), ("7.5% lighter", -7.5))
  with_tool(() => expect_wedge("nudge wedge {words}\n", tone => if 0.0 < tone < 100.0 {
    (tone + points).clamp(0.0, 100.0)
  } else {
    tone
  }))
}

test "a second mesh line is refused, and no sheet is written" with scenarios {
  text = """
    sheet 2 x 2 in at 300 dpi
    ink red
    mesh red 0% to 100%
    gain red 50% as 50%
    rectangle 0,0 2,2
      flat red 40%
    mesh red 8% to 90%
    """

  with_tool(() => expect_mistake(text, "line 7: red already has a mesh line"))
}

// Expects the sheet that a printed line names to be a flat 50%, on the screen that the line gives.
fn expect_printed_screen(line: Str, dpi: Int) {
  (sheet, screen) = (sheet_at("out/{line.cut(':').0}"), plain.printed_screen(line, dpi))
  expect (F64(sheet.pixels_per_meter) * 0.0254).is_near(F64(dpi), 0.02)
  for y in 0..sheet.height {
    for x in 0..sheet.width {
      expect sheet.is_black(x, y) == plain.is_inked_at_tone(screen, x, y, solid / 2)
    }
  }
}

// Returns an ink's settings, and what has to be printed for them. Each may be left out. The angle
// is `turn` tenths of a degree past a whole one, so that inks with different turns can't clash.
fn any_settings(dpi: Int, turn: Int, edit rng: Rng) -> (Text, List<Text>) {
  var settings = "", lpi = 45.0, dot = Dot.round, printed = List<Text>()
  if dpi < 90 or rng.chance(0.8) {
    // Most cells are small enough for the sheet to show several.
    widest = if rng.chance(0.8) { min(dpi, 30) } else { min(dpi, max_pixels) }
    lpi = F64(dpi) / (2.0 * (F64(widest) / 2.0).pow(rng.float()))
    settings.add(" lpi {lpi}")
  }

  if rng.chance(0.6) {
    tenths = 10 * rng.between(-360, 359) + turn
    settings.add(" angle {F64(tenths) / 10.0}")
    printed.push(" at {F64(tenths.floor_mod(3600)) / 10.0} degrees")
  }

  if rng.chance(0.8) {
    dot = Dot.all[rng.below(3)]
    settings.add(" dot {dot.name}")
  }

  (settings, printed + [", {lpi} lpi ", ", {dot.name} dots"])
}

test "each sheet has the dot, lpi and angle that are printed for it" (seed: u64) with scenarios {
  var rng = random.new(seed)
  dpi = rng.between(2, max(2, max_dpi >> rng.below(26)))

  // There may be more inks than are drawn together, or than there are customary angles.
  inks = List.filled_by(rng.between(1, 10), at => any_settings(dpi, at, edit rng))
  var text = "sheet 64 x 40 px at {dpi} dpi\n", color = ""
  for at, (settings, _) in inks {
    text.add("ink i{at}{settings}\n")
    color.add(" i{at} 50%")
  }

  with_tool(() => {
    printed = printed_for("out", "{text}rectangle 0,0 64,40\nflat{color}")
    expect printed.lines().size == inks.size
    for at, line in printed.lines() {
      expect line.starts_with("i{at}.png: 64 x 40 pixels")
      for part in inks[at].1 { expect line.contains(part) }
      expect_printed_screen(line, dpi)
    }
  })
}

test "inks at 15 and 17.4 degrees are each at their own angle" with scenarios {
  text = """
    sheet 1 x 1 in at 600 dpi
    ink red angle 15
    ink blue angle 17.4
    rectangle 0,0 1,1
      flat red 50% blue 50%
    """

  with_tool(() => {
    printed = "red.png: 600 x 600 pixels, 45 lpi at 15 degrees, round dots\n"
      + "blue.png: 600 x 600 pixels, 45 lpi at 17.4 degrees, round dots\n"
    expect printed_for("out", text) == printed
    expect sheet_at("out/red.png") != sheet_at("out/blue.png")
    for line in printed.lines() { expect_printed_screen(line, 600) }
  })
}

test "lines at 90 degrees stand upright" with scenarios {
  text = "sheet 1 x 1 in at 360 dpi\nink red angle 90 dot line\nrectangle 0,0 1,1\n  flat red 50%\n"
  with_tool(() => {
    expect printed_for("out", text)
      == "red.png: 360 x 360 pixels, 45 lpi at 90 degrees, line dots\n"
    for row in sheet_at("out/red.png").rows() { expect row == "##....##".repeat(45) }
  })
}

test "75 lines to the inch repeat every eight rows at 600 dpi" with scenarios {
  text = """
    sheet 1 x 1 in at 600 dpi
    ink red lpi 75 angle 0 dot line
    rectangle 0,0 1,1
      flat red 50%
    """

  with_tool(() => {
    expect printed_for("out", text) == "red.png: 600 x 600 pixels, 75 lpi at 0 degrees, line dots\n"
    for y, row in sheet_at("out/red.png").rows() {
      expect row == (if y % 8 is 2..=5 { "." } else { "#" }).repeat(600)
    }
  })
}

test "two inks at one angle are refused" with scenarios {
  text = "sheet 2 x 2 in at 360 dpi\nink red angle 22.5\nink blue angle 22.5\n"
  message = "line 3: red already has this angle, or one that's quarter turns from it"
  with_tool(() => expect_mistake(text, message))
}

test "each of two crossed line screens has the sheet that it would get alone" with scenarios {
  inks = [("red", 0), ("blue", 90)]
  lines = inks.map(((name, angle)) => "ink {name} angle {angle} dot line\n")
  (sheet, shape) = ("sheet 2 x 2 in at 360 dpi\n", "rectangle 0,0 2,2\n  flat")
  with_tool(() => {
    expect printed_for("crossed", "{sheet}{lines.join("")}{shape} red 30% blue 30%\n")
      == "red.png: 720 x 720 pixels, 45 lpi at 0 degrees, line dots\n"
        + "blue.png: 720 x 720 pixels, 45 lpi at 90 degrees, line dots\n"
    for at, (name, _) in inks {
      _ = printed_for(name, "{sheet}{lines[at]}{shape} {name} 30%\n")
      expect_same(name, "crossed", name)
    }
  })
}

test "a line screen with no angle keeps clear of two that cross" with scenarios {
  text = """
    sheet 2 x 2 in at 360 dpi
    ink gold dot line
    ink red angle 22.5 dot line
    ink blue dot line lpi 35 angle -67.5
    rectangle 0,0 2,2
      flat gold 20% red 40% blue 60%
    """

  with_tool(() => {
    expect printed_for("crossed", text)
      == "gold.png: 720 x 720 pixels, 45 lpi at 52.5 degrees, line dots\n"
        + "red.png: 720 x 720 pixels, 45 lpi at 22.5 degrees, line dots\n"
        + "blue.png: 720 x 720 pixels, 35 lpi at 292.5 degrees, line dots\n"
  })
}

test "a mistake is named by its line, and no sheet is written" with scenarios {
  text = card + "\ncircle 1,1 1\nflat green 5%"
  with_tool(() => expect_mistake(text, "line 12: no ink above is named 'green'"))
}

test "a gradient with one stop is a mistake on its shape's line" with scenarios {
  faded = "rectangle 0,0 2,2\n  linear 0,0 0,2\n  stop 0% red 100%\n"
  text = "sheet 2 x 2 in at 300 dpi\nink red\n{faded}circle 1,1 0.5\n  flat\n"
  with_tool(() => expect_mistake(text, "line 3: this shape's gradient needs at least two stops"))
}

test "a bad line is reported ahead of a clash of angles above it" with scenarios {
  inks = "ink red angle 15\nink blue angle 105\n"
  text = "sheet 2 x 2 in at 300 dpi\n{inks}rectangle 0,0 2,2\n  flat red 101%\n"
  with_tool(() => expect_mistake(text, "line 5: expected 0% to 100%, but found '101%'"))
}

test "a web color is named with its line, and no sheet is written or replaced" with scenarios {
  shape = "ink red\nink gold\nrectangle 0,0 2,2\n"
  (lines, line, color) = each(
    (shape + "  flat #ff8800", 5, "#ff8800"),
    (shape + "  linear 0,0 0,2\n  stop 0% red 100%#Fc0; warm\n  stop 100% #203060", 6, "#Fc0"),
    ("ink red #ff0000cc lpi 35 angle 45", 2, "#ff0000cc"),
    (shape + "  flat red #c01020", 5, "#c01020"),
  )

  advice = "name inks and tones instead, or put a space after the # for a comment"
  with_tool(() => {
    write_file("out/red.png", "an old sheet")
    expect run_design("out", "sheet 2 x 2 in at 300 dpi\n{lines}\n")
      == refusal(1, "line {line}: {color} is a web color: {advice}")
    expect read_file("out/red.png") == "an old sheet"
    expect read_file_bytes("out/gold.png") is none
  })
}

test "every other # starts a comment, which changes no sheet" with scenarios {
  commented = """
    #ff8800 is the orange I want
    sheet 2 x 2 in at 300 dpi #12
    ink red # fade
    ink gold #sky
      #fc0
    rectangle 0,0 2,2 #123456789
      flat red 40% gold 100% # like #ff8800
    circle 1,1 0.5 #faces
      flat #
    """

  bare = """
    sheet 2 x 2 in at 300 dpi
    ink red
    ink gold
    rectangle 0,0 2,2
      flat red 40% gold 100%
    circle 1,1 0.5
      flat
    """

  with_tool(() => {
    for (name, text) in [("commented", commented), ("bare", bare)] {
      expect printed_for(name, text)
        == "red.png: 600 x 600 pixels, 45 lpi at 22.5 degrees, round dots\n"
          + "gold.png: 600 x 600 pixels, 45 lpi at 52.5 degrees, round dots\n"
    }

    for ink in ["red", "gold"] { expect_same(ink, "commented", "bare") }
  })
}

test "files that can't be read or written" with scenarios {
  with_tool(() => {
    write_file("card", card)
    write_file("ribbon", ribbon)
    expect run_command("x out") == refusal(2, "\"x\": no such file or folder")
    expect run_command("card ribbon").exit_code == 3
    expect run_command("card").exit_code == 2
    expect run_command("--help").stdout.contains("DESIGN FOLDER")
  })
}

test "a run that's refused for its paths writes no sheet and changes no file" with scenarios {
  text = "sheet 2 x 2 in at 300 dpi\nink blue\nink red\nrectangle 0,0 2,2\n  flat red 40%\n"
  (path, command, wanted) = each(
    ("out/red.png", "out/red.png out", refusal(2, "red.png would replace the design")),
    ("design", "missing out", refusal(2, "\"missing\": no such file or folder")),
    ("out", "design out", refusal(3, "\"out\": it isn't a folder")),
  )

  with_tool(() => {
    write_file("design", text)
    write_file(path, text)
    before = main_host().edit_disk(disk => copy disk.files)
    expect run_command(command) == wanted
    expect main_host().edit_disk(disk => copy disk.files) == before
  })
}

test "a degree sign in a comment is a mistake on its line in Latin-1, but not in UTF-8"
    with scenarios {
  start = "sheet 2 x 2 in at 360 dpi  # 5 × 5 cm\nink red angle 45  # 45"
  with_tool(() => {
    expect_mistake(concat([start, [u8(0xb0)], "\n"]), "line 2: this line isn't UTF-8 text")
    expect printed_for("good", "{start}°\n")
      == "red.png: 720 x 720 pixels, 45 lpi at 45 degrees, round dots\n"
  })
}

test "a byte that isn't UTF-8 waits for a bad line above it" with scenarios {
  text = concat(["nonsense\n", [u8(0xff)]])
  message = "line 1: a design begins with a line such as 'sheet 8 x 10 in at 600 dpi'"
  with_tool(() => expect_mistake(text, message))
}

// A stray byte, one that can't occur, a character that's cut off, one that's too long, a surrogate,
// and one that's past the last.
const bad_bytes: List<List<u8>> = [
  [0xb0],
  [0xff],
  [0xe2, 0x82],
  [0xc0, 0xaf],
  [0xed, 0xa0, 0x80],
  [0xf4, 0x90, 0x80, 0x80],
]

test "bytes that aren't UTF-8 are a mistake on their line, ahead of its others" (seed: u64)
    with scenarios {
  var rng = random.new(seed), lines = card.lines().map(line => copy line.bytes)
  at = rng.below(lines.size)
  line = concat([lines[at], ["", " # a comment", " #ff8800 ", " oops"][rng.below(4)]])
  place = rng.between(0, line.size)
  lines[at] = concat([line[..place], bad_bytes[rng.below(bad_bytes.size)], line[place..]])
  if rng.chance(0.5) { lines.push(copy "a later mistake".bytes) }
  ending = ["\n", "\r\n"][rng.below(2)]
  text = lines.join(ending.bytes)
  with_tool(() => expect_mistake(text, "line {at + 1}: this line isn't UTF-8 text"))
}

// Most of these mistakes are otherwise found only once the whole design has been read.
test "any kind of bad line is reported ahead of a bad byte below it" with scenarios {
  good_shape = "circle 1,1 1\nflat"
  (lines, line) = each(
    ("oops", 3),
    ("ink blue #0000ff", 3),
    ("ink blue angle 90", 3),
    ("circle 1,1 1\n{good_shape}", 3),
    ("circle 1,1 1\nradial 1,1 1\nstop 0%\n{good_shape}", 3),
    (List.filled_by(900, at => "ink i{at}").join("\n"), 902),
  )

  text = "sheet 2 x 2 in at 360 dpi\nink red angle 0\n{lines}\n# 45"
  with_tool(() => {
    wanted = run_design("out", text)
    expect wanted.stderr.starts_with("halftone: line {line}: ")
    expect run_design("out", concat([text, [u8(0xb0)]])) == wanted
  })
}

test "an ink's name may have 251 characters, and one more is a mistake on its line" with scenarios {
  (sheet, longest) = ("sheet 2 x 2 in at 360 dpi\n", "a".repeat(250) + "b")
  with_tool(() => {
    expect printed_for("longest", "{sheet}ink {longest}\n")
      == "{longest}.png: 720 x 720 pixels, 45 lpi at 22.5 degrees, round dots\n"
    expect_mistake(
      "{sheet}ink red\nink a{longest}\nrectangle 0,0 2,2\n  flat red 40%\n",
      "line 3: an ink's name has at most 251 characters",
    )
  })
}

test "a sheet never replaces the design" with scenarios {
  with_tool(() => {
    write_file("blue.png", card)
    expect run_command("blue.png .") == refusal(2, "blue.png would replace the design")
    expect read_file("blue.png") == card
    expect read_file_bytes("red.png") is none
  })
}

test "whatever fails, a sheet is the old one or the new one" with scenarios {
  with_tool(() => {
    write_file("out/red.png", "an old sheet")
    write_file("ribbon", ribbon)
    check_all_or_nothing("ribbon out")
  })
}

test "a disk that fails once the first sheet is synced leaves both old sheets" with scenarios {
  with_tool(() => {
    write_file("out/red.png", "an old sheet")
    write_file("out/blue.png", "an old sheet")
    write_file("card", card)
    main_host().edit_disk(disk => { disk.syncs_before_failure = 2 })
    expect run_command("card out").exit_code == 3
    expect read_file_bytes("out/red.png") == "an old sheet".bytes
    expect read_file_bytes("out/blue.png") == "an old sheet".bytes
  })
}

test "two runs that write the same sheet leave one of theirs, whole" with scenarios {
  with_tool(() => {
    write_file("ribbon", ribbon)
    write_file("card", card)
    check_concurrent("ribbon out", "card out")
  })
}
