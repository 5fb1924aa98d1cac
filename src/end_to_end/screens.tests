// Each sheet has the dot, lpi and angle that its ink asks for, and that are printed for it.
import random { Rng }
import server/scenarios
import ./helpers { expect_mistake, expect_same, printed_for, sheet_at, with_tool }
import /src/geometry { max_pixels }
import /src/png { max_dpi }
import /src/screen { Dot }
import /src/tone { solid }
import /test/plain

// Expects the sheet that a printed line names to be a flat 50%, on the screen that the line gives.
fn expect_printed_screen(line: Str, dpi: Int) {
  (sheet, screen) = (sheet_at("out/{line.cut(':').0}"), plain.printed_screen(line, dpi))
  expect (F64(sheet.pixels_per_meter) * 0.0254).is_near(F64(dpi), 0.02)
  for y in 0..sheet.height {
    for x in 0..sheet.width {
      expect sheet.is_black(x, y) == plain.is_inked_at_tone(screen, x, y, solid / 2)
    }
  }
}

// Returns an ink's settings, and what has to be printed for them. Each may be left out. The angle
// is `turn` tenths of a degree past a whole one, so that inks with different turns can't clash.
fn any_settings(dpi: Int, turn: Int, edit rng: Rng) -> (Text, List<Text>) {
  var settings = "", lpi = 45.0, dot = Dot.round, printed = List<Text>()
  if dpi < 90 or rng.chance(0.8) {
    // Most cells are small enough for the sheet to show several.
    widest = if rng.chance(0.8) { min(dpi, 30) } else { min(dpi, max_pixels) }
    lpi = F64(dpi) / (2.0 * (F64(widest) / 2.0).pow(rng.float()))
    settings.add(" lpi {lpi}")
  }

  if rng.chance(0.6) {
    tenths = 10 * rng.between(-360, 359) + turn
    settings.add(" angle {F64(tenths) / 10.0}")
    printed.push(" at {F64(tenths.floor_mod(3600)) / 10.0} degrees")
  }

  if rng.chance(0.8) {
    dot = Dot.all[rng.below(3)]
    settings.add(" dot {dot.name}")
  }

  (settings, printed + [", {lpi} lpi ", ", {dot.name} dots"])
}

test "each sheet has the dot, lpi and angle that are printed for it" (seed: u64) with scenarios {
  var rng = random.new(seed)
  dpi = rng.between(2, max(2, max_dpi >> rng.below(26)))

  // There may be more inks than are drawn together, or than there are customary angles.
  inks = List.filled_by(rng.between(1, 10), at => any_settings(dpi, at, edit rng))
  var text = "sheet 64 x 40 px at {dpi} dpi\n", color = ""
  for at, (settings, _) in inks {
    text.add("ink i{at}{settings}\n")
    color.add(" i{at} 50%")
  }

  with_tool(() => {
    printed = printed_for("out", "{text}rectangle 0,0 64,40\nflat{color}")
    expect printed.lines().size == inks.size
    for at, line in printed.lines() {
      expect line.starts_with("i{at}.png: 64 x 40 pixels")
      for part in inks[at].1 { expect line.contains(part) }
      expect_printed_screen(line, dpi)
    }
  })
}

test "inks at 15 and 17.4 degrees are each at their own angle" with scenarios {
  text = """
    sheet 1 x 1 in at 600 dpi
    ink red angle 15
    ink blue angle 17.4
    rectangle 0,0 1,1
      flat red 50% blue 50%
    """

  with_tool(() => {
    printed = "red.png: 600 x 600 pixels, 45 lpi at 15 degrees, round dots\n"
      + "blue.png: 600 x 600 pixels, 45 lpi at 17.4 degrees, round dots\n"
    expect printed_for("out", text) == printed
    expect sheet_at("out/red.png") != sheet_at("out/blue.png")
    for line in printed.lines() { expect_printed_screen(line, 600) }
  })
}

test "lines at 90 degrees stand upright" with scenarios {
  text = "sheet 1 x 1 in at 360 dpi\nink red angle 90 dot line\nrectangle 0,0 1,1\n  flat red 50%\n"
  with_tool(() => {
    expect printed_for("out", text)
      == "red.png: 360 x 360 pixels, 45 lpi at 90 degrees, line dots\n"
    for row in sheet_at("out/red.png").rows() { expect row == "##....##".repeat(45) }
  })
}

test "75 lines to the inch repeat every eight rows at 600 dpi" with scenarios {
  text = """
    sheet 1 x 1 in at 600 dpi
    ink red lpi 75 angle 0 dot line
    rectangle 0,0 1,1
      flat red 50%
    """

  with_tool(() => {
    expect printed_for("out", text) == "red.png: 600 x 600 pixels, 75 lpi at 0 degrees, line dots\n"
    for y, row in sheet_at("out/red.png").rows() {
      expect row == (if y % 8 is 2..=5 { "." } else { "#" }).repeat(600)
    }
  })
}

test "two inks at one angle are refused" with scenarios {
  text = "sheet 2 x 2 in at 360 dpi\nink red angle 22.5\nink blue angle 22.5\n"
  message = "line 3: red already has this angle, or one that's quarter turns from it"
  with_tool(() => expect_mistake(text, message))
}

test "each of two crossed line screens has the sheet that it would get alone" with scenarios {
  inks = [("red", 0), ("blue", 90)]
  lines = inks.map(((name, angle)) => "ink {name} angle {angle} dot line\n")
  (sheet, shape) = ("sheet 2 x 2 in at 360 dpi\n", "rectangle 0,0 2,2\n  flat")
  with_tool(() => {
    expect printed_for("crossed", "{sheet}{lines.join("")}{shape} red 30% blue 30%\n")
      == "red.png: 720 x 720 pixels, 45 lpi at 0 degrees, line dots\n"
        + "blue.png: 720 x 720 pixels, 45 lpi at 90 degrees, line dots\n"
    for at, (name, _) in inks {
      _ = printed_for(name, "{sheet}{lines[at]}{shape} {name} 30%\n")
      expect_same(name, "crossed", name)
    }
  })
}

test "a line screen with no angle keeps clear of two that cross" with scenarios {
  text = """
    sheet 2 x 2 in at 360 dpi
    ink gold dot line
    ink red angle 22.5 dot line
    ink blue dot line lpi 35 angle -67.5
    rectangle 0,0 2,2
      flat gold 20% red 40% blue 60%
    """

  with_tool(() => {
    expect printed_for("crossed", text)
      == "gold.png: 720 x 720 pixels, 45 lpi at 52.5 degrees, line dots\n"
        + "red.png: 720 x 720 pixels, 45 lpi at 22.5 degrees, line dots\n"
        + "blue.png: 720 x 720 pixels, 35 lpi at 292.5 degrees, line dots\n"
  })
}
