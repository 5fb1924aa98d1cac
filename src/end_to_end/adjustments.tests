// What nudge, gain and mesh lines do to a sheet, and what's printed for them.
import server/scenarios
import ./helpers {
  card, expect_mistake, expect_same, percent_inked, printed_for, sheet_at, with_tool,
}

test "a fade is corrected for gain after it's blended" with scenarios {
  text = """
    sheet 10 x 2 in at 360 dpi
    ink red dot diamond
    gain red 25% as 40%  50% as 70%  75% as 90%
    rectangle 0,0 10,2
      linear 0,0 10,0
      stop 0%
      stop 100% red 100%
    """

  with_tool(() => {
    screen = "45 lpi at 22.5 degrees, diamond dots"
    expect printed_for("out", text) == "red.png: 3600 x 720 pixels, {screen}, corrected for gain\n"

    // The strips' tones are 5%, 15% and so on.
    sheet = sheet_at("out/red.png")
    for strip, coverage in [3.1, 9.4, 15.6, 21.9, 29.2, 37.5, 45.8, 56.3, 68.8, 87.5] {
      expect percent_inked(sheet, left: 360 * strip, width: 360).is_near(coverage, 0.3)
    }
  })
}

test "a mesh keeps a quarter of the dots at 2%, and half of the holes at 95%" with scenarios {
  text = """
    sheet 4 x 2 in at 600 dpi
    ink red
    mesh red 8% to 90%
    rectangle 0,0 2,2
      flat red 2%
    rectangle 2,0 4,2
      flat red 95%
    """

  with_tool(() => {
    expect printed_for("held", text)
      == "red.png: 2400 x 1200 pixels, 45 lpi at 22.5 degrees, round dots, held from 8% to 90%\n"
    _ = printed_for(
      "limits",
      text.replace("mesh red 8% to 90%", "").replace("2%", "8%").replace("95%", "90%"),
    )
    (held, limits) = (sheet_at("held/red.png"), sheet_at("limits/red.png"))
    expect percent_inked(held, left: 0, width: 1200).is_near(2.0, 0.05)
    expect percent_inked(held, left: 1200, width: 1200).is_near(95.0, 0.05)
    for y in 0..1200 {
      for x in 0..1200 {
        expect limits.is_black(x, y) or not held.is_black(x, y)
        expect held.is_black(1200 + x, y) or not limits.is_black(1200 + x, y)
      }
    }
  })
}

test "gain and mesh lines may stand anywhere below their ink, and change no other" with scenarios {
  lines: List<Text> = [
    "sheet 6 x 2 in at 600 dpi",
    "ink gold",
    "ink blue lpi 35 dot line",
    "rectangle 0,0 2,2",
    "  flat gold 3% blue 0%",
    "rectangle 2,0 4,2",
    "  mesh blue 12.54% to 69.96%",
    "  flat gold 50% blue 3.5%",
    "rectangle 4,0 6,2",
    "  flat gold 97% blue 100%",
    "gain blue 0% as 0%  4% as 0%  50% as 70%  90% as 100%  95% as 100%  100% as 100%",
  ]

  with_tool(() => {
    expect printed_for("adjusted", lines.join("\n"))
      == "gold.png: 3600 x 1200 pixels, 45 lpi at 22.5 degrees, round dots\n"
        + "blue.png: 3600 x 1200 pixels, 35 lpi at 52.5 degrees, line dots, corrected for gain, "
        + "held from 12.5% to 70%\n"
    blue = sheet_at("adjusted/blue.png")
    expect (percent_inked(blue, left: 0, width: 1200), percent_inked(blue, left: 2400, width: 1200))
      == (0.0, 100.0)
    expect percent_inked(blue, left: 1200, width: 1200).is_near(6.3, 0.1)

    _ = printed_for("bare", (lines[..6] + lines[7..10]).join("\n"))
    expect_same("gold", "adjusted", "bare")
  })
}

test "40% nudged 5% darker is 45%" with scenarios {
  with_tool(() => {
    start = "sheet 2 x 2 in at 600 dpi\nink pink\n"
    expect printed_for("nudged", start + "nudge pink 5% darker\nrectangle 0,0 2,2\n  flat pink 40%")
      == "pink.png: 1200 x 1200 pixels, 45 lpi at 22.5 degrees, round dots, nudged 5% darker\n"
    expect percent_inked(sheet_at("nudged/pink.png")).is_near(45.0, 0.1)

    _ = printed_for("edited", start + "rectangle 0,0 2,2\n  flat pink 45%")
    expect_same("pink", "nudged", "edited")
  })
}

test "a fade is nudged after it's blended, and no other ink changes" with scenarios {
  text = """
    sheet 2 x 10 in at 360 dpi
    ink gold
    ink navy lpi 35 dot line
    rectangle 0,0 2,10
      linear 0,0 0,10
      stop 0%  gold 100%
      nudge navy 8% lighter
      stop 100%  gold 20%  navy 80%
    """

  with_tool(() => {
    expect printed_for("nudged", text)
      == "gold.png: 720 x 3600 pixels, 45 lpi at 22.5 degrees, round dots\n"
        + "navy.png: 720 x 3600 pixels, 35 lpi at 52.5 degrees, line dots, nudged 8% lighter\n"
    navy = sheet_at("nudged/navy.png")
    expect percent_inked(navy, top: 0, height: 360) == 0.0
    for strip in 1..10 {
      expect percent_inked(navy, top: 360 * strip, height: 360).is_near(F64(8 * strip - 4), 0.3)
    }

    _ = printed_for("bare", text.replace("nudge navy 8% lighter", ""))
    expect_same("gold", "nudged", "bare")
  })
}

test "a nudge comes after overprinting, and before gain and mesh" with scenarios {
  text = """
    sheet 4 x 2 in at 600 dpi
    ink red dot diamond
    mesh red 8% to 90%
    gain red 25% as 40%  50% as 70%  75% as 90%
    rectangle 0,0 4,2
      flat red 42.5%
    rectangle 0,0 2,2
      flat red 30%
      overprint
    rectangle 2,0 4,2
      flat red 95%
    nudge red 12.46% darker
    """

  with_tool(() => {
    expect printed_for("nudged", text)
      == "red.png: 2400 x 1200 pixels, 45 lpi at 22.5 degrees, diamond dots, nudged 12.5% darker, "
        + "corrected for gain, held from 8% to 90%\n"
    red = sheet_at("nudged/red.png")
    expect percent_inked(red, left: 0, width: 1200).is_near(37.5, 0.1)
    expect percent_inked(red, left: 1200, width: 1200) == 100.0
  })
}

test "a nudge may be from 0% to 50%, once it's rounded" with scenarios {
  text = """
    sheet 2 x 2 in at 300 dpi
    ink red
    ink gold
    nudge red 50.04% lighter
    nudge gold 0% darker
    rectangle 0,0 2,2
      flat red 60%  gold 30%
    """

  with_tool(() => {
    expect printed_for("nudged", text)
      == "red.png: 600 x 600 pixels, 45 lpi at 22.5 degrees, round dots, nudged 50% lighter\n"
        + "gold.png: 600 x 600 pixels, 45 lpi at 52.5 degrees, round dots, nudged 0% darker\n"
    expect percent_inked(sheet_at("nudged/red.png")).is_near(10.0, 0.1)
    expect percent_inked(sheet_at("nudged/gold.png")).is_near(30.0, 0.1)
  })
}

test "a nudge leaves bare paper and 0% clear, and 100% solid" with scenarios {
  nudge = each("50% darker", "50% lighter", "0% lighter")
  with_tool(() => {
    expect printed_for("nudged", "{card}\nnudge red {nudge}\nnudge blue {nudge}")
        .count(", nudged {nudge}\n")
      == 2
    expect sheet_at("nudged/red.png").rows() == ["############", "####......##", "####......##"]
    expect sheet_at("nudged/blue.png").rows() == ["............", "....###.....", "....###....."]
  })
}

test "a tone that's nudged to where a gain is level gets the lowest coverage" with scenarios {
  text = """
    sheet 2 x 2 in at 300 dpi
    ink red
    gain red 20% as 40%  60% as 40%
    nudge red 20% darker
    rectangle 0,0 2,2
      flat red 20%
    """

  with_tool(() => {
    _ = printed_for("level", text)
    expect percent_inked(sheet_at("level/red.png")).is_near(20.0, 0.1)
  })
}

test "a second nudge line is refused, and no sheet is written" with scenarios {
  text = """
    sheet 2 x 2 in at 300 dpi
    ink red
    nudge red 5% lighter
    rectangle 0,0 2,2
      flat red 40%
    nudge red 5% darker
    """

  with_tool(() => expect_mistake(text, "line 6: red already has a nudge line"))
}

test "a second mesh line is refused, and no sheet is written" with scenarios {
  text = """
    sheet 2 x 2 in at 300 dpi
    ink red
    mesh red 0% to 100%
    gain red 50% as 50%
    rectangle 0,0 2,2
      flat red 40%
    mesh red 8% to 90%
    """

  with_tool(() => expect_mistake(text, "line 7: red already has a mesh line"))
}
