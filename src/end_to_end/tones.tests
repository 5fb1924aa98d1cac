// Flat colors, fades and the wedge's patches get the ink that they ask for.
import server/scenarios
import ./helpers { percent_inked, printed_for, sheet_at, with_tool }

const wedge: [u8] = embed "../../samples/wedge.txt"

test "a flat square gets its tone on a screen that lines up with the pixels" with scenarios {
  (dpi, settings, percent, printed) = each(
    (360, "angle 0 dot line", 7, "45 lpi at 0 degrees, line dots"),
    (300, "lpi 50 angle 90 dot line", 23, "50 lpi at 90 degrees, line dots"),
    (360, "angle 0 dot diamond", 46, "45 lpi at 0 degrees, diamond dots"),
    (300, "lpi 53 angle 45", 65, "53 lpi at 45 degrees, round dots"),
  )

  text = """
    sheet 2 x 2 in at {dpi} dpi
    ink red {settings}
    rectangle 0,0 2,2
      flat red {percent}%
    """

  with_tool(() => {
    expect printed_for("out", text) == "red.png: {2 * dpi} x {2 * dpi} pixels, {printed}\n"
    expect percent_inked(sheet_at("out/red.png")).is_near(F64(percent), 1.5)
  })
}

test "each strip of a fade in horizontal lines gets its own tone" with scenarios {
  text = """
    sheet 2 x 12 in at 360 dpi
    ink red angle 0 dot line
    rectangle 0,0 2,12
      linear 0,0 0,12
      stop 0%
      stop 100% red 100%
    """

  with_tool(() => {
    expect printed_for("out", text)
      == "red.png: 720 x 4320 pixels, 45 lpi at 0 degrees, line dots\n"
    sheet = sheet_at("out/red.png")
    for strip in 0..10 {
      expect percent_inked(sheet, top: 432 * strip, height: 432).is_near(F64(5 + 10 * strip), 1.5)
    }
  })
}

// The percentages that README.md gives for the wedge's patches.
const wedge_tones: [[Int; 6]; 7] = [
  [0, 1, 2, 3, 4, 5],
  [6, 7, 8, 10, 12, 15],
  [18, 20, 22, 25, 28, 30],
  [35, 40, 45, 50, 55, 60],
  [65, 70, 72, 75, 78, 80],
  [82, 85, 88, 90, 92, 94],
  [95, 96, 97, 98, 99, 100],
]

// At 225 dpi a cell is five pixels wide, and each patch has a square of 50 cells.
fn expect_wedge(lines: Str, coverage_for: fn(F64) -> F64) {
  _ = printed_for("wedge", wedge.utf8_lossy().replace("600 dpi", "225 dpi") + lines)
  sheet = sheet_at("wedge/wedge.png")
  for row, tones in wedge_tones {
    for column, tone in tones {
      (left, top) = (44 + 585 * column / 2, 122 + 585 * row / 2)
      inked = percent_inked(sheet, left, top, width: 250, height: 250)
      is_exact = tone == 0 or tone == 100
      expect inked.is_near(coverage_for(F64(tone)), if is_exact { 0.0 } else { 0.5 })
    }
  }
}

test "each patch of the wedge has its tone" with scenarios {
  with_tool(() => expect_wedge("", tone => tone))
}

test "with a gain and a mesh, each has the coverage that prints as its tone" with scenarios {
  with_tool(
    () => expect_wedge("gain wedge 40% as 80%\nmesh wedge 15% to 85%\n", tone => if tone <= 80.0 {
      tone / 2.0
    } else {
      3.0 * tone - 200.0
    })
  )
}

test "with a nudge, each has its nudged tone, except the first and the last" with scenarios {
  (words, points) = each(("7.5% darker", 7.5), ("7.5% lighter", -7.5))
  with_tool(() => expect_wedge("nudge wedge {words}\n", tone => if 0.0 < tone < 100.0 {
    (tone + points).clamp(0.0, 100.0)
  } else {
    tone
  }))
}
