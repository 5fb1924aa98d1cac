// The command's sheets, paths and exit codes. end_to_end/ has its tests on other subjects.
import crc
import server/scenarios {
  CommandResult, main_host, read_file, read_file_bytes, run_command, write_file,
}
import ./end_to_end/helpers {
  card, expect_plain, printed_for, refusal, ribbon, sheet_at, with_tool,
}
import /test/parsing { parse }

const readme: [u8] = embed "../README.md"
const postcard: [u8] = embed "../samples/postcard.txt"
const sample: [u8] = embed "../samples/sunset.txt"

// True if README.md has this text as an indented block.
fn is_shown(text: Str) -> Bool {
  readme.contains(
    text.lines().map(line => if line.is_empty() { "\n" } else { "    {line}\n" }).join("")
  )
}

test "README.md's first example runs as it's shown" with scenarios {
  run_as_written()
  text = postcard.utf8_lossy()
  with_tool(() => {
    printed = printed_for("out", text)
    expect printed.lines().size == 2
    expect is_shown(text) and is_shown(printed)
  })
}

test "each ink gets a sheet, and a shape knocks out what's under it" with scenarios {
  with_tool(() => {
    write_file("card", card)
    expect run_command("card out/new") == CommandResult {
      stdout: "red.png: 12 x 3 pixels, 45 lpi at 52.5 degrees, round dots\n"
        + "blue.png: 12 x 3 pixels, 25 lpi at 15 degrees, diamond dots\n",
    }

    expect sheet_at("out/new/red.png").rows() == ["############", "####......##", "####......##"]
    expect sheet_at("out/new/blue.png").rows() == ["............", "....###.....", "....###....."]
    expect sheet_at("out/new/red.png").pixels_per_meter == 3937
  })
}

test "a shape that overprints leaves the other inks" with scenarios {
  with_tool(() => {
    _ = printed_for("out", card + "\noverprint")
    expect sheet_at("out/red.png").rows() == ["############", "############", "############"]
    expect sheet_at("out/blue.png").rows() == ["............", "....###.....", "....###....."]
  })
}

// Returns the CRC-32 of each of these inks' files in `out`. The tests give those of known good
// sheets.
fn checksums_of(inks: [Str]) -> List<u32> {
  inks.map(
    ink => crc.crc32(0, read_file_bytes("out/{ink}.png") else panic("there's no such sheet"))
  )
}

test "an A4 sheet with a hard edge that overprints keeps its bytes" with scenarios {
  run_as_written()
  text = """
    sheet 210 x 297 mm at 300 dpi
    ink navy
    ink gold lpi 37.5 dot diamond
    polygon -20,297 105,40 230,297
      flat navy 60%
    circle 105,100 80
      radial 105,100 80
      stop 25% gold 100%
      stop 25% gold 70%
      stop 100%
      overprint
    """

  with_tool(() => {
    expect printed_for("out", text)
      == "navy.png: 2480 x 3508 pixels, 45 lpi at 22.5 degrees, round dots\n"
        + "gold.png: 2480 x 3508 pixels, 37.5 lpi at 52.5 degrees, diamond dots\n"
    expect checksums_of(["navy", "gold"]) == [0xb0fa_510a, 0x198e_601e]
  })
}

test "nine inks with no angles keep their angles and their bytes" with scenarios {
  run_as_written()
  inks = ["white", "yellow", "gold", "red", "pink", "teal", "blue", "navy", "black"]
  var text = "sheet 333 x 257 px at 360 dpi\n", printed = ""
  for at, degrees in [22.5, 52.5, 82.5, 7.5, 37.5, 67.5, 0.0, 15.0, 30.0] {
    text.add("ink {inks[at]}\n")
    printed.add("{inks[at]}.png: 333 x 257 pixels, 45 lpi at {degrees} degrees, round dots\n")
  }

  text.add("circle 166,128 120\n  flat white 100% red 50% black 10%\n")
  with_tool(() => {
    expect printed_for("out", text) == printed
    expect checksums_of(["white", "red", "black"]) == [0xa754_b673, 0x5c42_0ce7, 0x0dca_6e0d]
    expect checksums_of(["yellow", "gold", "pink", "teal", "blue", "navy"]) == [0x0aab_0660; 6]
  })
}

test "two inks that make way for a later one's angle keep their bytes" with scenarios {
  run_as_written()
  text = """
    sheet 2 x 2 in at 300 dpi
    ink red
    ink blue
    ink gold angle 45
    rectangle 0,0 2,2
      flat red 20% blue 40% gold 60%
    """

  with_tool(() => {
    expect printed_for("out", text)
      == "red.png: 600 x 600 pixels, 45 lpi at 82.5 degrees, round dots\n"
        + "blue.png: 600 x 600 pixels, 45 lpi at 18.7 degrees, round dots\n"
        + "gold.png: 600 x 600 pixels, 45 lpi at 45 degrees, round dots\n"
    expect checksums_of(["red", "blue", "gold"]) == [0xba04_cf14, 0x877b_d35e, 0x6a7d_0d5f]
  })
}

test "a sheet of several bands is the plain version's" with scenarios {
  artwork = parse(ribbon)
  expect (artwork.sheet.width, artwork.sheet.height) == (9, 260)
  with_tool(() => {
    _ = printed_for("out", ribbon)
    expect_plain("out", artwork)
  })
}

// With --thorough, stet also damages this design to look for panics.
test "a small copy of the sample poster is the plain version's" with scenarios {
  text = sample.utf8_lossy().replace("in at 500 dpi", "mm at 600 dpi")
  with_tool(() => {
    _ = printed_for("out", text)
    artwork = parse(text)
    expect (artwork.sheet.width, artwork.sheet.height, artwork.inks.size) == (189, 236, 4)
    expect_plain("out", artwork)
  })
}

test "files that can't be read or written" with scenarios {
  with_tool(() => {
    write_file("card", card)
    write_file("ribbon", ribbon)
    expect run_command("x out") == refusal(2, "\"x\": no such file or folder")
    expect run_command("card ribbon").exit_code == 3
    expect run_command("card").exit_code == 2
    expect run_command("--help").stdout.contains("DESIGN FOLDER")
  })
}

test "a run that's refused for its paths writes no sheet and changes no file" with scenarios {
  text = "sheet 2 x 2 in at 300 dpi\nink blue\nink red\nrectangle 0,0 2,2\n  flat red 40%\n"
  (path, command, wanted) = each(
    ("out/red.png", "out/red.png out", refusal(2, "red.png would replace the design")),
    ("design", "missing out", refusal(2, "\"missing\": no such file or folder")),
    ("out", "design out", refusal(3, "\"out\": it isn't a folder")),
  )

  with_tool(() => {
    write_file("design", text)
    write_file(path, text)
    before = main_host().edit_disk(disk => copy disk.files)
    expect run_command(command) == wanted
    expect main_host().edit_disk(disk => copy disk.files) == before
  })
}

test "a sheet never replaces the design" with scenarios {
  with_tool(() => {
    write_file("blue.png", card)
    expect run_command("blue.png .") == refusal(2, "blue.png would replace the design")
    expect read_file("blue.png") == card
    expect read_file_bytes("red.png") is none
  })
}
