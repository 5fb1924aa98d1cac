const header = "sheet 8 x 4 px at 100 dpi\n"

// Returns the first mistake in a design, with its line.
fn mistake(text: Str) -> Text {
  _ = parse(text) catch e { return "{e.line}: {e.message}" }
  "none"
}

test "a sheet and its inks" {
  design = parse("""
    \u{feff}# A card
    sheet 4 x 6 in at 300 dpi  # upright\r

    ink red
    \tink sky-2   dot line  angle 22.5  lpi 37.5
    """)

  expect design.sheet == Sheet { width: 1200, height: 1800, dpi: 300 }
  expect design.inks.map(ink => "{ink.name} {ink.lpi} {ink.angle}")
    == ["red 45 525", "sky-2 37.5 225"]
  expect design.inks[0].plate.screen == Screen(:round, 0.15, 52.5)
  expect design.inks[1].plate.screen == Screen(:line, 0.125, 22.5)
}

test "mistakes in the sheet line" {
  expect mistake("# nothing") == "1: the design is empty"
  expect mistake("\nink red")
    == "2: a design begins with a line such as 'sheet 8 x 10 in at 600 dpi'"
  expect mistake("sheet 8 x 0 in at 600 dpi") == "1: 0 is less than a pixel"
  expect mistake("sheet 8 x 4 px at {each("0", "1.5", "50000001")} dpi")
    == "1: the dpi is a whole number from 1 to 50,000,000"
  expect mistake(header) == "1: the design has no inks"
  expect mistake(header + header) == "2: a design has only one sheet line"
  expect mistake(header + "inks red") == "2: a line can't begin with 'inks'"
}

test "mistakes in the inks" {
  expect mistake(header + "ink") == "2: an ink needs a name"
  expect mistake(header + "ink red\nink red") == "3: there's already an ink named red"
  expect mistake(header + "ink red lpi")
    == "2: expected 'lpi N', 'angle N' or 'dot SHAPE', but found 'lpi'"
  expect mistake(header + "ink red lpi 9 lpi 9") == "2: lpi is given twice"
  expect mistake(header + "ink red dot star") == "2: a dot is round, diamond or line"
  expect mistake(header + "ink red angle 15\nink blue angle 105")
    == "3: red already has this angle, or one that's quarter turns from it"
}

test "an ink's name can't lead to another folder, or to another ink's file" {
  expect mistake(header + "ink {each("../red", "a.b", "Red", "rosé")}")
    == "2: an ink's name has only lower-case letters, digits, - and _"
}

test "a cell is from two pixels to an inch across" {
  expect mistake(header + "ink red lpi {each("1", "50")}") == "none"
  lpi = each("0.9", "50.1")
  expect mistake(header + "ink red lpi {lpi}")
    == "2: red has {lpi} lpi, but it has to be from 1 to half of the dpi"
}
