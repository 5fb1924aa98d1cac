// halftone DESIGN FOLDER
//
// Reads a design, and writes FOLDER/INK.png for each of its inks.
import cli
import io
import system
import ./design { Design, Ink, Sheet }
import ./parser { Parser }
import ./sheet_name
import ./sheets
import ./values { Mistake }

// Turns a design into one black-and-white halftone sheet for each ink.
data Options {
  design: cli.File,  // the design, as text
  folder: cli.File,  // where to write INK.png for each ink
}

Options is cli.Cli { design as "DESIGN", folder as "FOLDER" }

fn describe(sheet: Sheet, ink: Ink) -> Text {
  screen = "{ink.lpi} lpi at {F64(ink.angle) / 10.0} degrees, {ink.plate.screen.dot.name} dots"
  var line = "{sheet_name.of_ink(ink.name)}: {sheet.width} x {sheet.height} pixels, {screen}"
  if ink.plate.curve.nudge is some(nudge) {
    line.add(", nudged {F64(nudge.amount) / 10.0}% {nudge.direction.name}")
  }

  if ink.plate.curve.gain is not none { line.add(", corrected for gain") }
  if ink.plate.mesh is some(mesh) {
    line.add(", held from {F64(mesh.lightest) / 10.0}% to {F64(mesh.darkest) / 10.0}%")
  }

  line
}

fn report_error(exit_code: u8, message: Str) -> u8 {
  io.report(exit_code, "halftone: {system.unquoted_line(message)}")
}

fn read_design(path: Path) -> Design {
  var parser = Parser()
  io.reader(path).each_line(line => parser.add_line(line))
  parser.finish()
}

type OverwritesDesign { sheet: Text }

fn save_sheets(artwork: Design, source: Path, folder: Path) {
  for ink in artwork.inks {
    sheet = sheet_name.of_ink(ink.name)
    if io.is_same_file(source, "{folder}/{sheet}") { fail OverwritesDesign { sheet } }
  }

  sheets.save(artwork, io.Folder.open_or_create(folder))
}

fn main() -> u8 {
  options = cli.read<Options>("halftone") catch e { return cli.report(e) }
  artwork = read_design(options.design.path()) catch e {
    return match e {
      Mistake(mistake) => report_error(1, "line {mistake.line}: {mistake.message}")
      io.Error(reason) => report_error(2, "{reason}")
    }
  }

  save_sheets(artwork, options.design.path(), options.folder.path()) catch e {
    return match e {
      OverwritesDesign(clash) => report_error(2, "{clash.sheet} would replace the design")
      io.Error(reason) => report_error(3, "{reason}")
    }
  }

  // This comes last, since a closed pipe ends the program.
  for ink in artwork.inks { Console.print(describe(artwork.sheet, ink)) }

  0
}
