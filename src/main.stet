// halftone DESIGN FOLDER
//
// Reads a design, and writes FOLDER/INK.png for each of its inks.
import cli
import io
import system
import ./design { Design, Ink, Mistake, Sheet }
import ./png
import ./press { Press }

// Turns a design into one black-and-white halftone sheet for each ink.
data Options {
  design: cli.File,  // the design, as text
  folder: cli.File,  // where to write INK.png for each ink
}

Options is cli.Cli { design as "DESIGN", folder as "FOLDER" }

// The rows that are drawn and written at a time, which keeps memory small on a tall sheet.
const band_rows = 256

fn sheet_path(folder: Path, ink: Ink) -> Path { "{folder}/{ink.name}.png" }

fn save_sheet(path: Path, artwork: Design, ink: Ink) {
  sheet = artwork.sheet
  inked = Press(ink.plate)
  io.save_with(path, add => {
    var encoder = png.Encoder(sheet.width, sheet.height, sheet.dpi)
    add(encoder.start())
    for top in 0..sheet.height by band_rows {
      add(
        encoder.rows(
          inked.draw(artwork.layers, sheet.width, top, min(band_rows, sheet.height - top))
        )
      )
    }

    add(encoder.finish())
  })
}

fn describe(sheet: Sheet, ink: Ink) -> Text {
  screen = "{ink.lpi} lpi at {F64(ink.angle) / 10.0} degrees, {ink.plate.screen.dot.name} dots"
  "{ink.name}.png: {sheet.width} x {sheet.height} pixels, {screen}"
}

fn report_error(exit_code: u8, message: Str) -> u8 {
  io.report(exit_code, "halftone: {system.unquoted_line(message)}")
}

type OverwritesDesign { ink: Text }

fn save_sheets(artwork: Design, source: Path, folder: Path) {
  for ink in artwork.inks {
    if io.is_same_file(source, sheet_path(folder, ink)) { fail OverwritesDesign { ink: ink.name } }
  }

  io.make_folders(folder)
  for ink in artwork.inks { save_sheet(sheet_path(folder, ink), artwork, ink) }
}

fn main() -> u8 {
  options = cli.read<Options>("halftone") catch e { return cli.report(e) }
  text = io.read_text(options.design.path()) catch e { return report_error(2, "{e}") }
  artwork = design.parse(text) catch e { return report_error(1, "line {e.line}: {e.message}") }
  save_sheets(artwork, options.design.path(), options.folder.path()) catch e {
    return match e {
      OverwritesDesign(clash) => report_error(2, "{clash.ink}.png would replace the design")
      io.Error(reason) => report_error(3, "{reason}")
    }
  }

  // This comes last, since a closed pipe ends the program.
  for ink in artwork.inks { Console.print(describe(artwork.sheet, ink)) }

  0
}
