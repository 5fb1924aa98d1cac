// Helpers for the tests that run the real main on a simulated machine.
import io
import tasks
import server/scenarios {
  CommandResult, HostProcess, main_host, read_file_bytes, run_command, start_command, write_file,
}
import /src/design { Design }
import /src/main
import /test/picture { Picture }
import /test/plain

// It has only solids and bare paper, so its sheets are the same on any screen.
pub const card = """
  sheet 12 x 3 px at 100 dpi
  ink red
  ink blue angle 15 lpi 25 dot diamond

  rectangle 0,0 12,3
    flat red 100%
  rectangle 4,1 10,9
    linear 4,0 10,0
    stop 50% blue 100%
    stop 50%
  """

// It's more than a band tall.
pub const ribbon = """
  sheet 0.09 x 2.6 in at 100 dpi
  ink red lpi 20
  polygon 0,0 0.09,0 0.2,2.6 0.03,3
    radial 0,1 2
    stop 0% red 10%
    stop 100% red 90%
  """

pub fn flat_design(inks: [Text], percent: Int) -> Text {
  declared = inks.map(ink => "ink {ink} lpi 25\n").join("")
  tones = inks.map(ink => " {ink} {percent}%").join("")
  "sheet 8 x 8 px at 100 dpi\n{declared}rectangle 0,0 8,8\nflat{tones}\n"
}

pub fn with_tool(scene: fn()) { scenarios.run(main.main, autostart: false, scene) }

pub fn run_design(folder: Str, text: [u8]) -> CommandResult {
  write_file("{folder}.txt", text)
  run_command("{folder}.txt {folder}")
}

// Runs a design that has no mistake, and returns what's printed for it.
pub fn printed_for(folder: Str, text: Str) -> Text {
  run = run_design(folder, text)
  expect (run.exit_code, run.stderr) == (0, "")
  run.stdout
}

pub fn refusal(exit_code: Int, message: Str) -> CommandResult {
  CommandResult { exit_code, stderr: "halftone: {message}\n" }
}

// Expects a design to be refused with this message, before its folder is even made.
pub fn expect_mistake(text: [u8], message: Str) {
  expect run_design("refused", text) == refusal(1, message)
  expect not main_host().edit_disk(disk => disk.is_folder("refused"))
}

pub fn sheet_at(path: Str) -> Picture {
  picture.decode(read_file_bytes(path) else panic("there's no such sheet"))
}

// The percentage of a rectangle that's inked. By default it reaches the sheet's edges.
pub fn percent_inked(
  sheet: Picture,
  left: Int = 0,
  top: Int = 0,
  width: Int? = none,
  height: Int? = none,
) -> F64 {
  (columns, rows) = (width else (sheet.width - left), height else (sheet.height - top))
  var inked = 0
  for y in top..top + rows {
    for x in left..left + columns { inked += Int(sheet.is_black(x, y)) }
  }

  100.0 * F64(inked) / F64(columns * rows)
}

// Expects an ink's sheets in two folders to be the same.
pub fn expect_same(ink: Str, one: Str, other: Str) {
  expect sheet_at("{one}/{ink}.png") == sheet_at("{other}/{ink}.png")
}

// Expects a folder to have each of a design's sheets, as the plain version draws it.
pub fn expect_plain(folder: Str, artwork: Design) {
  for ink in artwork.inks {
    sheet = sheet_at("{folder}/{ink.name}.png")
    expect (sheet.width, sheet.height) == (artwork.sheet.width, artwork.sheet.height)
    for y in 0..sheet.height {
      for x in 0..sheet.width {
        expect sheet.is_black(x, y) == plain.is_inked(artwork.layers, ink.plate, x, y)
      }
    }
  }
}

pub fn names_in(folder: Path) -> List<Text> {
  main_host().run_function(() => io.list_names(folder))
}

// Starts a run into `out`, and suspends it once it has an unfinished sheet there.
pub fn start_writing(design: Str) -> HostProcess {
  main_host().run_function(() => io.make_folders("out"))
  before = names_in("out")
  run = start_command("{design} out")
  while names_in("out").all(name => before.has(name)) { _ = tasks.sleep(100us) }
  run.signal(:stop)
  expect run.wait_for_exit(1s) is none
  run
}
