// Clearing up after stopped runs. These tests run the real main on a simulated machine.
import file_details
import random { Rng }
import sim
import server/scenarios { main_host, read_file, run_command, write_file }
import ./end_to_end/helpers { flat_design, names_in, start_writing, with_tool }

fn stop_a_run(design: Str) {
  run = start_writing(design)
  run.signal(:kill)
  expect run.wait_for_exit(1s) is not none
}

test "a stopped run's unfinished sheet is cleared, though its ink has been renamed" with scenarios {
  with_tool(() => {
    write_file("poster", flat_design(["red"], 5))
    expect run_command("poster out").exit_code == 0
    stop_a_run("poster")
    write_file("poster", flat_design(["pink"], 5))
    expect run_command("poster out").exit_code == 0
    expect names_in("out") == ["pink.png", "red.png"]
  })
}

test "the unfinished sheet of a run that overlapped another is cleared" with scenarios {
  with_tool(() => {
    write_file("out/.red.png.0a2f100a84925829-2.saving~", "half of a sheet")
    write_file("poster", flat_design(["red"], 5))
    expect run_command("poster out").exit_code == 0
    expect names_in("out") == ["red.png"]
  })
}

// A long name is cut short in its unfinished sheet's, so many of these are about that long.
fn any_ink(edit rng: Rng) -> Text {
  size = if rng.chance(0.5) { rng.between(1, 251) } else { rng.between(215, 225) }
  List.filled_by(size, _ => "{Char("apng09-_"[rng.below(8)])}").join("")
}

// None of these is an unfinished sheet, though some are another program's unfinished files.
const other_files: List<Text> = [
  ".hidden",
  ".red.png",
  ".red.png.backup.saving~",
  ".red.png.0a2f100a84925829.saving~.bak",
  "red.png.0a2f100a84925829.saving~",
  ".notes.0a2f100a84925829.saving~",
  ".notes.txt.0a2f100a84925829.saving~",
  ".red.pn.0a2f100a84925829.saving~",
  ".red.png.txt.0a2f100a84925829.saving~",
  ".My photo.png.0a2f100a84925829.saving~",
  "..png.0a2f100a84925829.saving~",
  ".partial-tree-of-red.png",
  ".gold.png.0a2f100a84925829.saving~/in a folder",
  "below/.red.png.0a2f100a84925829.saving~",
  "renamed.png",
]

test "after any stopped runs, one that succeeds leaves just the sheets and other files" (seed: u64)
    with scenarios {
  var rng = random.new(seed), wanted = Set<Text>.of(["last.png"])
  with_tool(() => {
    for path in other_files {
      write_file("out/{path}", "mine")
      wanted.add(path.cut('/').0)
    }

    inks = Set.of(List.filled_by(rng.between(1, 9), _ => any_ink(edit rng))).keys()
    for run in 0..rng.between(1, 3) {
      write_file("design{run}", flat_design(inks[rng.below(inks.size)..], 50))
      _ = sim.pause_at_file_operation(
        rng.between(1, 30 * inks.size),
        1s,
        () => run_command("design{run} out"),
        caller => sim.kill(caller),
      )
    }

    wanted.extend(inks.map(ink => "{ink}.png").filter(name => read_file("out/{name}") is not none))
    write_file("last", flat_design(["last"], 50))
    expect run_command("last out").exit_code == 0
    expect names_in("out") == wanted.keys().sorted()
    for path in other_files { expect read_file("out/{path}") == "mine" }
  })
}

// The first run has no turn, as if its user couldn't list the folder that the second's can.
test "clearing up never takes a sheet that's still being written" with scenarios {
  run_as_written()
  operation = each(1..=50)
  with_tool(() => {
    write_file("red", flat_design(["red"], 30))
    write_file("blue", flat_design(["blue"], 60))
    stop_a_run("red")
    main_host().edit_disk(disk => { disk.has_flock = false })
    (first, second) = sim.pause_at_file_operation(
      operation,
      1s,
      () => run_command("red out"),
      _ => {
        main_host().edit_disk(disk => { disk.has_flock = true })
        run_command("blue out")
      },
    )

    if operation == 50 { expect second is none }  // So no operation was left out.
    if second is some(run) {
      expect (first.exit_code, run.exit_code) == (0, 0)
      expect names_in("out") == ["blue.png", "red.png"]
    }
  })
}

test "a leftover that can't be opened, or a link with such a name, stays and fails no run"
    with scenarios {
  with_tool(() => {
    write_file("red", flat_design(["red"], 30))
    write_file("out/.blue.png.0a2f100a84925829.saving~", "half of a sheet")
    main_host().run_function(() => {
      file_details.chmod("out/.blue.png.0a2f100a84925829.saving~", 0)
      file_details.make_symlink("red.png", "out/.gold.png.0a2f100a84925829.saving~")
    })

    before = names_in("out")
    expect run_command("red out").exit_code == 0
    expect names_in("out") == before + ["red.png"]
  })
}
