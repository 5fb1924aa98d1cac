// Runs that share a folder. These tests run the real main on a simulated machine.
import file_details
import random { Rng }
import sim
import tasks
import server/scenarios {
  HostProcess, check_concurrent, main_host, read_file, read_file_bytes, run_command, start_command,
  write_file,
}
import ./end_to_end/helpers { with_tool }

fn flat_design(inks: [Text], percent: Int) -> Text {
  declared = inks.map(ink => "ink {ink} lpi 25\n").join("")
  tones = inks.map(ink => " {ink} {percent}%").join("")
  "sheet 8 x 8 px at 100 dpi\n{declared}rectangle 0,0 8,8\nflat{tones}\n"
}

// That's more than are written together.
const nine_inks: List<Text> = ["a", "b", "c", "d", "e", "f", "g", "h", "i"]

test "two runs with the same nine inks leave one run's sheets" with scenarios {
  with_tool(() => {
    write_file("light", flat_design(nine_inks, 30))
    write_file("dark", flat_design(nine_inks, 60))
    check_concurrent("light out", "dark out")
  })
}

fn any_inks(edit rng: Rng) -> List<Text> {
  var inks = copy nine_inks
  rng.shuffle(edit inks)
  inks.truncate(rng.between(1, inks.size))
  inks
}

fn sheets_in(folder: Str) -> List<List<u8>?> {
  nine_inks.map(ink => read_file_bytes("{folder}/{ink}.png"))
}

const orders: [[Size; 3]; 6] = [[0, 1, 2], [0, 2, 1], [1, 0, 2], [1, 2, 0], [2, 0, 1], [2, 1, 0]]

test "runs that overlap leave a folder as if they had taken turns, by any path" (seed: u64)
    with scenarios {
  var rng = random.new(seed)
  paths: List<Text> = ["out", "out/", "./out/.", "/here/out", "link", "out/../out"]
  commands = List.filled_by(3, run => "design{run} {paths[rng.below(paths.size)]}")
  with_tool(() => {
    main_host().run_function(() => {
      io.make_folders("out")
      file_details.make_symlink("out", "link")
    })

    for run in 0..3 {
      write_file("design{run}", flat_design(any_inks(edit rng), 25 * (run + 1)))
    }

    // Each run's own sheets, which a turn puts in place of any others for those inks.
    before = sim.file_operations()
    alone = List.filled_by(3, run => {
      expect run_command("design{run} alone{run}").exit_code == 0
      sheets_in("alone{run}")
    })

    pause_at = rng.between(1, (sim.file_operations() - before) / 3)
    (_, others) = sim.pause_at_file_operation(
      pause_at,
      1s,
      () => { expect run_command(commands[0]).exit_code == 0 },
      _ => tasks.map(commands[1..], command => { expect run_command(command).exit_code == 0 }),
    )

    if others is none { return }
    expect orders.any(
      order => sheets_in("out") == List.filled_by(nine_inks.size, ink => {
        alone[order[2]][ink] else alone[order[1]][ink] else alone[order[0]][ink]
      })
    )
  })
}

fn names_in(folder: Path) -> List<Text> { main_host().run_function(() => io.list_names(folder)) }

// Starts a run into `out`, and suspends it once it has an unfinished sheet there.
fn start_writing(design: Str) -> HostProcess {
  main_host().run_function(() => io.make_folders("out"))
  before = names_in("out")
  run = start_command("{design} out")
  while names_in("out").all(name => before.has(name)) { _ = tasks.sleep(100us) }
  run.signal(:stop)
  expect run.wait_for_exit(1s) is none
  run
}

test "a run waits in silence until the one before it ends, or is killed" with scenarios {
  with_tool(() => {
    write_file("light", flat_design(["a"], 30))
    write_file("dark", flat_design(["a"], 60))
    first = start_writing("light")
    unfinished = names_in("out")
    second = start_command("dark out")
    expect second.wait_for_exit(1m) is none
    expect (second.stdout(), names_in("out")) == ("", unfinished)

    first.signal(each(:cont, :kill))
    expect second.wait_for_exit(1s) == 0
    expect second.stdout() == run_command("dark alone").stdout
    expect (names_in("out"), sheets_in("out")) == (["a.png"], sheets_in("alone"))
  })
}

test "a run into another folder doesn't wait, and nor does a mistake" with scenarios {
  run_as_written()
  (command, exit_code) =
    each(("light other", 0), ("light out/in", 0), ("light .", 0), ("bad out", 1))
  with_tool(() => {
    write_file("light", flat_design(["a"], 30))
    write_file("bad", flat_design(["a"], 101))
    first = start_writing("light")
    expect start_command(command).wait_for_exit(1s) == exit_code
    first.signal(:cont)
    expect first.wait_for_exit(1s) == 0
  })
}

test "sheets can be saved on a disk that can't lock a folder" with scenarios {
  with_tool(() => {
    main_host().edit_disk(disk => { disk.has_flock = false })
    write_file("light", flat_design(["a"], 30))
    expect run_command("light out").exit_code == 0
    expect names_in("out") == ["a.png"]
  })
}

fn stop_a_run(design: Str) {
  run = start_writing(design)
  run.signal(:kill)
  expect run.wait_for_exit(1s) is not none
}

test "a stopped run's unfinished sheet is cleared, though its ink has been renamed" with scenarios {
  with_tool(() => {
    write_file("poster", flat_design(["red"], 5))
    expect run_command("poster out").exit_code == 0
    stop_a_run("poster")
    write_file("poster", flat_design(["pink"], 5))
    expect run_command("poster out").exit_code == 0
    expect names_in("out") == ["pink.png", "red.png"]
  })
}

test "the unfinished sheet of a run that overlapped another is cleared" with scenarios {
  with_tool(() => {
    write_file("out/.red.png.0a2f100a84925829-2.saving~", "half of a sheet")
    write_file("poster", flat_design(["red"], 5))
    expect run_command("poster out").exit_code == 0
    expect names_in("out") == ["red.png"]
  })
}

// A long name is cut short in its unfinished sheet's, so many of these are about that long.
fn any_ink(edit rng: Rng) -> Text {
  size = if rng.chance(0.5) { rng.between(1, 251) } else { rng.between(215, 225) }
  List.filled_by(size, _ => "{Char("apng09-_"[rng.below(8)])}").join("")
}

// None of these is an unfinished sheet, though some are another program's unfinished files.
const other_files: List<Text> = [
  ".hidden",
  ".red.png",
  ".red.png.backup.saving~",
  ".red.png.0a2f100a84925829.saving~.bak",
  "red.png.0a2f100a84925829.saving~",
  ".notes.0a2f100a84925829.saving~",
  ".notes.txt.0a2f100a84925829.saving~",
  ".red.pn.0a2f100a84925829.saving~",
  ".red.png.txt.0a2f100a84925829.saving~",
  ".My photo.png.0a2f100a84925829.saving~",
  "..png.0a2f100a84925829.saving~",
  ".partial-tree-of-red.png",
  ".gold.png.0a2f100a84925829.saving~/in a folder",
  "below/.red.png.0a2f100a84925829.saving~",
  "renamed.png",
]

test "after any stopped runs, one that succeeds leaves just the sheets and other files" (seed: u64)
    with scenarios {
  var rng = random.new(seed), wanted = Set<Text>.of(["last.png"])
  with_tool(() => {
    for path in other_files {
      write_file("out/{path}", "mine")
      wanted.add(path.cut('/').0)
    }

    inks = Set.of(List.filled_by(rng.between(1, 9), _ => any_ink(edit rng))).keys()
    for run in 0..rng.between(1, 3) {
      write_file("design{run}", flat_design(inks[rng.below(inks.size)..], 50))
      _ = sim.pause_at_file_operation(
        rng.between(1, 30 * inks.size),
        1s,
        () => run_command("design{run} out"),
        caller => sim.kill(caller),
      )
    }

    wanted.extend(inks.map(ink => "{ink}.png").filter(name => read_file("out/{name}") is not none))
    write_file("last", flat_design(["last"], 50))
    expect run_command("last out").exit_code == 0
    expect names_in("out") == wanted.keys().sorted()
    for path in other_files { expect read_file("out/{path}") == "mine" }
  })
}

// The first run has no turn, as if its user couldn't list the folder that the second's can.
test "clearing up never takes a sheet that's still being written" with scenarios {
  run_as_written()
  operation = each(1..=50)
  with_tool(() => {
    write_file("red", flat_design(["red"], 30))
    write_file("blue", flat_design(["blue"], 60))
    stop_a_run("red")
    main_host().edit_disk(disk => { disk.has_flock = false })
    (first, second) = sim.pause_at_file_operation(
      operation,
      1s,
      () => run_command("red out"),
      _ => {
        main_host().edit_disk(disk => { disk.has_flock = true })
        run_command("blue out")
      },
    )

    if operation == 50 { expect second is none }  // So no operation was left out.
    if second is some(run) {
      expect (first.exit_code, run.exit_code) == (0, 0)
      expect names_in("out") == ["blue.png", "red.png"]
    }
  })
}

test "a leftover that can't be opened, or a link with such a name, stays and fails no run"
    with scenarios {
  with_tool(() => {
    write_file("red", flat_design(["red"], 30))
    write_file("out/.blue.png.0a2f100a84925829.saving~", "half of a sheet")
    main_host().run_function(() => {
      file_details.chmod("out/.blue.png.0a2f100a84925829.saving~", 0)
      file_details.make_symlink("red.png", "out/.gold.png.0a2f100a84925829.saving~")
    })

    before = names_in("out")
    expect run_command("red out").exit_code == 0
    expect names_in("out") == before + ["red.png"]
  })
}
