// Runs that share a folder. These tests run the real main on a simulated machine.
import file_details
import random { Rng }
import sim
import tasks
import server/scenarios {
  check_concurrent, main_host, read_file_bytes, run_command, start_command, write_file,
}
import ./end_to_end/helpers { card, flat_design, names_in, ribbon, start_writing, with_tool }

// That's more than are written together.
const nine_inks: List<Text> = ["a", "b", "c", "d", "e", "f", "g", "h", "i"]

test "two runs that write the same sheet leave one of theirs, whole" with scenarios {
  with_tool(() => {
    write_file("ribbon", ribbon)
    write_file("card", card)
    check_concurrent("ribbon out", "card out")
  })
}

test "two runs with the same nine inks leave one run's sheets" with scenarios {
  with_tool(() => {
    write_file("light", flat_design(nine_inks, 30))
    write_file("dark", flat_design(nine_inks, 60))
    check_concurrent("light out", "dark out")
  })
}

fn any_inks(edit rng: Rng) -> List<Text> {
  var inks = copy nine_inks
  rng.shuffle(edit inks)
  inks.truncate(rng.between(1, inks.size))
  inks
}

fn sheets_in(folder: Str) -> List<List<u8>?> {
  nine_inks.map(ink => read_file_bytes("{folder}/{ink}.png"))
}

const orders: [[Size; 3]; 6] = [[0, 1, 2], [0, 2, 1], [1, 0, 2], [1, 2, 0], [2, 0, 1], [2, 1, 0]]

test "runs that overlap leave a folder as if they had taken turns, by any path" (seed: u64)
    with scenarios {
  var rng = random.new(seed)
  paths: List<Text> = ["out", "out/", "./out/.", "/here/out", "link", "out/../out"]
  commands = List.filled_by(3, run => "design{run} {paths[rng.below(paths.size)]}")
  with_tool(() => {
    main_host().run_function(() => {
      io.make_folders("out")
      file_details.make_symlink("out", "link")
    })

    for run in 0..3 {
      write_file("design{run}", flat_design(any_inks(edit rng), 25 * (run + 1)))
    }

    // Each run's own sheets, which a turn puts in place of any others for those inks.
    before = sim.file_operations()
    alone = List.filled_by(3, run => {
      expect run_command("design{run} alone{run}").exit_code == 0
      sheets_in("alone{run}")
    })

    pause_at = rng.between(1, (sim.file_operations() - before) / 3)
    (_, others) = sim.pause_at_file_operation(
      pause_at,
      1s,
      () => { expect run_command(commands[0]).exit_code == 0 },
      _ => tasks.map(commands[1..], command => { expect run_command(command).exit_code == 0 }),
    )

    if others is none { return }
    expect orders.any(
      order => sheets_in("out") == List.filled_by(nine_inks.size, ink => {
        alone[order[2]][ink] else alone[order[1]][ink] else alone[order[0]][ink]
      })
    )
  })
}

test "a run waits in silence until the one before it ends, or is killed" with scenarios {
  with_tool(() => {
    write_file("light", flat_design(["a"], 30))
    write_file("dark", flat_design(["a"], 60))
    first = start_writing("light")
    unfinished = names_in("out")
    second = start_command("dark out")
    expect second.wait_for_exit(1m) is none
    expect (second.stdout(), names_in("out")) == ("", unfinished)

    first.signal(each(:cont, :kill))
    expect second.wait_for_exit(1s) == 0
    expect second.stdout() == run_command("dark alone").stdout
    expect (names_in("out"), sheets_in("out")) == (["a.png"], sheets_in("alone"))
  })
}

test "a run into another folder doesn't wait, and nor does a mistake" with scenarios {
  run_as_written()
  (command, exit_code) =
    each(("light other", 0), ("light out/in", 0), ("light .", 0), ("bad out", 1))
  with_tool(() => {
    write_file("light", flat_design(["a"], 30))
    write_file("bad", flat_design(["a"], 101))
    first = start_writing("light")
    expect start_command(command).wait_for_exit(1s) == exit_code
    first.signal(:cont)
    expect first.wait_for_exit(1s) == 0
  })
}

test "sheets can be saved on a disk that can't lock a folder" with scenarios {
  with_tool(() => {
    main_host().edit_disk(disk => { disk.has_flock = false })
    write_file("light", flat_design(["a"], 30))
    expect run_command("light out").exit_code == 0
    expect names_in("out") == ["a.png"]
  })
}
