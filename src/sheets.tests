// Saving sheets, on a sound disk and on one that fails.
import file_details
import system { FakeDisk }
import server/scenarios {
  check_all_or_nothing, main_host, read_file_bytes, run_command, write_file,
}
import ./end_to_end/helpers { card, expect_plain, ribbon, sheet_at, with_tool }
import /test/parsing { parse }
import /test/picture

// It's three bands tall.
fn ribbon_of(ink_count: Int) -> Design {
  inks = List.filled_by(ink_count, at => "ink i{at} lpi {4 + at}\n").join("")
  tones = List.filled_by(ink_count, at => " i{at} {10 + 9 * at}%").join("")
  text = "sheet 9 x 520 px at 100 dpi\n{inks}polygon 0,0 9,0 6,600\nlinear 0,0 0,600\nstop 0%{tones}\nstop 100%"
  parse(text) catch _ { panic("it has no mistake") }
}

// Saves as many inks as it has arguments, and syncs after every band.
fn save_ribbon() -> u8 {
  save(ribbon_of(Env.args().size), io.Folder.open_or_create("out"), bytes_per_sync: 1) catch _ {
    return 3
  }

  0
}

test "several cores write more inks than are drawn together, while another syncs them"
    with scenarios {
  scenarios.run(save_ribbon, autostart: false, () => {
    expect run_command("a b c d e f g h i").exit_code == 0
    expect_plain("out", ribbon_of(inks_at_a_time + 1))
  })
}

test "whatever fails, a sheet is the old one or the new one" with scenarios {
  with_tool(() => {
    write_file("out/red.png", "an old sheet")
    write_file("ribbon", ribbon)
    check_all_or_nothing("ribbon out")
  })
}

test "a disk that fails once the first sheet is synced leaves both old sheets" with scenarios {
  with_tool(() => {
    write_file("out/red.png", "an old sheet")
    write_file("out/blue.png", "an old sheet")
    write_file("card", card)
    main_host().edit_disk(disk => { disk.syncs_before_failure = 2 })
    expect run_command("card out").exit_code == 3
    expect read_file_bytes("out/red.png") == "an old sheet".bytes
    expect read_file_bytes("out/blue.png") == "an old sheet".bytes
  })
}

test "whatever fails while a sheet is being synced, it's the old one or the new one"
    with scenarios {
  scenarios.run(save_ribbon, autostart: false, () => {
    write_file("out/i0.png", "an old sheet")
    check_all_or_nothing("a")
  })
}

// Has the disk fail while three old sheets are replaced, which has to leave three of a kind.
fn check_sheets_stay_together(fault: nonblocking fn(edit FakeDisk)) {
  paths = List.filled_by(3, at => "out/i{at}.png")
  for path in paths { write_file(path, "an old sheet") }
  main_host().edit_disk(fault)
  exit_code = run_command("a b c").exit_code
  files = paths.map(path => read_file_bytes(path) else panic("a sheet was lost"))
  if exit_code == 3 and files.all(file => file == "an old sheet".bytes) { return }
  expect exit_code is 0 | 3
  for file in files {
    expect file != "an old sheet".bytes
    expect picture.decode(file).height == 520
  }
}

test "whichever sync fails first, the sheets are all old or all new" with scenarios {
  syncs = each(0..16)
  scenarios.run(save_ribbon, autostart: false, () => {
    check_sheets_stay_together(disk => { disk.syncs_before_failure = syncs })
  })
}

test "wherever the disk fills up, the sheets are all old or all new" with scenarios {
  room = 500 * each(0..12)
  scenarios.run(save_ribbon, autostart: false, () => {
    check_sheets_stay_together(disk => { disk.free_bytes = room })
  })
}

test "once they're saved, all of the sheets outlast a power cut" with scenarios {
  seed = each(0..10)
  scenarios.run(save_ribbon, autostart: false, () => {
    expect run_command("a b c").exit_code == 0
    main_host().edit_disk(disk => disk.restart(seed))
    for at in 0..3 { expect sheet_at("out/i{at}.png").height == 520 }
  })
}

fn save_to_drop_box() -> u8 {
  {
    io.make_folders("out")
    file_details.chmod("out", 0o300)
  } catch _ {
    return 2
  }

  save_ribbon()
}

test "sheets can be saved in a folder that can't be listed" with scenarios {
  scenarios.run(save_to_drop_box, autostart: false, () => {
    expect run_command("a b").exit_code == 0
  })
}
