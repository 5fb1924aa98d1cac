import server/scenarios { check_all_or_nothing, read_file_bytes, run_command, write_file }
import /test/picture
import /test/plain

// It's three bands tall.
fn ribbon(ink_count: Int) -> Design {
  inks = List.filled_by(ink_count, at => "ink i{at} lpi {4 + at}\n").join("")
  tones = List.filled_by(ink_count, at => " i{at} {10 + 9 * at}%").join("")
  text = "sheet 9 x 520 px at 100 dpi\n{inks}polygon 0,0 9,0 6,600\nlinear 0,0 0,600\nstop 0%{tones}\nstop 100%"
  design.parse(text) catch _ { panic("it has no mistake") }
}

// Saves as many inks as it has arguments, and syncs after every band.
fn save_ribbon() -> u8 {
  save(ribbon(Env.args().size), io.Folder.open_or_create("out"), bytes_per_sync: 1) catch _ {
    return 3
  }

  0
}

test "several cores write more inks than are drawn together, while another syncs them"
    with scenarios {
  scenarios.run(save_ribbon, autostart: false, () => {
    expect run_command("a b c d e f g h i").exit_code == 0
    artwork = ribbon(inks_at_a_time + 1)
    for ink in artwork.inks {
      sheet = picture.decode(read_file_bytes("out/{ink.name}.png") else panic("it wasn't saved"))
      for y in 0..520 {
        for x in 0..9 {
          expect sheet.is_black(x, y) == plain.is_inked(artwork.layers, ink.plate, x, y)
        }
      }
    }
  })
}

test "whatever fails while a sheet is being synced, it's the old one or the new one"
    with scenarios {
  scenarios.run(save_ribbon, autostart: false, () => {
    write_file("out/i0.png", "an old sheet")
    check_all_or_nothing("a")
  })
}
