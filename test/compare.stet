// Runs the built program on a design, and compares every pixel with the plain version's, on the
// screen that was printed for its sheet.
import exec
import io
import parallel
import /src/cover { Layer }
import /src/plate { Plate }
import ./parsing { parse }
import ./picture { Picture }
import ./plain

fn count_differences(sheet: Picture, layers: [Layer], plate: Plate) -> Int {
  parallel
    .filled_by(sheet.height, y => {
      var count = 0
      for x in 0..sheet.width {
        count += Int(sheet.is_black(x, y) != plain.is_inked(layers, plate, x, y))
      }

      count
    })
    .sum()
}

pub fn check_design(text: Str) {
  program = Env.get("PROGRAM") else panic("PROGRAM isn't set")
  io.save("design.txt", text)

  // It has to be ready in seconds.
  printed = exec.output("{program} design.txt sheets", timeout: 10s)

  poster = parse(text)
  for at, ink in poster.inks {
    sheet = picture.decode(io.read("sheets/{ink.name}.png"))
    if (sheet.width, sheet.height) != (poster.sheet.width, poster.sheet.height) {
      panic("a sheet has the wrong size")
    }

    screen = plain.printed_screen(printed.lines()[at], poster.sheet.dpi)
    differences = count_differences(sheet, poster.layers, Plate { ..copy ink.plate, screen })
    Console.print("{ink.name}: {differences} pixels differ")
    if differences > 0 { panic("a sheet isn't the plain version's") }
  }
}
