// Runs the built program on the sample poster, and compares all 80 million pixels with the plain
// version's. Unlike the other tests, this one runs the processor's real vector instructions.
import exec
import io
import parallel
import /src/cover { Layer }
import /src/design
import /src/plate { Plate }
import ./picture { Picture }
import ./plain

const sample: [u8] = embed "../samples/sunset.txt"

fn count_differences(sheet: Picture, layers: [Layer], plate: Plate) -> Int {
  parallel
    .filled_by(sheet.height, y => {
      var count = 0
      for x in 0..sheet.width {
        count += Int(sheet.is_black(x, y) != plain.is_inked(layers, plate, x, y))
      }

      count
    })
    .sum()
}

fn check_poster(text: Str) {
  program = Env.get("PROGRAM") else panic("PROGRAM isn't set")
  io.save("sunset.txt", text)
  _ = exec.output("{program} sunset.txt sheets", timeout: 10s)  // It has to be ready in seconds.

  poster = design.parse(text)
  if poster.inks.size != 4 { panic("the poster should have four inks") }
  for ink in poster.inks {
    sheet = picture.decode(io.read("sheets/{ink.name}.png"))
    if (sheet.width, sheet.height) != (4000, 5000) { panic("a sheet has the wrong size") }
    differences = count_differences(sheet, poster.layers, ink.plate)
    Console.print("{ink.name}: {differences} pixels differ")
    if differences > 0 { panic("a sheet isn't the plain version's") }
  }
}

fn main() {
  text = sample.utf8_lossy()
  check_poster(text)

  // The sample's dots are all round, and each of the others has a loop of its own.
  check_poster(
    text
      .replace("ink navy", "ink navy dot line")
      .replace("ink pink", "ink pink lpi 100 angle 90 dot line")
      .replace("ink teal", "ink teal lpi 1 dot line")
      .replace("ink yellow", "ink yellow angle 45 dot diamond")
  )
}
