// Runs the built program on the sample poster, and compares all 80 million pixels with the plain
// version's. Like generated.stet, and unlike the tests in src/, it runs the processor's real vector
// instructions.
import ./compare
import ./parsing { parse }

const sample: [u8] = embed "../samples/sunset.txt"

fn check_poster(text: Str) {
  poster = parse(text)
  if poster.inks.size != 4 { panic("the poster should have four inks") }
  if (poster.sheet.width, poster.sheet.height) != (4000, 5000) {
    panic("the poster has the wrong size")
  }

  compare.check_design(text)
}

fn main() {
  text = sample.utf8_lossy()
  check_poster(text)

  // The sample's dots are all round, and each of the others has a loop of its own.
  check_poster(
    text
      .replace("ink navy", "ink navy dot line")
      .replace("ink pink", "ink pink lpi 100 angle 90 dot line")
      .replace("ink teal", "ink teal lpi 1 dot line")
      .replace("ink yellow", "ink yellow angle 45 dot diamond")
  )

  // Yellow's cells are under five pixels wide, so its diamonds can stray past their edges.
  compare.check_design(
    text
      .replace("500 dpi", "250 dpi")
      .replace("ink navy", "ink navy lpi 20 dot line\nmesh navy 20% to 80%")
      .replace("ink pink", "ink pink lpi 20\ngain pink 25% as 40%  50% as 70%\nmesh pink 8% to 90%")
      .replace("ink teal", "ink teal lpi 20\ngain teal 4% as 0%  50% as 70%  90% as 100%")
      .replace("ink yellow", "ink yellow lpi 60 dot diamond\nmesh yellow 30% to 70%")
  )
}
