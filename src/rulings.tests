// Screens for the tests of screens and of meshes.
import random { Rng }
import ./screen { Dot, Screen }

// A screen as its user thinks of it. The cell's width is in pixels.
pub data Ruling { dot: Dot, cell: F64, degrees: F64 }

pub fn Ruling.screen(self) -> Screen { Screen(@dot, 1.0 / @cell, @degrees) }

// Its cells are at least five pixels wide. A screen that's picked evenly seldom lines up with the
// pixels, so most of these repeat within three cells, or very nearly do.
pub fn any_ruling(dot: Dot, edit rng: Rng) -> Ruling {
  if rng.chance(0.2) {
    return Ruling { dot, cell: 5.0 + 7.0 * rng.float(), degrees: 360.0 * rng.float() }
  }

  slope = [0.0, 0.0, 1.0, 1.0, 1.0 / 2.0, 1.0 / 3.0, 2.0, 3.0 / 4.0][rng.below(8)]
  unit = (1.0 + slope * slope).sqrt() / F64(rng.between(1, 3))
  cell = unit * ((5.0 / unit).ceil() + F64(rng.below(4)))
  degrees = slope.atan().to_degrees() + 90.0 * F64(rng.below(4))
  if rng.chance(0.6) { return Ruling { dot, cell, degrees } }
  Ruling { dot, cell: cell + 0.02 * rng.float(), degrees: degrees + 0.3 * rng.float() }
}

// The width of 50 cells, in whole pixels.
pub fn Ruling.square_size(self) -> Int {
  (50.0 * @cell).round().to_int() else panic("a cell has a width")
}
