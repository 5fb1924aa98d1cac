// A design that has been read, and how it's separated into one plate for each ink.
import ./angles { Angle }
import ./cover { Layer }
import ./figure { Figure, are_finished, check_finished }
import ./fill { Fill }
import ./geometry { Extent }
import ./ink_request { InkRequest, settle_angles }
import ./plate { Plate }
import ./png { Dpi }
import ./screen { Screen }
import ./sheet_name { InkName }

pub data Sheet { width: Extent, height: Extent, dpi: Dpi }

pub data Ink { name: InkName, lpi: F64, angle: Angle, plate: Plate }

// True if the ink's screen is made from its lpi and angle, which are the ones that are printed.
spec fn Ink.has_its_screen(self, dpi: Dpi) -> Bool {
  (cells_per_pixel, degrees) = (@lpi / F64(dpi), F64(@angle) / 10.0)
  0.0 <= cells_per_pixel <= 1.0
    and @plate.screen == Screen(@plate.screen.dot, cells_per_pixel, degrees)
}

// True if two screens don't line up. Dots do at each quarter turn, and two line screens at each
// half.
spec fn Ink.is_turned_from(self, other: Ink) -> Bool {
  if @plate.screen.dot is :line and other.plate.screen.dot is :line {
    @angle % 1800 != other.angle % 1800
  } else {
    @angle % 900 != other.angle % 900
  }
}

pub data Design { sheet: Sheet, layers: List<Layer>, inks: List<Ink> }

// True if there's a fill for each figure, with that figure's tones of this ink.
spec fn separate_into(figures: [Figure], ink: Size, fills: [Fill]) -> Bool {
  fills.size == figures.size
    and every at in 0..fills.size { figures[at].separates_into(ink, fills[at]) }
}

// True if an ink has the dot, lpi, curve and mesh that were asked for, and the angle if one was.
spec fn Ink.meets(self, request: InkRequest) -> Bool {
  @plate.screen.dot == request.dot
    and @lpi == request.lpi
    and (request.angle is none or request.angle == @angle)
    and @plate.curve == request.curve
    and @plate.mesh == request.mesh
}

fn fills_of(figures: [Figure], ink: Size) -> List<Fill> {
  proved require are_finished(figures)

  claim separate_into(figures, ink, result)

  figures.map(figure => figure.fill(ink))
}

// Fails if two angles clash, there are too many inks, or a figure is unfinished.
pub fn separate(sheet: Sheet, requests: [InkRequest], take figures: List<Figure>) -> Design {
  // Each ink gets its own tones, and the shapes keep their order.
  claim if succeeds {
    result.inks.size == requests.size and every at in 0..requests.size {
      result.inks[at].name == requests[at].name
        and separate_into(figures, at, result.inks[at].plate.fills)
    }
  }

  claim if succeeds {
    result.layers.size == figures.size and every at in 0..figures.size {
      result.layers[at].shape == figures[at].shape
        and result.layers[at].overprints == figures[at].overprints
    }
  }

  // Each ink gets the screen that it asked for, and that's printed for it.
  claim if succeeds {
    result.sheet == sheet and every at in 0..requests.size {
      result.inks[at].meets(requests[at]) and result.inks[at].has_its_screen(sheet.dpi)
    }
  }

  // No two inks share an angle, though two line screens may cross.
  claim if succeeds {
    every at in 0..requests.size {
      every earlier in 0..at { result.inks[at].is_turned_from(result.inks[earlier]) }
    }
  }

  var inks = List<Ink>()
  settled = settle_angles(requests)
  check_finished(figures)
  for at, angle in settled {
    invariant inks.size == at and every done in 0..at {
      inks[done].angle == settled[done]
        and inks[done].meets(requests[done])
        and inks[done].has_its_screen(sheet.dpi)
    }

    request = requests[at]
    screen = Screen(request.dot, request.lpi / F64(sheet.dpi), F64(angle) / 10.0)
    inks.push(Ink {
      name: request.name,
      lpi: request.lpi,
      angle,
      plate: Plate {
        screen,
        fills: fills_of(figures, at),
        curve: request.curve,
        mesh: request.mesh,
      },
    })
  }

  var layers = List<Layer>()
  layers.reserve(figures.size)
  for figure in take figures { layers.push(figure.into_layer()) }
  Design { sheet, layers, inks }
}
