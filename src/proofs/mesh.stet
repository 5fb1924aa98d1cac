// What holding does to a pixel, and why a ceiling that's held is still one.
part of mesh

spec fn ranks_of(screen: Screen, x: Int, y: Int) -> Ranks {
  opaque

  ranks_at(screen, u32.wrap(x), u32.wrap(y))
}

// What the threshold of the pixel in column x and row y is compared with.
pub spec fn Mesh.held(self, screen: Screen, coverage: Tone, x: Int, y: Int) -> Tone {
  opaque

  claim if coverage == 0 or coverage == solid { result == coverage }

  // From one limit to the other, it changes nothing.
  claim if of_tenths(@lightest) <= coverage <= of_tenths(@darkest) { result == coverage }

  // No dot or hole is smaller than at its limit.
  claim if coverage < of_tenths(@lightest) { result == 0 or result == of_tenths(@lightest) }
  claim if coverage > of_tenths(@darkest) { result == solid or result == of_tenths(@darkest) }

  Tone(@limits().hold(coverage, ranks_of(screen, x, y)))
}

// A dot is kept if its rank is under the coverage's share of the lightest, and a hole likewise.
pub proof fn ranks_decide_what_is_kept(mesh: Mesh, screen: Screen, coverage: Tone, x: Int, y: Int) {
  spec (lightest, darkest) = (Int(of_tenths(mesh.lightest)), Int(of_tenths(mesh.darkest)))
  spec (held, ranks) = (mesh.held(screen, coverage, x, y), ranks_of(screen, x, y))
  claim if coverage < lightest {
    (held == lightest) == (ranks.dot * lightest < coverage * 65_536)
  }

  claim if coverage > darkest {
    (held == darkest) == ((65_536 - ranks.hole) * (solid - darkest) <= (solid - coverage) * 65_536)
  }
}

// No two cells of a block of 16 by 16 have a rank in the same 256th of the range. So the block has
// one in each, and keeps any share to within one. The cells are numbered row by row.
pub proof fn ranks_are_spread(is_line: Bool, left: u16, top: u16, one: u16, other: u16) {
  require one < other < 256

  claim rank_on(is_line, left +% one % 16, top +% one / 16) >> 8
    != rank_on(is_line, left +% other % 16, top +% other / 16) >> 8
}

pub proof fn more_coverage_is_never_held_lighter(
  mesh: Mesh,
  screen: Screen,
  light: Tone,
  dark: Tone,
  x: Int,
  y: Int,
) {
  claim if light <= dark {
    mesh.held(screen, light, x, y) <= mesh.held(screen, dark, x, y)
  }
}

// True if `after` is over what's held of any coverage that `before` is at most `slack` over. It's
// within that slack too, unless the pixel may be lighter.
pub spec fn Mesh.is_held(
  self,
  screen: Screen,
  x: Int,
  y: Int,
  slack: u16,
  before: u16,
  after: u16,
  may_be_lighter: Bool,
) -> Bool {
  opaque

  after <= solid and (slack > 0 or not may_be_lighter) and every coverage in 0..solid + 1 {
    held = @held(screen, Tone(coverage), x, y)
    if coverage <= before <= coverage + slack {
      held <= after and (may_be_lighter or after <= held + slack)
    }
  }
}

// True if each pixel is held in the first rows of the tile at x and y.
pub spec fn Mesh.are_held(
  self,
  screen: Screen,
  x: Int,
  y: Int,
  slack: u16,
  before: [Row],
  after: [Row],
  may_be_lighter: Bits,
  rows: Int,
) -> Bool {
  before.size == after.size and rows <= after.size <= side and every row in 0..rows {
    every k in 0..side {
      @is_held(
        screen,
        x + k,
        y + row,
        slack,
        before[row][k],
        after[row][k],
        has_bit(may_be_lighter[row], k),
      )
    }
  }
}

proof fn ceiling_is_held(mesh: Mesh, screen: Screen, x: Int, y: Int, slack: u16, ceiling: u16) {
  spec (limits, ranks) = (mesh.limits(), ranks_of(screen, x, y))
  spec (low, high) =
    (limits.hold(ceiling.saturating_sub(slack), ranks), limits.hold(ceiling, ranks))
  claim mesh.is_held(screen, x, y, slack, ceiling, high, high -% low > slack)
  claim if limits.lightest <= ceiling.saturating_sub(slack) and ceiling <= limits.darkest {
    mesh.is_held(screen, x, y, slack, ceiling, ceiling, false)
  }
}

proof fn run_is_straight(screen: Screen, x: u32, y: u32, k: Lane) {
  require x <= max_pixels

  spec (start, phase) = (screen.phase_at(x, y), screen.phase_at(x +% u32(k), y))
  claim phase.u == start.u +% k *% screen.step.u, phase.v == start.v +% k *% screen.step.v
}
