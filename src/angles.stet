// Gives each ink its own screen angle. Two screens at nearly the same angle beat against each
// other, and print a moire pattern.

// In tenths of a degree.
pub type Angle = Int where 0 <= it < 3600

// A square grid looks the same after a quarter turn.
const quarter_turn = 900

// There are no more angles than this. It also keeps it quick to compare every ink with every other.
const max_inks = quarter_turn

// Screens that are this far apart make a fine rosette, and more distance doesn't help.
const far_enough = 300

// The usual angles of process printing, turned by 7.5 degrees to miss the threads of the mesh.
const customary: [Angle; 6] = [225, 525, 825, 75, 375, 675]

// Inks are named by their positions.
pub type Problem = same_angle(ink: Size, earlier_ink: Size) | no_angle_left(ink: Size)

fn distance(a: Angle, b: Angle) -> Int {
  apart = (a % quarter_turn - b % quarter_turn).abs()
  min(apart, quarter_turn - apart)
}

spec fn clash(a: Angle?, b: Angle?) -> Bool { a is some(x) and b is some(y) and x % 900 == y % 900 }

spec fn is_free(angle: Angle?, taken: [Angle?]) -> Bool {
  every i in 0..taken.size { not clash(angle, taken[i]) }
}

spec fn all_differ(angles: [Angle?]) -> Bool {
  every i in 0..angles.size {
    every j in 0..i { not clash(angles[i], angles[j]) }
  }
}

fn clearance(angle: Angle, taken: [Angle?]) -> Int {
  claim if result > 0 { is_free(angle, taken) }

  var least = far_enough
  for other in taken {
    if other is some(given) { least = min(least, distance(angle, given)) }
  }

  least
}

// Returns the angle that's farthest from those taken, and a customary one if there's a tie.
fn clearest(taken: [Angle?]) -> Angle? {
  proved require taken.size <= max_inks

  claim is_free(result, taken)

  var best: Angle? = none, best_clearance = 0
  for at in 0..customary.size + quarter_turn {
    invariant best_clearance >= 0 and is_free(best, taken)

    angle: Angle = if at < customary.size { customary[at] } else { at - customary.size }
    room = clearance(angle, taken)
    if room > best_clearance { (best, best_clearance) = (angle, room) }
  }

  best
}

fn refuse_clashes(wanted: [Angle?]) {
  proved require wanted.size <= max_inks

  claim succeeds == all_differ(wanted)

  for ink in 0..wanted.size {
    for earlier in 0..ink {
      if wanted[ink] is some(a) and wanted[earlier] is some(b) and distance(a, b) == 0 {
        fail Problem.same_angle(ink, earlier)
      }
    }
  }
}

// Returns an angle for each ink. One that asks for an angle gets it, and the rest choose in order.
pub fn assign(wanted: [Angle?]) -> List<Angle> {
  claim if succeeds { result.size == wanted.size }
  claim if succeeds {
    every i in 0..wanted.size { wanted[i] is none or wanted[i] == result[i] }
  }

  claim if succeeds {
    every i in 0..result.size {
      every j in 0..i { result[i] % 900 != result[j] % 900 }
    }
  }

  if wanted.size > max_inks { fail Problem.no_angle_left(max_inks) }
  refuse_clashes(wanted)
  var taken = copy wanted, angles = List<Angle>()
  for ink in 0..wanted.size {
    angle = wanted[ink] else clearest(taken) else panic("there's an angle for each ink")
    taken[ink] = angle
    angles.push(angle)
  }

  angles
}
