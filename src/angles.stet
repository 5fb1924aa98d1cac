// Gives each ink its own screen angle. Two screens at nearly the same angle beat against each
// other, and print a moire pattern.

// In tenths of a degree.
pub type Angle = Int where 0 <= it < 3600

// A square grid looks the same after a quarter turn.
const quarter_turn = 900

// Lines cross after a quarter turn, and only look the same after two.
const half_turn = 1800

// With no more inks than this, there's an angle for each that doesn't give one. It also keeps it
// quick to compare every ink with every other.
const max_inks = quarter_turn

// Screens that are this far apart make a fine rosette, and more distance doesn't help.
const far_enough = 300

// The usual angles of process printing, turned by 7.5 degrees to miss the threads of the mesh.
const customary: [Angle; 6] = [225, 525, 825, 75, 375, 675]

// What an ink asks for.
pub data Request { angle: Angle?, is_line: Bool = false }

// The turn after which two screens line up again.
pub type Turn = quarter | half

// Inks are named by their positions.
pub type Problem =
  | same_angle(ink: Size, earlier_ink: Size, turn: Turn)
  | too_many_inks(first_extra: Size)

fn distance(a: Angle, b: Angle) -> Int {
  apart = (a % quarter_turn - b % quarter_turn).abs()
  min(apart, quarter_turn - apart)
}

spec fn is_free(angle: Angle?, taken: [Angle?]) -> Bool {
  every i in 0..taken.size {
    not (angle is some(x) and taken[i] is some(y) and x % 900 == y % 900)
  }
}

spec fn clash(a: Request, b: Request) -> Bool {
  a.angle is some(x)
    and b.angle is some(y)
    and if a.is_line and b.is_line { x % 1800 == y % 1800 } else { x % 900 == y % 900 }
}

spec fn all_differ(wanted: [Request]) -> Bool {
  every i in 0..wanted.size {
    every j in 0..i { not clash(wanted[i], wanted[j]) }
  }
}

// True if both are line screens, and ask for angles at which they cross.
spec fn cross(a: Request, b: Request) -> Bool {
  a.is_line and b.is_line and a.angle is some(x) and b.angle is some(y) and x % 1800 != y % 1800
}

fn clearance(angle: Angle, taken: [Angle?]) -> Int {
  claim if result > 0 { is_free(angle, taken) }

  var least = far_enough
  for other in taken {
    if other is some(given) { least = min(least, distance(angle, given)) }
  }

  least
}

// Returns the angle that's farthest from those taken, and a customary one if there's a tie.
fn clearest(taken: [Angle?]) -> Angle? {
  proved require taken.size <= max_inks

  claim is_free(result, taken)

  var best: Angle? = none, best_clearance = 0
  for at in 0..customary.size + quarter_turn {
    invariant best_clearance >= 0 and is_free(best, taken)

    angle: Angle = if at < customary.size { customary[at] } else { at - customary.size }
    room = clearance(angle, taken)
    if room > best_clearance { (best, best_clearance) = (angle, room) }
  }

  best
}

// If two inks share an angle, returns the turn that it was judged by.
fn shared_turn(a: Request, b: Request) -> Turn? {
  claim (result is not none) == clash(a, b)
  claim if result is some(turn) { (turn is :half) == (a.is_line and b.is_line) }

  (x, y) = (try a.angle, try b.angle)
  if a.is_line and b.is_line {
    return if (x - y) % half_turn == 0 { :half } else { none }
  }

  if distance(x, y) == 0 { :quarter } else { none }
}

fn refuse_clashes(wanted: [Request]) {
  proved require wanted.size <= max_inks

  claim succeeds == all_differ(wanted)

  for ink in 0..wanted.size {
    for earlier in 0..ink {
      if shared_turn(wanted[ink], wanted[earlier]) is some(turn) {
        fail Problem.same_angle(ink, earlier, turn)
      }
    }
  }
}

// Returns an angle for each ink. One that asks for an angle gets it, and the rest choose in order.
pub fn assign(wanted: [Request]) -> List<Angle> {
  claim succeeds == (wanted.size <= 900 and all_differ(wanted))
  claim if succeeds { result.size == wanted.size }
  claim if succeeds {
    every i in 0..wanted.size { wanted[i].angle is none or wanted[i].angle == result[i] }
  }

  claim if succeeds {
    every i in 0..result.size {
      every j in 0..i {
        result[i] % 900 != result[j] % 900 or cross(wanted[i], wanted[j])
      }
    }
  }

  if wanted.size > max_inks { fail Problem.too_many_inks(max_inks) }
  refuse_clashes(wanted)
  var taken = wanted.map(request => request.angle), angles = List<Angle>()
  for ink in 0..wanted.size {
    invariant every i in 0..ink { taken[i] == angles[i] }

    // An angle that was chosen is clear of every quarter turn from the others.
    invariant every i in 0..ink {
      wanted[i].angle is not none or every j in 0..taken.size {
        j == i or not (taken[j] is some(other) and other % 900 == angles[i] % 900)
      }
    }

    angle = wanted[ink].angle else clearest(taken) else panic("there's an angle for each ink")
    taken[ink] = angle
    angles.push(angle)
  }

  angles
}
