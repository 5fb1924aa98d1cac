import random

fn unchosen(count: Int) -> List<Angle?> { List.filled_by(count, _ => none) }

fn assign_dots(wanted: [Angle?]) -> List<Angle> { assign(wanted.map(angle => Request { angle })) }

fn line_at(angle: Angle?) -> Request { Request { angle, is_line: true } }

test "inks get the customary angles, and then the gaps between them" {
  expect assign_dots(unchosen(8)) == [225, 525, 825, 75, 375, 675, 0, 150]
}

test "an ink keeps away from an angle that a later one asks for" {
  expect assign_dots([none, 450, none]) == [825, 450, 187]  // 18.7 is midway from 82.5 to 135.
  expect assign_dots([none, 1125]) == [525, 1125]
}

test "two inks can't ask for one angle, even a quarter turn apart" {
  expect assign_dots([150, none, each(150, 1050, 2850)]) fails :same_angle(2, 0, :quarter)
  expect assign_dots([899, 900]) == [899, 900]
}

test "there are 900 angles" {
  most: List<Angle?> = List.filled_by(899, at => at + 1)
  expect assign_dots(most + unchosen(1))[899] == 0
  expect assign_dots(most + unchosen(2)) fails :too_many_inks(900)
}

type FewInks = List<Angle?> where it.size <= 8

test "each ink has the angle that it asked for, and no other ink has it" (wanted: FewInks) {
  asked = wanted.filter_map(angle => angle).map(angle => angle % 900)
  if Set.of(asked).size < asked.size {
    expect assign_dots(wanted) fails :same_angle(_, _, :quarter)
    return
  }

  angles = assign_dots(wanted)
  expect Set.of(angles.map(angle => angle % 900)).size == wanted.size
  for ink, angle in angles { expect wanted[ink] is none or wanted[ink] == angle }
}

test "two line screens may cross, but may not be equal or a half turn apart" {
  angle = each(1050, 2850)
  expect assign([line_at(150), line_at(angle)]) == [150, angle]
  expect assign([line_at(150), line_at(each(150, 1950))]) fails :same_angle(1, 0, :half)
}

test "900 inks is the most, even if they cross" {
  most = List.filled_by(900, at => line_at(2 * at))
  expect assign(most).size == 900
  expect assign(most + [line_at(1)]) fails :too_many_inks(900)
}

// Few angles are drawn, so that many are quarter turns apart.
test "lines change which inks clash, but not the angles that are chosen" (seed: u64) {
  var rng = random.new(seed)
  wanted = List.filled_by(rng.between(2, 6), _ => Request {
    angle: if rng.chance(0.7) { 225 + 300 * rng.below(2) + 900 * rng.below(4) } else { none },
    is_line: rng.chance(0.7),
  })

  for ink, request in wanted {
    for earlier, other in wanted[..ink] {
      if request.angle is some(a) and other.angle is some(b) {
        apart = (a - b).abs()
        if apart is 0 | 1800 or apart is 900 | 2700 and not (request.is_line and other.is_line) {
          turn: Turn = if request.is_line and other.is_line { :half } else { :quarter }
          expect assign(wanted) fails Problem.same_angle(ink, earlier, turn)
          return
        }
      }
    }
  }

  // An ink that crosses an earlier one takes no more room than that one does.
  var seen = Set<Int>(), uncrossed = List<Angle?>(), chosen = List<Angle>()
  for ink, angle in assign(wanted) {
    expect wanted[ink].angle is none or wanted[ink].angle == angle
    if wanted[ink].angle is some(given) and not seen.add(given % 900) { continue }
    uncrossed.push(wanted[ink].angle)
    chosen.push(angle)
  }

  expect chosen == assign_dots(uncrossed)
}
