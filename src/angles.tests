fn unchosen(count: Int) -> List<Angle?> { List.filled_by(count, _ => none) }

test "inks get the customary angles, and then the gaps between them" {
  expect assign(unchosen(8)) == [225, 525, 825, 75, 375, 675, 0, 150]
}

test "an ink keeps away from an angle that a later one asks for" {
  expect assign([none, 450, none]) == [825, 450, 187]  // 18.7 is midway from 82.5 to 135.
  expect assign([none, 1125]) == [525, 1125]
}

test "two inks can't ask for one angle, even a quarter turn apart" {
  expect assign([150, none, each(150, 1050, 2850)]) fails :same_angle(2, 0)
  expect assign([899, 900]) == [899, 900]
}

test "there are 900 angles" {
  most: List<Angle?> = List.filled_by(899, at => at + 1)
  expect assign(most + unchosen(1))[899] == 0
  expect assign(most + unchosen(2)) fails :no_angle_left(900)
}

type FewInks = List<Angle?> where it.size <= 8

test "each ink has the angle that it asked for, and no other ink has it" (wanted: FewInks) {
  asked = wanted.filter_map(angle => angle).map(angle => angle % 900)
  if Set.of(asked).size < asked.size {
    expect assign(wanted) fails :same_angle(_, _)
    return
  }

  angles = assign(wanted)
  expect Set.of(angles.map(angle => angle % 900)).size == wanted.size
  for ink, angle in angles { expect wanted[ink] is none or wanted[ink] == angle }
}
