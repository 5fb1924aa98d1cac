// Why a fill's planes admit its tones.
part of fill

proof fn graded_plane_is_near(fill: Fill, places: Plane, x: Int, y: Int) {
  require fill is :graded(gradient, _) and gradient.is_near(places, x, y)

  claim if fill is :graded(_, ramp) { fill.is_near(if_gentle(ramp.plane_of(places)), x, y) }

  if fill is :graded(gradient, ramp) {
    prove every row in 0..side {
      every k in 0..side {
        if_gentle(ramp.plane_of(places)).admits(row, k, fill.tone_at(x + k, y + row))
      }
    } by {
      graded_plane_admits(gradient, ramp, places, x, y, row, k)
    }
  }
}

proof fn graded_plane_admits(
  gradient: Gradient,
  ramp: Ramp,
  places: Plane,
  x: Int,
  y: Int,
  row: Lane,
  k: Lane,
) {
  require gradient.is_near(places, x, y)

  spec (tones, position) = (ramp.plane_of(places), gradient.position_at(x + k, y + row))
  claim if_gentle(tones).admits(row, k, ramp.tone_at(position))

  if tones.is_gentle() {
    (first, last) =
      (gradient.position_at(x + 0, y + 0), gradient.position_at(x + (side - 1), y + (side - 1)))
    ramp_plane_is_near(ramp, places, 0, 0, first)
    plane.near_plane_admits(
      tones,
      ramp.tone_at(first),
      ramp.tone_at(last),
      row,
      k,
      ramp.tone_at(position),
    )
  }
}
