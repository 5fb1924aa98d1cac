// Why a gradient's planes are near its positions. One rounding of an F32 is up to 6e-8 of its size.
part of gradient

spec fn Gradient.plane_at(self, x: Start, y: Start, tile: Tile) -> Plane {
  match self {
    :linear(axis) => linear_plane(
      to_center(x, tile, axis.from.x),
      to_center(y, 0, axis.from.y),
      axis.steps().0,
      axis.steps().1,
    )
    :radial(center, radius) =>
      radial_plane(to_center(x, tile, center.x), to_center(y, 0, center.y), F32(end) / F32(radius))
  }
}

proof fn plane_is_near(gradient: Gradient, x: Start, y: Start, tile: Tile) {
  spec plane = gradient.plane_at(x, y, tile)
  claim gradient.is_near(plane, x + tile * side, y)

  prove every row in 0..side {
    every k in 0..side {
      is_located(plane, row, k, gradient.position_at(x + tile * side + k, y + row))
    }
  } by {
    pixel_is_located(gradient, x, y, tile, row, k)
  }
}

// True if a tile's center is `exact` from a coordinate, and if `center` and `pixel` are that and
// one of its pixels' distances, as they're rounded.
spec fn is_offset(exact: F64, center: F32, pixel: F32, lane: Lane) -> Bool {
  opaque

  exact.abs() <= 8.4e6
    and (F64(center) - exact).abs() <= 6.1e-8 * exact.abs() + 1e-20
    and (F64(pixel) - (exact + from_middle(lane))).abs() <= 1.3e-7 * (exact.abs() + 16.0)
    and (F64(pixel) - (exact + from_middle(lane))).abs()
      <= 1.9e-7 * (exact + from_middle(lane)).abs()
}

proof fn offsets_are_near(start: Start, tile: Tile, origin: Coordinate, lane: Lane) {
  spec whole = start + tile * side + side / 2 - origin
  claim is_offset(
    F64(whole),
    to_center(start, tile, origin),
    past(origin, start + tile * side + lane),
    lane,
  )

  whole_offsets_are_near(i32(whole), i32(whole + lane - 16), lane)
}

proof fn whole_offsets_are_near(center: i32, pixel: i32, lane: Lane) {
  require -8_390_000 <= center <= 8_390_000, pixel == center + lane - 16

  claim is_offset(F64(Int(center)), F32(center), F32(pixel) + 0.5, lane)

  exact = F64(Int(center)) + from_middle(lane)
  prove (exact - (F64(Int(pixel)) + 0.5)).abs()
    <= 2e-12 + 1e-15 * (F64(Int(pixel)) + 0.5).abs() + 1e-15 * F64(Int(center)).abs()
  prove (F64(F32(pixel) + 0.5) - exact).abs() <= 1.9e-7 * exact.abs() by {
    cases pixel >= 0, center >= 0
  }

  prove (F64(F32(pixel) + 0.5) - exact).abs() <= 1.3e-7 * (F64(Int(center)).abs() + 16.0) by {
    cases pixel >= 0, center >= 0
  }

  unfold is_offset(F64(Int(center)), F32(center), F32(pixel) + 0.5, lane)
}

proof fn steps_are_bounded(axis: Axis) {
  claim axis.steps().0.abs() <= 2e7, axis.steps().1.abs() <= 2e7

  (run, rise) = (axis.to.x - axis.from.x, axis.to.y - axis.from.y)
  step_is_bounded(run, run * run + rise * rise)
  step_is_bounded(rise, run * run + rise * rise)
}

proof fn step_is_bounded(run: Int, square: Int) {
  require 1 <= square <= 1 << 48, -square <= run <= square

  claim F32(F64(run) * (F64(end) / F64(square))).abs() <= 2e7
}

proof fn pixel_is_located(gradient: Gradient, x: Start, y: Start, tile: Tile, row: Lane, k: Lane) {
  spec (column, line) = (x + tile * side + k, y + row)
  claim is_located(gradient.plane_at(x, y, tile), row, k, gradient.position_at(column, line))

  unfold gradient.position_at(column, line)
  if gradient is :linear(axis) {
    offsets_are_near(x, tile, axis.from.x, k)
    offsets_are_near(y, 0, axis.from.y, row)
    steps_are_bounded(axis)
    linear_pixel_is_located(
      offsets_at(x, y, tile, axis.from, row, k),
      axis.steps().0,
      axis.steps().1,
    )
  }

  if gradient is :radial(center, radius) {
    offsets_are_near(x, tile, center.x, k)
    offsets_are_near(y, 0, center.y, row)
    radial_pixel_is_located(offsets_at(x, y, tile, center, row, k), F32(end) / F32(radius))
  }
}

// How far a tile's center and one of its pixels are from a gradient's origin.
spec data Offsets {
  exact_across: F64,
  exact_down: F64,
  across: F32,
  down: F32,
  pixel_across: F32,
  pixel_down: F32,
  row: Lane,
  k: Lane,
}

spec fn offsets_at(x: Start, y: Start, tile: Tile, origin: Point, row: Lane, k: Lane) -> Offsets {
  Offsets {
    exact_across: F64(x + tile * side + side / 2 - origin.x),
    exact_down: F64(y + side / 2 - origin.y),
    across: to_center(x, tile, origin.x),
    down: to_center(y, 0, origin.y),
    pixel_across: past(origin.x, x + tile * side + k),
    pixel_down: past(origin.y, y + row),
    row,
    k,
  }
}

spec fn Offsets.are_near(self) -> Bool {
  is_offset(@exact_across, @across, @pixel_across, @k)
    and is_offset(@exact_down, @down, @pixel_down, @row)
}

// `rounding` has room for all of the roundings, and for the fraction that a position loses.
proof fn rounding_has_room(plane: Plane, row: Lane, k: Lane, exact: F32, size: F64, bend: F64) {
  require 0.0 <= size <= 1e15, 0.0 <= bend <= 1.001 * size
  require plane.per_column.abs() <= 1e8, plane.per_row.abs() <= 1e8
  require F64(plane.center.abs())
      + 15.5 * (F64(plane.per_column.abs()) + F64(plane.per_row.abs()))
      + bend
    <= 1.35 * size + 1e-6
  require bend + 1.005 + 1.77e-6 * size <= F64(plane.error) <= bend + 0.01 * size + 1.1
  require plane.value_at(row, k).abs() <= 4.0 * size + 1e-6
  require (F64(exact) - plane.value_at(row, k)).abs() <= bend + 1.25e-6 * size + 1e-6

  claim is_located(plane, row, k, Position(exact.to_int_clamped(-1, end)))

  position = exact.to_int_clamped(-1, end)
  prove F64(exact).abs() <= 1e16
  position_loses_a_fraction(exact)
  leeway = F64(plane.error) - 3.6e-7 * magnitude_of(plane)
  prove 0.0 <= magnitude_of(plane) <= 1.37 * size + 1.2
  prove leeway >= bend + 1.004 + 1.27e-6 * size
  prove position == -1 or F64(position) <= plane.value_at(row, k) + leeway
  prove position == end or F64(position) >= plane.value_at(row, k) - leeway
  unfold is_located(plane, row, k, Position(position))
}

proof fn position_loses_a_fraction(exact: F32) {
  require F64(exact).abs() <= 1e16

  spec position = exact.to_int_clamped(-1, end)
  claim position == -1 or F64(position) <= F64(exact) + 1.001
  claim position == end or F64(position) >= F64(exact) - 1.001
}

// The most that one axis adds to a linear gradient's position in a tile.
spec fn extent_of(exact: F64, step: F32) -> F64 {
  opaque

  (exact.abs() + 15.5) * F64(step.abs())
}

proof fn linear_terms_are_near(exact: F64, center: F32, pixel: F32, lane: Lane, step: F32) {
  require is_offset(exact, center, pixel, lane), step.abs() <= 2e7

  spec (extent, rise) = (extent_of(exact, step), from_middle(lane) * F64(step))
  claim 0.0 <= extent <= 2e14
  claim (pixel * step).abs() <= 1e15,
    (center * step).abs() <= 1e15,
    ((center.abs() + half_span) * step.abs()).abs() <= 1e15
  claim F64((center * step).abs()) + 15.5 * F64(step.abs()) <= 1.001 * extent + 1e-9
  claim F64((pixel * step).abs()) <= 1.001 * extent + 1e-9, rise.abs() <= 1.001 * extent + 1e-9
  claim (F64(pixel * step) - F64(center * step) - rise).abs() <= 4e-7 * extent + 1e-9
  claim (F64((center.abs() + half_span) * step.abs()) - extent).abs() <= 1e-6 * extent + 1e-9

  span = exact.abs() + 15.5
  offsets_are_in_span(exact, center, pixel, from_middle(lane))
  products_are_near(span, center, pixel, from_middle(lane), step)
  span_is_near(span, center.abs() + half_span, step.abs())
}

proof fn offsets_are_in_span(exact: F64, center: F32, pixel: F32, distance: F64) {
  spec span = exact.abs() + 15.5

  require exact.abs() <= 8.4e6, distance.abs() <= 15.5
  require (F64(center) - exact).abs() <= 6.1e-8 * exact.abs() + 1e-20
  require (F64(pixel) - (exact + distance)).abs() <= 1.3e-7 * (exact.abs() + 16.0)

  claim F64(pixel.abs()) <= 1.0001 * span, F64(center.abs()) + 15.5 <= 1.0001 * span
  claim (F64(center.abs() + half_span) - span).abs() <= 2e-7 * span
  claim center.abs() <= 1e7, pixel.abs() <= 1e7

  prove -1e7 <= center <= 1e7 and -1e7 <= pixel <= 1e7
  prove -1.00001 * span <= F64(pixel) <= 1.00001 * span by { cases exact < 0.0 }
  prove F64(pixel.abs()) <= 1.0001 * span by { cases pixel < 0.0 }
  prove (F64(center.abs()) - exact.abs()).abs() <= 6.2e-8 * exact.abs() + 1e-19 by {
    cases center < 0.0, exact < 0.0
  }
}

proof fn span_is_near(span: F64, rounded: F32, step: F32) {
  require 15.0 <= span <= 8.5e6, 0.0 <= step <= 2e7, (F64(rounded) - span).abs() <= 2e-7 * span

  claim (F64(rounded * step) - span * F64(step)).abs() <= 1e-6 * (span * F64(step)) + 1e-9
}

proof fn product_is_bounded(value: F64, limit: F64, step: F32) {
  require value.abs() <= limit, limit <= 1e8, step.abs() <= 2e7

  claim (value * F64(step)).abs() <= 1.0000001 * (limit * F64(step.abs())) + 1e-12
}

proof fn products_are_near(span: F64, center: F32, pixel: F32, distance: F64, step: F32) {
  require center.abs() <= 1e7, pixel.abs() <= 1e7
  require 15.5 <= span <= 8.5e6, step.abs() <= 2e7, distance.abs() <= 15.5
  require (F64(pixel) - F64(center) - distance).abs() <= 2e-7 * span
  require F64(pixel.abs()) <= 1.0001 * span, F64(center.abs()) + 15.5 <= 1.0001 * span

  spec (extent, rise) = (span * F64(step.abs()), distance * F64(step))
  claim F64((center * step).abs()) + 15.5 * F64(step.abs()) <= 1.001 * extent + 1e-9
  claim F64((pixel * step).abs()) <= 1.001 * extent + 1e-9, rise.abs() <= 1.001 * extent + 1e-9
  claim (F64(pixel * step) - F64(center * step) - rise).abs() <= 4e-7 * extent + 1e-9

  product_is_bounded(F64(pixel), 1.0002 * span, step)
  product_is_bounded(F64(center), 1.0002 * span - 15.5, step)
  product_is_bounded(distance, span, step)
  product_is_bounded(F64(pixel) - F64(center) - distance, 2e-7 * span, step)
  prove (F64(pixel * step) - F64(pixel) * F64(step)).abs() <= 7e-8 * extent + 1e-11
  prove (F64(center * step) - F64(center) * F64(step)).abs() <= 7e-8 * extent + 1e-11
  prove (F64(pixel) * F64(step) - F64(center) * F64(step) - rise).abs() <= 2.1e-7 * extent + 1e-11
}

// One axis's terms: of a pixel's position, the plane's center, its rise and its size.
spec data Terms { extent: F64, pixel: F32, center: F32, step: F32, rise: F64, size: F32 }

spec fn Terms.are_near(self) -> Bool {
  0.0 <= @extent <= 2e14
    and @pixel.abs() <= 1e15
    and @center.abs() <= 1e15
    and @size.abs() <= 1e15
    and @step.abs() <= 2e7
    and F64(@center.abs()) + 15.5 * F64(@step.abs()) <= 1.001 * @extent + 1e-9
    and F64(@pixel.abs()) <= 1.001 * @extent + 1e-9
    and @rise.abs() <= 1.001 * @extent + 1e-9
    and (F64(@pixel) - F64(@center) - @rise).abs() <= 4e-7 * @extent + 1e-9
    and (F64(@size) - @extent).abs() <= 1e-6 * @extent + 1e-9
}

spec fn terms_of(exact: F64, center: F32, pixel: F32, lane: Lane, step: F32) -> Terms {
  Terms {
    extent: extent_of(exact, step),
    pixel: pixel * step,
    center: center * step,
    step,
    rise: from_middle(lane) * F64(step),
    size: (center.abs() + half_span) * step.abs(),
  }
}

proof fn pair_adds_up(
  a: F64,
  a_center: F64,
  a_rise: F64,
  a_error: F64,
  b: F64,
  b_center: F64,
  b_rise: F64,
  b_error: F64,
  size: F64,
) {
  spec most = 2.1 * size + 1e-8

  require 0.0 <= size <= 1e15,
    0.0 <= a_error,
    0.0 <= b_error,
    a_error + b_error <= 4.2e-7 * size + 5e-9
  require is_within(a, 0.0, most), is_within(a_center, 0.0, most), is_within(a_rise, 0.0, most)
  require is_within(b, 0.0, most), is_within(b_center, 0.0, most), is_within(b_rise, 0.0, most)
  require is_within(a_center + a_rise, a, a_error), is_within(b_center + b_rise, b, b_error)

  claim is_within(a_center + b_center + a_rise + b_rise, a + b, 5e-7 * size + 2e-8)

  cases size <= 1e5, size <= 1e10
}

proof fn pair_is_near(
  a: F64,
  a_center: F64,
  a_rise: F64,
  a_size: F64,
  b: F64,
  b_center: F64,
  b_rise: F64,
  b_size: F64,
) {
  require 0.0 <= a_size <= 2e14,
    a.abs() <= 1.001 * a_size + 1e-9,
    a_rise.abs() <= 1.001 * a_size + 1e-9
  require 0.0 <= b_size <= 2e14,
    b.abs() <= 1.001 * b_size + 1e-9,
    b_rise.abs() <= 1.001 * b_size + 1e-9
  require a_center.abs() <= 1e15, (a - a_center - a_rise).abs() <= 4e-7 * a_size + 1e-9
  require b_center.abs() <= 1e15, (b - b_center - b_rise).abs() <= 4e-7 * b_size + 1e-9

  spec size = a_size + b_size
  claim is_within(a + b, 0.0, 1.01 * size + 1e-8)
  claim is_within(a_rise, 0.0, 1.01 * size + 1e-8), is_within(b_rise, 0.0, 1.01 * size + 1e-8)
  claim is_within(a_center + b_center + a_rise + b_rise, a + b, 5e-7 * size + 2e-8)

  prove is_within(a, 0.0, 1.002 * a_size + 2e-9) and is_within(a_rise, 0.0, 1.002 * a_size + 2e-9)
  prove is_within(b, 0.0, 1.002 * b_size + 2e-9) and is_within(b_rise, 0.0, 1.002 * b_size + 2e-9)
  prove is_within(a_center + a_rise, a, 4.1e-7 * a_size + 2e-9)
  prove is_within(b_center + b_rise, b, 4.1e-7 * b_size + 2e-9)
  prove is_within(a_center, 0.0, 2.1 * size + 1e-8) and is_within(b_center, 0.0, 2.1 * size + 1e-8)
  pair_adds_up(
    a,
    a_center,
    a_rise,
    4.1e-7 * a_size + 2e-9,
    b,
    b_center,
    b_rise,
    4.1e-7 * b_size + 2e-9,
    size,
  )
}

spec fn is_within(number: F64, other: F64, error: F64) -> Bool {
  -1e16 <= number <= 1e16 and other - error <= number <= other + error
}

// F64 rounds too, but by far less than a billionth of the sizes here.
proof fn near_is_within(number: F64, other: F64, error: F64, size: F64) {
  require 0.0 <= size <= 1e15, is_within(other, 0.0, 3.1 * size + 1e-7)
  require (number - other).abs() <= error, error <= size + 1e-6

  claim is_within(number, other, error + 1e-9 * size + 1e-9)

  prove 0.0 <= error <= 2e15 and -1e16 <= number <= 1e16

  cases number < other, other < 0.0, size <= 1e5, size <= 1e10
}

proof fn both_are_near(a: F64, b: F64, goal: F64, a_error: F64, b_error: F64, size: F64) {
  require 0.0 <= size <= 1e15, is_within(goal, 0.0, 2.1 * size + 1e-7)
  require 0.0 <= a_error <= 1.1 * size + 5e-7, 0.0 <= b_error <= 1.1 * size + 5e-7
  require is_within(a, goal, a_error), is_within(b, goal, b_error)

  claim (a - b).abs() <= a_error + b_error + 1e-9 * size + 1e-9, b.abs() <= 4.0 * size + 1e-6

  prove is_within(b, 0.0, 3.3 * size + 7e-7) by { cases size <= 1e5, size <= 1e10 }
  prove is_within(a - b, 0.0, a_error + b_error + 5e-10 * size + 5e-10) by {
    cases size <= 1e4, size <= 1e9, size <= 1e13
  }
}

proof fn sum_stays_within(
  center: F64,
  near: F64,
  across: F64,
  down: F64,
  goal: F64,
  error: F64,
  moved: F64,
  size: F64,
) {
  require 0.0 <= size <= 1e15, 0.0 <= error <= size + 1e-6, 0.0 <= moved <= size + 1e-6
  require is_within(near, 0.0, 3.1 * size + 1e-7), is_within(goal, 0.0, 3.1 * size + 1e-7)
  require is_within(across, 0.0, 1.01 * size + 1e-8), is_within(down, 0.0, 1.01 * size + 1e-8)
  require is_within(near + across + down, goal, error), is_within(center, near, moved)

  claim is_within(center + across + down, goal, error + moved + 1e-9 * size + 1e-8)

  cases size <= 1e5, size <= 1e10
}

proof fn linear_errors_add_up(
  exact: F64,
  pixels: F64,
  center: F64,
  centers: F64,
  across: F64,
  down: F64,
  size: F64,
) {
  require 0.0 <= size <= 1e15, is_within(pixels, 0.0, 1.01 * size + 1e-8), centers.abs() <= 3e15
  require is_within(across, 0.0, 1.01 * size + 1e-8), is_within(down, 0.0, 1.01 * size + 1e-8)
  require is_within(centers + across + down, pixels, 5e-7 * size + 2e-8)
  require (exact - pixels).abs() <= 7e-8 * size + 1e-12,
    (center - centers).abs() <= 7e-8 * size + 1e-12

  claim (exact - (center + across + down)).abs() <= 0.0 + 1.25e-6 * size + 1e-6
  claim (center + across + down).abs() <= 4.0 * size + 1e-6

  prove is_within(centers, 0.0, 3.1 * size + 1e-7)

  near_is_within(exact, pixels, 7e-8 * size + 1e-12, size)
  near_is_within(center, centers, 7e-8 * size + 1e-12, size)
  sum_stays_within(
    center,
    centers,
    across,
    down,
    pixels,
    5e-7 * size + 2e-8,
    7e-8 * size + 1e-12 + 1e-9 * size + 1e-9,
    size,
  )
  moved = 7e-8 * size + 1e-12 + 1e-9 * size + 1e-9
  both_are_near(
    exact,
    center + across + down,
    pixels,
    moved,
    5e-7 * size + 2e-8 + moved + 1e-9 * size + 1e-8,
    size,
  )
}

proof fn sizes_add_up(sum: F64, a: F64, b: F64, a_size: F64, b_size: F64) {
  spec size = a_size + b_size

  require 0.0 <= a_size <= 2e14, (a - a_size).abs() <= 1e-6 * a_size + 1e-9
  require 0.0 <= b_size <= 2e14, (b - b_size).abs() <= 1e-6 * b_size + 1e-9
  require (sum - (a + b)).abs() <= 7e-8 * size + 1e-12

  claim (sum - size).abs() <= 2e-6 * size + 1e-8

  prove is_within(a, a_size, 1.1e-6 * a_size + 1.1e-9) by { cases a < a_size }
  prove is_within(b, b_size, 1.1e-6 * b_size + 1.1e-9) by { cases b < b_size }
  prove is_within(a + b, size, 1.2e-6 * size + 3e-9) by { cases a + b < 0.0 }
  near_is_within(sum, a + b, 7e-8 * size + 1e-12, size)
  cases sum < size
}

proof fn terms_add_up(a: Terms, b: Terms) {
  require a.are_near(), b.are_near()

  spec (size, center) = (a.extent + b.extent, a.center + b.center)
  spec value = F64(center) + a.rise + b.rise
  claim 0.0 <= size <= 1e15
  claim F64(center.abs()) + 15.5 * (F64(a.step.abs()) + F64(b.step.abs())) + 0.0
    <= 1.35 * size + 1e-6
  claim 1.005 + 1.77e-6 * size <= F64(rounding(a.size + b.size)) <= 0.01 * size + 1.1
  claim (F64(a.pixel + b.pixel) - value).abs() <= 0.0 + 1.25e-6 * size + 1e-6
  claim value.abs() <= 4.0 * size + 1e-6

  sum_is_near(a.pixel, b.pixel, size)
  sum_is_near(a.center, b.center, size)
  prove F64(a.size.abs()) <= 1.001 * a.extent + 2e-9 by { cases a.size < 0.0 }
  prove F64(b.size.abs()) <= 1.001 * b.extent + 2e-9 by { cases b.size < 0.0 }
  sum_is_near(a.size, b.size, size)
  sizes_add_up(F64(a.size + b.size), F64(a.size), F64(b.size), a.extent, b.extent)
  rounding_is_near(a.size + b.size, size)
  pair_is_near(
    F64(a.pixel),
    F64(a.center),
    a.rise,
    a.extent,
    F64(b.pixel),
    F64(b.center),
    b.rise,
    b.extent,
  )
  linear_errors_add_up(
    F64(a.pixel + b.pixel),
    F64(a.pixel) + F64(b.pixel),
    F64(center),
    F64(a.center) + F64(b.center),
    a.rise,
    b.rise,
    size,
  )
}

proof fn rounding_is_near(rough: F32, size: F64) {
  require 0.0 <= size <= 1e15, rough.abs() <= 3e15, (F64(rough) - size).abs() <= 2e-6 * size + 1e-8

  claim 1.005 + 1.85e-6 * size <= F64(rounding(rough)) <= 0.01 * size + 1.1

  part = rough * (1.0 / 524_288.0)
  prove 1.9e-6 * size - 1e-6 <= F64(part) <= 2e-6 * size + 1e-6 by { cases rough < 0.0 }
}

proof fn sum_is_near(a: F32, b: F32, size: F64) {
  require a.abs() <= 1e15, b.abs() <= 1e15
  require 0.0 <= size <= 1e15, F64(a.abs()) + F64(b.abs()) <= 1.01 * size + 1e-8

  claim (F64(a + b) - (F64(a) + F64(b))).abs() <= 7e-8 * size + 1e-12
  claim (a + b).abs() <= 3e15,
    F64((a + b).abs()) <= F64(a.abs()) + F64(b.abs()) + 0.01 * size + 1e-9
}

proof fn linear_pixel_is_located(at: Offsets, per_column: F32, per_row: F32) {
  require at.are_near(), per_column.abs() <= 2e7, per_row.abs() <= 2e7

  spec plane = linear_plane(at.across, at.down, per_column, per_row)
  spec exact = at.pixel_across * per_column + at.pixel_down * per_row
  claim is_located(plane, at.row, at.k, Position(exact.to_int_clamped(-1, end)))

  across = terms_of(at.exact_across, at.across, at.pixel_across, at.k, per_column)
  down = terms_of(at.exact_down, at.down, at.pixel_down, at.row, per_row)
  linear_terms_are_near(at.exact_across, at.across, at.pixel_across, at.k, per_column)
  linear_terms_are_near(at.exact_down, at.down, at.pixel_down, at.row, per_row)
  terms_add_up(across, down)
  prove identical(
    plane.value_at(at.row, at.k),
    F64(across.center + down.center) + across.rise + down.rise,
  ) by {
    unfold plane.value_at(at.row, at.k)
  }

  rounding_has_room(plane, at.row, at.k, exact, across.extent + down.extent, 0.0)
}

spec fn length_of(a: F64, b: F64) -> F64 {
  opaque

  (a * a + b * b).sqrt()
}

proof fn length_is_a_root(a: F64, b: F64) {
  require a.abs() <= 8.5e6, b.abs() <= 8.5e6

  spec length = length_of(a, b)
  claim 0.0 <= length <= 1.3e7
  claim (length * length - (a * a + b * b)).abs() <= 1e-15 * (length * length) + 1e-30
  claim a.abs() <= 1.0001 * length + 1e-12, b.abs() <= 1.0001 * length + 1e-12
}

proof fn root_is_above(low: F64, high: F64) {
  require 0.0 <= low <= 1e8, 1e-12 <= high <= 1e8, low * low <= 0.999999999 * (high * high)

  claim low <= high

  if high < low { square_keeps_order(high, low) }
}

proof fn square_keeps_order(low: F64, high: F64) {
  require 0.0 <= low <= high <= 1e8

  claim low * low <= 1.000000000001 * (high * high) + 1e-40

  prove low * low <= 1.0000000000001 * (low * high) + 1e-50
}

proof fn square_is_near(rounded: F32, exact: F64) {
  require exact.abs() <= 8.5e6, (F64(rounded) - exact).abs() <= 1.9e-7 * exact.abs() + 1e-20

  claim (F64(rounded * rounded) - exact * exact).abs() <= 4.5e-7 * (exact * exact) + 1e-12
  claim rounded * rounded >= 0.0

  cases exact < 0.0
}

proof fn squares_add_up(a: F32, b: F32, exact_a: F64, exact_b: F64, square: F64) {
  require 0.0 <= exact_a <= 1e14, (F64(a) - exact_a).abs() <= 4.5e-7 * exact_a + 1e-12, 0.0 <= a
  require 0.0 <= exact_b <= 1e14, (F64(b) - exact_b).abs() <= 4.5e-7 * exact_b + 1e-12, 0.0 <= b
  require 0.0 <= square <= 2e14, (square - (exact_a + exact_b)).abs() <= 1e-15 * square + 1e-30

  claim (F64(a + b) - square).abs() <= 5.2e-7 * square + 3e-12, 0.0 <= a + b

  prove a <= 2e14 and b <= 2e14
}

proof fn root_is_near(square: F32, length: F64) {
  require 0.0 <= length <= 1.3e7, 0.0 <= square
  require (F64(square) - length * length).abs() <= 5.2e-7 * (length * length) + 3e-12

  claim if length >= 0.03 { (F64(square.sqrt()) - length).abs() <= 3.3e-7 * length }
  claim if length <= 0.03 { 0.0 <= square.sqrt() <= 0.031 }
}

proof fn rounded_length_is_near(a: F32, b: F32, exact_a: F64, exact_b: F64) {
  require exact_a.abs() <= 8.5e6, (F64(a) - exact_a).abs() <= 1.9e-7 * exact_a.abs() + 1e-20
  require exact_b.abs() <= 8.5e6, (F64(b) - exact_b).abs() <= 1.9e-7 * exact_b.abs() + 1e-20

  spec (length, rounded) = (length_of(exact_a, exact_b), (a * a + b * b).sqrt())
  claim is_length(rounded, length)

  square_is_near(a, exact_a)
  square_is_near(b, exact_b)
  squares_add_up(a * a, b * b, exact_a * exact_a, exact_b * exact_b, length * length)
  root_is_near(a * a + b * b, length)
}

// A length that's next to nothing only needs to be small.
spec fn is_length(rounded: F32, length: F64) -> Bool {
  0.0 <= length <= 1.3e7
    and if length >= 0.03 {
      (F64(rounded) - length).abs() <= 3.3e-7 * length
    } else {
      0.0 <= rounded <= 0.031
    }
}

// A pixel's square is its tile's, plus twice a product, plus that of its distance from the center.
proof fn squares_differ_little(a: F64, b: F64, right: F64, down: F64) {
  require a.abs() <= 8.4e6, b.abs() <= 8.4e6, right.abs() <= 15.5, down.abs() <= 15.5

  spec (length, pixel) = (length_of(a, b), length_of(a + right, b + down))
  spec (product, square) = (a * right + b * down, right * right + down * down)
  claim 0.0 <= length <= 1.3e7, 0.0 <= pixel <= 1.3e7, 0.0 <= square <= 480.51, product.abs() <= 3e8
  claim (pixel * pixel - (length * length + 2.0 * product + square)).abs()
    <= 1e-14 * (length * length) + 1e-9
  claim product * product <= square * (length * length) * 1.000000001 + 1e-9

  length_is_a_root(a, b)
  length_is_a_root(a + right, b + down)
  squares_expand(a, b, right, down)
  prove pixel * pixel <= 2.1 * (length * length) + 1000.0
  product_is_short(a, b, right, down, length * length)
}

proof fn squares_expand(a: F64, b: F64, right: F64, down: F64) {
  require a.abs() <= 8.4e6, b.abs() <= 8.4e6, right.abs() <= 15.5, down.abs() <= 15.5

  spec (center, pixel) = (a * a + b * b, (a + right) * (a + right) + (b + down) * (b + down))
  spec (product, square) = (a * right + b * down, right * right + down * down)
  claim (pixel - (center + 2.0 * product + square)).abs() <= 4e-15 * center + 1e-10
  claim pixel <= 2.01 * center + 990.0
}

proof fn product_is_short(a: F64, b: F64, right: F64, down: F64, center: F64) {
  require a.abs() <= 8.4e6, b.abs() <= 8.4e6, right.abs() <= 15.5, down.abs() <= 15.5
  require 0.0 <= center <= 2e14, a * a + b * b <= center * 1.000000000001 + 1e-20

  spec (product, square) = (a * right + b * down, right * right + down * down)
  claim product * product <= square * center * 1.000000001 + 1e-9

  sideways = a * down - b * right
  prove sideways * sideways >= 0.0
}

// No pixel is more than 21.93 further from the tip of a cone than its tile's center, or nearer.
proof fn lengths_differ_little(length: F64, pixel: F64, product: F64, square: F64) {
  require 0.0 <= length <= 45.0,
    0.0 <= pixel <= 1.3e7,
    0.0 <= square <= 480.51,
    product.abs() <= 3e8
  require (pixel * pixel - (length * length + 2.0 * product + square)).abs()
    <= 1e-14 * (length * length) + 1e-9
  require product * product <= square * (length * length) * 1.000000001 + 1e-9

  claim (pixel - length).abs() <= 21.932

  root = square.sqrt()
  prove 0.0 <= root <= 21.921 and (root * root - square).abs() <= 1e-9
  prove product * product
    <= 0.99999999
      * ((root * length * 1.00000001 + 0.000033) * (root * length * 1.00000001 + 0.000033))
  root_is_above(product.abs(), root * length * 1.00000001 + 0.000033)
  prove pixel * pixel <= 0.99999999 * ((length + 21.929) * (length + 21.929))
  root_is_above(pixel, length + 21.929)
  if length > 21.929 {
    prove (length - root) * (length - root) <= pixel * pixel + 0.00009
    square_keeps_order(length - 21.921, length - root)
    root_is_above(length - 21.921, pixel + 0.0108)
  }
}

// A cone is above its tangent, and by less the further it is from its tip.
proof fn tangent_is_near(length: F64, pixel: F64, product: F64, square: F64) {
  require 43.9 <= length <= 1.3e7,
    0.0 <= pixel <= 1.3e7,
    0.0 <= square <= 480.51,
    product.abs() <= 3e8
  require (pixel * pixel - (length * length + 2.0 * product + square)).abs()
    <= 1e-14 * (length * length) + 1e-9
  require product * product <= square * (length * length) * 1.000000001 + 1e-9

  spec along = product / length
  spec excess = pixel - (length + along)
  claim along.abs() <= 21.93, excess >= -1e-6, (excess - 1e-6) * (length - 22.0) <= 241.5

  quotient_is_short(length, product, square)
  tangent = length + along

  root_is_near_tangent(length, tangent, pixel)
}

proof fn quotient_is_short(length: F64, product: F64, square: F64) {
  require 43.9 <= length <= 1.3e7, 0.0 <= square <= 480.51, product.abs() <= 3e8
  require product * product <= square * (length * length) * 1.000000001 + 1e-9

  spec along = product / length
  claim along * along <= square + 1e-6, along.abs() <= 21.93
  claim (along * length - product).abs() <= 1e-15 * (length * length)

  root_is_above(along.abs(), 21.93)
}

proof fn root_is_near_tangent(length: F64, tangent: F64, pixel: F64) {
  require 43.9 <= length <= 1.3e7, (tangent - length).abs() <= 21.94, 0.0 <= pixel <= 1.3e7
  require -3e-14 * (length * length) - 1e-5
    <= pixel * pixel - tangent * tangent
    <= 480.6 + 3e-14 * (length * length)

  spec excess = pixel - tangent
  claim excess >= -1e-6, (excess - 1e-6) * (length - 22.0) <= 241.5

  prove length * length <= 1.3e7 * length
  if excess < -1e-6 {
    prove (tangent - pixel - 9e-7) * (tangent + pixel) >= 0.0
  } else if excess > 1e-6 {
    prove (excess - 1e-6) * (pixel + tangent) <= 481.0
  }
}

proof fn tip_is_located(
  plane: Plane,
  row: Lane,
  k: Lane,
  length: F64,
  pixel: F64,
  distance: F32,
  rounded: F32,
  scale: F32,
) {
  require is_length(distance, length), is_length(rounded, pixel), 3.9 <= scale <= 1.7e7
  require length <= 45.0, (pixel - length).abs() <= 21.932
  require plane.per_column == 0.0,
    plane.per_row == 0.0,
    identical(plane.center, distance * scale + 0.0)
  require identical(plane.error, reach * scale + rounding((distance + reach) * scale))

  claim is_located(plane, row, k, Position((rounded * scale).to_int_clamped(-1, end)))

  (size, bend) = ((F64(distance) + 22.0) * F64(scale), 21.999 * F64(scale))
  prove 0.0 <= distance <= 46.0
    and 0.0 <= rounded <= 68.0
    and (F64(rounded) - F64(distance)).abs() <= 21.995
  prove (plane.value_at(row, k) - F64(plane.center)).abs() <= 1e-6 by {
    unfold plane.value_at(row, k)
  }

  tip_is_near(distance, rounded, scale)
  rounding_has_room(plane, row, k, rounded * scale, size, bend)
}

proof fn tip_is_near(distance: F32, rounded: F32, scale: F32) {
  require 0.0 <= distance <= 46.0, 0.0 <= rounded <= 68.0, 3.9 <= scale <= 1.7e7
  require (F64(rounded) - F64(distance)).abs() <= 21.995

  spec (size, bend) = ((F64(distance) + 22.0) * F64(scale), 21.999 * F64(scale))
  spec (center, error) =
    (distance * scale + 0.0, reach * scale + rounding((distance + reach) * scale))
  claim 0.0 <= size <= 1e15, 0.0 <= bend <= 1.001 * size, F64(center.abs()) + bend <= 1.3 * size
  claim bend + 1.005 + 1.77e-6 * size <= F64(error) <= bend + 0.01 * size + 1.1
  claim (F64(rounded * scale) - F64(center)).abs() <= bend
}

// A tangent's slope is rounded by less than a millionth.
proof fn slope_is_near(
  exact: F64,
  rounded: F32,
  length: F64,
  distance: F32,
  scale: F32,
  lane: Lane,
) {
  require 43.9 <= length <= 1.3e7,
    (F64(distance) - length).abs() <= 3.3e-7 * length,
    3.9 <= scale <= 1.7e7
  require exact.abs() <= 1.001 * length,
    (F64(rounded) - exact).abs() <= 6.1e-8 * exact.abs() + 1e-20

  spec slope = rounded * (scale / distance)
  claim F64(slope.abs()) <= 1.002 * F64(scale)
  claim (from_middle(lane) * F64(slope) - exact / length * from_middle(lane) * F64(scale)).abs()
    <= 8.4e-6 * F64(scale)

  (cosine, near) = (exact / length, F64(rounded) / F64(distance))
  prove cosine.abs() <= 1.0011
  prove (near - cosine).abs() <= 4e-7
  quotient_rounds_little(rounded, distance, scale)
  slope_adds_little(F64(slope), near, cosine, F64(scale), from_middle(lane))
}

proof fn quotient_rounds_little(rounded: F32, distance: F32, scale: F32) {
  require rounded.abs() <= 1.4e7, 43.0 <= distance <= 1.4e7, 3.9 <= scale <= 1.7e7
  require (F64(rounded) / F64(distance)).abs() <= 1.002

  spec exact = F64(rounded) / F64(distance) * F64(scale)
  claim (F64(rounded * (scale / distance)) - exact).abs() <= 1.3e-7 * F64(scale)

  prove (F64(rounded * (scale / distance)) - exact).abs() <= 1.25e-7 * exact.abs() + 1e-20 by {
    cases rounded < 0.0
  }
}

proof fn slope_adds_little(slope: F64, near: F64, cosine: F64, scale: F64, distance: F64) {
  require 3.8 <= scale <= 1.8e7,
    cosine.abs() <= 1.0011,
    (near - cosine).abs() <= 4e-7,
    distance.abs() <= 15.5
  require (slope - near * scale).abs() <= 1.3e-7 * scale

  claim slope.abs() <= 1.002 * scale
  claim (distance * slope - cosine * distance * scale).abs() <= 8.4e-6 * scale

  prove (slope - cosine * scale).abs() <= 5.35e-7 * scale
}

proof fn bend_is_enough(length: F64, distance: F32, scale: F32, excess: F64) {
  require 43.9 <= length <= 1.3e7,
    (F64(distance) - length).abs() <= 3.3e-7 * length,
    3.9 <= scale <= 1.7e7
  require -1e-6 <= excess <= 1.4e7, (excess - 1e-6) * (length - 22.0) <= 241.5

  spec bend = scale * (reach * reach / 4.0) / (distance - reach)
  claim 0.0 <= F64(bend) <= 5.6 * F64(scale), excess <= 12.0
  claim (excess * F64(scale) - F64(bend)).abs() <= F64(bend) + 1.1e-6 * F64(scale)

  prove 21.8 <= distance - reach and F64(distance - reach) <= 1.00001 * (length - 22.0)
  prove F64(bend) * F64(distance - reach) >= 120.99 * F64(scale)
  prove 0.0 <= F64(bend) <= 5.6 * F64(scale)
  prove F64(bend) * (length - 22.0) >= 120.9 * F64(scale)
  bend_covers(length - 22.0, F64(bend), F64(scale), excess - 1e-6)
}

proof fn bend_covers(span: F64, bend: F64, scale: F64, excess: F64) {
  require 21.8 <= span <= 1.3e7, 3.8 <= scale <= 1.8e7, 0.0 <= bend <= 2e8, -1.0 <= excess <= 1.4e7
  require bend * span >= 120.9 * scale, excess * span <= 241.5

  claim excess * scale <= 2.0 * bend, excess <= 11.5

  prove (excess * span) * scale <= 241.51 * scale
}

// A length times the scale, as it's rounded.
proof fn scaled_length_is_near(rounded: F32, length: F64, scale: F32) {
  require 1.0 <= length <= 1.3e7,
    (F64(rounded) - length).abs() <= 3.3e-7 * length,
    3.9 <= scale <= 1.7e7

  claim (F64(rounded * scale) - length * F64(scale)).abs() <= 3.95e-7 * (length * F64(scale))
  claim (F64((rounded + reach) * scale) - (length + 22.0) * F64(scale)).abs()
    <= 1e-6 * ((length + 22.0) * F64(scale))
}

// All of these are positions: `unit` is one pixel's worth, and `far` is the distance of the tile.
proof fn cone_adds_up(
  unit: F64,
  far: F64,
  size: F64,
  pixel: F64,
  exact: F32,
  distance: F32,
  bend: F32,
  rough_size: F32,
) {
  require 3.8 <= unit <= 1.8e7,
    43.8 * unit <= far <= 3e14,
    (size - (far + 22.0 * unit)).abs() <= 1e-12 * size
  require 0.0 <= pixel <= far + 34.001 * unit, (F64(exact) - pixel).abs() <= 3.95e-7 * pixel
  require (F64(distance) - far).abs() <= 3.95e-7 * far, 0.0 <= F64(bend) <= 5.6 * unit
  require (F64(rough_size) - size).abs() <= 1e-6 * size, 0.0 <= size <= 4e14

  spec (center, error) = (distance + bend, bend + rounding(rough_size))
  claim F64(center.abs()) + 31.1 * unit + F64(bend) <= 1.35 * size
  claim F64(bend) + 1.005 + 1.77e-6 * size <= F64(error) <= F64(bend) + 0.01 * size + 1.1
  claim (F64(exact) - pixel).abs() + (F64(center) - (far + F64(bend))).abs() + 1.9e-5 * unit
    <= 1.24e-6 * size
}

proof fn rises_add_up(a: F64, b: F64, right: F64, down: F64, length: F64, pixel: F64, unit: F64) {
  require 43.9 <= length <= 1.3e7,
    a.abs() <= 1.001 * length,
    b.abs() <= 1.001 * length,
    3.8 <= unit <= 1.8e7
  require right.abs() <= 15.5, down.abs() <= 15.5, 0.0 <= pixel <= length + 34.0

  spec excess = pixel - (length + (a * right + b * down) / length)
  spec (across, along) = (a / length * right * unit, b / length * down * unit)
  claim (pixel * unit - (length * unit + across + along + excess * unit)).abs() <= 1e-7 * unit
  claim across.abs() <= 16.0 * unit, along.abs() <= 16.0 * unit
  claim 43.8 * unit <= length * unit <= 3e14, 0.0 <= pixel * unit <= length * unit + 34.001 * unit

  prove (a / length).abs() <= 1.002 and (b / length).abs() <= 1.002
  prove ((a * right + b * down) / length - (a / length * right + b / length * down)).abs() <= 1e-10
  prove (pixel - (length + a / length * right + b / length * down + excess)).abs() <= 2e-8
  scaling_adds_up(pixel, length, a / length * right, b / length * down, excess, unit)
}

proof fn scaling_adds_up(pixel: F64, length: F64, across: F64, along: F64, excess: F64, unit: F64) {
  require 43.9 <= length <= 1.3e7, 3.8 <= unit <= 1.8e7, across.abs() <= 15.9, along.abs() <= 15.9
  require 0.0 <= pixel <= length + 34.0, (pixel - (length + across + along + excess)).abs() <= 2e-8

  claim (pixel * unit - (length * unit + across * unit + along * unit + excess * unit)).abs()
    <= 1e-7 * unit
  claim (across * unit).abs() <= 16.0 * unit, (along * unit).abs() <= 16.0 * unit
  claim 43.8 * unit <= length * unit <= 3e14, 0.0 <= pixel * unit <= length * unit + 34.001 * unit
}

// The parts of a pixel's position on a cone, without rounding.
spec data Cone { unit: F64, size: F64, far: F64, across: F64, down: F64, excess: F64, pixel: F64 }

proof fn tangent_adds_up(cone: Cone, bend: F64, across: F64, down: F64) {
  spec (unit, size) = (cone.unit, cone.size)

  require 3.8 <= unit <= 1.8e7,
    43.8 * unit <= cone.far <= size,
    size <= 4e14,
    0.0 <= bend <= 5.6 * unit
  require cone.across.abs() <= 16.0 * unit,
    cone.down.abs() <= 16.0 * unit,
    0.0 <= cone.pixel <= 2.0 * size
  require (cone.pixel - (cone.far + cone.across + cone.down + cone.excess)).abs() <= 1e-7 * unit
  require (cone.excess - bend).abs() <= bend + 1.1e-6 * unit
  require (across - cone.across).abs() <= 8.4e-6 * unit, (down - cone.down).abs() <= 8.4e-6 * unit

  claim is_within(cone.far + bend + across + down, cone.pixel, bend + 1.85e-5 * unit + 1e-12 * size)
  claim is_within(across, 0.0, 0.4 * size), is_within(down, 0.0, 0.4 * size)

  prove is_within(cone.across, 0.0, 16.1 * unit) and is_within(cone.down, 0.0, 16.1 * unit)
  prove is_within(cone.excess, bend, bend + 1.2e-6 * unit)
  prove is_within(across, cone.across, 8.5e-6 * unit)
  prove is_within(down, cone.down, 8.5e-6 * unit)
  prove is_within(
    cone.far + cone.across + cone.down + cone.excess,
    cone.pixel,
    1.1e-7 * unit + 1e-14 * size,
  )
}

proof fn three_errors_add_up(
  exact: F64,
  pixel: F64,
  center: F64,
  far: F64,
  across: F64,
  down: F64,
  error: F64,
  size: F64,
) {
  spec (lost, gained) = ((exact - pixel).abs(), (center - far).abs())

  require 0.0 <= size <= 4e14,
    0.0 <= pixel <= 2.0 * size,
    0.0 <= far <= 1.15 * size,
    0.0 <= error <= size
  require is_within(across, 0.0, 0.4 * size), is_within(down, 0.0, 0.4 * size)
  require exact.abs() <= 2e15, center.abs() <= 2e15, lost + gained <= 0.01 * size
  require is_within(far + across + down, pixel, error)

  claim (exact - (center + across + down)).abs() <= error + lost + gained + 5e-9 * size + 2e-8
  claim (center + across + down).abs() <= 4.0 * size + 1e-6

  near_is_within(exact, pixel, lost, size)
  near_is_within(center, far, gained, size)
  sum_stays_within(center, far, across, down, pixel, error, gained + 1e-9 * size + 1e-9, size)
  both_are_near(
    exact,
    center + across + down,
    pixel,
    lost + 1e-9 * size + 1e-9,
    error + (gained + 1e-9 * size + 1e-9) + 1e-9 * size + 1e-8,
    size,
  )
}

proof fn cone_errors_add_up(
  cone: Cone,
  exact: F64,
  center: F64,
  across: F64,
  down: F64,
  bend: F64,
) {
  spec (unit, size) = (cone.unit, cone.size)

  require 3.8 <= unit <= 1.8e7,
    43.8 * unit <= cone.far <= size,
    size <= 4e14,
    0.0 <= bend <= 5.6 * unit
  require cone.across.abs() <= 16.0 * unit,
    cone.down.abs() <= 16.0 * unit,
    0.0 <= cone.pixel <= 2.0 * size
  require (cone.pixel - (cone.far + cone.across + cone.down + cone.excess)).abs() <= 1e-7 * unit
  require (cone.excess - bend).abs() <= bend + 1.1e-6 * unit
  require (across - cone.across).abs() <= 8.4e-6 * unit, (down - cone.down).abs() <= 8.4e-6 * unit
  require (exact - cone.pixel).abs() + (center - (cone.far + bend)).abs() + 1.9e-5 * unit
    <= 1.24e-6 * size

  claim (exact - (center + across + down)).abs() <= bend + 1.25e-6 * size
  claim (center + across + down).abs() <= 4.0 * size + 1e-6

  prove 0.0 <= size and 0.0 <= cone.far <= 4e14 and 0.0 <= bend <= 2e8 and 0.0 <= cone.pixel <= 1e15
  prove (exact - cone.pixel).abs() <= 1e9 and (center - (cone.far + bend)).abs() <= 1e9
  prove exact.abs() <= 2e15 and center.abs() <= 2e15 and cone.excess.abs() <= 1e9
  prove cone.across.abs() <= 1e9
    and cone.down.abs() <= 1e9
    and across.abs() <= 2e9
    and down.abs() <= 2e9
  (lost, gained) = ((exact - cone.pixel).abs(), (center - (cone.far + bend)).abs())
  prove lost + gained + 1.9e-5 * unit <= 1.241e-6 * size
  tangent_adds_up(cone, bend, across, down)
  three_errors_add_up(
    exact,
    cone.pixel,
    center,
    cone.far + bend,
    across,
    down,
    bend + 1.85e-5 * unit + 1e-12 * size,
    size,
  )
}

proof fn cone_is_located(plane: Plane, row: Lane, k: Lane, cone: Cone, exact: F32, bend: F32) {
  spec (unit, size) = (cone.unit, cone.size)

  require 3.8 <= unit <= 1.8e7,
    43.8 * unit <= cone.far <= size,
    size <= 4e14,
    0.0 <= F64(bend) <= 5.6 * unit
  require cone.across.abs() <= 16.0 * unit,
    cone.down.abs() <= 16.0 * unit,
    0.0 <= cone.pixel <= 2.0 * size
  require (cone.pixel - (cone.far + cone.across + cone.down + cone.excess)).abs() <= 1e-7 * unit
  require (cone.excess - F64(bend)).abs() <= F64(bend) + 1.1e-6 * unit
  require F64(plane.per_column.abs()) <= 1.002 * unit, F64(plane.per_row.abs()) <= 1.002 * unit
  require (from_middle(k) * F64(plane.per_column) - cone.across).abs() <= 8.4e-6 * unit
  require (from_middle(row) * F64(plane.per_row) - cone.down).abs() <= 8.4e-6 * unit
  require F64(plane.center.abs()) + 31.1 * unit + F64(bend) <= 1.35 * size
  require F64(bend) + 1.005 + 1.77e-6 * size <= F64(plane.error) <= F64(bend) + 0.01 * size + 1.1
  require (F64(exact) - cone.pixel).abs()
      + (F64(plane.center) - (cone.far + F64(bend))).abs()
      + 1.9e-5 * unit
    <= 1.24e-6 * size

  claim is_located(plane, row, k, Position(exact.to_int_clamped(-1, end)))

  (across, down) = (from_middle(k) * F64(plane.per_column), from_middle(row) * F64(plane.per_row))
  prove identical(plane.value_at(row, k), F64(plane.center) + across + down) by {
    unfold plane.value_at(row, k)
  }

  cone_errors_add_up(cone, F64(exact), F64(plane.center), across, down, F64(bend))
  rounding_has_room(plane, row, k, exact, size, F64(bend))
}

proof fn slope_is_located(
  at: Offsets,
  length: F64,
  pixel: F64,
  distance: F32,
  rounded: F32,
  scale: F32,
) {
  spec (right, down) = (from_middle(at.k), from_middle(at.row))
  spec along = (at.exact_across * right + at.exact_down * down) / length
  spec excess = pixel - (length + along)

  require 43.9 <= length <= 1.3e7,
    (F64(distance) - length).abs() <= 3.3e-7 * length,
    3.9 <= scale <= 1.7e7
  require is_length(rounded, pixel)
  require at.exact_across.abs() <= 1.001 * length, at.exact_down.abs() <= 1.001 * length
  require (F64(at.across) - at.exact_across).abs() <= 6.1e-8 * at.exact_across.abs() + 1e-20
  require (F64(at.down) - at.exact_down).abs() <= 6.1e-8 * at.exact_down.abs() + 1e-20
  require along.abs() <= 21.93, excess >= -1e-6, (excess - 1e-6) * (length - 22.0) <= 241.5

  spec bend = scale * (reach * reach / 4.0) / (distance - reach)
  spec plane = Plane {
    center: distance * scale + bend,
    per_column: at.across * (scale / distance),
    per_row: at.down * (scale / distance),
    error: bend + rounding((distance + reach) * scale),
  }

  claim is_located(plane, at.row, at.k, Position((rounded * scale).to_int_clamped(-1, end)))

  unit = F64(scale)
  cone = Cone {
    unit,
    size: (length + 22.0) * unit,
    far: length * unit,
    across: at.exact_across / length * right * unit,
    down: at.exact_down / length * down * unit,
    excess: excess * unit,
    pixel: pixel * unit,
  }

  bend_is_enough(length, distance, scale, excess)
  prove 1.0 <= pixel <= length + 34.0 and (F64(rounded) - pixel).abs() <= 3.3e-7 * pixel
  scaled_length_is_near(distance, length, scale)
  scaled_length_is_near(rounded, pixel, scale)
  size_is_a_sum(length, unit)
  rises_add_up(at.exact_across, at.exact_down, right, down, length, pixel, unit)
  cone_adds_up(
    unit,
    cone.far,
    cone.size,
    cone.pixel,
    rounded * scale,
    distance * scale,
    bend,
    (distance + reach) * scale,
  )
  slope_is_near(at.exact_across, at.across, length, distance, scale, at.k)
  slope_is_near(at.exact_down, at.down, length, distance, scale, at.row)
  cone_is_located(plane, at.row, at.k, cone, rounded * scale, bend)
}

proof fn size_is_a_sum(length: F64, unit: F64) {
  require 43.9 <= length <= 1.3e7, 3.8 <= unit <= 1.8e7

  spec size = (length + 22.0) * unit
  claim (size - (length * unit + 22.0 * unit)).abs() <= 1e-12 * size, 0.0 <= size <= 4e14
  claim length * unit <= size, length * unit + 34.001 * unit <= 2.0 * size
}

proof fn radial_pixel_is_located(at: Offsets, scale: F32) {
  require at.are_near(), 3.9 <= scale <= 1.7e7

  spec plane = radial_plane(at.across, at.down, scale)
  spec rounded = (at.pixel_across * at.pixel_across + at.pixel_down * at.pixel_down).sqrt()
  claim is_located(plane, at.row, at.k, Position((rounded * scale).to_int_clamped(-1, end)))

  unfold is_offset(at.exact_across, at.across, at.pixel_across, at.k)
  unfold is_offset(at.exact_down, at.down, at.pixel_down, at.row)
  (a, b, right, down) = (at.exact_across, at.exact_down, from_middle(at.k), from_middle(at.row))
  (length, pixel) = (length_of(a, b), length_of(a + right, b + down))
  (product, square) = (a * right + b * down, right * right + down * down)
  distance = (at.across * at.across + at.down * at.down).sqrt()
  rounded_length_is_near(at.across, at.down, a, b)
  rounded_length_is_near(at.pixel_across, at.pixel_down, a + right, b + down)
  length_is_a_root(a, b)
  tip_is_told_apart(distance, length)
  squares_differ_little(a, b, right, down)
  if distance < 2.0 * reach {
    lengths_differ_little(length, pixel, product, square)
    tip_is_located(plane, at.row, at.k, length, pixel, distance, rounded, scale)
  } else {
    tangent_is_near(length, pixel, product, square)
    slope_is_located(at, length, pixel, distance, rounded, scale)
  }
}

proof fn tip_is_told_apart(distance: F32, length: F64) {
  require is_length(distance, length)

  claim if distance < 2.0 * reach {
    length <= 45.0
  } else {
    length >= 43.9 and (F64(distance) - length).abs() <= 3.3e-7 * length
  }
}
