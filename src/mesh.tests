import random { Rng }
import ./geometry { max_pixels }
import ./rulings { Ruling, any_ruling }
import ./screen { Dot }
import /test/any_adjustment
import /test/plain

fn any_mesh(edit rng: Rng) -> Mesh {
  read_mesh(any_adjustment.mesh_words(edit rng).words().list())
}

// A flat square, whose pixels are numbered row by row.
data Square { ruling: Ruling, left: Int, top: Int, size: Int }

// It's 50 cells wide, and may be anywhere on the largest sheet.
fn any_square(ruling: Ruling, edit rng: Rng) -> Square {
  reach = if rng.chance(0.5) { 100 } else { max_pixels - 1000 }
  Square { ruling, left: rng.below(reach), top: rng.below(reach), size: ruling.square_size() }
}

fn Square.inked(self, mesh: Mesh, coverage: Int) -> List<Bool> {
  var inked = List<Bool>(), screen = @ruling.screen()
  for y in @top..@top + @size {
    for x in @left..@left + @size {
      held = mesh.limits().hold(u16(coverage), ranks_at(screen, u32(x), u32(y)))
      inked.push(plain.is_inked_at_tone(screen, x, y, held))
    }
  }

  inked
}

// The pixels of the dots or of the holes, when they would take up `amount` of each cell.
fn Square.spots(self, mesh: Mesh, are_holes: Bool, amount: Int) -> List<Bool> {
  @inked(mesh, if are_holes { solid - amount } else { amount })
    .map(is_inked => is_inked != are_holes)
}

// The size of the smallest dots or holes that a mesh holds.
fn Mesh.smallest(self, are_holes: Bool) -> Int {
  if are_holes { solid - of_tenths(@darkest) } else { of_tenths(@lightest) }
}

const perfect = Mesh { lightest: 0, darkest: 1000 }

const coarsest = Mesh { lightest: 300, darkest: 700 }

// The column and row of the dot or the hole whose center is nearest to a pixel.
fn Square.spot_at(self, at: Int, is_hole: Bool) -> (Int, Int) {
  phase = @ruling.screen().phase_at(u32(@left + at % @size), u32(@top + at / @size))
  (whole, half) = (screen.cell, screen.cell / 2)
  (
    (phase.u + (if is_hole and @ruling.dot is not :line { 0 } else { half })).floor_div(whole),
    (phase.v + (if is_hole { 0 } else { half })).floor_div(whole),
  )
}

// Returns whether each dot or hole is kept, and expects each to be whole or absent.
fn Square.kept(self, mesh: Mesh, are_holes: Bool, amount: Int) -> Map<(Int, Int), Bool> {
  var kept = Map<(Int, Int), Bool>()
  thinned = @spots(mesh, are_holes, amount)
  for at, is_in_spot in @spots(perfect, are_holes, mesh.smallest(are_holes)) {
    if not is_in_spot {
      expect not thinned[at]
    } else {
      expect kept.get_or_insert(@spot_at(at, are_holes), thinned[at]) == thinned[at]
    }
  }

  kept
}

fn expect_coverage(
  square: Square,
  mesh: Mesh,
  are_holes: Bool,
  amount: Int,
  tolerance: F64 = 0.015,
) {
  part = F64(square.spots(mesh, are_holes, amount).count(is_in => is_in)) / F64(square.size.pow(2))
  expect part.is_near(F64(amount) / F64(solid), tolerance)
}

test "a flat square 50 cells wide gets its coverage, to 1.5 points" (dot: Dot, seed: u64) {
  var rng = random.new(seed)
  ruling = any_ruling(dot, edit rng)
  (square, mesh, are_holes) = (any_square(ruling, edit rng), any_mesh(edit rng), rng.chance(0.5))

  // A half, a quarter and so on make the most regular patterns.
  limit = mesh.smallest(are_holes)
  amount = if rng.chance(0.5) { limit * rng.below(9) / 8 } else { rng.below(limit + 1) }
  expect_coverage(square, mesh, are_holes, amount)
}

// The pattern of those that are kept repeats every few cells, so it can line up with the pixels
// even where the cells don't. These screens nearly do that, so each place on the sheet meets it
// differently.
test "so does one whose kept cells line up with the pixels" (dot: Dot, seed: u64) {
  var rng = random.new(seed)
  parts = [2, 2, 4, 8][rng.below(4)]
  along = F64(rng.between(5 * parts, 7 * parts)) / F64(parts)
  across = F64(rng.between(-parts, parts)) / F64(parts)
  ruling = Ruling {
    dot,
    cell: along.hypot(across) + 0.0001,
    degrees: across.atan2(along).to_degrees() + 90.0 * F64(rng.between(1, 3)),
  }

  expect_coverage(
    any_square(ruling, edit rng),
    coarsest,
    rng.chance(0.5),
    of_tenths(300) * rng.between(1, 7) / 8,
  )
}

// With no staggers, some of these squares miss by over 1.5 points.
test "lines whose every other cell would be a pixel longer are within one point" (seed: u64) {
  var rng = random.new(seed)
  square = any_square(Ruling { dot: :line, cell: 5.5228, degrees: 5.1944 }, edit rng)
  expect_coverage(square, coarsest, rng.chance(0.5), of_tenths(150), tolerance: 0.01)
}

test "past a limit, each dot or hole is absent or just as it is there" (dot: Dot, seed: u64) {
  var rng = random.new(seed), ruling = any_ruling(dot, edit rng)

  // In finer cells, a diamond's tip may be nearer to the next one's center. A test below has those.
  if dot is :diamond and ruling.cell < 6.4 { ruling.cell *= 2.0 }
  (square, mesh, are_holes) = (any_square(ruling, edit rng), any_mesh(edit rng), rng.chance(0.5))
  _ = square.kept(mesh, are_holes, rng.below(mesh.smallest(are_holes) + 1))
}

// The number of pixels that touch no other.
fn Square.specks(self, pixels: [Bool]) -> Int {
  var count = 0
  for y in 1..@size - 1 {
    for x in 1..@size - 1 {
      rows = [y - 1, y, y + 1]
      around = rows.sum(row => pixels[row * @size + x - 1..][..3].count(is_set => is_set))
      count += Int(pixels[y * @size + x] and around == 1)
    }
  }

  count
}

test "on the finest screens, a diamond that's left out leaves no speck" {
  ruling = Ruling { dot: :diamond, cell: each(4.0, 4.4, 5.0), degrees: each(22.5, 45.0) }
  square = Square { ruling, left: 0, top: 0, size: 500 }
  (mesh, are_holes) = (coarsest, each(false, true))
  limit = mesh.smallest(are_holes)
  expect square.specks(square.spots(mesh, are_holes, limit / 2))
    <= square.specks(square.spots(perfect, are_holes, limit))
}

test "any block of 16 by 16 cells keeps its share, to within two" (dot: Dot, seed: u64) {
  var rng = random.new(seed)

  // These are large enough that no cell is without its dot or its hole at the limit.
  ruling = Ruling { dot, cell: 8.0 + 2.0 * rng.float(), degrees: 360.0 * rng.float() }
  mesh = Mesh { lightest: rng.between(130, 300), darkest: rng.between(700, 870) }
  (square, are_holes) = (any_square(ruling, edit rng), rng.chance(0.5))
  amount = rng.below(mesh.smallest(are_holes) + 1)
  kept = square.kept(mesh, are_holes, amount)
  (column, row) = square.spot_at(square.size * (square.size / 2) + square.size / 2, are_holes)
  for left in column - 16..=column {
    for top in row - 16..=row {
      count = List.filled_by(256, at => Int(kept[(left + at % 16, top + at / 16)])).sum()
      expect F64(count).is_near(256.0 * F64(amount) / F64(mesh.smallest(are_holes)), 2.0)
    }
  }
}

test "from one limit to the other, pixels are as they'd be without a mesh" (seed: u64) {
  var rng = random.new(seed)
  mesh = any_mesh(edit rng)
  ranks = Ranks { dot: u16(rng.below(65_536)), hole: u16(rng.below(65_536)) }
  for coverage in of_tenths(mesh.lightest)..=of_tenths(mesh.darkest) {
    expect mesh.limits().hold(u16(coverage), ranks) == coverage
  }
}
