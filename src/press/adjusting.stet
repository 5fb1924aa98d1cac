// Turns tones into the coverages that are screened, by the plate's curve and then its mesh.
//
// The press has tones in four forms, and there's an `adjust_` function for each. No other part
// knows of curves or meshes.
part of press

// Returns the planes of a block's coverages. With a curve or a mesh they're unknown, so no tile has
// only spots.
inline fn Press.adjust_planes(self, tones: Planes, scene: ProofOnly<Scene>) -> Planes {
  proved require identical(scene.plate, @plate), scene.is_near(tones)

  claim scene.is_near_coverages(result)

  if @plate.curve.is_empty() and @plate.mesh is none { return tones }
  Planes.by(_ => Plane.unknown())
}

// Turns ceilings that are at most `tone_slack` over a tile's tones into ones over its coverages.
// Returns their slack, and with a mesh, the pixels that may be lighter than that.
inline fn Press.adjust_roughly(
  self,
  block: Block,
  tile: Tile,
  tone_slack: u16,
  edit ceilings: Rows,
  scene: ProofOnly<Scene>,
) -> (u16, Bits?) {
  proved require @draws(scene, block), scene.is_over_tones(tile, block.rows, ceilings, tone_slack)

  claim if result.1 is some(may_be_lighter) {
    scene.is_over_held(tile, block.rows, ceilings, result.0, may_be_lighter)
  } else {
    @plate.mesh is none and scene.is_over_corrected(tile, block.rows, ceilings, result.0)
  }

  slack = @correct(block, tone_slack, edit ceilings, scene, proof_only(tile))
  mesh = @plate.mesh else return (slack, none)
  (slack, @hold(mesh, block, tile, slack, edit ceilings, scene))
}

// Turns a tile's tones into its coverages.
inline fn Press.adjust_exactly(
  self,
  block: Block,
  tile: Tile,
  edit tones: Rows,
  scene: ProofOnly<Scene>,
) {
  proved require @draws(scene, block), scene.is_over_tones(tile, block.rows, tones, 0)

  claim every row in 0..block.rows {
    every k in 0..side { tones[row][k] == scene.coverage_at(tile, row, k) }
  }

  if @curve is some(curve) { curve.correct(edit tones[..block.rows]) }
  if @plate.mesh is some(mesh) { _ = @hold(mesh, block, tile, 0, edit tones, scene) }
}

// Turns the tones of pixels that needn't be side by side into their coverages.
inline fn Press.adjust_points(self, points: Points, edit tones: [Tone; max_points]) {
  claim every at in 0..max_points {
    tones[at] == @plate.coverage((old tones)[at], points.xs[at], points.ys[at])
  }

  if @curve is some(curve) {
    for at in 0..max_points { tones[at] = curve.coverage(tones[at]) }
  }

  if @plate.mesh is some(mesh) { mesh.hold_points(@plate.screen, points, edit tones) }
}

// Corrects a tile's ceilings for any curve, and returns their new slack.
inline fn Press.correct(
  self,
  block: Block,
  slack: u16,
  edit ceilings: Rows,
  scene: ProofOnly<Scene>,
  tile: ProofOnly<Tile>,
) -> u16 {
  proved require @draws(scene, block), scene.is_over_tones(tile, block.rows, ceilings, slack)

  claim scene.is_over_corrected(tile, block.rows, ceilings, result)

  curve = @curve else return slack
  corrected = curve.correct_roughly(slack, edit ceilings[..block.rows])
  prove every row in 0..block.rows {
    every k in 0..side {
      coverage = scene.corrected_at(tile, row, k)
      coverage <= ceilings[row][k] <= min(coverage + corrected, solid)
    }
  } by {
    unfold curve.curve.is_corrected((old ceilings)[row][k], slack, ceilings[row][k], corrected)
  }

  corrected
}

// Holds a tile's ceilings to the plate's mesh, and returns the pixels that may be lighter.
inline fn Press.hold(
  self,
  mesh: Mesh,
  block: Block,
  tile: Tile,
  slack: u16,
  edit ceilings: Rows,
  scene: ProofOnly<Scene>,
) -> Bits {
  proved require @draws(scene, block), @plate.mesh == mesh
  proved require scene.is_over_corrected(tile, block.rows, ceilings, slack)

  claim scene.is_over_held(tile, block.rows, ceilings, slack, result)

  x = block.x + tile * side
  mesh.hold(@plate.screen, x, block.y, slack, edit ceilings[..block.rows])
}
