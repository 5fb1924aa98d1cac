// Paints a block's layers in order: as a plane for each tile, or pixel by pixel in one tile.
part of press

// A piece, with the ceilings of its tones.
type Coat { piece: Piece, ceilings: Ceilings }

// Returns the plane of a tile's tones once a layer has been painted on it, if that's still one
// plane.
inline fn painted(under: Plane, over: Plane, piece: Piece, tile: Tile) -> Plane {
  (is_darker, is_lighter) = (over.lowest() >= under.highest(), over.highest() <= under.lowest())
  replaces = has(piece.part.whole, tile) & (is_darker | (not piece.overprints))
  leaves = (not has(piece.tiles(), tile)) | (is_lighter & (is_darker | piece.overprints))
  if replaces {
    over
  } else {
    Plane { ..under, error: if leaves { under.error } else { unknown } }
  }
}

// The planes of a block's tones, and the tiles that are all clear or all solid.
type Survey { tones: Planes, clear: Tiles, solid: Tiles }

// Also lists the coats that the tones come from.
simd fn Press.survey(self, cover: Cover, block: Block, edit coats: List<Coat>) -> Survey {
  spec scene = @scene(cover, block)
  proved require @can_draw(cover, block)

  claim scene.has_coats(cover, block, coats, cover.layers.size), scene.is_near(result.tones)
  claim scene.is_level(result.clear, 0), scene.is_level(result.solid, solid)

  simd512.enable()
  var tones = Planes.by(_ => Plane.level(0.0))
  coats.clear()
  var next = cover.lowest(block.number)
  proof paper_is_near(scene, tones, cover.layer_of(next))
  while next is some(piece) {
    invariant next is not some(one) or cover.has_piece(block.number, one)
    invariant scene.has_coats(cover, block, coats, cover.layer_of(next))
    invariant scene.is_near_after(cover.layer_of(next), tones)

    spec (coats_before, under) = (coats, tones)
    wanted = @plate.fills[piece.layer].planes(block.x, block.y)
    coats.push(Coat { piece, ceilings: wanted.ceilings() })
    tones = Planes.by(tile => painted(tones.at(tile), wanted.at(tile), piece, tile))
    next = cover.above(piece, proof_only(block.number))
    proof coat_is_added(scene, cover, block, coats_before, coats, wanted, cover.layer_of(next))
    proof planes_are_painted(scene, cover, block, piece, under, wanted, tones, cover.layer_of(next))
  }

  survey = Survey {
    clear: masks.bitmask_x16(tile => tones.at(tile).highest() <= 0.0),
    solid: masks.bitmask_x16(tile => tones.at(tile).lowest() >= F32(solid)),
    tones,
  }

  proof skipped_tiles_are_level(scene, survey)
  survey
}

// Returns the number of coats at the bottom that those above them hide, between them, in a tile.
// That's only worth finding out if there are many.
simd fn hidden_coats(cover: Cover, block: ProofOnly<Block>, tile: Tile, coats: [Coat]) -> Size {
  proved require are_pieces(cover, block, coats, cover.layers.size)

  claim result == 0
    or result < coats.size
      and is_hidden(cover.area(block.number), tile, [full_row; side], coats[result].piece.layer)

  spec area = cover.area(block.number)
  var hidden: Bits = [0; side]
  for at, coat in reverse coats {
    invariant is_hidden(area, tile, hidden, layer_at(coats, at, cover.layers.size))

    if coat.piece.overprints or not has(coat.piece.tiles(), tile) { continue }
    mask = cover.mask(coat.piece, tile)
    spec before = hidden
    for row in 0..side { hidden[row] |= mask[row] }
    proof opaque_piece_hides(cover, block.number, coat.piece, tile, before, mask, hidden)
    if masks.bitmask_x32(row => hidden[row] != full_row) == 0 { return at }
  }

  0
}

// Paints a coat on a tile, and returns the most that any of its own tones is too high.
inline fn Press.paint_coat(
  self,
  cover: Cover,
  block: Block,
  tile: Tile,
  coat: Coat,
  overprints: Bool,
  may_estimate: Bool,
  edit tones: Rows,
) -> u16 {
  spec scene = @scene(cover, block)
  proved require @can_draw(cover, block), scene.has_ceilings(coat), has(coat.piece.tiles(), tile)

  claim result <= most_slack, may_estimate or result == 0
  claim every row in 0..block.rows {
    every k in 0..side {
      scene.is_painted(
        cover,
        coat.piece,
        tile,
        row,
        k,
        overprints,
        (old tones)[row][k],
        tones[row][k],
        result,
      )
    }
  }

  (ceiling, mask) = (coat.ceilings.at(tile), cover.mask(coat.piece, tile))

  if ceiling.slack == 0 or (may_estimate and ceiling.slack != endless_slack) {
    fill.paint_ceiling(ceiling, mask, overprints, edit tones)
    return ceiling.slack
  }

  @plate.fills[coat.piece.layer].paint(
    block.x + tile * side,
    block.y,
    mask,
    overprints,
    edit tones[..block.rows],
  )
  0
}

// Paints a ceiling over each of a tile's tones, and returns the most that any is too high. That's 0
// unless `may_estimate`.
fn Press.paint(
  self,
  cover: Cover,
  block: Block,
  tile: Tile,
  coats: [Coat],
  may_estimate: Bool,
  edit tones: Rows,
) -> u16 {
  spec scene = @scene(cover, block)
  proved require @can_draw(cover, block), scene.has_coats(cover, block, coats, cover.layers.size)

  claim result <= most_slack, may_estimate or result == 0
  claim every row in 0..block.rows {
    every k in 0..side {
      scene.tone_at(tile, row, k) <= tones[row][k] <= scene.tone_at(tile, row, k) + result
    }
  }

  var slack: u16 = 0, is_first = true
  hidden = if coats.size < side { 0 } else { hidden_coats(cover, proof_only(block), tile, coats) }
  proof painting_starts_clear(scene, cover, block, tile, coats, hidden, tones)
  for at in hidden..coats.size {
    invariant scene.is_under_rows(
      layer_at(coats, at, cover.layers.size),
      tile,
      block.rows,
      is_first,
      tones,
      slack,
    )

    coat = coats[at]
    spec (above, before, was_first, slack_before) =
      (layer_at(coats, at + 1, cover.layers.size), tones, is_first, slack)
    if not has(coat.piece.tiles(), tile) {
      proof coat_misses_tile(scene, cover, block, coat.piece, tile, is_first, tones, slack, above)
      continue
    }

    // A first coat that fills the tile has nothing under it, so the old tones needn't be cleared.
    if is_first and not has(coat.piece.part.whole, tile) { tones = [[0; side]; side] }
    spec cleared = tones
    own_slack = @paint_coat(
      cover,
      block,
      tile,
      coat,
      coat.piece.overprints and not is_first,
      may_estimate,
      edit tones,
    )
    (slack, is_first) = (max(slack, own_slack), false)
    proof coat_is_painted(
      scene, cover, block, coat.piece, tile, was_first, before, cleared, tones, slack_before,
      own_slack, above,
    )
  }

  proof painting_ends(scene, tile, block.rows, is_first, tones, slack)
  if is_first { tones = [[0; side]; side] }
  slack
}
