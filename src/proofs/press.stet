// Why a block's planes and ceilings are near the tones that its layers give it.
part of press

// A plate, and the block of its layers that's being drawn.
spec data Scene { plate: Plate, area: Area }

spec fn Press.scene(self, cover: Cover, block: Block) -> Scene {
  Scene { plate: @plate, area: cover.area(block.number) }
}

spec fn Scene.is_of(self, cover: Cover, block: Block) -> Bool {
  @area == cover.area(block.number)
    and @plate.fills.size == cover.layers.size
    and @area.x == block.x
    and @area.y == block.y
    and block.x + block_width <= geometry.max_pixels
    and 0 < block.tiles <= block_tiles
    and 0 <= block.rows <= side
}

spec fn Press.can_draw(self, cover: Cover, block: Block) -> Bool {
  @scene(cover, block).is_of(cover, block)
}

// The tone that a layer's fill has at a pixel.
spec fn Scene.wanted(self, layer: Int, tile: Tile, row: Lane, k: Lane) -> Tone {
  if not (0 <= layer < @plate.fills.size) { return 0 }
  @plate.fills[layer].tone_at(@area.x + tile * side + k, @area.y + row)
}

spec fn Scene.tone_after(self, count: Int, tile: Tile, row: Lane, k: Lane) -> Int {
  opaque

  claim 0 <= result <= solid

  if not (0 <= count <= @area.layers.size and @area.layers.size == @plate.fills.size) { return 0 }
  tone_after(@area.layers, @plate.fills, count, @area.x + tile * side + k, @area.y + row)
}

spec fn Scene.tone_at(self, tile: Tile, row: Lane, k: Lane) -> Int {
  @tone_after(@area.layers.size, tile, row, k)
}

spec fn Scene.corrected_at(self, tile: Tile, row: Lane, k: Lane) -> Tone {
  @plate.corrected(Tone(@tone_at(tile, row, k)))
}

// What a pixel's threshold is compared with.
spec fn Scene.coverage_at(self, tile: Tile, row: Lane, k: Lane) -> Tone {
  opaque

  claim if @tone_at(tile, row, k) == 0 or @tone_at(tile, row, k) == solid {
    result == @tone_at(tile, row, k)
  }

  @plate.coverage(Tone(@tone_at(tile, row, k)), @area.x + tile * side + k, @area.y + row)
}

// True if a value is at most `slack` over a pixel's tone after some layers, or if a layer that's
// still to come hides those.
spec fn Scene.is_under(
  self,
  count: Int,
  tile: Tile,
  row: Lane,
  k: Lane,
  value: Int,
  slack: Int,
) -> Bool {
  opaque

  tone = @tone_after(count, tile, row, k)
  count <= @area.base_at(tile, row, k) or tone <= value <= tone + slack
}

proof fn skipping_keeps_tone(
  scene: Scene,
  from: Int,
  to: Int,
  tile: Tile,
  row: Lane,
  k: Lane,
  value: Int,
  slack: Int,
) {
  require 0 <= from <= to <= scene.area.layers.size,
    scene.area.layers.size == scene.plate.fills.size
  require scene.is_under(from, tile, row, k, value, slack)
  require every number in from..to {
    number < scene.area.base_at(tile, row, k)
      or not scene.area.layers[number].shape.covers(
        scene.area.x + tile * side + k,
        scene.area.y + row,
      )
  }

  decreases to - from

  claim scene.is_under(to, tile, row, k, value, slack)

  if from < to {
    skipping_keeps_tone(scene, from, to - 1, tile, row, k, value, slack)
  }
}

// A pixel has no ink until its block's lowest piece.
proof fn paper_is_clear(scene: Scene, lowest: Int, tile: Tile, row: Lane, k: Lane) {
  require 0 <= lowest <= scene.area.layers.size,
    scene.area.layers.size == scene.plate.fills.size,
    scene.area.skips(0, lowest)

  claim scene.is_under(lowest, tile, row, k, 0, 0)

  unfold scene.tone_after(0, tile, row, k)
  skipped_layers_dont_show(scene.area, 0, lowest, tile, row, k)
}

// True if this is a piece of the block, and the next one up is of layer `above`.
spec fn is_below(cover: Cover, block: Block, piece: Piece, above: Int) -> Bool {
  cover.has_piece(block.number, piece)
    and piece.layer < above <= cover.layers.size
    and cover.area(block.number).skips(piece.layer + 1, above)
}

// Painting a piece, with a value that's `top` for its fill, brings a pixel up to the next piece.
proof fn piece_is_painted(
  scene: Scene,
  cover: Cover,
  block: Block,
  piece: Piece,
  above: Int,
  tile: Tile,
  row: Lane,
  k: Lane,
  under: Int,
  slack: Int,
  value: Int,
  more_slack: Int,
) {
  require scene.is_of(cover, block), is_below(cover, block, piece, above), 0 <= slack <= more_slack
  require scene.is_under(piece.layer, tile, row, k, under, slack)
  require scene.is_painted(cover, piece, tile, row, k, piece.overprints, under, value, more_slack)

  claim scene.is_under(above, tile, row, k, value, more_slack)

  piece_is_its_layer(cover, block.number, piece, tile, row, k)

  skipping_keeps_tone(scene, piece.layer + 1, above, tile, row, k, value, more_slack)
}

// True if `value` is what painting a piece over `under` gives, with a tone that's up to `slack` too
// high.
spec fn Scene.is_painted(
  self,
  cover: Cover,
  piece: Piece,
  tile: Tile,
  row: Lane,
  k: Lane,
  overprints: Bool,
  under: Int,
  value: Int,
  slack: Int,
) -> Bool {
  wanted = @wanted(piece.layer, tile, row, k)
  if not cover.paints(piece, tile, row, k) { return value == under }
  over(wanted, under, overprints) <= value <= over(wanted + slack, under, overprints)
}

// No layer is left to hide the last one.
proof fn last_tone_shows(scene: Scene, tile: Tile, row: Lane, k: Lane, value: Int, slack: Int) {
  require scene.is_under(scene.area.layers.size, tile, row, k, value, slack)

  claim scene.tone_at(tile, row, k) <= value <= scene.tone_at(tile, row, k) + slack
}

spec fn Scene.is_admitted(self, count: Int, tile: Tile, row: Lane, k: Lane, plane: Plane) -> Bool {
  opaque

  any tone in 0..solid + 1 {
    plane.admits(row, k, tone) and @is_under(count, tile, row, k, tone, 0)
  }
}

spec fn Scene.is_near_after(self, count: Int, tones: Planes) -> Bool {
  opaque

  every tile in 0..block_tiles {
    every row in 0..side {
      every k in 0..side { @is_admitted(count, tile, row, k, tones.at(tile)) }
    }
  }
}

// True if each tile's plane admits all of its tones.
spec fn Scene.is_near(self, tones: Planes) -> Bool {
  opaque

  every tile in 0..block_tiles {
    every row in 0..side {
      every k in 0..side { tones.at(tile).admits(row, k, @tone_at(tile, row, k)) }
    }
  }
}

// True if each pixel of these tiles has this tone.
spec fn Scene.is_level(self, tiles: Tiles, tone: Int) -> Bool {
  opaque

  every tile in 0..block_tiles {
    every row in 0..side {
      every k in 0..side { not has(tiles, tile) or @tone_at(tile, row, k) == tone }
    }
  }
}

proof fn paper_is_near(scene: Scene, tones: Planes, lowest: Int) {
  require 0 <= lowest <= scene.area.layers.size,
    scene.area.layers.size == scene.plate.fills.size,
    scene.area.skips(0, lowest)
  require every tile in 0..block_tiles { identical(tones.at(tile), Plane.level(0.0)) }

  claim scene.is_near_after(lowest, tones)

  prove every tile in 0..block_tiles {
    every row in 0..side {
      every k in 0..side { scene.is_admitted(lowest, tile, row, k, tones.at(tile)) }
    }
  } by {
    paper_is_clear(scene, lowest, tile, row, k)
  }
}

// Tones are whole numbers, so planes that don't overlap have theirs in the same order.
proof fn planes_keep_order(
  light: Plane,
  dark: Plane,
  row: Lane,
  k: Lane,
  lighter: Int,
  darker: Int,
) {
  require light.admits(row, k, lighter), dark.admits(row, k, darker)

  claim if light.highest() <= dark.lowest() { lighter <= darker }

  plane.admitted_tone_is_in_range(light, row, k, lighter)
  plane.admitted_tone_is_in_range(dark, row, k, darker)
  whole_tones_keep_order(light.highest(), dark.lowest(), lighter, darker)
}

proof fn whole_tones_keep_order(highest: F32, lowest: F32, lighter: Int, darker: Int) {
  require 0 <= lighter <= solid, F64(lighter) - 0.1 <= F64(highest) <= 2e9
  require 0 <= darker <= solid, -2e9 <= F64(lowest) <= F64(darker) + 0.1

  claim if highest <= lowest { lighter <= darker }
}

proof fn painted_plane_admits(
  under: Plane,
  top: Plane,
  piece: Piece,
  tile: Tile,
  row: Lane,
  k: Lane,
  paints: Bool,
  old_tone: Int,
  wanted: Int,
) {
  require under.admits(row, k, old_tone), top.admits(row, k, wanted)
  require has(piece.tiles(), tile) or not paints, paints or not has(piece.part.whole, tile)

  spec tone = if paints { over(wanted, old_tone, piece.overprints) } else { old_tone }
  claim 0 <= tone <= solid, painted(under, top, piece, tile).admits(row, k, tone)

  planes_keep_order(under, top, row, k, old_tone, wanted)
  planes_keep_order(top, under, row, k, wanted, old_tone)
  plane.unknown_plane_admits(under, row, k, Tone(tone))
}

proof fn tone_is_painted(
  scene: Scene,
  cover: Cover,
  block: Block,
  piece: Piece,
  above: Int,
  tile: Tile,
  row: Lane,
  k: Lane,
  under: Plane,
  top: Plane,
  tone: Int,
) {
  require scene.is_of(cover, block),
    is_below(cover, block, piece, above),
    top.admits(row, k, scene.wanted(piece.layer, tile, row, k))

  claim if under.admits(row, k, tone) and scene.is_under(piece.layer, tile, row, k, tone, 0) {
    scene.is_admitted(above, tile, row, k, painted(under, top, piece, tile))
  }

  if under.admits(row, k, tone) and scene.is_under(piece.layer, tile, row, k, tone, 0) {
    (paints, wanted) = (cover.paints(piece, tile, row, k), scene.wanted(piece.layer, tile, row, k))
    after = if paints { over(wanted, tone, piece.overprints) } else { tone }
    painted_plane_admits(under, top, piece, tile, row, k, paints, tone, wanted)
    piece_is_painted(scene, cover, block, piece, above, tile, row, k, tone, 0, after, 0)
  }
}

proof fn pixel_is_painted(
  scene: Scene,
  cover: Cover,
  block: Block,
  piece: Piece,
  above: Int,
  tile: Tile,
  row: Lane,
  k: Lane,
  under: Plane,
  top: Plane,
) {
  require scene.is_of(cover, block),
    is_below(cover, block, piece, above),
    top.admits(row, k, scene.wanted(piece.layer, tile, row, k))
  require scene.is_admitted(piece.layer, tile, row, k, under)

  claim scene.is_admitted(above, tile, row, k, painted(under, top, piece, tile))

  prove every tone in 0..solid + 1 {
    if under.admits(row, k, tone) and scene.is_under(piece.layer, tile, row, k, tone, 0) {
      scene.is_admitted(above, tile, row, k, painted(under, top, piece, tile))
    }
  } by {
    tone_is_painted(scene, cover, block, piece, above, tile, row, k, under, top, tone)
  }
}

// True if these are the planes of a layer's fill.
spec fn Scene.is_near_fill(self, layer: Int, wanted: Planes) -> Bool {
  0 <= layer < @plate.fills.size and every tile in 0..block_tiles {
    @plate.fills[layer].is_near(wanted.at(tile), @area.x + tile * side, @area.y)
  }
}

proof fn fill_is_admitted(
  scene: Scene,
  layer: Int,
  wanted: Planes,
  tile: Tile,
  row: Lane,
  k: Lane,
) {
  require scene.is_near_fill(layer, wanted)

  claim wanted.at(tile).admits(row, k, scene.wanted(layer, tile, row, k))
}

proof fn planes_are_painted(
  scene: Scene,
  cover: Cover,
  block: Block,
  piece: Piece,
  under: Planes,
  wanted: Planes,
  tones: Planes,
  above: Int,
) {
  require scene.is_of(cover, block), is_below(cover, block, piece, above)
  require scene.is_near_after(piece.layer, under), scene.is_near_fill(piece.layer, wanted)
  require every tile in 0..block_tiles {
    identical(tones.at(tile), painted(under.at(tile), wanted.at(tile), piece, tile))
  }

  claim scene.is_near_after(above, tones)

  prove every tile in 0..block_tiles {
    every row in 0..side {
      every k in 0..side { scene.is_admitted(above, tile, row, k, tones.at(tile)) }
    }
  } by {
    pixel_is_painted(
      scene,
      cover,
      block,
      piece,
      above,
      tile,
      row,
      k,
      under.at(tile),
      wanted.at(tile),
    )
  }
}

proof fn last_plane_admits(scene: Scene, tile: Tile, row: Lane, k: Lane, tones: Plane) {
  require scene.is_admitted(scene.area.layers.size, tile, row, k, tones)

  spec tone = scene.tone_at(tile, row, k)
  claim tones.admits(row, k, tone)
  claim if tones.highest() <= 0.0 { tone == 0 }
  claim if tones.lowest() >= F32(solid) { tone == solid }

  plane.admitted_tone_is_in_range(tones, row, k, tone)
  whole_tones_keep_order(tones.highest(), 0.0, tone, 0)
  whole_tones_keep_order(F32(solid), tones.lowest(), solid, tone)
}

// A tile that's skipped as clear has no ink asked for in it, and one that's solid has only full
// strength.
proof fn skipped_tiles_are_level(scene: Scene, survey: Survey) {
  require scene.is_near_after(scene.area.layers.size, survey.tones)
  require every tile in 0..block_tiles {
    has(survey.clear, tile) == (survey.tones.at(tile).highest() <= 0.0)
  }

  require every tile in 0..block_tiles {
    has(survey.solid, tile) == (survey.tones.at(tile).lowest() >= F32(solid))
  }

  claim scene.is_near(survey.tones),
    scene.is_level(survey.clear, 0),
    scene.is_level(survey.solid, solid)

  prove every tile in 0..block_tiles {
    every row in 0..side {
      every k in 0..side {
        tone = scene.tone_at(tile, row, k)
        survey.tones.at(tile).admits(row, k, tone)
          and (not has(survey.clear, tile) or tone == 0)
          and (not has(survey.solid, tile) or tone == solid)
      }
    }
  } by {
    last_plane_admits(scene, tile, row, k, survey.tones.at(tile))
  }
}

// No ceiling that's used has more slack than this.
const most_slack = 830

spec fn Scene.is_under_ceiling(self, layer: Int, tile: Tile, ceiling: Ceiling) -> Bool {
  ceiling.slack == endless_slack
    or ceiling.slack <= most_slack and every row in 0..side {
      every k in 0..side { ceiling.bounds(row, k, @wanted(layer, tile, row, k)) }
    }
}

spec fn Scene.has_ceilings(self, coat: Coat) -> Bool {
  opaque

  every tile in 0..block_tiles {
    @is_under_ceiling(coat.piece.layer, tile, coat.ceilings.at(tile))
  }
}

// The layer of a coat. The one after the last is `end`.
spec fn layer_at(coats: [Coat], at: Int, end: Int) -> Int {
  if 0 <= at < coats.size { coats[at].piece.layer } else { end }
}

// True if the coats have each of the block's pieces that's under layer `end`, in order.
spec fn are_pieces(cover: Cover, block: Block, coats: [Coat], end: Int) -> Bool {
  0 <= end <= cover.layers.size
    and cover.area(block.number).skips(0, layer_at(coats, 0, end))
    and every at in 0..coats.size {
      is_below(cover, block, coats[at].piece, layer_at(coats, at + 1, end))
    }
}

spec fn Scene.has_coats(self, cover: Cover, block: Block, coats: [Coat], end: Int) -> Bool {
  are_pieces(cover, block, coats, end) and every at in 0..coats.size { @has_ceilings(coats[at]) }
}

proof fn fill_is_under_ceiling(scene: Scene, layer: Int, wanted: Planes, tile: Tile) {
  require scene.is_near_fill(layer, wanted)

  spec ceiling = wanted.at(tile).ceiling()
  claim scene.is_under_ceiling(layer, tile, ceiling)

  plane.ceiling_bounds_tone(wanted.at(tile), 0, 0, scene.wanted(layer, tile, 0, 0))
  if ceiling.slack != endless_slack {
    prove every row in 0..side {
      every k in 0..side { ceiling.bounds(row, k, scene.wanted(layer, tile, row, k)) }
    } by {
      fill_is_admitted(scene, layer, wanted, tile, row, k)
    }
  }
}

proof fn coat_is_added(
  scene: Scene,
  cover: Cover,
  block: Block,
  before: [Coat],
  coats: [Coat],
  wanted: Planes,
  above: Int,
) {
  require coats.size == before.size + 1, every at in 0..before.size { coats[at] == before[at] }

  spec coat = coats[before.size]

  require scene.has_coats(cover, block, before, coat.piece.layer),
    is_below(cover, block, coat.piece, above)
  require scene.is_near_fill(coat.piece.layer, wanted)
  require every tile in 0..block_tiles { coat.ceilings.at(tile) == wanted.at(tile).ceiling() }

  claim scene.has_coats(cover, block, coats, above)

  prove every tile in 0..block_tiles {
    scene.is_under_ceiling(coat.piece.layer, tile, coat.ceilings.at(tile))
  } by {
    fill_is_under_ceiling(scene, coat.piece.layer, wanted, tile)
  }
}

// True if no layer under `layer` shows in any of these pixels of a tile.
spec fn is_hidden(area: Area, tile: Tile, pixels: Bits, layer: Int) -> Bool {
  every row in 0..side {
    every k in 0..side {
      not has_bit(pixels[row], k) or layer <= area.base_at(tile, row, k)
    }
  }
}

proof fn opaque_piece_hides(
  cover: Cover,
  block: Int,
  piece: Piece,
  tile: Tile,
  before: Bits,
  mask: Bits,
  after: Bits,
) {
  require cover.has_piece(block, piece),
    not piece.overprints,
    is_hidden(cover.area(block), tile, before, piece.layer)
  require every row in 0..side { after[row] == before[row] | mask[row] }
  require every row in 0..side {
    every k in 0..side { has_bit(mask[row], k) == cover.paints(piece, tile, row, k) }
  }

  claim is_hidden(cover.area(block), tile, after, piece.layer)

  prove every row in 0..side {
    every k in 0..side {
      not has_bit(after[row], k) or piece.layer <= cover.area(block).base_at(tile, row, k)
    }
  } by {
    piece_is_its_layer(cover, block, piece, tile, row, k)
  }
}

// Until a first coat is painted, a tile's tones stand for 0.
spec fn Scene.is_under_rows(
  self,
  count: Int,
  tile: Tile,
  rows: Int,
  is_blank: Bool,
  tones: Rows,
  slack: u16,
) -> Bool {
  opaque

  every row in 0..min(rows, side) {
    every k in 0..side {
      @is_under(count, tile, row, k, if is_blank { 0 } else { tones[row][k] }, slack)
    }
  }
}

proof fn painting_starts_clear(
  scene: Scene,
  cover: Cover,
  block: Block,
  tile: Tile,
  coats: [Coat],
  hidden: Int,
  tones: Rows,
) {
  require scene.is_of(cover, block), are_pieces(cover, block, coats, cover.layers.size)
  require hidden == 0
    or 0 < hidden < coats.size
      and is_hidden(scene.area, tile, [full_row; side], coats[hidden].piece.layer)

  spec layer = layer_at(coats, hidden, cover.layers.size)
  claim scene.is_under_rows(layer, tile, block.rows, true, tones, 0)

  prove every row in 0..side {
    every k in 0..side { scene.is_under(layer, tile, row, k, 0, 0) }
  } by {
    if hidden == 0 { paper_is_clear(scene, layer, tile, row, k) }
  }
}

proof fn coat_misses_tile(
  scene: Scene,
  cover: Cover,
  block: Block,
  piece: Piece,
  tile: Tile,
  is_blank: Bool,
  tones: Rows,
  slack: u16,
  above: Int,
) {
  require scene.is_of(cover, block),
    is_below(cover, block, piece, above),
    not has(piece.tiles(), tile)
  require scene.is_under_rows(piece.layer, tile, block.rows, is_blank, tones, slack)

  claim scene.is_under_rows(above, tile, block.rows, is_blank, tones, slack)

  prove every row in 0..block.rows {
    every k in 0..side {
      scene.is_under(above, tile, row, k, if is_blank { 0 } else { tones[row][k] }, slack)
    }
  } by {
    value = if is_blank { 0 } else { tones[row][k] }
    piece_is_painted(scene, cover, block, piece, above, tile, row, k, value, slack, value, slack)
  }
}

proof fn coat_is_painted(
  scene: Scene,
  cover: Cover,
  block: Block,
  piece: Piece,
  tile: Tile,
  was_blank: Bool,
  before: Rows,
  cleared: Rows,
  tones: Rows,
  slack: u16,
  own_slack: u16,
  above: Int,
) {
  require scene.is_of(cover, block), is_below(cover, block, piece, above)
  require scene.is_under_rows(piece.layer, tile, block.rows, was_blank, before, slack)
  require cleared
    == if was_blank and not has(piece.part.whole, tile) { [[0; side]; side] } else { before }
  require every row in 0..block.rows {
    every k in 0..side {
      scene.is_painted(
        cover,
        piece,
        tile,
        row,
        k,
        piece.overprints and not was_blank,
        cleared[row][k],
        tones[row][k],
        own_slack,
      )
    }
  }

  claim scene.is_under_rows(above, tile, block.rows, false, tones, max(slack, own_slack))

  prove every row in 0..block.rows {
    every k in 0..side {
      scene.is_under(above, tile, row, k, tones[row][k], max(slack, own_slack))
    }
  } by {
    piece_is_painted(
      scene,
      cover,
      block,
      piece,
      above,
      tile,
      row,
      k,
      if was_blank { 0 } else { before[row][k] },
      slack,
      tones[row][k],
      max(slack, own_slack),
    )
  }
}

proof fn painting_ends(
  scene: Scene,
  tile: Tile,
  rows: Int,
  is_blank: Bool,
  tones: Rows,
  slack: u16,
) {
  require rows <= side,
    scene.is_under_rows(scene.area.layers.size, tile, rows, is_blank, tones, slack)

  claim every row in 0..rows {
    every k in 0..side {
      scene.tone_at(tile, row, k)
        <= (if is_blank { 0 } else { tones[row][k] })
        <= scene.tone_at(tile, row, k) + slack
    }
  }
}
