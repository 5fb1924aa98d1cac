// Draws a plate, which gives the rows of that ink's sheet.
//
// This file goes through a strip a block at a time, and each step has a part in press/:
//
// 1. painting finds a plane that's near each tile's tones, and paints the tiles that need more.
// 2. adjusting turns tones into coverages, by the plate's curve (its nudge and gain) and its mesh.
// 3. screening compares those with the screen's thresholds, which leaves a few pixels unsure.
// 4. queue works those pixels out exactly.
// 5. storing puts the block's pixels in the strip.
part press/painting, press/adjusting, press/screening, press/queue, press/storing
part proofs/press
part proofs/press_adjusting
part proofs/press_blocks
part proofs/press_points
part proofs/press_strips

import masks
import cpu/simd512
import ./cover { Area, Cover, Layer, Piece, piece_is_its_layer, skipped_layers_dont_show }
import ./curve { CurveTable }
import ./fill { Fill, over }
import ./geometry { Extent }
import ./grid { Site, Sites }
import ./mesh { Mesh }
import ./plane { Ceiling, Ceilings, Plane, Planes, endless_slack, unknown }
import ./plate { Plate, tone_after }
import ./rough {
  RoughScreen, Spots, Verdict, Verdicts, dark_spots_have_ink, doubted_ink_is_right, max_ceiling,
}

import ./tile {
  Bits, BlockBits, Lane, Points, Rows, Start, Tile, Tiles, block_tiles, block_width, full_row, has,
  max_points, side, take_tile,
}
import ./tone { Tone, solid }

// A plate that's ready to draw.
pub type Press { pub readonly plate: read Plate, rough: RoughScreen?, curve: CurveTable? }
  claim if @rough is some(rough) { rough.grid.screen == @plate.screen }
  claim if @curve is some(lookup) { @plate.curve == lookup.curve } else { @plate.curve.is_empty() }

pub fn Press.new(plate: Plate) -> Press {
  claim result.plate == plate

  Press {
    plate,
    rough: RoughScreen.of(plate.screen),
    curve: if plate.curve.is_empty() { none } else { CurveTable(plate.curve) },
  }
}

pub fn words_per_row(width: Extent) -> Int { width.ceil_div(side) }

// The block of a cover that's being drawn. Only its first tiles and rows may be on the sheet.
data Block { number: Int, x: Start, y: Start, tiles: Int, rows: Int }

// Space that each block of a strip uses in turn.
type Scratch { tones: Rows, sites: Sites, verdicts: Verdicts, inked: BlockBits, unsure: BlockBits }

// Leaves a block's pixels in `scratch.inked`.
fn Press.draw_block(
  self,
  cover: Cover,
  block: Block,
  edit coats: List<Coat>,
  edit scratch: Scratch,
) {
  spec scene = @scene(cover, block)
  proved require @can_draw(cover, block)

  claim every row in 0..block.rows {
    every tile in 0..block.tiles { scene.is_drawn(tile, row, scratch.inked[row][tile]) }
  }

  survey = @survey(cover, block, edit coats)
  screened = u16((1 << block.tiles) - 1) & ~(survey.clear | survey.solid)
  var turned: Tiles = 0
  if @rough is some(rough) {
    turned = @screen_roughly(rough, cover, block, screened, survey.tones, coats, edit scratch)
  } else {
    @screen_exactly(cover, block, screened, coats, edit scratch)
  }

  spec verdicts = scratch.verdicts
  scratch.verdicts.read(screened, survey.solid | turned, edit scratch.inked, edit scratch.unsure)
  spec sure = scratch.inked
  @settle_all(cover, block, scratch.unsure, edit scratch.inked)
  prove every row in 0..block.rows {
    every tile in 0..block.tiles { scene.is_drawn(tile, row, scratch.inked[row][tile]) }
  } by {
    word_is_drawn(
      scene,
      survey,
      screened,
      turned,
      verdicts.at(tile, row),
      sure,
      scratch.unsure[row][tile],
      scratch.inked,
      tile,
      row,
    )
  }
}

// A strip's pixel. Each row takes `words_per_row` words, and column x is bit x % 32 of word x / 32.
pub spec fn is_inked(words: [u32], width: Extent, x: Int, row: Int) -> Bool {
  has_bit(words.get(row * words_per_row(width) + x / side) else 0, x % side)
}

// Draws the rows of a strip, which is at most a tile high. The bits after the last column are
// clear.
pub fn Press.draw_strip(self, width: Extent, top: Start, edit cover: Cover, edit words: [u32]) {
  require words.size <= side * words_per_row(width), cover.layers.size == @plate.fills.size

  claim cover.layers == old cover.layers
  claim every row in 0..words.size / words_per_row(width) {
    every x in 0..words_per_row(width) * side {
      is_inked(words, width, x, row) == (x < width and @plate.inks(cover.layers, x, top + row))
    }
  }

  stride = words_per_row(width)
  rows = words.size / stride
  blank: BlockBits = [[0; block_tiles]; side]
  var scratch = Scratch {
    tones: [[0; side]; side],
    sites: grid.blank_sites(),
    verdicts: Verdicts(),
    inked: blank,
    unsure: blank,
  }

  var coats = List<Coat>(), done = 0
  while done < stride {
    invariant @has_drawn(cover.layers, top, stride, words, done)

    cover.find(done * side, top, (stride - done).ceil_div(block_tiles))
    spec first = done
    for number in 0..cover.block_count() {
      invariant done == min(first + number * block_tiles, stride)

      tiles = min(block_tiles, stride - done)
      block = Block { number, x: done * side, y: top, tiles, rows }
      @draw_block(cover, block, edit coats, edit scratch)
      spec before = copy words
      store(scratch.inked, block, stride, edit words)
      proof block_is_drawn(self, cover, block, scratch.inked, stride, before, words, done)
      done += tiles
    }
  }

  spec drawn = copy words
  trim(width, edit words)
  prove every row in 0..rows {
    every x in 0..stride * side {
      is_inked(words, width, x, row) == (x < width and @plate.inks(cover.layers, x, top + row))
    }
  } by {
    pixel_is_in_place(self, cover.layers, width, top, drawn, words, row, x)
  }
}
