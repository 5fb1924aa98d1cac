// Draws a plate, which gives the rows of that ink's sheet.
import masks
import ./cover { Cover }
import ./fill { Fill }
import ./geometry { Extent }
import ./plane { Plane }
import ./plate { Plate }
import ./rough { RoughScreen, Spots, Verdict }
import ./screen { Screen }
import ./tile { Bits, Rows, Start, full_row, side }
import ./tone { Tone, solid }

// A plate that's ready to draw.
pub type Press { screen: Screen, fills: [Fill], rough: RoughScreen? }

pub fn Press.new(plate: Plate) -> Press {
  Press { screen: plate.screen, fills: plate.fills, rough: RoughScreen.of(plate.screen) }
}

pub fn words_per_row(width: Extent) -> Int { width.ceil_div(side) }

// Works out the tone and the threshold of each pixel in a tile's first rows.
fn Press.draw_exactly(self, cover: Cover, tile: Int, rows: Int, edit inked: Bits) {
  x = cover.left + tile * side
  var tones: Rows = [[0; side]; side]
  cover.each_piece(tile, piece => {
    @fills[piece.layer].paint(x, cover.top, cover.mask(piece), piece.overprints, edit tones[..rows])
  })

  for row in 0..rows {
    inked[row] = @screen.ink_run(u32(x), u32(cover.top + row), tones[row])
  }
}

fn Press.tone_at(self, cover: Cover, tile: Int, k: Int, row: Int) -> Tone {
  var tone: Tone = 0
  cover.each_piece(tile, piece => if ((cover.mask(piece)[row] >> k) & 1) == 1 {
    wanted = @fills[piece.layer].tone_at(cover.left + tile * side + k, cover.top + row)
    tone = if piece.overprints { max(tone, wanted) } else { wanted }
  })

  tone
}

// Past this many, it's quicker to work out a whole tile than to take its pixels one at a time.
const max_unsure = 64

// Works out the pixels that a rough screen left unsure.
simd fn Press.settle(self, cover: Cover, tile: Int, edit verdict: Verdict) {
  var rows = masks.bitmask_x32(row => verdict.unsure[row] != 0)
  if rows.count_ones() > side / 4 and verdict.unsure.sum(row => row.count_ones()) > max_unsure {
    return @draw_exactly(cover, tile, side, edit verdict.inked)
  }

  while rows != 0 {
    row = rows.trailing_zeros()
    k = verdict.unsure[row].trailing_zeros()
    tone = @tone_at(cover, tile, k, row)
    is_inked = @screen.inks(u32(cover.left + tile * side + k), u32(cover.top + row), tone)
    verdict.inked[row] = (verdict.inked[row] & ~(u32(1) << k)) | (u32(is_inked) << k)
    verdict.unsure[row] ^= u32(1) << k
    rows ^= u32(verdict.unsure[row] == 0) << row
  }
}

// Returns the plane of a tile's tones, if its layers come down to one.
inline fn Press.only_plane(self, cover: Cover, tile: Int) -> Plane? {
  var tones = Plane.level(0.0), is_known = true
  cover.each_piece(tile, piece => if is_known {
    if @fills[piece.layer].plane(cover.left + tile * side, cover.top) is some(wanted) {
      if piece.is_whole() and (not piece.overprints or wanted.lowest() >= tones.highest()) {
        tones = wanted
      } else {
        is_known = wanted.highest() <= tones.lowest()
          and (piece.overprints or wanted.lowest() >= tones.highest())
      }
    } else {
      is_known = false
    }
  })

  if is_known { tones } else { none }
}

// Paints a ceiling over each of a tile's tones, and returns the most that any is too high.
fn Press.paint_ceilings(self, cover: Cover, tile: Int, edit ceilings: Rows) -> u16 {
  x = cover.left + tile * side
  var slack: u16 = 0
  cover.each_piece(tile, piece => {
    coloring = @fills[piece.layer]
    if coloring.plane(x, cover.top) is some(tones) {
      slack =
        max(slack, fill.paint_ceiling(tones, cover.mask(piece), piece.overprints, edit ceilings))
    } else {
      coloring.paint(x, cover.top, cover.mask(piece), piece.overprints, edit ceilings)
    }
  })

  slack
}

// How a tile is to be drawn.
type Plan = same(row: u32) | spots(Spots) | layers

inline fn Press.plan(self, cover: Cover, tile: Int) -> Plan {
  tones = @only_plane(cover, tile) else return :layers
  if tones.highest() <= 0.0 { return :same(0) }
  if tones.lowest() >= F64(solid) { return :same(full_row) }
  if @rough?.spots(tones) is some(spots) { :spots(spots) } else { :layers }
}

simd fn Press.plan_tiles(self, cover: Cover, first: Int, edit plans: [Plan]) {
  for at in 0..plans.size { plans[at] = @plan(cover, first + at) }
}

fn Press.draw_tile(
  self,
  cover: Cover,
  tile: Int,
  rows: Int,
  plan: Plan,
  edit ceilings: Rows,
  edit verdict: Verdict,
) {
  if plan is :same(row) { return verdict.inked.fill(row) }
  rough = @rough else return @draw_exactly(cover, tile, rows, edit verdict.inked)
  x = cover.left + tile * side
  if plan is :spots(spots) {
    rough.judge_spots(x, cover.top, spots, edit verdict)
  } else {
    ceilings = [[0; side]; side]
    slack = @paint_ceilings(cover, tile, edit ceilings)
    rough.judge(x, cover.top, ceilings, slack, edit verdict)
  }

  @settle(cover, tile, edit verdict)
}

// Draws the rows of a strip, which is at most a tile high. Each row takes `words_per_row` words, in
// which bit x % 32 of word x / 32 is set if column x is inked. The bits after the last column are
// clear.
pub fn Press.draw_strip(self, width: Extent, top: Start, edit cover: Cover, edit words: [u32]) {
  require words.size <= side * words_per_row(width)

  stride = words_per_row(width)
  rows = words.size / stride
  var done = 0, verdict = Verdict {}, ceilings: Rows = [[0; side]; side], plans = [Plan.layers; 16]
  while done < stride {
    cover.find(done * side, top, stride - done)
    for first in 0..cover.tile_count() by 16 {
      count = min(16, cover.tile_count() - first)
      @plan_tiles(cover, first, edit plans[..count])
      for tile in first..first + count {
        @draw_tile(cover, tile, rows, plans[tile - first], edit ceilings, edit verdict)
        for row in 0..rows { words[row * stride + done + tile] = verdict.inked[row] }
      }
    }

    done += cover.tile_count()
  }

  for row in 1..=rows {
    words[row * stride - 1] &= full_row >> (stride * side - width)
  }
}
