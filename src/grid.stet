// Finds each pixel's cell and its place in that cell, with a row of a tile in 16-bit lanes.
//
// A pixel's phase is the least in its tile, plus an offset that's the same in every tile. So the
// offsets are in tables, and the few cells that a tile touches are each hashed only once.
import masks
import cpu/simd512
import ./screen { Phase, Screen, cell }
import ./tile {
  BlockBits, Row, Rows, Start, Tile, Tiles, block_tiles, has, look_up, per_lane, side,
}

// Half of a cell, as a place. Places are in 65,536ths of a cell.
pub const half: u16 = 32_768

// One of the grid's two axes.
type Axis {
  least: Int,               // the least phase in a tile, from that of its top left pixel
  places: Rows,             // each offset's place in a cell, rounded down
  is_a_place: [u64; 1024],  // a bit for each value in `places`
}

// Each cell that a tile may touch has a lane in a row, with v counting fastest. There's one more
// along v, which lines need.
pub type Grid {
  u: Axis,
  v: Axis,
  lanes: Rows,  // the lane of each offset's whole cells
  lane_columns: [u32; side],
  lane_rows: [u32; side],
  lanes_per_column: u16,
  lane_count: Size,
  screen: Screen,
}

// Also adds the offsets' whole cells to `lanes`, with `stride` lanes for each.
fn Axis.new(per_column: Int, per_row: Int, stride: Int, edit lanes: Rows) -> Axis {
  least = (side - 1) * (min(per_column, 0) + min(per_row, 0))
  var axis = Axis { least, places: [[0; side]; side], is_a_place: [0; 1024] }
  for row in 0..side {
    for k in 0..side {
      offset = k * per_column + row * per_row - least
      place = u16.wrap(offset >> 16)
      axis.places[row][k] = place
      axis.is_a_place[place / 64] |= u64(1) << (place % 64)
      lanes[row][k] += u16((offset >> 32) * stride)
    }
  }

  axis
}

// Returns none if a tile could touch too many cells, which may be so if they're under 11 pixels
// wide.
pub fn Grid.of(screen: Screen) -> Grid? {
  Phase { u, v } = screen.step
  columns = (side - 1) * (u.abs() + v.abs()) / cell + 2
  rows = columns + 1
  if columns * rows > side { return none }
  var lanes: Rows = [[0; side]; side]
  (along_u, along_v) = (Axis(u, -v, rows, edit lanes), Axis(v, u, 1, edit lanes))
  Grid {
    u: along_u,
    v: along_v,
    lanes,
    lane_columns: per_lane(u32(0), k => u32(k / rows)),
    lane_rows: per_lane(u32(0), k => u32(k % rows)),
    lanes_per_column: u16(rows),
    lane_count: columns * rows,
    screen,
  }
}

// Where a tile lies on the grid.
pub type Site {
  // For dots: what each cell adds to an offset's place, to make it the place from the cell's dot.
  shifts_u: Row = [0; side],
  shifts_v: Row = [0; side],

  // For lines: the high half of each cell's dither, and what all of them add along v.
  dithers: Row = [0; side],
  line_shift: u16 = 0,

  // An offset whose place is above one of these reaches one cell further along that axis.
  last_u: u16 = 0,
  last_v: u16 = 0,
}

pub type Sites = [Site; block_tiles]

pub fn blank_sites() -> Sites { [Site {}; block_tiles] }

// The lanes that are hashed at a time, which for a coarse screen is all that there are.
const hashed_lanes = side / 2

// Finds the sites of some tiles of the block at x and y. In those that are `turned`, places are
// from the middle of a hole or a gap. A line screen's cells are its gaps', except in `by_lines`.
pub simd fn Grid.find_sites(
  self,
  x: Start,
  y: Start,
  tiles: Tiles,
  turned: Tiles,
  by_lines: Tiles,
  edit sites: Sites,
) {
  simd512.enable()
  is_line = @screen.dot is :line
  var left = tiles
  while left != 0 {
    tile = left.trailing_zeros()
    left &= left - 1
    edit site = sites[tile]
    corner = @screen.phase_at(u32(x + tile * side), u32(y))
    least = Phase { u: corner.u +% @u.least, v: corner.v +% @v.least }
    u = least.u +% cell / 2
    v = least.v +% (if is_line & (not has(by_lines, tile)) { 0 } else { cell / 2 })
    turn = if has(turned, tile) { half } else { 0 }
    (site.last_u, site.last_v) = (~u16.wrap(u >> 16), ~u16.wrap(v >> 16))
    site.line_shift = u16.wrap(least.v >> 16) +% turn
    for first in 0..side by hashed_lanes {
      if first >= @lane_count { break }
      var bits = [u32(0); hashed_lanes]
      for k in 0..hashed_lanes {
        bits[k] = screen.dither(
          u32.wrap(u >> 32) +% @lane_columns[first + k],
          u32.wrap(v >> 32) +% @lane_rows[first + k],
        )
      }

      if is_line {
        for k in 0..hashed_lanes { site.dithers[first + k] = u16.wrap(bits[k] >> 16) }
        continue
      }

      // Adding 1 makes up for rounding down both the shift and the offset.
      for k in 0..hashed_lanes {
        (moved_u, moved_v) = @screen.moved(least, bits[k])
        site.shifts_u[first + k] = u16.wrap(moved_u >> 16) +% (turn +% 1)
        site.shifts_v[first + k] = u16.wrap(moved_v >> 16) +% (turn +% 1)
      }
    }
  }
}

// The lane of a pixel's cell.
pub inline fn Grid.lane(self, site: Site, row: Int, k: Int) -> u16 {
  whole = @lanes[row][k]
  across = if @u.places[row][k] > site.last_u { whole +% @lanes_per_column } else { whole }
  if @v.places[row][k] > site.last_v { across +% 1 } else { across }
}

// A pixel's place from the center of its cell's dot, along u and v. Each is within 1 of the exact
// one.
pub inline fn Grid.from_dot(self, site: Site, row: Int, k: Int) -> (i16, i16) {
  lane = @lane(site, row, k)
  (
    i16.wrap(@u.places[row][k] +% look_up(site.shifts_u, lane)),
    i16.wrap(@v.places[row][k] +% look_up(site.shifts_v, lane)),
  )
}

// A pixel's place from the middle of the nearest line. It's within 2 of the exact one.
pub inline fn Grid.from_line(self, site: Site, row: Int, k: Int) -> i16 {
  i16.wrap(@v.places[row][k] +% site.line_shift)
}

pub inline fn Site.line_dithers(self) -> Row { @dithers }

inline fn Axis.has_place(self, place: u16) -> Bool {
  ((@is_a_place[place / 64] >> (place % 64)) & 1) == 1
}

simd fn Axis.mark_place(self, place: u16, tile: Tile, edit marked: BlockBits) {
  for row in 0..side {
    marked[row][tile] |= masks.bitmask_x32(k => @places[row][k] == place)
  }
}

// Marks the pixels that are so near to a cell's edge that `lane` may be wrong. Few tiles have one.
pub inline fn Grid.mark_edges(self, site: Site, tile: Tile, edit marked: BlockBits) {
  if @u.has_place(site.last_u) { @u.mark_place(site.last_u, tile, edit marked) }
  if @v.has_place(site.last_v) { @v.mark_place(site.last_v, tile, edit marked) }
}
