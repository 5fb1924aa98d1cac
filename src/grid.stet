// Finds each pixel's cell and its place in that cell, with a row of a tile in 16-bit lanes.
//
// A pixel's phase is the least in its tile, plus an offset that's the same in every tile. So the
// offsets are in tables, and the few cells that a tile touches are each hashed only once.
part proofs/grid

import masks
import cpu/simd512
import ./geometry { max_pixels }
import ./screen { Phase, Screen, cell, dither_of, phases_are_linear }
import ./tile {
  BlockBits, Lane, Row, Rows, Start, Tile, Tiles, block_tiles, has, look_up, per_lane, per_pixel,
  same_except, side, take_tile,
}

// Half of a cell, as a place. Places are in 65,536ths of a cell.
pub const half: u16 = 32_768

// A bit for each place.
type Places = [u64; 1024]

inline fn has_place(set: Places, place: u16) -> Bool {
  ((set[place / 64] >> (place % 64)) & 1) == 1
}

fn add_place(edit set: Places, place: u16) {
  claim every other: u16 {
    has_place(set, other) == (other == place or has_place(old set, other))
  }

  set[place / 64] |= u64(1) << (place % 64)
}

// The offsets of a tile's pixels along one of the grid's two axes.
type OffsetTable {
  least: Int,          // the least phase in a tile, from that of its top left pixel
  places: Rows,        // each offset's place in a cell, rounded down
  is_a_place: Places,  // the values in `places`
}

// Each cell that a tile may touch has a lane in a row, with v counting fastest. There's one more
// along v, which lines need.
pub type Grid {
  u: OffsetTable,
  v: OffsetTable,
  lanes: Rows,  // the lane of each offset's whole cells
  lane_columns: [u32; side],
  lane_rows: [u32; side],
  lanes_per_column: u16,
  lane_count: Size,
  pub readonly screen: Screen,
}
  claim @is_laid_out()
  claim is_gentle(@screen.step.u, @screen.step.v)

// How far a pixel's phase is above the least in its tile.
fn offset(per_column: Int, per_row: Int, row: Lane, k: Lane) -> Int {
  claim result == offset_of(per_column, per_row, row, k)

  k * per_column + row * per_row - (side - 1) * (min(per_column, 0) + min(per_row, 0))
}

fn OffsetTable.new(per_column: Int, per_row: Int) -> OffsetTable {
  proved require is_gentle(per_column, per_row)

  claim result.is_of(per_column, per_row)

  places = per_pixel((row, k) => u16.wrap(offset(per_column, per_row, row, k) >> 16))
  OffsetTable { least: -offset(per_column, per_row, 0, 0), places, is_a_place: set_of(places) }
}

fn set_of(places: Rows) -> Places {
  claim every row in 0..side {
    every k in 0..side { has_place(result, places[row][k]) }
  }

  var set: Places = [0; 1024]
  for row in 0..side {
    for k in 0..side { add_place(edit set, places[row][k]) }
  }

  set
}

// Returns none if a tile could touch too many cells, which may be so if they're under 11 pixels
// wide.
pub fn Grid.of(screen: Screen) -> Grid? {
  claim if result is some(grid) { grid.screen == screen }

  Phase { u, v } = screen.step
  columns = (side - 1) * (u.abs() + v.abs()) / cell + 2
  rows = columns + 1
  if columns * rows > side { return none }
  Grid {
    u: OffsetTable(u, -v),
    v: OffsetTable(v, u),
    lanes: per_pixel(
      (row, k) => u16((offset(u, -v, row, k) >> 32) * rows + (offset(v, u, row, k) >> 32))
    ),
    lane_columns: per_lane(u32(0), k => u32(k / rows)),
    lane_rows: per_lane(u32(0), k => u32(k % rows)),
    lanes_per_column: u16(rows),
    lane_count: columns * rows,
    screen,
  }
}

// What a site was found for: a tile's top left pixel, and how its places and cells are counted.
pub data Siting { x: Int, y: Int, is_turned: Bool, is_by_gaps: Bool }

// Where a tile lies on the grid.
pub type Site {
  pub readonly siting: ProofOnly<Siting> =
    proof_only(Siting { x: 0, y: 0, is_turned: false, is_by_gaps: false }),

  // For dots: what each cell adds to an offset's place, to make it the place from the cell's dot.
  shifts_u: Row = [0; side],
  shifts_v: Row = [0; side],

  // For lines: the high half of each cell's dither, and what all of them add along v.
  dithers: Row = [0; side],
  line_shift: u16 = 0,

  // An offset whose place is above one of these reaches one cell further along that axis.
  last_u: u16 = 0,
  last_v: u16 = 0,
}

pub type Sites = [Site; block_tiles]

pub fn blank_sites() -> Sites { [Site {}; block_tiles] }

// The lanes that are hashed at a time, which for a coarse screen is all that there are.
const hashed_lanes = side / 2

// Finds the sites of some tiles of the block at x and y. In those that are `turned`, places are
// from the middle of a hole or a gap. A line screen's cells are its gaps', except in `by_lines`.
pub simd fn Grid.find_sites(
  self,
  x: Start,
  y: Start,
  tiles: Tiles,
  turned: Tiles,
  by_lines: Tiles,
  edit sites: Sites,
) {
  claim every tile in 0..block_tiles {
    if has(tiles, tile) {
      @fits(sites[tile]) and sites[tile].siting == @siting(x, y, tile, turned, by_lines)
    }
  }

  simd512.enable()
  var left = tiles
  while left != 0 {
    invariant every tile in 0..block_tiles {
      if has(tiles, tile) and not has(left, tile) {
        @fits(sites[tile]) and sites[tile].siting == @siting(x, y, tile, turned, by_lines)
      }
    }

    tile = take_tile(edit left)
    is_by_gaps = (@screen.dot is :line) & (not has(by_lines, tile))
    @find_site(
      Siting { x: x + tile * side, y, is_turned: has(turned, tile), is_by_gaps },
      edit sites[tile],
    )
  }
}

pub spec fn Grid.siting(
  self,
  x: Start,
  y: Start,
  tile: Tile,
  turned: Tiles,
  by_lines: Tiles,
) -> Siting {
  is_by_gaps = @screen.dot is :line and not has(by_lines, tile)
  Siting { x: x + tile * side, y, is_turned: has(turned, tile), is_by_gaps }
}

inline fn Grid.find_site(self, siting: Siting, edit site: Site) {
  proved require siting.is_in_range()

  claim @fits(site) and site.siting == siting

  site.siting = proof_only(siting)
  corner = @screen.phase_at(u32(siting.x), u32(siting.y))
  least = Phase { u: corner.u +% @u.least, v: corner.v +% @v.least }
  u = least.u +% cell / 2
  v = least.v +% (if siting.is_by_gaps { 0 } else { cell / 2 })
  turn = if siting.is_turned { half } else { 0 }
  (site.last_u, site.last_v) = (~u16.wrap(u >> 16), ~u16.wrap(v >> 16))
  site.line_shift = u16.wrap(least.v >> 16) +% turn
  prove least == @least_at(siting)
  for first in 0..side by hashed_lanes {
    if first >= @lane_count { break }
    var bits = [u32(0); hashed_lanes]
    for k in 0..hashed_lanes {
      invariant every j in 0..k { bits[j] == @bits_at(siting, first + j) }

      bits[k] = screen.dither(
        @screen.dot,
        u32.wrap(u >> 32) +% @lane_columns[first + k],
        u32.wrap(v >> 32) +% @lane_rows[first + k],
      )
    }

    if @screen.dot is :line {
      for k in 0..hashed_lanes { site.dithers[first + k] = u16.wrap(bits[k] >> 16) }
      continue
    }

    // Adding 1 makes up for rounding down both the shift and the offset.
    for k in 0..hashed_lanes {
      (moved_u, moved_v) = @screen.moved(least, bits[k])
      site.shifts_u[first + k] = u16.wrap(moved_u >> 16) +% (turn +% 1)
      site.shifts_v[first + k] = u16.wrap(moved_v >> 16) +% (turn +% 1)
    }
  }
}

// The lane of a pixel's cell.
pub inline fn Grid.lane(self, site: Site, row: Int, k: Int) -> u16 {
  whole = @lanes[row][k]
  across = if @u.places[row][k] > site.last_u { whole +% @lanes_per_column } else { whole }
  if @v.places[row][k] > site.last_v { across +% 1 } else { across }
}

// A pixel's place from the center of its cell's dot, along u and v. Each is within 1 of the exact
// one.
pub inline fn Grid.from_dot(self, site: Site, row: Int, k: Int) -> (i16, i16) {
  lane = @lane(site, row, k)
  (
    i16.wrap(@u.places[row][k] +% look_up(site.shifts_u, lane)),
    i16.wrap(@v.places[row][k] +% look_up(site.shifts_v, lane)),
  )
}

// A pixel's place from the middle of the nearest line. It's within 2 of the exact one.
pub inline fn Grid.from_line(self, site: Site, row: Int, k: Int) -> i16 {
  i16.wrap(@v.places[row][k] +% site.line_shift)
}

// True if a rough distance is within `error` of an exact place's. If it's turned, it's from the
// edge of the cell and not from its center.
pub spec fn is_near(distance: Int, exact: Int, is_turned: Bool, error: Int) -> Bool {
  wanted = if is_turned { cell / 2 - exact.abs() } else { exact.abs() }
  -error * 65_536 <= distance * 65_536 - wanted <= error * 65_536
}

// True if a pixel is so near to a cell's edge that `lane` may be wrong.
pub spec fn Grid.is_at_edge(self, site: Site, row: Lane, k: Lane) -> Bool {
  @u.places[row][k] == site.last_u or @v.places[row][k] == site.last_v
}

pub inline fn Site.line_dithers(self) -> Row { @dithers }

simd fn OffsetTable.mark_place(self, place: u16, tile: Tile, edit marked: BlockBits) {
  claim every row in 0..side {
    every k in 0..side {
      has_bit(marked[row][tile], k)
        == (has_bit((old marked)[row][tile], k) or @places[row][k] == place)
    }
  }

  claim same_except(marked, old marked, tile)

  for row in 0..side {
    marked[row][tile] |= masks.bitmask_x32(k => @places[row][k] == place)
  }
}

// Marks the pixels that are so near to a cell's edge that `lane` may be wrong. Few tiles have one.
pub inline fn Grid.mark_edges(self, site: Site, tile: Tile, edit marked: BlockBits) {
  claim every row in 0..side {
    every k in 0..side {
      has_bit(marked[row][tile], k)
        == (has_bit((old marked)[row][tile], k) or @is_at_edge(site, row, k))
    }
  }

  claim same_except(marked, old marked, tile)

  if has_place(@u.is_a_place, site.last_u) { @u.mark_place(site.last_u, tile, edit marked) }
  if has_place(@v.is_a_place, site.last_v) { @v.mark_place(site.last_v, tile, edit marked) }
}
