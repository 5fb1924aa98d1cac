// What a grid's tables and a site hold, and why they give each pixel nearly its exact place.
part of grid

// True if a tile is less than four cells across.
spec fn is_gentle(per_column: Int, per_row: Int) -> Bool {
  (side - 1) * (per_column.abs() + per_row.abs()) < 4 * cell
}

spec fn least_of(per_column: Int, per_row: Int) -> Int {
  (side - 1) * (min(per_column, 0) + min(per_row, 0))
}

spec fn offset_of(per_column: Int, per_row: Int, row: Lane, k: Lane) -> Int {
  opaque

  claim 0 <= result <= (side - 1) * (per_column.abs() + per_row.abs())

  k * per_column + row * per_row - least_of(per_column, per_row)
}

spec fn OffsetTable.is_of(self, per_column: Int, per_row: Int) -> Bool {
  @least == least_of(per_column, per_row) and every row in 0..side {
    every k in 0..side {
      @places[row][k] == u16.wrap(offset_of(per_column, per_row, row, k) >> 16)
        and has_place(@is_a_place, @places[row][k])
    }
  }
}

spec fn Grid.is_laid_out(self) -> Bool {
  opaque

  Phase { u, v } = @screen.step
  rows = Int(@lanes_per_column)
  is_gentle(u, v)
    and rows == (side - 1) * (u.abs() + v.abs()) / cell + 3
    and @lane_count == (rows - 1) * rows
    and @u.is_of(u, -v)
    and @v.is_of(v, u)
    and (every lane in 0..side {
      @lane_columns[lane] == lane / rows and @lane_rows[lane] == lane % rows
    })
    and every row in 0..side {
      every k in 0..side {
        @lanes[row][k] == (offset_of(u, -v, row, k) >> 32) * rows + (offset_of(v, u, row, k) >> 32)
      }
    }
}

spec fn Siting.is_in_range(self) -> Bool { 0 <= @x < 2 * max_pixels and 0 <= @y < max_pixels }

// The least phase in a tile.
spec fn Grid.least_at(self, siting: Siting) -> Phase {
  corner = @screen.phase_of(siting.x, siting.y)
  Phase { u: corner.u +% @u.least, v: corner.v +% @v.least }
}

// That phase, counted from the edge of a cell.
spec fn Grid.start_at(self, siting: Siting) -> Phase {
  least = @least_at(siting)
  Phase { u: least.u +% cell / 2, v: least.v +% (if siting.is_by_gaps { 0 } else { cell / 2 }) }
}

// The dither of a lane's cell.
spec fn Grid.bits_at(self, siting: Siting, lane: Lane) -> u32 {
  start = @start_at(siting)
  dither_of(
    @screen.dot,
    u32.wrap(start.u >> 32) +% @lane_columns[lane],
    u32.wrap(start.v >> 32) +% @lane_rows[lane],
  )
}

spec fn turn_of(siting: Siting) -> u16 {
  if siting.is_turned { half } else { 0 }
}

spec fn shift_of(least: Int, move: i32, turn: u16) -> u16 {
  u16.wrap((i32.wrap(least) +% move) >> 16) +% (turn +% 1)
}

spec fn Grid.has_cell(self, site: Site, lane: Lane) -> Bool {
  (least, bits, turn) = (@least_at(site.siting), @bits_at(site.siting, lane), turn_of(site.siting))
  if @screen.dot is :line { return site.dithers[lane] == u16.wrap(bits >> 16) }
  site.shifts_u[lane] == shift_of(least.u, @screen.move_of(bits).0, turn)
    and site.shifts_v[lane] == shift_of(least.v, @screen.move_of(bits).1, turn)
}

// True if the site is the one that this grid finds for its siting.
pub spec fn Grid.fits(self, site: Site) -> Bool {
  opaque

  siting = site.siting
  siting.is_in_range()
    and site.last_u == ~u16.wrap(@start_at(siting).u >> 16)
    and site.last_v == ~u16.wrap(@start_at(siting).v >> 16)
    and site.line_shift == u16.wrap(@least_at(siting).v >> 16) +% turn_of(siting)
    and every lane in 0..min(@lane_count, side) { @has_cell(site, lane) }
}

// A pixel's phase is the least in its tile plus its offset.
proof fn phase_is_offset(grid: Grid, siting: Siting, row: Lane, k: Lane) {
  require siting.is_in_range()

  spec (u, v) = (grid.screen.step.u, grid.screen.step.v)
  spec (phase, least) = (grid.screen.phase_of(siting.x + k, siting.y + row), grid.least_at(siting))
  claim is_gentle(u, v)
  claim phase.u == least.u +% offset_of(u, -v, row, k)
  claim phase.v == least.v +% offset_of(v, u, row, k)
  claim grid.u.places[row][k] == u16.wrap(offset_of(u, -v, row, k) >> 16)
  claim grid.v.places[row][k] == u16.wrap(offset_of(v, u, row, k) >> 16)

  unfold grid.is_laid_out()
  unfold offset_of(u, -v, row, k)
  phases_are_linear(grid.screen, siting.x, siting.y, k, row)
}

// The whole cells that an offset adds to a start, going by the high halves of their places.
spec fn cells_past(start: Int, offset: Int) -> Int {
  (offset >> 32) + (if u16.wrap(offset >> 16) > ~u16.wrap(start >> 16) { 1 } else { 0 })
}

// The low halves only matter if the high ones add up to just under a cell.
proof fn low_halves_seldom_carry(least: Int, from_edge: Int, offset: Int) {
  require Int.min_value() <= least <= Int.max_value(),
    0 <= from_edge <= cell,
    0 <= offset < 4 * cell

  spec start = least +% from_edge

  require u16.wrap(offset >> 16) != ~u16.wrap(start >> 16)

  claim u32.wrap((least +% offset +% from_edge) >> 32)
    == u32.wrap(start >> 32) +% u32(cells_past(start, offset))
}

proof fn lane_splits(rows: Int, across: Int, down: Int) {
  require 3 <= rows <= 6, 0 <= across <= rows - 2, 0 <= down <= rows - 1

  claim (across * rows + down) / rows == across, (across * rows + down) % rows == down
  claim 0 <= across * rows + down < (rows - 1) * rows <= 30
}

// Away from an edge, `lane` is that of the pixel's cell, and the next is that of the next along v.
proof fn lane_is_the_cell(grid: Grid, site: Site, row: Lane, k: Lane) {
  require grid.fits(site), not grid.is_at_edge(site, row, k)

  spec (siting, lane) = (site.siting, grid.lane(site, row, k))
  spec phase = grid.screen.phase_of(siting.x + k, siting.y + row)
  spec column = u32.wrap((phase.u +% cell / 2) >> 32)
  spec cell_row = u32.wrap((phase.v +% (if siting.is_by_gaps { 0 } else { cell / 2 })) >> 32)
  claim lane + 1 < side and grid.has_cell(site, lane) and grid.has_cell(site, lane + 1)
  claim grid.bits_at(siting, lane) == dither_of(grid.screen.dot, column, cell_row)
  claim lane + 1 < side
    and grid.bits_at(siting, lane + 1) == dither_of(grid.screen.dot, column, cell_row +% 1)

  unfold grid.is_laid_out()
  phase_is_offset(grid, siting, row, k)
  Phase { u, v } = grid.screen.step
  (least, start, rows) = (grid.least_at(siting), grid.start_at(siting), Int(grid.lanes_per_column))
  (along_u, along_v) = (offset_of(u, -v, row, k), offset_of(v, u, row, k))
  low_halves_seldom_carry(least.u, cell / 2, along_u)
  low_halves_seldom_carry(least.v, if siting.is_by_gaps { 0 } else { cell / 2 }, along_v)
  (across, down) = (cells_past(start.u, along_u), cells_past(start.v, along_v))
  lane_splits(rows, across, down)
  lane_splits(rows, across, down + 1)
  prove lane == across * rows + down
  prove grid.lane_columns[lane] == across and grid.lane_rows[lane] == down
  prove grid.lane_columns[lane + 1] == across and grid.lane_rows[lane + 1] == down + 1
}

proof fn shifted_place_is_near(least: Int, offset: Int, move: i32, is_turned: Bool) {
  require Int.min_value() <= least <= Int.max_value(), 0 <= offset < 4 * cell

  spec rough =
    i16.wrap(u16.wrap(offset >> 16) +% shift_of(least, move, if is_turned { half } else { 0 }))
  claim is_near(rough.abs(), i32.wrap(least +% offset) +% move, is_turned, 1)
}

proof fn line_place_is_near(least: Int, offset: Int, is_turned: Bool) {
  require Int.min_value() <= least <= Int.max_value(), 0 <= offset < 4 * cell

  spec rough =
    i16.wrap(u16.wrap(offset >> 16) +% (u16.wrap(least >> 16) +% if is_turned { half } else { 0 }))
  spec exact = i32.wrap(least +% offset)
  claim is_near(rough.abs(), exact, is_turned, 2)
  claim if not is_turned and rough != 32_767 and u16.wrap(offset >> 16) != ~u16.wrap(least >> 16) {
    (rough < 0) == (exact < 0)
  }
}

proof fn negative_place_is_in_next_cell(v: Int) {
  require Int.min_value() <= v <= Int.max_value()

  claim u32.wrap((v +% cell / 2) >> 32)
    == u32.wrap(v >> 32) +% (if i32.wrap(v) < 0 { 1 } else { 0 })
}

// Away from a cell's edge, each of a pixel's places from its dot is within 1 of the exact one.
pub proof fn from_dot_is_near(grid: Grid, site: Site, row: Lane, k: Lane) {
  require grid.fits(site), not grid.is_at_edge(site, row, k)
  require grid.screen.dot is not :line, not site.siting.is_by_gaps

  spec (siting, rough) = (site.siting, grid.from_dot(site, row, k))
  spec exact = grid.screen.from_dot(siting.x + k, siting.y + row)
  claim is_near(rough.0.abs(), exact.0, siting.is_turned, 1)
  claim is_near(rough.1.abs(), exact.1, siting.is_turned, 1)

  phase_is_offset(grid, siting, row, k)
  lane_is_the_cell(grid, site, row, k)
  Phase { u, v } = grid.screen.step
  (least, lane) = (grid.least_at(siting), grid.lane(site, row, k))
  move = grid.screen.move_of(grid.screen.dither_for(siting.x + k, siting.y + row, false))
  shifted_place_is_near(least.u, offset_of(u, -v, row, k), move.0, siting.is_turned)
  shifted_place_is_near(least.v, offset_of(v, u, row, k), move.1, siting.is_turned)
}

// Away from a cell's edge, a pixel's place from its line is within 2 of the exact one, and its lane
// has its cell's dither. If the cells are the gaps', the lane after has that of the next line.
pub proof fn from_line_is_near(grid: Grid, site: Site, row: Lane, k: Lane) {
  require grid.fits(site), not grid.is_at_edge(site, row, k), grid.screen.dot is :line

  spec (siting, rough, lane) = (site.siting, grid.from_line(site, row, k), grid.lane(site, row, k))
  spec (x, y) = (siting.x + k, siting.y + row)
  claim is_near(rough.abs(), grid.screen.from_line(x, y), siting.is_turned, 2)
  claim look_up(site.line_dithers(), lane) == grid.screen.dither_for(x, y, siting.is_by_gaps) >> 16
  claim if siting.is_by_gaps and not siting.is_turned and rough != 32_767 {
    look_up(site.line_dithers(), if rough < 0 { lane +% 1 } else { lane })
      == grid.screen.dither_for(x, y, false) >> 16
  }

  unfold grid.fits(site)
  phase_is_offset(grid, siting, row, k)
  lane_is_the_cell(grid, site, row, k)
  Phase { u, v } = grid.screen.step
  line_place_is_near(grid.least_at(siting).v, offset_of(v, u, row, k), siting.is_turned)
  negative_place_is_in_next_cell(grid.screen.phase_of(x, y).v)
}
