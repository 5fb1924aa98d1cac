// A sheet is drawn in square tiles. A row of them is a strip, and 16 of a strip's make a block.
import ./geometry { max_pixels }

pub const side = 32

// How far a tile's outer pixels are from its center, along a row and at most in any direction.
pub const half_span = 15.5
pub const reach = 22.0

// The column or row of a tile's top left pixel.
pub type Start = Int where 0 <= it <= max_pixels - side

// A column or a row of a tile.
pub type Lane = Int where 0 <= it < side

// A bit for each pixel of a tile. Each word is a row, and its bit k is column k.
pub type Bits = [u32; side]

pub const full_row: u32 = 0xffff_ffff

// A row of a tile, which is one vector.
pub type Row = [u16; side]
pub type Rows = [Row; side]

// Makes a vector from a function of each lane's number.
pub inline fn per_lane<T: Plain, n>(blank: T, item_at: fn(Int) -> T) -> [T; n] {
  var items = [blank; n]
  for k in 0..n { items[k] = item_at(k) }
  items
}

pub inline fn per_pixel(item_at: fn(Lane, Lane) -> u16) -> Rows {
  claim every row in 0..side {
    every k in 0..side { result[row][k] == item_at(row, k) }
  }

  var rows: Rows = [[0; side]; side]
  for row in 0..side {
    for k in 0..side { rows[row][k] = item_at(row, k) }
  }

  rows
}

// Multiplies a lane by a fraction that's in 65,536ths, and rounds down.
pub inline fn high_product(a: u16, b: u16) -> u16 { u16.wrap((u32(a) * u32(b)) >> 16) }

// Reads a table that's one vector, by an index that's under `side`.
pub inline fn look_up(entries: Row, index: u16) -> u16 { entries[index & 31] }

// What's worked out once for a tile is done for a whole block together, with a tile in each lane.
pub const block_tiles = 16
pub const block_width = block_tiles * side

// A tile's place in its block.
pub type Tile = Int where 0 <= it < block_tiles

// A bit for each tile of a block.
pub type Tiles = u16

pub inline fn has(tiles: Tiles, tile: Tile) -> Bool { ((tiles >> tile) & 1) == 1 }

// Removes the first of some tiles, and returns it.
pub inline fn take_tile(edit tiles: Tiles) -> Tile {
  proved require tiles != 0

  claim has(old tiles, result)
  claim every tile in 0..block_tiles {
    has(tiles, tile) == (has(old tiles, tile) and tile != result)
  }

  first = tiles.trailing_zeros()
  tiles &= tiles - 1
  first
}

// A bit for each pixel of a block. Each row has a word for each tile.
pub type BlockBits = [[u32; block_tiles]; side]

pub spec fn same_except(a: BlockBits, b: BlockBits, tile: Tile) -> Bool {
  every row in 0..side {
    every other in 0..block_tiles { other == tile or a[row][other] == b[row][other] }
  }
}

// Pixels from anywhere in a block, one in each lane.
pub const max_points = 16
pub data Points { xs: [i32; max_points], ys: [i32; max_points] }
