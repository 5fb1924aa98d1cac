// A sheet is drawn in square tiles. A row of them is a strip.
import ./geometry { max_pixels }

pub const side = 32

// How far a tile's outer pixels are from its center, along a row and at most in any direction.
pub const half_span = 15.5
pub const reach = 22.0

// The column or row of a tile's top left pixel.
pub type Start = Int where 0 <= it <= max_pixels - side

// A bit for each pixel of a tile. Each word is a row, and its bit k is column k.
pub type Bits = [u32; side]

pub const full_row: u32 = 0xffff_ffff

// A row of a tile, which is one vector.
pub type Row = [u16; side]
pub type Rows = [Row; side]

// Multiplies a lane by a fraction that's in 65,536ths, and rounds down.
pub inline fn high_product(a: u16, b: u16) -> u16 { u16.wrap((u32(a) * u32(b)) >> 16) }
