// A sheet is drawn in square tiles. A row of them is a strip.
import ./geometry { max_pixels }

pub const side = 32

// The column or row of a tile's top left pixel.
pub type Start = Int where 0 <= it <= max_pixels - side

// A bit for each pixel of a tile. Each word is a row, and its bit k is column k.
pub type Bits = [u32; side]

pub const full_row: u32 = 0xffff_ffff
