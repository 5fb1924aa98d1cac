// Places on a sheet, in whole pixels from its top left corner.

// Gradients are worked out in F32, which holds the distance between any two coordinates to the half
// pixel only while that's at most 2^23.
pub const max_pixels = 1 << 22

// A shape may reach past the edges of the sheet.
pub type Coordinate = Int where -max_pixels <= it <= max_pixels
pub type Extent = Int where 1 <= it <= max_pixels

// A column or a row of the sheet.
pub type Pixel = Int where 0 <= it < max_pixels

// A point is at a corner of four pixels. A pixel is judged by its center, at (x + 0.5, y + 0.5).
pub data Point { x: Coordinate, y: Coordinate }
