// How much of an ink is wanted at a pixel.

pub const solid = 1 << 15

// 0 is no ink, and `solid` is full strength.
pub type Tone = u16 where it <= solid
