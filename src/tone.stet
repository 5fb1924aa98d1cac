// How much of an ink is wanted at a pixel.

pub const solid = 1 << 15

// 0 is no ink, and `solid` is full strength.
pub type Tone = u16 where it <= solid

// A percentage in a nudge, gain or mesh line, in tenths of a percent.
pub type Tenths = Int where 0 <= it <= 1000

// It's the tone that a color gets for that percentage.
pub inline fn of_tenths(tenths: Tenths) -> Tone { Tone((tenths * solid + 500) / 1000) }
