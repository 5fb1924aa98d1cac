// Adler-32, the checksum that ends a PNG's rows. It's a sum in which each byte's weight depends
// only on how far it is from the end, so the parts of a stream can be added in any order.
import cpu/simd512

const modulus = 65_521
type Residue = Int where 0 <= it < modulus

// What some of a stream's bytes add to the checksum's two halves.
pub data Adler { low: Residue = 0, high: Residue = 0 }

const lanes = 32

// With this many bytes, a lane's weighted sum still fits in 32 bits.
const max_piece_size = 4096 * lanes

// Returns the sum of the bytes, and the sum in which the last counts once, the one before it twice,
// and so on.
simd fn sums(piece: [u8]) -> (Int, Int) {
  require piece.size <= max_piece_size

  simd512.enable()
  var low = 0, high = 0, at: Size = 0
  if piece.size >= lanes {
    var lows = [u32(0); lanes], highs = [u32(0); lanes]
    while at + lanes <= piece.size {
      for k in 0..lanes {
        lows[k] = lows[k] +% u32(piece[at + k])
        highs[k] = highs[k] +% lows[k]
      }

      at += lanes
    }

    for k in 0..lanes {
      low += lows[k]
      high += lanes * Int(highs[k]) - k * Int(lows[k])
    }
  }

  for byte in piece[at..] {
    low += byte
    high += low
  }

  (low, high)
}

pub fn Adler.join(edit self, other: Adler) {
  (@low, @high) = ((@low + other.low) % modulus, (@high + other.high) % modulus)
}

// Adds bytes that have `after` more between them and the end of the stream.
pub fn Adler.add(edit self, bytes: [u8], after: Size) {
  var left = after + bytes.size
  for piece in bytes.chunks(max_piece_size) {
    left -= piece.size
    (low, high) = sums(piece)
    @join(Adler { low: low % modulus, high: (high + low * (left % modulus)) % modulus })
  }
}

// Returns the checksum of a stream, once all of its bytes have been added.
pub fn Adler.of_whole(self, size: Size) -> u32 {
  u32((@high + size) % modulus * 65_536 + (@low + 1) % modulus)
}
