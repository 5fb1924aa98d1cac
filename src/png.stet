// Writes a sheet as a PNG with one bit for each pixel, where ink is black. The rows aren't
// compressed, and they're taken a band at a time, so that a whole sheet is never in memory.
import crc
import ./geometry { Extent }

// A PNG gives its resolution in pixels per meter, which has to fit in 31 bits.
pub const max_dpi = 50_000_000
pub type Dpi = Int where 1 <= it <= max_dpi

const signature: [u8; 8] = [0x89, 'P', 'N', 'G', '\r', '\n', 0x1a, '\n']
const zlib_header: [u8; 2] = [0x78, 0x01]
const max_block_size = 65_535
const adler_modulus = 65_521

// A file is the bytes of `start`, then of `rows` for each band from the top down, then of `finish`.
pub type Encoder { width: Extent, height: Extent, dpi: Dpi, checksum: u32 = 1 }

pub fn Encoder.new(width: Extent, height: Extent, dpi: Dpi) -> Encoder {
  Encoder { width, height, dpi }
}

fn chunk(kind: Str, content: [u8]) -> List<u8> {
  checksum = crc.crc32(crc.crc32(0, kind), content)
  concat([u32(content.size).be_bytes(), kind, content, checksum.be_bytes()])
}

// Continues an Adler-32 checksum. The sums are reduced once for each piece, and not for each byte.
fn adler32(checksum: u32, bytes: [u8]) -> u32 {
  var low = Int(checksum & 0xffff), high = Int(checksum >> 16)
  for piece in bytes.chunks(4096) {
    for byte in piece {
      low += byte
      high += low
    }

    (low, high) = (low % adler_modulus, high % adler_modulus)
  }

  u32(high * 65_536 + low)
}

fn add_stored_block(edit out: List<u8>, bytes: [u8], is_last: Bool) {
  out.push(if is_last { 1 } else { 0 })
  out.put_le16(u16(bytes.size))
  out.put_le16(~u16(bytes.size))
  out.extend(bytes)
}

pub fn Encoder.start(self) -> List<u8> {
  one_bit_gray: [u8; 5] = [1, 0, 0, 0, 0]
  in_meters: [u8; 1] = [1]
  per_meter = u32((@dpi * 10_000 + 127) / 254).be_bytes()
  concat([
    signature,
    chunk("IHDR", concat([u32(@width).be_bytes(), u32(@height).be_bytes(), one_bit_gray])),
    chunk("pHYs", concat([per_meter, per_meter, in_meters])),
    chunk("IDAT", zlib_header),
  ])
}

// Takes whole rows, laid out as `Plate.draw` makes them.
pub fn Encoder.rows(edit self, words: [u32]) -> List<u8> {
  require words.size % @width.ceil_div(32) == 0

  var lines = List<u8>()
  for row in words.chunks(@width.ceil_div(32)) {
    lines.push(0)  // The row has no filter.
    end = lines.size + @width.ceil_div(8)

    // In a PNG the leftmost pixel is the highest bit, and black is 0.
    for word in row { lines.put_be32(~word.reverse_bits()) }
    lines.truncate(end)
  }

  @checksum = adler32(@checksum, lines)
  var blocks = List<u8>()
  for block in lines.chunks(max_block_size) { add_stored_block(edit blocks, block, is_last: false) }
  chunk("IDAT", blocks)
}

pub fn Encoder.finish(self) -> List<u8> {
  var ending = List<u8>()
  add_stored_block(edit ending, [], is_last: true)
  ending.put_be32(@checksum)
  chunk("IDAT", ending) + chunk("IEND", [])
}
