// Writes a sheet as a PNG with one bit for each pixel, where ink is black. The rows aren't
// compressed, so each band of them has a known place in the file, and bands can be made in any
// order.
import crc
import cpu/simd512
import ./adler { Adler }
import ./geometry { Extent, Pixel }

// A PNG gives its resolution in pixels per meter, which has to fit in 31 bits.
pub const max_dpi = 50_000_000
pub type Dpi = Int where 1 <= it <= max_dpi

const signature: [u8; 8] = [0x89, 'P', 'N', 'G', '\r', '\n', 0x1a, '\n']
const zlib_header: [u8; 2] = [0x78, 0x01]
const max_block_size = 65_535
const block_header_size = 5
const chunk_frame_size = 12

// The rows that go in one chunk.
pub const band_rows = 256

// A file is the bytes of `start`, then of each band from the top down, then of `finish`.
pub data Encoder { width: Extent, height: Extent, dpi: Dpi }

fn chunk(kind: Str, content: [u8]) -> List<u8> {
  checksum = crc.crc32(crc.crc32(0, kind), content)
  concat([u32(content.size).be_bytes(), kind, content, checksum.be_bytes()])
}

fn add_block_header(edit out: List<u8>, size: Size, is_last: Bool) {
  out.push(if is_last { 1 } else { 0 })
  out.put_le16(u16(size))
  out.put_le16(~u16(size))
}

pub fn Encoder.start(self) -> List<u8> {
  one_bit_gray: [u8; 5] = [1, 0, 0, 0, 0]
  in_meters: [u8; 1] = [1]
  per_meter = u32((@dpi * 10_000 + 127) / 254).be_bytes()
  concat([
    signature,
    chunk("IHDR", concat([u32(@width).be_bytes(), u32(@height).be_bytes(), one_bit_gray])),
    chunk("pHYs", concat([per_meter, per_meter, in_meters])),
    chunk("IDAT", zlib_header),
  ])
}

// Each row begins with a byte that says it has no filter.
fn Encoder.line_size(self) -> Size { 1 + @width.ceil_div(8) }

// The size of the blocks that hold this many rows.
fn Encoder.content_size(self, rows: Size) -> Size {
  size = rows * @line_size()
  size + block_header_size * size.ceil_div(max_block_size)
}

// The bytes that the bands take from the top of the sheet to row `end`, at which a band ends.
pub fn Encoder.bands_size(self, end: Size) -> Size {
  chunk_frame_size * end.ceil_div(band_rows)
    + end / band_rows * @content_size(band_rows)
    + @content_size(end % band_rows)
}

// Encodes some of a sheet's rows as one chunk, a few at a time.
pub type Band {
  pub readonly checksum: Adler = Adler {},  // what its rows so far add to the sheet's
  encoder: Encoder,
  top: Pixel,
  rows: Extent,
  done: Size = 0,  // in rows
  crc: u32 = 0,
}

pub fn Encoder.band(self, top: Pixel, rows: Extent) -> Band { Band { encoder: self, top, rows } }

// In a PNG the leftmost pixel is the highest bit, and black is 0.
simd fn to_bytes(words: [u32], edit bytes: [u8]) {
  require bytes.size == 4 * words.size

  simd512.enable()
  for at, word in words { bytes.store_le32(4 * at, ~word.reverse_bits().swap_bytes()) }
}

// Adds a row's bytes, with a header wherever a block begins.
fn Band.add_line(edit self, line: [u8], edit out: List<u8>) {
  @checksum.add(line, (@encoder.height - @top - @done - 1) * line.size)
  var at = 0
  while at < line.size {
    before = @done * line.size + at
    room = max_block_size - before % max_block_size
    if room == max_block_size {
      add_block_header(edit out, min(room, @rows * line.size - before), is_last: false)
    }

    size = min(room, line.size - at)
    out.extend(line[at..at + size])
    at += size
  }

  @done += 1
}

// Takes the band's next rows, laid out as `Press.draw_strip` makes them, and sets `out` to the
// file's next bytes.
pub fn Band.encode(edit self, words: [u32], edit out: List<u8>) {
  require words.size > 0, words.size % @encoder.width.ceil_div(32) == 0

  out.clear()
  if @done == 0 { out.put_be32(u32(@encoder.content_size(@rows))) }
  checked = out.size
  if @done == 0 { out.extend("IDAT") }
  stride = @encoder.width.ceil_div(32)
  var line = List.filled(1 + 4 * stride, u8(0))
  for row in words.chunks(stride) {
    to_bytes(row, edit line[1..])
    @add_line(line[..@encoder.line_size()], edit out)
  }

  @crc = crc.crc32(@crc, out[checked..])
  if @done == @rows { out.put_be32(@crc) }
}

// Takes the sum of all the bands' checksums.
pub fn Encoder.finish(self, checksum: Adler) -> List<u8> {
  var ending = List<u8>()
  add_block_header(edit ending, 0, is_last: true)
  ending.put_be32(checksum.of_whole(@height * @line_size()))
  chunk("IDAT", ending) + chunk("IEND", [])
}
