// Reads back the kind of PNG that the program writes, and fails on anything else.
import crc

pub data Picture { width: Int, height: Int, pixels_per_meter: Int, lines: List<u8> }

pub type Damaged = cut_short | bad_chunk | bad_block | bad_checksum | wrong_size

pub fn Picture.is_black(self, x: Int, y: Int) -> Bool {
  byte = @lines[y * (1 + @width.ceil_div(8)) + 1 + x / 8]
  ((byte >> (7 - x % 8)) & 1) == 0
}

// Returns the rows, with a # for each black pixel.
pub fn Picture.rows(self) -> List<Text> {
  List.filled_by(
    @height,
    y => List.filled_by(@width, x => if @is_black(x, y) { "#" } else { "." }).join(""),
  )
}

pub fn adler32(bytes: [u8]) -> Int {
  var low = 1, high = 0
  for byte in bytes {
    low = (low + byte) % 65_521
    high = (high + low) % 65_521
  }

  high * 65_536 + low
}

fn number_at(bytes: [u8], at: Int) -> Int { bytes.be32(at) else fail Damaged.cut_short }

fn unpack(stream: [u8]) -> List<u8> {
  var out = List<u8>(), at = 2, is_last = false
  while not is_last {
    header = stream.slice(at, at + 5) else fail Damaged.cut_short
    is_last = header[0] == 1
    size = header.load_le16(1)
    if header[0] > 1 or header.load_le16(3) != ~size { fail Damaged.bad_block }
    out.extend(stream.slice(at + 5, at + 5 + size) else fail Damaged.cut_short)
    at += 5 + Int(size)
  }

  if at + 4 != stream.size or number_at(stream, at) != adler32(out) { fail Damaged.bad_checksum }
  out
}

pub fn decode(file: [u8]) -> Picture {
  var chunks = Map<List<u8>, List<u8>>(), at = 8
  while at < file.size {
    end = at + 8 + number_at(file, at)
    if number_at(file, end) != crc.crc32(0, file[at + 4..end]) { fail Damaged.bad_checksum }
    chunks.get_or_insert(file[at + 4..at + 8], []).extend(file[at + 8..end])
    at = end + 4
  }

  [header, resolution, stream, _] = chunks.values() else fail Damaged.bad_chunk
  (width, height) = (number_at(header, 0), number_at(header, 4))
  lines = unpack(stream)
  if lines.size != height * (1 + width.ceil_div(8)) { fail Damaged.wrong_size }
  Picture { width, height, pixels_per_meter: number_at(resolution, 0), lines }
}
