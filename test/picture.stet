// Reads back the kind of PNG that the program writes, and panics at anything else.
import crc

pub data Picture { width: Int, height: Int, pixels_per_meter: Int, lines: List<u8> }

pub fn Picture.is_black(self, x: Int, y: Int) -> Bool {
  byte = @lines[y * (1 + @width.ceil_div(8)) + 1 + x / 8]
  ((byte >> (7 - x % 8)) & 1) == 0
}

// Returns the rows, with a # for each black pixel.
pub fn Picture.rows(self) -> List<Text> {
  List.filled_by(
    @height,
    y => List.filled_by(@width, x => if @is_black(x, y) { "#" } else { "." }).join(""),
  )
}

fn adler32(bytes: [u8]) -> Int {
  var low = 1, high = 0
  for byte in bytes {
    low = (low + byte) % 65_521
    high = (high + low) % 65_521
  }

  high * 65_536 + low
}

fn unpack(stream: [u8]) -> List<u8> {
  var out = List<u8>(), at = 2, is_last = false
  while not is_last {
    is_last = stream[at] == 1
    size = stream.load_le16(at + 1)
    if stream[at] > 1 or stream.load_le16(at + 3) != ~size { panic("a block is damaged") }
    out.extend(stream[at + 5..at + 5 + size])
    at += 5 + Int(size)
  }

  if at + 4 != stream.size or stream.load_be32(at) != adler32(out) { panic("the rows are damaged") }
  out
}

pub fn decode(file: [u8]) -> Picture {
  var chunks = Map<List<u8>, List<u8>>(), at = 8
  while at < file.size {
    end = at + 8 + file.load_be32(at)
    if file.load_be32(end) != crc.crc32(0, file[at + 4..end]) { panic("a chunk is damaged") }
    chunks.get_or_insert(file[at + 4..at + 8], []).extend(file[at + 8..end])
    at = end + 4
  }

  [header, resolution, stream, _] = chunks.values() else panic("a chunk is missing")
  (width, height) = (Int(header.load_be32(0)), Int(header.load_be32(4)))
  lines = unpack(stream)
  if lines.size != height * (1 + width.ceil_div(8)) { panic("there are too few rows, or too many") }
  Picture { width, height, pixels_per_meter: resolution.load_be32(0), lines }
}
