import codec
import random
import /test/picture

fn encoded(width: Int, dpi: Int, bands: [List<u32>]) -> List<u8> {
  stride = width.ceil_div(32)
  encoder = Encoder { width, height: bands.sum(band => band.size) / stride, dpi }
  var file = encoder.start(), top = 0, checksum = Adler {}, bytes = List<u8>()
  for words in bands {
    var band = encoder.band(top, words.size / stride)
    for rows in words.chunks(100 * stride) {
      band.encode(rows, edit bytes)
      file.extend(bytes)
    }

    checksum.join(band.checksum)
    top += words.size / stride
  }

  file + encoder.finish(checksum)
}

fn random_words(seed: u64, count: Int) -> List<u32> {
  var rng = random.new(seed)
  List.filled_by(count, _ => u32(rng.below(1 << 32)))
}

// The checksums here came from zlib.
test "the bytes of a small sheet" {
  expected = [
    "89504e470d0a1a0a",
    "0000000d494844520000000a000000020100000000491a707d",
    "000000097048597300002e2300002e230178a53f76",
    "00000002494441547801ec1a7ed2",
    "0000000b49444154000600f9ff007fbf000fff872cd1c4",
    "0000000949444154010000ffff069a024d775ff405",
    "0000000049454e44ae426082",
  ]

  expect codec.hex(encoded(10, 300, [[0b10_0000_0001, 0b1111]])) == expected.join("")
}

test "each pixel reads back, across bands" (columns: u8, seed: u64) {
  width = 1 + Int(columns)
  stride = width.ceil_div(32)
  (first, second) = (random_words(seed, 2 * stride), random_words(~seed, stride))
  words = first + second
  sheet = picture.decode(encoded(width, 600, [first, second]))
  expect (sheet.width, sheet.height, sheet.pixels_per_meter) == (width, 3, 23_622)
  for y in 0..3 {
    for x in 0..width {
      expect sheet.is_black(x, y) == (((words[y * stride + x / 32] >> (x % 32)) & 1) == 1)
    }
  }
}

test "a band may fill a block exactly, or run over into the next" {
  // Each row is 5 bytes, and a block holds 13,107 of them.
  height = each(13_107, 13_108)
  words = random_words(1, height)
  sheet = picture.decode(encoded(32, 1, [words]))
  expect sheet.height == height
  for y in height - 2..height {
    for x in 0..32 { expect sheet.is_black(x, y) == (((words[y] >> x) & 1) == 1) }
  }
}

test "the highest resolution fits" {
  expect picture.decode(encoded(1, max_dpi, [[0]])).pixels_per_meter == 1_968_503_937
}

test "the bands' size is known before they're made" {
  (width, height) = each((9, 1), (9, 256), (2040, 513), (3000, 300))
  stride = width.ceil_div(32)
  bands = random_words(1, stride * height).chunks(stride * band_rows).map(band => copy band)
  encoder = Encoder { width, height, dpi: 1 }
  expect encoded(width, 1, bands).size
    == encoder.start().size + encoder.bands_size(height) + encoder.finish(Adler {}).size
}
