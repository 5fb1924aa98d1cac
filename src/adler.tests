import /test/picture

fn in_two_parts(bytes: [u8], cut: Size) -> Int {
  var first = Adler {}, second = Adler {}
  second.add(bytes[cut..], 0)
  first.add(bytes[..cut], bytes.size - cut)
  second.join(first)
  second.of_whole(bytes.size)
}

expect in_two_parts("Wikipedia", 4) == 0x11e6_0398

test "parts add up to the plain checksum" (bytes: [u8], cut: u8) {
  expect in_two_parts(bytes, min(Int(cut), bytes.size)) == picture.adler32(bytes)
}

test "the largest bytes don't overflow a lane, over several pieces" {
  bytes = List.filled(2 * max_piece_size + 45, u8(255))
  expect in_two_parts(bytes, 7) == picture.adler32(bytes)
}
