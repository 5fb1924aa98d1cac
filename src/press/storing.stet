// Puts the pixels of a block in their place among a strip's words.
part of press

// Copies a block's pixels to a strip whose rows are `stride` words apart.
simd fn store(inked: BlockBits, block: Block, stride: Int, edit words: [u32]) {
  proved require 0 < block.tiles <= block_tiles, block.x / side + block.tiles <= stride
  proved require block.rows == words.size / stride, block.rows <= side

  claim has_block(old words, words, stride, block, inked, block.rows)

  simd512.enable()
  for row in 0..block.rows {
    at = row * stride + block.x / side
    if block.tiles == block_tiles {
      words[at..at + block_tiles].copy_from(inked[row])
    } else {
      for tile in 0..block.tiles { words[at + tile] = inked[row][tile] }
    }
  }
}

// Clears each row's bits after the last column.
fn trim(width: Extent, edit words: [u32]) {
  spec apart = words_per_row(width)
  claim is_trimmed(old words, words, apart, full_row >> (apart * side - width), words.size / apart)

  stride = words_per_row(width)
  kept = full_row >> (stride * side - width)
  for row in 0..words.size / stride {
    invariant is_trimmed(old words, words, stride, kept, row)

    words[row * stride + stride - 1] &= kept
  }
}
