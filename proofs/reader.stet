// Why the reader's loads and shifts give a frame's bits.

part of reader

proof fn bits_further_on(bytes: [u8], position: Int, skipped: Int) {
  require bytes.size == reach, 0 <= position <= 400, 0 <= skipped <= 10

  claim u32.wrap(bits_at(bytes, position)) == field_at(bytes, position)
  claim u32.wrap(bits_at(bytes, position) >> skipped) == field_at(bytes, position + skipped)
}

proof fn field_across_words(bytes: [u8], start: Size, shift: Int) {
  require bytes.size <= 1 << 48, 0 <= shift < 32, start + 12 <= bytes.size

  claim field_at(bytes, 8 * start + shift)
    == (bytes.load_le32(start) >> shift) | ((bytes.load_le32(start + 4) <<% 1) <<% (31 - shift))
}
