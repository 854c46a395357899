// Checks frames whose bytes are known: worked by hand, or packed by an earlier version.

import ./blockfloat { Format }

test "a frame, worked by hand" {
  // The exponent 2, a bit that ends the header, and the mantissas 5, -2, 0 and 7.
  format = Format(frame_bytes: 3, pairs: 2, width: 4)
  frame = format.pack([20, -8, 1, 27])
  expect frame == [0b101_0_0010, 0b000_1110_0, 0b000_0111_0]
  expect format.unpack(frame) == [20, -8, 0, 28]
}

test "a frame with a split and a spike, as an earlier version packed it" {
  frame: List<u8> = [0x70, 0xe8, 0x68, 0xfc, 0xff, 0x0f, 0x00, 0x70, 0x2f, 0x5a, 0x0e, 0x01]
  expect Format(12, 6, 4).unpack(frame)
    == [3, -2, 32767, -32768, -5, 7, 1024, -3072, 2048, 7168, -8192, 0]
}
