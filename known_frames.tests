// Checks frames whose bytes are known: worked by hand, or packed by an earlier version.

import ./blockfloat { Format }
import ./link_cases { hex }
import ./link_model { crc32 }
import ./signals/pulses { noisy, steady }
import ./trips { stream_error }

test "a frame, worked by hand" {
  // The exponent 2, a bit that ends the header, and the mantissas 5, -2, 0 and 7.
  format = Format(frame_bytes: 3, pairs: 2, width: 4)
  frame = format.pack([20, -8, 1, 27])
  expect frame == [0b101_0_0010, 0b000_1110_0, 0b000_0111_0]
  expect format.unpack(frame) == [20, -8, 0, 28]
}

test "a sample that's halfway between two values rounds away from zero" {
  format = Format(3, 2, 4)
  frame = format.pack([20, -12, 6, -6])
  expect frame == hex("a2 5a 1c") and format.unpack(frame) == [20, -12, 8, -8]
}

test "a frame with a split and a spike, as an earlier version packed it" {
  frame: List<u8> = [0x70, 0xe8, 0x68, 0xfc, 0xff, 0x0f, 0x00, 0x70, 0x2f, 0x5a, 0x0e, 0x01]
  expect Format(12, 6, 4).unpack(frame)
    == [3, -2, 32767, -32768, -5, 7, 1024, -3072, 2048, 7168, -8192, 0]
}

// A packer that's meant to choose differently may change these.
test "pulses pack to the bytes that they did before" {
  (signal, format, checksum, error) = each(
    (noisy(128, 4, 200), Format(416, 256, 6), 0x2dec_e6c3, 4_920_584),
    (noisy(64, 8, 1), Format(160, 64, 9), 0x82d2_292b, 28),
    (steady(8, 5, 0, -70_319), Format(1472, 1024, 4), 0x9007_3558, 299_992),
    (noisy(10, 5, 200), Format(6500, 4096, 6), 0xe3d6_91d4, 1_440_578_771),
  )
  samples = signal.listen(4096)
  expect crc32(format.pack(samples)) == checksum and stream_error(format, samples) == error
}
