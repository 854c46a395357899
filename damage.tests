// Checks what becomes of an ordinary frame that's damaged.

import ./blockfloat { Format }
import ./formats { Setup }
import ./signals/shapes { Shape, signal }

test "a frame that overruns, has a stray bit or could wrap a sample is refused" {
  format = Format(3, 2, 4)
  expect format.unpack([12, 0, 0]) == [0, 0, 0, 0]
  expect format.unpack([13, 0, 0]) fails :damaged
  expect format.unpack([0, 0, 0b0010_0000]) fails :damaged
  expect format.unpack([0b000_1_0000, 0b10, 0]) fails :damaged  // A spike, with no room for it.
  expect Format(4, 2, 4).unpack([0, 0, 0, 1]) fails :damaged
}

test "no flipped bit crashes the receiver" (
  setup: Setup,
  shape: Shape,
  seed: Int,
  flips: [u16; 3],
) {
  format = setup.format()
  var frame = format.pack(signal(shape, setup.pairs, seed))
  for flip in flips {
    frame[(flip / 8) % frame.size] ^= u8(1) << (flip % 8)
    samples = format.unpack(frame) catch :damaged { continue }
    expect samples.size == 2 * setup.pairs
  }
}
