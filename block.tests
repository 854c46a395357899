import ./bit_stream { FieldBits }
import ./quantizer { restored }
import ./reader { read_blocks }

fn written(samples: [i16], layout: Layout, width: Width, size: Size) -> List<u8> {
  var bytes = List.filled(size, u8(0xff)), writer = Writer()
  write(samples, layout, width, edit writer, edit bytes)
  writer.finish(edit bytes)
  bytes
}

test "a block with a split and a spike, worked by hand" {
  var layout = Layout { splits: 0b010, spikes: 0b100 }
  layout.exponents[0] = 1
  layout.exponents[1] = 3
  bytes = written([2, -4, 25, 56, 0x1234, -1], layout, 4, 9)

  // After the header's 21 bits come the mantissas 1, -2, 3 and 7, and then the spike.
  header = 0b0_10010_1_0011_00001_1_0001
  expect bytes.load_le64(0) == u64(header) | (u64(0x7ff_1234_73e1) << 21)
  expect bytes[8] == 0b11111

  var samples = [i16(0); 6]
  expect read_blocks(bytes, 4, edit samples) == 69
  expect samples == [2, -4, 24, 56, 0x1234, -1]
}

test "any layout reads back, and takes the bits that the search is charged" (
  samples: [i16; block_samples],
  wanted: Layout,
  width: Width,
) {
  var layout = Layout { splits: wanted.splits & ~1, spikes: wanted.spikes }
  for pair, exponent in wanted.exponents { layout.exponents[pair] = exponent % (17 - width) }
  bits = header_bits
    + block_samples * width
    + layout.splits.count_ones() * split_bits
    + layout.spikes.count_ones() * spike_bits(width)
  bytes = written(samples, layout, width, bits.ceil_div(8))

  var back = [i16(0); block_samples]
  expect read_blocks(bytes, width, edit back) == bits

  var run = 0
  for at, sample in samples {
    if (layout.splits >> (at / 2)) & 1 == 1 { run = at / 2 }
    is_spike = (layout.spikes >> (at / 2)) & 1 == 1
    expect back[at]
      == if is_spike { sample } else { restored(sample, width, layout.exponents[run]) }
  }
}

// Whether a block of 8 pairs, with mantissas of 6 bits, can begin with these fields.
fn accepts(fields: [(Int, FieldBits)]) -> Bool {
  var bytes = [u8(0); 64], writer = Writer()
  for (value, bits) in fields { writer.put(edit bytes, value, bits) }
  writer.finish(edit bytes)

  var samples = [i16(0); 16]
  read_blocks(bytes, 6, edit samples) is not none
}

test "an exponent that could wrap a sample is refused" {
  expect accepts([(10, 4)]) and not accepts([(11, 4)])
  expect accepts([(0, 4), (1, 1), (3, 5), (10, 4)])
  expect not accepts([(0, 4), (1, 1), (3, 5), (11, 4)])
}

test "a mark that's outside the block, repeated or out of order is refused" {
  expect accepts([(0, 4), (1, 1), (7, 5)]) and not accepts([(0, 4), (1, 1), (8, 5)])
  expect accepts([(0, 4), (1, 1), (23, 5)]) and not accepts([(0, 4), (1, 1), (24, 5)])
  expect accepts([(0, 4), (1, 1), (16, 5)]) and not accepts([(0, 4), (1, 1), (0, 5)])
  expect accepts([(0, 4), (1, 1), (18, 5), (1, 1), (19, 5)])
  expect not accepts([(0, 4), (1, 1), (18, 5), (1, 1), (18, 5)])
  expect not accepts([(0, 4), (1, 1), (18, 5), (1, 1), (3, 5)])
}

test "a block that needs a bit past the end of the frame is refused" {
  // These two blocks take 2 * (5 + 32 * 16) bits, which is 129 bytes and 2 bits.
  var samples = [i16(0); 64]
  expect read_blocks([u8(0); 130], 16, edit samples) == 1034
  expect read_blocks(List.filled(each(0, 1, 64, 65, 128, 129), u8(0)), 16, edit samples) is none
}
