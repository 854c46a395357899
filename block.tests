import ./bit_stream { FieldBits, Writer }
import ./planner { planner_of_one }
import ./quantizer { Exponent, restored }
import ./reader { read_blocks }
import ./writer { write_blocks }

// A run's exponent is at the position of its first pair.
fn Layout.new(splits: u16, run_exponents: [Exponent; block_pairs], spikes: SpikeRule) -> Layout {
  var exponents = u64(run_exponents[0]) * 0x1111_1111_1111_1111, opening = u64(run_exponents[0])
  var later = splits, count = 0
  while later != 0 {
    pair = later.trailing_zeros()
    exponent = u64(run_exponents[pair])
    exponents &= (u64(1) << (4 * pair)) - 1
    exponents |= (exponent * 0x1111_1111_1111_1111) <<% (4 * pair)
    if count < opening_splits {
      opening |= split_field(u64(pair), exponent) << (exponent_bits + split_bits * count)
    }

    later &= later - 1
    count += 1
  }

  Layout { exponents, splits, opening, spikes }
}

fn written(samples: [i16], layout: Layout, width: Width) -> List<u8> {
  var bytes = List.filled(100, u8(0xff))
  size = write_blocks(Blocks.of(samples), width, planner_of_one(layout, width), edit bytes)
  bytes[..size]
}

test "a block with a split and a spike, worked by hand" {
  var exponents: [Exponent; block_pairs] = [0; block_pairs]
  (exponents[0], exponents[1]) = (1, 3)
  bytes = written([2, -4, 25, 56, 0x1234, -1], Layout(0b010, exponents, spikes_above(1)), 4)

  // After the header's 21 bits come the mantissas 1, -2, 3 and 7, and then the spike.
  header = 0b0_10010_1_0011_00001_1_0001
  expect bytes.load_le64(0) == u64(header) | (u64(0x7ff_1234_73e1) << 21)
  expect bytes[8..] == [0b11111]

  var samples = [i16(0); 6]
  expect read_blocks(bytes, 4, edit samples) == 69
  expect samples == [2, -4, 24, 56, 0x1234, -1]
}

test "any layout reads back, and takes the bits that the search is charged" (
  samples: [i16; block_samples],
  splits: u16,
  wanted: [Exponent; block_pairs],
  threshold: u32,
  barred: u16,
  width: Width,
) {
  var exponents = wanted
  for edit exponent in exponents { exponent %= 17 - width }

  var expected = List<Int>(), run = 0
  var bits = header_bits + block_samples * width + (splits & ~1).count_ones() * split_bits
  for pair, sent in samples.chunks(2) {
    if (splits >> pair) & 1 == 1 { run = pair }
    (i, q) = (restored(sent[0], width, exponents[run]), restored(sent[1], width, exponents[run]))
    is_spike = (barred >> pair) & 1 == 0 and (i - sent[0]).pow(2) + (q - sent[1]).pow(2) > threshold
    expected.extend(if is_spike { [Int(sent[0]), Int(sent[1])] } else { [i, q] })
    if is_spike { bits += spike_bits(width) }
  }

  spikes = spike_rule(~barred, threshold)
  bytes = written(samples, Layout(splits & ~1, exponents, spikes), width)
  var back = [i16(0); block_samples]
  expect bytes.size == bits.ceil_div(8) and read_blocks(bytes, width, edit back) == bits
  expect back.map(sample => Int(sample)) == expected
}

// Whether a block of 8 pairs, with mantissas of 6 bits, can begin with these fields.
fn accepts(fields: [(Int, FieldBits)]) -> Bool {
  var bytes = [u8(0); 64], header = Writer {}
  for (value, bits) in fields { header.put(edit bytes, u64(value), bits) }

  var samples = [i16(0); 16]
  read_blocks(bytes, 6, edit samples) is not none
}

test "an exponent that could wrap a sample is refused" {
  expect accepts([(10, 4)]) and not accepts([(11, 4)])
  expect accepts([(0, 4), (1, 1), (3, 5), (10, 4)])
  expect not accepts([(0, 4), (1, 1), (3, 5), (11, 4)])
}

test "a mark that's outside the block, repeated or out of order is refused" {
  expect accepts([(0, 4), (1, 1), (7, 5)]) and not accepts([(0, 4), (1, 1), (8, 5)])
  expect accepts([(0, 4), (1, 1), (23, 5)]) and not accepts([(0, 4), (1, 1), (24, 5)])
  expect accepts([(0, 4), (1, 1), (16, 5)]) and not accepts([(0, 4), (1, 1), (0, 5)])
  expect accepts([(0, 4), (1, 1), (18, 5), (1, 1), (19, 5)])
  expect not accepts([(0, 4), (1, 1), (18, 5), (1, 1), (18, 5)])
  expect not accepts([(0, 4), (1, 1), (18, 5), (1, 1), (3, 5)])
}

test "a block that needs a bit past the end of the frame is refused" {
  // These two blocks take 2 * (5 + 32 * 16) bits, which is 129 bytes and 2 bits.
  var samples = [i16(0); 64]
  expect read_blocks([u8(0); 130], 16, edit samples) == 1034
  expect read_blocks(List.filled(each(0, 1, 64, 65, 128, 129), u8(0)), 16, edit samples) is none
}
