// How a block of up to 16 pairs is stored. Its fields are written lowest bit first:
//
//   4 bits     the exponent of its first run of pairs
//   for each split, in order of position:
//     1 bit    1
//     5 bits   the position of the pair that starts a new run, from 1 to 15
//     4 bits   that run's exponent
//   for each spike, in order of position:
//     1 bit    1
//     5 bits   16 plus the position of the pair
//   1 bit      0
//   for each pair, I and then Q, in two's complement: a spike's 16-bit samples, or else mantissas

import ./bit_stream { Writer }
import ./quantizer { Exponent, Width, mantissa_of, sample_bits }

pub const block_pairs = 16
pub const block_samples = 2 * block_pairs

pub const exponent_bits = 4
pub const mark_bits = 5

// What a block takes besides its mantissas, if it has no split and no spike.
pub const header_bits = exponent_bits + 1

// What a split adds to a block.
pub const split_bits = 1 + mark_bits + exponent_bits

// What a spike adds to a block, given that its samples take the place of two mantissas.
pub fn spike_bits(width: Width) -> Int { 1 + mark_bits + 2 * (sample_bits - width) }

// Bit i of each mask is about pair i. A run's exponent is at the position of its first pair.
pub data Layout {
  splits: u16 = 0,
  spikes: u16 = 0,
  exponents: [Exponent; block_pairs] = [0; block_pairs],
}

// A block's I and Q samples, side by side. A short block is padded with zeros.
pub data Pairs { i: [i16; block_pairs], q: [i16; block_pairs] }

pub inline fn Pairs.of(samples: [i16]) -> Pairs {
  require samples.size <= block_samples

  var padded = [i16(0); block_samples]
  if samples.size == block_samples {
    padded.copy_from(samples)  // A copy of a known size needs no call.
  } else {
    padded[..samples.size].copy_from(samples)
  }

  var pairs = Pairs { i: [0; block_pairs], q: [0; block_pairs] }
  for pair in 0..block_pairs {
    pairs.i[pair] = padded[2 * pair]
    pairs.q[pair] = padded[2 * pair + 1]
  }

  pairs
}

pub simd fn write(
  samples: [i16],
  layout: Layout,
  width: Width,
  edit writer: Writer,
  edit frame: [u8],
) {
  require samples.size <= block_samples

  write_header(layout, edit writer, edit frame)
  pairs = Pairs.of(samples)

  // Each run is rounded as if it went on to the end, since a loop of fixed length is the faster.
  var fields = [u32(0); block_pairs], starts = layout.splits | 1
  while starts != 0 {
    start = starts.trailing_zeros()
    exponent = layout.exponents[start]
    for pair in 0..block_pairs {
      i = mantissa_of(pairs.i[pair], width, exponent)
      q = mantissa_of(pairs.q[pair], width, exponent)
      fields[pair] = if i32(pair) >= i32(start) { joined(i, q, width) } else { fields[pair] }
    }

    starts &= starts - 1
  }

  for pair in 0..samples.size / 2 {
    if has_bit(layout.spikes, pair) {
      writer.put(edit frame, joined(pairs.i[pair], pairs.q[pair], sample_bits), 2 * sample_bits)
    } else {
      writer.put(edit frame, fields[pair], 2 * width)
    }
  }
}

inline fn write_header(layout: Layout, edit writer: Writer, edit frame: [u8]) {
  writer.put(edit frame, layout.exponents[0], exponent_bits)
  var marks = u32(layout.splits) | (u32(layout.spikes) << block_pairs)
  while marks != 0 {
    mark = marks.trailing_zeros()
    writer.put(edit frame, 1 | (mark << 1), 1 + mark_bits)
    if mark < block_pairs {
      writer.put(edit frame, layout.exponents[mark], exponent_bits)
    }

    marks &= marks - 1
  }

  writer.put(edit frame, 0, 1)
}

inline fn joined(i: i16, q: i16, bits: Width) -> u32 {
  (u32.wrap(i) & ((u32(1) << bits) - 1)) | (u32.wrap(q) <<% bits)
}

inline fn has_bit(mask: u16, pair: Int) -> Bool {
  require 0 <= pair < block_pairs

  (mask >> pair) & 1 == 1
}
