// Writes and reads a block, a field at a time. ../block.stet describes the fields.

import ./bit_stream { Reader, Writer, signed }
import ./quantizer { Exponent, Width, mantissa_of, sample_bits, top_exponent }

pub const block_pairs = 16
pub const block_samples = 2 * block_pairs

const exponent_bits = 4
const mark_bits = 5

// What a block takes besides its mantissas, if it has no split and no spike.
pub const header_bits = exponent_bits + 1

// What a split adds to a block.
pub const split_bits = 1 + mark_bits + exponent_bits

// What a spike adds to a block, given that its samples take the place of two mantissas.
pub fn spike_bits(width: Width) -> Int { 1 + mark_bits + 2 * (sample_bits - width) }

// Bit i of each mask is about pair i. A run's exponent is at the position of its first pair.
pub data Layout {
  splits: u16 = 0,
  spikes: u16 = 0,
  exponents: [Exponent; block_pairs] = [0; block_pairs],
}

// A block's I and Q samples, side by side. A short block is padded with zeros.
pub data Pairs { i: [i16; block_pairs], q: [i16; block_pairs] }

pub fn Pairs.of(samples: [i16]) -> Pairs {
  require samples.size <= block_samples

  var padded = [i16(0); block_samples]
  if samples.size == block_samples {
    padded.copy_from(samples)  // A copy of a known size needs no call.
  } else {
    padded[..samples.size].copy_from(samples)
  }

  var pairs = Pairs { i: [0; block_pairs], q: [0; block_pairs] }
  for pair in 0..block_pairs {
    pairs.i[pair] = padded[2 * pair]
    pairs.q[pair] = padded[2 * pair + 1]
  }

  pairs
}

pub fn write(samples: [i16], layout: Layout, width: Width, edit writer: Writer, edit frame: [u8]) {
  require samples.size <= block_samples

  write_header(layout, edit writer, edit frame)
  pairs = Pairs.of(samples)

  // Each run is rounded as if it went on to the end, since a loop of fixed length is the faster.
  var fields = [u32(0); block_pairs], starts = layout.splits | 1
  while starts != 0 {
    start = starts.trailing_zeros()
    exponent = layout.exponents[start]
    for pair in 0..block_pairs {
      i = mantissa_of(pairs.i[pair], width, exponent)
      q = mantissa_of(pairs.q[pair], width, exponent)
      fields[pair] = if i32(pair) >= i32(start) { joined(i, q, width) } else { fields[pair] }
    }

    starts &= starts - 1
  }

  for pair in 0..samples.size / 2 {
    if has_bit(layout.spikes, pair) {
      writer.put(edit frame, joined(pairs.i[pair], pairs.q[pair], sample_bits), 2 * sample_bits)
    } else {
      writer.put(edit frame, fields[pair], 2 * width)
    }
  }
}

fn write_header(layout: Layout, edit writer: Writer, edit frame: [u8]) {
  writer.put(edit frame, layout.exponents[0], exponent_bits)
  var marks = u32(layout.splits) | (u32(layout.spikes) << block_pairs)
  while marks != 0 {
    mark = marks.trailing_zeros()
    writer.put(edit frame, 1 | (mark << 1), 1 + mark_bits)
    if mark < block_pairs {
      writer.put(edit frame, layout.exponents[mark], exponent_bits)
    }

    marks &= marks - 1
  }

  writer.put(edit frame, 0, 1)
}

// Fills `samples` from the next block. Returns false if its header is impossible.
pub fn read(frame: [u8], width: Width, edit reader: Reader, edit samples: [i16]) -> Bool {
  require samples.size <= block_samples

  layout = read_header(frame, samples.size / 2, width, edit reader) else return false
  var exponent = layout.exponents[0]
  for pair in 0..samples.size / 2 {
    if has_bit(layout.splits, pair) { exponent = layout.exponents[pair] }
    if has_bit(layout.spikes, pair) {
      field = reader.next(frame, 2 * sample_bits)
      samples[2 * pair] = i16(signed(field, sample_bits))
      samples[2 * pair + 1] = i16(signed(field >> sample_bits, sample_bits))
    } else {
      field = reader.next(frame, 2 * width)
      samples[2 * pair] = sample_of(field, width, exponent)
      samples[2 * pair + 1] = sample_of(field >> width, width, exponent)
    }
  }

  true
}

fn sample_of(field: u32, width: Width, exponent: Exponent) -> i16 {
  require exponent <= top_exponent(width)

  i16(signed(field, width) << exponent)
}

fn read_header(frame: [u8], pairs: Size, width: Width, edit reader: Reader) -> Layout? {
  var layout = Layout {}, previous = 0
  layout.exponents[0] = try read_exponent(frame, width, edit reader)
  while reader.next(frame, 1) == 1 {
    mark = Int(reader.next(frame, mark_bits))
    pair = mark % block_pairs
    if mark <= previous or pair >= pairs { return none }
    if mark < block_pairs {
      layout.splits |= u16(1) << pair
      layout.exponents[pair] = try read_exponent(frame, width, edit reader)
    } else {
      layout.spikes |= u16(1) << pair
    }

    previous = mark
  }

  layout
}

// An exponent above the top one is refused, since it could make a sample wrap around.
fn read_exponent(frame: [u8], width: Width, edit reader: Reader) -> Exponent? {
  exponent = Int(reader.next(frame, exponent_bits))
  if exponent <= top_exponent(width) { exponent } else { none }
}

fn joined(i: i16, q: i16, bits: Width) -> u32 {
  (u32.wrap(i) & ((u32(1) << bits) - 1)) | (u32.wrap(q) <<% bits)
}

fn has_bit(mask: u16, pair: Int) -> Bool {
  require 0 <= pair < block_pairs

  (mask >> pair) & 1 == 1
}
