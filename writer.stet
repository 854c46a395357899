// Writes a frame's blocks. All of a block's pairs are rounded at once, one in each lane of a
// vector, and are then stored two at a time.

part proofs/writer

import masks
import ./bit_stream { WordBits, Writer }
import ./block {
  Blocks, Layout, block_pairs, block_samples, exponent_bits, has_pair, header_bits, joined,
  pair_errors, mark_bits, opening_splits, split_bits, split_field, word_of,
}
import ./meaning { is_decoded }
import ./planner { Planner }
import ./quantizer {
  Exponent, Width, fits, mantissa_of, restored, rounded_with_loss, sample_bits, top_exponent,
}

type PairBits = u32 where 4 <= it <= 32

// Writing a block may change this many bytes from its start, which is more than it takes. So blocks
// are written to a buffer, which is emptied into the frame when it has `buffer_bytes` or more.
const reach = 256 + 8
const buffer_bytes = 512

// Returns the bytes that the blocks take. What comes after those isn't changed.
pub simd fn write_blocks(blocks: Blocks, width: Width, plan: Planner, edit frame: [u8]) -> Size {
  spec last = (blocks.pairs + 15) / 16
  proved require plan.is_for(blocks.pairs, width)
  proved require plan.has_planned(
    blocks,
    8 * frame.size - header_bits * last - 2 * width * blocks.pairs,
  )

  claim never panics
  claim terminates
  claim result <= frame.size

  prove every k in 0..last + 1 { plan.charged_before(last - k) <= plan.charged_before(last) }
  var buffer = [u8(0); buffer_bytes + reach], emptied = 0, position = 0, pending = u64(0), n = 0
  count = blocks.pairs.ceil_div(block_pairs)
  loop {
    invariant is_on_course(blocks.pairs, width, plan.charged_before(n), n, emptied, position)
      and position < 8
    invariant n < count or count == 0
    decreases count - n

    spec before = n
    while n < count and 0 <= position < 8 * buffer_bytes {
      invariant is_on_course(blocks.pairs, width, plan.charged_before(n), n, emptied, position)
      invariant if n == before { position < 8 } else { n > before and position >= 4 * width }

      at = position >> 3
      twos = min(blocks.pairs - n * block_pairs, block_pairs).ceil_div(2)
      var writer = Writer { position: position & 7, pending }
      write_block(
        blocks.at(n),
        twos,
        plan.layout(n),
        width,
        edit writer,
        edit buffer[at..at + reach],
      )
      (position, pending, n) = (8 * at + writer.position, writer.pending, n + 1)
    }

    if n == count { break }
    prove plan.charged_before(last - (last - n)) <= plan.charged_before(last)
    prove 2 * width * (n * block_pairs) <= 2 * width * blocks.pairs
    prove emptied + (position >> 3) <= frame.size
    frame[emptied..emptied + (position >> 3)].copy_from(buffer[..position >> 3])
    (emptied, position) = (emptied + (position >> 3), position & 7)
  }

  // An odd pair at the end was written with a pair of zeros, which doesn't count.
  buffer[position >> 3] = u8.wrap(pending)
  size = (position - blocks.pairs % 2 * 2 * width).ceil_div(8)
  prove 0 <= size and emptied + size <= frame.size by { cases blocks.pairs % 2 == 0 }
  frame[emptied..emptied + size].copy_from(buffer[..size])
  emptied + size
}

// Whether the first `n` blocks have taken no more bits than they were charged.
spec fn is_on_course(
  pairs: Int,
  width: Width,
  charged: Int,
  n: Int,
  emptied: Int,
  position: Int,
) -> Bool {
  0 <= n <= (pairs + 15) / 16
    and 0 <= emptied
    and 0 <= position < 8 * buffer_bytes + max_block_bits
    and 8 * emptied + position
      <= header_bits * n + 2 * width * min(n * block_pairs, pairs + pairs % 2) + charged
}

const max_block_bits = 1024

// Writes the header, and the first `2 * count` pairs.
inline fn write_block(
  samples: [i16; block_samples],
  count: Int,
  layout: Layout,
  width: Width,
  edit writer: Writer,
  edit bytes: [u8],
) {
  require bytes.size == reach, writer.position < 8, 1 <= count <= 8

  // So a block stays within `reach`.
  claim never panics
  claim 4 * width <= writer.position - old writer.position <= max_block_bits
  claim if layout.suits(width) {
    writer.position
      == old writer.position + header_bits + 4 * count * width + layout.slot_bits(samples, width)
  }

  Fields { fields, lengths, spikes } = encode(samples, layout, width)
  proof if layout.suits(width) { spikes_are_counted(samples, layout, width, spikes) }
  write_header(layout, spikes, edit writer, edit bytes)

  var values = [u64(0); 8], sizes: [WordBits; 8] = [8; 8]
  for k in 0..8 {
    values[k] = u64(fields[2 * k]) | (u64(fields[2 * k + 1]) <<% Int(lengths[2 * k]))
    sizes[k] = u64(lengths[2 * k]) + u64(lengths[2 * k + 1])
  }

  size = 4 * count * width + spikes.count_ones() * 2 * (sample_bits - width)
  writer.put_eight(edit bytes, values, sizes, count, size)
}

// A field and its length for each pair. Bit i of `spikes` is about pair i.
pub data Fields { fields: [u32; block_pairs], lengths: [PairBits; block_pairs], spikes: u16 }

pub inline fn encode(samples: [i16; block_samples], layout: Layout, width: Width) -> Fields {
  claim if layout.suits(width) {
    every pair in 0..block_pairs {
      has_pair(result.spikes, pair) == layout.is_spike(samples, width, pair)
    }
  }

  claim if layout.suits(width) {
    every pair in 0..block_pairs {
      is_encoded(
        samples[2 * pair],
        samples[2 * pair + 1],
        result.fields[pair],
        has_pair(result.spikes, pair),
        width,
        layout.exponent(pair),
      )
    }
  }

  exponents = spread(layout.exponents)
  var mantissas = [i16(0); block_samples], lost = [i16(0); block_samples]
  for k in 0..block_samples {
    invariant every n in 0..k {
      mantissas[n] == mantissa_of(samples[n], width, layout.exponent(n / 2))
    }

    invariant if layout.suits(width) {
      every n in 0..k {
        lost[n] == samples[n] - restored(samples[n], width, layout.exponent(n / 2))
      }
    }

    exponent = Int(exponents[k] & 15)
    (mantissas[k], lost[k]) = rounded_with_loss(samples[k], width, exponent)
  }

  errors = pair_errors(lost)
  spikes = masks.bitmask_x16(pair => errors[pair] > layout.spike_above)
  prove every pair in 0..block_pairs {
    has_pair(spikes, pair) == (errors[pair] > layout.spike_above)
  }

  (exact, rounded) = (joined(samples), joined(mantissas))
  var fields = [u32(0); block_pairs], lengths: [PairBits; block_pairs] = [32; block_pairs]
  for pair in 0..block_pairs {
    invariant every n in 0..pair {
      fields[n] == if has_pair(spikes, n) { exact[n] } else { narrowed(rounded[n], width) }
    }

    narrow = narrowed(rounded[pair], width)
    is_spike = errors[pair] > layout.spike_above
    fields[pair] = if is_spike { exact[pair] } else { narrow }
    lengths[pair] = if is_spike { 2 * sample_bits } else { u32(2 * width) }
  }

  prove every pair in 0..block_pairs {
    if layout.suits(width) {
      is_encoded(
        samples[2 * pair],
        samples[2 * pair + 1],
        fields[pair],
        has_pair(spikes, pair),
        width,
        layout.exponent(pair),
      )
    }
  } by {
    fields_keep_their_samples(
      samples[2 * pair],
      samples[2 * pair + 1],
      width,
      layout.exponent(pair),
    )
  }

  Fields { fields, lengths, spikes }
}

// Puts a pair's mantissas side by side, given one in each half of a word.
inline fn narrowed(pair: u32, width: Width) -> u32 {
  i_mask = (u32(1) << width) - 1
  (pair & i_mask) | ((pair >> (sample_bits - width)) & (i_mask << width))
}

// Whether a field stands for this pair: exactly if it's a spike, and otherwise rounded.
spec fn is_encoded(
  i: i16,
  q: i16,
  field: u32,
  is_spike: Bool,
  width: Width,
  exponent: Exponent,
) -> Bool {
  if is_spike {
    is_decoded(i, q, field, true, width, exponent)
  } else {
    is_decoded(
      restored(i, width, exponent),
      restored(q, width, exponent),
      field,
      false,
      width,
      exponent,
    )
  }
}

// Returns a lane for each sample, whose lowest four bits are its pair's exponent.
inline fn spread(exponents: u64) -> [u16; block_samples] {
  claim every k in 0..block_samples { result[k] & 15 == (exponents >> (4 * (k / 2))) & 15 } by bits

  var lanes = [u16(0); block_samples]
  for k in 0..block_samples { lanes[k] = u16.wrap(exponents >> (16 * (k / 8))) }
  for k in 0..block_samples { lanes[k] >>= 4 * (k / 2 % 4) }
  lanes
}

inline fn write_header(layout: Layout, spikes: u16, edit writer: Writer, edit bytes: [u8]) {
  claim writer.position
    == old writer.position
      + header_bits
      + split_bits * layout.splits.count_ones()
      + (1 + mark_bits) * spikes.count_ones()

  splits = layout.splits.count_ones()
  writer.put(edit bytes, layout.opening, exponent_bits + split_bits * min(splits, opening_splits))
  if splits > opening_splits {
    var later = layout.splits
    for n in 0..splits {
      pair = later.trailing_zeros() & 15
      field = split_field(u64(pair), (layout.exponents >> (4 * pair)) & 15)
      if n >= opening_splits { writer.put(edit bytes, field, split_bits) }
      later &= later -% 1
    }
  }

  (early, late) = (u8.wrap(spikes), u8(spikes >> 8))
  early_bits = (1 + mark_bits) * early.count_ones()
  spike_bits = (1 + mark_bits) * spikes.count_ones() + 1
  if spike_bits <= 56 {
    writer.put(
      edit bytes,
      spike_marks[0][early] | (spike_marks[1][late] <<% early_bits),
      spike_bits,
    )
  } else {
    writer.put(edit bytes, spike_marks[0][early], early_bits)
    writer.put(edit bytes, spike_marks[1][late], spike_bits - early_bits)
  }
}

// The marks for each mask of spikes in a block's first eight pairs, and in its last eight.
const spike_marks = [marks_from(0), marks_from(8)]

fn marks_from(first_pair: Int) -> [u64; 256] {
  var marks = [u64(0); 256]
  for mask in 1..256 {
    mark = block_pairs + first_pair + mask.trailing_zeros()
    marks[mask] = u64(1 | (mark << 1)) | (marks[mask & (mask - 1)] << (1 + mark_bits))
  }

  marks
}
