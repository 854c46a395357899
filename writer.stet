// Writes a frame's blocks. All of a block's pairs are rounded at once, one in each lane of a
// vector, and are then stored two at a time.

part proofs/writer

import masks
import ./bit_stream { WordBits, Writer, bits_of, first_bits, in_a_row, is_within, values_join }
import ./block {
  Blocks, Layout, block_pairs, block_samples, eligible_in, exponent_bits, has_pair, header_bits,
  joined, mark_bits, narrowed, opening_splits, pair_errors, split_bits, split_field, threshold_in,
}
import ./encoding {
  Half, Plan, dropped, first_spike, has_bits, header_of, is_regular, spike_marks_of, split_marks_of,
}
import ./meaning { block_start }
import ./planner { Planner }
import ./quantizer { Width, restored, rounded_with_loss, sample_bits }

type PairBits = u32 where 4 <= it <= 32

// Writing a block may change this many bytes from its start, which is more than it takes. So blocks
// are written to a buffer, which is emptied into the frame when it has `buffer_bytes` or more.
const reach = 256 + 8
const buffer_bytes = 512

// Returns the bytes that the blocks take. What comes after those isn't changed.
pub simd fn write_blocks(blocks: Blocks, width: Width, planner: Planner, edit frame: [u8]) -> Size {
  spec last = (blocks.pairs + 15) / 16
  proved require planner.is_for(blocks.pairs, width)
  proved require planner.has_planned(
    blocks,
    8 * frame.size - header_bits * last - 2 * width * blocks.pairs,
  )

  claim never panics
  claim terminates
  claim result <= frame.size
  claim frame_bits(blocks, width, planner, last, blocks.pairs)
    .is_prefix_of(first_bits(frame, 8 * result))

  prove every k in 0..last + 1 {
    planner.charged_before(last - k) <= planner.charged_before(last)
  }

  var buffer = [u8(0); buffer_bytes + reach], emptied = 0, position = 0, pending = u64(0), n = 0
  count = blocks.pairs.ceil_div(block_pairs)
  spec padded = blocks.pairs + blocks.pairs % 2
  loop {
    invariant is_buffered(
      frame_bits(blocks, width, planner, n, padded),
      frame,
      emptied,
      buffer,
      position,
      pending,
    )
    invariant is_on_course(blocks.pairs, width, planner.charged_before(n), n, emptied, position)
      and position < 8
    invariant n < count or count == 0
    decreases count - n

    spec before = n
    while n < count and 0 <= position < 8 * buffer_bytes {
      invariant is_on_course(blocks.pairs, width, planner.charged_before(n), n, emptied, position)
      invariant is_buffered(
        frame_bits(blocks, width, planner, n, padded),
        frame,
        emptied,
        buffer,
        position,
        pending,
      )
      invariant if n == before { position < 8 } else { n > before and position >= 4 * width }

      at = position >> 3
      twos = min(blocks.pairs - n * block_pairs, block_pairs).ceil_div(2)
      var writer = Writer { position: position & 7, pending }
      prove planner.layout(n) == planner.layout_for(n)
      prove planner.layout_for(n)
        .fits(blocks.at(n), width, planner.charged_before(n + 1) - planner.charged_before(n))
      proof one_more_block(blocks.pairs, width, n, twos)
      spec earlier = buffer
      write_block(
        blocks.at(n),
        twos,
        planner.layout(n),
        width,
        edit writer,
        edit buffer[at..at + reach],
      )
      proof a_window_extends_the_buffer(
        earlier,
        buffer,
        position,
        pending,
        writer,
        plan_for(blocks, width, planner, n).bits(2 * twos),
      )
      (position, pending, n) = (8 * at + writer.position, writer.pending, n + 1)
    }

    if n == count { break }
    prove planner.charged_before(last - (last - n)) <= planner.charged_before(last)
    spec unfilled = frame
    frame[emptied..emptied + (position >> 3)].copy_from(buffer[..position >> 3])
    proof emptying_keeps_the_bits(unfilled, frame, emptied, buffer, position, pending)
    (emptied, position) = (emptied + (position >> 3), position & 7)
  }

  buffer[position >> 3] = u8.wrap(pending)
  size = (position - blocks.pairs % 2 * 2 * width).ceil_div(8)
  prove 0 <= size and emptied + size <= frame.size
  frame[emptied..emptied + size].copy_from(buffer[..size])
  proof the_padding_comes_last(blocks, width, planner, last)
  emptied + size
}

// How the nth block is written.
pub spec fn plan_for(blocks: Blocks, width: Width, planner: Planner, n: Size) -> Plan {
  Plan { samples: blocks.at(n), layout: planner.layout_for(n), width }
}

// The bits of the first `count` blocks, if the frame ends after this many pairs.
pub spec fn frame_bits(
  blocks: Blocks,
  width: Width,
  planner: Planner,
  count: Int,
  pairs: Int,
) -> [Bool] {
  if not (0 < count <= 1 << 50) { return [] }
  n = count - 1
  frame_bits(blocks, width, planner, n, pairs)
    + plan_for(blocks, width, planner, n).bits(min(pairs - n * block_pairs, block_pairs))
}

// Whether the first `n` blocks have taken no more bits than they were charged.
spec fn is_on_course(
  pairs: Int,
  width: Width,
  charged: Int,
  n: Int,
  emptied: Int,
  position: Int,
) -> Bool {
  0 <= n <= (pairs + 15) / 16
    and 0 <= emptied
    and 0 <= position < 8 * buffer_bytes + max_block_bits
    and 8 * emptied + position
      <= header_bits * n + 2 * width * min(n * block_pairs, pairs + pairs % 2) + charged
}

const max_block_bits = 1024

// Writes the header, and the first `2 * count` pairs.
inline fn write_block(
  samples: [i16; block_samples],
  count: Int,
  layout: Layout,
  width: Width,
  edit writer: Writer,
  edit bytes: [u8],
) {
  require bytes.size == reach, writer.position < 8, 1 <= count <= 8
  proved require writer.is_clean() and layout.suits(width) and is_regular(layout)
  proved require every k in 4 * count..block_samples { samples[k] == 0 }

  spec plan = Plan { samples, layout, width }
  claim writer.is_clean()
    and writer.written(bytes) == (old writer).written(old bytes) + plan.bits(2 * count)

  // So a block stays within `reach`.
  claim never panics
  claim 4 * width <= writer.position - old writer.position <= max_block_bits
  claim writer.position
    == old writer.position + header_bits + 4 * count * width + layout.slot_bits(samples, width)

  Fields { fields, lengths, spikes } = encode(samples, layout, width)
  proof encoding.the_fields_have_their_size(plan, 2 * count)
  proof the_padding_has_no_spikes(plan, 2 * count)
  proof encoding.the_spikes_are_counted(plan, block_pairs)
  write_header(layout, spikes, edit writer, edit bytes)

  var values = [u64(0); 8], sizes: [WordBits; 8] = [8; 8]
  for k in 0..8 {
    invariant every n in 0..k { has_two_fields(values[n], sizes[n], plan, n) }

    proof values_join(fields[2 * k], lengths[2 * k], fields[2 * k + 1], lengths[2 * k + 1])
    values[k] = u64(fields[2 * k]) | (u64(fields[2 * k + 1]) <<% Int(lengths[2 * k]))
    sizes[k] = u64(lengths[2 * k]) + u64(lengths[2 * k + 1])
  }

  proof the_values_are_the_fields(values, sizes, plan, count)
  size = 4 * count * width + spikes.count_ones() * 2 * (sample_bits - width)
  writer.put_eight(edit bytes, values, sizes, count, size)
}

// A field and its length for each pair. Bit i of `spikes` is about pair i.
data Fields { fields: [u32; block_pairs], lengths: [PairBits; block_pairs], spikes: u16 }

inline fn encode(samples: [i16; block_samples], layout: Layout, width: Width) -> Fields {
  proved require layout.suits(width)

  spec plan = Plan { samples, layout, width }
  claim result.spikes == plan.spikes()
  claim every pair in 0..block_pairs {
    result.fields[pair] == plan.field(pair) and result.lengths[pair] == plan.length(pair)
  }

  exponents = spread(layout.exponents)
  var mantissas = [i16(0); block_samples], lost = [i16(0); block_samples]
  for k in 0..block_samples {
    invariant every n in 0..k {
      lost[n] == samples[n] - restored(samples[n], width, layout.exponent(n / 2))
    }

    exponent = Int(exponents[k] & 15)
    (mantissas[k], lost[k]) = rounded_with_loss(samples[k], width, exponent)
  }

  errors = pair_errors(lost)
  are_above = masks.bitmask_x16(pair => errors[pair] > threshold_in(layout.spikes))
  spikes = are_above & eligible_in(layout.spikes)

  prove every pair in 0..16 {
    has_pair(spikes, pair)
      == (has_pair(are_above, pair) and has_pair(eligible_in(layout.spikes), pair))
  } by bits

  (exact, rounded) = (joined(samples), joined(mantissas))
  var fields = [u32(0); block_pairs], lengths: [PairBits; block_pairs] = [32; block_pairs]
  for pair in 0..block_pairs {
    narrow = narrowed(rounded[pair], width)
    is_spike = has_pair(spikes, pair)
    fields[pair] = if is_spike { exact[pair] } else { narrow }
    lengths[pair] = if is_spike { 2 * sample_bits } else { u32(2 * width) }
  }

  proof masks_are_the_same(spikes, plan.spikes())
  Fields { fields, lengths, spikes }
}

// Returns a lane for each sample, whose lowest four bits are its pair's exponent.
inline fn spread(exponents: u64) -> [u16; block_samples] {
  claim every k in 0..block_samples { result[k] & 15 == (exponents >> (4 * (k / 2))) & 15 } by bits

  var lanes = [u16(0); block_samples]
  for k in 0..block_samples { lanes[k] = u16.wrap(exponents >> (16 * (k / 8))) }
  for k in 0..block_samples { lanes[k] >>= 4 * (k / 2 % 4) }
  lanes
}

inline fn write_header(layout: Layout, spikes: u16, edit writer: Writer, edit bytes: [u8]) {
  proved require writer.is_clean() and is_regular(layout)

  claim writer.is_clean()
    and writer.written(bytes) == (old writer).written(old bytes) + header_of(layout, spikes)
  claim writer.position
    == old writer.position
      + header_bits
      + split_bits * layout.splits.count_ones()
      + (1 + mark_bits) * spikes.count_ones()

  write_splits(layout, edit writer, edit bytes)
  write_spikes(spikes, edit writer, edit bytes)
}

// Writes the first exponent, and the splits.
inline fn write_splits(layout: Layout, edit writer: Writer, edit bytes: [u8]) {
  proved require writer.is_clean() and is_regular(layout)

  spec all = (old writer).written(old bytes) + encoding.runs_of(layout.exponents, layout.splits)
  claim writer.is_clean() and writer.written(bytes) == all
  claim writer.position
    == old writer.position + exponent_bits + split_bits * layout.splits.count_ones()

  prove encoding.is_opening(layout.opening, layout.exponents, layout.splits, opening_splits)
  splits = layout.splits.count_ones()
  writer.put(edit bytes, layout.opening, exponent_bits + split_bits * min(splits, opening_splits))
  if splits > opening_splits {
    var later = layout.splits
    for n in 0..splits {
      invariant later == dropped(layout.splits, n) and writer.is_clean()
      invariant writer.position
        == old writer.position + exponent_bits + split_bits * max(n, opening_splits)
      invariant writer.written(bytes)
          + split_marks_of(layout.exponents, dropped(layout.splits, max(n, opening_splits)))
        == all

      pair = later.trailing_zeros() & 15
      field = split_field(u64(pair), (layout.exponents >> (4 * pair)) & 15)
      if n >= opening_splits { writer.put(edit bytes, field, split_bits) }
      later &= later -% 1
    }
  }
}

// Writes the spikes' marks, and the bit that ends the header.
inline fn write_spikes(spikes: u16, edit writer: Writer, edit bytes: [u8]) {
  proved require writer.is_clean()

  claim writer.is_clean()
    and writer.written(bytes) == (old writer).written(old bytes) + encoding.ending_of(spikes)
  claim writer.position == old writer.position + (1 + mark_bits) * spikes.count_ones() + 1

  (early, late) = (u8.wrap(spikes), u8(spikes >> 8))
  early_bits = (1 + mark_bits) * early.count_ones()
  spike_bits = (1 + mark_bits) * spikes.count_ones() + 1
  prove spikes.count_ones() == early.count_ones() + late.count_ones() by bits
  proof the_table_has_the_marks(0, early)
  proof the_table_has_the_marks(1, late)
  proof values_join(spike_marks[1][late], spike_bits - early_bits - 1, 0, 1)
  if spike_bits <= 56 {
    proof values_join(
      spike_marks[0][early],
      early_bits,
      spike_marks[1][late],
      spike_bits - early_bits,
    )
    writer.put(
      edit bytes,
      spike_marks[0][early] | (spike_marks[1][late] <<% early_bits),
      spike_bits,
    )
  } else {
    writer.put(edit bytes, spike_marks[0][early], early_bits)
    writer.put(edit bytes, spike_marks[1][late], spike_bits - early_bits)
  }
}

// The marks for each mask of spikes in a block's first eight pairs, and in its last eight.
const spike_marks = [marks_from(0), marks_from(8)]

fn marks_from(first_pair: Int) -> [u64; 256] {
  var marks = [u64(0); 256]
  for mask in 1..256 {
    mark = block_pairs + first_pair + mask.trailing_zeros()
    marks[mask] = u64(1 | (mark << 1)) | (marks[mask & (mask - 1)] << (1 + mark_bits))
  }

  marks
}
