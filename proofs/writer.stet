// Why a frame ends up with just the bits that encoding.stet gives its blocks.

part of writer

proof fn masks_are_the_same(a: u16, b: u16) {
  claim if every k in 0..16 { has_pair(a, k) == has_pair(b, k) } { a == b } by bits
}

proof fn the_padding_has_no_spikes(plan: Plan, pairs: Int) {
  require plan.layout.suits(plan.width), 0 <= pairs <= block_pairs
  require every k in 2 * pairs..block_samples { plan.samples[k] == 0 }

  claim plan.spikes_before(block_pairs) == plan.spikes_before(pairs)
  decreases block_pairs - pairs

  if pairs < block_pairs {
    the_padding_has_no_spikes(plan, pairs + 1)
    quantizer.never_wraps_or_changes_sign(0, plan.width, plan.layout.exponent(pairs))
  }
}

spec fn has_two_fields(value: u64, size: Int, plan: Plan, n: Int) -> Bool {
  0 <= n < 8
    and is_within(value, size)
    and bits_of(value, size) == plan.field_bits(2 * n) + plan.field_bits(2 * n + 1)
}

proof fn the_values_are_the_fields(values: [u64; 8], sizes: [WordBits; 8], plan: Plan, count: Int) {
  require 0 <= count <= 8, every n in 0..8 { has_two_fields(values[n], sizes[n], plan, n) }

  claim in_a_row(values, sizes, count) == plan.fields(2 * count)

  if count > 0 { the_values_are_the_fields(values, sizes, plan, count - 1) }
}

// Whether an entry is the mark for its first spike, and then the entry for the others.
fn is_entry(table: [[u64; 256]; 2], half: Half, mask: u8) -> Bool {
  if mask == 0 { return table[half][0] == 0 }
  table[half][mask] == first_spike(half, mask) | (table[half][mask & (mask - 1)] <<% 6)
}

// The build works this out.
const marks_are_right: Bool = has_all_entries(spike_marks)

fn has_all_entries(table: [[u64; 256]; 2]) -> Bool {
  claim if result {
    every mask in 0..256 {
      is_entry(table, 0, u8(mask)) and is_entry(table, 1, u8(mask))
    }
  }

  for mask in 0..256 {
    if not (is_entry(table, 0, u8(mask)) and is_entry(table, 1, u8(mask))) { return false }
  }

  true
}

proof fn the_table_has_the_marks(half: Half, mask: u8) {
  spec size = 6 * mask.count_ones()
  claim is_within(spike_marks[half][mask], size)
    and bits_of(spike_marks[half][mask], size) == spike_marks_of(half, mask)

  prove marks_are_right and has_all_entries(spike_marks)
  entries_have_their_marks(spike_marks, half, mask)
}

proof fn entries_have_their_marks(table: [[u64; 256]; 2], half: Half, mask: u8) {
  require every any_mask in 0..256 { is_entry(table, half, u8(any_mask)) }

  spec size = 6 * mask.count_ones()
  claim is_within(table[half][mask], size)
    and bits_of(table[half][mask], size) == spike_marks_of(half, mask)

  decreases mask

  if mask != 0 {
    spec rest = mask & (mask - 1)
    entries_have_their_marks(table, half, rest)
    values_join(first_spike(half, mask), 6, table[half][rest], size - 6)
  }
}

proof fn one_more_block(pairs: Size, width: Width, n: Size, twos: Int) {
  require n * block_pairs < pairs, twos == min(pairs - n * block_pairs, block_pairs).ceil_div(2)

  spec padded = pairs + pairs % 2
  claim 2 * width * min((n + 1) * block_pairs, padded)
    == 2 * width * min(n * block_pairs, padded) + 4 * twos * width
}

// Whether these bits are the bytes that have been emptied into the frame, and then the buffer's.
spec fn is_buffered(
  bits: [Bool],
  frame: [u8],
  emptied: Int,
  buffer: [u8],
  position: Int,
  pending: u64,
) -> Bool {
  if not (0 <= position <= 1 << 20) { return false }
  writer = Writer { position, pending }
  writer.is_clean() and bits == first_bits(frame, 8 * emptied) + writer.written(buffer)
}

proof fn a_window_extends_the_buffer(
  before: [u8],
  after: [u8],
  position: Size,
  pending: u64,
  writer: Writer,
  more: [Bool],
) {
  spec at = position / 8

  require after.size == before.size,
    at + reach <= after.size,
    after[..at] == before[..at],
    writer.position <= 2000
  require writer.written(after[at..at + reach])
    == Writer { position: position % 8, pending }.written(before[at..at + reach]) + more

  spec from = Writer { position, pending }
  spec to = Writer { position: 8 * at + writer.position, pending: writer.pending }
  claim to.written(after) == from.written(before) + more
}

proof fn emptying_keeps_the_bits(
  before: [u8],
  after: [u8],
  emptied: Size,
  buffer: [u8],
  position: Size,
  pending: u64,
) {
  spec end = emptied + position / 8

  require after.size == before.size, end <= after.size, position / 8 <= buffer.size
  require every k in 0..end {
    after[k] == if k < emptied { before[k] } else { buffer[k - emptied] }
  }

  spec left =
    first_bits(after, 8 * end) + Writer { position: position % 8, pending }.written(buffer)
  spec right = first_bits(before, 8 * emptied) + Writer { position, pending }.written(buffer)
  claim left == right
}

proof fn the_padding_comes_last(blocks: Blocks, width: Width, planner: Planner, count: Int) {
  require 0 <= count <= (blocks.pairs + 15) / 16

  spec real = frame_bits(blocks, width, planner, count, blocks.pairs)
  spec padded = frame_bits(blocks, width, planner, count, blocks.pairs + blocks.pairs % 2)
  claim if count * block_pairs <= blocks.pairs or blocks.pairs % 2 == 0 {
    padded == real
  } else {
    real.is_prefix_of(padded) and real.size + 2 * width <= padded.size
  }

  if count > 0 {
    the_padding_comes_last(blocks, width, planner, count - 1)
    if count * block_pairs > blocks.pairs and blocks.pairs % 2 == 1 {
      prove padded
        == real + plan_for(blocks, width, planner, count - 1)
          .field_bits(blocks.pairs - (count - 1) * block_pairs)
    }
  }
}

// A frame that has its blocks' bits stands for their samples.
pub proof fn the_blocks_read_back(
  frame: [u8],
  blocks: Blocks,
  width: Width,
  planner: Planner,
  count: Int,
) {
  require 0 <= count <= (blocks.pairs + 15) / 16
  require has_bits(frame, 0, frame_bits(blocks, width, planner, count, blocks.pairs))
  require every n in 0..count {
    planner.layout_for(n).suits(width) and is_regular(planner.layout_for(n))
  }

  claim count * block_pairs > blocks.pairs
    or block_start(frame, width, count)
      == frame_bits(blocks, width, planner, count, blocks.pairs).size
  claim every n in 0..count {
    every pair in 0..min(blocks.pairs - n * block_pairs, block_pairs) {
      meaning.carries_pair(
        frame,
        block_start(frame, width, n),
        width,
        pair,
        blocks.at(n)[2 * pair],
        blocks.at(n)[2 * pair + 1],
      )
    }
  }

  if count > 0 {
    spec last = plan_for(blocks, width, planner, count - 1)
    spec pairs = min(blocks.pairs - (count - 1) * block_pairs, block_pairs)
    spec earlier = frame_bits(blocks, width, planner, count - 1, blocks.pairs)
    the_blocks_read_back(frame, blocks, width, planner, count - 1)
    encoding.a_block_reads_back(frame, earlier.size, last, pairs)
  }
}
