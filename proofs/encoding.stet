// Why a block's bits stand for its samples.

part of encoding

// Whether a frame has these bits, from this position on.
pub spec fn has_bits(frame: [u8], at: Int, bits: [Bool]) -> Bool {
  at >= 0 and every n in 0..bits.size { bit_in(frame, at + n) == bits[n] }
}

pub proof fn both_parts_are_there(frame: [u8], at: Int, first: [Bool], second: [Bool]) {
  require has_bits(frame, at, first + second)

  claim has_bits(frame, at, first) and has_bits(frame, at + first.size, second)
}

type Length = Int where 0 <= it <= 32

spec fn low_bits(value: u64, count: Length) -> u64 { value & ((u64(1) <<% count) -% 1) }

proof fn a_field_has_its_bits(frame: [u8], at: Int, n: Int) {
  require at >= 0, 0 <= n < 32

  claim bit_of(field_at(frame, at), n) == bit_in(frame, at + n)

  spec start = at / 8
  five_bytes_have_their_bits(
    meaning.byte_at(frame, start),
    meaning.byte_at(frame, start + 1),
    meaning.byte_at(frame, start + 2),
    meaning.byte_at(frame, start + 3),
    meaning.byte_at(frame, start + 4),
    at % 8,
    n,
  )
}

proof fn five_bytes_have_their_bits(a: u8, b: u8, c: u8, d: u8, e: u8, from: Int, n: Int) {
  require 0 <= from < 8, 0 <= n < 32

  spec byte = match (from + n) / 8 {
    0 => a
    1 => b
    2 => c
    3 => d
    else => e
  }

  claim bit_of(meaning.field_of(a, b, c, d, e, from), n) == bit_of(byte, (from + n) % 8) by bits
}

proof fn same_bits_are_the_same(a: u64, b: u64, count: Length) {
  claim if every n in 0..32 { n >= count or bit_of(a, n) == bit_of(b, n) } {
    low_bits(a, count) == low_bits(b, count)
  } by bits
}

proof fn a_field_reads_back(frame: [u8], at: Int, value: u64, count: Length) {
  require has_bits(frame, at, bits_of(value, count))

  claim low_bits(field_at(frame, at), count) == low_bits(value, count)

  prove every n in 0..count { bit_of(field_at(frame, at), n) == bit_of(value, n) } by {
    a_field_has_its_bits(frame, at, n)
  }

  same_bits_are_the_same(field_at(frame, at), value, count)
}

proof fn a_split_reads_back(field: u32, exponents: u64, splits: u16) {
  spec pair = splits.trailing_zeros() & 15
  claim if low_bits(field, 10) == low_bits(first_split(exponents, splits), 10) {
    field & 1 == 1 and (field >> 1) & 31 == pair and (field >> 6) & 15 == nibble(exponents, pair)
  } by bits

  claim splits == 0 or has_pair(splits, pair) by bits
  claim every k in 0..16 {
    has_pair(splits & (splits -% 1), k) == (k > pair and has_pair(splits, k))
      and (k >= pair or not has_pair(splits, k))
  } by bits
}

// `splits` is those after pair `from`.
proof fn the_splits_read_back(
  frame: [u8],
  at: Int,
  exponents: u64,
  splits: u16,
  from: Pair,
  pair: Pair,
) {
  require has_bits(frame, at, split_marks_of(exponents, splits))
  require every k in 0..from + 1 { not has_pair(splits, k) }
  require every k in from + 1..block_pairs {
    has_pair(splits, k) or nibble(exponents, k) == nibble(exponents, k - 1)
  }

  spec end = at + split_marks_of(exponents, splits).size
  claim marks_end(frame, at) == marks_end(frame, end)
    and spikes_from(frame, at) == spikes_from(frame, end)
  claim exponent_from(frame, at, pair, nibble(exponents, min(from, pair)))
    == exponent_from(frame, end, pair, nibble(exponents, pair))

  decreases splits

  spec next = if splits == 0 { block_pairs } else { splits.trailing_zeros() & 15 }
  a_split_reads_back(field_at(frame, at), exponents, splits)
  prove every k in from..next { nibble(exponents, k) == nibble(exponents, from) }
  if splits != 0 {
    spec rest = splits & (splits -% 1)
    a_field_reads_back(frame, at, first_split(exponents, splits), 10)
    the_splits_read_back(frame, at + 10, exponents, rest, next, pair)
  }
}

spec fn in_half(half: Half, spikes: u8) -> u32 { u32(spikes) <<% (8 * half) }

proof fn a_spike_reads_back(field: u32, half: Half, spikes: u8, later: u32) {
  spec mark = Int((field >> 1) & 31)
  claim if spikes != 0 and low_bits(field, 6) == low_bits(first_spike(half, spikes), 6) {
    field & 1 == 1
      and mark >= 16
      and (u32(1) <<% (mark - 16)) | (in_half(half, spikes & (spikes -% 1)) | later)
        == in_half(half, spikes) | later
  } by bits
}

proof fn the_spikes_read_back(
  frame: [u8],
  at: Int,
  half: Half,
  spikes: u8,
  pair: Pair,
  exponent: Exponent,
) {
  require has_bits(frame, at, spike_marks_of(half, spikes))

  spec end = at + spike_marks_of(half, spikes).size
  claim marks_end(frame, at) == marks_end(frame, end)
  claim spikes_from(frame, at) == in_half(half, spikes) | spikes_from(frame, end)
  claim exponent_from(frame, at, pair, exponent) == exponent_from(frame, end, pair, exponent)

  decreases spikes

  if spikes != 0 {
    spec rest = spikes & (spikes -% 1)
    a_field_reads_back(frame, at, first_spike(half, spikes), 6)
    a_spike_reads_back(field_at(frame, at), half, spikes, spikes_from(frame, end))
    the_spikes_read_back(frame, at + 6, half, rest, pair, exponent)
  }
}

proof fn the_ending_reads_back(frame: [u8], at: Int, spikes: u16, pair: Pair, exponent: Exponent) {
  require has_bits(frame, at, ending_of(spikes))

  claim marks_end(frame, at) == at + ending_of(spikes).size and spikes_from(frame, at) == spikes
  claim exponent_from(frame, at, pair, exponent) == exponent

  spec early = spike_marks_of(0, u8.wrap(spikes))
  spec late = spike_marks_of(1, u8.wrap(spikes >> 8))
  the_spikes_read_back(frame, at, 0, u8.wrap(spikes), pair, exponent)
  the_spikes_read_back(frame, at + early.size, 1, u8.wrap(spikes >> 8), pair, exponent)
  a_field_reads_back(frame, at + early.size + late.size, 0, 1)
  prove field_at(frame, at + early.size + late.size) & 1 == 0
}

proof fn a_header_reads_back(frame: [u8], start: Int, layout: Layout, spikes: u16, pair: Pair) {
  require has_bits(frame, start, header_of(layout, spikes)), is_regular(layout)

  claim marks_end(frame, start + 4) == start + header_of(layout, spikes).size
  claim spikes_from(frame, start + 4) == spikes
    and exponent_in(frame, start, pair) == layout.exponent(pair)

  spec runs = runs_of(layout.exponents, layout.splits)
  a_field_reads_back(frame, start, layout.exponents & 15, 4)
  the_splits_read_back(frame, start + 4, layout.exponents, layout.splits, 0, pair)
  the_ending_reads_back(frame, start + runs.size, spikes, pair, layout.exponent(pair))
}

spec fn ones_before(mask: u32, end: Int) -> Int {
  if 0 <= end < 16 { (mask & ((u32(1) <<% end) -% 1)).count_ones() } else { mask.count_ones() }
}

proof fn one_more_bit(mask: u16, pair: Pair) {
  claim ones_before(mask, pair + 1) == ones_before(mask, pair) + Int(has_pair(mask, pair)) by bits
  claim ones_before(mask, 0) == 0 and ones_before(mask, 16) == mask.count_ones() by bits
}

pub proof fn the_spikes_are_counted(plan: Plan, end: Int) {
  require 0 <= end <= block_pairs

  claim ones_before(plan.spikes(), end) == plan.spikes_before(end)
  claim end < block_pairs or plan.spikes().count_ones() == plan.spikes_before(end)

  one_more_bit(plan.spikes(), max(end - 1, 0))
  if end > 0 { the_spikes_are_counted(plan, end - 1) }
}

pub proof fn the_fields_have_their_size(plan: Plan, pairs: Int) {
  require 0 <= pairs <= block_pairs

  spec spikes = plan.spikes_before(pairs)
  claim plan.fields(pairs).size == 32 * spikes + 2 * plan.width * (pairs - spikes)

  if pairs > 0 { the_fields_have_their_size(plan, pairs - 1) }
}

proof fn each_field_is_there(frame: [u8], at: Int, plan: Plan, pairs: Int, pair: Pair) {
  require pair < pairs <= block_pairs, has_bits(frame, at, plan.fields(pairs))

  claim has_bits(frame, at + plan.fields(pair).size, plan.field_bits(pair))

  if pair < pairs - 1 { each_field_is_there(frame, at, plan, pairs - 1, pair) }
}

proof fn a_spike_is_exact(field: u32, i: i16, q: i16, width: Width, exponent: Exponent) {
  claim if low_bits(field, 32) == low_bits(word_of(i, q), 32) {
    is_decoded(i, q, field, true, width, exponent)
  } by bits
}

proof fn mantissas_keep_their_signs(field: u32, a: i16, b: i16, width: Width, exponent: Exponent) {
  require fits(a, width), fits(b, width)

  claim if low_bits(field, 2 * width) == low_bits(narrowed(word_of(a, b), width), 2 * width) {
    is_decoded(Int(a) << exponent, Int(b) << exponent, field, false, width, exponent)
  } by bits
}

proof fn a_pair_reads_back(frame: [u8], start: Int, plan: Plan, pairs: Int, pair: Pair) {
  require pair < pairs <= block_pairs, plan.layout.suits(plan.width), is_regular(plan.layout)
  require has_bits(frame, start, plan.bits(pairs))

  spec i = plan.samples[2 * pair]
  spec q = plan.samples[2 * pair + 1]
  claim carries_pair(frame, start, plan.width, pair, i, q)

  spec header = header_of(plan.layout, plan.spikes())
  spec at = start + header.size + plan.fields(pair).size
  spec width = plan.width
  spec exponent = plan.layout.exponent(pair)
  a_header_reads_back(frame, start, plan.layout, plan.spikes(), pair)
  each_field_is_there(frame, start + header.size, plan, pairs, pair)
  the_fields_have_their_size(plan, pair)
  the_spikes_are_counted(plan, pair)
  prove meaning.is_spike(frame, start, pair) == has_pair(plan.spikes(), pair)
  a_field_reads_back(frame, at, plan.field(pair), plan.length(pair))
  a_spike_is_exact(field_at(frame, at), i, q, width, exponent)
  mantissas_keep_their_signs(
    field_at(frame, at),
    mantissa_of(i, width, exponent),
    mantissa_of(q, width, exponent),
    width,
    exponent,
  )
}

pub proof fn a_block_reads_back(frame: [u8], start: Int, plan: Plan, pairs: Int) {
  require 0 <= pairs <= block_pairs, plan.layout.suits(plan.width), is_regular(plan.layout)
  require has_bits(frame, start, plan.bits(pairs))

  claim pairs < block_pairs
    or block_end(frame, start, plan.width, pairs) == start + plan.bits(pairs).size
  claim every pair in 0..pairs {
    carries_pair(frame, start, plan.width, pair, plan.samples[2 * pair], plan.samples[2 * pair + 1])
  } by {
    a_pair_reads_back(frame, start, plan, pairs, pair)
  }

  a_header_reads_back(frame, start, plan.layout, plan.spikes(), 0)
  the_fields_have_their_size(plan, pairs)
  the_spikes_are_counted(plan, pairs)
}
