// The bits that a block is written as, for claims. proofs/encoding.stet shows that they stand for
// its samples, in the sense of meaning.stet.

part proofs/encoding

import ./bit_stream { bit_in, bit_of, bits_of, is_within }
import ./block {
  Block, Layout, Pair, block_pairs, has_pair, narrowed, nibble, opening_splits, split_field,
  word_of,
}
import ./meaning {
  block_end, carries_pair, exponent_from, exponent_in, field_at, is_decoded, marks_end, spikes_from,
}
import ./quantizer { Exponent, Width, fits, mantissa_of }

// A block, and how it's written.
pub data Plan { samples: Block, layout: Layout, width: Width }

// Its header, and its first `pairs` pairs.
pub spec fn Plan.bits(self, pairs: Int) -> [Bool] { header_of(@layout, @spikes()) + @fields(pairs) }

pub spec fn Plan.fields(self, pairs: Int) -> [Bool] {
  if 0 < pairs <= block_pairs { @fields(pairs - 1) + @field_bits(pairs - 1) } else { [] }
}

pub spec fn Plan.field_bits(self, pair: Pair) -> [Bool] { bits_of(@field(pair), @length(pair)) }

pub spec fn Plan.field(self, pair: Pair) -> u32 {
  (i, q, exponent) = (@samples[2 * pair], @samples[2 * pair + 1], @layout.exponent(pair))
  if @is_spike(pair) { return word_of(i, q) }
  narrowed(word_of(mantissa_of(i, @width, exponent), mantissa_of(q, @width, exponent)), @width)
}

pub spec fn Plan.length(self, pair: Pair) -> Int {
  if @is_spike(pair) { 32 } else { 2 * @width }
}

pub spec fn Plan.is_spike(self, pair: Pair) -> Bool { @layout.is_spike(@samples, @width, pair) }

pub spec fn Plan.spikes_before(self, end: Int) -> Int {
  @layout.spikes_before(@samples, @width, end)
}

pub spec fn Plan.spikes(self) -> u16 {
  opaque

  claim every pair in 0..block_pairs { has_pair(result, pair) == @is_spike(pair) }

  var mask = u16(0)
  for pair in 0..block_pairs {
    invariant every k in 0..block_pairs { has_pair(mask, k) == (k < pair and @is_spike(k)) }

    prove every k in 0..16 {
      has_pair(mask | (u16(1) <<% pair), k) == (k == pair or has_pair(mask, k))
    } by bits

    if @is_spike(pair) { mask |= u16(1) <<% pair }
  }

  mask
}

pub spec fn header_of(layout: Layout, spikes: u16) -> [Bool] {
  runs_of(layout.exponents, layout.splits) + ending_of(spikes)
}

// The first exponent, and the splits.
pub spec fn runs_of(exponents: u64, splits: u16) -> [Bool] {
  bits_of(exponents & 15, 4) + split_marks_of(exponents, splits)
}

pub spec fn split_marks_of(exponents: u64, splits: u16) -> [Bool] {
  decreases splits

  if splits == 0 { return [] }
  bits_of(first_split(exponents, splits), 10) + split_marks_of(exponents, splits & (splits -% 1))
}

pub spec fn first_split(exponents: u64, splits: u16) -> u64 {
  claim is_within(result, 10) by bits

  pair = splits.trailing_zeros() & 15
  split_field(u64(pair), (exponents >> (4 * pair)) & 15)
}

// The spikes' marks, and the bit that ends a header.
pub spec fn ending_of(spikes: u16) -> [Bool] {
  spike_marks_of(0, u8.wrap(spikes)) + (spike_marks_of(1, u8.wrap(spikes >> 8)) + bits_of(0, 1))
}

// A block's first eight pairs, or its last eight.
pub type Half = Int where 0 <= it <= 1

pub spec fn spike_marks_of(half: Half, spikes: u8) -> [Bool] {
  decreases spikes

  if spikes == 0 { return [] }
  bits_of(first_spike(half, spikes), 6) + spike_marks_of(half, spikes & (spikes -% 1))
}

pub fn first_spike(half: Half, spikes: u8) -> u64 {
  u64(1 + 2 * (16 + 8 * half + (spikes.trailing_zeros() & 7)))
}

// Whether a layout's exponent only changes at its splits, and its opening agrees with both.
pub spec fn is_regular(layout: Layout) -> Bool {
  opaque

  not has_pair(layout.splits, 0)
    and is_opening(layout.opening, layout.exponents, layout.splits, opening_splits)
    and every pair in 1..block_pairs {
      has_pair(layout.splits, pair) or layout.exponent(pair) == layout.exponent(pair - 1)
    }
}

// Whether a word is the start of a header, up to the end of its first `count` splits.
pub spec fn is_opening(word: u64, exponents: u64, splits: u16, count: Int) -> Bool {
  size = 4 + 10 * min(splits.count_ones(), count)
  is_within(word, size)
    and bits_of(word, size) + split_marks_of(exponents, dropped(splits, count))
      == runs_of(exponents, splits)
}

// A mask without its first `count` splits.
pub spec fn dropped(splits: u16, count: Int) -> u16 {
  claim result.count_ones() == max(splits.count_ones() - max(count, 0), 0)
  claim (result == 0) == (result.count_ones() == 0)

  if count <= 0 { return splits }
  left = dropped(splits, count - 1)
  prove (left & (left -% 1)).count_ones() == max(left.count_ones() - 1, 0) by bits
  left & (left -% 1)
}
