// How a block of up to 16 pairs is stored. Its fields are written lowest bit first:
//
//   4 bits     the exponent of its first run of pairs
//   for each split, in order of position:
//     1 bit    1
//     5 bits   the position of the pair that starts a new run, from 1 to 15
//     4 bits   that run's exponent
//   for each spike, in order of position:
//     1 bit    1
//     5 bits   16 plus the position of the pair
//   1 bit      0
//   for each pair, I and then Q, in two's complement: a spike's 16-bit samples, or else mantissas

import ./encoding { is_regular }
import ./quantizer { Exponent, Width, sample_bits, square, squared_error, top_exponent }

pub const block_pairs = 16
pub const block_samples = 2 * block_pairs

pub type Block = [i16; block_samples]

pub const exponent_bits = 4
pub const mark_bits = 5

// What a block takes besides its mantissas, if it has no split and no spike.
pub const header_bits = exponent_bits + 1

// What a split adds to a block.
pub const split_bits = 1 + mark_bits + exponent_bits

// What a spike adds to a block, given that its samples take the place of two mantissas.
pub fn spike_bits(width: Width) -> Int { 1 + mark_bits + 2 * (sample_bits - width) }

// This many splits fit in one word with the first exponent.
pub const opening_splits = 5

// How to write a block. Bit i of `splits` is about pair i, and so are the ith four bits of
// `exponents`. `opening` is the start of the header, up to the end of its first five splits.
pub data Layout { exponents: u64, splits: u16, opening: u64, spikes: SpikeRule }

// Says which of a block's pairs are spikes: those that have a bit in a mask of eligible pairs, and
// that rounding would give a squared error above a threshold. The writer applies it, since it has
// those errors at hand, so a search needn't list the spikes of each choice that it finds.
//
// It's a bare word, because a loop over a group's records wouldn't be vectorized.
pub type SpikeRule = u64

pub inline fn spike_rule(eligible: u16, threshold: u32) -> SpikeRule {
  claim eligible_in(result) == eligible and threshold_in(result) == threshold by bits

  (u64(eligible) << 32) | u64(threshold)
}

pub inline fn eligible_in(rule: SpikeRule) -> u16 { u16.wrap(rule >> 32) }

pub inline fn threshold_in(rule: SpikeRule) -> u32 { u32.wrap(rule) }

pub const all_pairs = u16(0xffff)

// At a price, a pair's error alone decides whether it's worth a slot.
pub inline fn spikes_above(threshold: u32) -> SpikeRule { spike_rule(all_pairs, threshold) }

// A menu names its spikes, since it may have slots for just some of the pairs that have the same
// error. It only names a pair whose slot removes some error, so a threshold of 0 lets them all in.
pub inline fn spikes_at(pairs: u16) -> SpikeRule { spike_rule(pairs, 0) }

// No pair has so much error.
pub const no_spikes = spikes_above(u32.max_value())

// The nth four bits of a word.
pub spec fn nibble(word: u64, n: Pair) -> Exponent { Int((word >> (4 * n)) & 15) }

pub spec fn Layout.exponent(self, pair: Pair) -> Exponent { nibble(@exponents, pair) }

// Whether a reader would accept all of the exponents.
pub spec fn Layout.suits(self, width: Width) -> Bool {
  every pair in 0..block_pairs { @exponent(pair) <= top_exponent(width) }
}

pub spec fn Layout.is_spike(self, samples: [i16; block_samples], width: Width, pair: Pair) -> Bool {
  has_pair(eligible_in(@spikes), pair)
    and pair_error(samples, pair, width, @exponent(pair)) > threshold_in(@spikes)
}

pub spec fn Layout.spikes_before(
  self,
  samples: [i16; block_samples],
  width: Width,
  end: Int,
) -> Int {
  claim result >= 0

  if not (0 < end <= block_pairs) { return 0 }
  @spikes_before(samples, width, end - 1) + Int(@is_spike(samples, width, end - 1))
}

// What the splits and spikes add to a block of these samples.
pub spec fn Layout.slot_bits(self, samples: [i16; block_samples], width: Width) -> Int {
  claim result >= 0

  split_bits * @splits.count_ones()
    + spike_bits(width) * @spikes_before(samples, width, block_pairs)
}

// Whether a block of these samples can be written this way, with this many bits to spare.
pub spec fn Layout.fits(self, samples: Block, width: Width, spare: Int) -> Bool {
  @suits(width) and is_regular(self) and @slot_bits(samples, width) <= spare
}

pub spec fn pair_error(
  samples: [i16; block_samples],
  pair: Pair,
  width: Width,
  exponent: Exponent,
) -> Int {
  squared_error(samples[2 * pair], width, exponent)
    + squared_error(samples[2 * pair + 1], width, exponent)
}

// Returns a split's part of the header.
pub inline fn split_field(pair: u64, exponent: u64) -> u64 {
  require pair < block_pairs, exponent < 1 << exponent_bits

  1 | (pair << 1) | (exponent << (1 + mark_bits))
}

pub inline fn has_pair(mask: u32, pair: Pair) -> Bool { mask & (u32(1) << pair) != 0 }

pub type Pair = Int where 0 <= it < block_pairs

// A frame's samples, as blocks that are all whole. `tail` has any short block, and then zeros.
pub type Blocks { pub readonly pairs: Size, whole: [i16], tail: [i16; 2 * block_samples] }
  claim @pairs <= 1 << 48 and @whole.size == @pairs / block_pairs * block_samples
  claim every k in 2 * @pairs - @whole.size..2 * block_samples { @tail[k] == 0 }

// The nth sample, which is 0 past the end.
pub spec fn Blocks.sample(self, n: Int) -> i16 {
  @whole.get(n) else (@tail.get(n - @whole.size) else 0)
}

pub inline fn Blocks.of(samples: [i16]) -> Blocks {
  proved require samples.size % 2 == 0

  claim 2 * result.pairs == samples.size
    and every n in 0..samples.size { result.sample(n) == samples[n] }

  end = samples.size.round_down(block_samples)
  var tail = [i16(0); 2 * block_samples]
  if end < samples.size { tail[..samples.size - end].copy_from(samples[end..]) }
  Blocks { pairs: samples.size / 2, whole: samples[..end], tail }
}

// A block that's past the end of the frame is silent.
pub inline fn Blocks.at(self, n: Size) -> [i16; block_samples] {
  claim every k in 0..block_samples {
    result[k] == if n * block_samples + k < 2 * @pairs { @sample(n * block_samples + k) } else { 0 }
  }

  start = n * block_samples
  source = if start + block_samples <= @whole.size {
    @whole[start..start + block_samples]
  } else {
    from = if start > @whole.size { block_samples } else { 0 }
    @tail[from..from + block_samples]
  }

  var samples = [i16(0); block_samples]
  samples.copy_from(source)
  samples
}

// Returns each pair's squared error, given how far each of its samples moves.
pub inline fn pair_errors(lost: [i16; block_samples]) -> [u32; block_pairs] {
  claim every pair in 0..block_pairs {
    result[pair] == square(lost[2 * pair]) + square(lost[2 * pair + 1])
  }

  var errors = [u32(0); block_pairs]
  for pair in 0..block_pairs {
    errors[pair] = sum_of_squares(lost[2 * pair], lost[2 * pair + 1])
  }

  errors
}

// This is at most 2^31, which fits once it's unsigned.
inline fn sum_of_squares(i: i16, q: i16) -> u32 {
  claim result == square(i) + square(q)

  u32.wrap(i32(i) * i32(i) +% i32(q) * i32(q))
}

pub inline fn word_of(i: i16, q: i16) -> u32 { u32(u16.wrap(i)) | (u32(u16.wrap(q)) << 16) }

// Puts a pair's mantissas side by side, given one in each half of a word.
pub inline fn narrowed(pair: u32, width: Width) -> u32 {
  claim u64(result) >> (2 * width) == 0 by bits

  i_mask = (u32(1) << width) - 1
  (pair & i_mask) | ((pair >> (sample_bits - width)) & (i_mask << width))
}

// Returns each pair as one word, with I in its low half. This and `halves` cost no instructions.
pub inline fn joined(samples: [i16; block_samples]) -> [u32; block_pairs] {
  claim every k in 0..block_pairs { result[k] == word_of(samples[2 * k], samples[2 * k + 1]) }

  var words = [u32(0); block_pairs]
  for k in 0..block_pairs { words[k] = word_of(samples[2 * k], samples[2 * k + 1]) }

  words
}

pub inline fn halves(words: [u32; block_pairs]) -> [i16; block_samples] {
  claim every k in 0..block_pairs {
    result[2 * k] == i16.wrap(words[k]) and result[2 * k + 1] == i16.wrap(words[k] >> 16)
  }

  var out = [i16(0); block_samples]
  for k in 0..block_pairs {
    out[2 * k] = i16.wrap(words[k])
    out[2 * k + 1] = i16.wrap(words[k] >> 16)
  }

  out
}
