// What a frame's bits mean, for claims. This is the description at the top of block.stet, a field
// at a time. Its numbers are written out, so that a slip in the code's constants doesn't change it.

import ./block { Pair }
import ./quantizer { Exponent, Width, restored }

// Whether `samples` has what the frame's first `count` blocks stand for.
pub spec fn holds_blocks(frame: [u8], width: Width, samples: [i16], count: Int) -> Bool {
  every n in 0..count {
    every pair in 0..16 {
      at = 32 * n + 2 * pair
      if at + 1 < samples.size {
        holds_pair(frame, block_start(frame, width, n), width, pair, samples[at], samples[at + 1])
      }
    }
  }
}

// Whether a pair of the block at bit `start` stands for `i` and `q`.
pub spec fn holds_pair(frame: [u8], start: Int, width: Width, pair: Pair, i: Int, q: Int) -> Bool {
  (exponent, spikes) = (exponent_in(frame, start, pair), spikes_from(frame, start + 4))
  field = field_at(frame, marks_end(frame, start + 4) + field_start(pair, spikes, width))
  exponent <= 16 - width and is_decoded(i, q, field, is_spike(frame, start, pair), width, exponent)
}

// Whether a frame was packed from these samples.
pub spec fn carries(frame: [u8], width: Width, sent: [i16]) -> Bool {
  every n in 0..(sent.size + 31) / 32 {
    every pair in 0..16 {
      at = 32 * n + 2 * pair
      if at + 1 < sent.size {
        carries_pair(frame, block_start(frame, width, n), width, pair, sent[at], sent[at + 1])
      }
    }
  }
}

// A spike stands for just the samples that were sent, and any other pair for their nearest values.
pub spec fn carries_pair(
  frame: [u8],
  start: Int,
  width: Width,
  pair: Pair,
  i: i16,
  q: i16,
) -> Bool {
  if is_spike(frame, start, pair) { return holds_pair(frame, start, width, pair, i, q) }
  exponent = exponent_in(frame, start, pair)
  holds_pair(frame, start, width, pair, restored(i, width, exponent), restored(q, width, exponent))
}

pub spec fn is_spike(frame: [u8], start: Int, pair: Pair) -> Bool {
  (spikes_from(frame, start + 4) >> pair) & 1 == 1
}

pub spec fn block_start(frame: [u8], width: Width, n: Int) -> Int {
  if n <= 0 {
    0
  } else {
    block_end(frame, block_start(frame, width, n - 1), width, 16)
  }
}

pub spec fn block_end(frame: [u8], start: Int, width: Width, pairs: Int) -> Int {
  spikes = spikes_from(frame, start + 4).count_ones()
  marks_end(frame, start + 4) + 32 * spikes + 2 * width * (pairs - spikes)
}

type Side = Int where 0 <= it <= 1

// Returns the I of a pair's field if `side` is 0, and its Q if that's 1. Each is a number of `bits`
// bits in two's complement, times a power of two.
pub spec fn sample_in(field: u32, side: Side, bits: Width, exponent: Exponent) -> Int {
  number = Int(field >> (side * bits)) & ((1 << bits) - 1)
  (if number < 1 << (bits - 1) { number } else { number - (1 << bits) }) << exponent
}

// Whether `i` and `q` are just what a pair's field stands for, with nothing wrapped or cut off.
pub spec fn is_decoded(
  i: Int,
  q: Int,
  field: u32,
  is_exact: Bool,
  width: Width,
  exponent: Exponent,
) -> Bool {
  if is_exact {
    i == sample_in(field, 0, 16, 0) and q == sample_in(field, 1, 16, 0)
  } else {
    i == sample_in(field, 0, width, exponent) and q == sample_in(field, 1, width, exponent)
  }
}

// This and the next two follow a header's marks, from the one at bit `at`.
pub spec fn marks_end(frame: [u8], at: Int) -> Int {
  decreases 8 * frame.size - at

  field = field_at(frame, at)
  if field & 1 == 0 { return at + 1 }
  marks_end(frame, at + if (field >> 1) & 31 < 16 { 10 } else { 6 })
}

pub spec fn spikes_from(frame: [u8], at: Int) -> u32 {
  decreases 8 * frame.size - at

  field = field_at(frame, at)
  if field & 1 == 0 { return 0 }
  mark = Int((field >> 1) & 31)
  if mark < 16 { return spikes_from(frame, at + 10) }
  (u32(1) <<% (mark - 16)) | spikes_from(frame, at + 6)
}

pub spec fn exponent_from(frame: [u8], at: Int, pair: Int, so_far: Exponent) -> Exponent {
  decreases 8 * frame.size - at

  field = field_at(frame, at)
  if field & 1 == 0 { return so_far }
  mark = Int((field >> 1) & 31)
  if mark >= 16 { return exponent_from(frame, at + 6, pair, so_far) }
  exponent_from(frame, at + 10, pair, if mark <= pair { Int((field >> 6) & 15) } else { so_far })
}

pub spec fn exponent_in(frame: [u8], start: Int, pair: Int) -> Exponent {
  exponent_from(frame, start + 4, pair, Int(field_at(frame, start) & 15))
}

// Where a pair's field starts, counting from the first.
pub spec fn field_start(pair: Pair, spikes: u32, width: Width) -> Int {
  claim result <= 32 * pair

  earlier = (spikes & ((u32(1) <<% pair) -% 1)).count_ones()
  prove earlier <= pair by bits
  32 * earlier + 2 * width * (pair - earlier)
}

// The 32 bits from a position on, as if there were zeros after the frame.
pub spec fn field_at(frame: [u8], position: Int) -> u32 {
  claim if position >= 8 * frame.size { result == 0 }

  at = position >> 3
  field_of(
    byte_at(frame, at),
    byte_at(frame, at + 1),
    byte_at(frame, at + 2),
    byte_at(frame, at + 3),
    byte_at(frame, at + 4),
    position & 7,
  )
}

pub spec fn byte_at(frame: [u8], at: Int) -> u8 {
  if 0 <= at < frame.size { frame[at] } else { 0 }
}

type BitInByte = Int where 0 <= it < 8

pub spec fn field_of(a: u8, b: u8, c: u8, d: u8, e: u8, from: BitInByte) -> u32 {
  u32.wrap((u64(a) | (u64(b) <<% 8) | (u64(c) <<% 16) | (u64(d) <<% 24) | (u64(e) <<% 32)) >> from)
}
