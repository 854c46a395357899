// Measures the squared error of each pair in a group of blocks, at each exponent that could suit
// it.

part proofs/errors

import ./block {
  Block, Pair, block_pairs, block_samples, halves, joined, pair_error, pair_errors, word_of,
}
import ./lanes { Lane, group_blocks, has_lane, largest }
import ./quantizer {
  Exponent, Width, fitting_exponent, highest_useful_exponent, magnitude_lost, square, top_exponent,
}

// A strip has two words for each block in turn: one for a pair, and one for the pair that's as far
// from the block's other end. Eight strips make a row, which has every pair of a group.
// Strips of errors are kept as bytes, which can be read as either 32-bit or 64-bit words.
pub type Strip = [u32; 2 * group_blocks]
pub type ErrorStrip = [u8; 8 * group_blocks]
pub const row_strips = block_pairs / 2

// At the narrowest width, there are this many exponents.
pub const max_rows = 15

// Any run of a block's pairs has its least error at an exponent from `lowest` to `highest`.
//
// To save a row, `lowest` often skips an exponent that would clip even the quietest pair too far.
// Then `nonzero_pairs` counts the block's pairs that aren't zero, and otherwise it's 0. That's for
// `first_exponent` in layouts.stet, which says when the skipped one is used after all.
pub data Ranges {
  lowest: [Exponent; group_blocks] = [0; group_blocks],
  highest: [Exponent; group_blocks] = [0; group_blocks],
  nonzero_pairs: [PairCount; group_blocks] = [0; group_blocks],
}

type PairCount = Int where 0 <= it < 32

// One block's share of a group's ranges.
pub spec data Range { lowest: Exponent, highest: Exponent, nonzero_pairs: Int }

pub spec fn Ranges.in_lane(self, lane: Lane) -> Range {
  Range { lowest: @lowest[lane], highest: @highest[lane], nonzero_pairs: @nonzero_pairs[lane] }
}

pub spec fn Range.suits(self, samples: Block, width: Width) -> Bool {
  max(@lowest, @highest) <= top_exponent(width)
    and (@nonzero_pairs == 0 or @nonzero_pairs == nonzero_before(samples, block_pairs))
}

pub spec fn nonzero_before(samples: Block, end: Int) -> Int {
  if not (0 < end <= block_pairs) { return 0 }
  nonzero_before(samples, end - 1) + Int(pair_in(samples, end - 1) != 0)
}

pub spec fn pair_in(samples: Block, pair: Pair) -> u32 {
  word_of(samples[2 * pair], samples[2 * pair + 1])
}

// Which of its block's pairs a word of a strip is for.
spec fn pair_at(strip: Lane, word: Int) -> Pair {
  if word % 2 == 0 { strip } else { block_pairs - 1 - strip }
}

// Whether a row has these blocks' pairs.
pub spec fn has_blocks(pairs: [Strip; row_strips], blocks: [Block; group_blocks]) -> Bool {
  every strip in 0..row_strips {
    every k in 0..block_pairs { pairs[strip][k] == pair_in(blocks[k / 2], pair_at(strip, k)) }
  }
}

pub spec fn exponent_of(lowest: Exponent, row: Int, width: Width) -> Exponent {
  min(lowest + max(row, 0), top_exponent(width))
}

// Whether a lane of a group's rows has this block's errors.
pub spec fn is_measured(
  strips: [ErrorStrip],
  lane: Lane,
  samples: Block,
  lowest: Exponent,
  width: Width,
) -> Bool {
  opaque

  every row in 0..strips.size / row_strips {
    every pair in 0..block_pairs {
      error_in(strips, row, lane, pair)
        == pair_error(samples, pair, width, exponent_of(lowest, row, width))
    }
  }
}

// A group's first row is for each block's lowest exponent, and each row is for one more than the
// last, up to the top exponent. `shared_row` gives a whole block its least error, `shared_error`.
pub data Errors {
  rows: Int,
  shared_row: [Exponent; group_blocks],
  shared_error: [Error; group_blocks],
}

// A block's squared error. This is looser than the truth, so that it can be seen to hold.
pub type Error = Int where -(1 << 40) <= it <= 1 << 40

// Returns the most strips that a group can need.
pub fn max_strips(width: Width) -> Int { (top_exponent(width) + 1) * row_strips }

// Writes a group's rows at the start of `strips`: the first strip of each, then the second, and so
// on.
pub inline fn measure(
  pairs: [Strip; row_strips],
  ranges: Ranges,
  width: Width,
  edit strips: [ErrorStrip],
  blocks: ProofOnly<[Block; group_blocks]>,
) -> Errors {
  proved require has_blocks(pairs, blocks) and strips.size >= max_strips(width)
  proved require every lane in 0..group_blocks { ranges.in_lane(lane).suits(blocks[lane], width) }

  claim never panics
  claim result.rows == ranges.rows_for_all() and 1 <= result.rows <= top_exponent(width) + 1
  claim every lane in 0..group_blocks {
    ranges.lowest[lane] + result.shared_row[lane] <= top_exponent(width)
      and is_measured(
        strips[..result.rows * row_strips],
        lane,
        blocks[lane],
        ranges.lowest[lane],
        width,
      )
  }

  var exponents = for_each_sample(ranges.lowest)
  rows = ranges.rows_for(0xff)
  var errors = Errors { rows, shared_row: [0; group_blocks], shared_error: [1 << 36; group_blocks] }
  edit own = strips[..rows * row_strips]
  for row in 0..rows {
    invariant every earlier in 0..row { has_row(own, earlier, blocks, ranges, width) }

    spec before = own
    totals = measure_row(pairs, exponents, width, rows, row, edit own, blocks, proof_only(ranges))
    prove every earlier in 0..row { has_row(own, earlier, blocks, ranges, width) } by {
      prove has_row(before, earlier, blocks, ranges, width)
    }

    for lane in 0..group_blocks {
      invariant every k in 0..group_blocks {
        errors.has_tried(
          if k < lane { row + 1 } else { row },
          k,
          blocks[k],
          ranges.lowest[k],
          width,
        )
      }

      is_better = totals[lane] < errors.shared_error[lane]
      errors.shared_row[lane] = if is_better { row } else { errors.shared_row[lane] }
      errors.shared_error[lane] = min(errors.shared_error[lane], totals[lane])
    }

    for k in 0..block_samples {
      exponents[k] = min((exponents[k] & 15) + 1, u16(top_exponent(width)))
    }
  }

  prove every lane in 0..group_blocks {
    is_measured(own, lane, blocks[lane], ranges.lowest[lane], width)
  } by {
    all_rows_measure_a_block(own, lane, blocks, ranges, width)
  }

  errors
}

// All of a block's splits together can't save more error than `splits`, which would leave each pair
// at its own best exponent. No spike can save more than `spike` on top of that.
pub data Limits { splits: [Error; group_blocks], spike: [Error; group_blocks] }

// `strips` is a group's rows.
pub inline fn limits_of(strips: [ErrorStrip], shared_error: [Error; group_blocks]) -> Limits {
  rows = strips.size / row_strips
  var totals = [0; group_blocks], worst = [u32(0); block_pairs]
  for strip in 0..row_strips {
    var least = [u32.max_value(); block_pairs]
    for bytes in strips[strip * rows..(strip + 1) * rows] {
      for k in 0..block_pairs { least[k] = min(least[k], bytes.load_le32(4 * k)) }
    }

    for k in 0..block_pairs { worst[k] = max(worst[k], least[k]) }
    for lane in 0..group_blocks {
      totals[lane] += Int(least[2 * lane]) + Int(least[2 * lane + 1])
    }
  }

  var limits = Limits { splits: [0; group_blocks], spike: [0; group_blocks] }
  for lane in 0..group_blocks {
    limits.splits[lane] = max(shared_error[lane] - totals[lane], 0)
    limits.spike[lane] = max(worst[2 * lane], worst[2 * lane + 1])
  }

  limits
}

// Returns how many rows the blocks in `mask` have a use for.
pub inline fn Ranges.rows_for(self, mask: u8) -> Int {
  claim 1 <= result <= 16
  claim result <= @rows_for_all()
  claim result == 1 or any lane in 0..group_blocks { result <= @highest[lane] + 1 }
  claim if mask == 0xff { result == @rows_for_all() }

  1 + largest(lane => if has_lane(mask, lane) { @highest[lane] - @lowest[lane] } else { 0 })
}

pub inline fn Ranges.rows_in(self, lane: Lane) -> Int { 1 + max(@highest[lane] - @lowest[lane], 0) }

pub spec fn Ranges.rows_for_all(self) -> Int { 1 + largest(lane => @highest[lane] - @lowest[lane]) }

// Returns one pair's error. `strips` is its group's rows.
pub inline fn error_at(strips: [ErrorStrip], row: Int, lane: Lane, pair: Pair) -> Int {
  require 0 <= row < strips.size / row_strips

  claim result == error_in(strips, row, lane, pair) and 0 <= result <= u32.max_value()

  (strip, side) = if pair < row_strips { (pair, 0) } else { (block_pairs - 1 - pair, 1) }
  strips[strip * (strips.size / row_strips) + row].load_le32(8 * lane + 4 * side)
}

// The same for claims, where it's 0 in a row that wasn't measured.
pub spec fn error_in(strips: [ErrorStrip], row: Int, lane: Lane, pair: Pair) -> u32 {
  opaque

  rows = strips.size / row_strips
  (strip, side) = if pair < row_strips { (pair, 0) } else { (block_pairs - 1 - pair, 1) }
  bytes = strips.get(strip * rows + row) else return 0
  bytes.load_le32(8 * lane + 4 * side)
}

// Returns each block's total.
inline fn measure_row(
  pairs: [Strip; row_strips],
  exponents: [u16; block_samples],
  width: Width,
  rows: Int,
  row: Int,
  edit strips: [ErrorStrip],
  blocks: ProofOnly<[Block; group_blocks]>,
  ranges: ProofOnly<Ranges>,
) -> [Error; group_blocks] {
  require 0 <= row < rows <= 16, strips.size == rows * row_strips
  proved require has_blocks(pairs, blocks)
  proved require every k in 0..block_samples {
    exponents[k] == exponent_of(ranges.lowest[k / 4], row, width)
  }

  claim has_row(strips, row, blocks, ranges, width)
  claim every other in 0..rows {
    other == row or every strip in 0..row_strips {
      strip_in(strips, strip, other) == strip_in(old strips, strip, other)
    }
  }

  claim every lane in 0..group_blocks {
    result[lane]
      == total_error(blocks[lane], row_strips, width, exponent_of(ranges.lowest[lane], row, width))
  }

  var errors = [[u32(0); block_pairs]; row_strips]
  for strip in 0..row_strips {
    invariant every n in 0..strip {
      every k in 0..block_pairs {
        errors[n][k] == true_error(n, row, k, blocks, ranges, width)
          and strip_in(strips, n, row).load_le32(4 * k) == errors[n][k]
      }
    }

    errors[strip] = strip_errors(pairs[strip], exponents, width)
    prove every k in 0..block_pairs {
      errors[strip][k] == true_error(strip, row, k, blocks, ranges, width)
    } by {
      a_word_has_its_error(
        blocks[k / 2],
        pair_at(strip, k),
        width,
        exponent_of(ranges.lowest[k / 2], row, width),
      )
      prove exponents[2 * k] & 15 == exponent_of(ranges.lowest[k / 2], row, width)
      prove exponents[2 * k + 1] & 15 == exponent_of(ranges.lowest[k / 2], row, width)
    }

    spec before = strips
    store(errors[strip], edit strips[strip * rows + row])
    proof one_strip_changes(before, strips, strip, row)
  }

  var totals: [Error; group_blocks] = [0; group_blocks]
  for lane in 0..group_blocks {
    var total = 0
    for strip in 0..row_strips {
      invariant total
        == total_error(blocks[lane], strip, width, exponent_of(ranges.lowest[lane], row, width))

      total += Int(errors[strip][2 * lane]) + Int(errors[strip][2 * lane + 1])
    }

    totals[lane] = total
  }

  totals
}

inline fn strip_errors(pairs: Strip, exponents: [u16; block_samples], width: Width) -> Strip {
  claim every k in 0..block_pairs {
    result[k]
      == square(magnitude_lost(i16.wrap(pairs[k]), width, Int(exponents[2 * k] & 15)))
        + square(magnitude_lost(i16.wrap(pairs[k] >> 16), width, Int(exponents[2 * k + 1] & 15)))
  }

  samples = halves(pairs)
  var lost = [i16(0); block_samples]
  for k in 0..block_samples {
    lost[k] = magnitude_lost(samples[k], width, Int(exponents[k] & 15))
  }

  pair_errors(lost)
}

inline fn store(errors: Strip, edit bytes: ErrorStrip) {
  claim every k in 0..block_pairs { bytes.load_le32(4 * k) == errors[k] }

  for k in 0..block_pairs { bytes.store_le32(4 * k, errors[k]) }
}

// Repeats each block's exponent for its four samples in a strip.
inline fn for_each_sample(lowest: [Exponent; group_blocks]) -> [u16; block_samples] {
  claim every k in 0..32 { result[k] == lowest[k / 4] } by bits

  var repeated = [u64(0); group_blocks]
  for lane in 0..group_blocks {
    twice = u64(lowest[lane]) | (u64(lowest[lane]) << 16)
    repeated[lane] = twice | (twice << 32)
  }

  var exponents = [u16(0); block_samples]
  for k in 0..block_samples { exponents[k] = u16.wrap(repeated[k / 4] >> (16 * (k % 4))) }
  exponents
}

pub inline fn ranges_of(
  pairs: [Strip; row_strips],
  width: Width,
  blocks: ProofOnly<[Block; group_blocks]>,
) -> Ranges {
  proved require has_blocks(pairs, blocks)

  claim never panics
  claim every lane in 0..group_blocks { result.in_lane(lane).suits(blocks[lane], width) }

  var quietest = [u32(32767); block_pairs], loudest = [u32(0); block_pairs]
  var nonzero = [u32(0); block_pairs]
  for strip in 0..row_strips {
    invariant every k in 0..block_pairs {
      nonzero[k] == nonzero_in(blocks[k / 2], k, strip) and nonzero[k] <= strip
    }

    var magnitudes = halves(pairs[strip])
    for k in 0..block_samples { magnitudes[k] ^= magnitudes[k] >> 15 }

    both = joined(magnitudes)
    for k in 0..block_pairs {
      invariant every n in 0..block_pairs {
        nonzero[n] == nonzero_in(blocks[n / 2], n, if n < k { strip + 1 } else { strip })
          and nonzero[n] <= strip + Int(n < k)
      }

      peak = max(both[k] & 0xffff, both[k] >> 16)
      loudest[k] = max(loudest[k], peak)
      quietest[k] = if pairs[strip][k] == 0 { quietest[k] } else { min(quietest[k], peak) }
      nonzero[k] = if pairs[strip][k] == 0 { nonzero[k] } else { nonzero[k] + 1 }
    }
  }

  var ranges = Ranges {}
  for lane in 0..group_blocks {
    loud = min(max(Int(loudest[2 * lane]), Int(loudest[2 * lane + 1])), 32767)
    quiet = min(min(Int(quietest[2 * lane]), Int(quietest[2 * lane + 1])), loud)
    ranges.highest[lane] = highest_useful_exponent(loud, width)

    // One below a pair's fitting exponent, clipping it by under a step and a half may pay. Beyond
    // that, its larger sample loses more than both could gain.
    below = max(fitting_exponent(quiet, width) - 1, 0)
    is_useless = 2 * quiet >= ((1 << width) + 3) << below
    ranges.lowest[lane] = if is_useless { below + 1 } else { below }
    count = (Int(nonzero[2 * lane]) + Int(nonzero[2 * lane + 1])) & 31
    ranges.nonzero_pairs[lane] = if is_useless { count } else { 0 }
  }

  ranges
}

// This is a transposition, which is done by interleaving three times.
pub inline fn as_strips(blocks: [Block; group_blocks]) -> [Strip; row_strips] {
  claim has_blocks(result, blocks)

  var strips = [[u32(0); block_pairs]; row_strips]
  for lane in 0..group_blocks {
    invariant every n in 0..lane {
      every k in 0..block_pairs { strips[n][k] == pair_in(blocks[n], pair_at(k / 2, k)) }
    }

    strips[lane] = from_both_ends(joined(blocks[lane]))
  }

  interleaved(interleaved(interleaved(strips)))
}

inline fn from_both_ends(pairs: [u32; block_pairs]) -> Strip {
  claim every k in 0..block_pairs { result[k] == pairs[pair_at(k / 2, k)] }

  var strip = [u32(0); block_pairs]
  for k in 0..block_pairs {
    strip[k] = pairs[if k % 2 == 0 { k / 2 } else { 15 - k / 2 }]
  }

  strip
}

inline fn interleaved(strips: [Strip; row_strips]) -> [Strip; row_strips] {
  claim every strip in 0..row_strips {
    every k in 0..block_pairs { result[strip][k] == interleaved_word(strips, strip, k) }
  }

  var mixed = [[u32(0); block_pairs]; row_strips]
  for strip in 0..row_strips {
    for k in 0..block_pairs { mixed[strip][k] = interleaved_word(strips, strip, k) }
  }

  mixed
}

inline fn interleaved_word(strips: [Strip; row_strips], strip: Lane, k: Pair) -> u32 {
  strips[strip / 2 + 4 * (k / 2 % 2)][8 * (strip % 2) + 2 * (k / 4) + k % 2]
}
