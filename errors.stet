// Measures the squared error of each pair in a group of blocks, at each exponent that could suit
// it.

import ./block { block_pairs, block_samples, halves, joined, pair_errors }
import ./lanes { Lane, group_blocks, has_lane, largest }
import ./quantizer {
  Exponent, Width, fitting_exponent, highest_useful_exponent, magnitude_lost, top_exponent,
}

// A strip has two words for each block in turn: one for a pair, and one for the pair that's as far
// from the block's other end. Eight strips make a row, which has every pair of a group.
// Strips of errors are kept as bytes, which can be read as either 32-bit or 64-bit words.
pub type Strip = [u32; 2 * group_blocks]
pub type ErrorStrip = [u8; 8 * group_blocks]
pub const row_strips = block_pairs / 2

// Any run of a block's pairs has its least error at an exponent from `lowest` to `highest`, unless
// all of them are zeros or spikes. A block that has only those is written with the exponent below
// `lowest`, if it has `all_spikes` spikes. That's 0 for a block that keeps `lowest` even then.
pub data Ranges {
  lowest: [Exponent; group_blocks] = [0; group_blocks],
  highest: [Exponent; group_blocks] = [0; group_blocks],
  all_spikes: [SpikeCount; group_blocks] = [0; group_blocks],
}

type SpikeCount = Int where 0 <= it < 32

// A group's first row is for each block's lowest exponent, and each row is for one more than the
// last, up to the top exponent. `shared_row` gives a whole block its least error, `shared_error`.
pub data Errors {
  rows: Int,
  shared_row: [Exponent; group_blocks],
  shared_error: [Error; group_blocks],
}

// A block's squared error. This is looser than the truth, so that it can be seen to hold.
pub type Error = Int where -(1 << 36) <= it <= 1 << 36

// Returns the most strips that a group can need.
pub fn max_strips(width: Width) -> Int { (top_exponent(width) + 1) * row_strips }

// Writes a group's rows at the start of `strips`: the first strip of each, then the second, and so
// on.
pub inline fn measure(
  pairs: [Strip; row_strips],
  ranges: Ranges,
  width: Width,
  edit strips: [ErrorStrip],
) -> Errors {
  var repeated = [u64(0); group_blocks]
  for lane in 0..group_blocks {
    twice = u64(ranges.lowest[lane]) | (u64(ranges.lowest[lane]) << 16)
    repeated[lane] = twice | (twice << 32)
  }

  var exponents = [u16(0); block_samples]
  for k in 0..block_samples { exponents[k] = u16.wrap(repeated[k / 4] >> (16 * (k % 4))) }

  rows = ranges.rows_for(0xff)
  var errors = Errors { rows, shared_row: [0; group_blocks], shared_error: [1 << 36; group_blocks] }
  edit own = strips[..rows * row_strips]
  for row in 0..rows {
    totals = measure_row(pairs, exponents, width, rows, row, edit own)
    for lane in 0..group_blocks {
      is_better = totals[lane] < errors.shared_error[lane]
      errors.shared_row[lane] = if is_better { row } else { errors.shared_row[lane] }
      errors.shared_error[lane] = min(errors.shared_error[lane], totals[lane])
    }

    for k in 0..block_samples {
      exponents[k] = min((exponents[k] & 15) + 1, u16(top_exponent(width)))
    }
  }

  errors
}

// Returns how many rows the blocks in `mask` have a use for.
pub inline fn Ranges.rows_for(self, mask: u8) -> Int {
  claim 1 <= result <= 16

  1 + largest(lane => if has_lane(mask, lane) { @highest[lane] - @lowest[lane] } else { 0 })
}

// Returns one pair's error. `strips` is its group's rows.
pub inline fn error_at(strips: [ErrorStrip], row: Int, lane: Lane, pair: Int) -> Int {
  (strip, side) = if pair < row_strips { (pair, 0) } else { (block_pairs - 1 - pair, 1) }
  strips[strip * (strips.size / row_strips) + row].load_le32(8 * lane + 4 * side)
}

// Returns each block's total.
inline fn measure_row(
  pairs: [Strip; row_strips],
  exponents: [u16; block_samples],
  width: Width,
  rows: Int,
  row: Int,
  edit strips: [ErrorStrip],
) -> [Error; group_blocks] {
  require 0 <= row < rows <= 16, strips.size == rows * row_strips

  var errors = [[u32(0); block_pairs]; row_strips]
  for strip in 0..row_strips {
    samples = halves(pairs[strip])
    var lost = [i16(0); block_samples]
    for k in 0..block_samples {
      lost[k] = magnitude_lost(samples[k], width, Int(exponents[k] & 15))
    }

    errors[strip] = pair_errors(lost)
    edit bytes = strips[strip * rows + row]
    for k in 0..block_pairs { bytes.store_le32(4 * k, errors[strip][k]) }
  }

  var totals: [Error; group_blocks] = [0; group_blocks]
  for lane in 0..group_blocks {
    var total = 0
    for strip in 0..row_strips {
      total += Int(errors[strip][2 * lane]) + Int(errors[strip][2 * lane + 1])
    }

    totals[lane] = total
  }

  totals
}

pub inline fn ranges_of(pairs: [Strip; row_strips], width: Width) -> Ranges {
  var quietest = [u32(32767); block_pairs], loudest = [u32(0); block_pairs]
  var nonzero = [u32(0); block_pairs]
  for strip in 0..row_strips {
    var magnitudes = halves(pairs[strip])
    for k in 0..block_samples { magnitudes[k] ^= magnitudes[k] >> 15 }

    both = joined(magnitudes)
    for k in 0..block_pairs {
      peak = max(both[k] & 0xffff, both[k] >> 16)
      loudest[k] = max(loudest[k], peak)
      quietest[k] = if pairs[strip][k] == 0 { quietest[k] } else { min(quietest[k], peak) }
      nonzero[k] = if pairs[strip][k] == 0 { nonzero[k] } else { nonzero[k] + 1 }
    }
  }

  var ranges = Ranges {}
  for lane in 0..group_blocks {
    loud = min(max(Int(loudest[2 * lane]), Int(loudest[2 * lane + 1])), 32767)
    quiet = min(min(Int(quietest[2 * lane]), Int(quietest[2 * lane + 1])), loud)
    ranges.highest[lane] = highest_useful_exponent(loud, width)

    // One below a pair's fitting exponent, clipping it by under a step and a half may pay. Beyond
    // that, its larger sample loses more than both could gain.
    below = max(fitting_exponent(quiet, width) - 1, 0)
    is_useless = 2 * quiet >= ((1 << width) + 3) << below
    ranges.lowest[lane] = if is_useless { below + 1 } else { below }
    spikes = (Int(nonzero[2 * lane]) + Int(nonzero[2 * lane + 1])) & 31
    ranges.all_spikes[lane] = if is_useless { spikes } else { 0 }
  }

  ranges
}

// This is a transposition, which is done by interleaving three times.
pub inline fn as_strips(blocks: [[i16; block_samples]; group_blocks]) -> [Strip; row_strips] {
  var strips = [[u32(0); block_pairs]; row_strips]
  for lane in 0..group_blocks {
    pairs = joined(blocks[lane])
    for k in 0..block_pairs {
      strips[lane][k] = pairs[if k % 2 == 0 { k / 2 } else { 15 - k / 2 }]
    }
  }

  interleaved(interleaved(interleaved(strips)))
}

inline fn interleaved(strips: [Strip; row_strips]) -> [Strip; row_strips] {
  var mixed = [[u32(0); block_pairs]; row_strips]
  for strip in 0..row_strips {
    for k in 0..block_pairs {
      mixed[strip][k] = strips[strip / 2 + 4 * (k / 2 % 2)][8 * (strip % 2) + 2 * (k / 4) + k % 2]
    }
  }

  mixed
}
