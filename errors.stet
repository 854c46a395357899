// Measures the squared error of each pair in a group of blocks, at each exponent that could suit
// it.

import ./block { block_pairs, block_samples, halves, joined, pair_errors, spike_bits }
import ./lanes { Lane, Lanes, group_blocks, largest }
import ./quantizer {
  Width, fitting_exponent, highest_useful_exponent, magnitude_lost, top_exponent,
}

// A strip has two words for each block in turn: one for a pair, and one for the pair that's as far
// from the block's other end. Eight strips make a row, which has every pair of a group.
// Strips of errors are kept as bytes, which can be read as either 32-bit or 64-bit words.
pub type Strip = [u32; 2 * group_blocks]
pub type ErrorStrip = [u8; 8 * group_blocks]
pub const row_strips = block_pairs / 2

// Any run of a block's pairs has its least error at an exponent from `lowest` to `highest`, unless
// all of them are zeros or spikes. A block that has only those takes `spiked_bits`, and is written
// with the exponent below `lowest`. Where it has `lowest` like any other, `spiked_bits` is -1.
pub data Ranges {
  lowest: Lanes = [0; group_blocks],
  highest: Lanes = [0; group_blocks],
  spiked_bits: Lanes = [0; group_blocks],
}

// A group's first row is for each block's lowest exponent, and each row is for one more than the
// last, up to the top exponent. `shared_row` gives a whole block its least error, `shared_error`.
pub data Errors { rows: Int, shared_row: Lanes, shared_error: Lanes }

// Returns the most strips that a group can need.
pub fn max_strips(width: Width) -> Int { (top_exponent(width) + 1) * row_strips }

// Writes a group's rows at the start of `strips`: the first strip of each, then the second, and so
// on.
pub inline fn measure(
  pairs: [Strip; row_strips],
  ranges: Ranges,
  width: Width,
  edit strips: [ErrorStrip],
) -> Errors {
  Ranges { lowest, highest, .. } = ranges
  var spans = [0; group_blocks], repeated = [u64(0); group_blocks]
  for lane in 0..group_blocks {
    spans[lane] = highest[lane] -% lowest[lane] +% 1
    repeated[lane] = u64.wrap(lowest[lane]) | (u64.wrap(lowest[lane]) <<% 16)
    repeated[lane] |= repeated[lane] <<% 32
  }

  var exponents = [u16(0); block_samples]
  for k in 0..block_samples { exponents[k] = u16.wrap(repeated[k / 4] >> (16 * (k % 4))) }

  rows = largest(spans)
  var shared_row = [0; group_blocks], shared_error = [Int.max_value(); group_blocks]
  for row in 0..rows {
    totals = measure_row(pairs, exponents, width, rows, edit strips[row..rows * row_strips])
    for lane in 0..group_blocks {
      shared_row[lane] = if totals[lane] < shared_error[lane] { row } else { shared_row[lane] }
      shared_error[lane] = min(shared_error[lane], totals[lane])
    }

    for k in 0..block_samples {
      exponents[k] = min(exponents[k] +% 1, u16(top_exponent(width)))
    }
  }

  Errors { rows, shared_row, shared_error }
}

// Returns one pair's error. `strips` is its group's rows.
pub inline fn error_at(strips: [ErrorStrip], row: Int, lane: Lane, pair: Int) -> Int {
  (strip, side) = if pair < row_strips { (pair, 0) } else { (block_pairs - 1 - pair, 1) }
  strips[strip * (strips.size / row_strips) + row].load_le32(8 * lane + 4 * side)
}

// Returns each block's total.
inline fn measure_row(
  pairs: [Strip; row_strips],
  exponents: [u16; block_samples],
  width: Width,
  rows: Int,
  edit row: [ErrorStrip],
) -> Lanes {
  var errors = [[u32(0); block_pairs]; row_strips]
  for strip in 0..row_strips {
    samples = halves(pairs[strip])
    var lost = [i16(0); block_samples]
    for k in 0..block_samples {
      lost[k] = magnitude_lost(samples[k], width, Int(exponents[k] & 15))
    }

    errors[strip] = pair_errors(lost)
    edit bytes = row[strip * rows]
    for k in 0..block_pairs { bytes.store_le32(4 * k, errors[strip][k]) }
  }

  // A pair's error is under 2^31, so two can be added before they're widened.
  var totals = [0; group_blocks]
  for strip in 0..row_strips / 2 {
    var sums = [u32(0); block_pairs]
    for k in 0..block_pairs { sums[k] = errors[2 * strip][k] +% errors[2 * strip + 1][k] }
    for lane in 0..group_blocks {
      totals[lane] += Int(sums[2 * lane]) + Int(sums[2 * lane + 1])
    }
  }

  totals
}

pub inline fn ranges_of(pairs: [Strip; row_strips], width: Width) -> Ranges {
  var quietest = [u32(32767); block_pairs], loudest = [u32(0); block_pairs]
  var nonzero = [u32(0); block_pairs]
  for strip in 0..row_strips {
    var magnitudes = halves(pairs[strip])
    for k in 0..block_samples { magnitudes[k] ^= magnitudes[k] >> 15 }

    both = joined(magnitudes)
    for k in 0..block_pairs {
      peak = max(both[k] & 0xffff, both[k] >> 16)
      loudest[k] = max(loudest[k], peak)
      quietest[k] = if pairs[strip][k] == 0 { quietest[k] } else { min(quietest[k], peak) }
      nonzero[k] = if pairs[strip][k] == 0 { nonzero[k] } else { nonzero[k] +% 1 }
    }
  }

  var lowest = [0; group_blocks], highest = [0; group_blocks], spiked_bits = [0; group_blocks]
  for lane in 0..group_blocks {
    loud = max(Int(loudest[2 * lane]), Int(loudest[2 * lane + 1])) & 32767
    quiet = min(min(Int(quietest[2 * lane]), Int(quietest[2 * lane + 1])), loud)
    highest[lane] = highest_useful_exponent(i16(loud), width)

    // One below a pair's fitting exponent, clipping it by under a step and a half may pay. Beyond
    // that, its larger sample loses more than both could gain.
    below = max(fitting_exponent(i16(quiet), width) - 1, 0)
    is_useless = 2 * quiet >= ((1 << width) + 3) << below
    lowest[lane] = below + Int(is_useless)
    spikes = u32.wrap(Int(nonzero[2 * lane]) + Int(nonzero[2 * lane + 1]))
    spiked_bits[lane] = if is_useless { Int(spikes) * spike_bits(width) } else { -1 }
  }

  Ranges { lowest, highest, spiked_bits }
}

// This is a transposition, which is done by interleaving three times.
pub inline fn as_strips(blocks: [[i16; block_samples]; group_blocks]) -> [Strip; row_strips] {
  var strips = [[u32(0); block_pairs]; row_strips]
  for lane in 0..group_blocks {
    pairs = joined(blocks[lane])
    for k in 0..block_pairs {
      strips[lane][k] = pairs[if k % 2 == 0 { k / 2 } else { 15 - k / 2 }]
    }
  }

  interleaved(interleaved(interleaved(strips)))
}

inline fn interleaved(strips: [Strip; row_strips]) -> [Strip; row_strips] {
  var mixed = [[u32(0); block_pairs]; row_strips]
  for strip in 0..row_strips {
    for k in 0..block_pairs {
      mixed[strip][k] = strips[strip / 2 + 4 * (k / 2 % 2)][8 * (strip % 2) + 2 * (k / 4) + k % 2]
    }
  }

  mixed
}
