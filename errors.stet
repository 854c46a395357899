// Measures the squared error of each pair in a group of blocks, at each exponent that could suit
// it.

import ./block { block_pairs, block_samples, halves, joined, pair_errors }
import ./lanes { Lanes, group_blocks, largest }
import ./quantizer {
  Width, fitting_exponent, highest_useful_exponent, magnitude_lost, top_exponent,
}

// A strip has a word for each of two neighboring pairs, for each block in turn. Eight strips make a
// row, which has every pair of a group.
pub type Strip = [u32; 2 * group_blocks]
pub const row_strips = block_pairs / 2

// Any run of a block's pairs has its least error in one of its group's rows. The first of those is
// for the exponent `lowest`, and each is for one more than the last, up to the top exponent.
// `shared_row` gives a whole block its least error, which is `shared_error`.
pub data Errors { rows: Int, lowest: Lanes, shared_row: Lanes, shared_error: Lanes }

// Returns the most strips that a group can need.
pub fn max_strips(width: Width) -> Int { (top_exponent(width) + 1) * row_strips }

// Writes a group's rows at the start of `strips`.
pub inline fn measure(
  blocks: [[i16; block_samples]; group_blocks],
  width: Width,
  edit strips: [Strip],
) -> Errors {
  pairs = as_strips(blocks)
  (lowest, highest) = useful_exponents(pairs, width)

  var spans = [0; group_blocks], repeated = [u64(0); group_blocks]
  for lane in 0..group_blocks {
    spans[lane] = highest[lane] -% lowest[lane] +% 1
    repeated[lane] = u64.wrap(lowest[lane]) | (u64.wrap(lowest[lane]) <<% 16)
    repeated[lane] |= repeated[lane] <<% 32
  }

  var exponents = [u16(0); block_samples]
  for k in 0..block_samples { exponents[k] = u16.wrap(repeated[k / 4] >> (16 * (k % 4))) }

  rows = largest(spans)
  var shared_row = [0; group_blocks], shared_error = [Int.max_value(); group_blocks]
  for row in 0..rows {
    totals =
      measure_row(pairs, exponents, width, edit strips[row * row_strips..(row + 1) * row_strips])
    for lane in 0..group_blocks {
      shared_row[lane] = if totals[lane] < shared_error[lane] { row } else { shared_row[lane] }
      shared_error[lane] = min(shared_error[lane], totals[lane])
    }

    for k in 0..block_samples {
      exponents[k] = min(exponents[k] +% 1, u16(top_exponent(width)))
    }
  }

  Errors { rows, lowest, shared_row, shared_error }
}

// Returns each block's total.
inline fn measure_row(
  pairs: [Strip; row_strips],
  exponents: [u16; block_samples],
  width: Width,
  edit row: [Strip],
) -> Lanes {
  require row.size == row_strips

  var errors = [[u32(0); block_pairs]; row_strips]
  for strip in 0..row_strips {
    samples = halves(pairs[strip])
    var lost = [i16(0); block_samples]
    for k in 0..block_samples {
      lost[k] = magnitude_lost(samples[k], width, Int(exponents[k] & 15))
    }

    errors[strip] = pair_errors(lost)
    row[strip] = errors[strip]
  }

  // A pair's error is under 2^31, so two can be added before they're widened.
  var totals = [0; group_blocks]
  for strip in 0..row_strips / 2 {
    var sums = [u32(0); block_pairs]
    for k in 0..block_pairs { sums[k] = errors[2 * strip][k] +% errors[2 * strip + 1][k] }
    for lane in 0..group_blocks {
      totals[lane] += Int(sums[2 * lane]) + Int(sums[2 * lane + 1])
    }
  }

  totals
}

// Returns the lowest and the highest exponent that each block could use.
inline fn useful_exponents(pairs: [Strip; row_strips], width: Width) -> (Lanes, Lanes) {
  var quietest = [u32(32767); block_pairs], loudest = [u32(0); block_pairs]
  for strip in 0..row_strips {
    var magnitudes = halves(pairs[strip])
    for k in 0..block_samples { magnitudes[k] ^= magnitudes[k] >> 15 }

    both = joined(magnitudes)
    for k in 0..block_pairs {
      peak = max(both[k] & 0xffff, both[k] >> 16)
      loudest[k] = max(loudest[k], peak)
      quietest[k] = if pairs[strip][k] == 0 { quietest[k] } else { min(quietest[k], peak) }
    }
  }

  // One below a pair's fitting exponent, clipping it a little may pay. From there down, its larger
  // sample loses more than the other could gain.
  var lowest = [0; group_blocks], highest = [0; group_blocks]
  for lane in 0..group_blocks {
    loud = max(Int(loudest[2 * lane]), Int(loudest[2 * lane + 1])) & 32767
    quiet = min(min(Int(quietest[2 * lane]), Int(quietest[2 * lane + 1])), loud)
    lowest[lane] = max(fitting_exponent(i16(quiet), width) - 1, 0)
    highest[lane] = highest_useful_exponent(i16(loud), width)
  }

  (lowest, highest)
}

// This is a transposition, which is done by interleaving three times.
inline fn as_strips(blocks: [[i16; block_samples]; group_blocks]) -> [Strip; row_strips] {
  var strips = [[u32(0); block_pairs]; row_strips]
  for lane in 0..group_blocks { strips[lane] = joined(blocks[lane]) }
  interleaved(interleaved(interleaved(strips)))
}

inline fn interleaved(strips: [Strip; row_strips]) -> [Strip; row_strips] {
  var mixed = [[u32(0); block_pairs]; row_strips]
  for strip in 0..row_strips {
    for k in 0..block_pairs {
      mixed[strip][k] = strips[strip / 2 + 4 * (k / 2 % 2)][8 * (strip % 2) + 2 * (k / 4) + k % 2]
    }
  }

  mixed
}
