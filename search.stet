// Finds the best splits and spikes for each block of a group, when each bit that they take has a
// price.
//
// The best choice is the one with the least `error + price * bits`, and of those, the fewest bits.
// So it never has a split or a spike that doesn't lower its error: dropping that would be better.

import hint
import ./block { Layout, block_pairs, exponent_bits, spike_bits, split_bits, split_field }
import ./errors { Errors, Ranges, Strip, row_strips }
import ./lanes { Lanes, group_blocks, has_lane, lanes_where }
import ./quantizer { Width }

// A price is the squared error that one bit has to save, in eighths.
const price_fraction_bits = 3

// A block's error is under 2^33 even with no split, so nothing is worth this price.
pub const prohibitive = ((1 << 33) << price_fraction_bits) / split_bits
pub type Price = Int where 0 <= it <= prohibitive

// A choice for each block. `bits` is what its splits and spikes take, and a pair is a spike if its
// error is above `spike_above`. The trails have a byte for each even and each odd pair, with the
// last lowest. That's the last run of the best path up to that pair.
pub data Choices {
  error: Lanes = [0; group_blocks],
  bits: Lanes = [0; group_blocks],
  spike_above: Lanes = [u32.max_value(); group_blocks],
  even_trail: Lanes = [0; group_blocks],
  odd_trail: Lanes = [0; group_blocks],
}

// Replaces the choices in some of the lanes.
pub inline fn Choices.adopt(edit self, other: Choices, mask: u8) {
  @error = blended(@error, other.error, mask)
  @bits = blended(@bits, other.bits, mask)
  @spike_above = blended(@spike_above, other.spike_above, mask)
  @even_trail = blended(@even_trail, other.even_trail, mask)
  @odd_trail = blended(@odd_trail, other.odd_trail, mask)
}

inline fn blended(kept: Lanes, chosen: Lanes, mask: u8) -> Lanes {
  var out = kept
  for lane in 0..group_blocks {
    out[lane] = if has_lane(mask, lane) { chosen[lane] } else { kept[lane] }
  }

  out
}

// Returns the lowest price at which `bits` aren't worth taking to save this much error.
pub inline fn price_of(error: Int, bits: Int) -> Price {
  min((error << price_fraction_bits).ceil_div(bits), prohibitive)
}

// Returns the error that `bits` have to save, to be worth taking at this price.
pub fn saving_needed(bits: Int, price: Price) -> Int { (price * bits) >> price_fraction_bits }

// A path through a block is one word, so that one addition extends it and one `min` picks the
// better of two. From the top, it has `error + price * bits`, then the bits, and then its last run:
// four bits for the pair that it starts at, and four for its row. So a tie goes to the longer run,
// and then to the lower exponent. The first part stays under 2^36, since a path can always split
// from the best.
const row_bits = 4
const run_bits = 8
const run_mask = (1 << run_bits) - 1
const count_bits = 10
const price_shift = run_bits + count_bits
const error_shift = price_shift + price_fraction_bits

inline fn bits_cost(bits: Int, price: Price) -> Int {
  bits * ((price << price_shift) + (1 << run_bits))
}

// Returns the choices with no split and no spike.
pub inline fn plain(errors: Errors) -> Choices {
  Choices { error: errors.shared_error, odd_trail: errors.shared_row }
}

// `strips` is a group's rows. Each number of rows has its own code, which keeps them in registers.
pub simd fn find_best(strips: [Strip], width: Width, price: Price, edit best: Choices) {
  hint.no_inline()

  match strips.size / row_strips {
    1 => viterbi<1>(strips, width, price, edit best)
    2 => viterbi<2>(strips, width, price, edit best)
    3 => viterbi<3>(strips, width, price, edit best)
    4 => viterbi<4>(strips, width, price, edit best)
    5 => viterbi<5>(strips, width, price, edit best)
    6 => viterbi<6>(strips, width, price, edit best)
    7 => viterbi<7>(strips, width, price, edit best)
    8 => viterbi<8>(strips, width, price, edit best)
    9 => viterbi<9>(strips, width, price, edit best)
    10 => viterbi<10>(strips, width, price, edit best)
    11 => viterbi<11>(strips, width, price, edit best)
    12 => viterbi<12>(strips, width, price, edit best)
    13 => viterbi<13>(strips, width, price, edit best)
    14 => viterbi<14>(strips, width, price, edit best)
    15 => viterbi<15>(strips, width, price, edit best)
    else => panic("a group has a row for each of 1 to 15 exponents")
  }
}

// The Viterbi algorithm keeps the best path so far that ends in each row.
inline fn viterbi<rows>(strips: [Strip], width: Width, price: Price, edit found: Choices) {
  spike = bits_cost(spike_bits(width), price)
  var paths = [[0; group_blocks]; rows], best = [0; group_blocks]
  for row in 0..rows { paths[row] = [row; group_blocks] }

  var trails = [[0; group_blocks]; 2], split = [bits_cost(split_bits, price); group_blocks]
  var rest = strips
  while rest.size >= rows {
    for side in 0..2 {
      var restart = [0; group_blocks]
      for lane in 0..group_blocks {
        restart[lane] = (best[lane] & ~run_mask) +% split[lane]
        split[lane] = split[lane] +% (1 << row_bits)
      }

      for row in 0..rows {
        errors = rest[row]
        for lane in 0..group_blocks {
          cost = min(Int(errors[2 * lane + side]) << error_shift, spike)
          paths[row][lane] = min(paths[row][lane], restart[lane] | row) +% cost
        }
      }

      best = least_of<rows>(paths)
      for lane in 0..group_blocks {
        trails[side][lane] = (trails[side][lane] <<% run_bits) | (best[lane] & run_mask)
      }
    }

    rest = rest[rows..]
  }

  for lane in 0..group_blocks {
    bits = (best[lane] >> run_bits) & ((1 << count_bits) - 1)
    found.bits[lane] = bits
    found.error[lane] = ((best[lane] >> price_shift) - price * bits) >> price_fraction_bits
  }

  found.spike_above = [min(spike >> error_shift, u32.max_value()); group_blocks]
  (found.even_trail, found.odd_trail) = (trails[0], trails[1])
}

// The paths meet in pairs, as in a tournament, so that few steps have to wait for others.
inline fn least_of<rows>(paths: [Lanes; rows]) -> Lanes {
  var left = paths
  for round in 0..4 {
    for row in 0..rows {
      if row % (2 << round) == 0 and row + (1 << round) < rows {
        for lane in 0..group_blocks {
          left[row][lane] = min(left[row][lane], left[row + (1 << round)][lane])
        }
      }
    }
  }

  left[0]
}

// A layout for each block.
pub data Layouts {
  exponents: [u64; group_blocks] = [0; group_blocks],
  splits: [u64; group_blocks] = [0; group_blocks],
  opening: [u64; group_blocks] = [0; group_blocks],
  spike_above: Lanes = [0; group_blocks],
}

pub inline fn Layouts.in_lane(self, lane: Int) -> Layout {
  Layout {
    exponents: @exponents[lane],
    splits: u16.wrap(@splits[lane]),
    opening: @opening[lane],
    spike_above: u32.wrap(@spike_above[lane]),
  }
}

// Follows each trail back from the last pair, a run at a time.
pub inline fn layouts_of(choices: Choices, ranges: Ranges) -> Layouts {
  var exponents = [u64(0); group_blocks], splits = [u64(0); group_blocks]
  var opening = [u64(0); group_blocks], runs = [u64(0); group_blocks]
  var unfilled = [u64.max_value(); group_blocks]
  var lowest = ranges.lowest
  for lane in 0..group_blocks {
    runs[lane] = u64(choices.odd_trail[lane] & run_mask)
    is_spiked = (runs[lane] == 0) & (choices.bits[lane] == ranges.spiked_bits[lane])
    lowest[lane] = lowest[lane] -% Int(is_spiked)
  }

  for _ in 0..block_pairs {
    for lane in 0..group_blocks {
      start = (runs[lane] >> row_bits) & 15
      exponent = (runs[lane] +% u64.wrap(lowest[lane])) & 15
      earlier = ~(u64.max_value() <<% Int(4 * start))
      exponents[lane] |= (exponent *% 0x1111_1111_1111_1111) & unfilled[lane] & ~earlier
      unfilled[lane] = earlier
      splits[lane] |= u64(1) << Int(start)

      // A lane that has reached its first run stays there.
      trail = if start & 1 == 0 { choices.odd_trail[lane] } else { choices.even_trail[lane] }
      before = u64((trail >> Int(((16 - start) << 2) & 56)) & run_mask)
      opening[lane] = if start == 0 {
        opening[lane]
      } else {
        (opening[lane] <<% split_bits) | split_field(start, exponent)
      }

      runs[lane] = if start == 0 { runs[lane] } else { before }
    }

    if lanes_where(lane => unfilled[lane] != 0) == 0 { break }
  }

  for lane in 0..group_blocks {
    splits[lane] &= ~1
    opening[lane] = ((opening[lane] <<% exponent_bits) | (exponents[lane] & 15)) & ((1 << 54) - 1)
  }

  Layouts { exponents, splits, opening, spike_above: choices.spike_above }
}
