// Finds the best splits and spikes for each block of a group, when each bit that they take has a
// price.
//
// The best choice is the one with the least `error + price * bits`, and of those, the fewest bits.
// So it never has a split or a spike that doesn't lower its error: dropping that would be better.

import hint
import ./block { Layout, block_pairs, exponent_bits, spike_bits, split_bits, split_field }
import ./errors { Errors, Ranges, Strip, row_strips }
import ./lanes { Lane, Lanes, group_blocks, has_lane, lanes_where }
import ./quantizer { Width }

// A price is the squared error that one bit has to save, in eighths.
const price_fraction_bits = 3

// A block's error is under 2^33 even with no split, so nothing is worth this price.
pub const prohibitive = ((1 << 33) << price_fraction_bits) / split_bits
pub type Price = Int where 0 <= it <= prohibitive

// A choice for each block. `bits` is what its splits and spikes take, and a pair is a spike if its
// error is above `spike_above`. The trails have a byte for each even and each odd pair, with the
// last lowest. That's the last run of the best path up to that pair.
pub data Choices {
  error: Lanes = [0; group_blocks],
  bits: Lanes = [0; group_blocks],
  spike_above: Lanes = [u32.max_value(); group_blocks],
  even_trail: Lanes = [0; group_blocks],
  odd_trail: Lanes = [0; group_blocks],
}

// Replaces the choices in some of the lanes.
pub inline fn Choices.adopt(edit self, other: Choices, mask: u8) {
  @error = blended(@error, other.error, mask)
  @bits = blended(@bits, other.bits, mask)
  @spike_above = blended(@spike_above, other.spike_above, mask)
  @even_trail = blended(@even_trail, other.even_trail, mask)
  @odd_trail = blended(@odd_trail, other.odd_trail, mask)
}

// The same, for one block.
pub data Choice { error: Int, bits: Int, spike_above: Int, even_trail: Int, odd_trail: Int }

pub inline fn Choices.put(edit self, lane: Lane, choice: Choice) {
  everywhere = Choices {
    error: [choice.error; group_blocks],
    bits: [choice.bits; group_blocks],
    spike_above: [choice.spike_above; group_blocks],
    even_trail: [choice.even_trail; group_blocks],
    odd_trail: [choice.odd_trail; group_blocks],
  }

  // A vector load would have to wait for a store to just one of its lanes.
  @adopt(everywhere, u8(1) << lane)
}

inline fn blended(kept: Lanes, chosen: Lanes, mask: u8) -> Lanes {
  var out = kept
  for lane in 0..group_blocks {
    out[lane] = if has_lane(mask, lane) { chosen[lane] } else { kept[lane] }
  }

  out
}

// Returns the lowest price at which `bits` aren't worth taking to save this much error. With fewer
// than two bits, there's nothing to buy, and the price is 0.
pub inline fn price_of(error: Int, bits: Int) -> Price {
  require 0 <= error < 1 << 34, 0 <= bits <= max_bits

  rounded_up = u64(error << price_fraction_bits) + u64(max(bits - 1, 0))
  Int(min(rounded_up.mul_high(reciprocals[bits]), prohibitive))
}

// No best choice takes more bits than 16 spikes do at the narrowest width.
const max_bits = block_pairs * spike_bits(quantizer.min_width)

// Multiplying by one of these divides exactly, for any number under 2^54.
const reciprocals = List.filled_by(max_bits + 1, bits => if bits < 2 {
  u64(0)
} else {
  u64.max_value() / u64(bits) + 1
})

// Returns the error that `bits` have to save, to be worth taking at this price.
pub fn saving_needed(bits: Int, price: Price) -> Int { (price * bits) >> price_fraction_bits }

// A path through a block is one word, so that one addition extends it and one `min` picks the
// better of two. From the top, it has `error + price * bits`, then the bits, and then its last run:
// four bits for the pair that it starts at, and four for its row. So a tie goes to the longer run,
// and then to the lower exponent. The first part stays under 2^36, since a path can always split
// from the best.
const row_bits = 4
const run_bits = 8
const run_mask = (1 << run_bits) - 1
const count_bits = 10
const price_shift = run_bits + count_bits
const error_shift = price_shift + price_fraction_bits

inline fn bits_cost(bits: Int, price: Price) -> Int {
  bits * ((price << price_shift) + (1 << run_bits))
}

// Returns the choices with no split and no spike.
pub inline fn plain(errors: Errors) -> Choices {
  Choices { error: errors.shared_error, odd_trail: errors.shared_row }
}

// Searches all of a group's blocks. `strips` is its rows.
pub simd fn find_best(strips: [Strip], width: Width, price: Price, edit found: Choices) {
  hint.no_inline()

  ends = viterbi_for<group_blocks>(strips.size / row_strips, strips, 0, width, price)
  for lane in 0..group_blocks {
    found.bits[lane] = bits_of(ends.best[lane])
    found.error[lane] = error_of(ends.best[lane], price)
  }

  var spike_above = [0; group_blocks]
  for lane in 0..group_blocks { spike_above[lane] = spike_threshold(width, price) }
  found.spike_above = spike_above
  (found.even_trail, found.odd_trail) = (ends.trails[0], ends.trails[1])
}

// Searches one block, which has a use for only the first `rows` of its group's. That takes about
// two thirds as long as the whole group would.
pub simd fn best_in_lane(
  strips: [Strip],
  lane: Lane,
  rows: Int,
  width: Width,
  price: Price,
) -> Choice {
  hint.no_inline()

  ends = viterbi_for<1>(rows, strips, lane, width, price)
  Choice {
    error: error_of(ends.best[0], price),
    bits: bits_of(ends.best[0]),
    spike_above: spike_threshold(width, price),
    even_trail: ends.trails[0][0],
    odd_trail: ends.trails[1][0],
  }
}

inline fn bits_of(path: Int) -> Int { (path >> run_bits) & ((1 << count_bits) - 1) }

inline fn error_of(path: Int, price: Price) -> Int {
  ((path >> price_shift) - price * bits_of(path)) >> price_fraction_bits
}

inline fn spike_threshold(width: Width, price: Price) -> Int {
  min(saving_needed(spike_bits(width), price), u32.max_value())
}

// The best path through each of `n` blocks, and the trails of its even and odd pairs.
data Ends<n> { best: [Int; n], trails: [[Int; n]; 2] }

// Each number of rows has its own code, which keeps the paths in registers.
inline fn viterbi_for<n>(
  rows: Int,
  strips: [Strip],
  first: Lane,
  width: Width,
  price: Price,
) -> Ends<n> {
  match rows {
    1 => viterbi<1, n>(strips, first, width, price)
    2 => viterbi<2, n>(strips, first, width, price)
    3 => viterbi<3, n>(strips, first, width, price)
    4 => viterbi<4, n>(strips, first, width, price)
    5 => viterbi<5, n>(strips, first, width, price)
    6 => viterbi<6, n>(strips, first, width, price)
    7 => viterbi<7, n>(strips, first, width, price)
    8 => viterbi<8, n>(strips, first, width, price)
    9 => viterbi<9, n>(strips, first, width, price)
    10 => viterbi<10, n>(strips, first, width, price)
    11 => viterbi<11, n>(strips, first, width, price)
    12 => viterbi<12, n>(strips, first, width, price)
    13 => viterbi<13, n>(strips, first, width, price)
    14 => viterbi<14, n>(strips, first, width, price)
    15 => viterbi<15, n>(strips, first, width, price)
    else => panic("a group has a row for each of 1 to 15 exponents")
  }
}

// The Viterbi algorithm keeps the best path so far that ends in each row. This searches `n` blocks,
// from lane `first` on.
inline fn viterbi<rows, n>(strips: [Strip], first: Lane, width: Width, price: Price) -> Ends<n> {
  require first + n <= group_blocks, strips.size >= rows * row_strips

  spike = bits_cost(spike_bits(width), price)
  var paths = [[0; n]; rows], best = [0; n]
  for row in 0..rows { paths[row] = [row; n] }

  var trails = [[0; n]; 2], split = [bits_cost(split_bits, price); n]
  var rest = strips
  stride = strips.size / row_strips
  while rest.size >= stride {
    for side in 0..2 {
      var restart = [0; n]
      for lane in 0..n {
        restart[lane] = (best[lane] & ~run_mask) +% split[lane]
        split[lane] = split[lane] +% (1 << row_bits)
      }

      for row in 0..rows {
        for lane in 0..n {
          cost = min(Int(rest[row][2 * (first + lane) + side]) << error_shift, spike)
          paths[row][lane] = min(paths[row][lane], restart[lane] +% row) +% cost
        }
      }

      best = least_of<rows, n>(paths)
      for lane in 0..n {
        trails[side][lane] = (trails[side][lane] <<% run_bits) | (best[lane] & run_mask)
      }
    }

    rest = rest[stride..]
  }

  Ends { best, trails }
}

// The paths meet in pairs, as in a tournament, so that few steps have to wait for others.
inline fn least_of<rows, n>(paths: [[Int; n]; rows]) -> [Int; n] {
  var left = paths
  for round in 0..4 {
    for row in 0..rows {
      if row % (2 << round) == 0 and row + (1 << round) < rows {
        for lane in 0..n {
          left[row][lane] = min(left[row][lane], left[row + (1 << round)][lane])
        }
      }
    }
  }

  left[0]
}

// A layout for each block.
pub data Layouts {
  exponents: [u64; group_blocks] = [0; group_blocks],
  splits: [u64; group_blocks] = [0; group_blocks],
  opening: [u64; group_blocks] = [0; group_blocks],
  spike_above: Lanes = [0; group_blocks],
}

pub inline fn Layouts.in_lane(self, lane: Int) -> Layout {
  Layout {
    exponents: @exponents[lane],
    splits: u16.wrap(@splits[lane]),
    opening: @opening[lane],
    spike_above: u32.wrap(@spike_above[lane]),
  }
}

// Follows each trail back from the last pair, a run at a time.
pub inline fn layouts_of(choices: Choices, ranges: Ranges) -> Layouts {
  var exponents = [u64(0); group_blocks], splits = [u64(0); group_blocks]
  var opening = [u64(0); group_blocks], runs = [u64(0); group_blocks]
  var unfilled = [u64.max_value(); group_blocks]
  var lowest = ranges.lowest
  for lane in 0..group_blocks {
    runs[lane] = u64(choices.odd_trail[lane] & run_mask)
    is_spiked = (runs[lane] == 0) & (choices.bits[lane] == ranges.spiked_bits[lane])
    lowest[lane] = lowest[lane] -% Int(is_spiked)
  }

  for _ in 0..block_pairs {
    for lane in 0..group_blocks {
      start = (runs[lane] >> row_bits) & 15
      exponent = (runs[lane] +% u64.wrap(lowest[lane])) & 15
      earlier = ~(u64.max_value() <<% Int(4 * start))
      exponents[lane] |= (exponent *% 0x1111_1111_1111_1111) & unfilled[lane] & ~earlier
      unfilled[lane] = earlier
      splits[lane] |= u64(1) << Int(start)

      // A lane that has reached its first run stays there.
      trail = if start & 1 == 0 { choices.odd_trail[lane] } else { choices.even_trail[lane] }
      before = u64((trail >> Int(((16 - start) << 2) & 56)) & run_mask)
      opening[lane] = if start == 0 {
        opening[lane]
      } else {
        (opening[lane] <<% split_bits) | split_field(start, exponent)
      }

      runs[lane] = if start == 0 { runs[lane] } else { before }
    }

    if lanes_where(lane => unfilled[lane] != 0) == 0 { break }
  }

  for lane in 0..group_blocks {
    splits[lane] &= ~1
    opening[lane] = ((opening[lane] <<% exponent_bits) | (exponents[lane] & 15)) & ((1 << 54) - 1)
  }

  Layouts { exponents, splits, opening, spike_above: choices.spike_above }
}
