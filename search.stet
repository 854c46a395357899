// Finds the best splits and spikes for each block of a group, when each bit that they take has a
// price.
//
// The best choice is the one with the least `error + price * bits`, and of those, the fewest bits.
// So it never has a split or a spike that doesn't lower its error: dropping that would be better.

import ./block {
  Layout, block_pairs, exponent_bits, opening_splits, spike_bits, split_bits, split_field,
}
import ./errors { Error, ErrorStrip, Errors, Ranges, row_strips }
import ./lanes { Lanes, Words, group_blocks, has_lane }
import ./quantizer { Width }
import ./viterbi { Costs, Found, count_shift, error_shift, row_bits }

// A price is the squared error that one bit has to save, in eighths.
const price_fraction_bits = 3

// A block's error is under 2^33 even with no split, so nothing is worth this price.
pub const prohibitive = ((1 << 33) << price_fraction_bits) / split_bits
pub type Price = Int where 0 <= it <= prohibitive

type Bits = Int where 0 <= it < 1024

// A choice for each block. `bits` is what its splits and spikes take, and a pair is a spike if its
// error is above `spike_above`. Bit i of `splits` is about pair i, and viterbi.stet describes a
// trail.
pub data Choices {
  error: [Error; group_blocks] = [0; group_blocks],
  bits: [Bits; group_blocks] = [0; group_blocks],
  spike_above: Lanes = [u32.max_value(); group_blocks],
  splits: Words = [0; group_blocks],
  trail: Words = [0; group_blocks],
}

// Replaces the choices in some of the lanes.
pub inline fn Choices.adopt(edit self, other: Choices, mask: u8) {
  for lane in 0..group_blocks {
    is_new = has_lane(mask, lane)
    @error[lane] = if is_new { other.error[lane] } else { @error[lane] }
    @bits[lane] = if is_new { other.bits[lane] } else { @bits[lane] }
    @spike_above[lane] = if is_new { other.spike_above[lane] } else { @spike_above[lane] }
    @splits[lane] = if is_new { other.splits[lane] } else { @splits[lane] }
    @trail[lane] = if is_new { other.trail[lane] } else { @trail[lane] }
  }
}

pub type Saving = Int where 0 <= it <= 1 << 37

// Returns the lowest price at which `bits` aren't worth taking to save this much error. With fewer
// than two bits, there's nothing to buy, and the price is 0.
pub inline fn price_of(error: Saving, bits: Int) -> Price {
  require 0 <= bits <= max_bits

  rounded_up = u64(error << price_fraction_bits) + u64(max(bits - 1, 0))
  Int(min(rounded_up.mul_high(reciprocals[bits]), prohibitive))
}

// No best choice takes more bits than 16 spikes do at the narrowest width.
const max_bits = block_pairs * spike_bits(quantizer.min_width)

// Multiplying by one of these divides exactly, for any number under 2^54.
const reciprocals = List.filled_by(max_bits + 1, bits => if bits < 2 {
  u64(0)
} else {
  u64.max_value() / u64(bits) + 1
})

// Returns the error that `bits` have to save, to be worth taking at this price.
pub fn saving_needed(bits: Int, price: Price) -> Int { (price * bits) >> price_fraction_bits }

// Returns the choices with no split and no spike.
pub inline fn plain(errors: Errors) -> Choices {
  var trail = [u64(0); group_blocks]
  for lane in 0..group_blocks {
    trail[lane] = u64(errors.shared_row[lane] | (errors.shared_row[lane] << 32))
  }

  Choices { error: errors.shared_error, trail }
}

// Below this price, a split and a spike fit the words of viterbi.stet. Only a block with a step of
// 8,192 or more has enough error to reach it.
const price_limit = 1 << 24
const price_shift = error_shift - price_fraction_bits

// Finds the best choices for the blocks in `mask`. What it leaves in other lanes has no meaning.
// `strips` is the group's rows.
pub simd fn find_best(
  strips: [ErrorStrip],
  ranges: Ranges,
  width: Width,
  price: Price,
  mask: u8,
  edit best: Choices,
) {
  if price >= price_limit {
    search_slowly(strips, width, price, mask, edit best)
    return
  }

  rows = ranges.rows_for(mask)
  bit = u64((price << price_shift) + (1 << count_shift))
  costs = Costs { split: split_bits * bit, spike: u64(spike_bits(width)) * bit }
  found = if mask.count_ones() > max_few {
    search_all(rows, strips, costs)
  } else {
    search_few(rows, strips, mask, costs)
  }

  spike_above = spike_threshold(width, price)
  for lane in 0..group_blocks {
    path = found.paths[lane]
    bits = (path >> count_shift) & ((1 << (price_shift - count_shift)) - 1)
    best.error[lane] = (Int(path >> price_shift) - Int(u64(price) * bits)) >> price_fraction_bits
    best.bits[lane] = Int(bits)
    best.spike_above[lane] = spike_above
    best.splits[lane] = (path >> (row_bits - 1)) & 0xfffe
    best.trail[lane] = found.trails[lane]
  }
}

inline fn spike_threshold(width: Width, price: Price) -> Int {
  min(saving_needed(spike_bits(width), price), u32.max_value())
}

// Each number of rows has its own code, which keeps the paths in registers.
inline fn search_all(rows: Int, strips: [ErrorStrip], costs: Costs) -> Found {
  match rows {
    1 => viterbi.all<1>(strips, costs)
    2 => viterbi.all<2>(strips, costs)
    3 => viterbi.all<3>(strips, costs)
    4 => viterbi.all<4>(strips, costs)
    5 => viterbi.all<5>(strips, costs)
    6 => viterbi.all<6>(strips, costs)
    7 => viterbi.all<7>(strips, costs)
    8 => viterbi.all<8>(strips, costs)
    9 => viterbi.all<9>(strips, costs)
    10 => viterbi.all<10>(strips, costs)
    11 => viterbi.all<11>(strips, costs)
    12 => viterbi.all<12>(strips, costs)
    13 => viterbi.all<13>(strips, costs)
    14 => viterbi.all<14>(strips, costs)
    15 => viterbi.all<15>(strips, costs)
    else => panic("a group has a row for each of 1 to 15 exponents")
  }
}

const max_few = group_blocks / 2

inline fn search_few(rows: Int, strips: [ErrorStrip], mask: u8, costs: Costs) -> Found {
  shuffle = shuffles[mask]
  var picks = [u32(0); 16]
  for k in 0..16 { picks[k] = (shuffle.picks >> (4 * (k / 2))) & 15 }

  few = match rows {
    1 => viterbi.few<1>(strips, picks, costs)
    2 => viterbi.few<2>(strips, picks, costs)
    3 => viterbi.few<3>(strips, picks, costs)
    4 => viterbi.few<4>(strips, picks, costs)
    5 => viterbi.few<5>(strips, picks, costs)
    6 => viterbi.few<6>(strips, picks, costs)
    7 => viterbi.few<7>(strips, picks, costs)
    8 => viterbi.few<8>(strips, picks, costs)
    9 => viterbi.few<9>(strips, picks, costs)
    10 => viterbi.few<10>(strips, picks, costs)
    11 => viterbi.few<11>(strips, picks, costs)
    12 => viterbi.few<12>(strips, picks, costs)
    13 => viterbi.few<13>(strips, picks, costs)
    14 => viterbi.few<14>(strips, picks, costs)
    15 => viterbi.few<15>(strips, picks, costs)
    else => panic("a group has a row for each of 1 to 15 exponents")
  }

  var found = Found { paths: [0; group_blocks], trails: [0; group_blocks] }
  for lane in 0..group_blocks {
    from = Int((u64(shuffle.places) >> (4 * lane)) & 7)
    (found.paths[lane], found.trails[lane]) = (few.paths[from], few.trails[from])
  }

  found
}

// With four bits for each lane, `picks` has the word of a strip that the lane searches, and
// `places` has the lane where its own block is searched.
data Shuffle { picks: u32 = 0, places: u32 = 0 }

// There's one for each mask of a few blocks.
const shuffles = List.filled_by(256, mask => shuffle_for(u8(mask)))

fn shuffle_for(mask: u8) -> Shuffle {
  var shuffle = Shuffle {}, count = 0
  for lane in 0..group_blocks {
    if not has_lane(mask, lane) or count == max_few { continue }
    shuffle.picks |= u32((2 * lane) | ((2 * lane + 1) << 4)) << (8 * count)
    shuffle.places |= u32(2 * count) << (4 * lane)
    count += 1
  }

  shuffle
}

// Searches a block at a time, from one end. A path is as in viterbi.stet, without its row.
fn search_slowly(strips: [ErrorStrip], width: Width, price: Price, mask: u8, edit best: Choices) {
  cost_shift = price_shift - row_bits
  bit = (price << cost_shift) + (1 << (count_shift - row_bits))
  rows = strips.size / row_strips
  for lane in 0..group_blocks {
    if not has_lane(mask, lane) { continue }

    var paths = [0; 15], least = 0, last_rows = u64(0)
    for pair in 0..block_pairs {
      restart = least + split_bits * bit + ((1 << pair) >> 1)
      var best_row = 0
      least = Int.max_value()
      for row in 0..rows {
        error = errors.error_at(strips, row, lane, pair)
        cost = min(error << (cost_shift + price_fraction_bits), spike_bits(width) * bit)
        paths[row] = min(paths[row], restart) + cost
        if paths[row] < least { (least, best_row) = (paths[row], row) }
      }

      last_rows |= u64(best_row) << (4 * pair)
    }

    bits = (least >> (count_shift - row_bits)) & ((1 << (price_shift - count_shift)) - 1)
    splits = u64(least & 0x7fff) << 1
    best.error[lane] = ((least >> cost_shift) - price * bits) >> price_fraction_bits
    best.bits[lane] = bits
    best.spike_above[lane] = spike_threshold(width, price)
    best.splits[lane] = splits
    best.trail[lane] = trail_of(splits, last_rows)
  }
}

// `last_rows` has four bits for each pair, which give its row if it's the last of its run.
fn trail_of(splits: u64, last_rows: u64) -> u64 {
  var trail = u64(0), row = last_rows >> 60
  for pair in reverse 0..block_pairs {
    if (splits >> (pair + 1)) & 1 == 1 { row = (last_rows >> (4 * pair)) & 15 }
    trail |= row << (4 * if pair < row_strips { row_strips - 1 - pair } else { pair })
  }

  trail
}

// A layout for each block.
pub data Layouts {
  exponents: Words = [0; group_blocks],
  splits: Words = [0; group_blocks],
  opening: Words = [0; group_blocks],
  spike_above: Lanes = [0; group_blocks],
}

pub inline fn Layouts.in_lane(self, lane: Int) -> Layout {
  Layout {
    exponents: @exponents[lane],
    splits: u16.wrap(@splits[lane]),
    opening: @opening[lane],
    spike_above: u32.wrap(@spike_above[lane]),
  }
}

pub inline fn layouts_of(choices: Choices, ranges: Ranges, width: Width) -> Layouts {
  var layouts = Layouts { splits: choices.splits, spike_above: choices.spike_above }
  for lane in 0..group_blocks {
    (splits, spikes) = (choices.splits[lane], ranges.all_spikes[lane])
    is_spiked = (splits == 0) & (spikes != 0) & (choices.bits[lane] == spikes * spike_bits(width))
    lowest = u64(if is_spiked { max(ranges.lowest[lane] - 1, 0) } else { ranges.lowest[lane] })
    exponents = rows_on(choices.trail[lane], splits) + lowest * 0x1111_1111_1111_1111
    layouts.exponents[lane] = exponents
    layouts.opening[lane] = opening_of(exponents, splits)
  }

  layouts
}

// Returns four bits for each pair, with its row. It follows the trail outward from the middle.
inline fn rows_on(trail: u64, splits: u64) -> u64 {
  swapped = u64(u32.wrap(trail).swap_bytes())
  var front = ((swapped >> 4) & 0x0f0f_0f0f) | ((swapped << 4) & 0xf0f0_f0f0)
  var back = trail & 0xffff_ffff_0000_0000
  for n in 1..row_strips {
    (early, late) = (u64(15) << (4 * (7 - n)), u64(15) << (4 * (8 + n)))
    if splits & (u64(1) << (8 - n)) == 0 { front = (front & ~early) | ((front >> 4) & early) }
    if splits & (u64(1) << (8 + n)) == 0 { back = (back & ~late) | ((back <<% 4) & late) }
  }

  front | back
}

inline fn opening_of(exponents: u64, splits: u64) -> u64 {
  var opening = exponents & 15, later = splits
  for n in 0..opening_splits {
    rest = later & (later -% 1)
    pair = u64((later ^ rest).leading_zeros() ^ 63) & 15
    field = split_field(pair, (exponents >> Int(4 * pair)) & 15)
    if later != 0 { opening |= field << (exponent_bits + split_bits * n) }
    later = rest
  }

  opening
}
