// Finds the best splits and spikes for each block of a group, when each bit that they take has a
// price.
//
// The best choice is the one with the least `error + price * bits`, and of those, the fewest bits.
// So it never has a split or a spike that doesn't lower its error: dropping that would be better.

part proofs/search

import ./block { Pair, all_pairs, block_pairs, has_pair, nibble, spike_bits, split_bits }
import ./choices { Choice, Choices }
import ./errors { ErrorStrip, Ranges, max_rows, row_strips }
import ./lanes { Lane, group_blocks, has_lane }
import ./prices { Bits, Price, coarse_price, price_fraction_bits, rounded, saving_needed }
import ./quantizer { Width }
import ./trails { one_more_nibble, trail_of }
import ./trellis { Route, Trellis, Walk, is_repeat, tally, tally_size }
import ./viterbi {
  Costs, Found, count_shift, error_shift, is_found, row_bits, trellis_of, word_for,
}

// Up to this price, a split and a spike fit the words of viterbi.stet. It's more than a spike could
// be worth for the sake of its own pair, even at the narrowest width.
pub const max_fast_price = (coarse_price - 1) << price_fraction_bits
const price_shift = error_shift - price_fraction_bits

// Finds the best choices for the blocks in `mask`. What it leaves in other lanes has no meaning.
// `strips` is the group's rows.
pub simd fn find_best(
  strips: [ErrorStrip],
  ranges: Ranges,
  width: Width,
  asked: Price,
  mask: u8,
  edit best: Choices,
) {
  proved require ranges.rows_for_all() * row_strips <= strips.size <= max_rows * row_strips

  claim never panics
  claim every lane in 0..group_blocks {
    if has_lane(mask, lane) { best.in_lane(lane).adds_up(strips, lane, width) }
  }

  price = rounded(asked)
  if price > max_fast_price {
    search_slowly(strips, width, price, mask, edit best)
    return
  }

  rows = ranges.rows_for(mask)
  costs = costs_at(price, width)
  found = if mask.count_ones() > max_few {
    search_all(rows, strips, costs)
  } else if mask.count_ones() > max_few / 2 {
    search_few<group_blocks>(rows, strips, mask, costs)
  } else {
    search_few<max_few>(rows, strips, mask, costs)
  }

  spike_above = spike_threshold(width, price)
  for lane in 0..group_blocks {
    path = found.paths[lane]
    proof if has_lane(mask, lane) {
      the_best_path_adds_up(strips, lane, rows, width, price, path, found.trails[lane])
    }

    bits = (path >> count_shift) & ((1 << (price_shift - count_shift)) - 1)
    cost = Int(path >> price_shift) << costs.dropped_bits()
    best.error[lane] = (cost - Int(u64(price) * bits)) >> price_fraction_bits
    best.bits[lane] = Int(bits)
    best.eligible[lane] = all_pairs
    best.spike_above[lane] = spike_above
    best.splits[lane] = (path >> (row_bits - 1)) & 0xfffe
    best.trail[lane] = found.trails[lane]
  }
}

inline fn costs_at(price: Price, width: Width) -> Costs {
  require price <= max_fast_price

  spec is_coarse = price >= coarse_price
  claim result.split == cost_of(split_bits, price, is_coarse)
    and result.spike == cost_of(spike_bits(width), price, is_coarse)
  claim result.keep_rows() and result.is_coarse == is_coarse

  units = if price < coarse_price { price } else { price >> price_fraction_bits }
  bit = u64((units << price_shift) + (1 << count_shift))
  Costs {
    split: split_bits * bit,
    spike: u64(spike_bits(width)) * bit,
    is_coarse: price >= coarse_price,
  }
}

inline fn spike_threshold(width: Width, price: Price) -> Int {
  min(saving_needed(spike_bits(width), price), u32.max_value())
}

// Each number of rows has its own code, which keeps the paths in registers.
inline fn search_all(rows: Int, strips: [ErrorStrip], costs: Costs) -> Found<group_blocks> {
  require 1 <= rows <= max_rows, strips.size >= rows * row_strips
  proved require costs.keep_rows()

  claim never panics
  claim every lane in 0..group_blocks {
    is_found(trellis_of(strips, lane, rows, costs), result.paths[lane], result.trails[lane])
  }

  match rows {
    1 => viterbi.all<1>(strips, costs)
    2 => viterbi.all<2>(strips, costs)
    3 => viterbi.all<3>(strips, costs)
    4 => viterbi.all<4>(strips, costs)
    5 => viterbi.all<5>(strips, costs)
    6 => viterbi.all<6>(strips, costs)
    7 => viterbi.all<7>(strips, costs)
    8 => viterbi.all<8>(strips, costs)
    9 => viterbi.all<9>(strips, costs)
    10 => viterbi.all<10>(strips, costs)
    11 => viterbi.all<11>(strips, costs)
    12 => viterbi.all<12>(strips, costs)
    13 => viterbi.all<13>(strips, costs)
    14 => viterbi.all<14>(strips, costs)
    15 => viterbi.all<15>(strips, costs)
    else => panic("a group has a row for each of 1 to 15 exponents")
  }
}

const max_few = group_blocks / 2

// Each block takes two of `size` lanes. With AVX2, four lanes are one vector and eight are two.
inline fn search_few<size>(
  rows: Int,
  strips: [ErrorStrip],
  mask: u8,
  costs: Costs,
) -> Found<group_blocks> {
  require 1 <= rows <= max_rows, strips.size >= rows * row_strips
  proved require 2 * mask.count_ones() <= size
  proved require costs.keep_rows()

  claim never panics
  claim every lane in 0..group_blocks {
    if has_lane(mask, lane) {
      is_found(trellis_of(strips, lane, rows, costs), result.paths[lane], result.trails[lane])
    }
  }

  shuffle = shuffles[mask]
  proof the_shuffle_is_right(mask)
  var picks = [u32(0); 2 * size]
  for k in 0..2 * size { picks[k] = shuffle.pick(k / 2) }
  prove every lane in 0..size { word_for(picks, lane) == shuffle.pick(lane) }

  few = match rows {
    1 => viterbi.few<1, size>(strips, picks, costs)
    2 => viterbi.few<2, size>(strips, picks, costs)
    3 => viterbi.few<3, size>(strips, picks, costs)
    4 => viterbi.few<4, size>(strips, picks, costs)
    5 => viterbi.few<5, size>(strips, picks, costs)
    6 => viterbi.few<6, size>(strips, picks, costs)
    7 => viterbi.few<7, size>(strips, picks, costs)
    8 => viterbi.few<8, size>(strips, picks, costs)
    9 => viterbi.few<9, size>(strips, picks, costs)
    10 => viterbi.few<10, size>(strips, picks, costs)
    11 => viterbi.few<11, size>(strips, picks, costs)
    12 => viterbi.few<12, size>(strips, picks, costs)
    13 => viterbi.few<13, size>(strips, picks, costs)
    14 => viterbi.few<14, size>(strips, picks, costs)
    15 => viterbi.few<15, size>(strips, picks, costs)
    else => panic("a group has a row for each of 1 to 15 exponents")
  }

  var found = Found { paths: [0; group_blocks], trails: [0; group_blocks] }
  for lane in 0..group_blocks {
    from = shuffle.place(lane) % size
    (found.paths[lane], found.trails[lane]) = (few.paths[from], few.trails[from])
  }

  found
}

// With four bits for each lane, `picks` has the word of a strip that the lane searches, and
// `places` has the lane where its own block is searched. Lanes that are left over search the first
// block.
data Shuffle { picks: u32 = 0x1010_1010, places: u32 = 0 }

inline fn Shuffle.pick(self, lane: Lane) -> u32 { (@picks >> (4 * lane)) & 15 }

inline fn Shuffle.place(self, lane: Lane) -> Lane { Int((u64(@places) >> (4 * lane)) & 7) }

// There's one for each mask of a few blocks.
const shuffles = List.filled_by(256, mask => shuffle_for(u8(mask)))

fn shuffle_for(mask: u8) -> Shuffle {
  var shuffle = Shuffle {}, count = 0
  for lane in 0..group_blocks {
    if not has_lane(mask, lane) or count == max_few { continue }
    shuffle.picks |= u32((2 * lane) | ((2 * lane + 1) << 4)) << (8 * count)
    shuffle.places |= u32(2 * count) << (4 * lane)
    count += 1
  }

  shuffle
}

// Searches a block at a time, from one end.
fn search_slowly(strips: [ErrorStrip], width: Width, price: Price, mask: u8, edit best: Choices) {
  require row_strips <= strips.size <= max_rows * row_strips

  claim never panics
  claim every lane in 0..group_blocks {
    if has_lane(mask, lane) { best.in_lane(lane).adds_up(strips, lane, width) }
  }

  for lane in 0..group_blocks {
    if not has_lane(mask, lane) { continue }

    path = walk_slowly(strips, lane, width, price)
    bits = (path.low >> (count_shift - row_bits)) & ((1 << (price_shift - count_shift)) - 1)
    splits = u64(path.low & 0x7fff) << 1
    best.error[lane] = (path.high + (path.low >> cost_shift) - price * bits) >> price_fraction_bits
    best.bits[lane] = bits
    best.eligible[lane] = all_pairs
    best.spike_above[lane] = spike_threshold(width, price)
    best.splits[lane] = splits
    best.trail[lane] = trail_of(splits, path.last_rows)
    proof the_slow_path_adds_up(strips, lane, width, price, path)
  }
}

const cost_shift = price_shift - row_bits

// A path as in viterbi.stet, without its row, is `(high << cost_shift) + low`. At a high price, a
// whole block's may not fit one word.
data LongPath { high: Size = 0, low: Size = 0, last_rows: u64 = 0 }

// How much worse a path is than the best one of the step before: at most a split and a pair's
// error.
const max_excess = 1 << 62
type Excess = Int where 0 <= it <= max_excess

// Returns a block's best path. Each step takes the best so far off all of the paths.
inline fn walk_slowly(strips: [ErrorStrip], lane: Lane, width: Width, price: Price) -> LongPath {
  require row_strips <= strips.size <= max_rows * row_strips

  spec walk = priced(strips, lane, strips.size / row_strips, width, price, false).front()
  claim never panics
  claim result.follows(walk, block_pairs)

  bit = (price << cost_shift) + (1 << (count_shift - row_bits))
  (rows, spike) = (strips.size / row_strips, spike_bits(width) * bit)
  prove 16 * spike == walk.trellis.spike and spike >= 0
  var paths: [Excess; max_rows] = [0; max_rows], best = LongPath {}
  for pair in 0..block_pairs {
    invariant best.follows(walk, pair)
    invariant every k in 0..rows { best.plus(paths[k], k) == walk.path(pair, k) }

    restart = split_bits * bit + ((1 << pair) >> 1)
    prove pair == 0 or 16 * ((1 << pair) >> 1) == 8 << pair
    var least: Excess = max_excess, best_row = 0
    for row in 0..rows {
      invariant every k in 0..row {
        least <= paths[k] and best.plus(paths[k], k) == walk.path(pair + 1, k)
      }

      invariant 0 <= best_row < max(row, 1) and best_row == walk.least_row(pair + 1, row)
      invariant least == if row == 0 { max_excess } else { paths[best_row] }

      error = errors.error_at(strips, row, lane, pair)
      paths[row] =
        min(paths[row], restart) + min(error << (cost_shift + price_fraction_bits), spike)
      if paths[row] < least { (least, best_row) = (paths[row], row) }
    }

    for row in 0..rows { paths[row] -= least }

    proof one_more_nibble(best.last_rows, pair, best_row)
    best.high += least >> cost_shift
    best.low += least & ((1 << cost_shift) - 1)
    best.last_rows |= u64(best_row) << (4 * pair)
  }

  best
}
