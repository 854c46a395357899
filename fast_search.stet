// The usual search, of several blocks side by side. It picks the version of viterbi.stet's code
// that suits their rows and their number, and reads each block's choice from its path.

part of search

inline fn search_fast(
  strips: [ErrorStrip],
  ranges: Ranges,
  width: Width,
  price: Price,
  mask: u8,
  edit best: Choices,
) {
  proved require ranges.rows_for_all() * row_strips <= strips.size <= max_rows * row_strips
  proved require price <= max_fast_price and (price < coarse_price or price % 8 == 0)

  claim never panics
  claim every lane in 0..group_blocks {
    if has_lane(mask, lane) { best.in_lane(lane).adds_up(strips, lane, width) }
  }

  rows = ranges.rows_for(mask)
  costs = costs_at(price, width)
  found = if mask.count_ones() > max_few {
    search_all(rows, strips, costs)
  } else if mask.count_ones() > max_few / 2 {
    search_few<group_blocks>(rows, strips, mask, costs)
  } else {
    search_few<max_few>(rows, strips, mask, costs)
  }

  spikes = spikes_worth(price, width)
  for lane in 0..group_blocks {
    path = found.paths[lane]
    proof if has_lane(mask, lane) {
      the_best_path_adds_up(strips, lane, rows, width, price, path, found.trails[lane])
    }

    bits = (path >> count_shift) & ((1 << (price_shift - count_shift)) - 1)
    cost = Int(path >> price_shift) << costs.dropped_bits()
    best.error[lane] = (cost - Int(u64(price) * bits)) >> price_fraction_bits
    best.bits[lane] = Int(bits)
    best.spikes[lane] = spikes
    best.splits[lane] = (path >> (row_bits - 1)) & 0xfffe
    best.trail[lane] = found.trails[lane]
  }
}

inline fn costs_at(price: Price, width: Width) -> Costs {
  require price <= max_fast_price

  spec is_coarse = price >= coarse_price
  claim result.split == cost_of(split_bits, price, is_coarse)
    and result.spike == cost_of(spike_bits(width), price, is_coarse)
  claim result.keep_rows() and result.is_coarse == is_coarse

  units = if price < coarse_price { price } else { price >> price_fraction_bits }
  bit = u64((units << price_shift) + (1 << count_shift))
  Costs {
    split: split_bits * bit,
    spike: u64(spike_bits(width)) * bit,
    is_coarse: price >= coarse_price,
  }
}

// Each number of rows has its own code, which keeps the paths in registers.
inline fn search_all(rows: Int, strips: [ErrorStrip], costs: Costs) -> Found<group_blocks> {
  require 1 <= rows <= max_rows, strips.size >= rows * row_strips
  proved require costs.keep_rows()

  claim never panics
  claim every lane in 0..group_blocks {
    is_found(trellis_of(strips, lane, rows, costs), result.paths[lane], result.trails[lane])
  }

  match rows {
    1 => viterbi.all<1>(strips, costs)
    2 => viterbi.all<2>(strips, costs)
    3 => viterbi.all<3>(strips, costs)
    4 => viterbi.all<4>(strips, costs)
    5 => viterbi.all<5>(strips, costs)
    6 => viterbi.all<6>(strips, costs)
    7 => viterbi.all<7>(strips, costs)
    8 => viterbi.all<8>(strips, costs)
    9 => viterbi.all<9>(strips, costs)
    10 => viterbi.all<10>(strips, costs)
    11 => viterbi.all<11>(strips, costs)
    12 => viterbi.all<12>(strips, costs)
    13 => viterbi.all<13>(strips, costs)
    14 => viterbi.all<14>(strips, costs)
    15 => viterbi.all<15>(strips, costs)
    else => panic("a group has a row for each of 1 to 15 exponents")
  }
}

const max_few = group_blocks / 2

// Each block takes two of `size` lanes. With AVX2, four lanes are one vector and eight are two.
inline fn search_few<size>(
  rows: Int,
  strips: [ErrorStrip],
  mask: u8,
  costs: Costs,
) -> Found<group_blocks> {
  require 1 <= rows <= max_rows, strips.size >= rows * row_strips
  proved require 2 * mask.count_ones() <= size
  proved require costs.keep_rows()

  claim never panics
  claim every lane in 0..group_blocks {
    if has_lane(mask, lane) {
      is_found(trellis_of(strips, lane, rows, costs), result.paths[lane], result.trails[lane])
    }
  }

  shuffle = shuffles[mask]
  proof the_shuffle_is_right(mask)
  var picks = [u32(0); 2 * size]
  for k in 0..2 * size { picks[k] = shuffle.pick(k / 2) }
  prove every lane in 0..size { word_for(picks, lane) == shuffle.pick(lane) }

  few = match rows {
    1 => viterbi.few<1, size>(strips, picks, costs)
    2 => viterbi.few<2, size>(strips, picks, costs)
    3 => viterbi.few<3, size>(strips, picks, costs)
    4 => viterbi.few<4, size>(strips, picks, costs)
    5 => viterbi.few<5, size>(strips, picks, costs)
    6 => viterbi.few<6, size>(strips, picks, costs)
    7 => viterbi.few<7, size>(strips, picks, costs)
    8 => viterbi.few<8, size>(strips, picks, costs)
    9 => viterbi.few<9, size>(strips, picks, costs)
    10 => viterbi.few<10, size>(strips, picks, costs)
    11 => viterbi.few<11, size>(strips, picks, costs)
    12 => viterbi.few<12, size>(strips, picks, costs)
    13 => viterbi.few<13, size>(strips, picks, costs)
    14 => viterbi.few<14, size>(strips, picks, costs)
    15 => viterbi.few<15, size>(strips, picks, costs)
    else => panic("a group has a row for each of 1 to 15 exponents")
  }

  var found = Found { paths: [0; group_blocks], trails: [0; group_blocks] }
  for lane in 0..group_blocks {
    from = shuffle.place(lane) % size
    (found.paths[lane], found.trails[lane]) = (few.paths[from], few.trails[from])
  }

  found
}

// With four bits for each lane, `picks` has the word of a strip that the lane searches, and
// `places` has the lane where its own block is searched. Lanes that are left over search the first
// block.
data Shuffle { picks: u32 = 0x1010_1010, places: u32 = 0 }

inline fn Shuffle.pick(self, lane: Lane) -> u32 { (@picks >> (4 * lane)) & 15 }

inline fn Shuffle.place(self, lane: Lane) -> Lane { Int((u64(@places) >> (4 * lane)) & 7) }

// There's one for each mask of a few blocks.
const shuffles = List.filled_by(256, mask => shuffle_for(u8(mask)))

fn shuffle_for(mask: u8) -> Shuffle {
  var shuffle = Shuffle {}, count = 0
  for lane in 0..group_blocks {
    if not has_lane(mask, lane) or count == max_few { continue }
    shuffle.picks |= u32((2 * lane) | ((2 * lane + 1) << 4)) << (8 * count)
    shuffle.places |= u32(2 * count) << (4 * lane)
    count += 1
  }

  shuffle
}
