// Finds the best splits and spikes for each block of a group, when each bit that they take has a
// price.
//
// The best choice is the one with the least `error + price * bits`, and of those, the fewest bits.
// So it never has a split or a spike that doesn't lower its error: dropping that would be better.

part fast_search, proofs/search, slow_search

import ./block {
  Pair, SpikeRule, block_pairs, has_pair, nibble, spike_bits, spikes_above, split_bits,
  threshold_in,
}
import ./choices { Choice, Choices }
import ./errors { ErrorStrip, Ranges, max_rows, row_strips }
import ./lanes { Lane, group_blocks, has_lane }
import ./prices { Bits, Price, coarse_price, price_fraction_bits, rounded, saving_needed }
import ./quantizer { Width }
import ./trails { one_more_nibble, trail_of }
import ./trellis { Route, Trellis, Walk, is_repeat, tally, tally_size }
import ./viterbi {
  Costs, Found, count_shift, error_shift, is_found, row_bits, trellis_of, word_for,
}

// Up to this price, a split and a spike fit the words of viterbi.stet. It's more than a spike could
// be worth for the sake of its own pair, even at the narrowest width.
pub const max_fast_price = (coarse_price - 1) << price_fraction_bits
const price_shift = error_shift - price_fraction_bits

// Finds the best choices for the blocks in `mask`. What it leaves in other lanes has no meaning.
// `strips` is the group's rows.
pub simd fn find_best(
  strips: [ErrorStrip],
  ranges: Ranges,
  width: Width,
  asked: Price,
  mask: u8,
  edit best: Choices,
) {
  proved require ranges.rows_for_all() * row_strips <= strips.size <= max_rows * row_strips

  claim never panics
  claim every lane in 0..group_blocks {
    if has_lane(mask, lane) { best.in_lane(lane).adds_up(strips, lane, width) }
  }

  price = rounded(asked)
  if price > max_fast_price {
    search_slowly(strips, width, price, mask, edit best)
  } else {
    search_fast(strips, ranges, width, price, mask, edit best)
  }
}

// Returns the rule for the pairs that are worth a slot at this price.
inline fn spikes_worth(price: Price, width: Width) -> SpikeRule {
  spikes_above(u32(min(saving_needed(spike_bits(width), price), u32.max_value())))
}
