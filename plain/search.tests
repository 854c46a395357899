// Finds the best splits and spikes for one block, when each bit that they take has a price.
//
// The best choice is the one with the least `error + price * bits`, and of those, the fewest bits.
// So it never has a split or a spike that doesn't lower its error: dropping that would be better.

import masks
import ./block { Layout, block_pairs, spike_bits, split_bits }
import ./errors { Errors }
import ./quantizer { Width, max_exponent }

// A price is the squared error that one bit has to save, in eighths.
const price_fraction_bits = 3

// A block's error is under 2^33 even with no split, so nothing is worth this price.
pub const prohibitive = ((1 << 33) / split_bits) << price_fraction_bits
pub type Price = Int where 0 <= it <= prohibitive

// `bits` is what the splits and spikes take. `layout_of` finds the spikes again from `price`,
// unless the choice is from a menu, and has its layout in `listed`.
pub data Choice {
  error: Int = 0,
  bits: Int = 0,
  splits: u16 = 0,
  price: Price = prohibitive,
  listed: Layout? = none,
}

// Returns the lowest price at which `bits` aren't worth taking to save this much error.
pub fn price_of(error: Int, bits: Int) -> Price {
  min((error << price_fraction_bits).ceil_div(bits), prohibitive)
}

// Returns the error that `bits` have to save, to be worth taking at this price.
pub fn saving_needed(bits: Int, price: Price) -> Int { (price * bits) >> price_fraction_bits }

// Returns the lowest price at which the smaller choice is as good as the larger.
pub fn break_even(smaller: Choice, larger: Choice) -> Price {
  price_of(smaller.error - larger.error, larger.bits - smaller.bits)
}

// A path through the block is one word, so that one addition extends it and one `min` picks the
// better of two. From the top, it has `error + price * bits`, then the bits, and then a mask of the
// splits at pairs 1 to 15. The first stays under 2^35, since a path can always split from the best.
const mask_bits = block_pairs - 1
const count_bits = 10
const price_shift = mask_bits + count_bits
const error_shift = price_shift + price_fraction_bits

fn error_cost(error: u32) -> Int { Int(error) << error_shift }

fn bits_cost(bits: Int, price: Price) -> Int {
  ((price * bits) << price_shift) + (bits << mask_bits)
}

// Returns the choice with no split and no spike.
pub fn plain(errors: Errors) -> Choice { Choice { error: errors.best_shared().1 } }

// A high price has no fraction.
pub fn rounded(price: Price) -> Price {
  if price < 1 << 24 { price } else { price.round_up(8) }
}

// This is the Viterbi algorithm. It keeps the best path so far that ends at each exponent.
pub fn best_at(errors: Errors, width: Width, asked: Price) -> Choice {
  price = rounded(asked)
  split = bits_cost(split_bits, price)
  spike = bits_cost(spike_bits(width), price)

  var paths = [0; max_exponent + 1], best = 0
  for pair in 0..block_pairs {
    restart = best + split + ((1 << pair) >> 1)
    best = Int.max_value()
    for exponent in errors.lowest..=errors.highest {
      path = min(paths[exponent], restart) + min(error_cost(errors.rows[exponent][pair]), spike)
      paths[exponent] = path
      best = min(best, path)
    }
  }

  bits = (best >> mask_bits) & ((1 << count_bits) - 1)
  error = ((best >> price_shift) - price * bits) >> price_fraction_bits
  Choice { error, bits, splits: u16((best & ((1 << mask_bits) - 1)) << 1), price }
}

// Works out the exponents and spikes of a choice, which the search didn't keep.
pub fn layout_of(errors: Errors, width: Width, choice: Choice) -> Layout {
  if choice.listed is some(listed) { return listed }

  spike = bits_cost(spike_bits(width), choice.price)
  spike_above = u32(min(spike >> error_shift, u32.max_value()))

  var layout = Layout { splits: choice.splits }, start = 0
  var ends = u32(choice.splits) | (1 << block_pairs)
  while ends != 0 {
    end = ends.trailing_zeros()
    var best = errors.lowest, least = Int.max_value()
    for exponent in errors.lowest..=errors.highest {
      // A pair's error is under 2^31, so the costs of 16 can't wrap.
      var cost = 0
      for pair in 0..block_pairs {
        pair_cost = min(error_cost(errors.rows[exponent][pair]), spike)
        cost = cost +% if start <= pair < end { pair_cost } else { 0 }
      }

      if cost < least { (best, least) = (exponent, cost) }
    }

    spikes = masks.bitmask_x16(pair => errors.rows[best][pair] > spike_above)
    layout.spikes |= spikes & u16((1 << end) - (1 << start))
    layout.exponents[start] = best
    start = end
    ends &= ends - 1
  }

  layout
}
