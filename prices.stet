// Prices let the planner weigh the bits that a choice takes against the error that it saves.

import ./block { split_bits }

// A price is the squared error that one bit has to save, in eighths. From `coarse_price` up, a
// search rounds it up to a whole number, and viterbi.stet's paths have three more bits for the
// rest.
pub const price_fraction_bits = 3
pub const coarse_price = 1 << 24

// A block's error is under 2^33 even with no split, so nothing is worth this price.
pub const prohibitive = ((1 << 33) / split_bits) << price_fraction_bits
pub type Price = Int where 0 <= it <= prohibitive

// The bits that a block's splits and spikes take. This is all that a search's path can count.
pub const max_bits = 1023
pub type Bits = Int where 0 <= it <= max_bits

pub type Saving = Int where 0 <= it <= 1 << 47

// Returns the lowest price at which `bits` aren't worth taking to save this much error. With fewer
// than two bits, there's nothing to buy, and the price is 0.
pub inline fn price_of(error: Saving, bits: Bits) -> Price {
  rounded_up = u64(error << price_fraction_bits) + u64(max(bits - 1, 0))
  Int(min(rounded_up.mul_high(reciprocals[bits]), prohibitive))
}

// Multiplying by one of these divides exactly, for any number under 2^54.
const reciprocals = List.filled_by(max_bits + 1, bits => if bits < 2 {
  u64(0)
} else {
  u64.max_value() / u64(bits) + 1
})

// Returns the error that `bits` have to save, to be worth taking at this price.
pub fn saving_needed(bits: Bits, price: Price) -> Int { (price * bits) >> price_fraction_bits }

// Returns the price that a search uses for this one.
pub inline fn rounded(price: Price) -> Price {
  claim result < coarse_price or result % 8 == 0

  if price < coarse_price { price } else { price.round_up(1 << price_fraction_bits) }
}
