// Lets the blocks trade bits after an auction. ../trading.stet explains the numbers here.

import ./block { spike_bits, split_bits }
import ./errors { Errors }
import ./menu
import ./quantizer { Width }
import ./search { Choice, Price }

// An auction left `spare` bits. They began to run out at `price`, in a round that left `unsold`.
pub data Ending { spare: Int, price: Price, unsold: Int }

// Returns each block's new choice, or none if there's no trade.
pub fn trade(blocks: [Errors], held: [Choice], width: Width, ending: Ending) -> List<Choice>? {
  error = held.sum(choice => choice.error)
  step = split_bits.gcd(spike_bits(width))
  stake = search.saving_needed(min(split_bits, spike_bits(width)), ending.price)
  active = held.count(choice => choice.bits > 0 or choice.error > stake)
  wasted = ending.unsold.round_down(step)
    + 2 * max(ending.spare.round_down(step) - 10, 0)
    + 3 * max(active - 4, 0)
  if error <= 1 or ending.price * wasted <= max(error, 17) { return none }

  price = search.rounded(ending.price)
  wanted = blocks.map(errors => search.best_at(errors, width, price))
  gap = price * ending.spare.round_down(step)
    + held.sum(choice => 8 * choice.error + price * choice.bits)
    - wanted.sum(choice => 8 * choice.error + price * choice.bits)
  if 12 * gap <= 8 * max(error, 17) { return none }

  traders = traders_of(blocks, held, price)
  is_long = traders.any(n => held[n].bits + ending.spare >= 8 * spike_bits(width))
  offers = traders.map(n => {
    first: List<Choice> = [held[n], wanted[n]]
    first + menu.choices(blocks[n], width, max_spikes: if is_long { 15 } else { 7 })
  })

  best_deal(held, wanted, traders, offers, ending.spare)
}

// Returns the block with the most error, and the other whose bits have saved the least each, if
// that's under 16 times the price.
fn traders_of(blocks: [Errors], held: [Choice], price: Price) -> List<Int> {
  buyer = held.find_max_by(choice => choice.error) else panic("a frame has a block")
  sellers = List.filled_by(held.size, n => n).filter(n => n != buyer and held[n].bits > 0)
  (worth, seller) = sellers.map(n => (search.break_even(search.plain(blocks[n]), held[n]), n)).min()
    else return [buyer]
  if worth < 16 * price { [buyer, seller] } else { [buyer] }
}

// The error that some swaps add, and a mask of them.
type Swaps = (Int, Int)

fn best_deal(
  held: [Choice],
  wanted: [Choice],
  traders: [Int],
  offers: [List<Choice>],
  spare: Int,
) -> List<Choice>? {
  swappers = List
    .filled_by(held.size, n => n)
    .filter(n => wanted[n].bits != held[n].bits and not traders.has(n))

  // This has the best swaps that add at most each even number of bits from -192 to 190.
  var table: List<Swaps?> = List.filled_by(192, at => if at < 96 { none } else { (0, 0) })
  for bit, n in swappers.first_items(16) {
    without = copy table
    for at, edit best in table {
      from = min(at - (wanted[n].bits - held[n].bits) / 2, 191)
      (error, mask) = (without.get(from) else continue) else continue
      swapped = (error + wanted[n].error - held[n].error, mask + (1 << bit))
      if best is none or (best is some(other) and swapped < other) { best = swapped }
    }
  }

  var least = traders.sum(n => held[n].error), found: List<Choice>? = none
  pooled = spare + traders.sum(n => held[n].bits)
  for first in offers[0] {
    for second in offers.get(1) else [Choice {}] {
      at = min(96 + (pooled - first.bits - second.bits).floor_div(2), 191)
      (error, mask) = (table.get(at) else continue) else continue
      if first.error + second.error + error >= least { continue }

      least = first.error + second.error + error
      var choices = copy wanted
      for bit, n in swappers {
        if bit >= 16 or (mask >> bit) & 1 == 0 { choices[n] = held[n] }
      }

      for k, n in traders { choices[n] = [first, second][k] }
      found = choices
    }
  }

  found
}
