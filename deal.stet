// Finds the best way for several blocks to change their choices at once, with the bits that there
// are. Two of them have many offers, and the rest have one each, which is a swap.

import ./menu { max_splits }
import ./prices { max_bits }

// What another choice would add to a block's bits and to its error. Either may be negative.
pub data Change { bits: AddedBits = 0, error: AddedError = 0 }

type AddedBits = Int where -max_bits <= it <= max_bits
type AddedError = Int where -(1 << 41) <= it <= 1 << 41

// The bits that a frame has to spare.
pub type Spare = Int where 0 <= it <= 1 << 59

// Swaps after this many aren't considered.
const max_swaps = 16

// Splits and spikes take even numbers of bits, so a table goes in steps of two. It has this many
// steps either way, which is enough for one block to gather all of a usual frame's spare bits.
const reach = 96
const impossible = 1 << 61

// `best[reach + n]` is the set of swaps that adds the least error, and at most `2 * n` bits. It has
// that error, above a mask with a bit for each swap.
pub type Swaps { count: SwapCount, best: [Int; 2 * reach] }
  claim every set in @best { -(@count << 57) <= set <= impossible }

type SwapCount = Int where 0 <= it <= max_swaps

pub inline fn Swaps.new() -> Swaps {
  var best = [0; 2 * reach]
  for at in 0..reach { best[at] = impossible }
  Swaps { count: 0, best }
}

pub inline fn Swaps.add(edit self, change: Change) {
  claim never panics

  if @count == max_swaps { return }
  (without, steps) = (@best, change.bits >> 1)
  swap = (change.error << max_swaps) + (1 << @count)
  @count += 1
  for at in max(steps, 0)..2 * reach + min(steps, 0) {
    @best[at] = min(without[at], without[at - steps] + swap)
  }

  // Bits that are freed beyond the table's reach go unused.
  for at in max(2 * reach + steps, 0)..2 * reach {
    @best[at] = min(without[at], without[2 * reach - 1] + swap)
  }
}

inline fn Swaps.best_within(self, bits: Int) -> Int {
  at = reach + (bits >> 1)
  if at < 0 { impossible } else { @best[min(at, 2 * reach - 1)] }
}

// A block can keep what it holds, take its best choice at the going price, or take the item on its
// menu that has so many splits and spikes.
pub type Pick = held | best_at_price | listed(u8, u8)
pub data Offer { pick: Pick = :held, change: Change = Change {} }

pub spec fn Pick.suits(self, menu_size: Int) -> Bool {
  if self is :listed(splits, spikes) { splits <= max_splits and spikes < menu_size } else { true }
}

// The offers of a block whose menu has this size. The first is always to keep what's held.
pub type Offers<size> { items: [Offer; 4 * size + 2], pub readonly count: Int }
  claim 1 <= @count <= 4 * size + 2 and every offer in @items { offer.pick.suits(size) }

pub inline fn only_held<size>() -> Offers<size> {
  claim result.count == 1

  Offers { items: [Offer {}; 4 * size + 2], count: 1 }
}

pub inline fn Offers.add(edit self, offer: Offer) {
  proved require @count < 4 * size + 2 and offer.pick.suits(size)

  claim @count == old @count + 1

  @items[@count] = offer
  @count += 1
}

// Bit n of `swaps` says whether the nth swap is made.
pub data Deal { picks: [Pick; 2], swaps: u16 }

// Returns the deal that removes the most error and adds at most `spare` bits, if any removes some.
pub fn best_deal<size>(
  buyer: Offers<size>,
  seller: Offers<size>,
  swaps: Swaps,
  spare: Spare,
) -> Deal? {
  claim never panics
  claim if result is some(deal) { deal.picks[0].suits(size) and deal.picks[1].suits(size) }

  var least = 0, best = Deal { picks: [:held, :held], swaps: 0 }
  for first in buyer.items[..buyer.count] {
    for second in seller.items[..seller.count] {
      set = swaps.best_within(spare - first.change.bits - second.change.bits)
      error = first.change.error + second.change.error + (set >> max_swaps)
      if error < least {
        (least, best) = (error, Deal { picks: [first.pick, second.pick], swaps: u16.wrap(set) })
      }
    }
  }

  if least < 0 { best } else { none }
}
