// Shares a frame's spare bits among its blocks.
//
// It holds an auction in which the price of a bit falls by half in each round. Every block that
// could gain bids for its best choice at that price, and the bids that save the most error for each
// bit are met first. So a block ends with its best choice at some price. If that may be far from
// the best for the frame, the blocks then trade, and any bits that this frees are auctioned again.

import sorted
import ./block { Layout, block_pairs, block_samples, spike_bits, split_bits }
import ./errors { Errors }
import ./quantizer { Width }
import ./search { Choice, Price }
import ./trading { Ending }

// A block sits out a round unless its error is this many times what one split has to save. One
// split seldom removes most of an error, so this skips many searches, and costs under 0.1 dB.
const bid_margin = 3

// The first round is at half of this, or less.
const opening_price = (1 << 28) - 16

// A round seldom sells more than this many bits for each block.
const plentiful_bits = 32

// A block leaves the auction when the next thing that it wants doesn't fit.
type Bidder { errors: Errors, choice: Choice = Choice {}, has_left: Bool = false }

// `worth` is the price from which the bidder would rather keep what it has.
data Bid { bidder: Size = 0, choice: Choice = Choice {}, worth: Price = 0 }

// Both lists have an item for each block, and are reused so that planning doesn't allocate.
// `patience` is how many more haggles over blocks of eight rows or more may come to nothing.
pub type Planner { width: Width, bidders: List<Bidder>, bids: List<Bid>, patience: Int = 0 }

pub fn Planner.new(pairs: Size, width: Width) -> Planner {
  blocks = pairs.ceil_div(block_pairs)
  Planner {
    width,
    bidders: List.filled(blocks, Bidder { errors: Errors() }),
    bids: List.filled(blocks, Bid {}),
  }
}

// Chooses the splits and spikes of a frame, which take at most `spare_bits`.
pub fn Planner.plan(edit self, samples: [i16], spare_bits: Int) {
  for n, edit bidder in @bidders {
    start = n * block_samples
    bidder.errors.measure(samples[start..min(start + block_samples, samples.size)], @width)
    bidder.choice = search.plain(bidder.errors)
    bidder.has_left = false
  }

  ending = @hold_auction(spare_bits, opening_price)
  (blocks, held) = (@bidders.map(bidder => bidder.errors), @bidders.map(bidder => bidder.choice))
  traded = trading.trade(blocks, held, @width, ending) else return
  for n, edit bidder in @bidders { (bidder.choice, bidder.has_left) = (traded[n], false) }
  _ = @hold_auction(spare_bits - traded.sum(choice => choice.bits), ending.price)
}

fn Planner.hold_auction(edit self, for_sale: Int, first_price: Price) -> Ending {
  @patience = max(@bidders.size / 4, 4)
  var spare = for_sale, price = first_price, max_halvings = 8, unmet = 0, unsold = 0
  while spare > 0 and price > 0 {
    var highest = 0
    for edit bidder in @bidders {
      if not could_grow(bidder.choice.bits, @width, spare) { bidder.has_left = true }
      highest = max(highest, bidder.stake())
    }

    if highest == 0 { break }

    // Prices at which nobody would bid are skipped.
    price = min(price, search.price_of(highest, bid_margin * cheapest_bits(@width)))

    // While bits are plentiful, several rounds are held as one. That's called off if not every bid
    // could be met, since such large bids would share out the last bits badly.
    halvings = min(1 + spare / (plentiful_bits * @bidders.size), max_halvings)
    if @hold_round(price >> halvings, spare, must_meet_all: halvings > 1) is some(sale) {
      price >>= halvings
      spare -= sale.bits
      if unmet == 0 { (unmet, unsold) = (sale.unmet, spare) }
    } else {
      max_halvings = halvings / 2
    }
  }

  if unmet == 0 {
    Ending { spare, price, unsold: 0 }
  } else {
    Ending { spare, price: unmet, unsold }
  }
}

pub fn Planner.layout(self, block: Size) -> Layout {
  search.layout_of(@bidders[block].errors, @width, @bidders[block].choice)
}

// The bits that a round sold, and the worth of the best bid that it couldn't meet, or else 0.
data Sale { bits: Int = 0, unmet: Price = 0 }

// Returns none if the round was called off.
fn Planner.hold_round(edit self, price: Price, spare: Int, must_meet_all: Bool) -> Sale? {
  least_stake = search.saving_needed(bid_margin * cheapest_bits(@width), price)
  finer = if price < 4 { 64 } else { 1 }  // At so low a price, most worths would tie.
  var count = 0, wanted = 0
  for n, bidder in @bidders {
    if bidder.stake() <= least_stake { continue }
    choice = search.best_at(bidder.errors, @width, price)
    if choice.bits <= bidder.choice.bits { continue }

    saving = finer * (bidder.choice.error - choice.error)
    worth = search.price_of(saving, choice.bits - bidder.choice.bits)
    @bids[count] = Bid { bidder: n, choice, worth }
    count += 1
    wanted += choice.bits - bidder.choice.bits
    if must_meet_all and wanted > spare { return none }
  }

  if wanted > spare {
    sorted.sort_unstable(edit @bids[..count], (a, b) => a.worth > b.worth)
  }

  var sale = Sale {}
  for bid in @bids[..count] {
    sale.bits += @bidders[bid.bidder].buy(bid.choice, @width, spare - sale.bits, edit @patience)
    if @bidders[bid.bidder].has_left { sale.unmet = max(sale.unmet, bid.worth.ceil_div(finer)) }
  }

  sale
}

fn cheapest_bits(width: Width) -> Int { min(split_bits, spike_bits(width)) }

// Whether some splits and spikes would take more than `bits`, by no more than `spare`.
fn could_grow(bits: Int, width: Width, spare: Int) -> Bool {
  for total in bits + 1..=bits + spare {
    for spikes in 0..=min(total / spike_bits(width), block_pairs) {
      if (total - spikes * spike_bits(width)) % split_bits == 0 { return true }
    }
  }

  false
}

// Returns the most error that the block could still be rid of.
fn Bidder.stake(self) -> Int {
  if @has_left { 0 } else { @choice.error }
}

// Takes the wanted choice, or else the largest one on the way to it that fits in `spare`. Returns
// the bits that this adds.
fn Bidder.buy(edit self, wanted: Choice, width: Width, spare: Int, edit patience: Int) -> Int {
  held = @choice.bits
  if wanted.bits - held <= spare {
    @choice = wanted
    return wanted.bits - held
  }

  @has_left = true
  is_slow = @errors.row_count >= 8 and could_grow(held, width, spare)
  if is_slow and patience == 0 { return 0 }

  // If any choice between two others is ever the best, one is at the price where those two tie.
  var too_large = wanted
  while could_grow(@choice.bits, width, spare - (@choice.bits - held)) {
    between = search.best_at(@errors, width, search.break_even(@choice, too_large))
    if not (@choice.bits < between.bits < too_large.bits) { break }
    if between.bits - held <= spare { @choice = between } else { too_large = between }
  }

  if is_slow and @choice.bits == held { patience -= 1 }
  @choice.bits - held
}
