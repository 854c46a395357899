// Shares a frame's spare bits among its blocks.
//
// It holds an auction in which the price of a bit falls by half in each round. Every block that
// could gain bids for its best choice at that price, and the bids that save the most error for each
// bit are met first. So a block always ends with its best choice at some price.

import sorted
import ./block { Layout, block_pairs, block_samples, spike_bits, split_bits }
import ./errors { Errors }
import ./quantizer { Width }
import ./search { Choice, Price }

// A block leaves the auction when the next thing that it wants doesn't fit.
type Bidder { errors: Errors, choice: Choice = Choice {}, has_left: Bool = false }

// `worth` is the price from which the bidder would rather keep what it has.
data Bid { bidder: Size = 0, choice: Choice = Choice {}, worth: Price = 0 }

// Both lists have an item for each block, and are reused so that planning doesn't allocate.
pub type Planner { width: Width, bidders: List<Bidder>, bids: List<Bid> }

pub fn Planner.new(pairs: Size, width: Width) -> Planner {
  blocks = pairs.ceil_div(block_pairs)
  Planner {
    width,
    bidders: List.filled(blocks, Bidder { errors: Errors() }),
    bids: List.filled(blocks, Bid {}),
  }
}

// Chooses the splits and spikes of a frame, which take at most `spare_bits`.
pub fn Planner.plan(edit self, samples: [i16], spare_bits: Int) {
  for n, edit bidder in @bidders {
    start = n * block_samples
    bidder.errors.measure(samples[start..min(start + block_samples, samples.size)], @width)
    bidder.choice = search.plain(bidder.errors)
    bidder.has_left = false
  }

  cheapest = min(split_bits, spike_bits(@width))
  var spare = spare_bits, price = search.prohibitive
  while spare >= cheapest and price > 0 {
    var highest = 0
    for bidder in @bidders { highest = max(highest, bidder.ceiling(cheapest)) }
    if highest == 0 { break }

    price = min(price, highest) / 2
    spare -= @hold_round(price, cheapest, spare)
  }
}

pub fn Planner.layout(self, block: Size) -> Layout {
  search.layout_of(@bidders[block].errors, @width, @bidders[block].choice)
}

// Returns the bits that were sold.
fn Planner.hold_round(edit self, price: Price, cheapest: Int, spare: Int) -> Int {
  claim result <= spare or spare < 0

  var count = 0, wanted = 0
  for n, bidder in @bidders {
    if bidder.ceiling(cheapest) <= price { continue }
    choice = search.best_at(bidder.errors, @width, price)
    if choice.bits == bidder.choice.bits { continue }

    @bids[count] = Bid { bidder: n, choice, worth: search.break_even(bidder.choice, choice) }
    count += 1
    wanted += choice.bits - bidder.choice.bits
  }

  if wanted > spare {
    sorted.sort_unstable(edit @bids[..count], (a, b) => a.worth > b.worth)
  }

  var sold = 0
  for bid in @bids[..count] {
    sold += @bidders[bid.bidder].buy(bid.choice, @width, spare - sold)
  }

  sold
}

// Returns the price at which one more split or spike couldn't pay, even if it left no error.
fn Bidder.ceiling(self, cheapest: Int) -> Int {
  if @has_left { 0 } else { search.price_of(@choice.error, cheapest) }
}

// Takes the wanted choice, or else the largest one on the way to it that fits in `spare`. Returns
// the bits that this adds.
fn Bidder.buy(edit self, wanted: Choice, width: Width, spare: Int) -> Int {
  held = @choice.bits
  if wanted.bits - held <= spare {
    @choice = wanted
    return wanted.bits - held
  }

  // If any choice between two others is ever the best, one is at the price where those two tie.
  @has_left = true
  var too_large = wanted
  while @choice.bits - held < spare {
    between = search.best_at(@errors, width, search.break_even(@choice, too_large))
    if not (@choice.bits < between.bits < too_large.bits) { break }
    if between.bits - held <= spare { @choice = between } else { too_large = between }
  }

  @choice.bits - held
}
