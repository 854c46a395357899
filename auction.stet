// Sells a frame's spare bits to its blocks, in rounds.
//
// The price of a bit falls by half in each round. Every block that could gain bids for its best
// choice at that price, and the bids that save the most error for each bit are met first. So a
// block ends with its best choice at some price.

part of planner

// A block sits out a round unless its error is this many times what one split has to save. One
// split seldom removes most of an error, so this skips many searches, and costs under 0.1 dB.
const bid_margin = 3

// The first round is at half of this, or less. Blocks that would pay more are still served first.
const opening_price = 2 * search.max_fast_price

// A round seldom sells more than this many bits for each block.
const plentiful_bits = 32

// An auction left `spare` bits. They began to run out at `price`, in a round that left `unsold`.
data Ending { spare: Spare, price: Price, unsold: Spare }

simd fn Planner.hold_auction(edit self, for_sale: Spare, first_price: Price) -> Ending {
  proved require @is_open()

  claim never panics
  claim @is_open() and @keeps_members(old self)
  claim @bits_of(:holders) + result.spare <= (old self).bits_of(:holders) + for_sale

  @patience = full_patience(@bids.size)
  var spare = for_sale, price = first_price, max_halvings = 8
  var unmet: Price = 0, unsold: Spare = 0
  while spare > 0 and price > 0 {
    // Each block keeps its seat and a sound choice.
    invariant @is_open() and @keeps_members(old self)

    // No bit is both held and spare.
    invariant @bits_of(:holders) + spare <= (old self).bits_of(:holders) + for_sale

    // Each round lowers the price, unless it was called off, which one halving never is.
    invariant 1 <= max_halvings <= 8
    decreases price + max_halvings

    @dismiss(spare)
    highest = @highest_stake()
    if highest == 0 { break }

    // Prices at which nobody would bid are skipped.
    price = min(price, prices.price_of(highest, bid_margin * cheapest_bits(@width)))

    // While bits are plentiful, several rounds are held as one. That's called off if not every bid
    // could be met, since such large bids would share out the last bits badly.
    halvings = min(1 + spare / (plentiful_bits * @bids.size), max_halvings)
    if @hold_round(price >> halvings, spare, must_meet_all: halvings > 1) is some(sold) {
      price >>= halvings
      spare -= sold
      if unmet == 0 { (unmet, unsold) = (@best_unmet_bid(price), spare) }
    } else {
      max_halvings = halvings / 2
    }
  }

  if unmet == 0 {
    Ending { spare, price, unsold: 0 }
  } else {
    Ending { spare, price: unmet, unsold }
  }
}

// Sends away the blocks that have no use for so few bits.
inline fn Planner.dismiss(edit self, spare: Int) {
  proved require @is_open()

  claim never panics
  claim @is_open()
    and @keeps_members(old self)
    and @bits_of(:holders) == (old self).bits_of(:holders)

  for edit group in @groups { group.dismiss(@width, spare) }
}

// Returns the most error that any block could still be rid of.
inline fn Planner.highest_stake(self) -> Saving {
  claim never panics

  var highest: [Saving; group_blocks] = [0; group_blocks]
  for group in @groups {
    for lane in 0..group_blocks {
      stake = if has_lane(group.have_left, lane) { 0 } else { group.held.error[lane] }
      highest[lane] = max(highest[lane], stake)
    }
  }

  largest(lane => highest[lane])
}

// Returns the bits that were sold, or none if the round was called off.
inline fn Planner.hold_round(edit self, price: Price, spare: Int, must_meet_all: Bool) -> Int? {
  proved require @is_open() and spare >= 0

  claim never panics
  claim if result is some(bits) { bits <= spare }
  claim must_meet_all or result is not none

  // The blocks get no more than was sold.
  claim @bits_of(:holders) <= (old self).bits_of(:holders) + (result else 0)
    and (result else 0) >= 0
  claim @is_open() and @keeps_members(old self)

  least_stake = prices.saving_needed(bid_margin * cheapest_bits(@width), price)
  var wanted = 0
  for n, edit group in @groups {
    invariant @is_open()
      and @keeps_members(old self)
      and @bits_of(:holders) == (old self).bits_of(:holders)
    invariant every k in 0..n { @groups[k].has_bid(@width) }
    invariant 0 <= wanted <= 8192 * n
      and bits_of(@groups[..n], :bidders) <= bits_of(@groups[..n], :holders) + wanted

    wanted += group.bid(@strips, @width, price, least_stake)
    if must_meet_all and wanted > spare { return none }
  }

  if wanted > spare { return @ration(spare, price) }

  @settle(:bidders)
  wanted
}

// Gives those blocks what they want.
inline fn Planner.settle(edit self, buyers: Buyers) {
  proved require @is_open()
  proved require every group in @groups {
    group.has_bid(@width) and group.mask_of(buyers) & ~group.bidders == 0
  }

  claim @is_open() and @keeps_members(old self) and @bits_of(:holders) <= (old self).bits_of(buyers)

  for edit group in @groups { group.settle(group.mask_of(buyers), proof_only(@width)) }
}

// Returns the worth of the best bid that the last round, at this price, couldn't meet, or else 0.
inline fn Planner.best_unmet_bid(self, price: Price) -> Price {
  claim never panics

  var best: Price = 0
  for group in @groups {
    unmet = group.bidders & group.have_left
    if unmet != 0 {
      best = max(best, largest(lane => if has_lane(unmet, lane) { group.worth[lane] } else { 0 }))
    }
  }

  (best + (1 << finer_bits(price)) - 1) >> finer_bits(price)
}
