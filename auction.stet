// Sells a frame's spare bits to its blocks, in rounds.
//
// The price of a bit falls by half in each round. Every block that could gain bids for its best
// choice at that price, and the bids that save the most error for each bit are met first. So a
// block ends with its best choice at some price.

part of planner

// A block sits out a round unless its error is this many times what one split has to save. One
// split seldom removes most of an error, so this skips many searches, and costs under 0.1 dB.
const bid_margin = 3

// The first round is at half of this, or less. Blocks that would pay more are still served first.
const opening_price = 2 * search.max_fast_price

// A round seldom sells more than this many bits for each block.
const plentiful_bits = 32

// An auction left `spare` bits. They began to run out at `price`, in a round that left `unsold`.
data Ending { spare: Spare, price: Price, unsold: Spare }

simd fn Planner.hold_auction(edit self, for_sale: Spare, first_price: Price) -> Ending {
  proved require @is_open()

  claim never panics
  claim @is_open() and @keeps_members(old self)
  claim @bits_of(:holders) + result.spare <= (old self).bits_of(:holders) + for_sale

  @patience = full_patience(@bids.size)
  var spare = for_sale, price = first_price, max_halvings = 8
  var unmet: Price = 0, unsold: Spare = 0
  while spare > 0 and price > 0 {
    // Each block keeps its seat and a sound choice.
    invariant @is_open() and @keeps_members(old self)

    // No bit is both held and spare.
    invariant @bits_of(:holders) + spare <= (old self).bits_of(:holders) + for_sale

    // Each round lowers the price, unless it was called off, which one halving never is.
    invariant 1 <= max_halvings <= 8
    decreases price + max_halvings

    @dismiss(spare)
    highest = @highest_stake()
    if highest == 0 { break }

    // Prices at which nobody would bid are skipped.
    price = min(price, prices.price_of(highest, bid_margin * cheapest_bits(@width)))

    // While bits are plentiful, several rounds are held as one. That's called off if not every bid
    // could be met, since such large bids would share out the last bits badly.
    halvings = min(1 + spare / (plentiful_bits * @bids.size), max_halvings)
    if @hold_round(price >> halvings, spare, must_meet_all: halvings > 1) is some(sold) {
      price >>= halvings
      spare -= sold
      if unmet == 0 { (unmet, unsold) = (@best_unmet_bid(price), spare) }
    } else {
      max_halvings = halvings / 2
    }
  }

  if unmet == 0 {
    Ending { spare, price, unsold: 0 }
  } else {
    Ending { spare, price: unmet, unsold }
  }
}

// Sends away the blocks that have no use for so few bits.
inline fn Planner.dismiss(edit self, spare: Int) {
  proved require @is_open()

  claim never panics
  claim @is_open()
    and @keeps_members(old self)
    and @bits_of(:holders) == (old self).bits_of(:holders)

  for edit group in @groups { group.dismiss(@width, spare) }
}

// Has the blocks that have no use for `spare` bits leave the auction.
inline fn Group.dismiss(edit self, width: Width, spare: Int) {
  claim identical(self, Group { ..old self, have_left: @have_left })
  claim @bits_with(0) == (old self).bits_with(0)

  @have_left |= ~@could_use(width, spare)
}

// Returns the blocks for which some larger choice would fit in `spare`.
inline fn Group.could_use(self, width: Width, spare: Int) -> u8 {
  if spare >= split_bits { return 0xff }  // No step is larger.
  lanes_where(lane => least_step(@held.bits[lane], width) <= spare)
}

// Returns the most error that any block could still be rid of.
inline fn Planner.highest_stake(self) -> Saving {
  claim never panics

  var highest: [Saving; group_blocks] = [0; group_blocks]
  for group in @groups {
    for lane in 0..group_blocks {
      stake = if has_lane(group.have_left, lane) { 0 } else { group.held.error[lane] }
      highest[lane] = max(highest[lane], stake)
    }
  }

  largest(lane => highest[lane])
}

// Returns the bits that were sold, or none if the round was called off.
inline fn Planner.hold_round(edit self, price: Price, spare: Int, must_meet_all: Bool) -> Int? {
  proved require @is_open() and spare >= 0

  claim never panics
  claim if result is some(bits) { bits <= spare }
  claim must_meet_all or result is not none

  // The blocks get no more than was sold.
  claim @bits_of(:holders) <= (old self).bits_of(:holders) + (result else 0)
    and (result else 0) >= 0
  claim @is_open() and @keeps_members(old self)

  least_stake = prices.saving_needed(bid_margin * cheapest_bits(@width), price)
  var wanted = 0
  for n, edit group in @groups {
    invariant @is_open()
      and @keeps_members(old self)
      and @bits_of(:holders) == (old self).bits_of(:holders)
    invariant every k in 0..n { @groups[k].has_bid(@width) }
    invariant 0 <= wanted <= 8192 * n
      and bits_of(@groups[..n], :bidders) <= bits_of(@groups[..n], :holders) + wanted

    wanted += group.bid(@strips, @width, price, least_stake)
    if must_meet_all and wanted > spare { return none }
  }

  if wanted > spare { return @ration(spare, price) }

  @settle(:bidders)
  wanted
}

// Whether each bid is for a sound choice, and offers to pay for it.
spec fn Group.has_bid(self, width: Width) -> Bool {
  @is_sound(width) and every lane in 0..group_blocks {
    if has_lane(@bidders, lane) {
      @members.can_have(@wanted, lane, width)
        and @wanted.bits[lane] <= @held.bits[lane] + @extra[lane]
    }
  }
}

// Has each block with more error than `least_stake` bid at this price. Returns the bits wanted.
inline fn Group.bid(
  edit self,
  strips: [ErrorStrip],
  width: Width,
  price: Price,
  least_stake: Int,
) -> Int {
  proved require @members.are_measured(strips, width) and @is_sound(width)

  claim never panics
  claim @has_bid(width) and identical(@members, old @members)
  claim @bits_with(0) == (old self).bits_with(0) and @bits_with(@bidders) <= @bits_with(0) + result
  claim 0 <= result <= 1024 * group_blocks

  var bidders = lanes_where(lane => @held.error[lane] > least_stake) & ~@have_left
  if @limits is some(limits) {
    bidders &= lanes_where(lane => could_buy(limits, lane, width, price))
  }

  if bidders == 0 {
    (@bidders, @extra) = (0, [0; group_blocks])
    return 0
  }

  // After a trade, a block may hold more bits than it wants at this price. It keeps them.
  @members.find_best(strips, width, price, bidders, edit @wanted)
  for lane in 0..group_blocks {
    more = max(@wanted.bits[lane] - @held.bits[lane], 0)
    @extra[lane] = if has_lane(bidders, lane) { more } else { 0 }
  }

  @bidders = lanes_where(lane => @extra[lane] != 0)
  lanes.total(lane => @extra[lane])
}

// Whether a block's best choice at this price could have a split.
inline fn could_split(limits: Limits, lane: Lane, price: Price) -> Bool {
  limits.splits[lane] > prices.saving_needed(split_bits, price)
}

// Whether it could have a split or a spike.
inline fn could_buy(limits: Limits, lane: Lane, width: Width, price: Price) -> Bool {
  could_split(limits, lane, price)
    | (limits.splits[lane] + limits.spike[lane] > prices.saving_needed(spike_bits(width), price))
}

// Gives those blocks what they want.
inline fn Planner.settle(edit self, buyers: Buyers) {
  proved require @is_open()
  proved require every group in @groups {
    group.has_bid(@width) and group.mask_of(buyers) & ~group.bidders == 0
  }

  claim @is_open() and @keeps_members(old self) and @bits_of(:holders) <= (old self).bits_of(buyers)

  for edit group in @groups { group.settle(group.mask_of(buyers), proof_only(@width)) }
}

// Meets the bids in `mask`. Any other bidder leaves the auction.
inline fn Group.settle(edit self, mask: u8, width: ProofOnly<Width>) {
  proved require @has_bid(width) and mask & ~@bidders == 0

  claim @is_sound(width) and identical(@members, old @members)
  claim @bits_with(0) <= (old self).bits_with(mask)

  @held.adopt(@wanted, mask)
  @have_left |= @bidders & ~mask

  prove every n in 0..group_blocks + 1 { @bits_in(n, 0) <= (old self).bits_in(n, mask) }
}

// Returns the worth of the best bid that the last round, at this price, couldn't meet, or else 0.
inline fn Planner.best_unmet_bid(self, price: Price) -> Price {
  claim never panics

  var best: Price = 0
  for group in @groups {
    unmet = group.bidders & group.have_left
    if unmet != 0 {
      best = max(best, largest(lane => if has_lane(unmet, lane) { group.worth[lane] } else { 0 }))
    }
  }

  (best + (1 << finer_bits(price)) - 1) >> finer_bits(price)
}

fn cheapest_bits(width: Width) -> Int { min(split_bits, spike_bits(width)) }

// Returns the fewest bits more that any larger choice takes. That can be less than any split or
// spike takes, since it may have fewer of one and more of the other: at a width of 6, two splits
// take 20 bits and a spike 26.
inline fn least_step(bits: Bits, width: Width) -> Int { least_steps[width][bits] }

const least_steps = steps_by_width()

fn steps_by_width() -> [[u8; max_bits + 1]; sample_bits + 1] {
  var steps = [[u8(split_bits); max_bits + 1]; sample_bits + 1]
  for width in min_width..=sample_bits {
    for bits in 0..=max_bits {
      for spikes in 0..=block_pairs {
        // The next choice with this many spikes has no splits, or just enough to pass `bits`.
        over = bits - spikes * spike_bits(width)
        step = if over < 0 { -over } else { split_bits - over % split_bits }
        steps[width][bits] = u8(min(Int(steps[width][bits]), step))
      }
    }
  }

  steps
}
