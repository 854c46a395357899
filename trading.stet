// Lets the blocks trade bits, after an auction that may have shared them out badly.
//
// An auction only sells a block its best choice at some price, so a large bid that doesn't fit may
// get nothing. That matters when a few pulses have most of a frame's error. In a trade, the block
// with the most error and the one that its bits have helped least may take anything on their menus.
// The others may swap to their best choice at the price where the bits ran out.

part of planner

// A trade takes about as long as an auction. So it's only looked into if its gain is guessed to be
// over an eighth of the frame's error, and only goes on if that could be over a twelfth. The real
// gain is seldom half of either.
const guessed_share = 8
const possible_share = 12

// The bound on error lets a frame be over its least by a seventeenth, which is 0.25 dB, or by one
// unit if that's more. The two meet at this error, so a frame that has less is judged as if it had
// this much.
const error_floor = 17

// Rounds are far apart in price, so when many blocks bid, some are served out of turn. Each one
// after the first few is guessed to waste this many bits.
const few_bidders = 4
const wasted_bits = 3

// A block seldom sells if its bits have each saved this many times the price.
const unwilling = 16

// This size of menu takes half as long to fill as a whole one, and is usually enough.
const short_menu = block_pairs / 2

// A frame's error, or in eighths what it might gain. A large frame's may not fit an Int.
type Total = i128 where -(i128(1) << 100) <= it <= i128(1) << 100

// The buyer and the seller are the blocks that have menus, though either may gain or lose bits. No
// deal can gain more than `gap`.
data Terms { buyer: Size, seller: Size?, price: Price, gap: Total, ceiling: Capped, spare: Spare }

// Whether the auction may have left much more error than it had to.
inline fn Planner.is_in_doubt(self, ending: Ending) -> Bool {
  claim never panics

  var active = 0
  for group in @groups { active += group.active_at(ending.price, @width).count_ones() }

  // Bits that are still spare at the end can often be used in full, so those count twice more.
  bits = usable(ending.unsold, @width)
    + 2 * max(usable(ending.spare, @width) - split_bits, 0)
    + wasted_bits * max(active - few_bidders, 0)
  is_over_share(i128(ending.price) * bits, @total_error(), guessed_share)
}

// Whether a gain, in eighths, is more than one part in `share` of a frame's error. An error of one
// unit is always within the bound.
inline fn is_over_share(gain: Total, error: Total, share: u8) -> Bool {
  error > 1 and gain * share > 8 * max(error, error_floor)
}

// Rounds down to what splits and spikes could add up to.
inline fn usable(bits: Spare, width: Width) -> Spare {
  if spike_bits(width) % split_bits == 0 { bits.round_down(split_bits) } else { bits.round_down(2) }
}

inline fn Planner.total_error(self) -> Total {
  claim never panics

  var sum = i128(0)
  for n, group in @groups {
    invariant -n * (1 << 43) <= sum <= n * (1 << 43)

    sum += lanes.total(lane => group.held.error[lane])
  }

  sum
}

// Returns the bits that are spare after a trade, or none if there wasn't one.
simd fn Planner.trade(edit self, ending: Ending, spare_bits: Spare) -> Spare? {
  proved require @is_open()

  claim never panics
  claim @is_open() and @keeps_members(old self)
  claim if result is some(spare) {
    @bits_of(:holders) + spare <= spare_bits
  } else {
    @bits_of(:holders) == (old self).bits_of(:holders)
  }

  price = prices.rounded(ending.price)
  @reconsider(price)
  (gap, error) = (@gap_at(price, ending.spare), @total_error())
  if not is_over_share(gap, error, possible_share) { return none }

  buyer = @neediest()
  terms = Terms {
    buyer,
    seller: @least_helped(price, other_than: buyer),
    price,
    gap,
    ceiling: u32(min(error, menu.max_ceiling)),
    spare: ending.spare,
  }

  has_deal = if @needs_long_menus(terms) {
    @propose<block_pairs>(terms, spare_bits)
  } else {
    @propose<short_menu>(terms, spare_bits)
  }

  if has_deal { @accept(spare_bits) } else { none }
}

// Proposes each block's best choice at this price.
inline fn Planner.reconsider(edit self, price: Price) {
  proved require @is_open()

  claim never panics
  claim @has_proposal(old self)

  for edit group in @groups { group.reconsider(@strips, @width, price) }
}

// No choice costs less at a price than the best one there, so no trade can gain more than this.
inline fn Planner.gap_at(self, price: Price, spare: Spare) -> Total {
  claim never panics

  var gap = i128(0)
  for n, group in @groups {
    invariant -n * (1 << 48) <= gap <= n * (1 << 48)

    gap -= lanes.total(lane => cost_of(group.holding(lane).change, price))
  }

  gap + i128(price) * usable(spare, @width)
}

// What a change adds to `error + price * bits`, in eighths.
inline fn cost_of(change: Change, price: Price) -> Int {
  claim -(1 << 45) <= result <= 1 << 45

  8 * change.error + price * change.bits
}

inline fn Planner.holding(self, block: Size) -> Holding {
  proved require @has_room() and @has_seats() and block < @bids.size

  seat = @seat_of(block)
  @groups[seat.group()].holding(seat.lane())
}

// Returns the block with the most error.
inline fn Planner.neediest(self) -> Size {
  proved require @has_room() and @has_seats()

  claim never panics
  claim result < @bids.size

  var found = 0, most = 0
  for block in 0..@bids.size {
    error = @holding(block).error
    if error > most { (found, most) = (block, error) }
  }

  found
}

// Returns the block whose bits have saved the least error each, if it might sell some.
inline fn Planner.least_helped(self, price: Price, other_than: Size) -> Size? {
  proved require @has_room() and @has_seats()

  claim never panics
  claim if result is some(block) { block < @bids.size }

  var found: Size? = none, least = unwilling * price
  for block in 0..@bids.size {
    Holding { bits, saving, .. } = @holding(block)
    worth = prices.price_of(saving, bits)
    if block != other_than and bits > 0 and worth < least { (found, least) = (block, worth) }
  }

  found
}

// Whether the buyer or the seller could already pay for more spikes than a short menu has.
inline fn Planner.needs_long_menus(self, terms: Terms) -> Bool {
  proved require @has_room() and @has_seats() and terms.is_for(@bids.size)

  claim never panics

  var bits = @holding(terms.buyer).bits
  if terms.seller is some(seller) { bits = max(bits, @holding(seller).bits) }
  bits + terms.spare >= short_menu * spike_bits(@width)
}

inline fn Planner.can_swap(self, block: Size, terms: Terms) -> Bool {
  proved require @has_room() and @has_seats() and block < @bids.size

  @holding(block).change.bits != 0 and terms.buyer != block and terms.seller != block
}

// Looks for a deal, and proposes each block's part of that. Returns whether there is one.
inline fn Planner.propose<size>(edit self, terms: Terms, spare_bits: Spare) -> Bool {
  proved require @has_proposal(self) and terms.is_for(@bids.size)

  claim never panics
  claim @has_proposal(old self)

  var swaps = Swaps()
  for block in 0..@bids.size {
    if @can_swap(block, terms) { swaps.add(@holding(block).change) }
  }

  var buyer_menu = menu.blank<size>(), buyer_offers = deal.only_held<size>()
  var seller_menu = menu.blank<size>(), seller_offers = deal.only_held<size>()
  @make_offers<size>(terms.buyer, terms, spare_bits, edit buyer_menu, edit buyer_offers)
  if terms.seller is some(seller) {
    @make_offers<size>(seller, terms, spare_bits, edit seller_menu, edit seller_offers)
  }

  found = deal.best_deal<size>(buyer_offers, seller_offers, swaps, terms.spare) else return false
  @withdraw_swaps(terms, found.swaps)
  @propose_pick<size>(terms.buyer, found.picks[0], buyer_menu)
  if terms.seller is some(seller) { @propose_pick<size>(seller, found.picks[1], seller_menu) }
  true
}

// Fills a block's menu, and offers each item that could be part of a deal.
inline fn Planner.make_offers<size>(
  self,
  block: Size,
  terms: Terms,
  spare_bits: Spare,
  edit listed: Menu<size>,
  edit offers: Offers<size>,
) {
  proved require @is_open() and block < @bids.size and listed.rows == 1 and offers.count == 1

  claim never panics
  claim listed.rows == @rows_of(block)

  seat = @seat_of(block)
  (group, lane) = (@groups[seat.group()], seat.lane())
  Members { ranges, start, end, .. } = group.members
  listed.fill(@strips[start..end], lane, ranges.rows_in(lane), terms.ceiling)

  holding = group.holding(lane)
  offers.add(Offer { pick: :best_at_price, change: holding.change })
  too_costly = cost_of(holding.change, terms.price) + terms.gap
  for splits in 0..=menu.max_splits {
    for spikes in 0..size {
      bits = split_bits * splits + spike_bits(@width) * spikes
      if bits > spare_bits { break }
      error = listed.error(splits, spikes) else continue
      change = Change { bits: bits - holding.bits, error: Int(error) - holding.error }
      if cost_of(change, terms.price) < too_costly {
        offers.add(Offer { pick: :listed(u8(splits), u8(spikes)), change })
      }
    }
  }
}

// Proposes that each block which could swap keeps what it holds, unless its swap's bit is in
// `made`.
inline fn Planner.withdraw_swaps(edit self, terms: Terms, made: u16) {
  proved require @has_proposal(self)

  claim never panics
  claim @has_proposal(old self)

  var later = made
  for block in 0..@bids.size {
    invariant @has_proposal(old self)

    if not @can_swap(block, terms) { continue }
    seat = @seat_of(block)
    if later & 1 == 0 {
      @groups[seat.group()].propose_held(seat.lane(), proof_only(@width))
    }

    later >>= 1
  }
}

inline fn Planner.propose_pick<size>(edit self, block: Size, pick: Pick, listed: Menu<size>) {
  proved require @has_proposal(self) and block < @bids.size
  proved require pick.suits(size) and listed.rows == @rows_of(block)

  claim never panics
  claim @has_proposal(old self)

  seat = @seat_of(block)
  (n, lane) = (seat.group(), seat.lane())
  match pick {
    :held => @groups[n].propose_held(lane, proof_only(@width))
    :best_at_price => {}
    :listed(splits, spikes) => @groups[n].propose_item(lane, listed.item(splits, spikes), @width)
  }
}

// Gives each block what's proposed for it, and returns the bits that are left. A deal's sums aren't
// proved, so the bits are counted again here.
inline fn Planner.accept(edit self, spare_bits: Spare) -> Spare? {
  proved require @has_proposal(self)

  claim never panics
  claim @is_open() and @keeps_members(old self)
  claim if result is some(spare) {
    @bits_of(:holders) + spare <= spare_bits
  } else {
    identical(self, old self)
  }

  var bits = 0
  for n, group in @groups {
    invariant 0 <= bits <= 8192 * n and bits == proposed_bits(@groups[..n])

    bits += group.proposed_bits()
  }

  if bits > spare_bits { return none }
  for edit group in @groups { group.accept_proposal(proof_only(@width)) }
  spare_bits - bits
}
