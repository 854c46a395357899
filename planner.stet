// Shares a frame's spare bits among its blocks.
//
// It holds an auction in which the price of a bit falls by half in each round. Every block that
// could gain bids for its best choice at that price, and the bids that save the most error for each
// bit are met first. So a block ends with its best choice at some price. If that may be far from
// the best for the frame, the blocks then trade, and any bits that this frees are auctioned again.

part proofs/planner, rationing, trading

import sorted
import ./block { Block, Blocks, Layout, block_pairs, block_samples, spike_bits, split_bits }
import ./choices
import ./deal { Change, Offer, Offers, Pick, Spare, Swaps }
import ./errors { ErrorStrip, Strip, has_blocks, max_strips, row_strips }
import ./group as grouping { Buyers, FinerBits, Group, Holding, Members, cheapest_bits }
import ./lanes { Lane, Lanes, group_blocks, has_lane, lanes_where, largest }
import ./menu { Capped, Menu }
import ./prices { Price, Saving }
import ./quantizer { Width }
import ./search
import ./seating { Seat, Tickets, number_on, range_on, ticket_of, window_blocks }

// A block sits out a round unless its error is this many times what one split has to save. One
// split seldom removes most of an error, so this skips many searches, and costs under 0.1 dB.
const bid_margin = 3

// The first round is at half of this, or less. Blocks that would pay more are still served first.
const opening_price = 2 * search.max_fast_price

// A round seldom sells more than this many bits for each block.
const plentiful_bits = 32

// `seats` has each block's place in its window. The lists are reused so that planning doesn't
// allocate. `patience` is how many more slow haggles may come to nothing.
pub type Planner {
  width: Width,
  groups: List<Group>,
  strips: List<ErrorStrip>,
  seats: List<[u8; window_blocks]>,
  bids: List<Bid>,
  patience: Size = 0,
}

pub fn Planner.new(pairs: Size, width: Width) -> Planner {
  claim if pairs > 0 { result.is_for(pairs, width) }

  blocks = pairs.ceil_div(block_pairs)
  groups = blocks.ceil_div(group_blocks)
  Planner {
    width,
    groups: List.filled(groups, Group {}),
    strips: List.filled(groups * max_strips(width), [u8(0); 8 * group_blocks]),
    seats: List.filled(blocks.ceil_div(window_blocks), seating.in_order()),
    bids: List.filled(blocks, Bid {}),
  }
}

// Whether it has room for frames of this shape.
pub spec fn Planner.is_for(self, pairs: Size, width: Width) -> Bool {
  @has_room() and @width == width and @bids.size == (pairs + 15) / 16
}

// Whether the layouts can be written for these blocks, with this many bits for splits and spikes.
pub spec fn Planner.has_planned(self, blocks: Blocks, spare_bits: Int) -> Bool {
  @has_room()
    and @has_seats()
    and @charged_before(@bids.size) <= spare_bits
    and every n in 0..@bids.size {
      @layout_for(n).fits(blocks.at(n), @width, @charged_before(n + 1) - @charged_before(n))
    }
}

// The same as `layout`, for claims, where any block has one.
pub spec fn Planner.layout_for(self, block: Int) -> Layout {
  seat = @seat(block)
  (@groups.get(seat / group_blocks)?.layouts else choices.Layouts {}).in_lane(seat % group_blocks)
}

// The bits that the first `count` blocks have bought.
pub spec fn Planner.charged_before(self, count: Int) -> Int {
  claim 0 <= result <= 1024 * max(count, 0)

  if count <= 0 { return 0 }
  seat = @seat(count - 1)
  @charged_before(count - 1)
    + (@groups.get(seat / group_blocks)?.held.bits[seat % group_blocks] else 0)
}

// Chooses the splits and spikes of a frame.
pub simd fn Planner.plan(edit self, blocks: Blocks, spare_bits: Spare) {
  proved require @is_for(blocks.pairs, @width)

  claim never panics
  claim @is_for(blocks.pairs, old @width) and @has_planned(blocks, spare_bits)

  @measure(blocks)
  if spare_bits >= cheapest_bits(@width) { @find_limits() }

  ending = @hold_auction(spare_bits, opening_price)
  if @is_in_doubt(ending) and @trade(ending, spare_bits) is some(spare) {
    _ = @hold_auction(spare, ending.price)
  }

  @lay_out()
  proof the_plan_fits(self, blocks, spare_bits)
}

// An auction left `spare` bits. They began to run out at `price`, in a round that left `unsold`.
data Ending { spare: Spare, price: Price, unsold: Spare }

simd fn Planner.hold_auction(edit self, for_sale: Spare, first_price: Price) -> Ending {
  proved require @is_open()

  claim never panics
  claim @is_open() and @keeps_members(old self)
  claim @bits_of(:holders) + result.spare <= (old self).bits_of(:holders) + for_sale

  @patience = full_patience(@bids.size)
  var spare = for_sale, price = first_price, max_halvings = 8
  var unmet: Price = 0, unsold: Spare = 0
  while spare > 0 and price > 0 {
    // Each block keeps its seat and a sound choice.
    invariant @is_open() and @keeps_members(old self)

    // No bit is both held and spare.
    invariant @bits_of(:holders) + spare <= (old self).bits_of(:holders) + for_sale

    // Each round lowers the price, unless it was called off, which one halving never is.
    invariant 1 <= max_halvings <= 8
    decreases price + max_halvings

    @dismiss(spare)
    highest = @highest_stake()
    if highest == 0 { break }

    // Prices at which nobody would bid are skipped.
    price = min(price, prices.price_of(highest, bid_margin * cheapest_bits(@width)))

    // While bits are plentiful, several rounds are held as one. That's called off if not every bid
    // could be met, since such large bids would share out the last bits badly.
    halvings = min(1 + spare / (plentiful_bits * @bids.size), max_halvings)
    if @hold_round(price >> halvings, spare, must_meet_all: halvings > 1) is some(sold) {
      price >>= halvings
      spare -= sold
      if unmet == 0 { (unmet, unsold) = (@best_unmet_bid(price), spare) }
    } else {
      max_halvings = halvings / 2
    }
  }

  if unmet == 0 {
    Ending { spare, price, unsold: 0 }
  } else {
    Ending { spare, price: unmet, unsold }
  }
}

// Returns the worth of the best bid that the last round, at this price, couldn't meet, or else 0.
inline fn Planner.best_unmet_bid(self, price: Price) -> Price {
  claim never panics

  var best: Price = 0
  for group in @groups {
    unmet = group.bidders & group.have_left
    if unmet != 0 {
      best = max(best, largest(lane => if has_lane(unmet, lane) { group.worth[lane] } else { 0 }))
    }
  }

  (best + (1 << finer_bits(price)) - 1) >> finer_bits(price)
}

inline fn Planner.lay_out(edit self) {
  proved require @is_open()

  claim never panics
  claim @keeps_members(old self) and @bits_of(:holders) == (old self).bits_of(:holders)
  claim every group in @groups { group.is_laid_out(@width) }

  for edit group in @groups { group.lay_out(@width) }
}

pub inline fn Planner.layout(self, block: Size) -> Layout {
  seat = @seat_of(block)
  @groups[seat.group()].layouts.in_lane(seat.lane())
}

inline fn Planner.seat_of(self, block: Size) -> Seat {
  (first, place) = (block - block % window_blocks, block % window_blocks)
  Seat { number: first + @seats[block / window_blocks][place] }
}

// Puts the blocks in groups, and measures those.
simd fn Planner.measure(edit self, blocks: Blocks) {
  proved require @has_room()

  claim never panics
  claim @width == old @width and @bids.size == old @bids.size
  claim @is_open() and @has_seated(blocks, @bids.size) and @bits_of(:holders) == 0

  var start: Size = 0
  for n in 0..@seats.size {
    invariant @has_room() and @has_seated(blocks, min(n * window_blocks, @bids.size))
    invariant @has_measured(min(n * group_blocks, @groups.size), start)

    start = @measure_window(blocks, n, start)
  }
}

// Measures the nth window into the strips from `from` on, and returns where it ended.
inline fn Planner.measure_window(edit self, blocks: Blocks, n: Size, from: Size) -> Size {
  proved require @has_room() and n < @seats.size
  proved require @has_seated(blocks, n * window_blocks) and @has_measured(n * group_blocks, from)

  claim never panics
  claim @has_room() and @width == old @width and @bids.size == old @bids.size
  claim @has_seated(blocks, min((n + 1) * window_blocks, @bids.size))
  claim @has_measured(min((n + 1) * group_blocks, @groups.size), result)

  first = n * window_blocks
  count = min(@bids.size - first, window_blocks).round_up(group_blocks)
  var tickets = [u32(0); window_blocks], pairs = [[u32(0); block_pairs]; row_strips]
  issue_tickets(blocks, first, count, @width, edit tickets, edit pairs)

  // A lone group needs no sorting, and `pairs` is already its own.
  @seats[n] = if count > group_blocks {
    seating.sort(edit tickets, count)
  } else {
    seating.in_order()
  }

  prove every k in 0..count { is_ticket(tickets[k], blocks, first, @width) }
  prove every k in 0..count {
    @seats[n][k] < count and number_on(tickets[@seats[n][k]]) == k
  }

  var start = from
  for at in 0..count by group_blocks {
    invariant @has_room() and @has_measured((first + at) / group_blocks, start)
    invariant every k in 0..n * group_blocks {
      identical(@groups[k].members, (old @groups)[k].members)
    }

    invariant every k in 0..at { @seat_has(first + k, blocks, first + number_on(tickets[k])) }

    spec numbers =
      range_list(0, group_blocks).map(lane => first + number_on(tickets[(at + lane) & 63]))
    prove every lane in 0..group_blocks { numbers[lane] == first + number_on(tickets[at + lane]) }
    if count > group_blocks {
      pairs = strips_of(blocks, lane => first + number_on(tickets[at + lane]), proof_only(numbers))
    }

    prove count > group_blocks or numbers == range_list(first, first + group_blocks)
    ranges = seating.ranges_on(tickets[at..at + group_blocks])
    start = @measure_group(
      (first + at) / group_blocks,
      pairs,
      ranges,
      start,
      proof_only(blocks_at(blocks, numbers)),
      proof_only(numbers),
    )
  }

  prove every block in 0..min(first + window_blocks, @bids.size) { @is_seated(blocks, block) } by {
    if block < first {
      prove (old self).is_seated(blocks, block)
    } else {
      spec place = @seats[n][block - first]
      prove @seat(block) == first + place
        and place < count
        and number_on(tickets[place]) == block - first
      prove @seat_has(first + place, blocks, first + number_on(tickets[place]))
    }
  }

  start
}

// Measures the nth group into the strips from `start` on, and returns where it ended.
inline fn Planner.measure_group(
  edit self,
  n: Size,
  pairs: [Strip; row_strips],
  ranges: errors.Ranges,
  start: Size,
  blocks: ProofOnly<[Block; group_blocks]>,
  numbers: ProofOnly<List<Int>>,
) -> Size {
  proved require @has_room()
    and n < @groups.size
    and @has_measured(n, start)
    and has_blocks(pairs, blocks)
  proved require every lane in 0..group_blocks { ranges.in_lane(lane).suits(blocks[lane], @width) }

  claim never panics
  claim @has_room() and @has_measured(n + 1, result)
  claim @groups[n].members.blocks == blocks and @groups[n].members.numbers == numbers
  claim every k in 0..n { identical(@groups[k].members, (old @groups)[k].members) }

  @groups[n].measure(pairs, ranges, @width, edit @strips, start, blocks, numbers)

  @groups[n].members.end
}

// Gives a ticket to `count` blocks, from `first` on, and leaves the last eight's pairs in `pairs`.
inline fn issue_tickets(
  blocks: Blocks,
  first: Size,
  count: Int,
  width: Width,
  edit tickets: Tickets,
  edit pairs: [Strip; row_strips],
) {
  proved require 0 < count <= window_blocks and count % group_blocks == 0 and first <= 1 << 48

  claim never panics
  claim every k in 0..count {
    number_on(tickets[k]) == k and is_ticket(tickets[k], blocks, first, width)
  }

  claim count > group_blocks
    or has_blocks(pairs, blocks_at(blocks, range_list(first, first + group_blocks)))

  for at in 0..count by group_blocks {
    invariant every k in 0..at {
      number_on(tickets[k]) == k and is_ticket(tickets[k], blocks, first, width)
    }

    spec numbers = range_list(first + at, first + at + group_blocks)
    pairs = strips_of(blocks, lane => first + at + lane, proof_only(numbers))
    ranges = errors.ranges_of(pairs, width, proof_only(blocks_at(blocks, numbers)))
    for lane in 0..group_blocks { tickets[at + lane] = ticket_of(ranges, lane, at + lane) }
  }
}

inline fn strips_of(
  blocks: Blocks,
  block_at: fn(Lane) -> Size,
  numbers: ProofOnly<List<Int>>,
) -> [Strip; row_strips] {
  proved require numbers.size == group_blocks
    and every lane in 0..group_blocks { block_at(lane) == numbers[lane] }

  claim has_blocks(result, blocks_at(blocks, numbers))

  var chosen = [[i16(0); block_samples]; group_blocks]
  for lane in 0..group_blocks {
    invariant every k in 0..lane { chosen[k] == blocks_at(blocks, numbers)[k] }

    chosen[lane] = blocks.at(block_at(lane))
  }

  errors.as_strips(chosen)
}

inline fn Planner.find_limits(edit self) {
  proved require @is_open()

  claim never panics
  claim @is_open()
    and @keeps_members(old self)
    and @bits_of(:holders) == (old self).bits_of(:holders)

  for edit group in @groups { group.find_limits(@strips, @width) }
}

// Sends away the blocks that have no use for so few bits.
inline fn Planner.dismiss(edit self, spare: Int) {
  proved require @is_open()

  claim never panics
  claim @is_open()
    and @keeps_members(old self)
    and @bits_of(:holders) == (old self).bits_of(:holders)

  for edit group in @groups { group.dismiss(@width, spare) }
}

// Returns the most error that any block could still be rid of.
inline fn Planner.highest_stake(self) -> Saving {
  claim never panics

  var highest: [Saving; group_blocks] = [0; group_blocks]
  for group in @groups {
    for lane in 0..group_blocks {
      stake = if has_lane(group.have_left, lane) { 0 } else { group.held.error[lane] }
      highest[lane] = max(highest[lane], stake)
    }
  }

  largest(lane => highest[lane])
}

// Returns the bits that were sold, or none if the round was called off.
inline fn Planner.hold_round(edit self, price: Price, spare: Int, must_meet_all: Bool) -> Int? {
  proved require @is_open() and spare >= 0

  claim never panics
  claim if result is some(bits) { bits <= spare }
  claim must_meet_all or result is not none

  // The blocks get no more than was sold.
  claim @bits_of(:holders) <= (old self).bits_of(:holders) + (result else 0)
    and (result else 0) >= 0
  claim @is_open() and @keeps_members(old self)

  least_stake = prices.saving_needed(bid_margin * cheapest_bits(@width), price)
  var wanted = 0
  for n, edit group in @groups {
    invariant @is_open()
      and @keeps_members(old self)
      and @bits_of(:holders) == (old self).bits_of(:holders)
    invariant every k in 0..n { @groups[k].has_bid(@width) }
    invariant 0 <= wanted <= 8192 * n
      and bits_of(@groups[..n], :bidders) <= bits_of(@groups[..n], :holders) + wanted

    wanted += group.bid(@strips, @width, price, least_stake)
    if must_meet_all and wanted > spare { return none }
  }

  if wanted > spare { return @ration(spare, price) }

  @settle(:bidders)
  wanted
}

// Gives those blocks what they want.
inline fn Planner.settle(edit self, buyers: Buyers) {
  proved require @is_open()
  proved require every group in @groups {
    group.has_bid(@width) and group.mask_of(buyers) & ~group.bidders == 0
  }

  claim @is_open() and @keeps_members(old self) and @bits_of(:holders) <= (old self).bits_of(buyers)

  for edit group in @groups { group.settle(group.mask_of(buyers), proof_only(@width)) }
}
