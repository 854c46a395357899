// Shares a frame's spare bits among its blocks.
//
// It holds an auction in which the price of a bit falls by half in each round. Every block that
// could gain bids for its best choice at that price, and the bids that save the most error for each
// bit are met first. So a block always ends with its best choice at some price.

part rationing

import sorted
import ./block { Blocks, Layout, block_pairs, block_samples, spike_bits, split_bits }
import ./errors { ErrorStrip, Ranges, Strip, row_strips }
import ./lanes { Lane, Lanes, group_blocks, has_lane, lanes_where, largest, total }
import ./quantizer { Width }
import ./search { Choices, Layouts, Price, Saving }
import ./seating { number_on, ticket_of, window_blocks }

// A block sits out a round unless its error is this many times what one split has to save. One
// split seldom removes most of an error, so this skips many searches, and costs under 0.1 dB.
const bid_margin = 3

// A round seldom sells more than this many bits for each block.
const plentiful_bits = 32

type Extra = Int where -1024 < it < 1024

// A group's rows of errors are the planner's strips from `start` to `end`. Each block has `held`,
// and those in `bidders` would rather have `wanted`, which takes `extra` bits more. `worth` is the
// price from which it wouldn't. While bits are rationed, `waiting` is the bidders that haven't been
// served, and `winners` is those that get what they want. A block leaves the auction when the next
// thing that it wants doesn't fit.
type Group {
  held: Choices = Choices {},
  wanted: Choices = Choices {},
  extra: [Extra; group_blocks] = [0; group_blocks],
  worth: [Price; group_blocks] = [0; group_blocks],
  layouts: Layouts = Layouts {},
  ranges: Ranges = Ranges {},
  start: Size = 0,
  end: Size = 0,
  bidders: u8 = 0,
  waiting: u8 = 0,
  winners: u8 = 0,
  have_left: u8 = 0,
}

// `seats` has each block's place in its window. The lists are reused so that planning doesn't
// allocate.
pub type Planner {
  width: Width,
  groups: List<Group>,
  strips: List<ErrorStrip>,
  seats: List<[u8; window_blocks]>,
  bids: List<Bid>,
}

pub fn Planner.new(pairs: Size, width: Width) -> Planner {
  blocks = pairs.ceil_div(block_pairs)
  groups = blocks.ceil_div(group_blocks)
  Planner {
    width,
    groups: List.filled(groups, Group {}),
    strips: List.filled(groups * errors.max_strips(width), [u8(0); 8 * group_blocks]),
    seats: List.filled(blocks.ceil_div(window_blocks), seating.unsorted),
    bids: List.filled(blocks, Bid {}),
  }
}

// Chooses the splits and spikes of a frame, which take at most `spare_bits`.
pub simd fn Planner.plan(edit self, blocks: Blocks, spare_bits: Int) {
  @measure(blocks)

  var spare = spare_bits, price = search.prohibitive, max_halvings = 8
  while spare >= cheapest_bits(@width) and price > 0 {
    // Each round lowers the price, unless it was called off, which one halving never is.
    invariant max_halvings >= 1
    decreases price + max_halvings

    highest = @highest_stake()
    if highest == 0 { break }

    // Prices at which nobody would bid are skipped.
    price = min(price, search.price_of(highest, bid_margin * cheapest_bits(@width)))

    // While bits are plentiful, several rounds are held as one. That's called off if not every bid
    // could be met, since such large bids would share out the last bits badly.
    halvings = min(1 + spare / (plentiful_bits * @bids.size), max_halvings)
    if @hold_round(price >> halvings, spare, must_meet_all: halvings > 1) is some(sold) {
      price >>= halvings
      spare -= sold
    } else {
      max_halvings = halvings / 2
    }
  }

  for edit group in @groups {
    group.layouts = search.layouts_of(group.held, group.ranges, @width)
  }
}

pub inline fn Planner.layout(self, block: Size) -> Layout {
  seat = @seat_of(block)
  @groups[seat / group_blocks].layouts.in_lane(seat % group_blocks)
}

// A block's seat is its group and its lane, as one number.
inline fn Planner.seat_of(self, block: Size) -> Size {
  block - block % window_blocks + @seats[block / window_blocks][block % window_blocks]
}

// Puts the blocks in groups, and measures those.
simd fn Planner.measure(edit self, blocks: Blocks) {
  var start = 0
  for n, edit seats in @seats {
    first = n * window_blocks
    count = min(@bids.size - first, window_blocks)
    var tickets = [u32(0); window_blocks], pairs = [[u32(0); block_pairs]; row_strips]
    for at in 0..count by group_blocks {
      pairs = strips_of(blocks, lane => first + at + lane)
      ranges = errors.ranges_of(pairs, @width)
      for lane in 0..group_blocks { tickets[at + lane] = ticket_of(ranges, lane, at + lane) }
    }

    // A lone group needs no sorting, and `pairs` is already its own.
    if count > group_blocks {
      seats = seating.sort(edit tickets, count.round_up(group_blocks))
    }

    for at in 0..count by group_blocks {
      edit group = @groups[(first + at) / group_blocks]
      if count > group_blocks {
        pairs = strips_of(blocks, lane => first + number_on(tickets[at + lane]))
      }

      ranges = seating.ranges_on(tickets[at..at + group_blocks])
      measured = errors.measure(pairs, ranges, @width, edit @strips[start..])
      group.ranges = ranges
      group.held = search.plain(measured)
      group.start = start
      start += measured.rows * row_strips
      group.end = start
      group.have_left = 0
    }
  }
}

inline fn strips_of(blocks: Blocks, block_at: fn(Lane) -> Size) -> [Strip; row_strips] {
  var chosen = [[i16(0); block_samples]; group_blocks]
  for lane in 0..group_blocks { chosen[lane] = blocks.at(block_at(lane)) }
  errors.as_strips(chosen)
}

// Returns the most error that any block could still be rid of.
inline fn Planner.highest_stake(self) -> Int {
  var highest = [0; group_blocks]
  for group in @groups {
    for lane in 0..group_blocks {
      stake = if has_lane(group.have_left, lane) { 0 } else { group.held.error[lane] }
      highest[lane] = max(highest[lane], stake)
    }
  }

  largest(lane => highest[lane])
}

// Returns the bits that were sold, or none if the round was called off.
inline fn Planner.hold_round(edit self, price: Price, spare: Int, must_meet_all: Bool) -> Int? {
  claim if result is some(bits) and spare >= 0 { bits <= spare }
  claim must_meet_all or result is not none

  least_stake = search.saving_needed(bid_margin * cheapest_bits(@width), price)
  var wanted = 0
  for edit group in @groups {
    bidders = lanes_where(lane => group.held.error[lane] > least_stake) & ~group.have_left
    if bidders == 0 {
      (group.bidders, group.extra) = (0, [0; group_blocks])
      continue
    }

    search.find_best(
      @strips[group.start..group.end],
      group.ranges,
      @width,
      price,
      bidders,
      edit group.wanted,
    )
    for lane in 0..group_blocks {
      more = group.wanted.bits[lane] - group.held.bits[lane]
      group.extra[lane] = if has_lane(bidders, lane) { more } else { 0 }
    }

    group.bidders = lanes_where(lane => group.extra[lane] != 0)
    wanted += total(lane => group.extra[lane])
    if must_meet_all and wanted > spare { return none }
  }

  if wanted > spare { return @ration(spare) }

  for edit group in @groups { group.held.adopt(group.wanted, group.bidders) }
  wanted
}

fn cheapest_bits(width: Width) -> Int { min(split_bits, spike_bits(width)) }
