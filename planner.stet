// Shares a frame's spare bits among its blocks.
//
// It works on the groups of group.stet, in these stages:
//
//   measuring.stet   Seats the blocks in groups, and measures their errors.
//   auction.stet     Sells the bits in rounds, at a falling price.
//   rationing.stet   Ends a round that's short of bits. haggling.stet serves its bids one by one.
//   trading.stet     Lets blocks trade, if the auction may be far from the best for the frame.
//                    proposals.stet has each group's share. Any bits freed are auctioned again.
//
// Last, it lays each block out for the writer.

part auction, group, haggling, measuring, proofs/planner, proposals, rationing, trading

import sorted
import ./block { Block, Blocks, Layout, block_pairs, block_samples, spike_bits, split_bits }
import ./choices { Choices, Layouts, MenuItem }
import ./deal { Change, Offer, Offers, Pick, Spare, Swaps }
import ./errors {
  ErrorStrip, Limits, Ranges, Strip, has_blocks, is_measured, max_rows, max_strips, row_strips,
}
import ./lanes { Lane, Lanes, group_blocks, has_lane, lanes_where, largest }
import ./menu { Capped, Menu }
import ./prices { Bits, Price, Saving, max_bits }
import ./quantizer { Width, min_width, sample_bits, top_exponent }
import ./search
import ./seating { Seat, Tickets, number_on, range_on, ticket_of, window_blocks }

// `seats` has each block's place in its window. The lists are reused so that planning doesn't
// allocate. `patience` is how many more slow haggles may come to nothing.
pub type Planner {
  width: Width,
  groups: List<Group>,
  strips: List<ErrorStrip>,
  seats: List<[u8; window_blocks]>,
  bids: List<Bid>,
  patience: Size = 0,
}

pub fn Planner.new(pairs: Size, width: Width) -> Planner {
  claim if pairs > 0 { result.is_for(pairs, width) }

  blocks = pairs.ceil_div(block_pairs)
  groups = blocks.ceil_div(group_blocks)
  Planner {
    width,
    groups: List.filled(groups, Group {}),
    strips: List.filled(groups * max_strips(width), [u8(0); 8 * group_blocks]),
    seats: List.filled(blocks.ceil_div(window_blocks), seating.in_order()),
    bids: List.filled(blocks, Bid {}),
  }
}

// Whether it has room for frames of this shape.
pub spec fn Planner.is_for(self, pairs: Size, width: Width) -> Bool {
  @has_room() and @width == width and @bids.size == (pairs + 15) / 16
}

// Whether the layouts can be written for these blocks, with this many bits for splits and spikes.
pub spec fn Planner.has_planned(self, blocks: Blocks, spare_bits: Int) -> Bool {
  @has_room()
    and @has_seats()
    and @charged_before(@bids.size) <= spare_bits
    and every n in 0..@bids.size {
      @layout_for(n).fits(blocks.at(n), @width, @charged_before(n + 1) - @charged_before(n))
    }
}

// The same as `layout`, for claims, where any block has one.
pub spec fn Planner.layout_for(self, block: Int) -> Layout {
  seat = @seat(block)
  (@groups.get(seat / group_blocks)?.layouts else choices.Layouts {}).in_lane(seat % group_blocks)
}

// The bits that the first `count` blocks have bought.
pub spec fn Planner.charged_before(self, count: Int) -> Int {
  claim 0 <= result <= 1024 * max(count, 0)

  if count <= 0 { return 0 }
  seat = @seat(count - 1)
  @charged_before(count - 1)
    + (@groups.get(seat / group_blocks)?.held.bits[seat % group_blocks] else 0)
}

// Chooses the splits and spikes of a frame.
pub simd fn Planner.plan(edit self, blocks: Blocks, spare_bits: Spare) {
  proved require @is_for(blocks.pairs, @width)

  claim never panics
  claim @is_for(blocks.pairs, old @width) and @has_planned(blocks, spare_bits)

  @measure(blocks)
  if spare_bits >= cheapest_bits(@width) { @find_limits() }

  ending = @hold_auction(spare_bits, opening_price)
  if @is_in_doubt(ending) and @trade(ending, spare_bits) is some(spare) {
    _ = @hold_auction(spare, ending.price)
  }

  @lay_out()
  proof the_plan_fits(self, blocks, spare_bits)
}

inline fn Planner.lay_out(edit self) {
  proved require @is_open()

  claim never panics
  claim @keeps_members(old self) and @bits_of(:holders) == (old self).bits_of(:holders)
  claim every group in @groups { group.is_laid_out(@width) }

  for edit group in @groups { group.lay_out(@width) }
}

inline fn Group.lay_out(edit self, width: Width) {
  proved require @is_sound(width)
  proved require every lane in 0..group_blocks {
    @members.ranges.in_lane(lane).suits(@members.blocks[lane], width)
  }

  claim @is_laid_out(width) and identical(self, Group { ..old self, layouts: @layouts })
  claim @bits_with(0) == (old self).bits_with(0)

  @layouts = choices.layouts_of(@held, @members.ranges, width, @members.blocks)
}

spec fn Group.is_laid_out(self, width: Width) -> Bool {
  every lane in 0..group_blocks {
    @layouts.in_lane(lane).fits(@members.blocks[lane], width, @held.bits[lane])
  }
}

pub inline fn Planner.layout(self, block: Size) -> Layout {
  seat = @seat_of(block)
  @groups[seat.group()].layouts.in_lane(seat.lane())
}

inline fn Planner.seat_of(self, block: Size) -> Seat {
  (first, place) = (block - block % window_blocks, block % window_blocks)
  Seat { number: first + @seats[block / window_blocks][place] }
}
