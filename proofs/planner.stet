// What stays true during the auction, and why that makes the plan fit the frame.

part of planner

spec fn Planner.has_room(self) -> Bool {
  @bids.size > 0
    and @groups.size == (@bids.size + 7) / group_blocks
    and @seats.size == (@bids.size + 63) / window_blocks
    and @strips.size == @groups.size * max_strips(@width)
}

spec fn Planner.seat(self, block: Int) -> Int {
  claim result >= 0

  if not (0 <= block < @seats.size * window_blocks) { return 0 }
  block - block % window_blocks + @seats[block / window_blocks][block % window_blocks]
}

// The number of the block in a seat.
spec fn Planner.number_in(self, seat: Int) -> Int {
  if not (0 <= seat < @groups.size * group_blocks) { return -1 }
  @groups[seat / group_blocks].members.numbers.get(seat % group_blocks) else -1
}

// Whether each block has a seat of its own.
spec fn Planner.has_seats(self) -> Bool {
  every block in 0..@bids.size { @number_in(@seat(block)) == block }
}

spec fn block_in(blocks: Blocks, number: Int) -> Block { blocks.at(min(max(number, 0), 1 << 50)) }

spec fn blocks_at(blocks: Blocks, numbers: [Int]) -> [Block; group_blocks] {
  opaque

  claim every lane in 0..min(numbers.size, group_blocks) {
    result[lane] == block_in(blocks, numbers[lane])
  }

  var chosen = [[i16(0); block_samples]; group_blocks]
  for lane in 0..group_blocks {
    invariant every k in 0..min(numbers.size, lane) { chosen[k] == block_in(blocks, numbers[k]) }

    chosen[lane] = block_in(blocks, numbers.get(lane) else 0)
  }

  chosen
}

spec fn is_ticket(ticket: u32, blocks: Blocks, first: Int, width: Width) -> Bool {
  range_on(ticket).suits(block_in(blocks, first + number_on(ticket)), width)
}

spec fn Planner.seat_has(self, seat: Int, blocks: Blocks, block: Int) -> Bool {
  0 <= seat < @groups.size * group_blocks
    and @number_in(seat) == block
    and @groups[seat / group_blocks].members.blocks[seat % group_blocks] == block_in(blocks, block)
}

spec fn Planner.is_seated(self, blocks: Blocks, block: Int) -> Bool {
  @seat(block) / window_blocks == block / window_blocks and @seat_has(@seat(block), blocks, block)
}

// Whether each of the first `count` blocks was measured in its seat.
spec fn Planner.has_seated(self, blocks: Blocks, count: Int) -> Bool {
  every block in 0..count { @is_seated(blocks, block) }
}

// Whether the first `count` groups have been measured, in the strips before `end`.
spec fn Planner.has_measured(self, count: Int, end: Int) -> Bool {
  count <= @groups.size and end <= count * max_strips(@width) and every k in 0..count {
    @groups[k].members.are_measured(@strips, @width)
      and @groups[k].members.end <= end
      and @groups[k].is_sound(@width)
      and @groups[k].bits_with(0) == 0
  }
}

// Whether it's ready for a round.
spec fn Planner.is_open(self) -> Bool {
  @has_room() and @has_seats() and every group in @groups {
    group.members.are_measured(@strips, @width) and group.is_sound(@width)
  }
}

spec fn Planner.keeps_members(self, before: Planner) -> Bool {
  @width == before.width
    and @seats == before.seats
    and @strips == before.strips
    and @bids.size == before.bids.size
    and @groups.size == before.groups.size
    and every k in 0..@groups.size { identical(@groups[k].members, before.groups[k].members) }
}

// The bits that the blocks would hold, if those bids were met.
spec fn bits_of(groups: [Group], buyers: Buyers) -> Int {
  groups.sum(group => group.bits_with(group.mask_of(buyers)))
}

spec fn Planner.bits_of(self, buyers: Buyers) -> Int { bits_of(@groups, buyers) }

spec fn Planner.is_rationed(self) -> Bool {
  @is_open() and every group in @groups { group.is_rationed(@width) }
}

// Whether rationing has handed out at most this many bits since `before`.
spec fn Planner.has_sold(self, before: Planner, bits: Int) -> Bool {
  @is_rationed()
    and @keeps_members(before)
    and @bits_of(:winners) <= before.bits_of(:winners) + bits
}

// Whether a sound choice is proposed for every block, and they hold no more than `before`.
spec fn Planner.has_proposal(self, before: Planner) -> Bool {
  @is_open()
    and @keeps_members(before)
    and @bits_of(:holders) == before.bits_of(:holders)
    and every group in @groups { group.has_proposal(@width) }
}

spec fn proposed_bits(groups: [Group]) -> Int { groups.sum(group => group.proposed_bits()) }

spec fn Planner.rows_of(self, block: Int) -> Int {
  seat = @seat(block)
  (@groups.get(seat / group_blocks)?.members.ranges else errors.Ranges {}).rows_in(
    seat % group_blocks
  )
}

spec fn Terms.is_for(self, blocks: Int) -> Bool {
  @buyer < blocks and if @seller is some(seller) { seller < blocks } else { true }
}

spec fn Planner.is_waiting(self, seat: Int) -> Bool {
  0 <= seat < @groups.size * group_blocks
    and has_lane(@groups[seat / group_blocks].waiting, seat % group_blocks)
}

spec fn have_same_bids(a: [Group], b: [Group]) -> Bool {
  a.size == b.size
    and every k in 0..a.size { a[k].worth == b[k].worth and a[k].extra == b[k].extra }
}

// The bits that are wanted in the first `count` groups, by bids that are worth `price` or more.
spec fn demand(groups: [Group], count: Int, price: Int) -> Int {
  claim 0 <= result <= 8192 * max(count, 0)
  claim if price > prices.prohibitive { result == 0 }

  if not (0 < count <= groups.size) { return 0 }
  demand(groups, count - 1, price) + groups[count - 1].demand(group_blocks, price)
}

// The lowest price, from `from` on, at which there's room for every bid.
spec fn clearing_price(groups: [Group], spare: Int, from: Int) -> Int {
  claim from <= result <= max(from, prices.prohibitive + 1)
  claim if spare >= 0 { demand(groups, groups.size, result) <= spare }
  claim every price in from..result { demand(groups, groups.size, price) > spare }
  decreases prices.prohibitive + 1 - from

  if from > prices.prohibitive or demand(groups, groups.size, from) <= spare { return from }
  clearing_price(groups, spare, from + 1)
}

// The bits that are held in the first `seats` seats, by blocks whose numbers are below `limit`.
spec fn Planner.held_below(self, seats: Int, limit: Int) -> Int {
  claim result >= 0

  if not (0 < seats <= @groups.size * group_blocks) { return 0 }
  seat = seats - 1
  bits = @groups[seat / group_blocks].held.bits[seat % group_blocks]
  @held_below(seat, limit) + if @number_in(seat) < limit { bits } else { 0 }
}

// No two blocks share a seat, so no seat's bits are counted twice.
proof fn the_blocks_hold_their_bits(planner: Planner, count: Int) {
  require planner.has_seats(), 0 <= count <= planner.bids.size

  claim planner.charged_before(count)
    <= planner.held_below(planner.groups.size * group_blocks, count)

  if count > 0 { the_blocks_hold_their_bits(planner, count - 1) }
}

proof fn the_groups_hold_their_bits(planner: Planner, count: Int, limit: Int) {
  require 0 <= count <= planner.groups.size

  claim planner.held_below(count * group_blocks, limit)
    <= bits_of(planner.groups[..count], :holders)

  if count > 0 { the_groups_hold_their_bits(planner, count - 1, limit) }
}

proof fn the_plan_fits(planner: Planner, blocks: Blocks, spare_bits: Int) {
  require planner.has_room(), planner.has_seated(blocks, planner.bids.size)
  require planner.bits_of(:holders) <= spare_bits
  require every group in planner.groups { group.is_laid_out(planner.width) }

  claim planner.has_planned(blocks, spare_bits)

  the_blocks_hold_their_bits(planner, planner.bids.size)
  the_groups_hold_their_bits(planner, planner.groups.size, planner.bids.size)
}
