// Decides which blocks share a group.
//
// A group is searched if any of its blocks bids, and over as many rows as any of them needs. So the
// loud blocks, which bid early and need many rows, are best kept together.

import ./errors { Range, Ranges }
import ./lanes { Lane, group_blocks }

// Blocks are only sorted among this many neighbors, which are a window.
pub const window_blocks = 64

// Where a block was put. Seats are numbered through a frame's groups, a lane at a time.
pub data Seat { number: Size = 0 }

pub inline fn Seat.at(group: Size, lane: Lane) -> Seat {
  Seat { number: group * group_blocks + lane }
}

pub inline fn Seat.group(self) -> Size { @number / group_blocks }

pub inline fn Seat.lane(self) -> Lane { @number % group_blocks }

// A ticket has all that's known about a block before it's in a group, so that its share of `Ranges`
// goes with it through the sort. From the top, it has the block's priority, its highest and lowest
// exponents, its number in the window and its `nonzero_pairs`.
pub type Tickets = [u32; window_blocks]

const number_shift = 10
const lowest_shift = 16
const highest_shift = 20
const priority_shift = 24

// The number is inverted, so that the blocks that pad a frame's last group sort after the real
// ones.
pub inline fn ticket_of(ranges: Ranges, lane: Lane, number: Int) -> u32 {
  require 0 <= number < window_blocks

  claim number_on(result) == number by bits
  claim range_on(result) == ranges.in_lane(lane) by bits

  (lowest, highest) = (ranges.lowest[lane], ranges.highest[lane])
  u32(
    ((3 * highest + 15 - lowest) << priority_shift)
      | (highest << highest_shift)
      | (lowest << lowest_shift)
      | ((window_blocks - 1 - number) << number_shift)
      | ranges.nonzero_pairs[lane]
  )
}

pub inline fn number_on(ticket: u32) -> Size { Int(~ticket >> number_shift) & (window_blocks - 1) }

pub spec fn range_on(ticket: u32) -> Range {
  Range {
    lowest: (Int(ticket) >> lowest_shift) & 15,
    highest: (Int(ticket) >> highest_shift) & 15,
    nonzero_pairs: Int(ticket) & 31,
  }
}

// Returns the ranges on a group's tickets.
pub inline fn ranges_on(tickets: [u32]) -> Ranges {
  require tickets.size == group_blocks

  claim every lane in 0..group_blocks { result.in_lane(lane) == range_on(tickets[lane]) }

  var ranges = Ranges {}
  for lane in 0..group_blocks {
    ticket = Int(tickets[lane])
    ranges.lowest[lane] = (ticket >> lowest_shift) & 15
    ranges.highest[lane] = (ticket >> highest_shift) & 15
    ranges.nonzero_pairs[lane] = ticket & 31
  }

  ranges
}

// Returns the places of blocks that aren't sorted.
pub inline fn in_order() -> [u8; window_blocks] {
  claim every n in 0..window_blocks { result[n] == n }

  var places = [u8(0); window_blocks]
  for n in 0..window_blocks { places[n] = u8(n) }
  places
}

// Sorts the first `count` tickets, which are all different, with the largest first, and returns
// where each went.
pub inline fn sort(edit tickets: Tickets, count: Int) -> [u8; window_blocks] {
  require 0 <= count <= window_blocks
  proved require every n in 0..count {
    every k in 0..n { tickets[k] != tickets[n] }
  }

  // No ticket is lost, and none is made up.
  claim every n in 0..count { result[n] < count and tickets[result[n]] == (old tickets)[n] }
  claim every k in 0..count {
    any n in 0..count { tickets[k] == (old tickets)[n] }
  }

  claim never panics

  before = tickets
  places = places_of(before, count)
  prove every n in 0..count {
    places[n] < count and every k in 0..n { places[k] != places[n] }
  } by {
    // Of two tickets, the smaller has more above it, so they don't share a place.
    prove every k in 0..n { places[k] != places[n] } by {
      a_larger_ticket_comes_first(before, count, k, n)
      a_larger_ticket_comes_first(before, count, n, k)
    }
  }

  for n in 0..count { tickets[places[n]] = before[n] }

  places
}

// Each ticket's place is the number above it, so no branch depends on them.
inline fn places_of(tickets: Tickets, count: Int) -> [u8; window_blocks] {
  require 0 <= count <= window_blocks

  claim every n in 0..count { result[n] == number_above(tickets, count, tickets[n]) }
  claim never panics

  var places = [u8(0); window_blocks]
  for start in 0..count by 16 {
    var own = [u32(0); 16], above = [u32(0); 16]
    own.copy_from(tickets[start..start + 16])
    for seen, other in tickets[..count] {
      invariant every k in 0..16 { above[k] == number_above(tickets, seen, own[k]) }

      for k in 0..16 {
        above[k] = if other > own[k] { above[k] + 1 } else { above[k] }
      }
    }

    for k in 0..16 { places[start + k] = u8.wrap(above[k]) }
  }

  places
}

// How many of the first `count` tickets are larger than this one.
spec fn number_above(tickets: Tickets, count: Int, ticket: u32) -> Int {
  claim 0 <= result <= max(count, 0)
  claim if count <= window_blocks and any n in 0..count { tickets[n] == ticket } { result < count }

  if not (0 < count <= window_blocks) { return 0 }
  number_above(tickets, count - 1, ticket) + Int(tickets[count - 1] > ticket)
}

proof fn a_larger_ticket_comes_first(tickets: Tickets, count: Int, a: Int, b: Int) {
  require 0 <= count <= window_blocks, 0 <= a < window_blocks, 0 <= b < window_blocks

  claim if tickets[a] > tickets[b] {
    number_above(tickets, count, tickets[a]) + Int(a < count)
      <= number_above(tickets, count, tickets[b])
  }

  if count > 0 { a_larger_ticket_comes_first(tickets, count - 1, a, b) }
}
