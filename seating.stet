// Decides which blocks share a group.
//
// A group is searched if any of its blocks bids, and over as many rows as any of them needs. So the
// loud blocks, which bid early and need many rows, are best kept together.

import ./errors { Ranges }
import ./lanes { Lane, group_blocks }

// Blocks are only sorted among this many neighbors, which are a window.
pub const window_blocks = 64

// A ticket has all that's known about a block before it's in a group. From the top, it has the
// block's priority, its highest and lowest exponents, its number in the window and `all_spikes`.
pub type Tickets = [u32; window_blocks]

const number_shift = 10
const lowest_shift = 16
const highest_shift = 20
const priority_shift = 24

// The number is inverted, so that the blocks that pad a frame's last group sort after the real
// ones.
pub inline fn ticket_of(ranges: Ranges, lane: Lane, number: Int) -> u32 {
  require 0 <= number < window_blocks

  (lowest, highest) = (ranges.lowest[lane], ranges.highest[lane])
  u32(
    ((3 * highest + 15 - lowest) << priority_shift)
      | (highest << highest_shift)
      | (lowest << lowest_shift)
      | ((window_blocks - 1 - number) << number_shift)
      | ranges.all_spikes[lane]
  )
}

pub inline fn number_on(ticket: u32) -> Size { Int(~ticket >> number_shift) & (window_blocks - 1) }

// Returns the ranges on a group's tickets.
pub inline fn ranges_on(tickets: [u32]) -> Ranges {
  require tickets.size == group_blocks

  var ranges = Ranges {}
  for lane in 0..group_blocks {
    ticket = Int(tickets[lane])
    ranges.lowest[lane] = (ticket >> lowest_shift) & 15
    ranges.highest[lane] = (ticket >> highest_shift) & 15
    ranges.all_spikes[lane] = ticket & 31
  }

  ranges
}

// The places of blocks that aren't sorted.
pub const unsorted = in_order()

fn in_order() -> [u8; window_blocks] {
  var places = [u8(0); window_blocks]
  for n in 0..window_blocks { places[n] = u8(n) }
  places
}

// Sorts the first `count` tickets, which are all different, with the largest first, and returns
// where each went. Each one's place is the number above it, so no branch depends on them.
pub inline fn sort(edit tickets: Tickets, count: Int) -> [u8; window_blocks] {
  require 0 <= count <= window_blocks

  var places = [u8(0); window_blocks]
  for start in 0..count by 16 {
    var own = [u32(0); 16], above = [u32(0); 16]
    own.copy_from(tickets[start..start + 16])
    for other in tickets[..count] {
      for k in 0..16 {
        above[k] = if other > own[k] { above[k] + 1 } else { above[k] }
      }
    }

    for k in 0..16 { places[start + k] = u8.wrap(above[k]) }
  }

  before = tickets
  for n in 0..count { tickets[places[n]] = before[n] }
  places
}
