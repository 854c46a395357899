// Finds the cheapest path through each block of a group, by the Viterbi algorithm, which keeps the
// best path so far that ends in each row.
//
// Each step has to wait for the one before it. So a block is searched from both ends at once, and
// the two halves are joined in the middle.

import ./block { block_pairs }
import ./errors { ErrorStrip, row_strips }
import ./lanes { Lane, Words, group_blocks, lanes_where }

// A path is one word, so that one addition extends it and one `min` picks the better of two. From
// the top, it has `error + price * bits`, then the bits, then a mask of the splits at pairs 1 to
// 15, and then the row that it's in. So a tie goes to the earlier splits, and then to the lower
// row.
pub const row_bits = 4
pub const count_shift = row_bits + block_pairs - 1
pub const error_shift = 32

const row_mask = (u64(1) << row_bits) - 1

// What a split and a spike add to a path.
const max_cost = 5 << 56
pub type Cost = u64 where it <= max_cost
pub data Costs { split: Cost, spike: Cost }

// No pair adds more than a spike to the best path through half a block, so that has at most these
// bits, and no other path is worse by more than a split and a spike.
const best_bits = (u64(1) << 62) - 1
type Path = u64 where it <= best_bits + 3 * max_cost
type SplitBit = u64 where it <= 1 << count_shift

// Each block's best path. A trail has four bits for each pair, which give its row if it's the end
// of its run that's nearest the middle of the block. They go outward from pair 7, and then from
// pair 8.
pub data Found { paths: Words, trails: Words }

// The search of eight half blocks. `seen` has every bit that `best` has had, which lets one check
// at the end stand for a guard in each step.
data Halves<rows> {
  paths: [[Path; group_blocks]; rows],
  best: [Path; group_blocks],
  trail: Words,
  seen: Words,
}

// Searches all of a group's blocks, in the first `rows` of the rows that `strips` has.
pub inline fn all<rows>(strips: [ErrorStrip], costs: Costs) -> Found {
  require strips.size >= rows * row_strips

  var front = start<rows>(), back = start<rows>(), rest = strips, n = 0
  stride = strips.size / row_strips
  while rest.size >= stride and n < row_strips {
    step<rows>(edit front, _ => split_bit(n), costs, row => front_errors(rest[row]))
    step<rows>(edit back, _ => split_bit(block_pairs - n), costs, row => back_errors(rest[row]))
    (rest, n) = (rest[stride..], n + 1)
  }

  joined<rows>(front, back, costs)
}

// Searches up to four of a group's blocks, which takes half as many steps. Their front halves go in
// the even lanes, and their back halves in the odd ones. `picks` has the word of a strip that each
// lane reads, twice over. What's found for a block is in the lane of its front half.
pub inline fn few<rows>(strips: [ErrorStrip], picks: [u32; 16], costs: Costs) -> Found {
  require strips.size >= rows * row_strips

  var halves = start<rows>(), rest = strips, n = 0
  stride = strips.size / row_strips
  while rest.size >= stride and n < row_strips {
    step<rows>(
      edit halves,
      lane => alternating_bits[n][lane],
      costs,
      row => picked_errors(rest[row], picks),
    )
    (rest, n) = (rest[stride..], n + 1)
  }

  var others = Halves {
    paths: halves.paths,
    best: swapped(halves.best),
    trail: swapped(halves.trail),
    seen: halves.seen,
  }

  for row in 0..rows { others.paths[row] = swapped(halves.paths[row]) }
  joined<rows>(halves, others, costs)
}

inline fn start<rows>() -> Halves<rows> {
  var paths: [[Path; group_blocks]; rows] = [[0; group_blocks]; rows]
  for row in 0..rows { paths[row] = [u64(row); group_blocks] }
  Halves { paths, best: [0; group_blocks], trail: [0; group_blocks], seen: [0; group_blocks] }
}

// Extends each path by a pair. `bit_in` gives what a split before that pair adds to the mask.
inline fn step<rows>(
  edit halves: Halves<rows>,
  bit_in: fn(Lane) -> SplitBit,
  costs: Costs,
  errors_in: fn(Int) -> Words,
) {
  for row in 0..rows {
    errors = errors_in(row)
    for lane in 0..group_blocks {
      restart =
        (halves.best[lane] & (best_bits & ~row_mask)) + (costs.split + bit_in(lane)) + u64(row)
      halves.paths[row][lane] =
        min(halves.paths[row][lane], restart) + min(errors[lane], costs.spike)
    }
  }

  halves.best = least_of<rows>(halves.paths)
  for lane in 0..group_blocks {
    halves.seen[lane] |= halves.best[lane]
    halves.trail[lane] = (halves.trail[lane] <<% row_bits) | (halves.best[lane] & row_mask)
  }
}

// The paths meet in pairs, as in a tournament, so that few steps have to wait for others.
inline fn least_of<rows>(paths: [[Path; group_blocks]; rows]) -> [Path; group_blocks] {
  var left = paths
  for round in 0..4 {
    for row in 0..rows {
      if row % (2 << round) == 0 and row + (1 << round) < rows {
        for lane in 0..group_blocks {
          left[row][lane] = min(left[row][lane], left[row + (1 << round)][lane])
        }
      }
    }
  }

  left[0]
}

// Joins the halves, either within a run or at a split.
inline fn joined<rows>(front: Halves<rows>, back: Halves<rows>, costs: Costs) -> Found {
  if lanes_where(lane => (front.seen[lane] | back.seen[lane]) > best_bits) != 0 {
    panic("a path has overflowed")
  }

  var found = Found { paths: [u64.max_value(); group_blocks], trails: [0; group_blocks] }
  for row in 0..rows {
    for lane in 0..group_blocks {
      found.paths[lane] =
        min(found.paths[lane], front.paths[row][lane] + (back.paths[row][lane] & ~row_mask))
    }
  }

  split = costs.split + split_bit(row_strips)
  for lane in 0..group_blocks {
    apart = (front.best[lane] & ~row_mask) + (back.best[lane] & ~row_mask) + split
    trails = front.trail[lane] | (back.trail[lane] <<% 32)
    row = found.paths[lane] & row_mask
    through = (trails & ~(row_mask | (row_mask << 32))) | row | (row << 32)
    found.trails[lane] = if apart < found.paths[lane] { trails } else { through }
    found.paths[lane] = min(apart, found.paths[lane])
  }

  found
}

// No path splits in its first step, so the bits for pairs 0 and 16 are never used.
inline fn split_bit(pair: Int) -> SplitBit { u64(1) << (row_bits - 1 + pair) }

const alternating_bits = bits_in_turn()

fn bits_in_turn() -> [[SplitBit; group_blocks]; row_strips] {
  var bits: [[SplitBit; group_blocks]; row_strips] = [[0; group_blocks]; row_strips]
  for n in 0..row_strips {
    for lane in 0..group_blocks {
      bits[n][lane] = split_bit(if lane % 2 == 0 { n } else { block_pairs - n })
    }
  }

  bits
}

inline fn swapped<T: Plain>(numbers: [T; group_blocks]) -> [T; group_blocks] {
  var out = numbers
  for lane in 0..group_blocks { out[lane] = numbers[lane ^ 1] }
  out
}

// An error belongs in the top half of a path's word, so one instruction takes it from a strip.
inline fn front_errors(strip: ErrorStrip) -> Words {
  var errors = [u64(0); group_blocks]
  for lane in 0..group_blocks { errors[lane] = strip.load_le64(8 * lane) <<% error_shift }
  errors
}

inline fn back_errors(strip: ErrorStrip) -> Words {
  var errors = [u64(0); group_blocks]
  for lane in 0..group_blocks {
    errors[lane] = strip.load_le64(8 * lane) & 0xffff_ffff_0000_0000
  }

  errors
}

inline fn picked_errors(strip: ErrorStrip, picks: [u32; 16]) -> Words {
  var words = [u32(0); 16], picked = [u8(0); 64]
  for k in 0..16 { words[k] = strip.load_le32(4 * k) }
  for k in 0..16 { picked.store_le32(4 * k, words[Int(picks[k] & 15)]) }
  back_errors(picked)
}
