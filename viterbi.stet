// Finds the cheapest path through each block of a group, by the Viterbi algorithm, which keeps the
// best path so far that ends in each row.
//
// Each step has to wait for the one before it. So a block is searched from both ends at once, and
// the two halves are joined in the middle.

part proofs/viterbi

import ./block { Pair, block_pairs, nibble }
import ./errors { ErrorStrip, error_in, row_strips }
import ./lanes { Lane, Words, group_blocks, lanes_where }
import ./trellis { Trellis, Walk, a_path_is_bounded, the_least_row_is_least }

// A path is one word, so that one addition extends it and one `min` picks the better of two. From
// the top, it has `error + price * bits`, then the bits, then a mask of the splits at pairs 1 to
// 15, and then the row that it's in. So a tie goes to the earlier splits, and then to the lower
// row.
pub const row_bits = 4
pub const count_shift = row_bits + block_pairs - 1
pub const error_shift = 32

const row_mask = (u64(1) << row_bits) - 1

// What a split and a spike add to a path. If they're coarse, `error + price * bits` is a whole
// number, and otherwise it's in eighths.
const max_cost = 5 << 56
pub type Cost = u64 where it <= max_cost
pub data Costs { split: Cost, spike: Cost, is_coarse: Bool }

pub inline fn Costs.dropped_bits(self) -> Int {
  if @is_coarse { 3 } else { 0 }
}

// Neither changes a path's row.
pub spec fn Costs.keep_rows(self) -> Bool { @split % 16 == 0 and @spike % 16 == 0 }

pub spec fn trellis_of(strips: [ErrorStrip], lane: Lane, rows: Int, costs: Costs) -> Trellis {
  Trellis { strips, lane, rows, split: costs.split, spike: costs.spike, is_coarse: costs.is_coarse }
}

// No pair adds more than a spike to the best path through half a block, so that has at most these
// bits, and no other path is worse by more than a split and a spike.
const best_bits = (u64(1) << 62) - 1
type Path = u64 where it <= best_bits + 3 * max_cost
type SplitBit = u64 where it <= 1 << count_shift

// Each block's best path, and its trail, which trails.stet describes.
pub data Found<size> { paths: [u64; size], trails: [u64; size] }

// Whether these are a block's best path and its trail.
pub spec fn is_found(trellis: Trellis, path: u64, trail: u64) -> Bool {
  (front, back) = (trellis.front(), trellis.back())
  path == trellis.best()
    and nibble(trail, 0) == front.half().last
    and nibble(trail, 8) == back.half().last
    and every k in 1..8 {
      nibble(trail, k) == front.best_row(8 - k) and nibble(trail, 8 + k) == back.best_row(8 - k)
    }
}

// The search of `size` half blocks. `seen` has every bit that `best` has had, which lets one check
// at the end stand for a guard in each step.
data Halves<rows, size> {
  paths: [[Path; size]; rows],
  best: [Path; size],
  trail: [u64; size],
  seen: [u64; size],
}

// Searches all of a group's blocks, in the first `rows` of the rows that `strips` has.
pub inline fn all<rows>(strips: [ErrorStrip], costs: Costs) -> Found<group_blocks> {
  require strips.size >= rows * row_strips
  proved require costs.keep_rows()

  claim never panics
  claim every lane in 0..group_blocks {
    is_found(trellis_of(strips, lane, rows, costs), result.paths[lane], result.trails[lane])
  }

  spec fronts = range_list(0, group_blocks).map(lane => walk_on(strips, 2 * lane, rows, costs))
  spec backs = range_list(0, group_blocks).map(lane => walk_on(strips, 2 * lane + 1, rows, costs))
  var front = start<rows, group_blocks>(), back = start<rows, group_blocks>(), rest = strips, n = 0
  stride = strips.size / row_strips
  while rest.size >= stride and n < row_strips {
    invariant 0 <= n <= row_strips and is_rest(rest, strips, n)
    invariant all_follow<rows, group_blocks>(front, fronts, n)
    invariant all_follow<rows, group_blocks>(back, backs, n)

    proof the_rest_has_the_errors(rest, strips, n, rows, costs)
    step<rows, group_blocks>(
      edit front,
      _ => split_bit(n),
      costs,
      rest,
      front_errors,
      proof_only(fronts),
      proof_only(n),
    )
    step<rows, group_blocks>(
      edit back,
      _ => split_bit(block_pairs - n),
      costs,
      rest,
      strip => back_errors<group_blocks>(strip),
      proof_only(backs),
      proof_only(n),
    )
    (rest, n) = (rest[stride..], n + 1)
  }

  joined<rows, group_blocks>(front, back, costs, proof_only(fronts), proof_only(backs))
}

// Searches a few of a group's blocks in `size` lanes, which takes half as many steps. Their front
// halves go in the even lanes, and their back halves in the odd ones. `picks` has the word of a
// strip that each lane reads, twice over. What's found for a block is in its front half's lane.
pub inline fn few<rows, size>(
  strips: [ErrorStrip],
  picks: [u32; 2 * size],
  costs: Costs,
) -> Found<size> {
  require strips.size >= rows * row_strips
  proved require costs.keep_rows()
  proved require every lane in 0..size {
    word_for(picks, lane) == word_for(picks, lane - lane % 2) / 2 * 2 + lane % 2
  }

  claim never panics
  claim every lane in 0..size {
    if lane % 2 == 0 {
      is_found(
        trellis_of(strips, word_for(picks, lane) / 2, rows, costs),
        result.paths[lane],
        result.trails[lane],
      )
    }
  }

  spec walks = range_list(0, size).map(lane => walk_on(strips, word_for(picks, lane), rows, costs))
  spec partners = range_list(0, size).map(lane => walks[(lane ^ 1) & (size - 1)])
  var halves = start<rows, size>(), rest = strips, n = 0
  stride = strips.size / row_strips
  while rest.size >= stride and n < row_strips {
    invariant 0 <= n <= row_strips and is_rest(rest, strips, n)
    invariant all_follow<rows, size>(halves, walks, n)

    proof the_rest_has_the_errors(rest, strips, n, rows, costs)
    proof the_bits_alternate(n)
    step<rows, size>(
      edit halves,
      lane => alternating_bits[n][lane],
      costs,
      rest,
      strip => picked_errors<size>(strip, picks),
      proof_only(walks),
      proof_only(n),
    )
    (rest, n) = (rest[stride..], n + 1)
  }

  prove every lane in 0..size {
    if lane % 2 == 0 {
      meet(walks[lane], partners[lane])
        and identical(
          walks[lane].trellis,
          trellis_of(strips, word_for(picks, lane) / 2, rows, costs),
        )
    }
  } by {
    prove (lane ^ 1) & (size - 1) == lane + 1
      and word_for(picks, lane + 1) / 2 == word_for(picks, lane) / 2
      and word_for(picks, lane + 1) % 2 == 1
  }

  joined<rows, size>(
    halves,
    with_lanes_swapped<rows, size>(halves),
    costs,
    proof_only(walks),
    proof_only(partners),
  )
}

pub spec fn word_for(picks: [u32], lane: Int) -> Pair { Int((picks.get(2 * lane + 1) else 0) & 15) }

inline fn with_lanes_swapped<rows, size>(halves: Halves<rows, size>) -> Halves<rows, size> {
  claim every lane in 0..size {
    result.best[lane] == halves.best[lane ^ 1]
      and result.trail[lane] == halves.trail[lane ^ 1]
      and result.seen[lane] == halves.seen[lane]
      and every row in 0..rows { result.paths[row][lane] == halves.paths[row][lane ^ 1] }
  }

  var others = Halves {
    paths: halves.paths,
    best: swapped(halves.best),
    trail: swapped(halves.trail),
    seen: halves.seen,
  }

  for row in 0..rows {
    invariant every k in 0..row { others.paths[k] == swapped(halves.paths[k]) }

    others.paths[row] = swapped(halves.paths[row])
  }

  others
}

inline fn start<rows, size>() -> Halves<rows, size> {
  claim every lane in 0..size {
    result.best[lane] == 0
      and result.trail[lane] == 0
      and result.seen[lane] == 0
      and every row in 0..rows { result.paths[row][lane] == row }
  }

  var paths: [[Path; size]; rows] = [[0; size]; rows]
  for row in 0..rows { paths[row] = [u64(row); size] }
  Halves { paths, best: [0; size], trail: [0; size], seen: [0; size] }
}

// Extends each path by a pair. `bit_in` gives what a split before that pair adds to the mask.
inline fn step<rows, size>(
  edit halves: Halves<rows, size>,
  bit_in: fn(Lane) -> SplitBit,
  costs: Costs,
  strips: [ErrorStrip],
  errors_in: fn(ErrorStrip) -> [u64; size],
  walks: ProofOnly<List<Walk>>,
  n: ProofOnly<Int>,
) {
  proved require 0 <= n < row_strips and rows <= strips.size
  proved require all_follow<rows, size>(halves, walks, n) and all_pay(walks, rows, costs)
  proved require every lane in 0..size { bit_in(lane) == 8 << walks[lane].gap(n) }
  proved require every row in 0..rows {
    every lane in 0..size {
      errors_in(strips[row])[lane] >> costs.dropped_bits() == walks[lane].error(n, row)
    }
  }

  claim all_follow<rows, size>(halves, walks, n + 1)

  for row in 0..rows {
    invariant every k in 0..rows {
      every lane in 0..size {
        halves.paths[k][lane] == walks[lane].path(if k < row { n + 1 } else { n }, k)
      }
    }

    errors = errors_in(strips[row])
    spec before = halves.paths
    for lane in 0..size {
      invariant every k in 0..rows { k == row or halves.paths[k] == before[k] }
      invariant every k in 0..size {
        halves.paths[row][k] == walks[k].path(if k < lane { n + 1 } else { n }, row)
      }

      proof a_step_follows(walks[lane], n, row, halves.best[lane])
      restart =
        (halves.best[lane] & (best_bits & ~row_mask)) + (costs.split + bit_in(lane)) + u64(row)
      halves.paths[row][lane] = lesser(halves.paths[row][lane], restart)
        + min(errors[lane] >> costs.dropped_bits(), costs.spike)
    }
  }

  halves.best = least_of<rows, size>(halves.paths)
  prove every lane in 0..size { halves.best[lane] == walks[lane].best(n + 1) } by {
    the_least_row_is_least(walks[lane], n + 1, rows)
    prove halves.best[lane] <= halves.paths[walks[lane].best_row(n + 1)][lane]
  }

  for lane in 0..size {
    invariant every k in 0..size {
      halves.seen[k] <= best_bits
        and is_trail(halves.trail[k], walks[k], if k < lane { n + 1 } else { n })
    }

    proof the_trail_grows(walks[lane], n, halves.best[lane], halves.trail[lane], halves.seen[lane])
    halves.seen[lane] |= halves.best[lane]
    halves.trail[lane] = (halves.trail[lane] <<% row_bits) | (halves.best[lane] & row_mask)
  }
}

// AVX2 can only compare words as signed numbers, so this takes fewer instructions than `min`.
inline fn lesser(a: Path, b: Path) -> Path { u64(min(Int(a), Int(b))) }

// The paths meet in pairs, as in a tournament, so that few steps have to wait for others.
inline fn least_of<rows, size>(paths: [[Path; size]; rows]) -> [Path; size] {
  claim every lane in 0..size {
    (every row in 0..rows { result[lane] <= paths[row][lane] })
      and any row in 0..rows { result[lane] == paths[row][lane] }
  }

  var left = paths
  for round in 0..4 {
    for row in 0..rows {
      if row % (2 << round) == 0 and row + (1 << round) < rows {
        for lane in 0..size {
          left[row][lane] = lesser(left[row][lane], left[row + (1 << round)][lane])
        }
      }
    }
  }

  left[0]
}

// Joins the halves, either within a run or at a split.
inline fn joined<rows, size>(
  front: Halves<rows, size>,
  back: Halves<rows, size>,
  costs: Costs,
  fronts: ProofOnly<List<Walk>>,
  backs: ProofOnly<List<Walk>>,
) -> Found<size> {
  proved require all_follow<rows, size>(front, fronts, row_strips) and all_pay(fronts, rows, costs)
  proved require all_follow<rows, size>(back, backs, row_strips)

  claim never panics
  claim every lane in 0..size {
    if meet(fronts[lane], backs[lane]) {
      is_found(fronts[lane].trellis, result.paths[lane], result.trails[lane])
    }
  }

  prove every lane in 0..size { front.seen[lane] | back.seen[lane] <= best_bits }
  if lanes_where(lane => lane < size and (front.seen[lane] | back.seen[lane]) > best_bits) != 0 {
    panic("a path has overflowed")
  }

  var found = Found { paths: [u64.max_value(); size], trails: [0; size] }
  for row in 0..rows {
    invariant every k in 0..size { is_through(found.paths[k], fronts[k], backs[k], row) }

    for lane in 0..size {
      invariant every k in 0..size {
        is_through(found.paths[k], fronts[k], backs[k], if k < lane { row + 1 } else { row })
      }

      proof one_more_row(
        found.paths[lane],
        fronts[lane],
        backs[lane],
        row,
        front.paths[row][lane],
        back.paths[row][lane],
      )
      found.paths[lane] =
        min(found.paths[lane], front.paths[row][lane] + (back.paths[row][lane] & ~row_mask))
    }
  }

  split = costs.split + split_bit(row_strips)
  for lane in 0..size {
    apart = (front.best[lane] & ~row_mask) + (back.best[lane] & ~row_mask) + split
    trails = front.trail[lane] | (back.trail[lane] <<% 32)
    row = found.paths[lane] & row_mask
    through = (trails & ~(row_mask | (row_mask << 32))) | row | (row << 32)
    proof if meet(fronts[lane], backs[lane]) {
      the_halves_meet(fronts[lane].trellis, front.best[lane], back.best[lane], found.paths[lane])
      trails_side_by_side(front.trail[lane], back.trail[lane], row)
      prove apart == fronts[lane].trellis.apart()
      prove is_found(
        fronts[lane].trellis,
        min(apart, found.paths[lane]),
        if apart < found.paths[lane] { trails } else { through },
      )
    }

    found.trails[lane] = if apart < found.paths[lane] { trails } else { through }
    found.paths[lane] = min(apart, found.paths[lane])
  }

  found
}

// No path splits in its first step, so the bits for pairs 0 and 16 are never used.
inline fn split_bit(pair: Int) -> SplitBit { u64(1) << (row_bits - 1 + pair) }

const alternating_bits = bits_in_turn()

fn bits_in_turn() -> [[SplitBit; group_blocks]; row_strips] {
  var bits: [[SplitBit; group_blocks]; row_strips] = [[0; group_blocks]; row_strips]
  for n in 0..row_strips {
    for lane in 0..group_blocks {
      bits[n][lane] = split_bit(if lane % 2 == 0 { n } else { block_pairs - n })
    }
  }

  bits
}

inline fn swapped<T: Plain, size>(numbers: [T; size]) -> [T; size] {
  claim every lane in 0..size { identical(result[lane], numbers[lane ^ 1]) }

  var out = numbers
  for lane in 0..size { out[lane] = numbers[lane ^ 1] }
  out
}

// An error belongs in the top half of a path's word, so one instruction takes it from a strip.
inline fn front_errors(strip: ErrorStrip) -> Words {
  claim every lane in 0..group_blocks { result[lane] == error_word(strip, 2 * lane) }

  var errors = [u64(0); group_blocks]
  for lane in 0..group_blocks { errors[lane] = strip.load_le64(8 * lane) <<% error_shift }
  errors
}

inline fn back_errors<size>(strip: [u8; 8 * size]) -> [u64; size] {
  claim every lane in 0..size { result[lane] == error_word(strip, 2 * lane + 1) }

  var errors = [u64(0); size]
  for lane in 0..size {
    errors[lane] = strip.load_le64(8 * lane) & 0xffff_ffff_0000_0000
  }

  errors
}

inline fn picked_errors<size>(strip: ErrorStrip, picks: [u32; 2 * size]) -> [u64; size] {
  claim every lane in 0..size { result[lane] == error_word(strip, word_for(picks, lane)) }

  var words = [u32(0); 16], picked = [u8(0); 8 * size]
  for k in 0..16 { words[k] = strip.load_le32(4 * k) }
  for k in 0..2 * size {
    invariant every n in 0..k { picked.load_le32(4 * n) == words[Int(picks[n] & 15)] }

    picked.store_le32(4 * k, words[Int(picks[k] & 15)])
  }

  back_errors<size>(picked)
}
