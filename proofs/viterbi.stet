// Why each lane of the search follows a walk through its block's trellis.

part of viterbi

// The walk that reads this word of each strip.
spec fn walk_on(strips: [ErrorStrip], word: Int, rows: Int, costs: Costs) -> Walk {
  Walk { trellis: trellis_of(strips, (word / 2) & 7, rows, costs), is_back: word % 2 == 1 }
}

spec fn error_word(strip: [u8], word: Int) -> Int {
  require 0 <= word < strip.size / 4

  Int(strip.load_le32(4 * word)) << error_shift
}

// Whether `rest` is the strips that are left after `n` steps.
spec fn is_rest(rest: [ErrorStrip], strips: [ErrorStrip], n: Int) -> Bool {
  done = n * (strips.size / row_strips)
  0 <= done <= strips.size and rest == strips[done..]
}

spec fn is_trail(trail: u64, walk: Walk, n: Int) -> Bool {
  0 <= n <= row_strips
    and trail >> (4 * n) == 0
    and every k in 0..n { nibble(trail, k) == walk.best_row(n - k) }
}

// Whether each lane has taken `n` steps of its walk.
spec fn all_follow<rows, size>(halves: Halves<rows, size>, walks: [Walk], n: Int) -> Bool {
  walks.size == size and every lane in 0..size {
    halves.best[lane] == walks[lane].best(n)
      and halves.seen[lane] <= best_bits
      and is_trail(halves.trail[lane], walks[lane], n)
      and every row in 0..rows { halves.paths[row][lane] == walks[lane].path(n, row) }
  }
}

spec fn all_pay(walks: [Walk], rows: Int, costs: Costs) -> Bool {
  every walk in walks {
    walk.trellis.is_valid()
      and walk.trellis.rows == rows
      and walk.trellis.split == costs.split
      and walk.trellis.spike == costs.spike
      and walk.trellis.is_coarse == costs.is_coarse
  }
}

// Whether these are the two halves of one block.
spec fn meet(front: Walk, back: Walk) -> Bool {
  identical(front, front.trellis.front()) and identical(back, front.trellis.back())
}

// Whether a path is the best that goes through the middle in any of the first `count` rows.
spec fn is_through(path: u64, front: Walk, back: Walk, count: Int) -> Bool {
  if count == 0 { return path == u64.max_value() }
  not meet(front, back) or path == front.trellis.through(front.trellis.through_row(count))
}

proof fn the_rest_has_the_errors(
  rest: [ErrorStrip],
  strips: [ErrorStrip],
  n: Int,
  rows: Int,
  costs: Costs,
) {
  require 0 <= n < row_strips, is_rest(rest, strips, n), rows <= rest.size

  claim every row in 0..rows {
    every word in 0..16 {
      error_word(rest[row], word) >> costs.dropped_bits()
        == walk_on(strips, word, rows, costs).error(n, row)
    }
  }
}

proof fn the_bits_alternate(n: Int) {
  require 0 <= n < row_strips

  claim every lane in 0..group_blocks {
    alternating_bits[n][lane] == 8 << if lane % 2 == 0 { n } else { block_pairs - n }
  }
}

proof fn a_path_has_its_row(walk: Walk, n: Int, row: Int, path: u64) {
  require walk.trellis.is_valid(), 0 <= n <= row_strips, 0 <= row < 16, path == walk.path(n, row)

  claim path & row_mask == row and path & ~row_mask == path - row

  a_path_is_bounded(walk, n, row)
}

proof fn the_best_path_fits(walk: Walk, n: Int, best: u64) {
  require walk.trellis.is_valid(),
    walk.trellis.spike <= max_cost,
    0 <= n <= row_strips,
    best == walk.best(n)

  claim best <= best_bits and best & row_mask == walk.best_row(n)
  claim best & (best_bits & ~row_mask) == best - walk.best_row(n)

  the_least_row_is_least(walk, n, walk.trellis.rows)
  a_path_is_bounded(walk, n, 0)
  a_path_has_its_row(walk, n, walk.best_row(n), best)
}

proof fn a_step_follows(walk: Walk, n: Int, row: Int, best: u64) {
  require walk.trellis.is_valid(),
    walk.trellis.spike <= max_cost,
    0 <= n < row_strips,
    best == walk.best(n)

  spec restart = (best & (best_bits & ~row_mask)) + walk.trellis.split + (8 << walk.gap(n)) + row
  claim walk.path(n + 1, row)
    == min(walk.path(n, row), restart) + min(walk.error(n, row), walk.trellis.spike)

  the_best_path_fits(walk, n, best)
}

proof fn the_trail_grows(walk: Walk, n: Int, best: u64, trail: u64, seen: u64) {
  require walk.trellis.is_valid(), walk.trellis.spike <= max_cost, 0 <= n < row_strips
  require best == walk.best(n + 1), is_trail(trail, walk, n), seen <= best_bits

  spec longer = (trail <<% row_bits) | (best & row_mask)
  claim is_trail(longer, walk, n + 1) and seen | best <= best_bits

  the_best_path_fits(walk, n + 1, best)
  prove nibble(longer, 0) == best & row_mask by bits
  prove every k in 1..8 { nibble(longer, k) == nibble(trail, k - 1) } by bits
}

proof fn one_more_row(path: u64, front: Walk, back: Walk, row: Int, first: Path, second: Path) {
  require front.trellis.is_valid(), 0 <= row < 16, is_through(path, front, back, row)
  require first == front.path(row_strips, row), second == back.path(row_strips, row)

  claim is_through(min(path, first + (second & ~row_mask)), front, back, row + 1)

  if meet(front, back) { a_path_has_its_row(back, row_strips, row, second) }
}

proof fn the_halves_meet(trellis: Trellis, front: u64, back: u64, through: u64) {
  require trellis.is_valid(), front == trellis.front().best(8), back == trellis.back().best(8)
  require through == trellis.through(trellis.through_row(trellis.rows))

  claim trellis.apart() == (front & ~row_mask) + (back & ~row_mask) + trellis.split + (8 << 8)
  claim through & row_mask == trellis.through_row(trellis.rows)

  a_path_has_its_row(trellis.front(), 8, trellis.front().best_row(8), front)
  a_path_has_its_row(trellis.back(), 8, trellis.back().best_row(8), back)
  a_path_is_bounded(trellis.front(), 8, trellis.through_row(trellis.rows))
  a_path_is_bounded(trellis.back(), 8, trellis.through_row(trellis.rows))
}

proof fn trails_side_by_side(front: u64, back: u64, row: u64) {
  require front >> 32 == 0, row < 16

  spec trails = front | (back <<% 32)
  spec through = (trails & ~(row_mask | (row_mask << 32))) | row | (row <<% 32)
  claim every k in 0..8 {
    nibble(trails, k) == nibble(front, k) and nibble(trails, 8 + k) == nibble(back, k)
  } by bits

  claim every k in 1..8 {
    nibble(through, k) == nibble(front, k) and nibble(through, 8 + k) == nibble(back, k)
  } by bits

  claim nibble(through, 0) == row and nibble(through, 8) == row by bits
}
