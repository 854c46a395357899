// The search of one block, in exact arithmetic, for proofs. Each lane of viterbi.stet is proved to
// follow it, and so is the slow search. A path is the number that viterbi.stet describes.

import ./block { Pair, block_pairs, has_pair }
import ./errors { ErrorStrip, error_in, max_rows }
import ./lanes { Lane }

// `split` and `spike` are what those add to a path.
pub spec data Trellis {
  strips: List<ErrorStrip>,
  lane: Lane,
  rows: Int,
  split: Int,
  spike: Int,
  is_coarse: Bool,
}

// The most error that a pair can have without being a spike.
pub spec fn Trellis.spike_above(self) -> Int {
  if @is_coarse { @spike >> 29 } else { @spike >> 32 }
}

pub spec fn Trellis.is_valid(self) -> Bool {
  1 <= @rows <= max_rows and @split >= 0 and @spike >= 0 and @split % 16 == 0 and @spike % 16 == 0
}

// A search from the block's first pair, or back from its last.
pub spec data Walk { trellis: Trellis, is_back: Bool }

// The pair that comes after `n` steps.
pub spec fn Walk.pair(self, n: Pair) -> Pair {
  if @is_back { block_pairs - 1 - n } else { n }
}

// Where a split is, if it comes after `n` steps.
pub spec fn Walk.gap(self, n: Pair) -> Int {
  if @is_back { block_pairs - n } else { n }
}

pub spec fn Walk.error(self, n: Pair, row: Int) -> Int {
  error = Int(error_in(@trellis.strips, row, @trellis.lane, @pair(n)))
  if @trellis.is_coarse { error << 29 } else { error << 32 }
}

// The best path of `n` steps that ends in this row.
pub spec fn Walk.path(self, n: Int, row: Int) -> Int {
  decreases (n, 0)

  if not (0 < n <= block_pairs) { return row }
  from = @least_row(n - 1, @trellis.rows)
  restart = @path(n - 1, from) - from + @trellis.split + (8 << @gap(n - 1)) + row
  min(@path(n - 1, row), restart) + min(@error(n - 1, row), @trellis.spike)
}

// Which of the first `count` rows has the best path of `n` steps.
pub spec fn Walk.least_row(self, n: Int, count: Int) -> Int {
  claim 0 <= result < max(count, 1)
  claim if n == 0 { result == 0 }
  decreases (n, count)

  if count <= 1 or n < 0 { return 0 }
  earlier = @least_row(n, count - 1)
  if @path(n, count - 1) < @path(n, earlier) { count - 1 } else { earlier }
}

pub spec fn Walk.best_row(self, n: Int) -> Int { @least_row(n, @trellis.rows) }

pub spec fn Walk.best(self, n: Int) -> Int { @path(n, @best_row(n)) }

// The best path of `n` steps, and then a split that goes to this row.
pub spec fn Walk.restart(self, n: Pair, row: Int) -> Int {
  @best(n) - @best_row(n) + @trellis.split + (8 << @gap(n)) + row
}

pub proof fn the_least_row_is_least(walk: Walk, n: Int, count: Int) {
  require n >= 0

  claim every row in 0..count { walk.path(n, walk.least_row(n, count)) <= walk.path(n, row) }

  if count > 1 { the_least_row_is_least(walk, n, count - 1) }
}

// No step adds more than a spike, which is why a path fits its word.
pub proof fn a_path_is_bounded(walk: Walk, n: Int, row: Int) {
  require walk.trellis.is_valid(), 0 <= n <= block_pairs, 0 <= row < 16

  claim 0 <= walk.path(n, row) <= row + n * walk.trellis.spike
  claim walk.path(n, row) % 16 == row

  if n > 0 {
    a_path_is_bounded(walk, n - 1, row)
    a_path_is_bounded(walk, n - 1, walk.best_row(n - 1))
  }
}

// Whether a row has the same errors as the one before it, as all do that are past the top exponent.
pub spec fn is_repeat(strips: [ErrorStrip], lane: Lane, row: Int) -> Bool {
  row > 0 and every pair in 0..block_pairs {
    error_in(strips, row, lane, pair) == error_in(strips, row - 1, lane, pair)
  }
}

pub spec fn Trellis.is_useful(self, row: Int) -> Bool {
  0 <= row < @rows and not is_repeat(@strips, @lane, row)
}

pub proof fn a_repeat_is_worse(walk: Walk, n: Int, row: Int) {
  require 0 <= n <= block_pairs, is_repeat(walk.trellis.strips, walk.trellis.lane, row)

  claim walk.path(n, row) == walk.path(n, row - 1) + 1

  if n > 0 { a_repeat_is_worse(walk, n - 1, row) }
}

pub proof fn the_best_row_is_useful(walk: Walk, n: Int) {
  require walk.trellis.is_valid(), 0 <= n <= block_pairs

  claim walk.trellis.is_useful(walk.best_row(n))

  the_least_row_is_least(walk, n, walk.trellis.rows)
  if is_repeat(walk.trellis.strips, walk.trellis.lane, walk.best_row(n)) {
    a_repeat_is_worse(walk, n, walk.best_row(n))
  }
}

// The choices behind the path that's in row `last` after `steps` steps.
pub spec data Route { walk: Walk, steps: Int, last: Int }

pub spec fn Route.is_valid(self) -> Bool {
  @walk.trellis.is_valid() and 0 < @steps <= block_pairs and @walk.trellis.is_useful(@last)
}

// The row that it's in after `n` steps.
pub spec fn Route.row(self, n: Int) -> Int {
  decreases block_pairs - n

  if not (0 <= n < min(@steps, block_pairs)) { return @last }
  next = @row(n + 1)
  if @walk.restart(n, next) < @walk.path(n, next) { @walk.best_row(n) } else { next }
}

pub spec fn Route.splits_after(self, n: Pair) -> Bool {
  @walk.restart(n, @row(n + 1)) < @walk.path(n, @row(n + 1))
}

// A mask of the splits in its first `n` steps.
pub spec fn Route.splits(self, n: Int) -> u16 {
  if not (1 < n <= block_pairs) { return 0 }
  if @splits_after(n - 1) { with_pair(@splits(n - 1), @walk.gap(n - 1)) } else { @splits(n - 1) }
}

// The number of spikes in its first `n` steps.
pub spec fn Route.spikes(self, n: Int) -> Int {
  claim 0 <= result <= max(n, 0)

  if not (0 < n <= block_pairs) { return 0 }
  @spikes(n - 1) + Int(@walk.error(n - 1, @row(n)) > @walk.trellis.spike)
}

pub spec fn with_pair(mask: u16, pair: Pair) -> u16 { mask | (u16(1) <<% pair) }

pub proof fn one_more_pair(mask: u16, pair: Pair) {
  require not has_pair(mask, pair)

  spec more = with_pair(mask, pair)
  claim more == mask + (1 << pair) and more.count_ones() == mask.count_ones() + 1 by bits
  claim every k in 0..16 { has_pair(more, k) == (k == pair or has_pair(mask, k)) } by bits
}

pub proof fn a_route_has_useful_rows(route: Route, n: Int) {
  require route.is_valid(), 0 <= n <= route.steps

  claim route.walk.trellis.is_useful(route.row(n))
  decreases route.steps - n

  if n < route.steps {
    a_route_has_useful_rows(route, n + 1)
    the_best_row_is_useful(route.walk, n)
  }
}

pub proof fn the_mask_has_the_splits(route: Route, n: Int, pair: Pair) {
  require 0 <= n <= block_pairs

  spec step = route.walk.gap(pair)
  claim has_pair(route.splits(n), pair) == (0 < step < n and route.splits_after(step))

  if n > 1 {
    the_mask_has_the_splits(route, n - 1, pair)
    the_mask_has_the_splits(route, n - 1, route.walk.gap(n - 1))
  }
}

// Below its price and its error, a path has a tally: its bits, its splits and its row.
pub const tally_size = 1 << 29

pub spec fn tally(bits: Int, splits: Int, row: Int) -> Int { (bits << 19) + 8 * splits + row }

pub spec fn Trellis.charges(self, spike_bits: Int) -> Bool {
  @split % tally_size == tally(10, 0, 0) and @spike % tally_size == tally(spike_bits, 0, 0)
}

pub spec fn Route.bits(self, n: Int, spike_bits: Int) -> Int {
  10 * @splits(n).count_ones() + spike_bits * @spikes(n)
}

pub proof fn a_path_tallies_its_route(route: Route, n: Int, spike_bits: Int) {
  require route.is_valid(), route.walk.trellis.charges(spike_bits), 0 <= n <= route.steps

  spec counted = tally(route.bits(n, spike_bits), route.splits(n), route.row(n))
  claim (route.walk.path(n, route.row(n)) - counted) % tally_size == 0

  if n > 0 {
    spec walk = route.walk
    spec row = route.row(n)
    spec cost = min(walk.error(n - 1, row), walk.trellis.spike)
    spec more = spike_bits * route.spikes(n) - spike_bits * route.spikes(n - 1)
    a_path_tallies_its_route(route, n - 1, spike_bits)
    prove walk.path(n, row) == min(walk.path(n - 1, row), walk.restart(n - 1, row)) + cost
    prove (cost - tally(more, 0, 0)) % tally_size == 0
    if route.splits_after(n - 1) {
      prove n > 1
      the_mask_has_the_splits(route, n - 1, walk.gap(n - 1))
      one_more_pair(route.splits(n - 1), walk.gap(n - 1))
    }
  }
}

pub spec fn Trellis.front(self) -> Walk { Walk { trellis: self, is_back: false } }

pub spec fn Trellis.back(self) -> Walk { Walk { trellis: self, is_back: true } }

// The best path that goes through the middle of the block in this row.
pub spec fn Trellis.through(self, row: Int) -> Int {
  @front().path(8, row) + @back().path(8, row) - row
}

// Which of the first `count` rows has the best such path.
pub spec fn Trellis.through_row(self, count: Int) -> Int {
  claim 0 <= result < max(count, 1)
  claim every row in 0..count { @through(result) <= @through(row) }

  if count <= 1 { return 0 }
  earlier = @through_row(count - 1)
  if @through(count - 1) < @through(earlier) { count - 1 } else { earlier }
}

// The best path that splits in the middle.
pub spec fn Trellis.apart(self) -> Int {
  @front().restart(8, 0) + @back().best(8) - @back().best_row(8)
}

pub spec fn Trellis.is_apart(self) -> Bool { @apart() < @through(@through_row(@rows)) }

pub spec fn Trellis.best(self) -> Int { min(@apart(), @through(@through_row(@rows))) }

// A walk's half of the block's best path.
pub spec fn Walk.half(self) -> Route {
  last = if @trellis.is_apart() { @best_row(8) } else { @trellis.through_row(@trellis.rows) }
  Route { walk: self, steps: 8, last }
}
