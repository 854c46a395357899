// Finds a block's least error for each number of splits and of spikes.
//
// A search at a price passes over any choice that's a worse buy than a larger one. Five slots for a
// pulse of six pairs is such a choice, and yet it's the best if there's no room for six.

import ./block { Pair, block_pairs, nibble }
import ./choices { MenuItem }
import ./errors { ErrorStrip, error_at, max_rows, row_strips }
import ./lanes { Lane }
import ./trails { one_more_nibble }

// It takes two splits to set a pulse apart, and more than three seldom help.
pub const max_splits = 3
type SplitCount = Int where 0 <= it <= max_splits

// A menu only has errors below its ceiling, which is low enough for two of those to be added.
pub const max_ceiling = (1 << 31) - 1
pub type Capped = u32 where it <= max_ceiling

// Each array of `4 * size` errors has one for each number of splits up to 3, and within that for
// each number of spikes below `size`. It's the least that's possible with at most so many.
// `least[n]` is for the block's first n pairs. Of the block's `rows`, those that have a use are
// listed in `kept`.
pub type Menu<size> {
  pub readonly rows: Int,
  ceiling: Capped,
  kept: [Row; max_rows],
  kept_count: RowCount,
  least: [[Capped; 4 * size]; block_pairs + 1],
}
  claim every row in @kept { row.number < @rows }

type RowCount = Int where 0 <= it <= max_rows

// The pairs' errors in one of a block's rows.
data Row { number: Pair = 0, errors: [Capped; block_pairs] = [0; block_pairs] }

pub inline fn blank<size>() -> Menu<size> {
  claim result.rows == 1

  Menu {
    rows: 1,
    ceiling: 0,
    kept: [Row {}; max_rows],
    kept_count: 0,
    least: [[0; 4 * size]; block_pairs + 1],
  }
}

// Fills a blank menu from a block's first `rows` rows. `strips` is its group's rows.
pub inline fn Menu.fill(edit self, strips: [ErrorStrip], lane: Lane, rows: Int, ceiling: Capped) {
  proved require @rows <= rows <= max_rows and rows <= strips.size / row_strips

  claim never panics
  claim @rows == rows

  (@rows, @ceiling) = (rows, ceiling)
  var count = 0
  for number in 0..rows {
    row = row_of(strips, lane, number, ceiling)
    if count == 0 or row.gains_on(@kept[count - 1]) {
      @kept[count] = row
      count += 1
    }
  }

  @kept_count = count

  // This is the Viterbi algorithm, with a path for each row and each number of splits and spikes.
  var paths = [[u32(0); 4 * size]; max_rows]
  for pair in 0..block_pairs {
    var restarts: [Capped; 4 * size] = [0; 4 * size], best: [Capped; 4 * size] = [ceiling; 4 * size]
    for k in 0..4 * size {
      restarts[k] = if k < size { ceiling } else { @least[pair][k - size] }
    }

    for row in 0..count {
      path = extended<size, 4 * size>(paths[row], restarts, @kept[row].errors[pair])
      for k in 0..4 * size { best[k] = min(best[k], path[k]) }
      paths[row] = path
    }

    @least[pair + 1] = best
  }
}

inline fn row_of(strips: [ErrorStrip], lane: Lane, number: Pair, ceiling: Capped) -> Row {
  proved require number < strips.size / row_strips

  claim result.number == number

  var errors = [u32(0); block_pairs], row = Row { number }
  for pair in 0..block_pairs { errors[pair] = u32(error_at(strips, number, lane, pair)) }
  for pair in 0..block_pairs { row.errors[pair] = min(errors[pair], ceiling) }
  row
}

// Most rows between a faint signal's and a pulse's are no better for any pair.
inline fn Row.gains_on(self, lower: Row) -> Bool {
  var gains = u32(0)
  for pair in 0..block_pairs { gains |= u32(@errors[pair] < lower.errors[pair]) }
  gains != 0
}

// Extends a row's paths by a pair, which may start a run. It either has this error or is a spike.
inline fn extended<size, all>(
  paths: [u32; all],
  restarts: [Capped; all],
  error: Capped,
) -> [u32; all] {
  var from: [Capped; all] = [0; all], spiked = [u32(0); all], longer = [u32(0); all]
  for k in 0..all { from[k] = min(paths[k], restarts[k]) }
  for k in 0..all {
    spiked[k] = if k % size == 0 { u32.max_value() } else { from[k - 1] }
  }

  for k in 0..all { longer[k] = min(from[k] + error, spiked[k]) }
  longer
}

// A count of -1 is allowed, and has no error below the ceiling.
inline fn Menu.least_for(self, pairs: Int, splits: Int, spikes: Int) -> Capped {
  require 0 <= pairs <= block_pairs, splits <= max_splits, spikes < size

  if splits < 0 or spikes < 0 { @ceiling } else { @least[pairs][size * splits + spikes] }
}

// Returns the least error with so many splits and spikes, unless it would be no higher with fewer.
pub inline fn Menu.error(self, splits: SplitCount, spikes: Size) -> Capped? {
  require spikes < size

  least = @least_for(block_pairs, splits, spikes)
  with_fewer =
    min(@least_for(block_pairs, splits - 1, spikes), @least_for(block_pairs, splits, spikes - 1))
  if least < with_fewer { least } else { none }
}

// Returns the splits, spikes and rows that give that error. It finds the runs from the last back.
pub inline fn Menu.item(self, splits: SplitCount, spikes: Size) -> MenuItem {
  require spikes < size

  claim never panics
  claim result.is_within(@rows)

  var item = MenuItem { error: @least_for(block_pairs, splits, spikes) }
  var end = block_pairs
  var left = spikes
  var paths = [[u32(0); size]; block_pairs + 1]
  for earlier in reverse 0..splits + 1 {
    invariant every k in 0..end { nibble(item.last_rows, k) == 0 }

    row = @kept[@last_run(end, earlier, left, edit paths)]
    proof one_more_nibble(item.last_rows, end - 1, row.number)
    item.last_rows |= u64(row.number) << (4 * (end - 1))
    for pair in reverse 0..end {
      end = pair
      before = min(@least_for(pair, earlier - 1, left), paths[pair][left])
      if left > 0 and before + row.errors[pair] > paths[pair + 1][left] {
        item.spikes |= u16(1) << pair
        left -= 1
      }

      if @least_for(pair, earlier - 1, left) < paths[pair][left] { break }
    }

    if end == 0 { break }
    item.splits |= u16(1) << end
  }

  item
}

// Returns the first of the kept rows in which the pairs before `end` can end with their least
// error, and leaves that row's paths in `paths`.
inline fn Menu.last_run(
  self,
  end: Int,
  splits: SplitCount,
  spikes: Size,
  edit paths: [[u32; size]; block_pairs + 1],
) -> Int {
  require 0 <= end <= block_pairs, spikes < size

  claim 0 <= result < max_rows

  var found = 0
  for row in 0..@kept_count {
    found = row
    var path = [u32(0); size]
    for pair in 0..end {
      var restarts: [Capped; size] = [@ceiling; size]
      if splits > 0 {
        restarts.copy_from(@least[pair][size * (splits - 1)..size * splits])
      }

      path = extended<size, size>(path, restarts, @kept[row].errors[pair])
      paths[pair + 1] = path
    }

    if paths[end][spikes] == @least_for(end, splits, spikes) { break }
  }

  found
}
