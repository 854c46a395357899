// The search at prices that are too high for viterbi.stet's words, which few frames reach.

part of search

// Searches a block at a time, from one end.
fn search_slowly(strips: [ErrorStrip], width: Width, price: Price, mask: u8, edit best: Choices) {
  require row_strips <= strips.size <= max_rows * row_strips

  claim never panics
  claim every lane in 0..group_blocks {
    if has_lane(mask, lane) { best.in_lane(lane).adds_up(strips, lane, width) }
  }

  for lane in 0..group_blocks {
    if not has_lane(mask, lane) { continue }

    path = walk_slowly(strips, lane, width, price)
    bits = (path.low >> (count_shift - row_bits)) & ((1 << (price_shift - count_shift)) - 1)
    splits = u64(path.low & 0x7fff) << 1
    best.error[lane] = (path.high + (path.low >> cost_shift) - price * bits) >> price_fraction_bits
    best.bits[lane] = bits
    best.spikes[lane] = spikes_worth(price, width)
    best.splits[lane] = splits
    best.trail[lane] = trail_of(splits, path.last_rows)
    proof the_slow_path_adds_up(strips, lane, width, price, path)
  }
}

const cost_shift = price_shift - row_bits

// A path as in viterbi.stet, without its row, is `(high << cost_shift) + low`. At a high price, a
// whole block's may not fit one word.
data LongPath { high: Size = 0, low: Size = 0, last_rows: u64 = 0 }

// How much worse a path is than the best one of the step before: at most a split and a pair's
// error.
const max_excess = 1 << 62
type Excess = Int where 0 <= it <= max_excess

// Returns a block's best path. Each step takes the best so far off all of the paths.
inline fn walk_slowly(strips: [ErrorStrip], lane: Lane, width: Width, price: Price) -> LongPath {
  require row_strips <= strips.size <= max_rows * row_strips

  spec walk = priced(strips, lane, strips.size / row_strips, width, price, false).front()
  claim never panics
  claim result.follows(walk, block_pairs)

  bit = (price << cost_shift) + (1 << (count_shift - row_bits))
  (rows, spike) = (strips.size / row_strips, spike_bits(width) * bit)
  prove 16 * spike == walk.trellis.spike and spike >= 0
  var paths: [Excess; max_rows] = [0; max_rows], best = LongPath {}
  for pair in 0..block_pairs {
    invariant best.follows(walk, pair)
    invariant every k in 0..rows { best.plus(paths[k], k) == walk.path(pair, k) }

    restart = split_bits * bit + ((1 << pair) >> 1)
    prove pair == 0 or 16 * ((1 << pair) >> 1) == 8 << pair
    var least: Excess = max_excess, best_row = 0
    for row in 0..rows {
      invariant every k in 0..row {
        least <= paths[k] and best.plus(paths[k], k) == walk.path(pair + 1, k)
      }

      invariant 0 <= best_row < max(row, 1) and best_row == walk.least_row(pair + 1, row)
      invariant least == if row == 0 { max_excess } else { paths[best_row] }

      error = errors.error_at(strips, row, lane, pair)
      paths[row] =
        min(paths[row], restart) + min(error << (cost_shift + price_fraction_bits), spike)
      if paths[row] < least { (least, best_row) = (paths[row], row) }
    }

    for row in 0..rows { paths[row] -= least }

    proof one_more_nibble(best.last_rows, pair, best_row)
    best.high += least >> cost_shift
    best.low += least & ((1 << cost_shift) - 1)
    best.last_rows |= u64(best_row) << (4 * pair)
  }

  best
}
