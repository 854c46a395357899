// A trail is how a choice keeps the row of each of its block's pairs, in one word. It's what the
// search from both ends leaves behind, so the rows are only worked out for the choice that's kept.
//
// It has four bits for each pair, which give its row if it's the end of its run that's nearest the
// middle of the block. They go outward from pair 7, and then from pair 8.

import ./block { Pair, block_pairs, has_pair, nibble }
import ./errors { row_strips }
import ./quantizer { Exponent }

// Returns four bits for each pair, with its row. It follows the trail outward from the middle.
pub inline fn rows_on(trail: u64, splits: u64) -> u64 {
  claim nibble(result, 7) == nibble(trail, 0) and nibble(result, 8) == nibble(trail, 8) by bits
  claim every pair in 0..7 {
    nibble(result, pair)
      == if has_pair(u16.wrap(splits), pair + 1) {
        nibble(trail, 7 - pair)
      } else {
        nibble(result, pair + 1)
      }
  } by bits

  claim every pair in 9..16 {
    nibble(result, pair)
      == if has_pair(u16.wrap(splits), pair) {
        nibble(trail, pair)
      } else {
        nibble(result, pair - 1)
      }
  } by bits

  var front = reversed_front(trail)
  var back = trail & 0xffff_ffff_0000_0000
  for n in 1..row_strips {
    (early, late) = (u64(15) << (4 * (7 - n)), u64(15) << (4 * (8 + n)))
    if splits & (u64(1) << (8 - n)) == 0 { front = (front & ~early) | ((front >> 4) & early) }
    if splits & (u64(1) << (8 + n)) == 0 { back = (back & ~late) | ((back <<% 4) & late) }
  }

  front | back
}

// Returns the trail of a block that has one run.
pub inline fn plain_trail(row: Exponent) -> u64 { u64(row | (row << 32)) }

// `last_rows` has four bits for each pair, which give its row if it's the last of its run.
pub fn trail_of(splits: u64, last_rows: u64) -> u64 {
  spec given = rows_on(result, splits)
  claim nibble(given, 15) == nibble(last_rows, 15)
  claim every pair in 0..15 {
    nibble(given, pair)
      == if has_pair(u16.wrap(splits), pair + 1) {
        nibble(last_rows, pair)
      } else {
        nibble(given, pair + 1)
      }
  }

  var rows = last_rows
  for pair in reverse 0..block_pairs - 1 {
    invariant every k in 0..block_pairs {
      nibble(rows, k)
        == if k < pair or k == 15 or has_pair(u16.wrap(splits), k + 1) {
          nibble(last_rows, k)
        } else {
          nibble(rows, k + 1)
        }
    }

    if not has_pair(u16.wrap(splits), pair + 1) { rows = with_next_row(rows, pair) }
  }

  proof a_whole_trail_reads_back(rows, splits)
  reversed_front(rows) | (rows & 0xffff_ffff_0000_0000)
}

// Gives a pair the row of the one after it.
inline fn with_next_row(rows: u64, pair: Pair) -> u64 {
  claim every k in 0..15 {
    nibble(result, k) == nibble(rows, if k == pair { k + 1 } else { k })
  } by bits

  claim pair == 15 or nibble(result, 15) == nibble(rows, 15) by bits

  own = u64(15) << (4 * pair)
  (rows & ~own) | ((rows >> 4) & own)
}

// Returns the first eight rows, in the opposite order.
inline fn reversed_front(rows: u64) -> u64 {
  swapped = u64(u32.wrap(rows).swap_bytes())
  ((swapped >> 4) & 0x0f0f_0f0f) | ((swapped << 4) & 0xf0f0_f0f0)
}

proof fn a_whole_trail_reads_back(rows: u64, splits: u64) {
  require every k in 0..15 {
    has_pair(u16.wrap(splits), k + 1) or nibble(rows, k) == nibble(rows, k + 1)
  }

  spec trail = reversed_front(rows) | (rows & 0xffff_ffff_0000_0000)
  claim every k in 0..block_pairs { nibble(rows_on(trail, splits), k) == nibble(rows, k) }

  prove every k in 0..8 {
    nibble(trail, k) == nibble(rows, 7 - k) and nibble(trail, 8 + k) == nibble(rows, 8 + k)
  } by bits

  prove every k in 0..8 { nibble(rows_on(trail, splits), 7 - k) == nibble(rows, 7 - k) }
}

pub proof fn one_more_nibble(word: u64, at: Pair, value: Pair) {
  require nibble(word, at) == 0

  claim every k in 0..16 {
    nibble(word | (u64(value) <<% (4 * at)), k) == if k == at { value } else { nibble(word, k) }
  } by bits
}
