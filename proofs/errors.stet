// Why a group's rows have its blocks' true errors.

part of errors

spec fn strip_in(strips: [ErrorStrip], strip: Int, row: Int) -> ErrorStrip {
  opaque

  strips.get(strip * (strips.size / row_strips) + row) else [0; 8 * group_blocks]
}

spec fn true_error(
  strip: Lane,
  row: Int,
  word: Pair,
  blocks: [Block; group_blocks],
  ranges: Ranges,
  width: Width,
) -> Int {
  pair_error(
    blocks[word / 2],
    pair_at(strip, word),
    width,
    exponent_of(ranges.lowest[word / 2], row, width),
  )
}

spec fn has_row(
  strips: [ErrorStrip],
  row: Int,
  blocks: [Block; group_blocks],
  ranges: Ranges,
  width: Width,
) -> Bool {
  every strip in 0..row_strips {
    every k in 0..block_pairs {
      strip_in(strips, strip, row).load_le32(4 * k)
        == true_error(strip, row, k, blocks, ranges, width)
    }
  }
}

// The error of a block's pairs in the first `count` strips.
spec fn total_error(samples: Block, count: Int, width: Width, exponent: Exponent) -> Int {
  if not (0 < count <= row_strips) { return 0 }
  total_error(samples, count - 1, width, exponent)
    + pair_error(samples, count - 1, width, exponent)
    + pair_error(samples, block_pairs - count, width, exponent)
}

// How many of the first `count` strips have a pair that isn't zero in this word.
spec fn nonzero_in(samples: Block, word: Int, count: Int) -> Int {
  if word % 2 == 0 { return nonzero_before(samples, count) }
  nonzero_before(samples, block_pairs) - nonzero_before(samples, block_pairs - count)
}

// A row that's past the top exponent can't be better than the one before it.
spec fn Errors.has_tried(
  self,
  rows: Int,
  lane: Lane,
  samples: Block,
  lowest: Exponent,
  width: Width,
) -> Bool {
  lowest + @shared_row[lane] <= top_exponent(width)
    and (rows == 0
      or @shared_error[lane]
        <= total_error(samples, row_strips, width, exponent_of(lowest, rows - 1, width)))
}

proof fn a_word_has_its_error(samples: Block, pair: Pair, width: Width, exponent: Exponent) {
  require exponent <= top_exponent(width)

  spec word = pair_in(samples, pair)
  claim pair_error(samples, pair, width, exponent)
    == square(magnitude_lost(i16.wrap(word), width, exponent))
      + square(magnitude_lost(i16.wrap(word >> 16), width, exponent))

  a_word_has_its_samples(samples[2 * pair], samples[2 * pair + 1])
  quantizer.the_measured_error_is_the_real_one(samples[2 * pair], width, exponent)
}

pub proof fn a_word_has_its_samples(i: i16, q: i16) {
  claim i16.wrap(word_of(i, q)) == i and i16.wrap(word_of(i, q) >> 16) == q by bits
}

proof fn one_strip_changes(before: [ErrorStrip], after: [ErrorStrip], strip: Lane, row: Int) {
  spec rows = before.size / row_strips

  require 0 <= row < rows, after.size == before.size
  require every k in 0..before.size { k == strip * rows + row or after[k] == before[k] }

  claim strip_in(after, strip, row) == after[strip * rows + row]
  claim every other in 0..rows {
    every n in 0..row_strips {
      (n == strip and other == row) or strip_in(after, n, other) == strip_in(before, n, other)
    }
  }
}

proof fn all_rows_measure_a_block(
  strips: [ErrorStrip],
  lane: Lane,
  blocks: [Block; group_blocks],
  ranges: Ranges,
  width: Width,
) {
  require every row in 0..strips.size / row_strips { has_row(strips, row, blocks, ranges, width) }

  claim is_measured(strips, lane, blocks[lane], ranges.lowest[lane], width)

  prove every row in 0..strips.size / row_strips {
    every pair in 0..block_pairs {
      error_in(strips, row, lane, pair)
        == pair_error(blocks[lane], pair, width, exponent_of(ranges.lowest[lane], row, width))
    }
  } by {
    spec strip = if pair < row_strips { pair } else { block_pairs - 1 - pair }
    spec word = 2 * lane + Int(pair >= row_strips)
    prove error_in(strips, row, lane, pair) == strip_in(strips, strip, row).load_le32(4 * word)
  }
}
