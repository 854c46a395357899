import ./block { Blocks }
import ./model
import ./signals/shapes { Shape, signal }

// One block of a measured group.
pub data Measured {
  blocks: [Block; group_blocks],
  ranges: Ranges,
  errors: Errors,
  strips: List<ErrorStrip>,
  lane: Lane,
  width: Width,
}

// Measures a block in one lane of a group. The others are silent, unless they're given.
pub fn measured(samples: [i16], width: Width, lane: Lane = 0, others: [i16] = []) -> Measured {
  var blocks = [[i16(0); block_samples]; group_blocks]
  for n, other in others.chunks(block_samples) { blocks[n] = Blocks.of(other).at(0) }
  blocks[lane] = Blocks.of(samples).at(0)

  var strips = List.filled(max_strips(width), [u8(0); 64])
  ranges = ranges_of(as_strips(blocks), width, proof_only(blocks))
  errors = measure(as_strips(blocks), ranges, width, edit strips, proof_only(blocks))
  Measured { blocks, ranges, errors, strips: strips[..errors.rows * row_strips], lane, width }
}

// Returns the exponent that gives the whole block its least error, and that error.
fn Measured.best_shared(self) -> (Int, Int) {
  (@ranges.lowest[@lane] + @errors.shared_row[@lane], @errors.shared_error[@lane])
}

test "no exponent that's left out is better for any pair" (
  shape: Shape,
  seed: Int,
  width: Width,
  lane: Lane,
  has_others: Bool,
) {
  samples = signal(shape, block_pairs, seed)
  others = signal(shape, if has_others { group_blocks * block_pairs } else { 0 }, ~seed)
  Measured { ranges, errors, strips, .. } = measured(samples, width, lane, others)
  for exponent in 0..=16 - width {
    row = (exponent - ranges.lowest[lane]).clamp(0, errors.rows - 1)
    for pair in 0..block_pairs {
      error = error_at(strips, row, lane, pair)
      expect error == model.pair_error(samples, pair, width, ranges.lowest[lane] + row)
      expect error <= model.pair_error(samples, pair, width, exponent)
    }
  }
}

test "the shared exponent is the best of all" (
  samples: [i16; block_samples],
  width: Width,
  lane: Lane,
) {
  expect measured(samples, width, lane).best_shared().1 == model.shared_error(samples, width)
}

test "no choice saves more error than a block's limits allow" (
  shape: Shape,
  seed: Int,
  width: Width,
  lane: Lane,
) {
  samples = signal(shape, block_pairs, seed)
  others = signal(shape, group_blocks * block_pairs, ~seed)
  block = measured(samples, width, lane, others)
  limits = limits_of(block.strips, block.errors.shared_error)
  spike_bits = model.slot_bits(width, 0, 1)
  errors = model.best_errors(samples, width, block_pairs * spike_bits)
  for bits, error in errors {
    expect errors[0] - error <= limits.splits[lane] + bits / spike_bits * limits.spike[lane]
  }

  // A split at every pair saves just that much.
  expect errors[0] - model.error_with(samples, width, 0xfffe, 0) == limits.splits[lane]
}

test "a peak is clipped a little if that spares the rest of the block" {
  expect measured([32, 1, 3, 5], 6).best_shared() == (0, 1)
}

test "a peak just below a power of two may be best at the exponent above its own" {
  expect measured([13, 0], 2).best_shared() == (4, 9)
}

test "an exponent that clips even the quietest pair by over a step and a half is left out" {
  expect measured([267, 0, 900, 0], 6).ranges.lowest[0] == 3
  expect measured([268, 0, 900, 0], 6).ranges.lowest[0] == 4
}
