import ./model
import ./signals { Shape, signal }

test "no exponent that's left out is better for any pair" (shape: Shape, seed: Int, width: Width) {
  samples = signal(shape, block_pairs, seed)
  var errors = Errors()
  errors.measure(samples, width)
  for exponent in 0..=16 - width {
    nearest = exponent.clamp(errors.lowest, errors.highest)
    for pair in 0..block_pairs {
      expect errors.rows[nearest][pair] == model.pair_error(samples, pair, width, nearest)
      expect errors.rows[nearest][pair] <= model.pair_error(samples, pair, width, exponent)
    }
  }
}

test "the shared exponent is the best of all" (samples: [i16; block_samples], width: Width) {
  var errors = Errors()
  errors.measure(samples, width)
  expect errors.best_shared().1 == model.shared_error(samples, width)
}

test "a peak is clipped a little if that spares the rest of the block" {
  var errors = Errors()
  errors.measure([32, 1, 3, 5], 6)
  expect errors.best_shared() == (0, 1)
}

test "a peak just below a power of two may be best at the exponent above its own" {
  var errors = Errors()
  errors.measure([13, 0], 2)
  expect errors.best_shared() == (4, 9)
}
