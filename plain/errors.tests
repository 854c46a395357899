// Measures the squared error of each pair in a block, at each exponent that could suit it.

import ./block { Pairs, block_pairs, block_samples }
import ./quantizer {
  Exponent, Width, fitting_exponent, highest_useful_exponent, max_exponent, squared_error,
}

// Any run of the block's pairs has its least error at an exponent from `lowest` to `highest`, and
// only those rows are filled in. The package measures `row_count` of them, since it may leave out
// the lowest.
pub type Errors {
  pub readonly lowest: Exponent = 0,
  pub readonly highest: Exponent = 0,
  pub readonly row_count: Int = 1,
  pub readonly rows: [[u32; block_pairs]; max_exponent + 1] = [[0; block_pairs]; max_exponent + 1],
}

pub fn Errors.new() -> Errors { Errors {} }

// A short block is measured as if it were padded with zeros, which have no error.
pub fn Errors.measure(edit self, samples: [i16], width: Width) {
  require samples.size <= block_samples

  pairs = Pairs.of(samples)
  var quietest = i16.max_value(), loudest = i16(0)
  for pair in 0..block_pairs {
    (i, q) = (pairs.i[pair], pairs.q[pair])
    peak = max(i ^ (i >> 15), q ^ (q >> 15))
    loudest = max(loudest, peak)
    quietest = min(quietest, if i | q == 0 { i16.max_value() } else { peak })
  }

  // One below a pair's fitting exponent, clipping it a little may pay. From there down, its larger
  // sample loses more than the other could gain.
  @lowest = max(fitting_exponent(min(quietest, loudest), width) - 1, 0)
  @highest = highest_useful_exponent(loudest, width)
  is_clipped_far = 2 * Int(min(quietest, loudest)) >= ((1 << width) + 3) << @lowest
  @row_count = 1 + @highest - @lowest - Int(is_clipped_far)
  for exponent in @lowest..=@highest {
    for pair in 0..block_pairs {
      @rows[exponent][pair] = squared_error(pairs.i[pair], width, exponent)
        + squared_error(pairs.q[pair], width, exponent)
    }
  }
}

// Returns the exponent that gives the whole block its least error, and that error.
pub fn Errors.best_shared(self) -> (Exponent, Int) {
  var best = @lowest, least = Int.max_value()
  for exponent in @lowest..=@highest {
    var total = 0
    for error in @rows[exponent] { total += error }
    if total < least { (best, least) = (exponent, total) }
  }

  (best, least)
}
