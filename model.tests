// Slow and obvious versions of the package's rules, which call none of its code.

// Returns the squared distance from a sample to the nearest value that a mantissa can stand for.
pub fn sample_error(sample: Int, width: Int, exponent: Int) -> Int {
  step = 1 << exponent
  limit = 1 << (width - 1)
  below = sample.floor_div(step).clamp(-limit, limit - 1)
  above = min(below + 1, limit - 1)
  min((sample - below * step).pow(2), (sample - above * step).pow(2))
}

pub fn pair_error(samples: [i16], pair: Int, width: Int, exponent: Int) -> Int {
  sample_error(samples[2 * pair], width, exponent)
    + sample_error(samples[2 * pair + 1], width, exponent)
}

// Returns the least error that one shared exponent can give these samples.
pub fn shared_error(samples: [i16], width: Int) -> Int {
  var least = Int.max_value()
  for exponent in 0..=16 - width {
    least = min(least, samples.sum(sample => sample_error(sample, width, exponent)))
  }

  least
}

pub fn squared_distance(a: [i16], b: [i16]) -> Int {
  require a.size == b.size

  var total = 0
  for at, sample in a { total += (Int(sample) - b[at]).pow(2) }
  total
}

// Returns the least error of a block with just these splits and spikes, over all exponents.
pub fn error_with(samples: [i16], width: Int, splits: u16, spikes: u16) -> Int {
  var total = 0, run = List<i16>()
  for pair in 0..samples.size / 2 {
    if (splits >> pair) & 1 == 1 {
      total += shared_error(run, width)
      run.clear()
    }

    if (spikes >> pair) & 1 == 0 { run.extend(samples[2 * pair..2 * pair + 2]) }
  }

  total + shared_error(run, width)
}

pub fn slot_bits(width: Int, splits: Int, spikes: Int) -> Int {
  10 * splits + (38 - 2 * width) * spikes
}
