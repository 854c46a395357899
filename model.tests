// Slow and obvious versions of the package's rules, which call none of its code.

// Returns the squared distance from a sample to the nearest value that a mantissa can stand for.
pub fn sample_error(sample: Int, width: Int, exponent: Int) -> Int {
  step = 1 << exponent
  limit = 1 << (width - 1)
  below = sample.floor_div(step).clamp(-limit, limit - 1)
  above = min(below + 1, limit - 1)
  min((sample - below * step).pow(2), (sample - above * step).pow(2))
}

pub fn pair_error(samples: [i16], pair: Int, width: Int, exponent: Int) -> Int {
  sample_error(samples[2 * pair], width, exponent)
    + sample_error(samples[2 * pair + 1], width, exponent)
}

// Returns the least error that one shared exponent can give these samples.
pub fn shared_error(samples: [i16], width: Int) -> Int {
  var least = Int.max_value()
  for exponent in 0..=16 - width {
    least = min(least, samples.sum(sample => sample_error(sample, width, exponent)))
  }

  least
}

pub fn squared_distance(a: [i16], b: [i16]) -> Int {
  require a.size == b.size

  var total = 0
  for at, sample in a { total += (Int(sample) - b[at]).pow(2) }
  total
}

// Returns the least error of a block with just these splits and spikes, over all exponents.
pub fn error_with(samples: [i16], width: Int, splits: u16, spikes: u16) -> Int {
  var total = 0, run = List<i16>()
  for pair in 0..samples.size / 2 {
    if (splits >> pair) & 1 == 1 {
      total += shared_error(run, width)
      run.clear()
    }

    if (spikes >> pair) & 1 == 0 { run.extend(samples[2 * pair..2 * pair + 2]) }
  }

  total + shared_error(run, width)
}

pub fn slot_bits(width: Int, splits: Int, spikes: Int) -> Int {
  10 * splits + (38 - 2 * width) * spikes
}

pub data Block { samples: List<i16>, splits: u16, spikes: u16 }

// Reads a frame a bit at a time, by the description at the top of block.stet.
pub fn read_frame(frame: [u8], pairs: Int, width: Int) -> List<Block> {
  var blocks = List<Block>(), at = 0
  for first in 0..pairs by 16 {
    var block = Block { samples: [], splits: 0, spikes: 0 }
    var exponents = [field(frame, edit at, 4); 16]
    while field(frame, edit at, 1) == 1 {
      mark = field(frame, edit at, 5)
      if mark >= 16 {
        block.spikes += 1 << (mark - 16)
      } else {
        block.splits += 1 << mark
        exponents[mark..].fill(field(frame, edit at, 4))
      }
    }

    for sample in 0..2 * min(16, pairs - first) {
      is_spike = (block.spikes >> (sample / 2)) & 1 == 1
      (bits, exponent) = if is_spike { (16, 0) } else { (width, exponents[sample / 2]) }
      number = field(frame, edit at, bits)
      mantissa = if number >= 1 << (bits - 1) { number - (1 << bits) } else { number }
      block.samples.push(i16(mantissa * (1 << exponent)))
    }

    blocks.push(block)
  }

  blocks
}

fn field(frame: [u8], edit at: Int, bits: Int) -> Int {
  var value = 0
  for bit in 0..bits {
    value += Int((frame[at / 8] >> (at % 8)) & 1) << bit
    at += 1
  }

  value
}

// Returns the least error of any frame whose splits and spikes take at most `spare` bits.
pub fn best_frame_error(samples: [i16], width: Int, spare: Int) -> Int {
  best_errors(samples, width, spare)[spare]
}

// Returns that for each number of bits from 0 to `spare`.
pub fn best_errors(samples: [i16], width: Int, spare: Int) -> List<Int> {
  // least[exponent][bits] is for the pairs so far, with at most that many bits spent.
  var least = List.filled(17 - width, List.filled(spare + 1, 0)), best = List.filled(spare + 1, 0)
  for pair in 0..samples.size / 2 {
    restart_bits = if pair % 16 == 0 { 0 } else { slot_bits(width, 1, 0) }
    spike_bits = slot_bits(width, 0, 1)
    var next_best = List.filled(spare + 1, Int.max_value())
    for exponent, edit row in least {
      for bits in restart_bits..=spare { row[bits] = min(row[bits], best[bits - restart_bits]) }

      error = pair_error(samples, pair, width, exponent)
      for bits in reverse 0..=spare {
        row[bits] += error
        if bits >= spike_bits { row[bits] = min(row[bits], row[bits - spike_bits]) }
        next_best[bits] = min(next_best[bits], row[bits])
      }
    }

    best = next_best
  }

  best
}

// Returns a block's least error with at most each number of splits, up to 3, and within that with
// at most each number of spikes, up to 7.
pub fn best_errors_by_count(samples: [i16], width: Int) -> [[Int; 8]; 4] {
  // least[exponent][splits][spikes] is for the pairs so far.
  var least = List.filled(17 - width, [[0; 8]; 4]), best = [[0; 8]; 4]
  for pair in 0..samples.size / 2 {
    var next_best = [[Int.max_value(); 8]; 4]
    for exponent, edit by_splits in least {
      error = pair_error(samples, pair, width, exponent)
      for splits, edit row in by_splits {
        if splits > 0 {
          for spikes in 0..8 { row[spikes] = min(row[spikes], best[splits - 1][spikes]) }
        }

        for spikes in reverse 0..8 {
          row[spikes] += error
          if spikes > 0 { row[spikes] = min(row[spikes], row[spikes - 1]) }
          next_best[splits][spikes] = min(next_best[splits][spikes], row[spikes])
        }
      }
    }

    best = next_best
  }

  best
}
