// The simplest made-up signals, and the steps that the others in this folder share. Each signal is
// interleaved I and Q samples, and is the same on every call.

import random

// Like a real converter, this clips at full scale.
pub fn digitized(level: F64) -> i16 { i16(level.round().to_int_clamped(-32768, 32767)) }

// Returns what a radio with this offset would make of a signal.
pub fn with_offset(samples: [i16], i: Int, q: Int) -> List<i16> {
  List.filled_by(samples.size, at => digitized(F64(samples[at] + [i, q][at % 2])))
}

// Returns the nth pair of a pattern that stays within 20 of zero.
pub fn faint_pair(n: Size) -> (Int, Int) { (7 * n % 41 - 20, 11 * n % 37 - 18) }

// Returns that pattern with one spike, from a radio whose offset is (600, -400).
pub fn off_center(pairs: Size) -> List<i16> {
  var samples = List<i16>()
  for n in 0..pairs {
    (i, q) = if n == 500 { (20_000, -20_000) } else { faint_pair(n) }
    samples.extend([i16(i), i16(q)])
  }

  with_offset(samples, 600, -400)
}

// Returns Gaussian noise with this RMS level.
pub fn noise(level: F64, pairs: Size) -> List<i16> {
  var rng = random.new(1)
  List.filled_by(2 * pairs, _ => digitized(level * rng.normal()))
}
