// Makes up pulses that repeat over a faint signal, of each kind that README.md's promises cover.

import random
import ./recording { digitized }

// A `noisy` or `gaussian` pulse takes the faint signal's place, and the others are added to it. A
// carrier turns by so many radians for each pair.
pub type Kind = noisy(Int) | gaussian(F64) | steady(Int, Int) | carrier(F64, F64)

// The first `length` pairs of each period are a pulse. The faint signal is Gaussian noise if it has
// an RMS level, and otherwise a pattern that stays within 20 of zero.
pub data Pulses { period: Int, length: Int, kind: Kind, faint_level: F64? = none }

pub fn noisy(period: Int, length: Int, gain: Int) -> Pulses {
  Pulses { period, length, kind: :noisy(gain) }
}

pub fn steady(period: Int, length: Int, i: Int, q: Int) -> Pulses {
  Pulses { period, length, kind: :steady(i, q) }
}

pub const keyed_carrier = Pulses {
  period: 16,
  length: 12,
  kind: :carrier(30_000.0, 0.7),
  faint_level: 10.0,
}

// Returns interleaved I and Q samples. They're the same on every call.
pub fn Pulses.listen(self, pairs: Size) -> List<i16> {
  var rng = random.new(1), samples = List<i16>()
  for n in 0..pairs {
    var i = F64(7 * n % 41 - 20), q = F64(11 * n % 37 - 18)
    if @faint_level is some(level) { (i, q) = (level * rng.normal(), level * rng.normal()) }
    if n % @period < @length {
      (i, q) = match @kind {
        :noisy(gain) => (F64(gain * (37 * n % 1001 - 500)), F64(gain * (91 * n % 997 - 498)))
        :gaussian(level) => (level * rng.normal(), level * rng.normal())
        :steady(more_i, more_q) => (i + F64(more_i), q + F64(more_q))
        :carrier(level, turn) =>
          (i + level * (turn * F64(n)).cos(), q + level * (turn * F64(n)).sin())
      }
    }

    samples.push(digitized(i))
    samples.push(digitized(q))
  }

  samples
}
