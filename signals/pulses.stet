// Makes up pulses over a faint signal, of each kind that README.md's promises cover.

import math { tau }
import random
import ./basics { digitized, faint_pair }

// A `noisy` or `gaussian` pulse takes the faint signal's place, and the others are added to it. A
// carrier turns by so many radians for each pair.
pub type Kind = noisy(Int) | gaussian(F64) | steady(Int, Int) | carrier(F64, F64)

// The first `length` pairs of each period are a pulse. The faint signal is Gaussian noise if it has
// an RMS level, and otherwise the pattern of `faint_pair`.
pub data Pulses { period: Int, length: Int, kind: Kind, faint_level: F64? = none }

pub fn noisy(period: Int, length: Int, gain: Int) -> Pulses {
  Pulses { period, length, kind: :noisy(gain) }
}

pub fn steady(period: Int, length: Int, i: Int, q: Int) -> Pulses {
  Pulses { period, length, kind: :steady(i, q) }
}

// Five loud pairs and five faint ones, over and over. Two thirds of the loud samples clip.
pub const square = noisy(10, 5, 200)

pub const keyed_carrier = Pulses {
  period: 16,
  length: 12,
  kind: :carrier(30_000.0, 0.7),
  faint_level: 10.0,
}

// Returns interleaved I and Q samples. They're the same on every call.
pub fn Pulses.listen(self, pairs: Size) -> List<i16> {
  var rng = random.new(1), samples = List<i16>()
  for n in 0..pairs {
    faint = faint_pair(n)
    var i = F64(faint.0), q = F64(faint.1)
    if @faint_level is some(level) { (i, q) = (level * rng.normal(), level * rng.normal()) }
    if n % @period < @length {
      (i, q) = match @kind {
        :noisy(gain) => (F64(gain * (37 * n % 1001 - 500)), F64(gain * (91 * n % 997 - 498)))
        :gaussian(level) => (level * rng.normal(), level * rng.normal())
        :steady(more_i, more_q) => (i + F64(more_i), q + F64(more_q))
        :carrier(level, turn) =>
          (i + level * (turn * F64(n)).cos(), q + level * (turn * F64(n)).sin())
      }
    }

    samples.push(digitized(i))
    samples.push(digitized(q))
  }

  samples
}

// Returns faint noise, which pulses of noise at this level cover at random for half of the time.
pub fn scattered(level: F64, pairs: Size) -> List<i16> {
  var rng = random.new(1), samples = List<i16>(), is_on = false
  for _ in 0..pairs {
    if rng.chance(0.25) { is_on = not is_on }
    for _ in 0..2 {
      samples.push(digitized((if is_on { level } else { 50.0 }) * rng.normal()))
    }
  }

  samples
}

// Returns a number that's as likely to be in any octave of the range.
fn spread(edit rng: random.Rng, low: F64, high: F64) -> F64 { low * (high / low).pow(rng.float()) }

pub fn nearest(number: F64) -> Int { number.round().to_int() else panic("the number is small") }

// This is anything from faint to clipping nearly every sample, and is loud over half of the time.
pub fn any_loudness(edit rng: random.Rng) -> F64 {
  if rng.chance(0.5) {
    spread(edit rng, 40.0, 150_000.0)
  } else {
    spread(edit rng, 3000.0, 70_000.0)
  }
}

pub fn any_kind(edit rng: random.Rng) -> Kind {
  level = any_loudness(edit rng)
  angle = tau * if rng.chance(0.5) { rng.float() } else { F64(rng.below(8)) / 8.0 }
  match rng.below(6) {
    0 => :noisy(max(nearest(level / 500.0), 1))
    1 => :gaussian(level)
    2 | 3 => :steady(nearest(level * angle.cos()), nearest(level * angle.sin()))
    else => :carrier(level, tau / 2.0 * rng.float())
  }
}

// Periods are from 2 to 1,500 pairs. Short pulses are the hardest, so most are short.
pub fn any_pulses(edit rng: random.Rng) -> Pulses {
  period = if rng.chance(0.3) {
    rng.between(8, 300)
  } else {
    nearest(spread(edit rng, 2.0, 1500.0))
  }

  length = match rng.below(3) {
    0 => rng.between(1, period - 1)
    1 => rng.between(1, min(period - 1, 12))
    else => nearest(spread(edit rng, 1.0, F64(period - 1)))
  }

  faint_level: F64? = if rng.chance(0.3) { spread(edit rng, 3.0, 60.0) } else { none }
  Pulses { period, length, kind: any_kind(edit rng), faint_level }
}
