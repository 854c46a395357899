// Makes up a radio's recording: a tone in Gaussian noise, whose level drifts, and interference.

import math { tau }
import random

pub table Part | description: Str {
  clear        | "clear"
  spikes       | "lone spikes"
  impulses     | "impulses"
  bursts       | "bursts"
}

const quietest = 50.0
const loudest = 2000.0

// The level goes from the quietest to the loudest and back in this many pairs.
const drift_pairs = 500_000.0

// Returns interleaved I and Q samples. They're the same on every call.
pub fn listen(part: Part, pairs: Size) -> List<i16> {
  var rng = random.new(1 + Int(part)), samples = List<i16>()
  var level = quietest, ringing = 0.0, ring_phase = 0.0, burst = 0.0, burst_left = 0
  samples.reserve_exact(2 * pairs)
  for n in 0..pairs {
    if n % 64 == 0 {
      level = quietest * (loudest / quietest).pow(0.5 - 0.5 * (tau * F64(n) / drift_pairs).cos())
    }

    phase = tau * 0.031 * F64(n % 1000)
    var i = level * (phase.cos() + rng.normal()), q = level * (phase.sin() + rng.normal())
    match part {
      :clear => {}
      :spikes => if rng.chance(0.015) {
        (size, angle) = (28_000.0 + 4767.0 * rng.float(), tau * rng.float())
        (i, q) = (i + size * angle.cos(), q + size * angle.sin())
      }
      :impulses => {
        if rng.chance(1.0 / 200.0) {
          (ringing, ring_phase) = (10_000.0 + 22_000.0 * rng.float(), tau * rng.float())
        }

        if ringing > 1.0 {
          (i, q) = (i + ringing * ring_phase.cos(), q + ringing * ring_phase.sin())
          (ringing, ring_phase) = (0.5 * ringing, ring_phase + 1.1)
        }
      }
      :bursts => {
        if rng.chance(1.0 / 300.0) {
          (burst, burst_left) = (5000.0 + 7000.0 * rng.float(), rng.between(4, 24))
        }

        if burst_left > 0 {
          (i, q) = (i + burst * rng.normal(), q + burst * rng.normal())
          burst_left -= 1
        }
      }
    }

    samples.push(digitized(i))
    samples.push(digitized(q))
  }

  samples
}

// Returns faint noise, which pulses of noise at this level cover for half of the time.
pub fn pulses(level: F64, pairs: Size) -> List<i16> {
  var rng = random.new(1), samples = List<i16>(), is_on = false
  for _ in 0..pairs {
    if rng.chance(0.25) { is_on = not is_on }
    for _ in 0..2 {
      samples.push(digitized((if is_on { level } else { quietest }) * rng.normal()))
    }
  }

  samples
}

// Returns five loud pairs and five faint ones, over and over. Two thirds of the loud samples clip.
pub fn square_pulses(pairs: Size) -> List<i16> {
  var samples = List<i16>()
  for n in 0..pairs {
    (i, q) = if n % 10 < 5 {
      (200 * (37 * n % 1001) - 100_000, 200 * (91 * n % 997) - 99_600)
    } else {
      (7 * n % 41 - 20, 11 * n % 37 - 18)
    }

    samples.push(digitized(F64(i)))
    samples.push(digitized(F64(q)))
  }

  samples
}

// Returns a faint signal with one spike, from a radio whose offset is (600, -400).
pub fn off_center(pairs: Size) -> List<i16> {
  var samples = List<i16>()
  for n in 0..pairs {
    (i, q) = if n == 500 { (20_600, -20_400) } else { (580 + 7 * n % 41, -418 + 11 * n % 37) }
    samples.push(i16(i))
    samples.push(i16(q))
  }

  samples
}

// Returns what a radio with this offset would make of a signal.
pub fn with_offset(samples: [i16], i: Int, q: Int) -> List<i16> {
  List.filled_by(samples.size, at => digitized(F64(samples[at] + [i, q][at % 2])))
}

// Like a real converter, this clips at full scale.
pub fn digitized(level: F64) -> i16 { i16(level.round().to_int_clamped(-32768, 32767)) }
