// Makes up the benchmark's recording: a tone in Gaussian noise, whose level drifts, and
// interference.

import math { tau }
import random
import ./basics { digitized }

pub table Part | description: Str {
  clear        | "clear"
  spikes       | "lone spikes"
  impulses     | "impulses"
  bursts       | "bursts"
}

const quietest = 50.0
const loudest = 2000.0

// The level goes from the quietest to the loudest and back in this many pairs.
const drift_pairs = 500_000.0

// Returns interleaved I and Q samples. They're the same on every call.
pub fn listen(part: Part, pairs: Size) -> List<i16> {
  var rng = random.new(1 + Int(part)), samples = List<i16>()
  var level = quietest, ringing = 0.0, ring_phase = 0.0, burst = 0.0, burst_left = 0
  samples.reserve_exact(2 * pairs)
  for n in 0..pairs {
    if n % 64 == 0 {
      level = quietest * (loudest / quietest).pow(0.5 - 0.5 * (tau * F64(n) / drift_pairs).cos())
    }

    phase = tau * 0.031 * F64(n % 1000)
    var i = level * (phase.cos() + rng.normal()), q = level * (phase.sin() + rng.normal())
    match part {
      :clear => {}
      :spikes => if rng.chance(0.015) {
        (size, angle) = (28_000.0 + 4767.0 * rng.float(), tau * rng.float())
        (i, q) = (i + size * angle.cos(), q + size * angle.sin())
      }
      :impulses => {
        if rng.chance(1.0 / 200.0) {
          (ringing, ring_phase) = (10_000.0 + 22_000.0 * rng.float(), tau * rng.float())
        }

        if ringing > 1.0 {
          (i, q) = (i + ringing * ring_phase.cos(), q + ringing * ring_phase.sin())
          (ringing, ring_phase) = (0.5 * ringing, ring_phase + 1.1)
        }
      }
      :bursts => {
        if rng.chance(1.0 / 300.0) {
          (burst, burst_left) = (5000.0 + 7000.0 * rng.float(), rng.between(4, 24))
        }

        if burst_left > 0 {
          (i, q) = (i + burst * rng.normal(), q + burst * rng.normal())
          burst_left -= 1
        }
      }
    }

    samples.push(digitized(i))
    samples.push(digitized(q))
  }

  samples
}
