// Makes up the demo's signals: a quiet tone in noise, and some interference.

import math { tau }
import random
import ./basics { digitized }

pub table Interference | description: Str {
  clear                | "no interference"
  spikes               | "ignition spikes"
  bursts               | "radar bursts"
  everywhere           | "a new level at every pair"
}

// Returns interleaved I and Q samples. They're the same on every call.
pub fn listen(interference: Interference, pairs: Size) -> List<i16> {
  var rng = random.new(1), samples = List<i16>(), burst_left = 0
  for n in 0..pairs {
    burst_left = if rng.chance(0.003) { rng.between(4, 24) } else { max(burst_left - 1, 0) }
    noise = match interference {
      :spikes if rng.chance(0.015) => 20_000.0
      :bursts if burst_left > 0 => 6000.0
      :everywhere => F64(1 << rng.below(16))
      else => 80.0
    }

    phase = tau * 0.031 * F64(n)
    samples.push(digitized(150.0 * phase.cos() + noise * rng.normal()))
    samples.push(digitized(150.0 * phase.sin() + noise * rng.normal()))
  }

  samples
}
