// Makes signals for the tests. Plain generated lists are seldom shaped like a radio's.

import random

pub type Shape = noise | spiky | bursty | jumpy | extreme | round | sparse

pub fn signal(shape: Shape, pairs: Size, seed: Int) -> List<i16> {
  var rng = random.new(seed), samples = List<i16>(), burst_left = 0
  quiet = F64(1 << rng.below(12)) * (1.0 + rng.float())
  for _ in 0..pairs {
    burst_left = if rng.chance(0.04) { rng.between(2, 12) } else { max(burst_left - 1, 0) }
    level = match shape {
      :spiky if rng.chance(0.03) => 20000.0
      :bursty if burst_left > 0 => 30.0 * quiet
      :jumpy => F64(1 << rng.below(16))
      :sparse if rng.chance(0.8) => 0.0
      else => quiet
    }

    for _ in 0..2 {
      value = match shape {
        :extreme => [-32768, -32767, -1, 0, 1, 32766, 32767][rng.below(7)]

        // These are exact at several exponents, so many choices tie.
        :round => (rng.below(4) - 2) << (2 * rng.below(8))
        else => (level * rng.normal()).round().to_int_clamped(-32768, 32767)
      }

      samples.push(i16(value))
    }
  }

  samples
}
