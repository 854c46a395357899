// Makes up signals for the generated tests. Plain generated lists are seldom shaped like a radio's.

import random
import ./basics { digitized }

pub type Shape = noise | spiky | bursty | jumpy | extreme | round | sparse | pulsed

pub fn signal(shape: Shape, pairs: Size, seed: Int) -> List<i16> {
  var rng = random.new(seed), samples = List<i16>(), burst_left = 0
  quiet = F64(1 << rng.below(12)) * (1.0 + rng.float())
  for _ in 0..pairs {
    burst_left = if rng.chance(0.04) { rng.between(2, 12) } else { max(burst_left - 1, 0) }
    level = match shape {
      :spiky if rng.chance(0.03) => 20000.0
      :bursty if burst_left > 0 => 30.0 * quiet
      :jumpy => F64(1 << rng.below(16))
      :sparse if rng.chance(0.8) => 0.0
      :pulsed if rng.chance(0.5) => 500.0 * quiet  // Anything from faint to clipping.
      else => quiet
    }

    for _ in 0..2 {
      value = match shape {
        :extreme => [-32768, -32767, -1, 0, 1, 32766, 32767][rng.below(7)]

        // These are exact at several exponents, so many choices tie.
        :round => (rng.below(4) - 2) << (2 * rng.below(8))
        else => Int(digitized(level * rng.normal()))
      }

      samples.push(i16(value))
    }
  }

  samples
}

// Returns pieces of several shapes, end to end.
pub fn any_signal(edit rng: random.Rng, pairs: Size) -> List<i16> {
  var samples = List<i16>()
  while samples.size < 2 * pairs {
    shape = Shape.all[rng.below(Shape.all.size)]
    samples.extend(signal(shape, 1 + rng.below(pairs), rng.below(1 << 30)))
  }

  samples[..2 * pairs]
}

// Only a few blocks differ, so many bids are worth the same.
pub fn repetitive_signal(edit rng: random.Rng, pairs: Size) -> List<i16> {
  blocks = any_signal(edit rng, 16 * (1 + rng.below(6))).chunks(32).map(block => copy block)
  samples = List.filled_by(pairs.ceil_div(16), _ => rng.below(blocks.size)).flat_map(n => blocks[n])
  samples[..2 * pairs]
}

// Returns a radio's offset, whose numbers are often zero or at a limit.
pub fn any_offset(edit rng: random.Rng) -> (Int, Int) {
  numbers = List.filled_by(2, _ => {
    if rng.chance(0.5) { 4096 * (rng.below(3) - 1) } else { rng.below(8193) - 4096 }
  })

  (numbers[0], numbers[1])
}
