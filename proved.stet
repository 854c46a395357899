// Rules that are about the writer and the reader together.

import ./block { Layout, block_pairs, block_samples }
import ./quantizer { Width, never_wraps_or_changes_sign, restored }
import ./reader
import ./writer

// Returns what the reader makes of the fields that the writer makes of a block.
pub fn through_fields(
  samples: [i16; block_samples],
  layout: Layout,
  width: Width,
) -> [i16; block_samples] {
  proved require layout.suits(width)

  // A spike comes back exactly, and any other sample as the nearest value at its exponent.
  claim every k in 0..block_samples { result[k] == sent_as(samples, layout, width, k) }

  // No sample comes back with the opposite sign, and a loud one doesn't fade to zero.
  claim every k in 0..block_samples { keeps_sign(samples[k], result[k]) }

  encoded = writer.encode(samples, layout, width)
  var exponents = [u32(0); block_pairs], back = [i16(0); block_samples]
  for pair in 0..block_pairs {
    invariant every k in 0..pair { exponents[k] & 15 == layout.exponent(k) }

    exponents[pair] = u32((layout.exponents >> (4 * pair)) & 15)
  }

  reader.decode(encoded.fields, exponents, encoded.spikes, width, edit back)
  prove every pair in 0..block_pairs {
    back[2 * pair] == sent_as(samples, layout, width, 2 * pair)
      and back[2 * pair + 1] == sent_as(samples, layout, width, 2 * pair + 1)
  }

  prove every k in 0..block_samples { back[k] == sent_as(samples, layout, width, k) } by {
    prove back[2 * (k / 2)] == sent_as(samples, layout, width, 2 * (k / 2))
    prove back[2 * (k / 2) + 1] == sent_as(samples, layout, width, 2 * (k / 2) + 1)
  }

  prove every k in 0..block_samples { keeps_sign(samples[k], back[k]) } by {
    never_wraps_or_changes_sign(samples[k], width, layout.exponent(k / 2))
  }

  back
}

type Place = Int where 0 <= it < block_samples

spec fn sent_as(samples: [i16; block_samples], layout: Layout, width: Width, k: Place) -> Int {
  if layout.is_spike(samples, width, k / 2) { return samples[k] }
  restored(samples[k], width, layout.exponent(k / 2))
}

spec fn keeps_sign(sent: Int, back: Int) -> Bool {
  if back == 0 { -8192 < sent < 8192 } else if back > 0 { sent > 0 } else { sent < 0 }
}
