// Makes formats for the tests.

import random
import ./bench/promised { promised_formats }
import ./blockfloat { Format, LinkFormat, Width }

pub fn format_with(pairs: Int, width: Width, spare_bytes: Int) -> Format {
  needed = (2 * pairs * width + 5 * pairs.ceil_div(16)).ceil_div(8)
  Format(needed + spare_bytes, pairs, width) catch _ { panic("the frame is large enough") }
}

// Returns a format of up to this many pairs, with anything from no spare bits to more than enough.
pub fn any_format(edit rng: random.Rng, max_pairs: Int) -> Format {
  pairs = 1 + rng.below(max_pairs)
  format_with(pairs, 2 + rng.below(15), rng.below(2 + ((6 * pairs) >> rng.below(6))))
}

pub fn any_promised_format(edit rng: random.Rng) -> Format {
  formats = promised_formats()
  formats[rng.below(formats.size)]
}

pub fn any_link_format(edit rng: random.Rng, max_pairs: Int) -> LinkFormat {
  inner = any_format(edit rng, max_pairs)
  LinkFormat(inner.frame_bytes + 12, inner.pairs, inner.width) catch _ {
    panic("there are few enough pairs")
  }
}

// Formats of up to five blocks, with up to 100 spare bytes.
pub data Setup { pairs: Int, width: Width, spare_bytes: Int }
  where 1 <= pairs <= 80 and 0 <= spare_bytes <= 100

pub fn Setup.format(self) -> Format { format_with(@pairs, @width, @spare_bytes) }
