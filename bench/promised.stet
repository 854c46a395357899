// The formats in which README.md promises a rate, and a bound on error.

import blockfloat { Format, LinkFormat }

// The last 15 have 10 spare bits for each block, as README.md suggests.
pub fn promised_formats() -> List<Format> {
  var formats: List<Format> = [Format(416, 256, 6), Format(1472, 1024, 4), Format(160, 64, 9)]
  for width in 2..=16 { formats.push(Format(64 * width + 30, 256, width)) }
  formats
}

// Returns the link format that has these frames inside its own.
pub fn link_format(inner: Format) -> LinkFormat {
  LinkFormat(inner.frame_bytes + 12, inner.pairs, inner.width)
}

pub fn title_of(format: Format) -> Text { "({format.frame_bytes}, {format.pairs}, {format.width})" }
