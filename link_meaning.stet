// What a link frame's bytes mean, for claims. This is the description at the top of
// link_frame.stet. Its numbers are written out, so that a slip in the code's constants doesn't
// change it.

import crc
import ./blockfloat { Format }
import ./meaning { byte_at, carries }

pub spec fn position_in(frame: [u8]) -> Int {
  two_bytes(frame, 0) + 0x1_0000 * two_bytes(frame, 2) + 0x1_0000_0000 * two_bytes(frame, 4)
}

pub spec fn count_in(frame: [u8]) -> Int { two_bytes(frame, 6) }

pub spec fn inner_frame(frame: [u8]) -> [u8] {
  if frame.size < 12 { [] } else { frame[8..frame.size - 4] }
}

// Whether a frame's size, checksum, count and end are right, which is all but its inner frame.
pub spec fn is_sound(frame: [u8], inner: Format) -> Bool {
  end = frame.size - 4
  frame.size == inner.frame_bytes + 12
    and two_bytes(frame, end) + 0x1_0000 * two_bytes(frame, end + 2)
      == checksum_of(frame[..end], inner)
    and 1 <= count_in(frame) <= inner.pairs
    and position_in(frame) + count_in(frame) <= 1 << 48
}

// Whether a frame was made from these samples, the first of which is at `position` in the stream.
pub spec fn is_frame_of(frame: [u8], inner: Format, position: Int, sent: [i16]) -> Bool {
  is_sound(frame, inner)
    and position_in(frame) == position
    and 2 * count_in(frame) == sent.size
    and carries(inner_frame(frame), inner.width, sent)
}

pub spec fn checksum_of(bytes: [u8], inner: Format) -> u32 {
  shape = [u8.wrap(inner.pairs), u8.wrap(inner.pairs / 256), u8.wrap(inner.width)]
  crc.crc32_of(crc.crc32_of(0, shape), bytes)
}

spec fn two_bytes(frame: [u8], at: Int) -> Int {
  Int(byte_at(frame, at)) + 256 * Int(byte_at(frame, at + 1))
}
