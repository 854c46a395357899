// A frame for a lossy link, which says where it belongs in the stream and shows if it's damaged.
//
// With numbers lowest byte first, it has:
//
//   6 bytes    Its position, which is the number of its first pair in the stream, from 0.
//   2 bytes    Its count of pairs, from 1 to the format's.
//   the rest   An ordinary frame, of those pairs padded with zeros.
//   4 bytes    Ethernet's CRC-32 of the format's pairs (2 bytes), its width (1 byte), and the frame's
//              earlier bytes. So a frame of another format is damaged too.

import crc
import ./blockfloat { BadFormat, Format, Packer }

pub const max_stream_pairs = 1 << 48
const max_frame_pairs = 65_535

const count_at = 6
const header_bytes = 8
const checksum_bytes = 4
const added_bytes = header_bytes + checksum_bytes

// A number of pairs from the start of a stream.
pub type Position = Int where 0 <= it <= max_stream_pairs

// What both ends of a link have to agree on. `inner` is the format of the frame inside each one.
pub type LinkFormat { pub readonly inner: Format } where inner.pairs <= max_frame_pairs

// Each link frame has `frame_bytes` bytes, of which 12 aren't for its samples.
pub fn LinkFormat.new(frame_bytes: Int, pairs: Int, width: Int) -> LinkFormat fails BadFormat {
  size = Size.of(frame_bytes) else fail :bad_frame_bytes(frame_bytes)
  if pairs > max_frame_pairs { fail :bad_pairs(pairs) }

  // A frame of under 12 bytes has none for its samples, so it's too small as well.
  inner = Format(max(size - added_bytes, 0), pairs, width) catch :too_small(needed) {
    fail :too_small(needed + added_bytes)
  }

  LinkFormat { inner }
}

pub fn LinkFormat.frame_bytes(self) -> Int { @inner.frame_bytes + added_bytes }

pub data DamagedFrame {}

DamagedFrame is Shown {
  fn text(self) -> Text { "a link frame is damaged, or is of another format" }
}

// What one link frame holds. The samples have no padding.
pub data Excerpt { position: Position, samples: List<i16> }

// Reads one frame alone, with no receiver.
pub fn LinkFormat.read(self, frame: [u8]) -> Excerpt fails DamagedFrame {
  var samples = List.filled(@inner.frame_samples(), i16(0))
  span = read_frame(self, frame, edit samples) else fail DamagedFrame {}
  samples.truncate(2 * span.pairs)
  Excerpt { position: span.position, samples }
}

// The part of a stream that a frame holds.
pub data Span { position: Position, pairs: Size }
  where pairs > 0 and position + pairs <= max_stream_pairs

// Overwrites all of `frame`. The packer is for the link format's inner frames.
pub fn write_frame(edit packer: Packer, span: Span, padded: [i16], edit frame: [u8]) {
  require span.pairs <= packer.format.pairs <= max_frame_pairs
  require padded.size == packer.format.frame_samples()
  require frame.size == packer.format.frame_bytes + added_bytes

  end = frame.size - checksum_bytes
  frame.store_le32(0, u32(span.position % (1 << 32)))
  frame.store_le16(4, u16(span.position >> 32))
  frame.store_le16(count_at, u16(span.pairs))
  packer.pack_frame(padded, edit frame[header_bytes..end])
  frame.store_le32(end, checksum(packer.format, frame[..end]))
}

// Fills `padded` from a frame. Returns none if that's damaged, and may have overwritten some of
// them.
pub fn read_frame(format: LinkFormat, frame: [u8], edit padded: [i16]) -> Span? {
  require padded.size == format.inner.frame_samples()

  if frame.size != format.frame_bytes() { return none }
  end = frame.size - checksum_bytes
  if frame.load_le32(end) != checksum(format.inner, frame[..end]) { return none }

  position = Int(frame.load_le32(0)) + (Int(frame.load_le16(4)) << 32)
  pairs = Int(frame.load_le16(count_at))
  if not (1 <= pairs <= format.inner.pairs) or position + pairs > max_stream_pairs { return none }

  format.inner.unpack_frame(frame[header_bytes..end], edit padded) catch _ { return none }
  Span { position, pairs }
}

fn checksum(inner: Format, bytes: [u8]) -> u32 {
  require inner.pairs <= max_frame_pairs

  shape = [u8(inner.pairs % 256), u8(inner.pairs / 256), u8(inner.width)]
  crc.crc32(crc.crc32(0, shape), bytes)
}
