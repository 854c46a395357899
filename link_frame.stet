// A frame for a lossy link, which says where it belongs in the stream and shows if it's damaged.
//
// With numbers lowest byte first, it has:
//
//   6 bytes    Its position, which is the number of its first pair in the stream, from 0.
//   2 bytes    Its count of pairs, from 1 to the format's.
//   the rest   An ordinary frame, of those pairs padded with zeros.
//   4 bytes    Ethernet's CRC-32 of the format's pairs (2 bytes), its width (1 byte), and the frame's
//              earlier bytes. So a frame of another format is damaged too.

import crc
import ./blockfloat { BadFormat, Format, Packer }
import ./link_meaning { checksum_of, count_in, inner_frame, is_sound, position_in }
import ./meaning { carries, holds_blocks }

pub const max_stream_pairs = 1 << 48
const max_frame_pairs = 65_535

const count_at = 6
const header_bytes = 8
const checksum_bytes = 4
const added_bytes = header_bytes + checksum_bytes

// A number of pairs from the start of a stream.
pub type Position = Int where 0 <= it <= max_stream_pairs

// What both ends of a link have to agree on. `inner` is the format of the frame inside each one.
pub type LinkFormat { pub readonly inner: Format } where inner.pairs <= max_frame_pairs

// Each link frame has `frame_bytes` bytes, of which 12 aren't for its samples.
pub fn LinkFormat.new(frame_bytes: Int, pairs: Int, width: Int) -> LinkFormat fails BadFormat {
  spec has_room = 2 * pairs * width + 5 * ((pairs + 15) / 16) <= 8 * (frame_bytes - 12)
  spec are_sizes = 1 <= pairs <= 65_535 and frame_bytes <= 1 << 56

  claim succeeds == (are_sizes and 2 <= width <= 16 and has_room)
  claim if succeeds {
    result.frame_bytes() == frame_bytes
      and result.inner.pairs == pairs
      and result.inner.width == width
  }

  size = Size.of(frame_bytes) else fail :bad_frame_bytes(frame_bytes)
  if pairs > max_frame_pairs { fail :bad_pairs(pairs) }

  // A frame of under 12 bytes has none for its samples, so it's too small as well.
  inner = Format(max(size - added_bytes, 0), pairs, width) catch :too_small(needed) {
    fail :too_small(needed + added_bytes)
  }

  LinkFormat { inner }
}

pub fn LinkFormat.frame_bytes(self) -> Int { @inner.frame_bytes + added_bytes }

pub data DamagedFrame {}

DamagedFrame is Shown {
  fn text(self) -> Text { "a link frame is damaged, or is of another format" }
}

// What one link frame holds. The samples have no padding.
pub data Excerpt { position: Position, samples: List<i16> }

// Reads one frame alone, with no receiver.
pub fn LinkFormat.read(self, frame: [u8]) -> Excerpt fails DamagedFrame {
  claim succeeds == read_frame returned some(_)
  claim if succeeds {
    is_sound(frame, @inner)
      and result.position == position_in(frame)
      and result.samples.size == 2 * count_in(frame)
      and holds_blocks(inner_frame(frame), @inner.width, result.samples, (@inner.pairs + 15) / 16)
  }

  claim never panics
  claim terminates

  var samples = List.filled(@inner.frame_samples(), i16(0))
  span = read_frame(self, frame, edit samples) else fail DamagedFrame {}
  samples.truncate(2 * span.pairs)
  Excerpt { position: span.position, samples }
}

// The part of a stream that a frame holds.
pub data Span { position: Position, pairs: Size }
  where pairs > 0 and position + pairs <= max_stream_pairs

// Overwrites all of `frame`. The packer is for the link format's inner frames.
pub fn write_frame(edit packer: Packer, span: Span, padded: [i16], edit frame: [u8]) {
  require span.pairs <= packer.format.pairs <= max_frame_pairs
  require padded.size == packer.format.frame_samples()
  require frame.size == packer.format.frame_bytes + added_bytes

  claim is_sound(frame, packer.format) and identical(packer.format, (old packer).format)
  claim position_in(frame) == span.position and count_in(frame) == span.pairs
  claim carries(inner_frame(frame), packer.format.width, padded)
  claim never panics
  claim never allocates
  claim terminates

  end = frame.size - checksum_bytes
  frame.store_le32(0, u32(span.position % (1 << 32)))
  frame.store_le16(4, u16(span.position >> 32))
  frame.store_le16(count_at, u16(span.pairs))
  packer.pack_frame(padded, edit frame[header_bytes..end])
  frame.store_le32(end, checksum(packer.format, frame[..end]))
}

// Fills `padded` from a frame. Returns none if that's damaged, and may have overwritten some of
// them.
pub fn read_frame(format: LinkFormat, frame: [u8], edit padded: [i16]) -> Span? {
  require padded.size == format.inner.frame_samples()

  claim (result is not none) == (is_sound(frame, format.inner) and Format.unpack_frame returned _)
  claim if is_sound(frame, format.inner) { Format.unpack_frame called }
  claim before Format.unpack_frame(inner, bytes, _) {
    identical(inner, format.inner) and bytes == inner_frame(frame)
  }

  claim if result is some(span) {
    span.position == position_in(frame)
      and span.pairs == count_in(frame)
      and holds_blocks(
        inner_frame(frame),
        format.inner.width,
        padded,
        (format.inner.pairs + 15) / 16,
      )
  }

  claim never panics
  claim never allocates
  claim terminates

  if frame.size != format.frame_bytes() { return none }
  end = frame.size - checksum_bytes
  if frame.load_le32(end) != checksum(format.inner, frame[..end]) { return none }

  position = Int(frame.load_le32(0)) + (Int(frame.load_le16(4)) << 32)
  pairs = Int(frame.load_le16(count_at))
  if not (1 <= pairs <= format.inner.pairs) or position + pairs > max_stream_pairs { return none }

  format.inner.unpack_frame(frame[header_bytes..end], edit padded) catch _ { return none }
  Span { position, pairs }
}

fn checksum(inner: Format, bytes: [u8]) -> u32 {
  require inner.pairs <= max_frame_pairs

  claim result == checksum_of(bytes, inner)

  shape = [u8(inner.pairs % 256), u8(inner.pairs / 256), u8(inner.width)]
  crc.crc32(crc.crc32(0, shape), bytes)
}
