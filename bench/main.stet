// Times the packing and unpacking of a long recording, a frame at a time and as a stream.
//
// Its argument is the millions of pairs in the recording, which is 100 if it's left out. The times
// go to standard error. Standard output has checksums of the answers, to compare builds by.

import blockfloat { Format, Packer }
import io
import ../signals/recording { Part }

const buffer_pairs = 1 << 16

// The time taken to pack and to unpack a frame at a time, and then by the stream calls.
type Times = [Duration; 4]

fn mixed(checksum: u64, value: u64) -> u64 { (checksum *% 0x100_0000_01b3) +% value }

// The caller's buffers, for the calls that take a frame at a time.
type Link { packer: Packer, frames: List<u8>, received: List<i16> }

// Sends a buffer through the link a frame at a time, and returns a checksum of what came out.
fn send_frames(sent: [i16], edit link: Link, edit times: Times) -> u64 {
  format = link.packer.format
  (frame_samples, frame_bytes) = (format.frame_samples(), format.frame_bytes)
  count = sent.size / frame_samples

  start = Clock.monotonic()
  for n in 0..count {
    link.packer.pack_frame(
      sent[n * frame_samples..(n + 1) * frame_samples],
      edit link.frames[n * frame_bytes..(n + 1) * frame_bytes],
    )
  }

  packed = Clock.monotonic()
  for n in 0..count {
    format.unpack_frame(
      link.frames[n * frame_bytes..(n + 1) * frame_bytes],
      edit link.received[n * frame_samples..(n + 1) * frame_samples],
    )
  }

  times[0] += packed - start
  times[1] += Clock.monotonic() - packed

  var checksum = u64(0), error = 0
  frames = link.frames[..count * frame_bytes]
  for at in 0..frames.size by 8 { checksum = mixed(checksum, frames[at..].load_le64_padded()) }
  for at in 0..count * frame_samples { error += (Int(link.received[at]) - sent[at]).pow(2) }
  mixed(checksum, u64(error))
}

// Sends a buffer through the link by the stream calls, and returns the last sample that came out.
fn send_stream(sent: [i16], format: Format, edit times: Times) -> i16? {
  start = Clock.monotonic()
  frames = format.pack(sent[..sent.size.round_down(format.frame_samples())])
  packed = Clock.monotonic()
  received = format.unpack(frames)
  times[2] += packed - start
  times[3] += Clock.monotonic() - packed
  received.last()
}

fn print_row(title: Str, cells: [Text]) {
  io.print_error("{title.pad_end(38)}{cells.map(cell => cell.pad_start(13)).join("")}")
}

fn main() {
  millions = Env.args().first()?.to_int() else 100
  part_pairs = millions * 1_000_000 / Part.all.size
  formats = [Format(416, 256, 6), Format(1472, 1024, 4), Format(160, 64, 9)]

  print_row("Nanoseconds for each pair", ["pack_frame", "unpack_frame", "pack", "unpack"])
  var totals: Times = [0s; 4]
  for part in Part.all {
    sent = recording.listen(part, part_pairs)
    for format in formats {
      var times: Times = [0s; 4], checksum = u64(0)
      var link = Link {
        packer: Packer(format),
        frames: List.filled(buffer_pairs / format.pairs * format.frame_bytes, u8(0)),
        received: List.filled(2 * buffer_pairs, i16(0)),
      }

      for buffer in sent.chunks(2 * buffer_pairs) {
        checksum = mixed(checksum, send_frames(buffer, edit link, edit times))
      }

      var lasts = 0
      for buffer in sent.chunks(2 * buffer_pairs) {
        lasts += send_stream(buffer, format, edit times) else 0
      }

      title = "{part.description}, {format.pairs} pairs of {format.width} bits"
      Console.print("{title}: {checksum.hex(16)} {lasts}")
      print_row(
        title,
        times.map(time => (1e9 * time.float_seconds() / F64(part_pairs)).to_fixed(2)),
      )
      for call, time in times { totals[call] += time }
    }
  }

  print_row("Seconds in all", totals.map(time => time.float_seconds().to_fixed(2)))
}
