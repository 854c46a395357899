// Times packing and unpacking on one core, a frame at a time.

import blockfloat { Format, Packer }
import ../demo/radio { Interference }

// This is 33 million samples.
const pairs = 1 << 24

fn rate(samples: Size, time: Duration) -> Text {
  (F64(samples) / time.float_seconds() / 1e6).to_fixed(0).pad_start(5)
}

fn measure(format: Format, sent: [i16]) -> Text {
  count = sent.size / format.frame_samples()
  (frame_samples, frame_bytes) = (format.frame_samples(), format.frame_bytes)
  var frames = List.filled(count * frame_bytes, u8(1)), received = List.filled(sent.size, i16(1))
  var packer = Packer(format)

  start = Clock.monotonic()
  for n in 0..count {
    packer.pack_frame(
      sent[n * frame_samples..(n + 1) * frame_samples],
      edit frames[n * frame_bytes..(n + 1) * frame_bytes],
    )
  }

  packed = Clock.monotonic()
  for n in 0..count {
    format.unpack_frame(
      frames[n * frame_bytes..(n + 1) * frame_bytes],
      edit received[n * frame_samples..(n + 1) * frame_samples],
    )
  }

  unpacked = Clock.monotonic()
  var error = 0.0
  for at, sample in sent { error += F64(Int(received[at]) - sample).powi(2) }
  rms = (error / F64(sent.size)).sqrt().to_fixed(3).pad_start(9)
  "pack {rate(sent.size, packed - start)}   unpack {rate(sent.size, unpacked - packed)}   rms {rms}"
}

fn main() {
  formats = [
    Format(frame_bytes: 416, pairs: 256, width: 6),
    Format(frame_bytes: 1472, pairs: 1024, width: 4),
    Format(frame_bytes: 160, pairs: 64, width: 9),
    Format(frame_bytes: 768, pairs: 256, width: 6),
  ]

  Console.print("Millions of samples a second, and the error of a sample")
  for interference in Interference.all {
    Console.print(interference.description)
    sent = radio.listen(interference, pairs)
    for format in formats {
      title = "{format.pairs} pairs of {format.width} bits in {format.frame_bytes} bytes"
      Console.print("  {title.pad_end(37)}{measure(format, sent)}")
    }
  }
}
