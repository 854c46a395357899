// Sends some made-up radio signals through a link, and shows what the spare bytes are worth.

import blockfloat { Format }
import ../signals/radio { Interference }

// Samples below this level count as the quiet signal.
const quiet_level = 512

// Returns the quiet samples' signal-to-noise ratio, in decibels, after a trip through the link.
fn quiet_snr(format: Format, sent: [i16]) -> Text {
  frames = format.pack(sent)
  received = format.unpack(frames)

  var signal = 0, noise = 0
  for at, sample in sent {
    if sample.abs() >= quiet_level { continue }
    signal += Int(sample).pow(2)
    noise += (Int(received[at]) - sample).pow(2)
  }

  "{(10.0 * (F64(signal) / F64(noise)).log10()).to_fixed(1)} dB"
}

fn print_row(title: Str, cells: [Text]) {
  Console.print(title.pad_end(18) + cells.map(cell => cell.pad_start(16)).join(""))
}

fn main() {
  // 256 pairs take 1,024 bytes unpacked. The first format has no spare bits, and the last spends
  // its extra bytes on wider samples instead of on splits and spike slots.
  formats = [
    Format(frame_bytes: 394, pairs: 256, width: 6),
    Format(frame_bytes: 416, pairs: 256, width: 6),
    Format(frame_bytes: 458, pairs: 256, width: 7),
  ]

  Console.print("Signal-to-noise ratio of the quiet samples, with 256 pairs in a frame")
  print_row("frame", formats.map(format => "{format.frame_bytes} bytes"))
  print_row("sample", formats.map(format => "{format.width} bits"))
  print_row("spare", formats.map(format => "{format.spare_bits()} bits"))
  for interference in [Interference.clear, :spikes, :bursts] {
    sent = radio.listen(interference, 200 * 256)
    print_row(interference.description, formats.map(format => quiet_snr(format, sent)))
  }
}
