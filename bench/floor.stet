// Checks that the built package packs, unpacks, sends and receives tens of millions of samples a
// second, on each kind of signal and in each format for which README.md promises that.

import blockfloat { Format, LinkFormat, Offset, Packer, Receiver, Sender }
import ../bench/recording { Part }

// This is the fewest that can be called tens.
const min_millions = 20.0

// Other work on the machine can slow any one try, so a call only has to be fast enough in one.
const max_tries = 200
const max_pulse_tries = 2000
const recording_pairs = 1 << 17

// This is the smallest buffer for which a sender's rate is promised.
const buffer_pairs = 100

// A usual offset, and the largest in each direction.
const offsets = [
  Offset { i: 600, q: -400 },
  Offset { i: -4096, q: -4096 },
  Offset { i: 4096, q: 4096 },
]

data TooSlow { why: Text }

fn check_rate<E>(title: Str, tries: Int, call: fn() fails E) {
  var best = 0.0
  for _ in 0..tries {
    start = Clock.monotonic()
    call()
    seconds = (Clock.monotonic() - start).float_seconds()
    best = max(best, F64(2 * recording_pairs) / seconds / 1e6)
    if best >= min_millions { return }
  }

  fail TooSlow { why: "{title} only did {best.to_fixed(1)} million samples a second" }
}

fn check_calls(format: Format, sent: [i16], signal: Str, tries: Int) {
  title = "on {signal} in ({format.frame_bytes}, {format.pairs}, {format.width})"
  var frames = format.pack(sent), received = copy sent, packer = Packer(format)
  check_rate("pack_frame, {title},", tries, () => {
    for n, part in sent.chunks(format.frame_samples()) {
      packer.pack_frame(part, edit frames.chunk(n, format.frame_bytes))
    }
  })

  check_rate("unpack_frame, {title},", tries, () => {
    for n, frame in frames.chunks(format.frame_bytes) {
      format.unpack_frame(frame, edit received.chunk(n, format.frame_samples()))
    }
  })

  check_rate("pack, {title},", tries, () => { frames = format.pack(sent) })
  check_rate("unpack, {title},", tries, () => { received = format.unpack(frames) })

  link = LinkFormat(format.frame_bytes + 12, format.pairs, format.width)
  check_link(link, sent, Offset { i: 0, q: 0 }, "{title} plus 12 bytes", tries)
  for offset in offsets {
    named = "{title} plus 12 bytes, with the offset ({offset.i}, {offset.q})"
    check_link(link, recording.with_offset(sent, offset.i, offset.q), offset, named, tries)
    check_link(link, sent, offset, "{named} that the radio doesn't have", tries)
  }
}

fn check_link(format: LinkFormat, sent: [i16], offset: Offset, title: Str, tries: Int) {
  var frames = List<u8>(), received = List<i16>()
  check_rate("send, {title},", tries, () => {
    var sender = Sender(format)
    sender.set_offset(offset.i, offset.q)
    frames.clear()
    for buffer in sent.chunks(2 * buffer_pairs) {
      sender.send(buffer, frame => frames.extend(frame))
    }
  })

  check_rate("receive, {title},", tries, () => {
    var receiver = Receiver(format, 1000)
    received.clear()
    for frame in frames.chunks(format.frame_bytes()) {
      _ = receiver.receive(frame)
      received.extend(receiver.samples())
    }
  })

  corrected = recording.with_offset(sent, -offset.i, -offset.q)
  if received != format.inner.unpack(format.inner.pack(corrected)) {
    panic("the link that was timed {title} didn't carry the signal")
  }
}

fn check_formats(sent: [i16], signal: Str, tries: Int) {
  for format in [Format(416, 256, 6), Format(1472, 1024, 4), Format(160, 64, 9)] {
    check_calls(format, sent, signal, tries)
  }

  // Each block has 10 spare bits, as README.md suggests.
  for width in 2..=16 {
    check_calls(Format(64 * width + 30, 256, width), sent, signal, tries)
  }
}

fn main() {
  for part in Part.all {
    check_formats(recording.listen(part, recording_pairs), part.description, max_tries)
  }

  check_formats(recording.off_center(recording_pairs), "a faint signal with an offset", max_tries)

  // The loudest of these clip nearly every sample of a pulse.
  for level in [500, 4000, 16_000, 64_000, 1_000_000] {
    sent = recording.pulses(F64(level), recording_pairs)
    check_formats(sent, "pulses of level {level}", max_pulse_tries)
  }

  check_formats(recording.square_pulses(recording_pairs), "square pulses", max_pulse_tries)
}
