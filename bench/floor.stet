// Checks that the built package packs and unpacks tens of millions of samples a second.
//
// With any argument, it checks every width too.

import blockfloat { Format, Packer }
import ../bench/recording { Part }

// This is the fewest that can be called tens.
const min_millions = 20.0

// Other work on the machine can slow any one try, so a call only has to be fast enough in one.
const max_tries = 2000
const recording_pairs = 1 << 17

data TooSlow { why: Text }

fn check_rate<E>(title: Str, call: fn() fails E) {
  var best = 0.0
  for _ in 0..max_tries {
    start = Clock.monotonic()
    call()
    seconds = (Clock.monotonic() - start).float_seconds()
    best = max(best, F64(2 * recording_pairs) / seconds / 1e6)
    if best >= min_millions { return }
  }

  fail TooSlow { why: "{title} only did {best.to_fixed(1)} million samples a second" }
}

fn check_calls(format: Format, sent: [i16], title: Str) {
  var frames = format.pack(sent), received = copy sent, packer = Packer(format)
  check_rate("pack_frame, {title},", () => {
    for n, part in sent.chunks(format.frame_samples()) {
      packer.pack_frame(part, edit frames.chunk(n, format.frame_bytes))
    }
  })

  check_rate("unpack_frame, {title},", () => {
    for n, frame in frames.chunks(format.frame_bytes) {
      format.unpack_frame(frame, edit received.chunk(n, format.frame_samples()))
    }
  })

  check_rate("pack, {title},", () => { frames = format.pack(sent) })
  check_rate("unpack, {title},", () => { received = format.unpack(frames) })
}

fn main() {
  for part in Part.all {
    sent = recording.listen(part, recording_pairs)
    for format in [Format(416, 256, 6), Format(1472, 1024, 4), Format(160, 64, 9)] {
      check_calls(format, sent, "on {part.description} in frames of {format.pairs} pairs")
    }
  }

  square = recording.square_pulses(recording_pairs)
  for format in [Format(416, 256, 6), Format(1472, 1024, 4)] {
    check_calls(format, square, "on square pulses in frames of {format.pairs} pairs")
  }

  if Env.args().is_empty() { return }

  // The loudest of these clip nearly every sample of a pulse.
  for level in [500, 4000, 16_000, 64_000, 1_000_000] {
    sent = recording.pulses(F64(level), recording_pairs)
    for width in 2..=16 {
      // Each block has 10 spare bits, as README.md suggests.
      format = Format(64 * width + 30, 256, width)
      check_calls(format, sent, "on pulses of level {level} at a width of {width}")
    }
  }
}
