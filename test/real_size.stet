// Sends tens of millions of samples through the built package, and then frames of extreme shapes.

import blockfloat { Format, Packer }
import ../signals/radio

data Failed { why: Text }

// Returns the squared error of a round trip.
fn round_trip(format: Format, sent: [i16]) -> Int {
  frames = format.pack(sent)
  if frames.size * format.frame_samples() != sent.size * format.frame_bytes {
    fail Failed { why: "the frames have {frames.size} bytes" }
  }

  received = format.unpack(frames)
  var error = 0
  for at, sample in sent {
    if Int(received[at]) * sample < 0 { fail Failed { why: "sample {at} changed sign" } }
    error += (Int(received[at]) - sample).pow(2)
  }

  error
}

// Spare bytes have to take away at least nine tenths of the error.
fn check_gain(sent: [i16], pairs: Int, plain_bytes: Int, spare_bytes: Int) {
  plain = round_trip(Format(plain_bytes, pairs, 6), sent)
  spared = round_trip(Format(plain_bytes + spare_bytes, pairs, 6), sent)
  if spared > plain / 10 {
    fail Failed { why: "the error only fell from {plain} to {spared}" }
  }
}

// The stream calls only use several cores in a built program, so that's where they're compared with
// the calls for one frame.
fn check_cores(format: Format, sent: [i16]) {
  var frames = format.pack(sent), packer = Packer(format)
  received = format.unpack(frames)
  var frame = List.filled(format.frame_bytes, u8(0))
  var samples = List.filled(format.frame_samples(), i16(0))
  for n, part in sent.chunks(format.frame_samples()) {
    packer.pack_frame(part, edit frame)
    format.unpack_frame(frame, edit samples)
    if frame != frames.chunk(n, frame.size) or samples != received.chunk(n, samples.size) {
      fail Failed { why: "frame {n} is different in a stream" }
    }
  }

  // This exponent is too high for any width.
  frames[frames.size / format.frame_bytes / 2 * format.frame_bytes] |= 15
  _ = format.unpack(frames) catch :damaged { return }
  fail Failed { why: "a stream with a damaged frame was unpacked" }
}

fn main() {
  sent = radio.listen(:spikes, 1 << 24)
  check_gain(sent, 256, 394, 22)
  check_cores(Format(416, 256, 6), sent)
  check_cores(Format(160, 64, 9), sent[..1 << 17])

  // This is one frame of a million pairs.
  check_gain(sent[..1 << 21], 1 << 20, 394 << 12, 22 << 12)

  // With room to spare, the search goes through every price and ends with no error.
  wild = radio.listen(:everywhere, 1 << 18)
  for format in [Format(6, 1, 2), Format(1 << 21, 1 << 18, 2)] {
    if round_trip(format, wild) != 0 { fail Failed { why: "a roomy frame isn't exact" } }
  }
}
