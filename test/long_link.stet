// Sends a long stream over a lossy link, in the largest frames and with the largest limit.

import blockfloat { LinkFormat, Receiver, Sender, Totals }
import ../signals/basics { with_offset }
import ../signals/radio

const limit = 1 << 24
const frame_pairs = 65_535

data Failed { why: Text }

fn main() {
  // At this width, every sample comes back exactly.
  format = LinkFormat(300_000, frame_pairs, 16)
  sent = radio.listen(:spikes, 1 << 22)
  var sender = Sender(format), frames = List<List<u8>>()
  for gap in [0, limit, limit + 1] {
    sender.skip(gap, frame => frames.push(frame))
    sender.send(sent, frame => frames.push(frame))
  }

  // The radio is retuned while the sender holds part of a frame.
  sender.set_offset(4096, -4096)
  sender.send(sent, frame => frames.push(frame))
  sender.flush(frame => frames.push(frame))
  frames[1][299_999] ^= 1

  var receiver = Receiver(format, limit), received = List<i16>()
  for frame in frames {
    _ = receiver.receive(frame)
    received.extend(receiver.samples())
  }

  // The first gap is filled, and the second is one pair too long for that.
  var expected = sent + List.filled(2 * limit, i16(0)) + sent + sent
  expected += with_offset(sent, -4096, 4096)
  expected[2 * frame_pairs..4 * frame_pairs].fill(0)
  if received != expected { fail Failed { why: "the stream came back different" } }

  totals = Totals { delivered: 3 * 65 + 64 - 1, damaged: 1, jumps: 1, filled: limit + frame_pairs }
  if receiver.totals != totals { fail Failed { why: "the totals are {receiver.totals}" } }
}
