// Rules that are about several calls together.

import ./blockfloat { Arrival, Packer, Receiver, Sender }
import ./link_meaning { inner_frame, is_frame_of }
import ./meaning { block_start, carries, exponent_in, holds_blocks }
import ./quantizer { Width, never_wraps_or_changes_sign, restored }

// Packs one frame, with a packer that may have packed any others, and unpacks it alone. That the
// frame isn't refused is only tested.
pub fn round_trip(edit packer: Packer, sent: [i16], edit frame: [u8], edit received: [i16])
    fails blockfloat.BadFrame {
  require sent.size == packer.format.frame_samples(), received.size == sent.size
  require frame.size == packer.format.frame_bytes

  spec width = (old packer).format.width

  // A spike comes back exactly, and any other sample as the nearest value at its exponent.
  claim if succeeds {
    every at in 0..sent.size { received[at] == as_carried(sent[at], frame, width, at) }
  }

  // No sample wraps around or changes sign, and one of a quarter of full scale doesn't become zero.
  claim if succeeds {
    every at in 0..sent.size { keeps_sign(sent[at], received[at]) }
  }

  claim never panics

  packer.pack_frame(sent, edit frame)
  packer.format.unpack_frame(frame, edit received)
  prove every at in 0..sent.size {
    received[at] == as_carried(sent[at], frame, width, at) and keeps_sign(sent[at], received[at])
  } by {
    a_sample_comes_back(sent, frame, received, width, at)
  }
}

spec fn as_carried(sample: i16, frame: [u8], width: Width, at: Size) -> Int {
  (start, pair) = (block_start(frame, width, at / 32), at % 32 / 2)
  if meaning.is_spike(frame, start, pair) { return sample }
  restored(sample, width, exponent_in(frame, start, pair))
}

spec fn keeps_sign(sent: Int, back: Int) -> Bool {
  if back == 0 { -8192 < sent < 8192 } else if back > 0 { sent > 0 } else { sent < 0 }
}

proof fn a_sample_comes_back(sent: [i16], frame: [u8], received: [i16], width: Width, at: Size) {
  require at < sent.size, sent.size % 2 == 0, received.size == sent.size
  require carries(frame, width, sent), holds_blocks(frame, width, received, (sent.size + 31) / 32)

  claim received[at] == as_carried(sent[at], frame, width, at)
    and keeps_sign(sent[at], received[at])

  spec start = block_start(frame, width, at / 32)
  spec pair = at % 32 / 2
  spec first = 32 * (at / 32) + 2 * pair
  prove meaning.carries_pair(frame, start, width, pair, sent[first], sent[first + 1])
  prove meaning.holds_pair(frame, start, width, pair, received[first], received[first + 1])
  never_wraps_or_changes_sign(sent[at], width, exponent_in(frame, start, pair))
}

// Makes each of a sender's calls. If these claims were on the calls themselves, they would bind
// every caller's `transmit` too.
pub fn send_in_place(
  edit sender: Sender,
  i: Int,
  q: Int,
  samples: [i16],
  lost: Int,
  edit wire: [u8],
) {
  claim never panics
  claim never allocates
  claim terminates

  sender.set_offset(i, q) catch _ {}
  sender.send(samples, frame => put(frame, edit wire)) catch _ {}
  sender.skip(lost, frame => put(frame, edit wire)) catch _ {}
  sender.flush(frame => put(frame, edit wire))
}

fn put(frame: [u8], edit wire: [u8]) {
  if wire.size == frame.size { wire.copy_from(frame) }
}

// Gives a sender's frame to a receiver that may have had any others. That the frame isn't taken for
// a damaged one is only tested.
pub fn receive_sent(edit receiver: Receiver, frame: [u8], position: Int, sent: [i16]) -> Arrival {
  proved require is_frame_of(frame, receiver.format.inner, position, sent)

  spec width = (old receiver).format.inner.width

  // A listener who counts pairs, and is told of jumps, has each of them at its true position.
  claim match result {
    :damaged | :late => receiver.samples().is_empty() and receiver.due == (old receiver).due
    :jump(delivery) => delivery.position == position and delivery.filled == 0
    :on_time(delivery) | :after_gap(delivery) => (old receiver).due + delivery.filled == position
  }

  // All that it hears is the zeros that are reported, and then the samples that were sent.
  claim if result is :on_time(delivery) | :after_gap(delivery) | :jump(delivery) {
    (zeros, heard) = (2 * delivery.filled, receiver.samples())
    heard.size == zeros + sent.size
      and every at in 0..zeros { heard[at] == 0 }
      and every at in 0..sent.size {
        heard[zeros + at] == as_carried(sent[at], inner_frame(frame), width, at)
          and keeps_sign(sent[at], heard[zeros + at])
      }
  }

  arrival = receiver.receive(frame)
  if arrival is :on_time(delivery) | :after_gap(delivery) | :jump(delivery) {
    spec received = receiver.samples()[2 * delivery.filled..]
    prove every at in 0..sent.size {
      received[at] == as_carried(sent[at], inner_frame(frame), width, at)
        and keeps_sign(sent[at], received[at])
    } by {
      a_sample_comes_back(sent, inner_frame(frame), received, width, at)
    }
  }

  arrival
}
