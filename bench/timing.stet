// Times the calls that pack and send a recording.

import blockfloat { Packer, Sender }

// This is the smallest buffer for which a sender's rate is promised.
const buffer_pairs = 100

// Returns the millions of samples a second that a call does, if it handles this many pairs.
pub fn rate_of<E>(pairs: Int, call: fn() fails E) -> F64 {
  start = Clock.monotonic()
  call()
  F64(2 * pairs) / (Clock.monotonic() - start).float_seconds() / 1e6
}

pub fn pack_frames(edit packer: Packer, sent: [i16], edit frames: [u8]) {
  format = packer.format
  for n, part in sent.chunks(format.frame_samples()) {
    packer.pack_frame(part, edit frames.chunk(n, format.frame_bytes))
  }
}

pub fn send_all(edit sender: Sender, sent: [i16], edit frames: List<u8>) {
  frames.clear()
  for buffer in sent.chunks(2 * buffer_pairs) { sender.send(buffer, frame => frames.extend(frame)) }
}
