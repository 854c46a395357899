// Times the package's calls on a signal.

import blockfloat { Format, Offset, Packer, Receiver, Sender }
import ../signals/basics { with_offset }
import ./promised { link_format }

// This is the smallest buffer for which a sender's rate is promised.
const buffer_pairs = 100

// Each call comes after the one that makes its frames.
pub type Call = pack_frame | unpack_frame | pack | unpack | send | receive

// A signal in one format, with all that the calls need to work on it. The sender is given `offset`.
// A call that unpacks or receives takes the frames that were last packed or sent.
pub type Workload {
  sent: List<i16>,
  offset: Offset,
  packer: Packer,
  frames: List<u8>,
  link_frames: List<u8> = [],
  received: List<i16>,
}

const no_offset = Offset { i: 0, q: 0 }

pub fn Workload.new(format: Format, sent: [i16], offset: Offset = no_offset) -> Workload {
  frames = List.filled(sent.size / format.frame_samples() * format.frame_bytes, u8(0))
  Workload { sent, offset, packer: Packer(format), frames, received: sent }
}

// Puts the whole signal through a call.
fn Workload.run(edit self, call: Call) {
  format = @packer.format
  match call {
    :pack_frame => for n, part in @sent.chunks(format.frame_samples()) {
      @packer.pack_frame(part, edit @frames.chunk(n, format.frame_bytes))
    }
    :unpack_frame => for n, frame in @frames.chunks(format.frame_bytes) {
      format.unpack_frame(frame, edit @received.chunk(n, format.frame_samples()))
    }
    :pack => @frames = format.pack(@sent)
    :unpack => @received = format.unpack(@frames)
    :send => {
      var sender = Sender(link_format(format))
      sender.set_offset(@offset.i, @offset.q)
      @link_frames.clear()
      for buffer in @sent.chunks(2 * buffer_pairs) {
        sender.send(buffer, frame => @link_frames.extend(frame))
      }
    }
    :receive => {
      var receiver = Receiver(link_format(format), 1000)
      @received.clear()
      for frame in @link_frames.chunks(receiver.format.frame_bytes()) {
        _ = receiver.receive(frame)
        @received.extend(receiver.samples())
      }
    }
  }
}

// Whether the samples that came back last are the signal, less the offset and then rounded.
pub fn Workload.has_carried(self) -> Bool {
  format = @packer.format
  @received == format.unpack(format.pack(with_offset(@sent, -@offset.i, -@offset.q)))
}

// Returns the millions of samples a second that a call does in one try.
pub fn Workload.rate(edit self, call: Call) -> F64 {
  start = Clock.monotonic()
  @run(call)
  F64(@sent.size) / (Clock.monotonic() - start).float_seconds() / 1e6
}

// Other work on the machine can slow any one try, so this returns the best rate of several. It
// stops early if the best so far is enough.
pub fn Workload.best_rate<E>(
  edit self,
  call: Call,
  tries: Int,
  is_enough: fn(F64) -> Bool fails E,
) -> F64 {
  var best = 0.0
  for _ in 0..tries {
    best = max(best, @rate(call))
    if is_enough(best) { break }
  }

  best
}
