import ./link_cases { damaged_frames, full_frame, last_frame, last_pairs, short_frame, six_pairs }
import ./link_model as model

const four_pairs: List<i16> = six_pairs[..8]

// Returns a full frame of the link format (17, 4, 4).
fn frame_at(position: Int) -> List<u8> {
  model.frame(LinkFormat(17, 4, 4).inner, position, four_pairs)
}

// Returns what that frame delivers when there's no gap to fill.
fn alone_at(position: Int) -> Delivery { Delivery { position, filled: 0, pairs: 4 } }

fn zeros(pairs: Int) -> List<i16> { List.filled(2 * pairs, i16(0)) }

test "a limit is from 0 to 16,777,216 pairs" {
  format = LinkFormat(17, 4, 4)
  for limit in [0, 16_777_216] { expect Receiver(format, limit).limit == limit }
  for limit in [-1, 16_777_217] { expect Receiver(format, limit) fails BadLimit { .. } }
}

test "a receiver delivers just the pairs that were sent" {
  var receiver = Receiver(LinkFormat(17, 4, 4), each(0, 8))
  expect receiver.samples() == []
  expect receiver.receive(full_frame) == :on_time(alone_at(0)) and receiver.samples() == four_pairs
  expect receiver.receive(short_frame) == :on_time(Delivery { position: 4, filled: 0, pairs: 2 })
  expect receiver.samples() == six_pairs[8..]
  expect receiver.receive(frame_at(6)) == :on_time(alone_at(6))
}

test "skipped pairs come as zeros" {
  format = LinkFormat(17, 4, 4)
  var receiver = Receiver(format, 8)
  expect receiver.receive(model.frame(format.inner, 0, [1, -2]))
    == :on_time(Delivery { position: 0, filled: 0, pairs: 1 })
  expect receiver.samples() == [1, -2]
  expect receiver.receive(model.frame(format.inner, 6, six_pairs[2..10]))
    == :after_gap(Delivery { position: 6, filled: 5, pairs: 4 })
  expect receiver.samples() == zeros(5) + six_pairs[2..10]
}

test "a frame is filled up to, late or a jump, by how far it is from what's due" {
  var receiver = Receiver(LinkFormat(17, 4, 4), 8)
  expect receiver.receive(frame_at(0)) == :on_time(alone_at(0))
  expect receiver.receive(frame_at(12))
    == :after_gap(Delivery { position: 12, filled: 8, pairs: 4 })
  expect receiver.samples() == zeros(8) + four_pairs
  expect receiver.receive(frame_at(8)) == :late and receiver.samples() == []
  expect receiver.receive(frame_at(12)) == :late and receiver.samples() == []
  expect receiver.receive(frame_at(25)) == :jump(alone_at(25)) and receiver.samples() == four_pairs
  expect receiver.receive(frame_at(20)) == :jump(alone_at(20)) and receiver.samples() == four_pairs
  expect receiver.receive(frame_at(24)) == :on_time(alone_at(24))
  expect receiver.totals == Totals { delivered: 5, damaged: 0, late: 2, jumps: 2, filled: 8 }
}

test "only a frame that's delivered moves what's due" {
  var receiver = Receiver(LinkFormat(17, 4, 4), 8)
  expect receiver.receive(frame_at(9)) == :jump(alone_at(9)) and receiver.due == 13
  expect receiver.receive(frame_at(21))
    == :after_gap(Delivery { position: 21, filled: 8, pairs: 4 })
  expect receiver.due == 25
  expect receiver.receive(frame_at(17)) == :late and receiver.due == 25
  expect receiver.receive(frame_at(25)[..16]) == :damaged and receiver.due == 25
  expect receiver.receive(frame_at(16)) == :jump(alone_at(16)) and receiver.due == 20
  expect receiver.totals == Totals { delivered: 3, damaged: 1, late: 1, jumps: 2, filled: 8 }
}

test "a frame that overlaps what was delivered is late, though its end is new" {
  var receiver = Receiver(LinkFormat(17, 4, 4), 8)
  expect receiver.receive(frame_at(0)) == :on_time(alone_at(0))
  expect receiver.receive(frame_at(3)) == :late and receiver.samples() == []
  expect receiver.receive(frame_at(4)) == :on_time(alone_at(4))
}

test "with a limit below a frame's pairs, even an immediate repeat is a jump" {
  var receiver = Receiver(LinkFormat(17, 4, 4), each(0, 3))
  expect receiver.receive(full_frame) == :on_time(alone_at(0))
  expect receiver.receive(full_frame) == :jump(alone_at(0))
}

test "after a repeat from beyond the limit, zeros fill time that was already delivered" {
  format = LinkFormat(428, 256, 6)
  samples = List.filled_by(512, n => i16(n % 41 - 20))
  var receiver = Receiver(format, 1000)
  for position in [0, 256, 512, 768] {
    expect receiver.receive(model.frame(format.inner, position, samples))
      == :on_time(Delivery { position, filled: 0, pairs: 256 })
  }

  expect receiver.receive(model.frame(format.inner, 0, samples))
    == :jump(Delivery { position: 0, filled: 0, pairs: 256 })
  expect receiver.receive(model.frame(format.inner, 1024, samples))
    == :after_gap(Delivery { position: 1024, filled: 768, pairs: 256 })
  expect receiver.samples() == zeros(768) + samples
  expect receiver.totals == Totals { delivered: 6, damaged: 0, late: 0, jumps: 1, filled: 768 }
}

test "a damaged frame leaves what's due as it was" {
  for frame in damaged_frames() {
    var receiver = Receiver(LinkFormat(17, 4, 4), 8)
    expect receiver.receive(frame) == :damaged
    expect receiver.receive(full_frame) == :on_time(alone_at(0))
    expect receiver.totals == Totals { delivered: 1, damaged: 1 }
  }

  var narrower = Receiver(LinkFormat(17, 4, 3), 8)
  expect narrower.receive(full_frame) == :damaged
}

test "a bad inner frame is damaged wherever it says it is, and spoils no later zeros" {
  format = LinkFormat(17, 4, 4)
  var receiver = Receiver(format, 8), payload = copy full_frame[8..13]
  payload[4] |= 0x80  // This bit is unused, so it's only noticed once the samples are unpacked.
  expect receiver.receive(frame_at(0)) == :on_time(alone_at(0))
  expect receiver.receive(model.sealed(format.inner, each(0, 4, 8, 99), 4, payload)) == :damaged
  expect receiver.samples() == []
  expect receiver.receive(frame_at(12))
    == :after_gap(Delivery { position: 12, filled: 8, pairs: 4 })
  expect receiver.samples() == zeros(8) + four_pairs
}

test "the last frame that a stream can have is a jump, and so is the first after it" {
  format = LinkFormat(24, 6, 4)
  var receiver = Receiver(format, 16_777_216)
  expect receiver.receive(last_frame)
    == :jump(Delivery { position: (1 << 48) - 6, filled: 0, pairs: 6 })
  expect receiver.samples() == last_pairs
  expect receiver.receive(last_frame) == :late and receiver.samples() == []
  expect receiver.receive(model.frame(format.inner, 0, four_pairs)) == :jump(alone_at(0))
}

test "the total of filled pairs can pass the largest Int" {
  var receiver = Receiver(LinkFormat(17, 4, 4), 8)
  receiver.totals = Totals { delivered: 1 << 60, filled: Int.max_value() }
  expect receiver.receive(frame_at(8)) is :after_gap(_)
  expect receiver.totals.filled == i128(Int.max_value()) + 8
}
