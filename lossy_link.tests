// Tests a sender and a receiver together, with a link between them that goes wrong.

import random
import ./signals/basics { noise, off_center, with_offset }
import ./signals/pulses
import ./blockfloat { Arrival, Delivery, Format, LinkFormat, Receiver, Sender, Totals }
import ./formats { any_link_format }
import ./link_cases { hex, six_pairs }
import ./link_model as model
import ./model as frame_model
import ./signals/shapes { any_offset, any_signal }
import ./trips { carried, frames_from, receive_all, sends_of }

test "a recording keeps its length and its timing when one frame is lost and another damaged" {
  format = LinkFormat(428, 256, 6)
  sent = pulses.square.listen(10_000)
  var sender = Sender(format)
  var frames = frames_from(edit sender, sends_of(sent, 1000) + [:flush])

  last = format.read(frames[39])
  expect frames.size == 40 and last.position == 9984 and last.samples.size == 2 * 16
  expect format.read(frames.remove(3)).position == 768
  frames[3][each(0, 7, 200, 427)] ^= 4

  var receiver = Receiver(format, 1000)
  received = receive_all(edit receiver, frames).samples

  var expected = model.rounded(Format(416, 256, 6), sent)
  expected[2 * 768..2 * 1280].fill(0)
  expect received.size == 2 * 10_000 and received == expected
  expect receiver.totals == Totals { delivered: 38, damaged: 1, late: 0, jumps: 0, filled: 512 }
}

test "a skip of no pairs still flushes, and leaves no gap" {
  format = LinkFormat(17, 4, 4)
  first = hex("00 00 00 00 00 00 01 00 20 1c 00 00 00 5e 44 5f 5c")
  second = hex("01 00 00 00 00 00 04 00 60 b8 f4 f0 05 59 aa 10 9f")
  var sender = Sender(format), receiver = Receiver(format, 0)
  expect frames_from(edit sender, [:send([1, -2]), :skip(0)]) == [first]
  expect frames_from(edit sender, [:skip(0)]) == []
  expect frames_from(edit sender, [:send([3, -4, 5, -6, 7, -8, -1, 2])]) == [second]
  expect receive_all(edit receiver, [first, second]).arrivals == [
    :on_time(Delivery { position: 0, filled: 0, pairs: 1 }),
    :on_time(Delivery { position: 1, filled: 0, pairs: 4 }),
  ]
}

test "a receiver gets the corrected pairs, and nothing adds the offset back" {
  sent: List<i16> = [601, -402, 603, -404, 605, -406, 607, -408, 599, -398, 597, -396]
  expect carried(LinkFormat(17, 4, 4), sent, 600, -400) == six_pairs
}

test "an offset lasts through skips and flushes, and a gap is still filled with zeros" {
  format = LinkFormat(17, 4, 4)
  var sender = Sender(format), receiver = Receiver(format, 8)
  sender.set_offset(600, -400)
  frames = frames_from(edit sender, [
    :send([601, -402]),
    :skip(2),
    :send([603, -404]),
    :flush,
    :send([605, -406]),
    :flush,
  ])

  reception = receive_all(edit receiver, frames)
  expect reception.samples == [1, -2, 0, 0, 0, 0, 3, -4, 5, -6]
  expect reception.arrivals == [
    :on_time(Delivery { position: 0, filled: 0, pairs: 1 }),
    :after_gap(Delivery { position: 3, filled: 2, pairs: 1 }),
    :on_time(Delivery { position: 4, filled: 0, pairs: 1 }),
  ]
}

test "a quiet signal comes back exactly once its offset is out" {
  (format, sent) = (LinkFormat(428, 256, 6), off_center(1000))
  corrected = carried(format, sent, 600, -400)
  expect corrected == model.corrected(sent, 600, -400)
  expect corrected[..6] == [-20, -18, -13, -7, -6, 4] and corrected[1000..1002] == [20_000, -20_000]

  uncorrected = carried(format, sent, 0, 0)
  expect uncorrected[..6] == [576, -416, 576, -416, 608, -384]
  expect frame_model.squared_distance(sent, uncorrected) == 146_725
}

// README.md has these numbers.
test "taking an offset out of faint noise gains over 20 dB" {
  faint = noise(30.0, 1 << 16)
  sent = with_offset(faint, 600, -400)
  format = LinkFormat(428, 256, 6)
  power = F64(faint.sum(sample => Int(sample).pow(2)))
  before =
    10.0 * (power / F64(frame_model.squared_distance(sent, carried(format, sent, 0, 0)))).log10()
  after = 10.0
    * (power / F64(frame_model.squared_distance(faint, carried(format, sent, 600, -400)))).log10()
  expect before.to_fixed(1) == "10.5" and after.round() == 32.0
}

// `truth` has what each sample of the stream should come back as, or none if the radio lost it.
data Stream { frames: List<List<u8>>, truth: List<i16?> }

fn any_stream(edit rng: random.Rng, format: LinkFormat) -> Stream {
  var sender = Sender(format), frames = List<List<u8>>(), truth = List<i16?>(), offset = (0, 0)
  for _ in 0..4 {
    if rng.chance(0.3) {
      offset = any_offset(edit rng)
      sender.set_offset(offset.0, offset.1)
    }

    samples = any_signal(edit rng, rng.below(6 * format.inner.pairs))
    sends = sends_of(samples, 1 + rng.below(30))
    lost = rng.below(2) * rng.below(2 * format.inner.pairs)
    frames += frames_from(edit sender, sends + [:skip(lost)])

    corrected = model.corrected(samples, offset.0, offset.1)
    for sample in model.rounded(format.inner, corrected) { truth.push(sample) }
    truth.grow_by(2 * lost, none)
  }

  Stream { frames, truth }
}

// Loses, damages, repeats and reorders frames.
fn mangled(edit rng: random.Rng, frames: [List<u8>]) -> List<List<u8>> {
  var arrived = List<List<u8>>()
  for frame in frames {
    for _ in 0..[0, 1, 1, 1, 2][rng.below(5)] {
      var bytes = copy frame
      if rng.chance(0.1) { bytes[rng.below(bytes.size)] ^= u8(1 + rng.below(255)) }
      if rng.chance(0.05) { bytes.truncate(rng.below(bytes.size)) }
      overtaken = if rng.chance(0.2) { rng.below(arrived.size + 1) } else { 0 }
      arrived.insert(arrived.size - overtaken, bytes)
    }
  }

  arrived
}

// The listener only counts the samples that it's given, and sets its clock when it's told of a
// jump.
test "whatever the link does, each sample is at its true position or is a reported zero" (
  seed: Int,
) {
  var rng = random.new(seed)
  format = any_link_format(edit rng, 20)
  stream = any_stream(edit rng, format)
  var receiver = Receiver(format, rng.below(8 * format.inner.pairs)), clock = 0
  for frame in mangled(edit rng, stream.frames) {
    arrival = receiver.receive(frame)
    expect (arrival is :damaged) == not stream.frames.has(frame)
    if arrival is :jump(delivery) { clock = 2 * delivery.position }

    filled = if arrival is :after_gap(delivery) { delivery.filled } else { 0 }
    for n, sample in receiver.samples() {
      expect if n < 2 * filled { sample == 0 } else { stream.truth[clock] == sample }
      clock += 1
    }
  }
}

test "whatever a frame with the right checksum holds, the receiver follows the rules" (seed: Int) {
  var rng = random.new(seed)
  format = any_link_format(edit rng, 20)
  (inner, limit) = (format.inner, rng.below(12))
  var receiver = Receiver(format, limit), due = 0, totals = Totals {}
  for _ in 0..40 {
    near = if rng.chance(0.9) { due } else { 0 }
    position = (near + rng.between(-limit - 2, limit + 2)).floor_mod(1 << 48)
    pairs = if rng.chance(0.9) { rng.below(inner.pairs + 2) } else { rng.below(65_536) }
    var payload = inner.pack(any_signal(edit rng, inner.pairs))
    if rng.chance(0.3) { payload[rng.below(payload.size)] = u8(rng.below(256)) }
    unpacked = inner.unpack(payload) catch _ { List<i16>() }

    alone = Delivery { position, filled: 0, pairs }
    expected: Arrival = if unpacked.is_empty()
        or pairs == 0
        or pairs > inner.pairs
        or position + pairs > 1 << 48 {
      :damaged
    } else if position == due {
      :on_time(alone)
    } else if due < position <= due + limit {
      :after_gap(Delivery { ..alone, filled: position - due })
    } else if due - limit <= position < due {
      :late
    } else {
      :jump(alone)
    }

    var samples = List<i16>()
    match expected {
      :damaged => totals.damaged += 1
      :late => totals.late += 1
      :on_time(delivery) | :after_gap(delivery) | :jump(delivery) => {
        samples = List.filled(2 * delivery.filled, i16(0)) + unpacked[..2 * pairs]
        due = position + pairs
        totals.delivered += 1
        totals.filled += delivery.filled
        if expected is :jump(_) { totals.jumps += 1 }
      }
    }

    expect receiver.receive(model.sealed(inner, position, pairs, payload)) == expected
    expect receiver.samples() == samples and receiver.totals == totals
  }
}

// README.md lists this among the things that a receiver can't know.
test "a restart is a jump, unless it's within the limit" {
  format = LinkFormat(17, 4, 4)
  var sender = Sender(format)
  frames = frames_from(edit sender, [:send(List.filled(24, i16(1)))])

  var strict = Receiver(format, 7), lenient = Receiver(format, 8)
  for frame in frames[..2] + frames { _ = (strict.receive(frame), lenient.receive(frame)) }
  expect strict.totals == Totals { delivered: 5, jumps: 1 }
  expect lenient.totals == Totals { delivered: 3, late: 2 }
}
