import random
import ./formats { any_link_format }
import ./link_cases { full_frame, hex, last_pairs, short_frame, six_pairs }
import ./link_frame { Excerpt }
import ./link_model as model { Call }
import ./offset { BadOffset, Offset }
import ./signals/shapes { any_offset, any_signal }
import ./trips { frames_from }

// Returns the frames that one call gives.
fn Sender.frames_from(edit self, call: Call) -> List<List<u8>> { frames_from(edit self, [call]) }

test "a frame comes once it's full, and a flush sends the rest" {
  var sender = Sender(LinkFormat(17, 4, 4))
  expect sender.frames_from(:send(six_pairs[..6])) == []
  expect sender.frames_from(:send(six_pairs[6..])) == [full_frame]
  expect sender.frames_from(:flush) == [short_frame]
  expect sender.frames_from(:flush) == []
}

test "how the buffers are cut doesn't change the frames" {
  var sender = Sender(LinkFormat(17, 4, 4)), frames = List<List<u8>>()
  for buffer in six_pairs.chunks(2 * each(1..=6)) {
    frames += sender.frames_from(:send(buffer)) + sender.frames_from(:send([]))
  }

  expect frames == [full_frame] and sender.frames_from(:flush) == [short_frame]
}

test "a skip flushes, and moves the position on" {
  format = LinkFormat(17, 4, 4)
  var sender = Sender(format)
  expect sender.frames_from(:send([1, -2])) == []
  expect sender.frames_from(:skip(5)).map(frame => format.read(frame))
    == [Excerpt { position: 0, samples: [1, -2] }]
  expect sender.frames_from(:send([3, -4, 5])) fails :half_a_pair
  expect sender.frames_from(:skip(-1)) fails :negative_skip(-1)
  expect sender.frames_from(:send(six_pairs[2..10])).map(frame => format.read(frame))
    == [Excerpt { position: 6, samples: six_pairs[2..10] }]
}

test "a stream can reach 2^48 pairs, and no more" {
  format = LinkFormat(24, 6, 4)
  var sender = Sender(format)
  expect sender.frames_from(:skip((1 << 48) - 6)) == []
  expect sender.frames_from(:send(last_pairs + [1, 1])) fails :stream_too_long
  expect sender.frames_from(:send(last_pairs))
    == [model.frame(format.inner, (1 << 48) - 6, last_pairs)]
  expect sender.frames_from(:skip(1)) fails :stream_too_long
  for call in [Call.send([]), :skip(0), :flush] { expect sender.frames_from(call) == [] }
}

test "a call that's refused transmits nothing and keeps the held pairs, which count toward 2^48" {
  format = LinkFormat(17, 4, 4)
  var sender = Sender(format), transmitted = 0
  sender.skip((1 << 48) - 6, _ => { transmitted += 1 })
  sender.send(six_pairs[..4], _ => { transmitted += 1 })

  expect sender.send(six_pairs[..7], _ => { transmitted += 1 }) fails :half_a_pair
  expect sender.send(six_pairs[..10], _ => { transmitted += 1 }) fails :stream_too_long
  for pairs in [5, Int.max_value(), -1, Int.min_value()] {
    expect sender.skip(pairs, _ => { transmitted += 1 }) fails _
  }

  expect transmitted == 0
  expect sender.frames_from(:skip(4)) == [model.frame(format.inner, (1 << 48) - 6, six_pairs[..4])]
}

test "the offset is taken out of each pair, and not out of the padding" {
  var sender = Sender(LinkFormat(17, 4, 4))
  sender.set_offset(600, -400)
  expect sender.frames_from(:send([601, -402, 603, -404, 605, -406, 607, -408])) == [full_frame]
  expect sender.frames_from(:send([599, -398, 597, -396])) == []
  expect sender.frames_from(:flush) == [short_frame]
}

test "setting only (0, 0) gives the same frames as setting no offset" (seed: Int) {
  var rng = random.new(seed)
  format = any_link_format(edit rng, 40)
  var with_zeros = Sender(format), with_none = Sender(format)
  for _ in 0..4 {
    call: Call = :send(any_signal(edit rng, rng.below(3 * format.inner.pairs)))
    with_zeros.set_offset(0, 0)
    expect with_zeros.frames_from(call) == with_none.frames_from(call)
  }

  expect with_zeros.frames_from(:flush) == with_none.frames_from(:flush)
}

test "a new offset leaves the held pairs as they are" {
  var sender = Sender(LinkFormat(17, 4, 4))
  expect sender.frames_from(:send([1, -2])) == []
  sender.set_offset(10, 20)
  expect sender.frames_from(:send([13, 16, 15, 14])) == []
  sender.set_offset(-7, 8)
  expect sender.frames_from(:send([0, 0])) == [full_frame]
}

test "if either number is out of range, the offset is refused and both stay as they were" {
  var sender = Sender(LinkFormat(17, 4, 4))
  expect sender.offset == Offset { i: 0, q: 0 }
  sender.set_offset(-4096, 4096)
  sender.set_offset(4096, -4096)
  for (i, q) in [(4097, 0), (0, -4097), (65_536, 0), (-4097, 0), (0, 4097), (0, Int.min_value())] {
    expect sender.set_offset(i, q) fails BadOffset { .. }
    expect sender.offset == Offset { i: 4096, q: -4096 }
  }

  expect sender.frames_from(:send([4097, -4098])) == []
  expect sender.frames_from(:flush) == [hex("00 00 00 00 00 00 01 00 20 1c 00 00 00 5e 44 5f 5c")]
  expect "{BadOffset { i: 4097, q: 0 }}"
    == "an offset's numbers can be -4096 to 4096, and not (4097, 0)"
}

test "a corrected sample stops at full scale, and doesn't wrap around" {
  format = LinkFormat(29, 4, 16)  // At this width, every sample comes back exactly.
  var sender = Sender(format)
  sender.set_offset(600, -400)
  [frame] = sender.frames_from(:send([-32768, 32767, -32169, 32368, -32167, 32366, 32767, -32768]))
    else panic("four pairs fill a frame")
  expect format.read(frame).samples == [-32768, 32767, -32768, 32767, -32767, 32766, 32167, -32368]
}

test "after any calls, the frames are the model's" (seed: Int, has_offsets: Bool) {
  var rng = random.new(seed)
  format = any_link_format(edit rng, [3, 40, 300][rng.below(3)])
  var sender = Sender(format), calls = List<Call>(), frames = List<List<u8>>()
  for _ in 0..if has_offsets { 16 } else { 12 } {
    call: Call = match rng.below(if has_offsets { 8 } else { 6 }) {
      0 => :flush
      1 => :skip(rng.below(1 << 44) >> rng.below(60))
      6 | 7 => {
        (i, q) = any_offset(edit rng)
        :set_offset(i, q)
      }
      else => :send(any_signal(edit rng, rng.below(1 + rng.below(4) * format.inner.pairs)))
    }

    frames += sender.frames_from(call)
    calls.push(call)
  }

  expect frames == model.frames_after(format.inner, calls)
}
