import random
import ./formats { any_link_format }
import ./link_cases { full_frame, last_pairs, short_frame, six_pairs }
import ./link_frame { Excerpt }
import ./link_model as model { Call }
import ./signals { any_signal }

// Returns the frames that a call gives.
fn Sender.frames_from(edit self, call: Call) -> List<List<u8>> {
  var frames = List<List<u8>>()
  match call {
    :send(samples) => @send(samples, frame => frames.push(frame))
    :flush => @flush(frame => frames.push(frame))
    :skip(pairs) => @skip(pairs, frame => frames.push(frame))
  }

  frames
}

test "a frame comes once it's full, and a flush sends the rest" {
  var sender = Sender(LinkFormat(17, 4, 4))
  expect sender.frames_from(:send(six_pairs[..6])) == []
  expect sender.frames_from(:send(six_pairs[6..])) == [full_frame]
  expect sender.frames_from(:flush) == [short_frame]
  expect sender.frames_from(:flush) == []
}

test "how the buffers are cut doesn't change the frames" {
  var sender = Sender(LinkFormat(17, 4, 4)), frames = List<List<u8>>()
  for buffer in six_pairs.chunks(2 * each(1..=6)) {
    frames += sender.frames_from(:send(buffer)) + sender.frames_from(:send([]))
  }

  expect frames == [full_frame] and sender.frames_from(:flush) == [short_frame]
}

test "a skip flushes, and moves the position on" {
  format = LinkFormat(17, 4, 4)
  var sender = Sender(format)
  expect sender.frames_from(:send([1, -2])) == []
  expect sender.frames_from(:skip(5)).map(frame => format.read(frame))
    == [Excerpt { position: 0, samples: [1, -2] }]
  expect sender.frames_from(:send([3, -4, 5])) fails :half_a_pair
  expect sender.frames_from(:skip(-1)) fails :negative_skip(-1)
  expect sender.frames_from(:send(six_pairs[2..10])).map(frame => format.read(frame))
    == [Excerpt { position: 6, samples: six_pairs[2..10] }]
}

test "a stream can reach 2^48 pairs, and no more" {
  format = LinkFormat(24, 6, 4)
  var sender = Sender(format)
  expect sender.frames_from(:skip((1 << 48) - 6)) == []
  expect sender.frames_from(:send(last_pairs + [1, 1])) fails :stream_too_long
  expect sender.frames_from(:send(last_pairs))
    == [model.frame(format.inner, (1 << 48) - 6, last_pairs)]
  expect sender.frames_from(:skip(1)) fails :stream_too_long
  for call in [Call.send([]), :skip(0), :flush] { expect sender.frames_from(call) == [] }
}

test "a call that's refused transmits nothing and keeps the held pairs, which count toward 2^48" {
  format = LinkFormat(17, 4, 4)
  var sender = Sender(format), transmitted = 0
  sender.skip((1 << 48) - 6, _ => { transmitted += 1 })
  sender.send(six_pairs[..4], _ => { transmitted += 1 })

  expect sender.send(six_pairs[..7], _ => { transmitted += 1 }) fails :half_a_pair
  expect sender.send(six_pairs[..10], _ => { transmitted += 1 }) fails :stream_too_long
  for pairs in [5, Int.max_value(), -1, Int.min_value()] {
    expect sender.skip(pairs, _ => { transmitted += 1 }) fails _
  }

  expect transmitted == 0
  expect sender.frames_from(:skip(4)) == [model.frame(format.inner, (1 << 48) - 6, six_pairs[..4])]
}

test "after any calls, the frames are the model's" (seed: Int) {
  var rng = random.new(seed)
  format = any_link_format(edit rng, [3, 40, 300][rng.below(3)])
  var sender = Sender(format), calls = List<Call>(), frames = List<List<u8>>()
  for _ in 0..12 {
    call: Call = match rng.below(6) {
      0 => :flush
      1 => :skip(rng.below(1 << 44) >> rng.below(60))
      else => :send(any_signal(edit rng, rng.below(1 + rng.below(4) * format.inner.pairs)))
    }

    frames += sender.frames_from(call)
    calls.push(call)
  }

  expect frames == model.frames_after(format.inner, calls)
}
