import ./formats { Setup }
import ./model
import ./signals/shapes { Shape, signal }

test "a format that can't work is refused" {
  expect Format(394, 256, 6).spare_bits() == 0
  expect Format(393, 256, 6) fails :too_small(394)
  expect Format(0, 1, 2) fails :too_small(2)
  expect Format(-1, 256, 6) fails :bad_frame_bytes(-1)
  expect Format(400, 0, 6) fails :bad_pairs(0)
  expect Format(400, Int.max_value(), 6) fails :bad_pairs(_)
  expect Format(400, 16, 1) fails :bad_width(1)
  expect Format(400, 16, 17) fails :bad_width(17)
}

test "only whole frames are packed or unpacked" {
  format = Format(3, 2, 4)
  expect format.pack([]) == [] and format.unpack([]) == []
  expect format.pack([1, 2, 3, 4, 5]) fails PartialFrame { samples: 1 }
  expect format.unpack([0, 0, 0, 0, 0]) fails :wrong_size(2)

  var samples = [i16(0); 4]
  expect format.unpack_frame([0, 0, 0, 0], edit samples) fails :wrong_size(4)
}

fn failure_of<E: Shown>(call: fn() fails E) -> Text {
  call() catch e { return "{e}" }
  panic("the call fails")
}

test "a failure says what's wrong in words" {
  expect failure_of(() => { _ = Format(393, 256, 6) })
    == "those pairs need a frame of at least 394 bytes"
  expect failure_of(() => { _ = LinkFormat(405, 256, 6) })
    == "those pairs need a frame of at least 406 bytes"
  expect failure_of(() => { _ = Format(400, 16, 17) })
    == "a sample can have 2 to 16 bits, and not 17"

  format = Format(3, 2, 4)
  expect failure_of(() => { _ = format.pack([1, 2, 3, 4, 5, 6]) })
    == "2 samples are left over after the last whole frame"
  expect failure_of(() => { _ = format.unpack([0x0d, 0, 0]) })
    == "a frame is damaged, or is of another format"

  link = LinkFormat(17, 4, 4)
  var sending = Sender(link)
  expect failure_of(() => { _ = link.read([u8(0); 17]) })
    == "a link frame is damaged, or is of another format"
  expect failure_of(() => { _ = Receiver(link, -1) })
    == "a receiver's limit can be 0 to 16777216 pairs, and not -1"
  expect failure_of(() => sending.skip(-1, _ => {})) == "a sender can't skip -1 pairs"
  expect failure_of(() => sending.send([1], _ => {}))
    == "a buffer has an odd number of samples, so it ends with half a pair"
}

test "each frame has the configured size, and is packed and unpacked alone" (
  setup: Setup,
  shapes: [Shape; 3],
  seed: Int,
) {
  format = setup.format()
  parts = shapes.map(shape => signal(shape, setup.pairs, seed))
  frames = parts.map(part => format.pack(part))
  expect frames.all(frame => frame.size == format.frame_bytes)
  expect format.pack(parts.flat_map(part => part)) == frames.flat_map(frame => frame)
  expect format.unpack(frames.flat_map(frame => frame)) == frames.flat_map(f => format.unpack(f))
}

test "a stream of several batches is its frames, end to end" {
  format = Setup { pairs: each(7, 64, 80), width: 5, spare_bytes: 9 }.format()
  batch = min_batch_pairs.ceil_div(format.pairs)
  expect format.batch_frames(2 * batch + 3) == batch

  samples = signal(:spiky, format.pairs * (2 * batch + 3), 1)
  parts = samples.chunks(format.frame_samples()).map(part => format.pack(part))
  var frames = format.pack(samples)
  expect frames == parts.flat_map(frame => frame)
  expect format.unpack(frames) == parts.flat_map(frame => format.unpack(frame))

  frames[each(0, batch, parts.size - 1) * format.frame_bytes] |= 15
  expect format.unpack(frames) fails :damaged
}

test "what was in the caller's buffer makes no difference" (setup: Setup, shape: Shape, seed: Int) {
  format = setup.format()
  samples = signal(shape, setup.pairs, seed)
  var frame = List.filled(format.frame_bytes, u8(0xff)), packer = Packer(format)
  packer.pack_frame(samples, edit frame)
  expect frame == format.pack(samples)
}

test "a plain reader gets the same samples" (setup: Setup, shape: Shape, seed: Int) {
  format = setup.format()
  frame = format.pack(signal(shape, setup.pairs, seed))
  blocks = model.read_frame(frame, setup.pairs, setup.width)
  expect format.unpack(frame) == blocks.flat_map(block => block.samples)
}
