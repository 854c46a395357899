// Compares the package with its plain version, byte for byte.

import random
import ./signals/pulses
import ./signals/recording { Part }
import ./blockfloat { Format, Packer }
import ./formats { any_format, any_promised_format, format_with }
import ./plain/frames as plain
import ./signals/shapes { any_signal, repetitive_signal }

// One packer does all of the frames, so that what it keeps between them is tested too.
fn expect_same_frames(format: Format, samples: [i16]) {
  var packer = Packer(format), frame = List.filled(format.frame_bytes, u8(0xff))
  for part in samples.chunks(format.frame_samples()) {
    packer.pack_frame(part, edit frame)
    expect frame == plain.pack_frame(part, format.width, format.frame_bytes)
    expect_same_samples(format, frame)
  }
}

fn expect_same_samples(format: Format, frame: [u8]) {
  expected = plain.unpack_frame(frame, format.width, format.pairs)
  if expected is some(samples) {
    expect format.unpack(frame) == samples
  } else {
    expect format.unpack(frame) fails :damaged
  }
}

test "a recording packs as it does in the plain version" {
  format = each(Format(416, 256, 6), Format(1472, 1024, 4), Format(160, 64, 9))
  samples = recording.listen(each(Part.all), 2048)
  for gain in [1, 6, 40] {
    expect_same_frames(
      format,
      samples.map(sample => i16((Int(sample) * gain).clamp(-32768, 32767))),
    )
  }
}

test "pulses that clip pack as they do in the plain version" {
  width = each(2..=16)
  format = Format(64 * width + 30, 256, width)
  expect_same_frames(format, pulses.square.listen(1024))
  expect_same_frames(format, pulses.scattered(64_000.0, 1024))
}

test "drawn pulses of every kind pack as they do in the plain version" (seed: Int) {
  var rng = random.new(seed)
  expect_same_frames(any_promised_format(edit rng), pulses.any_pulses(edit rng).listen(1024))
}

test "any small frame packs as it does in the plain version" (seed: Int) {
  var rng = random.new(seed)
  format = any_format(edit rng, 150)
  expect_same_frames(format, any_signal(edit rng, 3 * format.pairs))
}

test "any large frame packs as it does in the plain version" (seed: Int) {
  var rng = random.new(seed)
  format = any_format(edit rng, 2500)
  expect_same_frames(format, any_signal(edit rng, format.pairs))
}

// No pair uses the exponent then, but it's still in the frame.
test "a block of only spikes and zeros has the plain version's exponent" {
  format = format_with(pairs: 3, width: each(2..=16), spare_bytes: 20)
  quiet = each(i16(0), 33, 267, 269, -301, 4097, 32767)
  expect_same_frames(format, [quiet, 1, 0, 0, -20_001, 7])
}

test "ties between blocks are settled as they are in the plain version" (seed: Int) {
  var rng = random.new(seed)
  format = any_format(edit rng, 1500)
  expect_same_frames(format, repetitive_signal(edit rng, format.pairs))
}

test "a damaged frame unpacks as it does in the plain version" (seed: Int) {
  var rng = random.new(seed)
  format = any_format(edit rng, 80)
  frame = format.pack(any_signal(edit rng, format.pairs))
  for _ in 0..20 {
    var damaged = copy frame
    for _ in 0..=rng.below(3) {
      // Headers are where damage shows, and the first is at the start.
      at = rng.below(if rng.chance(0.5) { min(frame.size, 12) } else { frame.size })
      damaged[at] ^= u8(1) << rng.below(8)
    }

    expect_same_samples(format, damaged)
  }
}
