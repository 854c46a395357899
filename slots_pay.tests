// Checks that a frame has a split or a spike slot only where that lowers its error.

import random
import ./blockfloat { Format }
import ./formats { Setup, any_format, any_promised_format, format_with }
import ./model
import ./signals/pulses
import ./signals/recording { Part }
import ./signals/shapes { Shape, any_signal, repetitive_signal, signal }

// Packs one frame, and checks it against the rules by the slow model alone.
fn expect_rules_kept(format: Format, samples: [i16]) {
  width = format.width
  frame = format.pack(samples)
  blocks = model.read_frame(frame, format.pairs, width)
  expect frame.size == format.frame_bytes
  expect format.unpack(frame) == blocks.flat_map(block => block.samples)

  for n, stored in blocks {
    part = samples[32 * n..32 * n + stored.samples.size]
    for at, back in stored.samples { expect back == 0 or back.sign() == part[at].sign() }

    error = model.squared_distance(part, stored.samples)
    expect error == model.error_with(part, width, stored.splits, stored.spikes)
    expect error <= model.shared_error(part, width)

    for pair in 0..16 {
      bit = u16(1) << pair
      if stored.splits & bit != 0 {
        expect model.error_with(part, width, stored.splits ^ bit, stored.spikes) > error
      }

      if stored.spikes & bit != 0 {
        expect model.error_with(part, width, stored.splits, stored.spikes ^ bit) > error
        expect stored.samples[2 * pair..2 * pair + 2] == part[2 * pair..2 * pair + 2]
      }
    }
  }
}

test "without any one of its splits or spikes, a frame would have more error" (
  setup: Setup,
  shape: Shape,
  seed: Int,
) {
  expect_rules_kept(setup.format(), signal(shape, setup.pairs, seed))
}

test "every split and spike pays in a recording's frames" {
  format = each(Format(416, 256, 6), Format(1472, 1024, 4))
  samples = recording.listen(each(Part.all), 1024)
  for part in samples.chunks(format.frame_samples()) { expect_rules_kept(format, part) }
}

test "every split and spike pays on pulses that clip" {
  format = each(Format(416, 256, 6), Format(1472, 1024, 4), Format(158, 256, 2))
  samples = pulses.square.listen(1024) + pulses.scattered(64_000.0, 1024)
  for part in samples.chunks(format.frame_samples()) { expect_rules_kept(format, part) }
}

test "every split and spike pays on drawn pulses, whose blocks often trade" (seed: Int) {
  var rng = random.new(seed)
  format = any_promised_format(edit rng)
  expect_rules_kept(format, pulses.any_pulses(edit rng).listen(format.pairs))
}

test "every split and spike pays in a frame of several groups" (seed: Int, has_ties: Bool) {
  var rng = random.new(seed)
  format = any_format(edit rng, 600)
  if has_ties {
    expect_rules_kept(format, repetitive_signal(edit rng, format.pairs))
  } else {
    expect_rules_kept(format, any_signal(edit rng, format.pairs))
  }
}

// A group has 128 pairs and a window 1,024. Above 2,048, the last bits are rationed by sorting.
test "every split and spike pays at each size where the planner changes its ways" {
  pairs = each(128, 129, 1024, 1025, 2048, 2049)
  (width, pairs_for_each_byte) = each((2, 1), (6, 12), (13, 3))
  var rng = random.new(pairs + width)
  format = format_with(pairs, width, pairs / pairs_for_each_byte)
  expect_rules_kept(format, any_signal(edit rng, pairs))
  expect_rules_kept(format, repetitive_signal(edit rng, pairs))
}

// No proof says that the receiver accepts a frame. It would refuse a mark in a short block's
// padding.
test "a frame is accepted however short its last block is, and however that ends" {
  (pairs, width) = (16 + each(1..=16), each(2, 3, 6, 15))
  for spare_bytes in [0, 3, 100] {
    var samples = signal(:jumpy, pairs, width + spare_bytes)
    for last in [i16(0), 1, -32768, 32767] {
      samples[samples.size - 2..].fill(last)
      expect_rules_kept(format_with(pairs, width, spare_bytes), samples)
    }
  }
}
