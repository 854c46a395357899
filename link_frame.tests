import random
import ./formats { any_link_format }
import ./link_cases {
  damaged_frames, full_frame, hex, last_frame, last_pairs, short_frame, six_pairs,
}
import ./link_model as model
import ./signals/shapes { any_signal }

test "a link format needs 12 more bytes, and has at most 65,535 pairs" {
  expect LinkFormat(405, 256, 6) fails :too_small(406)
  expect LinkFormat(406, 256, 6).frame_bytes() == 406
  expect LinkFormat(428, 256, 6).inner == Format(416, 256, 6)
  expect LinkFormat(300_000, 65_535, 16) succeeds
  expect LinkFormat(300_000, 65_536, 16) fails :bad_pairs(65_536)
}

test "a link format is otherwise refused as an ordinary one is" {
  expect LinkFormat(each(0, 11, 12, 13), 1, 2) fails :too_small(14)
  expect LinkFormat(-1, 256, 6) fails :bad_frame_bytes(-1)
  expect LinkFormat(Int.min_value(), 256, 6) fails :bad_frame_bytes(_)
  expect LinkFormat((1 << 56) + 1, 256, 6) fails :bad_frame_bytes(_)
  expect LinkFormat(400, 0, 6) fails :bad_pairs(0)
  expect LinkFormat(0, 65_536, 6) fails :bad_pairs(65_536)
  expect LinkFormat(400, 16, 1) fails :bad_width(1)
  expect LinkFormat(0, 16, 17) fails :bad_width(17)
}

test "a link frame is read alone, without its padding" {
  format = LinkFormat(17, 4, 4)
  expect format.read(full_frame) == Excerpt { position: 0, samples: six_pairs[..8] }
  expect format.read(short_frame) == Excerpt { position: 4, samples: six_pairs[8..] }
}

test "a frame with a flipped bit, the wrong size, the wrong count or another format is damaged" {
  for frame in damaged_frames() + [[], full_frame + [0]] {
    expect LinkFormat(17, 4, 4).read(frame) fails DamagedFrame {}
  }

  expect LinkFormat(17, 4, 3).read(full_frame) fails DamagedFrame {}
  expect LinkFormat(17, 3, 4).read(short_frame) fails DamagedFrame {}
}

test "a frame may end at 2^48 pairs, and no later" {
  format = LinkFormat(24, 6, 4)
  expect format.read(last_frame) == Excerpt { position: 281_474_976_710_650, samples: last_pairs }

  later = hex("fb ff ff ff ff ff 06 00 70 e8 68 fc ff 0f 00 70 2f 5a 0e 01 8f 6e d5 88")
  expect later == model.sealed(format.inner, (1 << 48) - 5, 6, last_frame[8..20])
  expect format.read(later) fails DamagedFrame {}

  // Padding doesn't count, and is ignored even if it isn't zeros.
  shorter = model.sealed(format.inner, (1 << 48) - 1, 1, last_frame[8..20])
  expect format.read(shorter) == Excerpt { position: (1 << 48) - 1, samples: [3, -2] }
}

test "the right checksum doesn't save a frame with no pairs, or with a bad inner frame" {
  format = LinkFormat(15, 2, 4)
  expect format.read(model.sealed(format.inner, 0, 2, [12, 0, 0])) succeeds
  expect format.read(model.sealed(format.inner, 0, 0, [12, 0, 0])) fails DamagedFrame {}
  expect format.read(model.sealed(format.inner, 0, 2, [13, 0, 0])) fails DamagedFrame {}
  expect format.read(model.sealed(format.inner, 0, 1, [0, 0, 32])) fails DamagedFrame {}
  expect format.read(model.sealed(format.inner, 0, 2, [12, 0, 0, 0])) fails DamagedFrame {}
}

test "any frame that the model makes is read" (seed: Int) {
  var rng = random.new(seed)
  format = any_link_format(edit rng, 600)
  inner = format.inner
  samples = any_signal(edit rng, 1 + rng.below(inner.pairs))
  position = rng.below((1 << 48) - 600) >> rng.below(48)
  expect format.read(model.frame(inner, position, samples))
    == Excerpt { position, samples: model.rounded(inner, samples) }
}
