// Checks what becomes of the loudest samples. README.md's warnings about narrow widths have the
// last three tests' numbers.

import ./blockfloat { Format }
import ./formats { Setup }
import ./signals/basics { noise }
import ./signals/shapes { Shape, signal }
import ./trips { round_trip, stream_error }

test "no sample changes sign, and the extremes stay loud" (setup: Setup, shape: Shape, seed: Int) {
  format = setup.format()
  samples = signal(shape, setup.pairs, seed)
  for at, back in round_trip(format, samples) {
    expect back == 0 or back.sign() == samples[at].sign()
    if samples[at].abs() >= 32767 { expect back.abs() >= 4096 }
  }
}

test "a frame of one extreme value keeps its full scale" {
  width = each(2..=16)
  format = Setup { pairs: 20, width, spare_bytes: 0 }.format()
  lowest = List.filled(40, i16(-32768))
  expect round_trip(format, lowest) == lowest

  highest = round_trip(format, List.filled(40, i16(32767)))
  expect highest.all(sample => sample >= 32768 - (1 << (16 - width)))
}

test "with no room for a slot, a peak is clipped as far as lowers the error" {
  rest = List.filled_by(32, at => if at % 2 == 0 { i16(4096) } else { i16(-8192) })
  var samples = copy rest
  samples[0] = 32767
  format = Format(frame_bytes: 9, pairs: 16, width: 2)
  expect round_trip(format, samples) == rest
  expect stream_error(format, samples) == 822_026_241
}

test "at a width of 3, a peak at full scale can come back as 12,288" {
  var samples = List.filled_by(32, at => if at % 2 == 0 { i16(12_288) } else { i16(-12_288) })
  samples[0] = 32767
  format = Format(frame_bytes: 13, pairs: 16, width: 3)
  expect round_trip(format, samples)[0] == 12_288
}

test "clipping adds a small offset to noise at the narrowest widths" {
  (width, lowest, highest) = each((2, -5.0, -3.5), (3, -0.9, -0.5), (4, -0.2, 0.0))
  sent = noise(1000.0, 1 << 17)
  format = Format(64 * width + 30, 256, width)
  offset = round_trip(format, sent).sum(x => Int(x)) - sent.sum(x => Int(x))
  expect lowest < 100.0 * F64(offset) / F64(sent.size) / 1000.0 < highest
}
