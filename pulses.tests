// Checks the error on pulses of each kind. bench/misses.stet does that on drawn streams, and
// bench/floor.stet checks their speed.

import random
import ./bench/least { least_error }
import ./signals/pulses { noisy, steady }
import ./signals/basics { with_offset }
import ./blockfloat { Format, LinkFormat }
import ./formats { any_format }
import ./model
import ./signals/shapes { any_signal }
import ./trips { carried, stream_error }

test "pulses are on for the first pairs of each period" {
  expect steady(16, 12, 25_000, 0).listen(13)[22..] == [25_016, -8, -18, 3]
}

test "the least error that drawn streams are held to is the model's" (seed: Int) {
  var rng = random.new(seed)
  format = any_format(edit rng, 50)
  samples = any_signal(edit rng, format.pairs)
  expect least_error(samples, format.width, format.spare_bits())
    == model.best_frame_error(samples, format.width, format.spare_bits())
}

// No frames could give less than 534,326,266 and 47,364,114,277.
test "long steady pulses are within a quarter of a decibel of the best possible" {
  expect stream_error(Format(416, 256, 6), steady(16, 12, 25_000, 0).listen(4096)) <= 565_987_087
  expect stream_error(Format(158, 256, 2), steady(10, 9, 20_000, 0).listen(4096)) <= 50_170_614_487
}

// The least errors are 4,917,380, 9,780,963, 4,516 and 28. The last may be one over in each frame.
test "short pulses that are like noise are within the bound on error" {
  expect stream_error(Format(416, 256, 6), noisy(128, 4, 200).listen(4096)) <= 5_208_753
  expect stream_error(Format(350, 256, 5), noisy(128, 3, 200).listen(4096)) <= 10_360_521
  expect stream_error(Format(416, 256, 6), noisy(40, 1, 10).listen(4096)) <= 4783
  expect stream_error(Format(160, 64, 9), noisy(64, 8, 1).listen(4096)) <= 92
}

// The least errors are 91,025, 62,856,949 and 1,013,546.
test "short pulses of a steady level are within the bound on error" {
  expect stream_error(Format(416, 256, 6), steady(256, 7, 17_500, 0).listen(4096)) <= 96_418
  expect stream_error(Format(350, 256, 5), steady(291, 6, 40_000, -40_000).listen(4096))
    <= 66_581_457
  expect stream_error(Format(160, 64, 9), steady(204, 8, 40_000, 0).listen(4096)) <= 1_073_602
}

// The least errors are 145,773,292, 29,968 and 9,405.
test "long streams of pulses are within the bound on error" {
  expect stream_error(Format(416, 256, 6), noisy(128, 4, 200).listen(1 << 17)) <= 154_410_902
  expect stream_error(Format(160, 64, 9), pulses.scattered(200.0, 1 << 17)) <= 32_016
  expect stream_error(Format(990, 256, 15), pulses.scattered(10_000.0, 1 << 17)) <= 9962
}

test "short pulses are within the bound over a link, once the radio's offset is out" {
  (format, corrected) = (LinkFormat(428, 256, 6), steady(256, 7, 17_500, 0).listen(4096))
  received = carried(format, with_offset(corrected, 600, -400), 600, -400)
  expect model.squared_distance(corrected, received) <= 96_418
}
