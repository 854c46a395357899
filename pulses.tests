// Checks the error on pulses of each kind. bench/floor.stet checks their speed.

import ./bench/pulses { noisy, steady }
import ./bench/recording
import ./blockfloat { Format }
import ./model

fn stream_error(format: Format, samples: [i16]) -> Int {
  model.squared_distance(samples, format.unpack(format.pack(samples)))
}

test "pulses are on for the first pairs of each period" {
  expect steady(16, 12, 25_000, 0).listen(13)[22..] == [25_016, -8, -18, 3]
  expect noisy(10, 5, 200).listen(1000) == recording.square_pulses(1000)
}

// No frames could give less than 534,326,266 and 47,364,114,277.
test "long steady pulses are within a quarter of a decibel of the best possible" {
  expect stream_error(Format(416, 256, 6), steady(16, 12, 25_000, 0).listen(4096)) <= 565_987_087
  expect stream_error(Format(158, 256, 2), steady(10, 9, 20_000, 0).listen(4096)) <= 50_170_614_487
}
