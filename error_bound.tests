// Checks how near a stream's error is to the least possible. bench/misses.stet does that on drawn
// streams of pulses.

import random
import ./bench/least { least_error }
import ./blockfloat { Format, LinkFormat, Width }
import ./formats { any_format }
import ./model
import ./signals/basics { with_offset }
import ./signals/pulses { noisy, steady }
import ./signals/recording { Part }
import ./signals/shapes { Shape, any_signal, signal }
import ./trips { carried, stream_error }

test "the least error that drawn streams are held to is the model's" (seed: Int) {
  var rng = random.new(seed)
  format = any_format(edit rng, 50)
  samples = any_signal(edit rng, format.pairs)
  expect least_error(samples, format.width, format.spare_bits())
    == model.best_frame_error(samples, format.width, format.spare_bits())
}

test "on average, frames are within a quarter of a decibel of the best possible" {
  shape = each(Shape.noise, :spiky, :bursty, :jumpy)
  format = Format(frame_bytes: each(208, 280), pairs: 128, width: 6)

  var decibels = List<F64>()
  for seed in 0..100 {
    samples = signal(shape, 128, seed)
    error = stream_error(format, samples)
    least = model.best_frame_error(samples, 6, format.spare_bits())
    expect error >= least
    decibels.push(10.0 * (F64(error + 1) / F64(least + 1)).log10())
  }

  expect decibels.sum() / 100.0 < 0.25
}

test "the benchmark's four kinds of signal have no more error than an earlier version gave them" {
  (format, earlier) = each(
    (Format(416, 256, 6), [4_516_861, 19_630_217, 18_110_968, 137_155_909]),
    (Format(1472, 1024, 4), [36_639_156, 39_545_327, 40_972_741, 45_558_544]),
    (Format(160, 64, 9), [55_854, 71_022, 174_765, 2_255_156]),
  )
  part = each(Part.all)
  expect stream_error(format, recording.listen(part, 1 << 17)) <= earlier[Int(part)]
}

// No frames could give less than 5,426,289,525, 90,259,227,187 and 1,543,485,445,995.
test "the square pulses are within a quarter of a decibel of the best possible" {
  samples = pulses.square.listen(16_384)
  expect stream_error(Format(416, 256, 6), samples) <= 5_747_000_000
  expect stream_error(Format(286, 256, 4), samples) <= 95_607_000_000
  expect stream_error(Format(158, 256, 2), samples) <= 1_634_000_000_000
}

fn expect_near_best(samples: [i16], width: Width) {
  format = Format(64 * width + 30, 256, width)
  least = samples.chunks(512).map(part => model.best_frame_error(part, width, format.spare_bits()))
  allowed = max(F64(least.sum()) * 10.0.pow(0.025), F64(least.sum() + least.size))
  expect F64(stream_error(format, samples)) <= allowed
}

test "pulses are within a quarter of a decibel of the best possible, or one unit for each frame" {
  (level, width) = (each(500, 4000, 16_000, 64_000, 1_000_000), each(2, 4, 6, 11, 14))
  expect_near_best(pulses.scattered(F64(level), 2048), width)
}

// A sender's corrected samples clip short of full scale on one side.
test "pulses stay that near the best possible once a radio's offset is out of them" {
  (level, width) = (each(16_000, 64_000, 1_000_000), each(2, 4, 6, 11, 14))
  (i, q) = each((600, -400), (-4096, -4096), (4096, 4096))
  heard = with_offset(pulses.scattered(F64(level), 2048), i, q)
  expect_near_best(with_offset(heard, -i, -q), width)
}

// The least errors are 2,494 and 145. The bound would allow a unit more for each of 512 frames.
test "pulses that could be all but exact get no worse than they are" {
  expect stream_error(Format(734, 256, 11), pulses.scattered(500.0, 1 << 17)) <= 2525
  expect stream_error(Format(926, 256, 14), pulses.scattered(4000.0, 1 << 17)) <= 159
}

// No frames could give less than 534,326,266 and 47,364,114,277.
test "long steady pulses are within a quarter of a decibel of the best possible" {
  expect stream_error(Format(416, 256, 6), steady(16, 12, 25_000, 0).listen(4096)) <= 565_987_087
  expect stream_error(Format(158, 256, 2), steady(10, 9, 20_000, 0).listen(4096)) <= 50_170_614_487
}

// The least errors are 4,917,380, 9,780,963, 4,516 and 28. The last may be one over in each frame.
test "short pulses that are like noise are within the bound on error" {
  expect stream_error(Format(416, 256, 6), noisy(128, 4, 200).listen(4096)) <= 5_208_753
  expect stream_error(Format(350, 256, 5), noisy(128, 3, 200).listen(4096)) <= 10_360_521
  expect stream_error(Format(416, 256, 6), noisy(40, 1, 10).listen(4096)) <= 4783
  expect stream_error(Format(160, 64, 9), noisy(64, 8, 1).listen(4096)) <= 92
}

// The least errors are 91,025, 62,856,949 and 1,013,546.
test "short pulses of a steady level are within the bound on error" {
  expect stream_error(Format(416, 256, 6), steady(256, 7, 17_500, 0).listen(4096)) <= 96_418
  expect stream_error(Format(350, 256, 5), steady(291, 6, 40_000, -40_000).listen(4096))
    <= 66_581_457
  expect stream_error(Format(160, 64, 9), steady(204, 8, 40_000, 0).listen(4096)) <= 1_073_602
}

// The least errors are 145,773,292, 29,968 and 9,405.
test "long streams of pulses are within the bound on error" {
  expect stream_error(Format(416, 256, 6), noisy(128, 4, 200).listen(1 << 17)) <= 154_410_902
  expect stream_error(Format(160, 64, 9), pulses.scattered(200.0, 1 << 17)) <= 32_016
  expect stream_error(Format(990, 256, 15), pulses.scattered(10_000.0, 1 << 17)) <= 9962
}

test "short pulses are within the bound over a link, once the radio's offset is out" {
  (format, corrected) = (LinkFormat(428, 256, 6), steady(256, 7, 17_500, 0).listen(4096))
  received = carried(format, with_offset(corrected, 600, -400), 600, -400)
  expect model.squared_distance(corrected, received) <= 96_418
}
