// Finds the least error that any frame could have, with none of the package's code. It's the method
// of model.tests, which a program can't import, in a form that's fast enough for thousands of
// streams.

// `spare` is the bits for splits and spikes. Those take even numbers, so it counts in twos.
pub simd fn least_error(samples: [i16], width: Int, spare: Int) -> Int {
  (steps, split, spike) = (spare / 2 + 1, 5, 19 - width)

  // These are for the pairs so far, with at most each number of steps spent.
  var by_exponent = List.filled(17 - width, List.filled(steps, 0)), best = List.filled(steps, 0)
  var before = List.filled(steps, 0), next_best = List.filled(steps, 0)
  for pair in 0..samples.size / 2 {
    restart = if pair % 16 == 0 { 0 } else { split }
    next_best.fill(Int.max_value())
    for exponent, edit row in by_exponent {
      error = rounding_error(samples[2 * pair], width, exponent)
        + rounding_error(samples[2 * pair + 1], width, exponent)
      before.copy_from(row)
      for n in restart..steps { before[n] = min(before[n], best[n - restart]) }
      for n in 0..steps { row[n] = before[n] + error }
      for n in spike..steps { row[n] = min(row[n], before[n - spike]) }
      for n in 0..steps { next_best[n] = min(next_best[n], row[n]) }
    }

    swap(edit best, edit next_best)
  }

  best[steps - 1]
}

fn rounding_error(sample: Int, width: Int, exponent: Int) -> Int {
  (step, limit) = (1 << exponent, 1 << (width - 1))
  (sample - step * (sample + step / 2).floor_div(step).clamp(-limit, limit - 1)).pow(2)
}
