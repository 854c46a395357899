// Draws streams of pulses, and checks that fewer than one in a hundred miss README.md's bound on
// error. It prints each miss. Its argument is the number of streams, which is 3,600 if it's left
// out.

import blockfloat { Format }
import parallel
import random
import ./least { least_error }
import ../signals/pulses
import ./promised { promised_formats, title_of }

const stream_pairs = 4096

data TooManyMisses { misses: Int, streams: Int }
data Miss { decibels: F64, title: Text }

// Each tenth round of the formats has scattered pulses, which come at random times.
fn nth_miss(n: Int, formats: [Format]) -> Miss? {
  var rng = random.new(n)
  format = formats[n % formats.size]
  (signal, level) = (pulses.any_pulses(edit rng), pulses.any_loudness(edit rng))
  (sent, name) = if n / formats.size % 10 == 9 {
    (pulses.scattered(level, stream_pairs), "scattered pulses of level {level}")
  } else {
    (signal.listen(stream_pairs), "{signal}")
  }

  received = format.unpack(format.pack(sent)) catch _ {
    panic("whole frames are packed and accepted")
  }

  var error = 0, least = 0, frames = 0
  for at, sample in sent { error += (Int(sample) - received[at]).pow(2) }
  for part in sent.chunks(format.frame_samples()) {
    least += least_error(part, format.width, format.spare_bits())
    frames += 1
  }

  if error < least { panic("stream {n} has less error than is possible") }
  if error <= least + frames or F64(error) <= F64(least) * 10.0.pow(0.025) { return none }
  Miss {
    decibels: 10.0 * (F64(error) / F64(least)).log10(),
    title: "{error} for {least} in {title_of(format)}, on {name}",
  }
}

fn main() {
  streams = Env.args().first()?.to_int() else 3600
  formats = promised_formats()
  misses = parallel.filled_by(streams, n => nth_miss(n, formats)).filter_map(miss => miss)
  for miss in misses.sorted_by(miss => miss.decibels) {
    Console.print("{miss.decibels.to_fixed(2)} dB: {miss.title}")
  }

  Console.print("{misses.size} of {streams} streams missed the bound")
  if 100 * misses.size >= streams { fail TooManyMisses { misses: misses.size, streams } }
}
