// Searches for the pulses that pack most slowly in each of README.md's formats, and prints their
// rates. Its argument is a seed. Run it on an idle machine, with several seeds.

import blockfloat { Format }
import random
import ../signals/pulses { Kind, Pulses }
import ./promised { promised_formats, title_of }
import ./timing { Workload }

const drawn = 3000
const varied = 3000

// The search times short streams, and what it finds is timed again on a long one.
const short_pairs = 4096
const long_pairs = 1 << 17

fn nudged(kind: Kind, edit rng: random.Rng) -> Kind {
  by = 1.0 + 0.1 * rng.float() * rng.normal()
  match kind {
    :noisy(gain) => :noisy(pulses.nearest(by * F64(gain)))
    :gaussian(level) => :gaussian(by * level)
    :steady(i, q) => :steady(pulses.nearest(by * F64(i)), q + rng.between(-300, 300))
    :carrier(level, turn) => :carrier(by * level, turn + 0.05 * rng.normal())
  }
}

// Returns pulses that differ from these in one way.
fn neighbor(signal: Pulses, edit rng: random.Rng) -> Pulses {
  period = rng.between(2, 32)
  match rng.below(6) {
    0 | 1 => Pulses { ..signal, period, length: rng.between(1, period - 1) }
    2 => Pulses { ..signal, kind: pulses.any_kind(edit rng) }
    3 => Pulses { ..signal, faint_level: pulses.any_pulses(edit rng).faint_level }
    else => Pulses { ..signal, kind: nudged(signal.kind, edit rng) }
  }
}

fn slowest_in(format: Format, edit rng: random.Rng) -> Pulses {
  var slowest = pulses.keyed_carrier, least = F64.infinity()
  for n in 0..drawn + varied {
    signal = if n < drawn { pulses.any_pulses(edit rng) } else { neighbor(slowest, edit rng) }
    var workload = Workload(format, signal.listen(short_pairs))

    // Other work on the machine can slow any one try, so a new record is timed many times.
    if workload.rate(:pack_frame) >= least { continue }
    rate = workload.best_rate(:pack_frame, 30, _ => false)
    if rate < least { (slowest, least) = (signal, rate) }
  }

  slowest
}

fn main() {
  var rng = random.new(Env.args().first()?.to_int() else 1)
  others: List<Format> = [
    Format(768, 256, 6),
    Format(52, 32, 6),
    Format(27, 16, 6),
    Format(3, 1, 6),
  ]
  for format in promised_formats() + others {
    signal = slowest_in(format, edit rng)
    var workload = Workload(format, signal.listen(long_pairs))
    packing = workload.best_rate(:pack_frame, 100, _ => false).to_fixed(1)
    sending = workload.best_rate(:send, 100, _ => false).to_fixed(1)
    Console.print("{title_of(format)}: pack_frame {packing}, send {sending}, {signal}")
  }
}
