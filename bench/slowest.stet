// Searches for the pulses that pack most slowly in each of README.md's formats, and prints their
// rates. Its argument is a seed. Run it on an idle machine, with several seeds.

import blockfloat { Format, LinkFormat, Packer, Sender }
import random
import ../signals/pulses { Kind, Pulses }
import ./promised { promised_formats }
import ./timing { pack_frames, rate_of, send_all }

const drawn = 3000
const varied = 3000

// The search times short streams, and what it finds is timed again on a long one.
const short_pairs = 4096
const long_pairs = 1 << 17

fn best_rate<E>(pairs: Int, tries: Int, call: fn() fails E) -> F64 {
  var best = 0.0
  for _ in 0..tries { best = max(best, rate_of(pairs, call)) }
  best
}

fn packing_rate(format: Format, sent: [i16], tries: Int) -> F64 {
  var packer = Packer(format), frames = format.pack(sent)
  best_rate(sent.size / 2, tries, () => pack_frames(edit packer, sent, edit frames))
}

fn sending_rate(format: Format, sent: [i16], tries: Int) -> F64 {
  var sender = Sender(LinkFormat(format.frame_bytes + 12, format.pairs, format.width))
  var frames = List<u8>()
  best_rate(sent.size / 2, tries, () => send_all(edit sender, sent, edit frames))
}

fn nudged(kind: Kind, edit rng: random.Rng) -> Kind {
  by = 1.0 + 0.1 * rng.float() * rng.normal()
  match kind {
    :noisy(gain) => :noisy(pulses.nearest(by * F64(gain)))
    :gaussian(level) => :gaussian(by * level)
    :steady(i, q) => :steady(pulses.nearest(by * F64(i)), q + rng.between(-300, 300))
    :carrier(level, turn) => :carrier(by * level, turn + 0.05 * rng.normal())
  }
}

// Returns pulses that differ from these in one way.
fn neighbor(signal: Pulses, edit rng: random.Rng) -> Pulses {
  period = rng.between(2, 32)
  match rng.below(6) {
    0 | 1 => Pulses { ..signal, period, length: rng.between(1, period - 1) }
    2 => Pulses { ..signal, kind: pulses.any_kind(edit rng) }
    3 => Pulses { ..signal, faint_level: pulses.any_pulses(edit rng).faint_level }
    else => Pulses { ..signal, kind: nudged(signal.kind, edit rng) }
  }
}

fn slowest_in(format: Format, edit rng: random.Rng) -> Pulses {
  var slowest = pulses.keyed_carrier, least = F64.infinity()
  for n in 0..drawn + varied {
    signal = if n < drawn { pulses.any_pulses(edit rng) } else { neighbor(slowest, edit rng) }
    sent = signal.listen(short_pairs)

    // Other work on the machine can slow any one try, so a new record is timed many times.
    if packing_rate(format, sent, 1) >= least { continue }
    rate = packing_rate(format, sent, 30)
    if rate < least { (slowest, least) = (signal, rate) }
  }

  slowest
}

fn main() {
  var rng = random.new(Env.args().first()?.to_int() else 1)
  others: List<Format> = [
    Format(768, 256, 6),
    Format(52, 32, 6),
    Format(27, 16, 6),
    Format(3, 1, 6),
  ]
  for format in promised_formats() + others {
    signal = slowest_in(format, edit rng)
    sent = signal.listen(long_pairs)
    (packing, sending) = (packing_rate(format, sent, 100), sending_rate(format, sent, 100))
    title = "({format.frame_bytes}, {format.pairs}, {format.width})"
    Console.print("{title}: pack_frame {packing.to_fixed(1)}, send {sending.to_fixed(1)}, {signal}")
  }
}
