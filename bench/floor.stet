// Checks that the built package packs, unpacks, sends and receives tens of millions of samples a
// second, on each kind of signal and in each format for which README.md promises that.

import blockfloat { Format, Offset }
import random
import ../signals/basics { off_center, with_offset }
import ../signals/pulses { Pulses, noisy, steady }
import ../signals/recording { Part }
import ./promised { promised_formats, title_of }
import ./timing { Call, Workload }

// Every call is held to this many million samples a second, the fewest that can be called tens.
const min_millions = 20.0

// Each of the signals has to keep that rate in each of the formats, in one of so many tries.
//
// A fast processor could keep it with slow code. So if there's a `share`, each call is timed by
// turns with a control, which is to pack the square pulses in (416, 256, 6), and has to reach that
// share of the control's rate too.
data Demand {
  signals: List<Signal>,
  formats: List<Format>,
  calls: Calls,
  share: F64? = none,
  pairs: Size = 1 << 17,
  tries: Int = 2000,
}

type Signal = recorded(Part) | off_center | periodic(Pulses) | scattered(F64)

// Only `pack_frame` and `send` depend on how the bits are shared out, and those are `packing`.
type Calls = packing | all

fn demands() -> List<Demand> {
  promised = promised_formats()
  (long, longer) = (steady(16, 12, 25_000, 0), steady(10, 9, 20_000, 0))
  diagonal = steady(10, 5, 20_000, 20_000)
  var rng = random.new(1)

  listed: List<Demand> = [
    // The benchmark's four kinds of signal, and a faint one from a radio with an offset.
    Demand {
      signals: Part.all.map(part => Signal.recorded(part)) + [:off_center],
      formats: promised,
      calls: :all,
      tries: 200,
    },

    // Pulses of each kind. The loudest clip nearly every sample.
    Demand {
      signals: periodic([pulses.square, pulses.keyed_carrier, long, longer, diagonal])
        + scattered([500.0, 4000.0, 16_000.0, 64_000.0, 1_000_000.0]),
      formats: promised,
      calls: :all,
    },

    // These need trades to keep the bound on error, which mustn't cost them the rate.
    Demand {
      signals: periodic([noisy(128, 4, 200), noisy(128, 3, 200), noisy(40, 1, 10), noisy(64, 8, 1)])
        + periodic([steady(256, 7, 17_500, 0), steady(204, 8, 40_000, 0)])
        + periodic([steady(291, 6, 40_000, -40_000)])
        + scattered([200.0, 10_000.0]),
      formats: promised,
      calls: :packing,
    },

    // A block of these has a large error, and little to gain from a search.
    paced(0.6, long, [Format(416, 256, 6), Format(1472, 1024, 4)]),
    paced(0.6, longer, [Format(350, 256, 5), Format(158, 256, 2)]),
    paced(0.6, diagonal, [Format(158, 256, 2)]),

    // bench/slowest.stet found that in these, block after block haggles for nothing.
    paced(0.35, steady(24, 12, -63_635, 0), [Format(416, 256, 6)]),
    paced(0.35, steady(8, 5, 0, -70_319), [Format(1472, 1024, 4)]),
  ]

  // Each promised format also has its own 300 drawn streams of pulses.
  listed + promised.map(format => Demand {
    signals: List.filled_by(300, _ => Signal.periodic(pulses.any_pulses(edit rng))),
    formats: [format],
    calls: :packing,
    share: 0.3,
    pairs: 8192,
  })
}

fn paced(share: F64, signal: Pulses, formats: [Format]) -> Demand {
  Demand { signals: [:periodic(signal)], formats, calls: :packing, share }
}

fn periodic(all: [Pulses]) -> List<Signal> { all.map(signal => Signal.periodic(signal)) }

fn scattered(levels: [F64]) -> List<Signal> { levels.map(level => Signal.scattered(level)) }

fn Signal.listen(self, pairs: Size) -> List<i16> {
  match self {
    :recorded(part) => recording.listen(part, pairs)
    :off_center => off_center(pairs)
    :periodic(signal) => signal.listen(pairs)
    :scattered(level) => pulses.scattered(level, pairs)
  }
}

// A usual offset, and the largest in each direction.
const offsets = [
  Offset { i: 600, q: -400 },
  Offset { i: -4096, q: -4096 },
  Offset { i: 4096, q: 4096 },
]

// One slow turn of the control would let a slow call pass.
const min_turns = 2

data TooSlow { why: Text }

// Holds workloads to one demand's rate.
type Judge { share: F64?, tries: Int, control: Workload }

fn Judge.check(edit self, take workload: Workload, calls: [Call], title: Str) {
  for call in calls {
    var needed = min_millions, turns = 0
    best = workload.best_rate(call, @tries, so_far => {
      share = @share else return so_far >= needed
      needed = max(needed, share * @control.rate(:pack_frame))
      turns += 1
      turns >= min_turns and so_far >= needed
    })

    if best < needed {
      rates = "{best.to_fixed(1)} million samples a second, and not {needed.to_fixed(1)}"
      fail TooSlow { why: "{call.name}, {title}, only did {rates}" }
    }

    if call is :receive and not workload.has_carried() {
      panic("the link that was timed {title} didn't carry the signal")
    }
  }
}

fn Judge.check_all_calls(edit self, format: Format, sent: [i16], title: Str) {
  @check(Workload(format, sent), Call.all, title)
  for offset in offsets {
    named = "{title}, with the offset ({offset.i}, {offset.q})"
    heard = with_offset(sent, offset.i, offset.q)
    @check(Workload(format, heard, offset), [:send, :receive], named)
    @check(Workload(format, sent, offset), [:send, :receive], "{named} that the radio doesn't have")
  }
}

fn main() {
  for demand in demands() {
    control = Workload(Format(416, 256, 6), pulses.square.listen(demand.pairs))
    var judge = Judge { share: demand.share, tries: demand.tries, control }
    for signal in demand.signals {
      sent = signal.listen(demand.pairs)
      for format in demand.formats {
        title = "on {signal} in {title_of(format)}"
        match demand.calls {
          :packing => judge.check(Workload(format, sent), [:pack_frame, :send], title)
          :all => judge.check_all_calls(format, sent, title)
        }
      }
    }
  }
}
