// Checks that a frame's spare bits go where they're needed, and that those left over had no use.

import random
import ./blockfloat { Format, Width }
import ./formats { Setup, format_with }
import ./model
import ./signals/basics { faint_pair }
import ./signals/shapes { Shape, any_signal, signal }
import ./trips { round_trip, stream_error }

// 64 pairs that are exact at 6 bits, apart from the given ones.
fn quiet_with(spikes: [(Int, i16)]) -> List<i16> {
  var samples = List.filled_by(128, at => i16(at * 7 % 61 - 30))
  for (pair, level) in spikes { samples[2 * pair..2 * pair + 2].copy_from([level, ~level]) }
  samples
}

test "spikes at full scale cost the quiet signal nothing, wherever they fall" {
  first = each(0..64)
  samples = quiet_with([(first, 32767), ((first + 3) % 64, -32768), ((first + 40) % 64, 9001)])
  expect round_trip(format_with(64, 6, 0), samples) != samples
  expect round_trip(format_with(64, 6, 10), samples) == samples
}

test "a spike gets the only slot, though that takes just a few bits more than splitting it off" {
  // One split takes 10 bits and drowns the pair beside the spike. The slot takes 16, and 19 are
  // spare.
  var samples = List.filled_by(32, at => i16(at * 7 % 61 - 30))
  samples[2..4].copy_from([-32767, 77])
  format = Format(frame_bytes: 47, pairs: 16, width: 11)
  expect round_trip(format, samples) == samples
}

test "a large frame's slots go to its spikes, whichever groups those are in" {
  pairs = each(256, 1024, 2100)
  first = each(1, 7, 14)

  // Every third block has a spike, and there are just enough spare bytes for their slots.
  var samples = List.filled_by(2 * pairs, at => i16(at * 7 % 61 - 30)), spikes = 0
  for pair in first..pairs by 48 {
    samples[2 * pair..2 * pair + 2].copy_from([32767, -32768])
    spikes += 1
  }

  format = format_with(pairs, 6, model.slot_bits(6, 0, spikes).ceil_div(8))
  expect round_trip(format, samples) == samples
}

test "the only slot goes to the spike that does the most harm" {
  samples = quiet_with([(5, 101), (40, 32767), (60, 203)])
  expect round_trip(format_with(64, 6, 3), samples)[64..96] == samples[64..96]
}

test "when blocks tie, as many of them are served as there's room for" {
  var samples = List<i16>()
  for _ in 0..4 { samples.extend(quiet_with([(0, 20_480)])[..32]) }

  // Each block wants 10 bits, to split its loud pair off, and there are 20.
  frame = Setup { pairs: 64, width: 6, spare_bytes: 2 }.format().pack(samples)
  expect model.read_frame(frame, 64, 6).count(stored => stored.splits == 0b10) == 2
}

// Returns how many splits and spike slots a frame of one block has.
fn splits_and_slots(format: Format, samples: [i16]) -> (Int, Int) {
  stored = model.read_frame(format.pack(samples), format.pairs, format.width)[0]
  (stored.splits.count_ones(), stored.spikes.count_ones())
}

test "a pulse of six equal pairs gets five slots and a split, until there's room for six slots" {
  samples = List.filled(12, i16(32767)) + List.filled_by(20, at => [i16(1), -1][at % 2])
  short = Format(each(43, 44), 16, 6)
  expect splits_and_slots(short, samples) == (1, 5) and stream_error(short, samples) == 2_093_058

  roomy = Format(45, 16, 6)
  expect splits_and_slots(roomy, samples) == (0, 6) and round_trip(roomy, samples) == samples
}

test "a pulse in the middle of each block is split off at both ends, as far as the bits go" {
  var samples = List<i16>()
  for n in 0..256 {
    (i, q) = if 5 <= n % 16 <= 10 { (31_744, -17_408) } else { faint_pair(n) }
    samples.extend([i16(i), i16(q)])
  }

  roomy = Format(434, 256, 6)
  expect round_trip(roomy, samples) == samples
  for stored in model.read_frame(roomy.pack(samples), 256, 6) {
    expect stored.splits == (1 << 5) | (1 << 11) and stored.spikes == 0
  }

  short = Format(433, 256, 6)
  expect stream_error(short, samples) == 906
  expect model.best_frame_error(samples, 6, short.spare_bits()) == 906
}

test "with room for every pair to be a spike, nothing is lost" (
  shape: Shape,
  seed: Int,
  width: Width,
) {
  samples = signal(shape, 20, seed)
  format = Setup { pairs: 20, width, spare_bytes: 85 }.format()
  expect round_trip(format, samples) == samples
}

test "if any frame of its size could be exact, a frame is" (seed: Int, width: Width) {
  var rng = random.new(seed)
  pairs = 1 + rng.below(48)
  var samples = List.filled_by(2 * pairs, _ => i16(rng.below(1 << width) - (1 << (width - 1))))
  spikes = 1 + rng.below(3)
  for _ in 0..spikes {
    at = 2 * rng.below(pairs)
    samples[at..at + 2].copy_from(signal(:jumpy, 1, rng.below(1 << 30)))
  }

  // This is the smallest frame that has the bits for that.
  errors = model.best_errors(samples, width, model.slot_bits(width, 0, spikes))
  needed = errors.find(0) else panic("a slot for each spike leaves no error")
  missing = max(needed - format_with(pairs, width, 0).spare_bits(), 0)
  format = format_with(pairs, width, missing.ceil_div(8))
  expect round_trip(format, samples) == samples
}

// Returns the most error that a block could save for each bit, in eighths, by going from `held`
// bits to any number from `least` to `most`. `errors` has its least error for each number of bits.
fn best_rate(errors: [Int], held: Int, least: Int, most: Int) -> Int {
  var rate = 0
  for bits in least..=min(most, errors.size - 1) {
    rate = max(rate, (8 * (errors[held] - errors[bits])).ceil_div(bits - held))
  }

  if rate < 1 << 24 { rate } else { rate.round_up(8) }  // So high a price has no fraction.
}

// Whether no other number of bits would be better for a block, at some price in eighths.
fn is_best_at_a_price(errors: [Int], held: Int, error: Int) -> Bool {
  price = best_rate(errors, held, held + 1, errors.size - 1)
  List.filled_by(errors.size, bits => 8 * errors[bits] + price * bits).min()
    == 8 * error + price * held
}

// `errors` has a block's least error for each number of splits and of spikes.
fn expect_nothing_better(errors: [[Int; 8]; 4], width: Width, budget: Int, error: Int) {
  for splits, by_spikes in errors {
    for spikes, least in by_spikes {
      if model.slot_bits(width, splits, spikes) <= budget { expect least >= error }
    }
  }
}

// A block that has traded may hold a choice that's best at no price. Its next step may have more
// splits than a menu lists, so it's compared with each choice of up to 3 splits and 7 spikes.
test "the bits that a frame leaves unused couldn't pay for any block's best next step" (
  seed: Int,
  width: Width,
) {
  var rng = random.new(seed)
  pairs = 1 + rng.below(48)
  samples = any_signal(edit rng, pairs)
  all_spikes = model.slot_bits(width, 0, 16)
  errors = samples.chunks(32).map(part => model.best_errors(part, width, all_spikes))
  by_count = samples.chunks(32).map(part => model.best_errors_by_count(part, width))
  for spare_bytes in 0..24 {
    format = format_with(pairs, width, spare_bytes)
    blocks = model.read_frame(format.pack(samples), pairs, width)
    held = blocks.map(
      block => model.slot_bits(width, block.splits.count_ones(), block.spikes.count_ones())
    )
    unused = format.spare_bits() - held.sum()
    for n, bits in held {
      stored = blocks[n].samples
      error = model.squared_distance(samples[32 * n..32 * n + stored.size], stored)
      if is_best_at_a_price(errors[n], bits, error) {
        affordable = best_rate(errors[n], bits, bits + 1, bits + unused)
        expect affordable <= best_rate(errors[n], bits, bits + unused + 1, all_spikes)
      } else {
        expect_nothing_better(by_count[n], width, bits + unused, error)
      }
    }
  }
}
