import random
import ./signals/basics { noise, with_offset }
import ./signals/pulses
import ./signals/recording { Part }
import ./formats { any_format, any_promised_format, format_with }
import ./model
import ./signals/shapes { Shape, any_signal, repetitive_signal, signal }
import ./trips { round_trip, stream_error }

// Formats of up to five blocks, with up to 100 spare bytes.
data Setup { pairs: Int, width: Width, spare_bytes: Int }
  where 1 <= pairs <= 80 and 0 <= spare_bytes <= 100

fn Setup.format(self) -> Format { format_with(@pairs, @width, @spare_bytes) }

test "a frame, worked by hand" {
  // The exponent 2, a bit that ends the header, and the mantissas 5, -2, 0 and 7.
  format = Format(frame_bytes: 3, pairs: 2, width: 4)
  frame = format.pack([20, -8, 1, 27])
  expect frame == [0b101_0_0010, 0b000_1110_0, 0b000_0111_0]
  expect format.unpack(frame) == [20, -8, 0, 28]
}

test "a format that can't work is refused" {
  expect Format(394, 256, 6).spare_bits() == 0
  expect Format(393, 256, 6) fails :too_small(394)
  expect Format(0, 1, 2) fails :too_small(2)
  expect Format(-1, 256, 6) fails :bad_frame_bytes(-1)
  expect Format(400, 0, 6) fails :bad_pairs(0)
  expect Format(400, Int.max_value(), 6) fails :bad_pairs(_)
  expect Format(400, 16, 1) fails :bad_width(1)
  expect Format(400, 16, 17) fails :bad_width(17)
}

test "only whole frames are packed or unpacked" {
  format = Format(3, 2, 4)
  expect format.pack([]) == [] and format.unpack([]) == []
  expect format.pack([1, 2, 3, 4, 5]) fails PartialFrame { samples: 1 }
  expect format.unpack([0, 0, 0, 0, 0]) fails :wrong_size(2)

  var samples = [i16(0); 4]
  expect format.unpack_frame([0, 0, 0, 0], edit samples) fails :wrong_size(4)
}

test "each frame has the configured size, and is packed and unpacked alone" (
  setup: Setup,
  shapes: [Shape; 3],
  seed: Int,
) {
  format = setup.format()
  parts = shapes.map(shape => signal(shape, setup.pairs, seed))
  frames = parts.map(part => format.pack(part))
  expect frames.all(frame => frame.size == format.frame_bytes)
  expect format.pack(parts.flat_map(part => part)) == frames.flat_map(frame => frame)
  expect format.unpack(frames.flat_map(frame => frame)) == frames.flat_map(f => format.unpack(f))
}

test "a stream of several batches is its frames, end to end" {
  format = Setup { pairs: each(7, 64, 80), width: 5, spare_bytes: 9 }.format()
  samples = signal(:spiky, format.pairs * (2 * format.batch_frames(0) + 3), 1)
  parts = samples.chunks(format.frame_samples()).map(part => format.pack(part))
  var frames = format.pack(samples)
  expect frames == parts.flat_map(frame => frame)
  expect format.unpack(frames) == parts.flat_map(frame => format.unpack(frame))

  frames[each(0, format.batch_frames(0), parts.size - 1) * format.frame_bytes] |= 15
  expect format.unpack(frames) fails :damaged
}

test "what was in the caller's buffer makes no difference" (setup: Setup, shape: Shape, seed: Int) {
  format = setup.format()
  samples = signal(shape, setup.pairs, seed)
  var frame = List.filled(format.frame_bytes, u8(0xff)), packer = Packer(format)
  packer.pack_frame(samples, edit frame)
  expect frame == format.pack(samples)
}

test "no sample changes sign, and the extremes stay loud" (setup: Setup, shape: Shape, seed: Int) {
  format = setup.format()
  samples = signal(shape, setup.pairs, seed)
  for at, back in round_trip(format, samples) {
    expect back == 0 or back.sign() == samples[at].sign()
    if samples[at].abs() >= 32767 { expect back.abs() >= 4096 }
  }
}

test "a frame of one extreme value keeps its full scale" {
  width = each(2..=16)
  format = Setup { pairs: 20, width, spare_bytes: 0 }.format()
  lowest = List.filled(40, i16(-32768))
  expect round_trip(format, lowest) == lowest

  highest = round_trip(format, List.filled(40, i16(32767)))
  expect highest.all(sample => sample >= 32768 - (1 << (16 - width)))
}

test "a frame that overruns, has a stray bit or could wrap a sample is refused" {
  format = Format(3, 2, 4)
  expect format.unpack([12, 0, 0]) == [0, 0, 0, 0]
  expect format.unpack([13, 0, 0]) fails :damaged
  expect format.unpack([0, 0, 0b0010_0000]) fails :damaged
  expect format.unpack([0b000_1_0000, 0b10, 0]) fails :damaged  // A spike, with no room for it.
  expect Format(4, 2, 4).unpack([0, 0, 0, 1]) fails :damaged
}

test "no flipped bit crashes the receiver" (
  setup: Setup,
  shape: Shape,
  seed: Int,
  flips: [u16; 3],
) {
  format = setup.format()
  var frame = format.pack(signal(shape, setup.pairs, seed))
  for flip in flips {
    frame[(flip / 8) % frame.size] ^= u8(1) << (flip % 8)
    samples = format.unpack(frame) catch :damaged { continue }
    expect samples.size == 2 * setup.pairs
  }
}

test "a plain reader gets the same samples" (setup: Setup, shape: Shape, seed: Int) {
  format = setup.format()
  frame = format.pack(signal(shape, setup.pairs, seed))
  blocks = model.read_frame(frame, setup.pairs, setup.width)
  expect format.unpack(frame) == blocks.flat_map(block => block.samples)
}

// Packs one frame, and checks it against the rules by the slow model alone.
fn expect_rules_kept(format: Format, samples: [i16]) {
  width = format.width
  frame = format.pack(samples)
  blocks = model.read_frame(frame, format.pairs, width)
  expect frame.size == format.frame_bytes
  expect format.unpack(frame) == blocks.flat_map(block => block.samples)

  for n, stored in blocks {
    part = samples[32 * n..32 * n + stored.samples.size]
    for at, back in stored.samples { expect back == 0 or back.sign() == part[at].sign() }

    error = model.squared_distance(part, stored.samples)
    expect error == model.error_with(part, width, stored.splits, stored.spikes)
    expect error <= model.shared_error(part, width)

    for pair in 0..16 {
      bit = u16(1) << pair
      if stored.splits & bit != 0 {
        expect model.error_with(part, width, stored.splits ^ bit, stored.spikes) > error
      }

      if stored.spikes & bit != 0 {
        expect model.error_with(part, width, stored.splits, stored.spikes ^ bit) > error
        expect stored.samples[2 * pair..2 * pair + 2] == part[2 * pair..2 * pair + 2]
      }
    }
  }
}

test "without any one of its splits or spikes, a frame would have more error" (
  setup: Setup,
  shape: Shape,
  seed: Int,
) {
  expect_rules_kept(setup.format(), signal(shape, setup.pairs, seed))
}

test "every split and spike pays in a recording's frames" {
  format = each(Format(416, 256, 6), Format(1472, 1024, 4))
  samples = recording.listen(each(Part.all), 1024)
  for part in samples.chunks(format.frame_samples()) { expect_rules_kept(format, part) }
}

test "every split and spike pays on pulses that clip" {
  format = each(Format(416, 256, 6), Format(1472, 1024, 4), Format(158, 256, 2))
  samples = pulses.square.listen(1024) + pulses.scattered(64_000.0, 1024)
  for part in samples.chunks(format.frame_samples()) { expect_rules_kept(format, part) }
}

test "every split and spike pays on drawn pulses, whose blocks often trade" (seed: Int) {
  var rng = random.new(seed)
  format = any_promised_format(edit rng)
  expect_rules_kept(format, pulses.any_pulses(edit rng).listen(format.pairs))
}

test "every split and spike pays in a frame of several groups" (seed: Int, has_ties: Bool) {
  var rng = random.new(seed)
  format = any_format(edit rng, 600)
  if has_ties {
    expect_rules_kept(format, repetitive_signal(edit rng, format.pairs))
  } else {
    expect_rules_kept(format, any_signal(edit rng, format.pairs))
  }
}

// A group has 128 pairs and a window 1,024. Above 2,048, the last bits are rationed by sorting.
test "every split and spike pays at each size where the planner changes its ways" {
  pairs = each(128, 129, 1024, 1025, 2048, 2049)
  (width, pairs_for_each_byte) = each((2, 1), (6, 12), (13, 3))
  var rng = random.new(pairs + width)
  format = format_with(pairs, width, pairs / pairs_for_each_byte)
  expect_rules_kept(format, any_signal(edit rng, pairs))
  expect_rules_kept(format, repetitive_signal(edit rng, pairs))
}

// No proof says that the receiver accepts a frame. It would refuse a mark in a short block's
// padding.
test "a frame is accepted however short its last block is, and however that ends" {
  (pairs, width) = (16 + each(1..=16), each(2, 3, 6, 15))
  for spare_bytes in [0, 3, 100] {
    var samples = signal(:jumpy, pairs, width + spare_bytes)
    for last in [i16(0), 1, -32768, 32767] {
      samples[samples.size - 2..].fill(last)
      expect_rules_kept(format_with(pairs, width, spare_bytes), samples)
    }
  }
}

// 64 pairs that are exact at 6 bits, apart from the given ones.
fn quiet_with(spikes: [(Int, i16)]) -> List<i16> {
  var samples = List.filled_by(128, at => i16(at * 7 % 61 - 30))
  for (pair, level) in spikes { samples[2 * pair..2 * pair + 2].copy_from([level, ~level]) }
  samples
}

test "spikes at full scale cost the quiet signal nothing, wherever they fall" {
  first = each(0..64)
  samples = quiet_with([(first, 32767), ((first + 3) % 64, -32768), ((first + 40) % 64, 9001)])
  expect round_trip(format_with(64, 6, 0), samples) != samples
  expect round_trip(format_with(64, 6, 10), samples) == samples
}

test "a spike gets the only slot, though that takes just a few bits more than splitting it off" {
  // One split takes 10 bits and drowns the pair beside the spike. The slot takes 16, and 19 are
  // spare.
  var samples = List.filled_by(32, at => i16(at * 7 % 61 - 30))
  samples[2..4].copy_from([-32767, 77])
  format = Format(frame_bytes: 47, pairs: 16, width: 11)
  expect round_trip(format, samples) == samples
}

test "a large frame's slots go to its spikes, whichever groups those are in" {
  pairs = each(256, 1024, 2100)
  first = each(1, 7, 14)

  // Every third block has a spike, and there are just enough spare bytes for their slots.
  var samples = List.filled_by(2 * pairs, at => i16(at * 7 % 61 - 30)), spikes = 0
  for pair in first..pairs by 48 {
    samples[2 * pair..2 * pair + 2].copy_from([32767, -32768])
    spikes += 1
  }

  format = format_with(pairs, 6, model.slot_bits(6, 0, spikes).ceil_div(8))
  expect round_trip(format, samples) == samples
}

test "the only slot goes to the spike that does the most harm" {
  samples = quiet_with([(5, 101), (40, 32767), (60, 203)])
  expect round_trip(format_with(64, 6, 3), samples)[64..96] == samples[64..96]
}

test "when blocks tie, as many of them are served as there's room for" {
  var samples = List<i16>()
  for _ in 0..4 { samples.extend(quiet_with([(0, 20_480)])[..32]) }

  // Each block wants 10 bits, to split its loud pair off, and there are 20.
  frame = Setup { pairs: 64, width: 6, spare_bytes: 2 }.format().pack(samples)
  expect model.read_frame(frame, 64, 6).count(stored => stored.splits == 0b10) == 2
}

test "with room for every pair to be a spike, nothing is lost" (
  shape: Shape,
  seed: Int,
  width: Width,
) {
  samples = signal(shape, 20, seed)
  format = Setup { pairs: 20, width, spare_bytes: 85 }.format()
  expect round_trip(format, samples) == samples
}

test "if any frame of its size could be exact, a frame is" (seed: Int, width: Width) {
  var rng = random.new(seed)
  pairs = 1 + rng.below(48)
  var samples = List.filled_by(2 * pairs, _ => i16(rng.below(1 << width) - (1 << (width - 1))))
  spikes = 1 + rng.below(3)
  for _ in 0..spikes {
    at = 2 * rng.below(pairs)
    samples[at..at + 2].copy_from(signal(:jumpy, 1, rng.below(1 << 30)))
  }

  // This is the smallest frame that has the bits for that.
  errors = model.best_errors(samples, width, model.slot_bits(width, 0, spikes))
  needed = errors.find(0) else panic("a slot for each spike leaves no error")
  missing = max(needed - format_with(pairs, width, 0).spare_bits(), 0)
  format = format_with(pairs, width, missing.ceil_div(8))
  expect round_trip(format, samples) == samples
}

// Returns the most error that a block could save for each bit, in eighths, by going from `held`
// bits to any number from `least` to `most`. `errors` has its least error for each number of bits.
fn best_rate(errors: [Int], held: Int, least: Int, most: Int) -> Int {
  var rate = 0
  for bits in least..=min(most, errors.size - 1) {
    rate = max(rate, (8 * (errors[held] - errors[bits])).ceil_div(bits - held))
  }

  if rate < 1 << 24 { rate } else { rate.round_up(8) }  // So high a price has no fraction.
}

// Whether no other number of bits would be better for a block, at some price in eighths.
fn is_best_at_a_price(errors: [Int], held: Int, error: Int) -> Bool {
  price = best_rate(errors, held, held + 1, errors.size - 1)
  List.filled_by(errors.size, bits => 8 * errors[bits] + price * bits).min()
    == 8 * error + price * held
}

// A block that has traded may hold a choice that's best at no price, and then its next step may
// have more splits than a menu lists.
test "the bits that a frame leaves unused couldn't pay for any block's best next step" (
  seed: Int,
  width: Width,
) {
  var rng = random.new(seed)
  pairs = 1 + rng.below(48)
  samples = any_signal(edit rng, pairs)
  all_spikes = model.slot_bits(width, 0, 16)
  errors = samples.chunks(32).map(part => model.best_errors(part, width, all_spikes))
  for spare_bytes in 0..24 {
    format = format_with(pairs, width, spare_bytes)
    blocks = model.read_frame(format.pack(samples), pairs, width)
    held = blocks.map(
      block => model.slot_bits(width, block.splits.count_ones(), block.spikes.count_ones())
    )
    unused = format.spare_bits() - held.sum()
    for n, bits in held {
      stored = blocks[n].samples
      error = model.squared_distance(samples[32 * n..32 * n + stored.size], stored)
      if not is_best_at_a_price(errors[n], bits, error) { continue }

      affordable = best_rate(errors[n], bits, bits + 1, bits + unused)
      expect affordable <= best_rate(errors[n], bits, bits + unused + 1, all_spikes)
    }
  }
}

test "a frame with a split and a spike, as an earlier version packed it" {
  frame: List<u8> = [0x70, 0xe8, 0x68, 0xfc, 0xff, 0x0f, 0x00, 0x70, 0x2f, 0x5a, 0x0e, 0x01]
  expect Format(12, 6, 4).unpack(frame)
    == [3, -2, 32767, -32768, -5, 7, 1024, -3072, 2048, 7168, -8192, 0]
}

test "with no room for a slot, a peak is clipped as far as lowers the error" {
  rest = List.filled_by(32, at => if at % 2 == 0 { i16(4096) } else { i16(-8192) })
  var samples = copy rest
  samples[0] = 32767
  format = Format(frame_bytes: 9, pairs: 16, width: 2)
  expect round_trip(format, samples) == rest
  expect stream_error(format, samples) == 822_026_241
}

// README.md's advice on choosing a format has these numbers, and those of the next test.
test "at a width of 3, a peak at full scale can come back as 12,288" {
  var samples = List.filled_by(32, at => if at % 2 == 0 { i16(12_288) } else { i16(-12_288) })
  samples[0] = 32767
  format = Format(frame_bytes: 13, pairs: 16, width: 3)
  expect round_trip(format, samples)[0] == 12_288
}

test "clipping adds a small offset to noise at the narrowest widths" {
  (width, lowest, highest) = each((2, -5.0, -3.5), (3, -0.9, -0.5), (4, -0.2, 0.0))
  sent = noise(1000.0, 1 << 17)
  format = Format(64 * width + 30, 256, width)
  offset = round_trip(format, sent).sum(x => Int(x)) - sent.sum(x => Int(x))
  expect lowest < 100.0 * F64(offset) / F64(sent.size) / 1000.0 < highest
}
