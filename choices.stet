// A choice is a block's splits and spikes, and the row of each of its runs. It comes from a search,
// from a menu, or is the plain one that has neither splits nor spikes.

part layouts, proofs/layouts

import ./bit_stream
import ./block {
  Block, Layout, Pair, SpikeRule, all_pairs, block_pairs, eligible_in, exponent_bits, has_pair,
  nibble, no_spikes, opening_splits, spike_bits, spikes_at, split_bits, split_field, threshold_in,
}
import ./encoding { dropped, first_split, is_opening }
import ./errors {
  Error, ErrorStrip, Errors, Range, Ranges, error_in, exponent_of, is_measured, nonzero_before,
  row_strips,
}
import ./lanes { Lane, Words, group_blocks, has_lane }
import ./prices { Bits }
import ./quantizer { Exponent, Width, top_exponent }
import ./trails { plain_trail, rows_on, trail_of }
import ./trellis { is_repeat }

// A choice for each block. `bits` is what its splits and spikes take. Bit i of `splits` is about
// pair i, and trails.stet describes a trail.
pub data Choices {
  error: [Error; group_blocks] = [0; group_blocks],
  bits: [Bits; group_blocks] = [0; group_blocks],
  spikes: [SpikeRule; group_blocks] = [no_spikes; group_blocks],
  splits: Words = [0; group_blocks],
  trail: Words = [0; group_blocks],
}

// One block's choice.
pub data Choice { bits: Int, spikes: SpikeRule, splits: u64, trail: u64 }

pub spec fn Choices.in_lane(self, lane: Lane) -> Choice {
  Choice { bits: @bits[lane], spikes: @spikes[lane], splits: @splits[lane], trail: @trail[lane] }
}

pub spec fn Choice.row(self, pair: Pair) -> Int { nibble(rows_on(@trail, @splits), pair) }

// Whether its splits are at pairs 1 to 15, and its halves meet unless there's a split between them.
spec fn Choice.is_regular(self) -> Bool {
  @splits < 1 << block_pairs
    and @splits % 2 == 0
    and (has_pair(u16.wrap(@splits), 8) or @row(7) == @row(8))
}

pub spec fn Choice.spikes_before(self, strips: [ErrorStrip], lane: Lane, end: Int) -> Int {
  if not (0 < end <= block_pairs) { return 0 }
  is_spike = error_in(strips, @row(end - 1), lane, end - 1) > threshold_in(@spikes)
  @spikes_before(strips, lane, end - 1) + Int(is_spike)
}

// Whether a choice is charged for just the splits and spikes that it has, and has no row that's
// past the top exponent.
pub spec fn Choice.adds_up(self, strips: [ErrorStrip], lane: Lane, width: Width) -> Bool {
  opaque

  (splits, spikes) = (u16.wrap(@splits).count_ones(), @spikes_before(strips, lane, block_pairs))
  @is_regular()
    and @bits == split_bits * splits + spike_bits(width) * spikes
    and eligible_in(@spikes) == all_pairs
    and every pair in 0..block_pairs {
      @row(pair) < strips.size / row_strips and not is_repeat(strips, lane, @row(pair))
    }
}

// Whether a choice can be written for this block, in no more bits than it's charged.
pub spec fn Choice.is_sound(self, samples: Block, lowest: Exponent, width: Width) -> Bool {
  opaque

  @layout(lowest).slot_bits(samples, width) <= @bits
    and @is_regular()
    and every pair in 0..block_pairs { lowest + @row(pair) <= top_exponent(width) }
}

spec fn Choice.layout(self, lowest: Exponent) -> Layout {
  exponents = rows_on(@trail, @splits) +% u64(lowest) *% each_pair
  Layout {
    exponents,
    splits: u16.wrap(@splits),
    opening: opening_of(exponents, @splits),
    spikes: @spikes,
  }
}

// Replaces the choices in some of the lanes.
pub inline fn Choices.adopt(edit self, other: Choices, mask: u8) {
  claim every lane in 0..group_blocks {
    @in_lane(lane)
      == if has_lane(mask, lane) { other.in_lane(lane) } else { (old self).in_lane(lane) }
  }

  for lane in 0..group_blocks {
    is_new = has_lane(mask, lane)
    @error[lane] = if is_new { other.error[lane] } else { @error[lane] }
    @bits[lane] = if is_new { other.bits[lane] } else { @bits[lane] }
    @spikes[lane] = if is_new { other.spikes[lane] } else { @spikes[lane] }
    @splits[lane] = if is_new { other.splits[lane] } else { @splits[lane] }
    @trail[lane] = if is_new { other.trail[lane] } else { @trail[lane] }
  }
}

// A choice from a menu, which is given by its masks. `last_rows` has four bits for each pair, which
// give its row if it's the last of its run.
pub data MenuItem { error: Error, splits: u16 = 0, spikes: u16 = 0, last_rows: u64 = 0 }

pub spec fn MenuItem.is_within(self, rows: Int) -> Bool {
  not has_pair(@splits, 0) and every pair in 0..block_pairs { nibble(@last_rows, pair) < rows }
}

pub inline fn MenuItem.choice(self, width: Width) -> Choice {
  Choice {
    bits: split_bits * @splits.count_ones() + spike_bits(width) * @spikes.count_ones(),
    spikes: spikes_at(@spikes),
    splits: @splits,
    trail: trail_of(@splits, @last_rows),
  }
}

// Replaces one lane's choice.
pub inline fn Choices.set(edit self, lane: Lane, item: MenuItem, width: Width) {
  claim never panics
  claim every k in 0..group_blocks {
    @in_lane(k) == if k == lane { item.choice(width) } else { (old self).in_lane(k) }
  }

  choice = item.choice(width)
  @error[lane] = item.error
  @bits[lane] = choice.bits
  @spikes[lane] = choice.spikes
  @splits[lane] = choice.splits
  @trail[lane] = choice.trail
}

// Returns the choices with no split and no spike.
pub inline fn plain(errors: Errors) -> Choices {
  claim every lane in 0..group_blocks {
    result.in_lane(lane) == plain_choice(errors.shared_row[lane])
  }

  var trail = [u64(0); group_blocks]
  for lane in 0..group_blocks { trail[lane] = plain_trail(errors.shared_row[lane]) }

  Choices { error: errors.shared_error, trail }
}

pub spec fn plain_choice(row: Exponent) -> Choice {
  Choice { bits: 0, spikes: no_spikes, splits: 0, trail: plain_trail(row) }
}
