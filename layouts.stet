// Turns the choices that a group ends with into the layouts that the writer follows.

part of choices

// A layout for each block.
pub data Layouts {
  exponents: Words = [0; group_blocks],
  splits: Words = [0; group_blocks],
  opening: Words = [0; group_blocks],
  spikes: [SpikeRule; group_blocks] = [no_spikes; group_blocks],
}

pub inline fn Layouts.in_lane(self, lane: Lane) -> Layout {
  Layout {
    exponents: @exponents[lane],
    splits: u16.wrap(@splits[lane]),
    opening: @opening[lane],
    spikes: @spikes[lane],
  }
}

// A word with a 1 in each pair's four bits.
const each_pair = u64(0x1111_1111_1111_1111)

pub inline fn layouts_of(
  choices: Choices,
  ranges: Ranges,
  width: Width,
  blocks: ProofOnly<[Block; group_blocks]>,
) -> Layouts {
  proved require every lane in 0..group_blocks {
    ranges.in_lane(lane).suits(blocks[lane], width)
      and choices.in_lane(lane).is_sound(blocks[lane], ranges.lowest[lane], width)
  }

  claim never panics
  claim every lane in 0..group_blocks {
    result.in_lane(lane).fits(blocks[lane], width, choices.bits[lane])
  }

  var layouts = Layouts { splits: choices.splits, spikes: choices.spikes }
  for lane in 0..group_blocks {
    invariant every k in 0..lane { layouts.in_lane(k).fits(blocks[k], width, choices.bits[k]) }

    (splits, lowest) = (choices.splits[lane], first_exponent(choices, ranges, lane, width))
    proof a_sound_choice_fits(
      choices.in_lane(lane),
      blocks[lane],
      ranges.in_lane(lane),
      lowest,
      width,
    )
    exponents = rows_on(choices.trail[lane], splits) + u64(lowest) * each_pair
    layouts.exponents[lane] = exponents
    layouts.opening[lane] = opening_of(exponents, splits)
  }

  layouts
}

// Returns the exponent that a block's first row stands for.
//
// If each pair that isn't zero is a spike, every exponent is as good, but the header still has one.
// That tie goes to the lowest that could have suited the block, as it does in plain/. So if its
// range skipped that exponent, it's put back here, and the skip changes no frame's bytes.
inline fn first_exponent(choices: Choices, ranges: Ranges, lane: Lane, width: Width) -> Exponent {
  pairs = ranges.nonzero_pairs[lane]
  has_skipped = pairs != 0
  has_only_spikes = (choices.splits[lane] == 0) & (choices.bits[lane] == pairs * spike_bits(width))
  if has_skipped & has_only_spikes { max(ranges.lowest[lane] - 1, 0) } else { ranges.lowest[lane] }
}

inline fn opening_of(exponents: u64, splits: u64) -> u64 {
  claim splits >= 1 << block_pairs
    or is_opening(result, exponents, u16.wrap(splits), opening_splits)

  var opening = exponents & 15, later = splits
  for n in 0..opening_splits {
    invariant splits >= 1 << block_pairs
      or (later == dropped(u16.wrap(splits), n)
        and is_opening(opening, exponents, u16.wrap(splits), n))

    rest = later & (later -% 1)
    pair = u64((later ^ rest).leading_zeros() ^ 63) & 15
    field = split_field(pair, (exponents >> Int(4 * pair)) & 15)
    proof if splits < 1 << block_pairs {
      the_first_split_is_found(later)
      the_opening_grows(opening, exponents, u16.wrap(splits), n)
    }

    if later != 0 { opening |= field << (exponent_bits + split_bits * n) }
    later = rest
  }

  opening
}
