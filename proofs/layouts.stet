// Why the writer finds no more spikes in a block than its choice was charged for.

part of choices

proof fn rows_add_without_carries(rows: u64, lowest: Exponent) {
  claim if every k in 0..16 { lowest + nibble(rows, k) <= 15 } {
    rows <= u64.max_value() - u64(lowest) *% each_pair and every k in 0..16 {
      nibble(rows +% u64(lowest) *% each_pair, k) == lowest + nibble(rows, k)
    }
  } by bits
}

pub proof fn a_found_choice_is_sound(
  choice: Choice,
  strips: [ErrorStrip],
  lane: Lane,
  samples: Block,
  lowest: Exponent,
  width: Width,
) {
  require choice.adds_up(strips, lane, width), is_measured(strips, lane, samples, lowest, width)
  require lowest <= top_exponent(width)

  claim choice.is_sound(samples, lowest, width)

  prove every pair in 0..block_pairs { lowest + choice.row(pair) <= top_exponent(width) } by {
    prove choice.row(pair) < strips.size / row_strips
      and not is_repeat(strips, lane, choice.row(pair))
  }

  rows_add_without_carries(rows_on(choice.trail, choice.splits), lowest)
  prove every pair in 0..block_pairs {
    choice.layout(lowest).is_spike(samples, width, pair)
      == (error_in(strips, choice.row(pair), lane, pair) > threshold_in(choice.spikes))
  } by {
    prove choice.layout(lowest).exponent(pair) == exponent_of(lowest, choice.row(pair), width)
  }

  prove every n in 0..block_pairs + 1 {
    choice.layout(lowest).spikes_before(samples, width, n) == choice.spikes_before(strips, lane, n)
  }
}

pub proof fn a_plain_choice_is_sound(
  row: Exponent,
  samples: Block,
  lowest: Exponent,
  width: Width,
) {
  require lowest + row <= top_exponent(width)

  spec choice = plain_choice(row)
  claim choice.is_sound(samples, lowest, width)

  prove every pair in 0..16 { nibble(rows_on(plain_trail(row), 0), pair) == row } by bits
  rows_add_without_carries(rows_on(choice.trail, choice.splits), lowest)
  prove every pair in 0..block_pairs {
    not choice.layout(lowest).is_spike(samples, width, pair)
  } by {
    quantizer.an_error_is_bounded(samples[2 * pair + 1], width, lowest + row)
  }

  prove every n in 0..block_pairs + 1 {
    choice.layout(lowest).spikes_before(samples, width, n) == 0
  }
}

pub proof fn a_menu_item_is_sound(item: MenuItem, samples: Block, lowest: Exponent, width: Width) {
  require item.is_within(top_exponent(width) + 1 - lowest)

  spec choice = item.choice(width)
  claim choice.is_sound(samples, lowest, width)

  prove every k in 0..block_pairs { lowest + choice.row(15 - k) <= top_exponent(width) }
  prove every pair in 0..block_pairs { lowest + choice.row(pair) <= top_exponent(width) }

  only_eligible_pairs_are_spikes(choice.layout(lowest), samples, width, block_pairs)
}

proof fn only_eligible_pairs_are_spikes(layout: Layout, samples: Block, width: Width, n: Int) {
  require 0 <= n <= block_pairs

  claim layout.spikes_before(samples, width, n) <= pairs_before(eligible_in(layout.spikes), n)
  claim pairs_before(eligible_in(layout.spikes), block_pairs)
    == eligible_in(layout.spikes).count_ones() by bits

  if n > 0 {
    only_eligible_pairs_are_spikes(layout, samples, width, n - 1)
    one_more_in_mask(eligible_in(layout.spikes), n - 1)
  }
}

spec fn pairs_before(mask: u16, end: Int) -> Int {
  (u32(mask) & ((u32(1) <<% (end & 31)) -% 1)).count_ones()
}

proof fn one_more_in_mask(mask: u16, pair: Pair) {
  claim pairs_before(mask, pair + 1) == pairs_before(mask, pair) + Int(has_pair(mask, pair)) by bits
}

proof fn a_zero_is_no_spike(layout: Layout, samples: Block, width: Width, n: Int) {
  require layout.suits(width), 0 <= n <= block_pairs

  claim layout.spikes_before(samples, width, n) <= nonzero_before(samples, n)

  if n > 0 {
    a_zero_is_no_spike(layout, samples, width, n - 1)
    quantizer.never_wraps_or_changes_sign(0, width, layout.exponent(n - 1))
  }
}

// A block may have a lower exponent than it chose, if it has paid for a spike in every pair that
// isn't zero.
proof fn a_sound_choice_fits(
  choice: Choice,
  samples: Block,
  range: Range,
  lowest: Exponent,
  width: Width,
) {
  require range.suits(samples, width), choice.is_sound(samples, range.lowest, width)
  require lowest == range.lowest
    or (lowest < range.lowest
      and choice.splits == 0
      and range.nonzero_pairs != 0
      and choice.bits == range.nonzero_pairs * spike_bits(width))

  claim rows_on(choice.trail, choice.splits) + lowest * each_pair <= u64.max_value()
  claim choice.layout(lowest).fits(samples, width, choice.bits)

  prove every pair in 0..block_pairs { lowest + choice.row(pair) <= top_exponent(width) }

  rows_add_without_carries(rows_on(choice.trail, choice.splits), lowest)
  a_zero_is_no_spike(choice.layout(lowest), samples, width, block_pairs)
  a_regular_choice_has_a_regular_layout(choice, lowest)
}

proof fn a_regular_choice_has_a_regular_layout(choice: Choice, lowest: Exponent) {
  require choice.is_regular(), every pair in 0..block_pairs { lowest + choice.row(pair) <= 15 }

  claim encoding.is_regular(choice.layout(lowest))

  rows_add_without_carries(rows_on(choice.trail, choice.splits), lowest)
  prove every pair in 1..block_pairs {
    has_pair(u16.wrap(choice.splits), pair) or choice.row(pair) == choice.row(pair - 1)
  }
}

proof fn the_first_split_is_found(later: u64) {
  require later < 1 << block_pairs

  spec rest = later & (later -% 1)
  claim rest == u16.wrap(later) & (u16.wrap(later) -% 1) by bits
  claim later == 0
    or ((later ^ rest).leading_zeros() ^ 63) & 15 == u16.wrap(later).trailing_zeros() & 15 by bits
}

proof fn the_opening_grows(opening: u64, exponents: u64, splits: u16, n: Int) {
  require 0 <= n < opening_splits, is_opening(opening, exponents, splits, n)

  spec later = dropped(splits, n)
  spec longer = opening | (first_split(exponents, later) <<% (4 + 10 * n))
  claim is_opening(if later == 0 { opening } else { longer }, exponents, splits, n + 1)

  if later != 0 {
    bit_stream.values_join(opening, 4 + 10 * n, first_split(exponents, later), 10)
  }
}
