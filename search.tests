import ./choices { layouts_of }
import ./errors { Measured, measured }
import ./lanes { Lane }
import ./model
import ./prices { prohibitive }
import ./signals/shapes { Shape, signal }

fn choices_at(block: Measured, price: Price, mask: u8 = 0xff) -> Choices {
  var best = Choices {}
  find_best(block.strips, block.ranges, block.width, price, mask, edit best)
  best
}

// Returns the error and the bits of a block's best choice.
fn best_at(block: Measured, price: Price) -> (Int, Int) {
  best = choices_at(block, price)
  (best.error[block.lane], best.bits[block.lane])
}

// What a layout says about each pair.
data Placement { splits: u16, spikes: u16, exponents: List<Int> }

fn placement_at(samples: [i16], block: Measured, price: Price) -> Placement {
  layout = layouts_of(choices_at(block, price), block.ranges, block.width, proof_only(block.blocks))
    .in_lane(block.lane)
  exponents = List.filled_by(block_pairs, pair => Int((layout.exponents >> (4 * pair)) & 15))
  var spikes = u16(0)
  for pair, exponent in exponents {
    if model.pair_error(samples, pair, block.width, exponent) > threshold_in(layout.spikes) {
      spikes |= 1 << pair
    }
  }

  Placement { splits: layout.splits, spikes, exponents }
}

fn placement_alone(samples: [i16], width: Width, price: Price) -> Placement {
  placement_at(samples, measured(samples, width), price)
}

// A quiet block that's exact at exponent 0, with some loud pairs.
fn quiet_with_loud(pairs: [Int]) -> List<i16> {
  List.filled_by(32, at => if pairs.has(at / 2) { i16(20_001) } else { i16(at % 7 + 20) })
}

test "a lone spike gets a slot" {
  placed = placement_alone(quiet_with_loud([5]), 6, 1600)
  expect placed.spikes == 1 << 5 and placed.splits == 0 and placed.exponents[0] == 0
}

test "two spikes both get slots, though neither would help much alone" {
  placed = placement_alone(quiet_with_loud([3, 12]), 6, 1600)
  expect placed.spikes == (1 << 3) | (1 << 12) and placed.splits == 0
}

test "a burst is split off at both ends" {
  var samples = quiet_with_loud([])
  samples[10..22].fill(20_480)
  placed = placement_alone(samples, 6, 1600)
  expect placed.splits == (1 << 5) | (1 << 11) and placed.spikes == 0
  expect placed.exponents[0] == 0 and placed.exponents[5] == 10 and placed.exponents[11] == 0
}

test "an exact block takes no bits, even if they're free" {
  expect best_at(measured(quiet_with_loud([]), 6), 0) == (0, 0)
}

test "the worst blocks fit a path's word at every price" {
  width = each(2, 3, 16)
  sample = each(i16(32767), -32768, 8192)
  quiet = each(0, 2, 30)
  samples = List.filled_by(32, at => if at < quiet { i16(1) } else { sample })
  block = measured(samples, width)
  expect best_at(block, prohibitive) == (block.errors.shared_error[0], 0)
  for shift in 0..=33 { expect best_at(block, prohibitive >> shift).0 >= 0 }
}

type Scale = Int where 0 <= it <= 14

// A price at which this block is likely to buy something.
fn tempting_price(block: Measured, scale: Scale) -> Price {
  rounded(block.errors.shared_error[block.lane] >> (2 * scale + 1))
}

test "no other choice for a short block is better" (
  shape: Shape,
  seed: Int,
  width: Width,
  scale: Scale,
  lane: Lane,
) {
  samples = signal(shape, 4, seed)
  block = measured(samples, width, lane, signal(shape, group_blocks * block_pairs, ~seed))
  price = tempting_price(block, scale)

  var least = (Int.max_value(), 0)
  for splits in 0..16 by 2 {
    for spikes in 0..16 {
      bits = model.slot_bits(width, splits.count_ones(), spikes.count_ones())
      cost = (8 * model.error_with(samples, width, u16(splits), u16(spikes)) + price * bits, bits)
      if cost < least { least = cost }
    }
  }

  (error, bits) = best_at(block, price)
  expect (8 * error + price * bits, bits) == least
}

test "a choice's layout has its bits and its error" (
  shape: Shape,
  seed: Int,
  width: Width,
  scale: Scale,
  lane: Lane,
) {
  samples = signal(shape, block_pairs, seed)
  block = measured(samples, width, lane, signal(shape, group_blocks * block_pairs, ~seed))
  price = tempting_price(block, scale)
  (expected_error, bits) = best_at(block, price)
  Placement { splits, spikes, exponents } = placement_at(samples, block, price)
  expect model.slot_bits(width, splits.count_ones(), spikes.count_ones()) == bits

  var error = 0, run = 0
  for pair in 0..block_pairs {
    if (splits >> pair) & 1 == 1 { run = pair }
    if (spikes >> pair) & 1 == 0 {
      error += model.pair_error(samples, pair, width, exponents[run])
    }
  }

  expect error == expected_error
}

test "a block gets the same choice whichever others are searched, and by the slow search" (
  shape: Shape,
  seed: Int,
  width: Width,
  scale: Scale,
  lane: Lane,
  others: u8,
) {
  samples = signal(shape, block_pairs, seed)
  block = measured(samples, width, lane, signal(shape, group_blocks * block_pairs, ~seed))
  price = tempting_price(block, scale)
  var slowly = Choices {}
  search_slowly(block.strips, width, price, u8(1) << lane, edit slowly)

  for mask in [0, u8(1) << (others % 8), others & 0x95, others, 0xff] {
    var found = Choices {}
    found.adopt(choices_at(block, price, mask | (u8(1) << lane)), u8(1) << lane)
    expect (found.error[lane], found.bits[lane]) == (slowly.error[lane], slowly.bits[lane])
    expect layouts_of(found, block.ranges, block.width, proof_only(block.blocks)).in_lane(lane)
      == layouts_of(slowly, block.ranges, block.width, proof_only(block.blocks)).in_lane(lane)
  }
}

test "a block of spikes fits a path's word at the highest prices of the fast search" {
  // The quiet pair gives the block a row in which every other pair is a spike.
  samples = List.filled_by(32, at => if at / 2 == 0 { i16(1) } else { i16(-24_576) })
  block = measured(samples, 2)
  price = each(coarse_price - 1, coarse_price, max_fast_price)
  var slowly = Choices {}
  search_slowly(block.strips, 2, price, 1, edit slowly)
  found = choices_at(block, price, each(u8(1), 0xff))
  expect (found.error[0], found.bits[0]) == (slowly.error[0], slowly.bits[0])
}
