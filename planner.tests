import ./errors { measured }
import ./model
import ./signals/shapes { Shape, signal }

// Returns a planner for a frame of one block, which has chosen this layout.
pub fn planner_of_one(layout: Layout, width: Width) -> Planner {
  var planner = Planner(block_pairs, width)
  edit layouts = planner.groups[0].layouts
  (layouts.exponents[0], layouts.opening[0]) = (layout.exponents, layout.opening)
  (layouts.splits[0], layouts.spikes[0]) = (u64(layout.splits), layout.spikes)
  planner
}

test "a block is searched at the highest price at which it would buy anything" (
  shape: Shape,
  seed: Int,
  width: Width,
  lane: Lane,
) {
  samples = signal(shape, block_pairs, seed)
  block = measured(samples, width, lane)
  limits = errors.limits_of(block.strips, block.errors.shared_error)
  least = model.best_errors(samples, width, model.slot_bits(width, 0, block_pairs))
  for bits in 1..least.size {
    too_high = (8 * (least[0] - least[bits])).ceil_div(bits)
    if too_high > 0 { expect could_buy(limits, lane, width, too_high - 1) }
  }
}
