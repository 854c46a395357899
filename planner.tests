// Returns a planner for a frame of one block, which has chosen this layout.
pub fn planner_of_one(layout: Layout, width: Width) -> Planner {
  var planner = Planner(block_pairs, width)
  edit layouts = planner.groups[0].layouts
  (layouts.exponents[0], layouts.opening[0]) = (layout.exponents, layout.opening)
  (layouts.splits[0], layouts.spikes[0]) = (u64(layout.splits), layout.spikes)
  planner
}
