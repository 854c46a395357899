// Why a choice is charged for just the splits and spikes that it has.

part of search

spec fn cost_of(bits: Int, price: Int, is_coarse: Bool) -> Int {
  units = if is_coarse { price >> price_fraction_bits } else { price }
  ((units * bits) << price_shift) + (bits << count_shift)
}

spec fn priced(
  strips: [ErrorStrip],
  lane: Lane,
  rows: Int,
  width: Width,
  price: Price,
  is_coarse: Bool,
) -> Trellis {
  Trellis {
    strips,
    lane,
    rows,
    split: cost_of(split_bits, price, is_coarse),
    spike: cost_of(spike_bits(width), price, is_coarse),
    is_coarse,
  }
}

// The path in this row that's worse than the best one by `excess`.
spec fn LongPath.plus(self, excess: Int, row: Int) -> Int {
  16 * ((@high << cost_shift) + @low + excess) + row
}

spec fn LongPath.follows(self, walk: Walk, n: Int) -> Bool {
  0 <= n <= block_pairs
    and @plus(0, walk.best_row(n)) == walk.best(n)
    and @high <= n << 37
    and @low <= n << cost_shift
    and every k in 0..block_pairs {
      nibble(@last_rows, k) == if k < n { walk.best_row(k + 1) } else { 0 }
    }
}

fn Shuffle.suits(self, mask: u8, lane: Lane) -> Bool {
  @pick(lane) == @pick(lane - lane % 2) / 2 * 2 + u32(lane % 2)
    and (not has_lane(mask, lane)
      or (@place(lane) % 2 == 0
        and @place(lane) < 2 * mask.count_ones()
        and @pick(@place(lane)) / 2 == u32(lane)))
}

// The build works this out.
const shuffles_are_right: Bool = all_suit(shuffles)

fn all_suit(table: [Shuffle]) -> Bool {
  require table.size == 256

  claim if result {
    every mask in 0..256 {
      every lane in 0..group_blocks {
        u8(mask).count_ones() > max_few or table[mask].suits(u8(mask), lane)
      }
    }
  }

  for mask in 0..256 {
    for lane in 0..group_blocks {
      if u8(mask).count_ones() <= max_few and not table[mask].suits(u8(mask), lane) { return false }
    }
  }

  true
}

proof fn the_shuffle_is_right(mask: u8) {
  require mask.count_ones() <= max_few

  claim every lane in 0..group_blocks { shuffles[mask].suits(mask, lane) }

  prove shuffles_are_right
  prove all_suit(shuffles)
}

// Whether a choice has a route's rows, and takes the same pairs for spikes.
spec fn takes(choice: Choice, route: Route) -> Bool {
  0 < route.steps <= block_pairs
    and threshold_in(choice.spikes) == min(route.walk.trellis.spike_above(), u32.max_value())
    and every n in 0..route.steps { choice.row(route.walk.pair(n)) == route.row(n + 1) }
}

// A route's rows can be read backward from its last one, its splits and the best row at each split.
proof fn rows_follow_from_splits(choice: Choice, route: Route, n: Int) {
  require 0 <= n < route.steps <= block_pairs
  require choice.row(route.walk.pair(route.steps - 1)) == route.last
  require every k in 1..route.steps {
    choice.row(route.walk.pair(k - 1))
      == if route.splits_after(k) { route.walk.best_row(k) } else { choice.row(route.walk.pair(k)) }
  }

  claim every k in n..route.steps { choice.row(route.walk.pair(k)) == route.row(k + 1) }
  decreases route.steps - n

  if n + 1 < route.steps { rows_follow_from_splits(choice, route, n + 1) }
}

proof fn the_spikes_are_the_same(choice: Choice, route: Route, n: Int) {
  require takes(choice, route), 0 <= n <= route.steps

  spec strips = route.walk.trellis.strips
  spec lane = route.walk.trellis.lane
  claim route.spikes(n)
    == if route.walk.is_back {
      choice.spikes_before(strips, lane, block_pairs)
        - choice.spikes_before(strips, lane, block_pairs - n)
    } else {
      choice.spikes_before(strips, lane, n)
    }

  if n > 0 { the_spikes_are_the_same(choice, route, n - 1) }
}

// All that a choice needs to know of a route whose splits it has.
proof fn a_choice_follows(choice: Choice, route: Route) {
  require route.is_valid(),
    threshold_in(choice.spikes) == min(route.walk.trellis.spike_above(), u32.max_value())
  require choice.row(route.walk.pair(route.steps - 1)) == route.last
  require every k in 1..route.steps {
    choice.row(route.walk.pair(k - 1))
      == if has_pair(route.splits(route.steps), route.walk.gap(k)) {
        route.walk.best_row(k)
      } else {
        choice.row(route.walk.pair(k))
      }
  }

  claim takes(choice, route)
  claim every pair in 0..block_pairs {
    if route.walk.pair(pair) < route.steps { route.walk.trellis.is_useful(choice.row(pair)) }
  }

  prove every k in 1..route.steps {
    route.splits_after(k) == has_pair(route.splits(route.steps), route.walk.gap(k))
  } by {
    trellis.the_mask_has_the_splits(route, route.steps, route.walk.gap(k))
  }

  rows_follow_from_splits(choice, route, 0)
  prove every pair in 0..block_pairs {
    if route.walk.pair(pair) < route.steps { route.walk.trellis.is_useful(choice.row(pair)) }
  } by {
    trellis.a_route_has_useful_rows(route, route.walk.pair(pair) + 1)
  }
}

// The splits in a block's best path.
spec fn splits_of(grid: Trellis) -> u16 {
  both = grid.front().half().splits(8) | grid.back().half().splits(8)
  if grid.is_apart() { both | 256 } else { both }
}

proof fn masks_add_up(front: u16, back: u16, is_apart: Bool) {
  spec both = if is_apart { front | back | 256 } else { front | back }
  claim if every k in 0..16 {
    not has_pair(if k < 8 { back } else { front }, k)
  }
      and not has_pair(back, 8)
      and not has_pair(front, 0) {
    both == front + back + 256 * Int(is_apart)
      and both % 2 == 0
      and has_pair(both, 8) == is_apart
      and both.count_ones() == front.count_ones() + back.count_ones() + Int(is_apart)
      and every k in 0..16 {
        k == 8 or has_pair(both, k) == has_pair(if k < 8 { front } else { back }, k)
      }
  } by bits
}

proof fn the_splits_add_up(grid: Trellis) {
  spec front = grid.front().half()
  spec back = grid.back().half()
  claim splits_of(grid) == front.splits(8) + back.splits(8) + 256 * Int(grid.is_apart())
  claim splits_of(grid).count_ones()
    == front.splits(8).count_ones() + back.splits(8).count_ones() + Int(grid.is_apart())
  claim splits_of(grid) % 2 == 0 and has_pair(splits_of(grid), 8) == grid.is_apart()
  claim every k in 0..8 { has_pair(splits_of(grid), k) == has_pair(front.splits(8), k) }
  claim every k in 9..16 { has_pair(splits_of(grid), k) == has_pair(back.splits(8), k) }

  prove every k in 0..16 {
    not has_pair(if k < 8 { back.splits(8) } else { front.splits(8) }, k)
  } by {
    trellis.the_mask_has_the_splits(back, 8, k)
  }

  trellis.the_mask_has_the_splits(front, 8, 0)
  trellis.the_mask_has_the_splits(back, 8, 8)
  masks_add_up(front.splits(8), back.splits(8), grid.is_apart())
}

proof fn the_halves_add_up(grid: Trellis, width: Width) {
  require grid.is_valid(), grid.charges(spike_bits(width))

  spec front = grid.front().half()
  spec back = grid.back().half()
  spec bits = split_bits * splits_of(grid).count_ones()
    + spike_bits(width) * (front.spikes(8) + back.spikes(8))
  spec row = if grid.is_apart() { 0 } else { front.last }
  claim front.is_valid() and back.is_valid()
  claim (grid.best() - tally(bits, splits_of(grid), row)) % tally_size == 0

  spec through = grid.through_row(grid.rows)
  if is_repeat(grid.strips, grid.lane, through) {
    trellis.a_repeat_is_worse(grid.front(), 8, through)
  }

  trellis.the_best_row_is_useful(grid.front(), 8)
  trellis.a_path_tallies_its_route(front, 8, spike_bits(width))
  trellis.a_path_tallies_its_route(back, 8, spike_bits(width))
  the_splits_add_up(grid)
  prove bits
    == front.bits(8, spike_bits(width))
      + back.bits(8, spike_bits(width))
      + split_bits * Int(grid.is_apart())
  spec first = grid.front().path(8, front.last)
    - tally(front.bits(8, spike_bits(width)), front.splits(8), front.last)
  spec second = grid.back().path(8, back.last)
    - tally(back.bits(8, spike_bits(width)), back.splits(8), back.last)
  spec middle = if grid.is_apart() { grid.split - tally(split_bits, 0, 0) } else { 0 }
  prove grid.best() - tally(bits, splits_of(grid), row) == first + second + middle
}

proof fn a_tally_reads_back(path: u64, bits: Bits, splits: u16, row: Pair) {
  require splits % 2 == 0, (path - tally(bits, splits, row)) % tally_size == 0

  claim (path >> count_shift) & 1023 == bits and (path >> (row_bits - 1)) & 0xfffe == splits
}

proof fn the_prices_are_right(
  strips: [ErrorStrip],
  lane: Lane,
  rows: Int,
  width: Width,
  price: Price,
  is_coarse: Bool,
) {
  require 1 <= rows <= max_rows, not is_coarse or price % 8 == 0

  spec grid = priced(strips, lane, rows, width, price, is_coarse)
  claim grid.is_valid() and grid.charges(spike_bits(width))
  claim threshold_in(spikes_worth(price, width)) == min(grid.spike_above(), u32.max_value())
}

proof fn the_best_path_adds_up(
  strips: [ErrorStrip],
  lane: Lane,
  rows: Int,
  width: Width,
  price: Price,
  path: u64,
  trail: u64,
) {
  require 1 <= rows <= max_rows,
    rows <= strips.size / row_strips,
    price < coarse_price or price % 8 == 0
  require is_found(priced(strips, lane, rows, width, price, price >= coarse_price), path, trail)

  spec choice = Choice {
    bits: (path >> count_shift) & 1023,
    spikes: spikes_worth(price, width),
    splits: (path >> (row_bits - 1)) & 0xfffe,
    trail,
  }

  claim choice.adds_up(strips, lane, width)

  spec grid = priced(strips, lane, rows, width, price, price >= coarse_price)
  spec front = grid.front().half()
  spec back = grid.back().half()
  spec bits = split_bits * splits_of(grid).count_ones()
    + spike_bits(width) * (front.spikes(8) + back.spikes(8))
  the_prices_are_right(strips, lane, rows, width, price, price >= coarse_price)
  the_splits_add_up(grid)
  the_halves_add_up(grid, width)
  a_tally_reads_back(path, bits, splits_of(grid), if grid.is_apart() { 0 } else { front.last })

  // The front half's rows can be read from the trail. This is found slowly without a step.
  prove every k in 1..8 {
    choice.row(k - 1)
      == if has_pair(front.splits(8), k) { grid.front().best_row(k) } else { choice.row(k) }
  } by {
    prove has_pair(u16.wrap(choice.splits), k) == has_pair(front.splits(8), k)
  }

  a_choice_follows(choice, front)
  a_choice_follows(choice, back)
  the_spikes_are_the_same(choice, front, 8)
  the_spikes_are_the_same(choice, back, 8)
  prove every pair in 0..block_pairs { grid.is_useful(choice.row(pair)) }
}

proof fn the_slow_path_adds_up(
  strips: [ErrorStrip],
  lane: Lane,
  width: Width,
  price: Price,
  path: LongPath,
) {
  require row_strips <= strips.size <= max_rows * row_strips
  require path.follows(
    priced(strips, lane, strips.size / row_strips, width, price, false).front(),
    block_pairs,
  )

  spec splits = u64(path.low & 0x7fff) <<% 1
  spec choice = Choice {
    bits: (path.low >> 15) & 1023,
    spikes: spikes_worth(price, width),
    splits,
    trail: trail_of(splits, path.last_rows),
  }

  claim choice.adds_up(strips, lane, width)

  spec walk = priced(strips, lane, strips.size / row_strips, width, price, false).front()
  spec route = Route { walk, steps: block_pairs, last: walk.best_row(block_pairs) }
  spec bits = route.bits(block_pairs, spike_bits(width))
  the_prices_are_right(strips, lane, strips.size / row_strips, width, price, false)
  trellis.the_best_row_is_useful(walk, block_pairs)
  trellis.a_path_tallies_its_route(route, block_pairs, spike_bits(width))
  prove 0 <= bits < 1024 and route.splits(block_pairs) % 2 == 0
  prove choice.bits == bits and u16.wrap(splits) == route.splits(block_pairs)
  a_choice_follows(choice, route)
  the_spikes_are_the_same(choice, route, block_pairs)
  prove every pair in 0..block_pairs { walk.trellis.is_useful(choice.row(pair)) }
}
