// Ends a round in which the blocks want more bits than there are.

part of planner

// Comparing every bid with every other is faster than sorting them, up to this many groups.
const max_unsorted_groups = 16

data Bid { seat: Size = 0, worth: Price = 0 }

// Meets bids in order of worth, when there isn't room for all of them. Returns the bits sold.
simd fn Planner.ration(edit self, spare: Int) -> Int {
  claim if spare >= 0 { result <= spare }

  for edit group in @groups { group.appraise() }

  var left = spare
  if @groups.size > max_unsorted_groups {
    left = @serve_sorted(left)
  } else {
    left -= @serve_safe_bids(spare)
    left = @serve_best_first(left)
  }

  for edit group in @groups {
    group.held.adopt(group.wanted, group.winners)
    group.have_left |= group.bidders & ~group.winners
  }

  spare - left
}

inline fn Group.appraise(edit self) {
  claim every lane in 0..group_blocks { @extra[lane] >= 0 }

  // In a lane with no bid, `wanted` has no meaning, and with no extra bits the worth is 0.
  var savings: [Saving; group_blocks] = [0; group_blocks]
  for lane in 0..group_blocks {
    savings[lane] = max(@held.error[lane] - @wanted.error[lane], 0)
  }

  for lane in 0..group_blocks { @worth[lane] = search.price_of(savings[lane], @extra[lane]) }
  @waiting = @bidders
  @winners = 0
}

// Meets each bid that there's room for along with all that are worth as much or more, since the
// order of those makes no difference. Returns the bits sold.
inline fn Planner.serve_safe_bids(edit self, spare: Int) -> Int {
  proved require every group in @groups {
    every lane in 0..group_blocks { group.extra[lane] >= 0 }
  }

  claim if spare >= 0 { result <= spare }

  spec groups = @groups
  spec cutoff = clearing_price(groups, spare, 0)
  var sold = 0
  for n in 0..@groups.size {
    invariant @groups.size == groups.size
    invariant every k in 0..groups.size {
      @groups[k].worth == groups[k].worth and @groups[k].extra == groups[k].extra
    }

    invariant sold <= demand(groups, n, cutoff)

    ahead = demands_at(@groups, @groups[n].worth)
    edit group = @groups[n]
    group.winners = lanes_where(lane => ahead[lane] <= spare) & group.bidders
    group.waiting &= ~group.winners
    for lane in 0..group_blocks {
      invariant sold <= demand(groups, n, cutoff) + groups[n].demand(lane, cutoff)

      sold += if ahead[lane] <= spare { group.extra[lane] } else { 0 }
    }
  }

  sold
}

// Serves the waiting bids that could still get something, the best first. Returns the bits left.
inline fn Planner.serve_best_first(edit self, spare: Int) -> Int {
  claim if spare >= 0 { result >= 0 }

  var left = spare
  for _ in 0..@bids.size {
    // With too few bits to haggle over, a bid is either met or ignored.
    limit = if left >= cheapest_bits(@width) { Int.max_value() } else { left }

    // A key is a bid's worth above its seat.
    var best = [0; group_blocks]
    for n, edit group in @groups {
      group.waiting &= lanes_where(lane => group.extra[lane] <= limit)
      for lane in 0..group_blocks {
        key = (group.worth[lane] << 8) | (n * group_blocks + lane)
        best[lane] = if has_lane(group.waiting, lane) { max(best[lane], key) } else { best[lane] }
      }
    }

    key = largest(lane => best[lane])
    if key == 0 { break }

    var equals = 0
    for group in @groups {
      equals += (lanes_where(lane => group.worth[lane] == key >> 8) & group.waiting).count_ones()
    }

    if equals > 1 { return @serve_sorted(left) }
    left -= @serve(key & 255, left)
  }

  left
}

// Serves the waiting bids in the order that sorting all bids gives, which is what settles a tie.
// Returns the bits left.
simd fn Planner.serve_sorted(edit self, spare: Int) -> Int {
  claim if spare >= 0 { result >= 0 }

  var count = 0
  for block in 0..@bids.size {
    seat = @seat_of(block)
    group = @groups[seat / group_blocks]
    @bids[count] = Bid { seat, worth: group.worth[seat % group_blocks] }
    count += Int(has_lane(group.bidders, seat % group_blocks))
  }

  sorted.sort_unstable(edit @bids[..count], (a, b) => a.worth > b.worth)

  var left = spare
  for n in 0..count {
    seat = @bids[n].seat
    if has_lane(@groups[seat / group_blocks].waiting, seat % group_blocks) {
      left -= @serve(seat, left)
    }
  }

  left
}

// Meets a bid, or as much of it as fits. Returns the bits sold.
inline fn Planner.serve(edit self, seat: Size, spare: Int) -> Int {
  claim if spare >= 0 { result <= spare }

  edit group = @groups[seat / group_blocks]
  lane = seat % group_blocks
  group.waiting &= ~(u8(1) << lane)
  if group.extra[lane] > spare {
    return group.haggle(lane, @strips[group.start..group.end], @width, spare)
  }

  group.winners |= u8(1) << lane
  group.extra[lane]
}

// Gives a block the largest choice on the way to the one that it wants that fits in `spare`.
// Returns the bits that this adds.
inline fn Group.haggle(
  edit self,
  lane: Int,
  strips: [ErrorStrip],
  width: Width,
  spare: Int,
) -> Int {
  claim if spare >= 0 { result <= spare }

  before = @held.bits[lane]
  var bits = before, error = @held.error[lane]
  var too_many = @wanted.bits[lane], its_error = @wanted.error[lane], between = Choices {}

  // If any choice between two others is ever the best, one is at the price where those two tie.
  while spare - (bits - before) >= cheapest_bits(width) {
    decreases too_many - bits

    price = search.price_of(error - its_error, too_many - bits)
    search.find_best(strips, @ranges, width, price, u8(1) << lane, edit between)
    if not (bits < between.bits[lane] < too_many) { break }
    if between.bits[lane] - before <= spare {
      (bits, error) = (between.bits[lane], between.error[lane])
      @held.adopt(between, u8(1) << lane)
    } else {
      (too_many, its_error) = (between.bits[lane], between.error[lane])
    }
  }

  bits - before
}

// For each lane, returns the bits that are wanted by all bids that are worth as much or more.
inline fn demands_at(groups: [Group], worth: [Price; group_blocks]) -> Lanes {
  claim every lane in 0..group_blocks { result[lane] == demand(groups, groups.size, worth[lane]) }

  var ahead = [0; group_blocks]
  for n, other in groups {
    invariant every k in 0..group_blocks { ahead[k] == demand(groups, n, worth[k]) }

    for rival in 0..group_blocks {
      invariant every k in 0..group_blocks {
        ahead[k] == demand(groups, n, worth[k]) + other.demand(rival, worth[k])
      }

      for lane in 0..group_blocks {
        ahead[lane] += if other.worth[rival] >= worth[lane] { other.extra[rival] } else { 0 }
      }
    }
  }

  ahead
}

// The bits that are wanted in the first `count` lanes, by bids that are worth `price` or more.
spec fn Group.demand(self, count: Int, price: Int) -> Int {
  claim if price > search.prohibitive { result == 0 }

  if not (0 < count <= group_blocks) { return 0 }
  @demand(count - 1, price) + if @worth[count - 1] >= price { @extra[count - 1] } else { 0 }
}

// The same for the first `count` groups.
spec fn demand(groups: [Group], count: Int, price: Int) -> Int {
  claim if price > search.prohibitive { result == 0 }

  if not (0 < count <= groups.size) { return 0 }
  demand(groups, count - 1, price) + groups[count - 1].demand(group_blocks, price)
}

// The lowest price, from `from` on, at which there's room for every bid.
spec fn clearing_price(groups: [Group], spare: Int, from: Int) -> Int {
  claim if spare >= 0 { demand(groups, groups.size, result) <= spare }
  claim every price in from..result { demand(groups, groups.size, price) > spare }
  decreases search.prohibitive + 1 - from

  if from > search.prohibitive or demand(groups, groups.size, from) <= spare { return from }
  clearing_price(groups, spare, from + 1)
}
