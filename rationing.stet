// Ends a round in which the blocks want more bits than there are.

part of planner

// Comparing every bid with every other is faster than sorting them, up to this many groups.
const max_unsorted_groups = 16

type FinerBits = Int where 0 <= it <= 6

// When a frame is all but exact, most bids are worth under an eighth, and would tie. So in a round
// at so low a price, their worths have this many more bits.
inline fn finer_bits(price: Price) -> FinerBits {
  if price < 4 { 6 } else { 0 }
}

data Bid { seat: Seat = Seat {}, worth: Price = 0 }

// Meets bids in order of worth, when there isn't room for all of them. Returns the bits sold.
simd fn Planner.ration(edit self, spare: Int, price: Price) -> Int {
  proved require @is_open() and spare >= 0 and every group in @groups { group.has_bid(@width) }

  claim never panics
  claim 0 <= result <= spare and @bits_of(:holders) <= (old self).bits_of(:holders) + result
  claim @is_open() and @keeps_members(old self)

  for n, edit group in @groups {
    invariant every k in 0..n { @groups[k].is_rationed(@width) }
    invariant bits_of(@groups[..n], :winners) == bits_of((old @groups)[..n], :holders)

    group.appraise(finer_bits(price))
  }

  var left = spare
  if @groups.size > max_unsorted_groups {
    left = @serve_sorted(left)
  } else {
    left -= @serve_safe_bids(spare)
    left = @serve_best_first(left)
  }

  @settle(:winners)
  spare - left
}

spec fn Group.is_rationed(self, width: Width) -> Bool {
  @has_bid(width) and (@waiting | @winners) & ~@bidders == 0
}

// Works out what each bid is worth, and has them all wait.
inline fn Group.appraise(edit self, finer_bits: FinerBits) {
  claim identical(self, Group { ..old self, worth: @worth, waiting: @bidders, winners: 0 })
  claim @bits_with(0) == (old self).bits_with(0)

  // In a lane with no bid, `wanted` has no meaning, and with no extra bits the worth is 0.
  var savings: [Saving; group_blocks] = [0; group_blocks]
  for lane in 0..group_blocks {
    savings[lane] = max(@held.error[lane] - @wanted.error[lane], 0) << finer_bits
  }

  for lane in 0..group_blocks { @worth[lane] = prices.price_of(savings[lane], @extra[lane]) }
  @waiting = @bidders
  @winners = 0
}

// Meets each bid that there's room for along with all that are worth as much or more, since the
// order of those makes no difference. Returns the bits sold.
inline fn Planner.serve_safe_bids(edit self, spare: Int) -> Int {
  proved require @is_rationed() and spare >= 0

  claim never panics
  claim 0 <= result <= spare and @has_sold(old self, result)

  spec groups = @groups
  spec cutoff = clearing_price(groups, spare, 0)
  var sold = 0
  for n in 0..@groups.size {
    invariant @has_sold(old self, sold) and have_same_bids(@groups, groups)
    invariant 0 <= sold <= demand(groups, n, cutoff)
    invariant every k in n..groups.size { identical(@groups[k], groups[k]) }

    ahead = demands_at(@groups, @groups[n].worth, proof_only(groups))
    sold += @groups[n].serve_safe_bids(ahead, spare, proof_only(cutoff))
  }

  sold
}

// Makes winners of just the bids that have room, given the bits `ahead` of each. All of those are
// worth at least `cutoff`. Returns the bits sold.
inline fn Group.serve_safe_bids(
  edit self,
  ahead: lanes.Lanes,
  spare: Int,
  cutoff: ProofOnly<Int>,
) -> Int {
  proved require every lane in 0..group_blocks { ahead[lane] > spare or @worth[lane] >= cutoff }

  claim identical(self, Group { ..old self, winners: @winners, waiting: @waiting })
  claim @winners & ~@bidders == 0 and @waiting & ~old @waiting == 0
  claim 0 <= result <= (old self).demand(group_blocks, cutoff)
  claim @bits_with(@winners) <= (old self).bits_with(old @winners) + result

  @winners = lanes_where(lane => ahead[lane] <= spare) & @bidders
  @waiting &= ~@winners
  var sold = 0
  for lane in 0..group_blocks {
    invariant 0 <= sold <= (old self).demand(lane, cutoff)
    invariant @bits_in(lane, @winners) <= (old self).bits_in(lane, old @winners) + sold

    sold += if ahead[lane] <= spare { @extra[lane] } else { 0 }
  }

  sold
}

// The bits that are wanted in the first `count` lanes, by bids that are worth `price` or more.
spec fn Group.demand(self, count: Int, price: Int) -> Int {
  claim 0 <= result <= 1024 * max(count, 0)
  claim if price > prices.prohibitive { result == 0 }

  if not (0 < count <= group_blocks) { return 0 }
  @demand(count - 1, price) + if @worth[count - 1] >= price { @extra[count - 1] } else { 0 }
}

// For each lane, returns the bits that are wanted by all bids that are worth as much or more.
inline fn demands_at(
  groups: [Group],
  worth: [Price; group_blocks],
  bids: ProofOnly<List<Group>>,
) -> Lanes {
  proved require have_same_bids(groups, bids)

  claim never panics
  claim every lane in 0..group_blocks { result[lane] == demand(bids, bids.size, worth[lane]) }

  var ahead = [0; group_blocks]
  for n, other in groups {
    for rival in 0..group_blocks {
      invariant every k in 0..group_blocks {
        ahead[k] == demand(bids, n, worth[k]) + bids[n].demand(rival, worth[k])
      }

      for lane in 0..group_blocks {
        ahead[lane] += if other.worth[rival] >= worth[lane] { other.extra[rival] } else { 0 }
      }
    }
  }

  ahead
}

// Serves the waiting bids that could still get something, the best first. Returns the bits left.
inline fn Planner.serve_best_first(edit self, spare: Int) -> Int {
  proved require @groups.size <= max_unsorted_groups
  proved require @is_rationed() and spare >= 0

  claim never panics
  claim 0 <= result <= spare and @has_sold(old self, spare - result)

  var left = spare
  for _ in 0..@bids.size {
    invariant 0 <= left <= spare and @has_sold(old self, spare - left)

    key = @best_key(left)
    if key == 0 { break }

    var equals = 0
    for group in @groups {
      ties = lanes_where(lane => group.worth[lane] == worth_in(key))
      equals += (ties & group.waiting).count_ones()
    }

    if equals > 1 { return @serve_sorted(left) }
    left -= @serve(seat_in(key), left)
  }

  left
}

// A key is a bid's worth above its seat, so that one `max` finds the best bid and where it is. Keys
// are only used when bids aren't sorted, so this many bits hold any seat's number.
const seat_bits = (max_unsorted_groups * group_blocks - 1).bit_width()

inline fn key_of(worth: Price, seat: Seat) -> Int { (worth << seat_bits) | seat.number }

inline fn worth_in(key: Int) -> Int { key >> seat_bits }

inline fn seat_in(key: Int) -> Seat { Seat { number: key & ((1 << seat_bits) - 1) } }

// Turns away the bidders that have no use for `spare` bits, and returns the key of the best bid
// that's still waiting, or else 0.
inline fn Planner.best_key(edit self, spare: Int) -> Int {
  proved require @is_rationed() and @groups.size <= max_unsorted_groups

  claim never panics
  claim @has_sold(old self, 0) and (result == 0 or @is_waiting(seat_in(result).number))

  var best = [0; group_blocks]
  for n in 0..@groups.size {
    invariant every k in 0..group_blocks {
      best[k] == 0
        or (seat_in(best[k]).number < n * group_blocks and @is_waiting(seat_in(best[k]).number))
    }

    @groups[n].turn_away(@width, spare)
    group = @groups[n]
    for lane in 0..group_blocks {
      key = key_of(group.worth[lane], Seat.at(n, lane))
      prove seat_in(key).number == n * group_blocks + lane
      best[lane] = if has_lane(group.waiting, lane) { max(best[lane], key) } else { best[lane] }
    }
  }

  largest(lane => best[lane])
}

// Ignores the waiting bids of the blocks that have no use for `spare` bits.
inline fn Group.turn_away(edit self, width: Width, spare: Int) {
  claim identical(self, Group { ..old self, waiting: @waiting }) and @waiting & ~old @waiting == 0
  claim @bits_with(@winners) == (old self).bits_with(@winners)

  @waiting &= @could_use(width, spare)
}

// Serves the waiting bids in the order that sorting all bids gives, which is what settles a tie.
// Returns the bits left.
simd fn Planner.serve_sorted(edit self, spare: Int) -> Int {
  proved require @is_rationed() and spare >= 0

  claim never panics
  claim 0 <= result <= spare and @has_sold(old self, spare - result)

  count = @sort_bids()
  var left = spare
  for n in 0..count {
    seat = @bids[n].seat
    if has_lane(@groups[seat.group()].waiting, seat.lane()) { left -= @serve(seat, left) }
  }

  left
}

// Lists the bids with the best first, and returns how many there are.
inline fn Planner.sort_bids(edit self) -> Size {
  proved require @has_room() and @has_seats()

  claim never panics
  claim result <= @bids.size and @bids.size == old @bids.size
  claim every k in 0..result { @bids[k].seat.group() < @groups.size }

  var count = 0
  for block in 0..@bids.size {
    seat = @seat_of(block)
    group = @groups[seat.group()]
    @bids[count] = Bid { seat, worth: group.worth[seat.lane()] }
    count += Int(has_lane(group.bidders, seat.lane()))
  }

  sorted.sort_unstable(edit @bids[..count], (a, b) => a.worth > b.worth)
  count
}
