// Eight blocks that are measured and searched together, and their bids in the planner's auction.

part of planner

// What's settled about a group once it has been measured. Its rows of errors are the planner's
// strips from `start` to `end`. Only proofs need its blocks' samples, and their numbers in the
// frame.
data Members {
  ranges: Ranges = Ranges {},
  start: Size = 0,
  end: Size = 0,
  blocks: ProofOnly<[Block; group_blocks]> = proof_only([[0; 32]; group_blocks]),
  numbers: ProofOnly<List<Int>> = proof_only([]),
}

spec fn Members.are_measured(self, strips: [ErrorStrip], width: Width) -> Bool {
  @ranges.rows_for_all() * row_strips <= @end - @start <= max_rows * row_strips
    and @start <= @end <= strips.size
    and every lane in 0..group_blocks {
      @ranges.in_lane(lane).suits(@blocks[lane], width)
        and is_measured(strips[@start..@end], lane, @blocks[lane], @ranges.lowest[lane], width)
    }
}

spec fn Members.can_have(self, chosen: Choices, lane: Lane, width: Width) -> Bool {
  chosen.in_lane(lane).is_sound(@blocks[lane], @ranges.lowest[lane], width)
}

// Finds the best choices for the blocks in `mask`. `strips` is all of the planner's.
inline fn Members.find_best(
  self,
  strips: [ErrorStrip],
  width: Width,
  price: Price,
  mask: u8,
  edit best: Choices,
) {
  proved require @are_measured(strips, width)

  claim never panics
  claim every lane in 0..group_blocks {
    if has_lane(mask, lane) { @can_have(best, lane, width) }
  }

  search.find_best(strips[@start..@end], @ranges, width, price, mask, edit best)
  prove every lane in 0..group_blocks {
    if has_lane(mask, lane) { @can_have(best, lane, width) }
  } by {
    choices.a_found_choice_is_sound(
      best.in_lane(lane),
      strips[@start..@end],
      lane,
      @blocks[lane],
      @ranges.lowest[lane],
      width,
    )
  }
}

// Each block has `held`, and those in `bidders` would rather have `wanted`, which takes `extra`
// bits more. `worth` is the price from which it wouldn't. While bits are rationed, `waiting` is the
// bidders that haven't been served, and `winners` is those that get what they want. A block leaves
// the auction when the next thing that it wants doesn't fit. In a trade, `wanted` is what's
// proposed for every block.
data Group {
  held: Choices = Choices {},
  wanted: Choices = Choices {},
  extra: [Bits; group_blocks] = [0; group_blocks],
  worth: [Price; group_blocks] = [0; group_blocks],
  plain_error: [errors.Error; group_blocks] = [0; group_blocks],
  limits: Limits? = none,
  layouts: Layouts = Layouts {},
  members: Members = Members {},
  bidders: u8 = 0,
  waiting: u8 = 0,
  winners: u8 = 0,
  have_left: u8 = 0,
}

// Whose bids are met. With `holders`, it's nobody's.
type Buyers = holders | bidders | winners

inline fn Group.mask_of(self, buyers: Buyers) -> u8 {
  match buyers {
    :holders => 0
    :bidders => @bidders
    :winners => @winners
  }
}

spec fn Group.is_sound(self, width: Width) -> Bool {
  every lane in 0..group_blocks { @members.can_have(@held, lane, width) }
}

spec fn Group.is_rationed(self, width: Width) -> Bool {
  @has_bid(width) and (@waiting | @winners) & ~@bidders == 0
}

// The bits that the first `count` blocks would hold, if the bids in `mask` were met.
spec fn Group.bits_in(self, count: Int, mask: u8) -> Int {
  if not (0 < count <= group_blocks) { return 0 }
  lane = count - 1
  @bits_in(lane, mask) + @held.bits[lane] + if has_lane(mask, lane) { @extra[lane] } else { 0 }
}

spec fn Group.bits_with(self, mask: u8) -> Int { @bits_in(group_blocks, mask) }

type FinerBits = Int where 0 <= it <= 6

inline fn Group.appraise(edit self, finer_bits: FinerBits) {
  claim identical(self, Group { ..old self, worth: @worth, waiting: @bidders, winners: 0 })
  claim @bits_with(0) == (old self).bits_with(0)

  // In a lane with no bid, `wanted` has no meaning, and with no extra bits the worth is 0.
  var savings: [Saving; group_blocks] = [0; group_blocks]
  for lane in 0..group_blocks {
    savings[lane] = max(@held.error[lane] - @wanted.error[lane], 0) << finer_bits
  }

  for lane in 0..group_blocks { @worth[lane] = prices.price_of(savings[lane], @extra[lane]) }
  @waiting = @bidders
  @winners = 0
}

// The bits that are wanted in the first `count` lanes, by bids that are worth `price` or more.
spec fn Group.demand(self, count: Int, price: Int) -> Int {
  claim 0 <= result <= 1024 * max(count, 0)
  claim if price > prices.prohibitive { result == 0 }

  if not (0 < count <= group_blocks) { return 0 }
  @demand(count - 1, price) + if @worth[count - 1] >= price { @extra[count - 1] } else { 0 }
}

// Makes winners of just the bids that have room, given the bits `ahead` of each. All of those are
// worth at least `cutoff`. Returns the bits sold.
inline fn Group.serve_safe_bids(
  edit self,
  ahead: lanes.Lanes,
  spare: Int,
  cutoff: ProofOnly<Int>,
) -> Int {
  proved require every lane in 0..group_blocks { ahead[lane] > spare or @worth[lane] >= cutoff }

  claim identical(self, Group { ..old self, winners: @winners, waiting: @waiting })
  claim @winners & ~@bidders == 0 and @waiting & ~old @waiting == 0
  claim 0 <= result <= (old self).demand(group_blocks, cutoff)
  claim @bits_with(@winners) <= (old self).bits_with(old @winners) + result

  @winners = lanes_where(lane => ahead[lane] <= spare) & @bidders
  @waiting &= ~@winners
  var sold = 0
  for lane in 0..group_blocks {
    invariant 0 <= sold <= (old self).demand(lane, cutoff)
    invariant @bits_in(lane, @winners) <= (old self).bits_in(lane, old @winners) + sold

    sold += if ahead[lane] <= spare { @extra[lane] } else { 0 }
  }

  sold
}

// Ignores the waiting bids of the blocks that have no use for `spare` bits.
inline fn Group.turn_away(edit self, width: Width, spare: Int) {
  claim identical(self, Group { ..old self, waiting: @waiting }) and @waiting & ~old @waiting == 0
  claim @bits_with(@winners) == (old self).bits_with(@winners)

  @waiting &= @could_use(width, spare)
}

// A search takes time for each row, and a block of noise seldom has this many.
const many_rows = 8

inline fn Group.is_slow_to_haggle(self, lane: Lane, width: Width, spare: Int) -> Bool {
  @members.ranges.rows_in(lane) >= many_rows and least_step(@held.bits[lane], width) <= spare
}

// Meets a bid, or if it may haggle, as much of it as fits. Returns the bits sold.
inline fn Group.serve(
  edit self,
  lane: Lane,
  strips: [ErrorStrip],
  width: Width,
  spare: Int,
  may_haggle: Bool,
) -> Int {
  proved require @members.are_measured(strips, width) and @is_rationed(width)
  proved require has_lane(@waiting, lane) and spare >= 0

  claim never panics
  claim @is_rationed(width) and identical(@members, old @members)
  claim 0 <= result <= spare and @bits_with(@winners) <= (old self).bits_with(old @winners) + result

  @waiting &= ~(u8(1) << lane)
  var sold: Int = @extra[lane]
  if sold <= spare {
    @winners |= u8(1) << lane
  } else {
    sold = if may_haggle { @haggle(lane, strips, width, spare) } else { 0 }
  }

  prove every n in 0..group_blocks + 1 {
    @bits_in(n, @winners) <= (old self).bits_in(n, old @winners) + if lane < n { sold } else { 0 }
  }

  sold
}

// Gives a block the largest choice on the way to the one that it wants that fits in `spare`.
// Returns the bits that this adds.
inline fn Group.haggle(
  edit self,
  lane: Lane,
  strips: [ErrorStrip],
  width: Width,
  spare: Int,
) -> Int {
  proved require @members.are_measured(strips, width) and @is_sound(width) and spare >= 0

  claim never panics
  claim 0 <= result <= spare
    and @is_sound(width)
    and identical(self, Group { ..old self, held: @held })
  claim every k in 0..group_blocks {
    @held.bits[k] == (old @held).bits[k] + if k == lane { result } else { 0 }
  }

  before = @held.bits[lane]
  var bits: Bits = before, error: errors.Error = @held.error[lane]
  var too_many: Bits = @wanted.bits[lane]
  var its_error: errors.Error = @wanted.error[lane]
  var between = Choices {}

  // If any choice between two others is ever the best, one is at the price where those two tie.
  while bits < too_many and spare - (bits - before) >= least_step(bits, width) {
    decreases too_many - bits

    price = prices.price_of(max(error - its_error, 0), too_many - bits)

    // At a price that's too high for a split, the next step of a block with none is a whole spike.
    if @limits is some(limits)
        and @held.splits[lane] == 0
        and not could_split(limits, lane, price)
        and spare - (bits - before) < spike_bits(width) {
      break
    }

    @members.find_best(strips, width, price, u8(1) << lane, edit between)
    if not (bits < between.bits[lane] < too_many) { break }
    if between.bits[lane] - before <= spare {
      (bits, error) = (between.bits[lane], between.error[lane])
      @held.adopt(between, u8(1) << lane)
    } else {
      (too_many, its_error) = (between.bits[lane], between.error[lane])
    }
  }

  bits - before
}

// Returns the blocks that hold any bits, or have enough error to want some at this price.
inline fn Group.active_at(self, price: Price, width: Width) -> u8 {
  least = prices.saving_needed(cheapest_bits(width), price)
  lanes_where(lane => (@held.bits[lane] > 0) | (@held.error[lane] > least))
}

spec fn Group.has_proposal(self, width: Width) -> Bool {
  every lane in 0..group_blocks { @members.can_have(@wanted, lane, width) }
}

// Whether it has a proposal, and nothing else has changed since `before`.
spec fn Group.only_proposes(self, before: Group, width: Width) -> Bool {
  @has_proposal(width)
    and identical(self, Group { ..before, wanted: @wanted })
    and @bits_with(0) == before.bits_with(0)
}

// Has every block want its best choice at this price, even if that has fewer bits than it holds.
inline fn Group.reconsider(edit self, strips: [ErrorStrip], width: Width, price: Price) {
  proved require @members.are_measured(strips, width) and @is_sound(width)

  claim never panics
  claim @only_proposes(old self, width)

  active = @active_at(price, width)
  if active != 0 {
    @members.find_best(strips, width, price, active, edit @wanted)
  }

  @wanted.adopt(@held, ~active)
}

// What a block holds, the error which that has saved, and the change to what it wants.
data Holding { bits: Bits, error: errors.Error, saving: Saving, change: Change }

inline fn Group.holding(self, lane: Lane) -> Holding {
  (bits, error) = (@held.bits[lane], @held.error[lane])
  Holding {
    bits,
    error,
    saving: max(@plain_error[lane] - error, 0),
    change: Change { bits: @wanted.bits[lane] - bits, error: @wanted.error[lane] - error },
  }
}

inline fn Group.want_held(edit self, lane: Lane, width: ProofOnly<Width>) {
  proved require @is_sound(width) and @has_proposal(width)

  claim @only_proposes(old self, width)

  @wanted.adopt(@held, u8(1) << lane)
}

inline fn Group.want_item(edit self, lane: Lane, item: MenuItem, width: Width) {
  proved require @has_proposal(width) and item.is_within(@members.ranges.rows_in(lane))
  proved require @members.ranges.in_lane(lane).suits(@members.blocks[lane], width)

  claim never panics
  claim @only_proposes(old self, width)

  @wanted.set(lane, item, width)
  proof choices.a_menu_item_is_sound(
    item,
    @members.blocks[lane],
    @members.ranges.lowest[lane],
    width,
  )
}

inline fn Group.proposed_bits(self) -> Int { lanes.total(lane => @wanted.bits[lane]) }

// Gives every block what it wants, and lets them all bid again.
inline fn Group.take_wanted(edit self, width: ProofOnly<Width>) {
  proved require @has_proposal(width)

  claim @is_sound(width) and identical(@members, old @members)
  claim @bits_with(0) == (old self).proposed_bits()

  @held = @wanted
  @have_left = 0
}
