// Serves one bid while bits are rationed. If it doesn't fit, its block haggles for a smaller
// choice.

part of planner

// When a frame's pulses are all alike, each block's haggle fails as the last one did, and those
// would take most of the time. So only this many slow ones may.
fn full_patience(blocks: Size) -> Size { max(blocks / 4, 4) }

// Meets a bid, or as much of it as fits. Returns the bits sold.
inline fn Planner.serve(edit self, seat: Seat, spare: Int) -> Int {
  proved require @is_waiting(seat.number)
  proved require @is_rationed() and spare >= 0

  claim never panics
  claim 0 <= result <= spare and @has_sold(old self, result)

  (n, lane) = (seat.group(), seat.lane())
  is_slow = @groups[n].is_slow_to_haggle(lane, @width, spare)
  sold = @groups[n].serve(lane, @strips, @width, spare, may_haggle: @patience > 0 or not is_slow)
  if is_slow and sold == 0 and @patience > 0 { @patience -= 1 }
  sold
}

// A search takes time for each row, and a block of noise seldom has this many.
const many_rows = 8

inline fn Group.is_slow_to_haggle(self, lane: Lane, width: Width, spare: Int) -> Bool {
  @members.ranges.rows_in(lane) >= many_rows and least_step(@held.bits[lane], width) <= spare
}

// Meets a bid, or if it may haggle, as much of it as fits. Returns the bits sold.
inline fn Group.serve(
  edit self,
  lane: Lane,
  strips: [ErrorStrip],
  width: Width,
  spare: Int,
  may_haggle: Bool,
) -> Int {
  proved require @members.are_measured(strips, width) and @is_rationed(width)
  proved require has_lane(@waiting, lane) and spare >= 0

  claim never panics
  claim @is_rationed(width) and identical(@members, old @members)
  claim 0 <= result <= spare and @bits_with(@winners) <= (old self).bits_with(old @winners) + result

  @waiting &= ~(u8(1) << lane)
  var sold: Int = @extra[lane]
  if sold <= spare {
    @winners |= u8(1) << lane
  } else {
    sold = if may_haggle { @haggle(lane, strips, width, spare) } else { 0 }
  }

  prove every n in 0..group_blocks + 1 {
    @bits_in(n, @winners) <= (old self).bits_in(n, old @winners) + if lane < n { sold } else { 0 }
  }

  sold
}

// Gives a block the largest choice on the way to the one that it wants that fits in `spare`.
// Returns the bits that this adds.
inline fn Group.haggle(
  edit self,
  lane: Lane,
  strips: [ErrorStrip],
  width: Width,
  spare: Int,
) -> Int {
  proved require @members.are_measured(strips, width) and @is_sound(width) and spare >= 0

  claim never panics
  claim 0 <= result <= spare
    and @is_sound(width)
    and identical(self, Group { ..old self, held: @held })
  claim every k in 0..group_blocks {
    @held.bits[k] == (old @held).bits[k] + if k == lane { result } else { 0 }
  }

  before = @held.bits[lane]
  var bits: Bits = before, error: errors.Error = @held.error[lane]
  var too_many: Bits = @wanted.bits[lane]
  var its_error: errors.Error = @wanted.error[lane]
  var between = Choices {}

  // If any choice between two others is ever the best, one is at the price where those two tie.
  while bits < too_many and spare - (bits - before) >= least_step(bits, width) {
    decreases too_many - bits

    price = prices.price_of(max(error - its_error, 0), too_many - bits)

    // At a price that's too high for a split, the next step of a block with none is a whole spike.
    if @limits is some(limits)
        and @held.splits[lane] == 0
        and not could_split(limits, lane, price)
        and spare - (bits - before) < spike_bits(width) {
      break
    }

    @members.find_best(strips, width, price, u8(1) << lane, edit between)
    if not (bits < between.bits[lane] < too_many) { break }
    if between.bits[lane] - before <= spare {
      (bits, error) = (between.bits[lane], between.error[lane])
      @held.adopt(between, u8(1) << lane)
    } else {
      (too_many, its_error) = (between.bits[lane], between.error[lane])
    }
  }

  bits - before
}
