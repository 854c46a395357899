// The planner's first stage, which seats the blocks in groups and measures their errors.

part of planner

// Puts the blocks in groups, and measures those.
simd fn Planner.measure(edit self, blocks: Blocks) {
  proved require @has_room()

  claim never panics
  claim @width == old @width and @bids.size == old @bids.size
  claim @is_open() and @has_seated(blocks, @bids.size) and @bits_of(:holders) == 0

  var start: Size = 0
  for n in 0..@seats.size {
    invariant @has_room() and @has_seated(blocks, min(n * window_blocks, @bids.size))
    invariant @has_measured(min(n * group_blocks, @groups.size), start)

    start = @measure_window(blocks, n, start)
  }
}

// Measures the nth window into the strips from `from` on, and returns where it ended.
inline fn Planner.measure_window(edit self, blocks: Blocks, n: Size, from: Size) -> Size {
  proved require @has_room() and n < @seats.size
  proved require @has_seated(blocks, n * window_blocks) and @has_measured(n * group_blocks, from)

  claim never panics
  claim @has_room() and @width == old @width and @bids.size == old @bids.size
  claim @has_seated(blocks, min((n + 1) * window_blocks, @bids.size))
  claim @has_measured(min((n + 1) * group_blocks, @groups.size), result)

  first = n * window_blocks
  count = min(@bids.size - first, window_blocks).round_up(group_blocks)
  var tickets = [u32(0); window_blocks], pairs = [[u32(0); block_pairs]; row_strips]
  issue_tickets(blocks, first, count, @width, edit tickets, edit pairs)

  // A lone group needs no sorting, and `pairs` is already its own.
  @seats[n] = if count > group_blocks {
    seating.sort(edit tickets, count)
  } else {
    seating.in_order()
  }

  prove every k in 0..count { is_ticket(tickets[k], blocks, first, @width) }
  prove every k in 0..count {
    @seats[n][k] < count and number_on(tickets[@seats[n][k]]) == k
  }

  var start = from
  for at in 0..count by group_blocks {
    invariant @has_room() and @has_measured((first + at) / group_blocks, start)
    invariant every k in 0..n * group_blocks {
      identical(@groups[k].members, (old @groups)[k].members)
    }

    invariant every k in 0..at { @seat_has(first + k, blocks, first + number_on(tickets[k])) }

    spec numbers =
      range_list(0, group_blocks).map(lane => first + number_on(tickets[(at + lane) & 63]))
    prove every lane in 0..group_blocks { numbers[lane] == first + number_on(tickets[at + lane]) }
    if count > group_blocks {
      pairs = strips_of(blocks, lane => first + number_on(tickets[at + lane]), proof_only(numbers))
    }

    prove count > group_blocks or numbers == range_list(first, first + group_blocks)
    ranges = seating.ranges_on(tickets[at..at + group_blocks])
    start = @measure_group(
      (first + at) / group_blocks,
      pairs,
      ranges,
      start,
      proof_only(blocks_at(blocks, numbers)),
      proof_only(numbers),
    )
  }

  prove every block in 0..min(first + window_blocks, @bids.size) { @is_seated(blocks, block) } by {
    if block < first {
      prove (old self).is_seated(blocks, block)
    } else {
      spec place = @seats[n][block - first]
      prove @seat(block) == first + place
        and place < count
        and number_on(tickets[place]) == block - first
      prove @seat_has(first + place, blocks, first + number_on(tickets[place]))
    }
  }

  start
}

// Measures the nth group into the strips from `start` on, and returns where it ended.
inline fn Planner.measure_group(
  edit self,
  n: Size,
  pairs: [Strip; row_strips],
  ranges: errors.Ranges,
  start: Size,
  blocks: ProofOnly<[Block; group_blocks]>,
  numbers: ProofOnly<List<Int>>,
) -> Size {
  proved require @has_room()
    and n < @groups.size
    and @has_measured(n, start)
    and has_blocks(pairs, blocks)
  proved require every lane in 0..group_blocks { ranges.in_lane(lane).suits(blocks[lane], @width) }

  claim never panics
  claim @has_room() and @has_measured(n + 1, result)
  claim @groups[n].members.blocks == blocks and @groups[n].members.numbers == numbers
  claim every k in 0..n { identical(@groups[k].members, (old @groups)[k].members) }

  @groups[n].measure(pairs, ranges, @width, edit @strips, start, blocks, numbers)

  @groups[n].members.end
}

// Measures a group's blocks into the strips from `start` on, and gives each its plain choice.
inline fn Group.measure(
  edit self,
  pairs: [Strip; row_strips],
  ranges: Ranges,
  width: Width,
  edit strips: [ErrorStrip],
  start: Size,
  blocks: ProofOnly<[Block; group_blocks]>,
  numbers: ProofOnly<List<Int>>,
) {
  proved require has_blocks(pairs, blocks) and start + max_strips(width) <= strips.size
  proved require every lane in 0..group_blocks { ranges.in_lane(lane).suits(blocks[lane], width) }

  claim never panics
  claim @members.blocks == blocks and @members.numbers == numbers
  claim start <= @members.end <= start + max_strips(width)
    and strips[..start] == (old strips)[..start]
  claim @members.are_measured(strips, width) and @is_sound(width) and @bits_with(0) == 0

  measured = errors.measure(pairs, ranges, width, edit strips[start..], blocks)
  @members = Members { ranges, start, end: start + measured.rows * row_strips, blocks, numbers }
  @held = choices.plain(measured)
  @plain_error = measured.shared_error
  @limits = none
  @have_left = 0
  prove every lane in 0..group_blocks {
    @members.can_have(@held, lane, width) and @held.bits[lane] == 0
  } by {
    choices.a_plain_choice_is_sound(
      measured.shared_row[lane],
      blocks[lane],
      ranges.lowest[lane],
      width,
    )
  }
}

// Gives a ticket to `count` blocks, from `first` on, and leaves the last eight's pairs in `pairs`.
inline fn issue_tickets(
  blocks: Blocks,
  first: Size,
  count: Int,
  width: Width,
  edit tickets: Tickets,
  edit pairs: [Strip; row_strips],
) {
  proved require 0 < count <= window_blocks and count % group_blocks == 0 and first <= 1 << 48

  claim never panics
  claim every k in 0..count {
    number_on(tickets[k]) == k and is_ticket(tickets[k], blocks, first, width)
  }

  claim count > group_blocks
    or has_blocks(pairs, blocks_at(blocks, range_list(first, first + group_blocks)))

  for at in 0..count by group_blocks {
    invariant every k in 0..at {
      number_on(tickets[k]) == k and is_ticket(tickets[k], blocks, first, width)
    }

    spec numbers = range_list(first + at, first + at + group_blocks)
    pairs = strips_of(blocks, lane => first + at + lane, proof_only(numbers))
    ranges = errors.ranges_of(pairs, width, proof_only(blocks_at(blocks, numbers)))
    for lane in 0..group_blocks { tickets[at + lane] = ticket_of(ranges, lane, at + lane) }
  }
}

inline fn strips_of(
  blocks: Blocks,
  block_at: fn(Lane) -> Size,
  numbers: ProofOnly<List<Int>>,
) -> [Strip; row_strips] {
  proved require numbers.size == group_blocks
    and every lane in 0..group_blocks { block_at(lane) == numbers[lane] }

  claim has_blocks(result, blocks_at(blocks, numbers))

  var chosen = [[i16(0); block_samples]; group_blocks]
  for lane in 0..group_blocks {
    invariant every k in 0..lane { chosen[k] == blocks_at(blocks, numbers)[k] }

    chosen[lane] = blocks.at(block_at(lane))
  }

  errors.as_strips(chosen)
}

inline fn Planner.find_limits(edit self) {
  proved require @is_open()

  claim never panics
  claim @is_open()
    and @keeps_members(old self)
    and @bits_of(:holders) == (old self).bits_of(:holders)

  for edit group in @groups { group.find_limits(@strips, @width) }
}

const few_rows = 4

// A block whose samples clip, or whose pulses hold a steady level, has a large error which no one
// split or spike can do much about. Limits spare it the searches that would find that out. They
// don't repay the work if nothing clips and there are few rows to search. The blocks must still
// have their plain choices.
inline fn Group.find_limits(edit self, strips: [ErrorStrip], width: Width) {
  proved require @members.are_measured(strips, width)

  claim never panics
  claim identical(self, Group { ..old self, limits: @limits })
  claim @bits_with(0) == (old self).bits_with(0)

  // Rounding alone gives each of 32 samples about a twelfth of the square of its step.
  clipping = lanes_where(lane => @held.error[lane] > 3 << (2 * top_exponent(width)))
  if clipping != 0 or @members.end - @members.start > few_rows * row_strips {
    @limits = errors.limits_of(strips[@members.start..@members.end], @held.error)
  }
}
