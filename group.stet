// Eight blocks that are measured and searched together, and what each of the planner's stages keeps
// about them.

part of planner

// What's settled about a group once it has been measured. Its rows of errors are the planner's
// strips from `start` to `end`. Only proofs need its blocks' samples, and their numbers in the
// frame.
data Members {
  ranges: Ranges = Ranges {},
  start: Size = 0,
  end: Size = 0,
  blocks: ProofOnly<[Block; group_blocks]> = proof_only([[0; 32]; group_blocks]),
  numbers: ProofOnly<List<Int>> = proof_only([]),
}

spec fn Members.are_measured(self, strips: [ErrorStrip], width: Width) -> Bool {
  @ranges.rows_for_all() * row_strips <= @end - @start <= max_rows * row_strips
    and @start <= @end <= strips.size
    and every lane in 0..group_blocks {
      @ranges.in_lane(lane).suits(@blocks[lane], width)
        and is_measured(strips[@start..@end], lane, @blocks[lane], @ranges.lowest[lane], width)
    }
}

spec fn Members.can_have(self, chosen: Choices, lane: Lane, width: Width) -> Bool {
  chosen.in_lane(lane).is_sound(@blocks[lane], @ranges.lowest[lane], width)
}

// Finds the best choices for the blocks in `mask`. `strips` is all of the planner's.
inline fn Members.find_best(
  self,
  strips: [ErrorStrip],
  width: Width,
  price: Price,
  mask: u8,
  edit best: Choices,
) {
  proved require @are_measured(strips, width)

  claim never panics
  claim every lane in 0..group_blocks {
    if has_lane(mask, lane) { @can_have(best, lane, width) }
  }

  search.find_best(strips[@start..@end], @ranges, width, price, mask, edit best)
  prove every lane in 0..group_blocks {
    if has_lane(mask, lane) { @can_have(best, lane, width) }
  } by {
    choices.a_found_choice_is_sound(
      best.in_lane(lane),
      strips[@start..@end],
      lane,
      @blocks[lane],
      @ranges.lowest[lane],
      width,
    )
  }
}

data Group {
  // Measuring sets these. The later stages change only `held`, which is each block's choice so far.
  members: Members = Members {},
  plain_error: [errors.Error; group_blocks] = [0; group_blocks],
  limits: Limits? = none,
  held: Choices = Choices {},

  // In a round of the auction, the blocks in `bidders` would rather have `wanted`, which takes
  // `extra` bits more. A block leaves the auction when the next thing that it wants doesn't fit.
  wanted: Choices = Choices {},
  extra: [Bits; group_blocks] = [0; group_blocks],
  bidders: u8 = 0,
  have_left: u8 = 0,

  // While bits are rationed, `worth` is the price from which a block wouldn't bid. `waiting` is the
  // bidders that haven't been served, and `winners` is those that get what they want.
  worth: [Price; group_blocks] = [0; group_blocks],
  waiting: u8 = 0,
  winners: u8 = 0,

  // What each block would hold after a trade.
  proposed: Choices = Choices {},

  // The held choices, as the writer takes them.
  layouts: Layouts = Layouts {},
}

// Whose bids are met. With `holders`, it's nobody's.
type Buyers = holders | bidders | winners

inline fn Group.mask_of(self, buyers: Buyers) -> u8 {
  match buyers {
    :holders => 0
    :bidders => @bidders
    :winners => @winners
  }
}

spec fn Group.is_sound(self, width: Width) -> Bool {
  every lane in 0..group_blocks { @members.can_have(@held, lane, width) }
}

// The bits that the first `count` blocks would hold, if the bids in `mask` were met.
spec fn Group.bits_in(self, count: Int, mask: u8) -> Int {
  if not (0 < count <= group_blocks) { return 0 }
  lane = count - 1
  @bits_in(lane, mask) + @held.bits[lane] + if has_lane(mask, lane) { @extra[lane] } else { 0 }
}

spec fn Group.bits_with(self, mask: u8) -> Int { @bits_in(group_blocks, mask) }
