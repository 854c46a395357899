// A group's share of a trade. Each block has a choice proposed for it, and keeps what it holds
// until the whole deal is accepted.

part of planner

// Returns the blocks that hold any bits, or have enough error to want some at this price.
inline fn Group.active_at(self, price: Price, width: Width) -> u8 {
  least = prices.saving_needed(cheapest_bits(width), price)
  lanes_where(lane => (@held.bits[lane] > 0) | (@held.error[lane] > least))
}

spec fn Group.has_proposal(self, width: Width) -> Bool {
  every lane in 0..group_blocks { @members.can_have(@proposed, lane, width) }
}

// Whether it has a proposal, and nothing else has changed since `before`.
spec fn Group.only_proposes(self, before: Group, width: Width) -> Bool {
  @has_proposal(width)
    and identical(self, Group { ..before, proposed: @proposed })
    and @bits_with(0) == before.bits_with(0)
}

// Proposes each block's best choice at this price, even if that has fewer bits than it holds.
inline fn Group.reconsider(edit self, strips: [ErrorStrip], width: Width, price: Price) {
  proved require @members.are_measured(strips, width) and @is_sound(width)

  claim never panics
  claim @only_proposes(old self, width)

  active = @active_at(price, width)
  if active != 0 {
    @members.find_best(strips, width, price, active, edit @proposed)
  }

  @proposed.adopt(@held, ~active)
}

// What a block holds, the error which that has saved, and the change that's proposed.
data Holding { bits: Bits, error: errors.Error, saving: Saving, change: Change }

inline fn Group.holding(self, lane: Lane) -> Holding {
  (bits, error) = (@held.bits[lane], @held.error[lane])
  Holding {
    bits,
    error,
    saving: max(@plain_error[lane] - error, 0),
    change: Change { bits: @proposed.bits[lane] - bits, error: @proposed.error[lane] - error },
  }
}

inline fn Group.propose_held(edit self, lane: Lane, width: ProofOnly<Width>) {
  proved require @is_sound(width) and @has_proposal(width)

  claim @only_proposes(old self, width)

  @proposed.adopt(@held, u8(1) << lane)
}

inline fn Group.propose_item(edit self, lane: Lane, item: MenuItem, width: Width) {
  proved require @has_proposal(width) and item.is_within(@members.ranges.rows_in(lane))
  proved require @members.ranges.in_lane(lane).suits(@members.blocks[lane], width)

  claim never panics
  claim @only_proposes(old self, width)

  @proposed.set(lane, item, width)
  proof choices.a_menu_item_is_sound(
    item,
    @members.blocks[lane],
    @members.ranges.lowest[lane],
    width,
  )
}

inline fn Group.proposed_bits(self) -> Int { lanes.total(lane => @proposed.bits[lane]) }

// Gives each block what's proposed for it, and lets them all bid again.
inline fn Group.accept_proposal(edit self, width: ProofOnly<Width>) {
  proved require @has_proposal(width)

  claim @is_sound(width) and identical(@members, old @members)
  claim @bits_with(0) == (old self).proposed_bits()

  @held = @proposed
  @have_left = 0
}
