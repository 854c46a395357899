// The packer works on eight blocks side by side, one in each lane of a vector. Those are a group.

pub const group_blocks = 8

pub type Lane = Int where 0 <= it < group_blocks

// A number for each block of a group.
pub type Lanes = [Int; group_blocks]
pub type Words = [u64; group_blocks]

// Returns a mask with a bit for each lane.
pub inline fn lanes_where(is_set: fn(Lane) -> Bool) -> u8 {
  claim every lane in 0..group_blocks { has_lane(result, lane) == is_set(lane) }
  claim result == 0 or any lane in 0..group_blocks { is_set(lane) }

  var mask = u8(0)
  for lane in 0..group_blocks {
    mask |= if is_set(lane) { u8(1) << lane } else { 0 }
  }

  mask
}

pub inline fn has_lane(mask: u8, lane: Int) -> Bool { mask & (u8(1) << lane) != 0 }

// Returns the largest of the lanes' numbers, or 0 if none is above that.
pub inline fn largest(number_in: fn(Lane) -> Int) -> Int {
  claim result >= 0 and every lane in 0..group_blocks { number_in(lane) <= result }
  claim result == 0 or any lane in 0..group_blocks { number_in(lane) == result }

  var most = 0
  for lane in 0..group_blocks { most = max(most, number_in(lane)) }
  most
}

pub inline fn total(number_in: fn(Lane) -> Int) -> Int {
  var sum = 0
  for lane in 0..group_blocks { sum += number_in(lane) }
  sum
}
