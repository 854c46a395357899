// Takes a radio's steady offset out of its samples.

const max_offset = 4096
type Level = Int where -max_offset <= it <= max_offset

// What a radio adds to each I, and to each Q.
pub data Offset { i: Level, q: Level }

pub data BadOffset { i: Int, q: Int }

BadOffset is Shown {
  fn text(self) -> Text {
    "an offset's numbers can be {-max_offset} to {max_offset}, and not ({@i}, {@q})"
  }
}

pub fn offset_of(i: Int, q: Int) -> Offset? { Offset { i: try Level.of(i), q: try Level.of(q) } }

// Fills `corrected` with the given pairs, less the offset. A sample that would pass full scale
// stops there, since it mustn't wrap around.
pub fn correct(given: [i16], offset: Offset, edit corrected: [i16]) {
  require given.size % 2 == 0, corrected.size == given.size

  claim corrected == less_offset(given, offset)

  for pair in 0..given.size / 2 {
    corrected[2 * pair] = given[2 * pair].saturating_sub(i16(offset.i))
    corrected[2 * pair + 1] = given[2 * pair + 1].saturating_sub(i16(offset.q))
  }
}

// The corrected pairs, for claims.
pub spec fn less_offset(given: [i16], offset: Offset) -> [i16] {
  range_list(0, given.size).map(at => nearest_sample(given[at] - level_at(offset, at)))
}

spec fn level_at(offset: Offset, at: Int) -> Int {
  if at % 2 == 0 { offset.i } else { offset.q }
}

spec fn nearest_sample(number: Int) -> i16 { i16(max(-32768, min(number, 32767))) }

// A corrected sample has the exact difference's sign, and only falls short of it at full scale.
// With no offset, no sample changes.
pub proof fn correcting_does_no_harm(given: [i16], offset: Offset, at: Size) {
  require at < given.size

  spec exact = given[at] - if at % 2 == 0 { offset.i } else { offset.q }
  spec corrected = less_offset(given, offset)[at]
  claim if exact > 0 { 0 < corrected <= exact } else { exact <= corrected <= 0 }
  claim corrected == exact or corrected == -32768 or corrected == 32767
  claim if offset.i == 0 and offset.q == 0 { less_offset(given, offset) == given }
}
