// Takes a radio's steady offset out of its samples.

const max_offset = 4096
type Level = Int where -max_offset <= it <= max_offset

// What a radio adds to each I, and to each Q.
pub data Offset { i: Level, q: Level }

pub data BadOffset { i: Int, q: Int }

BadOffset is Shown {
  fn text(self) -> Text {
    "an offset's numbers can be {-max_offset} to {max_offset}, and not ({@i}, {@q})"
  }
}

pub fn offset_of(i: Int, q: Int) -> Offset? { Offset { i: try Level.of(i), q: try Level.of(q) } }

// Fills `corrected` with the given pairs, less the offset. A sample that would pass full scale
// stops there, since it mustn't wrap around.
pub fn correct(given: [i16], offset: Offset, edit corrected: [i16]) {
  require given.size % 2 == 0, corrected.size == given.size

  for pair in 0..given.size / 2 {
    corrected[2 * pair] = given[2 * pair].saturating_sub(i16(offset.i))
    corrected[2 * pair + 1] = given[2 * pair + 1].saturating_sub(i16(offset.q))
  }
}
