// Writes and reads fields of a few bits, lowest bit first, by loading and storing whole words.

// A field has to fit in one word with the bits before it in its first byte.
pub type FieldBits = Int where 0 <= it <= 56

pub type WordBits = u64 where 8 <= it <= 64

// Writes within 256 bytes, and may change the 8 bytes after the last field. `pending` has the bits
// before `position` in its byte. The caller passes the bytes to each call, so that a writer stays
// in registers.
pub data Writer { position: Int = 0, pending: u64 = 0 } where position >= 0

// Appends a value, which has no more than `bits` bits.
pub inline fn Writer.put(edit self, edit bytes: [u8], value: u64, bits: FieldBits) {
  word = @pending | (value <<% (@position & 7))
  bytes.store_le64(@position >> 3, word)
  @pending = word >> (((@position & 7) + bits) & ~7)
  @position += bits
}

// Appends the first `count` of eight values, which have 8 to 64 bits each and `total` bits in all.
// Each shares a byte with only the one before it, so all eight words can be worked out at once.
pub inline fn Writer.put_eight(
  edit self,
  edit bytes: [u8],
  values: [u64; 8],
  sizes: [WordBits; 8],
  count: Int,
  total: Int,
) {
  require 1 <= count <= 8, @position <= 1024

  // Each start is the sum of the sizes before it, which takes three doublings.
  ones = moved_up(sizes, 1)
  twos = added(ones, moved_up(ones, 1))
  fours = added(twos, moved_up(twos, 2))
  starts = added(fours, moved_up(fours, 4))

  var words = [u64(0); 8], spills = [u64(0); 8], places = [u64(0); 8]
  for k in 0..8 {
    start = starts[k] + u64(@position)
    words[k] = values[k] <<% Int(start & 7)
    spills[k] = (values[k] >> 1) >> Int(sizes[k] - ((start + sizes[k]) & 7) - 1)
    places[k] = start >> 3
  }

  for k in 0..8 {
    words[k] |= if k == 0 { @pending } else { spills[(k - 1) & 7] }
  }

  for k in 0..count { bytes.store_le64(u8.wrap(places[k]), words[k]) }
  @pending = spills[count - 1]
  @position += total
}

inline fn moved_up(numbers: [u64], by: Int) -> [u64; 8] {
  var moved = [u64(0); 8]
  for k in 0..8 {
    moved[k] = if k >= by { numbers[(k - by) & 7] } else { 0 }
  }

  moved
}

inline fn added(a: [u64; 8], b: [u64; 8]) -> [u64; 8] {
  var sums = [u64(0); 8]
  for k in 0..8 { sums[k] = a[k] + b[k] }
  sums
}

// Returns at least 57 bits, from this position on.
pub inline fn bits_at(bytes: [u8], position: Int) -> u64 {
  require 0 <= position, (position >> 3) + 8 <= bytes.size

  bytes.load_le64(position >> 3) >> (position & 7)
}

// Whether every bit from this position on is zero.
pub fn has_only_zeros_from(bytes: [u8], position: Int) -> Bool {
  require position >= 0

  at = position >> 3
  at >= bytes.size or (bytes[at] >> (position & 7) == 0 and bytes[at + 1..].all(byte => byte == 0))
}
