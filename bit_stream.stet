// Writes and reads fields of a few bits, lowest bit first, by loading and storing whole words.

part proofs/bit_stream

// A field has to fit in one word with the bits before it in its first byte.
pub type FieldBits = Int where 0 <= it <= 56

pub type WordBits = u64 where 8 <= it <= 64

// Writes within 256 bytes, and may change the 8 bytes after the last field. `pending` has the bits
// before `position` in its byte. The caller passes the bytes to each call, so that a writer stays
// in registers.
pub data Writer { position: Int = 0, pending: u64 = 0 } where position >= 0

pub spec fn bit_of(word: u64, n: Int) -> Bool { 0 <= n < 64 and (word >> n) & 1 == 1 }

pub spec fn bit_in(bytes: [u8], at: Int) -> Bool {
  0 <= at < 8 * bytes.size and bit_of(bytes[at / 8], at % 8)
}

// A value's lowest `count` bits, lowest first.
pub spec fn bits_of(value: u64, count: Int) -> [Bool] {
  claim result.size == max(count, 0)
  claim every n in 0..count { result[n] == bit_of(value, n) }

  range_list(0, count).map(n => bit_of(value, n))
}

pub spec fn first_bits(bytes: [u8], count: Int) -> [Bool] {
  claim result.size == max(count, 0)
  claim every n in 0..count { result[n] == bit_in(bytes, n) }

  range_list(0, count).map(n => bit_in(bytes, n))
}

pub spec fn is_within(value: u64, bits: Int) -> Bool {
  bits >= 64 or (bits >= 0 and value >> bits == 0)
}

// All the bits that have been written.
pub spec fn Writer.written(self, bytes: [u8]) -> [Bool] {
  opaque

  claim result.size == @position
  claim every at in 0..@position {
    result[at] == if at / 8 < @position / 8 { bit_in(bytes, at) } else { bit_of(@pending, at % 8) }
  }

  first_bits(bytes, @position / 8 * 8) + bits_of(@pending, @position % 8)
}

pub spec fn Writer.is_clean(self) -> Bool { is_within(@pending, @position % 8) }

// Appends a value, which has no more than `bits` bits.
pub inline fn Writer.put(edit self, edit bytes: [u8], value: u64, bits: FieldBits) {
  proved require @is_clean() and is_within(value, bits)

  claim @is_clean() and @written(bytes) == (old self).written(old bytes) + bits_of(value, bits)
  claim @position == old @position + bits

  word = @pending | (value <<% (@position & 7))
  bytes.store_le64(@position >> 3, word)
  @pending = word >> (((@position & 7) + bits) & ~7)
  @position += bits
  proof the_spill_is_pending((old self).position % 8, (old self).pending, value, bits)
  proof a_store_appends(old self, old bytes, self, bytes, value, bits)
}

// Appends the first `count` of eight values, which have 8 to 64 bits each and `total` bits in all.
// Each shares a byte with only the one before it, so all eight words can be worked out at once.
pub inline fn Writer.put_eight(
  edit self,
  edit bytes: [u8],
  values: [u64; 8],
  sizes: [WordBits; 8],
  count: Int,
  total: Int,
) {
  require 1 <= count <= 8, @position <= 1024
  proved require @is_clean() and every k in 0..8 { is_within(values[k], sizes[k]) }
  proved require total == size_before(sizes, count)

  claim @is_clean()
    and @written(bytes) == (old self).written(old bytes) + in_a_row(values, sizes, count)
  claim @position == old @position + total

  starts = starts_of(sizes)
  var words = [u64(0); 8], spills = [u64(0); 8], places = [u64(0); 8]
  for k in 0..8 {
    invariant every n in 0..k {
      at = @position + size_before(sizes, n)
      words[n] == values[n] <<% (at % 8)
        and places[n] == at / 8
        and spills[n] == spill_of(values[n], sizes[n], u64((at + sizes[n]) % 8))
    }

    start = starts[k] + u64(@position)
    words[k] = values[k] <<% Int(start & 7)
    spills[k] = spill_of(values[k], sizes[k], (start + sizes[k]) & 7)
    places[k] = start >> 3
  }

  spec shifted = words
  for k in 0..8 {
    invariant every n in 0..8 {
      words[n] == if n < k { @after(values, sizes, n).pending | shifted[n] } else { shifted[n] }
    }

    words[k] |= if k == 0 { @pending } else { spills[(k - 1) & 7] }
  }

  for k in 0..count {
    invariant @after(values, sizes, k).is_clean()
    invariant @after(values, sizes, k).written(bytes)
      == @written(old bytes) + in_a_row(values, sizes, k)

    spec before = bytes
    spec writer = @after(values, sizes, k)
    bytes.store_le64(u8.wrap(places[k]), words[k])
    proof a_long_spill_is_pending(writer.position % 8, writer.pending, values[k], sizes[k])
    proof a_store_appends(writer, before, @after(values, sizes, k + 1), bytes, values[k], sizes[k])
  }

  @pending = spills[count - 1]
  @position += total
}

pub spec fn size_before(sizes: [WordBits; 8], count: Int) -> Int {
  claim 0 <= result <= 64 * min(max(count, 0), 8)

  if 0 < count <= 8 { size_before(sizes, count - 1) + sizes[count - 1] } else { 0 }
}

pub spec fn in_a_row(values: [u64; 8], sizes: [WordBits; 8], count: Int) -> [Bool] {
  claim result.size == size_before(sizes, count)

  if not (0 < count <= 8) { return [] }
  in_a_row(values, sizes, count - 1) + bits_of(values[count - 1], sizes[count - 1])
}

type FewBits = u64 where it < 8

// Returns a value's last `count` bits.
inline fn spill_of(value: u64, size: WordBits, count: FewBits) -> u64 {
  (value >> 1) >> Int(size - count - 1)
}

// Each start is the sum of the sizes before it, which takes three doublings.
inline fn starts_of(sizes: [WordBits; 8]) -> [u64; 8] {
  claim every k in 0..8 { result[k] == size_before(sizes, k) }

  ones = moved_up(sizes, 1)
  twos = added(ones, moved_up(ones, 1))
  fours = added(twos, moved_up(twos, 2))
  added(fours, moved_up(fours, 4))
}

inline fn moved_up(numbers: [u64], by: Int) -> [u64; 8] {
  claim every k in 0..8 {
    result[k] == if k >= by { numbers[(k - by) & 7] } else { 0 }
  }

  var moved = [u64(0); 8]
  for k in 0..8 {
    moved[k] = if k >= by { numbers[(k - by) & 7] } else { 0 }
  }

  moved
}

inline fn added(a: [u64; 8], b: [u64; 8]) -> [u64; 8] {
  claim every k in 0..8 { result[k] == a[k] + b[k] }

  var sums = [u64(0); 8]
  for k in 0..8 { sums[k] = a[k] + b[k] }
  sums
}

// Returns at least 57 bits, from this position on.
pub inline fn bits_at(bytes: [u8], position: Int) -> u64 {
  require 0 <= position, (position >> 3) + 8 <= bytes.size

  bytes.load_le64(position >> 3) >> (position & 7)
}

// Whether every bit from this position on is zero.
pub fn has_only_zeros_from(bytes: [u8], position: Int) -> Bool {
  require position >= 0

  at = position >> 3
  at >= bytes.size or (bytes[at] >> (position & 7) == 0 and bytes[at + 1..].all(byte => byte == 0))
}
