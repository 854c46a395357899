// Why storing whole words appends just a field's bits.

part of bit_stream

// The writer after `count` of eight values.
spec fn Writer.after(self, values: [u64; 8], sizes: [WordBits; 8], count: Int) -> Writer {
  if not (0 < count <= 8 and @position <= 1024) { return self }
  position = @position + size_before(sizes, count)
  Writer { position, pending: spill_of(values[count - 1], sizes[count - 1], u64(position % 8)) }
}

// Bit n of what's pending and then a value.
spec fn bit_of_both(offset: Int, pending: u64, value: u64, n: Int) -> Bool {
  if n < offset { bit_of(pending, n) } else { bit_of(value, n - offset) }
}

// Whether `spill` is what's left of those after their whole bytes.
spec fn is_spill(spill: u64, offset: Int, pending: u64, value: u64, bits: Int) -> Bool {
  end = offset + bits
  is_within(spill, end % 8) and every n in 0..8 {
    n >= end % 8 or bit_of(spill, n) == bit_of_both(offset, pending, value, end / 8 * 8 + n)
  }
}

type Offset = Int where 0 <= it < 8

proof fn the_spill_is_pending(offset: Offset, pending: u64, value: u64, bits: FieldBits) {
  require is_within(pending, offset), is_within(value, bits)

  claim is_spill(
    (pending | (value <<% offset)) >> ((offset + bits) & ~7),
    offset,
    pending,
    value,
    bits,
  ) by bits
}

proof fn a_long_spill_is_pending(offset: Offset, pending: u64, value: u64, bits: WordBits) {
  require is_within(value, bits)

  claim is_spill(
    spill_of(value, bits, u64((offset + bits) % 8)),
    offset,
    pending,
    value,
    bits,
  ) by bits
}

pub proof fn values_join(low: u64, size: Int, high: u64, more: Int) {
  require 0 <= size < 64, 0 <= more <= 64 - size, is_within(low, size), is_within(high, more)

  spec both = low | (high <<% size)
  claim is_within(both, size + more) by bits
  claim bits_of(both, size + more) == bits_of(low, size) + bits_of(high, more)
}

proof fn a_loaded_bit(bytes: [u8], at: Int, n: Int) {
  require 0 <= at, at + 8 <= bytes.size, 0 <= n < 64

  claim bit_in(bytes, 8 * at + n) == bit_of(bytes.load_le64(at), n)
}

proof fn a_store_appends(
  from: Writer,
  before: [u8],
  to: Writer,
  after: [u8],
  value: u64,
  bits: Int,
) {
  spec at = from.position / 8
  spec offset = from.position % 8

  require 0 <= bits <= 64, to.position == from.position + bits, from.is_clean()
  require after.size == before.size,
    at + 8 <= after.size,
    every k in 0..at { after[k] == before[k] }
  require after.load_le64(at) == from.pending | (value <<% offset)
  require is_spill(to.pending, offset, from.pending, value, bits)

  claim to.is_clean() and to.written(after) == from.written(before) + bits_of(value, bits)

  prove every n in 8 * at..to.position {
    to.written(after)[n] == bit_of_both(offset, from.pending, value, n - 8 * at)
  } by {
    if n / 8 < to.position / 8 { a_loaded_bit(after, at, n - 8 * at) }
  }
}
