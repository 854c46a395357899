// Writes and reads fields of up to 32 bits, lowest bit first. The caller passes the bytes to each
// call, so that a writer is only a few words, and stays in registers.

pub type FieldBits = Int where 0 <= it <= 32

// `pending` holds the bits that come after the first `stored` bytes.
pub type Writer { stored: Size = 0, pending: u64 = 0, pending_bits: Int = 0 }
  where 0 <= pending_bits < 32

pub fn Writer.new() -> Writer { Writer {} }

// Appends the low `bits` bits of a value, which is its two's complement if it's negative.
pub inline fn Writer.put(edit self, edit bytes: [u8], value: Int, bits: FieldBits) {
  pending = @pending | (u64(value & ((1 << bits) - 1)) << @pending_bits)
  total = @pending_bits + bits
  if total < 32 {
    @pending = pending
    @pending_bits = total
    return
  }

  bytes.store_le32(@stored, u32.wrap(pending))
  @stored += 4
  @pending = pending >> 32
  @pending_bits = total - 32
}

// Stores the last bits, and fills the rest of the bytes with zeros.
pub fn Writer.finish(self, edit bytes: [u8]) {
  size = @pending_bits.ceil_div(8)
  bytes[@stored..@stored + size].copy_from(@pending.le_bytes()[..size])
  bytes[@stored + size..].fill(0)
}

// Returns at least 57 bits, from this position on.
pub inline fn bits_at(bytes: [u8], position: Int) -> u64 {
  require 0 <= position, (position >> 3) + 8 <= bytes.size

  bytes.load_le64(position >> 3) >> (position & 7)
}

// Whether every bit from this position on is zero.
pub fn has_only_zeros_from(bytes: [u8], position: Int) -> Bool {
  require position >= 0

  at = position >> 3
  at >= bytes.size or (bytes[at] >> (position & 7) == 0 and bytes[at + 1..].all(byte => byte == 0))
}
