// Writes and reads fields of up to 32 bits, lowest bit first. The caller passes the bytes to each
// call, so that a writer or a reader is only a few words, and stays in registers.

pub type FieldBits = Int where 0 <= it <= 32

// `pending` holds the bits that come after the first `stored` bytes.
pub type Writer { stored: Size = 0, pending: u64 = 0, pending_bits: Int = 0 }
  where 0 <= pending_bits < 32

pub fn Writer.new() -> Writer { Writer {} }

// Appends the low `bits` bits of a value, which is its two's complement if it's negative.
pub fn Writer.put(edit self, edit bytes: [u8], value: Int, bits: FieldBits) {
  pending = @pending | (u64(value & ((1 << bits) - 1)) << @pending_bits)
  total = @pending_bits + bits
  if total < 32 {
    @pending = pending
    @pending_bits = total
    return
  }

  bytes.store_le32(@stored, u32.wrap(pending))
  @stored += 4
  @pending = pending >> 32
  @pending_bits = total - 32
}

// Stores the last bits, and fills the rest of the bytes with zeros.
pub fn Writer.finish(self, edit bytes: [u8]) {
  size = @pending_bits.ceil_div(8)
  bytes[@stored..@stored + size].copy_from(@pending.le_bytes()[..size])
  bytes[@stored + size..].fill(0)
}

// Past the end of the bytes it reads zeros, so a decoder need only ask `has_overrun` now and then.
pub type Reader { pub readonly position: Int = 0 } where position >= 0

pub fn Reader.new() -> Reader { Reader {} }

pub fn Reader.next(edit self, bytes: [u8], bits: FieldBits) -> u32 {
  at = @position >> 3
  word = if at <= bytes.size - 8 {
    bytes.load_le64(at)
  } else {
    bytes[min(at, bytes.size)..].load_le64_padded()
  }

  value = (word >> (@position & 7)) & ((u64(1) << bits) - 1)
  @position += bits
  u32(value)
}

pub fn Reader.has_overrun(self, bytes: [u8]) -> Bool { @position > 8 * bytes.size }

// Whether every bit that's still unread is zero.
pub fn Reader.has_only_zeros_left(self, bytes: [u8]) -> Bool {
  at = @position >> 3
  at >= bytes.size or (bytes[at] >> (@position & 7) == 0 and bytes[at + 1..].all(byte => byte == 0))
}

// Reads the low `bits` bits of a field as a number in two's complement.
pub fn signed(field: u32, bits: FieldBits) -> Int {
  require bits > 0

  (Int(field) <<% (64 - bits)) >> (64 - bits)
}
