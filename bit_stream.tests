fn low_bits(value: u64, bits: Int) -> u64 {
  if bits == 64 { value } else { value % (u64(1) << bits) }
}

// Returns the bytes that a writer has filled, with the one that it's in the middle of.
fn Writer.finish(self, bytes: [u8]) -> List<u8> {
  concat([bytes[..@position / 8], [u8(@pending)]])[..@position.ceil_div(8)]
}

fn expect_fields(bytes: [u8], fields: [(u64, Int)]) {
  var expected = List<Bool>()
  for (value, bits) in fields {
    for bit in 0..bits { expected.push((value >> bit) & 1 == 1) }
  }

  expect bytes.size == expected.size.ceil_div(8) and has_only_zeros_from(bytes, expected.size)
  for bit, is_set in expected { expect ((bytes[bit / 8] >> (bit % 8)) & 1 == 1) == is_set }
}

test "fields are written lowest bit first" {
  var bytes = [u8(0xff); 16], writer = Writer {}
  writer.put(edit bytes, 0b101, 3)
  writer.put(edit bytes, 0b111110, 6)
  expect writer.finish(bytes) == [0b11110_101, 0b1]
}

test "fields fill the fewest bytes, bit for bit, and read back" (fields: List<(u64, FieldBits)>) {
  var bytes = List.filled(7 * fields.size + 8, u8(0xff)), writer = Writer {}
  for (value, bits) in fields { writer.put(edit bytes, low_bits(value, bits), bits) }
  expect_fields(writer.finish(bytes), fields.map(((value, bits)) => (value, Int(bits))))

  var position = 0
  for (value, bits) in fields {
    expect low_bits(bits_at(bytes, position), bits) == low_bits(value, bits)
    position += bits
  }
}

type Count = Int where 1 <= it <= 8

test "eight fields at once are written as they would be one by one" (
  lead: FieldBits,
  fields: [(u64, WordBits); 8],
  count: Count,
) {
  var bytes = [u8(0xff); 80]
  var writer = Writer {}
  var values = [u64(0); 8]
  var sizes: [WordBits; 8] = [8; 8]
  var expected: List<(u64, Int)> = [(u64.max_value(), lead)]
  for k, (value, bits) in fields {
    (values[k], sizes[k]) = (low_bits(~value, Int(bits)), bits)
    if k < count { expected.push((~value, Int(bits))) }
  }

  writer.put(edit bytes, low_bits(u64.max_value(), lead), lead)
  writer.put_eight(edit bytes, values, sizes, count, Int(sizes[..count].sum(size => u64(size))))
  expect_fields(writer.finish(bytes), expected)
}

test "only the bits from a position on have to be zero" (bytes: List<u8>, position: u8) {
  var is_clear = true
  for bit in Int(position)..8 * bytes.size {
    if (bytes[bit / 8] >> (bit % 8)) & 1 == 1 { is_clear = false }
  }

  expect has_only_zeros_from(bytes, position) == is_clear
}
