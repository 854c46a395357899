test "fields are written lowest bit first, and the rest is zeroed" {
  var bytes = [u8(0xff); 3], writer = Writer()
  writer.put(edit bytes, 0b101, 3)
  writer.put(edit bytes, -2, 6)
  writer.finish(edit bytes)
  expect bytes == [0b11110_101, 0b1, 0]
}

test "fields fill the fewest bytes, bit for bit, and read back" (fields: List<(u32, FieldBits)>) {
  var expected = List<Bool>()
  for (value, bits) in fields {
    for bit in 0..bits { expected.push((value >> bit) & 1 == 1) }
  }

  var bytes = List.filled(expected.size.ceil_div(8), u8(0xff)), writer = Writer()
  for (value, bits) in fields { writer.put(edit bytes, value, bits) }
  writer.finish(edit bytes)
  for bit, is_set in expected { expect ((bytes[bit / 8] >> (bit % 8)) & 1 == 1) == is_set }

  var position = 0
  padded = concat([bytes, [u8(0); 8]])
  for (value, bits) in fields {
    expect bits_at(padded, position) % (u64(1) << bits) == Int(value) % (1 << bits)
    position += bits
  }

  expect has_only_zeros_from(bytes, position)
}

test "only the bits from a position on have to be zero" (bytes: List<u8>, position: u8) {
  var is_clear = true
  for bit in Int(position)..8 * bytes.size {
    if (bytes[bit / 8] >> (bit % 8)) & 1 == 1 { is_clear = false }
  }

  expect has_only_zeros_from(bytes, position) == is_clear
}
