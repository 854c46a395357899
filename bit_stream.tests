test "fields are written lowest bit first, and the rest is zeroed" {
  var bytes = [u8(0xff); 3], writer = Writer()
  writer.put(edit bytes, 0b101, 3)
  writer.put(edit bytes, -2, 6)
  writer.finish(edit bytes)
  expect bytes == [0b11110_101, 0b1, 0]
}

test "fields fill the fewest bytes, bit for bit, and read back" (fields: List<(u32, FieldBits)>) {
  var expected = List<Bool>()
  for (value, bits) in fields {
    for bit in 0..bits { expected.push((value >> bit) & 1 == 1) }
  }

  var bytes = List.filled(expected.size.ceil_div(8), u8(0xff)), writer = Writer()
  for (value, bits) in fields { writer.put(edit bytes, value, bits) }
  writer.finish(edit bytes)
  for bit, is_set in expected { expect ((bytes[bit / 8] >> (bit % 8)) & 1 == 1) == is_set }

  var reader = Reader()
  for (value, bits) in fields { expect reader.next(bytes, bits) == Int(value) % (1 << bits) }
  expect not reader.has_overrun(bytes) and reader.has_only_zeros_left(bytes)
}

test "a reader gets zeros past the end, and says that it overran" {
  bytes = [u8(0xff)]
  var reader = Reader()
  expect reader.next(bytes, 7) == 0x7f and not reader.has_only_zeros_left(bytes)
  expect reader.next(bytes, 1) == 1 and not reader.has_overrun(bytes)
  expect reader.next(bytes, 1) == 0 and reader.has_overrun(bytes)
  expect reader.next(bytes, 32) == 0 and reader.next(bytes, 32) == 0
}

test signed {
  0b011, 3  => 3
  0b100, 3  => -4
  0b1111, 3 => -1
  32768, 16 => -32768
}
