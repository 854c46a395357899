test mantissa_of {
  100, 6, 2    => 25
  101, 6, 2    => 25
  103, 6, 2    => 26
  102, 6, 2    => 26
  -102, 6, 2   => -26
  -1, 6, 0     => -1
  -1, 6, 2     => 0
  126, 6, 2    => 31
  -500, 6, 2   => -32
  32767, 6, 10 => 31
  32767, 2, 14 => 1
}

test fitting_exponent {
  0, 6      => 0
  31, 6     => 0
  32, 6     => 1
  -32, 6    => 0
  -33, 6    => 1
  32767, 2  => 14
  -32768, 6 => 10
}

test "the extreme samples come back as near as the top exponent allows" {
  width = each(2..=16)
  expect restored(-32768, width, 16 - width) == -32768
  expect restored(32767, width, 16 - width) == 32768 - (1 << (16 - width))
}
