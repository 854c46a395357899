test "pulses are on for the first pairs of each period" {
  expect steady(16, 12, 25_000, 0).listen(13)[22..] == [25_016, -8, -18, 3]
}

test "the square pulses are loud and clipped, and then faint" {
  expect square.listen(6)[8..] == [-32768, -26800, 15, 0]
}
