test "a price is the error saved for each bit, in eighths and rounded up" (low: u32, high: u8) {
  error = (Int(high % 4) << 32) + low
  for bits in 2..=max_bits {
    expect price_of(error, bits) == min((8 * error).ceil_div(bits), prohibitive)
    expect price_of(error / bits * bits, bits) == min(8 * (error / bits), prohibitive)
  }
}
