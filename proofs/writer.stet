// Why a pair's field stands for its samples, and why the writer's count of spikes is right.

part of writer

proof fn fields_keep_their_samples(i: i16, q: i16, width: Width, exponent: Exponent) {
  require exponent <= top_exponent(width)

  spec a = mantissa_of(i, width, exponent)
  spec b = mantissa_of(q, width, exponent)
  claim is_encoded(i, q, word_of(i, q), true, width, exponent) by bits
  claim is_encoded(i, q, narrowed(word_of(a, b), width), false, width, exponent)

  narrowing_keeps_mantissas(a, b, width, exponent)
}

proof fn narrowing_keeps_mantissas(a: i16, b: i16, width: Width, exponent: Exponent) {
  require fits(a, width), fits(b, width)

  claim is_decoded(
    Int(a) << exponent,
    Int(b) << exponent,
    narrowed(word_of(a, b), width),
    false,
    width,
    exponent,
  ) by bits
}

proof fn spikes_are_counted(
  samples: [i16; block_samples],
  layout: Layout,
  width: Width,
  spikes: u16,
) {
  require every pair in 0..block_pairs {
    has_pair(spikes, pair) == layout.is_spike(samples, width, pair)
  }

  claim spikes.count_ones() == layout.spikes_before(samples, width, block_pairs)

  prove every n in 0..block_pairs {
    (u32(spikes) & ((u32(1) <<% (n + 1)) -% 1)).count_ones()
      == (u32(spikes) & ((u32(1) <<% n) -% 1)).count_ones() + Int(has_pair(spikes, n))
  } by bits

  prove every n in 0..block_pairs + 1 {
    (u32(spikes) & ((u32(1) <<% n) -% 1)).count_ones() == layout.spikes_before(samples, width, n)
  }

  prove (u32(spikes) & ((u32(1) <<% 16) -% 1)).count_ones() == spikes.count_ones() by bits
}
