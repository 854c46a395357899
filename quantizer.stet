// Turns one sample into a narrow integer, its mantissa, and back. A mantissa stands for itself
// times 2 to the power of an exponent.

must not panic

pub const sample_bits = 16
type Sample = Int where -32768 <= it <= 32767

// The bits in a mantissa. With only one, a positive sample would have no positive value to take.
pub const min_width = 2
pub type Width = Int where min_width <= it <= sample_bits

// This is all that an exponent's four bits can hold.
pub type Exponent = Int where 0 <= it <= 15

// At this exponent the mantissas span all samples. At a higher one, some would stand for numbers
// that aren't samples.
pub fn top_exponent(width: Width) -> Exponent { sample_bits - width }

// Returns the mantissa whose value is nearest to the sample. A tie goes away from zero, since
// always rounding up would put a spur at 0 Hz.
pub inline fn mantissa_of(sample: i16, width: Width, exponent: Exponent) -> i16 {
  claim if exponent <= top_exponent(width) { fits(result, width) } by bits

  // This keeps to 16 bits, so that a loop over samples can do many at once. A sum that saturates
  // would have been clipped anyway.
  half_step = i16.wrap(((u16(1) << exponent) +% u16.wrap(sample >> 15)) >> 1)
  highest = i16((1 << (width - 1)) - 1)
  max(min(sample.saturating_add(half_step) >> exponent, highest), ~highest)
}

// Returns what a sample comes back as.
pub inline fn restored(sample: i16, width: Width, exponent: Exponent) -> Int {
  Int(mantissa_of(sample, width, exponent)) << exponent
}

// Returns a sample's mantissa, and how much lower it comes back.
pub inline fn rounded_with_loss(sample: i16, width: Width, exponent: Exponent) -> (i16, i16) {
  claim result.0 == mantissa_of(sample, width, exponent)
  claim if exponent <= top_exponent(width) {
    result.1 == sample - restored(sample, width, exponent)
  } by bits

  mantissa = mantissa_of(sample, width, exponent)
  (mantissa, sample -% (mantissa <<% exponent))
}

pub spec fn squared_error(sample: i16, width: Width, exponent: Exponent) -> Int {
  square(sample - restored(sample, width, exponent))
}

pub spec fn square(number: Int) -> Int { number * number }

// Returns how much nearer to zero a sample comes back, which is negative if it's further.
pub inline fn magnitude_lost(sample: i16, width: Width, exponent: Exponent) -> i16 {
  i16.wrap(sample.abs() -% rounded_magnitude(sample, width, exponent))
}

// This keeps to 16 bits, so that a loop over samples can do many at once. The lemmas below show
// that nothing is lost by that, up to the top exponent.
inline fn rounded_magnitude(sample: i16, width: Width, exponent: Exponent) -> u16 {
  step = u16(1) << exponent
  limit = step <<% (width - 1)
  nearest = (sample.abs() + (step >> 1)) & ~(step - 1)
  min(nearest, if sample < 0 { limit } else { limit -% step })
}

// Returns the lowest exponent at which all of a sample's high bits fit in a mantissa.
pub inline fn fitting_exponent(sample: Sample, width: Width) -> Exponent {
  claim result <= top_exponent(width)
  claim fits(sample >> result, width) by bits
  claim result == 0 or not fits(sample >> (result - 1), width) by bits

  max(u64(sample ^ (sample >> 15)).bit_width() + 1 - width, 0)
}

// Returns the highest exponent that's of use to samples from `-peak - 1` to `peak`. That's one more
// than the fitting exponent if the peak would round up to a mantissa that doesn't fit.
pub inline fn highest_useful_exponent(peak: Sample, width: Width) -> Exponent {
  require peak >= 0

  half_step = (1 << fitting_exponent(peak, width)) >> 1
  fitting_exponent(min(peak + half_step, 32767), width)
}

pub spec fn fits(mantissa: Int, width: Width) -> Bool {
  -(1 << (width - 1)) <= mantissa < 1 << (width - 1)
}

pub proof fn never_wraps_or_changes_sign(sample: i16, width: Width, exponent: Exponent) {
  require exponent <= top_exponent(width)

  spec back = restored(sample, width, exponent)
  claim -32768 <= back <= 32767 by bits
  claim if sample >= 0 { back >= 0 } by bits
  claim if sample <= 0 { back <= 0 } by bits

  // The loudest samples don't fade to zero either.
  claim if sample >= 8192 { back > 0 } by bits
  claim if sample <= -8192 { back < 0 } by bits
}

pub proof fn no_mantissa_is_nearer(sample: i16, width: Width, exponent: Exponent, other: i16) {
  require exponent <= top_exponent(width), fits(other, width)

  spec error = restored(sample, width, exponent) - sample
  spec other_error = (Int(other) << exponent) - sample
  claim max(error, -error) <= max(other_error, -other_error) by bits
}

pub proof fn the_measured_error_is_the_real_one(sample: i16, width: Width, exponent: Exponent) {
  require exponent <= top_exponent(width)

  spec error = sample - restored(sample, width, exponent)
  claim magnitude_lost(sample, width, exponent) == if sample < 0 { -error } else { error } by bits
}

pub proof fn an_error_is_bounded(sample: i16, width: Width, exponent: Exponent) {
  require exponent <= top_exponent(width)

  claim squared_error(sample, width, exponent) <= 1 << 30

  never_wraps_or_changes_sign(sample, width, exponent)
}

// A higher exponent's values are all multiples of this one's step, so none of them can be nearer.
pub proof fn nothing_is_clipped(sample: i16, peak: i16, width: Width) {
  require peak >= 0, -Int(peak) - 1 <= sample <= peak

  spec exponent = highest_useful_exponent(peak, width)
  spec error = restored(sample, width, exponent) - sample
  claim exponent == top_exponent(width) or 2 * max(error, -error) <= 1 << exponent by bits
}
