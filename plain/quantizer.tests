// Turns one sample into a narrow integer, its mantissa, and back. A mantissa stands for itself
// times 2 to the power of an exponent.

pub const sample_bits = 16

// The bits in a mantissa. With only one, a positive sample would have no positive value to take.
pub const min_width = 2
pub type Width = Int where min_width <= it <= sample_bits

pub const max_exponent = sample_bits - min_width
pub type Exponent = Int where 0 <= it <= max_exponent

// At this exponent the mantissas span all samples. At a higher one, some would stand for numbers
// that aren't samples.
pub fn top_exponent(width: Width) -> Exponent { sample_bits - width }

// Returns the mantissa whose value is nearest to the sample. A tie goes away from zero, since
// always rounding up would put a spur at 0 Hz.
pub fn mantissa_of(sample: i16, width: Width, exponent: Exponent) -> i16 {
  // The magnitude can be 32768, which only fits once it's negated.
  magnitude = rounded_magnitude(sample, width, exponent) >> exponent
  i16.wrap(if sample < 0 { 0 -% magnitude } else { magnitude })
}

// Returns what a sample comes back as.
pub fn restored(sample: i16, width: Width, exponent: Exponent) -> Int {
  Int(mantissa_of(sample, width, exponent)) << exponent
}

// Returns the square of how far a sample moves.
pub fn squared_error(sample: i16, width: Width, exponent: Exponent) -> u32 {
  lost = i32(magnitude_lost(sample, width, exponent))
  u32(lost * lost)
}

fn magnitude_lost(sample: i16, width: Width, exponent: Exponent) -> i16 {
  i16.wrap(sample.abs() -% rounded_magnitude(sample, width, exponent))
}

// This keeps to 16 bits, so that a loop over samples can do many at once.
fn rounded_magnitude(sample: i16, width: Width, exponent: Exponent) -> u16 {
  step = u16(1) << exponent
  limit = u16.wrap(1 << (width - 1 + exponent))
  nearest = (sample.abs() + (step >> 1)) & ~(step - 1)
  min(nearest, if sample < 0 { limit } else { limit -% step })
}

// Returns the lowest exponent at which all of a sample's high bits fit in a mantissa.
pub fn fitting_exponent(sample: i16, width: Width) -> Exponent {
  max(u64(sample ^ (sample >> 15)).bit_width() + 1 - width, 0)
}

// Returns the highest exponent that's of use to samples from `-peak - 1` to `peak`. That's one more
// than the fitting exponent if the peak would round up to a mantissa that doesn't fit.
pub fn highest_useful_exponent(peak: i16, width: Width) -> Exponent {
  require peak >= 0

  half_step = (1 << fitting_exponent(peak, width)) >> 1
  fitting_exponent(i16(min(Int(peak) + half_step, 32767)), width)
}
