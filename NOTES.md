# Notes

## Open questions
- **Must a frame be the best possible one?** SPEC.md asks that each choice is weighed by its squared
  error, and that a slot is used only when it helps. It doesn't ask for the optimum, and the search
  doesn't promise it: speed came first. A frame that's short of slots can have ten times the error
  of the best one, and one more spare byte can double a frame's error. The alternative is to share
  the bits out exactly, which would be far slower.
- **Should a spike's quiet neighbors come before the frame's total error?** They don't here. With
  256 pairs of 6 bits in 416 bytes, where three quarters of a frame is noise at a level of 2,000,
  that noise outbids a spike of -32768 in the quiet quarter, which then drowns the samples beside
  it. The alternative is to weigh each error against the level of its own samples.
- **How far may a peak be clipped?** As far as lowers the block's error. With no slot for it, 32767
  can come back as 4096 at a width of 2, or 12288 at a width of 3. And since mantissas reach one step
  further down than up, clipping adds an offset, which is a spur at 0 Hz: about -4% of the noise's
  level at a width of 2, -0.7% at 3 and -0.1% at 4. The alternatives are never to clip a peak by
  more than a step, and to leave the lowest mantissa unused. Each would add squared error.
- **Is "tens of millions of samples" counted in pairs?** Here it's counted in 16-bit samples, two to
  a pair. "Tens" is taken as at least 20 million.
- **In which formats, and on which processors, must that speed hold?** Here it's the formats in
  README.md's table of speeds, and with AVX-512, frames of 256 pairs of any width. On one core,
  packing can fall short in frames of 32 pairs or fewer, and with only AVX2 on pulses that clip.
  README.md has the rates. Meeting it there would take a search that tries fewer choices.
- **Is vector code "ordinary word arithmetic"?** Here it is. The source has only loops over
  integers, which the compiler vectorizes where the processor allows.
- **Is a spike one sample or a pair?** A pair here, since interference hits I and Q together.
- **Does a value that rounds to zero "change sign"?** Not here, for a quiet sample. The extreme
  values never become zero either.

## What must always hold
1. Every frame is exactly the size that I configured, whatever the signal does.
2. A frame decodes alone. Losing or damaging one costs me no other, and no bytes crash my receiver.
3. A spike slot or a split is used only when it lowers the frame's squared error. Take any one away,
   choose the exponents afresh, and the frame is worse.
4. A pair in a spike slot comes back exactly, and doesn't drown the quiet samples around it.
5. No sample wraps around or comes back with the opposite sign, not even -32768 or 32767.
6. Packing and unpacking keep up with tens of millions of samples a second, in integer arithmetic.

## Other rules
- A sample that's halfway between two values rounds away from zero, so rounding adds no offset.
- A block's peak is clipped, with its sign kept, if that lowers the block's squared error.
- A spike slot goes to whichever pair saves the most error, which needn't be a loud one.
- Spare bits that no split or spike uses are zero.
- A frame is refused as damaged if an exponent is too high for the width, if a split or spike is out
  of order or outside its block, if its blocks overrun it, or if an unused bit is set.
- When `unpack_frame` refuses a damaged frame, it may already have overwritten some of the samples.
