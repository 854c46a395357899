# Notes

## Open questions
- **Must pulses that could be all but exact also be within 0.25 dB of their least error?** They
  aren't here. Of bench/floor.stet's pulses and formats, two miss it. Level 500 at a width of 11 has
  a squared error of 2,858 in 262,144 samples, where 2,494 is possible (0.6 dB), and level 4,000 at a
  width of 14 has 197, where 145 is possible (1.3 dB). The others are within 0.14 dB. The alternative
  is to share the bits out exactly, which would be far slower.

## What must always hold
1. Every frame is exactly the size that I configured, whatever the signal does.
2. A frame decodes alone. Losing or damaging one costs me no other, and no bytes crash my receiver.
3. A spike slot or a split is used only when it lowers the frame's squared error. Take any one away,
   choose the exponents afresh, and the frame is worse.
4. A pair in a spike slot comes back exactly, and doesn't drown the quiet samples around it.
5. No sample wraps around or comes back with the opposite sign, not even -32768 or 32767. A quiet
   sample that rounds to zero hasn't changed sign.
6. My link keeps up with my radio when interference overloads it, with or without AVX-512. On one
   core with only AVX2, all four calls do at least 20 million 16-bit samples a second, on quiet
   signals and on pulses from faint to clipping. That's in (416, 256, 6), (1472, 1024, 4) and
   (160, 64, 9), as (bytes, pairs, width), and with 256 pairs of any width in 64 × width + 30 bytes.
7. Speed isn't bought with error. On those pulses, a stream stays within 0.25 dB of the least error
   that its format allows, apart from the open question above.
8. A signal packs to the same bytes on every processor, and frames that an earlier version packed
   still unpack to the same samples.

## Other rules
- A frame needn't be the best possible one, and one more spare byte needn't make it better.
- Squared error is the only measure, so loud noise may outbid a spike for a frame's spare bits.
- The arithmetic is all on integers, in loops that the compiler may vectorize.
- A sample that's halfway between two values rounds away from zero, so rounding adds no offset.
- A peak is clipped, with its sign kept, as far as lowers its block's squared error. That may add an
  offset.
- A spike is a pair. Its slot goes to whichever pair saves the most error, which needn't be loud.
- Spare bits that no split or spike uses are zero.
- A frame is refused as damaged if an exponent is too high for the width, if a split or spike is out
  of order or outside its block, if its blocks overrun it, or if an unused bit is set.
- When `unpack_frame` refuses a damaged frame, it may already have overwritten some of the samples.
