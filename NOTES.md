# Notes

## Open questions
None.

## What must always hold
1. Every frame is exactly the size that I configured, whatever the signal does.
2. A frame decodes alone, so losing or damaging one costs me no other. No bytes crash the code that
   unpacks or receives, even with a correct checksum.
3. A spike slot or a split is used only when it lowers the frame's squared error. Take any one away,
   choose the exponents afresh, and the frame is worse.
4. A pair in a spike slot comes back exactly, and doesn't drown the quiet samples around it.
5. No sample wraps around or comes back with the opposite sign, not even -32768 or 32767. A quiet
   sample that rounds to zero hasn't changed sign. On a link, it's the corrected sample's sign.
6. My link keeps up with my radio when interference overloads it, with or without AVX-512. On one
   core with only AVX2, the four calls that pack and unpack do at least 20 million 16-bit samples a
   second. So do both ends of a link, given buffers of 100 pairs or more, and with any offset.
   - That's on quiet signals and on all pulses over a faint signal: of any period, length and level,
     and whether they're like noise, hold a steady level, or are a keyed carrier.
   - It's in (416, 256, 6), (1472, 1024, 4) and (160, 64, 9), as (bytes, pairs, width), and with 256
     pairs of any width in 64 × width + 30 bytes. A link's frames have 12 bytes more.
7. On those pulses, in those formats, a stream's squared error may exceed the least that its format
   allows by 0.25 dB, or by an average of one unit for each frame, whichever is more. Where pulses
   can't have both this bound and rule 6's rate, the rate comes first, but fewer than one in a
   hundred drawn streams may miss the bound.
8. A signal packs to the same bytes on every processor. Another version of the packer may choose
   other bytes, but frames that an earlier version packed still unpack to the same samples.
9. On a link, whatever is lost, repeated, reordered or refused as damaged, every sample that I
   receive is at its true position, or is a zero reported as filled. Time never shifts without a
   reported jump.
10. How I cut my buffers never changes the link frames, and a call that's refused changes nothing.
11. Neither end's memory grows with the stream, and I can run both without allocating for each frame.
12. A link's stream is the corrected pairs. Each pair is corrected just once, by the offset that was
    set when I gave it, and keeps its position, so the offset (0, 0) changes no byte. A corrected
    sample that would pass 16 bits stops at -32768 or 32767, and that isn't reported. Padding and the
    pairs that a receiver fills are zeros.

## Other rules
- A sample that's halfway between two values rounds away from zero, so rounding adds no offset.
- A spike slot goes to whichever pair saves the most error, which needn't be loud.
- Spare bits that no split or spike uses are zero.
- A frame is refused as damaged if an exponent is too high for the width, if a split or spike is out
  of order or outside its block, if its blocks overrun it, or if an unused bit is set.
- When `unpack_frame` refuses a damaged frame, it may already have overwritten some of the samples.
- A link frame that's damaged counts as damaged wherever it says it is, and never as late or a jump.
- What a link frame holds beyond its count of pairs is ignored, even if it isn't zeros.
- A jump counts as a frame delivered too. The pairs that it passes over don't count as filled.
- The pairs that a sender holds count toward a stream's 2^48.
