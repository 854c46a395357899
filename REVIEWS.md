# Reviews

## 2027-01-07, of commit 0394e4e
Formats are (bytes, pairs, width).

### Bug: streams of pulses have more error than rule 7 allows
NOTES.md's rule 7 and README.md say that, in the promised formats, a stream of pulses from faint to
clipping exceeds its least squared error by at most 0.25 dB, or one unit for each frame. Ordinary
short pulses get twice the least error, in the README's own format.

**Input.** In *pulses (p, d, g)*, pair n, from 0, is loud if n mod p is under d. A loud pair is
I = g × ((37n mod 1001) − 500) and Q = g × ((91n mod 997) − 498), each clipped to 16 bits. Any other
is ((7n mod 41) − 20, (11n mod 37) − 18). So (10, 5, 200) is the benchmark's square pulses. Pack and
unpack the first 4,096 pairs. The last two rows use bench/recording.stet instead.

**Right answer.** At most "Allowed", which is rule 7 applied to the least error. That's the sum of
model.tests' `best_frame_error` over the frames. A separate model in C agreed on the first four rows.

| Signal | Format | Least | Allowed | The program's | Above the least |
|-|-|-|-|-|-|
| Pulses (128, 4, 200) | (416, 256, 6) | 4,917,380 | 5,208,753 | 10,118,678 | 3.1 dB |
| Pulses (128, 3, 200) | (350, 256, 5) | 9,780,963 | 10,360,521 | 22,380,927 | 3.6 dB |
| Pulses (40, 1, 10) | (416, 256, 6) | 4,516 | 4,783 | 8,801 | 2.9 dB |
| Pulses (64, 8, 1) | (160, 64, 9) | 28 | 92 | 167 | 7.8 dB |
| `recording.pulses(200.0, 1 << 17)` | (160, 64, 9) | 29,968 | 32,016 | 33,248 | 0.45 dB |
| `recording.pulses(10000.0, 1 << 17)` | (990, 256, 15) | 9,405 | 9,962 | 10,551 | 0.50 dB |

- It doesn't average out. Over 131,072 pairs, the first row is 282,810,773 against 145,773,292, or 2.9 dB.
- It isn't rare. 1,231 of 10,584 periodic streams broke the bound, and so did 114 of 1,656 drawn ones.
- If rule 7 means only the benchmark's kind of pulses, the last two rows still break it. They differ
  from the tested ones only in their level.

### Known gaps, for the owner to decide
Each does what README.md says. The last two are in the link format (428, 256, 6).
- **Taking out an offset can clip, unreported.** With the offset (600, −400), both (−32768, 32767) and
  (−32168, 32367) arrive as (−32768, 32767), even at a width of 16. And (32767, −32768), which the
  radio clipped, arrives as (32167, −32368), so a listener who looks for full scale misses it.
- **A restart within the limit silently joins two recordings.** With the example's limit of 100,000,
  send 100 frames, and then 150 from a new sender. The new stream's first 25,600 pairs are dropped as
  late, and the rest follow the old samples as on time, with no jump and nothing filled.
- **One old repeat adds zeros for pairs that weren't lost.** With a limit of 1,000, give frames 0, 1,
  2, 3, 0 and 4. The repeat is a jump, but frame 4 then comes after a "gap" of 768 pairs. So the
  example's loop records 2,304 pairs of a stream of 1,280.

### Tried, with no bug found
- 364,800 frames of 1 to 5,000 pairs, at every width, against a separate reader and model in C. The
  signals had extremes, ties, repeated blocks and values at the edges of exponents. No sign changed,
  every slot was exact, every split and slot paid, and the bytes were the same with AVX-512 and
  without. Up to 100 pairs, each frame that could be exact was. The worst single frame was 12 dB above
  its best, where README.md has seen 10.
- 400 runs of sends, flushes, skips and offsets, some refused and some near 2^48, against a model in
  Python that uses zlib's CRC. Their 6,042 frames were then lost, repeated, reordered, flipped and cut
  short. As many forged frames with right checksums crashed nothing.
- The speed of `pack_frame` and `send` on one core without AVX-512, on 64 signals in each promised
  format. The slowest did over 30 million samples a second. Frames of up to 2^20 pairs did 25 or more.
- README.md's three examples, from a new project, and the most extreme Ints as sizes, limits, skips
  and offsets.

## 2027-01-07, of commit c625abe
The code is as it was for the review above, so its bug and its gaps still stand.

### Bug: packing and sending fall behind on pulses of a steady level
NOTES.md's rules 6 and 11 and README.md promise 20 million samples a second on one core with only
AVX2, on pulses from faint to clipping. The benchmark's pulses are all like noise. Pulses that hold
their level, as a keyed carrier's do, get 12 to 18 million, also in the README's own format. A radio
that runs at the promised rate would lose samples for as long as they last.

**Input.** 131,072 pairs. In *steady (p, d, a, b)*, pair n, from 0, is ((7n mod 41) − 20,
(11n mod 37) − 18), with (a, b) added if n mod p is under d. The *carrier* is Gaussian noise with an
RMS level of 10, with 30,000 × (cos 0.7n, sin 0.7n) added if n mod 16 is under 12. Nothing clips.
Build a caller with `--no-avx512`, run it with `STET_CORES=1`, and time it as bench/floor.stet does.

**Right answer.** 20 or more in every cell.

**What it did.** These are millions of samples a second from `pack_frame`, as the best of 1,000
tries, or of 100 for the carrier. `pack`, and `send` in buffers of 100 pairs with 12 bytes added to
the format, were within 0.3 of each bold number.

| Signal | (416, 256, 6) | (1472, 1024, 4) | (350, 256, 5) | (158, 256, 2) |
|-|-|-|-|-|
| Steady (16, 12, 25000, 0) | **15.4** | **15.0** | **14.2** | 79.2 |
| Steady (10, 9, 20000, 0) | 90.0 | **15.4** | **14.3** | **12.4** |
| Steady (10, 5, 20000, 20000) | 98.9 | **18.5** | **17.1** | **14.7** |
| The carrier | 24.2 | **17.8** | 22.8 | 79.6 |
| The benchmark's square pulses, to compare | 73.1 | 48.4 | 68.5 | 59.7 |

- The machine wasn't slow. The last row is from the same run, and is above README.md's rates for its
  slowest pulses, which are 45, 38 and 39. So those aren't the slowest, by a factor of about three.
- It isn't the build or the length. A release was no faster, and one frame of 2^24 pairs of such
  pulses, at a width of 2, did about 10 million even with AVX-512.
- With AVX-512, the bold cells did 25 to 38, which keeps the promise, though README.md gives 90 or
  more for the slowest pulses. No signal that was tried stayed under 20 in (160, 64, 9).

### Tried, with no bug found
- Rule 8 across versions. 60,000 frames from each of commits 25ea13f, 12f9b9a and 7ee1be2 unpack
  today to the samples that they gave then.
- Rule 8 across targets. 3,000 drawn links, with ties, offsets and skips, gave the same frames and
  samples with AVX-512, without it, in development and `--min` builds, in JavaScript and in Wasm. A
  build for ARM compiles. Neither it nor the code for x86-64 without AVX2 was run.
- Frames of 101 to 9,000 pairs, against a separate model in C. All 6,000 that could just be exact
  were. In 48,000 with fewer bits, each block had the least error for the bits that it held, and the
  unused bits couldn't pay for any block's best next step.
- 3 million frames made by hand, with up to 31 marks in a block, marks out of order or past the end,
  exponents that are too high, overruns and stray bits. With AVX-512 and without, `unpack_frame`
  accepted just the 2.2 million that the model did, and gave its samples.
- From a new project: 4,000 frames over loopback UDP, written from inside `transmit`; the stream calls
  from 64 tasks, on 1, 3 and 4 cores; and a stream whose first, middle and last frames are damaged.
- README.md's table of clipping offsets, at 18 levels, and a `Packer`'s memory, which was 72 bytes for
  each pair at the narrowest width. `stet release` of the package passes.
