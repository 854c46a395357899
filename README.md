# blockfloat
Packs a software radio's 16-bit I/Q samples into frames of a fixed size, for a link that can't carry them raw. Each block of 16 pairs shares an exponent, and each sample keeps a few bits. A frame's spare bits go wherever they remove the most squared error: on *splitting* a block, so that each part has its own exponent, or on a *spike slot*, which holds one pair exactly and keeps it from raising its neighbors' exponent.

Add it to a program with `stet add PATH radio/blockfloat`.

```stet
import radio/blockfloat { Format }

fn main() {
  // 256 pairs, which are 1,024 bytes raw, go in 416. Both ends of the link use the same format.
  format = Format(frame_bytes: 416, pairs: 256, width: 6)

  // Samples are interleaved: I, Q, I, Q and so on. This is a quiet signal with one spike.
  var samples = List.filled_by(format.frame_samples(), n => i16(n % 41 - 20))
  samples[100] = -32768
  samples[101] = 32767

  frames = format.pack(samples)
  received = format.unpack(frames)
  Console.print("{frames.size} bytes, exact: {received == samples}")  // 416 bytes, exact: true
}
```

| Call | What it does |
|-|-|
| `Format(frame_bytes, pairs, width)` | Describes a frame. `width` is the bits for each sample, from 2 to 16. If the frame is too small, the failure says what size would do. |
| `format.pack(samples)` | Returns frames, end to end. It fails if the samples don't fill whole frames, so hold the rest back or pad it with zeros. |
| `format.unpack(frames)` | Returns the samples. If any frame is bad it fails, without saying which. |
| `Packer(format)`, `packer.pack_frame(samples, edit frame)` | Packs one frame into your buffer, with no allocation. |
| `format.unpack_frame(frame, edit samples)` | Unpacks one frame into your buffer, with no allocation. Use it to carry on after a bad frame. |

Passing one of the last two a buffer of your own that's the wrong size is a panic. A frame has no checksum, sequence number or description of its format, so those are left to the link. Its bits are described at the top of blockfloat.stet and block.stet.

## Choosing a format
A frame needs `2 * width` bits for each pair and 5 for each block, and `format.spare_bits()` is what remains. A split takes 10 of those, and a spike slot `38 - 2 * width`. About 10 spare bits for each block is a good start. demo/main.stet prints what they're worth, as the signal-to-noise ratio of the quiet samples:

| 256 pairs | 6 bits in 394 bytes, none spare | 6 bits in 416 bytes | 7 bits in 458 bytes, none spare |
|-|-|-|-|
| No interference | 30.6 dB | 33.6 dB | 36.2 dB |
| Ignition spikes | 7.1 dB | 29.0 dB | 8.3 dB |
| Radar bursts | 14.2 dB | 27.9 dB | 18.4 dB |

Before you pick a narrow width, know that the packer clips whatever lowers the squared error.
- **A peak can be clipped far down.** If there's no slot or split for it, 32767 can come back as 4096 at a width of 2, or 12288 at a width of 3.
- **Clipping adds an offset, which is a spur at 0 Hz,** since mantissas reach one step further down than up. This is its size on Gaussian noise, as a share of the noise's RMS level:

| Width | 10 spare bits for each block | None spare | Noise that overloads the receiver |
|-|-|-|-|
| 2 | -4 to -5%, a spur of about -27 dB | -5 to -7% | about -20% |
| 3 | -0.5 to -0.8%, about -43 dB | -0.7 to -1.3% | about -9% |
| 4 | about -0.1%, or -60 dB | -0.1 to -0.2% | about -4% |

## Speed
The package uses only integers of up to 64 bits, and no intrinsics, but its loops are written for the compiler to vectorize. `pack` and `unpack` share their frames among the cores, and `STET_CORES` limits how many. `pack_frame` and `unpack_frame` stay on the caller's thread. The frames are the same on any number of cores.

bench/main.stet (build it with `stet build bench/main.stet`) gave these on four cores of a 2.1 GHz Xeon with AVX-512, in millions of 16-bit samples a second. Each range covers four kinds of signal, of 50 million samples each.

| Format | `pack_frame` | `unpack_frame` | `pack` | `unpack` |
|-|-|-|-|-|
| 256 pairs of 6 bits in 416 bytes | 170 to 210 | 1,400 to 1,700 | 550 to 660 | 2,800 to 2,900 |
| 1,024 pairs of 4 bits in 1,472 bytes | 160 to 210 | 900 to 1,000 | 580 to 640 | 2,200 to 2,400 |
| 64 pairs of 9 bits in 160 bytes | 110 to 150 | 1,200 to 1,300 | 380 to 510 | 2,400 to 2,700 |

On one core with only AVX2 (build with `--no-avx512`), packing does 45 to 90 there, and unpacking 500 to 950.

Short pulses that keep jumping between faint and full scale are the slowest signal to pack. These are the rates of `pack_frame` on the shorter signals of bench/floor.stet, first on its four kinds and then on the slowest of its pulses:

| Format | AVX-512 | AVX-512, slowest pulses | AVX2 | AVX2, slowest pulses |
|-|-|-|-|-|
| 256 pairs of 6 bits in 416 bytes | 150 to 210 | 110 | 65 to 80 | 45 |
| 1,024 pairs of 4 bits in 1,472 bytes | 150 to 210 | 90 | 55 to 80 | 38 |
| 64 pairs of 9 bits in 160 bytes | 130 to 190 | 75 | 60 to 85 | 33 |
| 256 pairs of any width, in 64 × width + 30 bytes | 150 or more | 90 | 65 or more | 39 |
| 256 pairs of 6 bits in 768 bytes | 75 to 95 | 50 | 35 to 50 | 25 |
| 32 pairs of 6 bits in 52 bytes | 70 to 85 | 43 | 45 to 55 | 24 |
| 16 pairs of 6 bits in 27 bytes | 50 to 60 | 32 | about 33 | 20 |
| One pair of 6 bits in 3 bytes | about 9 | 9 | about 4 | 4 |

- Only the first four rows are promised 20 million or more, and only with AVX2 or AVX-512.
- Packing slows as the spare bits grow. Blocks are searched eight at a time, so a frame of under 128 pairs also packs more slowly for its size.
- An x86-64 processor without AVX2 falls short. When the same machine was made to run that code, in the first three formats, `pack_frame` did 8 to 20, or 5 on the slowest pulses, and `unpack_frame` about 200. No other kind of processor was measured.

A `Packer` takes under 80 bytes for each pair of a frame, counted in whole groups of 128 pairs. `pack` has one for each core that's at work.

## What's proved
These hold for every format and every signal, whatever the packer has packed before.
- **The blocks fit the frame.** The auction sells no more bits than there are, and no block is written with more than it bought. So `pack_frame`, given buffers of the right size, never panics, and it always ends.
- **A spike comes back exactly, and nothing wraps around or changes sign.** If `unpack_frame` accepts what `pack_frame` wrote, a pair in a spike slot is the pair that was sent, and any other sample is the nearest value that its exponent allows. None has the opposite sign, and one of at least a quarter of full scale never becomes zero. proved.stet has these claims. That the frame is accepted is only tested, and so is how near a sample comes back, since the proofs allow any exponent that can't wrap it.
- **A frame decodes alone.** No bytes can make `unpack_frame` panic or loop forever. If it accepts them, each sample is just what its bits stand for, and no exponent is high enough to wrap one around. meaning.stet says what the bits stand for.
- `pack` refuses only a partial frame, and returns exactly `frame_bytes` for each frame. Neither it nor `unpack` panics, unless memory runs out or the result is too large for a list.
- Neither `pack_frame` nor `unpack_frame` allocates.
- A format is accepted exactly when its numbers are in range and its samples fit.

`stet add` still counts some guards, calls of `panic` and a loop, since it doesn't use these claims. The proofs show that the loop ends and the others never panic, apart from a buffer of the wrong size and a result that's too large.

## What's only tested
- The receiver accepts every frame that's packed, at each length of the last block too.
- Taking any one split or spike slot out of a frame, and choosing the exponents afresh, would raise its error, and each run has its best exponent. This is compared with a slow model, on generated signals and formats, in frames of up to 2,049 pairs. The proofs say that a choice is charged and written correctly, and not that it's a good one.
- If any frame of its size could be exact, a frame is. So spikes cost a quiet signal nothing if it fits the width and there are slots for them all. But bits go where they save the most error, so loud noise elsewhere in a frame can take them from a spike.
- The bits that a frame leaves unused couldn't pay for any block's best next step.
- All four calls do at least 20 million samples a second, on four kinds of signal and on pulses from faint to clipping, in the first three formats above and with 256 pairs of any width in 64 × width + 30 bytes. test/speed.sh checks that in two optimized builds: with the machine's widest vectors, and on one core without AVX-512. It wouldn't notice a smaller loss of speed, so use the benchmark for that.
- Every frame is the same, byte for byte, as the one that the plain version in plain/ packs, and a frame unpacks to the same samples or is refused by both. This is compared on generated signals, formats and damage. It's also what shows that the searches which are skipped for blocks that clip would have found nothing.
- The stream calls, on several cores, give what the frame calls do.
- A frame is the same whatever was packed before it.
- On average, the test signals' frames are within 0.25 dB of the least error that their format allows. The sharing of bits among blocks is greedy, so a single frame that's short of slots can be far from its best: the worst that a search found was 10 dB. One more spare byte can also make a frame worse.
- A stream of pulses, from faint to clipping, exceeds its least error by no more than 0.25 dB, or an average of one unit of squared error for each frame, whichever is more.
