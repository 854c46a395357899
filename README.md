# blockfloat
Packs a software radio's 16-bit I/Q samples into frames of a fixed size, for a link that can't carry them raw. Each block of 16 pairs shares an exponent, and each sample keeps a few bits. A frame's spare bits go wherever they remove the most squared error: on *splitting* a block, so that each part has its own exponent, or on a *spike slot*, which holds one pair exactly and keeps it from raising its neighbors' exponent.

Add it to a program with `stet add PATH radio/blockfloat`.

```stet
import radio/blockfloat { Format }

fn main() {
  // 256 pairs, which are 1,024 bytes raw, go in 416. Both ends of the link use the same format.
  format = Format(frame_bytes: 416, pairs: 256, width: 6)

  // Samples are interleaved: I, Q, I, Q and so on. This is a quiet signal with one spike.
  var samples = List.filled_by(format.frame_samples(), n => i16(n % 41 - 20))
  samples[100] = -32768
  samples[101] = 32767

  frames = format.pack(samples)
  received = format.unpack(frames)
  Console.print("{frames.size} bytes, exact: {received == samples}")  // 416 bytes, exact: true
}
```

| Call | What it does |
|-|-|
| `Format(frame_bytes, pairs, width)` | Describes a frame. `width` is the bits for each sample, from 2 to 16. If the frame is too small, the failure says what size would do. |
| `format.pack(samples)` | Returns frames, end to end. It fails if the samples don't fill whole frames, so hold the rest back or pad it with zeros. |
| `format.unpack(frames)` | Returns the samples. If any frame is bad it fails, without saying which. |
| `Packer(format)`, `packer.pack_frame(samples, edit frame)` | Packs one frame into your buffer, with no allocation. |
| `format.unpack_frame(frame, edit samples)` | Unpacks one frame into your buffer, with no allocation. Use it to carry on after a bad frame. |

Passing one of the last two a buffer of your own that's the wrong size is a panic. These frames have no checksum, position or description of their format, so use link frames wherever one could be lost or damaged. Their bits are described at the top of blockfloat.stet and block.stet.

## Over a lossy link
A `Sender` takes buffers of any size, and makes *link frames*. Each is an ordinary frame and 12 more bytes, which hold its position in the stream, its count of pairs and a CRC-32. A `Receiver` turns them back into a stream, with zeros in place of what's lost.

```stet
import radio/blockfloat { LinkFormat, Receiver, Sender }

fn main() {
  // This carries what Format(416, 256, 6) does. Both ends of the link use the same format.
  format = LinkFormat(frame_bytes: 428, pairs: 256, width: 6)

  // 1,000 pairs come from the radio, 100 at a time. The flush sends the last 232.
  var sender = Sender(format), link = List<List<u8>>()
  buffer = List.filled_by(200, n => i16(n % 41 - 20))
  for _ in 0..10 { sender.send(buffer, frame => link.push(frame)) }
  sender.flush(frame => link.push(frame))

  _ = link.remove(1)  // The link loses a frame.

  var receiver = Receiver(format, limit: 100_000), recording = List<i16>()
  for frame in link {
    match receiver.receive(frame) {
      :jump(delivery) => Console.print("time jumps to pair {delivery.position}")
      :after_gap(delivery) => Console.print("{delivery.filled} pairs lost")  // 256 pairs lost
      :on_time(_) | :late | :damaged => {}
    }

    recording.extend(receiver.samples())  // Any zeros, and then the frame's samples.
  }

  Console.print("{recording.size / 2} pairs")  // 1000 pairs
}
```

| Call | What it does |
|-|-|
| `LinkFormat(frame_bytes, pairs, width)` | Describes a link frame, of at most 65,535 pairs. It's refused as a `Format` is, and the size that it suggests includes the 12 bytes. `format.inner` is the `Format` inside. |
| `Sender(format)`, `sender.send(samples, transmit)` | Calls `transmit` with each frame that the samples fill, and holds the rest. |
| `sender.flush(transmit)` | Sends the held pairs, if any, in a frame with a smaller count. The stream can go on. |
| `sender.skip(pairs, transmit)` | Flushes, and then moves the position past pairs that your radio lost. |
| `sender.set_offset(i, q)` | Sets what's subtracted from each pair that you send afterward. See below. |
| `Receiver(format, limit)`, `receiver.receive(frame)` | Takes one frame, and says what became of it. The limit is from 0 to 16,777,216 pairs. |
| `receiver.samples()` | Returns what that frame delivered, which may be nothing. |
| `receiver.totals` | Counts the frames that were `delivered`, `damaged` and `late`, the `jumps`, and the pairs `filled`. |
| `format.read(frame)` | Returns one frame's position and its samples, without padding, or fails if it's damaged. It needs no receiver. |

Half a pair, a negative skip, or anything that would pass 2^48 pairs is refused, and changes nothing. `transmit` only borrows its frame, and can't fail, so catch your link's failures inside it. A frame that you drop there is just a lost one. A link frame's bytes are described at the top of link_frame.stet.

Position 0 is due first, and afterward the end of the last frame that was delivered. That's `receiver.due`.

| A frame that's | Is reported as | And delivers |
|-|-|-|
| Wrong in its size, checksum, count or inner frame, or that ends past 2^48 | `:damaged` | Nothing |
| At the due position | `:on_time(delivery)` | Its samples |
| Beyond it by up to the limit | `:after_gap(delivery)` | Zeros for the missing pairs, and then its samples |
| Before it by up to the limit, as a repeat is | `:late` | Nothing |
| Further off, either way, as when the sender restarts | `:jump(delivery)` | Its samples, with no zeros |

A `delivery` has the frame's `position`, its count of `pairs`, and how many pairs were `filled` before it.

Choose a limit that covers your longest outage, and the longest that a frame can be delayed. A repeat from further back is a jump, and is delivered again. Both ends allocate only when they're made, and a receiver takes 4 bytes for each pair of its limit and of one frame, so up to about 64 MiB at the largest limit.

### Taking out your radio's offset
A direct-conversion radio adds a steady offset to I, and another to Q. That raises every block's exponent, so the bits go to the offset and not to the signal. If you know yours, have the sender subtract it:

```stet
import radio/blockfloat { LinkFormat, Sender }

fn main() {
  format = LinkFormat(frame_bytes: 428, pairs: 256, width: 6)
  var sender = Sender(format), link = List<List<u8>>()

  sender.set_offset(i: 600, q: -400)
  sender.send([601, -402, 603, -404], frame => link.push(frame))
  sender.flush(frame => link.push(frame))

  Console.print("{format.read(link[0]).samples}")  // [1, -2, 3, -4]
}
```

In that format, noise with an RMS level of 30 and that offset comes back 10.5 dB above its error. With the offset taken out it's 32 dB, as if the radio had none. The fainter your signal is beside its offset, the more you gain.

- The offset starts as (0, 0), and `sender.offset` has it. Each number is from -4,096 to 4,096. If either isn't, the call fails with `BadOffset`, and both stay as they were.
- Set it at any time, as when you retune. It replaces the last one, sends no frame, leaves the held pairs as they are, and lasts through flushes and skips.
- The corrected pairs are the stream. Nothing adds the offset back, and the frames don't say what it was. Padding and the pairs that a receiver fills are still zeros.
- A corrected sample that would pass full scale stops at -32768 or 32767, and that isn't reported. So with an offset of 600, anything from -32168 down becomes -32768, while a sample that your radio clipped at 32767 becomes 32167.

### What a receiver can't know
- **That the last frames were lost.** A gap only shows when a later frame comes, so the recording just ends early. If its length matters, send that some other way.
- **That the sender restarted within the limit.** If the new stream's frames are no further than the limit from what's due, they look like the old stream's. Those before it are dropped as late, and the rest carry on from the old samples, with no jump. Make a new receiver if you know of a restart.
- **That a frame from beyond the limit is a repeat.** It looks like a restart, so it's a jump, and is delivered again. The next frame may then fill zeros over time that was already delivered. With 256 pairs in a frame and a limit of 1,000, give it frames at 0, 256, 512, 768, 0 and 1,024. The fifth is a jump, and the last comes after 768 pairs of zeros, though none were lost.
- **Who made a frame.** The checksum misses about one in four billion randomly damaged frames, and anyone can forge it.

## Choosing a format
A frame needs `2 * width` bits for each pair and 5 for each block, and `format.spare_bits()` is what remains. A split takes 10 of those, and a spike slot `38 - 2 * width`. About 10 spare bits for each block is a good start. demo/main.stet prints what they're worth, as the signal-to-noise ratio of the quiet samples:

| 256 pairs | 6 bits in 394 bytes, none spare | 6 bits in 416 bytes | 7 bits in 458 bytes, none spare |
|-|-|-|-|
| No interference | 30.6 dB | 33.6 dB | 36.2 dB |
| Ignition spikes | 7.1 dB | 29.0 dB | 8.3 dB |
| Radar bursts | 14.2 dB | 27.8 dB | 18.4 dB |

Before you pick a narrow width, know that the packer clips whatever lowers the squared error.
- **A peak can be clipped far down.** If there's no slot or split for it, 32767 can come back as 4096 at a width of 2, or 12288 at a width of 3.
- **Clipping adds an offset, which is a spur at 0 Hz,** since mantissas reach one step further down than up. This is its size on Gaussian noise, as a share of the noise's RMS level:

| Width | 10 spare bits for each block | None spare | Noise that overloads the receiver |
|-|-|-|-|
| 2 | -4 to -5%, a spur of about -27 dB | -5 to -7% | about -20% |
| 3 | -0.5 to -0.8%, about -43 dB | -0.7 to -1.3% | about -9% |
| 4 | about -0.1%, or -60 dB | -0.1 to -0.2% | about -4% |

## Speed
Packing and unpacking use only integers of up to 64 bits, and no intrinsics, but their loops are written for the compiler to vectorize. `pack` and `unpack` share their frames among the cores, and `STET_CORES` limits how many. `pack_frame` and `unpack_frame` stay on the caller's thread. The frames are the same on any number of cores.

bench/main.stet (build it with `stet build bench/main.stet`) gave these on four cores of a 2.7 GHz Xeon with AVX-512, in millions of 16-bit samples a second. Each range covers four kinds of signal, of 50 million samples each. Every rate in this section is the best of several tries. A 2.1 GHz Xeon gave about three quarters as much as this one, when both ran an earlier packer.

| Format | `pack_frame` | `unpack_frame` | `pack` | `unpack` |
|-|-|-|-|-|
| 256 pairs of 6 bits in 416 bytes | 190 to 260 | 1,900 to 2,200 | 570 to 700 | 2,300 to 2,700 |
| 1,024 pairs of 4 bits in 1,472 bytes | 210 to 280 | 1,200 to 1,400 | 570 to 710 | 1,600 to 2,100 |
| 64 pairs of 9 bits in 160 bytes | 130 to 160 | 1,300 to 1,700 | 400 to 490 | 1,600 to 2,200 |

On one core with only AVX2 (build with `--no-avx512`), packing does 65 to 115 there, and unpacking 700 to 1,300.

Pulses that repeat within a block or two are the slowest signal to pack. bench/slowest.stet searches for the slowest in each format, among pulses of any period, length and level that are like noise, hold a steady level, or are a keyed carrier. These are the rates of `pack_frame` on 131,072 pairs, first of the benchmark's four kinds and then of the slowest pulses that were found:

| Format | AVX-512 | AVX-512, slowest pulses | AVX2 | AVX2, slowest pulses |
|-|-|-|-|-|
| 256 pairs of 6 bits in 416 bytes | 200 to 290 | 80 | 85 to 130 | 39 |
| 1,024 pairs of 4 bits in 1,472 bytes | 220 to 300 | 90 | 70 to 115 | 35 |
| 64 pairs of 9 bits in 160 bytes | 160 to 230 | 56 | 90 to 140 | 34 |
| 256 pairs of any width, in 64 × width + 30 bytes | 150 or more | 71 | 80 or more | 39 |
| 256 pairs of 6 bits in 768 bytes | 90 to 110 | 45 | 45 to 60 | 22 |
| 32 pairs of 6 bits in 52 bytes | 65 to 100 | 33 | 40 to 60 | 18 |
| 16 pairs of 6 bits in 27 bytes | 45 to 55 | 21 | about 30 | 12 |
| One pair of 6 bits in 3 bytes | about 9 | 8 | about 5 | 3 |

- Only the first four rows are promised 20 million or more, and only with AVX2 or AVX-512.
- Packing slows as the spare bits grow. Blocks are searched eight at a time, so a frame of under 128 pairs also packs more slowly for its size.
- An x86-64 processor without AVX2 falls short. When a 2.1 GHz Xeon was made to run that code, with an earlier packer, `pack_frame` did 8 to 20 on the four kinds in the first three formats, and 5 or less on pulses. `unpack_frame` did about 200. No other kind of processor was measured.

A sender and a receiver stay on the caller's thread too, and use std's CRC-32. These are the rates of `send` on the slowest pulses that were found, in buffers of 100 pairs, and the slowest of `receive` on the four kinds and on several pulses. Subtracting an offset takes too little time to show in them. Each flush or skip that sends a frame costs about as much as a full one.

| Link format | `send`, AVX-512 | `receive`, AVX-512 | `send`, AVX2 | `receive`, AVX2 |
|-|-|-|-|-|
| 256 pairs of 6 bits in 428 bytes | 80 | 1,900 | 39 | 1,000 |
| 1,024 pairs of 4 bits in 1,484 bytes | 90 | 1,200 | 34 | 700 |
| 64 pairs of 9 bits in 172 bytes | 56 | 1,300 | 33 | 720 |
| 256 pairs of any width, in 64 × width + 42 bytes | 71 | 1,400 | 39 | 880 |

A `Packer` takes under 80 bytes for each pair of a frame, counted in whole groups of 128 pairs. `pack` has one for each core that's at work.

## What's proved
These hold for every format and every signal, whatever the packer has packed before.
- **The blocks always fit the frame.** Given buffers of the right size, `pack_frame` always ends, and never panics or allocates. When blocks trade bits, their fit is checked on every call, and a trade that didn't fit would be dropped.
- **Nothing wraps around or changes sign** between `pack_frame` and `unpack_frame`. A sample of at least a quarter of full scale never becomes zero.
- **A pair in a spike slot comes back exactly,** and any other sample as the nearest value that its exponent allows. That the packer chooses its slots and exponents well is only tested. So no proof says that a spike gets a slot, or how near the other samples come back.
- **A frame decodes alone.** Whatever its bytes, `unpack_frame` ends, and doesn't panic or allocate, given a buffer of the right size. If it accepts the frame, each sample is just what its bits stand for.
- **`pack` returns exactly `frame_bytes` for each frame,** and refuses only a partial frame. Neither it nor `unpack` panics, unless memory runs out or the result is too large for a list. That they give the same frames and samples as `pack_frame` and `unpack_frame` is only tested.
- **A format, a link format or a limit is accepted** exactly when its numbers are in range and the samples fit.

These hold for a link, whatever either end has been given before.
- **Time never shifts without a reported jump,** among one sender's frames. When a frame that arrived intact is delivered, you get just the zeros that are reported, and then its samples at their true position, rounded as above. A frame that's late or damaged delivers nothing, and leaves what's due unchanged. This doesn't cover a restart, or damage that the checksum misses: see "What a receiver can't know".
- **The receiver follows its table,** and its totals count what it reported. A frame is damaged exactly when its size, checksum, count or end is wrong, or `unpack_frame` refuses its inner frame.
- **No bytes crash the receiver,** even with a correct checksum. `receive` always ends, never allocates, and only panics if it has counted 2^63 frames.
- **The sender's frames are its stream, in order.** However the buffers are cut, each frame is made once it's full, with the right position, count, checksum and rounded samples. A flush or a skip makes a frame of just the held pairs. The last step, which passes each frame to your `transmit`, is only tested.
- **A send or a skip that's refused changes nothing.** It's refused exactly when it has half a pair, is a negative skip, or would pass 2^48 pairs.
- **Each pair is corrected once, by the offset that was set when it was given,** and keeps its position. Before it's rounded, a corrected sample is the exact difference, or full scale if that doesn't fit. An offset of (0, 0) changes no sample.
- **Only `set_offset` changes the offset,** and it changes nothing else. It's refused exactly when a number is out of range.
- **The sender's calls always end, and never panic or allocate.**

Two gaps apply to several of these.
- No proof says that a good frame is accepted. The rules on what comes back hold if `unpack_frame` accepts the frame, and that it does is only tested.
- The sender's rules are proved with a `transmit` that copies each frame to a buffer. They say nothing of what yours does, such as panic or allocate.

proved.stet has the claims that span several calls, and meaning.stet and link_meaning.stet say what a frame's bits stand for. `stet add` warns of some guards, calls of `panic` and two loops, because it doesn't use these claims. The proofs show that those loops end, and rule out every panic but the ones named above.

## What's only tested
- `unpack_frame` accepts every frame that's packed, at each length of the last block too, and so a `Receiver` accepts every frame that a `Sender` makes.
- A link frame is the same, byte for byte, as a slow model's. That shows that its padding is zeros with any offset, that an offset of (0, 0) changes no byte, and that how the buffers are cut never does.
- Over a link that loses, repeats, reorders and damages frames, each damaged one is noticed, and each sample is what packing and unpacking gives at its position, or a reported zero.
- Taking any one split or spike slot out of a frame, and choosing the exponents afresh, would raise its error, and each run has its best exponent. This is compared with a slow model, on generated signals and formats, in frames of up to 2,049 pairs. The proofs say that a choice is charged and written correctly, and not that it's a good one.
- If any frame of its size could be exact, a frame is. So spikes cost a quiet signal nothing if it fits the width and there are slots for them all. But bits go where they save the most error, so loud noise elsewhere in a frame can take them from a spike.
- In a frame of up to 48 pairs, the bits that are left unused couldn't pay for the best next step of any block that hasn't traded. In a larger frame, the packer may also stop looking for a use for them, to keep its rate.
- All four calls do at least 20 million samples a second, on four kinds of signal and on pulses of each kind from faint to clipping, in the first three formats above and with 256 pairs of any width in 64 × width + 30 bytes. So do `send`, given buffers of 100 pairs, and `receive`, in those formats with 12 bytes added, with no offset and with (600, -400), (-4096, -4096) and (4096, 4096). test/speed.sh checks that in two optimized builds: with the machine's widest vectors, and on one core without AVX-512.
- `pack_frame` and `send` keep that rate on 300 drawn streams of pulses in each of those formats. So that a fast processor hides no slowness, the script also times them by turns with one fixed signal, and they have to reach 30% of its rate, or 60% on five streams of steady pulses. It wouldn't notice a smaller loss of speed, so use the benchmark for that.
- Every frame is the same, byte for byte, as the one that the plain version in plain/ packs, and a frame unpacks to the same samples or is refused by both. This is compared on generated signals, formats and damage. It's also what shows that the searches which are skipped for blocks that clip, or hold a steady level, would have found nothing.
- The stream calls, on several cores, give what the frame calls do.
- A frame is the same whatever was packed before it.
- On average, the test signals' frames are within 0.25 dB of the least error that their format allows. Not every way to share the bits among blocks is tried, so a single frame that's short of slots can be several decibels from its best. One more spare byte can also make a frame worse.
- In the promised formats, a stream of pulses over a faint signal exceeds its least error by no more than 0.25 dB, or an average of one unit of squared error for each frame, whichever is more. That's for pulses of any period, length and level, whether they're like noise, hold a steady level, or are a keyed carrier. A few levels are also tested with those offsets taken out.
- The rate comes first, so a few streams miss that bound, but fewer than one in a hundred that are drawn. Of 108,000 drawn streams of 4,096 pairs, spread evenly over the formats, 370 missed it, or 0.34%. **The worst miss was 2.65 dB above the least error,** and only three others were over 1 dB. Misses were commonest with 1,024 pairs of 4 bits, at 1.4% of that format's streams. bench/misses.stet draws them, and test/error.sh checks the share on the first 3,600.
- The benchmark's four kinds of signal have no more error than an earlier version gave them, in its three formats.
- What taking out an offset gains.
