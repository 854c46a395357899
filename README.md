# blockfloat
This Stet package packs a software radio's 16-bit I/Q samples into frames of a fixed size, so that they fit a link that can't carry them raw. It loses some precision, but it keeps sudden spikes from drowning the quiet signal around them.

Each block of 16 pairs shares an exponent, and each sample keeps a few bits. A frame's spare bits go wherever they remove the most squared error. They can *split* a block, so that each part has its own exponent, or pay for a *spike slot*, which holds one pair exactly.

## Packing and unpacking
In your program's folder, run `stet add PATH radio/blockfloat`, where PATH is this package's folder. Then save this as src/main.stet, and run it with `stet run src/main.stet`.

```stet
import radio/blockfloat { Format }

fn main() {
  // 256 pairs, which are 1,024 bytes raw, go in 416. Both ends of the link use the same format.
  format = Format(frame_bytes: 416, pairs: 256, width: 6)

  // Samples are interleaved: I, Q, I, Q and so on. This is a quiet signal with one spike.
  var samples = List.filled_by(format.frame_samples(), n => i16(n % 41 - 20))
  samples[100] = -32768
  samples[101] = 32767

  frames = format.pack(samples)
  received = format.unpack(frames)
  Console.print("{frames.size} bytes, exact: {received == samples}")  // 416 bytes, exact: true
}
```

| Call | What it does |
|-|-|
| `Format(frame_bytes, pairs, width)` | It describes a frame. `width` is the bits for each sample, from 2 to 16. If the frame is too small, the failure says what size would do. |
| `format.pack(samples)` | It returns frames, end to end. It fails if the samples don't fill whole frames, so hold the rest back or pad it with zeros. |
| `format.unpack(frames)` | It returns the samples. If any frame is bad it fails, without saying which. |
| `Packer(format)`, `packer.pack_frame(samples, edit frame)` | It packs one frame into your buffer. A `Packer` takes under 80 bytes for each pair of a frame, counted in whole groups of 128 pairs. |
| `format.unpack_frame(frame, edit samples)` | It unpacks one frame into your buffer. Use it to carry on after a bad frame. |

The last two panic if a buffer of your own is the wrong size. `pack` and `unpack` share their frames among the cores, with a `Packer` for each core that packs, and `STET_CORES` limits how many. Every other call stays on your thread.

These frames have no checksum, position or description of their format, so use link frames wherever one could be lost or damaged.

## Choosing a format
A format is written here as (bytes, pairs, width). A frame needs `2 * width` bits for each pair and 5 for each block, and `format.spare_bits()` is what remains. A split takes 10 of those, and a spike slot `38 - 2 * width`. About 10 spare bits for each block is a good start. `stet run demo/main.stet` prints what they're worth, as the signal-to-noise ratio of the quiet samples:

| Signal | (394, 256, 6), none spare | (416, 256, 6) | (458, 256, 7), none spare |
|-|-|-|-|
| No interference | 30.6 dB | 33.6 dB | 36.2 dB |
| Ignition spikes | 7.1 dB | 29.0 dB | 8.3 dB |
| Radar bursts | 14.2 dB | 27.8 dB | 18.4 dB |

The rate and the bound on error below hold in the *promised formats*. Those are (416, 256, 6), (1472, 1024, 4), (160, 64, 9), and 256 pairs of any width in 64 × width + 30 bytes.

Squared error is the packer's only measure, and that has some costs.
- **Loud noise can take a spike's bits,** if they save more error there.
- **A peak can be clipped far down.** If there's no slot or split for it, 32767 can come back as 4096 at a width of 2, or 12288 at a width of 3.
- **Clipping adds an offset, which is a spur at 0 Hz,** since samples can reach one step further down than up. The table gives it for Gaussian noise, as a share of the noise's RMS level.

| Width | 10 spare bits for each block | None spare | Noise that overloads the receiver |
|-|-|-|-|
| 2 | -4 to -5%, a spur of about -27 dB | -5 to -7% | about -20% |
| 3 | -0.5 to -0.8%, about -43 dB | -0.7 to -1.3% | about -9% |
| 4 | about -0.1%, or -60 dB | -0.1 to -0.2% | about -4% |

## Over a lossy link
A `Sender` takes buffers of any size, and makes *link frames*. Each is an ordinary frame and 12 more bytes, which hold its position in the stream, its count of pairs and a CRC-32. A `Receiver` turns them back into a stream, with zeros in place of what's lost.

```stet
import radio/blockfloat { LinkFormat, Receiver, Sender }

fn main() {
  // This carries what Format(416, 256, 6) does.
  format = LinkFormat(frame_bytes: 428, pairs: 256, width: 6)

  // 1,000 pairs come from the radio, 100 at a time. The flush sends the last 232.
  var sender = Sender(format), link = List<List<u8>>()
  buffer = List.filled_by(200, n => i16(n % 41 - 20))
  for _ in 0..10 { sender.send(buffer, frame => link.push(frame)) }
  sender.flush(frame => link.push(frame))

  _ = link.remove(1)  // The link loses a frame.

  var receiver = Receiver(format, limit: 100_000), recording = List<i16>()
  for frame in link {
    match receiver.receive(frame) {
      :jump(delivery) => Console.print("time jumps to pair {delivery.position}")
      :after_gap(delivery) => Console.print("{delivery.filled} pairs lost")  // 256 pairs lost
      :on_time(_) | :late | :damaged => {}
    }

    recording.extend(receiver.samples())  // Any zeros, and then the frame's samples.
  }

  Console.print("{recording.size / 2} pairs")  // 1000 pairs
}
```

| Call | What it does |
|-|-|
| `LinkFormat(frame_bytes, pairs, width)` | It describes a link frame, of at most 65,535 pairs. Its sizes include the 12 bytes, and `format.inner` is the `Format` inside. |
| `sender.send(samples, transmit)` | It calls `transmit` with each frame that the samples fill, and holds the rest. |
| `sender.flush(transmit)` | It sends the held pairs, if any, in a frame with a smaller count. The stream can go on. |
| `sender.skip(pairs, transmit)` | It flushes, and then moves the position past pairs that your radio lost. |
| `Receiver(format, limit)` | It makes a receiver, whose limit is from 0 to 16,777,216 pairs. That takes 4 bytes for each pair of the limit and of one frame, so up to about 64 MiB. |
| `receiver.totals` | It counts the frames that were `delivered`, `damaged` and `late`, the `jumps`, and the pairs `filled`. |
| `format.read(frame)` | It returns one frame's position and samples, without padding, or fails if it's damaged. It needs no receiver. |

A sender refuses half a pair, a negative skip, or anything that would pass 2^48 pairs. `transmit` only borrows its frame, and can't fail, so catch your link's failures inside it. A frame that you drop there is just a lost one.

`receiver.receive(frame)` compares a frame's position with `receiver.due`, which is 0 at first, and then the end of the last frame that was delivered. A `delivery` has the frame's `position`, its count of `pairs`, and how many pairs were `filled` before it.

| A frame that's | Is reported as | And `receiver.samples()` has |
|-|-|-|
| Wrong in its size, checksum, count or inner frame, or that ends past 2^48 | `:damaged` | Nothing |
| At the due position | `:on_time(delivery)` | Its samples |
| Beyond it by up to the limit | `:after_gap(delivery)` | Zeros for the missing pairs, and then its samples |
| Before it by up to the limit, as a repeat is | `:late` | Nothing |
| Further off, either way, as when the sender restarts | `:jump(delivery)` | Its samples, with no zeros |

Choose a limit that covers your longest outage, and the longest that a frame can be delayed.

### What a receiver can't know
- **It can't tell that the last frames were lost.** A gap only shows when a later frame comes. If a recording's length matters, send that some other way.
- **It can't tell that the sender restarted within the limit.** The new frames before the due position are dropped as late, and the rest carry on from the old samples, with no jump. Make a new receiver if you know of a restart.
- **It can't tell a repeat from beyond the limit from a restart.** That's a jump, and is delivered again. The next frame may then fill zeros over time that was already delivered, though nothing was lost.
- **It can't tell who made a frame.** The checksum misses about one in four billion randomly damaged frames, and anyone can forge it.

### Taking out your radio's offset
A direct-conversion radio adds a steady offset to I and to Q, which raises every block's exponent. After `sender.set_offset(i: 600, q: -400)`, the sender subtracts that from each pair, so (601, -402) arrives as (1, -2). In the format above, noise with an RMS level of 30 and that offset then comes back 32 dB above its error, and not 10.5 dB.

- The offset starts as (0, 0), and `sender.offset` has it. Each number is from -4,096 to 4,096, or the call fails with `BadOffset`.
- You can set it at any time. It replaces the last one, sends no frame, leaves the held pairs as they are, and lasts through flushes and skips.
- Nothing adds the offset back, and the frames don't say what it was.
- A corrected sample stops at -32768 or 32767, and that isn't reported. So with an offset of 600, anything from -32168 down becomes -32768, while a sample that your radio clipped at 32767 becomes 32167.

## Speed
In the promised formats, on one core with AVX2 or AVX-512, packing and unpacking do at least 20 million 16-bit samples a second. So do `receive` and `send`, given buffers of 100 pairs or more, with any offset. That's on quiet signals, and on pulses over a faint signal. The pulses can have any period, length and level, and be like noise, hold a steady level or be a keyed carrier.

The arithmetic is all on integers of up to 64 bits, in loops that the compiler vectorizes. Packing is the slow direction, and pulses that repeat within a block or two are its slowest signal. The table has the best of several tries of `pack_frame` on a 2.7 GHz Xeon, in millions of samples a second. The usual signals are bench/main.stet's four kinds, and the slowest pulses are those that bench/slowest.stet found.

| Format | AVX-512, usual | AVX-512, slowest pulses | AVX2, usual | AVX2, slowest pulses |
|-|-|-|-|-|
| (416, 256, 6) | 200 to 290 | 80 | 85 to 130 | 39 |
| (1472, 1024, 4) | 220 to 300 | 90 | 70 to 115 | 35 |
| (160, 64, 9) | 160 to 230 | 56 | 90 to 140 | 34 |
| 256 pairs in 64 × width + 30 bytes | 150 or more | 71 | 80 or more | 39 |
| (768, 256, 6), not promised | 90 to 110 | 45 | 45 to 60 | 22 |
| (52, 32, 6), not promised | 65 to 100 | 33 | 40 to 60 | 18 |
| (27, 16, 6), not promised | 45 to 55 | 21 | about 30 | 12 |
| (3, 1, 6), not promised | about 9 | 8 | about 5 | 3 |

- In the promised formats, `send` is about as fast on those pulses, and its lowest rate was 33. Each flush or skip that sends a frame costs about as much as a full one.
- In the first three, `unpack_frame` and `receive` do at least 1,200 with AVX-512, and 700 with AVX2. On four cores with AVX-512, `pack` does 400 to 710 on the usual signals.
- Packing slows as the spare bits grow, and in frames of under 128 pairs.
- A 2.1 GHz Xeon gave about three quarters of this one's rates, when both ran an earlier packer.
- **An x86-64 processor without AVX2 falls short.** Running that code, the slower Xeon and the earlier packer did 8 to 20 on the usual signals, and 5 or less on pulses. `unpack_frame` did about 200. No other kind of processor was measured.

## How near the best a frame is
The packer doesn't try every way to share the bits. A single frame that's short of slots can be several decibels from its best, and one more spare byte can make a frame worse.

In the promised formats, a stream of such pulses exceeds its least possible error by at most 0.25 dB, or an average of one unit for each frame if that's more.

The rate comes first, so a few streams miss that bound, but fewer than one in a hundred. Of 108,000 streams of 4,096 pairs that bench/misses.stet drew, 370 missed it, or 0.34%. **The worst miss was 2.65 dB above the least error,** and only three others were over 1 dB. Misses were commonest in (1472, 1024, 4), at 1.4% of its streams.

## What's proved
These hold for every format and every signal, whatever the packer has packed before.
- **The blocks always fit the frame.** Given buffers of the right size, `pack_frame` always ends, and never panics or allocates. When blocks trade bits, their fit is checked on every call, and a trade that didn't fit would be dropped.
- **Nothing wraps around or changes sign** between `pack_frame` and `unpack_frame`. A sample of at least a quarter of full scale never becomes zero.
- **A pair in a spike slot comes back exactly,** and any other sample as the nearest value that its exponent allows.
- **A frame decodes alone.** Whatever its bytes, `unpack_frame` ends, and doesn't panic or allocate, given a buffer of the right size. If it accepts the frame, each sample is just what its bits stand for.
- **`pack` returns exactly `frame_bytes` for each frame,** and refuses only a partial frame. Neither it nor `unpack` panics, unless memory runs out or the result is too large for a list.
- **A format, a link format or a limit is accepted** exactly when its numbers are in range and the samples fit.

These hold for a link, whatever either end has been given before.
- **Time never shifts without a reported jump,** among one sender's frames that arrive intact. One that's delivered gives just the zeros that are reported, and then its samples at their true position, rounded as above.
- **The receiver follows its table,** and its totals count what it reported.
- **No bytes crash the receiver,** even with a correct checksum. `receive` always ends, never allocates, and only panics if it has counted 2^63 frames.
- **The sender's frames are its stream, in order.** However the buffers are cut, each frame is made once it's full, or by a flush or a skip, with the right position, count, checksum and rounded samples.
- **Each pair is corrected once,** by the offset that was set when it was given, and keeps its position. Before it's rounded, a sample is the exact difference, or full scale if that doesn't fit. Only `set_offset` changes the offset, and it changes nothing else.
- **A sender refuses just the calls listed above,** and a refused call changes nothing.
- **The sender's calls always end, and never panic or allocate.**

The sender's rules are proved with a `transmit` that copies each frame to a buffer, and say nothing of what yours does. `stet add` warns of some guards, calls of `panic` and two loops, because it doesn't use these claims, which show that the loops end and rule out every panic but those named above.

## What's only tested
- **A good frame is accepted.** The proofs of what comes back assume that `unpack_frame` accepts what was packed.
- **The packer chooses well.** No proof says that a spike gets a slot, or how near the other samples come back. Tests against a slow model check these:
  - Taking any one split or slot out of a frame would raise its error, and each run of pairs has its best exponent. That's tried in frames of up to 2,049 pairs.
  - If any frame of its size could be exact, a frame is.
  - In a frame of up to 48 pairs, the unused bits couldn't pay for any block's best next step. If a block's choice isn't the best at any price for a bit, no choice of up to three splits and seven slots that it could pay for has less error. A larger frame may leave usable bits, to keep the rate.
  - The test signals' frames are within 0.25 dB of their least error on average. test/error.sh checks the share of misses on 3,600 drawn streams.
- **The rates hold.** test/speed.sh checks the 20 million with and without AVX-512, and compares packing on pulses with a fixed signal, so that a fast processor hides no great slowness. It wouldn't notice a small loss, so use bench/main.stet for that.
- **Frames are the same, byte for byte, as plain/ packs,** whatever was packed before, and damaged ones are refused alike.
- **`pack` and `unpack` give what the calls for one frame do,** on several cores too.
- **The frames that reach `transmit` are a slow model's,** byte for byte. So their padding is zeros, and how you cut your buffers changes nothing.
- **A link survives frames that are lost, repeated, reordered or damaged.** Each damaged one is noticed.
- **Taking out an offset gains what's said above,** and pulses stay within the bound on error once it's out.

## Where things are
| Files | What they hold |
|-|-|
| blockfloat.stet | This has all that you can import. Its top and block.stet's describe a frame's bits. |
| sender.stet, receiver.stet, link_frame.stet, offset.stet | These are the link. link_frame.stet's top describes a link frame's bytes. |
| planner.stet | It shares out a frame's spare bits, and lists its stages' files. |
| search.stet, viterbi.stet, menu.stet, choices.stet | These find and hold a block's splits and spikes, from the errors that errors.stet measures. |
| writer.stet, reader.stet | These write and read the blocks. |
| proved.stet, meaning.stet, link_meaning.stet, proofs/ | These have the claims that span several calls, what a frame's bits stand for, and the lemmas. |
| plain/, model.tests, link_model.tests | These are the slow versions that the tests compare with. |
| signals/, bench/, test/ | These have the made-up signals, the benchmarks, and the scripts that run optimized builds. |

Each .tests file is named for its module or its subject. To check a change, run `stet prove --thorough` and `stet test --thorough --scripts`. NOTES.md has the rules that must always hold.
