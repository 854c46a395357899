// Checks that the built package packs, unpacks, sends and receives tens of millions of samples a
// second, on each kind of signal and in each format for which README.md promises that.

import blockfloat { Format, LinkFormat, Offset, Packer, Receiver, Sender }
import random
import ../signals/basics { off_center, with_offset }
import ../signals/pulses { Pulses, noisy, steady }
import ../signals/recording { Part }
import ../bench/timing { pack_frames, rate_of, send_all }
import ./promised { promised_formats }

// This is the fewest that can be called tens.
const min_millions = 20.0

// Other work on the machine can slow any one try, so a call only has to be fast enough in one.
const max_tries = 200
const max_pulse_tries = 2000
const recording_pairs = 1 << 17

// A usual offset, and the largest in each direction.
const offsets = [
  Offset { i: 600, q: -400 },
  Offset { i: -4096, q: -4096 },
  Offset { i: 4096, q: 4096 },
]

data TooSlow { why: Text }

fn check_rate<E>(title: Str, tries: Int, call: fn() fails E) {
  var best = 0.0
  for _ in 0..tries {
    best = max(best, rate_of(recording_pairs, call))
    if best >= min_millions { return }
  }

  fail TooSlow { why: "{title} only did {best.to_fixed(1)} million samples a second" }
}

fn check_calls(format: Format, sent: [i16], signal: Str, tries: Int) {
  title = "on {signal} in ({format.frame_bytes}, {format.pairs}, {format.width})"
  var frames = format.pack(sent), received = copy sent, packer = Packer(format)
  check_rate("pack_frame, {title},", tries, () => pack_frames(edit packer, sent, edit frames))

  check_rate("unpack_frame, {title},", tries, () => {
    for n, frame in frames.chunks(format.frame_bytes) {
      format.unpack_frame(frame, edit received.chunk(n, format.frame_samples()))
    }
  })

  check_rate("pack, {title},", tries, () => { frames = format.pack(sent) })
  check_rate("unpack, {title},", tries, () => { received = format.unpack(frames) })

  link = LinkFormat(format.frame_bytes + 12, format.pairs, format.width)
  check_link(link, sent, Offset { i: 0, q: 0 }, "{title} plus 12 bytes", tries)
  for offset in offsets {
    named = "{title} plus 12 bytes, with the offset ({offset.i}, {offset.q})"
    check_link(link, with_offset(sent, offset.i, offset.q), offset, named, tries)
    check_link(link, sent, offset, "{named} that the radio doesn't have", tries)
  }
}

fn check_link(format: LinkFormat, sent: [i16], offset: Offset, title: Str, tries: Int) {
  var frames = List<u8>(), received = List<i16>()
  check_rate("send, {title},", tries, () => {
    var sender = Sender(format)
    sender.set_offset(offset.i, offset.q)
    send_all(edit sender, sent, edit frames)
  })

  check_rate("receive, {title},", tries, () => {
    var receiver = Receiver(format, 1000)
    received.clear()
    for frame in frames.chunks(format.frame_bytes()) {
      _ = receiver.receive(frame)
      received.extend(receiver.samples())
    }
  })

  corrected = with_offset(sent, -offset.i, -offset.q)
  if received != format.inner.unpack(format.inner.pack(corrected)) {
    panic("the link that was timed {title} didn't carry the signal")
  }
}

fn check_formats(sent: [i16], signal: Str, tries: Int) {
  for format in promised_formats() { check_calls(format, sent, signal, tries) }
}

// A fast processor passes the checks above with slow code. So a call is also timed by turns with
// this, which is to pack the square pulses in (416, 256, 6), and has to reach a share of its rate
// as well as the floor.
type Control { packer: Packer, sent: List<i16>, frames: List<u8> }

// One slow turn of the control would let a slow call pass.
const min_turns = 2

fn Control.new(pairs: Size) -> Control {
  (format, sent) = (Format(416, 256, 6), pulses.square.listen(pairs))
  Control { packer: Packer(format), frames: format.pack(sent), sent }
}

fn Control.check_pace<E>(edit self, title: Str, share: F64, call: fn() fails E) {
  var own = 0.0, best = 0.0
  for turn in 1..=max_pulse_tries {
    own = max(own, rate_of(@sent.size / 2, () => pack_frames(edit @packer, @sent, edit @frames)))
    best = max(best, rate_of(@sent.size / 2, call))
    if turn >= min_turns and best >= max(share * own, min_millions) { return }
  }

  fail TooSlow {
    why: "{title} only did {best.to_fixed(1)} million samples a second, against {own.to_fixed(1)}",
  }
}

fn Control.check_packing(edit self, format: Format, signal: Pulses, share: F64) {
  sent = signal.listen(@sent.size / 2)
  title = "on {signal} in ({format.frame_bytes}, {format.pairs}, {format.width})"
  var frames = format.pack(sent), packer = Packer(format)
  @check_pace("pack_frame, {title},", share, () => pack_frames(edit packer, sent, edit frames))

  var sender = Sender(LinkFormat(format.frame_bytes + 12, format.pairs, format.width))
  @check_pace("send, {title} plus 12 bytes,", share, () => send_all(edit sender, sent, edit frames))
}

// A block of these has a large error, and little to gain from a search.
fn check_steady_pulses() {
  var control = Control(recording_pairs)
  for (signal, format) in [
    (steady(16, 12, 25_000, 0), Format(416, 256, 6)),
    (steady(16, 12, 25_000, 0), Format(1472, 1024, 4)),
    (steady(10, 9, 20_000, 0), Format(350, 256, 5)),
    (steady(10, 9, 20_000, 0), Format(158, 256, 2)),
    (steady(10, 5, 20_000, 20_000), Format(158, 256, 2)),
  ] {
    control.check_packing(format, signal, 0.6)
    check_formats(signal.listen(recording_pairs), "{signal}", max_pulse_tries)
  }
}

// No pulses, in any promised format, may have under this share of the square pulses' rate.
const least_share = 0.3

fn check_drawn_pulses() {
  var control = Control(8192), rng = random.new(1)
  for format in promised_formats() {
    for _ in 0..300 {
      control.check_packing(format, pulses.any_pulses(edit rng), least_share)
    }
  }
}

// bench/slowest.stet found that in these, block after block haggles for nothing.
fn check_haggling_pulses() {
  var control = Control(recording_pairs)
  control.check_packing(Format(416, 256, 6), steady(24, 12, -63_635, 0), 0.35)
  control.check_packing(Format(1472, 1024, 4), steady(8, 5, 0, -70_319), 0.35)
}

// Only packing and sending depend on how the bits are shared out.
fn check_sharing(sent: [i16], signal: Str) {
  for format in promised_formats() {
    title = "on {signal} in ({format.frame_bytes}, {format.pairs}, {format.width})"
    var frames = format.pack(sent), packer = Packer(format)
    check_rate(
      "pack_frame, {title},",
      max_pulse_tries,
      () => pack_frames(edit packer, sent, edit frames),
    )

    var sender = Sender(LinkFormat(format.frame_bytes + 12, format.pairs, format.width))
    check_rate(
      "send, {title} plus 12 bytes,",
      max_pulse_tries,
      () => send_all(edit sender, sent, edit frames),
    )
  }
}

// These need trades to keep the bound on error, which mustn't cost them the rate.
fn check_trading_pulses() {
  for signal in [
    noisy(128, 4, 200),
    noisy(128, 3, 200),
    noisy(40, 1, 10),
    noisy(64, 8, 1),
    steady(256, 7, 17_500, 0),
    steady(291, 6, 40_000, -40_000),
    steady(204, 8, 40_000, 0),
  ] {
    check_sharing(signal.listen(recording_pairs), "{signal}")
  }

  for level in [200, 10_000] {
    check_sharing(pulses.scattered(F64(level), recording_pairs), "pulses of level {level}")
  }
}

fn main() {
  check_haggling_pulses()
  check_drawn_pulses()
  check_steady_pulses()
  check_trading_pulses()
  check_formats(pulses.keyed_carrier.listen(recording_pairs), "a keyed carrier", max_pulse_tries)

  for part in Part.all {
    check_formats(recording.listen(part, recording_pairs), part.description, max_tries)
  }

  check_formats(off_center(recording_pairs), "a faint signal with an offset", max_tries)

  // The loudest of these clip nearly every sample of a pulse.
  for level in [500, 4000, 16_000, 64_000, 1_000_000] {
    sent = pulses.scattered(F64(level), recording_pairs)
    check_formats(sent, "pulses of level {level}", max_pulse_tries)
  }

  check_formats(pulses.square.listen(recording_pairs), "square pulses", max_pulse_tries)
}
