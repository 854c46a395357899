// Turns buffers of any size into link frames.
//
// Each call lends the frames that it finishes to `transmit`. That can't fail, since giving up
// partway through a buffer would drop the rest of it, and shift every later sample.

import ./blockfloat { Packer }
import ./link_frame { LinkFormat, Position, Span, max_stream_pairs, write_frame }
import ./link_meaning { is_frame_of }
import ./offset { BadOffset, Offset, correct, less_offset, offset_of }

// A call that's refused changes nothing.
pub type Refusal = half_a_pair | negative_skip(Int) | stream_too_long

Refusal is Shown {
  fn text(self) -> Text {
    match self {
      :half_a_pair => "a buffer has an odd number of samples, so it ends with half a pair"
      :negative_skip(pairs) => "a sender can't skip {pairs} pairs"
      :stream_too_long => "a stream can't have more than {max_stream_pairs} pairs"
    }
  }
}

pub type Sender {
  pub readonly format: LinkFormat,
  pub readonly offset: Offset = Offset { i: 0, q: 0 },
  packer: Packer,
  frame: List<u8>,

  // The next frame is at `start`, and the first `held` of its pairs are in `samples` so far.
  // Those are already corrected.
  start: Position = 0,
  held: Size = 0,
  samples: List<i16>,
}
  claim identical(@packer.format, @format.inner) and @frame.size == @format.frame_bytes()
  claim @samples.size == 2 * @format.inner.pairs and @held < @format.inner.pairs
  claim @start + @held <= max_stream_pairs

// The position of the next pair that it's given.
pub spec fn Sender.position(self) -> Int { @start + @held }

pub spec fn Sender.held_samples(self) -> [i16] { @samples[..2 * @held] }

pub fn Sender.new(format: LinkFormat) -> Sender {
  claim identical(result.format, format) and result.position() == 0 and result.held == 0
  claim result.offset == Offset { i: 0, q: 0 }

  Sender {
    format,
    packer: Packer(format.inner),
    frame: List.filled(format.frame_bytes(), u8(0)),
    samples: List.filled(format.inner.frame_samples(), i16(0)),
  }
}

// Sets what's subtracted from each pair that's given from now on. Each number is from -4096 to
// 4096.
pub fn Sender.set_offset(edit self, i: Int, q: Int) fails BadOffset {
  claim succeeds == (-4096 <= i <= 4096 and -4096 <= q <= 4096)
  claim if succeeds { @offset.i == i and @offset.q == q } else { @offset == old @offset }

  // The pairs that are held keep their values and their positions.
  claim identical(self, Sender { ..old self, offset: @offset })

  @offset = offset_of(i, q) else fail BadOffset { i, q }
}

// Takes the offset out of these samples, transmits each frame that they fill, and holds the rest.
pub fn Sender.send(edit self, samples: [i16], transmit: fn([u8])) fails Refusal {
  spec inner = (old self).format.inner
  spec stream = (old self).held_samples() + less_offset(samples, old @offset)

  claim fails == (samples.size % 2 != 0 or (old self).position() + samples.size / 2 > 1 << 48)
  claim if fails { identical(self, old self) and hand_over never called }

  // The frames are the stream, cut into full frames, and the rest of it is held.
  claim before hand_over(frame, _) {
    first = hand_over.calls.size * inner.pairs
    2 * (first + inner.pairs) <= stream.size
      and is_frame_of(
        frame,
        inner,
        old @start + first,
        stream[2 * first..2 * (first + inner.pairs)],
      )
  }

  claim if succeeds {
    @start == old @start + hand_over.calls.size * inner.pairs
      and @position() == (old self).position() + samples.size / 2
      and @held_samples() == stream[stream.size - 2 * @held..]
  }

  claim identical(@format, old @format) and @offset == old @offset

  if samples.size % 2 != 0 { fail :half_a_pair }
  if not @has_room_for(samples.size / 2) { fail :stream_too_long }

  var rest = samples
  while rest.size >= @samples.size - 2 * @held {
    invariant @start == old @start + hand_over.calls.size * inner.pairs
    invariant @held_samples() + less_offset(rest, @offset) == stream[2 * (@start - old @start)..]

    missing = @samples.size - 2 * @held
    correct(rest[..missing], @offset, edit @samples[2 * @held..])
    rest = rest[missing..]
    @finish_frame(@format.inner.pairs, transmit)
  }

  correct(rest, @offset, edit @samples[2 * @held..2 * @held + rest.size])
  @held += rest.size / 2
}

// Transmits the pairs that are held, if any, in a frame with a smaller count. The stream can go on.
pub fn Sender.flush(edit self, transmit: fn([u8])) {
  claim hand_over.calls.size == if old @held == 0 { 0 } else { 1 }
  claim before hand_over(frame, _) {
    is_frame_of(frame, (old self).format.inner, old @start, (old self).held_samples())
  }

  claim @held == 0 and @position() == (old self).position() and identical(@format, old @format)
  claim @offset == old @offset

  if @held == 0 { return }
  @samples[2 * @held..].fill(0)
  @finish_frame(@held, transmit)
}

// Flushes, and then moves the position past pairs that the radio lost.
pub fn Sender.skip(edit self, pairs: Int, transmit: fn([u8])) fails Refusal {
  claim fails == (pairs < 0 or (old self).position() + pairs > 1 << 48)
  claim if fails { identical(self, old self) and hand_over never called }
  claim if succeeds {
    hand_over.calls.size == if old @held == 0 { 0 } else { 1 }
  }

  claim before hand_over(frame, _) {
    is_frame_of(frame, (old self).format.inner, old @start, (old self).held_samples())
  }

  claim if succeeds { @held == 0 and @position() == (old self).position() + pairs }
  claim identical(@format, old @format) and @offset == old @offset

  if pairs < 0 { fail :negative_skip(pairs) }
  if not @has_room_for(pairs) { fail :stream_too_long }

  @flush(transmit)
  @start += pairs
}

fn Sender.has_room_for(self, pairs: Int) -> Bool { pairs <= max_stream_pairs - @start - @held }

// Transmits `samples`, which has this many pairs before any padding, and starts the next frame.
fn Sender.finish_frame(edit self, pairs: Size, transmit: fn([u8])) {
  write_frame(edit @packer, Span { position: @start, pairs }, @samples, edit @frame)
  @start += pairs
  @held = 0
  hand_over(@frame, transmit)
}

// A claim can't name a closure's calls, so every frame leaves through this.
fn hand_over(frame: [u8], transmit: fn([u8])) { transmit(frame) }
