// Packs a software radio's 16-bit I/Q samples into frames of a fixed size.
//
// Samples are interleaved, as radios deliver them: I, Q, I, Q and so on. A frame is its blocks, one
// after another, and then zero bits up to its size. Each block has 16 pairs, except that the last
// may have fewer. block.stet has a block's fields.

pub module

import parallel
import ./bit_stream { has_only_zeros_from }
import ./block { Blocks, block_pairs, header_bits }
import ./link_frame
import ./meaning { carries, holds_blocks }
import ./offset
import ./planner { Planner }
import ./quantizer { min_width, sample_bits }
import ./reader
import ./receiver
import ./sender
import ./writer

pub type Width = quantizer.Width

// These carry a stream of any length over a link that may lose, repeat or damage frames.
pub type LinkFormat = link_frame.LinkFormat
pub type Position = link_frame.Position
pub type Excerpt = link_frame.Excerpt
pub type DamagedFrame = link_frame.DamagedFrame
pub type Sender = sender.Sender
pub type Refusal = sender.Refusal
pub type Offset = offset.Offset
pub type BadOffset = offset.BadOffset
pub type Receiver = receiver.Receiver
pub type Limit = receiver.Limit
pub type BadLimit = receiver.BadLimit
pub type Arrival = receiver.Arrival
pub type Delivery = receiver.Delivery
pub type Totals = receiver.Totals

// What both ends of a link have to agree on, since a frame doesn't say.
pub type Format {
  pub readonly frame_bytes: Size,
  pub readonly pairs: Size,
  pub readonly width: Width,
} where pairs > 0 and plain_bits(pairs, width) <= 8 * frame_bytes

// `too_small` has the fewest bytes that would do.
pub type BadFormat = bad_frame_bytes(Int) | bad_pairs(Int) | bad_width(Int) | too_small(Int)

BadFormat is Shown {
  fn text(self) -> Text {
    match self {
      :bad_frame_bytes(bytes) => "a frame can't have {bytes} bytes"
      :bad_pairs(pairs) => "a frame can't have {pairs} pairs"
      :bad_width(width) => "a sample can have {min_width} to {sample_bits} bits, and not {width}"
      :too_small(needed) => "those pairs need a frame of at least {needed} bytes"
    }
  }
}

// The samples don't fill a whole number of frames. This many are left over.
pub data PartialFrame { samples: Size }

PartialFrame is Shown {
  fn text(self) -> Text {
    "{@samples} samples are left over after the last whole frame"
  }
}

// There's no checksum, so other damage gives wrong samples and no failure.
pub type BadFrame = wrong_size(Size) | damaged

BadFrame is Shown {
  fn text(self) -> Text {
    match self {
      :wrong_size(bytes) => "a frame of {bytes} bytes isn't the format's size"
      :damaged => "a frame is damaged, or is of another format"
    }
  }
}

// Each frame has `frame_bytes` bytes and holds `pairs` pairs, with `width` bits for each sample.
// The bits that remain pay for splits and spike slots.
pub fn Format.new(frame_bytes: Int, pairs: Int, width: Int) -> Format fails BadFormat {
  spec has_room = 2 * pairs * width + 5 * ((pairs + 15) / 16) <= 8 * frame_bytes
  spec are_sizes = 1 <= pairs <= 1 << 56 and frame_bytes <= 1 << 56

  claim succeeds == (are_sizes and 2 <= width <= 16 and has_room)
  claim if succeeds {
    result.frame_bytes == frame_bytes and result.pairs == pairs and result.width == width
  }

  size = Size.of(frame_bytes) else fail :bad_frame_bytes(frame_bytes)
  count = Size.of(pairs) else fail :bad_pairs(pairs)
  if count == 0 { fail :bad_pairs(pairs) }
  bits = Width.of(width) else fail :bad_width(width)

  needed = plain_bits(count, bits).ceil_div(8)
  if size < needed { fail :too_small(needed) }
  Format { frame_bytes: size, pairs: count, width: bits }
}

// How many samples a frame holds, which is two for each pair.
pub fn Format.frame_samples(self) -> Int { 2 * @pairs }

// How many bits each frame has for splits and spike slots.
pub fn Format.spare_bits(self) -> Int { 8 * @frame_bytes - plain_bits(@pairs, @width) }

// The bits in a frame that has no split and no spike.
fn plain_bits(pairs: Size, width: Width) -> Int {
  2 * pairs * width + pairs.ceil_div(block_pairs) * header_bits
}

// The stream calls share their frames among the cores in batches. Small batches keep a core that
// starts late from holding up the rest, but each batch that's packed needs a new packer.
const min_batch_pairs = 2048
const max_batches = 256

// Returns the frames in each batch, for a stream of this many.
fn Format.batch_frames(self, count: Size) -> Int {
  claim 0 < result <= max(count, 1)

  min(max(min_batch_pairs.ceil_div(@pairs), count.ceil_div(max_batches)), max(count, 1))
}

// Returns room for `count` frames of `size` items each. It panics if no list could hold that many.
fn room_for<T: Plain>(count: Size, size: Int, zero: T) -> List<T> {
  claim result.size == count * size

  total = count * size
  if not (0 <= total <= 1 << 48) { panic("the result is too large for a list") }
  List.filled(total, zero)
}

// Packs samples into frames, and returns those end to end.
pub fn Format.pack(self, samples: [i16]) -> List<u8> fails PartialFrame {
  claim fails == (samples.size % (2 * @pairs) != 0)
  claim if succeeds { result.size == samples.size / (2 * @pairs) * @frame_bytes }
  claim never panics except [room_for]

  frame_samples = @frame_samples()
  left_over = samples.size % frame_samples
  if left_over != 0 { fail PartialFrame { samples: left_over } }
  if samples.is_empty() { return [] }

  count = samples.size / frame_samples
  var frames = room_for(count, @frame_bytes, u8(0))
  @pack_batches(samples, count, edit frames)
  frames
}

fn Format.pack_batches(self, samples: [i16], count: Size, edit frames: [u8]) {
  require samples.size == count * @frame_samples(), frames.size == count * @frame_bytes

  claim never panics

  frame_samples = @frame_samples()
  batch = @batch_frames(count)
  parallel.each_index(count.ceil_div(batch), n => {
    proof a_batch_is_inside(count, batch, n, frame_samples, @frame_bytes)
    edit packed = frames.chunk_up_to(n, batch * @frame_bytes)
    @pack_batch(samples[n * batch * frame_samples..], edit packed)
  })
}

// The nth batch starts within the stream, and has input for each frame of its output.
proof fn a_batch_is_inside(count: Size, batch: Int, n: Int, input: Int, output: Int) {
  require batch > 0, 0 <= n < count.ceil_div(batch), input > 0, output > 0

  spec filled = min(n * (batch * output) + batch * output, count * output) - n * (batch * output)
  claim 0 < filled and n * batch * input + input * max(filled / output, 1) <= count * input
}

// Fills `frames` from the first of the samples.
fn Format.pack_batch(self, samples: [i16], edit frames: [u8]) {
  proved require @frame_samples() * max(frames.size / @frame_bytes, 1) <= samples.size

  claim never panics

  frame_samples = @frame_samples()
  var packer = Packer(self)
  for n in 0..frames.size / @frame_bytes {
    packer.pack_frame(
      samples[n * frame_samples..(n + 1) * frame_samples],
      edit frames[n * @frame_bytes..(n + 1) * @frame_bytes],
    )
  }
}

// Unpacks frames that are end to end. To carry on after a bad one, use `unpack_frame`.
pub fn Format.unpack(self, frames: [u8]) -> List<i16> fails BadFrame {
  claim if succeeds { result.size == frames.size / @frame_bytes * (2 * @pairs) }
  claim never panics except [room_for]

  left_over = frames.size % @frame_bytes
  if left_over != 0 { fail :wrong_size(left_over) }

  count = frames.size / @frame_bytes
  var samples = room_for(count, @frame_samples(), i16(0))
  @unpack_batches(frames, count, edit samples)
  samples
}

fn Format.unpack_batches(self, frames: [u8], count: Size, edit samples: [i16]) {
  require samples.size == count * @frame_samples(), frames.size == count * @frame_bytes

  claim never panics

  frame_samples = @frame_samples()
  batch = @batch_frames(count)
  parallel.each_index(count.ceil_div(batch), n => {
    proof a_batch_is_inside(count, batch, n, @frame_bytes, frame_samples)
    edit unpacked = samples.chunk_up_to(n, batch * frame_samples)
    @unpack_batch(frames[n * batch * @frame_bytes..], edit unpacked)
  })
}

// Fills `samples` from the first of the frames.
fn Format.unpack_batch(self, frames: [u8], edit samples: [i16]) {
  proved require @frame_bytes * (samples.size / @frame_samples()) <= frames.size

  claim never panics

  frame_samples = @frame_samples()
  for n in 0..samples.size / frame_samples {
    @unpack_frame(
      frames[n * @frame_bytes..(n + 1) * @frame_bytes],
      edit samples[n * frame_samples..(n + 1) * frame_samples],
    )
  }
}

// Fills `samples` from one frame. If that's damaged, some of them may have been overwritten.
pub fn Format.unpack_frame(self, frame: [u8], edit samples: [i16]) fails BadFrame {
  require samples.size == @frame_samples()

  // Each sample is just what its bits stand for, at an exponent that can't wrap it around.
  claim if succeeds { holds_blocks(frame, @width, samples, (@pairs + 15) / 16) }
  claim never panics
  claim never allocates
  claim terminates

  if frame.size != @frame_bytes { fail :wrong_size(frame.size) }

  end = reader.read_blocks(frame, @width, edit samples) else fail :damaged

  // If bits are left over, the blocks were probably read from the wrong places.
  if not has_only_zeros_from(frame, end) { fail :damaged }
}

// Packs a frame at a time into the caller's buffer. It keeps only scratch space between frames.
pub type Packer { pub readonly format: Format, planner: Planner }
  claim @planner.is_for(@format.pairs, @format.width)

pub fn Packer.new(format: Format) -> Packer {
  claim identical(result.format, format)

  Packer { format, planner: Planner(format.pairs, format.width) }
}

// Overwrites all of `frame`.
pub fn Packer.pack_frame(edit self, samples: [i16], edit frame: [u8]) {
  require samples.size == @format.frame_samples(), frame.size == @format.frame_bytes

  // Each pair is in the frame: exactly if it's a spike, and otherwise rounded to the nearest
  // values.
  claim carries(frame, @format.width, samples) and identical(@format, old @format)

  // Whatever the signal, the blocks fit the frame.
  claim never panics
  claim never allocates
  claim terminates

  blocks = Blocks.of(samples)
  @planner.plan(blocks, @format.spare_bits())

  size = writer.write_blocks(blocks, @format.width, @planner, edit frame)
  frame[size..].fill(0)

  spec count = (blocks.pairs + 15) / 16

  proof writer.the_blocks_read_back(frame, blocks, @format.width, @planner, count)
}
