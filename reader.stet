// Reads a frame's blocks. A block's header is read a mark at a time, and then all of its pairs are
// read at once, one in each lane of a vector.

import masks
import ./bit_stream { bits_at }
import ./block { block_pairs, block_samples, exponent_bits, halves, mark_bits, split_bits }
import ./quantizer { Width, sample_bits, top_exponent }

// Reading a block looks no further than this many bytes from its start.
const reach = 128

// Fills `samples` from the blocks at the start of a frame, and returns the bits that those take.
// Returns none if a header is impossible, or if the blocks overrun the frame.
pub simd fn read_blocks(frame: [u8], width: Width, edit samples: [i16]) -> Int? {
  claim if result is some(bits) { 0 <= bits <= 8 * frame.size }

  // The blocks near the end are read from a copy, which has zeros after it.
  var tail = [u8(0); 2 * reach]
  tail_start = max(frame.size - reach, 0)
  if frame.size >= reach {
    tail[..reach].copy_from(frame[tail_start..tail_start + reach])  // This size needs no call.
  } else {
    tail[..frame.size].copy_from(frame)
  }

  var position = 0
  for start in 0..samples.size by block_samples {
    at = position >> 3
    bytes = if at < tail_start { frame[at..] } else { tail[at - tail_start..] }
    var decoded = [i16(0); block_samples]
    pairs = min(samples.size - start, block_samples) / 2
    position += try read_block(bytes[..reach], position & 7, pairs, width, edit decoded)
    if position > 8 * frame.size { return none }

    if pairs == block_pairs {
      samples[start..start + block_samples].copy_from(decoded)
    } else {
      last = decoded
      samples[start..start + 2 * pairs].copy_from(last[..2 * pairs])
    }
  }

  position
}

// Decodes the block that starts at bit `start`, and returns the bits that it takes.
inline fn read_block(
  bytes: [u8],
  start: Int,
  pairs: Int,
  width: Width,
  edit decoded: [i16; block_samples],
) -> Int? {
  require bytes.size == reach, 0 <= start < 8, 0 <= pairs <= block_pairs

  // A lane's lowest four bits are its pair's exponent.
  first = u32.wrap(bits_at(bytes, start))
  var exponents = [first; block_pairs], next = first >> exponent_bits
  var position = start + exponent_bits, previous = u32(0), marks = u32(0)
  while next & 1 == 1 {
    // Marks have to rise, which bounds a header's length, and so keeps a block within `reach`.
    invariant previous < 32 and start < position <= 11 + 10 * Int(previous)
    decreases 32 - Int(previous)

    mark = (next >> 1) & 31
    if mark <= previous { return none }

    // A spike's mark is past every pair.
    for pair in 0..block_pairs {
      exponents[pair] = if u32(pair) >= mark { next >> (1 + mark_bits) } else { exponents[pair] }
    }

    // This load doesn't have to wait for the length of the mark.
    length = split_bits - Int((next >> 3) & exponent_bits)
    next = u32.wrap(bits_at(bytes, position) >> length)
    position += length
    marks |= u32(1) << mark
    previous = mark
  }

  // An exponent above the top one is refused, since it could make a sample wrap around.
  top = u32(top_exponent(width))
  if masks.bitmask_x16(pair => exponents[pair] & 15 > top) != 0 { return none }

  spikes = marks >> block_pairs
  if pairs < block_pairs and ((marks & 0xffff) | spikes) >> pairs != 0 { return none }

  // `offsets` is where each pair's field starts, counting from the first.
  extra = 2 * (sample_bits - width)
  var offsets: [Offset; block_pairs] = [0; block_pairs]
  for pair in 0..block_pairs {
    earlier = (spikes & ((u32(1) << pair) - 1)).count_ones()
    offsets[pair] = u32(pair) * u32(2 * width) + u32(earlier) * u32(extra)
  }

  position += 1
  decode(fields_at(bytes, position, offsets), exponents, spikes, width, edit decoded)
  position + 2 * width * pairs + extra * spikes.count_ones() - start
}

type Offset = u32 where it < 2048

// Returns the 32 bits at each of the offsets from `position`.
inline fn fields_at(
  bytes: [u8],
  position: Int,
  offsets: [Offset; block_pairs],
) -> [u32; block_pairs] {
  require 0 <= position, (position >> 3) + 4 + 4 * block_pairs <= bytes.size

  var words = [u32(0); block_pairs], next_words = [u32(0); block_pairs]
  for k in 0..block_pairs { words[k] = bytes.load_le32((position >> 3) + 4 * k) }
  for k in 0..block_pairs { next_words[k] = bytes.load_le32((position >> 3) + 4 + 4 * k) }

  var fields = [u32(0); block_pairs]
  for pair in 0..block_pairs {
    at = offsets[pair] + u32(position & 7)
    word = Int((at >> 5) & 15)
    fields[pair] = (words[word] >> Int(at & 31)) | ((next_words[word] <<% 1) <<% Int(~at & 31))
  }

  fields
}

// Each mantissa goes to the top of its 16 bits, and is then shifted down, which keeps its sign.
inline fn decode(
  fields: [u32; block_pairs],
  exponents: [u32; block_pairs],
  spikes: u32,
  width: Width,
  edit decoded: [i16; block_samples],
) {
  top = top_exponent(width)
  q_mask = u32.max_value() <<% (32 - width)
  var raised = [u32(0); block_pairs], drops = [u32(0); block_pairs]
  for pair in 0..block_pairs {
    field = fields[pair]
    is_spike = spikes & (u32(1) << pair) != 0
    mantissas = ((field <<% top) & 0xffff) | ((field <<% (2 * top)) & q_mask)
    drop = (u32(top) -% exponents[pair]) & 15
    raised[pair] = if is_spike { field } else { mantissas }
    drops[pair] = if is_spike { 0 } else { drop | (drop << 16) }
  }

  (values, shifts) = (halves(raised), halves(drops))
  for k in 0..block_samples { decoded[k] = values[k] >> Int(shifts[k] & 15) }
}
