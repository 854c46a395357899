// Reads a frame's blocks. A block's header is read a mark at a time, and then all of its pairs are
// read at once, one in each lane of a vector.

import ./bit_stream { bits_at }
import ./block { block_pairs, block_samples, exponent_bits, halves, mark_bits, split_bits }
import ./quantizer { Width, sample_bits, top_exponent }

// Reading a block looks no further than this many bytes from its start.
const reach = 128

// Fills `samples` from the blocks at the start of a frame, and returns the bits that those take.
// Returns none if a header is impossible, or if the blocks overrun the frame.
pub simd fn read_blocks(frame: [u8], width: Width, edit samples: [i16]) -> Int? {
  claim if result is some(bits) { 0 <= bits <= 8 * frame.size }

  // The blocks near the end are read from a copy, which has zeros after it.
  var tail = [u8(0); 2 * reach]
  tail_start = max(frame.size - reach, 0)
  if frame.size >= reach {
    tail[..reach].copy_from(frame[tail_start..tail_start + reach])  // This size needs no call.
  } else {
    tail[..frame.size].copy_from(frame)
  }

  var position = 0
  for start in 0..samples.size by block_samples {
    invariant 0 <= position <= 8 * frame.size

    at = position >> 3
    bytes = if at < tail_start { frame[at..] } else { tail[at - tail_start..] }
    var decoded = [i16(0); block_samples]
    pairs = min(samples.size - start, block_samples) / 2
    position += try read_block(bytes[..reach], position & 7, pairs, width, edit decoded)
    if position > 8 * frame.size { return none }

    if pairs == block_pairs {
      samples[start..start + block_samples].copy_from(decoded)
    } else {
      last = decoded
      samples[start..start + 2 * pairs].copy_from(last[..2 * pairs])
    }
  }

  position
}

// Decodes the block that starts at bit `start`, and returns the bits that it takes.
inline fn read_block(
  bytes: [u8],
  start: Int,
  pairs: Int,
  width: Width,
  edit decoded: [i16; block_samples],
) -> Int? {
  require bytes.size == reach, 0 <= start < 8, 0 <= pairs <= block_pairs

  // An exponent above the top one is refused, since it could make a sample wrap around.
  top = u32(top_exponent(width))
  first = u32.wrap(bits_at(bytes, start))
  if first & 15 > top { return none }

  // `offsets` is where each pair's field starts, counting from the first.
  spike_extra = u32(2 * (sample_bits - width))
  var exponents = [first & 15; block_pairs], offsets = [u32(0); block_pairs]
  for pair in 0..block_pairs { offsets[pair] = u32(pair) * u32(2 * width) }

  var position = start + exponent_bits, next = first >> exponent_bits
  var previous = u32(0), marks = u32(0), size = 2 * width * pairs
  while next & 1 == 1 {
    invariant previous < 32 and start < position <= 11 + 10 * Int(previous)
    invariant 0 <= size <= 512 + 32 * Int(previous)
    decreases 32 - Int(previous)

    mark = (next >> 1) & 31
    is_spike = mark >> 4
    exponent = (next >> (1 + mark_bits)) & (15 * (1 - is_spike))
    if mark <= previous or mark & 15 >= pairs or exponent > top { return none }

    // A spike's mark is past every pair, and so is a split's once its top bit is flipped.
    for pair in 0..block_pairs {
      exponents[pair] = if u32(pair) >= mark { exponent } else { exponents[pair] }
      offsets[pair] = offsets[pair] + if u32(pair) > mark ^ 16 { spike_extra } else { 0 }
    }

    // This load doesn't have to wait for the length of the mark.
    length = split_bits - exponent_bits * Int(is_spike)
    next = u32.wrap(bits_at(bytes, position) >> length)
    position += length
    size += is_spike * spike_extra
    marks |= u32(1) << mark
    previous = mark
  }

  position += 1
  fields = fields_at(bytes, position, offsets)
  decode(fields, exponents, marks >> block_pairs, width, edit decoded)
  position + size - start
}

// Returns the 32 bits at each of the offsets from `position`.
inline fn fields_at(bytes: [u8], position: Int, offsets: [u32; block_pairs]) -> [u32; block_pairs] {
  require 0 <= position, (position >> 3) + 4 + 4 * block_pairs <= bytes.size

  var words = [u32(0); block_pairs], next_words = [u32(0); block_pairs]
  for k in 0..block_pairs { words[k] = bytes.load_le32((position >> 3) + 4 * k) }
  for k in 0..block_pairs { next_words[k] = bytes.load_le32((position >> 3) + 4 + 4 * k) }

  var fields = [u32(0); block_pairs]
  for pair in 0..block_pairs {
    at = offsets[pair] + u32(position & 7)
    word = Int((at >> 5) & 15)
    fields[pair] = (words[word] >> Int(at & 31)) | ((next_words[word] <<% 1) <<% Int(~at & 31))
  }

  fields
}

// Each mantissa goes to the top of its 16 bits, and is then shifted down, which keeps its sign.
inline fn decode(
  fields: [u32; block_pairs],
  exponents: [u32; block_pairs],
  spikes: u32,
  width: Width,
  edit decoded: [i16; block_samples],
) {
  top = top_exponent(width)
  q_mask = u32.max_value() <<% (32 - width)
  var raised = [u32(0); block_pairs], drops = [u32(0); block_pairs]
  for pair in 0..block_pairs {
    field = fields[pair]
    is_spike = spikes & (u32(1) << pair) != 0
    mantissas = ((field <<% top) & 0xffff) | ((field <<% (2 * top)) & q_mask)
    drop = u32(top) - exponents[pair]
    raised[pair] = if is_spike { field } else { mantissas }
    drops[pair] = if is_spike { 0 } else { drop | (drop << 16) }
  }

  (values, shifts) = (halves(raised), halves(drops))
  for k in 0..block_samples { decoded[k] = values[k] >> Int(shifts[k] & 15) }
}
