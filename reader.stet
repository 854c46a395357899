// Reads a frame's blocks. A block's header is read a mark at a time, and then all of its pairs are
// read at once, one in each lane of a vector.

part proofs/reader

import masks
import ./bit_stream { bits_at }
import ./block {
  block_pairs, block_samples, exponent_bits, halves, has_pair, mark_bits, split_bits,
}
import ./meaning {
  block_end, block_start, exponent_from, exponent_in, field_at, field_start, holds_blocks,
  holds_pair, is_decoded, marks_end, spikes_from,
}
import ./quantizer { Width, sample_bits, top_exponent }

// Reading a block looks no further than this many bytes from its start.
const reach = 128

// Fills `samples` from the blocks at the start of a frame, and returns the bits that those take.
// Returns none if a header is impossible, or if the blocks overrun the frame.
pub simd fn read_blocks(frame: [u8], width: Width, edit samples: [i16]) -> Int? {
  claim if result is some(bits) { 0 <= bits <= 8 * frame.size }
  claim if result is not none {
    holds_blocks(frame, width, samples, (samples.size + 31) / 32)
  }

  // The blocks near the end are read from a copy, which has zeros after it.
  var tail = [u8(0); 2 * reach]
  tail_start = max(frame.size - reach, 0)
  if frame.size >= reach {
    tail[..reach].copy_from(frame[tail_start..tail_start + reach])  // This size needs no call.
  } else {
    tail[..frame.size].copy_from(frame)
  }

  var position = 0
  for start in 0..samples.size by block_samples {
    invariant 0 <= position <= 8 * frame.size
    invariant position == block_start(frame, width, start / block_samples)
    invariant holds_blocks(frame, width, samples, start / block_samples)

    at = position >> 3
    bytes = if at < tail_start { frame[at..] } else { tail[at - tail_start..] }
    var decoded = [i16(0); block_samples]
    pairs = min(samples.size - start, block_samples) / 2
    position += try read_block(
      bytes[..reach],
      position & 7,
      pairs,
      width,
      edit decoded,
      proof_only(frame),
      proof_only(8 * at),
    )
    if position > 8 * frame.size { return none }

    if pairs == block_pairs {
      samples[start..start + block_samples].copy_from(decoded)
    } else {
      last = decoded
      samples[start..start + 2 * pairs].copy_from(last[..2 * pairs])
    }
  }

  position
}

// Whether `bytes` has the frame's bits from `origin` on, as far as a block can go.
spec fn is_window(bytes: [u8], frame: [u8], origin: Int) -> Bool {
  every at in 0..8 * (reach - 5) { field_at(bytes, at) == field_at(frame, origin + at) }
}

// Decodes the block that starts at bit `start`, and returns the bits that it takes.
inline fn read_block(
  bytes: [u8],
  start: Int,
  pairs: Int,
  width: Width,
  edit decoded: [i16; block_samples],
  frame: ProofOnly<List<u8>>,
  origin: ProofOnly<Int>,
) -> Int? {
  require bytes.size == reach, 0 <= start < 8, 0 <= pairs <= block_pairs
  proved require is_window(bytes, frame, origin)

  claim if result is some(bits) {
    origin + start + bits == block_end(frame, origin + start, width, pairs) and 0 <= bits <= 1024
  }

  claim if result is not none {
    every pair in 0..block_pairs {
      holds_pair(frame, origin + start, width, pair, decoded[2 * pair], decoded[2 * pair + 1])
    }
  }

  Header { exponents, marks, end } = try read_header(bytes, start, frame, origin)

  // An exponent above the top one is refused, since it could make a sample wrap around.
  top = u32(top_exponent(width))
  if masks.bitmask_x16(pair => exponents[pair] & 15 > top) != 0 { return none }

  spikes = marks >> block_pairs
  if pairs < block_pairs and ((marks & 0xffff) | spikes) >> pairs != 0 { return none }

  decode(fields_at(bytes, end, field_starts(spikes, width)), exponents, spikes, width, edit decoded)
  end + 2 * width * pairs + 2 * (sample_bits - width) * spikes.count_ones() - start
}

// A lane's lowest four bits are its pair's exponent. `marks` has a bit for each mark.
data Header { exponents: [u32; block_pairs], marks: u32, end: Int }

// Returns none if the marks are out of order.
inline fn read_header(
  bytes: [u8],
  start: Int,
  frame: ProofOnly<List<u8>>,
  origin: ProofOnly<Int>,
) -> Header? {
  require bytes.size == reach, 0 <= start < 8
  proved require is_window(bytes, frame, origin)

  claim if result is some(header) { start < header.end <= 322 }
  claim if result is some(header) {
    origin + header.end == marks_end(frame, origin + start + exponent_bits)
      and header.marks >> block_pairs == spikes_from(frame, origin + start + exponent_bits)
      and every pair in 0..block_pairs {
        header.exponents[pair] & 15 == exponent_in(frame, origin + start, pair)
      }
  }

  first = bits_at(bytes, start)
  proof bits_further_on(bytes, start, exponent_bits)
  var exponents = [u32.wrap(first); block_pairs], next = u32.wrap(first >> exponent_bits)
  var position = start + exponent_bits, previous = u32(0), marks = u32(0)
  while next & 1 == 1 {
    // Marks have to rise, which bounds a header's length, and so keeps a block within `reach`.
    invariant previous < 32 and start < position <= 11 + 10 * Int(previous)
    invariant next == field_at(frame, origin + position)
    invariant marks_end(frame, origin + position)
      == marks_end(frame, origin + start + exponent_bits)
    invariant (marks >> block_pairs) | spikes_from(frame, origin + position)
      == spikes_from(frame, origin + start + exponent_bits)
    invariant every pair in 0..block_pairs {
      exponent_from(frame, origin + position, pair, Int(exponents[pair] & 15))
        == exponent_in(frame, origin + start, pair)
    }

    decreases 32 - Int(previous)

    mark = (next >> 1) & 31
    if mark <= previous { return none }

    // A spike's mark is past every pair.
    spec before = exponents
    for pair in 0..block_pairs {
      invariant every k in 0..block_pairs {
        exponents[k] == if mark <= k < pair { next >> (1 + mark_bits) } else { before[k] }
      }

      exponents[pair] = if u32(pair) >= mark { next >> (1 + mark_bits) } else { exponents[pair] }
    }

    // This load doesn't have to wait for the length of the mark.
    length = split_bits - Int((next >> 3) & exponent_bits)
    proof bits_further_on(bytes, position, length)
    next = u32.wrap(bits_at(bytes, position) >> length)
    position += length
    prove length == if mark < 16 { 10 } else { 6 }
    prove spikes_from(frame, origin + position - length)
      == if mark < 16 {
        spikes_from(frame, origin + position)
      } else {
        (u32(1) <<% (Int(mark) - 16)) | spikes_from(frame, origin + position)
      }

    marks |= u32(1) << mark
    previous = mark
  }

  Header { exponents, marks, end: position + 1 }
}

// Returns where each pair's field starts, counting from the first.
inline fn field_starts(spikes: u32, width: Width) -> [FieldStart; block_pairs] {
  claim every pair in 0..block_pairs { result[pair] == field_start(pair, spikes, width) }

  extra = 2 * (sample_bits - width)
  var starts: [FieldStart; block_pairs] = [0; block_pairs]
  for pair in 0..block_pairs {
    earlier = (spikes & ((u32(1) << pair) - 1)).count_ones()
    starts[pair] = u32(pair) * u32(2 * width) + u32(earlier) * u32(extra)
  }

  starts
}

type FieldStart = u32 where it < 2048

// Returns the 32 bits at each of the starts, counting from `position`.
inline fn fields_at(
  bytes: [u8],
  position: Int,
  starts: [FieldStart; block_pairs],
) -> [u32; block_pairs] {
  require 0 <= position, (position >> 3) + 4 + 4 * block_pairs <= bytes.size
  proved require (position >> 3) + 8 + 4 * block_pairs <= bytes.size
  proved require every pair in 0..block_pairs { starts[pair] <= 32 * pair }

  claim every pair in 0..block_pairs { result[pair] == field_at(bytes, position + starts[pair]) }

  var words = [u32(0); block_pairs], next_words = [u32(0); block_pairs]
  for k in 0..block_pairs { words[k] = bytes.load_le32((position >> 3) + 4 * k) }
  for k in 0..block_pairs { next_words[k] = bytes.load_le32((position >> 3) + 4 + 4 * k) }

  var fields = [u32(0); block_pairs]
  for pair in 0..block_pairs {
    invariant every k in 0..pair { fields[k] == field_at(bytes, position + starts[k]) }

    at = starts[pair] + u32(position & 7)
    word = Int((at >> 5) & 15)
    proof field_across_words(bytes, (position >> 3) + 4 * word, Int(at & 31))
    fields[pair] = (words[word] >> Int(at & 31)) | ((next_words[word] <<% 1) <<% Int(~at & 31))
  }

  fields
}

// Each mantissa goes to the top of its 16 bits, and is then shifted down, which keeps its sign.
pub inline fn decode(
  fields: [u32; block_pairs],
  exponents: [u32; block_pairs],
  spikes: u32,
  width: Width,
  edit decoded: [i16; block_samples],
) {
  proved require every pair in 0..block_pairs { exponents[pair] & 15 <= top_exponent(width) }

  claim every pair in 0..block_pairs {
    is_decoded(
      decoded[2 * pair],
      decoded[2 * pair + 1],
      fields[pair],
      has_pair(spikes, pair),
      width,
      Int(exponents[pair] & 15),
    )
  }

  var raised = [u32(0); block_pairs], drops = [u32(0); block_pairs]
  for pair in 0..block_pairs {
    invariant every k in 0..pair {
      is_decoded(
        lowered(i16.wrap(raised[k]), i16.wrap(drops[k])),
        lowered(i16.wrap(raised[k] >> 16), i16.wrap(drops[k] >> 16)),
        fields[k],
        has_pair(spikes, k),
        width,
        Int(exponents[k] & 15),
      )
    }

    (raised[pair], drops[pair]) =
      raise(fields[pair], exponents[pair], has_pair(spikes, pair), width)
  }

  (values, shifts) = (halves(raised), halves(drops))
  for k in 0..block_samples { decoded[k] = lowered(values[k], shifts[k]) }
}

// Returns a pair's samples at the tops of a word's halves, and how far each has to drop.
inline fn raise(field: u32, exponent: u32, is_spike: Bool, width: Width) -> (u32, u32) {
  proved require exponent & 15 <= top_exponent(width)

  claim is_decoded(
    lowered(i16.wrap(result.0), i16.wrap(result.1)),
    lowered(i16.wrap(result.0 >> 16), i16.wrap(result.1 >> 16)),
    field,
    is_spike,
    width,
    Int(exponent & 15),
  ) by bits

  top = top_exponent(width)
  q_mask = u32.max_value() <<% (32 - width)
  mantissas = ((field <<% top) & 0xffff) | ((field <<% (2 * top)) & q_mask)
  drop = (u32(top) -% exponent) & 15
  (if is_spike { field } else { mantissas }, if is_spike { 0 } else { drop | (drop << 16) })
}

inline fn lowered(value: i16, drop: i16) -> i16 { value >> Int(drop & 15) }
