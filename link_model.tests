// Slow and obvious versions of the link's rules. They call the ordinary frames' code, and none of
// the link's.

import ./blockfloat { Format }

fn lowest_first(number: Int, bytes: Int) -> List<u8> {
  List.filled_by(bytes, n => u8((number >> (8 * n)) % 256))
}

// Ethernet's CRC-32, a bit at a time.
pub fn crc32(bytes: [u8]) -> Int {
  var register = 0xffff_ffff
  for byte in bytes {
    register ^= Int(byte)
    for _ in 0..8 { register = (register >> 1) ^ (0xedb8_8320 * (register % 2)) }
  }

  register ^ 0xffff_ffff
}

// Returns a link frame with the right checksum, whatever else is wrong with it.
pub fn sealed(inner: Format, position: Int, count: Int, payload: [u8]) -> List<u8> {
  earlier = lowest_first(position, 6) + lowest_first(count, 2) + payload
  earlier + lowest_first(crc32(lowest_first(inner.pairs, 2) + [u8(inner.width)] + earlier), 4)
}

pub fn padded(inner: Format, samples: [i16]) -> List<i16> {
  List.filled_by(samples.size.round_up(2 * inner.pairs), at => samples.get(at) else 0)
}

pub fn frame(inner: Format, position: Int, samples: [i16]) -> List<u8> {
  sealed(inner, position, samples.size / 2, inner.pack(padded(inner, samples)))
}

// What the samples come back as, if they start at the start of a frame.
pub fn rounded(inner: Format, samples: [i16]) -> List<i16> {
  inner.unpack(inner.pack(padded(inner, samples)))[..samples.size]
}

// The pairs less an offset, or the nearest that 16 bits can hold.
pub fn corrected(samples: [i16], i: Int, q: Int) -> List<i16> {
  List.filled_by(samples.size, at => i16((Int(samples[at]) - [i, q][at % 2]).clamp(-32768, 32767)))
}

pub type Call = send(List<i16>) | flush | skip(Int) | set_offset(Int, Int)

// Returns the frames that have come after these calls, none of which is refused.
pub fn frames_after(inner: Format, calls: [Call]) -> List<List<u8>> {
  var frames = List<List<u8>>(), held = List<i16>(), position = 0, offset = (0, 0)
  for call in calls {
    if call is :set_offset(i, q) { offset = (i, q) }
    if call is :send(samples) { held.extend(corrected(samples, offset.0, offset.1)) }
    while held.size >= 2 * inner.pairs or (call is :flush | :skip(_) and not held.is_empty()) {
      rest = held.split_off(min(held.size, 2 * inner.pairs))
      frames.push(frame(inner, position, held))
      position += held.size / 2
      held = rest
    }

    if call is :skip(pairs) { position += pairs }
  }

  frames
}
