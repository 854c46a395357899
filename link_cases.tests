// Link frames that were worked out elsewhere, for the tests.

import codec

pub fn hex(text: Str) -> List<u8> {
  codec.from_hex(text.replace(" ", "")) else panic("the text is hexadecimal")
}

// In the link format (17, 4, 4), these six pairs make the next two frames.
pub const six_pairs: List<i16> = [1, -2, 3, -4, 5, -6, 7, -8, -1, 2, -3, 4]
pub const full_frame = hex("00 00 00 00 00 00 04 00 20 7c b8 f4 10 8f 07 6b 93")
pub const short_frame = hex("04 00 00 00 00 00 02 00 e0 a5 09 00 00 11 e6 b0 2b")

// These are all damaged in that format. The last has the right checksum, but a count of 5.
pub fn damaged_frames() -> List<List<u8>> {
  flipped = List.filled_by(136, bit => {
    var frame = copy full_frame
    frame[bit / 8] ^= u8(1) << (bit % 8)
    frame
  })

  flipped + [
    full_frame[..16],
    List.filled(17, u8(0)),
    hex("00 00 00 00 00 00 05 00 20 7c b8 f4 10 3b 0c 1c 35"),
  ]
}

// In the link format (24, 6, 4), this has the last six pairs that a stream can have.
pub const last_frame =
  hex("fa ff ff ff ff ff 06 00 70 e8 68 fc ff 0f 00 70 2f 5a 0e 01 c9 55 b2 ed")

pub const last_pairs: List<i16> = [3, -2, 32767, -32768, -5, 7, 1024, -3072, 2048, 7168, -8192, 0]
