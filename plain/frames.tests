// The plain version of the package, which works on one block and one field at a time. It makes the
// same choices, trades included, with none of the package's code or its tuning. So a change to what
// the packer chooses has to be made here too, since ../same_as_plain.tests compares their bytes.

import ./bit_stream { Reader, Writer }
import ./block { block_pairs, block_samples, header_bits }
import ./planner { Planner }
import ./quantizer { Width }

pub fn pack_frame(samples: [i16], width: Width, frame_bytes: Size) -> List<u8> {
  pairs = samples.size / 2
  var planner = Planner(pairs, width)
  planner.plan(
    samples,
    8 * frame_bytes - 2 * pairs * width - pairs.ceil_div(block_pairs) * header_bits,
  )

  var frame = List.filled(frame_bytes, u8(0)), writer = Writer()
  for start in 0..samples.size by block_samples {
    part = samples[start..min(start + block_samples, samples.size)]
    block.write(part, planner.layout(start / block_samples), width, edit writer, edit frame)
  }

  writer.finish(edit frame)
  frame
}

// Returns none if the frame is damaged.
pub fn unpack_frame(frame: [u8], width: Width, pairs: Size) -> List<i16>? {
  var samples = List.filled(2 * pairs, i16(0)), reader = Reader()
  for start in 0..samples.size by block_samples {
    end = min(start + block_samples, samples.size)
    if not block.read(frame, width, edit reader, edit samples[start..end]) { return none }
    if reader.has_overrun(frame) { return none }
  }

  if reader.has_only_zeros_left(frame) { samples } else { none }
}
