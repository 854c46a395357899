// Takes samples through the package and back, for the tests.

import ./blockfloat { Arrival, Format, LinkFormat, Receiver, Sender }
import ./link_model { Call }
import ./model

pub fn round_trip(format: Format, samples: [i16]) -> List<i16> {
  format.unpack(format.pack(samples))
}

// Returns the squared error of packing and unpacking a stream.
pub fn stream_error(format: Format, samples: [i16]) -> Int {
  model.squared_distance(samples, round_trip(format, samples))
}

// Makes these calls in order, and returns the frames that they give.
pub fn frames_from(edit sender: Sender, calls: [Call]) -> List<List<u8>> {
  var frames = List<List<u8>>()
  for call in calls {
    match call {
      :send(samples) => sender.send(samples, frame => frames.push(frame))
      :flush => sender.flush(frame => frames.push(frame))
      :skip(pairs) => sender.skip(pairs, frame => frames.push(frame))
      :set_offset(i, q) => sender.set_offset(i, q)
    }
  }

  frames
}

// Returns the calls that send these samples in buffers of so many pairs.
pub fn sends_of(samples: [i16], buffer_pairs: Int) -> List<Call> {
  samples.chunks(2 * buffer_pairs).map(buffer => Call.send(buffer))
}

// What a receiver reported of each frame, and all that it delivered.
pub data Reception { arrivals: List<Arrival>, samples: List<i16> }

pub fn receive_all(edit receiver: Receiver, frames: [List<u8>]) -> Reception {
  var reception = Reception { arrivals: [], samples: [] }
  for frame in frames {
    reception.arrivals.push(receiver.receive(frame))
    reception.samples.extend(receiver.samples())
  }

  reception
}

// Sends samples 100 pairs at a time with this offset, over a link that loses nothing.
pub fn carried(format: LinkFormat, sent: [i16], i: Int, q: Int) -> List<i16> {
  var sender = Sender(format), receiver = Receiver(format, 0)
  sender.set_offset(i, q)
  frames = frames_from(edit sender, sends_of(sent, 100))
  expect frames.size == sent.size / format.inner.frame_samples()

  reception = receive_all(edit receiver, frames + frames_from(edit sender, [:flush]))
  expect reception.arrivals.all(arrival => arrival is :on_time(_))
  reception.samples
}
