// Turns link frames back into a stream, and keeps its samples in their places when frames are lost.

import ./link_frame { LinkFormat, Position, Span, read_frame }

const max_limit = 1 << 24

// The furthest that a frame can be from the due position, in pairs, and not be a jump.
pub type Limit = Int where 0 <= it <= max_limit

pub data BadLimit { limit: Int }

BadLimit is Shown {
  fn text(self) -> Text {
    "a receiver's limit can be 0 to {max_limit} pairs, and not {@limit}"
  }
}

// What became of a frame. One that's damaged or late delivers nothing, and leaves what's due as it
// was.
pub type Arrival = damaged | late | on_time(Delivery) | after_gap(Delivery) | jump(Delivery)

// `filled` pairs of zeros, and then the frame's own `pairs`, of which the first is at `position`.
pub data Delivery { position: Position, filled: Limit, pairs: Size }

// These count frames, apart from `filled`, which counts pairs. A jump is delivered too. Each forged
// frame could fill 2^24 pairs, so a day of them would overflow an Int.
pub data Totals {
  delivered: Int = 0,
  damaged: Int = 0,
  late: Int = 0,
  jumps: Int = 0,
  filled: i128 = 0,
}

pub type Receiver {
  pub readonly format: LinkFormat,
  pub readonly limit: Limit,
  pub readonly totals: Totals = Totals {},
  due: Position = 0,
  latest: Delivery? = none,

  // This has `limit` pairs of zeros, and then room for a frame's pairs. So any delivery is one
  // slice of it, and a gap takes no time to fill.
  buffer: List<i16>,
}

pub fn Receiver.new(format: LinkFormat, limit: Int) -> Receiver fails BadLimit {
  pairs = Limit.of(limit) else fail BadLimit { limit }
  Receiver { format, limit: pairs, buffer: List.filled(2 * (pairs + format.inner.pairs), i16(0)) }
}

// Takes the next frame from the link. What it delivers is then in `samples()`.
pub fn Receiver.receive(edit self, frame: [u8]) -> Arrival {
  @latest = none
  span = read_frame(@format, frame, edit @buffer[2 * @limit..]) else {
    @totals.damaged += 1
    return :damaged
  }

  ahead = span.position - @due
  if ahead.abs() > @limit {
    @totals.jumps += 1
    :jump(@deliver(span, 0))
  } else if ahead > 0 {
    :after_gap(@deliver(span, ahead))
  } else if ahead == 0 {
    :on_time(@deliver(span, 0))
  } else {
    @totals.late += 1
    :late
  }
}

// Returns what the last frame delivered: any zeros, and then its samples. It's empty if that frame
// was damaged or late.
pub fn Receiver.samples(self) -> [i16] {
  delivery = @latest else return []
  @buffer[2 * (@limit - delivery.filled)..2 * (@limit + delivery.pairs)]
}

fn Receiver.deliver(edit self, span: Span, filled: Limit) -> Delivery {
  delivery = Delivery { position: span.position, filled, pairs: span.pairs }
  @latest = delivery
  @due = span.position + span.pairs
  @totals.delivered += 1
  @totals.filled += filled
  delivery
}
