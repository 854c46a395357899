// Turns link frames back into a stream, and keeps its samples in their places when frames are lost.

import ./link_frame { LinkFormat, Position, Span, read_frame }
import ./link_meaning { count_in, inner_frame, is_sound, position_in }
import ./meaning { holds_blocks }

const max_limit = 1 << 24

// The furthest that a frame can be from the due position, in pairs, and not be a jump.
pub type Limit = Int where 0 <= it <= max_limit

pub data BadLimit { limit: Int }

BadLimit is Shown {
  fn text(self) -> Text {
    "a receiver's limit can be 0 to {max_limit} pairs, and not {@limit}"
  }
}

// What became of a frame. One that's damaged or late delivers nothing, and leaves what's due as it
// was.
pub type Arrival = damaged | late | on_time(Delivery) | after_gap(Delivery) | jump(Delivery)

// `filled` pairs of zeros, and then the frame's own `pairs`, of which the first is at `position`.
pub data Delivery { position: Position, filled: Limit, pairs: Size }

// These count frames, apart from `filled`, which counts pairs. A jump is delivered too. Each forged
// frame could fill 2^24 pairs, so a day of them would overflow an Int.
pub data Totals {
  delivered: Int = 0,
  damaged: Int = 0,
  late: Int = 0,
  jumps: Int = 0,
  filled: i128 = 0,
}

pub type Receiver {
  pub readonly format: LinkFormat,
  pub readonly limit: Limit,
  pub readonly totals: Totals = Totals {},
  pub readonly due: Position = 0,
  latest: Delivery? = none,

  // This has `limit` pairs of zeros, and then room for a frame's pairs. So any delivery is one
  // slice of it, and a gap takes no time to fill.
  buffer: List<i16>,
}
  claim @buffer.size == 2 * (@limit + @format.inner.pairs)
    and every at in 0..2 * @limit { @buffer[at] == 0 }
  claim if @latest is some(delivery) {
    delivery.filled <= @limit and delivery.pairs <= @format.inner.pairs
  }
  claim 0 <= @totals.filled <= @totals.delivered * max_limit

pub fn Receiver.new(format: LinkFormat, limit: Int) -> Receiver fails BadLimit {
  claim succeeds == (0 <= limit <= 16_777_216)
  claim if succeeds {
    identical(result.format, format)
      and result.limit == limit
      and result.due == 0
      and result.totals == Totals {}
  }

  pairs = Limit.of(limit) else fail BadLimit { limit }
  Receiver { format, limit: pairs, buffer: List.filled(2 * (pairs + format.inner.pairs), i16(0)) }
}

// Takes the next frame from the link. What it delivers is then in `samples()`.
pub fn Receiver.receive(edit self, frame: [u8]) -> Arrival {
  spec distance = position_in(frame) - old @due

  claim identical(@format, old @format) and @limit == old @limit
  claim before read_frame(format, bytes, _) { identical(format, old @format) and bytes == frame }
  claim (result is :damaged) == read_frame returned none
  claim match result {
    :damaged => true
    :late => -@limit <= distance < 0
    :on_time(delivery) => distance == 0 and @has_delivered(frame, delivery, 0)
    :after_gap(delivery) => 0 < distance <= @limit and @has_delivered(frame, delivery, distance)
    :jump(delivery) => distance.abs() > @limit and @has_delivered(frame, delivery, 0)
  }

  claim if result is :damaged | :late { @samples().is_empty() }
  claim @totals.has_counted(result, old @totals)

  // Time never shifts without a reported jump.
  claim result is :jump(_) or 2 * @due == 2 * old @due + @samples().size

  claim never panics except [count_frame]
  claim never allocates
  claim terminates

  @latest = none
  span = read_frame(@format, frame, edit @buffer[2 * @limit..]) else {
    count_frame(edit @totals.damaged)
    return :damaged
  }

  ahead = span.position - @due
  if ahead.abs() > @limit {
    count_frame(edit @totals.jumps)
    :jump(@deliver(span, 0))
  } else if ahead > 0 {
    :after_gap(@deliver(span, ahead))
  } else if ahead == 0 {
    :on_time(@deliver(span, 0))
  } else {
    count_frame(edit @totals.late)
    :late
  }
}

// Returns what the last frame delivered: any zeros, and then its samples. It's empty if that frame
// was damaged or late.
pub fn Receiver.samples(self) -> [i16] {
  claim never panics
  claim never allocates

  delivery = @latest else return []
  @buffer[2 * (@limit - delivery.filled)..2 * (@limit + delivery.pairs)]
}

fn Receiver.deliver(edit self, span: Span, filled: Limit) -> Delivery {
  require filled <= @limit, span.pairs <= @format.inner.pairs

  delivery = Delivery { position: span.position, filled, pairs: span.pairs }
  @latest = delivery
  @due = span.position + span.pairs
  count_frame(edit @totals.delivered)
  @totals.filled += filled
  delivery
}

fn count_frame(edit total: Int) {
  total = total.checked_add(1) else panic("no link lasts for 2^63 frames")
}

// Whether `samples()` has this many pairs of zeros and then what a sound frame's bits stand for,
// and the frame's end is due next.
pub spec fn Receiver.has_delivered(self, frame: [u8], delivery: Delivery, filled: Int) -> Bool {
  (inner, samples) = (@format.inner, @samples())
  is_sound(frame, inner)
    and delivery.position == position_in(frame)
    and delivery.pairs == count_in(frame)
    and delivery.filled == filled
    and @due == position_in(frame) + count_in(frame)
    and samples.size == 2 * (filled + count_in(frame))
    and every at in 0..2 * filled { samples[at] == 0 }
    and holds_blocks(
      inner_frame(frame),
      inner.width,
      samples[2 * filled..],
      (inner.pairs + 15) / 16,
    )
}

pub spec fn Totals.has_counted(self, arrival: Arrival, before: Totals) -> Bool {
  @delivered == before.delivered + (if arrival is :damaged | :late { 0 } else { 1 })
    and @damaged == before.damaged + (if arrival is :damaged { 1 } else { 0 })
    and @late == before.late + (if arrival is :late { 1 } else { 0 })
    and @jumps == before.jumps + (if arrival is :jump(_) { 1 } else { 0 })
    and @filled
      == before.filled + (if arrival is :after_gap(delivery) { delivery.filled } else { 0 })
}
