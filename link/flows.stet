// Remembers which flow sent the bytes that no report has covered yet.

import ./spans { Position, Span }

// Packets that have to stay in order, such as one connection's. The caller numbers them.
pub type Flow = Int

// Packets in a row from one flow. That's none for those that weren't offered.
pub data Burst { span: Span, flow: Flow? }

// It keeps at least the latest `capacity` bursts, and forgets older ones that many at a time.
pub type Flows { pub readonly capacity: Size, bursts: List<Burst> }
  claim @bursts.size <= 2 * @capacity
  claim every method { @capacity == old @capacity }

pub fn Flows.new(capacity: Size) -> Flows { Flows { capacity, bursts: [] } }

// Records the stream's next packet.
pub fn Flows.add(edit self, packet: Span, flow: Flow?) {
  if @capacity == 0 or packet.size() == 0 { return }

  if edit @bursts.last() is some(latest)
      and latest.flow == flow
      and latest.span.end == packet.start {
    latest.span.end = packet.end
    return
  }

  if @bursts.size == 2 * @capacity { @bursts.remove_range(0, @capacity) }
  @bursts.push(Burst { span: packet, flow })
}

// Forgets the bursts that a report has covered.
pub fn Flows.forget_until(edit self, end: Position) {
  @bursts.remove_range(0, @bursts.partition_point(burst => burst.span.end <= end))
}

// Returns the burst that has a position, unless it has been forgotten.
pub fn Flows.around(self, position: Int) -> Burst? {
  claim if result is some(burst) { burst.span.has(position) }

  burst = try @bursts.get(@bursts.partition_point(each => each.span.end <= position))
  if burst.span.start <= position < burst.span.end { burst } else { none }
}

// This looks at two bursts at most, since neighbors have different flows.
pub fn Flows.has_other_than(self, flow: Flow?) -> Bool { @bursts.any(burst => burst.flow != flow) }
