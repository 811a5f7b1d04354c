// Lets a packet wait for the report that would shrink it.

part of sender

// Returns the frames to send now, in order. They're those that `collect` would give, and this
// packet's unless it waits. Times are in milliseconds, from any start.
pub fn Sender.offer(edit self, packet: [u8], flow: Flow, now: Int) -> List<List<u8>> {
  claim terminates

  // Rule 9: it's due the longest wait after the latest time. The rest is in Room's claims.
  claim @room.now == max(old @room.now, now) and @room.has_nothing_due()
  claim @room.offered == old @room.offered + [Offer { flow, packet, due: @room.due_if_offered() }]
  claim @has_released(old self, [], result)

  // This is the packet's one scan, however long it waits.
  claim never uses anchors.roll except [anchors.scan_block]
  claim before anchors.scan_block(scanned, place) {
    scanned.is_prefix_of(packet) and anchors.is_unscanned_from(place)
  }

  var frames = List<List<u8>>()
  may_wait = @room.could_hold(packet)
  @room.set_time(now)
  @release(if may_wait { :nothing } else { :all_of(flow) }, edit frames)

  found = anchors.scan(packet)
  is_behind = @room.first_of(flow) is not none
  if is_behind and not may_wait { agenda_is_wrong() }

  counts_on = if may_wait and not is_behind {
    @position_counted_on(packet, found, flow)
  } else {
    none
  }

  if is_behind or counts_on is not none {
    @release(:space(space_for(packet)), edit frames)
    is_first = @room.first_of(flow) is none
    ticket = @room.add(flow, packet, found)
    if counts_on is some(position) {
      @agenda.hold(ticket, flow, position)
    } else if is_first {
      @agenda.add(ticket, flow)
    }
  } else {
    @room.pass(flow, packet)
    frames.push(@send(packet, found, flow))
  }

  // That may have pushed out the packets ahead of it, or overwritten what others were waiting for.
  @release(:nothing, edit frames)
  frames
}

// Returns the frames of the packets that have finished waiting, in order. Call it after each
// report, and when the next packet is due. A time earlier than the latest counts as the latest.
pub fn Sender.collect(edit self, now: Int) -> List<List<u8>> {
  claim terminates
  claim never uses anchors.roll

  claim @room.now == max(old @room.now, now) and @room.has_nothing_due()
  claim @room.offered == old @room.offered
  claim @has_released(old self, [], result)

  var frames = List<List<u8>>()
  @room.set_time(now)
  @release(:nothing, edit frames)
  frames
}

// Returns the frames of all the waiting packets, oldest first.
pub fn Sender.empty_room(edit self) -> List<List<u8>> {
  claim terminates
  claim never uses anchors.roll

  claim @room.is_empty() and @room.offered == old @room.offered
  claim @has_released(old self, [], result)

  var frames = List<List<u8>>()
  @release(:space(@room.limits.size), edit frames)
  frames
}

pub fn Sender.waiting_count(self) -> Size { @room.count() }

// Returns when the oldest waiting packet has to leave, or none if there isn't one.
pub fn Sender.next_due(self) -> Int? { @room.oldest()?.due }

// What has to leave the room, even if it has a reason to wait and isn't due.
type Demand =
  | nothing
  | all_of(Flow)
  | space(Int)  // The oldest packets, until so many bytes are free.

// Sends the oldest packet that has to leave or has no reason to wait, until there's no such packet.
fn Sender.release(edit self, demand: Demand, edit frames: List<List<u8>>) {
  claim @meets(demand) and @room.offered == old @room.offered and @room.now == old @room.now
  claim @has_released(old self, old frames, frames)

  if demand is :all_of(flow) and @room.first_of(flow) is some(first) {
    @agenda.add(first.ticket, flow)
  }

  while @next_to_leave(demand) is some(flow) {
    invariant @has_released(old self, old frames, frames)
    decreases @room.used

    @send_first_of(flow, edit frames)
  }
}

fn Sender.next_to_leave(edit self, demand: Demand) -> Flow? {
  claim if result is none { @meets(demand) }

  oldest = try @room.oldest()
  is_crowded = demand is :space(needed) and needed > @room.limits.size - @room.used
  if oldest.due <= @room.now or is_crowded { return oldest.flow }

  @agenda.reopen(@reachable().start)
  loop {
    decreases @agenda.unjudged.size

    flow = try @agenda.next()
    if demand == :all_of(flow) { return flow }

    first = @room.first_of(flow) else agenda_is_wrong()
    ticket = first.ticket
    counts_on = @position_counted_on(first.packet, first.anchors, flow) else return flow
    @agenda.hold(ticket, flow, counts_on)
  }
}

fn Sender.send_first_of(edit self, flow: Flow, edit frames: List<List<u8>>) {
  claim @room.used < old @room.used
  claim @room.offered == old @room.offered and @room.now == old @room.now
  claim @has_released(old self, old frames, frames)

  leaving = @room.remove_first_of(flow) else agenda_is_wrong()
  @agenda.remove(leaving.ticket)
  if @room.first_of(flow) is some(next) { @agenda.add(next.ticket, flow) }
  frames.push(@send(leaving.packet, leaving.anchors, flow))
}

fn agenda_is_wrong() -> never {
  panic("the agenda lists the first packet of each waiting flow")
}

// Returns the earliest position that a packet would count on if it waited for a report, or none if
// it should go now.
fn Sender.position_counted_on(edit self, packet: [u8], found: Anchors, flow: Flow) -> Position? {
  // No report could help a packet that's too large for a history, or for the rest of the session.
  if packet.size > @reach or Position.of(@history.end + packet.size) is none { return none }

  @with_matcher(packet, flow, (matcher, known, boundaries) => {
    forecast.position_counted_on(edit matcher, known, boundaries, found)
  })
}

// The claims above are written in terms of these definitions.

spec fn Sender.meets(self, demand: Demand) -> Bool {
  @room.has_nothing_due()
    and if demand is :space(needed) { @room.is_empty() or @room.used + needed <= @room.limits.size }
}

// Whether a list has gained one frame for each packet that has left since an earlier time, in
// order.
spec fn Sender.has_released(
  self,
  earlier: Sender,
  earlier_frames: [List<u8>],
  frames: [List<u8>],
) -> Bool {
  @follows_on(earlier)
    and earlier.room.left.is_prefix_of(@room.left)
    and frames.size - earlier_frames.size == @room.left.size - earlier.room.left.size
    and if earlier.is_on_record() and earlier.last_sent(earlier_frames) { @last_sent(frames) }
}

// Whether these are the frames of the latest packets to leave.
spec fn Sender.last_sent(self, frames: [List<u8>]) -> Bool {
  every i, frame in frames {
    @room.left.get(@room.left.size - frames.size + i) is some(ticket)
      and @room.offered.get(ticket) is some(offer)
      and @carries(frame, offer.packet)
  }
}
