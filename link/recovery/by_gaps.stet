// Recovery by gaps. The caller only asks for what the receiver lists, and keeps track of nothing.

part of proved

// A packet's first answer may be refused, and then its second is in full.
const max_tries = 2

// Asks for the oldest gap that the sender can answer, until there's none. All of that gets through,
// but no report does, and a frame that fails is just skipped.
pub fn Link.fill_gaps(edit self) {
  proved require @receiver.session == @sender.session

  // Rule 5: whatever has happened before, that brings each lost packet that the sender still has.
  claim every packet in @sender.transcript.packets {
    if (old self).is_owed(packet) { @has_all_arrived(packet) }
  }

  claim terminates

  var done: Position = 0
  loop {
    invariant @has_only_filled(old self)
    invariant @has_lost_none(old self, 0) and @has_none_to_resend(0, done)

    // Each pass uses up a try of the packet at `done`, or moves on to another, which may have all
    // its tries left. So moving on by a byte has to count for more than those.
    decreases (max_tries + 1) * (@receiver.history.end - done) + @tries_left(done)

    gaps = @receiver.gaps()
    gap = gaps.first_where(each => each.end > done) else return

    // Any earlier gap would get no answer.
    prove @has_none_to_resend(0, gap.start)
    done = @try_to_fill_gap(gap) else gap.end
  }
}

// Makes one such request, for any of the gaps. Returns where the answer's first packet begins.
pub fn Link.try_to_fill_gap(edit self, gap: Span) -> Position? {
  proved require @receiver.session == @sender.session and @is_missing(gap.start, gap.end)

  // No lost packet is forgotten, in this gap or any other. But a receiver that's already full may
  // forget an earlier gap, as it would for any answer.
  claim @has_lost_none(old self, if (old @receiver).held.is_full() { gap.start } else { 0 })

  // The gap's first packet comes at the first request or the second.
  claim @has_none_to_resend(gap.start, result else gap.end)
  claim if result is some(start) {
    gap.has(start) and @can_resend_from(start) and @tries_left(start) < (old self).tries_left(start)
  }

  claim @has_only_filled(old self)

  resent = @answer(gap)
  first = wire.open(try resent.first()) else panic("a sender's frame can be opened")
  if @receiver.held.is_full() {
    @deliver_in_full(resent, gap)
  } else {
    @deliver_with_room(resent, gap)
  }

  first.header.position
}

// Gives the receiver an answer that has no references.
fn Link.deliver_in_full(edit self, resent: [List<u8>], gap: Span) {
  proved require @is_answer_to(gap, resent) and every frame in resent { is_literal(frame) }

  claim @has_only_filled(old self)
  claim @has_lost_none(old self, position_of(resent[0])) and @has_tried(resent[0])

  for at, frame in resent {
    invariant @has_only_filled(old self)
    invariant @frames == old @frames and @has_lost_none(old self, position_of(resent[0]))
    invariant if at > 0 {
      every position in position_of(resent[0])..end_of(resent[at - 1]) { @has_arrived(position) }
    }

    @deliver_in_gap(frame)
  }
}

// Gives the receiver an answer that can't make it forget anything.
fn Link.deliver_with_room(edit self, resent: [List<u8>], gap: Span) {
  proved require @is_answer_to(gap, resent) and not @receiver.held.is_full()

  claim @has_only_filled(old self)
  claim @has_lost_none(old self, 0)
  claim @has_tried(resent[0])

  spec spare = @receiver.spare_spans()
  for at, frame in resent {
    invariant @has_only_filled(old self)
    invariant @frames == old @frames and (at == 0 or @has_tried(resent[0]))
    invariant @has_lost_none(old self, 0) and @receiver.gaps_from == old @receiver.gaps_from
    invariant every position: Position {
      if (old @receiver).held.has(position) { @receiver.held.has(position) }
    }

    // Once the risks are used up, no frame is refused, so each joins the one before.
    invariant @receiver.held.spans.size <= old @receiver.held.spans.size + min(at, spare + 1)
    invariant if spare < at < resent.size { @receiver.held.has(position_of(resent[at]) - 1) }

    @deliver_in_gap(frame)
  }
}

// Gives the receiver the frame of a packet from before the end of its history.
fn Link.deliver_in_gap(edit self, frame: [u8]) {
  spec start = position_of(frame)
  spec end = end_of(frame)

  proved require @receiver.session == @sender.session and any sent in @frames { sent == frame }
  proved require @can_resend(start, end) and @receiver.history.window().has(start)

  claim @has_only_filled(old self)
  claim @frames == old @frames and @has_tried(frame)
  claim @receiver.keeps_its_spans(old @receiver, start)
  claim @has_lost_none(old self, if (old @receiver).has_room_for(start) { 0 } else { start })
  claim if is_safe(frame, old @receiver) {
    every position in start..end { @has_arrived(position) }
  }

  prove every packet in @sender.transcript.packets {
    packet.start == packet.end
      or packet.end <= start
      or end <= packet.start
      or (packet.start == start and packet.end == end)
  }

  _ = @deliver(frame)
}

// The claims above are written in terms of these definitions.

// Whether all that's between two positions is in a gap.
spec fn Link.is_missing(self, start: Int, end: Int) -> Bool {
  end <= @receiver.history.end and every position in start..end { @receiver.awaits(position) }
}

// Whether a packet is in a gap, and the sender still has it.
spec fn Link.is_owed(self, packet: Span) -> Bool {
  @is_missing(packet.start, packet.end) and @sender.history.window().has(packet.start)
}

// Whether each packet that was owed at an earlier time still is, or has come, from a position on.
spec fn Link.has_lost_none(self, earlier: Link, from: Int) -> Bool {
  every packet in @sender.transcript.packets {
    if packet.start >= from and earlier.is_owed(packet) {
      @is_owed(packet) or @has_all_arrived(packet)
    }
  }
}

// Whether the receiver awaits none of the sender's packets that begin between two positions.
spec fn Link.has_none_to_resend(self, from: Int, until: Int) -> Bool {
  every start in from..until { not (@can_resend_from(start) and @receiver.awaits(start)) }
}

// Whether all that the receiver has had since an earlier time is packets from before its end.
spec fn Link.has_only_filled(self, earlier: Link) -> Bool {
  @follows_on(earlier)
    and @receiver.history.end == earlier.receiver.history.end
    and @receiver.history.size == earlier.receiver.history.size
    and every start: Position { @tries_left(start) <= earlier.tries_left(start) }
}

spec fn Link.is_answer_to(self, gap: Span, frames: [List<u8>]) -> Bool {
  @receiver.session == @sender.session
    and @is_missing(gap.start, gap.end)
    and frames.size > 0
    and @risks_few(frames, gap)
    and every frame in frames {
      (any sent in @frames { sent == frame })
        and @can_resend(position_of(frame), end_of(frame))
        and gap.has(position_of(frame))
    }
}

// The most answers that the packet at a position can need.
spec fn Link.tries_left(self, start: Int) -> Int {
  if not @receiver.awaits(start) { 0 } else if @receiver.refused.has(start) { 1 } else { max_tries }
}

spec fn Link.has_tried(self, frame: [u8]) -> Bool {
  @tries_left(position_of(frame)) <= if is_literal(frame) { 0 } else { 1 }
}
