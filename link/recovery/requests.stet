// What both ways to recover are built on: one request that gets through, and its answer.

part of proved

// Makes a request that gets through, and returns the frames that it puts on the line.
fn Link.answer(edit self, wanted: Span) -> List<List<u8>> {
  proved require @receiver.session == @sender.session

  claim @frames == old @frames + result and @sender.session == old @sender.session
  claim identical(@sender.history, old @sender.history)
  claim identical(@sender.boundaries, old @sender.boundaries)
  claim identical(@sender.transcript, old @sender.transcript)
  claim identical(@receiver, old @receiver) and identical(@record, old @record)

  claim every frame in result {
    @can_resend(position_of(frame), end_of(frame))
      and (is_literal(frame) or not @receiver.refused.has(position_of(frame)))
      and position_of(frame) < wanted.end
      and wanted.start <= position_of(frame) < end_of(frame) <= answered_until(wanted, result)
  }

  claim @risks_few(result, wanted)
  claim if @receiver.held.is_full() {
    every frame in result { is_literal(frame) }
  }

  claim every start in wanted.start..wanted.end {
    if @can_resend_from(start) { result.size > 0 and position_of(result[0]) <= start }
  }

  // It skips no packet, since no two packets begin at the same place.
  claim every packet in @sender.transcript.packets {
    if wanted.has(packet.start)
        and packet.start < min(packet.end, answered_until(wanted, result))
        and @sender.history.window().has(packet.start) {
      any frame in result {
        position_of(frame) == packet.start and end_of(frame) == packet.end
      }
    }
  }

  resent = @sender.handle_feedback(@receiver.request(wanted)) catch _ { return [] }
  prove every frame in resent { @sender.transcript.has_frame(frame, @sender.session) } by {
    resent_is_in_record(@record, @sender, frame)
  }

  @frames.extend(resent)
  resent
}

// Both recoveries' claims are written in terms of these definitions.

// Whether the byte at a position was delivered, and is in no gap.
spec fn Link.has_arrived(self, position: Int) -> Bool {
  @record.was_delivered(position) and not @receiver.awaits(position)
}

spec fn Link.has_all_arrived(self, packet: Span) -> Bool {
  every position in packet.start..packet.end { @has_arrived(position) }
}

// Whether one whole packet lies between two positions, and is still in the sender's history.
spec fn Link.can_resend(self, start: Int, end: Int) -> Bool {
  @sender.boundaries.has_packet(start, end) and @sender.history.window().has(start)
}

spec fn Link.can_resend_from(self, start: Int) -> Bool {
  (any edge in @sender.boundaries.edges { edge == start }) and @sender.history.window().has(start)
}

// Whether no new packet has been sent since an earlier time, and nothing that had arrived is lost.
spec fn Link.follows_on(self, earlier: Link) -> Bool {
  @receiver.session == @sender.session
    and @sender.transcript.packets == earlier.sender.transcript.packets
    and identical(@sender.history, earlier.sender.history)
    and identical(@sender.boundaries, earlier.sender.boundaries)
    and @receiver.history.end >= earlier.receiver.history.end
    and every position: Position { not earlier.has_arrived(position) or @has_arrived(position) }
}

// Where an answer's last packet ends. One with no packets leaves nothing to ask for.
spec fn answered_until(wanted: Span, frames: [List<u8>]) -> Int {
  if frames.last() is some(last) { end_of(last) } else { wanted.end }
}

// Whether an answer's packets are in a row, and only as many as the receiver has spans to spare
// could be refused, apart from the last of a span.
spec fn Link.risks_few(self, frames: [List<u8>], wanted: Span) -> Bool {
  (every i in 1..frames.size { end_of(frames[i - 1]) == position_of(frames[i]) })
    and every i, frame in frames {
      i < @receiver.spare_spans() or end_of(frame) >= wanted.end or is_safe(frame, @receiver)
    }
}

// Whether a receiver holds all that a frame refers to.
spec fn is_safe(frame: [u8], receiver: Receiver) -> Bool {
  wire.open(frame) is some(message)
    and origins.of_frame(message) is some(meant)
    and origins.copy_only(meant, receiver.held)
}
