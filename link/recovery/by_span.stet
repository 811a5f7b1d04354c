// Recovery by span. The caller names any span, keeps track of what's left of it, and asks again for
// each packet that's refused.

part of proved

// Asks for a span, and then for what each answer leaves of it. All of that gets through.
pub fn Link.recover_span(edit self, wanted: Span) {
  proved require @receiver.session == @sender.session

  // Rule 5: whatever has happened before, that brings each packet that the sender still has.
  claim @has_recovered(wanted.start, wanted.end)
  claim terminates

  var start = wanted.start
  while start < wanted.end {
    invariant @receiver.session == @sender.session and @has_recovered(wanted.start, start)
    decreases wanted.end - start

    end = @recover_start_of_span(Span { start, end: wanted.end }) else return
    start = min(end, wanted.end)
  }
}

// Makes a request that gets through, as do any frames that answer it, and then asks again for any
// of them that are refused. Returns where the last ends.
pub fn Link.recover_start_of_span(edit self, wanted: Span) -> Position? {
  proved require @receiver.session == @sender.session

  // It brings the span's first packets, and the rest stay a gap.
  claim @follows_on(old self)
  claim if result is some(end) {
    wanted.start < end
      and @has_recovered(wanted.start, min(end, wanted.end))
      and @has_arrived(end - 1)
      and @receiver.still_awaits(old @receiver, end)
  } else {
    @has_recovered(wanted.start, wanted.end)
  }

  resent = @answer(wanted)
  end = packet_end(try resent.last())
  var refused = List<Span>()
  for at, frame in resent {
    invariant @follows_on(old self) and @receiver.still_awaits(old @receiver, end)
    invariant @accounts_for(resent[..at], refused)

    _ = @deliver(frame)
    if @record.refused is some(packet) { refused.push(packet) }
  }

  @recover_refused_in_span(refused, end)
  prove every frame in resent {
    every position in position_of(frame)..end_of(frame) { @has_arrived(position) }
  }

  end
}

// Asks for each of an answer's refused packets until it comes.
fn Link.recover_refused_in_span(edit self, refused: [Span], end: Position) {
  proved require @receiver.session == @sender.session
  proved require every packet in refused {
    @can_resend(packet.start, packet.end) and packet.end <= end
  }

  claim @follows_on(old self) and @receiver.still_awaits(old @receiver, end)
  claim every packet in refused { @has_all_arrived(packet) }

  for packet in refused {
    // The receiver may have forgotten the refusal, if the packet has since left its history.
    if not @retry_packet_of_span(packet) { _ = @retry_packet_of_span(packet) }
  }
}

// Asks for one packet, and returns false if its frame is refused.
fn Link.retry_packet_of_span(edit self, packet: Span) -> Bool {
  proved require @receiver.session == @sender.session and @can_resend(packet.start, packet.end)

  claim @follows_on(old self) and @receiver.still_awaits(old @receiver, packet.end)
  claim if result { @has_all_arrived(packet) } else { @receiver.refused.covers(packet) }
  claim result or not (old @receiver).refused.covers(packet)

  resent = @answer(packet)
  _ = @deliver(resent[0])
  @record.refused is none
}

fn packet_end(frame: [u8]) -> Position {
  proved require wire.open(frame) is some(message) and origins.of_frame(message) is not none

  claim result == end_of(frame)

  wire.Message { header, body } = wire.open(frame) else panic("a sender's frame can be opened")
  if header.kind != :packed { return header.position + body.size }
  packed.parse(header.position, body)?.span.end else panic("a sender's frame can be parsed")
}

// The claims above are written in terms of these definitions.

// Whether each packet has arrived that begins between two positions, and that the sender still has.
spec fn Link.has_recovered(self, start: Int, end: Int) -> Bool {
  every packet in @sender.transcript.packets {
    if start <= packet.start < end and @sender.history.window().has(packet.start) {
      @has_all_arrived(packet)
    }
  }
}

// Whether each byte of some frames' packets has arrived, or is in one that was refused.
spec fn Link.accounts_for(self, frames: [List<u8>], refused: [Span]) -> Bool {
  every frame in frames {
    every position in position_of(frame)..end_of(frame) {
      @has_arrived(position) or any packet in refused { packet.has(position) }
    }
  }
}
