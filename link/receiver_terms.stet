// The terms that the receiver's claims are written in, by subject. None of this is built.

part of receiver

// Frames and sessions.

// Where a frame's packet lies in the stream. It's none unless a sender could have made the frame.
spec fn span_of(frame: [u8]) -> Span? {
  message = try wire.open(frame)
  meant = try origins.of_frame(message)
  Span { start: message.header.position, end: message.header.position + meant.size }
}

spec fn is_in_full(frame: [u8]) -> Bool {
  wire.open(frame) is some(message)
    and message.header.kind is :opening | :literal
    and message.header.position + message.body.size < 1 << 56
}

spec fn Receiver.is_in_session_of(self, frame: [u8]) -> Bool {
  wire.open(frame) is some(message) and @session == message.header.session
}

// Exact delivery.

// Whether a packet is exactly what a sender's frame stands for, read against the bytes that are
// held.
spec fn Receiver.reads_as(self, frame: [u8], packet: [u8]) -> Bool {
  message = wire.open(frame) else return false
  (packet == message.body or not is_in_full(frame))
    and if origins.of_frame(message) is some(meant) {
      origins.give(meant, packet, @history) and origins.copy_only(meant, @held)
    }
}

// Whether a frame, whoever made it, only refers to bytes of its own session that are still held.
spec fn Receiver.can_follow_all(self, frame: [u8]) -> Bool {
  if wire.open(frame) is some(message)
      and message.header.kind == :packed
      and packed.parse(message.header.position, message.body) is some(parsed) {
    every piece in parsed.pieces {
      if piece is :reference(source) and source.start < source.end {
        @session == message.header.session and @can_follow(piece)
      }
    }
  }
}

spec fn Receiver.can_follow(self, piece: packed.Piece) -> Bool {
  if piece is :reference(source) {
    @history.window().covers(source) and @held.has_all(source)
  } else {
    true
  }
}

// Whether the receiver holds all that a sender's frame refers to, and has room for its packet.
spec fn Receiver.can_expand(self, frame: [u8]) -> Bool {
  wire.open(frame) is some(message)
    and @session == message.header.session
    and origins.of_frame(message) is some(meant)
    and origins.copy_only(meant, @held)
    and meant.size <= @history.size
}

// Whether that would give this packet, and pass the frame's checksum.
spec fn Receiver.can_rebuild(self, frame: [u8], packet: [u8]) -> Bool {
  @can_expand(frame)
    and @reads_as(frame, packet)
    and wire.open(frame) is some(message)
    and origins.checksum_fits(message, packet)
}

// Repeats.

// Whether a frame stands for a packet that isn't empty, and all of which the receiver holds.
spec fn Receiver.is_repeat(self, frame: wire.Message, packet: [u8]) -> Bool {
  start = frame.header.position
  @agrees_with(frame, packet)
    and origins.of_frame(frame)?.size == packet.size
    and packet.size > 0
    and every position in start..start + packet.size { @held.has(position) }
}

// Whether a frame could stand for a packet, for all that the receiver knows of its session.
internal spec fn Receiver.agrees_with(self, frame: wire.Message, packet: [u8]) -> Bool {
  @session == frame.header.session
    and origins.checksum_fits(frame, packet)
    and origins.of_frame(frame) is some(meant)
    and (origins.give(meant, packet, @history) or not origins.copy_only(meant, @held))
    and @holds_nothing_but(frame.header.position, packet)
}

// Whether whatever it holds in the place of some bytes is the same as them.
internal spec fn Receiver.holds_nothing_but(self, start: Int, bytes: [u8]) -> Bool {
  every offset, byte in bytes {
    if @held.has(start + offset) { @history.byte_at(start + offset) == byte }
  }
}

// The history.

// Whether all that it holds is either a frame's packet, in its place, or something that it held
// earlier, from the same session, and hasn't overwritten.
spec fn Receiver.has_only_gained(self, earlier: Receiver, frame: [u8], packet: [u8]) -> Bool {
  every position: Position {
    if @held.has(position) {
      if wire.open(frame) is some(message)
          and 0 <= position - message.header.position < packet.size {
        @history.byte_at(position) == packet[position - message.header.position]
      } else {
        @session == earlier.session and @still_holds(earlier, position)
      }
    }
  }
}

spec fn Receiver.has_stored(self, earlier: Receiver, start: Int, bytes: [u8]) -> Bool {
  every position: Position {
    if @held.has(position) {
      if 0 <= position - start < bytes.size {
        @history.byte_at(position) == bytes[position - start]
      } else {
        @still_holds(earlier, position)
      }
    }
  }
}

spec fn Receiver.still_holds(self, earlier: Receiver, position: Int) -> Bool {
  earlier.held.has(position) and @history.byte_at(position) == earlier.history.byte_at(position)
}

// Whether the history ends at a position, unless it had already passed that in the same session.
spec fn Receiver.has_reached(self, earlier: Receiver, end: Int) -> Bool {
  @history.end == end
    or (@history.end > end and @history.end == earlier.history.end and @session == earlier.session)
}

// Gaps.

// Whether the byte at a position is missing, and would be reported as a gap once a later one came.
internal spec fn Receiver.awaits(self, position: Int) -> Bool {
  position >= max(@gaps_from, @history.window().start) and not @held.has(position)
}

// Whether no gap has been filled or given up on, from a position on.
internal spec fn Receiver.still_awaits(self, earlier: Receiver, from: Int) -> Bool {
  every position: Position {
    if position >= from and earlier.awaits(position) { @awaits(position) }
  }
}

// Whether nothing that had arrived has become a gap, no gap was given up on while it was in the
// history and there was room to remember it, and no awaited packet's refusal has been forgotten.
internal spec fn Receiver.follows_on(self, earlier: Receiver) -> Bool {
  @history.size == earlier.history.size
    and @history.end >= earlier.history.end
    and (@gaps_from == earlier.gaps_from or earlier.held.spans.size == max_spans)
    and every position: Position {
      if @awaits(position) {
        earlier.awaits(position) and (@refused.has(position) or not earlier.refused.has(position))
      }
    }
}

// Whether the packet at a position added a span only if it didn't join the one before it, and
// nothing was forgotten unless there was no room for that.
internal spec fn Receiver.keeps_its_spans(self, earlier: Receiver, start: Int) -> Bool {
  @held.spans.size <= earlier.held.spans.size + 1
    and (@held.spans.size <= earlier.held.spans.size or not earlier.held.has(start - 1))
    and if earlier.has_room_for(start) {
      @gaps_from == earlier.gaps_from and every position: Position {
        if earlier.held.has(position) and @history.window().has(position) { @held.has(position) }
      }
    }
}

internal spec fn Receiver.has_room_for(self, start: Int) -> Bool {
  @held.spans.size < max_spans or @held.has(start - 1)
}
