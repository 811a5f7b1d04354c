// Answers a request, by sending its packets again from the history.

part of sender

// The most that an answer's frames take together, unless there's only one. It's half a second at
// 1 Mbit/s.
const max_answer_size = 65_536

// Returns a frame for each packet that begins in the wanted span and is still in the history, until
// the answer is full.
fn Sender.resend(self, request: Request) -> List<List<u8>> fails BadFeedback {
  require request.wanted.start <= @history.end

  claim if succeeds {
    @answers(request.wanted, result)
      and keep_to(request, result)
      and (result.size == 1 or result.sum(frame => frame.size) <= max_answer_size)
      and every frame in result { @is_resent(frame) }
  } else {
    fails :overwritten
      and @answers(request.wanted, [])
      and request.wanted.start < @history.window().start
  }

  (wanted, window) = (request.wanted, @history.window())
  var frames = List<List<u8>>(), answer_size = 0
  var start = @boundaries.first_in(Span { start: max(wanted.start, window.start), end: window.end })
  while start < min(wanted.end, window.end) {
    invariant max(wanted.start, window.start) <= start <= window.end
      and @boundaries.edges.has(start)

    // Each frame runs from one packet's start to the next, so it's a packet that was sent.
    invariant every frame in frames { @is_resent(frame) }
    invariant keep_to(request, frames)
    invariant every i in 1..frames.size { end_of(frames[i - 1]) == position_of(frames[i]) }
    invariant every frame in frames { wanted.has(position_of(frame)) and end_of(frame) <= start }

    invariant every edge in @boundaries.edges {
      if max(wanted.start, window.start) <= edge < start {
        any frame in frames { position_of(frame) == edge }
      }
    }

    invariant answer_size == frames.sum(frame => frame.size)
    invariant frames.size == 1 or answer_size <= max_answer_size
    invariant if frames.last() is some(last) { end_of(last) == start }

    end = @boundaries.first_in(Span { start: start + 1, end: window.end })
    space = if frames.is_empty() { Int.max_value() } else { max_answer_size - answer_size }
    packet = Span { start, end }
    frame = @frame_again(packet, @referable(packet, request, frames.size), space) else break
    answer_size += frame.size
    frames.push(frame)
    start = end
  }

  if frames.is_empty() and wanted.start < window.start { fail :overwritten }
  frames
}

// Returns the part of the stream whose confirmed bytes a packet may refer to, after so many other
// frames of an answer. It's empty if the packet has to go in full.
fn Sender.referable(self, packet: Span, request: Request, earlier_frames: Size) -> Span {
  require @history.window().covers(packet)

  claim @history.window().start <= result.start and result.end <= packet.start
  claim result.size() == 0
    or (not request.in_full.has(packet.start)
      and (request.may_risk(packet.end, earlier_frames) or request.earliest_held.covers(result))
      and request.earliest_held.start <= result.start)

  nothing = Span { start: packet.start, end: packet.start }
  is_wanted_in_full = request.in_full.start <= packet.start < request.in_full.end
  if is_wanted_in_full or not (anchors.min_window_size <= packet.size() <= @reach) {
    return nothing
  }

  // The receiver has nothing before its earliest span, and may have lost anything after it.
  start = max(@reachable().start, request.earliest_held.start)
  end = if request.may_risk(packet.end, earlier_frames) {
    packet.start
  } else {
    min(packet.start, request.earliest_held.end)
  }

  if start < end { Span { start, end } } else { nothing }
}

// Returns the frame for a packet in the history, or none if that would take more than some space.
fn Sender.frame_again(self, span: Span, referable: Span, space: Int) -> List<u8>? {
  require @history.window().covers(span)
  require @history.window().start <= referable.start and referable.end <= span.start

  claim if result is some(frame) {
    position_of(frame) == span.start
      and end_of(frame) == span.end
      and @matches_history(frame)
      and frame.size <= space
      and (is_literal(frame) or referable.size() > 0)
      and refers_between(frame, referable.start, referable.end)
  } else {
    wire.header_size + span.size() > space
  }

  (front, back) = @history.parts(span)
  prove front + back == @history.bytes_at(span.start, span.size())
  if referable.size() > 0 {
    lost = Lost { span, history: @history, confirmed: @confirmed, sources: @sources, referable }
    body_size = lost.packed_size()
    if body_size < span.size() {
      if wire.header_size + body_size > space { return none }
      header = Header { kind: :packed, session: @session, position: span.start }
      var frame = wire.begin(header, body_size)
      packed.pack(span.start, front, lost.repeats(), edit frame, back)

      // It always fits. The limits are proved from this test, and don't rely on packed_size.
      if frame.size <= wire.header_size + body_size { return wire.finish(frame) }
    }
  }

  if wire.header_size + span.size() > space { return none }
  @literal_frame(span.start, front, back)
}

// The claims above are written in terms of these definitions.

// Whether a frame stands for one whole packet in the history.
internal spec fn Sender.is_resent(self, frame: [u8]) -> Bool {
  position_of(frame) >= @history.window().start
    and @boundaries.has_packet(position_of(frame), end_of(frame))
    and @matches_history(frame)
}

// Whether a frame stands for exactly the bytes at its position, only refers to earlier ones that
// are confirmed and still in the history, and has grown by no more than its header.
spec fn Sender.matches_history(self, frame: [u8]) -> Bool {
  message = wire.open(frame) else return false
  meant = origins.of_frame(message) else return false
  packet = @history.bytes_at(message.header.position, meant.size)
  message.header.session == @session
    and frame.size <= meant.size + wire.header_size
    and origins.checksum_fits(message, packet)
    and origins.give(meant, packet, @history)
    and origins.copy_only(meant, @confirmed)
    and every origin in meant {
      if origin is :copied(position) {
        @history.window().start <= position < message.header.position
      }
    }
}

// Whether there's one frame, in order, for each packet of the history that begins in a span, up to
// the first that doesn't fit.
spec fn Sender.answers(self, wanted: Span, frames: [List<u8>]) -> Bool {
  (every frame in frames { wanted.has(position_of(frame)) })
    and (every j, later in frames {
      every i in 0..j { end_of(frames[i]) <= position_of(later) }
    })
    and (every i in 1..frames.size { end_of(frames[i - 1]) == position_of(frames[i]) })
    and every start in @boundaries.edges {
      if wanted.has(start) and @history.window().has(start) {
        (any frame in frames { position_of(frame) == start }) or @is_full_before(frames, start)
      }
    }
}

// Whether an answer only has the references that its request allows.
spec fn keep_to(request: Request, frames: [List<u8>]) -> Bool {
  every i, frame in frames {
    (is_literal(frame) or not request.in_full.has(position_of(frame)))
      and (i < request.max_risks
        or end_of(frame) >= request.wanted.end
        or refers_between(frame, request.earliest_held.start, request.earliest_held.end))
  }
}

spec fn refers_between(frame: [u8], start: Int, end: Int) -> Bool {
  wire.open(frame) is some(message)
    and origins.of_frame(message) is some(meant)
    and every origin in meant {
      if origin is :copied(position) { start <= position < end }
    }
}

// Whether an answer ends by a position, and has no room for the next packet in full.
spec fn Sender.is_full_before(self, frames: [List<u8>], position: Int) -> Bool {
  last = frames.last() else return false
  space_left = 65_536 - frames.sum(frame => frame.size) - wire.header_size
  end_of(last) <= position
    and every edge in @boundaries.edges { not (0 < edge - end_of(last) <= space_left) }
}
