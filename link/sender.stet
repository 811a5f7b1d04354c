// The end of a link that turns packets into frames.

part offers

import ./agenda { Agenda }
import ./anchors { Anchors }
import ./boundaries { Boundaries }
import ./flows { Flow, Flows }
import ./forecast
import ./history { History, HistorySize }
import ./known { Known }
import ./lost { Lost }
import ./matcher { Matcher }
import ./origins
import ./packed
import ./report { Report }
import ./request { Request }
import ./room { Offer, Room, WaitingRoom, no_room, space_for }
import ./sources { Sources }
import ./spans { Position, Span, SpanSet }
import ./transcript { Transcript }
import ./wire { Header }

// The most that an answer's frames take together, unless there's only one. It's half a second at
// 1 Mbit/s.
const max_answer_size = 65_536

// Why a message from the receiver was refused.
pub type BadFeedback =
  | damaged      // It isn't a message that a receiver made.
  | never_sent   // It's about bytes that this sender hasn't sent, so the session has been reused.
  | overwritten  // It asks for packets that have all left the history.

BadFeedback is Shown {
  fn text(self) -> Text {
    match self {
      :damaged => "the feedback is damaged"
      :never_sent => "the feedback is about bytes that were never sent"
      :overwritten => "the requested packets are no longer in the history"
    }
  }
}

pub unique type Sender {
  internal readonly session: u32,
  internal readonly history: History,
  internal readonly boundaries: Boundaries,
  matcher: Matcher,
  sources: Sources,
  // The positions that the receiver has said that it holds.
  internal readonly confirmed: SpanSet,
  // Where the latest report ended. The packets after it are still on their way.
  reported_end: Position,
  flows: Flows,
  // The smaller of the two ends' histories, once a report has said what the other is.
  reach: HistorySize,
  internal readonly room: Room,
  agenda: Agenda,
  // It's only for proofs, and takes no memory.
  internal readonly transcript: ProofOnly<Transcript>,
} where reach <= history.size
  claim @boundaries.is_valid()
  claim @boundaries.end() == @history.end and @boundaries.history_size() == @history.size

  // No table grows with the traffic.
  claim @matcher.is_sized_for(@history.size) and @sources.is_sized_for(@history.size)
  claim every method { @history.size == old @history.size }
  claim every method {
    @room.limits == old @room.limits and @flows.capacity == old @flows.capacity
  }

  // Nothing else releases a packet.
  claim every pub method except [offer, collect, empty_room] { identical(@room, old @room) }

// The session tells this sender's stream from an earlier one's, so choose it at random. Only
// packets that are offered use the waiting room.
pub fn Sender.new(
  session: u32,
  history_size: HistorySize,
  waiting_room: WaitingRoom = no_room,
) -> Sender {
  claim result.confirmed.spans.is_empty()
  claim result.is_on_record() and result.transcript.packets.is_empty()
  claim result.room.limits == waiting_room and result.room.offered.is_empty()
  claim result.session == session
    and result.history.size == history_size
    and result.boundaries.edges == [0]

  Sender {
    session,
    history: History.new(history_size),
    boundaries: Boundaries.new(history_size),
    matcher: Matcher.new(history_size),
    sources: Sources.new(history_size),
    confirmed: SpanSet.new(),
    reported_end: 0,
    flows: Flows.new(waiting_room.bursts_to_remember()),
    reach: history_size,
    room: Room.new(waiting_room),
    agenda: Agenda.new(),
    transcript: proof_only(Transcript { stream: [], packets: [] }),
  }
}

// Returns the frame to send in place of a packet.
pub fn Sender.encode(edit self, packet: [u8]) -> List<u8> {
  // Whatever feedback it has had, it only panics at the end of the session.
  claim never panics except [Sender.encode_scanned]
  claim terminates

  claim result.size <= packet.size + wire.header_size

  // The packet is scanned in one pass: each block begins past all those before it.
  claim never uses anchors.roll except [anchors.scan_block]
  claim before anchors.scan_block(scanned, place) {
    scanned.is_prefix_of(packet) and anchors.is_unscanned_from(place)
  }

  @send(packet, anchors.scan(packet), flow: none)
}

// Returns a packet's frame, and adds the packet to the transcript.
fn Sender.send(edit self, packet: [u8], found: Anchors, flow: Flow?) -> List<u8> {
  claim @transcript.stream == old @transcript.stream + packet
  claim @transcript.packets
    == old @transcript.packets + [Span { start: old @history.end, end: @history.end }]
  claim @follows_on(old self) and identical(@room, old @room)
  claim result.size <= packet.size + wire.header_size
  claim if (old self).is_on_record() { @carries(result, packet) }

  start = @history.end
  frame = @encode_scanned(packet, found, flow)
  @transcript = proof_only(
    Transcript {
      stream: @transcript.stream + packet,
      packets: @transcript.packets + [Span { start, end: @history.end }],
    }
  )
  frame
}

// Gives a packet its place in the stream, and returns its frame. Every packet goes through here.
fn Sender.encode_scanned(edit self, packet: [u8], found: Anchors, flow: Flow?) -> List<u8> {
  claim never panics except [Sender.encode_scanned]
  claim terminates
  claim terminates

  claim result.size <= packet.size + wire.header_size

  // The frame stands for exactly this packet, at the end of the stream. Each byte that it doesn't
  // carry is in history that the receiver has confirmed, and that's still within reach.
  claim wire.open(result) is some(frame)
    and frame.header.session == @session
    and frame.header.position == old @history.end
    and origins.checksum_fits(frame, packet)
    and origins.of_frame(frame) is some(meant)
    and origins.give(meant, packet, old @history)
    and origins.copy_only(meant, old @confirmed)
    and (frame.header.kind != :packed or packet.size <= @reach)
    and every origin in meant {
      if origin is :copied(position) { 1 <= old @history.end - position <= @reach }
    }

  // The history gets the packet, as far as it fits, and keeps the earlier bytes that still fit.
  claim @history.end == old @history.end + packet.size
  claim every position in @history.window().start..@history.end {
    @history.byte_at(position)
      == if position < old @history.end {
        (old @history).byte_at(position)
      } else {
        packet[position - old @history.end]
      }
  }

  // A reference only replaces bytes that are equal to the ones that it points to, and only points
  // to history that the receiver has confirmed and that hasn't been overwritten.
  claim before packed.pack(start, front, repeats, _, back) {
    start == old @history.end and front + back == packet and every repeat in repeats {
      (old @history).has_at(repeat.source.start, packet[repeat.offset..repeat.end()])
        and (old @confirmed).has_all(repeat.source)
        and start - old @reach <= repeat.source.start
        and repeat.source.end <= start
    }
  }

  claim @boundaries.edges
    == if packet.is_empty() {
      old @boundaries.edges
    } else {
      old @boundaries.edges + [@history.end]
    }

  claim identical(@confirmed, old @confirmed) and @session == old @session

  start = @history.end
  end = Position.of(start + packet.size) else panic("a session can't carry 2^56 bytes")

  known = Known {
    packet,
    flow,
    history: @history,
    confirmed: @confirmed,
    sources: @sources,
    reachable: @reachable(),
    reported_end: @reported_end,
    flows: @flows,
  }

  repeats = @matcher.find_repeats(known, @boundaries, found)

  // This comes after the search, since the packet may overwrite the bytes that it repeats.
  @history.write(start, packet)
  @boundaries.add(Span { start, end })
  @flows.add(Span { start, end }, flow)
  @sources.add(Span { start, end }, repeats)

  // A receiver won't expand a packet that's larger than its history.
  if not repeats.is_empty() and packet.size <= @reach {
    header = Header { kind: :packed, session: @session, position: start }
    var frame = wire.begin(header, packed.expected_size(packet, repeats))
    packed.pack(start, packet, repeats, edit frame)
    if frame.size < wire.header_size + packet.size { return wire.finish(frame) }
  }

  @literal_frame(start, packet)
}

// Acts on a report or a request from the receiver, and returns any frames to send in answer.
// An answer is at most 65,536 bytes, or one frame. Feedback that's out of date, or is for another
// session, is ignored.
pub fn Sender.handle_feedback(edit self, feedback: [u8]) -> List<List<u8>> fails BadFeedback {
  claim never panics
  claim terminates

  claim if wire.open(feedback) is none { fails :damaged and identical(self, old self) }

  // A position is only confirmed by an undamaged report of this session that lists it.
  claim every position: Position {
    if @confirmed.has(position) and not (old @confirmed).has(position) {
      wire.open(feedback) is some(message)
        and message.header.kind == :report
        and message.header.session == @session
        and Report.parse(message) is some(report)
        and report.lists(position)
    }
  }

  claim identical(@history, old @history) and identical(@boundaries, old @boundaries)
  claim @session == old @session
  claim identical(@transcript, old @transcript)

  // Whatever the feedback says, each frame that's returned is a packet as it was first sent.
  claim if succeeds {
    every frame in result { @is_resent(frame) }
  }

  // No feedback can flood the line.
  claim if succeeds {
    result.size == 1 or result.sum(frame => frame.size) <= 65_536
  }

  // A request gets as many of the packets that it asks for as fit, if any of them is left.
  claim if wire.open(feedback) is some(message)
      and message.header.kind == :request
      and message.header.session == @session
      and Request.parse(message) is some(asked)
      and asked.wanted.start <= @history.end {
    wanted = asked.wanted
    if succeeds {
      @answers(wanted, result) and keep_to(asked, result)
    } else {
      fails :overwritten and @answers(wanted, []) and wanted.start < @history.window().start
    }
  }

  message = wire.open(feedback) else fail :damaged
  if not wire.is_feedback(message.header.kind) { fail :damaged }
  if message.header.session != @session { return [] }
  if message.header.position > @history.end { fail :never_sent }
  if message.header.kind == :request { return @resend(Request.parse(message) else fail :damaged) }

  @confirm(Report.parse(message) else fail :damaged)
  []
}

// Returns a frame for each packet that begins in the wanted span and is still in the history, until
// the answer is full.
fn Sender.resend(self, request: Request) -> List<List<u8>> fails BadFeedback {
  require request.wanted.start <= @history.end

  claim if succeeds {
    @answers(request.wanted, result)
      and keep_to(request, result)
      and (result.size == 1 or result.sum(frame => frame.size) <= max_answer_size)
      and every frame in result { @is_resent(frame) }
  } else {
    fails :overwritten
      and @answers(request.wanted, [])
      and request.wanted.start < @history.window().start
  }

  (wanted, window) = (request.wanted, @history.window())
  var frames = List<List<u8>>(), answer_size = 0
  var start = @boundaries.first_in(Span { start: max(wanted.start, window.start), end: window.end })
  while start < min(wanted.end, window.end) {
    invariant max(wanted.start, window.start) <= start <= window.end
      and @boundaries.edges.has(start)

    // Each frame runs from one packet's start to the next, so it's a packet that was sent.
    invariant every frame in frames { @is_resent(frame) }
    invariant keep_to(request, frames)
    invariant every i in 1..frames.size { end_of(frames[i - 1]) == position_of(frames[i]) }
    invariant every frame in frames { wanted.has(position_of(frame)) and end_of(frame) <= start }

    invariant every edge in @boundaries.edges {
      if max(wanted.start, window.start) <= edge < start {
        any frame in frames { position_of(frame) == edge }
      }
    }

    invariant answer_size == frames.sum(frame => frame.size)
    invariant frames.size == 1 or answer_size <= max_answer_size
    invariant if frames.last() is some(last) { end_of(last) == start }

    end = @boundaries.first_in(Span { start: start + 1, end: window.end })
    space = if frames.is_empty() { Int.max_value() } else { max_answer_size - answer_size }
    until = if request.may_risk(end, frames.size) {
      start
    } else {
      min(start, request.earliest_held.end)
    }

    frame = @frame_again(Span { start, end }, request, until, space) else break
    answer_size += frame.size
    frames.push(frame)
    start = end
  }

  if frames.is_empty() and wanted.start < window.start { fail :overwritten }
  frames
}

// Returns the frame for a packet in the history, or none if that would take more than some space.
// Its references all end by `until`.
fn Sender.frame_again(
  self,
  span: Span,
  request: Request,
  until: Position,
  space: Int,
) -> List<u8>? {
  require @history.window().covers(span) and until <= span.start

  claim if result is some(frame) {
    position_of(frame) == span.start
      and end_of(frame) == span.end
      and @matches_history(frame)
      and frame.size <= space
      and (is_literal(frame) or not request.in_full.has(span.start))
      and refers_between(frame, request.earliest_held.start, until)
  } else {
    wire.header_size + span.size() > space
  }

  (front, back) = @history.parts(span)
  prove front + back == @history.bytes_at(span.start, span.size())
  is_wanted_in_full = request.in_full.start <= span.start < request.in_full.end
  if not is_wanted_in_full and anchors.min_window_size <= span.size() <= @reach {
    lost = Lost {
      span,
      history: @history,
      confirmed: @confirmed,
      sources: @sources,
      earliest: max(@reachable().start, request.earliest_held.start),
      until,
    }

    body_size = lost.packed_size()
    if body_size < span.size() {
      if wire.header_size + body_size > space { return none }
      header = Header { kind: :packed, session: @session, position: span.start }
      var frame = wire.begin(header, body_size)
      packed.pack(span.start, front, lost.repeats(), edit frame, back)

      // It always fits. The limits are proved from this test, and don't rely on packed_size.
      if frame.size <= wire.header_size + body_size { return wire.finish(frame) }
    }
  }

  if wire.header_size + span.size() > space { return none }
  @literal_frame(span.start, front, back)
}

fn Sender.confirm(edit self, report: Report) {
  claim every position: Position {
    if @confirmed.has(position) { (old @confirmed).has(position) or report.lists(position) }
  }

  if report.bounds.end < @reported_end { return }
  @reported_end = report.bounds.end
  @flows.forget_until(@reported_end)
  @agenda.note_report()
  @reach = min(@history.size, report.history_size)

  // The report replaces what was known of the part that it lists, since a receiver that has
  // restarted holds less than it once confirmed.
  listed_from = report.latest.first()?.start else report.bounds.start
  @confirmed.keep_within(Span { start: report.bounds.start, end: listed_from })
  for span in report.latest { @confirmed.add(span) }
}

// Returns the positions that both ends' histories still have room for.
fn Sender.reachable(self) -> Span {
  Span { start: max(0, @history.end - @reach), end: @history.end }
}

// As for `pack`, the packet may be in two parts.
fn Sender.literal_frame(self, position: Position, front: [u8], back: [u8] = []) -> List<u8> {
  claim result.size == front.size + back.size + wire.header_size
  claim wire.open(result) is some(frame)
    and frame.header.kind is :opening | :literal
    and frame.header.session == @session
    and frame.header.position == position
    and frame.body == front + back

  kind: wire.Kind = if @reported_end == 0 { :opening } else { :literal }
  var frame = wire.begin(Header { kind, session: @session, position }, front.size + back.size)
  frame.extend(front)
  frame.extend(back)
  wire.finish(frame)
}

// The claims above are written in terms of these definitions.

internal spec fn Sender.is_on_record(self) -> Bool { @transcript.is_kept_in(@history, @boundaries) }

// Whether all that it has done since an earlier time is to send more packets.
spec fn Sender.follows_on(self, earlier: Sender) -> Bool {
  @session == earlier.session
    and identical(@confirmed, earlier.confirmed)
    and @transcript.follows_on(earlier.transcript)
    and (@is_on_record() or not earlier.is_on_record())
}

// Whether a frame stands for exactly this packet, only refers to confirmed bytes, and has grown by
// no more than its header.
spec fn Sender.carries(self, frame: [u8], packet: [u8]) -> Bool {
  @transcript.has_frame(frame, @session)
    and wire.open(frame) is some(message)
    and origins.of_frame(message) is some(meant)
    and meant.size == packet.size
    and @transcript.has_packet(message.header.position, packet)
    and origins.copy_only(meant, @confirmed)
    and frame.size <= packet.size + wire.header_size
}

// Whether a frame stands for one whole packet in the history.
internal spec fn Sender.is_resent(self, frame: [u8]) -> Bool {
  position_of(frame) >= @history.window().start
    and @boundaries.has_packet(position_of(frame), end_of(frame))
    and @matches_history(frame)
}

// Whether a frame stands for exactly the bytes at its position, only refers to earlier ones that
// are confirmed and still in the history, and has grown by no more than its header.
spec fn Sender.matches_history(self, frame: [u8]) -> Bool {
  message = wire.open(frame) else return false
  meant = origins.of_frame(message) else return false
  packet = @history.bytes_at(message.header.position, meant.size)
  message.header.session == @session
    and frame.size <= meant.size + wire.header_size
    and origins.checksum_fits(message, packet)
    and origins.give(meant, packet, @history)
    and origins.copy_only(meant, @confirmed)
    and every origin in meant {
      if origin is :copied(position) {
        @history.window().start <= position < message.header.position
      }
    }
}

// Whether there's one frame, in order, for each packet of the history that begins in a span, up to
// the first that doesn't fit.
spec fn Sender.answers(self, wanted: Span, frames: [List<u8>]) -> Bool {
  (every frame in frames { wanted.has(position_of(frame)) })
    and (every j, later in frames {
      every i in 0..j { end_of(frames[i]) <= position_of(later) }
    })
    and (every i in 1..frames.size { end_of(frames[i - 1]) == position_of(frames[i]) })
    and every start in @boundaries.edges {
      if wanted.has(start) and @history.window().has(start) {
        (any frame in frames { position_of(frame) == start }) or @is_full_before(frames, start)
      }
    }
}

// Whether an answer only has the references that its request allows.
spec fn keep_to(request: Request, frames: [List<u8>]) -> Bool {
  every i, frame in frames {
    (is_literal(frame) or not request.in_full.has(position_of(frame)))
      and (i < request.max_risks
        or end_of(frame) >= request.wanted.end
        or refers_between(frame, request.earliest_held.start, request.earliest_held.end))
  }
}

spec fn refers_between(frame: [u8], start: Int, end: Int) -> Bool {
  wire.open(frame) is some(message)
    and origins.of_frame(message) is some(meant)
    and every origin in meant {
      if origin is :copied(position) { start <= position < end }
    }
}

// Whether an answer ends by a position, and has no room for the next packet in full.
spec fn Sender.is_full_before(self, frames: [List<u8>], position: Int) -> Bool {
  last = frames.last() else return false
  space_left = 65_536 - frames.sum(frame => frame.size) - wire.header_size
  end_of(last) <= position
    and every edge in @boundaries.edges { not (0 < edge - end_of(last) <= space_left) }
}

internal spec fn position_of(frame: [u8]) -> Int { wire.open(frame)?.header.position else -1 }

// Where a frame's packet ends.
internal spec fn end_of(frame: [u8]) -> Int {
  message = wire.open(frame) else return -1
  message.header.position + (origins.of_frame(message)?.size else 0)
}

internal spec fn is_literal(frame: [u8]) -> Bool {
  wire.open(frame) is some(message) and message.header.kind is :opening | :literal
}
