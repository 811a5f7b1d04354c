// The end of a link that turns frames back into packets.

part receiver_terms, proofs/receiver

import ./history { History, HistorySize }
import ./origins
import ./packed { Packed }
import ./report { Report }
import ./request { Request }
import ./spans { Position, Span, SpanSet, are_apart, max_spans }
import ./wire

// Why a frame gave no packet.
pub type Undelivered =
  | damaged                     // It isn't a frame that a sender made.
  | duplicate                   // Its packet has already been delivered.
  | needs_literal(Span, Cause)  // Its references can't be followed. Pass the span to `request`.

// Why a frame's references can't be followed.
pub table Cause | reason: Str {
  missing       | "it refers to bytes that this receiver doesn't have"
  overwritten   | "it refers to bytes that have been overwritten"
  different     | "the two ends' histories differ"
  too_large     | "it's larger than this receiver's history"
}

Undelivered is Shown {
  fn text(self) -> Text {
    match self {
      :damaged => "the frame is damaged"
      :duplicate => "the frame's packet has already been delivered"
      :needs_literal(_, cause) => "the packet has to be sent again, since {cause.reason}"
    }
  }
}

pub unique type Receiver {
  internal readonly session: u32?,
  internal readonly history: History,
  // The positions whose bytes are in the history.
  internal readonly held: SpanSet,
  // Packets before this may have been delivered and forgotten, so they don't count as gaps.
  internal readonly gaps_from: Position,
  // The end of the latest bytes that the sender has counted on, and that weren't here.
  disowned_until: Position,
  // It has every packet of the history that was refused, and hasn't come since.
  internal readonly refused: Span,
}
  // Nothing that has been overwritten counts as held.
  claim every span in @held.spans { @history.window().covers(span) }
  claim @session is not none or @held.spans.is_empty()

  // The history doesn't grow with the traffic, and a SpanSet has a limit of its own.
  claim every method { @history.size == old @history.size }

pub fn Receiver.new(history_size: HistorySize) -> Receiver {
  claim result.session is none

  Receiver {
    session: none,
    history: History.new(history_size),
    held: SpanSet.new(),
    gaps_from: 0,
    disowned_until: 0,
    refused: Span { start: 0, end: 0 },
  }
}

// Returns the packet that a frame stands for. Frames may be lost, repeated or out of order.
pub fn Receiver.decode(edit self, frame: [u8]) -> List<u8> fails Undelivered {
  // Where its packet lies in the stream. It's none unless a sender could have made the frame.
  spec place = span_of(frame)
  spec was_in_session = (old self).is_in_session_of(frame)

  claim never panics
  claim terminates

  // Damage: a damaged frame changes nothing, and a sender's frame is never called damaged.
  claim if wire.open(frame) is none { fails :damaged and identical(self, old self) }
  claim if fails :damaged { place is none }

  // Sessions: the receiver follows the session of any frame that it takes notice of.
  claim if succeeds or place is not none or not identical(self, old self) {
    @is_in_session_of(frame)
  }

  // Exact delivery: a packet is just what its frame stands for. Unless it's a repeat, it's
  // delivered if it came in full or the receiver can rebuild it.
  claim if succeeds {
    (old self).reads_as(frame, result) and (old self).can_follow_all(frame)
  }

  claim if is_in_full(frame) { succeeds or fails :duplicate }
  claim every packet: List<u8> {
    if (old self).can_rebuild(frame, packet) { succeeds or fails :duplicate }
  }

  // Repeats: a packet that's still held is neither delivered nor asked for again, and no other is
  // called a repeat.
  claim every packet: List<u8> {
    if wire.open(frame) is some(message) and (old self).is_repeat(message, packet) {
      fails :duplicate and identical(self, old self)
    }
  }

  claim if fails :duplicate and place is some(span) {
    was_in_session and span.size() > 0 and (old @held).has_all(span)
  }

  // Refusals: a refusal names its own packet, which the next request wants in full. The histories
  // are only said to differ if there were bytes to compare.
  claim if fails :needs_literal(named, _) and place is some(span) {
    named == span and @refused.covers(span)
  }

  claim if fails :needs_literal(_, :different) and was_in_session and place is not none {
    (old self).can_expand(frame)
  }

  // The history: it gains nothing but this packet, and only ever ends where a packet does.
  claim @has_only_gained(old self, frame, if succeeds { result } else { [] })
  claim if place is some(span) { @has_reached(old self, span.end) }

  // Gaps: a packet is no longer awaited unless it's refused, and it leaves the gaps after it. Those
  // before it are kept track of too, unless the two ends' bytes turn out to differ.
  claim if place is some(span) and not fails :needs_literal(_, _) {
    every position in span.start..span.end { not @awaits(position) }
  }

  claim if was_in_session and place is some(span) { @still_awaits(old self, span.end) }
  claim if was_in_session
      and place is some(span)
      and not fails :needs_literal(_, :different)
      and (fails or (old self).holds_nothing_but(span.start, result)) {
    @follows_on(old self)
      and @keeps_its_spans(old self, span.start)
      and (succeeds or @gaps_from == old @gaps_from)
  }

  wire.Message { header, body } = wire.open(frame) else fail :damaged
  if wire.is_feedback(header.kind) { fail :damaged }

  if header.kind == :packed {
    parsed = packed.parse(header.position, body) else fail :damaged
    @join(header)

    packet = @expand(parsed) catch cause {
      if cause == :different { @start_over(parsed.span.start) }

      // A packet stays in the history for longer than the bytes that it was rebuilt from.
      if @read_held(parsed.span) is some(earlier)
          and packed.checksum_of(earlier) == parsed.checksum {
        fail :duplicate
      }

      @disown_missing(parsed)
      @note_refusal(parsed.span)

      // This leaves a gap where the packet belongs.
      @store(parsed.span.end, [])
      fail :needs_literal(parsed.span, cause)
    }

    @accept(header.position, packet)
    return packet
  }

  if Position.of(header.position + body.size) is none { fail :damaged }
  @join(header)
  @accept(header.position, body)
  copy body
}

// Returns the spans of the packets that are missing from the history, oldest first. A lost packet
// shows here once a later frame has arrived.
pub fn Receiver.gaps(self) -> List<Span> {
  claim never panics
  claim terminates

  claim every position: Position {
    (any gap in result { gap.has(position) }) == (position < @history.end and @awaits(position))
  }

  claim are_apart(result)

  window = @history.window()
  if @gaps_from >= window.end { return [] }
  @held.gaps(Span { start: max(@gaps_from, window.start), end: window.end })
}

// Returns a message that tells the sender which bytes it may refer to, and which are missing. It
// lists the latest gaps, up to max_gaps, or else as many as fit in 1,200 bytes. It confirms nothing
// that's before an older one.
pub fn Receiver.report(self, max_gaps: Size? = none) -> List<u8> {
  claim never panics
  claim terminates

  claim max_gaps is not none or result.size <= 1200

  // A report only lists what the receiver holds.
  claim before Report.seal(sealed, _) {
    every position: Position {
      if sealed.lists(position) { @held.has(position) }
    }
  }

  // The sender reads just that.
  claim wire.open(result) is some(message)
    and message.header.kind == :report
    and message.header.session == (@session else 0)
    and Report.parse(message) is some(read_back)
    and every position: Position {
      if read_back.lists(position) { @held.has(position) }
    }

  // Before its first frame a receiver holds nothing, which is true of any session.
  Report.of(@history, @held, max_gaps, @disowned_until).seal(@session else 0)
}

// Returns a message that asks the sender for the packets that begin in a span. An answer is at
// most 65,536 bytes, or one frame, so ask again for any gap that it leaves.
pub fn Receiver.request(self, wanted: Span) -> List<u8> {
  claim wire.open(result) is some(message)
    and message.header.kind == :request
    and message.header.session == (@session else 0)
    and Request.parse(message) is some(read_back)
    and read_back.wanted == wanted
    and read_back.in_full == (if @held.is_full() { wanted } else { @refused })
    and @held.has_all(read_back.earliest_held)
    and read_back.max_risks <= @spare_spans()

  request = Request {
    wanted,
    earliest_held: @held.spans.first() else Span { start: @history.end, end: @history.end },
    max_risks: @spans_to_spare_for(wanted),
    // Any frame could make a full receiver forget the bytes that the next refers to.
    in_full: if @held.is_full() { wanted } else { @refused },
  }

  request.seal(@session else 0)
}

// Each refused frame can split a gap, and with too many spans the earliest gaps would be forgotten.
// All the gaps may be requested before any answer comes, so they share the spare spans, by size.
fn Receiver.spans_to_spare_for(self, wanted: Span) -> Size {
  claim result <= @spare_spans()

  spare = @spare_spans()
  missing = @gaps().sum(gap => i128(gap.size()))
  if wanted.size() >= missing { spare } else { Int(i128(spare) * wanted.size() / missing) }
}

// One is kept back, since even answers in full can add a span.
internal fn Receiver.spare_spans(self) -> Size { max(0, max_spans - 1 - @held.spans.size) }

// Follows a frame's session, if it isn't the current one.
fn Receiver.join(edit self, header: wire.Header) {
  claim @session == header.session and @history.size == old @history.size
  claim if old @session == header.session {
    identical(self, old self)
  } else {
    @held.spans.is_empty() and @history.end == 0
  }

  if @session == header.session { return }
  @session = header.session

  // Past the opening frames, another receiver has been delivering the earlier packets.
  @start_over(if header.kind == :opening { 0 } else { header.position })
}

fn Receiver.start_over(edit self, gaps_from: Position) {
  @held.clear()
  @history.rewind()
  @gaps_from = gaps_from
  @disowned_until = 0
  @refused = Span { start: 0, end: 0 }
}

// Has every later report take back what a frame refers to and isn't here. It may have been
// confirmed before a restart, and now be in a gap that's too old for a report to list.
fn Receiver.disown_missing(edit self, parsed: Packed) {
  claim identical(self, Receiver { ..old self, disowned_until: @disowned_until })
  claim every piece in parsed.pieces {
    if piece is :reference(source) { @held.has_all(source) or source.end <= @disowned_until }
  }

  for piece in parsed.pieces {
    if piece is :reference(source) and not @held.covers(source) {
      @disowned_until = max(@disowned_until, source.end)
    }
  }
}

// Has later requests ask for a packet in full, or it could come again with the same references.
fn Receiver.note_refusal(edit self, packet: Span) {
  claim identical(self, Receiver { ..old self, refused: @refused }) and @refused.covers(packet)
  claim @follows_on(old self)

  start = max(@refused.start, @history.window().start)
  @refused = if start >= @refused.end or @held.covers(Span { ..@refused, start }) {
    packet
  } else {
    Span { start: min(@refused.start, packet.start), end: max(@refused.end, packet.end) }
  }
}

// Rebuilds a packet from its pieces.
fn Receiver.expand(self, parsed: Packed) -> List<u8> fails Cause {
  claim if succeeds { result.size == parsed.span.size() }
  claim if succeeds {
    origins.give(parsed.origins(), result, @history) and origins.copy_only(parsed.origins(), @held)
  }

  claim if (fails :missing or fails :overwritten)
      and every piece in parsed.pieces { piece.size() > 0 } {
    not origins.copy_only(parsed.origins(), @held)
  } by {
    references_are_copied(parsed.pieces, @held)
  }

  claim fails :too_large == (parsed.span.size() > @history.size)
  claim every packet: List<u8> {
    if fails :different and origins.give(parsed.origins(), packet, @history) {
      packed.checksum_of(packet) != parsed.checksum
    }
  }

  // No packet comes from a reference to bytes that never arrived, or that have been overwritten.
  claim if succeeds {
    every piece in parsed.pieces { @can_follow(piece) }
  }

  // Nor is a packet refused for that when all of its bytes are there.
  claim if fails :missing or fails :overwritten {
    not every piece in parsed.pieces { @can_follow(piece) }
  }

  // Otherwise a few bytes of references could stand for more than fits in memory.
  if parsed.span.size() > @history.size { fail :too_large }

  for piece in parsed.pieces {
    if piece is :reference(source) { @history.prefetch(source.start, source.size()) }
  }

  var packet = List<u8>()
  packet.reserve_exact(parsed.span.size())
  for at, piece in parsed.pieces {
    invariant packet.size == parsed.pieces[..at].sum(each => each.size())

    spec done = parsed.pieces[..at].flat_map(each => each.origins())

    invariant origins.give(done, packet, @history) and origins.copy_only(done, @held)

    match piece {
      :literal(bytes) => packet.extend(bytes)
      :reference(source) => {
        if source.start < @history.window().start { fail :overwritten }
        if source.end > @history.end or not @held.covers(source) { fail :missing }
        @history.read(source, edit packet)
      }
    }
  }

  // The rest of the packet that this one ends in is likely to begin a later one.
  if parsed.pieces.last() is some(:reference(last)) {
    @history.prefetch(last.end, packet.size - last.size())
  }

  // Positions alone make the packet right, unless a sender has reused a session.
  if packed.checksum_of(packet) != parsed.checksum { fail :different }
  packet
}

// Adds a packet to the history, unless it's there already.
fn Receiver.accept(edit self, start: Position, packet: [u8]) fails Undelivered {
  require start + packet.size < 1 << 56
  proved require @session is not none

  claim @session == old @session and @history.size == old @history.size
  claim @has_reached(old self, start + packet.size)
  claim if succeeds { @has_stored(old self, start, packet) } else { identical(self, old self) }

  // Repeats: it only fails for a packet that it already holds, and always does for the same one.
  claim if fails {
    fails :duplicate
      and packet.size > 0
      and every position in start..start + packet.size { @held.has(position) }
  }

  claim if packet.size > 0
      and (old self).holds_nothing_but(start, packet)
      and every position in start..start + packet.size { (old @held).has(position) } {
    fails :duplicate
  }

  // Gaps: as for decode.
  claim every position in start..start + packet.size { not @awaits(position) }
  claim if (old self).holds_nothing_but(start, packet) {
    @follows_on(old self) and @keeps_its_spans(old self, start)
  }

  claim @still_awaits(old self, start + packet.size)

  if @read_held(Span { start, end: start + packet.size }) is some(earlier) {
    if earlier == packet { fail :duplicate }

    // Only a new sender that has reused the session can put other bytes at the same position.
    @start_over(start)
  }

  @store(start, packet)
}

// Returns a span's bytes, unless it's empty or any of them isn't held.
fn Receiver.read_held(self, span: Span) -> List<u8>? {
  claim (result is not none) == (span.size() > 0 and @held.has_all(span))
  claim if result is some(bytes) {
    bytes.size == span.size() and @history.has_at(span.start, bytes)
  }

  claim every packet: List<u8> {
    if result is some(bytes)
        and packet.size == span.size()
        and @holds_nothing_but(span.start, packet) {
      bytes == packet
    }
  }

  if span.size() == 0 or not @held.covers(span) { return none }
  var bytes = List<u8>()
  @history.read(span, edit bytes)
  bytes
}

fn Receiver.store(edit self, start: Position, bytes: [u8]) {
  require start + bytes.size < 1 << 56
  proved require @session is not none

  claim @session == old @session and @has_stored(old self, start, bytes)
  claim @history.end == max(old @history.end, start + bytes.size)
  claim bytes.size > 0 or @gaps_from == old @gaps_from
  claim @follows_on(old self) and @keeps_its_spans(old self, start)
  claim every position in start..start + bytes.size { not @awaits(position) }
  claim @still_awaits(old self, start + bytes.size)

  @history.write(start, bytes)
  if @held.add(Span { start, end: start + bytes.size }) is some(forgotten) {
    @gaps_from = max(@gaps_from, forgotten.end)
  }

  @held.keep_within(@history.window())
}
