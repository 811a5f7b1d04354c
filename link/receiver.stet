// The end of a link that turns frames back into packets.

part proofs/receiver

import ./history { History, HistorySize }
import ./origins
import ./packed { Packed }
import ./report { Report }
import ./request { Request }
import ./spans { Position, Span, SpanSet, are_apart, max_spans }
import ./wire

// Why a frame gave no packet.
pub type Undelivered =
  | damaged                     // It isn't a frame that a sender made.
  | duplicate                   // Its packet has already been delivered.
  | needs_literal(Span, Cause)  // Its references can't be followed. Pass the span to `request`.

// Why a frame's references can't be followed.
pub table Cause | reason: Str {
  missing       | "it refers to bytes that this receiver doesn't have"
  overwritten   | "it refers to bytes that have been overwritten"
  different     | "the two ends' histories differ"
  too_large     | "it's larger than this receiver's history"
}

Undelivered is Shown {
  fn text(self) -> Text {
    match self {
      :damaged => "the frame is damaged"
      :duplicate => "the frame's packet has already been delivered"
      :needs_literal(_, cause) => "the packet has to be sent again, since {cause.reason}"
    }
  }
}

pub unique type Receiver {
  internal readonly session: u32?,
  internal readonly history: History,
  // The positions whose bytes are in the history.
  internal readonly held: SpanSet,
  // Packets before this may have been delivered and forgotten, so they don't count as gaps.
  internal readonly gaps_from: Position,
  // The end of the latest bytes that the sender has counted on, and that weren't here.
  disowned_until: Position,
  // It has every packet of the history that was refused, and hasn't come since.
  internal readonly refused: Span,
}
  // Nothing that has been overwritten counts as held.
  claim every span in @held.spans { @history.window().covers(span) }
  claim @session is not none or @held.spans.is_empty()

  // The history doesn't grow with the traffic, and a SpanSet has a limit of its own.
  claim every method { @history.size == old @history.size }

pub fn Receiver.new(history_size: HistorySize) -> Receiver {
  claim result.session is none

  Receiver {
    session: none,
    history: History.new(history_size),
    held: SpanSet.new(),
    gaps_from: 0,
    disowned_until: 0,
    refused: Span { start: 0, end: 0 },
  }
}

// Returns the packet that a frame stands for. Frames may be lost, repeated or out of order.
pub fn Receiver.decode(edit self, frame: [u8]) -> List<u8> fails Undelivered {
  claim never panics
  claim terminates

  claim if succeeds {
    wire.open(frame) is some(message) and @session == message.header.session
  }

  // A damaged frame changes nothing, and a literal one is delivered unless it's a repeat.
  claim if wire.open(frame) is none { fails :damaged and identical(self, old self) }
  claim if wire.open(frame) is some(message)
      and message.header.kind is :opening | :literal
      and message.header.position + message.body.size < 1 << 56 {
    fails :duplicate or (succeeds and result == message.body)
  }

  // A packet is exactly what its frame stands for, read against the bytes that the receiver held.
  claim if succeeds
      and wire.open(frame) is some(message)
      and origins.of_frame(message) is some(meant) {
    origins.give(meant, result, old @history) and origins.copy_only(meant, old @held)
  }

  // A sender's frame is never called damaged, and one that needs a literal names its own packet,
  // which the next request wants in full.
  claim if wire.open(frame) is some(message) and origins.of_frame(message) is some(meant) {
    not fails :damaged
      and if fails :needs_literal(span, _) {
        span.start == message.header.position
          and span.size() == meant.size
          and @refused.covers(span)
      }
  }

  // Nor is it refused when the receiver has all that it refers to, unless it's a repeat.
  claim every packet: List<u8> {
    if wire.open(frame) is some(message)
        and old @session == message.header.session
        and origins.checksum_fits(message, packet)
        and origins.of_frame(message) is some(meant)
        and origins.give(meant, packet, old @history)
        and origins.copy_only(meant, old @held)
        and packet.size <= @history.size {
      succeeds or fails :duplicate
    }
  }

  // A packet is only rebuilt from bytes of its own session that the receiver still held.
  claim if succeeds
      and wire.open(frame) is some(message)
      and message.header.kind == :packed
      and packed.parse(message.header.position, message.body) is some(parsed) {
    every piece in parsed.pieces {
      if piece is :reference(source) and source.start < source.end {
        old @session == message.header.session and (old self).can_follow(piece)
      }
    }
  }

  // Whatever the receiver holds afterward is either this packet, in its place, or something that it
  // held before, from the same session, and hasn't overwritten.
  claim every position: Position {
    if @held.has(position) {
      if succeeds
          and wire.open(frame) is some(message)
          and 0 <= position - message.header.position < result.size {
        @history.byte_at(position) == result[position - message.header.position]
      } else {
        @session == old @session and @still_holds(old self, position)
      }
    }
  }

  // A frame shows how far the stream has got, so that what's missing before its end is a gap. Its
  // packet is no longer awaited if it was delivered, and is only a repeat if it wasn't awaited.
  claim if wire.open(frame) is some(message) and origins.of_frame(message) is some(meant) {
    start = message.header.position
    @session == message.header.session
      and @history.end >= start + meant.size
      and (not fails :duplicate or (meant.size > 0 and old @session == @session))
      and every position in start..start + meant.size {
        (fails :needs_literal(_, _) or not @awaits(position))
          and (not fails :duplicate or (old @held).has(position))
      }
  }

  // A packet that's sent again leaves the gaps after it, however many spans there are to remember.
  claim if wire.open(frame) is some(message)
      and origins.of_frame(message) is some(meant)
      and old @session == message.header.session {
    @still_awaits(old self, message.header.position + meant.size)
  }

  // A packet that the receiver still holds is neither delivered nor asked for again.
  claim every packet: List<u8> {
    if wire.open(frame) is some(message) and (old self).is_repeat(message, packet) {
      fails :duplicate and identical(self, old self)
    }
  }

  // While a sender's frames agree with each other, the receiver keeps track of what it has had.
  claim every packet: List<u8> {
    if wire.open(frame) is some(message) and (old self).agrees_with(message, packet) {
      @follows_on(old self)
    }
  }

  // It only starts over if it has compared some bytes, and found that they differ.
  claim if wire.open(frame) is some(message)
      and old @session == message.header.session
      and origins.of_frame(message) is some(meant) {
    if fails :needs_literal(_, :different) {
      origins.copy_only(meant, old @held) and meant.size <= @history.size
    } else if fails or (old self).holds_nothing_but(message.header.position, result) {
      @follows_on(old self)
        and @keeps_its_spans(old self, message.header.position)
        and (succeeds or @gaps_from == old @gaps_from)
    }
  }

  // Its history only ever ends where a frame's packet does.
  claim if wire.open(frame) is some(message) {
    identical(self, old self)
      or (@session == message.header.session
        and if origins.of_frame(message) is some(meant) {
          @history.end == message.header.position + meant.size
            or (@session == old @session and @history.end == old @history.end)
        })
  }

  wire.Message { header, body } = wire.open(frame) else fail :damaged
  if wire.is_feedback(header.kind) { fail :damaged }

  if header.kind == :packed {
    parsed = packed.parse(header.position, body) else fail :damaged
    @join(header)
    prove if old @session != header.session and origins.copy_only(parsed.origins(), @held) {
      every origin in parsed.origins() { origin is :given(_) }
    }

    packet = @expand(parsed) catch cause {
      if cause == :different { @start_over(parsed.span.start) }

      // A packet stays in the history for longer than the bytes that it was rebuilt from.
      if @read_held(parsed.span) is some(earlier)
          and packed.checksum_of(earlier) == parsed.checksum {
        fail :duplicate
      }

      @disown_missing(parsed)
      @note_refusal(parsed.span)

      // This leaves a gap where the packet belongs.
      @store(parsed.span.end, [])
      fail :needs_literal(parsed.span, cause)
    }

    @accept(header.position, packet)
    return packet
  }

  if Position.of(header.position + body.size) is none { fail :damaged }
  @join(header)
  @accept(header.position, body)
  copy body
}

// Returns the spans of the packets that are missing from the history, oldest first. A lost packet
// shows here once a later frame has arrived.
pub fn Receiver.gaps(self) -> List<Span> {
  claim never panics
  claim terminates

  claim every position: Position {
    (any gap in result { gap.has(position) }) == (position < @history.end and @awaits(position))
  }

  claim are_apart(result)

  window = @history.window()
  if @gaps_from >= window.end { return [] }
  @held.gaps(Span { start: max(@gaps_from, window.start), end: window.end })
}

// Returns a message that tells the sender which bytes it may refer to, and which are missing. It
// lists the latest gaps, up to max_gaps, or else as many as fit in 1,200 bytes. It confirms nothing
// that's before an older one.
pub fn Receiver.report(self, max_gaps: Size? = none) -> List<u8> {
  claim never panics
  claim terminates

  claim max_gaps is not none or result.size <= 1200

  // A report only lists what the receiver holds.
  claim before Report.seal(sealed, _) {
    every position: Position {
      if sealed.lists(position) { @held.has(position) }
    }
  }

  // The sender reads just that.
  claim wire.open(result) is some(message)
    and message.header.kind == :report
    and message.header.session == (@session else 0)
    and Report.parse(message) is some(read_back)
    and every position: Position {
      if read_back.lists(position) { @held.has(position) }
    }

  // Before its first frame a receiver holds nothing, which is true of any session.
  Report.of(@history, @held, max_gaps, @disowned_until).seal(@session else 0)
}

// Returns a message that asks the sender for the packets that begin in a span. An answer is at
// most 65,536 bytes, or one frame, so ask again for any gap that it leaves.
pub fn Receiver.request(self, wanted: Span) -> List<u8> {
  claim wire.open(result) is some(message)
    and message.header.kind == :request
    and message.header.session == (@session else 0)
    and Request.parse(message) is some(read_back)
    and read_back.wanted == wanted
    and read_back.in_full == (if @held.is_full() { wanted } else { @refused })
    and @held.has_all(read_back.earliest_held)
    and read_back.max_risks <= @spare_spans()

  request = Request {
    wanted,
    earliest_held: @held.spans.first() else Span { start: @history.end, end: @history.end },
    max_risks: @spans_to_spare_for(wanted),
    // Any frame could make a full receiver forget the bytes that the next refers to.
    in_full: if @held.is_full() { wanted } else { @refused },
  }

  request.seal(@session else 0)
}

// Each refused frame can split a gap, and with too many spans the earliest gaps would be forgotten.
// All the gaps may be requested before any answer comes, so they share the spare spans, by size.
fn Receiver.spans_to_spare_for(self, wanted: Span) -> Size {
  claim result <= @spare_spans()

  spare = @spare_spans()
  missing = @gaps().sum(gap => i128(gap.size()))
  if wanted.size() >= missing { spare } else { Int(i128(spare) * wanted.size() / missing) }
}

// One is kept back, since even answers in full can add a span.
internal fn Receiver.spare_spans(self) -> Size { max(0, max_spans - 1 - @held.spans.size) }

// Follows a frame's session, if it isn't the current one.
fn Receiver.join(edit self, header: wire.Header) {
  claim @session == header.session and @history.size == old @history.size
  claim if old @session == header.session {
    identical(self, old self)
  } else {
    @held.spans.is_empty() and @history.end == 0
  }

  if @session == header.session { return }
  @session = header.session

  // Past the opening frames, another receiver has been delivering the earlier packets.
  @start_over(if header.kind == :opening { 0 } else { header.position })
}

fn Receiver.start_over(edit self, gaps_from: Position) {
  @held.clear()
  @history.rewind()
  @gaps_from = gaps_from
  @disowned_until = 0
  @refused = Span { start: 0, end: 0 }
}

// Has every later report take back what a frame refers to and isn't here. It may have been
// confirmed before a restart, and now be in a gap that's too old for a report to list.
fn Receiver.disown_missing(edit self, parsed: Packed) {
  claim identical(self, Receiver { ..old self, disowned_until: @disowned_until })
  claim every piece in parsed.pieces {
    if piece is :reference(source) { @held.has_all(source) or source.end <= @disowned_until }
  }

  for piece in parsed.pieces {
    if piece is :reference(source) and not @held.covers(source) {
      @disowned_until = max(@disowned_until, source.end)
    }
  }
}

// Has later requests ask for a packet in full, or it could come again with the same references.
fn Receiver.note_refusal(edit self, packet: Span) {
  claim identical(self, Receiver { ..old self, refused: @refused }) and @refused.covers(packet)
  claim @follows_on(old self)

  start = max(@refused.start, @history.window().start)
  @refused = if start >= @refused.end or @held.covers(Span { ..@refused, start }) {
    packet
  } else {
    Span { start: min(@refused.start, packet.start), end: max(@refused.end, packet.end) }
  }
}

// Rebuilds a packet from its pieces.
fn Receiver.expand(self, parsed: Packed) -> List<u8> fails Cause {
  claim if succeeds { result.size == parsed.span.size() }
  claim if succeeds {
    origins.give(parsed.origins(), result, @history) and origins.copy_only(parsed.origins(), @held)
  }

  claim if (fails :missing or fails :overwritten)
      and every piece in parsed.pieces { piece.size() > 0 } {
    not origins.copy_only(parsed.origins(), @held)
  } by {
    references_are_copied(parsed.pieces, @held)
  }

  claim fails :too_large == (parsed.span.size() > @history.size)
  claim every packet: List<u8> {
    if fails :different and origins.give(parsed.origins(), packet, @history) {
      packed.checksum_of(packet) != parsed.checksum
    }
  }

  // No packet comes from a reference to bytes that never arrived, or that have been overwritten.
  claim if succeeds {
    every piece in parsed.pieces { @can_follow(piece) }
  }

  // Nor is a packet refused for that when all of its bytes are there.
  claim if fails :missing or fails :overwritten {
    not every piece in parsed.pieces { @can_follow(piece) }
  }

  // Otherwise a few bytes of references could stand for more than fits in memory.
  if parsed.span.size() > @history.size { fail :too_large }

  for piece in parsed.pieces {
    if piece is :reference(source) { @history.prefetch(source.start, source.size()) }
  }

  var packet = List<u8>()
  packet.reserve_exact(parsed.span.size())
  for at, piece in parsed.pieces {
    invariant packet.size == parsed.pieces[..at].sum(each => each.size())

    spec done = parsed.pieces[..at].flat_map(each => each.origins())

    invariant origins.give(done, packet, @history) and origins.copy_only(done, @held)

    match piece {
      :literal(bytes) => packet.extend(bytes)
      :reference(source) => {
        if source.start < @history.window().start { fail :overwritten }
        if source.end > @history.end or not @held.covers(source) { fail :missing }
        @history.read(source, edit packet)
      }
    }
  }

  // The rest of the packet that this one ends in is likely to begin a later one.
  if parsed.pieces.last() is some(:reference(last)) {
    @history.prefetch(last.end, packet.size - last.size())
  }

  // Positions alone make the packet right, unless a sender has reused a session.
  if packed.checksum_of(packet) != parsed.checksum { fail :different }
  packet
}

// Adds a packet to the history, unless it's there already.
fn Receiver.accept(edit self, start: Position, packet: [u8]) fails Undelivered {
  require start + packet.size < 1 << 56
  proved require @session is not none

  claim @session == old @session
  claim if succeeds { @has_stored(old self, start, packet) } else { identical(self, old self) }
  claim if fails {
    fails :duplicate
      and packet.size > 0
      and every position in start..start + packet.size { @held.has(position) }
  }

  claim if packet.size > 0
      and (old self).holds_nothing_but(start, packet)
      and every position in start..start + packet.size { (old @held).has(position) } {
    fails :duplicate
  }

  claim @history.end >= start + packet.size and @history.size == old @history.size
  claim every position in start..start + packet.size { not @awaits(position) }
  claim @history.end == start + packet.size or @history.end == old @history.end
  claim if (old self).holds_nothing_but(start, packet) {
    @follows_on(old self) and @keeps_its_spans(old self, start)
  }

  claim @still_awaits(old self, start + packet.size)

  if @read_held(Span { start, end: start + packet.size }) is some(earlier) {
    if earlier == packet { fail :duplicate }

    // Only a new sender that has reused the session can put other bytes at the same position.
    @start_over(start)
  }

  @store(start, packet)
}

// Returns a span's bytes, unless it's empty or any of them isn't held.
fn Receiver.read_held(self, span: Span) -> List<u8>? {
  claim (result is not none) == (span.size() > 0 and @held.has_all(span))
  claim if result is some(bytes) {
    bytes.size == span.size() and @history.has_at(span.start, bytes)
  }

  if span.size() == 0 or not @held.covers(span) { return none }
  var bytes = List<u8>()
  @history.read(span, edit bytes)
  bytes
}

fn Receiver.store(edit self, start: Position, bytes: [u8]) {
  require start + bytes.size < 1 << 56
  proved require @session is not none

  claim @session == old @session and @has_stored(old self, start, bytes)
  claim @history.end == max(old @history.end, start + bytes.size)
  claim bytes.size > 0 or @gaps_from == old @gaps_from
  claim @follows_on(old self) and @keeps_its_spans(old self, start)
  claim every position in start..start + bytes.size { not @awaits(position) }
  claim @still_awaits(old self, start + bytes.size)

  @history.write(start, bytes)
  if @held.add(Span { start, end: start + bytes.size }) is some(forgotten) {
    @gaps_from = max(@gaps_from, forgotten.end)
  }

  @held.keep_within(@history.window())
}

// The claims above are written in terms of these definitions.

// Whether the byte at a position is missing, and would be reported as a gap once a later one came.
internal spec fn Receiver.awaits(self, position: Int) -> Bool {
  position >= max(@gaps_from, @history.window().start) and not @held.has(position)
}

// Whether no gap has been filled or given up on, from a position on.
internal spec fn Receiver.still_awaits(self, earlier: Receiver, from: Int) -> Bool {
  every position: Position {
    if position >= from and earlier.awaits(position) { @awaits(position) }
  }
}

// Whether nothing that had arrived has become a gap, no gap was given up on while it was in the
// history and there was room to remember it, and no awaited packet's refusal has been forgotten.
internal spec fn Receiver.follows_on(self, earlier: Receiver) -> Bool {
  @history.size == earlier.history.size
    and @history.end >= earlier.history.end
    and (@gaps_from == earlier.gaps_from or earlier.held.spans.size == max_spans)
    and every position: Position {
      if @awaits(position) {
        earlier.awaits(position) and (@refused.has(position) or not earlier.refused.has(position))
      }
    }
}

// Whether the packet at a position added a span only if it didn't join the one before it, and
// nothing was forgotten unless there was no room for that.
internal spec fn Receiver.keeps_its_spans(self, earlier: Receiver, start: Int) -> Bool {
  @held.spans.size <= earlier.held.spans.size + 1
    and (@held.spans.size <= earlier.held.spans.size or not earlier.held.has(start - 1))
    and if earlier.has_room_for(start) {
      @gaps_from == earlier.gaps_from and every position: Position {
        if earlier.held.has(position) and @history.window().has(position) { @held.has(position) }
      }
    }
}

internal spec fn Receiver.has_room_for(self, start: Int) -> Bool {
  @held.spans.size < max_spans or @held.has(start - 1)
}

// Whether a frame could stand for a packet, for all that the receiver knows of its session.
internal spec fn Receiver.agrees_with(self, frame: wire.Message, packet: [u8]) -> Bool {
  @session == frame.header.session
    and origins.checksum_fits(frame, packet)
    and origins.of_frame(frame) is some(meant)
    and (origins.give(meant, packet, @history) or not origins.copy_only(meant, @held))
    and @holds_nothing_but(frame.header.position, packet)
}

// Whether a frame stands for a packet that isn't empty, and all of which the receiver holds.
spec fn Receiver.is_repeat(self, frame: wire.Message, packet: [u8]) -> Bool {
  @agrees_with(frame, packet)
    and origins.of_frame(frame)?.size == packet.size
    and packet.size > 0
    and every position in frame.header.position..frame.header.position + packet.size {
      @held.has(position)
    }
}

internal spec fn Receiver.holds_nothing_but(self, start: Int, bytes: [u8]) -> Bool {
  every offset, byte in bytes {
    if @held.has(start + offset) { @history.byte_at(start + offset) == byte }
  }
}

spec fn Receiver.can_follow(self, piece: packed.Piece) -> Bool {
  if piece is :reference(source) {
    @history.window().covers(source) and @held.has_all(source)
  } else {
    true
  }
}

spec fn Receiver.still_holds(self, earlier: Receiver, position: Int) -> Bool {
  earlier.held.has(position) and @history.byte_at(position) == earlier.history.byte_at(position)
}

spec fn Receiver.has_stored(self, earlier: Receiver, start: Int, bytes: [u8]) -> Bool {
  every position: Position {
    if @held.has(position) {
      if 0 <= position - start < bytes.size {
        @history.byte_at(position) == bytes[position - start]
      } else {
        @still_holds(earlier, position)
      }
    }
  }
}
