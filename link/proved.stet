// Both ends and the line between them, for the rules that no one call can state.
//
// Each method is one thing that can happen, and makes the real calls. Every method keeps Link's
// claims, so those hold after any run of any length. Nothing leaves the line, and any message on it
// may arrive at any time, so that covers messages that are lost, repeated or out of order.
//
// The package's users can't import this file.

part proofs/proved

import ./flows { Flow }
import ./history { History, HistorySize }
import ./origins
import ./packed
import ./receiver { Receiver }
import ./report { Report }
import ./room { WaitingRoom, no_room }
import ./sender { Sender, end_of, is_literal, position_of }
import ./spans { Position, Span }
import ./wire

// What has crossed the link, which the real ends can't afford to remember.
pub data Record {
  // The packets that a receiver has delivered.
  delivered: List<Span> = [],
  // Those since the receiver last restarted, or was given a message of another session.
  undisturbed: List<Span> = [],
  // The span that the latest frame was refused with, if it needs its literal bytes.
  refused: Span? = none,
}

pub unique type Link {
  pub readonly sender: Sender,
  pub readonly receiver: Receiver,
  pub readonly record: Record,
  // Every message that either end has made.
  pub readonly frames: List<List<u8>>,
  pub readonly feedback: List<List<u8>>,
}
  claim @record.is_known_to(@sender)
  claim @record.is_held_by(@receiver, @sender)
  claim @receiver.session != @sender.session
    or any edge in @sender.boundaries.edges { edge == @receiver.history.end }
  claim every packet in @record.undisturbed { has_had(@receiver, @sender.session, packet) }
  claim every frame in @frames { @sender.transcript.has_frame(frame, @sender.session) }
  claim every message in @feedback { @record.bears_out(message, @sender.session) }

// Starts a sender. The receiver may be new, or may have followed any other session, in any state.
pub fn Link.new(
  session: u32,
  history_size: HistorySize,
  take receiver: Receiver,
  waiting_room: WaitingRoom = no_room,
) -> Link {
  proved require receiver.session != session

  sender = Sender.new(session, history_size, waiting_room)
  Link { sender, receiver, record: Record {}, frames: [], feedback: [] }
}

pub fn Link.restart_receiver(edit self, history_size: HistorySize) {
  @receiver = Receiver.new(history_size)
  @record.undisturbed.clear()
}

pub fn Link.send(edit self, packet: [u8]) {
  claim @sender.transcript.stream == old @sender.transcript.stream + packet
  claim @sender.transcript.packets
    == old @sender.transcript.packets
      + [Span { start: old @sender.history.end, end: @sender.history.end }]

  // Rule 2: the frame only refers to bytes that were delivered, and that a report has confirmed.
  claim @frames.last() is some(frame)
    and wire.open(frame) is some(message)
    and origins.of_frame(message) is some(meant)
    and every origin in meant {
      if origin is :copied(position) {
        (old @sender).confirmed.has(position) and (old @record).was_delivered(position)
      }
    }

  @frames.push(@sender.encode(packet))
}

// The sender's own claims say that these frames keep rule 2, and which packets they stand for.
pub fn Link.offer(edit self, packet: [u8], flow: Flow, now: Int) {
  @frames.append(@sender.offer(packet, flow, now))
}

pub fn Link.collect(edit self, now: Int) { @frames.append(@sender.collect(now)) }

pub fn Link.empty_room(edit self) { @frames.append(@sender.empty_room()) }

// Gives the receiver one of the sender's frames, and returns the packet if it's delivered.
pub fn Link.deliver(edit self, frame: [u8]) -> List<u8>? {
  proved require any sent in @frames { sent == frame }

  // Rule 1: it's one whole packet that the sender was given, byte for byte, and it's this frame's.
  claim if result is some(packet) {
    wire.open(frame) is some(message)
      and @sender.transcript.has_packet(message.header.position, packet)
  }

  // It's delivered if it's literal, or if the receiver has room for it and all that it refers to.
  // The one exception is a repeat of a packet that was delivered.
  claim if wire.open(frame) is some(message)
      and origins.of_frame(message) is some(meant)
      and (message.header.kind != :packed or can_expand(old @receiver, @sender.session, meant)) {
    start = message.header.position
    (result is not none or meant.size > 0) and every position in start..start + meant.size {
      not @receiver.awaits(position) and @record.was_delivered(position)
    }
  }

  // Any other is delivered too, or is a repeat, or else the next request wants its packet in full.
  claim if @record.refused is some(packet) {
    packet.start == position_of(frame)
      and packet.end == end_of(frame)
      and @receiver.refused.covers(packet)
      and not is_literal(frame)
      and (old @receiver.session != @sender.session
        or @receiver.gaps_from == old @receiver.gaps_from)
  } else {
    every position in position_of(frame)..end_of(frame) { @has_arrived(position) }
  }

  claim @receiver.session == @sender.session
  claim if old @receiver.session == @sender.session { @receiver.follows_on(old @receiver) }
  claim if old @receiver.session == @sender.session {
    @receiver.still_awaits(old @receiver, end_of(frame))
      and @receiver.keeps_its_spans(old @receiver, position_of(frame))
      and @receiver.history.end == max(old @receiver.history.end, end_of(frame))
  }

  claim every position: Position {
    if @receiver.held.has(position) {
      (old @receiver).held.has(position)
        or (@record.refused is none and position_of(frame) <= position < end_of(frame))
    }
  }

  claim identical(@sender, old @sender)
    and @frames == old @frames
    and @sender.transcript.packets == old @sender.transcript.packets
  claim every position: Position {
    if (old @record).was_delivered(position) { @record.was_delivered(position) }
  }

  // The receiver's history is part of the stream, so it never finds that the two differ.
  prove if wire.open(frame) is some(message) and origins.of_frame(message) is some(meant) {
    sent = @sender.transcript.stream[message.header.position..][..meant.size]
    @receiver.session != @sender.session or @receiver.agrees_with(message, sent)
  }

  @record.refused = none
  packet = @receiver.decode(frame) catch refusal {
    if refusal is :needs_literal(span, _) { @record.refused = span }
    return none
  }

  start = wire.open(frame)?.header.position else panic("a frame that's delivered can be opened")
  prove old @receiver.session != @sender.session or (old @receiver).holds_nothing_but(start, packet)
  @record.delivered.push(Span { start, end: start + packet.size })
  @record.undisturbed.push(Span { start, end: start + packet.size })
  packet
}

// Gives the receiver any bytes at all that aren't an undamaged message of this session.
pub fn Link.disturb(edit self, bytes: [u8]) {
  proved require is_foreign(bytes, @sender.session)

  if wire.open(bytes) is not none { @record.undisturbed.clear() }
  _ = @receiver.decode(bytes) catch _ { return }
}

pub fn Link.report(edit self, max_gaps: Size?) { @feedback.push(@receiver.report(max_gaps)) }

pub fn Link.request(edit self, wanted: Span) { @feedback.push(@receiver.request(wanted)) }

// Gives the sender some feedback, and puts what it sends again on the line.
pub fn Link.hear(edit self, message: [u8]) {
  proved require is_foreign(message, @sender.session) or any sent in @feedback { sent == message }

  resent = @sender.handle_feedback(message) catch _ { return }
  prove every frame in resent { @sender.transcript.has_frame(frame, @sender.session) } by {
    resent_is_in_record(@record, @sender, frame)
  }

  @frames.append(resent)
}

pub fn Link.gaps(self) -> List<Span> {
  // No packet that has just been delivered is called a gap.
  claim every gap in result {
    every packet in @record.undisturbed { min(gap.end, packet.end) <= max(gap.start, packet.start) }
  }

  // Every byte that was never delivered is in one, as far as the receiver keeps track.
  claim every position in max(
    @receiver.gaps_from,
    @receiver.history.window().start,
  )..@receiver.history.end {
    if @receiver.session == @sender.session and not @record.was_delivered(position) {
      any gap in result { gap.has(position) }
    }
  }

  @receiver.gaps()
}

// Asks for a span, and then for what each answer leaves of it. All of that gets through.
pub fn Link.recover(edit self, wanted: Span) {
  proved require @receiver.session == @sender.session

  // Rule 5: whatever has happened before, that brings each packet that the sender still has.
  claim @has_recovered(wanted.start, wanted.end)
  claim terminates

  var start = wanted.start
  while start < wanted.end {
    invariant @receiver.session == @sender.session and @has_recovered(wanted.start, start)
    decreases wanted.end - start

    end = @ask(Span { start, end: wanted.end }) else return
    start = min(end, wanted.end)
  }
}

// Asks for the oldest gap that the sender can answer, until there's none. All of that gets through,
// but no report does, and a frame that fails is just skipped.
pub fn Link.fill_gaps(edit self) {
  proved require @receiver.session == @sender.session

  // Rule 5: whatever has happened before, that brings each lost packet that the sender still has.
  claim every packet in @sender.transcript.packets {
    if (old self).is_owed(packet) { @has_all_arrived(packet) }
  }

  claim terminates

  var done: Position = 0
  loop {
    invariant @has_only_filled(old self)
    invariant @has_lost_none(old self, 0) and @has_none_to_resend(0, done)
    decreases 3 * (@receiver.history.end - done) + @tries_left(done)

    gaps = @receiver.gaps()
    gap = gaps.first_where(each => each.end > done) else return

    // Any earlier gap would get no answer.
    prove @has_none_to_resend(0, gap.start)
    done = @ask_for_gap(gap) else gap.end
  }
}

// Makes one such request, for any of the gaps. Returns where the answer's first packet begins.
pub fn Link.ask_for_gap(edit self, gap: Span) -> Position? {
  proved require @receiver.session == @sender.session and @is_missing(gap.start, gap.end)

  // No lost packet is forgotten, in this gap or any other. But a receiver that's already full may
  // forget an earlier gap, as it would for any answer.
  claim @has_lost_none(old self, if (old @receiver).held.is_full() { gap.start } else { 0 })

  // The gap's first packet comes at the first request or the second.
  claim @has_none_to_resend(gap.start, result else gap.end)
  claim if result is some(start) {
    gap.has(start) and @can_resend_from(start) and @tries_left(start) < (old self).tries_left(start)
  }

  claim @has_only_filled(old self)

  resent = @answer(gap)
  first = wire.open(try resent.first()) else panic("a sender's frame can be opened")
  if @receiver.held.is_full() {
    @deliver_in_full(resent, gap)
  } else {
    @deliver_with_room(resent, gap)
  }

  first.header.position
}

// Gives the receiver an answer that has no references.
fn Link.deliver_in_full(edit self, resent: [List<u8>], gap: Span) {
  proved require @is_answer_to(gap, resent) and every frame in resent { is_literal(frame) }

  claim @has_only_filled(old self)
  claim @has_lost_none(old self, position_of(resent[0])) and @has_tried(resent[0])

  for at, frame in resent {
    invariant @has_only_filled(old self)
    invariant @frames == old @frames and @has_lost_none(old self, position_of(resent[0]))
    invariant if at > 0 {
      every position in position_of(resent[0])..end_of(resent[at - 1]) { @has_arrived(position) }
    }

    @deliver_in_gap(frame)
  }
}

// Gives the receiver an answer that can't make it forget anything.
fn Link.deliver_with_room(edit self, resent: [List<u8>], gap: Span) {
  proved require @is_answer_to(gap, resent) and not @receiver.held.is_full()

  claim @has_only_filled(old self)
  claim @has_lost_none(old self, 0)
  claim @has_tried(resent[0])

  spec spare = @receiver.spare_spans()
  for at, frame in resent {
    invariant @has_only_filled(old self)
    invariant @frames == old @frames and (at == 0 or @has_tried(resent[0]))
    invariant @has_lost_none(old self, 0) and @receiver.gaps_from == old @receiver.gaps_from
    invariant every position: Position {
      if (old @receiver).held.has(position) { @receiver.held.has(position) }
    }

    // Once the risks are used up, no frame is refused, so each joins the one before.
    invariant @receiver.held.spans.size <= old @receiver.held.spans.size + min(at, spare + 1)
    invariant if spare < at < resent.size { @receiver.held.has(position_of(resent[at]) - 1) }

    @deliver_in_gap(frame)
  }
}

// Gives the receiver the frame of a packet from before the end of its history.
fn Link.deliver_in_gap(edit self, frame: [u8]) {
  spec start = position_of(frame)
  spec end = end_of(frame)

  proved require @receiver.session == @sender.session and any sent in @frames { sent == frame }
  proved require @can_resend(start, end) and @receiver.history.window().has(start)

  claim @has_only_filled(old self)
  claim @frames == old @frames and @has_tried(frame)
  claim @receiver.keeps_its_spans(old @receiver, start)
  claim @has_lost_none(old self, if (old @receiver).has_room_for(start) { 0 } else { start })
  claim if is_safe(frame, old @receiver) {
    every position in start..end { @has_arrived(position) }
  }

  prove every packet in @sender.transcript.packets {
    packet.start == packet.end
      or packet.end <= start
      or end <= packet.start
      or (packet.start == start and packet.end == end)
  }

  _ = @deliver(frame)
}

// Makes a request that gets through, as do any frames that answer it, and then asks again for any
// of them that are refused. Returns where the last ends.
pub fn Link.ask(edit self, wanted: Span) -> Position? {
  proved require @receiver.session == @sender.session

  // It brings the span's first packets, and the rest stay a gap.
  claim @follows_on(old self)
  claim if result is some(end) {
    wanted.start < end
      and @has_recovered(wanted.start, min(end, wanted.end))
      and @has_arrived(end - 1)
      and @receiver.still_awaits(old @receiver, end)
  } else {
    @has_recovered(wanted.start, wanted.end)
  }

  resent = @answer(wanted)
  end = packet_end(try resent.last())
  var refused = List<Span>()
  for at, frame in resent {
    invariant @follows_on(old self) and @receiver.still_awaits(old @receiver, end)
    invariant @accounts_for(resent[..at], refused)

    _ = @deliver(frame)
    if @record.refused is some(packet) { refused.push(packet) }
  }

  @insist_on(refused, end)
  prove every frame in resent {
    every position in position_of(frame)..end_of(frame) { @has_arrived(position) }
  }

  end
}

// Asks for each of an answer's refused packets until it comes.
fn Link.insist_on(edit self, refused: [Span], end: Position) {
  proved require @receiver.session == @sender.session
  proved require every packet in refused {
    @can_resend(packet.start, packet.end) and packet.end <= end
  }

  claim @follows_on(old self) and @receiver.still_awaits(old @receiver, end)
  claim every packet in refused { @has_all_arrived(packet) }

  for packet in refused {
    // The receiver may have forgotten the refusal, if the packet has since left its history.
    if not @ask_again(packet) { _ = @ask_again(packet) }
  }
}

// Asks for one packet, and returns false if its frame is refused.
fn Link.ask_again(edit self, packet: Span) -> Bool {
  proved require @receiver.session == @sender.session and @can_resend(packet.start, packet.end)

  claim @follows_on(old self) and @receiver.still_awaits(old @receiver, packet.end)
  claim if result { @has_all_arrived(packet) } else { @receiver.refused.covers(packet) }
  claim result or not (old @receiver).refused.covers(packet)

  resent = @answer(packet)
  _ = @deliver(resent[0])
  @record.refused is none
}

fn packet_end(frame: [u8]) -> Position {
  proved require wire.open(frame) is some(message) and origins.of_frame(message) is not none

  claim result == end_of(frame)

  wire.Message { header, body } = wire.open(frame) else panic("a sender's frame can be opened")
  if header.kind != :packed { return header.position + body.size }
  packed.parse(header.position, body)?.span.end else panic("a sender's frame can be parsed")
}

// Makes a request that gets through, and returns the frames that it puts on the line.
fn Link.answer(edit self, wanted: Span) -> List<List<u8>> {
  proved require @receiver.session == @sender.session

  claim @frames == old @frames + result and @sender.session == old @sender.session
  claim identical(@sender.history, old @sender.history)
  claim identical(@sender.boundaries, old @sender.boundaries)
  claim identical(@sender.transcript, old @sender.transcript)
  claim identical(@receiver, old @receiver) and identical(@record, old @record)

  claim every frame in result {
    @can_resend(position_of(frame), end_of(frame))
      and (is_literal(frame) or not @receiver.refused.has(position_of(frame)))
      and position_of(frame) < wanted.end
      and wanted.start <= position_of(frame) < end_of(frame) <= answered_until(wanted, result)
  }

  claim @risks_few(result, wanted)
  claim if @receiver.held.is_full() {
    every frame in result { is_literal(frame) }
  }

  claim every start in wanted.start..wanted.end {
    if @can_resend_from(start) { result.size > 0 and position_of(result[0]) <= start }
  }

  // It skips no packet, since no two packets begin at the same place.
  claim every packet in @sender.transcript.packets {
    if wanted.has(packet.start)
        and packet.start < min(packet.end, answered_until(wanted, result))
        and @sender.history.window().has(packet.start) {
      any frame in result {
        position_of(frame) == packet.start and end_of(frame) == packet.end
      }
    }
  }

  resent = @sender.handle_feedback(@receiver.request(wanted)) catch _ { return [] }
  prove every frame in resent { @sender.transcript.has_frame(frame, @sender.session) } by {
    resent_is_in_record(@record, @sender, frame)
  }

  @frames.extend(resent)
  resent
}

// The claims above are written in terms of these definitions.

// Whether the byte at a position was delivered, and is in no gap.
spec fn Link.has_arrived(self, position: Int) -> Bool {
  @record.was_delivered(position) and not @receiver.awaits(position)
}

spec fn Link.has_all_arrived(self, packet: Span) -> Bool {
  every position in packet.start..packet.end { @has_arrived(position) }
}

// Whether each byte of some frames' packets has arrived, or is in one that was refused.
spec fn Link.accounts_for(self, frames: [List<u8>], refused: [Span]) -> Bool {
  every frame in frames {
    every position in position_of(frame)..end_of(frame) {
      @has_arrived(position) or any packet in refused { packet.has(position) }
    }
  }
}

// Whether one whole packet lies between two positions, and is still in the sender's history.
spec fn Link.can_resend(self, start: Int, end: Int) -> Bool {
  @sender.boundaries.has_packet(start, end) and @sender.history.window().has(start)
}

spec fn Link.can_resend_from(self, start: Int) -> Bool {
  (any edge in @sender.boundaries.edges { edge == start }) and @sender.history.window().has(start)
}

// Whether a packet is in a gap, and the sender still has it.
spec fn Link.is_owed(self, packet: Span) -> Bool {
  @is_missing(packet.start, packet.end) and @sender.history.window().has(packet.start)
}

// Whether each packet that was owed at an earlier time still is, or has come, from a position on.
spec fn Link.has_lost_none(self, earlier: Link, from: Int) -> Bool {
  every packet in @sender.transcript.packets {
    if packet.start >= from and earlier.is_owed(packet) {
      @is_owed(packet) or @has_all_arrived(packet)
    }
  }
}

// Whether the receiver awaits none of the sender's packets that begin between two positions.
spec fn Link.has_none_to_resend(self, from: Int, until: Int) -> Bool {
  every start in from..until { not (@can_resend_from(start) and @receiver.awaits(start)) }
}

spec fn Link.is_answer_to(self, gap: Span, frames: [List<u8>]) -> Bool {
  @receiver.session == @sender.session
    and @is_missing(gap.start, gap.end)
    and frames.size > 0
    and @risks_few(frames, gap)
    and every frame in frames {
      (any sent in @frames { sent == frame })
        and @can_resend(position_of(frame), end_of(frame))
        and gap.has(position_of(frame))
    }
}

// Whether an answer's packets are in a row, and only as many as the receiver has spans to spare
// could be refused, apart from the last of a span.
spec fn Link.risks_few(self, frames: [List<u8>], wanted: Span) -> Bool {
  (every i in 1..frames.size { end_of(frames[i - 1]) == position_of(frames[i]) })
    and every i, frame in frames {
      i < @receiver.spare_spans() or end_of(frame) >= wanted.end or is_safe(frame, @receiver)
    }
}

// Whether a receiver holds all that a frame refers to.
spec fn is_safe(frame: [u8], receiver: Receiver) -> Bool {
  wire.open(frame) is some(message)
    and origins.of_frame(message) is some(meant)
    and origins.copy_only(meant, receiver.held)
}

spec fn Link.has_tried(self, frame: [u8]) -> Bool {
  @tries_left(position_of(frame)) <= if is_literal(frame) { 0 } else { 1 }
}

// The most answers that the packet at a position can need.
spec fn Link.tries_left(self, start: Int) -> Int {
  if not @receiver.awaits(start) { 0 } else if @receiver.refused.has(start) { 1 } else { 2 }
}

// Whether no new packet has been sent since an earlier time, and nothing that had arrived is lost.
spec fn Link.follows_on(self, earlier: Link) -> Bool {
  @receiver.session == @sender.session
    and @sender.transcript.packets == earlier.sender.transcript.packets
    and identical(@sender.history, earlier.sender.history)
    and identical(@sender.boundaries, earlier.sender.boundaries)
    and @receiver.history.end >= earlier.receiver.history.end
    and every position: Position { not earlier.has_arrived(position) or @has_arrived(position) }
}

// Whether all that the receiver has had since an earlier time is packets from before its end.
spec fn Link.has_only_filled(self, earlier: Link) -> Bool {
  @follows_on(earlier)
    and @receiver.history.end == earlier.receiver.history.end
    and @receiver.history.size == earlier.receiver.history.size
    and every start: Position { @tries_left(start) <= earlier.tries_left(start) }
}

// Where an answer's last packet ends. One with no packets leaves nothing to ask for.
spec fn answered_until(wanted: Span, frames: [List<u8>]) -> Int {
  if frames.last() is some(last) { end_of(last) } else { wanted.end }
}

// Whether each packet has arrived that begins between two positions, and that the sender still has.
spec fn Link.has_recovered(self, start: Int, end: Int) -> Bool {
  every packet in @sender.transcript.packets {
    if start <= packet.start < end and @sender.history.window().has(packet.start) {
      every position in packet.start..packet.end { @has_arrived(position) }
    }
  }
}

// Whether all that's between two positions is in a gap.
spec fn Link.is_missing(self, start: Int, end: Int) -> Bool {
  end <= @receiver.history.end and every position in start..end { @receiver.awaits(position) }
}

// Whether some bytes are damaged, or are from another session.
spec fn is_foreign(bytes: [u8], session: u32) -> Bool {
  wire.open(bytes)?.header.session != session
}

spec fn has_had(receiver: Receiver, session: u32, packet: Span) -> Bool {
  receiver.session == session
    and every position in packet.start..packet.end { not receiver.awaits(position) }
}

spec fn can_expand(receiver: Receiver, session: u32, meant: [origins.Origin]) -> Bool {
  receiver.session == session
    and meant.size <= receiver.history.size
    and origins.copy_only(meant, receiver.held)
}

spec fn Record.was_delivered(self, position: Int) -> Bool {
  any packet in @delivered { packet.has(position) }
}

// Whether the sender's history and boundaries are the stream's, and all that it counts as confirmed
// was delivered.
spec fn Record.is_known_to(self, sender: Sender) -> Bool {
  sender.is_on_record() and every position: Position {
    if sender.confirmed.has(position) { @was_delivered(position) }
  }
}

// Whether all that a receiver holds of this session is the stream's, and was delivered.
spec fn Record.is_held_by(self, receiver: Receiver, sender: Sender) -> Bool {
  receiver.session != sender.session or every position: Position {
    if receiver.held.has(position) {
      sender.transcript.stream.get(position) == receiver.history.byte_at(position)
        and @was_delivered(position)
    }
  }
}

// Whether all that some feedback reports of this session was delivered.
spec fn Record.bears_out(self, feedback: [u8], session: u32) -> Bool {
  message = wire.open(feedback) else return true
  if message.header.kind != :report or message.header.session != session { return true }
  report = Report.parse(message) else return true
  every position: Position {
    if report.lists(position) { @was_delivered(position) }
  }
}
