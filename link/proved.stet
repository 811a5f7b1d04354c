// Both ends and the line between them, for the rules that no one call can state.
//
// Each method is one thing that can happen, and makes the real calls. Every method keeps Link's
// claims, so those hold after any run of any length. Nothing leaves the line, and any message on it
// may arrive at any time, so that covers messages that are lost, repeated or out of order.
//
// This file has the link's steps. recovery/ has the two ways to get lost packets back (rule 5).
//
// The package's users can't import this file.

part recovery/requests, recovery/by_span, recovery/by_gaps, proofs/proved

import ./flows { Flow }
import ./history { History, HistorySize }
import ./origins
import ./packed
import ./receiver { Receiver }
import ./report { Report }
import ./room { WaitingRoom, no_room }
import ./sender { Sender, end_of, is_literal, position_of }
import ./spans { Position, Span }
import ./wire

// What has crossed the link, which the real ends can't afford to remember.
pub data Record {
  // The packets that a receiver has delivered.
  delivered: List<Span> = [],
  // Those since the receiver last restarted, or was given a message of another session.
  undisturbed: List<Span> = [],
  // The span that the latest frame was refused with, if it needs its literal bytes.
  refused: Span? = none,
}

pub unique type Link {
  pub readonly sender: Sender,
  pub readonly receiver: Receiver,
  pub readonly record: Record,
  // Every message that either end has made.
  pub readonly frames: List<List<u8>>,
  pub readonly feedback: List<List<u8>>,
}
  claim @record.is_known_to(@sender)
  claim @record.is_held_by(@receiver, @sender)
  claim @receiver.session != @sender.session
    or any edge in @sender.boundaries.edges { edge == @receiver.history.end }
  claim every packet in @record.undisturbed { has_had(@receiver, @sender.session, packet) }
  claim every frame in @frames { @sender.transcript.has_frame(frame, @sender.session) }
  claim every message in @feedback { @record.bears_out(message, @sender.session) }

// Starts a sender. The receiver may be new, or may have followed any other session, in any state.
pub fn Link.new(
  session: u32,
  history_size: HistorySize,
  take receiver: Receiver,
  waiting_room: WaitingRoom = no_room,
) -> Link {
  proved require receiver.session != session

  sender = Sender.new(session, history_size, waiting_room)
  Link { sender, receiver, record: Record {}, frames: [], feedback: [] }
}

pub fn Link.restart_receiver(edit self, history_size: HistorySize) {
  @receiver = Receiver.new(history_size)
  @record.undisturbed.clear()
}

pub fn Link.send(edit self, packet: [u8]) {
  claim @sender.transcript.stream == old @sender.transcript.stream + packet
  claim @sender.transcript.packets
    == old @sender.transcript.packets
      + [Span { start: old @sender.history.end, end: @sender.history.end }]

  // Rule 2: the frame only refers to bytes that were delivered, and that a report has confirmed.
  claim @frames.last() is some(frame)
    and wire.open(frame) is some(message)
    and origins.of_frame(message) is some(meant)
    and every origin in meant {
      if origin is :copied(position) {
        (old @sender).confirmed.has(position) and (old @record).was_delivered(position)
      }
    }

  @frames.push(@sender.encode(packet))
}

// The sender's own claims say that these frames keep rule 2, and which packets they stand for.
pub fn Link.offer(edit self, packet: [u8], flow: Flow, now: Int) {
  @frames.append(@sender.offer(packet, flow, now))
}

pub fn Link.collect(edit self, now: Int) { @frames.append(@sender.collect(now)) }

pub fn Link.empty_room(edit self) { @frames.append(@sender.empty_room()) }

// Gives the receiver one of the sender's frames, and returns the packet if it's delivered.
pub fn Link.deliver(edit self, frame: [u8]) -> List<u8>? {
  proved require any sent in @frames { sent == frame }

  // Rule 1: it's one whole packet that the sender was given, byte for byte, and it's this frame's.
  claim if result is some(packet) {
    wire.open(frame) is some(message)
      and @sender.transcript.has_packet(message.header.position, packet)
  }

  // It's delivered if it's literal, or if the receiver has room for it and all that it refers to.
  // The one exception is a repeat of a packet that was delivered.
  claim if wire.open(frame) is some(message)
      and origins.of_frame(message) is some(meant)
      and (message.header.kind != :packed or can_expand(old @receiver, @sender.session, meant)) {
    start = message.header.position
    (result is not none or meant.size > 0) and every position in start..start + meant.size {
      not @receiver.awaits(position) and @record.was_delivered(position)
    }
  }

  // Any other is delivered too, or is a repeat, or else the next request wants its packet in full.
  claim if @record.refused is some(packet) {
    packet.start == position_of(frame)
      and packet.end == end_of(frame)
      and @receiver.refused.covers(packet)
      and not is_literal(frame)
      and (old @receiver.session != @sender.session
        or @receiver.gaps_from == old @receiver.gaps_from)
  } else {
    every position in position_of(frame)..end_of(frame) { @has_arrived(position) }
  }

  claim @receiver.session == @sender.session
  claim if old @receiver.session == @sender.session { @receiver.follows_on(old @receiver) }
  claim if old @receiver.session == @sender.session {
    @receiver.still_awaits(old @receiver, end_of(frame))
      and @receiver.keeps_its_spans(old @receiver, position_of(frame))
      and @receiver.history.end == max(old @receiver.history.end, end_of(frame))
  }

  claim every position: Position {
    if @receiver.held.has(position) {
      (old @receiver).held.has(position)
        or (@record.refused is none and position_of(frame) <= position < end_of(frame))
    }
  }

  claim identical(@sender, old @sender)
    and @frames == old @frames
    and @sender.transcript.packets == old @sender.transcript.packets
  claim every position: Position {
    if (old @record).was_delivered(position) { @record.was_delivered(position) }
  }

  // The receiver's history is part of the stream, so it never finds that the two differ.
  prove if wire.open(frame) is some(message) and origins.of_frame(message) is some(meant) {
    sent = @sender.transcript.stream[message.header.position..][..meant.size]
    @receiver.session != @sender.session or @receiver.agrees_with(message, sent)
  }

  @record.refused = none
  packet = @receiver.decode(frame) catch refusal {
    if refusal is :needs_literal(span, _) { @record.refused = span }
    return none
  }

  start = wire.open(frame)?.header.position else panic("a frame that's delivered can be opened")
  prove old @receiver.session != @sender.session or (old @receiver).holds_nothing_but(start, packet)
  @record.delivered.push(Span { start, end: start + packet.size })
  @record.undisturbed.push(Span { start, end: start + packet.size })
  packet
}

// Gives the receiver any bytes at all that aren't an undamaged message of this session.
pub fn Link.disturb(edit self, bytes: [u8]) {
  proved require is_foreign(bytes, @sender.session)

  if wire.open(bytes) is not none { @record.undisturbed.clear() }
  _ = @receiver.decode(bytes) catch _ { return }
}

pub fn Link.report(edit self, max_gaps: Size?) { @feedback.push(@receiver.report(max_gaps)) }

pub fn Link.request(edit self, wanted: Span) { @feedback.push(@receiver.request(wanted)) }

// Gives the sender some feedback, and puts what it sends again on the line.
pub fn Link.hear(edit self, message: [u8]) {
  proved require is_foreign(message, @sender.session) or any sent in @feedback { sent == message }

  resent = @sender.handle_feedback(message) catch _ { return }
  prove every frame in resent { @sender.transcript.has_frame(frame, @sender.session) } by {
    resent_is_in_record(@record, @sender, frame)
  }

  @frames.append(resent)
}

pub fn Link.gaps(self) -> List<Span> {
  // No packet that has just been delivered is called a gap.
  claim every gap in result {
    every packet in @record.undisturbed { min(gap.end, packet.end) <= max(gap.start, packet.start) }
  }

  // Every byte that was never delivered is in one, as far as the receiver keeps track.
  claim every position in max(
    @receiver.gaps_from,
    @receiver.history.window().start,
  )..@receiver.history.end {
    if @receiver.session == @sender.session and not @record.was_delivered(position) {
      any gap in result { gap.has(position) }
    }
  }

  @receiver.gaps()
}

// The claims above are written in terms of these definitions.

// Whether some bytes are damaged, or are from another session.
spec fn is_foreign(bytes: [u8], session: u32) -> Bool {
  wire.open(bytes)?.header.session != session
}

spec fn has_had(receiver: Receiver, session: u32, packet: Span) -> Bool {
  receiver.session == session
    and every position in packet.start..packet.end { not receiver.awaits(position) }
}

spec fn can_expand(receiver: Receiver, session: u32, meant: [origins.Origin]) -> Bool {
  receiver.session == session
    and meant.size <= receiver.history.size
    and origins.copy_only(meant, receiver.held)
}

spec fn Record.was_delivered(self, position: Int) -> Bool {
  any packet in @delivered { packet.has(position) }
}

// Whether the sender's history and boundaries are the stream's, and all that it counts as confirmed
// was delivered.
spec fn Record.is_known_to(self, sender: Sender) -> Bool {
  sender.is_on_record() and every position: Position {
    if sender.confirmed.has(position) { @was_delivered(position) }
  }
}

// Whether all that a receiver holds of this session is the stream's, and was delivered.
spec fn Record.is_held_by(self, receiver: Receiver, sender: Sender) -> Bool {
  receiver.session != sender.session or every position: Position {
    if receiver.held.has(position) {
      sender.transcript.stream.get(position) == receiver.history.byte_at(position)
        and @was_delivered(position)
    }
  }
}

// Whether all that some feedback reports of this session was delivered.
spec fn Record.bears_out(self, feedback: [u8], session: u32) -> Bool {
  message = wire.open(feedback) else return true
  if message.header.kind != :report or message.header.session != session { return true }
  report = Report.parse(message) else return true
  every position: Position {
    if report.lists(position) { @was_delivered(position) }
  }
}
