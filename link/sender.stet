// The end of a link that turns packets into frames. Its state is here, and each job has a part:
//
//   first_frames.stet  encodes a new packet
//   offers.stet        lets a packet wait before that
//   feedback.stet      takes the receiver's messages, and acts on its reports
//   answers.stet       sends the packets of a request again

part first_frames, offers, feedback, answers

import ./agenda { Agenda }
import ./anchors { Anchors }
import ./boundaries { Boundaries }
import ./flows { Flow, Flows }
import ./forecast
import ./history { History, HistorySize }
import ./known { Known }
import ./lost { Lost }
import ./matcher { Matcher }
import ./origins
import ./packed
import ./report { Report }
import ./request { Request }
import ./room { Offer, Room, WaitingRoom, no_room, space_for }
import ./sources { Sources }
import ./spans { Position, Span, SpanSet }
import ./transcript { Transcript }
import ./wire { Header }

// Why a message from the receiver was refused.
pub type BadFeedback =
  | damaged      // It isn't a message that a receiver made.
  | never_sent   // It's about bytes that this sender hasn't sent, so the session has been reused.
  | overwritten  // It asks for packets that have all left the history.

BadFeedback is Shown {
  fn text(self) -> Text {
    match self {
      :damaged => "the feedback is damaged"
      :never_sent => "the feedback is about bytes that were never sent"
      :overwritten => "the requested packets are no longer in the history"
    }
  }
}

pub unique type Sender {
  internal readonly session: u32,
  internal readonly history: History,
  internal readonly boundaries: Boundaries,
  matcher: Matcher,
  sources: Sources,
  // The positions that the receiver has said that it holds.
  internal readonly confirmed: SpanSet,
  // Where the latest report ended. The packets after it are still on their way.
  reported_end: Position,
  flows: Flows,
  // The smaller of the two ends' histories, once a report has said what the other is.
  reach: HistorySize,
  internal readonly room: Room,
  agenda: Agenda,
  // It's only for proofs, and takes no memory.
  internal readonly transcript: ProofOnly<Transcript>,
} where reach <= history.size
  claim @boundaries.is_valid()
  claim @boundaries.end() == @history.end and @boundaries.history_size() == @history.size

  // No table grows with the traffic.
  claim @matcher.is_sized_for(@history.size) and @sources.is_sized_for(@history.size)
  claim every method { @history.size == old @history.size }
  claim every method {
    @room.limits == old @room.limits and @flows.capacity == old @flows.capacity
  }

  // Nothing else releases a packet.
  claim every pub method except [offer, collect, empty_room] { identical(@room, old @room) }

// The session tells this sender's stream from an earlier one's, so choose it at random. Only
// packets that are offered use the waiting room.
pub fn Sender.new(
  session: u32,
  history_size: HistorySize,
  waiting_room: WaitingRoom = no_room,
) -> Sender {
  claim result.confirmed.spans.is_empty()
  claim result.is_on_record() and result.transcript.packets.is_empty()
  claim result.room.limits == waiting_room and result.room.offered.is_empty()
  claim result.session == session
    and result.history.size == history_size
    and result.boundaries.edges == [0]

  Sender {
    session,
    history: History.new(history_size),
    boundaries: Boundaries.new(history_size),
    matcher: Matcher.new(history_size),
    sources: Sources.new(history_size),
    confirmed: SpanSet.new(),
    reported_end: 0,
    flows: Flows.new(waiting_room.bursts_to_remember()),
    reach: history_size,
    room: Room.new(waiting_room),
    agenda: Agenda.new(),
    transcript: proof_only(Transcript { stream: [], packets: [] }),
  }
}

// Lends the matcher to a search, along with what's known about a packet that would go next. A Known
// that was returned would borrow the whole sender, so the search couldn't change the matcher.
inline fn Sender.with_matcher<T: Owned>(
  edit self,
  packet: [u8],
  flow: Flow?,
  search: fn(edit Matcher, Known, Boundaries) -> T,
) -> T {
  require @history.end + packet.size < 1 << 56

  known = Known {
    packet,
    flow,
    history: @history,
    confirmed: @confirmed,
    sources: @sources,
    reachable: @reachable(),
    reported_end: @reported_end,
    flows: @flows,
  }

  search(edit @matcher, known, @boundaries)
}

// Returns the positions that both ends' histories still have room for.
fn Sender.reachable(self) -> Span {
  Span { start: max(0, @history.end - @reach), end: @history.end }
}

// As for `pack`, the packet may be in two parts.
fn Sender.literal_frame(self, position: Position, front: [u8], back: [u8] = []) -> List<u8> {
  claim result.size == front.size + back.size + wire.header_size
  claim wire.open(result) is some(frame)
    and frame.header.kind is :opening | :literal
    and frame.header.session == @session
    and frame.header.position == position
    and frame.body == front + back

  kind: wire.Kind = if @reported_end == 0 { :opening } else { :literal }
  var frame = wire.begin(Header { kind, session: @session, position }, front.size + back.size)
  frame.extend(front)
  frame.extend(back)
  wire.finish(frame)
}

// The parts' claims describe a frame in these terms.

internal spec fn position_of(frame: [u8]) -> Int { wire.open(frame)?.header.position else -1 }

// Where a frame's packet ends.
internal spec fn end_of(frame: [u8]) -> Int {
  message = wire.open(frame) else return -1
  message.header.position + (origins.of_frame(message)?.size else 0)
}

internal spec fn is_literal(frame: [u8]) -> Bool {
  wire.open(frame) is some(message) and message.header.kind is :opening | :literal
}
