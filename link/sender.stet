// The end of a link that turns packets into frames.

import ./history { History, HistorySize }
import ./report { Report }
import ./spans { Position, Span, SpanSet }
import ./wire { Header }

// Why a message from the receiver was refused.
pub type BadFeedback =
  | damaged     // It isn't a message that a receiver made.
  | never_sent  // It's about bytes that this sender hasn't sent, so the session has been reused.

BadFeedback is Shown {
  fn text(self) -> Text {
    match self {
      :damaged => "the feedback is damaged"
      :never_sent => "the feedback is about bytes that were never sent"
    }
  }
}

pub unique type Sender {
  session: u32,
  history: History,
  // The positions that the receiver has said that it holds.
  confirmed: SpanSet,
  // Where the latest report ended. The packets after it are still on their way.
  reported_end: Position,
  // The smaller of the two ends' histories, once a report has said what the other is.
  reach: HistorySize,
}

// The session tells this sender's stream from an earlier one's, so choose it at random.
pub fn Sender.new(session: u32, history_size: HistorySize) -> Sender {
  Sender {
    session,
    history: History.new(history_size),
    confirmed: SpanSet.new(),
    reported_end: 0,
    reach: history_size,
  }
}

// Returns the frame to send in place of a packet.
pub fn Sender.encode(edit self, packet: [u8]) -> List<u8> {
  claim result.size <= packet.size + wire.header_size

  start = @history.end
  if Position.of(start + packet.size) is none { panic("a session can't carry 2^56 bytes") }

  @history.write(start, packet)
  @literal_frame(start, packet)
}

// Acts on a report from the receiver. One that's out of date, or is for another session, is
// ignored.
pub fn Sender.handle_feedback(edit self, feedback: [u8]) fails BadFeedback {
  message = wire.open(feedback) else fail :damaged
  if message.header.kind != :report { fail :damaged }
  if message.header.session != @session { return }
  if message.header.position > @history.end { fail :never_sent }
  @confirm(Report.parse(message) else fail :damaged)
}

fn Sender.confirm(edit self, report: Report) {
  if report.bounds.end < @reported_end { return }
  @reported_end = report.bounds.end
  @reach = min(@history.size, report.history_size)

  // The report replaces what was known of the part that it lists, since a receiver that has
  // restarted holds less than it once confirmed.
  listed_from = report.latest.first()?.start else report.bounds.start
  @confirmed.keep_within(Span { start: report.bounds.start, end: listed_from })
  for span in report.latest { @confirmed.add(span) }
}

fn Sender.literal_frame(self, position: Position, packet: [u8]) -> List<u8> {
  kind: wire.Kind = if @reported_end == 0 { :opening } else { :literal }
  wire.seal(Header { kind, session: @session, position }, packet)
}
