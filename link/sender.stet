// The end of a link that turns packets into frames.

import ./history { History, HistorySize }
import ./spans { Position }
import ./wire { Header }

pub unique type Sender { session: u32, history: History }

// The session tells this sender's stream from an earlier one's, so choose it at random.
pub fn Sender.new(session: u32, history_size: HistorySize) -> Sender {
  Sender { session, history: History.new(history_size) }
}

// Returns the frame to send in place of a packet.
pub fn Sender.encode(edit self, packet: [u8]) -> List<u8> {
  claim result.size <= packet.size + wire.header_size

  start = @history.end
  if Position.of(start + packet.size) is none { panic("a session can't carry 2^56 bytes") }

  @history.write(start, packet)
  wire.seal(Header { kind: :opening, session: @session, position: start }, packet)
}
