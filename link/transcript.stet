// All that a sender has sent, which it can't afford to remember. None of this is built.

import ./boundaries { Boundaries }
import ./history { History }
import ./origins
import ./spans { Span }
import ./wire

// The packets, laid end to end, and the place of each.
pub spec data Transcript { stream: List<u8>, packets: List<Span> }

// Whether the sender was given exactly these bytes as a packet, at this position.
pub spec fn Transcript.has_packet(self, start: Int, bytes: [u8]) -> Bool {
  appears_at(@stream, bytes, start) and @has_span(start, start + bytes.size)
}

pub spec fn Transcript.has_span(self, start: Int, end: Int) -> Bool {
  any packet in @packets { packet.start == start and packet.end == end }
}

// Whether it only adds to an earlier one.
pub spec fn Transcript.follows_on(self, earlier: Transcript) -> Bool {
  earlier.stream.is_prefix_of(@stream) and earlier.packets.is_prefix_of(@packets)
}

// Whether a history and its boundaries are the stream's.
pub spec fn Transcript.is_kept_in(self, history: History, boundaries: Boundaries) -> Bool {
  edges = boundaries.edges
  @stream.size == history.end
    and (every position in history.window().start..@stream.size {
      history.byte_at(position) == @stream[position]
    })
    and (every i in 1..edges.size { @has_span(edges[i - 1], edges[i]) })
    and every packet in @packets {
      (any edge in edges { edge == packet.end })
        and (packet.start == packet.end or boundaries.has_packet(packet.start, packet.end))
    }
}

// Whether a frame stands for one of the packets, when its references are read against the stream.
pub spec fn Transcript.has_frame(self, frame: [u8], session: u32) -> Bool {
  message = wire.open(frame) else return false
  meant = origins.of_frame(message) else return false
  start = message.header.position
  message.header.session == session
    and @has_span(start, start + meant.size)
    and start + meant.size <= @stream.size
    and origins.checksum_fits(message, @stream[start..start + meant.size])
    and every offset, origin in meant {
      match origin {
        :given(byte) => byte == @stream[start + offset]
        :copied(position) => 0 <= position < start and @stream[position] == @stream[start + offset]
      }
    }
}
