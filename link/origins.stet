// What a frame means, for the claims at both ends to agree on. None of this is built.

import xxh
import ./history { History }
import ./spans { SpanSet }
import ./wire { Message, split_number }

// Where one byte of a packet comes from: the frame itself, or a position in the stream.
pub spec type Origin = given(u8) | copied(Int)

// Whether these origins give exactly a packet's bytes, when they're read against a history.
pub spec fn give(origins: [Origin], packet: [u8], history: History) -> Bool {
  origins.size == packet.size and every offset, origin in origins {
    packet[offset] == match origin {
      :given(byte) => byte
      :copied(position) => history.byte_at(position)
    }
  }
}

// Whether every byte that's copied is from a set of positions.
pub spec fn copy_only(origins: [Origin], allowed: SpanSet) -> Bool {
  every origin in origins {
    if origin is :copied(position) { allowed.has(position) }
  }
}

// The origin of each byte of a frame's packet. It's none unless a sender could have made the frame.
pub spec fn of_frame(frame: Message) -> List<Origin>? {
  origins = try match frame.header.kind {
    :opening | :literal => some(given(frame.body))
    :packed => of_packed(frame.header.position, frame.body)
    :report | :request => none
  }

  if frame.header.position + origins.size < 1 << 56 { origins } else { none }
}

// Only a packed frame has a checksum of its packet.
pub spec fn checksum_fits(frame: Message, packet: [u8]) -> Bool {
  frame.header.kind != :packed or frame.body.le32(0) == u32.wrap(xxh.xxh64_spec(packet, 0))
}

pub spec fn given(bytes: [u8]) -> List<Origin> { bytes.map(byte => Origin.given(byte)) }

pub spec fn copied(start: Int, size: Int) -> List<Origin> {
  range_list(0, size).map(i => Origin.copied(start + i))
}

// What a packed body means: the origin of each of its packet's bytes. It's none unless a sender
// could have made the body.
pub spec fn of_packed(start: Int, body: [u8]) -> List<Origin>? {
  if body.size < 4 { none } else { from_literal(start, body[4..]) }
}

// The same for the rest of a body, from where a literal begins.
pub spec fn from_literal(start: Int, bytes: [u8]) -> List<Origin>? {
  decreases bytes.size

  if bytes.is_empty() { return [] }
  (size, rest) = try split_number(bytes)
  if size > rest.size { return none }
  if size == rest.size { return given(rest) }

  (distance, after_distance) = try split_number(rest[size..])
  (repeated, later) = try split_number(after_distance)
  if not (0 < repeated <= distance <= start) { return none }
  given(rest[..size]) + copied(start - distance, repeated) + (try from_literal(start, later))
}
