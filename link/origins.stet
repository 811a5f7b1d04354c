// What a frame means, for the claims at both ends to agree on. None of this is built.

import ./wire { split_number }

// Where one byte of a packet comes from: the frame itself, or a position in the stream.
pub spec type Origin = given(u8) | copied(Int)

pub spec fn given(bytes: [u8]) -> List<Origin> { bytes.map(byte => Origin.given(byte)) }

pub spec fn copied(start: Int, size: Int) -> List<Origin> {
  range_list(0, size).map(i => Origin.copied(start + i))
}

// What a packed body means: the origin of each of its packet's bytes. It's none unless a sender
// could have made the body.
pub spec fn of_packed(start: Int, body: [u8]) -> List<Origin>? {
  if body.size < 4 { none } else { from_literal(start, body[4..]) }
}

// The same for the rest of a body, from where a literal begins.
pub spec fn from_literal(start: Int, bytes: [u8]) -> List<Origin>? {
  decreases bytes.size

  if bytes.is_empty() { return [] }
  (size, rest) = try split_number(bytes)
  if size > rest.size { return none }
  if size == rest.size { return given(rest) }

  (distance, after_distance) = try split_number(rest[size..])
  (repeated, later) = try split_number(after_distance)
  if not (0 < repeated <= distance <= start) { return none }
  given(rest[..size]) + copied(start - distance, repeated) + (try from_literal(start, later))
}
