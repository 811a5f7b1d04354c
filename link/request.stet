// A receiver's request for the literal bytes of a span. Its header has the span's start as its
// position, and its body is the span's size, as a LEB128 number.

import leb128
import ./spans { Position, Span }
import ./wire { Header, Message }

pub fn seal(session: u32, wanted: Span) -> List<u8> {
  claim wire.open(result) is some(message)
    and message.header.kind == :request
    and message.header.session == session
    and parse(message) == wanted

  var body = List<u8>()
  leb128.put(edit body, u64(wanted.size()))
  wire.seal(Header { kind: :request, session, position: wanted.start }, body)
}

// Returns none if the message's body isn't a request's.
pub fn parse(message: Message) -> Span? {
  claim every wanted: Span {
    if message.header.position == wanted.start and message.body == leb128.encoding(wanted.size()) {
      result == wanted
    }
  }

  var at = 0
  size = try wire.read_number(message.body, edit at, Size.largest())
  if at < message.body.size { return none }
  Span { start: message.header.position, end: try Position.of(message.header.position + size) }
}
