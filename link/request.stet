// A receiver's request for the packets that begin in a span. It also limits what the answer may
// refer to, since a receiver can lose what it once confirmed, and its reports may not get through.
//
// Its header has the span's start as its position. Its body is LEB128 numbers: the span's size, and
// then held_from and the start and end of in_full, unless all three are 0.

import leb128
import ./spans { Position, Span }
import ./wire { Header, Message }

pub data Request {
  wanted: Span,
  // The receiver holds nothing before this.
  held_from: Position = 0,
  // The packets that begin in this may have no references.
  in_full: Span = Span { start: 0, end: 0 },
}

// The body of a request's message.
spec fn Request.body(self) -> [u8] {
  size = leb128.encoding(@wanted.size())
  if @held_from == 0 and @in_full.end == 0 { return size }
  size
    + leb128.encoding(@held_from)
    + leb128.encoding(@in_full.start)
    + leb128.encoding(@in_full.end)
}

pub fn Request.seal(self, session: u32) -> List<u8> {
  claim wire.open(result) is some(message)
    and message.header.kind == :request
    and message.header.session == session
    and Request.parse(message) == self

  var body = List<u8>()
  leb128.put(edit body, u64(@wanted.size()))
  if @held_from > 0 or @in_full.end > 0 {
    leb128.put(edit body, u64(@held_from))
    leb128.put(edit body, u64(@in_full.start))
    leb128.put(edit body, u64(@in_full.end))
  }

  wire.seal(Header { kind: :request, session, position: @wanted.start }, body)
}

// Returns none if the message's body isn't a request's.
pub fn Request.parse(message: Message) -> Request? {
  claim every request: Request {
    if message.header.position == request.wanted.start and message.body == request.body() {
      result == request
    }
  }

  Message { header, body } = message
  var at = 0
  size = try wire.read_number(body, edit at, Size.largest())
  wanted = Span { start: header.position, end: try Position.of(header.position + size) }
  if at == body.size { return Request { wanted } }

  held_from = try read_position(body, edit at)
  start = try read_position(body, edit at)
  end = try read_position(body, edit at)
  if start > end or at < body.size { return none }
  Request { wanted, held_from, in_full: Span { start, end } }
}

fn read_position(body: [u8], edit at: Int) -> Position? {
  Position.of(try wire.read_number(body, edit at, Size.largest()))
}
