// A receiver's request for the packets that begin in a span. It also limits what the answer may
// refer to, since a receiver can lose what it once confirmed, and its reports may not get through.
//
// Its header has the span's start as its position. Its body is LEB128 numbers: the span's size, the
// start and size of earliest_held, max_risks, and the start and size of in_full.

import leb128
import ./spans { Position, Span }
import ./wire { Header, Message }

pub data Request {
  wanted: Span,
  // The receiver holds all of this, and nothing before it.
  earliest_held: Span,
  // How many of the answer's first frames may refer to later bytes, and so risk being refused.
  max_risks: Size,
  // The packets that begin in this may have no references.
  in_full: Span,
}

// Whether a packet's frame may run that risk, after so many others of the answer. The span's last
// always may, since its refusal can't split a gap.
pub fn Request.may_risk(self, packet_end: Int, earlier_frames: Int) -> Bool {
  earlier_frames < @max_risks or packet_end >= @wanted.end
}

// The body of a request's message.
spec fn Request.body(self) -> [u8] {
  leb128.encoding(@wanted.size())
    + leb128.encoding(@earliest_held.start)
    + leb128.encoding(@earliest_held.size())
    + leb128.encoding(@max_risks)
    + leb128.encoding(@in_full.start)
    + leb128.encoding(@in_full.size())
}

pub fn Request.seal(self, session: u32) -> List<u8> {
  claim wire.open(result) is some(message)
    and message.header.kind == :request
    and message.header.session == session
    and Request.parse(message) == self

  var body = List<u8>()
  leb128.put(edit body, u64(@wanted.size()))
  put_span(edit body, @earliest_held)
  leb128.put(edit body, u64(@max_risks))
  put_span(edit body, @in_full)
  wire.seal(Header { kind: :request, session, position: @wanted.start }, body)
}

// Returns none if the message's body isn't a request's.
pub fn Request.parse(message: Message) -> Request? {
  claim every request: Request {
    if message.header.position == request.wanted.start and message.body == request.body() {
      result == request
    }
  }

  Message { header, body } = message
  var at = 0
  wanted = try read_span_from(header.position, body, edit at)
  earliest_held = try read_span(body, edit at)
  max_risks = try wire.read_number(body, edit at, Size.largest())
  in_full = try read_span(body, edit at)
  if at < body.size { return none }
  Request { wanted, earliest_held, max_risks, in_full }
}

fn put_span(edit body: List<u8>, span: Span) {
  leb128.put(edit body, u64(span.start))
  leb128.put(edit body, u64(span.size()))
}

fn read_span(body: [u8], edit at: Int) -> Span? {
  start = try Position.of(try wire.read_number(body, edit at, Size.largest()))
  read_span_from(start, body, edit at)
}

// Reads just a span's size.
fn read_span_from(start: Position, body: [u8], edit at: Int) -> Span? {
  size = try wire.read_number(body, edit at, Size.largest())
  Span { start, end: try Position.of(start + size) }
}
