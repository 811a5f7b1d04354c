import ./packed { Repeat }

fn literal(position: Position, packet: [u8]) -> List<u8> {
  wire.seal(wire.Header { kind: :literal, session: 1, position }, packet)
}

// Returns a frame that says that the whole packet is a repeat of the stream from a source on.
fn reference(position: Position, packet: [u8], source: Position) -> List<u8> {
  repeat = Repeat { offset: 0, source: Span { start: source, end: source + packet.size } }
  var body = List<u8>()
  packed.pack(position, packet, [repeat], edit body)
  wire.seal(wire.Header { kind: :packed, session: 1, position }, body)
}

test "a reference can run across packets, and across the ring's seam" {
  var receiver = Receiver.new(1024)
  _ = receiver.decode(literal(1018, "buenos "))
  _ = receiver.decode(literal(1025, "dias"))
  expect receiver.decode(reference(1029, "nos di", 1021)) == "nos di".bytes
  expect receiver.decode(reference(1029, "nos di", 1021)) fails :duplicate
}

test "a reference to a gap is refused, and leaves a gap of its own" {
  var receiver = Receiver.new(1024)
  _ = receiver.decode(literal(0, "uno"))
  _ = receiver.decode(literal(4, "dos"))

  // The ring does have a zero there, so the checksum wouldn't notice.
  expect receiver.decode(reference(7, ['o', 0, 'd'], 2)) fails :needs_literal(
    Span { start: 7, end: 10 },
    :missing,
  )

  expect receiver.gaps() == [Span { start: 3, end: 4 }, Span { start: 7, end: 10 }]
}

test "a late reference to overwritten history is refused, even if the same bytes are there" {
  var receiver = Receiver.new(1024)
  _ = receiver.decode(literal(0, "aaaaaaaa"))
  _ = receiver.decode(literal(1024, "a"))
  expect receiver.decode(reference(100, "aaa", 0)) fails :needs_literal(_, :overwritten)
  expect receiver.decode(reference(200, "aaa", 1)) == "aaa".bytes
}

test "a frame that can't be followed is only a repeat if the same packet is in its place" {
  var receiver = Receiver.new(1024)
  _ = receiver.decode(literal(100, "uno"))
  expect receiver.decode(reference(100, "uno", 0)) fails :duplicate
  expect receiver.decode(reference(100, "dos", 0)) fails :needs_literal(_, :missing)
}

test "histories that differ give no packet, and the receiver stops vouching for its own" {
  var receiver = Receiver.new(1024)
  _ = receiver.decode(literal(0, "uno"))
  expect receiver.decode(reference(3, "dos", 0)) fails :needs_literal(_, :different)
  expect receiver.held.spans.is_empty()
  expect receiver.gaps() == [Span { start: 3, end: 6 }]
}

test "a small frame can't stand for a packet that's larger than the history" {
  var receiver = Receiver.new(1024)
  _ = receiver.decode(literal(0, List.filled(1024, u8(0))))
  repeats =
    List.filled_by(2, n => Repeat { offset: 1024 * n, source: Span { start: 0, end: 1024 } })
  var body = List<u8>()
  packed.pack(1024, List.filled(2048, u8(0)), repeats, edit body)
  frame = wire.seal(wire.Header { kind: :packed, session: 1, position: 1024 }, body)
  expect receiver.decode(frame) fails :needs_literal(_, :too_large)
}

test "a packet that would end past the last position is refused" {
  var receiver = Receiver.new(1024)
  expect receiver.decode(literal((1 << 56) - 3, "uno")) fails :damaged
  expect receiver.decode(literal((1 << 56) - 4, "uno")) == "uno".bytes
}

// Returns where a request's earliest span starts, and the start and end of what it wants in full.
fn Receiver.limits(self) -> (Int, Int, Int)? {
  message = @request(Span { start: 0, end: 5000 })
  request = try Request.parse(try wire.open(message))
  (request.earliest_held.start, request.in_full.start, request.in_full.end)
}

test "a request rules out what's too old, and wants the refused packets in full" {
  var receiver = Receiver.new(1024)
  _ = receiver.decode(literal(2000, "uno"))
  expect receiver.limits() == (2000, 0, 0)
  expect receiver.decode(reference(2200, "dos", 0)) fails :needs_literal(_, :overwritten)
  expect receiver.limits() == (2000, 2200, 2203)
  expect receiver.decode(reference(2100, "dos", 2010)) fails :needs_literal(_, :missing)
  expect receiver.limits() == (2000, 2100, 2203)

  // Once all of that has come, the next refusal starts afresh.
  _ = receiver.decode(literal(2100, "x".repeat(103)))
  expect receiver.decode(reference(2300, "dos", 2010)) fails :needs_literal(_, :missing)
  expect receiver.limits() == (2000, 2300, 2303)

  _ = receiver.decode(wire.seal(wire.Header { kind: :opening, session: 2, position: 0 }, "otra"))
  expect receiver.limits() == (0, 0, 0)
}
