fn parse_body(start: Position, body: [u8]) -> Request? {
  Request.parse(Message { header: Header { kind: :request, session: 1, position: start }, body })
}

test "a request, worked by hand" {
  request = Request { wanted: Span { start: 10, end: 310 } }
  expect request.seal(1)[wire.header_size..] == [0xac, 2]
  expect parse_body(10, [0xac, 2]) == request
}

test "one that limits its answer's references" {
  (held_from, start, end) = each((7, 0, 0), (0, 0, 20), (7, 15, 20))
  request = Request {
    wanted: Span { start: 10, end: 310 },
    held_from,
    in_full: Span { start, end },
  }

  body: List<u8> = [0xac, 2, u8(held_from), u8(start), u8(end)]
  expect request.seal(1)[wire.header_size..] == body
  expect parse_body(10, body) == request
}

test "an impossible request is refused" {
  expect parse_body(10, []) is none
  expect parse_body(10, [0xac]) is none           // Its size is cut short.
  expect parse_body(10, [5, 0]) is none           // Its limits are cut short.
  expect parse_body(10, [5, 1, 1, 1, 0]) is none  // Something follows them.
  expect parse_body(10, [5, 1, 2, 1]) is none     // A span ends before it starts.
  expect parse_body((1 << 56) - 5, [5]) is none   // It ends past the last position.
}
