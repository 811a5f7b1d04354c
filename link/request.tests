fn parse_body(start: Position, body: [u8]) -> Request? {
  Request.parse(Message { header: Header { kind: :request, session: 1, position: start }, body })
}

test "a request, worked by hand" {
  request = Request {
    wanted: Span { start: 10, end: 310 },
    earliest_held: Span { start: 7, end: 9 },
    max_risks: 3,
    in_full: Span { start: 15, end: 20 },
  }

  body: [u8] = [0xac, 2, 7, 2, 3, 15, 5]
  expect request.seal(1)[wire.header_size..] == body
  expect parse_body(10, body) == request
}

test "an impossible request is refused" {
  expect parse_body(10, []) is none
  expect parse_body(10, [0xac]) is none                         // Its size is cut short.
  expect parse_body(10, [5, 0]) is none                         // Its limits are cut short.
  expect parse_body(10, [5, 1, 1, 1, 1, 1, 0]) is none          // Something follows them.
  expect parse_body((1 << 56) - 5, [5, 1, 1, 1, 1, 1]) is none  // It ends past the last position.
}
