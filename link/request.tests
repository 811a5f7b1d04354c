fn parse_body(start: Position, body: [u8]) -> Span? {
  parse(Message { header: Header { kind: :request, session: 1, position: start }, body })
}

test "a request, worked by hand" {
  wanted = Span { start: 10, end: 310 }
  expect seal(1, wanted)[wire.header_size..] == [0xac, 2]
  expect parse_body(10, [0xac, 2]) == wanted
}

test "an impossible request is refused" {
  expect parse_body(10, []) is none
  expect parse_body(10, [0xac]) is none          // Its size is cut short.
  expect parse_body(10, [5, 0]) is none          // Something follows its size.
  expect parse_body((1 << 56) - 5, [5]) is none  // It ends past the last position.
}
