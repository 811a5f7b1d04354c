fn parse_body(end: spans.Position, body: [u8]) -> Report? {
  Report.parse(Message { header: Header { kind: :report, session: 1, position: end }, body })
}

test "a report, worked by hand" {
  report = Report {
    history_size: 1024,
    bounds: Span { start: 10, end: 100 },
    latest: [Span { start: 40, end: 60 }, Span { start: 65, end: 98 }],
  }

  body: [u8] = [0x80, 8, 90, 2, 33, 5, 20]
  expect report.seal(1)[wire.header_size..] == body
  expect parse_body(100, body) == report
}

test "parsing undoes sealing" (positions: List<spans.Position>, history_size: HistorySize) {
  edges = positions.sorted()
  report = Report {
    history_size,
    bounds: Span { start: edges.first() else 0, end: edges.last() else 0 },
    latest: List.filled_by(edges.size / 2, i => Span {
      start: edges[2 * i],
      end: edges[2 * i + 1],
    }),
  }

  sealed = report.seal(7)
  expect wire.open(sealed) is some(message) and Report.parse(message) == report
}

test "an impossible report is refused" {
  expect parse_body(100, []) is none
  expect parse_body(100, [0x81, 8, 90]) is none         // The history's size isn't a power of two.
  expect parse_body(100, [0x80, 8, 101]) is none        // It holds bytes before the stream's start.
  expect parse_body(100, [0x80, 8, 90, 2]) is none      // A span has no size.
  expect parse_body(100, [0x80, 8, 90, 2, 89]) is none  // A span is outside the bounds.
}
