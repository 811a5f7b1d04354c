// A receiver's report of what it holds. Each one stands alone, so reports can be lost too.
//
// Its header has the end of the receiver's window as its position. Its body is LEB128 numbers:
//
//   the size of the receiver's history
//   how far the oldest byte that the sender may count on is from the end
//   for each of its latest spans, newest first, the size of the gap after it and then its own size

import leb128
import ./history { History, HistorySize }
import ./spans { Position, Span, SpanSet }
import ./wire { Header, Message, number_size }

// A message of this size is one datagram on nearly any line.
const max_size = 1200

pub type Report {
  pub readonly history_size: HistorySize,
  // The report takes back whatever was confirmed outside this.
  pub readonly bounds: Span,
  // All that it holds from the first of these on, oldest first. It may hold more before them.
  pub readonly latest: List<Span>,
}
  claim every span in @latest { @bounds.covers(span) }
  claim every i in 1..@latest.size { @latest[i - 1].end <= @latest[i].start }

// Describes the latest spans of a history that are held, with at most so many gaps between them.
// With no limit, it has as many as fit in max_size. Before disowned_until, only what it lists stays
// confirmed.
pub fn Report.of(
  history: History,
  held: SpanSet,
  max_gaps: Size?,
  disowned_until: Position,
) -> Report {
  proved require every span in held.spans { span.end <= history.end }

  claim max_gaps is not none or result.sealed_size() <= max_size

  oldest = max(disowned_until, held.spans.first()?.start else history.end)
  latest = if max_gaps is some(limit) {
    held.spans.last_items(limit + 1)
  } else {
    held.spans[first_that_fits(history, held, oldest)..]
  }

  listed_from = latest.first()?.start else history.end
  Report {
    history_size: history.size,
    bounds: Span { start: min(oldest, listed_from), end: history.end },
    latest,
  }
}

// Returns how many of the earliest spans a report has to leave out.
fn first_that_fits(history: History, held: SpanSet, oldest: Position) -> Size {
  proved require every span in held.spans { span.end <= history.end }

  claim result <= held.spans.size
  claim if held.spans.get(result) is some(first) {
    wire.header_size
        + leb128.encoding(history.size).size
        + leb128.encoding(history.end - min(oldest, first.start)).size
        + listing(held.spans[result..], history.end).size
      <= max_size
  }

  // This leaves out the size of the bounds, which depends on the earliest span that's listed.
  var size = wire.header_size + number_size(history.size), position = history.end
  for left, span in reverse held.spans {
    invariant position == if left < held.spans.size { held.spans[left].start } else { history.end }
    invariant size
      == wire.header_size
        + number_size(history.size)
        + listing(held.spans[left..], history.end).size

    proof lists_one_more(held.spans[left..], history.end)
    size += number_size(position - span.end) + number_size(span.size())
    position = span.start
    if size + number_size(history.end - min(oldest, position)) > max_size { return left + 1 }
  }

  0
}

pub spec fn Report.lists(self, position: Int) -> Bool {
  any span in @latest { span.has(position) }
}

pub spec fn Report.sealed_size(self) -> Int { wire.header_size + @body().size }

// The body of a report's message.
spec fn Report.body(self) -> [u8] {
  leb128.encoding(@history_size) + leb128.encoding(@bounds.size()) + listing(@latest, @bounds.end)
}

// The part of a body that lists some spans, going back from a position.
spec fn listing(spans: [Span], position: Int) -> [u8] {
  newest = spans.last() else return []
  leb128.encoding(max(0, position - newest.end))
    + leb128.encoding(newest.size())
    + listing(spans[..spans.size - 1], newest.start)
}

proof fn lists_one_more(spans: [Span], position: Int) {
  require spans.size > 0
  decreases spans.size

  claim listing(spans, position).size
    == listing(spans[1..], position).size
      + leb128.encoding(max(0, (spans.get(1)?.start else position) - spans[0].end)).size
      + leb128.encoding(spans[0].size()).size

  if spans.size > 1 {
    lists_one_more(spans[..spans.size - 1], spans[spans.size - 1].start)
  }
}

pub fn Report.seal(self, session: u32) -> List<u8> {
  claim result.size == @sealed_size()
  claim wire.open(result) is some(message)
    and message.header.kind == :report
    and message.header.session == session
    and Report.parse(message) == self

  var body = List<u8>(), position = @bounds.end
  leb128.put(edit body, u64(@history_size))
  leb128.put(edit body, u64(@bounds.size()))
  for left, span in reverse @latest {
    invariant position == if left < @latest.size { @latest[left].start } else { @bounds.end }
    invariant body + listing(@latest[..left], position) == @body()

    leb128.put(edit body, u64(position - span.end))
    leb128.put(edit body, u64(span.size()))
    position = span.start
  }

  wire.seal(Header { kind: :report, session, position: @bounds.end }, body)
}

// Returns none if the message's body isn't a report's.
pub fn Report.parse(message: Message) -> Report? {
  claim every report: Report {
    if message.header.position == report.bounds.end and message.body == report.body() {
      result == report
    }
  }

  Message { header, body } = message
  var at = 0
  history_size = try HistorySize.of(try wire.read_number(body, edit at, Size.largest()))
  oldest = header.position - (try wire.read_number(body, edit at, header.position))

  var latest = List<Span>(), position = header.position
  while at < body.size {
    invariant oldest <= position <= header.position
    invariant every span in latest { position <= span.start and span.end <= header.position }
    invariant every report: Report {
      if header.position == report.bounds.end and body == report.body() {
        left = report.latest.size - latest.size
        left >= 0
          and history_size == report.history_size
          and oldest == report.bounds.start
          and position
            == (if latest.size > 0 { report.latest[left].start } else { header.position })
          and body[at..] == listing(report.latest[..left], position)
          and every i, span in latest { span == report.latest[report.latest.size - 1 - i] }
      }
    }

    end = position - (try wire.read_number(body, edit at, position - oldest))
    position = end - (try wire.read_number(body, edit at, end - oldest))
    latest.push(Span { start: position, end })
  }

  latest.reverse()
  Report { history_size, bounds: Span { start: oldest, end: header.position }, latest }
}
