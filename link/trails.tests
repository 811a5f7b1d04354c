import /tests/helpers { noise }
import ./flows { Flows }
import ./history { History }
import ./sources { Sources }
import ./spans { Span, SpanSet }

// Packets that have all been confirmed, and no index to find them by.
type Sent {
  history: History = History.new(1 << 14),
  boundaries: Boundaries = Boundaries.new(1 << 14),
  trails: Trails = Trails.new(32),
}

fn Sent.of(packets: [[u8]]) -> Sent {
  var sent = Sent {}
  for packet in packets {
    start = sent.history.end
    _ = sent.trails.add(packet, sent.boundaries.count)
    sent.history.write(start, packet)
    sent.boundaries.add(Span { start, end: start + packet.size })
  }

  sent
}

// Follows a packet that begins as the stream does. Each repeat is an offset, a start and an end.
fn Sent.follow(edit self, packet: [u8]) -> List<(Int, Int, Int)> {
  var confirmed = SpanSet.new(), repeats = List<Repeat>()
  reachable = @history.window()
  confirmed.add(reachable)
  (flows, sources) = (Flows.new(0), Sources.new(1 << 14))
  known = Known {
    packet,
    history: @history,
    confirmed,
    sources,
    reachable,
    reported_end: reachable.end,
    flows,
  }

  first = known.repeat_at(0, 0, 0, packet.size) else panic("it doesn't begin as the stream does")
  _ = @trails.follow(known, @boundaries, first, 0, edit repeats)
  repeats.map(repeat => (Int(repeat.offset), Int(repeat.source.start), Int(repeat.source.end)))
}

test "a trail goes on past other people's packets, and expects its next one" {
  (page, other) = (noise(1, 600), noise(2, 100))
  var sent = Sent.of([page[..200], other, page[200..400], other, other, page[400..]])
  expect sent.follow(page[..450]) == [(0, 0, 200), (200, 300, 500), (400, 700, 750)]
  expect sent.trails.add(page[451..], 6) is none
  expect sent.trails.add(page[450..], 7) == Trail { position: 750, number: 5 }
}

test "it isn't misled by packets that only begin the same" {
  page = noise(1, 400)
  (brief, longer) = (page[200..203] + noise(2, 97), page[200..250] + noise(3, 50))
  var sent = Sent.of([page[..200], brief, longer, page[200..]])
  expect sent.follow(page) == [(0, 0, 203), (203, 403, 600)]
}

test "it goes on past a few bytes that were changed, added or removed" {
  page = noise(1, 400)
  var sent = Sent.of([page[..]])
  (added, removed) = each((5, 5), (16, 0), (0, 30))
  expect sent.follow(concat([page[..200], noise(2, added), page[200 + removed..]]))
    == [(0, 0, 200), (200 + added, 200 + removed, 400)]
}
