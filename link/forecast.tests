import random
import /tests/helpers { noise }
import ./flows { Flow, Flows }
import ./history { History }
import ./sources { Sources }
import ./spans { Span, SpanSet }

type Stream {
  history: History = History.new(1 << 14),
  boundaries: Boundaries = Boundaries.new(1 << 14),
  matcher: Matcher = Matcher.new(1 << 14),
  flows: Flows = Flows.new(8),
  confirmed: SpanSet = SpanSet.new(),
  sources: Sources = Sources.new(1 << 14),
}

fn Stream.known(self, packet: [u8], flow: Flow) -> Known {
  Known {
    packet,
    flow,
    history: @history,
    confirmed: @confirmed,
    sources: @sources,
    reachable: @history.window(),
    reported_end: @confirmed.spans.last()?.end else 0,
    flows: @flows,
  }
}

fn Stream.send(edit self, packet: [u8], flow: Flow) {
  var matcher = copy @matcher
  repeats = matcher.find_repeats(@known(packet, flow), @boundaries, anchors.scan(packet))
  @matcher = matcher

  span = Span { start: @history.end, end: @history.end + packet.size }
  @history.write(span.start, packet)
  @boundaries.add(span)
  @flows.add(span, flow)
  @sources.add(span, repeats)
}

fn Stream.confirm(edit self) { @confirmed.add(@history.window()) }

fn Stream.forecast(self, packet: [u8], flow: Flow, reachable_from: Position = 0) -> Position? {
  var matcher = copy @matcher
  reachable = Span { start: reachable_from, end: @history.end }
  known = Known { ..@known(packet, flow), reachable }
  position_counted_on(edit matcher, known, @boundaries, anchors.scan(packet))
}

test "only another flow's copy is worth waiting for, whether or not it was the first" {
  var stream = Stream {}

  // It's still worth it once so many of the copy's bytes have been overwritten.
  (size, spare) = each((32, 2), (100, 44), (1000, 494))
  packet = noise(1, size)
  stream.send(packet, 1)
  stream.send(noise(2, 50), 2)
  expect stream.forecast(packet, 1) is none
  expect stream.forecast(packet, 2) == spare

  stream.send(packet, 2)
  stream.send(packet, 1)
  expect stream.forecast(packet, 1) == packet.size + 50 + spare
}

test "a packet whose bytes are confirmed doesn't wait for later copies" {
  var stream = Stream {}
  packet = noise(1, 1000)
  stream.send(packet, 1)
  stream.confirm()
  for flow in 2..6 {
    expect stream.forecast(packet, flow) is none
    stream.send(packet, flow)
  }
}

test "a good deal is half of what the packet would take now" {
  var stream = Stream {}
  (confirmed, unreported, fresh) = (noise(1, 1000), noise(2, 200), noise(3, 1000))
  stream.send(confirmed, 1)
  stream.confirm()
  stream.send(unreported, 1)
  expect stream.forecast(unreported + fresh[..210], 2) is none
  expect stream.forecast(unreported + fresh[..170], 2) == 1009
  expect stream.forecast(unreported + confirmed, 2) == 182
}

test "as the history is overwritten, a wait ends on time, after few forecasts" (seed: u64) {
  set_time_limit(120s)
  var rng = random.new(seed), stream = Stream {}
  pieces = List.filled_by(8, _ => rng.bytes(256 * (1 + rng.below(6))))
  reported = rng.below(pieces.size)
  for n, piece in pieces {
    if n == reported { stream.confirm() }
    stream.send(piece, 1)
  }

  var parts = pieces.filter(_ => rng.chance(0.6))
  parts.push(rng.bytes(rng.below(1000)))
  rng.shuffle(edit parts)
  packet = parts.flatten()
  var holds_until = stream.forecast(packet, 2), renewals = 0

  // At these steps, what's left of a piece is long enough to have an anchor.
  for from in 0..=stream.history.end by 256 {
    until = holds_until else break
    afresh = stream.forecast(packet, 2, from)
    if from <= until {
      expect afresh is not none
    } else {
      holds_until = afresh
      renewals += Int(afresh is not none)
    }
  }

  // A forecast may stop a few bytes short of the wait's end.
  expect holds_until is none and renewals <= 1
}
