import random
import ./flows { Flows }
import ./history { History }
import ./index
import ./sources { Sources }
import ./spans { Span, SpanSet }

fn history_of(bytes: [u8]) -> History {
  var history = History.new(1024)
  history.write(0, bytes)
  history
}

fn repeats_in(edit matcher: Matcher, packet: [u8], history: History, span: Span) -> List<Repeat> {
  var confirmed = SpanSet.new()
  confirmed.add(span)
  (flows, sources) = (Flows.new(0), Sources.new(1024))
  known = Known {
    packet,
    history,
    confirmed,
    sources,
    reachable: history.window(),
    reported_end: span.end,
    flows,
  }

  matcher.find_repeats(known, Boundaries.new(1024), anchors.scan(packet))
}

// Returns a matcher that has seen these bytes at the start of the stream.
fn matcher_after(bytes: [u8]) -> Matcher {
  var matcher = Matcher.new(1024)
  _ = repeats_in(edit matcher, bytes, history_of(""), Span { start: 0, end: 0 })
  matcher
}

test "when fingerprints collide, only the bytes that are equal are a repeat" {
  // These bytes make a key multiply the eight before them by zero.
  cancelling = u64(0xbf58_476d_1ce4_e5b9).le_bytes()
  first = concat(["primero:", cancelling, "la misma huella."])
  for start in ["segunda;", "tercera,", "        "] {
    twin = concat([start, first[8..]])
    expect index.key_of(twin) == index.key_of(first)

    var matcher = matcher_after(first)
    expect repeats_in(edit matcher, twin, history_of(first), Span { start: 0, end: 32 })
      == [Repeat { offset: 8, source: Span { start: 8, end: 32 } }]
  }
}

test "an index whose every hint is wrong finds nothing" {
  var rng = random.new(1)
  packet = rng.bytes(900)
  var matcher = matcher_after(packet)
  history = history_of(rng.bytes(900))
  expect repeats_in(edit matcher, packet, history, Span { start: 0, end: 900 }).is_empty()
}

test "a repeat stops where the confirmed bytes do" {
  var rng = random.new(2)
  packet = rng.bytes(900)
  var matcher = matcher_after(packet)
  confirmed = Span { start: 200, end: 700 }
  expect repeats_in(edit matcher, packet, history_of(packet), confirmed)
    == [Repeat { offset: 200, source: confirmed }]
}

test "a repeat takes the place of those before it, as far as its own source has their bytes" {
  var rng = random.new(3), confirmed = SpanSet.new()
  page = rng.bytes(300)
  history = history_of(concat([page, page[100..200], page[..100]]))
  (flows, sources, reachable) = (Flows.new(0), Sources.new(1024), history.window())
  var repeats: List<Repeat> = [
    Repeat { offset: 0, source: Span { start: 400, end: 500 } },
    Repeat { offset: 100, source: Span { start: 300, end: 390 } },
    Repeat { offset: 200, source: Span { start: 200, end: 300 } },
  ]

  (confirmed_from, kept) = each((0, 0), (1, 1), (101, 2))
  confirmed.add(Span { start: confirmed_from, end: 500 })
  known = Known { packet: page, history, confirmed, sources, reachable, reported_end: 500, flows }
  expected =
    repeats[..kept] + [Repeat { offset: 100 * kept, source: Span { start: 100 * kept, end: 300 } }]
  merge(known, edit repeats)
  expect repeats == expected
}
