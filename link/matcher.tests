import random

fn history_of(bytes: [u8]) -> History {
  var history = History.new(1024)
  history.write(0, bytes)
  history
}

fn repeats_in(edit matcher: Matcher, packet: [u8], history: History, span: Span) -> List<Repeat> {
  var confirmed = SpanSet.new()
  confirmed.add(span)
  known = Known { history, confirmed, reachable: history.window(), reported_end: span.end }
  matcher.find_repeats(packet, known)
}

fn fingerprints_of(packet: [u8]) -> List<u64> {
  var scanner = Scanner.new(), found = List<u64>()
  scanner.scan(packet, batch => found.extend(batch.map(anchor => anchor.fingerprint)))
  found
}

// Returns a matcher that has seen these bytes at the start of the stream.
fn matcher_after(bytes: [u8]) -> Matcher {
  var matcher = Matcher.new(1024)
  _ = repeats_in(edit matcher, bytes, history_of(""), Span { start: 0, end: 0 })
  matcher
}

test "when fingerprints collide, only the bytes that are equal are a repeat" {
  first = "Aunque la huella sea la misma..."

  // A window's oldest byte only has two bits of the fingerprint, so it's easy to find a twin.
  twins = List
    .filled_by(256, byte => concat([[u8(byte)], first[1..]]))
    .filter(twin => twin != first.bytes and fingerprints_of(twin) == fingerprints_of(first))
  expect twins.size > 10

  for twin in twins {
    var matcher = matcher_after(first)
    expect repeats_in(edit matcher, twin, history_of(first), Span { start: 0, end: 32 })
      == [Repeat { offset: 1, source: Span { start: 1, end: 32 } }]
  }
}

test "an index whose every hint is wrong finds nothing" {
  var rng = random.new(1)
  packet = rng.bytes(900)
  var matcher = matcher_after(packet)
  history = history_of(rng.bytes(900))
  expect repeats_in(edit matcher, packet, history, Span { start: 0, end: 900 }).is_empty()
}

test "a repeat stops where the confirmed bytes do" {
  var rng = random.new(2)
  packet = rng.bytes(900)
  var matcher = matcher_after(packet)
  confirmed = Span { start: 200, end: 700 }
  expect repeats_in(edit matcher, packet, history_of(packet), confirmed)
    == [Repeat { offset: 200, source: confirmed }]
}
