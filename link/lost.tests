import random { Rng }

// A packet that has been sent, with the repeats that it first had.
data Sent {
  history: History,
  confirmed: SpanSet,
  sources: Sources,
  packet: List<u8>,
  repeats: List<Repeat>,
}

// Sends a page, and then a packet with runs of it of these sizes, anywhere on the ring. No two of
// the page's bytes are the same, and no run touches another's source, so none can grow.
fn Sent.new(sizes: [Int], edit rng: Rng) -> Sent {
  page = List.filled_by(255, i => u8(i))
  page_start = rng.below(1024) + (rng.below(3) << 32)
  var packet = List<u8>(), repeats = List<Repeat>(), from = 0
  for size in sizes {
    packet.grow_by(if rng.chance(0.7) { 0 } else { rng.below(140) }, 255)
    source = Span { start: page_start + from, end: page_start + from + size }
    repeats.push(Repeat { offset: packet.size, source })
    packet.extend(page[from..][..size])
    from += size + 1
  }

  packet.grow_by(rng.below(2), 255)
  var history = History.new(1024), confirmed = SpanSet.new(), sources = Sources.new(1024)
  history.write(page_start, page + packet)
  confirmed.add(Span { start: page_start, end: page_start + page.size })
  sources.add(Span { start: page_start + page.size, end: history.end }, repeats)
  Sent { history, confirmed, sources, packet, repeats }
}

fn Sent.lost(self) -> Lost {
  Lost {
    span: Span { start: @history.end - @packet.size, end: @history.end },
    history: @history,
    confirmed: @confirmed,
    sources: @sources,
    referable: Span { ..@history.window(), end: @history.end - @packet.size },
  }
}

test "each repeat is found again, if it and the next add up to 32 bytes" (seed: u64) {
  var rng = random.new(seed)
  sent = Sent.new(each([12, 20, 12, 20, 12], [16, 16, 130, 13, 19]), edit rng)
  expect sent.lost().repeats() == sent.repeats
}

test "the size that's worked out is the size that's packed" (seed: u64) {
  var rng = random.new(seed), body = List<u8>()
  sent = Sent.new([12, 12, 12 + rng.below(180), 13].first_items(rng.below(5)), edit rng)
  lost = sent.lost()
  packed.pack(lost.span.start, sent.packet, lost.repeats(), edit body)
  expect lost.packed_size() == body.size
}

test "a repeat loses the bytes that are too early or too late, or are no longer confirmed" (
  seed: u64,
) {
  var rng = random.new(seed), sent = Sent.new([200], edit rng)
  first = sent.repeats[0]
  left = Span { start: first.source.start + 30, end: first.source.end - 50 }
  (confirmed_until, until) = each((left.end, first.source.end), (first.source.end, left.end))
  sent.confirmed.keep_within(Span { start: 0, end: confirmed_until })
  lost = Lost { ..sent.lost(), referable: Span { start: left.start, end: until } }
  expect lost.repeats() == [Repeat { offset: first.offset + 30, source: left }]
}

test "a wrong hint gives no repeat" (seed: u64) {
  var rng = random.new(seed), sent = Sent.new([200], edit rng)
  Repeat { offset, source } = sent.repeats[0]
  wrong = Repeat { offset, source: Span { start: source.start + 1, end: source.end + 1 } }
  span = sent.lost().span
  sent.sources.add(span, [wrong])
  expect sent.lost().repeats().is_empty()
}
