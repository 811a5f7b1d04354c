import random

const history_size = 1024

type PacketSize = Int where 0 <= it <= history_size + 1

test "it agrees with a list of every packet's start" (sizes: List<PacketSize>) {
  var boundaries = Boundaries.new(history_size), starts = List<Position>(), end: Position = 0
  for size in sizes {
    boundaries.add(Span { start: end, end: end + size })
    if size > 0 { starts.push(end) }
    end += size
  }

  for start in max(0, end - history_size)..=end {
    expect boundaries.first_in(Span { start, end })
      == (starts.first_where(at => at >= start) else end)
  }
}

test "it agrees as packets become too small to list, and then large again" (seed: u64) {
  var rng = random.new(seed)
  kept = 1 << (13 + rng.below(4))
  var boundaries = Boundaries.new(kept)
  var starts = List<Position>(), end: Position = 0
  for max_size in [20, 2000, 200, 9000, 3] {
    for _ in 0..40 {
      size = 1 + rng.below(max_size)
      boundaries.add(Span { start: end, end: end + size })
      starts.push(end)
      end += size

      start = end - rng.below(min(end, kept) + 1)
      expect boundaries.first_in(Span { start, end })
        == (starts.first_where(at => at >= start) else end)
    }
  }
}

test "a packet that begins past the span isn't found" {
  var boundaries = Boundaries.new(history_size)
  boundaries.add(Span { start: 0, end: 20 })
  boundaries.add(Span { start: 20, end: 30 })
  expect boundaries.first_in(Span { start: 1, end: 10 }) == 10
}

test "a position's packet is found by its number, or else the earliest that's listed" {
  var boundaries = Boundaries.new(2048)
  for start in 0..50 by 10 { boundaries.add(Span { start, end: start + 10 }) }
  expect boundaries.number_at(19) == 2
  expect boundaries.number_at(20) == 2 and boundaries.number_at(49) == 4
  expect boundaries.advance(2, 39) == 3 and boundaries.advance(2, 40) == 4
  expect boundaries.advance(2, 99) == 5
}
