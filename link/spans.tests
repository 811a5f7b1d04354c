// With so few positions, generated spans often touch and overlap.
const positions = 24

type Small = Int where 0 <= it <= positions
type Step = add(Small, Small) | keep_within(Small, Small)

fn between(a: Small, b: Small) -> Span { Span { start: min(a, b), end: max(a, b) } }

// Returns the longest runs of positions within the bounds whose flag is the wanted one.
fn runs(flags: [Bool], wanted: Bool, bounds: Span) -> List<Span> {
  var found = List<Span>()
  for position in bounds.start..bounds.end {
    if flags[position] != wanted { continue }
    if position == bounds.start or flags[position - 1] != wanted {
      found.push(Span { start: position, end: position })
    }

    found[found.size - 1].end += 1
  }

  found
}

test "a set agrees with a flag for each position" (steps: List<Step>, from: Small, to: Small) {
  var set = SpanSet.new(), flags = [false; positions]
  for step in steps {
    for position in 0..positions {
      flags[position] = match step {
        :add(a, b) => flags[position] or min(a, b) <= position < max(a, b)
        :keep_within(a, b) => flags[position] and min(a, b) <= position < max(a, b)
      }
    }

    match step {
      :add(a, b) => set.add(between(a, b))
      :keep_within(a, b) => set.keep_within(between(a, b))
    }

    expected = runs(flags, true, between(0, positions))
    expect set.spans == expected
    expect set.around(from) == expected.filter(span => span.start <= from < span.end).first()

    bounds = between(from, to)
    expect set.gaps(bounds) == runs(flags, false, bounds)
    expect set.covers(bounds) == flags[bounds.start..bounds.end].all(flag => flag)
  }
}

test "a full set forgets its earliest span" {
  var set = SpanSet.new()
  for n in 0..max_spans {
    expect set.add(Span { start: 2 * n, end: 2 * n + 1 }) is none
  }

  expect set.add(Span { start: 2 * max_spans, end: 2 * max_spans + 1 }) == between(0, 1)
  expect set.spans.size == max_spans
  expect set.around(0) is none and set.around(2) is not none
  expect set.around(2 * max_spans) is not none
}
