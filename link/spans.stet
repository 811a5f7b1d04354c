// Positions in a link's stream, which is all of its packets laid end to end, and sets of them.

// A position has seven bytes on the wire, so it never wraps, and always means the same byte.
pub type Position = Int where 0 <= it < 1 << 56

// The positions from start up to, but not including, end.
pub data Span { start: Position, end: Position } where start <= end

pub fn Span.size(self) -> Size {
  claim @start + result == @end

  @end - @start
}

pub fn Span.covers(self, other: Span) -> Bool {
  claim if other.start < other.end { result == (@has(other.start) and @has(other.end - 1)) }

  @start <= other.start and other.end <= @end
}

pub spec fn Span.has(self, position: Int) -> Bool { @start <= position < @end }

// Whether some spans are in order, and none of them is empty or touches the next.
pub spec fn are_apart(spans: [Span]) -> Bool {
  (every span in spans { span.start < span.end }) and every j, later in spans {
    every i in 0..j { spans[i].end < later.start }
  }
}

// The number of separate spans that a set has room for.
pub const max_spans = 4096

// A set of positions, in a fixed amount of memory. When it's full, it forgets its earliest span.
// That never makes a packet wrong, and only costs a sender some savings. But a receiver also loses
// the gaps before that span, and may deliver its packets again.
pub type SpanSet { pub readonly spans: List<Span> }
  // The spans are in order, and don't touch.
  claim every j in 0..@spans.size {
    every i in 0..j { @spans[i].end < @spans[j].start }
  }

  claim every span in @spans { span.start < span.end }
  claim @spans.size <= max_spans

pub spec fn SpanSet.has(self, position: Int) -> Bool {
  any span in @spans { span.has(position) }
}

pub spec fn SpanSet.has_all(self, span: Span) -> Bool {
  every position in span.start..span.end { @has(position) }
}

pub fn SpanSet.new() -> SpanSet {
  claim result.spans.is_empty()

  var spans = List<Span>()
  spans.reserve_exact(max_spans + 1)
  SpanSet { spans }
}

pub fn SpanSet.is_full(self) -> Bool { @spans.size == max_spans }

// Returns the longest span of the set that includes the position.
pub fn SpanSet.around(self, position: Position) -> Span? {
  claim (result is not none) == @has(position)
  claim if result is some(found) { found.has(position) and @spans.has(found) }

  span = try @spans.get(@spans.partition_point(each => each.end <= position))
  if span.start <= position { span } else { none }
}

pub fn SpanSet.covers(self, span: Span) -> Bool {
  claim result == @has_all(span)

  span.size() == 0 or (@around(span.start) is some(found) and found.covers(span))
}

// Returns the span that was forgotten to make room, if there was one.
pub fn SpanSet.add(edit self, span: Span) -> ignorable Span? {
  claim every position: Position {
    @has(position)
      == (((old self).has(position) or span.has(position))
        and not (result is some(forgotten) and forgotten.has(position)))
  }

  claim if old @spans.size < max_spans { result is none }
  claim @spans.size <= old @spans.size + 1
  claim if (old self).has(span.start - 1) { result is none and @spans.size <= old @spans.size }
  claim if result is some(forgotten) { forgotten.end <= span.end }

  if span.size() == 0 { return none }

  // Most packets come right after the one before.
  if @spans.last()?.end == span.start {
    latest = @spans.size - 1
    @spans[latest].end = span.end
    return none
  }

  // The spans from first up to last touch the new one, and are merged with it.
  first = @spans.partition_point(each => each.end < span.start)
  last = @spans.partition_point(each => each.start <= span.end)
  if first < last {
    @spans[first] = Span {
      start: min(span.start, @spans[first].start),
      end: max(span.end, @spans[last - 1].end),
    }

    @spans.remove_range(first + 1, last)
  } else {
    @spans.insert(first, span)
    if @spans.size > max_spans { return @spans.remove(0) }
  }

  none
}

// Removes every position that's outside the bounds.
pub fn SpanSet.keep_within(edit self, bounds: Span) {
  claim @spans.size <= old @spans.size and every span in @spans { bounds.covers(span) }
  claim every position: Position {
    @has(position) == ((old self).has(position) and bounds.has(position))
  }

  if bounds.size() == 0 { return @clear() }

  if @spans.last() is some(latest) and latest.start >= bounds.end {
    @spans.truncate(@spans.partition_point(each => each.start < bounds.end))
  }

  if @spans.first() is some(earliest) and earliest.end <= bounds.start {
    @spans.remove_range(0, @spans.partition_point(each => each.end <= bounds.start))
  }

  if @spans.is_empty() { return }

  last = @spans.size - 1
  @spans[0].start = max(@spans[0].start, bounds.start)
  @spans[last].end = min(@spans[last].end, bounds.end)
}

pub fn SpanSet.clear(edit self) { @spans.clear() }

// Returns the parts of the bounds that aren't in the set, in order.
pub fn SpanSet.gaps(self, bounds: Span) -> List<Span> {
  claim every position: Position {
    (any gap in result { gap.has(position) }) == (bounds.has(position) and not @has(position))
  }

  claim are_apart(result)

  var gaps = List<Span>(), start = bounds.start
  for at, span in @spans {
    invariant start == if at > 0 { max(bounds.start, @spans[at - 1].end) } else { bounds.start }
    invariant every position: Position {
      (any gap in gaps { gap.has(position) })
        == (bounds.has(position) and position < start and not @has(position))
    }

    if span.start >= bounds.end { break }
    if span.start > start { gaps.push(Span { start, end: span.start }) }
    start = max(start, span.end)
  }

  if start < bounds.end { gaps.push(Span { start, end: bounds.end }) }
  gaps
}
