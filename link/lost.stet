// Finds a lost packet's repeats again. As in known.stet, each is made from the bytes themselves, so
// no hint can make one wrong. The packet is compared where it lies in the history, since it may be
// far larger than its frame.

import ./history { History }
import ./known { min_repeat_size }
import ./packed { Repeat }
import ./sources { Sources, cell_size }
import ./spans { Position, Span, SpanSet }

// What the sender knows as it sends a packet again.
pub data Lost {
  span: Span,
  history: read History,
  confirmed: read SpanSet,
  sources: read Sources,
  // Every reference has to lie within this.
  referable: Span,
}
  where history.window().covers(span)
    and history.window().start <= referable.start
    and referable.end <= span.start

// Whether a reference can stand for a repeat: its bytes are the packet's, they're within that
// span, and the receiver has confirmed each of them.
pub spec fn Lost.allows(self, repeat: Repeat) -> Bool {
  @referable.start <= repeat.source.start < repeat.source.end <= @referable.end
    and repeat.end() <= @span.size()
    and @history.repeats(@span.start + repeat.offset, repeat.source.start, repeat.source.size())
    and @confirmed.has_all(repeat.source)
}

// Returns the packet's repeats, in order.
pub fn Lost.repeats(self) -> List<Repeat> {
  claim every repeat in result { @allows(repeat) }
  claim every i in 1..result.size { result[i - 1].end() <= result[i].offset }

  var repeats = List<Repeat>(), done: Size = 0
  @sources.each(@span, (place, distance) => {
    invariant every repeat in repeats { @allows(repeat) and repeat.end() <= done }

    repeat = @repeat_near(place, distance, done) else return
    repeats.push(repeat)
    done = repeat.end()
  })

  repeats
}

// Returns the size of the body that those would be packed into. It allocates nothing, since an
// answer mustn't take memory for a packet that it leaves out.
pub fn Lost.packed_size(self) -> Size {
  var size: Size = packed.checksum_size, done: Size = 0
  @sources.each(@span, (place, distance) => {
    // A repeat has three numbers, of at most ten bytes each.
    invariant 0 <= size <= packed.checksum_size + 30 * done and done <= @span.size()

    repeat = @repeat_near(place, distance, done) else return
    literal = packed.size_of_literal(repeat.offset - done)
    reference = packed.size_of_reference(@span.start, repeat.source)
    size = Size.of(size + literal + reference) else panic("a body is in proportion to its packet")
    done = repeat.end()
  })

  if done < @span.size() { size + packed.size_of_literal(@span.size() - done) } else { size }
}

// Returns the run around a place that's the same as the bytes some distance before it, leaving out
// the part of the packet that's done. Returns none if it's too short to be of use.
fn Lost.repeat_near(self, place: Size, distance: Size, done: Size) -> Repeat? {
  claim if result is some(repeat) { @allows(repeat) and done <= repeat.offset }

  // The repeat before may go further than it first did, and pass the place. But each repeat has a
  // place near its end.
  from = @span.start + done
  if place + 2 * cell_size <= from { return none }
  here = max(place, from)
  there = here - distance
  if here >= @span.end or not (@referable.start <= there < @referable.end) { return none }

  around = try @confirmed.around(there)
  behind = @history.shared_suffix_size(
    Span { start: max(around.start, @referable.start), end: there },
    Span { start: from, end: here },
  )

  ahead = @history.shared_prefix_size(
    Span { start: there, end: min(around.end, @referable.end) },
    Span { start: here, end: @span.end },
  )

  if behind + ahead < min_repeat_size { return none }
  Repeat {
    offset: here - behind - @span.start,
    source: Span { start: there - behind, end: there + ahead },
  }
}
