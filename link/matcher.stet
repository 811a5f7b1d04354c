// Finds the runs of a packet that the receiver already has.

import ./anchors { Anchor, Scanner }
import ./history { History, HistorySize }
import ./index { Fate, Index }
import ./packed { Repeat }
import ./spans { Position, Span, SpanSet }

// A shorter run would save little or nothing, after the bytes that its reference takes.
const min_repeat_size = 12

// What the sender knows as it encodes a packet, which begins where the history ends.
pub data Known {
  history: read History,
  confirmed: read SpanSet,
  // The positions that both ends' histories still have room for.
  reachable: Span,
  // Where the latest report ended.
  reported_end: Position,
} where history.window().covers(reachable)

// Whether a reference can stand for a repeat: its bytes are the packet's, they're still in both
// histories, and the receiver has confirmed each of them.
pub spec fn Known.allows(self, packet: [u8], repeat: Repeat) -> Bool {
  repeat.offset + repeat.source.size() <= packet.size
    and @history.has_at(
      repeat.source.start,
      packet[repeat.offset..repeat.offset + repeat.source.size()],
    )
    and @reachable.covers(repeat.source)
    and @confirmed.has_all(repeat.source)
}

pub type Matcher { scanner: Scanner, index: Index }

pub fn Matcher.new(history_size: HistorySize) -> Matcher {
  Matcher { scanner: Scanner.new(), index: Index.new(history_size) }
}

// Returns the packet's repeats in order, and adds its anchors to the index.
pub fn Matcher.find_repeats(edit self, packet: [u8], known: Known) -> List<Repeat> {
  require known.history.end + packet.size < 1 << 56

  claim every repeat in result { known.allows(packet, repeat) }
  claim every i in 1..result.size { result[i - 1].end() <= result[i].offset }

  var repeats = List<Repeat>(), done: Size = 0
  @scanner.scan(packet, batch => {
    invariant every repeat in repeats { known.allows(packet, repeat) and repeat.end() <= done }
    invariant every i in 1..repeats.size { repeats[i - 1].end() <= repeats[i].offset }

    for anchor in batch { @index.prefetch(anchor.fingerprint) }

    for anchor in batch {
      invariant every repeat in repeats { known.allows(packet, repeat) and repeat.end() <= done }
      invariant every i in 1..repeats.size { repeats[i - 1].end() <= repeats[i].offset }

      if anchor.end > done and longest_repeat(@index, packet, done, anchor, known) is some(repeat) {
        repeats.push(repeat)
        done = repeat.end()
      }

      // Anchors inside a repeat are added too, so that a page that stays popular is still found
      // after its first copy has been overwritten.
      @index.add(anchor.fingerprint, known.history.end + anchor.end, end => known.fate_before(end))
    }
  })

  repeats
}

// Returns the longest repeat around an anchor that leaves the packet's first bytes alone.
fn longest_repeat(index: Index, packet: [u8], done: Size, anchor: Anchor, known: Known) -> Repeat? {
  require done <= anchor.end <= packet.size

  claim if result is some(repeat) { known.allows(packet, repeat) and done <= repeat.offset }

  var best: Repeat? = none, best_size = min_repeat_size - 1
  index.each_candidate(anchor.fingerprint, candidate => {
    if repeat_at(packet, done, anchor.end, candidate, known) is some(repeat)
        and repeat.source.size() > best_size {
      best = repeat
      best_size = repeat.source.size()
    }
  })

  best
}

// Lines up an offset in the packet with a position in the history, and returns the run around them
// whose bytes are equal. The fingerprint counts for nothing here, so a collision does no harm.
fn repeat_at(packet: [u8], done: Size, offset: Size, position: Position, known: Known) -> Repeat? {
  require done <= offset <= packet.size

  claim if result is some(repeat) { known.allows(packet, repeat) and done <= repeat.offset }

  usable = try known.usable_before(position)
  behind = known.history.common_suffix_size(Span { ..usable, end: position }, packet[done..offset])
  ahead = known.history.common_prefix_size(Span { ..usable, start: position }, packet[offset..])
  Repeat {
    offset: offset - behind,
    source: Span { start: position - behind, end: position + ahead },
  }
}

// Returns the longest span that a reference could use, and that has the byte before a position.
fn Known.usable_before(self, position: Position) -> Span? {
  claim if result is some(usable) {
    usable.has(position - 1) and @reachable.covers(usable) and @confirmed.has_all(usable)
  }

  if not (@reachable.start < position <= @reachable.end) { return none }
  confirmed = try @confirmed.around(position - 1)
  Span { start: max(confirmed.start, @reachable.start), end: min(confirmed.end, @reachable.end) }
}

// Returns what has become of the byte before a position.
fn Known.fate_before(self, position: Position) -> Fate {
  if position <= @reachable.start { return :lost }
  if position > @reported_end { return :on_its_way }
  if @confirmed.around(position - 1) is none { :lost } else { :confirmed }
}
