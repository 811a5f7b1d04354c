// Decides which runs of a new packet a reference may stand for. A first frame's repeats are all
// made here, and an answer's in lost.stet. Each is made from the bytes themselves, so nothing that
// suggests where to look can make one wrong.

import ./flows { Flow, Flows }
import ./history { History }
import ./index { Fate }
import ./packed { Repeat }
import ./sources { Sources }
import ./spans { Position, Span, SpanSet }

// A shorter run would save little or nothing, after the bytes that its reference takes.
pub const min_repeat_size = 12

// Why a packet's repeats are wanted. A trial only weighs it, and records nothing about it.
pub type Purpose =
  | encoding
  | trial
  | hopeful_trial  // This supposes that what other flows have on their way will be confirmed.

// What the sender knows as it encodes a packet, which begins where the history ends.
pub data Known {
  packet: [u8],
  // The packet's flow, if it was offered.
  flow: Flow? = none,
  purpose: Purpose = :encoding,
  history: read History,
  confirmed: read SpanSet,
  sources: read Sources,
  // The positions that both ends' histories still have room for.
  reachable: Span,
  // Where the latest report ended.
  reported_end: Position,
  // Who sent the bytes after that.
  flows: read Flows,
} where history.window().covers(reachable) and history.end + packet.size < 1 << 56

// Whether a reference can stand for a repeat: its bytes are the packet's, they're still in both
// histories, and the receiver has confirmed each of them, unless that's only hoped for.
pub spec fn Known.allows(self, repeat: Repeat) -> Bool {
  repeat.source.size() > 0
    and repeat.offset + repeat.source.size() <= @packet.size
    and @history.has_at(
      repeat.source.start,
      @packet[repeat.offset..repeat.offset + repeat.source.size()],
    )
    and @reachable.covers(repeat.source)
    and (@purpose == :hopeful_trial or @confirmed.has_all(repeat.source))
}

// Whether the repeats are all allowed, are in order, and end by an offset.
pub spec fn Known.allows_all(self, repeats: [Repeat], end: Int) -> Bool {
  (every repeat in repeats { @allows(repeat) and repeat.end() <= end })
    and every i in 1..repeats.size { repeats[i - 1].end() <= repeats[i].offset }
}

// Lines up an offset in the packet with a position in the history, and returns the run around them
// whose bytes are equal, within part of the packet. Returns none if it's too short to be of use.
pub fn Known.repeat_at(self, offset: Size, position: Int, from: Size, until: Size) -> Repeat? {
  require from <= offset <= until <= @packet.size

  claim if result is some(repeat) {
    @allows(repeat)
      and from <= repeat.offset
      and repeat.end() <= until
      and repeat.source.size() >= min_repeat_size
  }

  if not (@reachable.start <= position <= @reachable.end) { return none }

  // The run has the byte before the offset, unless it can only go forward.
  usable = try @usable_around(if from < offset { position - 1 } else { position })
  behind = if from < offset {
    @history.common_suffix_size(Span { ..usable, end: position }, @packet[from..offset])
  } else {
    0
  }

  ahead = @history.common_prefix_size(Span { ..usable, start: position }, @packet[offset..until])
  if behind + ahead < min_repeat_size { return none }
  Repeat {
    offset: offset - behind,
    source: Span { start: position - behind, end: position + ahead },
  }
}

// Returns a repeat from an earlier offset on, if it can be stretched back that far.
pub fn Known.stretched_to(self, offset: Size, repeat: Repeat) -> Repeat? {
  proved require @allows(repeat) and offset <= repeat.offset

  claim if result is some(longer) {
    @allows(longer) and longer.offset == offset and longer.end() == repeat.end()
  }

  usable = try @usable_around(repeat.source.start)
  before = @packet[offset..repeat.offset]
  same = @history.common_suffix_size(Span { ..usable, end: repeat.source.start }, before)
  if same < before.size { return none }
  Repeat { offset, source: Span { ..repeat.source, start: repeat.source.start - same } }
}

// Returns the longest span that a reference could use, and that has a position.
fn Known.usable_around(self, position: Int) -> Span? {
  claim if result is some(usable) {
    usable.has(position)
      and @reachable.covers(usable)
      and (@purpose == :hopeful_trial or @confirmed.has_all(usable))
  }

  if not (@reachable.start <= position < @reachable.end) { return none }
  around = try (@confirmed.around(position) else @hoped_around(position))
  Span { start: max(around.start, @reachable.start), end: min(around.end, @reachable.end) }
}

// Returns the unreported bytes from another flow around a position, if this trial counts on those.
fn Known.hoped_around(self, position: Position) -> Span? {
  if @purpose != :hopeful_trial or position < @reported_end { return none }
  burst = try @flows.around(position)
  if burst.flow == @flow { return none }
  Span { ..burst.span, start: max(burst.span.start, @reported_end) }
}

// Returns what has become of the byte before a position.
pub fn Known.fate_before(self, position: Int) -> Fate {
  if position <= @reachable.start { return :out_of_reach }
  if position <= @reported_end {
    return if @confirmed.around(position - 1) is none { :lost } else { :confirmed }
  }

  // A sender with no waiting room doesn't tell flows apart.
  is_own =
    @flows.capacity == 0 or (@flows.around(position - 1) is some(burst) and burst.flow == @flow)
  if is_own { :on_its_way } else { :in_another_flow }
}
