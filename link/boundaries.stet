// Where the packets in a history begin, so that the sender can send them again as they were, and
// follow a repeat from one to another.

part proofs/boundaries

import ./history { HistorySize }
import ./spans { Position, Span }

// The list of starts has room for a history of packets of this size.
pub const usual_packet_size = 512

// A search for a position's packet starts from the stretch of this size that it's in.
const stretch_size = 8192

// Packets are numbered from 0, leaving out the empty ones.
pub type PacketNumber = Position

pub type Boundaries {
  // A ring of the latest packets' starts, by number. The last is where the next packet will start.
  starts: List<Position>,
  pub readonly count: PacketNumber,
  // A ring with the packet that each stretch of the history begins in.
  stretches: List<PacketNumber>,
  // The packets that left `starts` before they left the history. Unless packets are mostly small,
  // this is never written, and so the system never has to find memory for it.
  older: StartBits,
  // Every packet's start, and then the stream's end. It's only for proofs, and takes no memory.
  pub readonly edges: ProofOnly<List<Position>>,
} where starts.size > 0 and stretches.size > 0
  claim @starts.size.is_power_of_two() and @stretches.size.is_power_of_two()

  // Nothing here grows with the traffic.
  claim @starts.size * usual_packet_size == @history_size() and @starts.size >= 2
  claim @stretches.size == 2 * @history_size().ceil_div(stretch_size)

pub spec fn Boundaries.history_size(self) -> Int { 64 * @older.words.size }
pub spec fn Boundaries.end(self) -> Int { @edges.last() else 0 }
pub spec fn Boundaries.window_start(self) -> Int { max(0, @end() - @history_size()) }

// Whether one whole packet lies between two positions.
pub spec fn Boundaries.has_packet(self, start: Int, end: Int) -> Bool {
  start < end
    and (any edge in @edges { edge == start })
    and (any edge in @edges { edge == end })
    and every edge in @edges { not (start < edge < end) }
}

// Whether the three rings agree with `edges`, as far back as the history goes.
pub spec fn Boundaries.is_valid(self) -> Bool {
  @has_edges() and @has_starts() and @has_stretches() and @has_older()
}

pub fn Boundaries.new(history_size: HistorySize) -> Boundaries {
  claim result.is_valid() and result.edges == [0] and result.history_size() == history_size

  Boundaries {
    starts: List.filled(history_size / usual_packet_size, 0),
    count: 0,
    // The history can begin and end partway through a stretch, so this has room to spare.
    stretches: List.filled(2 * history_size.ceil_div(stretch_size), 0),
    older: StartBits { words: List.filled(history_size / 64, u64(0)) },
    edges: proof_only([0]),
  }
}

// Records the stream's next packet.
pub fn Boundaries.add(edit self, packet: Span) {
  proved require @is_valid() and packet.start == @end()

  claim @is_valid() and @history_size() == (old self).history_size()
  claim @edges == if packet.size() == 0 { old @edges } else { old @edges + [packet.end] }

  if packet.size() == 0 { return }

  spec first_new = packet.start.ceil_div(stretch_size)
  spec first_kept = max(0, packet.end - @history_size()) / stretch_size
  for stretch in packet.start.ceil_div(stretch_size)..packet.end.ceil_div(stretch_size) {
    invariant every each in first_kept..stretch {
      @number_in(each) == if each < first_new { (old self).number_in(each) } else { @count }
    }

    slot = @stretch_slot(stretch)
    @stretches[slot] = @count
    prove every each in first_kept..stretch { each % @stretches.size != slot } by {
      slots_differ(each, stretch, @stretches.size)
    }
  }

  oldest = @oldest()
  @count = PacketNumber.of(@count + 1) else panic("there are more packets than bytes")
  if oldest < @oldest() {
    (start, end) = (@start_of(oldest), @start_of(oldest + 1))
    is_in_history = packet.end - end < 64 * @older.words.size
    if is_in_history and start < end { @older.add(Span { start, end }) }
  }

  at = @slot_of(@count)
  @starts[at] = packet.end
  @edges = proof_only(@edges + [packet.end])

  prove @has_edges()
  prove every number in @oldest()..@count { number % @starts.size != at } by {
    slots_differ(number, @count, @starts.size)
  }

  prove @has_starts()
  prove @has_stretches()
  prove @has_older()
}

// Returns where the first packet begins in a span of the history, or the span's end if none does.
pub fn Boundaries.first_in(self, span: Span) -> Position {
  claim span.start <= result <= span.end
  claim if @is_valid() and @window_start() <= span.start and span.end <= @end() {
    (result == span.end or @edges.has(result))
      and every edge in @edges { not (span.start <= edge < result) }
  }

  if span.size() == 0 { return span.end }

  listed_from = @start_of(@oldest())
  prove if @is_valid() { listed_from == @edges[@oldest()] }
  prove if @is_valid() {
    every edge in @edges {
      if @window_start() <= edge < listed_from { @older.has(edge) }
    }
  }

  if span.start < listed_from {
    return @older.first_in(Span { start: span.start, end: min(span.end, listed_from) })
  }

  number = @number_at(span.start)
  if @start_of(number) == span.start { return span.start }
  @start_of(number + 1).clamp(span.start, span.end)
}

// Returns the packet that has a position of the history, or else the earliest that's listed.
pub fn Boundaries.number_at(self, position: Position) -> PacketNumber {
  spec is_listed = @is_valid() and max(@window_start(), @edges[@oldest()]) <= position < @end()
  claim if is_listed {
    @oldest() <= result < @count and @edges[result] <= position < @edges[result + 1]
  }

  stretch = position / stretch_size
  is_last = (stretch + 1) * stretch_size >= @start_of(@count)
  var number = max(@stretches[@stretch_slot(stretch)], @oldest())
  var choices = (if is_last { @count } else { @stretches[@stretch_slot(stretch + 1)] + 1 }) - number
  prove if is_listed {
    @stretches[@stretch_slot(stretch)] == @number_in(stretch)
      and @number_in(stretch) < @count
      and @edges[@number_in(stretch)] <= position
  }

  prove if is_listed and not is_last {
    @stretches[@stretch_slot(stretch + 1)] == @number_in(stretch + 1)
      and @number_in(stretch + 1) < @count
      and position < @edges[@number_in(stretch + 1) + 1]
  }

  while choices > 1 {
    invariant if is_listed {
      @oldest() <= number < number + choices <= @count
        and @edges[number] <= position < @edges[number + choices]
    }

    half = choices / 2

    // It's a listed packet, so the ring still has its start.
    prove if is_listed { @start_of(number + half) == @edges[number + half] }
    number += half * Int(@start_of(number + half) <= position)
    choices -= half
  }

  number
}

// Returns the packet that has a position, by counting on from one shortly before it.
pub fn Boundaries.advance(self, from: PacketNumber, position: Position) -> PacketNumber {
  var number = from
  while number < @count and @start_of(number + 1) <= position { number += 1 }
  number
}

// Returns where a listed packet begins. For any other number, it's where some other packet does.
pub fn Boundaries.start_of(self, number: Int) -> Position { @starts[@slot_of(number)] }

// Returns the earliest packet that's listed.
fn Boundaries.oldest(self) -> PacketNumber { max(0, @count + 1 - @starts.size) }

fn Boundaries.slot_of(self, number: Int) -> Size { number & (@starts.size - 1) }
fn Boundaries.stretch_slot(self, stretch: Int) -> Size { stretch & (@stretches.size - 1) }

// A ring with a bit for each byte of the history, which is set if a packet begins there.
type StartBits { words: List<u64> } where words.size > 0
  claim @words.size.is_power_of_two()

spec fn StartBits.has(self, position: Int) -> Bool {
  position >= 0 and has_bit(@words[position / 64 % @words.size], position % 64)
}

// Records a packet, in place of whatever its bytes overwrite.
fn StartBits.add(edit self, packet: Span) {
  proved require packet.size() > 0

  spec kept_from = max(0, packet.end - 64 * old @words.size)
  claim @words.size == old @words.size
  claim every each in kept_from..packet.end {
    @has(each) == if each < packet.start { (old self).has(each) } else { each == packet.start }
  }

  // The start of so long a packet is overwritten by its own end.
  if packet.size() > 64 * @words.size { return @words.fill(0) }

  var position = packet.start
  while position < packet.end {
    invariant every each in kept_from..packet.end {
      @has(each) == ((old self).has(each) and not (packet.start <= each < position))
    }

    spec earlier = self
    count = min(64 - position % 64, packet.end - position)
    at = @word_at(position)
    @words[at] &= ~((~u64(0) >> (64 - count)) <<% (position % 64))
    prove every each in kept_from..packet.end {
      @has(each) == (earlier.has(each) and not (position <= each < position + count))
    } by {
      clears_bits(earlier.words[at], position % 64, count, each % 64)
      twin = position - position % 64 + each % 64
      if position <= twin < position + count and twin != each {
        bits_differ(each, twin, @words.size)
      }
    }

    position += count
  }

  first = @word_at(packet.start)
  @words[first] |= u64(1) << (packet.start % 64)
}

fn StartBits.first_in(self, span: Span) -> Position {
  claim span.start <= result <= span.end
  claim result == span.end or @has(result)
  claim every each in span.start..result { not @has(each) }

  var position: Int = span.start
  while position < span.end {
    later = @words[@word_at(position)] >> (position % 64)
    proof finds_bit(@words[@word_at(position)], position % 64, 63)
    prove every each in position..position + 64 - position % 64 {
      if later == 0 or each < position + later.trailing_zeros() { not @has(each) }
    } by {
      finds_bit(@words[@word_at(position)], position % 64, each % 64)
    }

    if later != 0 { return min(position + later.trailing_zeros(), span.end) }
    position += 64 - position % 64
  }

  span.end
}

fn StartBits.word_at(self, position: Position) -> Size {
  claim result == position / 64 % @words.size

  (position / 64) & (@words.size - 1)
}
