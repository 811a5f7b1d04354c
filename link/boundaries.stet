// Where the packets in a history begin, so that the sender can send them again as they were, and
// follow a repeat from one to another.

import ./history { HistorySize }
import ./spans { Position, Span }

// The list of starts has room for a history of packets of this size.
pub const usual_packet_size = 512

// A search for a position's packet starts from the stretch of this size that it's in.
const stretch_size = 8192

// Packets are numbered from 0, leaving out the empty ones.
pub type PacketNumber = Position

pub type Boundaries {
  // A ring of the latest packets' starts, by number. The last is where the next packet will start.
  starts: List<Position>,
  pub readonly count: PacketNumber,
  // A ring with the packet that each stretch of the history begins in.
  stretches: List<PacketNumber>,
  // The packets that left `starts` before they left the history. Unless packets are mostly small,
  // this is never written, and so the system never has to find memory for it.
  older: StartBits,
} where starts.size > 0 and stretches.size > 0

pub fn Boundaries.new(history_size: HistorySize) -> Boundaries {
  Boundaries {
    starts: List.filled(history_size / usual_packet_size, 0),
    count: 0,
    // The history can begin and end partway through a stretch, so this has room to spare.
    stretches: List.filled(2 * history_size.ceil_div(stretch_size), 0),
    older: StartBits { words: List.filled(history_size / 64, u64(0)) },
  }
}

// Records the stream's next packet.
pub fn Boundaries.add(edit self, packet: Span) {
  if packet.size() == 0 { return }

  for stretch in packet.start.ceil_div(stretch_size)..packet.end.ceil_div(stretch_size) {
    slot = @stretch_slot(stretch)
    @stretches[slot] = @count
  }

  oldest = @oldest()
  @count = PacketNumber.of(@count + 1) else panic("there are more packets than bytes")
  if oldest < @oldest() {
    (start, end) = (@start_of(oldest), @start_of(oldest + 1))
    is_in_history = packet.end - end < 64 * @older.words.size
    if is_in_history and start < end { @older.add(Span { start, end }) }
  }

  at = @slot_of(@count)
  @starts[at] = packet.end
}

// Returns where the first packet begins in a span of the history, or the span's end if none does.
pub fn Boundaries.first_in(self, span: Span) -> Position {
  claim span.start <= result <= span.end

  if span.size() == 0 { return span.end }

  listed_from = @start_of(@oldest())
  if span.start < listed_from {
    return @older.first_in(Span { start: span.start, end: min(span.end, listed_from) })
  }

  number = @number_at(span.start)
  if @start_of(number) == span.start { return span.start }
  @start_of(number + 1).clamp(span.start, span.end)
}

// Returns the packet that has a position of the history, or else the earliest that's listed.
pub fn Boundaries.number_at(self, position: Position) -> PacketNumber {
  stretch = position / stretch_size
  is_last = (stretch + 1) * stretch_size >= @start_of(@count)
  var number = max(@stretches[@stretch_slot(stretch)], @oldest())
  var choices = (if is_last { @count } else { @stretches[@stretch_slot(stretch + 1)] + 1 }) - number
  while choices > 1 {
    half = choices / 2
    number += half * Int(@start_of(number + half) <= position)
    choices -= half
  }

  number
}

// Returns the packet that has a position, by counting on from one shortly before it.
pub fn Boundaries.advance(self, from: PacketNumber, position: Position) -> PacketNumber {
  var number = from
  while number < @count and @start_of(number + 1) <= position { number += 1 }
  number
}

// Returns where a listed packet begins. For any other number, it's where some other packet does.
pub fn Boundaries.start_of(self, number: Int) -> Position { @starts[@slot_of(number)] }

// Returns the earliest packet that's listed.
fn Boundaries.oldest(self) -> PacketNumber { max(0, @count + 1 - @starts.size) }

// Each ring's size is a power of two.
fn Boundaries.slot_of(self, number: Int) -> Size { number & (@starts.size - 1) }
fn Boundaries.stretch_slot(self, stretch: Int) -> Size { stretch & (@stretches.size - 1) }

// A ring with a bit for each byte of the history, which is set if a packet begins there.
type StartBits { words: List<u64> } where words.size > 0

// Records a packet, in place of whatever its bytes overwrite.
fn StartBits.add(edit self, packet: Span) {
  // The start of so long a packet is overwritten by its own end.
  if packet.size() > 64 * @words.size { return @words.fill(0) }

  var position = packet.start
  while position < packet.end {
    count = min(64 - position % 64, packet.end - position)
    at = @word_at(position)
    @words[at] &= ~((~u64(0) >> (64 - count)) <<% (position % 64))
    position += count
  }

  first = @word_at(packet.start)
  @words[first] |= u64(1) << (packet.start % 64)
}

fn StartBits.first_in(self, span: Span) -> Position {
  claim span.start <= result <= span.end

  var position: Int = span.start
  while position < span.end {
    later = @words[@word_at(position)] >> (position % 64)
    if later != 0 { return min(position + later.trailing_zeros(), span.end) }
    position += 64 - position % 64
  }

  span.end
}

// The number of words is a power of two.
fn StartBits.word_at(self, position: Position) -> Size { (position / 64) & (@words.size - 1) }
