// Where the packets in a history begin, so that the sender can send them again as they were.

import ./history { HistorySize }
import ./spans { Position, Span }

// A ring with a bit for each byte of the history, which is set if a packet begins there.
pub type Boundaries { words: List<u64> } where words.size > 0

pub fn Boundaries.new(history_size: HistorySize) -> Boundaries {
  Boundaries { words: List.filled(history_size / 64, u64(0)) }
}

// Records the stream's next packet, in place of whatever its bytes overwrite.
pub fn Boundaries.add(edit self, packet: Span) {
  if packet.size() == 0 { return }

  // The start of so long a packet is overwritten by its own end.
  if packet.size() > 64 * @words.size { return @words.fill(0) }

  var position = packet.start
  while position < packet.end {
    count = min(64 - position % 64, packet.end - position)
    at = @word_at(position)
    @words[at] &= ~((~u64(0) >> (64 - count)) <<% (position % 64))
    position += count
  }

  first = @word_at(packet.start)
  @words[first] |= u64(1) << (packet.start % 64)
}

// Returns where the first packet begins in a span of the history, or the span's end if none does.
pub fn Boundaries.first_in(self, span: Span) -> Position {
  claim span.start <= result <= span.end

  var position: Int = span.start
  while position < span.end {
    later = @words[@word_at(position)] >> (position % 64)
    if later != 0 { return min(position + later.trailing_zeros(), span.end) }
    position += 64 - position % 64
  }

  span.end
}

// The number of words is a power of two.
fn Boundaries.word_at(self, position: Position) -> Size { (position / 64) & (@words.size - 1) }
