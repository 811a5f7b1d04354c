// The latest bytes of a stream, in a ring.

import ./compare
import ./spans { Position, Span }

// How many bytes an end remembers: a power of two from 1 KiB to 4 GiB.
pub type HistorySize = Int where 1 << 10 <= it <= 1 << 32 and it.is_power_of_two()

const cache_line_size = 64

// Past this many bytes in a row, the processor has started to load the rest by itself.
const max_prefetch_size = 2048

// The byte at a position is kept at that position modulo the size. A History doesn't know which
// positions were ever written, so its owner keeps a SpanSet of those.
pub type History { pub readonly size: HistorySize, ring: List<u8>, pub readonly end: Position }
  where ring.size == size

pub fn History.new(size: HistorySize) -> History {
  History { size, ring: List.filled(size, u8(0)), end: 0 }
}

// Returns the positions that haven't been overwritten.
pub fn History.window(self) -> Span {
  claim every position: Position { result.has(position) == (1 <= @end - position <= @size) }

  Span { start: max(0, @end - @size), end: @end }
}

pub spec fn History.byte_at(self, position: Int) -> u8 { @ring[position.floor_mod(@size)] }

// Whether these are the bytes from a position on.
pub spec fn History.has_at(self, position: Int, bytes: [u8]) -> Bool {
  every i in 0..bytes.size { bytes[i] == @byte_at(position + i) }
}

pub spec fn History.bytes_at(self, position: Int, size: Int) -> List<u8> {
  range_list(0, size).map(i => @byte_at(position + i))
}

// Whether so many bytes from a position on are the same as those from another.
pub spec fn History.repeats(self, position: Int, source: Int, size: Int) -> Bool {
  every i in 0..size { @byte_at(position + i) == @byte_at(source + i) }
}

// Empties the window, for a stream that starts again.
pub fn History.rewind(edit self) { @end = 0 }

// Stores bytes from a position on, and moves the window forward if they end past it. Any that are
// before the window are left out, since they would overwrite later ones.
pub fn History.write(edit self, start: Position, bytes: [u8]) {
  require start + bytes.size < 1 << 56

  claim @end == max(old @end, start + bytes.size) and @size == old @size

  // Within the window, it stores these bytes and changes no others.
  claim every position in @window().start..@end {
    if start <= position < start + bytes.size {
      @byte_at(position) == bytes[position - start]
    } else {
      @byte_at(position) == (old self).byte_at(position)
    }
  }

  @end = max(@end, start + bytes.size)
  too_old = max(0, @window().start - start)
  if too_old >= bytes.size { return }

  kept = bytes[too_old..]
  at = @offset(start + too_old)
  before_seam = min(kept.size, @size - at)
  @ring[at..at + before_seam].copy_from(kept[..before_seam])
  @ring[..kept.size - before_seam].copy_from(kept[before_seam..])
}

// Starts loading the bytes from a position on. A history is too large to stay in the cache, and
// waiting for it is most of what either end does.
pub fn History.prefetch(self, start: Int, size: Int) {
  at = start & (@size - 1)
  for line in at - at % cache_line_size..at + min(size, max_prefetch_size) by cache_line_size {
    @ring.prefetch(line)
  }
}

// Borrows the ring from a position to its seam. Any of it may be stale, so it's only for guesses.
pub fn History.peek(self, position: Position) -> [u8] { @ring[@offset(position)..] }

// Appends a span's bytes to out.
pub fn History.read(self, span: Span, edit out: List<u8>) {
  require @window().covers(span)

  claim out.size == old out.size + span.size() and out[..old out.size] == old out
  claim @has_at(span.start, out[old out.size..])

  (first, second) = @parts(span)
  out.extend(first)
  out.extend(second)
}

// Returns how many of the span's first bytes are the same as the first of these bytes.
pub fn History.common_prefix_size(self, span: Span, bytes: [u8]) -> Size {
  require @window().covers(span)

  claim result <= min(span.size(), bytes.size) and @has_at(span.start, bytes[..result])
  claim result == min(span.size(), bytes.size) or bytes[result] != @byte_at(span.start + result)

  (first, second) = @parts(span)
  same = compare.prefix_size(bytes, first)
  if same < first.size { same } else { same + compare.prefix_size(bytes[same..], second) }
}

// Returns how many of the span's last bytes are the same as the last of these bytes.
pub fn History.common_suffix_size(self, span: Span, bytes: [u8]) -> Size {
  require @window().covers(span)

  claim result <= min(span.size(), bytes.size)
  claim @has_at(span.end - result, bytes[bytes.size - result..])
  claim result == min(span.size(), bytes.size)
    or bytes[bytes.size - result - 1] != @byte_at(span.end - result - 1)

  (first, second) = @parts(span)
  same = compare.suffix_size(bytes, second)
  if same < second.size {
    same
  } else {
    same + compare.suffix_size(bytes[..bytes.size - same], first)
  }
}

// Returns how many of the first bytes of two spans are the same.
pub fn History.shared_prefix_size(self, source: Span, span: Span) -> Size {
  require @window().covers(source) and @window().covers(span)

  claim result <= min(source.size(), span.size()) and @repeats(span.start, source.start, result)

  (first, second) = @parts(span)
  same = @common_prefix_size(source, first)
  if same < first.size { return same }
  same + @common_prefix_size(Span { ..source, start: source.start + same }, second)
}

// Returns how many of the last bytes of two spans are the same.
pub fn History.shared_suffix_size(self, source: Span, span: Span) -> Size {
  require @window().covers(source) and @window().covers(span)

  claim result <= min(source.size(), span.size())
  claim @repeats(span.end - result, source.end - result, result)

  (first, second) = @parts(span)
  same = @common_suffix_size(source, second)
  if same < second.size { return same }
  same + @common_suffix_size(Span { ..source, end: source.end - same }, first)
}

// Borrows a span's bytes before the ring's seam, and those after it.
pub fn History.parts(self, span: Span) -> ([u8], [u8]) {
  require span.size() <= @size

  claim result.0.size + result.1.size == span.size()
  claim @has_at(span.start, result.0) and @has_at(span.start + result.0.size, result.1)

  at = @offset(span.start)
  before_seam = min(span.size(), @size - at)
  (@ring[at..at + before_seam], @ring[..span.size() - before_seam])
}

fn History.offset(self, position: Position) -> Size { position & (@size - 1) }
