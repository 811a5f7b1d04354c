// The latest bytes of a stream, in a ring.

import ./spans { Position, Span }

// How many bytes an end remembers: a power of two from 1 KiB to 4 GiB.
pub type HistorySize = Int where 1 << 10 <= it <= 1 << 32 and it.is_power_of_two()

// The byte at a position is kept at that position modulo the size. A History doesn't know which
// positions were ever written, so its owner keeps a SpanSet of those.
pub type History { pub readonly size: HistorySize, ring: List<u8>, pub readonly end: Position }
  where ring.size == size

pub fn History.new(size: HistorySize) -> History {
  History { size, ring: List.filled(size, u8(0)), end: 0 }
}

// Returns the positions that haven't been overwritten.
pub fn History.window(self) -> Span { Span { start: max(0, @end - @size), end: @end } }

// Empties the window, for a stream that starts again.
pub fn History.rewind(edit self) { @end = 0 }

// Stores bytes from a position on, and moves the window forward if they end past it. Any that are
// before the window are left out, since they would overwrite later ones.
pub fn History.write(edit self, start: Position, bytes: [u8]) {
  require start + bytes.size < 1 << 56

  @end = max(@end, start + bytes.size)
  too_old = max(0, @window().start - start)
  if too_old >= bytes.size { return }

  kept = bytes[too_old..]
  at = @offset(start + too_old)
  before_seam = min(kept.size, @size - at)
  @ring[at..at + before_seam].copy_from(kept[..before_seam])
  @ring[..kept.size - before_seam].copy_from(kept[before_seam..])
}

// Appends a span's bytes to out.
pub fn History.read(self, span: Span, edit out: List<u8>) {
  require @window().covers(span)

  at = @offset(span.start)
  before_seam = min(span.size(), @size - at)
  out.extend(@ring[at..at + before_seam])
  out.extend(@ring[..span.size() - before_seam])
}

// Returns the part of the window that's on the same side of the ring's seam as a position.
pub fn History.lap_of(self, position: Position) -> Span {
  require @window().start <= position < @end

  seam = position - @offset(position)
  Span { start: max(seam, @window().start), end: min(seam + @size, @end) }
}

// Borrows the bytes of a span that's within one lap.
pub fn History.slice(self, span: Span) -> [u8] {
  require @window().covers(span), @offset(span.start) + span.size() <= @size

  at = @offset(span.start)
  @ring[at..at + span.size()]
}

fn History.offset(self, position: Position) -> Size { position & (@size - 1) }
