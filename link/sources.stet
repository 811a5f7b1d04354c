// Remembers where the history's repeats came from. So a lost packet can go again with its
// references, without another scan, and a page's later copies lead back to its first.
//
// Each 16 bytes of the history have a cell, for the repeat that covers them or whose middle is
// there. So however many repeats follow, one is only forgotten if it and the very next add up to
// under 32 bytes.
//
// What it returns is only a hint, since packets can share a cell, so the caller compares the bytes.
// But a stray hint may match a little and hide the true one, so each packet clears its cells.

import ./history { HistorySize }
import ./packed { Repeat }
import ./spans { Position, Span }

pub const cell_size = 16

// A repeat has at least 12 bytes, so it has one of these bytes of its cell.
const probes = [4, 12]

// A ring of cells. Each has how far back its repeat's source is, or 0 if it has no repeat.
pub type Sources { cells: List<u32> } where cells.size > 0

pub spec fn Sources.is_sized_for(self, history_size: Int) -> Bool {
  @cells.size == history_size / cell_size
}

pub fn Sources.new(history_size: HistorySize) -> Sources {
  Sources { cells: List.filled(history_size / cell_size, u32(0)) }
}

// Records the stream's next packet and its repeats, in place of whatever it overwrites.
pub fn Sources.add(edit self, packet: Span, repeats: [Repeat]) {
  @fill(packet.start.ceil_div(cell_size), packet.end.ceil_div(cell_size), 0)
  for repeat in repeats {
    position = packet.start + repeat.offset
    end = position + repeat.source.size()
    middle = (position + end) / 2 / cell_size

    // A source that's too far back for a cell has just left even the largest history.
    distance = u32.of(position - repeat.source.start) else continue
    @fill(min(position.ceil_div(cell_size), middle), max(end / cell_size, middle + 1), distance)
  }
}

// If the bytes just before a position were in a repeat, returns the same place in its source.
pub fn Sources.source_of(self, position: Position) -> Int? {
  // The position's own cell may run past the repeat's end, and then needn't have its distance. The
  // one before lies within the last 32 bytes, which an anchor's window covers.
  cell_before = position / cell_size - 1
  distance = @cells[@slot_of(cell_before)]
  if distance == 0 { none } else { position - distance }
}

// Calls visit, in order, with places in or beside a packet that may be in a repeat, and how far
// back the source would be.
pub inline fn Sources.each(self, packet: Span, visit: fn(Size, Size)) {
  for cell in packet.start / cell_size..packet.end.ceil_div(cell_size) {
    distance = @cells[@slot_of(cell)]
    if distance == 0 { continue }
    for probe in probes { visit(cell * cell_size + probe, distance) }
  }
}

fn Sources.fill(edit self, from: Size, until: Size, distance: u32) {
  if from >= until { return }

  at = @slot_of(from)
  count = min(until - from, @cells.size)
  before_seam = min(count, @cells.size - at)
  overwrite(edit @cells[at..at + before_seam], distance)
  overwrite(edit @cells[..count - before_seam], distance)
}

// Traffic with no repeats writes nothing, so the system never has to find memory for its cells.
fn overwrite(edit cells: [u32], distance: u32) {
  if cells.any(cell => cell != distance) { cells.fill(distance) }
}

fn Sources.slot_of(self, cell: Int) -> Size { cell & (@cells.size - 1) }
