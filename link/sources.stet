// Remembers where the history's repeats came from, so that a lost packet can go again with its
// references, and without another scan.
//
// Each 16 bytes of the history have a cell, for the repeat whose middle is there. So however many
// repeats follow, one is only forgotten if it and the very next add up to under 32 bytes.
//
// What it returns is only a hint. No cell is ever cleared, so the caller compares the bytes.

import ./history { HistorySize }
import ./packed { Repeat }
import ./spans { Position, Span }

const cell_size = 16

// A repeat has at least 12 bytes, so it has one of these bytes of its cell.
const probes = [4, 12]

// A ring of cells. Each has the low bits of the source that lines up with its end, so one that was
// never written, or is from an earlier lap, nearly always points to before the history.
pub type Sources { cells: List<u32> } where cells.size > 0

pub spec fn Sources.is_sized_for(self, history_size: Int) -> Bool {
  @cells.size == history_size / cell_size
}

pub fn Sources.new(history_size: HistorySize) -> Sources {
  Sources { cells: List.filled(history_size / cell_size, u32(0)) }
}

// Records the repeats of the packet at a position.
pub fn Sources.add(edit self, start: Position, repeats: [Repeat]) {
  for repeat in repeats {
    position = start + repeat.offset
    cell = (position + repeat.source.size() / 2) / cell_size
    at = cell & (@cells.size - 1)
    @cells[at] = u32.wrap(repeat.source.start + (cell + 1) * cell_size - position)
  }
}

// Calls visit, in order, with places in or beside a packet that may be in a repeat, and how far
// back the source would be. It leaves out the sources that are well before a position.
pub inline fn Sources.each(self, packet: Span, earliest: Position, visit: fn(Size, Size)) {
  for cell in packet.start / cell_size..packet.end.ceil_div(cell_size) {
    end = (cell + 1) * cell_size
    distance = Int(u32.wrap(end) -% @cells[cell & (@cells.size - 1)])
    if end - distance <= earliest { continue }
    for probe in probes { visit(cell * cell_size + probe, distance) }
  }
}
