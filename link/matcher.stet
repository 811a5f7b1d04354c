// Finds the runs of a packet that the receiver already has.

import ./anchors { Anchors }
import ./finder { Finder, batch_size }
import ./history { HistorySize }
import ./known { Known, min_repeat_size }
import ./packed { Repeat }

// The major index has room for a whole history's anchors. The minor one only gets those of the
// bytes between long repeats, and has room for a quarter of a history of them.
pub type Matcher { major: Finder, minor: Finder }

pub fn Matcher.new(history_size: HistorySize) -> Matcher {
  Matcher { major: Finder.new(history_size / 512), minor: Finder.new(history_size / 256) }
}

// Returns the packet's repeats in order, and adds its anchors to the indexes.
pub fn Matcher.find_repeats(edit self, known: Known) -> List<Repeat> {
  tested claim known.allows_all(result, known.packet.size)

  size = known.packet.size
  var repeats = List<Repeat>(), done: Size = 0
  if size < anchors.min_window_size { return repeats }

  // Major anchors inside a repeat are added too, so that a page that stays popular is still found
  // after its first copy has been overwritten.
  found = anchors.scan(known.packet, 0)
  for after in 0..size by batch_size {
    @major.look_up(known, found, :major, after, size)
    for lead in @major.leads {
      if lead.place > done and lead.longest_repeat(known, done, size) is some(repeat) {
        add_short_repeats(edit @minor, known, found, done, repeat.offset, edit repeats)
        repeats.push(repeat)
        done = repeat.end()
      }
    }
  }

  add_short_repeats(edit @minor, known, found, done, size, edit repeats)
  repeats
}

// Appends the repeats that the minor anchors find in part of the packet.
fn add_short_repeats(
  edit minor: Finder,
  known: Known,
  found: Anchors,
  from: Size,
  until: Size,
  edit repeats: List<Repeat>,
) {
  require from <= until <= known.packet.size

  if until - from < min_repeat_size { return }

  var done = from
  for after in from..until by batch_size {
    minor.look_up(known, found, :minor, after, until)
    for lead in minor.leads {
      if lead.place > done and lead.longest_repeat(known, done, until) is some(repeat) {
        repeats.push(repeat)
        done = repeat.end()
      }
    }
  }
}
