// Finds the runs of a packet that the receiver already has.
//
// The cheapest way goes first, and each leaves the rest to the next: the trail of the packet
// before, then major anchors, and then minor ones. However a run was found, its anchors are added
// to both indexes, since any copy of a page may be the last one that's left in the history.

import ./anchors { Anchors }
import ./boundaries { Boundaries, usual_packet_size }
import ./finder { Finder, batch_size }
import ./history { HistorySize }
import ./known { Known, min_repeat_size }
import ./packed { Repeat }
import ./trails { Trails, long_repeat_size }

// Each index has room for a whole history's anchors, at two to a bucket. Smaller ones are about 3%
// faster on a school's pages, but forget short repeats when most of the traffic is new.
pub type Matcher { trails: Trails, major: Finder, minor: Finder }

// Whether its tables have the sizes that they were made with.
pub spec fn Matcher.is_sized_for(self, history_size: Int) -> Bool {
  @trails.listed_packets() == history_size / usual_packet_size
    and @major.is_sized_for(history_size / 256)
    and @minor.is_sized_for(history_size / 64)
}

pub fn Matcher.new(history_size: HistorySize) -> Matcher {
  claim result.is_sized_for(history_size)

  Matcher {
    trails: Trails.new(history_size / usual_packet_size),
    major: Finder.new(history_size / 256),
    minor: Finder.new(history_size / 64),
  }
}

// Returns the packet's repeats in order. Unless it's a trial, adds its anchors to the indexes.
pub fn Matcher.find_repeats(
  edit self,
  known: Known,
  boundaries: Boundaries,
  found: Anchors,
) -> List<Repeat> {
  claim known.allows_all(result, known.packet.size)
  claim every size: HistorySize {
    if (old self).is_sized_for(size) { @is_sized_for(size) }
  }

  size = known.packet.size
  open_trail = if known.purpose == :encoding {
    @trails.add(known.packet, boundaries.count)
  } else {
    @trails.leading_to(known.packet)
  }

  var repeats = List<Repeat>(), done: Size = 0
  if size < anchors.min_window_size { return repeats }

  if open_trail is some(trail) and known.repeat_at(0, trail.position, 0, size) is some(first) {
    repeats.reserve_exact(8)
    done = @trails.follow(known, boundaries, first, trail.number, edit repeats)
    @major.add(known, found, :major, 0, done)
    @minor.add(known, found, :minor, 0, done)
  }

  if size - done >= min_repeat_size { @search(known, boundaries, found, done, edit repeats) }
  repeats
}

// A packet may begin with phrases that were matched in other copies. So this lets each repeat take
// the place of the one before, if its own source has those bytes too.
fn merge(known: Known, edit repeats: List<Repeat>) {
  proved require known.allows_all(repeats, known.packet.size)

  claim known.allows_all(repeats, known.packet.size)

  if repeats.size < 2 { return }

  // The repeats from this one on are the result so far.
  var kept = repeats.size - 1
  for at in reverse 0..repeats.size - 1 {
    invariant every i in 0..at { repeats[i] == (old repeats)[i] }
    invariant repeats[kept].offset == (old repeats)[at].offset
    invariant every repeat in repeats { known.allows(repeat) }
    invariant every i in kept + 1..repeats.size { repeats[i - 1].end() <= repeats[i].offset }

    if known.stretched_to(repeats[at].offset, repeats[kept]) is some(both) {
      repeats[kept] = both
    } else {
      kept -= 1
      repeats[kept] = repeats[at]
    }
  }

  repeats.remove_range(0, kept)
}

// Appends the repeats that anchors find from an offset on.
fn Matcher.search(
  edit self,
  known: Known,
  boundaries: Boundaries,
  found: Anchors,
  from: Size,
  edit repeats: List<Repeat>,
) {
  require from < known.packet.size
  proved require known.allows_all(repeats, from)

  claim known.allows_all(repeats, known.packet.size)

  size = known.packet.size
  var done = from
  for after in from..size by batch_size {
    @major.look_up(known, found, :major, after, size)
    for lead in @major.leads {
      if lead.place <= done { continue }
      repeat = lead.longest_repeat(known, boundaries, done, size) else continue
      add_short_repeats(edit @minor, known, boundaries, found, done, repeat.offset, edit repeats)

      if repeat.source.size() >= long_repeat_size or repeat.end() == size {
        number = boundaries.number_at(repeat.source.start)
        done = @trails.follow(known, boundaries, repeat, number, edit repeats)
      } else {
        repeats.push(repeat)
        done = repeat.end()
      }

      @minor.add(known, found, :minor, repeat.offset, done)
    }
  }

  add_short_repeats(edit @minor, known, boundaries, found, done, size, edit repeats)
  merge(known, edit repeats)
}

// Appends the repeats that the minor anchors find in part of the packet.
fn add_short_repeats(
  edit minor: Finder,
  known: Known,
  boundaries: Boundaries,
  found: Anchors,
  from: Size,
  until: Size,
  edit repeats: List<Repeat>,
) {
  require from <= until <= known.packet.size
  proved require known.allows_all(repeats, from)

  claim known.allows_all(repeats, until)

  if until - from < min_repeat_size { return }

  var done = from
  for after in from..until by batch_size {
    invariant known.allows_all(repeats, done) and done <= until

    minor.look_up(known, found, :minor, after, until)
    for lead in minor.leads {
      if lead.place > done and lead.longest_repeat(known, boundaries, done, until) is some(repeat) {
        repeats.push(repeat)
        done = repeat.end()
      }
    }
  }
}
