// Looks up the anchors of one rank. Neither the index nor the history is in the cache, so each step
// is done for a batch of anchors, and starts loading what the next step will read.

import ./anchors { Anchors, Rank, max_window_size }
import ./index { Candidates, Index }
import ./known { Known }
import ./packed { Repeat }
import ./spans { Position }

// The number of places whose anchors are looked up together.
pub const batch_size = 2048

// How far apart the anchors are that `sample` adds, at the least.
const sample_spacing = 256

const max_postponed = 16

// An anchor whose window may be in the history.
pub data Lead { place: Size, candidates: Candidates }

data Keyed { place: Size, key: u64 }
data Postponed { position: Position, key: u64 }

pub type Finder {
  index: Index,
  // These have room for a batch in which every place is an anchor.
  keyed: List<Keyed>,
  pub readonly leads: List<Lead>,
  // Anchors whose buckets are still loading.
  postponed: List<Postponed>,
}
  claim @postponed.size <= max_postponed

pub spec fn Finder.is_sized_for(self, buckets: Int) -> Bool { @index.is_sized_for(buckets) }

pub fn Finder.new(buckets: Size) -> Finder {
  var finder = Finder { index: Index.new(buckets), keyed: [], leads: [], postponed: [] }
  finder.keyed.reserve_exact(batch_size)
  finder.leads.reserve_exact(batch_size)
  finder.postponed.reserve_exact(max_postponed)
  finder
}

// Adds a batch of anchors to the index, and leaves the promising ones in leads.
pub inline fn Finder.look_up(
  edit self,
  known: Known,
  found: Anchors,
  rank: Rank,
  after: Size,
  until: Size,
) {
  require until <= known.packet.size

  claim every lead in @leads { lead.place <= until }

  @keyed.clear()
  found.each(rank, after, min(after + batch_size, until), place => {
    invariant every anchor in @keyed { anchor.place <= until }

    key = index.key_of(known.packet[place - rank.window_size..place])
    @index.prefetch(key)
    @keyed.push(Keyed { place, key })
  })

  @leads.clear()
  for Keyed { place, key } in @keyed {
    candidates = @index.add(key, known.history.end + place, end => known.fate_before(end))
    if max(candidates.newer, candidates.older) <= known.reachable.start { continue }

    @leads.push(Lead { place, candidates })
    for end in [candidates.newer, candidates.older] {
      if end > known.reachable.start { known.history.prefetch(end - 64, 128) }
    }
  }
}

// Adds a few major anchors of a packet's first bytes, for bytes that needn't be looked up. That's
// enough to put a later packet on their trail. They only reach the index at the next `catch_up`.
pub fn Finder.sample(edit self, known: Known, until: Size) {
  require until <= known.packet.size

  var place = max_window_size, skipped = 0
  while place <= until {
    invariant anchors.is_unscanned_from(min(place + skipped, until) + 1)

    if @postponed.size == max_postponed { @catch_up(known) }
    key = index.key_of(known.packet[place - max_window_size..place])
    @index.prefetch(key)
    @postponed.push(Postponed { position: known.history.end + place, key })

    place = anchors.next_major(known.packet[..until], place + skipped) else return
    skipped = sample_spacing
  }
}

// Adds the postponed anchors to the index.
pub fn Finder.catch_up(edit self, known: Known) {
  for Postponed { position, key } in @postponed {
    @index.add(key, position, end => known.fate_before(end))
  }

  @postponed.clear()
}

// Returns the longest repeat around the anchor, within part of the packet.
pub fn Lead.longest_repeat(self, known: Known, from: Size, until: Size) -> Repeat? {
  require from <= @place <= until <= known.packet.size

  claim if result is some(repeat) {
    known.allows(repeat) and from <= repeat.offset and repeat.end() <= until
  }

  newer = known.repeat_at(@place, @candidates.newer, from, until)
  older = known.repeat_at(@place, @candidates.older, from, until)
  if (older?.source.size() else 0) > (newer?.source.size() else 0) { older } else { newer }
}
