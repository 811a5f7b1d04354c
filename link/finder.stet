// Looks up the anchors of one rank. Neither the index nor the history is in the cache, so each step
// is done for a batch of anchors, and starts loading what the next step will read.

import ./anchors { Anchors, Rank }
import ./boundaries { Boundaries }
import ./index { Candidates, Index }
import ./known { Known, min_repeat_size }
import ./packed { Repeat }
import ./spans { Position, Span }

// The number of places whose anchors are looked up together.
pub const batch_size = 2048

// A packet may end in a few bytes of its own, such as a checksum.
const max_trailer_size = 48

// An anchor whose window may be in the history.
pub data Lead { place: Size, candidates: Candidates }

data Keyed { place: Size, key: u64 }

pub type Finder {
  index: Index,
  // These have room for a batch in which every place is an anchor.
  keyed: List<Keyed>,
  pub readonly leads: List<Lead>,
}

pub spec fn Finder.is_sized_for(self, buckets: Int) -> Bool { @index.is_sized_for(buckets) }

pub fn Finder.new(buckets: Size) -> Finder {
  var finder = Finder { index: Index.new(buckets), keyed: [], leads: [] }
  finder.keyed.reserve_exact(batch_size)
  finder.leads.reserve_exact(batch_size)
  finder
}

// Leaves a batch's promising anchors in leads. Unless it's a trial, adds them all to the index.
pub inline fn Finder.look_up(
  edit self,
  known: Known,
  found: Anchors,
  rank: Rank,
  after: Size,
  until: Size,
) {
  require until <= known.packet.size

  claim every lead in @leads { lead.place <= until }

  @load_batch(known, found, rank, after, until)
  @leads.clear()
  for Keyed { place, key } in @keyed {
    candidates = if known.purpose == :encoding {
      @index.add(key, known.history.end + place, end => known.fate_before(end))
    } else {
      @index.candidates(key, known.history.end + place)
    }

    if max(candidates.newer, candidates.older) <= known.reachable.start { continue }

    @leads.push(Lead { place, candidates })
    for end in [candidates.newer, candidates.older] {
      if end > known.reachable.start { known.history.prefetch(end - 64, 128) }
    }
  }
}

// Adds anchors to the index, for bytes that needn't be looked up.
pub inline fn Finder.add(
  edit self,
  known: Known,
  found: Anchors,
  rank: Rank,
  from: Size,
  until: Size,
) {
  require until <= known.packet.size

  if known.purpose != :encoding { return }

  for after in from..until by batch_size {
    @load_batch(known, found, rank, after, until)
    for Keyed { place, key } in @keyed {
      @index.add(key, known.history.end + place, end => known.fate_before(end))
    }
  }
}

// Works out the keys of a batch of anchors, and starts loading their buckets.
inline fn Finder.load_batch(
  edit self,
  known: Known,
  found: Anchors,
  rank: Rank,
  after: Size,
  until: Size,
) {
  require until <= known.packet.size

  claim every anchor in @keyed { anchor.place <= until }

  @keyed.clear()
  found.each(rank, after, min(after + batch_size, until), place => {
    invariant every anchor in @keyed { anchor.place <= until }

    key = index.key_of(known.packet[place - rank.window_size..place])
    @index.prefetch(key)
    @keyed.push(Keyed { place, key })
  })
}

// Returns the longest repeat around the anchor, within part of the packet.
pub fn Lead.longest_repeat(
  self,
  known: Known,
  boundaries: Boundaries,
  from: Size,
  until: Size,
) -> Repeat? {
  require from <= @place <= until <= known.packet.size

  claim if result is some(repeat) {
    known.allows(repeat) and from <= repeat.offset and repeat.end() <= until
  }

  newer = known.repeat_at(@place, @candidates.newer, from, until)
  older = known.repeat_at(@place, @candidates.older, from, until)
  is_older = size_of(older) > size_of(newer) or @candidates.newer <= known.reachable.start
  (best, position) = if is_older { (older, @candidates.older) } else { (newer, @candidates.newer) }
  if best is some(repeat) and is_phrase(repeat, known, boundaries) { return best }

  // The index has a page's latest copies, which may be unconfirmed or in small pieces. So this also
  // tries what the copy was made from. That wins a tie, which keeps it one step from every copy.
  source = known.sources.source_of(try Position.of(position)) else return best
  original = known.repeat_at(@place, source, from, until)
  if size_of(original) >= size_of(best) { original } else { best }
}

// Whether a repeat stops well before its packet does, and before its source's does too. Then it's
// the bytes that differ. Trying the sources of all those would slow new pages by over a tenth.
fn is_phrase(repeat: Repeat, known: Known, boundaries: Boundaries) -> Bool {
  if known.packet.size - repeat.end() < max_trailer_size { return false }

  end = Position.of(repeat.source.end + max_trailer_size) else return false
  around = Span { start: max(0, repeat.source.end - min_repeat_size), end }
  boundaries.first_in(around) == end
}

fn size_of(repeat: Repeat?) -> Size { repeat?.source.size() else 0 }
