// Decides whether a report could shrink a packet a good deal, by trying the real matcher on it both
// with and without the bytes that other flows have on their way.

import ./anchors { Anchors }
import ./boundaries { Boundaries }
import ./known { Known }
import ./matcher { Matcher }
import ./packed { Repeat }
import ./spans { Position }

// A good deal is this many bytes, and also half of what the packet would take now. It isn't
// measured against the packet's own size, since common phrases alone can replace most of a page.
// Asking less saves less: the leading flow then waits for phrases too, and the room overflows.
const min_saving = 24

// About what a reference takes, with the size of the literal before it.
const reference_size = 6

// Returns none if the packet should go now. Otherwise it's the earliest position that the saving
// depends on, and the answer holds until that's out of reach or a report comes.
pub fn worth_waiting(
  edit matcher: Matcher,
  known: Known,
  boundaries: Boundaries,
  found: Anchors,
) -> Position? {
  if not known.flows.has_other_than(known.flow) { return none }

  hopeful = Known { ..known, purpose: :hopeful_trial }
  hoped = matcher.find_repeats(hopeful, boundaries, found)
  if hoped.all(repeat => repeat.source.end <= known.reported_end) { return none }

  trial = Known { ..known, purpose: :trial }
  certain = matcher.find_repeats(trial, boundaries, found)
  size_now = estimated_size(trial, certain)
  saving = size_now - estimated_size(hopeful, hoped)
  if saving < max(min_saving, size_now / 2) { return none }
  hoped.min_by(repeat => repeat.source.start)?.source.start
}

fn estimated_size(known: Known, repeats: [Repeat]) -> Int {
  proved require known.allows_all(repeats, known.packet.size)

  claim 0 <= result <= known.packet.size + reference_size * repeats.size

  var replaced = 0
  for at, repeat in repeats {
    invariant 0 <= replaced <= if at > 0 { repeats[at - 1].end() } else { 0 }

    replaced += repeat.source.size()
  }

  known.packet.size - replaced + reference_size * repeats.size
}
