// Decides whether a report could shrink a packet a good deal, by trying the real matcher on it both
// with and without the bytes that other flows have on their way.

import ./anchors { Anchors }
import ./boundaries { Boundaries }
import ./known { Known, min_repeat_size }
import ./matcher { Matcher }
import ./packed { Repeat }
import ./spans { Position }

// A good deal is this many bytes, and also half of what the packet would take now. It isn't
// measured against the packet's own size, since common phrases alone can replace most of a page.
// Asking less saves less: the leading flow then waits for phrases too, and the room overflows.
const min_saving = 24

// About what a reference takes, with the size of the literal before it.
const reference_size = 6

// Returns none if the packet should go now. Otherwise it's the earliest position that a good deal
// depends on, and the answer holds until that's out of reach or a report comes.
pub fn position_counted_on(
  edit matcher: Matcher,
  known: Known,
  boundaries: Boundaries,
  found: Anchors,
) -> Position? {
  if not known.flows.has_other_than(known.flow) { return none }

  hopeful = Known { ..known, purpose: :hopeful_trial }
  hoped = matcher.find_repeats(hopeful, boundaries, found)
  if hoped.all(repeat => repeat.source.end <= known.reported_end) { return none }

  trial = Known { ..known, purpose: :trial }
  certain = matcher.find_repeats(trial, boundaries, found)
  var needed = known.reachable.start, size_now = estimated_size(trial, certain, needed)
  if not is_good_deal(size_now, estimated_size(hopeful, hoped, needed)) { return none }

  // Neither size falls as the history is overwritten. So if the later one would still save a good
  // deal of the earlier, the packet waits at every point between them.
  var step = known.reachable.size()
  while step > 0 {
    decreases known.reachable.end - needed + step

    later = needed + step
    if later <= known.reachable.end
        and is_good_deal(size_now, estimated_size(hopeful, hoped, later)) {
      needed = later
      size_now = estimated_size(trial, certain, needed)
    } else {
      step /= 2
    }
  }

  needed
}

fn is_good_deal(size_now: Size, size_later: Size) -> Bool {
  size_now - size_later >= max(min_saving, size_now / 2)
}

// Returns about what the packet would take, if nothing before a position were in reach.
fn estimated_size(known: Known, repeats: [Repeat], reachable_from: Position) -> Size {
  proved require known.allows_all(repeats, known.packet.size)

  claim result <= known.packet.size

  var saved = 0
  for at, repeat in repeats {
    invariant 0 <= saved <= if at > 0 { repeats[at - 1].end() } else { 0 }

    left = repeat.source.end - max(repeat.source.start, reachable_from)
    if left >= min_repeat_size { saved += left - reference_size }
  }

  known.packet.size - saved
}
