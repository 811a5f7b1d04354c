// A receiver that has lost its history gets the sender to stop referring to it, by reports alone.

import nevertwice { Receiver, Sender }
import random

test "a page that a restarted receiver refused gets through after a report, however many gaps" {
  var rng = random.new(1), sender = Sender.new(1, 1 << 16), receiver = Receiver.new(1 << 16)
  page = rng.bytes(1400)
  late = sender.encode("tarde")
  _ = receiver.decode(sender.encode(page))
  _ = sender.handle_feedback(receiver.report())

  // The page's copy is now in a gap, which may be too old for a report to list.
  receiver = Receiver.new(1 << 16)
  _ = receiver.decode(late)
  for _ in 0..each(33, 700) {
    _ = sender.encode("perdido")
    _ = receiver.decode(sender.encode("hola"))
  }

  expect receiver.decode(sender.encode(page)) fails :needs_literal(_, :missing)
  _ = sender.handle_feedback(receiver.report())
  expect receiver.decode(sender.encode(page)) == page
}

// Gives the receiver about half of some frames, in any order.
fn deliver_some(edit receiver: Receiver, take frames: List<List<u8>>, edit rng: random.Rng) {
  rng.shuffle(edit frames)
  for frame in frames {
    if rng.chance(0.5) {
      _ = receiver.decode(frame) catch _ { [] }
    }
  }
}

test "however the history was lost, no packet is refused again once that's reported" (seed: u64) {
  var rng = random.new(seed), sender = Sender.new(1, 1 << 14), receiver = Receiver.new(1 << 14)
  packets = List.filled_by(12, _ => rng.bytes(32 + rng.below(300)))
  frames = packets.map(packet => sender.encode(packet))
  deliver_some(edit receiver, frames, edit rng)
  early_report = receiver.report()
  _ = sender.handle_feedback(early_report)

  if rng.chance(0.5) {
    receiver = Receiver.new(1024 << rng.below(5))
  } else {
    var other = Sender.new(2, 1024)
    _ = receiver.decode(other.encode("otra sesión"))
  }

  later = List.filled_by(rng.below(10), _ => sender.encode("hola"))
  deliver_some(edit receiver, frames + later, edit rng)

  max_gaps = rng.below(4)
  for _ in packets {
    packet = packets[rng.below(packets.size)]
    delivered = receiver.decode(sender.encode(packet)) catch _ {
      _ = sender.handle_feedback(receiver.report(max_gaps))
      _ = sender.handle_feedback(early_report)
      receiver.decode(sender.encode(packet))
    }

    expect delivered == packet
  }
}

test "what arrived after the missing bytes stays confirmed" {
  var rng = random.new(1), sender = Sender.new(1, 1 << 16), receiver = Receiver.new(1 << 16)
  (forgotten, kept) = (rng.bytes(1400), rng.bytes(1400))
  _ = receiver.decode(sender.encode(forgotten))
  _ = sender.handle_feedback(receiver.report())

  receiver = Receiver.new(1 << 16)
  _ = receiver.decode(sender.encode(kept))
  _ = sender.encode("perdido")
  refused = sender.encode(forgotten)
  _ = sender.handle_feedback(receiver.report())

  expect receiver.decode(refused) fails :needs_literal(_, :missing)
  _ = receiver.decode(sender.encode("hola"))
  _ = sender.handle_feedback(receiver.report(max_gaps: 0))
  frame = sender.encode(kept)
  expect frame.size < 30 and receiver.decode(frame) == kept
}

test "a late frame from an old sender costs the receiver its gaps and its history" {
  var old_sender = Sender.new(1, 1024), sender = Sender.new(2, 1024), receiver = Receiver.new(1024)
  page = "El lago Titicaca está a 3812 metros sobre el nivel del mar."
  _ = sender.encode("perdido")
  _ = receiver.decode(sender.encode(page))
  _ = sender.handle_feedback(receiver.report())

  expect receiver.decode(old_sender.encode("tarde")) == "tarde".bytes
  expect receiver.decode(sender.encode(page)) fails :needs_literal(_, :missing)
  expect receiver.gaps().map(gap => gap.size()) == [page.size]

  _ = sender.handle_feedback(receiver.report())
  frame = sender.encode(page)
  expect frame.size > page.size and receiver.decode(frame) == page.bytes
}

test "after a restart, asking for the gaps brings each packet once, with no report" (seed: u64) {
  var rng = random.new(seed), sender = Sender.new(1, 1 << 14), receiver = Receiver.new(1 << 14)
  page = rng.bytes(900)
  packets = List.filled_by(25, n => concat(["{n} ", page[rng.below(600)..][..300]]))
  var frames = List<List<u8>>()
  for packet in packets {
    frame = sender.encode(packet)
    _ = receiver.decode(frame)
    _ = sender.handle_feedback(receiver.report())
    frames.push(frame)
  }

  // A repeat of the first frame has it count all the rest as gaps, though they're all confirmed.
  receiver = Receiver.new(1 << 14)
  var delivered = List<List<u8>>(), refused = Set<Int>()
  delivered.push(receiver.decode(frames[0]))
  _ = receiver.decode(sender.encode([]))
  while rng.choice(receiver.gaps()) is some(gap) {
    for frame in sender.handle_feedback(receiver.request(gap)) {
      if rng.chance(0.2) { continue }
      packet = receiver.decode(frame) catch :needs_literal(span, _) {
        expect not refused.has(span.start)
        refused.add(span.start)
        continue
      }

      delivered.push(packet)
    }
  }

  expect delivered.sorted() == packets.sorted()
}
