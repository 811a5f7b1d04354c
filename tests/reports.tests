// A report lists as many gaps as fit in a datagram, unless the caller gives a limit.

import nevertwice { Receiver, Sender }
import random

// Loses every second packet of 8,000. Returns a report's size, and how many of the latest of those
// that arrived it confirms.
fn confirmed_by(make_report: fn(Receiver) -> List<u8>) -> (Int, Int) {
  var rng = random.new(1), sender = Sender.new(1, 1 << 24), receiver = Receiver.new(1 << 24)
  delivered = List.filled_by(4000, _ => {
    _lost = sender.encode(rng.bytes(1000))
    receiver.decode(sender.encode(rng.bytes(1000)))
  })

  report = make_report(receiver)
  _ = sender.handle_feedback(report)
  are_short = delivered.reversed().map(packet => sender.encode(packet).size < packet.size)
  count = are_short.count(is_short => is_short)
  expect not are_short[..count].has(false)
  (report.size, count)
}

test "with no limit, a report confirms as much as fits in 1,200 bytes" {
  set_time_limit(120s)
  (size, confirmed) = confirmed_by(receiver => receiver.report())
  expect 1190 <= size <= 1200 and confirmed >= 250
}

test "with one, it lists that many gaps, however long that makes it" {
  set_time_limit(120s)
  (max_gaps, expected) = each((32, 33), (4096, 4000))
  expect confirmed_by(receiver => receiver.report(max_gaps)).1 == expected
}

test "whatever the gaps, a report with no limit is the longest that fits" (seed: u64) {
  set_time_limit(120s)
  var rng = random.new(seed), sender = Sender.new(1, 1024), receiver = Receiver.new(1024)
  (late, page) = (sender.encode("tarde"), rng.bytes(100))
  _ = receiver.decode(sender.encode(page))
  _ = sender.handle_feedback(receiver.report())

  // A refusal changes what a report says of the bytes that it doesn't list.
  receiver = Receiver.new(1024 << rng.below(10))
  _ = receiver.decode(late)
  if rng.chance(0.5) {
    expect receiver.decode(sender.encode(page)) fails :needs_literal(_, _)
  }

  (max_lost, max_kept) = (1 << rng.below(9), 1 << rng.below(9))
  for _ in 0..rng.below(900) {
    _lost = sender.encode(rng.bytes(1 + rng.below(max_lost)))
    _ = receiver.decode(sender.encode(rng.bytes(rng.below(max_kept + 1))))
  }

  limits = List.filled_by(1000, n => n)
  too_many = limits.partition_point(limit => receiver.report(limit).size <= 1200)
  expect receiver.report() == receiver.report(too_many - 1)
}
