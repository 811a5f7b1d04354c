// A new sender that reuses a session counts on bytes of the old one's. No packet comes of that.

import crc
import nevertwice { Receiver, Sender, Span }
import random

fn with_crc32c(bytes: [u8]) -> List<u8> { concat([bytes, crc.crc32c(0, bytes).le_bytes()]) }

// Has a new sender lose its first copy of a packet, and take an old report as confirming it.
fn expect_refused_then_recovered(edit receiver: Receiver, old_report: [u8], packet: [u8]) {
  var sender = Sender.new(7, 1 << 20)
  _lost = sender.encode(packet)
  _ = sender.handle_feedback(old_report)

  span = Span { start: packet.size, end: 2 * packet.size }
  _ = receiver.decode(sender.encode(packet)) catch refusal {
    expect refusal is :needs_literal(wanted, _) and wanted == span
    resent = sender.handle_feedback(receiver.request(span))
    expect resent.map(frame => receiver.decode(frame)) == [packet]
    return
  }

  panic("a packet was rebuilt from the old sender's bytes")
}

test "a packet that ends in its own CRC-32C isn't swapped for an old one" {
  var rng = random.new(1), old_sender = Sender.new(7, 1 << 20), receiver = Receiver.new(1 << 20)
  _ = receiver.decode(old_sender.encode(with_crc32c(rng.bytes(996))))
  report = receiver.report()
  expect_refused_then_recovered(edit receiver, report, with_crc32c(rng.bytes(996)))
}

test "nor is it taken for a repeat of the old one in its place" {
  var rng = random.new(1), old_sender = Sender.new(7, 1024), receiver = Receiver.new(1024)
  _ = receiver.decode(old_sender.encode(with_crc32c(rng.bytes(996))))
  report = receiver.report()

  // This overwrites what the new frame will refer to.
  _ = receiver.decode(old_sender.encode(with_crc32c(rng.bytes(996))))
  expect_refused_then_recovered(edit receiver, report, with_crc32c(rng.bytes(996)))
}
