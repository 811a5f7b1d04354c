// A receiver that has lost its history gets the sender to stop referring to it, by reports alone.

import nevertwice { Receiver, Sender }
import random

test "a page that a restarted receiver refused gets through after a report, however many gaps" {
  var rng = random.new(1), sender = Sender.new(1, 1 << 16), receiver = Receiver.new(1 << 16)
  page = rng.bytes(1400)
  late = sender.encode("tarde")
  _ = receiver.decode(sender.encode(page))
  _ = sender.handle_feedback(receiver.report())

  // The page's copy is now in a gap that's too old for a report to list.
  receiver = Receiver.new(1 << 16)
  _ = receiver.decode(late)
  for _ in 0..33 {
    _ = sender.encode("perdido")
    _ = receiver.decode(sender.encode("hola"))
  }

  expect receiver.decode(sender.encode(page)) fails :needs_literal(_, :missing)
  _ = sender.handle_feedback(receiver.report())
  expect receiver.decode(sender.encode(page)) == page
}
