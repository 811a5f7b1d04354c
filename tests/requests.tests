// The receiver asks for what it missed, and the sender sends it again.

import nevertwice { Receiver, Sender, Span }

test "a gap is filled by the packets that were lost, with their own boundaries" {
  var sender = Sender.new(1, 1024), receiver = Receiver.new(1024)
  frames = ["uno", "dos", "tres", "cuatro"].map(word => sender.encode(word))
  _ = receiver.decode(frames[0])
  _ = receiver.decode(frames[3])

  resent = sender.handle_feedback(receiver.request(receiver.gaps()[0]))
  expect resent.map(frame => receiver.decode(frame)) == ["dos".bytes, "tres".bytes]
  expect receiver.gaps().is_empty()

  // The first copy may only have been late.
  expect receiver.decode(frames[1]) fails :duplicate
}

test "only whole packets that are still in the history are sent again" {
  var sender = Sender.new(1, 1024), receiver = Receiver.new(1024)
  packets = List.filled_by(4, n => List.filled(400, u8(n)))
  frames = packets.map(packet => sender.encode(packet))
  _ = receiver.decode(frames[3])

  // The second packet has lost its first bytes.
  expect sender.handle_feedback(receiver.request(Span { start: 0, end: 800 })) fails :overwritten
  resent = sender.handle_feedback(receiver.request(Span { start: 0, end: 1200 }))
  expect resent.map(frame => receiver.decode(frame)) == [packets[2]]
}

test "a request may run past the end, for packets that no later frame has shown to be lost" {
  var sender = Sender.new(1, 1024), receiver = Receiver.new(1024)
  _ = receiver.decode(sender.encode("uno"))
  _ = sender.encode("dos")
  resent = sender.handle_feedback(receiver.request(Span { start: 3, end: 1 << 40 }))
  expect resent.map(frame => receiver.decode(frame)) == ["dos".bytes]
}

test "feedback can be told from frames" {
  var sender = Sender.new(1, 1024)
  receiver = Receiver.new(1024)
  expect nevertwice.is_feedback(receiver.report())
  expect nevertwice.is_feedback(receiver.request(Span { start: 0, end: 1 }))
  expect not nevertwice.is_feedback(sender.encode(receiver.report()))
  expect not nevertwice.is_feedback("")
}
