// Packets cross the link, and the receiver knows which of them it has missed.

import nevertwice { Receiver, Sender, Span, Undelivered, header_size }
import ./helpers { Link, a, b, c }

test "packets of any size arrive as they were sent" (packets: List<List<u8>>) {
  var sender = Sender.new(1, 1024), receiver = Receiver.new(1024)
  for packet in packets + [[], List.filled_by(3000, i => u8(i % 251))] {
    frame = sender.encode(packet)
    expect frame.size <= packet.size + header_size
    expect receiver.decode(frame) == packet
  }

  expect receiver.gaps().is_empty()
}

test "lost packets are gaps until they arrive, even the first" {
  var sender = Sender.new(1, 1024), receiver = Receiver.new(1024)
  frames = ["uno", "dos", "tres", "cuatro"].map(word => sender.encode(word))
  _ = receiver.decode(frames[1])
  _ = receiver.decode(frames[3])
  expect receiver.gaps() == [Span { start: 0, end: 3 }, Span { start: 6, end: 10 }]

  expect receiver.decode(frames[2]) == "tres".bytes
  expect receiver.gaps() == [Span { start: 0, end: 3 }]
}

test "a repeated frame or a damaged one gives no packet" {
  var sender = Sender.new(1, 1024), receiver = Receiver.new(1024)
  frame = sender.encode("uno")
  expect receiver.decode(frame[..frame.size - 1]) fails :damaged
  expect receiver.decode(frame) == "uno".bytes
  expect receiver.decode(frame) fails :duplicate
}

test "a repeated frame is a duplicate, even once the bytes that it refers to are overwritten" {
  var sender = Sender.new(1, 1024), receiver = Receiver.new(1024)
  page = "El lago Titicaca. ".repeat(35)
  _ = receiver.decode(sender.encode(page))
  _ = sender.handle_feedback(receiver.report())

  // The second copy overwrites the start of the first.
  frame = sender.encode(page)
  expect frame.size < 100 and receiver.decode(frame) == page.bytes
  expect receiver.decode(frame) fails :duplicate
}

test "a repeated frame is delivered again if its packet is empty, or has left the history" {
  var link = Link.new(1024)
  (empty, first) = (link.deliver([]), link.deliver(a))
  expect link.receiver.decode(empty).is_empty()
  expect link.receiver.decode(first) fails :duplicate

  for packet in [b, c] { link.deliver(packet) }
  expect link.receiver.decode(first) == a
  expect link.receiver.gaps().is_empty()
}

test "a new sender's packets aren't taken for repeats, even if it reuses the session" {
  var first = Sender.new(1, 1024), second = Sender.new(each(1, 2), 1024)
  var receiver = Receiver.new(1024)
  expect receiver.decode(first.encode("uno")) == "uno".bytes
  expect receiver.decode(second.encode("dos")) == "dos".bytes
}

test "after more losses than it can list, the receiver never calls a delivered packet a gap" {
  var sender = Sender.new(1, 1 << 16), receiver = Receiver.new(1 << 16)
  for _ in 0..5000 {
    _ = sender.encode("x")
    _ = receiver.decode(sender.encode("y"))
  }

  expect receiver.gaps().size == 4096
  expect receiver.gaps().all(gap => gap.start % 2 == 0 and gap.size() == 1)
}

test "a new receiver doesn't count what an earlier one delivered as a gap" {
  var sender = Sender.new(1, 1024), first = Receiver.new(1024), second = Receiver.new(1024)
  _ = first.decode(sender.encode("uno"))
  _ = sender.handle_feedback(first.report())
  _ = second.decode(sender.encode("dos"))
  expect second.gaps().is_empty()
}

test "a frame that gives no packet says why in words" {
  expect "{Undelivered.damaged}" == "the frame is damaged"
  expect "{Undelivered.duplicate}" == "the frame's packet has already been delivered"

  refusal = Undelivered.needs_literal(Span { start: 0, end: 1000 }, :missing)
  expect "{refusal}"
    == "the packet has to be sent again, since it refers to bytes that this receiver doesn't have"
}
