// The receiver asks for what it missed, and the sender sends it again.

import nevertwice { BadFeedback, Receiver, Sender, Span }
import ./helpers { Link, a, b, c, noise }

test "a gap is filled by the packets that were lost, with their own boundaries" {
  var link = Link.new(1024)
  frames = ["uno", "dos", "tres", "cuatro"].map(word => link.sender.encode(word))
  _ = link.receiver.decode(frames[0])
  _ = link.receiver.decode(frames[3])

  resent = link.request_first_gap()
  expect resent.map(frame => link.receiver.decode(frame)) == ["dos".bytes, "tres".bytes]
  expect link.receiver.gaps().is_empty()

  // The first copy may only have been late.
  expect link.receiver.decode(frames[1]) fails :duplicate
}

test "only whole packets that are still in the history are sent again" {
  var link = Link.new(1024)
  packets = List.filled_by(4, n => List.filled(400, u8(n)))
  frames = packets.map(packet => link.sender.encode(packet))
  _ = link.receiver.decode(frames[3])

  // The second packet has lost its first bytes.
  expect link.request(Span { start: 0, end: 800 }) fails :overwritten
  resent = link.request(Span { start: 0, end: 1200 })
  expect resent.map(frame => link.receiver.decode(frame)) == [packets[2]]
}

test "a request may run past the end, for packets that no later frame has shown to be lost" {
  var link = Link.new(1024)
  link.deliver("uno")
  link.lose("dos")
  resent = link.request(Span { start: 3, end: 1 << 40 })
  expect resent.map(frame => link.receiver.decode(frame)) == ["dos".bytes]
}

test "a request only gets the packets that begin in its span, and fails if it begins past the end" {
  var link = Link.new()
  link.deliver(a)
  for packet in [b, c] { link.lose(packet) }
  for (start, end) in [(1000, 1000), (1001, 2000), (3000, 4000)] {
    expect link.request(Span { start, end }).is_empty()
  }

  expect link.request(Span { start: 3001, end: 4000 }) fails :never_sent

  answer = link.request(Span { start: 1001, end: 2001 })
  expect link.decode(answer) == [:full(c, 2000)]
  expect link.receiver.gaps() == [Span { start: 1000, end: 2000 }]
}

test "a receiver that has had no frame is only answered by a sender whose session is 0" {
  var link = Link.new()
  wanted = Span { start: 0, end: 1000 }
  link.lose(a)
  expect link.request(wanted).is_empty()

  link.sender = Sender.new(0, 1 << 24)
  link.lose(a)
  answer = link.request(wanted)
  expect link.decode(answer) == [:full(a, 0)]
}

test "a gap that has lost its packet's start gets no answer, and goes as the history moves on" {
  var link = Link.new(receiver_size: 1024)
  link.lose(noise(4, 100))
  link.deliver(noise(5, 974))
  expect link.receiver.gaps() == [Span { start: 50, end: 100 }]
  expect link.request_first_gap().is_empty()
  link.deliver(noise(6, 50))
  expect link.receiver.gaps().is_empty()
}

fn packets_of(sizes: [Int]) -> List<List<u8>> {
  List.filled_by(sizes.size, n => List.filled(sizes[n], u8.wrap(n)))
}

test "an answer stops short of 65,536 bytes, and the rest stay a gap" {
  var link = Link.new(1 << 20)
  link.leave_gap(packets_of(List.filled(100, 1460)))
  expect link.receiver.gaps() == [Span { start: 0, end: 146_000 }]

  request = link.receiver.request(link.receiver.gaps()[0])
  answer = link.sender.handle_feedback(request)
  expect answer.size == 44 and answer.sum(frame => frame.size) == 64_944
  expect link.sender.handle_feedback(request) == answer

  for frame in answer { _ = link.receiver.decode(frame) }
  expect link.receiver.gaps() == [Span { start: 64_240, end: 146_000 }]
}

// Asks for a loss until no gap is left, and returns how many frames and bytes each answer had.
fn answers_after_losing(sizes: [Int]) -> List<(Int, Int)> {
  var link = Link.new(1 << 20)
  link.leave_gap(packets_of(sizes))

  var answers = List<(Int, Int)>()
  while link.receiver.gaps().first() is some(gap) {
    answer = link.request(gap)
    for frame in answer { _ = link.receiver.decode(frame) }
    answers.push((answer.size, answer.sum(frame => frame.size)))
  }

  answers
}

test "each answer has as many frames as fit, headers included, and at least one" {
  expect answers_after_losing(List.filled(100, 1460)) == [(44, 64_944), (44, 64_944), (12, 17_712)]
  expect answers_after_losing(List.filled(65, 1008)) == [(64, 65_536), (1, 1024)]
  expect answers_after_losing(List.filled(5000, 1)) == [(3855, 65_535), (1145, 19_465)]
  expect answers_after_losing([100, 70_000, 100]) == [(1, 116), (1, 70_016), (1, 116)]
}

test "the rest of a long loss stays a gap, even if the receiver has no room for another span" {
  var link = Link.new(1 << 20)
  link.leave_gap(packets_of(List.filled(100, 1460)))
  for _ in 0..4096 {
    link.deliver("y")
    link.lose("x")
  }

  for start in [0, 64_240, 128_480] {
    gap = link.receiver.gaps()[0]
    expect gap == Span { start, end: 146_000 }
    for frame in link.request(gap) { _ = link.receiver.decode(frame) }
  }
}

test "feedback can be told from frames" {
  var sender = Sender.new(1, 1024)
  receiver = Receiver.new(1024)
  expect nevertwice.is_feedback(receiver.report())
  expect nevertwice.is_feedback(receiver.request(Span { start: 0, end: 1 }))
  expect not nevertwice.is_feedback(sender.encode(receiver.report()))
  expect not nevertwice.is_feedback("")
}

test "feedback that's refused says why in words" {
  expect "{BadFeedback.damaged}" == "the feedback is damaged"
  expect "{BadFeedback.never_sent}" == "the feedback is about bytes that were never sent"
  expect "{BadFeedback.overwritten}" == "the requested packets are no longer in the history"
}
