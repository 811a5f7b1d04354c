// The receiver asks for what it missed, and the sender sends it again.

import nevertwice { Receiver, Sender, Span }

test "a gap is filled by the packets that were lost, with their own boundaries" {
  var sender = Sender.new(1, 1024), receiver = Receiver.new(1024)
  frames = ["uno", "dos", "tres", "cuatro"].map(word => sender.encode(word))
  _ = receiver.decode(frames[0])
  _ = receiver.decode(frames[3])

  resent = sender.handle_feedback(receiver.request(receiver.gaps()[0]))
  expect resent.map(frame => receiver.decode(frame)) == ["dos".bytes, "tres".bytes]
  expect receiver.gaps().is_empty()

  // The first copy may only have been late.
  expect receiver.decode(frames[1]) fails :duplicate
}

test "only whole packets that are still in the history are sent again" {
  var sender = Sender.new(1, 1024), receiver = Receiver.new(1024)
  packets = List.filled_by(4, n => List.filled(400, u8(n)))
  frames = packets.map(packet => sender.encode(packet))
  _ = receiver.decode(frames[3])

  // The second packet has lost its first bytes.
  expect sender.handle_feedback(receiver.request(Span { start: 0, end: 800 })) fails :overwritten
  resent = sender.handle_feedback(receiver.request(Span { start: 0, end: 1200 }))
  expect resent.map(frame => receiver.decode(frame)) == [packets[2]]
}

test "a request may run past the end, for packets that no later frame has shown to be lost" {
  var sender = Sender.new(1, 1024), receiver = Receiver.new(1024)
  _ = receiver.decode(sender.encode("uno"))
  _ = sender.encode("dos")
  resent = sender.handle_feedback(receiver.request(Span { start: 3, end: 1 << 40 }))
  expect resent.map(frame => receiver.decode(frame)) == ["dos".bytes]
}

// Loses packets of these sizes, and then delivers an empty one, which shows the gap.
fn lose(edit sender: Sender, edit receiver: Receiver, sizes: [Int]) {
  for n, size in sizes { _ = sender.encode(List.filled(size, u8.wrap(n))) }
  _ = receiver.decode(sender.encode([]))
}

test "an answer stops short of 65,536 bytes, and the rest stay a gap" {
  var sender = Sender.new(1, 1 << 20), receiver = Receiver.new(1 << 20)
  lose(edit sender, edit receiver, List.filled(100, 1460))
  expect receiver.gaps() == [Span { start: 0, end: 146_000 }]

  request = receiver.request(receiver.gaps()[0])
  answer = sender.handle_feedback(request)
  expect answer.size == 44 and answer.sum(frame => frame.size) == 64_944
  expect sender.handle_feedback(request) == answer

  for frame in answer { _ = receiver.decode(frame) }
  expect receiver.gaps() == [Span { start: 64_240, end: 146_000 }]
}

// Asks for a loss until no gap is left, and returns how many frames and bytes each answer had.
fn answers_after_losing(sizes: [Int]) -> List<(Int, Int)> {
  var sender = Sender.new(1, 1 << 20), receiver = Receiver.new(1 << 20)
  lose(edit sender, edit receiver, sizes)

  var answers = List<(Int, Int)>()
  while receiver.gaps().first() is some(gap) {
    answer = sender.handle_feedback(receiver.request(gap))
    for frame in answer { _ = receiver.decode(frame) }
    answers.push((answer.size, answer.sum(frame => frame.size)))
  }

  answers
}

test "each answer has as many frames as fit, headers included, and at least one" {
  expect answers_after_losing(List.filled(100, 1460)) == [(44, 64_944), (44, 64_944), (12, 17_712)]
  expect answers_after_losing(List.filled(65, 1008)) == [(64, 65_536), (1, 1024)]
  expect answers_after_losing(List.filled(5000, 1)) == [(3855, 65_535), (1145, 19_465)]
  expect answers_after_losing([100, 70_000, 100]) == [(1, 116), (1, 70_016), (1, 116)]
}

test "the rest of a long loss stays a gap, even if the receiver has no room for another span" {
  var sender = Sender.new(1, 1 << 20), receiver = Receiver.new(1 << 20)
  lose(edit sender, edit receiver, List.filled(100, 1460))
  for _ in 0..4096 {
    _ = receiver.decode(sender.encode("y"))
    _ = sender.encode("x")
  }

  for start in [0, 64_240, 128_480] {
    gap = receiver.gaps()[0]
    expect gap == Span { start, end: 146_000 }
    for frame in sender.handle_feedback(receiver.request(gap)) { _ = receiver.decode(frame) }
  }
}

test "feedback can be told from frames" {
  var sender = Sender.new(1, 1024)
  receiver = Receiver.new(1024)
  expect nevertwice.is_feedback(receiver.report())
  expect nevertwice.is_feedback(receiver.request(Span { start: 0, end: 1 }))
  expect not nevertwice.is_feedback(sender.encode(receiver.report()))
  expect not nevertwice.is_feedback("")
}
