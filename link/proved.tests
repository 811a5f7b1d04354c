// The proofs cover every run. This shows that the steps that they're about can really be taken.
test "a page crosses the proved link twice, with a loss between" {
  var link = Link.new(1, 1024, Receiver.new(1024))
  page = "El lago Titicaca está a 3812 metros sobre el nivel del mar."
  link.send(page)
  expect link.deliver(copy link.frames[0]) == page.bytes
  link.report(32)
  link.hear(copy link.feedback[0])

  link.send("perdido")
  link.send(page)
  link.disturb("ruido")
  expect link.frames[2].size < page.size
  expect link.deliver(copy link.frames[2]) == page.bytes
  expect link.deliver(copy link.frames[2]) is none

  link.restart_receiver(2048)
  expect link.deliver(copy link.frames[2]) is none
  link.request(Span { start: page.size, end: page.size + 1 })
  link.hear(copy link.feedback[1])
  expect link.deliver(copy link.frames[3]) == "perdido".bytes
}

test "the proved link recovers from a loss" {
  var link = Link.new(1, 1024, Receiver.new(1024))
  for word in ["uno", "dos", "tres"] { link.send(word) }
  _ = link.deliver(copy link.frames[2])
  expect link.gaps() == [Span { start: 0, end: 6 }]
  link.recover_span(Span { start: 0, end: 6 })
  expect link.gaps().is_empty() and link.record.delivered.size == 3
}

test "the proved link recovers from a loss that takes three answers" {
  var link = Link.new(1, 1 << 17, Receiver.new(1 << 17))
  for size in [40_000, 40_000, 40_000, 0] { link.send(List.filled(size, u8(0))) }
  _ = link.deliver(copy link.frames[3])
  gap = link.gaps()[0]
  if each(true, false) { link.recover_span(gap) } else { link.fill_gaps() }
  expect link.gaps().is_empty() and link.record.delivered.size == 4
}

test "the proved link recovers with a short frame, or in full if that's refused" {
  var link = Link.new(1, 1024, Receiver.new(1024))
  page = "El lago Titicaca está a 3812 metros sobre el nivel del mar."
  for n, packet in ["hola", page] {
    link.send(packet)
    _ = link.deliver(copy link.frames[n])
  }

  link.report(32)
  link.hear(copy link.feedback[0])
  for packet in [page, ""] { link.send(packet) }

  // A repeat of the first frame hides from its requests that a new receiver lacks the page.
  restarts = each(false, true)
  if restarts { link.restart_receiver(1024) }
  for n in [0, 3] { _ = link.deliver(copy link.frames[n]) }
  lost = Span { start: 4 + page.size, end: 4 + 2 * page.size }
  if each(true, false) {
    link.recover_span(lost)
  } else {
    for _ in 0..=Int(restarts) { _ = link.try_to_fill_gap(lost) }
  }

  expect link.frames[4].size < page.size and link.frames.size == 5 + Int(restarts)
  expect link.record.delivered.last() == lost
}

test "offered packets wait, and then cross the proved link" {
  var link = Link.new(1, 1024, Receiver.new(1024), WaitingRoom { size: 1024, max_wait: 100 })
  page = "El lago Titicaca está a 3812 metros sobre el nivel del mar."
  for flow in 1..=2 { link.offer(page, flow, 0) }
  expect link.frames.size == 1 and link.deliver(copy link.frames[0]) == page.bytes
  link.report(32)
  link.hear(copy link.feedback[0])
  if each(true, false) { link.collect(0) } else { link.empty_room() }
  expect link.frames[1].size < page.size and link.deliver(copy link.frames[1]) == page.bytes
}
