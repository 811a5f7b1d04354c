// An offered packet waits for the report that would shrink it, and for no longer.

import nevertwice { Span, WaitingRoom }
import ./helpers { Link, Sent, a, b, c, noise }

const room = WaitingRoom { size: 1 << 20, max_wait: 2000 }

fn Link.offer(edit self, flow: Int, packet: [u8], now: Int = 0) -> List<Sent> {
  frames = @sender.offer(packet, flow, now)
  @decode(frames)
}

fn Link.collect(edit self, now: Int = 0) -> List<Sent> {
  frames = @sender.collect(now)
  @decode(frames)
}

test "later copies wait for a report, and then go short" {
  var link = Link.new(waiting_room: room)
  expect link.offer(1, a) == [:full(a, 0)]
  for flow in [2, 3] { expect link.offer(flow, a, now: 10).is_empty() }
  expect link.sender.waiting_count() == 2 and link.sender.next_due() == 2010
  expect link.receiver.gaps().is_empty()

  link.report()
  expect link.collect(600) == [:short(a, 1000), :short(a, 2000)]
  expect link.sender.waiting_count() == 0 and link.sender.next_due() is none
  expect link.offer(4, a) == [:short(a, 3000)]
}

test "a flow stays in order, and other flows go ahead of it" {
  var link = Link.new(waiting_room: room)
  _ = link.offer(1, a)
  for packet in [a, b, []] { expect link.offer(2, packet).is_empty() }
  expect link.offer(3, c) == [:full(c, 1000)]
  expect link.offer(1, a) == [:full(a, 2000)]
  link.report()
  expect link.collect() == [:short(a, 3000), :full(b, 4000), :full([], 5000)]
}

test "if the first copy was lost, one more goes in full and the rest wait for that" {
  var link = Link.new(waiting_room: room)
  _lost = link.sender.offer(a, 1, 0)
  for flow in 2..=4 { expect link.offer(flow, a).is_empty() }
  link.deliver([])
  gap = Span { start: 0, end: 1000 }
  expect link.receiver.gaps() == [gap]

  link.report()
  expect link.collect() == [:full(a, 1000)]
  link.report()
  expect link.collect() == [:short(a, 2000), :short(a, 3000)]
  expect link.receiver.gaps() == [gap]
  answer = link.request(gap)
  expect link.decode(answer) == [:full(a, 0)]
}

test "with no report, each packet leaves when it's due" {
  var link = Link.new(waiting_room: room)
  _ = link.offer(1, a)
  for (flow, packet, now) in [(2, a, 10), (3, a, 20), (2, b, 500)] {
    expect link.offer(flow, packet, now).is_empty()
  }

  expect link.collect(2009).is_empty()
  expect link.collect(2010) == [:full(a, 1000), :full(b, 2000)]
  expect link.offer(4, a, now: 5).is_empty()
  expect link.offer(5, c, now: 2020) == [:full(a, 3000), :full(c, 4000)]
  expect link.sender.waiting_count() == 1 and link.sender.next_due() == 4010
  rest = link.sender.empty_room()
  expect link.decode(rest) == [:full(a, 5000)]
}

test "a full room lets its oldest go, and a packet that's too large only takes its own flow's" {
  var link = Link.new(waiting_room: WaitingRoom { ..room, size: 2032 })
  _ = link.offer(1, a)
  for flow in [2, 3] { expect link.offer(flow, a, now: flow).is_empty() }
  expect link.offer(4, a, now: 4) == [:full(a, 1000)]
  large = noise(4, 3000)
  expect link.offer(4, large) == [:full(a, 2000), :full(large, 3000)]
  expect link.sender.waiting_count() == 1 and link.sender.next_due() == 2003
}

test "with a size or a longest wait of 0, nothing waits" {
  (size, max_wait) = each((0, 2000), (1 << 20, 0))
  var link = Link.new(waiting_room: WaitingRoom { size, max_wait })
  for flow in 0..3 { expect link.offer(flow, a) == [:full(a, 1000 * flow)] }
}

test "encoded bytes are another flow's, and neither encoding nor a request releases anything" {
  var link = Link.new(waiting_room: room)
  _ = link.offer(1, a)
  link.deliver(a)
  expect link.offer(1, a).is_empty()

  link.report()
  link.deliver(b)
  expect link.request(Span { start: 0, end: 9000 }).size == 3
  expect link.collect() == [:short(a, 3000)]
}

test "a report that doesn't cover the first copy neither ends a wait nor extends it" {
  var link = Link.new(waiting_room: room)
  _ = link.offer(1, b)
  _on_its_way = link.sender.offer(a, 1, 0)
  expect link.offer(2, a).is_empty()
  link.report()
  expect link.collect(1999).is_empty()
  expect link.collect(2000) == [:full(a, 2000)]
}

test "if the first copy was lost and a second has already left, the rest wait for that" {
  var link = Link.new(waiting_room: room)
  _lost = link.sender.offer(a, 1, 0)
  link.deliver([])
  _ = link.offer(2, a) + link.offer(3, a, now: 1000)
  second = link.sender.collect(2000)
  link.report()
  expect link.collect().is_empty()

  expect link.decode(second) == [:full(a, 1000)]
  link.report()
  expect link.collect() == [:short(a, 2000)]
}

test "a packet stops waiting once the copy has been overwritten" {
  var link = Link.new(history_size: 1024, waiting_room: room)
  _ = link.offer(1, a)
  expect link.offer(2, a).is_empty()
  expect link.offer(3, b[..100]) == [:full(b[..100], 1000)]
  expect link.offer(3, c) == [:full(c, 1100), :full(a, 2100)]
}

test "a packet that's too large for the history doesn't wait" {
  var link = Link.new(history_size: 1024, waiting_room: room)
  _ = link.offer(1, a)
  expect link.offer(2, a + a) == [:full(a + a, 1000)]
}
