// A lost packet goes again about as briefly as it first went.

import nevertwice { HistorySize, Receiver, Span, WaitingRoom }
import random
import ./helpers { Link, Sent, a, b, noise, position_of }

// Returns a link that has delivered and reported A.
fn link_after_a(history_size: HistorySize = 1 << 24, receiver_size: HistorySize? = none) -> Link {
  var link = Link.new(history_size, receiver_size)
  link.deliver(a)
  link.report()
  link
}

fn Link.fill_first_gap(edit self) -> List<Sent> {
  frames = @request_first_gap()
  @decode(frames)
}

test "a lost repeat goes again short, at its own position, and adds nothing to the stream" {
  var link = link_after_a()
  late = link.leave_gap([a])[0]
  expect link.receiver.gaps() == [Span { start: 1000, end: 2000 }]
  expect link.fill_first_gap() == [:short(a, 1000)]
  expect link.receiver.gaps().is_empty()
  expect link.receiver.decode(late) fails :duplicate
  expect position_of(link.sender.encode(b)) == 2000
}

test "it's short however often its answer is lost" {
  var link = link_after_a()
  link.leave_gap([a])
  for _ in 0..2 {
    expect link.request_first_gap() is [frame] and frame.size <= 40
  }

  expect link.fill_first_gap() == [:short(a, 1000)]
}

test "each packet of an answer is as short as it first was" {
  var link = link_after_a()
  mixed = concat([a[..500], noise(3, 100), a[500..]])
  link.leave_gap([a, b, mixed])
  expect link.receiver.gaps() == [Span { start: 1000, end: 4100 }]

  answer = link.request_first_gap()
  expect answer.size == 3 and link.decode(answer[..2]) == [:short(a, 1000), :full(b, 2000)]
  expect answer[2].size <= 150 and position_of(answer[2]) == 3000
  expect link.receiver.decode(answer[2]) == mixed
}

test "the limit counts the frames as they're sent, and an answer has as many as fit" {
  (count, max_answers) = each((100, 1), (5000, 4))
  var link = link_after_a(), sent = List<Sent>(), answers = 0, space_left = 0
  link.leave_gap(List.filled(count, a))
  while not link.receiver.gaps().is_empty() {
    answer = link.request_first_gap()
    answers += 1
    expect answers <= max_answers and answer[0].size > space_left
    space_left = 65_536 - answer.sum(frame => frame.size)
    sent += link.decode(answer)
  }

  expect sent == List.filled_by(count, n => Sent.short(a, 1000 * (n + 1)))
}

test "a short frame may fill an answer to its last byte" {
  over = each(0, 1)
  var link = link_after_a()
  first = link.leave_gap([noise(3, 65_536 - 16 - 26 + over), a])
  expect first[1].size == 26 and link.request_first_gap() == first[..2 - over]
}

test "it's still short after 5,000 more packets and two reports" {
  var link = link_after_a()
  link.leave_gap([a])
  link.report()
  for n in 0..5000 { link.deliver(noise(3 + n, 1000)) }
  link.report()
  expect link.fill_first_gap() == [:short(a, 1000)]
}

test "a packet that waited in the room goes again short" {
  var link = Link.new(waiting_room: WaitingRoom { size: 1 << 20, max_wait: 2000 })
  first = link.sender.offer(a, 1, 0)
  expect link.sender.offer(a, 2, 0).is_empty()

  expect link.decode(first) == [:full(a, 0)]
  link.report()
  expect link.sender.collect(600).size == 1
  link.deliver([])
  expect link.receiver.gaps() == [Span { start: 1000, end: 2000 }]
  expect link.fill_first_gap() == [:short(a, 1000)]
}

test "so does one whose source is behind more gaps than a report lists" {
  var link = link_after_a()
  for _ in 0..500 {
    link.leave_gap([a])
    link.deliver("hola")
    link.report()
  }

  for gap in link.receiver.gaps().reversed() {
    answer = link.request(gap)
    expect link.decode(answer) == [:short(a, gap.start)]
  }
}

test "a whole history of small repeats goes again as short, across the ring's seam" {
  (phrase_size, phrases) = each((32, 1), (48, 1), (70, 20))
  var rng = random.new(3), link = link_after_a(1 << 16)
  for _ in 0..150 { link.deliver(a) }
  book = List.filled_by(20, _ => rng.bytes(phrase_size))
  for phrase in book { link.deliver(phrase) }
  link.report()

  packets = List.filled_by(63_000 / (phrase_size * phrases), _ => {
    List.filled_by(phrases, _ => book[rng.below(book.size)]).flatten()
  })

  first = link.leave_gap(packets)
  expect first.sum(frame => frame.size) < 50_000
  answer = link.request_first_gap()
  expect answer.map(frame => link.receiver.decode(frame)) == packets
  expect answer.map(frame => frame.size) == first.map(frame => frame.size)
}

test "a packet goes in full once its source has left either history" {
  (sender_size, receiver_size) = each((4096, 1 << 16), (1 << 16, 4096))
  (later, expected) = each((2096, Sent.short(a, 1000)), (3096, Sent.full(a, 1000)))
  var link = link_after_a(sender_size, receiver_size)
  link.leave_gap([a])
  request = link.receiver.request(link.receiver.gaps()[0])
  link.deliver(noise(3, later))
  answer = link.sender.handle_feedback(request)
  expect link.decode(answer) == [expected]
}

test "an answer that comes too late for its source is refused, and the next is in full" {
  var link = link_after_a(4096)
  link.leave_gap([a])
  late = link.request_first_gap()[0]
  link.deliver(noise(3, 3096))
  expect link.receiver.decode(late) fails :needs_literal(_, :overwritten)
  expect link.fill_first_gap() == [:full(a, 1000)]
}

test "a restarted receiver gets a lost packet at its first request, with no report" {
  var link = link_after_a()
  link.receiver = Receiver.new(each(1024, 1 << 16))
  link.deliver([])
  link.leave_gap([a])
  expect link.fill_first_gap() == [:full(a, 1000)]
}

test "it takes two if a late frame hides what that receiver has missed" {
  var link = link_after_a()
  late = link.sender.encode("tarde")
  link.deliver(b)
  link.report()

  link.receiver = Receiver.new(1 << 16)
  link.deliver([])
  _ = link.receiver.decode(late)
  link.leave_gap([b])
  expect link.fill_first_gap() fails :needs_literal(_, :missing)
  expect link.fill_first_gap() == [:full(b, 2005)]
}

test "a refused packet goes in full, and a later one in the same gap goes short" {
  var link = link_after_a()
  link.receiver = Receiver.new(1 << 16)
  link.deliver(b)
  expect link.receiver.decode(link.sender.encode(a)) fails :needs_literal(_, :missing)
  link.report()
  link.leave_gap([b])
  expect link.fill_first_gap() == [:full(a, 2000), :short(b, 3000)]
}
