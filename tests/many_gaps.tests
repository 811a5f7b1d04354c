// Asking for the gaps brings every lost packet, however close the receiver is to forgetting some.

import nevertwice { Receiver, Span }
import random
import ./helpers { Link, a, b, c, noise, position_of }

// The packets that have still to come, by position.
type Owed = Map<Int, List<u8>>

fn Link.lose_and_owe(edit self, packet: [u8], edit owed: Owed) {
  owed[position_of(@lose(packet))] = packet
}

// Makes all the requests before any answer arrives, and skips any frame that fails. Each of the
// others has to deliver a packet that's owed. Returns the frames.
fn Link.fill(edit self, gaps: [Span], edit owed: Owed) -> ignorable List<List<u8>> {
  frames = gaps.flat_map(gap => @request(gap))
  for frame in frames {
    packet = @receiver.decode(frame) catch _ { continue }
    expect owed.swap_remove(position_of(frame)) == packet
  }

  frames
}

fn Link.fill_oldest_first(edit self, edit owed: Owed) {
  while @receiver.gaps().first() is some(gap) { @fill([gap], edit owed) }
}

test "a restarted receiver with 4,093 gaps gets all of its lost packets" {
  set_time_limit(120s)
  var link = Link.new(), owed = Owed()
  late = link.sender.encode("tarde")
  link.deliver(a)
  link.report()
  link.receiver = Receiver.new(1 << 24)
  link.deliver([])
  _ = link.receiver.decode(late)
  for n in 0..10 {
    link.lose_and_owe(a, edit owed)
    link.lose_and_owe(noise(4 + n, 1000), edit owed)
  }

  link.deliver("x")
  for _ in 0..4092 {
    link.lose_and_owe("l", edit owed)
    link.deliver("x")
  }

  gaps = link.receiver.gaps()
  expect gaps.size == 4093 and gaps[0] == Span { start: 1005, end: 21_005 }
  expect owed.size == 4112
  link.fill_oldest_first(edit owed)
  expect owed.size == 0
}

test "so does one that has no room for another span" {
  set_time_limit(120s)
  var link = Link.new(), owed = Owed()
  frames = [a, b, c].map(packet => link.deliver(packet))
  link.report()
  link.receiver = Receiver.new(1 << 24)
  link.deliver([])
  _ = link.receiver.decode(frames[1])
  link.lose_and_owe(c, edit owed)
  for n in 0..10 {
    link.lose_and_owe(noise(4 + n, 1000), edit owed)
    link.lose_and_owe(c, edit owed)
  }

  for _ in 0..4095 {
    link.deliver("x")
    link.lose_and_owe("y", edit owed)
  }

  // No later frame has shown that the last one was lost.
  link.fill_oldest_first(edit owed)
  expect owed.keys() == [24_000 + 2 * 4095 - 1]
}

// Which gaps a caller asks for at a time.
type Habit = oldest | newest | all_at_once

test "however a restarted receiver asks for its gaps, each lost packet comes once" (seed: u64) {
  set_time_limit(120s)
  var rng = random.new(seed), link = Link.new(1 << 18), owed = Owed()
  late = link.deliver("tarde")
  link.deliver(a)
  link.report()

  // The sender counts on A, which may be in a gap or before the first.
  link.receiver = Receiver.new(1 << 18)
  if rng.chance(0.5) { link.deliver([]) } else { owed[5] = a }
  _ = link.receiver.decode(late)

  // Refusals could split these gaps into far more spans than the short ones leave room for.
  var long_until = 0
  for _ in 0..1 + rng.below(5) {
    for _ in 0..rng.below(100) {
      link.lose_and_owe(if rng.chance(0.5) { a[..64] } else { b[..5] }, edit owed)
    }

    long_until = position_of(link.deliver("x"))
  }

  for _ in link.receiver.gaps().size + rng.below(1 << rng.below(7))..4095 {
    link.lose_and_owe("l", edit owed)
    link.deliver("x")
  }

  habit = Habit.all[rng.below(Habit.all.size)]
  loop {
    var gaps = link.receiver.gaps().filter(gap => gap.end <= long_until)
    if gaps.is_empty() { break }
    match habit {
      :oldest => gaps.truncate(1)
      :newest => gaps.remove_range(0, gaps.size - 1)
      :all_at_once => rng.shuffle(edit gaps)
    }

    link.fill(gaps, edit owed)
  }

  link.fill(link.receiver.gaps(), edit owed)
  expect owed.size == 0
}

test "long gaps that are requested together can't overflow a receiver that has few spans" {
  set_time_limit(120s)
  var link = Link.new(), owed = Owed()
  late = link.deliver("tarde")
  link.deliver(a)
  link.report()
  link.receiver = Receiver.new(1 << 24)
  link.deliver([])
  _ = link.receiver.decode(late)
  for _ in 0..5 {
    for _ in 0..1200 {
      link.lose_and_owe(a[..64], edit owed)
      link.lose_and_owe("l", edit owed)
    }

    link.deliver("x")
  }

  while not link.receiver.gaps().is_empty() { link.fill(link.receiver.gaps(), edit owed) }
  expect owed.size == 0
}

test "with no restart, lost repeats still go again short when there are many gaps" {
  set_time_limit(120s)
  var link = Link.new(), owed = Owed()
  link.deliver(a)
  link.lose_and_owe("l", edit owed)
  link.deliver(b)
  link.report()

  // Only A is in the receiver's earliest span.
  (packet, gaps, copies) =
    each((a, 4000, 3), (a, 3, 2000), (b, 4000, 1), (b, 1000, 4), (b, 2, 2000))
  for _ in 0..gaps {
    for _ in 0..copies { link.lose_and_owe(packet, edit owed) }
    link.deliver("x")
  }

  expect link.fill(link.receiver.gaps().reversed(), edit owed).all(frame => frame.size <= 40)
  expect owed.size == 0
}

test "a lost repeat goes again in full once the receiver has all 4,096 spans" {
  set_time_limit(120s)
  (losses, frame_size) = each((4094, 25), (4095, 1016))
  var link = Link.new()
  link.deliver(a)
  link.report()
  for _ in 0..losses {
    link.lose(a)
    link.deliver("x")
  }

  expect link.receiver.gaps()[0] == Span { start: 1000, end: 2000 }
  answer = link.request_first_gap()
  expect answer.size == 1 and answer[0].size == frame_size
  expect link.receiver.decode(answer[0]) == a
}
