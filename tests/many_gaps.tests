// Asking for the gaps brings every lost packet, however close the receiver is to forgetting some.

import nevertwice { HistorySize, Receiver, Sender, Span }
import random

const a = noise(1, 1000)
const b = noise(2, 1000)
const c = noise(3, 1000)

fn noise(seed: Int, size: Size) -> List<u8> {
  var rng = random.new(seed)
  rng.bytes(size)
}

fn position_of(frame: [u8]) -> Int { Int(frame.load_le64(4) >> 8) }

unique type Link {
  history_size: HistorySize,
  sender: Sender,
  receiver: Receiver,
  // The packets that have still to come, by position.
  lost: Map<Int, List<u8>> = Map(),
}

fn Link.new(history_size: HistorySize = 1 << 24) -> Link {
  Link { history_size, sender: Sender.new(1, history_size), receiver: Receiver.new(history_size) }
}

// Returns the packet's frame.
fn Link.deliver(edit self, packet: [u8]) -> ignorable List<u8> {
  frame = @sender.encode(packet)
  expect @receiver.decode(frame) == packet
  frame
}

fn Link.lose(edit self, packet: [u8]) {
  position = position_of(@sender.encode(packet))
  @lost[position] = packet
}

fn Link.report(edit self) { _ = @sender.handle_feedback(@receiver.report()) }

fn Link.restart(edit self) { @receiver = Receiver.new(@history_size) }

// Makes all the requests before any answer arrives, and skips any frame that fails. Returns the
// frames.
fn Link.ask(edit self, gaps: [Span]) -> ignorable List<List<u8>> {
  frames = gaps.flat_map(gap => @sender.handle_feedback(@receiver.request(gap)))
  for frame in frames {
    packet = @receiver.decode(frame) catch _ { continue }
    expect @lost.swap_remove(position_of(frame)) == packet
  }

  frames
}

fn Link.fill_gaps(edit self) {
  while @receiver.gaps().first() is some(gap) { @ask([gap]) }
}

test "a restarted receiver with 4,093 gaps gets all of its lost packets" {
  set_time_limit(120s)
  var link = Link.new()
  late = link.sender.encode("tarde")
  link.deliver(a)
  link.report()
  link.restart()
  link.deliver([])
  _ = link.receiver.decode(late)
  for n in 0..10 {
    link.lose(a)
    link.lose(noise(4 + n, 1000))
  }

  link.deliver("x")
  for _ in 0..4092 {
    link.lose("l")
    link.deliver("x")
  }

  gaps = link.receiver.gaps()
  expect gaps.size == 4093 and gaps[0] == Span { start: 1005, end: 21_005 }
  expect link.lost.size == 4112
  link.fill_gaps()
  expect link.lost.size == 0
}

test "so does one that has no room for another span" {
  set_time_limit(120s)
  var link = Link.new()
  frames = [a, b, c].map(packet => link.deliver(packet))
  link.report()
  link.restart()
  link.deliver([])
  _ = link.receiver.decode(frames[1])
  link.lose(c)
  for n in 0..10 {
    link.lose(noise(4 + n, 1000))
    link.lose(c)
  }

  for _ in 0..4095 {
    link.deliver("x")
    link.lose("y")
  }

  // No later frame has shown that the last one was lost.
  link.fill_gaps()
  expect link.lost.keys() == [24_000 + 2 * 4095 - 1]
}

// Which gaps a caller asks for at a time.
type Habit = oldest | newest | all_at_once

test "however a restarted receiver asks for its gaps, each lost packet comes once" (seed: u64) {
  set_time_limit(120s)
  var rng = random.new(seed), link = Link.new(1 << 18)
  late = link.deliver("tarde")
  link.deliver(a)
  link.report()

  // The sender counts on A, which may be in a gap or before the first.
  link.restart()
  if rng.chance(0.5) { link.deliver([]) } else { link.lost[5] = a }
  _ = link.receiver.decode(late)

  // Refusals could split these gaps into far more spans than the short ones leave room for.
  var long_until = 0
  for _ in 0..1 + rng.below(5) {
    for _ in 0..rng.below(100) {
      link.lose(if rng.chance(0.5) { a[..64] } else { b[..5] })
    }

    long_until = position_of(link.deliver("x"))
  }

  for _ in link.receiver.gaps().size + rng.below(1 << rng.below(7))..4095 {
    link.lose("l")
    link.deliver("x")
  }

  habit = Habit.all[rng.below(Habit.all.size)]
  loop {
    var gaps = link.receiver.gaps().filter(gap => gap.end <= long_until)
    if gaps.is_empty() { break }
    match habit {
      :oldest => gaps.truncate(1)
      :newest => gaps.remove_range(0, gaps.size - 1)
      :all_at_once => rng.shuffle(edit gaps)
    }

    link.ask(gaps)
  }

  link.ask(link.receiver.gaps())
  expect link.lost.size == 0
}

test "long gaps that are requested together can't overflow a receiver that has few spans" {
  set_time_limit(120s)
  var link = Link.new()
  late = link.deliver("tarde")
  link.deliver(a)
  link.report()
  link.restart()
  link.deliver([])
  _ = link.receiver.decode(late)
  for _ in 0..5 {
    for _ in 0..1200 {
      link.lose(a[..64])
      link.lose("l")
    }

    link.deliver("x")
  }

  while not link.receiver.gaps().is_empty() { link.ask(link.receiver.gaps()) }
  expect link.lost.size == 0
}

test "with no restart, lost repeats still go again short when there are many gaps" {
  set_time_limit(120s)
  var link = Link.new()
  link.deliver(a)
  link.lose("l")
  link.deliver(b)
  link.report()

  // Only A is in the receiver's earliest span.
  (packet, gaps, copies) =
    each((a, 4000, 3), (a, 3, 2000), (b, 4000, 1), (b, 1000, 4), (b, 2, 2000))
  for _ in 0..gaps {
    for _ in 0..copies { link.lose(packet) }
    link.deliver("x")
  }

  expect link.ask(link.receiver.gaps().reversed()).all(frame => frame.size <= 40)
  expect link.lost.size == 0
}
