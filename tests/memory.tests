// Neither end's memory grows with the traffic. This weighs each end whole, so it also covers any
// field that's added later.

import bytes
import nevertwice { Receiver, Sender, Span, WaitingRoom }
import random { Rng }
import sim

const history_size = 1 << 14

// What the two finders reserve: 2,048 anchors of 40 bytes each.
const batch_room = 2 * 2048 * 40

// Each kind of traffic leans on another part of the sender.
type Traffic =
  | noise    // Every anchor is new, so it fills the indexes.
  | tiny     // There are too many packets to list, and too many losses to remember.
  | popular  // Trails are followed, and their anchors are added without being looked up.
  | phrases  // Most anchors are leads.
  | huge     // A packet has many batches of anchors, and is larger than the history.

fn next_packet(traffic: Traffic, page: [u8], n: Int, edit rng: Rng) -> List<u8> {
  match traffic {
    :noise => rng.bytes(1460)
    :tiny => rng.bytes(1)
    :popular => copy page[n % 4 * 1400..][..1400]
    :phrases => List.filled_by(20, _ => copy page[rng.below(600)..][..70]).flatten()
    :huge => page.repeat(20)
  }
}

fn weight<T: Owned>(end: T) -> Int { bytes.memory_size(end) else panic("it can't be weighed") }

test "after many laps of the history, each end weighs what it did, apart from its spans" {
  set_time_limit(120s)
  (traffic, packets) = each(
    (Traffic.noise, 600),
    (Traffic.tiny, 40_000),
    (Traffic.popular, 600),
    (Traffic.phrases, 600),
    (Traffic.huge, 10),
  )

  var rng = random.new(1)
  var sender = Sender.new(1, history_size), receiver = Receiver.new(history_size)
  (new_sender, new_receiver) = (weight(sender), weight(receiver))
  page = rng.bytes(5600)

  // Only the tiny packets are lost, which fills each end's set with its 4,096 spans of 16 bytes.
  // Otherwise it has one, and the smallest list has room for four.
  spans = 16 * if traffic == :tiny { 4096 } else { 4 }
  for n in 0..packets {
    packet = next_packet(traffic, page, n, edit rng)
    frame = sender.encode(packet)
    if traffic != :tiny or n % 2 == 1 { expect receiver.decode(frame) == packet }
    if traffic != :tiny or n % 1000 == 1 {
      _ = sender.handle_feedback(receiver.report(max_gaps: 4096))
      expect weight(receiver) <= new_receiver + spans
      expect weight(sender) <= new_sender + spans + batch_room
    }
  }

  // A short packet leaves next to nothing in the batches, so even a byte for each packet would
  // show.
  _ = sender.encode(rng.bytes(64))
  expect weight(sender) <= new_sender + spans + 300
}

test "a new end weighs what README.md says" {
  size = each(1 << 10, 1 << 16, 1 << 22)
  expect weight(Sender.new(1, size)) <= size * 155 / 100 + 400_000
  expect weight(Receiver.new(size)) <= size + 1000
}

test "a room's memory is in proportion to its size, however many flows there are" {
  set_time_limit(120s)
  room = WaitingRoom { size: each(2032, 1 << 15), max_wait: 2000 }
  var rng = random.new(1), sender = Sender.new(1, history_size, room)
  new_sender = weight(sender)

  // The smallest packets weigh most for their size. An empty one can only wait behind another.
  (size, empties) = each((1000, 0), (32, 0), (32, 5))
  packet = rng.bytes(size)
  for flow in 0..10_000 {
    _ = sender.offer(packet, flow, 0)
    for _ in 0..empties { _ = sender.offer([], flow, 0) }
    if flow % 500 == 1 {
      expect sender.waiting_count() > 0
      expect weight(sender) <= new_sender + 10 * room.size + 70_000
    }
  }
}

test "an answer takes memory for its own frames, and none for the packets that it leaves out" {
  var sender = Sender.new(1, 1 << 20), receiver = Receiver.new(1 << 20)
  (count, size) = each((20_000, 1), (300, 1460), (1, 500_000))
  _ = receiver.decode(sender.encode("hola"))
  for _ in 0..count { _ = sender.encode(List.filled(size, u8(0))) }

  request = receiver.request(Span { start: 0, end: 1 << 20 })
  var answer = List<List<u8>>()
  allocated = sim.bytes_allocated(() => { answer = sender.handle_feedback(request) })
  expect allocated <= 1000 + 8 * min(answer.sum(frame => frame.size), 65_536)
}

test "nor for a large packet that goes short, or that has many references and is left out" {
  set_time_limit(120s)
  var rng = random.new(1), sender = Sender.new(1, 1 << 20), receiver = Receiver.new(1 << 20)
  page = rng.bytes(300_000)

  // With the padding, the lost packets lie across the ring's seam.
  padding = List.filled(each(0, 600_000), u8(0))
  for packet in [padding, page] { _ = receiver.decode(sender.encode(packet)) }
  _ = sender.handle_feedback(receiver.report())

  phrases = page.chunks(100).map(phrase => concat([phrase, rng.bytes(30)])).flatten()
  greeting_first: List<List<u8>> = ["hola".bytes, phrases]
  (packets, count) = each(
    (List.filled(1, page), 1),
    (page.chunks(1000).map(part => copy part), 300),
    (greeting_first, 1),
  )

  for packet in packets { _ = sender.encode(packet) }
  request = receiver.request(Span { start: padding.size + page.size, end: 1 << 21 })
  var answer = List<List<u8>>()
  allocated = sim.bytes_allocated(() => { answer = sender.handle_feedback(request) })
  expect answer.size == count and answer.all(frame => frame.size <= 40)
  expect allocated <= 1000 + 8 * answer.sum(frame => frame.size)
}
