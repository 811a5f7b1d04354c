// Runs the built package at full size: many laps of a large history, and packets as large as it.

import nevertwice { Receiver, Sender, WaitingRoom, header_size }
import random

const history_size = 1 << 24

// Returns how many bytes the packet took on the line.
fn carry(edit sender: Sender, edit receiver: Receiver, packet: [u8]) -> Int {
  frame = sender.encode(packet)
  if frame.size > packet.size + header_size { panic("a packet grew by more than the header") }
  if receiver.decode(frame) != packet { panic("a packet was changed") }
  frame.size
}

// Asks for the oldest gap until there's none, and expects so many packets to come, in order.
// Returns how many bytes the answers took on the line.
fn fill_gaps(
  edit sender: Sender,
  edit receiver: Receiver,
  count: Int,
  nth_packet: fn(Int) -> List<u8>,
) -> ignorable Int {
  var delivered = 0, carried = 0
  while receiver.gaps().first() is some(gap) {
    answer = sender.handle_feedback(receiver.request(gap))
    if answer.is_empty() { panic("a gap can't be filled") }
    if answer.sum(frame => frame.size) > 65_536 { panic("an answer is too long") }
    for frame in answer {
      if receiver.decode(frame) != nth_packet(delivered) { panic("a packet was changed") }
      carried += frame.size
      delivered += 1
    }
  }

  if delivered != count { panic("a packet never arrived") }
  carried
}

// Loses so many packets of one size, and then asks for the gap until they have all come.
fn recover_from_outage(count: Int, size: Size) {
  var sender = Sender.new(1, history_size), receiver = Receiver.new(history_size)
  for n in 0..count { _ = sender.encode(List.filled(size, u8.wrap(n))) }
  _ = receiver.decode(sender.encode([]))

  fill_gaps(edit sender, edit receiver, count, n => List.filled(size, u8.wrap(n)))
}

// Loses as many copies of a confirmed packet as the history has room for, and then asks for them.
fn recover_repeats(packet: [u8]) {
  var sender = Sender.new(1, history_size), receiver = Receiver.new(history_size)

  // This puts one of the copies across the ring's seam.
  _ = carry(edit sender, edit receiver, List.filled(1001, u8(0)))
  _ = carry(edit sender, edit receiver, packet)
  _ = sender.handle_feedback(receiver.report())
  copies = history_size / packet.size - 1
  var first = 0
  for _ in 0..copies { first += sender.encode(packet).size }
  _ = receiver.decode(sender.encode([]))

  again = fill_gaps(edit sender, edit receiver, copies, _ => copy packet)
  Console.print("{copies} lost repeats of {packet.size} bytes took {first}, and then {again}")
  if again > first { panic("the answers are longer than the first frames") }
}

// No report comes while so many flows offer one packet, so each pushes one out once the room is
// full. Returns the time for each offer.
fn crowd_the_room(packet: [u8], room_size: Size, places: Int, flows: Int) -> Duration {
  var sender = Sender.new(1, history_size, WaitingRoom { size: room_size, max_wait: 2000 })
  var receiver = Receiver.new(history_size)
  start = Clock.monotonic()
  for flow in 0..=flows {
    frames = sender.offer(packet, flow, 0)
    if frames.size != Int(flow == 0 or flow > places) { panic("{flow} got {frames.size} frames") }
    for frame in frames {
      if receiver.decode(frame) != packet { panic("a packet was changed") }
    }
  }

  time = Clock.monotonic() - start
  Console.print("{flows} offers of {packet.size} bytes, with {places} waiting, took {time.ms()} ms")
  time / flows
}

fn wait_for_report(packet: [u8]) {
  var sender = Sender.new(1, history_size, WaitingRoom { size: packet.size + 16, max_wait: 2000 })
  var receiver = Receiver.new(history_size)
  _ = receiver.decode(sender.offer(packet, 1, 0)[0])
  if not sender.offer(packet, 2, 0).is_empty() { panic("a large packet didn't wait") }
  _ = sender.handle_feedback(receiver.report())
  [frame] = sender.collect(0) else panic("a large packet didn't leave")
  if frame.size > 100 or receiver.decode(frame) != packet { panic("it waited for nothing") }
}

fn main() {
  var rng = random.new(1)
  var sender = Sender.new(1, history_size)
  var receiver = Receiver.new(history_size)

  // Thirty pupils fetch each page, and one packet in fifty is lost for good.
  var fetched = 0, carried = 0, count = 0
  for _ in 0..8 {
    page = rng.bytes(1 << 20)
    for pupil in 0..30 {
      for packet in page.chunks(1460 - 7 * pupil) {
        fetched += packet.size
        carried += if rng.chance(0.02) {
          sender.encode(packet).size
        } else {
          carry(edit sender, edit receiver, packet)
        }

        count += 1
        if count % 64 == 0 { _ = sender.handle_feedback(receiver.report()) }
      }
    }
  }

  Console.print("{fetched.with_commas()} bytes took {carried.with_commas()}")

  // The first copies are a thirtieth of it, and a header and a reference are 2% of a packet.
  if carried > fetched * 6 / 100 { panic("too little was saved") }

  // A comparison that started again at each anchor would take hours on the runs.
  runs = List.filled_by(history_size, i => u8(i >> 16))
  for packet in [rng.bytes(history_size), runs] {
    _ = carry(edit sender, edit receiver, packet)
    _ = sender.handle_feedback(receiver.report())
    again = carry(edit sender, edit receiver, packet)
    Console.print("{packet.size.with_commas()} bytes in one packet took {again} the second time")
    if again > 100 { panic("a large packet was sent twice") }
    wait_for_report(packet)
  }

  _ = carry(edit sender, edit receiver, rng.bytes(3 * history_size))

  // Judging every waiting packet at each offer would take hundreds of times as long.
  few = crowd_the_room(rng.bytes(1000), 2032, places: 2, flows: 40_000)
  many = crowd_the_room(rng.bytes(1000), 1 << 20, places: 1032, flows: 200_000)
  most = crowd_the_room(rng.bytes(48), 1 << 22, places: 65_536, flows: 200_000)
  if max(many, most) > few * 20 { panic("a full room is too slow") }

  recover_from_outage(10_000, 1460)
  recover_from_outage(history_size, 1)
  for size in [32, 1460, history_size / 2] { recover_repeats(rng.bytes(size)) }
}
