// Runs the built package past 4 GiB of one session, where a position no longer fits in 32 bits.
//
//   stet build slow/long_session.stet -o tmp/long_session && tmp/long_session

import nevertwice { Receiver, Sender }
import random

const history_size = 1 << 24

fn deliver(edit sender: Sender, edit receiver: Receiver, packet: [u8]) {
  if receiver.decode(sender.encode(packet)) != packet { panic("a packet was changed") }
}

fn main() {
  var rng = random.new(1)
  var sender = Sender.new(1, history_size), receiver = Receiver.new(history_size)
  total = (1 << 32) - 500
  for sent in 0..total by 1460 {
    deliver(edit sender, edit receiver, rng.bytes(min(1460, total - sent)))
    if sent % (64 * 1460) == 0 { _ = sender.handle_feedback(receiver.report()) }
  }

  across = concat([rng.bytes(484), List.filled(16, u8(0)), rng.bytes(500)])
  deliver(edit sender, edit receiver, across)
  for size in [1000, 1460, 60_000] {
    zeros = List.filled(size, u8(0))
    for packet in [rng.bytes(1000), zeros] { deliver(edit sender, edit receiver, packet) }
    _ = sender.handle_feedback(receiver.report())
    lost = sender.encode(zeros)
    deliver(edit sender, edit receiver, [])

    answer = sender.handle_feedback(receiver.request(receiver.gaps()[0]))
    [again] = answer else panic("an answer has {answer.size} frames")
    Console.print("{size} zeros took {lost.size}, and then {again.size}")
    if receiver.decode(again) != zeros { panic("a packet was changed") }
    if again.size > lost.size + 16 { panic("a packet went again much longer") }
  }
}
