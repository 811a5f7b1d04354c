// Times offers while large waiting packets repeat the bytes that those offers overwrite.

import nevertwice { HistorySize, Receiver, Sender, WaitingRoom }
import random

data Setup { history_size: HistorySize, half_size: Size, offers: Size, offer_size: Size }

// Thirty packets wait, each with a confirmed half and an unreported one. The confirmed half is so
// many bytes from being overwritten. Returns the time that another flow's offers then take.
fn time_offers(setup: Setup, headroom: Size) -> Duration {
  var rng = random.new(1), receiver = Receiver.new(setup.history_size)
  room = WaitingRoom { size: setup.history_size / 4, max_wait: 2000 }
  var sender = Sender.new(1, setup.history_size, room)
  (confirmed, unreported) = (rng.bytes(setup.half_size), rng.bytes(setup.half_size))
  zeros = List.filled(setup.history_size - 2 * setup.half_size - headroom, u8(0))
  for packet in confirmed.chunks(1460) { _ = receiver.decode(sender.encode(packet)) }
  for packet in zeros.chunks(1460) { _ = receiver.decode(sender.encode(packet)) }
  _ = sender.handle_feedback(receiver.report())

  if sender.offer(unreported, 0, 0).size != 1 { panic("the first copy waited") }
  joined = confirmed + unreported
  for flow in 1..=30 { _ = sender.offer(joined, flow, 0) }

  packets = List.filled_by(setup.offers, _ => rng.bytes(setup.offer_size))
  start = Clock.monotonic()
  for packet in packets {
    if sender.offer(packet, 1000, 1).size != 1 { panic("an offer didn't get just its own frame") }
  }

  time = Clock.monotonic() - start
  if sender.waiting_count() != 30 { panic("the large packets aren't all waiting") }
  time
}

fn main() {
  for setup in [
    Setup { history_size: 1 << 24, half_size: 60_000, offers: 1400, offer_size: 40 },
    Setup { history_size: 1 << 28, half_size: 1_000_000, offers: 600, offer_size: 1460 },
  ] {
    (near, far) = (time_offers(setup, 0), time_offers(setup, setup.half_size))
    Console.print("{setup.offers} offers took {near}, or {far} further from the oldest bytes")

    // The allowance is for a pause on a busy machine.
    if near > far * 4 + 250ms { panic("the offers are too slow") }
  }
}
