// Compares the waiting room with a plain model, which judges every packet again at every step.

import nevertwice { Receiver, Sender, WaitingRoom }
import random

data Offer { flow: Int, packet: List<u8>, due: Int }
data Sent { flow: Int?, packet: List<u8> }

// Any two packets here are equal or have nothing in common. Frames are late, but never lost.
type Model {
  limits: WaitingRoom,
  now: Int = Int.min_value(),
  waiting: List<Offer> = [],
  sent: List<Sent> = [],
  // How many of those a report has covered.
  reported: Int = 0,
}

fn Model.could_shrink(self, offer: Offer) -> Bool {
  offer.packet.size >= 32
    and not @sent[..@reported].any(sent => sent.packet == offer.packet)
    and @sent[@reported..].any(sent => sent.packet == offer.packet and sent.flow != offer.flow)
}

fn Model.send(edit self, at: Int) {
  offer = @waiting.remove(at)
  @sent.push(Sent { flow: offer.flow, packet: offer.packet })
}

fn Model.is_too_large(self, offer: Offer) -> Bool { offer.packet.size + 16 > @limits.size }

fn Model.leaves(self, at: Int) -> Bool {
  offer = @waiting[at]
  offer.due <= @now
    or @waiting.any(other => other.flow == offer.flow and @is_too_large(other))
    or not (@waiting[..at].any(earlier => earlier.flow == offer.flow) or @could_shrink(offer))
}

fn Model.send_all_that_leave(edit self) {
  var at = 0
  while at < @waiting.size {
    if @leaves(at) { @send(at) } else { at += 1 }
  }
}

fn Model.collect(edit self, now: Int) {
  @now = max(@now, now)
  @send_all_that_leave()
  while @waiting.sum(offer => offer.packet.size + 16) > @limits.size { @send(0) }
  @send_all_that_leave()
}

fn Model.offer(edit self, packet: [u8], flow: Int, now: Int) {
  @waiting.push(Offer { flow, packet, due: max(@now, now) + @limits.max_wait })
  @collect(now)
}

test "the same packets leave at each step, in the same order" (seed: u64) {
  set_time_limit(120s)
  var rng = random.new(seed)
  limits = WaitingRoom { size: [0, 216, 432, 700, 5000][rng.below(5)], max_wait: 20 * rng.below(6) }
  var sender = Sender.new(1, 1 << 17, limits), receiver = Receiver.new(1 << 17)
  var model = Model { limits }, frames = List<List<u8>>(), arrived = 0
  var packets = [0, 10, 200, 200, 300, 800].map(size => rng.bytes(size))
  for step in 0..150 {
    (which, flow, now) = (rng.below(packets.size), rng.below(4), 3 * step - rng.below(20))
    match rng.below(40) {
      0..=21 => {
        frames.append(sender.offer(packets[which], flow, now))
        model.offer(packets[which], flow, now)
      }
      22..=24 => {
        frames.append(sender.collect(now))
        model.collect(now)
      }
      25..=26 => {
        frames.push(sender.encode(packets[which]))
        model.sent.push(Sent { flow: none, packet: packets[which] })
      }
      27 => {
        frames.append(sender.empty_room())
        while not model.waiting.is_empty() { model.send(0) }
      }
      28..=30 => {
        for _ in 0..rng.below(frames.size - arrived + 1) {
          expect receiver.decode(frames[arrived]) == model.sent[arrived].packet
          arrived += 1
        }

        expect sender.handle_feedback(receiver.report()).is_empty()
        model.reported = arrived
      }
      else => packets[which] = rng.bytes(packets[which].size)
    }

    expect frames.size == model.sent.size and sender.waiting_count() == model.waiting.size
    expect sender.next_due() == model.waiting.first()?.due
  }

  for at in arrived..frames.size { expect receiver.decode(frames[at]) == model.sent[at].packet }
}

test "a lone flow, or any flow with no room, gets the frames that `encode` gives" (
  seed: u64,
  is_alone: Bool,
) {
  set_time_limit(120s)
  var rng = random.new(seed)
  limits = WaitingRoom { size: if is_alone { 5000 } else { 0 }, max_wait: 2000 }
  var offering = Sender.new(1, 4096, limits), encoding = Sender.new(1, 4096)
  var receiver = Receiver.new(4096)
  page = rng.bytes(1500)
  for _ in 0..60 {
    packet = page[rng.below(page.size)..].first_items(rng.below(600))
    frame = encoding.encode(packet)
    expect offering.offer(packet, if is_alone { 7 } else { rng.below(3) }, 0) == [frame]
    if rng.chance(0.8) { expect receiver.decode(frame) == packet }
    if rng.chance(0.2) {
      _ = offering.handle_feedback(receiver.report()) + encoding.handle_feedback(receiver.report())
    }
  }
}
