import random
import ./receiver { Receiver }

fn span(start: Position, end: Position) -> Span { Span { start, end } }

// Sends a packet of ten bytes for each character, and loses those that are dashes.
fn send(edit sender: Sender, edit receiver: Receiver, fates: Str) {
  for fate in fates.bytes {
    frame = sender.encode("0123456789")
    if fate != '-' { _ = receiver.decode(frame) }
  }
}

test "a report confirms what arrived, and not the gaps" {
  var sender = Sender.new(1, 1024), receiver = Receiver.new(1024)
  send(edit sender, edit receiver, "-++-+-")
  expect sender.confirmed.spans.is_empty()
  _ = sender.handle_feedback(receiver.report())
  expect sender.confirmed.spans == [span(10, 30), span(40, 50)]
}

test "a short report leaves alone what's before the part that it lists" {
  var sender = Sender.new(1, 1024), receiver = Receiver.new(1024)
  send(edit sender, edit receiver, "+")
  _ = sender.handle_feedback(receiver.report())
  send(edit sender, edit receiver, "-+-+-+")
  _ = sender.handle_feedback(receiver.report(max_gaps: 1))
  expect sender.confirmed.spans == [span(0, 10), span(40, 50), span(60, 70)]
}

test "a restarted receiver's report takes back what was confirmed" {
  var sender = Sender.new(1, 1024), receiver = Receiver.new(1024)
  send(edit sender, edit receiver, "++")
  earlier = receiver.report()
  _ = sender.handle_feedback(earlier)

  receiver = Receiver.new(1024)
  send(edit sender, edit receiver, "+")
  _ = sender.handle_feedback(receiver.report())
  expect sender.confirmed.spans == [span(20, 30)]

  // A late copy of the old report doesn't bring it back.
  _ = sender.handle_feedback(earlier)
  expect sender.confirmed.spans == [span(20, 30)]
}

test "a report of another sender's stream confirms nothing" {
  var earlier = Sender.new(1, 1024), receiver = Receiver.new(1024)
  send(edit earlier, edit receiver, "++")

  var sender = Sender.new(2, 1024)
  _ = sender.encode("twenty different bytes")
  _ = sender.handle_feedback(receiver.report())
  expect sender.confirmed.spans.is_empty()

  var reuser = Sender.new(1, 1024)
  expect reuser.handle_feedback(receiver.report()) fails :never_sent
}

test "each end refuses its own messages" {
  var sender = Sender.new(1, 1024), receiver = Receiver.new(1024)
  frame = sender.encode("uno")
  expect sender.handle_feedback(frame) fails :damaged
  expect receiver.decode(receiver.report()) fails :damaged
}

// Moves the stream on to a position, as if by traffic with no repeats, but in much less time.
fn Sender.skip_to(edit self, position: Position) {
  @boundaries.add(span(@history.end, position))
  @history.write(position, [])
}

test "whatever a session has carried before, a lost packet goes again about as short" (seed: u64) {
  set_time_limit(120s)
  var rng = random.new(seed), sender = Sender.new(1, 1 << 14), receiver = Receiver.new(1 << 14)

  bits = each(16, 32)

  // In the second pass, positions have the same low bits as in the first.
  for laps in [1, 2] {
    sender.skip_to((laps << bits) - 1000)
    for _ in 0..12 {
      // Runs match at any distance, so a stray hint would find something.
      packet = concat([rng.bytes(20), List.filled(16 << rng.below(7), u8(0)), rng.bytes(20)])
      lost = sender.encode(packet)
      _ = receiver.decode(sender.encode([]))

      wanted = span(sender.history.end - packet.size, sender.history.end)
      again = sender.handle_feedback(receiver.request(wanted))[0]
      expect receiver.decode(again) == packet and again.size <= lost.size + 16
      _ = sender.handle_feedback(receiver.report())
    }
  }
}
