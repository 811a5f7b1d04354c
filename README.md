# nevertwice

This Stet package keeps a slow line from carrying the same bytes twice, as it would when thirty pupils fetch nearly the same pages. A `Sender` at one end replaces the runs of bytes that have already crossed with short references, and a `Receiver` at the other puts the bytes back. It doesn't matter where packets begin and end, and the line may lose, repeat, reorder or damage messages.

The package does no input or output. You carry its messages, over UDP or anything else that keeps their boundaries.

## Try it
From the folder that has this package in nevertwice/, make a program:

```sh
stet new hello tool empty
cd hello
stet add ../nevertwice school/nevertwice
```

Put this in src/main.stet:

```stet
import school/nevertwice { Receiver, Sender }

fn main() {
  // Give each new sender a random session.
  var sender = Sender.new(u32(Random.below(1 << 32)), history_size: 1 << 24)
  var receiver = Receiver.new(history_size: 1 << 24)
  page = "<p>El lago Titicaca está a 3812 metros sobre el nivel del mar.</p>".repeat(20)

  // The first copy goes in full. After a report, the second only refers to it.
  carry(sender.encode(page), edit receiver)
  round_trip(edit sender, edit receiver)
  carry(sender.encode(page), edit receiver)

  // This frame is lost, and the next round trip brings its packet.
  _lost = sender.encode("Hasta mañana.")
  round_trip(edit sender, edit receiver)
}

// Stands in for the line. A frame that fails can be skipped: if it's needed, it shows as a gap.
fn carry(frame: [u8], edit receiver: Receiver) {
  packet = receiver.decode(frame) catch _ { return }
  if not packet.is_empty() { Console.print("{packet.size} bytes took {frame.size}") }
}

fn round_trip(edit sender: Sender, edit receiver: Receiver) {
  carry(sender.encode([]), edit receiver)
  feedback = [receiver.report()] + receiver.gaps().map(gap => receiver.request(gap))
  for message in feedback {
    answer = sender.handle_feedback(message) catch _ { continue }
    for frame in answer { carry(frame, edit receiver) }
  }
}
```

`stet run` then prints:

```text
1340 bytes took 1356
1340 bytes took 25
14 bytes took 30
```

For a fuller program, run `stet run demo/main.stet` in this package's folder. Its thirty pupils fetch 5.4 MB at once over a lossy line, which carries 4.3 MB with no waiting room and 0.3 MB with one.

## How to use it
A **packet** is any bytes that you give the sender, and its **frame** is the message that crosses the line for it. The **stream** is all of one sender's packets laid end to end, and a **span** is part of it, given by byte positions. A **session** is a number that tells one sender's stream from another's, so pick a random one for each new sender.

Each end keeps the stream's latest bytes as its **history**. The receiver's **reports** confirm which of them it has, and the sender only refers to those. A **gap** is a span that the receiver is missing. It can **request** one, and the sender's **answer** is those packets' frames again.

Encode each packet as it comes, and decode each frame as it arrives. Nothing is replaced until it's reported, and nothing is sent again unasked, so **do this about once in each round trip:**
1. If the line has gone quiet, have the sender encode an empty packet, and send its frame. A loss only shows as a gap once a later frame arrives.
2. Send the receiver's report, and a request for each of its gaps.
3. Give each of those to the sender's `handle_feedback`, and send the frames that it returns.
4. If you have a waiting room, call `collect`, and send those frames too.

| Call | What it does |
|-|-|
| `sender.encode(packet)` | Returns the frame, which is at most 16 bytes (`header_size`) longer than the packet. |
| `receiver.decode(frame)` | Returns the packet. It fails with `:damaged` or `:duplicate`, or **refuses** the frame with `:needs_literal(span, cause)` if it can't follow its references. A refused packet stays in a gap, and goes in full when it's requested. |
| `receiver.report()` | Returns a report of at most 1,200 bytes, which lists the latest gaps that fit: about 290 with full-size packets. |
| `receiver.report(max_gaps)` | Lists up to that many, however long that makes it. With fewer than a round trip has, much of what arrives is never confirmed. |
| `receiver.gaps()` | Lists the gaps, oldest first. |
| `receiver.request(span)` | Returns a request for the packets that begin in the span. An answer is at most 65,536 bytes, or one frame, so a long gap takes several. |
| `sender.handle_feedback(message)` | Takes a report or a request, and returns any frames to send. It fails with `:damaged`, with `:never_sent` if a report ends or a request begins past the stream's end, or with `:overwritten` if the packets have left the history. |
| `is_feedback(message)` | Says whether a message is for the sender, on a line that has a link in each direction. |

A history's size is a power of two from 1 KiB to 4 GiB, and the smaller end's counts. Have it hold several round trips of packets at their full size, or a lost one may be overwritten before it's requested. A sender takes 1.43 times its history in memory, or 1.55 times if packets average under 512 bytes, and up to 400 KB more. A receiver takes its history and about 100 KB. An answer takes about 40 bytes for each frame, besides the frames themselves.

## The waiting room
When a whole class opens one page at once, no copy has been confirmed yet, so nearly all go in full. A waiting room lets the later copies wait for the report that would shrink them, which usually delays them by one round trip.

To have one, pass `waiting_room: WaitingRoom { size: 1 << 20, max_wait: 2000 }` to `Sender.new`, and call `offer` in place of `encode`. A **flow** is any number for packets that have to stay in order, such as one connection's. Times are in milliseconds, from your own clock.

| Call | What it does |
|-|-|
| `sender.offer(packet, flow, now)` | Returns the frames to send now, in order: none, one or several. It collects too. |
| `sender.collect(now)` | Returns the frames of the packets that have finished waiting. Call it after each report, and when the next packet is due. |
| `sender.next_due()` | Says when the oldest packet has to leave, or none. |
| `sender.waiting_count()` | Says how many packets are waiting. |
| `sender.empty_room()` | Returns all of their frames, oldest first. Call it before you stop, or they're never sent. |

A packet waits behind an earlier one of its flow, or if a report of other flows' bytes could halve what it would take now, apart from its header, and save at least 24 bytes. So a lone flow never waits, though bytes that you give `encode` count as another flow's. Packets leave oldest first: when neither reason holds, when they have waited `max_wait`, or when the room would overflow. Only then do they join the stream.

Make `max_wait` about three round trips, counting the time between reports and in the line's own queue. Make `size` about twice what all the flows offer in a round trip, but well under the history's size. Each packet counts as its size plus 16, and if either setting is 0, nothing waits.

[bench/README.md](bench/README.md) has the savings and speeds that were measured, and a room's memory.

## Limits
**Setting up**
- Update both ends together, since different versions may not understand each other.
- Messages have checksums and no signatures, so use a tunnel if strangers can write to the line. One forged frame can end the savings and the gaps until either end restarts.
- The clock should be monotonic. A time that's earlier than the latest counts as the latest, so setting it back holds packets for that much longer.

**Delivery**
- Packets are delivered as their frames arrive, and aren't put back in order.
- A repeated frame is delivered again if its packet is empty or has left the receiver's history. An empty packet's loss leaves no gap.
- A gap whose packet has left either history can't be filled, so don't wait for the gaps to run out. It's dropped once it's older than the receiver's history.
- A receiver keeps track of at most 4,096 separate spans. Past that, it forgets the earliest span and the gaps before it, so a packet may be delivered twice, or be lost with no gap.
- If you request a span that isn't a gap, you have to move its start past each answer's packets, and request any that are refused. But `:duplicate` doesn't give its packet's size.

**Savings**
- A packet goes in full if it's under 32 bytes, or larger than either history. A repeat inside one packet isn't replaced.
- A lost packet usually goes again about as short as it first went. But lost packets between two refused ones go again in full, and answers are longer when thousands of packets are missing at once.

**Restarts and sessions**
- Either end can restart without telling the other, but packets from around that time may be lost with no gap, or be delivered twice.
- A restarted receiver whose first frame is an old one counts all that followed as a gap, so megabytes can be delivered twice.
- The receiver follows whichever session it saw last, so one late frame from an old sender costs it its history and its gaps. The packets in those gaps stay lost, and frames that refer to that history are refused until a report gets through. The late packet may be delivered twice, and so may the new sender's first ones, if it has had no report yet.
- A reused session can hide losses and stop the savings until the new stream nears the old one's end.

## What's proved
link/proved.stet joins a real sender to a real receiver. These hold however its messages are lost, repeated, reordered, damaged or mixed with other sessions', and whenever the receiver restarts:
- A packet that's delivered is one whole packet that the sender was given, byte for byte.
- A frame only refers to bytes that a receiver has delivered and a report has confirmed, though that may have been before a restart.
- A frame in full delivers its packet, unless it's a repeat. So does one with references, if the receiver holds all that it refers to and has room for the packet.
- No gap has a byte that the receiver has delivered since it last restarted, or was given a message of another session.
- Lost packets can be recovered with no report, if the sender still has them, the receiver is following its session, and requests and answers get through with nothing in between:
  - If you keep requesting the oldest gap that gets an answer, each packet that was in a gap is delivered in the end.
  - Whichever gap you request, each such packet comes or stays in a gap. Only a receiver that already has 4,096 spans may forget some, from before that gap.
  - If you keep requesting what's left of any span, and each packet that's refused, each packet that begins in it and isn't empty is delivered in the end.

Those proofs suppose that a damaged message fails its checksum, that nobody forges one, and that each new sender has a new session.

These hold for each call, whatever messages came before it:
- A frame is at most 16 bytes longer than its packet, a report with no `max_gaps` is at most 1,200 bytes, and an answer is at most 65,536 bytes or one frame.
- Each frame, report and request is read as it was written.
- Each run that the sender replaces is equal to history that it still has. The receiver delivers no packet that refers to bytes which never arrived or have been overwritten.
- A repeated frame fails with `:duplicate` while the receiver holds all of its packet, unless the packet is empty or the two histories differ.
- The sender only counts a byte as confirmed once a report for its session lists it, and a report only lists bytes that the receiver holds.
- An answer has one frame for each packet that begins in the span and is still in the history, in order. It always has the first, and only stops early if the next wouldn't fit in full.
- If you request a packet just after it's refused, and the sender still has it, it comes in full.
- `gaps` lists exactly the bytes that the receiver doesn't hold, in the part of its history that it's keeping track of.
- The histories and the sender's tables never change size, and neither end has more than 4,096 spans.
- A packet is scanned in at most one forward pass, however long it waits. Some bytes near its end may be read twice.
- No message can make `decode`, `gaps`, `report`, `handle_feedback` or a later `encode` panic or loop forever, short of running out of memory. `encode` only panics if one session would pass 2^56 bytes.

These hold of the waiting room, whatever is called and whether or not reports come:
- Each offered packet is either waiting or has left, once, after the earlier ones of its flow. `offer`, `collect` and `empty_room` return one frame for each packet that leaves, in order, and no other call releases any.
- No packet that's due is waiting after an offer or a collection, and none at all after `empty_room`.
- The waiting packets never take more than the room's size.
- Those three calls never loop forever.

## What's only tested
- **The savings are only tested.** A sender that replaced nothing would meet every claim. Tests show that reports confirm what arrived and list as many gaps as fit, that the scanner agrees with a plain version, and that repeats are found however a page is cut. On pages that come in order in mostly full packets, and on short pieces of random ones, the savings are within 2% of the traffic's size of a plain, slow matcher's. A popular page is still found after many laps of the history. While its first copy is there, a page of random bytes costs at most a tenth more for being popular, though a very repetitive one has cost 18% more.
- **Short answers are only tested.** So is that each lost packet comes once if all the gaps are requested before any answer comes, or if answers are lost.
- **The reasons to wait are only tested,** against a plain model and by examples. A room in which nothing waited would meet every claim. The tests also cover the order in which different flows leave, what `waiting_count` and `next_due` say, that `offer` with no room gives the frames that `encode` does, and that `offer`, `collect` and `empty_room` don't panic, even after forged feedback. Those three check their own bookkeeping as they run.
- **The bytes on the wire are only tested** against the documented format. The proofs just show that the two ends agree.
- **Which part of its history a receiver keeps track of is only tested.** So is that the sender keeps its references within a smaller receiver's history, and stops referring to missing bytes once a refusal has been reported.
- **Memory and speed are only tested.** Each end is weighed under five kinds of traffic, as is a full room, leaving out lists' spare room and what a call frees before it returns. Other tests check that an answer only takes memory for its frames, and that a full room or a packet as large as the history isn't slow.

**Checksums are checked as it runs.** Each message is checked against its CRC-32C, and each rebuilt packet against 32 bits of the original's XXH64. If a new sender reuses a session, the second is all that keeps a wrong packet from being delivered, or a new one from passing for a repeat. Each misses about one in 2^32, and neither is cryptographic. The second is tested on packets that carry eight kinds of checksum of their own.

## Changing it
Callers import nevertwice.stet, and the code behind it is in link/. Start with sender.stet and receiver.stet there. The messages' format is at the top of wire.stet, packed.stet, report.stet and request.stet.

A module's own tests are beside it. Those in tests/ use the package as a caller would, and share tests/helpers.tests. test/ has scripts that run it at full size, and slow/ has one that you run by hand. To check a change, run `stet prove --thorough` and then `stet test --thorough --scripts`.
