# nevertwice

A pair of link endpoints for a slow line. The `Sender` replaces byte runs that the line has already carried with short references, and the `Receiver` puts the bytes back. Runs are found by their content, so it doesn't matter where packets begin and end. Messages may be lost, repeated, reordered or damaged, in either direction.

The package does no input or output, so you carry its messages, over UDP or anything else that keeps their boundaries. Add it to a program with `stet add PATH school/nevertwice`.

```stet
import school/nevertwice { Receiver, Sender }

fn main() {
  // Give each new sender a random session.
  var sender = Sender.new(u32(Random.below(1 << 32)), history_size: 1 << 24)
  var receiver = Receiver.new(history_size: 1 << 24)
  page = "<p>El lago Titicaca está a 3812 metros sobre el nivel del mar.</p>".repeat(20)

  // The first copy goes in full. The receiver's report lets the sender refer to it.
  _ = receiver.decode(sender.encode(page))
  _ = sender.handle_feedback(receiver.report())

  _lost = sender.encode("This frame never arrives.")
  frame = sender.encode(page)
  Console.print("{receiver.decode(frame).size} bytes took {frame.size}")

  // The receiver has noticed the gap, and asks for it. Do this on a timer, since a long gap takes
  // several answers.
  for gap in receiver.gaps() {
    for resent in sender.handle_feedback(receiver.request(gap)) {
      Console.print(receiver.decode(resent).utf8_lossy())
    }
  }
}
```

demo/main.stet is a fuller program, with thirty pupils who fetch at once on a lossy line. It carries 80% of their pages' size with no waiting room, and 6% with one.

| Call | What it does |
|-|-|
| `sender.encode(packet)` | Returns the frame to send, which is at most 16 bytes (`header_size`) longer than the packet. |
| `receiver.decode(frame)` | Returns the packet. It fails with `:damaged`, `:duplicate`, or `:needs_literal(span, cause)` if the frame refers to history that the receiver doesn't have. |
| `receiver.report()` | Returns a message that says what has arrived and what hasn't. Send one about once for each round trip, since nothing is replaced until it has been reported. It lists as many of the latest gaps as fit in 1,200 bytes, header included, which is about 290 with full-size packets. |
| `receiver.report(max_gaps)` | The same, but lists up to that many of the latest gaps, however long that makes it. With fewer than a round trip has, much of what arrives is never confirmed. |
| `receiver.gaps()` | Lists the spans whose packets were lost or couldn't be decoded. A loss only shows once a later frame arrives, so have the sender encode an empty packet when the line goes quiet. |
| `receiver.request(span)` | Returns a message that asks for a span's packets again. An answer is at most 65,536 bytes on the line, or one frame. The rest stay a gap, as does anything that's lost or refused, so go on asking for the gaps. For a span that `gaps` doesn't list, move its start on by the size of the packets in the answer, and request any that fail with `:needs_literal`. |
| `sender.handle_feedback(message)` | Takes a report or a request, and returns any frames to send in answer. It fails with `:damaged`, `:never_sent`, or `:overwritten` if the packets have left the history. |
| `is_feedback(message)` | Says whether a message is for the sender, on a line that has a link in each direction. |

A history's size is a power of two from 1 KiB to 4 GiB. If the two ends' sizes differ, the smaller one counts. A sender takes 1.43 times its history in memory, or 1.55 times if packets average under 512 bytes, and up to 400 KB more. A receiver takes its history and about 100 KB more. Either end can restart without telling the other, though packets from around that time may be lost with no gap, or be delivered twice. The frames that answer a request take memory too: about 40 bytes for each, besides its size on the line.

The receiver follows whichever session it saw last, so one late frame from an old sender costs it its whole history and its gaps. The packets in those gaps stay lost. The new sender's frames that refer to that history fail with `:needs_literal` until a report gets through, and then every page goes in full once more. The late packet may be delivered twice, and so may the new sender's first ones, if it has had no report yet.

Messages have checksums, and no signatures. If strangers can write to the line, put the link inside a tunnel. The format is described at the top of wire.stet, packed.stet, report.stet and request.stet, in link/. Update both ends together: an end that still checks rebuilt packets by CRC-32C disagrees with this one about every frame that has references, and an older sender calls this receiver's requests damaged.

## What answers take
A lost packet goes again about as short as it first went, while the bytes that it referred to are confirmed and in both histories. So one answer can bring about 2,400 repeated packets. This is what answers take of the packets' size, headers included, when a class opens one page at once on a line that loses one frame in twenty (bench/class.stet, below). The HTML is 224 pages of Rust's documentation.

| Answers | Random bytes | HTML's mean | HTML's worst |
|-|-|-|-|
| With a waiting room | 0.4% | 0.2% | 0.4% |
| With none, so that most packets first go in full | 4.6% | 2.7% | 4.5% |

Answers in full would take about 5.3%. On 16 MB of that HTML, no packet went again more than 12 bytes longer than it first did. The sender remembers its references in a table that's a quarter of its history's size.

A request names the receiver's earliest span of history, and the packets that it has refused, which go again in full. It takes about 30 bytes, and lets a restarted receiver fill its gaps even if no report gets through. An answer's frame can still fail with `:needs_literal`, if it comes very late or the receiver has lost bytes that it confirmed. Its packet stays in a gap, so you can just skip the frame.

Each refusal can split a gap, and a receiver only keeps track of 4,096 separate spans. So when thousands of packets are missing at once, some of their frames only refer to that earliest span, and may be longer. A receiver that has all 4,096 gets its answers in full.

## The waiting room
When a whole class opens one page at once, no copy has been confirmed yet, so nearly all go in full. A waiting room lets the later copies wait for the report that would shrink them.

```stet
import school/nevertwice { Receiver, Sender, WaitingRoom }

fn main() {
  room = WaitingRoom { size: 1 << 20, max_wait: 2000 }
  var sender = Sender.new(u32(Random.below(1 << 32)), history_size: 1 << 24, waiting_room: room)
  var receiver = Receiver.new(history_size: 1 << 24)
  page = "<p>El lago Titicaca está a 3812 metros sobre el nivel del mar.</p>".repeat(20)

  // The first copy goes at once, and the other 29 wait.
  for pupil in 0..30 { carry(sender.offer(page, flow: pupil, now: 0), edit receiver) }

  // Collect after each report, and on a timer that's set for sender.next_due().
  _ = sender.handle_feedback(receiver.report())
  carry(sender.collect(now: 600), edit receiver)

  // Do this before you stop, or any packets that are still waiting are never sent.
  carry(sender.empty_room(), edit receiver)
}

fn carry(frames: [List<u8>], edit receiver: Receiver) {
  for frame in frames { Console.print("{receiver.decode(frame).size} bytes took {frame.size}") }
}
```

| Call | What it does |
|-|-|
| `sender.offer(packet, flow, now)` | Returns the frames to send now, in order: none, one or several. It collects too. A flow is any number, such as one for each connection. |
| `sender.collect(now)` | Returns the frames of the packets that have finished waiting. |
| `sender.waiting_count()` | Says how many packets are waiting. |
| `sender.next_due()` | Says when the oldest has to leave, or none. |
| `sender.empty_room()` | Returns all of their frames, oldest first. |

Times are in milliseconds, from your own clock. One that's earlier than the latest counts as the latest.

A packet waits behind an earlier one of its flow, or if a report of other flows' bytes could halve what it would take now, and save at least 24 bytes. So a lone flow never waits. Packets leave oldest first: when neither reason holds, when they have waited `max_wait`, or when the room would overflow. Each counts as its size plus 16. One that's too large for an empty room goes at once, after its flow's. With a size or a `max_wait` of 0, nothing waits.

A waiting packet has no place in the stream yet, so it's in no gap and no answer. `encode` and `handle_feedback` release nothing, and the bytes that you give `encode` count as another flow's.

**How to size it:**
- Make `max_wait` about three round trips, counting the time between reports and in the line's own queue. That allows for a lost report, or a lost first copy.
- Make `size` about twice what all the flows offer in a round trip. Thirty pupils with 16 packets each offer 700 KB. Whatever overflows goes in full. Keep it well under the history's size, since waiting packets are judged again whenever the history is lapped.
- The packets now cross much faster, so have the history hold several round trips of them, at their full size. Otherwise a lost one may be overwritten before it's requested.

**What it saves.** In bench/class.stet, thirty pupils offer 16 packets each in every round trip, until they have a page of 200,000 bytes. Build it with `stet build bench/class.stet -o tmp/class`, and run `tmp/class PAGE...`. The HTML is the same 224 pages.

| On the line, with headers | Random bytes, no room | With one | HTML's mean, no room | With one | HTML's worst, with one |
|-|-|-|-|-|-|
| The page as it is | 88.6% | 5.3% | 54% | 4.0% | 5.2% |
| With 40 fresh bytes before each packet | 89.0% | 8.3% | 55% | 7.6% | 9.8% |
| With one frame in twenty lost, leaving out answers | 88.8% | 5.8% | 54% | 4.3% | 5.9% |

On a line that loses one frame in five, a page of 2 MB that every pupil cuts alike takes 13%, leaving out answers.

**What it costs:**
- A packet that waits is usually one round trip late, and so is the rest of its flow. The ten or eleven round trips above become about one more, and thirteen at worst, on a line with no limit to its speed.
- The sender takes 1.5 to 2 times as long there, since a packet may be matched twice before it's encoded. After each report, the first packet of each waiting flow is judged again, which takes about 1 ms for 1,000 flows.
- A full room takes about 3.5 times its size in memory with packets of 1,000 bytes, and about 13 times with the smallest. A small room may take 70 KB more.

## What's proved
link/proved.stet joins a real sender to a real receiver. These hold for any run of it, in which packets are encoded or offered, messages are lost, repeated, reordered or damaged, other sessions' messages arrive, and the receiver restarts:
- A packet that's delivered is one whole packet that the sender was given, byte for byte, whatever the fingerprints say. That includes packets that are sent again.
- A frame, even in an answer, only refers to bytes that a receiver has delivered, and that a report has confirmed. That may have been before the receiver restarted.
- A frame in full delivers its packet, unless it's a repeat. So does one with references, if the receiver holds all that it refers to and has room for the packet.
- Asking only for the gaps recovers lost packets, with no report. Keep requesting the oldest gap that gets an answer, and skip any frame that fails. If those requests and their answers get through with nothing in between, that comes to an end. Each packet that was in a gap and is still in the sender's history has then been delivered, and is in no gap. That leaves out a receiver that isn't following this session.
- Whichever gap you request in that way, each such packet either comes or stays in a gap. Only a receiver that already has 4,096 spans may forget some, from before that gap.
- A span needn't be a gap to be recovered. Keep requesting what's left of a span, and also request each packet that fails with `:needs_literal`. If those requests and their answers get through with nothing in between, each packet that begins in the span and is still in the sender's history ends up delivered, and in no gap. That leaves out empty packets, and a receiver that isn't following this session.
- No gap has a byte of a packet that the receiver has delivered since it last restarted, or was given a message of another session.

**Those proofs suppose** that a damaged message fails its CRC-32C, that nobody forges one, and that each new sender has a new session. The checksum misses about one in 2^32 messages that are damaged at random.

**A receiver can forget.** It keeps track of at most 4,096 separate spans of its history. If later traffic takes it past that, it forgets the earliest span and the gaps before it. A repeated frame may then be delivered twice, and a lost or refused packet may be in no gap.

These hold for each call, whatever messages came before it:
- A frame is never more than 16 bytes longer than its packet.
- Each frame, report and request is read as it was written.
- Each run that the sender replaces is equal, byte for byte, to the history that it refers to, which the sender hasn't overwritten.
- The receiver delivers no packet that refers to bytes which never arrived or have been overwritten.
- A repeated frame fails with `:duplicate` while the receiver holds all of its packet, unless the packet is empty or the two ends' histories differ.
- The sender only counts a byte as confirmed once a report for its session lists it, and a report only lists bytes that the receiver holds.
- A report with no `max_gaps` is at most 1,200 bytes.
- An answer is at most 65,536 bytes, or one frame.
- An answer has only the packets that begin in the requested span and are still in the history, in order, with one frame each. It always has the first of them, skips none, and only stops early if the next wouldn't fit in full.
- If you request a packet just after it fails with `:needs_literal`, and the sender still has it, it comes in full.
- `gaps` lists exactly the bytes that the receiver doesn't hold, in the part of its history that it's keeping track of.
- The histories and the sender's tables never change size, and neither end has more than 4,096 spans.
- `encode` and `offer` look for their packet's anchors in at most one pass, in blocks of 64 places that only go forward, and a waiting packet isn't scanned again. A last block that's short is worked out from a whole block's bytes, so those may be read twice.
- No message can make `decode`, `gaps`, `report`, `handle_feedback` or a later `encode` panic or loop forever, short of running out of memory. `encode` only panics if one session would pass 2^56 bytes.

These hold of the waiting room, whatever is called and whether or not reports come:
- Each offered packet is either waiting or has left, once, after the earlier ones of its flow. `offer`, `collect` and `empty_room` return one frame for each packet that leaves, in order, and no other call releases any.
- No packet that's due is waiting after an offer or a collection, and none at all after `empty_room`.
- The waiting packets never take more than the room's size.
- Those three calls never loop forever.

## What's only tested
- That a packet only waits for the two reasons, leaves as soon as neither holds, and isn't pushed out needlessly, that different flows' packets leave oldest first, and what `waiting_count` and `next_due` say. A room in which nothing waited would meet every claim. It's compared with a plain model on a line that's late, and tested by examples on one that loses frames.
- That `offer`, `collect` and `empty_room` don't panic, even after forged feedback. Their indexes and sums are proved safe, apart from counts that no run could reach. That link/agenda.stet agrees with the room is checked as they run.
- That a room's memory is in proportion to its size, that a full one stays fast, even while the bytes that its packets repeat are being overwritten, and that a sender with no room gives the same frames by `offer` as by `encode`.
- That the bytes on the wire are the documented format. The proofs only show that the two ends agree.
- That repeats are found, and that a report does confirm what arrived. A sender that replaced nothing would meet every claim. The savings are within 2% of the traffic's size of a plain matcher's, which looks up every anchor, on pages that come in order in packets that are mostly full, and on short pieces of random pages in any order, however often the page has been fetched.
- That a lost packet goes again about as short, however long the session has run, and that an answer has as many short frames as fit. A sender that answered in full would meet every claim. NOTES.md gives the cases where a packet goes longer.
- That asking for the gaps also brings each packet once if they're all requested before any answer comes, or if answers are lost.
- That a report with no `max_gaps` lists as many gaps as fit.
- That a page of only two different bytes is found when it's cut differently, whichever they are.
- That a page of random bytes costs at most a tenth more for being popular, while its first copy is in both histories. Most HTML does too, but a page that's mostly the same few phrases has cost 18% more.
- That a popular page can still be found after many laps of the history, and that its last copy saves what an only copy would.
- That once a refused frame has been reported, the sender stops referring to the bytes that were missing.
- That the scanner agrees with a plain version.
- That the sender keeps its references within a smaller receiver's history.
- Which part of its history a receiver keeps track of: where that begins for a new session or after a restart, and that it ends with the latest frame.
- That a whole sender or receiver doesn't grow, including the sender's two batches of anchors. Both are weighed under five kinds of traffic. That leaves out their lists' spare room, and what a call frees before it returns.
- That answering a request takes memory only for the frames that it returns.
- That a packet as large as the history doesn't take long to compare.

## What's checked as it runs
Each message is checked against its CRC-32C, and each rebuilt packet against 32 bits of the original's XXH64. If a new sender reuses a session, that second check is all that keeps a wrong packet from being delivered, or a new one from passing for a repeat. It misses about one in 2^32, whatever checksums the packets carry, which is tested with eight kinds. It isn't cryptographic, so two packets can be made to collide on purpose.

## Speed
Anchors find where a repeat begins. The sender then follows the earlier copy from packet to packet (link/trails.stet), so most of a repeated page needn't be looked up. Every copy's anchors are still indexed, so that the page can be found for as long as any copy is in the history. A copy that's found leads back to the one that it was made from (link/sources.stet), which is more often whole and confirmed.

bench/school.stet times thirty pupils who fetch the same 10 MB of pages, six at a time, among small packets and bytes that never repeat, on a line that loses one frame in a hundred. Build it with `stet build bench/school.stet -o tmp/school`, and run `tmp/school staggered 20 PAGE...` with 200 MB of pages. These are for twenty such rounds of real HTML, which are 6.8 GB, through both ends with 16 MiB of history each. The two ends take 39 MiB together.

| The pupils read the pages | On the line | Encoding | Decoding |
|-|-|-|-|
| One behind another (`staggered`) | 14.8% | 14 s | 3.8 s |
| All at once (`together`) | 13.5% | 13 s | 3.5 s |
| Each in their own order (`shuffled`) | 17.1% | 18 s | 4.5 s |

bench/main.stet times any files, with no loss. Build it with `stet build bench/main.stet -o tmp/bench`, and run `tmp/bench 16 30 FILE...` for a history of 16 MiB and 30 pupils.

| Traffic | On the line | Encoding | Decoding |
|-|-|-|-|
| 30 pupils read a book of 4 MB of HTML | 4.1% | 700 MB/s | 3 GB/s |
| One pupil reads 99 MB of reference pages | 18.0% | 270 MB/s | 1.3 GB/s |
| Random bytes | 101.1% | 480 MB/s | 3.5 GB/s |

Both tables count the frames' headers. They're from one core of a busy shared server, whose times vary by a third or more from run to run.
