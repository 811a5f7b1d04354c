# nevertwice

A pair of link endpoints for a slow line. The `Sender` replaces byte runs that the line has already carried with short references, and the `Receiver` puts the bytes back. Runs are found by their content, so it doesn't matter where packets begin and end. Messages may be lost, repeated, reordered or damaged, in either direction.

The package does no input or output, so you carry its messages, over UDP or anything else that keeps their boundaries. Add it to a program with `stet add PATH school/nevertwice`.

```stet
import school/nevertwice { Receiver, Sender }

fn main() {
  // Give each new sender a random session.
  var sender = Sender.new(u32(Random.below(1 << 32)), history_size: 1 << 24)
  var receiver = Receiver.new(history_size: 1 << 24)
  page = "<p>El lago Titicaca está a 3812 metros sobre el nivel del mar.</p>".repeat(20)

  // The first copy goes in full. The receiver's report lets the sender refer to it.
  _ = receiver.decode(sender.encode(page))
  _ = sender.handle_feedback(receiver.report())

  _lost = sender.encode("This frame never arrives.")
  frame = sender.encode(page)
  Console.print("{receiver.decode(frame).size} bytes took {frame.size}")

  // The receiver has noticed the gap, and asks for it. Do this on a timer, since a long gap takes
  // several answers.
  for gap in receiver.gaps() {
    for resent in sender.handle_feedback(receiver.request(gap)) {
      Console.print(receiver.decode(resent).utf8_lossy())
    }
  }
}
```

demo/main.stet is a fuller program, with thirty pupils on a lossy line.

| Call | What it does |
|-|-|
| `sender.encode(packet)` | Returns the frame to send, which is at most 16 bytes (`header_size`) longer than the packet. |
| `receiver.decode(frame)` | Returns the packet. It fails with `:damaged`, `:duplicate`, or `:needs_literal(span, cause)` if the frame refers to history that the receiver doesn't have. |
| `receiver.report()` | Returns a message that says what has arrived and what hasn't. Send one about once for each round trip, since nothing is replaced until it has been reported. |
| `receiver.gaps()` | Lists the spans whose packets were lost or couldn't be decoded. A loss only shows once a later frame arrives, so have the sender encode an empty packet when the line goes quiet. |
| `receiver.request(span)` | Returns a message that asks for a span's packets as literal bytes. An answer is at most 65,536 bytes, or one frame. The rest stay a gap, as does anything that's lost, so go on asking for the gaps. For a span that `gaps` doesn't list, move its start on by the size of the packets in the answer. |
| `sender.handle_feedback(message)` | Takes a report or a request, and returns any frames to send in answer. It fails with `:damaged`, `:never_sent`, or `:overwritten` if the packets have left the history. |
| `is_feedback(message)` | Says whether a message is for the sender, on a line that has a link in each direction. |

A history's size is a power of two from 1 KiB to 4 GiB. If the two ends' sizes differ, the smaller one counts. A sender takes 1.18 times its history in memory, or 1.3 times if packets average under 512 bytes, and up to 400 KB more. A receiver takes its history and about 100 KB more. Either end can restart without telling the other, though packets from around that time may be lost with no gap, or be delivered twice. The frames that answer a request take memory too: about 55 bytes for each, besides its packet.

The receiver follows whichever session it saw last, so one late frame from an old sender costs it its whole history and its gaps. The packets in those gaps stay lost. The new sender's frames that refer to that history fail with `:needs_literal` until a report gets through, and then every page goes in full once more. The late packet may be delivered twice, and so may the new sender's first ones, if it has had no report yet.

Messages have checksums, and no signatures. If strangers can write to the line, put the link inside a tunnel. The format is described at the top of wire.stet, packed.stet, report.stet and request.stet, in link/. Update both ends together: an end that still checks rebuilt packets by CRC-32C disagrees with this one about every frame that has references.

## What's proved
link/proved.stet joins a real sender to a real receiver. These hold for any run of it, in which messages are lost, repeated, reordered or damaged, other sessions' messages arrive, and the receiver restarts:
- A packet that's delivered is one whole packet that the sender was given, byte for byte, whatever the fingerprints say. That includes packets that are sent again.
- A frame only refers to bytes that a receiver has delivered, and that a report has confirmed. That may have been before the receiver restarted.
- A frame's packet is delivered, unless it's a repeat, if the frame is literal or if the receiver has room for the packet and holds all that it refers to.
- If a receiver goes on asking for what's left of a span, and its requests and their answers get through with nothing in between, that comes to an end. Each packet that begins in the span and is still in the sender's history has then been delivered, and is in no gap. If the span was a gap, `gaps` lists what's left after each answer. That leaves out empty packets, and a receiver that's following no session or another one.
- No gap has a byte of a packet that the receiver has delivered since it last restarted, or was given a message of another session.

**Those proofs suppose** that a damaged message fails its CRC-32C, that nobody forges one, and that each new sender has a new session. The checksum misses about one in 2^32 messages that are damaged at random.

These hold for each call, whatever messages came before it:
- A frame is never more than 16 bytes longer than its packet.
- Each frame, report and request is read as it was written.
- Each run that the sender replaces is equal, byte for byte, to the history that it refers to, which the sender hasn't overwritten.
- The receiver delivers no packet that refers to bytes which never arrived or have been overwritten.
- A repeated frame fails with `:duplicate` while the receiver holds all of its packet, unless the packet is empty or the two ends' histories differ.
- The sender only counts a byte as confirmed once a report for its session lists it, and a report only lists bytes that the receiver holds.
- A request is answered with one literal frame for each packet that begins in its span and is still in the history, in order, and with nothing else. The answer stops just before the first frame that would take it over 65,536 bytes, but always has its first.
- `gaps` lists exactly the bytes that the receiver doesn't hold, in the part of its history that it's keeping track of.
- The histories and the sender's tables never change size, and neither end has more than 4,096 spans.
- `encode` looks for anchors in at most one pass, in blocks of 64 places that only go forward. A last block that's short is worked out from a whole block's bytes, so those may be read twice.
- No message can make `decode`, `gaps`, `report`, `handle_feedback` or a later `encode` panic or loop forever, short of running out of memory. `encode` only panics if one session would pass 2^56 bytes.

## What's only tested
- That the bytes on the wire are the documented format. The proofs only show that the two ends agree.
- That repeats are found, and that a report does confirm what arrived. A sender that replaced nothing would meet every claim. The savings are within 2% of the traffic's size of a plain matcher's, which looks up every anchor, on pages that come in order in packets that are mostly full, and on short pieces of random pages in any order, however often the page has been fetched.
- That a page of only two different bytes is found when it's cut differently, whichever they are.
- That a popular page can still be found after many laps of the history, and that its last copy saves what an only copy would.
- That once a refused frame has been reported, the sender stops referring to the bytes that were missing.
- That the scanner agrees with a plain version.
- That the sender keeps its references within a smaller receiver's history.
- Which part of its history a receiver keeps track of: where that begins for a new session or after a restart, and that it ends with the latest frame.
- That a whole sender or receiver doesn't grow, including the sender's two batches of anchors. Both are weighed under five kinds of traffic. That leaves out their lists' spare room, and what a call frees before it returns.
- That answering a request takes memory only for the frames that it returns.
- That a packet as large as the history doesn't take long to compare.

## What's checked as it runs
Each message is checked against its CRC-32C, and each rebuilt packet against 32 bits of the original's XXH64. If a new sender reuses a session, that second check is all that keeps a wrong packet from being delivered, or a new one from passing for a repeat. It misses about one in 2^32, whatever checksums the packets carry, which is tested with eight kinds. It isn't cryptographic, so two packets can be made to collide on purpose.

## Speed
Anchors find where a repeat begins. The sender then follows the earlier copy from packet to packet (link/trails.stet), so most of a repeated page needn't be looked up. Every copy's anchors are still indexed, so that the page can be found for as long as any copy is in the history.

bench/school.stet times thirty pupils who fetch the same 10 MB of pages, six at a time, among small packets and bytes that never repeat, on a line that loses one frame in a hundred. Build it with `stet build bench/school.stet -o tmp/school`, and run `tmp/school staggered 20 PAGE...` with 200 MB of pages. These are for twenty such rounds of real HTML, which are 6.7 GB, through both ends with 16 MiB of history each. The two ends take 35 MiB together.

| The pupils read the pages | On the line | Encoding | Decoding |
|-|-|-|-|
| One behind another (`staggered`) | 15.8% | 9.2 s | 2.7 s |
| All at once (`together`) | 14.5% | 6.7 s | 1.9 s |
| Each in their own order (`shuffled`) | 18.2% | 8.7 s | 2.5 s |

bench/main.stet times any files, with no loss. Build it with `stet build bench/main.stet -o tmp/bench`, and run `tmp/bench 16 30 FILE...` for a history of 16 MiB and 30 pupils.

| Traffic | On the line | Encoding | Decoding |
|-|-|-|-|
| 30 pupils read a book of 4 MB of HTML | 3.9% | 1.2 GB/s | 5 GB/s |
| One pupil reads 76 MB of reference pages | 13.8% | 600 MB/s | 2 GB/s |
| Random bytes | 101.1% | 600 MB/s | 3 GB/s |

Both tables count the frames' headers. They're from one core of a shared server, whose times vary by a third or more from run to run.
