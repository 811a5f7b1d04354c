# nevertwice

A pair of link endpoints for a slow line. The `Sender` replaces byte runs that the line has already carried with short references, and the `Receiver` puts the bytes back. Runs are found by their content, so it doesn't matter where packets begin and end. Messages may be lost, repeated, reordered or damaged, in either direction.

The package does no input or output, so you carry its messages, over UDP or anything else that keeps their boundaries. Add it to a program with `stet add PATH school/nevertwice`.

```stet
import school/nevertwice { Receiver, Sender }

fn main() {
  // Give each new sender a random session.
  var sender = Sender.new(u32(Random.below(1 << 32)), history_size: 1 << 24)
  var receiver = Receiver.new(history_size: 1 << 24)
  page = "<p>El lago Titicaca está a 3812 metros sobre el nivel del mar.</p>".repeat(20)

  // The first copy goes in full. The receiver's report lets the sender refer to it.
  _ = receiver.decode(sender.encode(page))
  _ = sender.handle_feedback(receiver.report())

  _lost = sender.encode("This frame never arrives.")
  frame = sender.encode(page)
  Console.print("{receiver.decode(frame).size} bytes took {frame.size}")

  // The receiver has noticed the gap, and asks for it.
  for gap in receiver.gaps() {
    for resent in sender.handle_feedback(receiver.request(gap)) {
      Console.print(receiver.decode(resent).utf8_lossy())
    }
  }
}
```

demo/main.stet is a fuller program, with thirty pupils on a lossy line.

| Call | What it does |
|-|-|
| `sender.encode(packet)` | Returns the frame to send, which is at most 16 bytes (`header_size`) longer than the packet. |
| `receiver.decode(frame)` | Returns the packet. It fails with `:damaged`, `:duplicate`, or `:needs_literal(span, cause)` if the frame refers to history that the receiver doesn't have. |
| `receiver.report()` | Returns a message that says what has arrived and what hasn't. Send one about once for each round trip, since nothing is replaced until it has been reported. |
| `receiver.gaps()` | Lists the spans whose packets were lost or couldn't be decoded. |
| `receiver.request(span)` | Returns a message that asks for a span's packets as literal bytes. If it's lost, ask again. |
| `sender.handle_feedback(message)` | Takes a report or a request, and returns any frames to send in answer. It fails with `:damaged`, `:never_sent`, or `:overwritten` if the packets have left the history. |
| `is_feedback(message)` | Says whether a message is for the sender, on a line that has a link in each direction. |

A history's size is a power of two from 1 KiB to 4 GiB. If the two ends' sizes differ, the smaller one counts. A sender takes 1.18 times its history in memory, or 1.3 times if packets average under 512 bytes, and up to 400 KB more. A receiver takes its history and about 100 KB more. Either end can restart without telling the other.

Messages have checksums, and no signatures. If strangers can write to the line, put the link inside a tunnel. The format is described at the top of wire.stet, packed.stet, report.stet and request.stet, in link/.

## What's proved
- A frame is never more than 16 bytes longer than its packet.
- Each run that the sender replaces is equal, byte for byte, to the history that it refers to, whatever the fingerprints say. That history is confirmed, and the sender hasn't overwritten it.
- The sender only counts a byte as confirmed once a report for its session lists it, and a report only lists bytes that the receiver holds.
- The sender's history has the packets that it encoded, and whatever the receiver holds is from packets that it delivered, in the same session.
- The receiver delivers no packet that refers to bytes which never arrived or have been overwritten.
- No message can make `decode` or `handle_feedback` panic or loop forever, short of running out of memory.

## What's only tested
- That each message is read as it was written. The proofs above stop at the bytes on the wire, so a packet's whole round trip is tested, against a plain model, on a line that loses, repeats, reorders and damages messages while both ends restart. A rebuilt packet is also checked against the original's CRC-32C on every call.
- That repeats are found, about as well as by a plain matcher that looks up every anchor, and that the scanner agrees with a plain version.
- That gaps are listed, and that requests fill them with the packets that were lost.

That memory is fixed and that each packet is fingerprinted in at most one pass are how the code is built, and aren't proved. `encode` panics if one session would pass 2^56 bytes.

## Speed
Anchors find where a repeat begins. The sender then follows the earlier copy from packet to packet (link/trails.stet), so most of a repeated page is only compared, and most of the time goes in waiting for the history to come from memory.

bench/school.stet times thirty pupils who fetch the same 10 MB of pages, six at a time, among small packets and bytes that never repeat, on a line that loses one frame in a hundred. Build it with `stet build bench/school.stet -o tmp/school`, and run `tmp/school staggered 20 PAGE...` with 200 MB of pages. These are for twenty such rounds of real HTML, which are 6.7 GB, through both ends with 16 MiB of history each. The two ends take 35 MiB together.

| The pupils read the pages | On the line | Encoding | Decoding |
|-|-|-|-|
| One behind another (`staggered`) | 16.4% | 6.4 s | 3.1 s |
| All at once (`together`) | 14.6% | 4.8 s | 2.5 s |
| Each in their own order (`shuffled`) | 19.0% | 7.9 s | 3.5 s |

bench/main.stet times any files, with no loss. Build it with `stet build bench/main.stet -o tmp/bench`, and run `tmp/bench 16 30 FILE...` for a history of 16 MiB and 30 pupils.

| Traffic | On the line | Encoding | Decoding |
|-|-|-|-|
| 30 pupils read a book of 6 MB of HTML | 4.5% | 3 GB/s | 5 GB/s |
| One pupil reads 72 MB of reference pages | 17% | 550 MB/s | 2 GB/s |
| Random bytes | 101.1% | 500 MB/s | 4 GB/s |

Both tables count the frames' headers. They're from one core of a shared server, whose times vary by a third or more from run to run.
