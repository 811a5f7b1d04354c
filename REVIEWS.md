# Reviews

## 2027-01-08, of 8d02f27
Two bugs, both rare. No packet came out wrong, and nothing panicked or hung. Below, both histories are 16 MiB, and A is 1,000 random bytes.

### Bug 1: asking for the gaps can lose packets that answers in full brought
**Input:**
1. Encode "tarde", and hold its frame back. Encode, deliver and report A.
2. Restart the receiver. Deliver an empty packet, and then the late "tarde". No more reports get through.
3. Ten times, encode A and then 1,000 fresh bytes, and lose all twenty frames. Deliver "x".
4. 4,092 times, lose "l" and deliver "x". `gaps` now lists all 4,093 gaps, and the first is 1,005 to 21,005.
5. Request the first gap and decode its answer, with nothing lost, until there are no gaps. Skip any frame that fails, as the demo does.

**Right answer:** all 4,112 lost packets are delivered. NOTES.md's rule 5 says that asking again "brings every lost packet that an answer in full with no limit would, even if no report gets through", and README.md's table says that anything refused stays a gap. Before answers had references (6560f55), all 4,112 came.

**What it did:** 4,106 came. The ten copies of A failed with `:needs_literal`, and the first gap then began at 13,005. So six of them were never delivered and were in no gap, though the sender still had them.

Requesting each `:needs_literal` span does bring them, and with 4,000 in place of 4,092 nothing is lost. README.md names this limit under what's only tested, but rule 5 has no such exception.

### Bug 2: just after each 4 GiB of a session, a lost packet can go again many times longer
**Input:**
1. Deliver 2^32 − 500 random bytes, in packets of up to 1,460, with reports. This takes about five seconds.
2. Deliver one packet of 484 random bytes, 16 zeros and 500 random bytes.
3. Deliver 1,000 random bytes and then 1,000 zeros, and report.
4. Encode 1,000 zeros again, which takes 25 bytes, and lose the frame. Deliver an empty packet, and request the gap.

**Right answer:** a frame of about 25 bytes, and at most 40. The ticket and NOTES.md say that a lost packet goes again about as short while its source is confirmed and in both histories. With 2^26 in place of 2^32, it takes 25.

**What it did:** 149 bytes, and the same at 2^33. Steps 3 and 4 with 1,460 zeros then gave 213 for 25, and with 60,000 they gave 9,417 for 39. The packets were exact.

Real files show it too, if they're sent in place of step 2. A packet of HTML went as 65 bytes and again as 343. Of a tar file's 3,420 packets, 320 grew by over 24 bytes, though that's only 1% of their total. With 4 GiB histories it still happened 1 GiB later, at 242 bytes for 25.

### For the owner to decide
README.md or NOTES.md allows each of these, and I saw each one.
1. **A restart can deliver megabytes twice.** The old receiver requested a gap that was 10 MB back, and the answer was the new receiver's first frame. All that followed became a gap, and 6,848 packets were sent and delivered again. README.md only warns of "packets from around that time".
2. **Two refusals make everything between them go in full.** With no restart, two frames were each overtaken by the next, just as their sources left the history. The 1,000 lost repeats between them first took 25,986 bytes, and went again as 1,016,000. The ticket has no such exception, and README.md's "What answers take" doesn't give it.
3. **Past 4,096 separate spans, a receiver forgets without warning.** After 4,100 lost copies of A, each followed by 100 bytes that arrived, the first four gaps were gone, though under 5 MB had been sent. A repeat of A's first frame was delivered again, and a lost A went again in full.
4. **One late frame from an old sender wipes the gaps,** so their packets stay lost with no sign.
5. **No other copy of a source is looked for.** A first went as 27 bytes, and again as 1,016 once that source had left the history. A newer copy was confirmed, and encoding A at that moment took 25. The ticket's "the bytes that it repeats" could mean either copy.
6. **Tiny references add up.** A page that had first come in 12-byte packets, among others, took 418 bytes as one packet and 618 in an answer.
7. **`:duplicate` doesn't give its packet's size.** For a span that isn't a gap, README.md says to move on by the size of the answer's packets. If a first frame turns up late, a caller can no longer get that size from the answer's frame, now that it's short.

### What else I tried
- 6,000 random runs with up to half of all messages lost, repeats, reordering, rooms and receiver restarts, on HTML and on random, two-valued, sparse and periodic bytes. They had 3.4 million frames in answers. Each packet was exact and came at most once to a receiver, each gap was filled, and both size limits held. With no restart, every packet came, and none went again more than 15 bytes longer.
- HTML, Python source, a tar file and an executable, cut at 100, 1,460 and 60,000 bytes, with their packets requested again. None grew by more than 12 bytes.
- Packets of 256 MiB with a change every 301 bytes. Each answer was as short as the first frame, and took under half a second.
- The ticket's case 7, with 10,000 seeds for random bytes and 1,000 for HTML. Answers never passed 1%. The other frames passed 9% in six of the random runs, at 9.5% at worst, which I take for bad luck.
- Both of README.md's examples, from a project that had added the package.

## 2027-01-08, of 5dd8a77
A second look at the same code, away from short answers. Two more bugs: one loses savings, and a rare one loses time. No packet came out wrong or was lost, and nothing panicked. Both histories are 16 MiB unless a step says otherwise.

### Bug 3: a page costs more for being popular
P is 200,000 random bytes. Nothing is lost, and a report gets through after every 16 packets and at the end of each step.

**Input A, two pupils at once:**
1. Encode and deliver P, and then 8,000,000 other random bytes, all in packets of 1,460.
2. Cut all but P's first 7 bytes into pieces of 100, and shuffle them. Send each piece twice in a row, once for each pupil.

**Input B, one pupil after a class:**
1. Encode and deliver P in packets of 1,460.
2. Cut P into packets of 256, and send each 30 times in a row.
3. Cut all but P's first 7 bytes into packets of 1,460, and send them in a random order.

**Right answer:** about what a pupil takes when nobody else has fetched the page since its first copy, which is still confirmed and in both histories. That's 79,000 bytes in A and 3,562 in B. NOTES.md says that "a page costs no more for being popular", and the ticket of ed85b0b asked for it.

**What it did:** in A, the first pupil took 79,000 bytes and the second 121,210, which is 61% of the page for 40%. In B, step 3 took 7,757, or 5,884 after packets of 536. A second seed gave about the same, and so did the HTML of Go's specification.

It needs no shuffling if each packet has 40 fresh bytes in front, as a TCP header would be. With A's pieces in order, the second pupil then took 66,469 for 56,275 at 256 bytes, and 30,293 for 27,335 at 536. With pieces of 1,420, or in order with nothing in front, it was within about 1%.

### Bug 4: offers are thousands of times slower while large waiting packets repeat the history's oldest bytes
**Input:** both histories are 256 MiB, the room is 64 MiB, the longest wait is 2,000, and the time is 0. X and Y are each 1,000,000 random bytes.
1. Encode and deliver X, and then 2^28 − 2,000,000 zeros, in packets of 1,460. Report.
2. Flow 0 offers Y, which goes at once. X is now the oldest thing in the history.
3. Flows 1 to 30 each offer X and Y joined as one packet. All 30 wait.
4. At time 1, flow 1,000 offers 684 packets of 1,460 fresh random bytes, which each go at once.

**Right answer:** step 4 takes a few milliseconds, as it does with 1,000,000 fewer zeros (7 ms). README.md says that a full room stays fast, and that waiting packets are judged again after a report or a lap of the history. Step 4 has no report, and is 0.4% of a lap.

**What it did:** 69 seconds, or 100 ms for each offer. 2,000 offers of 100 bytes took 160 seconds. With 16 MiB histories, a room of 4 MiB, and X and Y of 60,000 bytes, 1,500 offers of 40 bytes took 4.1 seconds for 1 ms.

It ends when the packets stop waiting. With the real clock passed to each offer, that was when they fell due, after 2.1 seconds. It never came up by chance in 476 rounds of real HTML that was offered in packets of 120,000.

### For the owner to decide
README.md or NOTES.md allows each of these, and I saw each one.
1. **A reused session can switch off recovery and savings for hours.** A sender with session 7 sent 100 MB, and was restarted with 7. The new one's first frame was lost, and was in no gap. Its next 84 MB all went in full, which is three hours at 1 Mbit/s. The only sign was that the report failed with `:never_sent`. README.md advises a random session, but names only the risk of a wrong packet.
2. **A report's 32 gaps can be too few, and README.md never mentions `max_gaps`.** Thirty pupils with no room fetched 2 MB, each two round trips behind the last, on a line that lost one frame in five. The first frames took 10.2% of the packets' size, and 5.7% with `max_gaps: 4096`. At one in twenty, it made no difference.
3. **Setting the clock back holds packets for as long as it went back,** if no report frees them. After a collection at 3,600,000, a packet that was offered at 0 with a longest wait of 2,000 was due at 3,602,000. README.md says "your own clock", and doesn't advise a monotonic one.

### What else I tried
- 20,000 random runs with unequal histories from 1 KiB to 1 MiB, up to 40% of frames lost, and the extremes of rooms, waits, times, flows and `max_gaps`. They had 1.3 million frames in answers. Each offered packet left once, and each one that was still in both histories was delivered, once and exactly. None went again more than 16 bytes longer while its sources were in both.
- Classes of 30 to 100 pupils with a room, pages of up to 2 MB, and up to one frame in five lost. The first frames took 7.5% at worst.
- A packet of over 4 GiB, a repeated one of over 2 GiB with 4 GiB histories, and one link's frames and reports carried inside another link. All were exact.
- A sender's resident memory with 64 MiB of history, with no room and with a full one of 16 MiB. It was within README.md's figures.
- Session 0, whose sender does answer a receiver that has had no frame. NOTES.md says that such a request is ignored, but I saw no harm in it.
