# Reviews

## 2027-01-08, of 8d02f27
Two bugs, both rare. No packet came out wrong, and nothing panicked or hung. Below, both histories are 16 MiB, and A is 1,000 random bytes.

### Bug 1: asking for the gaps can lose packets that answers in full brought
**Input:**
1. Encode "tarde", and hold its frame back. Encode, deliver and report A.
2. Restart the receiver. Deliver an empty packet, and then the late "tarde". No more reports get through.
3. Ten times, encode A and then 1,000 fresh bytes, and lose all twenty frames. Deliver "x".
4. 4,092 times, lose "l" and deliver "x". `gaps` now lists all 4,093 gaps, and the first is 1,005 to 21,005.
5. Request the first gap and decode its answer, with nothing lost, until there are no gaps. Skip any frame that fails, as the demo does.

**Right answer:** all 4,112 lost packets are delivered. NOTES.md's rule 5 says that asking again "brings every lost packet that an answer in full with no limit would, even if no report gets through", and README.md's table says that anything refused stays a gap. Before answers had references (6560f55), all 4,112 came.

**What it did:** 4,106 came. The ten copies of A failed with `:needs_literal`, and the first gap then began at 13,005. So six of them were never delivered and were in no gap, though the sender still had them.

Requesting each `:needs_literal` span does bring them, and with 4,000 in place of 4,092 nothing is lost. README.md names this limit under what's only tested, but rule 5 has no such exception.

### Bug 2: just after each 4 GiB of a session, a lost packet can go again many times longer
**Input:**
1. Deliver 2^32 − 500 random bytes, in packets of up to 1,460, with reports. This takes about five seconds.
2. Deliver one packet of 484 random bytes, 16 zeros and 500 random bytes.
3. Deliver 1,000 random bytes and then 1,000 zeros, and report.
4. Encode 1,000 zeros again, which takes 25 bytes, and lose the frame. Deliver an empty packet, and request the gap.

**Right answer:** a frame of about 25 bytes, and at most 40. The ticket and NOTES.md say that a lost packet goes again about as short while its source is confirmed and in both histories. With 2^26 in place of 2^32, it takes 25.

**What it did:** 149 bytes, and the same at 2^33. Steps 3 and 4 with 1,460 zeros then gave 213 for 25, and with 60,000 they gave 9,417 for 39. The packets were exact.

Real files show it too, if they're sent in place of step 2. A packet of HTML went as 65 bytes and again as 343. Of a tar file's 3,420 packets, 320 grew by over 24 bytes, though that's only 1% of their total. With 4 GiB histories it still happened 1 GiB later, at 242 bytes for 25.

### For the owner to decide
README.md or NOTES.md allows each of these, and I saw each one.
1. **A restart can deliver megabytes twice.** The old receiver requested a gap that was 10 MB back, and the answer was the new receiver's first frame. All that followed became a gap, and 6,848 packets were sent and delivered again. README.md only warns of "packets from around that time".
2. **Two refusals make everything between them go in full.** With no restart, two frames were each overtaken by the next, just as their sources left the history. The 1,000 lost repeats between them first took 25,986 bytes, and went again as 1,016,000. The ticket has no such exception, and README.md's "What answers take" doesn't give it.
3. **Past 4,096 separate spans, a receiver forgets without warning.** After 4,100 lost copies of A, each followed by 100 bytes that arrived, the first four gaps were gone, though under 5 MB had been sent. A repeat of A's first frame was delivered again, and a lost A went again in full.
4. **One late frame from an old sender wipes the gaps,** so their packets stay lost with no sign.
5. **No other copy of a source is looked for.** A first went as 27 bytes, and again as 1,016 once that source had left the history. A newer copy was confirmed, and encoding A at that moment took 25. The ticket's "the bytes that it repeats" could mean either copy.
6. **Tiny references add up.** A page that had first come in 12-byte packets, among others, took 418 bytes as one packet and 618 in an answer.
7. **`:duplicate` doesn't give its packet's size.** For a span that isn't a gap, README.md says to move on by the size of the answer's packets. If a first frame turns up late, a caller can no longer get that size from the answer's frame, now that it's short.

### What else I tried
- 6,000 random runs with up to half of all messages lost, repeats, reordering, rooms and receiver restarts, on HTML and on random, two-valued, sparse and periodic bytes. They had 3.4 million frames in answers. Each packet was exact and came at most once to a receiver, each gap was filled, and both size limits held. With no restart, every packet came, and none went again more than 15 bytes longer.
- HTML, Python source, a tar file and an executable, cut at 100, 1,460 and 60,000 bytes, with their packets requested again. None grew by more than 12 bytes.
- Packets of 256 MiB with a change every 301 bytes. Each answer was as short as the first frame, and took under half a second.
- The ticket's case 7, with 10,000 seeds for random bytes and 1,000 for HTML. Answers never passed 1%. The other frames passed 9% in six of the random runs, at 9.5% at worst, which I take for bad luck.
- Both of README.md's examples, from a project that had added the package.
