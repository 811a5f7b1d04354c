# Notes

## Open questions
None.

## Rules that must always hold
1. A packet that's delivered is the one that was sent, byte for byte, whatever it holds, even when fingerprints collide. With a reused session, only one chance in about 2^32 is excepted.
2. A reference only points to bytes that the receiver has confirmed.
3. History that has been overwritten, or that never arrived, is noticed and never used.
4. A packet never grows by more than the fixed header. This rule and those above also hold when it's sent again.
5. A loss never stalls the link: the receiver reports the gap, and can ask for its bytes. Asking only for the gaps brings every lost packet that answers in full with no limit would, even if no report gets through.
6. Neither end's memory grows with the traffic, and a packet is scanned once, however long it waits. A waiting room's memory is bounded in proportion to its size, however many flows there are.
7. Nothing that arrives on the line can crash either end.
8. An answer is at most 65,536 bytes as it's sent, or is one frame, and takes memory only in proportion to its frames.
9. Every offered packet leaves exactly once, in its flow's order, and no later than the first offer or collection at which it's due, even if no report ever comes. Every other rule holds for it too.
10. The waiting packets never take more than the room's size, at their own size plus 16 each.
11. A report with no limit from the caller is at most 1,200 bytes.

## Other rules
README.md gives the rest.

**Requests and answers**
- A request is answered with the whole packets that begin in its span and are still in the sender's history, up to the first whose frame would take the answer over its limit, headers included. The span may run past the stream's end. The sender keeps no note of what it has answered.
- An undamaged request of the sender's session fails with `:never_sent` if its span begins past the stream's end, and with `:overwritten` if it gets no packet and its span begins before the sender's history. Any other succeeds, even with no frames.
- The sender ignores feedback for another session, and a report that ends before the last one did. A receiver that has had no frame uses session 0, so a sender with that session does answer its requests.
- A packet that first went with references goes again about as short, while the bytes that it referred to are confirmed and in both histories. No other copy of them is looked for, and any other packet may go in full. Of two references in a row that add up to under 32 bytes, the first may go again as literal bytes.
- Rule 5 outranks that, so a request names one span whose packets go in full. It grows with each refusal until none of it is missing. For a receiver that has all 4,096 spans, it's the whole of what's requested.
- The sender too remembers at most 4,096 separate spans, and forgets the earliest. Refusals mustn't make a receiver forget a gap, so the gaps share its spare spans by their sizes. An answer's frames beyond that number only refer to the receiver's earliest span, unless they end the gap.

**Reports and restarts**
- Bytes before a gap that's too old for a report to list stay unconfirmed, if no earlier report confirmed them.
- After a receiver restarts, the sender may still refer to bytes in such a gap. That frame is refused, and later reports take back those bytes and any unlisted ones before them.
- A restarted receiver doesn't count the packets before its first frame as gaps, unless that frame was sent before the sender had any report.
- If a new sender reuses a session, a packet that's rebuilt from the wrong bytes is refused. The receiver empties its history when it sees that their bytes differ. Until then it may take a new packet for a repeat, if it has the same bytes at the same position.

**Finding repeats**
- A sender may choose any references, so long as it saves about as much. Savings outrank speed.
- Not every repeat is found: a short one may have no anchor, and the index forgets some as it fills. Data with only a handful of different runs of 64 bytes, such as two 8-byte words in any order, is mostly replaced in short runs.
- While a page's first copy is confirmed and in both histories, its later copies refer to that, even if it's nearly the oldest thing there. The page then costs at most about a tenth more for being popular, or a fifth if it's mostly the same few phrases. Its last copy is still found once the others have gone.
- Copies that are sent while an earlier one is unreported aren't indexed, except that a sender with a waiting room also indexes the latest from a different flow. If the indexed ones are lost and aren't requested, the bytes go in full for one more round trip.

**The waiting room**
- An offer collects first, so only the packets that still have a reason to wait can overflow the room. Those that it pushes out come after those that it collects, and then come any that this frees. A packet that's too large for an empty room goes at once, after its flow's.
- A packet whose awaited bytes are overwritten is freed by the offer or collection that overwrites them, or by the next one after an `encode`. What's left of a repeat still counts towards its saving, even if it has no anchor.
- A room's size and longest wait are fixed when its sender is made. A wait that would end after the largest Int ends then.
- A sender remembers the flows of at least the latest 1,024 unreported bursts, or one for each 32 bytes of its room if that's more. A burst is one flow's packets in a row. No packet starts to wait for an older one's bytes.
