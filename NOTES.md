# Notes

## Open questions
- **Should a lost packet be sent again without being asked for?** SPEC.md says that the receiver "can request" bytes. So nothing is resent until the caller asks, since TCP above the link would resend it too.
- **Can anyone forge messages on the line?** SPEC.md only speaks of loss, so messages have checksums and no signatures. A line that strangers can write to needs a tunnel around it.

## Rules that must always hold
1. A packet that's delivered is the one that was sent, byte for byte, even when fingerprints collide.
2. A reference only points to bytes that the receiver has confirmed.
3. History that has been overwritten, or that never arrived, is noticed and never used.
4. A packet never grows by more than the fixed header.
5. A loss never stalls the link: the receiver reports the gap, and can ask for its bytes.
6. Neither end's memory grows with the traffic, and a packet is scanned once.
7. Nothing that arrives on the line can crash either end.
