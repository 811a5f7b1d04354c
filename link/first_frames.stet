// Gives a new packet its place in the stream, and its first frame.

part of sender

// Returns the frame to send in place of a packet.
pub fn Sender.encode(edit self, packet: [u8]) -> List<u8> {
  // Whatever feedback it has had, it only panics at the end of the session.
  claim never panics except [Sender.encode_scanned]
  claim terminates

  claim result.size <= packet.size + wire.header_size

  // The packet is scanned in one pass: each block begins past all those before it.
  claim never uses anchors.roll except [anchors.scan_block]
  claim before anchors.scan_block(scanned, place) {
    scanned.is_prefix_of(packet) and anchors.is_unscanned_from(place)
  }

  @send(packet, anchors.scan(packet), flow: none)
}

// Returns a packet's frame, and adds the packet to the transcript.
fn Sender.send(edit self, packet: [u8], found: Anchors, flow: Flow?) -> List<u8> {
  claim @transcript.stream == old @transcript.stream + packet
  claim @transcript.packets
    == old @transcript.packets + [Span { start: old @history.end, end: @history.end }]
  claim @follows_on(old self) and identical(@room, old @room)
  claim result.size <= packet.size + wire.header_size
  claim if (old self).is_on_record() { @carries(result, packet) }

  start = @history.end
  frame = @encode_scanned(packet, found, flow)
  @transcript = proof_only(
    Transcript {
      stream: @transcript.stream + packet,
      packets: @transcript.packets + [Span { start, end: @history.end }],
    }
  )
  frame
}

// Gives a packet its place in the stream, and returns its frame. Every packet goes through here.
fn Sender.encode_scanned(edit self, packet: [u8], found: Anchors, flow: Flow?) -> List<u8> {
  claim never panics except [Sender.encode_scanned]
  claim terminates

  claim result.size <= packet.size + wire.header_size

  // The frame stands for exactly this packet, at the end of the stream. Each byte that it doesn't
  // carry is in history that the receiver has confirmed, and that's still within reach.
  claim wire.open(result) is some(frame)
    and frame.header.session == @session
    and frame.header.position == old @history.end
    and origins.checksum_fits(frame, packet)
    and origins.of_frame(frame) is some(meant)
    and origins.give(meant, packet, old @history)
    and origins.copy_only(meant, old @confirmed)
    and (frame.header.kind != :packed or packet.size <= @reach)
    and every origin in meant {
      if origin is :copied(position) { 1 <= old @history.end - position <= @reach }
    }

  // The history gets the packet, as far as it fits, and keeps the earlier bytes that still fit.
  claim @history.end == old @history.end + packet.size
  claim every position in @history.window().start..@history.end {
    @history.byte_at(position)
      == if position < old @history.end {
        (old @history).byte_at(position)
      } else {
        packet[position - old @history.end]
      }
  }

  // A reference only replaces bytes that are equal to the ones that it points to, and only points
  // to history that the receiver has confirmed and that hasn't been overwritten.
  claim before packed.pack(start, front, repeats, _, back) {
    start == old @history.end and front + back == packet and every repeat in repeats {
      (old @history).has_at(repeat.source.start, packet[repeat.offset..repeat.end()])
        and (old @confirmed).has_all(repeat.source)
        and start - old @reach <= repeat.source.start
        and repeat.source.end <= start
    }
  }

  claim @boundaries.edges
    == if packet.is_empty() {
      old @boundaries.edges
    } else {
      old @boundaries.edges + [@history.end]
    }

  claim identical(@confirmed, old @confirmed) and @session == old @session

  start = @history.end
  end = Position.of(start + packet.size) else panic("a session can't carry 2^56 bytes")

  repeats = @with_matcher(packet, flow, (matcher, known, boundaries) => {
    matcher.find_repeats(known, boundaries, found)
  })

  // This comes after the search, since the packet may overwrite the bytes that it repeats.
  @history.write(start, packet)
  @boundaries.add(Span { start, end })
  @flows.add(Span { start, end }, flow)
  @sources.add(Span { start, end }, repeats)

  // A receiver won't expand a packet that's larger than its history.
  if not repeats.is_empty() and packet.size <= @reach {
    header = Header { kind: :packed, session: @session, position: start }
    var frame = wire.begin(header, packed.expected_size(packet, repeats))
    packed.pack(start, packet, repeats, edit frame)
    if frame.size < wire.header_size + packet.size { return wire.finish(frame) }
  }

  @literal_frame(start, packet)
}

// The claims above are written in terms of these definitions.

internal spec fn Sender.is_on_record(self) -> Bool { @transcript.is_kept_in(@history, @boundaries) }

// Whether all that it has done since an earlier time is to send more packets.
spec fn Sender.follows_on(self, earlier: Sender) -> Bool {
  @session == earlier.session
    and identical(@confirmed, earlier.confirmed)
    and @transcript.follows_on(earlier.transcript)
    and (@is_on_record() or not earlier.is_on_record())
}

// Whether a frame stands for exactly this packet, only refers to confirmed bytes, and has grown by
// no more than its header.
spec fn Sender.carries(self, frame: [u8], packet: [u8]) -> Bool {
  @transcript.has_frame(frame, @session)
    and wire.open(frame) is some(message)
    and origins.of_frame(message) is some(meant)
    and meant.size == packet.size
    and @transcript.has_packet(message.header.position, packet)
    and origins.copy_only(meant, @confirmed)
    and frame.size <= packet.size + wire.header_size
}
