// What the tests share.

import nevertwice { HistorySize, Receiver, Sender, Span, WaitingRoom, header_size }
import random

// Returns random bytes, which are the same for the same seed.
pub fn noise(seed: Int, size: Size) -> List<u8> {
  var rng = random.new(seed)
  rng.bytes(size)
}

// Three packets that have nothing in common.
pub const a = noise(1, 1000)
pub const b = noise(2, 1000)
pub const c = noise(3, 1000)

pub fn position_of(frame: [u8]) -> Int { Int(frame.load_le64(4) >> 8) }

// A frame, with its packet and its position. A short one takes at most 40 bytes.
pub type Sent = full(List<u8>, Int) | short(List<u8>, Int)

// Both ends of a link. Nothing passes between them unless the test says so.
pub unique type Link { pub sender: Sender, pub receiver: Receiver }

// The receiver's history is the same size as the sender's, unless it's given.
pub fn Link.new(
  history_size: HistorySize = 1 << 24,
  receiver_size: HistorySize? = none,
  waiting_room: WaitingRoom = WaitingRoom { size: 0, max_wait: 0 },
) -> Link {
  Link {
    sender: Sender.new(1, history_size, waiting_room),
    receiver: Receiver.new(receiver_size else history_size),
  }
}

// Encodes a packet, and expects its frame to deliver it. Returns the frame.
pub fn Link.deliver(edit self, packet: [u8]) -> ignorable List<u8> {
  frame = @sender.encode(packet)
  expect @receiver.decode(frame) == packet
  frame
}

// Only encodes a packet, so it's no gap until a later frame arrives. Returns the frame.
pub fn Link.lose(edit self, packet: [u8]) -> ignorable List<u8> { @sender.encode(packet) }

// Loses some packets, and then delivers an empty one, which shows the gap. Returns the lost frames.
pub fn Link.leave_gap(edit self, packets: [List<u8>]) -> ignorable List<List<u8>> {
  frames = packets.map(packet => @lose(packet))
  @deliver([])
  frames
}

pub fn Link.report(edit self) {
  expect @sender.handle_feedback(@receiver.report()).is_empty()
}

// Returns the frames that answer a request, which the receiver hasn't seen yet.
pub fn Link.request(edit self, wanted: Span) -> List<List<u8>> {
  frames = @sender.handle_feedback(@receiver.request(wanted))
  expect frames.size == 1 or frames.sum(frame => frame.size) <= 65_536
  frames
}

pub fn Link.request_first_gap(edit self) -> List<List<u8>> { @request(@receiver.gaps()[0]) }

// Decodes some frames, and expects each to be in full or short.
pub fn Link.decode(edit self, frames: [List<u8>]) -> List<Sent> {
  frames.map(frame => {
    packet = @receiver.decode(frame)
    if frame.size == packet.size + 16 { return Sent.full(packet, position_of(frame)) }
    expect frame.size <= 40
    Sent.short(packet, position_of(frame))
  })
}

// Delivers a page in packets, and returns how many bytes that took, apart from headers.
pub fn Link.deliver_page(edit self, page: [u8], packet_size: Int) -> ignorable Int {
  var carried = 0
  for packet in page.chunks(packet_size) { carried += @deliver(packet).size - header_size }
  carried
}

// How a page is fetched. The pupils take turns, packet by packet.
pub data Fetch {
  piece_size: Int = 1460,
  pupils: Int = 1,
  is_shuffled: Bool = false,
  // How many bytes that never repeat are in front of each packet.
  prefix_size: Size = 0,
  seed: Int = 2,
}

// Delivers a page, with a report after every sixteen packets and at the end. Returns what each
// pupil's frames take, headers included.
pub fn Link.fetch(edit self, page: [u8], how: Fetch = Fetch {}) -> ignorable List<Int> {
  var rng = random.new(how.seed), pieces = page.chunks(how.piece_size).list()
  if how.is_shuffled { rng.shuffle(edit pieces) }

  var carried = List.filled(how.pupils, 0), sent = 0
  for piece in pieces {
    for edit own in carried {
      own += @deliver(concat([rng.bytes(how.prefix_size), piece])).size
      sent += 1
      if sent % 16 == 0 { @report() }
    }
  }

  @report()
  carried
}
