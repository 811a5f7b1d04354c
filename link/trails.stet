// Guesses where a repeat goes on, so that most of a page is matched without looking up its anchors.
//
// A page's earlier copy is a trail of packets in the history, with other people's between them. A
// repeat of it stops for one of three reasons, and each has its own guess:
//
//   this packet ends      a later one will begin with the bytes that come next in the history
//   the earlier one ends  the trail goes on in a packet soon after it, which begins as the rest of
//                         this one does
//   a few bytes differ    the two agree again a little further on

import ./boundaries { Boundaries, PacketNumber }
import ./known { Known, min_repeat_size }
import ./packed { Repeat }
import ./spans { Position }

// A packet is recognized by a hash of its head, which is this many of its first bytes.
const head_size = 12

// There's room to expect 1,024 packets at once.
const slot_bits = 10

// How many packets are searched for the next on a trail, and how many of them are compared.
const max_packets_between = 128
const max_tries = 4

// A shorter repeat is most likely a phrase that many pages have, and not part of a trail.
pub const long_repeat_size = 128

// Where a repeat stopped in the history, and the packet that's there.
pub data Trail { position: Position, number: PacketNumber }

data Expected { head: u64, trail: Trail }

pub type Trails {
  // A ring of the latest packets' heads, by number. Its size is a power of two.
  heads: List<u16>,
  // The trails that expect another packet, by the head that it would have.
  expected: List<Expected>,
} where heads.size > 0 and expected.size == 1 << slot_bits

pub spec fn Trails.listed_packets(self) -> Int { @heads.size }

pub fn Trails.new(listed_packets: Size) -> Trails {
  require listed_packets > 0

  nothing = Expected { head: 0, trail: Trail { position: 0, number: 0 } }
  Trails {
    heads: List.filled(listed_packets, u16(0)),
    expected: List.filled(1 << slot_bits, nothing),
  }
}

// Records the stream's next packet, and returns the trail that leads to it, if any.
pub fn Trails.add(edit self, packet: [u8], number: PacketNumber) -> Trail? {
  head = try head_at(packet, 0)
  at = number & (@heads.size - 1)
  @heads[at] = u16(head >> 48)
  @leading_to(packet)
}

// Returns the trail that leads to a packet, and records nothing.
pub inline fn Trails.leading_to(self, packet: [u8]) -> Trail? {
  head = try head_at(packet, 0)
  expected = @expected[slot_of(head)]
  if expected.head == head { expected.trail } else { none }
}

// Appends a repeat from the packet of this number, and those that follow on from it. Returns the
// offset where the last of them ends.
pub fn Trails.follow(
  edit self,
  known: Known,
  boundaries: Boundaries,
  first: Repeat,
  first_number: PacketNumber,
  edit repeats: List<Repeat>,
) -> Size {
  proved require known.allows(first) and known.allows_all(repeats, first.offset)

  claim known.allows_all(repeats, result) and first.end() <= result <= known.packet.size
  claim @listed_packets() == (old self).listed_packets()

  var repeat = first, number = first_number
  loop {
    // However wrong a guess is, what comes of it has been compared, and comes after the last
    // repeat.
    invariant known.allows(repeat) and known.allows_all(repeats, repeat.offset)
    decreases known.packet.size - repeat.end()

    repeats.push(repeat)
    done = repeat.end()
    number = boundaries.advance(number, repeat.source.end)
    left = known.packet.size - done
    if left < min_repeat_size {
      if Position.of(repeat.source.end + left) is some(position) {
        @expect_next(known, Trail { position, number })
      }

      return done
    }

    // By chance, a repeat can run a few bytes into someone else's packet.
    overrun = repeat.source.end - boundaries.start_of(number)
    if 0 <= overrun < head_size {
      (repeat, number) = @in_later_packet(known, boundaries, number, done, overrun) else return done
    } else if repeat.offset == 0 or repeat.source.size() >= long_repeat_size {
      repeat = past_change(known, done, repeat.source.end) else return done
    } else {
      return done
    }
  }
}

fn Trails.expect_next(edit self, known: Known, trail: Trail) {
  if known.purpose != :encoding { return }
  head = head_at(known.history.peek(trail.position), 0) else return
  @expected[slot_of(head)] = Expected { head, trail }
}

// Returns a repeat from an offset on, and the number of the packet that it's from.
fn Trails.in_later_packet(
  self,
  known: Known,
  boundaries: Boundaries,
  after: PacketNumber,
  offset: Size,
  overrun: Size,
) -> (Repeat, PacketNumber)? {
  require offset <= known.packet.size

  claim if result is some((repeat, _)) {
    known.allows(repeat) and offset <= repeat.offset < repeat.end()
  }

  head = u16((try head_at(known.packet, offset - overrun)) >> 48)
  var best: (Repeat, PacketNumber)? = none, best_size = 0, tries = 0
  for number in after + 1..min(after + max_packets_between, boundaries.count) {
    if @heads[number & (@heads.size - 1)] != head { continue }

    // What this packet doesn't need of it, the next on the trail will.
    start = boundaries.start_of(number)
    known.history.prefetch(start, boundaries.start_of(number + 1) + 32 - start)

    if known.repeat_at(offset, start + overrun, offset, known.packet.size) is some(repeat)
        and repeat.source.size() > best_size {
      best = (repeat, number)
      best_size = repeat.source.size()
      if best_size >= long_repeat_size or repeat.end() == known.packet.size { break }
    }

    tries += 1
    if tries == max_tries { break }
  }

  best
}

// Returns the repeat after a few bytes that were changed, added or removed at an offset.
fn past_change(known: Known, offset: Size, position: Position) -> Repeat? {
  claim if result is some(repeat) {
    known.allows(repeat) and offset <= repeat.offset < repeat.end()
  }

  sample_end = offset + 32
  sample = try known.packet.slice(offset + 16, sample_end)
  at = try known.history.peek(position).first_items(64).find_bytes(sample)
  known.repeat_at(sample_end, position + at + sample.size, offset, known.packet.size)
}

inline fn head_at(bytes: [u8], at: Int) -> u64? {
  if not (0 <= at <= bytes.size - head_size) { return none }
  (bytes.load_le64(at) *% 0x9e37_79b9_7f4a_7c15)
    +% (u64(bytes.load_le32(at + 8)) *% 0xbf58_476d_1ce4_e5b9)
}

fn slot_of(head: u64) -> Size { Int(head >> (64 - slot_bits)) }
