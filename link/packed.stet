// The body of a frame that has references in it.
//
// It begins with the packet's checksum, which is the low 4 bytes of its XXH64. Then literals and
// references take turns, starting with a literal, until the body ends. Their numbers are LEB128.
//
//   a literal    its size, which may be 0, and then its bytes
//   a reference  how far its first byte is before the packet's first, and then its size
//
// A reference is always to earlier packets, and may run across several.

part proofs/packed

import leb128
import xxh
import ./origins { Origin, copied, from_literal, given }
import ./spans { Position, Span }
import ./wire { number_size }

// Says that a packet's bytes from an offset on are the same as a span of the stream.
pub data Repeat { offset: Size, source: Span }

pub fn Repeat.end(self) -> Int { @offset + @source.size() }

pub type Piece = literal([u8]) | reference(Span)

pub spec fn Piece.size(self) -> Int {
  match self {
    :literal(bytes) => bytes.size
    :reference(source) => source.size()
  }
}

pub spec fn Piece.origins(self) -> List<Origin> {
  match self {
    :literal(bytes) => given(bytes)
    :reference(source) => copied(source.start, source.size())
  }
}

pub type Packed {
  pub readonly span: Span,
  pub readonly checksum: u32,
  pub readonly pieces: List<Piece>,
}
  claim @span.size() == @pieces.sum(piece => piece.size())

pub spec fn Packed.origins(self) -> List<Origin> { @pieces.flat_map(piece => piece.origins()) }

// Tells a packet from any other that a receiver might take for it. A CRC or a sum wouldn't do, as
// packets carry those themselves: all of one size that end in their own CRC have the same CRC.
pub fn checksum_of(packet: [u8]) -> u32 { u32.wrap(xxh.xxh64(packet)) }

fn checksum_of_parts(front: [u8], back: [u8]) -> u32 {
  claim result == u32.wrap(xxh.xxh64_spec(front + back, 0))

  if back.is_empty() { return checksum_of(front) }
  var hash = xxh.Xxh64.new()
  spec empty = hash
  hash.add(front)
  proof xxh.adds_concatenate64(empty, hash, front, back)
  hash.add(back)
  u32.wrap(hash.digest())
}

// Appends the body for a packet at a position. The repeats are in order, and don't overlap. A
// packet that lies across a history's seam is given in two parts, so that it needn't be copied.
pub fn pack(start: Position, front: [u8], repeats: [Repeat], edit body: List<u8>, back: [u8] = []) {
  spec packet = front + back

  require (repeats.last()?.end() else 0) <= front.size + back.size
  proved require repeats.all(repeat => repeat.end() <= packet.size and repeat.source.end <= start)
  proved require every i in 1..repeats.size { repeats[i - 1].end() <= repeats[i].offset }
  proved require repeats.all(repeat => repeat.source.size() > 0)

  claim body.size >= old body.size + 4 and body[..old body.size] == old body
  claim body.load_le32(old body.size) == u32.wrap(xxh.xxh64_spec(packet, 0))
  claim origins.of_packed(start, body[old body.size..]) is some(meant)
    and meant.size == packet.size
    and every offset, origin in meant { is_origin_of(origin, packet, offset, repeats) }

  size = front.size + back.size
  var done = 0
  body.put_le32(checksum_of_parts(front, back))
  spec whole = body + written(start, packet, repeats, 0)
  for at, repeat in repeats {
    invariant done == if at > 0 { repeats[at - 1].end() } else { 0 }
    invariant body + written(start, packet, repeats[at..], done) == whole

    // This pass writes the first part of what's left.
    prove repeats[at..].first() == repeat and repeats[at..][1..] == repeats[at + 1..]
    prove packet.slice(done, repeat.offset) == packet[done..repeat.offset]
    put_literal(edit body, front, back, done, repeat.offset)
    leb128.put(edit body, u64(start - repeat.source.start))
    leb128.put(edit body, u64(repeat.source.size()))
    done = repeat.end()
  }

  if done < size { put_literal(edit body, front, back, done, size) }
  prove body[old body.size..][4..] == written(start, packet, repeats, 0)
  proof written_is_read(start, packet, repeats, 0)
  proof replaced_is_packet(packet, repeats, 0)
}

// Whether an origin is the packet's own byte at an offset, or where a repeat says that it's from.
pub spec fn is_origin_of(origin: Origin, packet: [u8], offset: Int, repeats: [Repeat]) -> Bool {
  match origin {
    :given(byte) => packet.get(offset) == byte
    :copied(position) => any repeat in repeats {
      repeat.source.has(position) and position - repeat.source.start == offset - repeat.offset
    }
  }
}

// What a body takes for one repeat, besides its literal bytes, in a packet of under 16 KiB whose
// source is under 256 MiB back: 4 for the checksum, 4 for the distance, and 2 each for the sizes of
// the repeat and the literals on either side. Further repeats take less.
const repeat_allowance = 14

// Returns a size that the body seldom passes, so that its frame is only allocated once.
pub fn expected_size(packet: [u8], repeats: [Repeat]) -> Size {
  var size = packet.size
  for repeat in repeats {
    size = max(0, size - max(0, repeat.source.size() - repeat_allowance))
  }

  size
}

// These are what each part of a body takes.
pub const checksum_size = 4

pub fn size_of_literal(size: Size) -> Int { number_size(size) + size }

pub fn size_of_reference(start: Position, source: Span) -> Int {
  require source.end <= start

  number_size(start - source.start) + number_size(source.size())
}

// Appends a literal of the packet's bytes between two offsets.
fn put_literal(edit body: List<u8>, front: [u8], back: [u8], from: Int, until: Int) {
  proved require 0 <= from <= until <= front.size + back.size

  claim body == old body + leb128.encoding(until - from) + (front + back)[from..until]

  seam = front.size
  leb128.put(edit body, u64(until - from))
  if from < seam { body.extend(front[from..min(until, seam)]) }
  if until > seam { body.extend(back[max(from, seam) - seam..until - seam]) }
}

// Returns none if the body isn't one that a packet at this position could have.
pub fn parse(start: Position, body: [u8]) -> Packed? {
  claim if result is some(parsed) { parsed.span.start == start }

  // It accepts any body that a sender could have made, and gives it its meaning.
  claim if origins.of_packed(start, body) is some(meant) and start + meant.size < 1 << 56 {
    result is some(parsed)
      and parsed.origins() == meant
      and parsed.span.size() == meant.size
      and parsed.checksum == body.load_le32(0)
      and every piece in parsed.pieces { piece.size() > 0 }
  }

  checksum = try body.le32(0)
  var pieces = List<Piece>(), at = 4, end = start
  pieces.reserve_exact(8)
  while at < body.size {
    invariant end - start == pieces.sum(piece => piece.size())
    invariant 4 <= at <= body.size
    invariant end - start == pieces.flat_map(piece => piece.origins()).size
    invariant if origins.of_packed(start, body) is some(meant) {
      from_literal(start, body[at..]) is some(rest)
        and meant == pieces.flat_map(piece => piece.origins()) + rest
        and every piece in pieces { piece.size() > 0 }
    }

    literal_size = try wire.read_number(body, edit at, body.size)
    literal = try body.slice(at, at + literal_size)
    at += literal_size
    end = try Position.of(end + literal_size)
    if literal_size > 0 { pieces.push(:literal(literal)) }
    if at == body.size { break }

    distance = try wire.read_number(body, edit at, start)
    size = try wire.read_number(body, edit at, distance)
    end = try Position.of(end + size)
    pieces.push(:reference(Span { start: start - distance, end: start - distance + size }))
  }

  Packed { span: Span { start, end }, checksum, pieces }
}
