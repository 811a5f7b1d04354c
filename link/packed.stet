// The body of a frame that has references in it.
//
// It begins with the packet's own CRC-32C, in 4 bytes. Then literals and references take turns,
// starting with a literal, until the body ends. Their numbers are LEB128.
//
//   a literal    its size, which may be 0, and then its bytes
//   a reference  how far its first byte is before the packet's first, and then its size
//
// A reference is always to earlier packets, and may run across several.

import crc
import leb128
import ./spans { Position, Span }
import ./wire

// Says that a packet's bytes from an offset on are the same as a span of the stream.
pub data Repeat { offset: Size, source: Span }

pub fn Repeat.end(self) -> Int { @offset + @source.size() }

pub type Piece = literal([u8]) | reference(Span)

pub spec fn Piece.size(self) -> Int {
  match self {
    :literal(bytes) => bytes.size
    :reference(source) => source.size()
  }
}

pub type Packed {
  pub readonly span: Span,
  pub readonly checksum: u32,
  pub readonly pieces: List<Piece>,
}
  claim @span.size() == @pieces.sum(piece => piece.size())

// Appends the body for a packet at a position. The repeats are in order, and don't overlap.
pub fn pack(start: Position, packet: [u8], repeats: [Repeat], edit body: List<u8>) {
  require (repeats.last()?.end() else 0) <= packet.size
  proved require repeats.all(repeat => repeat.end() <= packet.size and repeat.source.end <= start)
  proved require every i in 1..repeats.size { repeats[i - 1].end() <= repeats[i].offset }

  claim body.size >= old body.size

  var done = 0
  body.put_le32(crc.crc32c(0, packet))
  for repeat in repeats {
    put_literal(edit body, packet[done..repeat.offset])
    leb128.put(edit body, u64(start - repeat.source.start))
    leb128.put(edit body, u64(repeat.source.size()))
    done = repeat.end()
  }

  if done < packet.size { put_literal(edit body, packet[done..]) }
}

// Returns a size that the body seldom passes, so that its frame is only allocated once.
pub fn expected_size(packet: [u8], repeats: [Repeat]) -> Size {
  var size = packet.size
  for repeat in repeats { size = max(0, size - max(0, repeat.source.size() - 14)) }
  size
}

fn put_literal(edit body: List<u8>, bytes: [u8]) {
  leb128.put(edit body, u64(bytes.size))
  body.extend(bytes)
}

// Returns none if the body isn't one that a packet at this position could have.
pub fn parse(start: Position, body: [u8]) -> Packed? {
  claim if result is some(parsed) { parsed.span.start == start }

  checksum = try body.le32(0)
  var pieces = List<Piece>(), at = 4, end = start
  pieces.reserve_exact(8)
  while at < body.size {
    invariant end - start == pieces.sum(piece => piece.size())

    literal_size = try wire.read_number(body, edit at, body.size)
    literal = try body.slice(at, at + literal_size)
    at += literal_size
    end = try Position.of(end + literal_size)
    if literal_size > 0 { pieces.push(:literal(literal)) }
    if at == body.size { break }

    distance = try wire.read_number(body, edit at, start)
    size = try wire.read_number(body, edit at, distance)
    end = try Position.of(end + size)
    pieces.push(:reference(Span { start: start - distance, end: start - distance + size }))
  }

  Packed { span: Span { start, end }, checksum, pieces }
}
