// The header that begins every message, in either direction. Its numbers are little-endian.
//
//   4 bytes  the CRC-32C of the rest of the message
//   1 byte   the message's kind
//   7 bytes  a position in the stream. A frame has the position of its packet's first byte
//   4 bytes  the session, which says whose stream it is

import crc
import leb128
import ./spans { Position }

// A frame is never longer than its packet by more than this.
pub const header_size = 16

// A kind's number on the wire is its place in this list.
pub type Kind =
  | opening  // A literal frame, from a sender none of whose bytes have been reported yet.
  | literal  // A frame whose body is the packet itself.
  | packed   // A frame with references in it (packed.stet).
  | report   // What the receiver holds (report.stet).
  | request  // What the receiver wants to have sent again (request.stet).

// Whether a kind of message goes from a receiver to a sender.
pub table is_feedback(kind: Kind) -> Bool {
  :opening or :literal or :packed => false
  :report or :request             => true
}

pub data Header { kind: Kind, session: u32, position: Position }
pub data Message { header: Header, body: [u8] }

// Whether some bytes have a header's fields in their places, whatever their checksum is.
pub spec fn begins_with(message: [u8], header: Header) -> Bool {
  message.size >= header_size
    and message.load_le64(4) == 256 * header.position + Int(header.kind)
    and message.load_le32(12) == header.session
}

pub fn seal(header: Header, body: [u8]) -> List<u8> {
  claim result.size == header_size + body.size
  claim open(result) is some(opened) and opened.header == header and opened.body == body

  var message = begin(header, body.size)
  message.extend(body)
  finish(message)
}

// Starts a message, for a caller that appends the body itself and then calls finish.
pub fn begin(header: Header, expected_body_size: Size) -> List<u8> {
  claim result.size == header_size and begins_with(result, header)

  var message = List<u8>()
  message.reserve_exact(header_size + expected_body_size)
  message.put_le32(0)
  message.put_le64((u64(header.position) << 8) | u64(Int(header.kind)))
  message.put_le32(header.session)
  message
}

pub fn finish(take message: List<u8>) -> List<u8> {
  require message.size >= header_size

  claim result.size == old message.size

  // It opens as the header that it was begun with, and all that was appended to that.
  claim every header: Header {
    if begins_with(old message, header) {
      open(result) is some(opened)
        and opened.header == header
        and opened.body == (old message)[header_size..]
    }
  }

  message.store_le32(0, crc.crc32c(0, message[4..]))
  message
}

// Returns none if the message is damaged.
pub fn open(message: [u8]) -> Message? {
  claim never panics
  claim terminates

  if message.size < header_size or message.load_le32(0) != crc.crc32c(0, message[4..]) {
    return none
  }

  header = Header {
    kind: try Kind.all.get(message[4]),
    session: message.load_le32(12),
    position: Int(message.load_le64(4) >> 8),
  }

  Message { header, body: message[header_size..] }
}

// Returns how many bytes a number takes in LEB128.
pub fn number_size(number: Size) -> Int {
  claim 1 <= result <= 10 and result == leb128.encoding(number).size

  max(1, (64 - u64(number).leading_zeros()).ceil_div(7))
}

// Reads a LEB128 number from a body. Returns none if it's cut short or is over the limit.
pub fn read_number(body: [u8], edit at: Int, limit: Size) -> Size? {
  claim if result is some(number) { number <= limit and 0 <= old at < at <= body.size }

  claim if 0 <= old at <= body.size
      and split_number(body[old at..]) is some((number, rest))
      and number <= limit {
    result == number and body[at..] == rest
  }

  // It reads what leb128.put wrote, and stops where that did.
  claim every number: Size {
    if number <= limit and appears_at(body, leb128.encoding(number), old at) {
      result == number and at == old at + leb128.encoding(number).size
    }
  }

  number = try leb128.read(body, edit at)
  if number <= u64(limit) { Int(number) } else { none }
}

// The LEB128 number that some bytes begin with, and the bytes after it.
pub spec fn split_number(bytes: [u8]) -> (Int, [u8])? {
  opaque

  claim if result is some((number, rest)) { number >= 0 and rest.size < bytes.size }

  size = leb128.end(bytes, 0)
  if size == 0 { none } else { (Int(leb128.first(bytes)), bytes[size..]) }
}

pub proof fn number_is_read(number: Size, rest: [u8]) {
  claim split_number(leb128.encoding(number) + rest) == (number, rest)
}
