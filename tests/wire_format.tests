// Examples of each kind of message, byte for byte.

import codec
import nevertwice { Receiver, Sender }

fn hex(digits: Str) -> List<u8> { codec.from_hex(digits) else panic("it isn't hex") }

// These were made before the tuning, apart from the request, which was worked out by hand. The
// packed frame's checksum is from the xxHash library for C.
test "messages that were made earlier still mean the same" {
  opening = hex("c98b7cc6000000000000000007000000")
  report = hex("711895b20325000000000000070000008008250025")
  literal = hex("960ee0af0125000000000000070000007065726469646f")
  packed = hex("31f886b4022c0000000000000700000061c016ea02c2a12c25")
  request = hex("46ecb81f042500000000000007000000070025fd1f0000")

  var sender = Sender.new(7, 1024), receiver = Receiver.new(1024)
  line = "El lago Titicaca está a 3812 metros."
  expect receiver.decode(concat([opening, line])) == line.bytes
  expect receiver.report() == report
  expect receiver.decode(packed) == "¡{line}".bytes
  expect receiver.request(receiver.gaps()[0]) == request

  expect sender.encode(line) == concat([opening, line])
  expect sender.handle_feedback(report).is_empty()
  expect sender.encode("perdido") == literal
  expect sender.handle_feedback(request) == [literal]
}

test "a packed frame from a version that checked packets by CRC-32C is asked for again" {
  var receiver = Receiver.new(1024)
  opening = hex("c98b7cc6000000000000000007000000")
  _ = receiver.decode(concat([opening, "El lago Titicaca está a 3812 metros."]))
  packed = hex("8fbddf0a022c0000000000000700000062eee66c02c2a12c25")
  expect receiver.decode(packed) fails :needs_literal(_, :different)
}
