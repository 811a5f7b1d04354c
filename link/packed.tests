test "a body, worked by hand" {
  repeats = [
    Repeat { offset: 2, source: Span { start: 10, end: 13 } },
    Repeat { offset: 5, source: Span { start: 98, end: 100 } },
  ]

  var body = List<u8>()
  pack(100, "ab-----c", repeats, edit body)
  expect body.le32(0) == u32.wrap(xxh.xxh64("ab-----c"))
  expect body[4..] == [2, 'a', 'b', 90, 3, 0, 2, 2, 1, 'c']

  parsed = parse(100, body) else panic("it was refused")
  expect parsed.span == Span { start: 100, end: 108 }
  expect parsed.pieces
    == [:literal("ab"), :reference(repeats[0].source), :reference(repeats[1].source), :literal("c")]
}

test "a packet in two parts has the same body, wherever it's cut" {
  packet = "El lago Titicaca está a 3812 metros sobre el nivel del mar, en el altiplano.".bytes
  repeats = [Repeat { offset: 20, source: Span { start: 10, end: 40 } }]
  seam = each(0..=packet.size)

  var whole = List<u8>(), parted = List<u8>()
  pack(100, packet, repeats, edit whole)
  pack(100, packet[..seam], repeats, edit parted, back: packet[seam..])
  expect parted == whole
}

test "an impossible body is refused" {
  expect parse(100, [0, 0, 0]) is none                        // The checksum is cut short.
  expect parse(100, [0, 0, 0, 0, 2, 'a']) is none             // So is a literal.
  expect parse(100, [0, 0, 0, 0, 0, 90]) is none              // So is a reference.
  expect parse(100, [0, 0, 0, 0, 0, 101, 1]) is none          // It refers to before the stream.
  expect parse(100, [0, 0, 0, 0, 0, 5, 6]) is none            // It refers to its own packet.
  expect parse((1 << 56) - 1, [0, 0, 0, 0, 0, 5, 5]) is none  // It ends past the last position.
}
