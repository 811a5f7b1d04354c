part of packed

// What pack writes for a packet's bytes from an offset on.
spec fn written(start: Int, packet: [u8], repeats: [Repeat], from: Int) -> [u8] {
  repeat = repeats.first() else {
    rest = packet.slice(from, packet.size) else []
    return if rest.is_empty() { [] } else { leb128.encoding(rest.size) + rest }
  }

  literal = packet.slice(from, repeat.offset) else []
  leb128.encoding(literal.size)
    + literal
    + leb128.encoding(max(0, start - repeat.source.start))
    + leb128.encoding(repeat.source.size())
    + written(start, packet, repeats[1..], repeat.end())
}

proof fn written_is_read(start: Position, packet: [u8], repeats: [Repeat], from: Int) {
  require packet.size < 1 << 56
  require every repeat in repeats { repeat.source.start < repeat.source.end <= start }
  decreases repeats.size

  claim from_literal(start, written(start, packet, repeats, from))
    == replaced(packet, repeats, from)

  if repeats.first() is some(repeat) {
    later = written(start, packet, repeats[1..], repeat.end())
    sized = leb128.encoding(repeat.source.size()) + later
    wire.number_is_read(start - repeat.source.start, sized)
    wire.number_is_read(repeat.source.size(), later)
    written_is_read(start, packet, repeats[1..], repeat.end())
  }
}

// The origins of a packet's bytes from an offset on, when these repeats are replaced.
spec fn replaced(packet: [u8], repeats: [Repeat], from: Int) -> List<Origin> {
  repeat = repeats.first() else return given(packet.slice(from, packet.size) else [])
  given(packet.slice(from, repeat.offset) else [])
    + copied(repeat.source.start, repeat.source.size())
    + replaced(packet, repeats[1..], repeat.end())
}

proof fn replaced_is_packet(packet: [u8], repeats: [Repeat], from: Int) {
  require 0 <= from <= (repeats.first()?.offset else packet.size)
  require every repeat in repeats { repeat.end() <= packet.size }
  require every i in 1..repeats.size { repeats[i - 1].end() <= repeats[i].offset }
  decreases repeats.size

  claim replaced(packet, repeats, from).size == packet.size - from
  claim every i, origin in replaced(packet, repeats, from) {
    is_origin_of(origin, packet, from + i, repeats)
  }

  if repeats.first() is some(repeat) { replaced_is_packet(packet, repeats[1..], repeat.end()) }
}
