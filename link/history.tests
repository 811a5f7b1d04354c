const size = 1024

type Start = Int where 0 <= it <= 4 * size
type Length = Int where 0 <= it <= 2 * size + 1

test "the window has the last byte written to each position" (writes: List<(Start, Length)>) {
  var history = History.new(size), stream = List<u8?>()
  for number, (start, length) in writes {
    bytes = List.filled_by(length, i => u8((i + 37 * number) % 251))
    history.write(start, bytes)
    stream.grow_to(start + length, none)
    for i, byte in bytes { stream[start + i] = byte }

    window = history.window()
    expect window.end == stream.size and window.size() == min(size, stream.size)

    var kept = List<u8>()
    history.read(window, edit kept)
    expect every i, byte in kept { (stream[window.start + i] else byte) == byte }
  }
}

test "a late write doesn't overwrite the bytes that took its place" {
  var history = History.new(size), kept = List<u8>()
  history.write(size, "newer")
  history.write(0, "older bytes")
  history.read(Span { start: size, end: size + 5 }, edit kept)
  history.read(Span { start: 5, end: 11 }, edit kept)
  expect kept == "newer bytes".bytes
}
