const sample = Header { kind: :literal, session: 0x0b0a_0908, position: 0x07_0605_0403_0201 }

test "the header, worked by hand" {
  message = seal(sample, "hola")
  expect message[4..] == [1, 1, 2, 3, 4, 5, 6, 7, 8, 9, 10, 11, 'h', 'o', 'l', 'a']
  expect message.le32(0) == crc.crc32c(0, message[4..])
}

test "opening undoes sealing" (header: Header, body: List<u8>) {
  expect open(seal(header, body)) == Message { header, body }
}

test "a message that has a bit flipped or is cut short is refused" {
  message = seal(sample, "hola")
  for size in 0..message.size { expect open(message[..size]) is none }

  for bit in 0..8 * message.size {
    var flipped = copy message
    flipped[bit / 8] ^= u8(1) << (bit % 8)
    expect open(flipped) is none
  }
}

test "an unknown kind is refused" {
  var message = seal(sample, "")
  message[4] = u8(Kind.all.size)
  message.store_le32(0, crc.crc32c(0, message[4..]))
  expect open(message) is none
}
