// Bytes that the receiver has confirmed aren't sent again.

import nevertwice { HistorySize, Receiver, Sender, header_size }
import random

unique type Link { sender: Sender, receiver: Receiver }

fn Link.new(sender_size: HistorySize, receiver_size: HistorySize) -> Link {
  Link { sender: Sender.new(1, sender_size), receiver: Receiver.new(receiver_size) }
}

// Carries a page, and returns how many bytes that took, apart from headers.
fn Link.carry(edit self, page: [u8], packet_size: Int) -> Int {
  var carried = 0
  for packet in page.chunks(packet_size) {
    frame = @sender.encode(packet)
    expect @receiver.decode(frame) == packet
    carried += frame.size - header_size
  }

  carried
}

fn Link.confirm(edit self) { _ = @sender.handle_feedback(@receiver.report()) }

// Carries packets with a report after every sixteen and at the end. Returns their frames' size.
fn Link.fetch(edit self, packets: [[u8]]) -> Int {
  var carried = 0
  for batch in packets.chunks(16) {
    for packet in batch { carried += header_size + @carry(packet, packet.size) }
    @confirm()
  }

  carried
}

fn Link.fetch_shuffled(edit self, page: [u8], piece_size: Int) -> Int {
  var rng = random.new(1), pieces = page.chunks(piece_size).list()
  rng.shuffle(edit pieces)
  @fetch(pieces)
}

fn noise(seed: Int, size: Size) -> List<u8> {
  var rng = random.new(seed)
  rng.bytes(size)
}

test "a page is only replaced once it's confirmed, and then however it's cut into packets" {
  var link = Link.new(1 << 16, 1 << 16)
  page = noise(1, 6000)
  expect link.carry(page, 1000) == 6000
  expect link.carry(page, 1000) == 6000
  link.confirm()

  // Each packet takes its checksum and one reference.
  packet_size = each(300, 777, 1000, 6000)
  expect link.carry(page, packet_size) <= 10 * page.size.ceil_div(packet_size)
}

fn expect_found_when_cut_again(page: [u8], skipped: Int, packet_size: Int) {
  var link = Link.new(1 << 20, 1 << 20)
  _ = link.fetch(page.chunks(1460).list())
  rest = page[skipped..]
  expect link.fetch(rest.chunks(packet_size).list()) <= rest.size * 3 / 100
}

test "a page whose bytes only differ in their high bits is found when it's cut differently" {
  high_bits: u8 = each(0xf0, 0x80)
  expect_found_when_cut_again(noise(12, 100_000).map(byte => byte & high_bits), 7, 1400)
}

test "so is a gray picture in two shades" {
  shades = noise(13, 10_000).map(byte => byte & 0x80)
  expect_found_when_cut_again(shades.flat_map(shade => List.filled(3, shade)), 7, 1400)
}

// Ways for a page to be made of only two different bytes.
type Texture =
  | mixed   // Each byte is either.
  | padded  // Every second byte is the same, as in UTF-16.
  | pixels  // Each byte comes three times in a row.
  | sparse  // One of them is rare.

test "so is a page of any two bytes, however they're laid out" (seed: u64, texture: Texture) {
  set_time_limit(120s)
  var rng = random.new(seed), page = List<u8>()

  // The lowest bit in which they differ is as likely to be one as another.
  usual = u8(rng.below(256))
  other = usual ^ (u8(rng.below(256) | 1) <<% rng.below(8))
  while page.size < 30_000 {
    byte = if rng.chance(if texture == :sparse { 0.125 } else { 0.5 }) { other } else { usual }
    match texture {
      :mixed | :sparse => page.push(byte)
      :padded => page.extend([byte, usual])
      :pixels => page.extend([byte; 3])
    }
  }

  expect_found_when_cut_again(page, 1 + rng.below(100), 1300 + rng.below(160))
}

test "a page with a few changes costs little more than the changes" {
  var link = Link.new(1 << 16, 1 << 16)
  page = noise(2, 6000)
  _ = link.carry(page, 1400)
  link.confirm()
  changed = concat(["Hola, Nayra", page[..2000], "lunes", page[2003..4500], page[4600..]])
  expect link.carry(changed, 1400) < 100
}

test "short packets and runs of one byte are replaced too" {
  var link = Link.new(1 << 16, 1 << 16)
  for packet in List.filled_by(20, n => noise(n, 32 + n)) + [List.filled(1400, u8(0))] {
    _ = link.carry(packet, 1400)
    link.confirm()
    expect link.carry(packet, 1400) <= 10
  }
}

test "a popular page is still replaced after its first copy is overwritten, while reports lag" {
  var link = Link.new(1 << 14, 1 << 14)
  page = noise(3, 2000)
  _ = link.carry(page, 1000)
  link.confirm()
  packet_size = each(1000, 700)
  for fetch in 0..40 {
    expect link.carry(page, packet_size) < 100
    if fetch % 2 == 1 { link.confirm() }
  }
}

test "a page that's fetched again and again, with no pause, can be found from its middle" {
  var link = Link.new(1 << 17, 1 << 17)
  page = noise(10, 4200)
  for _ in 0..70 {
    _ = link.carry(page, 1400)
    link.confirm()
  }

  // The history has thirty copies of this.
  expect link.carry(page[2000..3400], 1400) <= 10
}

test "however often a page was fetched, its long pieces are found in any order" (seed: u64) {
  set_time_limit(120s)
  var rng = random.new(seed)
  reach: HistorySize = 1 << 17
  var link = Link.new(reach << rng.below(3), reach)

  // The page is fixed, since about one random piece in a hundred has no major anchor at all.
  page = noise(10, 4200)

  // The pauses may be much shorter than an era, or longer. The history is lapped twice.
  max_pause = 1 << rng.below(16)
  var sent = 0
  while sent < 2 * reach {
    pause = List.filled(rng.below(max_pause), u8(0))
    _ = link.carry(page, 1400) + link.carry(pause, 1400)
    link.confirm()
    sent += page.size + pause.size
  }

  for piece in reverse page[200..].chunks(1400).list() { expect link.carry(piece, 1400) < 50 }
}

test "a popular page's short pieces are found in any order, once its first copy has gone" {
  set_time_limit(120s)
  var link = Link.new(1 << 20, 1 << 20)
  page = noise(11, 200_000)
  for _ in 0..12 { _ = link.fetch(page.chunks(1460).list()) }

  (piece_size, max_percent) = each((100, 40), (300, 11), (536, 7))
  expect link.fetch_shuffled(page[7..], piece_size) <= page[7..].size * max_percent / 100
}

test "however a page was fetched before, its last copy saves what an only copy would" (seed: u64) {
  set_time_limit(120s)
  var rng = random.new(seed)
  size: HistorySize = 1 << 16
  var popular = Link.new(size, size), once = Link.new(size, size)
  page = rng.bytes(500 + rng.below(2500))
  _ = popular.carry(List.filled(size + rng.below(5000), u8(0)), 1460)

  // The fetches may come in a burst, and a header on each packet keeps them off the page's trail.
  (max_pause, own_header_size) = (1 << rng.below(15), 40 * rng.below(2))
  for _ in 0..1 + rng.below(4) {
    _ = popular.fetch(page.chunks(500 + rng.below(1000)).list())
    _ = popular.carry(List.filled(rng.below(max_pause), u8(0)), 1460)
  }

  var last_size = 0
  for part in page.chunks(500 + rng.below(1000)) {
    packet = concat([rng.bytes(own_header_size), part])
    _ = popular.fetch([packet]) + once.fetch([packet])
    last_size += packet.size
  }

  // By the end of the pieces, the last copy is the oldest thing in the history.
  wanted = page[page.size / 4..][..page.size / 2]
  later = List.filled(size - last_size - wanted.size, u8(0))
  _ = popular.fetch(later.chunks(1460).list()) + once.fetch(later.chunks(1460).list())

  // One piece is let off, since one that has no anchor is only found if a trail leads to it.
  piece_size = 64 + rng.below(200)
  expect popular.fetch_shuffled(wanted, piece_size)
    <= once.fetch_shuffled(wanted, piece_size) + piece_size
}

test "what either end has overwritten is sent in full" {
  (sender_size, receiver_size) = each((1 << 12, 1 << 16), (1 << 16, 1 << 12))
  var link = Link.new(sender_size, receiver_size)
  page = noise(4, 1000)
  _ = link.carry(page, 1000)
  link.confirm()
  _ = link.carry(noise(5, 1 << 12), 1000)
  expect link.carry(page, 1000) == 1000
}

test "a packet that's larger than the history is sent in full" {
  var link = Link.new(1024, 1024)
  page = noise(6, 600)
  _ = link.carry(page, 600)
  link.confirm()
  expect link.carry(page + page, 1200) == 1200
}

test "a repeat is one reference wherever the ring's seam falls in it" {
  var link = Link.new(1024, 1024)
  _ = link.carry(noise(7, each(925, 950, 1000, 1023)), 1400)
  packet = noise(8, 100)
  _ = link.carry(packet, 100)
  link.confirm()
  expect link.carry(packet, 100) == 7
}

test "a page is followed through packets that are too small and too many to list" {
  var link = Link.new(1 << 14, 1 << 14)
  page = noise(9, 6000)
  _ = link.carry(page, 100)
  link.confirm()
  expect link.carry(page, 75) <= 10 * page.size / 75
}
