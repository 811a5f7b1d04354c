// Bytes that the receiver has confirmed aren't sent again.

import random
import ./helpers { Fetch, Link, a, noise }

test "a page is only replaced once it's confirmed, and then however it's cut into packets" {
  var link = Link.new(1 << 16, 1 << 16)
  page = noise(1, 6000)
  expect link.deliver_page(page, 1000) == 6000
  expect link.deliver_page(page, 1000) == 6000
  link.report()

  // Each packet takes its checksum and one reference.
  packet_size = each(300, 777, 1000, 6000)
  expect link.deliver_page(page, packet_size) <= 10 * page.size.ceil_div(packet_size)
}

fn expect_found_when_cut_again(page: [u8], skipped: Int, packet_size: Int) {
  var link = Link.new(1 << 20, 1 << 20)
  link.fetch(page)
  rest = page[skipped..]
  expect link.fetch(rest, Fetch { piece_size: packet_size })[0] <= rest.size * 3 / 100
}

test "a page whose bytes only differ in their high bits is found when it's cut differently" {
  high_bits: u8 = each(0xf0, 0x80)
  expect_found_when_cut_again(noise(12, 100_000).map(byte => byte & high_bits), 7, 1400)
}

test "so is a gray picture in two shades" {
  shades = noise(13, 10_000).map(byte => byte & 0x80)
  expect_found_when_cut_again(shades.flat_map(shade => List.filled(3, shade)), 7, 1400)
}

// Ways for a page to be made of only two different bytes.
type Texture =
  | mixed   // Each byte is either.
  | padded  // Every second byte is the same, as in UTF-16.
  | pixels  // Each byte comes three times in a row.
  | sparse  // One of them is rare.

test "so is a page of any two bytes, however they're laid out" (seed: u64, texture: Texture) {
  set_time_limit(120s)
  var rng = random.new(seed), page = List<u8>()

  // The lowest bit in which they differ is as likely to be one as another.
  usual = u8(rng.below(256))
  other = usual ^ (u8(rng.below(256) | 1) <<% rng.below(8))
  while page.size < 30_000 {
    byte = if rng.chance(if texture == :sparse { 0.125 } else { 0.5 }) { other } else { usual }
    match texture {
      :mixed | :sparse => page.push(byte)
      :padded => page.extend([byte, usual])
      :pixels => page.extend([byte; 3])
    }
  }

  expect_found_when_cut_again(page, 1 + rng.below(100), 1300 + rng.below(160))
}

test "a page with a few changes costs little more than the changes" {
  var link = Link.new(1 << 16, 1 << 16)
  page = noise(2, 6000)
  link.deliver_page(page, 1400)
  link.report()
  changed = concat(["Hola, Nayra", page[..2000], "lunes", page[2003..4500], page[4600..]])
  expect link.deliver_page(changed, 1400) < 100
}

test "short packets and runs of one byte are replaced too" {
  var link = Link.new(1 << 16, 1 << 16)
  for packet in List.filled_by(20, n => noise(n, 32 + n)) + [List.filled(1400, u8(0))] {
    link.deliver_page(packet, 1400)
    link.report()
    expect link.deliver_page(packet, 1400) <= 10
  }
}

test "a packet of under 32 bytes goes in full, even if it's a repeat" {
  (packet_size, frame_size) = each((31, 47), (32, 23))
  var link = Link.new()
  link.deliver(a[..packet_size])
  link.report()
  expect link.deliver(a[..packet_size]).size == frame_size
}

test "what either end has overwritten is sent in full" {
  (sender_size, receiver_size) = each((1 << 12, 1 << 16), (1 << 16, 1 << 12))
  var link = Link.new(sender_size, receiver_size)
  page = noise(4, 1000)
  link.deliver_page(page, 1000)
  link.report()
  link.deliver_page(noise(5, 1 << 12), 1000)
  expect link.deliver_page(page, 1000) == 1000
}

test "a packet that's larger than the history is sent in full" {
  var link = Link.new(1024, 1024)
  page = noise(6, 600)
  link.deliver_page(page, 600)
  link.report()
  expect link.deliver_page(page + page, 1200) == 1200
}

test "a repeat is one reference wherever the ring's seam falls in it" {
  var link = Link.new(1024, 1024)
  link.deliver_page(noise(7, each(925, 950, 1000, 1023)), 1400)
  packet = noise(8, 100)
  link.deliver_page(packet, 100)
  link.report()
  expect link.deliver_page(packet, 100) == 7
}

test "a page is followed through packets that are too small and too many to list" {
  var link = Link.new(1 << 14, 1 << 14)
  page = noise(9, 6000)
  link.deliver_page(page, 100)
  link.report()
  expect link.deliver_page(page, 75) <= 10 * page.size / 75
}
