// A page costs no more for being popular, while its first copy is in both histories, and it's
// still found once that copy has gone.

import nevertwice { HistorySize }
import random
import ./helpers { Fetch, Link, noise }

const long_page = noise(1, 200_000)

test "two pupils who fetch short pieces at once each take what one alone does" {
  set_time_limit(120s)
  how = each(
    Fetch { piece_size: 100, is_shuffled: true },
    Fetch { piece_size: 256, prefix_size: 40 },
  )
  carried = [1, 2].map(pupils => {
    var link = Link.new()
    link.fetch(long_page)
    link.fetch(noise(3, 8_000_000))
    link.fetch(long_page[7..], Fetch { ..how, pupils })
  })

  for own in carried[1] { expect own <= carried[0][0] * 11 / 10 }
}

test "so does the next pupil, after a class has fetched it in small packets" {
  set_time_limit(120s)
  var link = Link.new()
  link.fetch(long_page)
  link.fetch(long_page, Fetch { piece_size: each(256, 536), pupils: 30 })
  expect link.fetch(long_page[7..], Fetch { is_shuffled: true })[0] <= 3918
}

fn any_fetch(edit rng: random.Rng) -> Fetch {
  Fetch {
    piece_size: 64 + rng.below(32 << rng.below(7)),
    pupils: 1 + rng.below(4),
    is_shuffled: rng.chance(0.5),
    prefix_size: 40 * rng.below(2),
    seed: rng.below(1 << 32),
  }
}

test "however others have fetched a page since, each pupil takes what one alone does" (seed: u64) {
  set_time_limit(120s)
  var rng = random.new(seed), popular = Link.new(1 << 20), quiet = Link.new(1 << 20)
  short_page = rng.bytes(40_000)
  for bytes in [short_page, rng.bytes(rng.below(200_000))] {
    popular.fetch(bytes)
    quiet.fetch(bytes)
  }

  for _ in 0..rng.below(3) { popular.fetch(short_page, any_fetch(edit rng)) }

  how = any_fetch(edit rng)
  alone = quiet.fetch(short_page[7..], Fetch { ..how, pupils: 1 })[0]
  for own in popular.fetch(short_page[7..], how) { expect own <= alone * 11 / 10 }
}

test "a popular page is still replaced after its first copy is overwritten, while reports lag" {
  var link = Link.new(1 << 14, 1 << 14)
  page = noise(3, 2000)
  link.deliver_page(page, 1000)
  link.report()
  packet_size = each(1000, 700)
  for fetch in 0..40 {
    expect link.deliver_page(page, packet_size) < 100
    if fetch % 2 == 1 { link.report() }
  }
}

test "a page that's fetched again and again, with no pause, can be found from its middle" {
  var link = Link.new(1 << 17, 1 << 17)
  page = noise(10, 4200)
  for _ in 0..70 {
    link.deliver_page(page, 1400)
    link.report()
  }

  // The history has thirty copies of this.
  expect link.deliver_page(page[2000..3400], 1400) <= 10
}

test "however often a page was fetched, its long pieces are found in any order" (seed: u64) {
  set_time_limit(120s)
  var rng = random.new(seed)
  reach: HistorySize = 1 << 17
  var link = Link.new(reach << rng.below(3), reach)

  // The page is fixed, since about one random piece in a hundred has no major anchor at all.
  page = noise(10, 4200)

  // A pause may be anything from no bytes to a quarter of the history, which is lapped twice.
  max_pause = 1 << rng.below(16)
  var sent = 0
  while sent < 2 * reach {
    pause = List.filled(rng.below(max_pause), u8(0))
    link.deliver_page(page, 1400)
    link.deliver_page(pause, 1400)
    link.report()
    sent += page.size + pause.size
  }

  for piece in reverse page[200..].chunks(1400).list() {
    expect link.deliver_page(piece, 1400) < 50
  }
}

fn Link.fetch_shuffled(edit self, bytes: [u8], piece_size: Int) -> Int {
  @fetch(bytes, Fetch { piece_size, is_shuffled: true, seed: 1 })[0]
}

test "a popular page's short pieces are found in any order, once its first copy has gone" {
  set_time_limit(120s)
  var link = Link.new(1 << 20, 1 << 20)
  page = noise(11, 200_000)
  for _ in 0..12 { link.fetch(page) }

  (piece_size, max_percent) = each((100, 40), (300, 11), (536, 7))
  expect link.fetch_shuffled(page[7..], piece_size) <= page[7..].size * max_percent / 100
}

test "however a page was fetched before, its last copy saves what an only copy would" (seed: u64) {
  set_time_limit(120s)
  var rng = random.new(seed)
  size: HistorySize = 1 << 16
  var popular = Link.new(size, size), once = Link.new(size, size)
  page = rng.bytes(500 + rng.below(2500))
  popular.deliver_page(List.filled(size + rng.below(5000), u8(0)), 1460)

  // The fetches may come in a burst, and a header on each packet keeps them off the page's trail.
  (max_pause, own_header_size) = (1 << rng.below(15), 40 * rng.below(2))
  for _ in 0..1 + rng.below(4) {
    popular.fetch(page, Fetch { piece_size: 500 + rng.below(1000) })
    popular.deliver_page(List.filled(rng.below(max_pause), u8(0)), 1460)
  }

  var last_size = 0
  for part in page.chunks(500 + rng.below(1000)) {
    packet = concat([rng.bytes(own_header_size), part])
    popular.fetch(packet, Fetch { piece_size: packet.size })
    once.fetch(packet, Fetch { piece_size: packet.size })
    last_size += packet.size
  }

  // By the end of the pieces, the last copy is the oldest thing in the history.
  wanted = page[page.size / 4..][..page.size / 2]
  later = List.filled(size - last_size - wanted.size, u8(0))
  popular.fetch(later)
  once.fetch(later)

  // One piece is let off, since one that has no anchor is only found if a trail leads to it.
  piece_size = 64 + rng.below(200)
  expect popular.fetch_shuffled(wanted, piece_size)
    <= once.fetch_shuffled(wanted, piece_size) + piece_size
}
