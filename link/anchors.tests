import random

fn anchors_of(packet: [u8]) -> List<Anchor> {
  var scanner = Scanner.new(), found = List<Anchor>()
  scanner.scan(packet, batch => found.extend(batch))
  found
}

// The plain version works out each window's fingerprint from nothing.
fn plain_anchors_of(packet: [u8]) -> List<Anchor> {
  var places = List<Anchor>(), found = List<Anchor>()
  for end in 32..=packet.size {
    var fingerprint = u64(0)
    for age in 0..32 {
      fingerprint = fingerprint +% (gear[packet[end - 1 - age]] <<% (2 * age))
    }

    places.push(Anchor { end, fingerprint })
  }

  for stretch in places.chunks(256) {
    chosen = stretch.filter(place => place.fingerprint >> 59 == 0)
    if chosen.is_empty() { found.push(stretch[stretch.size - 1]) } else { found.extend(chosen) }
  }

  found
}

test "the scanner agrees with the plain version" (seed: u64) {
  var rng = random.new(seed)
  packet = rng.bytes(rng.below(2500))
  expect anchors_of(packet) == plain_anchors_of(packet)
}

test "it agrees at the edges of a window, a stretch and a batch" {
  var rng = random.new(1)
  packet = rng.bytes(each(0, 31, 32, 33, 287, 288, 2079, 2080, 5000))
  expect anchors_of(packet) == plain_anchors_of(packet)
}

test "a run of one byte has anchors, at every place or once in each stretch" {
  counts = List.filled_by(256, byte => anchors_of(List.filled(31 + 4096, u8(byte))).size)
  expect Set.of(counts) == Set.of([16, 4096])
}

test "the same text has the same anchors wherever it starts" {
  var rng = random.new(2)
  text = rng.bytes(4000)
  whole = anchors_of(text).filter(anchor => anchor.end >= 1000 + 32)
  part = anchors_of(text[1000..]).map(anchor => Anchor { ..anchor, end: anchor.end + 1000 })
  expect part == whole and 70 < whole.size < 120
}
