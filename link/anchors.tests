import random

fn anchors_of(packet: [u8], rank: Rank) -> List<Size> {
  var found = List<Size>()
  scan(packet).each(rank, 0, packet.size, place => found.push(place))
  found
}

// The plain version works out each place's fingerprint from nothing.
fn is_plain_anchor(packet: [u8], rank: Rank, place: Size) -> Bool {
  window = packet[place - 31..place]
  var fingerprint = 0
  for bit in 0..8 {
    for start in [0, 1, 6, 7, 9, 10, 15, 16] {
      for i in 0..8 {
        fingerprint ^= Int((window[bit + start + i] >> i) & 1) << bit
      }
    }
  }

  if rank == :major { fingerprint == 1 } else { fingerprint % 32 == 1 }
}

fn plain_anchors_of(packet: [u8], rank: Rank) -> List<Size> {
  var places = List<Size>(), found = List<Size>()
  for place in 32..=packet.size { places.push(place) }
  for block in places.chunks(64) {
    var chosen = block.filter(place => is_plain_anchor(packet, rank, place))
    if rank == :minor and chosen.is_empty() { chosen.push(block[0]) }
    if rank == :major and block.has(64) { chosen.push_unique(64) }
    found.extend(chosen.sorted())
  }

  found.filter(place => rank == :minor or place >= 64)
}

test "the scanner agrees with the plain version" (seed: u64, rank: Rank) {
  var rng = random.new(seed)
  packet = rng.bytes(1 + rng.below(2500))
  expected = plain_anchors_of(packet, rank)
  expect anchors_of(packet, rank) == expected

  (from, until) = (rng.below(packet.size), rng.below(packet.size))
  var part = List<Size>()
  scan(packet).each(rank, from, until, place => part.push(place))
  expect part == expected.filter(place => from < place <= until)
}

test "it agrees at the edges of a window and a block" {
  var rng = random.new(1)
  size = each(1, 31, 32, 33, 63, 64, 70, 71, 72, 95, 96, 97, 5000)

  // In the run, no place has an anchor's fingerprint.
  packet = each(rng.bytes(size), List.filled(size, u8(0x95)))
  rank = each(Rank.all)
  expect anchors_of(packet, rank) == plain_anchors_of(packet, rank)
}

test "a run of one byte has one minor anchor in each block" {
  counts = List.filled_by(256, byte => anchors_of(List.filled(31 + 4096, u8(byte)), :minor).size)
  expect Set.of(counts) == Set.of([64])
}

test "the same text has the same anchors wherever it starts" {
  var rng = random.new(2)
  text = rng.bytes(4000)
  (rank, fewest, most) = each((Rank.minor, 70, 120), (Rank.major, 5, 20))

  // This leaves out the anchors that are only there for their place in a packet or a block.
  whole =
    anchors_of(text, rank).filter(place => { place > 1064 and is_plain_anchor(text, rank, place) })

  part = anchors_of(text[1000..], rank)
    .map(place => place + 1000)
    .filter(place => place > 1064 and is_plain_anchor(text, rank, place))
  expect part == whole and fewest < whole.size < most
}

test "text of any two letters has its share of anchors, whichever bits they differ in" {
  var rng = random.new(3)
  (rank, spacing) = each((Rank.minor, 32), (Rank.major, 256))
  for difference in 1..256 {
    letter = u8(rng.below(256))
    text = List.filled_by(100 * spacing, _ => letter ^ u8(difference * rng.below(2)))
    count = anchors_of(text, rank).count(place => is_plain_anchor(text, rank, place))
    expect 60 <= count <= 140
  }
}
