// Picks the places in a packet at which to look for repeats.
//
// Each place has a fingerprint of the 31 bytes before it, and an anchor is a place where that has
// one of a few values. So the same text has the same anchors however it's cut into packets.
//
// Every bit of a byte has to count towards every bit of a fingerprint, or data with few different
// bytes might never have those values. It takes three steps, each for 32 places at once:
//
//   roll  a hash of eight bits is doubled and xored with each byte, and its top bit is kept
//   mix   each of those bits is xored with seven of the 16 before it
//   test  a place's fingerprint is the last eight mixed bits, with the oldest lowest

import masks

// An anchor is looked up by the window of bytes that ends at it. Major anchors are few and have
// long windows, so they find long repeats cheaply. Minor ones find the short repeats in between.
pub table Rank | window_size: Size {
  minor        | min_window_size
  major        | max_window_size
}

pub const min_window_size = 32
pub const max_window_size = 64

// One place in 256 has this fingerprint, and one in 32 has the same low bits. Neither pattern can
// overlap itself, so anchors never crowd together. A run of one byte has a fingerprint of 0, so
// there's an anchor near the start of each long run, and none after that.
const major_fingerprint: u8 = 1
const minor_bits = 5

const fingerprint_size = 31
const block_size = 64

// How many bytes a block's fingerprints cover.
const block_reach = block_size + fingerprint_size - 1

// A bit for each of 64 places, which is set if it's an anchor.
data Block { minor: u64, major: u64 }

// A place is the offset where its window ends.
const first_place = min_window_size

pub type Anchors { blocks: List<Block> }

// Finds a packet's anchors, in one pass.
pub simd fn scan(packet: [u8]) -> Anchors {
  var blocks = List<Block>()
  if packet.size < first_place { return Anchors { blocks } }

  blocks.reserve_exact(packet.size / block_size + 1)
  for place in first_place..=packet.size by block_size {
    // This is what makes it a single pass.
    invariant is_unscanned_from(place)

    block = scan_block(packet, place)

    // A block always has a minor anchor, or a short packet or a run would often have none.
    blocks.push(Block { minor: max(block.minor, 1), major: block.major })
  }

  // A packet's first long window is a major anchor, for a later packet that's cut at the same
  // place.
  if max_window_size <= packet.size { blocks[0].major |= u64(1) << (max_window_size - first_place) }

  Anchors { blocks }
}

// Whether all the blocks that have been scanned so far end before a place.
pub spec fn is_unscanned_from(place: Int) -> Bool {
  every scan_block(scanned, first) returned _ { min(first + block_size, scanned.size + 1) <= place }
}

// Returns the anchors from a place on, for a whole block or as far as the packet goes.
inline fn scan_block(packet: [u8], place: Size) -> Block {
  require fingerprint_size <= place <= packet.size

  rest = packet[place - fingerprint_size..]
  if rest.size >= block_reach { return scan_whole_block(rest[..block_reach]) }

  var padded = [u8(0); block_reach]
  missing = block_reach - rest.size
  last = if packet.size >= block_reach {
    scan_whole_block(packet[packet.size - block_reach..])
  } else {
    padded[missing..].copy_from(rest)
    scan_whole_block(padded)
  }

  Block { minor: last.minor >> missing, major: last.major >> missing }
}

inline fn scan_whole_block(bytes: [u8]) -> Block {
  require bytes.size == block_reach

  (early, middle, late) = (roll(bytes[..39]), roll(bytes[32..71]), roll(bytes[55..]))
  (low, high) = (half_block(early | (middle <<% 32)), half_block(middle | (late <<% 23)))
  Block { minor: low.minor | (high.minor <<% 32), major: low.major | (high.major <<% 32) }
}

// Returns the top bits of the hashes of 32 runs of eight bytes, each a byte on from the last.
inline fn roll(bytes: [u8]) -> u64 {
  require bytes.size == 39

  var hashes = [u8(0); 32]
  for step in 0..8 {
    for k in 0..32 { hashes[k] = (hashes[k] +% hashes[k]) ^ bytes[step + k] }
  }

  u64(masks.bitmask_x32(k => hashes[k] >= 0x80))
}

// Returns the anchors of 32 places, from the 55 rolled bits that their fingerprints cover.
inline fn half_block(rolled: u64) -> Block {
  var mixed = rolled
  for distance in [1, 6, 9] { mixed ^= mixed >> distance }

  var block = Block { minor: 0xffff_ffff, major: 0xffff_ffff }
  for bit in 0..8 {
    block.major &= if (major_fingerprint >> bit) & 1 == 1 { mixed >> bit } else { ~mixed >> bit }
    if bit < minor_bits { block.minor = block.major }
  }

  block
}

// Calls visit with each anchor of a rank that's after one offset and no later than another.
pub inline fn Anchors.each(self, rank: Rank, after: Size, until: Size, visit: fn(Size)) {
  from = max(after + 1, rank.window_size)
  if from > until { return }

  for number in (from - first_place) / block_size..=(until - first_place) / block_size {
    block = @blocks.get(number) else return
    var mask = if rank == :minor { block.minor } else { block.major }
    while mask != 0 {
      place = first_place + number * block_size + masks.first_set_bit(mask)
      if from <= place <= until { visit(place) }
      mask = masks.clear_first_set_bit(mask)
    }
  }
}
