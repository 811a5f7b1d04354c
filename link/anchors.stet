// Picks the places in a packet at which to look for repeats.
//
// At each byte, a rolling fingerprint is doubled and has the byte added to it. It has eight bits,
// so it covers the last eight bytes, and a vector holds those of 32 places at once. An anchor is a
// place where it has one of a few values. That only depends on those bytes, so the same text has
// the same anchors however it's cut into packets.

import masks

// An anchor is looked up by the window of bytes that ends at it. Major anchors are few and have
// long windows, so they find long repeats cheaply. Minor ones find the short repeats in between.
pub table Rank | window_size: Size {
  minor        | min_window_size
  major        | max_window_size
}

pub const min_window_size = 32
pub const max_window_size = 64

// One place in 256 has this fingerprint, and one in 32 has the same top bits. A run of one byte has
// minus that byte, so no run of zeros or of an ASCII character is all anchors.
const major_fingerprint: u8 = 0x6b
const minor_bits: u8 = 0xf8

const fingerprint_size = 8
const block_size = 64

// How many bytes a block's fingerprints cover.
const block_reach = block_size + fingerprint_size - 1

// A bit for each of 64 places, which is set if it's an anchor.
data Block { minor: u64, major: u64 }

// A place is the offset where its window ends.
const first_place = min_window_size

pub type Anchors { blocks: List<Block> }

// Finds a packet's anchors, in one pass.
pub simd fn scan(packet: [u8]) -> Anchors {
  var blocks = List<Block>()
  blocks.reserve_exact(packet.size / block_size + 1)
  for place in first_place..=packet.size by block_size {
    invariant is_unscanned_from(place)

    block = scan_block(packet, place)

    // A block always has a minor anchor, or a short packet or a run would often have none.
    blocks.push(Block { minor: max(thinned(block.minor), 1), major: thinned(block.major) })
  }

  // A packet's first long window is a major anchor, for a later packet that's cut at the same
  // place.
  if max_window_size <= packet.size { blocks[0].major |= u64(1) << (max_window_size - first_place) }

  Anchors { blocks }
}

// A block that's crowded with anchors has a short pattern over and over, so its first will do.
inline fn thinned(anchors: u64) -> u64 {
  if anchors.count_ones() <= 8 { anchors } else { anchors ^ masks.clear_first_set_bit(anchors) }
}

// Whether all the blocks that have been scanned so far end before a place.
pub spec fn is_unscanned_from(place: Int) -> Bool {
  every scan_block(scanned, first) returned _ { min(first + block_size, scanned.size + 1) <= place }
}

// Returns the anchors from a place on, for a whole block or as far as the packet goes.
inline fn scan_block(packet: [u8], place: Size) -> Block {
  require fingerprint_size <= place <= packet.size

  rest = packet[place - fingerprint_size..]
  if rest.size >= block_reach { return scan_whole_block(rest[..block_reach]) }

  var padded = [u8(0); block_reach]
  missing = block_reach - rest.size
  last = if packet.size >= block_reach {
    scan_whole_block(packet[packet.size - block_reach..])
  } else {
    padded[missing..].copy_from(rest)
    scan_whole_block(padded)
  }

  Block { minor: last.minor >> missing, major: last.major >> missing }
}

inline fn scan_whole_block(bytes: [u8]) -> Block {
  require bytes.size == block_reach

  var block = Block { minor: 0, major: 0 }
  for half in 0..2 {
    var fingerprints = [u8(0); 32]
    for step in 0..fingerprint_size {
      for k in 0..32 {
        fingerprints[k] = roll(fingerprints[k], bytes[32 * half + step + k])
      }
    }

    minor = masks.bitmask_x32(k => fingerprints[k] & minor_bits == major_fingerprint & minor_bits)
    major = masks.bitmask_x32(k => fingerprints[k] == major_fingerprint)
    block.minor |= u64(minor) << (32 * half)
    block.major |= u64(major) << (32 * half)
  }

  block
}

inline fn roll(fingerprint: u8, byte: u8) -> u8 { fingerprint +% fingerprint +% byte }

// Calls visit with each anchor of a rank that's after one offset and no later than another.
pub inline fn Anchors.each(self, rank: Rank, after: Size, until: Size, visit: fn(Size)) {
  from = max(after + 1, rank.window_size)
  if from > until { return }

  for number in (from - first_place) / block_size..=(until - first_place) / block_size {
    block = @blocks.get(number) else return
    var mask = if rank == :minor { block.minor } else { block.major }
    while mask != 0 {
      place = first_place + number * block_size + masks.first_set_bit(mask)
      if from <= place <= until { visit(place) }
      mask = masks.clear_first_set_bit(mask)
    }
  }
}
