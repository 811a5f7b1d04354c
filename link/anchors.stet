// Picks the places in a packet at which to look for repeats.
//
// A rolling fingerprint (a gear hash) covers the last 32 bytes. An anchor is a place where its top
// bits are zero. That only depends on those bytes, so the same text has the same anchors however
// it's cut into packets.

import splitmix

// How many bytes a fingerprint covers. Each byte shifts the earlier ones up by 2 of its 64 bits.
pub const window_size = 32

// On average, there's one anchor in this many bytes.
pub const spacing = 32

const threshold: u64 = (1 << 63) / spacing * 2

// A stretch of this many places always has an anchor: its last place, if no other. Otherwise a
// short packet, or a run of one byte, would often have none.
const stretch_size = 256

// The number of places whose anchors are handed over together.
const batch_size = 8 * stretch_size

// A random number for each byte.
const gear: [u64; 256] = make_gear()

fn make_gear() -> [u64; 256] {
  var numbers = [u64(0); 256], state = u64(0)
  for edit number in numbers { number = splitmix.next(edit state) }
  numbers
}

// The fingerprint of the window that ends just before an offset in the packet.
pub data Anchor { end: Size, fingerprint: u64 }

// Has room for a batch in which every place is an anchor.
pub type Scanner { batch: List<Anchor> } where batch.size == batch_size

pub fn Scanner.new() -> Scanner {
  Scanner { batch: List.filled(batch_size, Anchor { end: 0, fingerprint: 0 }) }
}

// Reads the packet once, and passes its anchors to visit in order, a batch at a time.
pub inline fn Scanner.scan(edit self, packet: [u8], visit: fn([Anchor])) {
  if packet.size < window_size { return }

  var fingerprint = u64(0)
  for byte in packet[..window_size - 1] { fingerprint = roll(fingerprint, byte) }

  for batch_start in window_size - 1..packet.size by batch_size {
    batch_end = min(batch_start + batch_size, packet.size)
    var count = 0
    for start in batch_start..batch_end by stretch_size {
      invariant every anchor in @batch[..count] { anchor.end <= packet.size }

      stretch = packet[start..min(start + stretch_size, batch_end)]
      count += scan_stretch(stretch, start, edit fingerprint, edit @batch[count..])
    }

    visit(@batch[..count])
  }
}

// Puts a stretch's anchors at the front of found, and returns how many there are.
fn scan_stretch(stretch: [u8], start: Size, edit carried: u64, edit found: [Anchor]) -> Size {
  require 1 <= stretch.size <= found.size, start + stretch.size <= Size.largest()

  claim 1 <= result <= stretch.size
  claim every anchor in found[..result] { anchor.end <= start + stretch.size }

  // Every place is stored, and only an anchor is counted, since a branch here can't be predicted.
  var fingerprint = carried, count: Size = 0
  for i, byte in stretch {
    invariant every anchor in found[..if i == 0 { 0 } else { max(count, 1) }] {
      anchor.end <= start + i
    }

    fingerprint = roll(fingerprint, byte)
    found[count] = Anchor { end: start + i + 1, fingerprint }
    count += Int(fingerprint < threshold)
  }

  carried = fingerprint
  max(count, 1)
}

fn roll(fingerprint: u64, byte: u8) -> u64 { (fingerprint <<% 2) +% gear[byte] }
