// Remembers where in the stream each fingerprint was seen, in a table of fixed size.
//
// What it returns is only a hint. Fingerprints collide, and nothing is removed when the history is
// overwritten, so the caller compares the bytes.

import splitmix
import ./anchors
import ./history { HistorySize }
import ./spans { Position }

// An entry has a position above an 8-bit tag, which rules out most other fingerprints without a
// look at the history. No anchor ends at position 0, so an entry of 0 is empty.
type Bucket { newer: u64, older: u64 }

// The number of buckets is a power of two.
pub type Index { buckets: List<Bucket> } where buckets.size > 0

pub fn Index.new(history_size: HistorySize) -> Index {
  Index { buckets: List.filled(history_size / anchors.spacing, Bucket { newer: 0, older: 0 }) }
}

// Starts loading a fingerprint's bucket, which is seldom in the cache.
pub fn Index.prefetch(self, fingerprint: u64) { @buckets.prefetch(@bucket_of(fingerprint)) }

// Calls visit with each position at which the fingerprint may have been seen, newest first.
pub inline fn Index.each_candidate(self, fingerprint: u64, visit: fn(Position)) {
  bucket = @buckets[@bucket_of(fingerprint)]
  for entry in [bucket.newer, bucket.older] {
    if u8.wrap(entry) == tag_of(fingerprint) and entry != 0 { visit(position_of(entry)) }
  }
}

// What has become of the bytes at a position.
pub type Fate = on_its_way | confirmed | lost

// Records where a fingerprint was seen.
//
// When many people fetch a page at once, its newest copy is never confirmed. So a copy that's on
// its way keeps its place until its fate is known, and only a confirmed one displaces the older.
pub inline fn Index.add(
  edit self,
  fingerprint: u64,
  position: Position,
  fate_of: fn(Position) -> Fate,
) {
  at = @bucket_of(fingerprint)
  edit bucket = @buckets[at]
  match fate_of(position_of(bucket.newer)) {
    :on_its_way => return
    :confirmed => bucket.older = bucket.newer
    :lost => {}
  }

  bucket.newer = (u64(position) << 8) | u64(tag_of(fingerprint))
}

fn Index.bucket_of(self, fingerprint: u64) -> Size {
  Int(splitmix.mix(fingerprint) >> 8) & (@buckets.size - 1)
}

fn tag_of(fingerprint: u64) -> u8 { u8.wrap(splitmix.mix(fingerprint)) }

fn position_of(entry: u64) -> Position { Int(entry >> 8) }
