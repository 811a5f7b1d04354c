// Remembers where in the stream each window of bytes was seen, in a table of fixed size.
//
// What it returns is only a hint. Keys collide, and nothing is removed when the history is
// overwritten, so the caller compares the bytes.

import ./spans { Position }

// So small a table stays in the cache, and a smaller one would only forget more.
const min_buckets = 8192

// Returns a hash of a window, whose size is a multiple of 16.
pub inline fn key_of(window: [u8]) -> u64 {
  var key = u64(0), salt: u64 = 0x9e37_79b9_7f4a_7c15
  for part in 0..window.size / 16 {
    low = window.load_le64(16 * part) ^ salt
    high = window.load_le64(16 * part + 8) ^ 0xbf58_476d_1ce4_e5b9
    key ^= (low *% high) ^ low.mul_high(high)
    salt = salt *% 0x94d0_49bb_1331_11eb
  }

  key
}

// An entry is the low bits of a position plus those of its key. So the difference between two
// entries for one key is the distance between them. For two keys it's a random number, which rules
// out most of them without a look at the history, since it's too far back.
type Bucket { newer: u32, older: u32 }

// Where a key may have been seen. Either may be far out of reach, or even negative.
pub data Candidates { newer: Candidate, older: Candidate }
pub type Candidate = Int where -(1 << 32) < it < 1 << 56

// The number of buckets is a power of two.
pub type Index { buckets: List<Bucket> } where buckets.size > 0

pub spec fn Index.is_sized_for(self, buckets: Int) -> Bool {
  @buckets.size == max(buckets, min_buckets)
}

pub fn Index.new(buckets: Size) -> Index {
  Index { buckets: List.filled(max(buckets, min_buckets), Bucket { newer: 0, older: 0 }) }
}

// Starts loading a key's bucket, which is seldom in the cache.
pub fn Index.prefetch(self, key: u64) { @buckets.prefetch(@bucket_of(key)) }

// Returns where a key may have been seen before a position.
pub inline fn Index.candidates(self, key: u64, position: Position) -> Candidates {
  (entry, bucket) = (entry_of(key, position), @buckets[@bucket_of(key)])
  (to_newer, to_older) = (entry -% bucket.newer, entry -% bucket.older)
  Candidates { newer: position - to_newer, older: position - to_older }
}

// What has become of the bytes at a position.
pub type Fate =
  | on_its_way
  | in_another_flow  // They're on their way too, but the packet at hand is from a different flow.
  | confirmed
  | lost
  | out_of_reach

// Records where a key was seen, and returns where it may have been seen before.
//
// When many people fetch a page at once, its newest copy is never confirmed. So a copy that's on
// its way keeps its place until its fate is known, and a lost one doesn't displace the older. The
// latest copy from a different flow is kept beside it, so that every flow has one to wait for.
pub inline fn Index.add(
  edit self,
  key: u64,
  position: Position,
  fate_of: fn(Candidate) -> Fate,
) -> ignorable Candidates {
  earlier = @candidates(key, position)
  entry = entry_of(key, position)
  at = @bucket_of(key)
  edit bucket = @buckets[at]
  match fate_of(earlier.newer) {
    :on_its_way => {}
    :in_another_flow => if fate_of(earlier.older) != :confirmed { bucket.older = entry }
    :lost => bucket.newer = entry
    // One that seems out of reach is most likely another key's.
    :confirmed | :out_of_reach => bucket = Bucket { newer: entry, older: bucket.newer }
  }

  earlier
}

fn entry_of(key: u64, position: Position) -> u32 { u32.wrap(key) +% u32.wrap(position) }

fn Index.bucket_of(self, key: u64) -> Size { Int(key >> 32) & (@buckets.size - 1) }
