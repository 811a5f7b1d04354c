// Compares bytes a vector at a time. Most repeats are short, so these start at full width.

import masks

const width = 64

// Returns how many of the first bytes of two slices are the same.
pub simd fn prefix_size(left: [u8], right: [u8]) -> Size {
  claim result <= min(left.size, right.size)
  claim every i in 0..result { left[i] == right[i] }
  claim result == min(left.size, right.size) or left[result] != right[result]

  size = min(left.size, right.size)
  var same: Size = 0
  if size < width {
    while same < size and left[same] == right[same] { same += 1 }
    return same
  }

  while same < size {
    // The last vector overlaps the one before.
    at = min(same, size - width)
    different = differences(left[at..at + width], right[at..at + width])
    if different != 0 { return at + different.trailing_zeros() }
    same += width
  }

  size
}

// Returns how many of the last bytes of two slices are the same.
pub simd fn suffix_size(left: [u8], right: [u8]) -> Size {
  claim result <= min(left.size, right.size)
  claim every i in 1..=result { left[left.size - i] == right[right.size - i] }
  claim result == min(left.size, right.size)
    or left[left.size - result - 1] != right[right.size - result - 1]

  size = min(left.size, right.size)
  var same: Size = 0
  if size < width {
    while same < size and left[left.size - same - 1] == right[right.size - same - 1] { same += 1 }
    return same
  }

  while same < size {
    back = min(same + width, size)
    different = differences(left[left.size - back..][..width], right[right.size - back..][..width])
    if different != 0 { return back - width + different.leading_zeros() }
    same += width
  }

  size
}

// Returns a bit for each byte, which is set if it differs.
inline fn differences(left: [u8], right: [u8]) -> u64 {
  require left.size == width, right.size == width

  masks.bitmask_x64(k => left[k] != right[k])
}
