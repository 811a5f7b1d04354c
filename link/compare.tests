test "they agree with the plain versions, wherever the difference is" {
  left = List.filled(each(0, 1, 31, 32, 33, 63, 64, 65, 70, 128, 140), u8(7))
  size = left.size + each(0, 5)
  for changed in 0..=size {
    right = List.filled_by(size, i => if i == changed { u8(8) } else { u8(7) })
    expect prefix_size(left, right) == left.common_prefix(right).size
    expect prefix_size(right, left) == left.common_prefix(right).size
    expect suffix_size(left, right) == left.common_suffix(right).size
    expect suffix_size(right, left) == left.common_suffix(right).size
  }
}

test "they agree on generated bytes" (shared: List<u8>, left: List<u8>, right: List<u8>) {
  expect prefix_size(shared + left, shared + right) == shared.size + left.common_prefix(right).size
  expect suffix_size(left + shared, right + shared) == shared.size + left.common_suffix(right).size
}
