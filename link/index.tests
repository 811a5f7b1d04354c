fn candidates(index: Index, fingerprint: u64) -> List<Position> {
  var found = List<Position>()
  index.each_candidate(fingerprint, position => found.push(position))
  found
}

test "the two latest confirmed copies are kept" (fingerprint: u64) {
  var index = Index.new(1024)
  expect candidates(index, fingerprint).is_empty()
  for position in [100, 200, (1 << 56) - 1] { index.add(fingerprint, position, _ => :confirmed) }
  expect candidates(index, fingerprint) == [(1 << 56) - 1, 200]
}

test "a copy that's on its way keeps its place, and a lost one displaces nothing" {
  var index = Index.new(1024)
  for position in [100, 200] { index.add(7, position, _ => :confirmed) }
  index.add(7, 300, _ => :on_its_way)
  expect candidates(index, 7) == [200, 100]

  index.add(7, 400, _ => :lost)
  expect candidates(index, 7) == [400, 100]
}

test "the index doesn't grow" {
  var index = Index.new(1024)
  for n in 1..1000 { index.add(u64(n), n, _ => :confirmed) }
  expect index.buckets.size == 32
}
