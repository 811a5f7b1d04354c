// Looks a key up from a later position, and leaves the index as it was.
fn candidates(take index: Index, key: u64, from: Position) -> Candidates {
  index.add(key, from, _ => :on_its_way)
}

test "the two latest confirmed copies are kept" (key: u64) {
  start = each(0, (1 << 32) - 250, (1 << 56) - 401)
  var index = Index.new(0)
  for offset in [100, 200, 300] { index.add(key, start + offset, _ => :confirmed) }
  expect candidates(index, key, start + 400)
    == Candidates { newer: start + 300, older: start + 200 }
}

test "a copy that's on its way keeps its place, and a lost one displaces nothing" {
  var index = Index.new(0)
  for position in [100, 200] { index.add(7, position, _ => :confirmed) }
  index.add(7, 300, _ => :on_its_way)
  expect candidates(index, 7, 500) == Candidates { newer: 200, older: 100 }

  index.add(7, 400, _ => :lost)
  expect candidates(index, 7, 500) == Candidates { newer: 400, older: 100 }
}

test "a second flow's copy goes beside one that's on its way, unless a confirmed one is there" {
  var index = Index.new(0)
  index.add(7, 100, _ => :out_of_reach)
  for position in [200, 300] { index.add(7, position, _ => :in_another_flow) }
  expect candidates(index, 7, 900) == Candidates { newer: 100, older: 300 }

  index.add(7, 400, _ => :confirmed)
  index.add(7, 500, end => if end <= 300 { :confirmed } else { :in_another_flow })
  expect candidates(index, 7, 900) == Candidates { newer: 400, older: 100 }
}

test "an empty entry, or another key's in the same bucket, is far out of reach" {
  var index = Index.new(0)
  empty = index.add(0x4000_0000, 100, _ => :out_of_reach)
  expect empty.newer < 0 and empty.older < 0

  index.add(0x8000_0000, 200, _ => :out_of_reach)
  found = candidates(index, 0x4000_0000, 300)
  expect found.newer < 0 and found.older == 100
}

test "a key depends on every byte of its window" {
  size = each(32, 64)
  keys =
    List.filled_by(size + 1, changed => key_of(List.filled_by(size, i => u8(Int(i == changed)))))
  expect Set.of(keys).size == size + 1
}

test "the index doesn't grow" {
  var index = Index.new(0)
  for n in 1..3 * min_buckets { index.add(u64(n) << 32, n, _ => :confirmed) }
  expect index.buckets.size == min_buckets
}
