part of boundaries

spec fn Boundaries.has_edges(self) -> Bool {
  @edges.size == @count + 1 and @edges[0] == 0 and @count <= @end() and every j in 0..@edges.size {
    every i in 0..j { @edges[i] < @edges[j] }
  }
}

spec fn Boundaries.has_starts(self) -> Bool {
  every number in @oldest()..=@count { @edges.get(number) == @starts[number % @starts.size] }
}

spec fn Boundaries.number_in(self, stretch: Int) -> Int {
  @stretches[stretch.floor_mod(@stretches.size)]
}

spec fn Boundaries.has_stretches(self) -> Bool {
  every stretch in @window_start() / stretch_size..@end().ceil_div(stretch_size) {
    number = @number_in(stretch)
    number + 1 < @edges.size and @edges[number] <= stretch * stretch_size < @edges[number + 1]
  }
}

spec fn Boundaries.has_older(self) -> Bool {
  every position in @window_start()..(@edges.get(@oldest()) else 0) {
    @older.has(position) == any edge in @edges { edge == position }
  }
}

// Two numbers only share a slot of a ring if they're a whole number of laps apart.
proof fn slots_differ(a: Int, b: Int, size: Int) {
  require 0 <= a, 0 <= b, a != b, a - b < size, b - a < size

  claim a % size != b % size
}

// Two positions that are within a lap of each other have different bits.
proof fn bits_differ(a: Int, b: Int, words: Int) {
  require 0 <= a, 0 <= b, a != b, a - b < 64 * words, b - a < 64 * words

  claim a % 64 != b % 64 or a / 64 % words != b / 64 % words
}

proof fn clears_bits(word: u64, from: Int, count: Int, bit: Int) {
  require 0 <= from < 64, 1 <= count <= 64 - from, 0 <= bit < 64

  claim has_bit(word & ~((~u64(0) >> (64 - count)) <<% from), bit)
    == (has_bit(word, bit) and not (from <= bit < from + count)) by bits
}

proof fn finds_bit(word: u64, from: Int, bit: Int) {
  require 0 <= from <= bit < 64

  claim if word >> from == 0 or bit < from + (word >> from).trailing_zeros() {
    not has_bit(word, bit)
  } by bits

  claim if word >> from != 0 { has_bit(word, from + (word >> from).trailing_zeros()) } by bits
}
