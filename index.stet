// A set of positions in a list that only grows, kept in ascending order.
//
// A SortedMap would do, but its `put` can't be proved not to panic.

pub type Index { positions: Deque<Int> = Deque() }
  claim every later in 0..@positions.size {
    every earlier in 0..later { @positions[earlier] < @positions[later] }
  }

pub spec fn Index.has(self, at: Int) -> Bool {
  any i in 0..@positions.size { @positions[i] == at }
}

pub fn Index.new() -> Index {
  claim every at: Int { not result.has(at) }

  Index {}
}

pub fn Index.push(edit self, at: Int) {
  proved require every other: Int { other < at or not @has(other) }

  claim every other: Int { @has(other) == (other == at or (old self).has(other)) }

  prove every i in 0..@positions.size { @has(@positions[i]) and @positions[i] < at }
  @positions.push_back(at)
}

// This moves the positions between `at` and the nearer end.
pub fn Index.remove(edit self, at: Int) {
  proved require @has(at)

  claim every other: Int { @has(other) == (other != at and (old self).has(other)) }

  found = @count_before(at)
  _ = @positions.remove(found)
  prove every i in 0..@positions.size {
    @positions[i] == (old @positions)[if i < found { i } else { i + 1 }]
  }

  prove every i in 0..old @positions.size {
    i == found or (old @positions)[i] == @positions[if i < found { i } else { i - 1 }]
  }
}

pub fn Index.first(self) -> Int? {
  claim if result is some(at) { @has(at) }
  claim every other: Int { not @has(other) or (result is some(at) and at <= other) }

  try @positions.first()
}

pub fn Index.last_before(self, end: Int) -> Int? {
  claim if result is some(at) { @has(at) and at < end }
  claim every other: Int {
    other >= end or not @has(other) or (result is some(at) and other <= at)
  }

  try @positions.get(@count_before(end) - 1)
}

fn Index.count_before(self, end: Int) -> Int {
  claim 0 <= result <= @positions.size
  claim every i in 0..@positions.size { (@positions[i] < end) == (i < result) }

  @positions.size.partition_point(i => @positions[i] < end)
}
