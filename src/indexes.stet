// Tracks the index of each item of the old list, as steps shift the items around.

// A Fenwick tree of shifts. The entry at `end` adds up the shifts that began at the positions in
// `span_start(end)..=end`, so that reading and shifting each take log n time.
pub type Indexes { shifts: List<Int> }

// Each item starts with its position as its index.
pub fn Indexes.new(size: Size) -> Indexes {
  claim result.count() == size
  claim every position in 0..size { result.at(position) == position }
  claim result.drifts_at_most(0)

  shifts = List.filled(size, 0)
  prove every position in 0..size { total(shifts, position) == 0 }

  Indexes { shifts }
}

pub fn Indexes.get(self, position: Size) -> Int {
  require position < @shifts.size
  claim result == @at(position)

  var index: Int = position, end: Int = position
  while end >= 0 {
    // The spans after `end` have been added, and the rest are still to come.
    invariant end <= position and index + total(@shifts, end) == @at(position)

    prove total(@shifts, end) == @shifts[end] + total(@shifts, span_start(end) - 1)
    index += @shifts[end]
    end = span_start(Size(end)) - 1
  }

  index
}

// Adds `amount` to the index of the item at position `first`, and of every later one.
pub fn Indexes.shift_from(edit self, first: Size, amount: Int) {
  claim @count() == (old self).count()
  claim every position in 0..@count() {
    @at(position) == (old self).at(position) + if position >= first { amount } else { 0 }
  }

  claim every limit: Int {
    if (old self).drifts_at_most(limit) { @drifts_at_most(limit + amount.abs()) }
  }

  var end = first
  while end < @shifts.size {
    invariant spans(end, first) and is_shifted(old @shifts, @shifts, first, amount, end)

    @shifts[end] += amount
    end = next_span(end)
  }

  prove every position in 0..@shifts.size {
    total(@shifts, position)
      == total(old @shifts, position) + if position >= first { amount } else { 0 }
  } by {
    total_of_shifted(old @shifts, @shifts, first, amount, position)
  }
}

fn span_start(end: Size) -> Size {
  claim result <= end

  end & (end + 1)
}

// The next entry whose span includes this one's.
fn next_span(end: Size) -> Size {
  require end < Size.max_items()
  claim never panics
  claim end < result and span_start(result) <= span_start(end) by bits
  claim every between in end + 1..result { end < span_start(between) }

  end | (end + 1)
}

pub spec fn Indexes.count(self) -> Int { @shifts.size }

// The index of the item that began at this position.
pub spec fn Indexes.at(self, position: Int) -> Int { position + total(@shifts, position) }

// Whether no entry, and no sum that `get` works out, is further than `limit` from 0. That's why
// they can't overflow.
pub spec fn Indexes.drifts_at_most(self, limit: Int) -> Bool {
  (every shift in @shifts { -limit <= shift <= limit })
    and every end in -1..@shifts.size { -limit <= total(@shifts, end) <= limit }
}

// The sum of the shifts that began at or before `end`.
spec fn total(shifts: List<Int>, end: Int) -> Int {
  opaque

  decreases end + 1

  // A proof's list can be of any size, and an importer has to show that `end` fits in a Size.
  if not (0 <= end < min(shifts.size, Size.max_items())) { return 0 }
  shifts[end] + total(shifts, span_start(end) - 1)
}

spec fn spans(end: Size, position: Int) -> Bool { span_start(end) <= position <= end }

// Whether `amount` was added to just those entries below `done` whose spans include `first`.
spec fn is_shifted(
  before: List<Int>,
  after: List<Int>,
  first: Int,
  amount: Int,
  done: Int,
) -> Bool {
  after.size == before.size and every end in 0..after.size {
    after[end] == before[end] + if end < done and spans(end, first) { amount } else { 0 }
  }
}

// The spans that a total reads cover each position up to `end` once.
proof fn total_of_shifted(before: List<Int>, after: List<Int>, first: Size, amount: Int, end: Int) {
  require is_shifted(before, after, first, amount, after.size)
  require end < after.size <= Size.max_items()
  decreases end + 1
  claim total(after, end) == total(before, end) + if end >= first { amount } else { 0 }

  if end >= 0 {
    total_of_shifted(before, after, first, amount, span_start(end) - 1)
  }
}
