// Tracks the index of each item of the old list, as steps shift the items around.

// A Fenwick tree of shifts. The entry at `end` adds up the shifts that began at the positions from
// `end & (end + 1)` to `end`, so that reading and shifting each take log n time.
pub type Indexes { shifts: List<Int> }

// Each item starts with its position as its index.
pub fn Indexes.new(size: Size) -> Indexes { Indexes { shifts: List.filled(size, 0) } }

pub fn Indexes.get(self, position: Size) -> Int {
  require position < @shifts.size

  var index: Int = position, end: Int = position
  while end >= 0 {
    index += @shifts[end]
    end = (end & (end + 1)) - 1
  }

  index
}

// Adds `amount` to the index of the item at position `first`, and of every later one.
pub fn Indexes.shift_from(edit self, first: Size, amount: Int) {
  var end: Int = first
  while end < @shifts.size {
    @shifts[end] += amount
    end |= end + 1
  }
}
