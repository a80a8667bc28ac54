// Orders numbered items, some of which have to come straight after another.

// Returns the items in an order where each comes straight after its leader, and those with no
// leader are in ascending order. There's none if two share a leader, or the leaders form a ring.
// allow(slow-guard): Testing the leaders takes one more pass over them.
pub fn line_up(leaders: [Size?]) -> List<Size>? {
  require every entry in leaders {
    if entry is some(leader) { leader < leaders.size }
  }

  claim if result is some(order) { is_lined_up(leaders, order) }
  claim if result is some(order) {
    every item in 0..leaders.size { order.has(item) }
  }

  claim if result is not none {
    every marks: List<Bool> { not is_ring(leaders, marks) }
  }

  claim if result is none and are_distinct(leaders) {
    any marks: List<Bool> { is_ring(leaders, marks) }
  }

  claim never panics
  claim terminates

  var followers = List<Size?>.filled(leaders.size, none)
  for item, entry in leaders {
    invariant every at, follower in followers {
      if follower is some(other) { other < item and leaders[other] == at }
    }

    invariant if are_distinct(leaders) {
      every other in 0..item {
        if leaders[other] is some(at) { followers[at] == other }
      }
    }

    if entry is some(leader) { followers[leader] = item }
  }

  // An item has only one leader, so a chain that starts with no leader can't run into a ring.
  var order = List<Size>()
  spec var waiting = leaders.map(_ => true)
  for first, leader in leaders {
    invariant is_lined_up(leaders, order) and marks_rest(leaders.size, order, waiting)

    // The chains that start before `first` have been begun.
    invariant every at, entry in leaders { entry is not none or waiting[at] == (at >= first) }

    // Each chain that has been begun is finished.
    invariant every at, follower in followers {
      if follower is some(other) { waiting[other] == waiting[at] }
    }

    var next: Size? = if leader is none { first } else { none }
    while next is some(item) {
      invariant is_lined_up(leaders, order) and marks_rest(leaders.size, order, waiting)
      invariant every at, entry in leaders {
        entry is not none or waiting[at] == (at > first or next == at)
      }

      invariant every at, follower in followers {
        if follower is some(other) { waiting[other] == (waiting[at] or next == other) }
      }

      invariant if next is some(at) {
        at < leaders.size
          and if leaders[at] is some(other) { order.last() == other } else { at == first }
      }

      decreases leaders.size - order.size

      order.push(item)
      spec waiting = waiting.with_item_at(item, false)
      next = followers[item]
    }
  }

  // Each item that's left over has a leader that's left over too.
  prove if order.size != leaders.size and are_distinct(leaders) { is_ring(leaders, waiting) }
  prove if order.size == leaders.size {
    every item in 0..leaders.size { not waiting[item] }
  }

  prove every marks: List<Bool> {
    if is_ring(leaders, marks) { order.size != leaders.size }
  } by {
    avoids_ring(leaders, order, marks, order.size)
  }

  if order.size == leaders.size { order } else { none }
}

// Whether no item is in `order` twice, and each that's there is where it should be.
pub spec fn is_lined_up(leaders: [Size?], order: [Size]) -> Bool {
  every j, item in order {
    item < leaders.size
      and (every i in 0..j { order[i] != item })
      and if leaders[item] is some(leader) {
        j > 0 and order[j - 1] == leader
      } else {
        every i in 0..j {
          order[i] < item or (order[i] < leaders.size and leaders[order[i]] is not none)
        }
      }
  }
}

// Whether no two items have the same leader.
pub spec fn are_distinct(leaders: [Size?]) -> Bool {
  every j, leader in leaders {
    leader is none or every i in 0..j { leaders[i] != leader }
  }
}

// Whether some items are marked, and each of them has a marked leader.
pub spec fn is_ring(leaders: [Size?], marks: [Bool]) -> Bool {
  marks.has(true) and every item, is_marked in marks {
    if is_marked {
      item < leaders.size
        and leaders[item] is some(leader)
        and leader < marks.size
        and marks[leader]
    }
  }
}

// Whether `marks` marks just the items that aren't in `order`.
spec fn marks_rest(size: Int, order: [Size], marks: [Bool]) -> Bool {
  marks.size == size
    and order.size + marks.count(mark => mark) == size
    and every item, is_marked in marks { is_marked == not order.has(item) }
}

// An item comes after its leader, so no item of a ring can be the first of them to be lined up.
proof fn avoids_ring(leaders: [Size?], order: [Size], marks: [Bool], end: Int) {
  require is_lined_up(leaders, order), is_ring(leaders, marks), 0 <= end <= order.size
  decreases end
  claim every at in 0..end { order[at] >= marks.size or not marks[order[at]] }

  if end > 0 { avoids_ring(leaders, order, marks, end - 1) }
}
