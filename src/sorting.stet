// Sorts one list's keys, or finds the flaw that makes them unusable.
import ./ordering

pub type Flaw =
  | duplicate(Size, Size)  // The keys at these two positions are the same.
  | unordered(Size)        // This key isn't equal to itself, as a NaN isn't.

// Returns the keys' positions, from the least key's to the greatest's.
pub fn key_order<K: Ordered>(keys: [K]) -> List<Size> fails Flaw {
  claim succeeds == are_usable(keys)
  claim if fails flaw { is_first_flaw(keys, flaw) }
  claim if succeeds {
    result.size == keys.size and every at in result { at < keys.size }
  }

  claim if succeeds {
    every at in 0..keys.size { result.has(at) }
  }

  claim if succeeds { result.sorted((a, b) => keys[a] <= keys[b]) }

  if keys.find_where(key => key != key) is some(at) { fail :unordered(at) }

  // No key is a NaN, so they can be sorted.
  proof ordering.are_sortable(keys)
  var order = List<Size>.filled_by(keys.size, at => at)
  order.sort_with((a, b) => keys[a] < keys[b])

  // The sort leaves equal keys in the list's order.
  prove is_stable_order(keys, order)
  for rank in 1..order.size {
    // The keys so far are all different.
    invariant every j in 0..rank {
      every i in 0..j { keys[order[i]] < keys[order[j]] }
    }

    (a, b) = (order[rank - 1], order[rank])
    if keys[a] == keys[b] {
      // So this is the duplicate to report.
      proof first_tie_is_least(keys, order, rank)
      fail :duplicate(min(a, b), max(a, b))
    }
  }

  order
}

// Whether each key is equal to itself, and to no other.
pub spec fn are_usable<K: Equal>(keys: [K]) -> Bool {
  every j in 0..keys.size {
    keys[j] == keys[j] and every i in 0..j { keys[i] != keys[j] }
  }
}

// The first NaN comes before any duplicate.
pub spec fn is_first_flaw<K: Ordered>(keys: [K], flaw: Flaw) -> Bool {
  match flaw {
    :unordered(at) => keys.find_where(key => key != key) == at
    :duplicate(first, second) =>
      keys.all(key => key == key) and is_least_duplicate(keys, first, second)
  }
}

// Whether these are the first two positions of the least key that repeats.
spec fn is_least_duplicate<K: Ordered>(keys: [K], first: Size, second: Size) -> Bool {
  first < second < keys.size and keys[first] == keys[second] and every j in 0..keys.size {
    every i in 0..j {
      if keys[i] == keys[j] {
        keys[first] < keys[i] or (keys[first] == keys[i] and first <= i and second <= j)
      }
    }
  }
}

// Whether `order` has each key's position, by key and then by position.
spec fn is_stable_order<K: Ordered>(keys: [K], order: [Size]) -> Bool {
  (every at in order { at < keys.size })
    and (every at in 0..keys.size { order.has(at) })
    and every j, b in order {
      every i in 0..j {
        keys[order[i]] < keys[b] or (keys[order[i]] == keys[b] and order[i] < b)
      }
    }
}

proof fn first_tie_is_least<K: Ordered>(keys: [K], order: [Size], rank: Int) {
  require every key in keys { key == key }
  require is_stable_order(keys, order), 0 < rank < order.size
  require every j in 0..rank {
    every i in 0..j { keys[order[i]] < keys[order[j]] }
  }

  require keys[order[rank - 1]] == keys[order[rank]]
  claim is_least_duplicate(keys, order[rank - 1], order[rank])
}
