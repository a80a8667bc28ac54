// Pairs up the items of two lists by their keys, which it can only compare.
import ./ordering

pub type Side = old_list | new_list

pub type BadKey =
  | duplicate(Side, Size, Size)  // The items at these two positions have the same key.
  | unordered(Side, Size)        // This item's key isn't equal to itself, as a NaN isn't.

pub BadKey is Shown {
  fn text(self) -> Text {
    match self {
      :duplicate(side, first, second) =>
        "items {first} and {second} of the {side_name(side)} list have the same key"
      :unordered(side, at) =>
        "item {at} of the {side_name(side)} list has a key that can't be ordered"
    }
  }
}

table side_name(side: Side) -> Str {
  :old_list => "old"
  :new_list => "new"
}

// Which items of two lists are the same item.
pub type Pairing {
  pub readonly old_size: Size,
  pub readonly sources: List<Size?>,  // Each new item's old position, or none if it has none.
}
  // Each source is in the old list, and no old item is paired twice.
  claim are_distinct_positions(@old_size, @sources)

// Pairs each new key with the old key that's equal to it, if there is one.
pub fn pair_keys<K: Ordered>(old_keys: [K], new_keys: [K]) -> Pairing fails BadKey {
  claim succeeds == (are_usable(old_keys) and are_usable(new_keys))
  claim if fails bad_key { is_reported(old_keys, new_keys, bad_key) }
  claim if succeeds {
    result.old_size == old_keys.size and are_sources(old_keys, new_keys, result.sources)
  }

  claim never panics

  old_order = key_order(old_keys, :old_list)
  new_order = key_order(new_keys, :new_list)

  var sources = List<Size?>.filled(new_keys.size, none), passed: Size = 0
  for rank, target in new_order {
    invariant every done in 0..rank {
      is_source(old_keys, new_keys[new_order[done]], sources[new_order[done]])
    }

    invariant every later in rank..new_order.size { sources[new_order[later]] is none }
    invariant rank == new_order.size
      or every i in 0..passed { old_keys[old_order[i]] < new_keys[new_order[rank]] }

    while passed < old_order.size and old_keys[old_order[passed]] < new_keys[target] {
      // The keys that have been passed are less than this one.
      invariant every i in 0..passed { old_keys[old_order[i]] < new_keys[target] }

      passed += 1
    }

    // Only the next old key can be equal to this one.
    prove every i, at in old_order { i == passed or old_keys[at] != new_keys[target] } by {
      if i < passed {
        // The earlier ones are less.
        ordering.chain(old_keys[at], new_keys[target], new_keys[target])
      }

      if i > passed {
        // The later ones are greater than the next, which isn't less than this one.
        ordering.chain(new_keys[target], old_keys[old_order[passed]], old_keys[at])
      }
    }

    if passed < old_order.size and old_keys[old_order[passed]] == new_keys[target] {
      sources[target] = old_order[passed]
    }

    // The old keys that have been passed are less than the next new key too.
    proof if new_order.get(rank + 1) is some(next) {
      prove every i in 0..passed { old_keys[old_order[i]] < new_keys[next] } by {
        ordering.chain(old_keys[old_order[i]], new_keys[target], new_keys[next])
      }
    }
  }

  Pairing { old_size: old_keys.size, sources }
}

// Returns the keys' positions, from the least key's to the greatest's.
pub fn key_order<K: Ordered>(keys: [K], side: Side) -> List<Size> fails BadKey {
  claim succeeds == are_usable(keys)
  claim if fails bad_key { is_first_bad_key(keys, side, bad_key) }
  claim if succeeds {
    result.size == keys.size and every at in result { at < keys.size }
  }

  claim if succeeds {
    every at in 0..keys.size { result.has(at) }
  }

  claim if succeeds { result.sorted((a, b) => keys[a] <= keys[b]) }

  if keys.find_where(key => key != key) is some(at) { fail :unordered(side, at) }

  // No key is a NaN, so they can be sorted.
  proof ordering.are_sortable(keys)
  var order = List<Size>.filled_by(keys.size, at => at)
  order.sort_with((a, b) => keys[a] < keys[b])

  // The sort leaves equal keys in the list's order.
  prove is_stable_order(keys, order)
  for rank in 1..order.size {
    // The keys so far are all different.
    invariant every j in 0..rank {
      every i in 0..j { keys[order[i]] < keys[order[j]] }
    }

    (a, b) = (order[rank - 1], order[rank])
    if keys[a] == keys[b] {
      // So this is the duplicate to report.
      proof first_tie_is_least(keys, order, rank)
      fail :duplicate(side, min(a, b), max(a, b))
    }
  }

  order
}

// Whether each key is equal to itself, and to no other.
pub spec fn are_usable<K: Equal>(keys: [K]) -> Bool {
  every j in 0..keys.size {
    keys[j] == keys[j] and every i in 0..j { keys[i] != keys[j] }
  }
}

// Whether this is the bad key that a refusal has to report. The old list's comes first.
pub spec fn is_reported<K: Ordered>(old_keys: [K], new_keys: [K], bad_key: BadKey) -> Bool {
  if are_usable(old_keys) {
    is_first_bad_key(new_keys, :new_list, bad_key)
  } else {
    is_first_bad_key(old_keys, :old_list, bad_key)
  }
}

// The first NaN comes before any duplicate.
pub spec fn is_first_bad_key<K: Ordered>(keys: [K], side: Side, bad_key: BadKey) -> Bool {
  match bad_key {
    :unordered(its_side, at) => its_side == side and keys.find_where(key => key != key) == at
    :duplicate(its_side, first, second) =>
      its_side == side and keys.all(key => key == key) and is_least_duplicate(keys, first, second)
  }
}

// Whether these are the first two positions of the least key that repeats.
spec fn is_least_duplicate<K: Ordered>(keys: [K], first: Size, second: Size) -> Bool {
  first < second < keys.size and keys[first] == keys[second] and every j in 0..keys.size {
    every i in 0..j {
      if keys[i] == keys[j] {
        keys[first] < keys[i] or (keys[first] == keys[i] and first <= i and second <= j)
      }
    }
  }
}

// Whether `order` has each key's position, by key and then by position.
spec fn is_stable_order<K: Ordered>(keys: [K], order: [Size]) -> Bool {
  (every at in order { at < keys.size })
    and (every at in 0..keys.size { order.has(at) })
    and every j, b in order {
      every i in 0..j {
        keys[order[i]] < keys[b] or (keys[order[i]] == keys[b] and order[i] < b)
      }
    }
}

proof fn first_tie_is_least<K: Ordered>(keys: [K], order: [Size], rank: Int) {
  require every key in keys { key == key }
  require is_stable_order(keys, order), 0 < rank < order.size
  require every j in 0..rank {
    every i in 0..j { keys[order[i]] < keys[order[j]] }
  }

  require keys[order[rank - 1]] == keys[order[rank]]
  claim is_least_duplicate(keys, order[rank - 1], order[rank])
}

// Whether `sources` says where each new key is among the old ones.
pub spec fn are_sources<K: Equal>(old_keys: [K], new_keys: [K], sources: [Size?]) -> Bool {
  sources.size == new_keys.size
    and every at, source in sources { is_source(old_keys, new_keys[at], source) }
}

spec fn is_source<K: Equal>(old_keys: [K], key: K, source: Size?) -> Bool {
  if source is some(at) {
    at < old_keys.size and old_keys[at] == key
  } else {
    not old_keys.has(key)
  }
}

spec fn are_distinct_positions(old_size: Size, sources: [Size?]) -> Bool {
  every j, source in sources {
    if source is some(position) {
      position < old_size and every i in 0..j { sources[i] != source }
    }
  }
}

// The items that `sources` leaves without a partner are those whose keys are in only one list.
pub proof fn count_unmatched<K: Equal>(old_keys: [K], new_keys: [K], sources: [Size?]) {
  require are_usable(old_keys), are_sources(old_keys, new_keys, sources)
  claim sources.count(source => source is none) == new_keys.count(key => not old_keys.has(key))
  claim range_list(0, old_keys.size).count(at => not sources.any(source => source == at))
    == old_keys.count(key => not new_keys.has(key))

  prove every at, key in old_keys { sources.any(source => source == at) == new_keys.has(key) }
}
