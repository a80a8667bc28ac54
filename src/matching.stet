// Pairs up the items of two lists by their keys, which it can only compare.
import ./bad_keys { BadKey, is_reported }
import ./ordering
import ./sorting { are_usable, key_order }

// Which items of two lists are the same item.
pub type Pairing {
  pub readonly old_size: Size,
  pub readonly sources: List<Size?>,  // Each new item's old position, or none if it has none.
}
  // Each source is in the old list, and no old item is paired twice.
  claim are_distinct_positions(@old_size, @sources)

// Pairs each new key with the old key that's equal to it, if there is one.
pub fn pair_keys<K: Ordered>(old_keys: [K], new_keys: [K]) -> Pairing fails BadKey {
  claim succeeds == (are_usable(old_keys) and are_usable(new_keys))
  claim if fails bad_key { is_reported(old_keys, new_keys, bad_key) }
  claim if succeeds {
    result.old_size == old_keys.size and are_sources(old_keys, new_keys, result.sources)
  }

  claim never panics

  old_order = key_order(old_keys) catch flaw { fail bad_keys.in_list(:old_list, flaw) }
  new_order = key_order(new_keys) catch flaw { fail bad_keys.in_list(:new_list, flaw) }

  var sources = List<Size?>.filled(new_keys.size, none), passed: Size = 0
  for rank, target in new_order {
    invariant every done in 0..rank {
      is_source(old_keys, new_keys[new_order[done]], sources[new_order[done]])
    }

    invariant every later in rank..new_order.size { sources[new_order[later]] is none }
    invariant rank == new_order.size
      or every i in 0..passed { old_keys[old_order[i]] < new_keys[new_order[rank]] }

    while passed < old_order.size and old_keys[old_order[passed]] < new_keys[target] {
      // The keys that have been passed are less than this one.
      invariant every i in 0..passed { old_keys[old_order[i]] < new_keys[target] }

      passed += 1
    }

    // Only the next old key can be equal to this one.
    prove every i, at in old_order { i == passed or old_keys[at] != new_keys[target] } by {
      if i < passed {
        // The earlier ones are less.
        ordering.less_is_unequal(old_keys[at], new_keys[target])
      }

      if i > passed {
        // The later ones are greater than the next, which isn't less than this one.
        ordering.order_is_transitive(new_keys[target], old_keys[old_order[passed]], old_keys[at])
      }
    }

    if passed < old_order.size and old_keys[old_order[passed]] == new_keys[target] {
      sources[target] = old_order[passed]
    }

    // The old keys that have been passed are less than the next new key too.
    proof if new_order.get(rank + 1) is some(next) {
      prove every i in 0..passed { old_keys[old_order[i]] < new_keys[next] } by {
        ordering.order_is_transitive(old_keys[old_order[i]], new_keys[target], new_keys[next])
      }
    }
  }

  Pairing { old_size: old_keys.size, sources }
}

// Whether `sources` says where each new key is among the old ones.
pub spec fn are_sources<K: Equal>(old_keys: [K], new_keys: [K], sources: [Size?]) -> Bool {
  sources.size == new_keys.size
    and every at, source in sources { is_source(old_keys, new_keys[at], source) }
}

spec fn is_source<K: Equal>(old_keys: [K], key: K, source: Size?) -> Bool {
  if source is some(at) {
    at < old_keys.size and old_keys[at] == key
  } else {
    not old_keys.has(key)
  }
}

spec fn are_distinct_positions(old_size: Size, sources: [Size?]) -> Bool {
  every j, source in sources {
    if source is some(position) {
      position < old_size and every i in 0..j { sources[i] != source }
    }
  }
}

// The items that `sources` leaves without a partner are those whose keys are in only one list.
pub proof fn count_unmatched<K: Equal>(old_keys: [K], new_keys: [K], sources: [Size?]) {
  require are_usable(old_keys), are_sources(old_keys, new_keys, sources)
  claim sources.count(source => source is none) == new_keys.count(key => not old_keys.has(key))
  claim range_list(0, old_keys.size).count(at => not sources.any(source => source == at))
    == old_keys.count(key => not new_keys.has(key))

  prove every at, key in old_keys { sources.any(source => source == at) == new_keys.has(key) }
}
