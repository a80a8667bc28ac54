// Finds keys by binary search, since they can only be compared.
import ./ordering
import ./sorting { Flaw, are_usable, is_first_flaw }

// A list of keys, with no duplicate and no NaN.
pub type KeyList<K: Ordered> {
  pub readonly keys: List<K>,
  order: List<Size>,  // The keys' positions, from the least key's to the greatest's.
  sorted: List<K>,    // The keys in that order, so that a search has fewer cache misses.
}
  claim are_usable(@keys) and @order.size == @keys.size and @sorted.size == @keys.size
  claim every rank, at in @order { at < @keys.size and identical(@sorted[rank], @keys[at]) }
  claim every at in 0..@keys.size { @order.has(at) }
  claim @sorted.sorted((a, b) => a <= b)

pub fn KeyList.new<K: Ordered + Copy + Owned>(take keys: List<K>) -> KeyList<K> fails Flaw {
  claim succeeds == are_usable(old keys)
  claim if fails flaw { is_first_flaw(old keys, flaw) }
  claim if succeeds { identical(result.keys, old keys) }

  order = sorting.key_order(keys)
  sorted = order.map(at => keys[at])
  KeyList { keys, order, sorted }
}

pub fn KeyList.find(self, key: K) -> Size? {
  claim if result is some(at) { at < @keys.size and @keys[at] == key }
  claim every at, other in @keys { other != key or result == at }

  rank = @sorted.partition_point(other => other < key)

  // The keys before that rank are less, and those after it are greater.
  proof if key == key {
    prove every at, other in @sorted { other != key or at == rank } by {
      if at < rank { ordering.order_is_transitive(other, @sorted[rank - 1], key) }
      if at > rank { ordering.order_is_transitive(key, @sorted[rank], other) }
    }
  }

  if rank < @sorted.size and @sorted[rank] == key { @order[rank] } else { none }
}

pub fn KeyList.has(self, key: K) -> Bool {
  claim result == @keys.has(key)

  @find(key) is not none
}
