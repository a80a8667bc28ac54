// Finds keys by binary search, since they can only be compared.
import ./matching { BadKey, Side }

// A list of keys, with no duplicate and no NaN.
pub type KeyList<K: Ordered> {
  pub readonly keys: List<K>,
  order: List<Size>,  // The keys' positions, from the least key's to the greatest's.
  sorted: List<K>,    // The keys in that order, so that a search has fewer cache misses.
}

pub fn KeyList.new<K: Ordered + Copy + Owned>(take keys: List<K>, side: Side) -> KeyList<K>
    fails BadKey {
  order = matching.key_order(keys, side)
  sorted = order.map(at => keys[at])
  KeyList { keys, order, sorted }
}

pub fn KeyList.find(self, key: K) -> Size? {
  rank = @sorted.partition_point(other => other < key)
  if rank < @sorted.size and @sorted[rank] == key { @order[rank] } else { none }
}

pub fn KeyList.has(self, key: K) -> Bool { @find(key) is not none }
