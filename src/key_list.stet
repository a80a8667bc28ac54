// Finds keys by binary search, since they can only be compared.
import ./matching { BadKey, Side }

// A list of keys, with no duplicate and no NaN.
pub type KeyList<K: Ordered> {
  pub readonly keys: List<K>,
  order: List<Size>,  // The keys' positions, from the least key's to the greatest's.
}

pub fn KeyList.new(take keys: List<K>, side: Side) -> KeyList<K> fails BadKey {
  order = matching.key_order(keys, side)
  KeyList { keys, order }
}

pub fn KeyList.find(self, key: K) -> Size? {
  at = try @order.get(@order.partition_point(other => @keys[other] < key))
  if @keys[at] == key { at } else { none }
}

pub fn KeyList.has(self, key: K) -> Bool { @find(key) is not none }
