// Pairs up the items of two lists by their keys, which it can only compare.

pub type Side = old_list | new_list

pub type BadKey =
  | duplicate(Side, Size, Size)  // The items at these two positions have the same key.
  | unordered(Side, Size)        // This item's key isn't equal to itself, as a NaN isn't.

pub BadKey is Shown {
  fn text(self) -> Text {
    match self {
      :duplicate(side, first, second) =>
        "items {first} and {second} of the {side_name(side)} list have the same key"
      :unordered(side, at) =>
        "item {at} of the {side_name(side)} list has a key that can't be ordered"
    }
  }
}

table side_name(side: Side) -> Str {
  :old_list => "old"
  :new_list => "new"
}

// For each new key, returns its position among the old keys, or none if it isn't there.
pub fn find_sources<K: Ordered>(old_keys: [K], new_keys: [K]) -> List<Size?> fails BadKey {
  old_order = key_order(old_keys, :old_list)
  new_order = key_order(new_keys, :new_list)

  var sources = List<Size?>.filled(new_keys.size, none), passed: Size = 0
  for target in new_order {
    while passed < old_order.size and old_keys[old_order[passed]] < new_keys[target] { passed += 1 }

    if passed < old_order.size and old_keys[old_order[passed]] == new_keys[target] {
      sources[target] = old_order[passed]
    }
  }

  sources
}

// Returns the keys' positions, from the least key's to the greatest's.
fn key_order<K: Ordered>(keys: [K], side: Side) -> List<Size> fails BadKey {
  if keys.find_where(key => key != key) is some(at) { fail :unordered(side, at) }

  var order = List<Size>.filled_by(keys.size, at => at)
  order.sort_with((a, b) => keys[a] < keys[b])
  for rank in 1..order.size {
    (a, b) = (order[rank - 1], order[rank])
    if keys[a] == keys[b] { fail :duplicate(side, min(a, b), max(a, b)) }
  }

  order
}
