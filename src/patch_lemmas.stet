// Facts about patches, which the rules in proved.stet rest on.
import ../reconcile { Patch, Place }
import ./patch_model {
  are_patched_keys, clash_for, has_no_clash, inserts, is_in_place, is_patched, is_patched_item,
  is_recorded, is_ring, is_undamaged, is_unexpected, key_in, lacks_place, moves, place_in, removes,
  updates,
}
import ./sorting { are_usable }

// An item that a patch neither removes nor updates is still there.
pub proof fn keeps_others<T, K: Equal>(
  items: [T],
  patch: Patch<T, K>,
  key: fn(T) -> K,
  has_changed: fn(T, T) -> Bool,
  list: [T],
) {
  require are_usable(items.map(key)), is_patched(items, patch, key, has_changed, list)
  claim every item in items {
    removes(patch, key, key(item))
      or updates(patch, key, key(item))
      or any kept in list { identical(kept, item) }
  }

  prove every at, item in items {
    removes(patch, key, key(item)) or list.map(key).has(items.map(key)[at])
  }
}

// A patch has no clash with a list that it has made, and leaves that list as it is.
pub proof fn stays_patched<T, K: Equal>(
  items: [T],
  patch: Patch<T, K>,
  key: fn(T) -> K,
  has_changed: fn(T, T) -> Bool,
  list: [T],
) {
  require is_undamaged(patch, key), has_no_clash(items, patch, key, has_changed)
  require is_patched(items, patch, key, has_changed, list)
  require every item in list { not has_changed(item, item) }
  claim has_no_clash(list, patch, key, has_changed)
  claim is_patched(list, patch, key, has_changed, list)

  keys = list.map(key)

  // Each updated item was there, since it didn't clash.
  prove every update in patch.updated {
    clash_for(items, patch, key, has_changed, key(update.was)) is none
      and items.map(key).has(key(update.was))
  }

  // So it's still there.
  prove every update in patch.updated { keys.has(key(update.was)) }

  // No item is a "changed" clash.
  prove every item in list { not is_unexpected(item, patch, key, has_changed) }

  // Each placed item is in its place already.
  prove every placement in patch.placed {
    is_in_place(keys, key_in(placement, key), place_in(placement))
  }

  // So none is gone, or lacks a place.
  prove every id: K {
    not lacks_place(keys, patch, key, id) and (keys.has(id) or not moves(patch, id))
  }

  // The patch leaves each item as it is.
  prove every item in list { is_patched_item(list, patch, key, has_changed, item) }
}

// A patch that was made from two lists is undamaged, fits the old one, and gives the new one's
// keys.
pub proof fn fits_own_list<T, K: Equal>(
  old_items: [T],
  new_items: [T],
  key: fn(T) -> K,
  has_changed: fn(T, T) -> Bool,
  patch: Patch<T, K>,
) {
  spec placed = patch.placed.map(placement => key_in(placement, key))
  spec places = patch.placed.map(placement => place_in(placement))

  require are_usable(old_items.map(key)), are_usable(new_items.map(key))
  require is_recorded(old_items, new_items, key, has_changed, patch)
  require every item in old_items { not has_changed(item, item) }

  claim is_undamaged(patch, key)
  claim has_no_clash(old_items, patch, key, has_changed)
  claim are_patched_keys(
    old_items.map(key),
    patch.removed.map(key),
    placed,
    places,
    new_items.map(key),
  )

  keys = old_items.map(key)
  prove every marks: List<Bool> { not is_ring(placed, places, marks) } by {
    if is_ring(placed, places, marks) {
      avoids_ring(new_items.map(key), placed, places, marks, new_items.size)
    }
  }

  prove every item in new_items { keys.has(key(item)) or inserts(patch, key, key(item)) }
  prove every id: K { not lacks_place(keys, patch, key, id) }
}

// A patch allows just one result.
pub proof fn has_one_result<T, K: Equal>(
  items: [T],
  patch: Patch<T, K>,
  key: fn(T) -> K,
  has_changed: fn(T, T) -> Bool,
  a: [T],
  b: [T],
) {
  require are_usable(items.map(key)), is_undamaged(patch, key)
  require is_patched(items, patch, key, has_changed, a),
    is_patched(items, patch, key, has_changed, b)
  claim identical(a, b)

  (keys, removed) = (items.map(key), patch.removed.map(key))
  placed = patch.placed.map(placement => key_in(placement, key))
  places = patch.placed.map(placement => place_in(placement))
  orders_agree(keys, removed, placed, places, a.map(key), b.map(key), a.size)
  orders_agree(keys, removed, placed, places, b.map(key), a.map(key), b.size)
}

// If two orders agree up to some position, a placed key that comes
// next in one has to come next in the other, and otherwise both have the next unplaced key.
proof fn orders_agree<K: Equal>(
  old_keys: [K],
  removed: [K],
  placed: [K],
  places: [Place<K>],
  a: [K],
  b: [K],
  end: Int,
) {
  require are_usable(old_keys), 0 <= end <= a.size
  require are_patched_keys(old_keys, removed, placed, places, a)
  require are_patched_keys(old_keys, removed, placed, places, b)
  decreases end
  claim end <= b.size and every at in 0..end { a[at] == b[at] }

  if end > 0 {
    orders_agree(old_keys, removed, placed, places, a, b, end - 1)
    prove b.has(a[end - 1])
    prove a.has(b[end - 1])
    prove a[end - 1] == b[end - 1]
  }
}

// Places that a list meets have no ring, since no key of one could be the first of them in the
// list.
proof fn avoids_ring<K: Equal>(
  keys: [K],
  placed: [K],
  places: [Place<K>],
  marks: [Bool],
  end: Int,
) {
  require placed.size == places.size, is_ring(placed, places, marks), 0 <= end <= keys.size
  require every entry, id in placed { is_in_place(keys, id, places[entry]) }
  decreases end
  claim every entry, is_marked in marks {
    not is_marked or every at in 0..end { keys[at] != placed[entry] }
  }

  if end > 0 { avoids_ring(keys, placed, places, marks, end - 1) }
}
