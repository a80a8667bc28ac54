// What a patch means. The claims are written in these terms, which are never compiled.
import ../reconcile { Clash, Patch, Place, Placement, Reason, Update }
import ./sorting { are_usable }

pub spec fn key_in<T, K>(placement: Placement<T, K>, key: fn(T) -> K) -> K {
  match placement {
    :insert(item, _) => key(item)
    :move(moved, _) => moved
  }
}

pub spec fn place_in<T, K>(placement: Placement<T, K>) -> Place<K> {
  match placement {
    :insert(_, place) | :move(_, place) => place
  }
}

pub spec fn removes<T, K: Equal>(patch: Patch<T, K>, key: fn(T) -> K, id: K) -> Bool {
  any item in patch.removed { key(item) == id }
}

pub spec fn updates<T, K: Equal>(patch: Patch<T, K>, key: fn(T) -> K, id: K) -> Bool {
  any update in patch.updated { key(update.was) == id }
}

pub spec fn inserts<T, K: Equal>(patch: Patch<T, K>, key: fn(T) -> K, id: K) -> Bool {
  any placement in patch.placed { placement is :insert(item, _) and key(item) == id }
}

pub spec fn moves<T, K: Equal>(patch: Patch<T, K>, id: K) -> Bool {
  any placement in patch.placed { placement is :move(moved, _) and moved == id }
}

pub spec fn is_undamaged<T, K: Equal>(patch: Patch<T, K>, key: fn(T) -> K) -> Bool {
  spec placed = patch.placed.map(placement => key_in(placement, key))
  spec places = patch.placed.map(placement => place_in(placement))

  are_usable(patch.removed.map(key))
    and are_usable(patch.updated.map(update => key(update.was)))
    and are_usable(placed)
    and are_usable(places)
    and (every item in patch.removed {
      not updates(patch, key, key(item)) and not placed.has(key(item))
    })
    and (every update in patch.updated {
      key(update.becomes) == key(update.was) and not inserts(patch, key, key(update.was))
    })
    and (every place in places {
      if place is :after(leader) { not removes(patch, key, leader) }
    })
    and has_no_ring(placed, places)
}

pub spec fn has_no_ring<K: Equal>(keys: [K], places: [Place<K>]) -> Bool {
  every marks: List<Bool> { not is_ring(keys, places, marks) }
}

// Whether some keys are marked, and each of them is placed after a marked one.
pub spec fn is_ring<K: Equal>(keys: [K], places: [Place<K>], marks: [Bool]) -> Bool {
  marks.has(true) and every at, is_marked in marks {
    if is_marked {
      at < places.size and places[at] is :after(leader) and any other in 0..keys.size {
        other < marks.size and marks[other] and keys[other] == leader
      }
    }
  }
}

// The clash that's reported for the key `id`, if it has one.
pub spec fn clash_for<T, K: Equal>(
  items: [T],
  patch: Patch<T, K>,
  key: fn(T) -> K,
  has_changed: fn(T, T) -> Bool,
  id: K,
) -> Reason? {
  spec keys = items.map(key)

  if any item in items {
    key(item) == id and is_unexpected(item, patch, key, has_changed)
  } {
    :changed
  } else if not keys.has(id) and (updates(patch, key, id) or moves(patch, id)) {
    :gone
  } else if lacks_place(keys, patch, key, id) {
    :no_place
  } else {
    none
  }
}

// Whether an item of the list has changed in a way that the patch's edit of it doesn't allow.
pub spec fn is_unexpected<T, K: Equal>(
  found: T,
  patch: Patch<T, K>,
  key: fn(T) -> K,
  has_changed: fn(T, T) -> Bool,
) -> Bool {
  (any item in patch.removed { key(item) == key(found) and has_changed(item, found) })
    or (any update in patch.updated {
      key(update.was) == key(found)
        and has_changed(found, update.becomes)
        and has_changed(update.was, found)
    })
    or any placement in patch.placed {
      placement is :insert(item, _) and key(item) == key(found) and has_changed(found, item)
    }
}

pub spec fn lacks_place<T, K: Equal>(
  keys: [K],
  patch: Patch<T, K>,
  key: fn(T) -> K,
  id: K,
) -> Bool {
  any placement in patch.placed {
    key_in(placement, key) == id
      and place_in(placement) is :after(leader)
      and not keys.has(leader)
      and not inserts(patch, key, leader)
  }
}

pub spec fn has_no_clash<T, K: Equal>(
  items: [T],
  patch: Patch<T, K>,
  key: fn(T) -> K,
  has_changed: fn(T, T) -> Bool,
) -> Bool {
  every id: K { clash_for(items, patch, key, has_changed, id) is none }
}

// Whether these are all the clashes, in key order, and with one at most for each key.
pub spec fn are_clashes<T, K: Ordered>(
  items: [T],
  patch: Patch<T, K>,
  key: fn(T) -> K,
  has_changed: fn(T, T) -> Bool,
  clashes: [Clash<K>],
) -> Bool {
  clashes.sorted((a, b) => a.key <= b.key)
    and (every clash in clashes {
      clash_for(items, patch, key, has_changed, clash.key) == clash.reason
    })
    and every id: K {
      clash_for(items, patch, key, has_changed, id) is none
        or any clash in clashes { clash.key == id }
    }
}

// Whether `list` is what the patch makes of `items`.
pub spec fn is_patched<T, K: Equal>(
  items: [T],
  patch: Patch<T, K>,
  key: fn(T) -> K,
  has_changed: fn(T, T) -> Bool,
  list: [T],
) -> Bool {
  spec placed = patch.placed.map(placement => key_in(placement, key))
  spec places = patch.placed.map(placement => place_in(placement))

  are_patched_keys(items.map(key), patch.removed.map(key), placed, places, list.map(key))
    and every item in list { is_patched_item(items, patch, key, has_changed, item) }
}

// Whether these keys are the placed ones, in their places, and the old ones that aren't removed.
pub spec fn are_patched_keys<K: Equal>(
  old_keys: [K],
  removed: [K],
  placed: [K],
  places: [Place<K>],
  keys: [K],
) -> Bool {
  are_usable(keys)
    and (every id in keys { placed.has(id) or (old_keys.has(id) and not removed.has(id)) })
    and (every id in old_keys { keys.has(id) or removed.has(id) })
    and placed.size == places.size
    and (every entry, id in placed { is_in_place(keys, id, places[entry]) })
    and keeps_order(old_keys, placed, keys)
}

pub spec fn is_in_place<K: Equal>(keys: [K], id: K, place: Place<K>) -> Bool {
  keys.has(id) and every at in 0..keys.size {
    keys[at] != id
      or if place is :after(leader) { at > 0 and keys[at - 1] == leader } else { at == 0 }
  }
}

// Whether the keys that aren't placed are in their old order.
pub spec fn keeps_order<K: Equal>(old_keys: [K], placed: [K], keys: [K]) -> Bool {
  every j in 0..keys.size {
    every i in 0..j {
      placed.has(keys[i]) or placed.has(keys[j]) or precedes(old_keys, keys[i], keys[j])
    }
  }
}

pub spec fn precedes<K: Equal>(keys: [K], first: K, second: K) -> Bool {
  any j in 0..keys.size {
    keys[j] == second and any i in 0..j { keys[i] == first }
  }
}

// Whether an item is the found one, its update, or else one that the patch inserts.
pub spec fn is_patched_item<T, K: Equal>(
  items: [T],
  patch: Patch<T, K>,
  key: fn(T) -> K,
  has_changed: fn(T, T) -> Bool,
  item: T,
) -> Bool {
  found = items.first_where(other => key(other) == key(item))
    else return any placement in patch.placed {
      placement is :insert(inserted, _) and identical(item, inserted)
    }

  if patch.updated.first_where(other => key(other.was) == key(item)) is some(update)
      and has_changed(found, update.becomes) {
    identical(item, update.becomes)
  } else {
    identical(item, found)
  }
}

// Whether the patch has the edits that turn one list into the other, and no others, apart from any
// needless moves.
pub spec fn is_recorded<T, K: Equal>(
  old_items: [T],
  new_items: [T],
  key: fn(T) -> K,
  has_changed: fn(T, T) -> Bool,
  patch: Patch<T, K>,
) -> Bool {
  spec old_keys = old_items.map(key)
  spec new_keys = new_items.map(key)

  are_removals(old_items, new_keys, key, patch.removed)
    and are_updates(old_items, new_items, key, has_changed, patch.updated)
    and are_placements(old_keys, new_items, key, patch.placed)
    and keeps_order(old_keys, patch.placed.map(placement => key_in(placement, key)), new_keys)
}

pub spec fn are_removals<T, K: Equal>(
  old_items: [T],
  new_keys: [K],
  key: fn(T) -> K,
  removed: [T],
) -> Bool {
  identical(removed, old_items.filter(item => not new_keys.has(key(item))))
}

pub spec fn are_updates<T, K: Equal>(
  old_items: [T],
  new_items: [T],
  key: fn(T) -> K,
  has_changed: fn(T, T) -> Bool,
  updated: [Update<T>],
) -> Bool {
  are_usable(updated.map(update => key(update.was)))
    and (every update in updated {
      key(update.was) == key(update.becomes)
        and has_changed(update.was, update.becomes)
        and holds(old_items, update.was)
        and holds(new_items, update.becomes)
    })
    and every item in new_items {
      every was in old_items {
        if key(was) == key(item) and has_changed(was, item) {
          any update in updated { key(update.was) == key(item) }
        }
      }
    }
}

pub spec fn are_placements<T, K: Equal>(
  old_keys: [K],
  new_items: [T],
  key: fn(T) -> K,
  placed: [Placement<T, K>],
) -> Bool {
  spec placed_keys = placed.map(placement => key_in(placement, key))

  are_usable(placed_keys)
    and (every entry, placement in placed {
      is_in_place(new_items.map(key), placed_keys[entry], place_in(placement)) and match placement {
        :insert(item, _) => holds(new_items, item) and not old_keys.has(key(item))
        :move(moved, _) => old_keys.has(moved)
      }
    })
    and every item in new_items { old_keys.has(key(item)) or placed_keys.has(key(item)) }
}

spec fn holds<T>(items: [T], item: T) -> Bool {
  any other in items { identical(other, item) }
}
