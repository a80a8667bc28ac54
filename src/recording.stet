// Records a plan's edits as a patch.
import ../reconcile { Patch, Place, Placement, Update }
import ./bad_keys { BadKey, is_reported }
import ./choice { Choice, choose }
import ./matching
import ./patch_model {
  are_placements, are_removals, are_updates, is_recorded, keeps_order, key_in, place_in,
}
import ./sorting { are_usable }

pub fn record<T: Copy, K: Ordered + Copy + Owned>(
  old_items: [T],
  new_items: [T],
  key: fn(T) -> K,
  has_changed: fn(T, T) -> Bool,
) -> Patch<T, K> fails BadKey {
  claim succeeds == (are_usable(old_items.map(key)) and are_usable(new_items.map(key)))
  claim if fails bad_key { is_reported(old_items.map(key), new_items.map(key), bad_key) }
  claim if succeeds { is_recorded(old_items, new_items, key, has_changed, result) }

  (old_keys, new_keys) = (old_items.map(key), new_items.map(key))
  pairing = matching.pair_keys(old_keys, new_keys)
  Choice { is_kept, stays } = choose(pairing, in_use: none)

  var removed = List<T>()
  for at, item in old_items {
    invariant are_removals(old_items[..at], new_keys, key, removed)

    if not is_kept[at] { removed.push(item) }
  }

  var updated = List<Update<T>>()
  for at, item in new_items {
    invariant are_updates(old_items, new_items[..at], key, has_changed, updated)

    if pairing.sources[at] is some(source) and has_changed(old_items[source], item) {
      updated.push(Update { was: old_items[source], becomes: item })
    }
  }

  targets = unmarked(stays)
  placed = targets.map(at => {
    place: Place<K> = if at == 0 { :front } else { :after(new_keys[at - 1]) }
    if pairing.sources[at] is none {
      Placement<T, K>.insert(new_items[at], place)
    } else {
      :move(new_keys[at], place)
    }
  })

  prove every entry, at in targets { identical(key_in(placed[entry], key), new_keys[at]) }
  prove every at, id in new_keys {
    stays[at] or placed.map(placement => key_in(placement, key)).has(id)
  }

  prove are_placements(old_keys, new_items, key, placed)
  Patch { removed, updated, placed }
}

// The positions that aren't marked, in order.
fn unmarked(marks: [Bool]) -> List<Size> {
  claim result.sorted((a, b) => a <= b) and every at in result { at < marks.size and not marks[at] }
  claim every at, is_marked in marks { is_marked or result.has(at) }

  var positions = List<Size>()
  for done, is_marked in marks {
    if not is_marked { positions.push(done) }
  }

  positions
}
