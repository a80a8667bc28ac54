// Records a plan's edits as a patch.
import ../reconcile { Patch, Place, Placement, Update }
import ./increasing
import ./matching { BadKey }
import ./script

pub fn record<T: Copy, K: Ordered + Copy + Owned>(
  old_items: [T],
  new_items: [T],
  key: fn(T) -> K,
  has_changed: fn(T, T) -> Bool,
) -> Patch<T, K> fails BadKey {
  (old_keys, new_keys) = (old_items.map(key), new_items.map(key))
  pairing = matching.pair_keys(old_keys, new_keys)
  is_kept = script.mark_kept(pairing)

  // These have to be the items that `script.write` leaves where they are.
  stays = increasing.mark_longest(pairing.sources)

  var removed = List<T>()
  for at, item in old_items {
    if not is_kept[at] { removed.push(item) }
  }

  var updated = List<Update<T>>(), placed = List<Placement<T, K>>()
  for at, item in new_items {
    if pairing.sources[at] is some(source) {
      was = old_items[source]
      if not stays[at] { placed.push(:move(new_keys[at], place_at(new_keys, at))) }
      if has_changed(was, item) { updated.push(Update { was, becomes: item }) }
    } else {
      placed.push(:insert(item, place_at(new_keys, at)))
    }
  }

  Patch { removed, updated, placed }
}

fn place_at<K: Copy>(keys: [K], at: Size) -> Place<K> {
  require at <= keys.size

  if at == 0 { :front } else { :after(keys[at - 1]) }
}
