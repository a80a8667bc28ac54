// Works out the list that a patch makes of another, or why it can't.
import ../reconcile { Clash, Clashes, Patch, Reason }
import ./damage { Damage, Edits }
import ./key_list { KeyList }
import ./matching { BadKey }
import ./placing

pub fn patched<T: Copy, K: Ordered + Copy + Owned>(
  items: [T],
  patch: Patch<T, K>,
  key: fn(T) -> K,
  has_changed: fn(T, T) -> Bool,
) -> List<T> fails Damage | BadKey | Clashes<K> {
  edits = damage.check(patch, key)
  found = KeyList.new(items.map(key), :old_list)
  clashes = edited_keys(edits).filter_map(edited => {
    reason = try find_clash(items, found, patch, edits, has_changed, edited)
    some(Clash { key: edited, reason })
  })

  if not clashes.is_empty() { fail Clashes { all: clashes } }

  unplaced = found.keys.filter(kept => not edits.removed.has(kept) and not edits.placed.has(kept))
  new_keys = placing.arrange(KeyList.new(edits.placed.keys + unplaced, :new_list), edits.places)
    else panic("an undamaged patch's places can all be met")

  new_keys.map(wanted => patched_item(items, found, patch, edits, has_changed, wanted))
}

// Each key that the patch edits, once, from the least to the greatest.
fn edited_keys<K: Ordered + Copy + Owned>(edits: Edits<K>) -> List<K> {
  var keys = edits.removed.keys + edits.updated.keys + edits.placed.keys
  keys.sort_with((a, b) => a < b)
  keys.dedup()
  keys
}

fn find_clash<T, K: Ordered>(
  items: [T],
  found: KeyList<K>,
  patch: Patch<T, K>,
  edits: Edits<K>,
  has_changed: fn(T, T) -> Bool,
  key: K,
) -> Reason? {
  position = found.find(key)
  if edits.removed.find(key) is some(entry) and position is some(at) {
    if has_changed(patch.removed[entry], items[at]) { return :changed }
  }

  if edits.updated.find(key) is some(entry) {
    item = items[position else return :gone]
    update = patch.updated[entry]
    if has_changed(item, update.becomes) and has_changed(update.was, item) { return :changed }
  }

  entry = try edits.placed.find(key)
  match patch.placed[entry] {
    :insert(item, _) => if position is some(at) and has_changed(items[at], item) { return :changed }
    :move(_, _) => if position is none { return :gone }
  }

  :after(leader) = edits.places[entry] else return none
  is_inserted = edits.placed.find(leader) is some(other) and patch.placed[other] is :insert(_, _)
  if is_inserted or found.has(leader) { none } else { :no_place }
}

// The item that has this key in the new list.
fn patched_item<T: Copy, K: Ordered>(
  items: [T],
  found: KeyList<K>,
  patch: Patch<T, K>,
  edits: Edits<K>,
  has_changed: fn(T, T) -> Bool,
  key: K,
) -> T {
  if found.find(key) is some(at) {
    entry = edits.updated.find(key) else return items[at]
    becomes = patch.updated[entry].becomes
    if has_changed(items[at], becomes) { becomes } else { items[at] }
  } else if edits.placed.find(key) is some(entry) and patch.placed[entry] is :insert(item, _) {
    item
  } else {
    panic("a moved item that's absent is a clash")
  }
}
