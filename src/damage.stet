// Checks that a patch makes sense by itself, since it may have been altered on its way.
import ../reconcile { Patch, Place, Placement }
import ./key_list { KeyList }
import ./patch_model { has_no_ring, is_undamaged, key_in, place_in }
import ./placing
import ./sorting { are_usable }

pub table Damage | description: Str {
  unordered_key  | "has a key that can't be ordered"
  edited_twice   | "edits a key twice"
  changed_key    | "changes a key by an update"
  shared_place   | "gives two items one place"
  after_removed  | "places an item after a removed one"
  ring           | "has places that form a ring"
}

pub Damage is Shown {
  fn text(self) -> Text { "the patch is damaged: it {@description}" }
}

// The keys of an undamaged patch, and its places, each at its position in the patch.
pub type Edits<K: Ordered> {
  pub readonly removed: KeyList<K>,
  pub readonly updated: KeyList<K>,
  pub readonly placed: KeyList<K>,
  pub readonly places: List<Place<K>>,
}
  claim @places.size == @placed.keys.size and are_usable(@places)
  claim every place in @places {
    if place is :after(leader) { not @removed.keys.has(leader) }
  }
  claim has_no_ring(@placed.keys, @places)

pub fn check<T, K: Ordered + Copy + Owned>(patch: Patch<T, K>, key: fn(T) -> K) -> Edits<K>
    fails Damage {
  claim succeeds == is_undamaged(patch, key)
  claim if succeeds { are_edits(patch, key, result) }
  claim if succeeds { has_sizes_of(patch, result) }

  removed_keys = patch.removed.map(key)
  keys_before = patch.updated.map(update => key(update.was))
  keys_after = patch.updated.map(update => key(update.becomes))
  placed_keys = patch.placed.map(placement => placed_key(placement, key))
  places = patch.placed.map(placement => place_of(placement))
  if has_nan(removed_keys)
      or has_nan(keys_before)
      or has_nan(keys_after)
      or has_nan(placed_keys)
      or has_nan(places) {
    fail :unordered_key
  }

  removed = listed_once(removed_keys)
  updated = listed_once(keys_before)
  placed = listed_once(placed_keys)
  if mixes_edits(removed, updated, placed, patch.placed) { fail :edited_twice }
  if updated.keys != keys_after { fail :changed_key }
  if shares_place(places) { fail :shared_place }
  if places.any(place => place is :after(leader) and removed.has(leader)) { fail :after_removed }
  if placing.arrange(placed, places) is none { fail :ring }
  Edits { removed, updated, placed, places }
}

fn placed_key<T, K: Copy + Owned>(placement: Placement<T, K>, key: fn(T) -> K) -> K {
  match placement {
    :insert(item, _) => key(item)
    :move(moved, _) => moved
  }
}

fn place_of<T, K: Copy + Owned>(placement: Placement<T, K>) -> Place<K> {
  match placement {
    :insert(_, place) | :move(_, place) => place
  }
}

fn has_nan<V: Equal>(values: [V]) -> Bool { values.any(value => value != value) }

fn listed_once<K: Ordered + Copy + Owned>(take keys: List<K>) -> KeyList<K> fails Damage {
  KeyList.new(keys) catch _ { fail :edited_twice }
}

// Whether a key has two kinds of edit, other than a move and an update.
fn mixes_edits<T, K: Ordered>(
  removed: KeyList<K>,
  updated: KeyList<K>,
  placed: KeyList<K>,
  placements: [Placement<T, K>],
) -> Bool {
  require placed.keys.size == placements.size

  removed.keys.any(key => updated.has(key) or placed.has(key))
    or updated.keys.any(key => placed.find(key) is some(at) and placements[at] is :insert(_, _))
}

fn shares_place<K: Ordered + Copy + Owned>(places: [Place<K>]) -> Bool {
  claim if every place in places { place == place } { result == not are_usable(places) }

  leaders = places.filter_map(place => if place is :after(leader) { some(leader) } else { none })
  _ = KeyList.new(leaders) catch _ { return true }
  places.count(place => place is :front) > 1
}

pub spec fn are_edits<T, K: Ordered>(patch: Patch<T, K>, key: fn(T) -> K, edits: Edits<K>) -> Bool {
  identical(edits.removed.keys, patch.removed.map(key))
    and identical(edits.updated.keys, patch.updated.map(update => key(update.was)))
    and identical(edits.placed.keys, patch.placed.map(placement => key_in(placement, key)))
    and identical(edits.places, patch.placed.map(placement => place_in(placement)))
}

pub spec fn has_sizes_of<T, K: Ordered>(patch: Patch<T, K>, edits: Edits<K>) -> Bool {
  edits.removed.keys.size == patch.removed.size
    and edits.updated.keys.size == patch.updated.size
    and edits.placed.keys.size == patch.placed.size
}
