// Checks that a patch makes sense by itself, since it may have been altered on its way.
import ../reconcile { Patch, Place, Placement }
import ./key_list { KeyList }
import ./placing

pub table Damage | description: Str {
  unordered_key  | "has a key that can't be ordered"
  edited_twice   | "edits a key twice"
  changed_key    | "changes a key by an update"
  shared_place   | "gives two items one place"
  after_removed  | "places an item after a removed one"
  ring           | "has places that form a ring"
}

pub Damage is Shown {
  fn text(self) -> Text { "the patch is damaged: it {@description}" }
}

// The keys of an undamaged patch, and its places, each at its position in the patch.
pub type Edits<K: Ordered> {
  pub readonly removed: KeyList<K>,
  pub readonly updated: KeyList<K>,
  pub readonly placed: KeyList<K>,
  pub readonly places: List<Place<K>>,
}

pub fn check<T, K: Ordered + Copy + Owned>(patch: Patch<T, K>, key: fn(T) -> K) -> Edits<K>
    fails Damage {
  removed = patch.removed.map(key)
  updated = patch.updated.map(update => key(update.was))
  updated_to = patch.updated.map(update => key(update.becomes))
  placed = patch.placed.map(placement => placed_key(placement, key))
  places = patch.placed.map(placement => place_of(placement))
  if has_nan(removed)
      or has_nan(updated)
      or has_nan(updated_to)
      or has_nan(placed)
      or has_nan(places) {
    fail :unordered_key
  }

  edits = Edits {
    removed: listed_once(removed),
    updated: listed_once(updated),
    placed: listed_once(placed),
    places,
  }

  if mixes_edits(edits, patch.placed) { fail :edited_twice }
  if edits.updated.keys != updated_to { fail :changed_key }
  if shares_place(edits.places) { fail :shared_place }
  if edits.places.any(place => place is :after(leader) and edits.removed.has(leader)) {
    fail :after_removed
  }

  if placing.arrange(edits.placed, edits.places) is none { fail :ring }
  edits
}

pub fn placed_key<T, K: Copy + Owned>(placement: Placement<T, K>, key: fn(T) -> K) -> K {
  match placement {
    :insert(item, _) => key(item)
    :move(moved, _) => moved
  }
}

pub fn place_of<T, K: Copy + Owned>(placement: Placement<T, K>) -> Place<K> {
  match placement {
    :insert(_, place) | :move(_, place) => place
  }
}

fn has_nan<V: Equal>(values: [V]) -> Bool { values.any(value => value != value) }

fn listed_once<K: Ordered + Copy + Owned>(take keys: List<K>) -> KeyList<K> fails Damage {
  KeyList.new(keys, :new_list) catch _ { fail :edited_twice }
}

// Whether a key has two kinds of edit, other than a move and an update.
fn mixes_edits<T, K: Ordered>(edits: Edits<K>, placements: [Placement<T, K>]) -> Bool {
  edits.removed.keys.any(key => edits.updated.has(key) or edits.placed.has(key))
    or edits.updated.keys.any(key => {
      edits.placed.find(key) is some(at) and placements[at] is :insert(_, _)
    })
}

fn shares_place<K: Ordered + Copy + Owned>(places: [Place<K>]) -> Bool {
  leaders = places.filter_map(place => if place is :after(leader) { some(leader) } else { none })
  _ = KeyList.new(leaders, :new_list) catch _ { return true }
  places.count(place => place is :front) > 1
}
