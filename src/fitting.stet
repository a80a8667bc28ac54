// Works out the list that a patch makes of another, or why it can't.
//
// A claim that calls `key` or `has_changed` says nothing if those have effects, such as logging.
// So the facts that rule out panics are in claims of their own, which call neither.
import ../reconcile { Clash, Clashes, Patch, Reason }
import ./bad_keys { BadKey, is_first_bad_key }
import ./damage { Damage, Edits, are_edits, has_sizes_of }
import ./key_list { KeyList }
import ./ordering
import ./patch_model {
  are_clashes, are_patched_keys, clash_for, has_no_clash, is_patched, is_patched_item, is_ring,
  is_undamaged, precedes,
}
import ./placing
import ./sorting { are_usable }

// A list and a patch whose keys have been checked.
type Fitting<T, K: Ordered> {
  items: [T],
  found: KeyList<K>,
  patch: read Patch<T, K>,
  edits: Edits<K>,
}
  claim @found.keys.size == @items.size and has_sizes_of(@patch, @edits)

pub fn patched<T: Copy, K: Ordered + Copy + Owned>(
  items: [T],
  patch: Patch<T, K>,
  key: fn(T) -> K,
  has_changed: fn(T, T) -> Bool,
) -> List<T> fails Damage | BadKey | Clashes<K> {
  spec is_intact = is_undamaged(patch, key)
  spec is_usable = are_usable(items.map(key))

  claim succeeds == (is_intact and is_usable and has_no_clash(items, patch, key, has_changed))
  claim if fails Damage(_) { not is_intact }
  claim if fails BadKey(bad_key) {
    is_intact and not is_usable and is_first_bad_key(items.map(key), :old_list, bad_key)
  }

  claim if fails Clashes(clashes) {
    is_intact and is_usable and are_clashes(items, patch, key, has_changed, clashes.all)
  }

  claim if succeeds { is_patched(items, patch, key, has_changed, result) }

  edits = damage.check(patch, key)
  found = KeyList.new(items.map(key)) catch flaw { fail bad_keys.in_list(:old_list, flaw) }
  fitting = Fitting { items, found, patch, edits }
  prove every id: K {
    fitting.clash(has_changed, id) == clash_for(items, patch, key, has_changed, id)
  }

  clashes = fitting.clashes(has_changed)
  prove are_clashes(items, patch, key, has_changed, clashes)
  if not clashes.is_empty() { fail Clashes { all: clashes } }

  prove has_leaders(fitting.found, fitting.edits)
  new_keys = patched_keys(fitting.found, fitting.edits)
  prove every id in new_keys { fitting.has_item(id) }

  var list = List<T>()
  for done, wanted in new_keys {
    invariant list.size == done and every at, item in list {
      key(item) == new_keys[at] and is_patched_item(items, patch, key, has_changed, item)
    }

    list.push(fitting.new_item(has_changed, wanted))
  }

  list
}

fn Fitting.clashes<T, K: Ordered + Copy + Owned>(
  self,
  has_changed: fn(T, T) -> Bool,
) -> List<Clash<K>> {
  claim result.sorted((a, b) => a.key <= b.key)
  claim every clash in result { @clash(has_changed, clash.key) == clash.reason }
  claim every key: K {
    @clash(has_changed, key) is none or any clash in result { clash.key == key }
  }

  claim if result.is_empty() {
    every entry in 0..@patch.placed.size { @can_place(entry) }
  }

  keys = edited_keys(@edits)
  var clashes = List<Clash<K>>()
  for done, key in keys {
    invariant every clash in clashes {
      any at in 0..done { identical(clash.key, keys[at]) }
    }

    invariant every at in 0..done {
      @clash(has_changed, keys[at]) is none
        or any clash in clashes { identical(clash.key, keys[at]) }
    }

    // This holds even if `has_changed` has effects.
    invariant if clashes.is_empty() {
      every at in 0..done {
        if @edits.placed.find(keys[at]) is some(entry) { @can_place(entry) }
      }
    }

    if @clash(has_changed, key) is some(reason) { clashes.push(Clash { key, reason }) }
  }

  clashes
}

fn Fitting.clash(self, has_changed: fn(T, T) -> Bool, key: K) -> Reason? {
  claim if result is none and @edits.placed.find(key) is some(entry) { @can_place(entry) }

  position = @found.find(key)
  if @edits.removed.find(key) is some(entry) and position is some(at) {
    if has_changed(@patch.removed[entry], @items[at]) { return :changed }
  }

  if @edits.updated.find(key) is some(entry) {
    item = @items[position else return :gone]
    update = @patch.updated[entry]
    if has_changed(item, update.becomes) and has_changed(update.was, item) { return :changed }
  }

  entry = try @edits.placed.find(key)
  match @patch.placed[entry] {
    :insert(item, _) => if position is some(at) and has_changed(@items[at], item) {
      return :changed
    }
    :move(_, _) => if position is none { return :gone }
  }

  if @edits.places[entry] is :after(leader) and not @has_item(leader) { :no_place } else { none }
}

// Whether this key is in the list, or is inserted by the patch.
fn Fitting.has_item(self, key: K) -> Bool {
  @found.has(key)
    or (@edits.placed.find(key) is some(entry) and @patch.placed[entry] is :insert(_, _))
}

// The item that has this key in the new list. It's inline so that its caller's facts rule out the
// panic.
inline fn Fitting.new_item<T: Copy, K: Ordered>(self, has_changed: fn(T, T) -> Bool, key: K) -> T {
  if @found.find(key) is some(at) {
    entry = @edits.updated.find(key) else return @items[at]
    becomes = @patch.updated[entry].becomes
    if has_changed(@items[at], becomes) { becomes } else { @items[at] }
  } else if @edits.placed.find(key) is some(entry) and @patch.placed[entry] is :insert(item, _) {
    item
  } else {
    panic("a moved item that's absent is a clash")
  }
}

// Each key that the patch edits, once, from the least to the greatest.
fn edited_keys<K: Ordered + Copy + Owned>(edits: Edits<K>) -> List<K> {
  claim result.sorted((a, b) => a <= b)
  claim every key: K {
    if edits.removed.keys.has(key) or edits.updated.keys.has(key) or edits.placed.keys.has(key) {
      result.has(key)
    }
  }

  var keys = edits.removed.keys + edits.updated.keys + edits.placed.keys

  // No key is a NaN, so they can be sorted.
  proof ordering.are_sortable(keys)
  keys.sort_with((a, b) => a < b)
  spec sorted = keys
  keys.dedup()

  // Each key that was dropped is equal to one that was kept.
  prove every key: K {
    if sorted.has(key) { keys.has(key) }
  } by {
    if sorted.find(key) is some(at) and keys.find(sorted[at]) is some(kept) {
      // These three are all equal.
      ordering.order_is_transitive(keys[kept], sorted[at], key)
    }
  }

  // No key is left twice.
  proof ordering.increase_strictly(keys)
  keys
}

// The keys of the new list, in order.
fn patched_keys<K: Ordered + Copy + Owned>(found: KeyList<K>, edits: Edits<K>) -> List<K> {
  claim if has_leaders(found, edits) {
    are_patched_keys(found.keys, edits.removed.keys, edits.placed.keys, edits.places, result)
  }

  claim never panics

  // A key stands for any that's equal to it.
  proof ordering.equality_is_transitive<K>()
  unplaced = found.keys.filter(kept => not edits.removed.has(kept) and not edits.placed.has(kept))
  prove every j in 0..unplaced.size {
    every i in 0..j { precedes(found.keys, unplaced[i], unplaced[j]) }
  }

  list = KeyList.new(edits.placed.keys + unplaced) catch _ {
    panic("no key is both placed and unplaced")
  }

  // The unplaced keys can't close a ring, since they follow nothing.
  prove every marks: List<Bool> {
    if is_ring(list.keys, edits.places, marks) { is_ring(edits.placed.keys, edits.places, marks) }
  }

  // No key is placed after a removed one.
  prove if has_leaders(found, edits) {
    every place in edits.places {
      if place is :after(leader) { list.keys.has(leader) }
    }
  }

  placing.arrange(list, edits.places) else panic("an undamaged patch's places can all be met")
}

// Whether each key that another is placed after is in the list, or is placed itself.
spec fn has_leaders<K: Ordered>(found: KeyList<K>, edits: Edits<K>) -> Bool {
  every place in edits.places {
    if place is :after(leader) { found.keys.has(leader) or edits.placed.keys.has(leader) }
  }
}

// Whether there are items for this placement's key, and for the key that it follows.
spec fn Fitting.can_place(self, entry: Int) -> Bool {
  0 <= entry < @patch.placed.size
    and @has_item(@edits.placed.keys[entry])
    and if @edits.places[entry] is :after(leader) { @has_item(leader) }
}
