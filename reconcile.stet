// Turns one keyed list into another, by removals, inserts, updates and the fewest possible moves.

pub module

import ./src/applying
import ./src/bad_keys { is_first_bad_key, is_reported }
import ./src/contents
import ./src/damage
import ./src/fitting
import ./src/matching { are_sources }
import ./src/model { all_fit, applied, counts, histories, is_first_misfit, moves_item, origins }
import ./src/patch_model { are_clashes, has_no_clash, is_patched, is_recorded, is_undamaged }
import ./src/recording
import ./src/script
import ./src/sorting { are_usable }

// One edit to a list. Each index refers to the list as it stands when the step runs.
pub type Step<T> =
  | remove(Size)      // Takes out the item at this index.
  | insert(Size, T)   // Adds an item, which then has this index.
  | update(Size, T)   // Replaces the item at this index.
  | move(Size, Size)  // Takes out the item at the first index, and puts it back to have the second.

// Why two lists were refused: `:duplicate(side, first, second)` if the items at two positions have
// the same key, or `:unordered(side, at)` if a key isn't equal to itself, as a NaN isn't.
pub type BadKey = bad_keys.BadKey

// Which list had the bad key: `:old_list` or `:new_list`.
pub type Side = bad_keys.Side

// The step at position `step` has an index outside the list, which would have had `size` items.
pub data BadIndex { step: Size, size: Size }

BadIndex is Shown {
  fn text(self) -> Text { "step {@step} has an index outside a list of size {@size}" }
}

// A plan's edits, which name items by key, so that they can be fitted to a list that has changed.
pub data Patch<T, K> { removed: List<T>, updated: List<Update<T>>, placed: List<Placement<T, K>> }

pub data Update<T> { was: T, becomes: T }

// An item that a patch inserts, or the key of one that it moves, and where it goes.
pub type Placement<T, K> = insert(T, Place<K>) | move(K, Place<K>)

// The front of the list, or straight after the item with this key.
pub type Place<K> = front | after(K)

// Why a patch fits no list: `:unordered_key`, `:edited_twice`, `:changed_key`, `:shared_place`,
// `:after_removed` or `:ring`.
pub type Damage = damage.Damage

// The edits of a patch that don't fit a list, in key order.
pub data Clashes<K> { all: List<Clash<K>> }

// `key` is the edited item's.
pub data Clash<K> { key: K, reason: Reason }

pub table Reason | description: Str {
  changed        | "has changed"   // The list's item isn't as the patch expects.
  gone           | "is gone"       // The list doesn't have an item that's updated or moved.
  no_place       | "has no place"  // The item that it follows is neither in the list nor inserted.
}

Clashes<K: Shown> is Shown {
  fn text(self) -> Text {
    "the patch clashes with the list: " + @all.map(clash => "{clash}").join(", ")
  }
}

Clash<K: Shown> is Shown {
  fn text(self) -> Text { "item {@key} {@reason.description}" }
}

// Returns the steps that turn `old_items` into `new_items`, with as few moves as possible.
//
// `key` is called once for each item. `has_changed` is called once for each key that's in both
// lists, with the old item and then the new one. The removals come first, from the back. The other
// steps follow in the new list's order, and an item that moves is updated after its move.
//
// The item whose key is `in_use` isn't moved, unless leaving it alone would cost extra moves. A key
// that isn't in both lists has no effect.
pub fn plan<T: Copy, K: Ordered>(
  old_items: [T],
  new_items: [T],
  key: fn(T) -> K,
  has_changed: fn(T, T) -> Bool,
  in_use: K? = none,
) -> List<Step<T>> fails BadKey {
  spec old_keys = old_items.map(key)
  spec new_keys = new_items.map(key)

  // Lists are refused exactly when a key repeats, or isn't equal to itself.
  claim succeeds == (are_usable(old_keys) and are_usable(new_keys))

  // A refusal names the old list before the new, a NaN before a duplicate, and the least duplicate.
  claim if fails bad_key { is_reported(old_keys, new_keys, bad_key) }

  // Every index is valid when its step runs.
  claim if succeeds { all_fit(old_items.size, result) }

  // The steps give the new list, except that an item which hasn't changed is still the old one.
  claim if succeeds {
    spec list = applied(old_items, result)

    list.size == new_items.size and every at, item in new_items {
      if old_keys.find(new_keys[at]) is some(origin) and not has_changed(old_items[origin], item) {
        identical(list[at], old_items[origin])
      } else {
        identical(list[at], item)
      }
    }
  }

  // Shared items are kept, and no script that keeps them has fewer moves.
  claim if succeeds { keeps_shared(old_keys, new_keys, result) }
  claim if succeeds { has_fewest_moves(old_keys, new_keys, result) }

  // The item in use is moved only if leaving it alone would take more moves.
  claim if succeeds { spares_in_use(old_keys, new_keys, in_use, result) }

  // An item is given new contents only if it's new or has changed, and no step is wasted.
  claim if succeeds {
    carries_changes(old_items, new_items, has_changed, at => new_items[at], result)
  }

  claim if succeeds {
    wastes_no_step(old_items, new_items, key, has_changed, result)
  }

  // Identical lists need no steps.
  claim if succeeds and identical(old_items, new_items) {
    result.size == 0 or any item in old_items { has_changed(item, item) }
  }

  steps = plan_with(old_items, new_items, key, has_changed, at => new_items[at], in_use)
  proof contents.follow_histories(old_items, steps)
  steps
}

// Plans as `plan` does, but an insert or an update holds `carry(at)` in place of a copy of
// `new_items[at]`. That suits items that can't be copied, and steps for a list of something else,
// such as each item's widget.
pub fn plan_with<T, K: Ordered, P>(
  old_items: [T],
  new_items: [T],
  key: fn(T) -> K,
  has_changed: fn(T, T) -> Bool,
  carry: fn(Size) -> P,
  in_use: K? = none,
) -> List<Step<P>> fails BadKey {
  from carry

  // These are the claims on `plan`, with `carry(at)` in place of each new item.
  claim succeeds == (are_usable(old_items.map(key)) and are_usable(new_items.map(key)))
  claim if fails bad_key { is_reported(old_items.map(key), new_items.map(key), bad_key) }
  claim if succeeds { all_fit(old_items.size, result) }
  claim if succeeds { keeps_shared(old_items.map(key), new_items.map(key), result) }
  claim if succeeds {
    has_fewest_moves(old_items.map(key), new_items.map(key), result)
  }

  claim if succeeds {
    spares_in_use(old_items.map(key), new_items.map(key), in_use, result)
  }

  claim if succeeds {
    carries_changes(old_items, new_items, has_changed, carry, result)
  }

  claim if succeeds {
    wastes_no_step(old_items, new_items, key, has_changed, result)
  }

  claim if succeeds and identical(old_items, new_items) {
    result.size == 0 or any item in old_items { has_changed(item, item) }
  }

  (old_keys, new_keys) = (old_items.map(key), new_items.map(key))
  pairing = matching.pair_keys(old_keys, new_keys)
  proof matching.count_unmatched(old_keys, new_keys, pairing.sources)
  prove every at, item in new_items {
    (pairing.sources[at] is some(from) and has_changed(old_items[from], item))
      == old_items.any(old_item => key(old_item) == key(item) and has_changed(old_item, item))
  }

  in_use_at = if in_use is some(id) { new_keys.find(id) } else { none }
  script.write(pairing, (from, to) => has_changed(old_items[from], new_items[to]), carry, in_use_at)
}

// Runs the steps on a list, in order. Steps may come from elsewhere, so it checks them all first,
// and a failure leaves the list as it was.
//
// For n items and s steps, it takes (n + s) log (n + s) time at most. If the steps are only updates
// and edits at the list's end, the time doesn't grow with n.
pub fn apply<T>(edit list: List<T>, take steps: List<Step<T>>) fails BadIndex {
  claim succeeds == all_fit(old list.size, old steps)
  claim if fails bad_index { is_first_misfit(old list.size, old steps, bad_index) }
  claim identical(list, if succeeds { applied(old list, old steps) } else { old list })
  claim never panics

  checked = applying.check_indexes(list, steps)
  applying.run(edit list, checked)
}

// Records the edits that `plan` would make with no item in use, and refuses the same lists.
pub fn make_patch<T: Copy, K: Ordered + Copy + Owned>(
  old_items: [T],
  new_items: [T],
  key: fn(T) -> K,
  has_changed: fn(T, T) -> Bool,
) -> Patch<T, K> fails BadKey {
  claim succeeds == (are_usable(old_items.map(key)) and are_usable(new_items.map(key)))
  claim if fails bad_key { is_reported(old_items.map(key), new_items.map(key), bad_key) }
  claim if succeeds { is_recorded(old_items, new_items, key, has_changed, result) }

  recording.record(old_items, new_items, key, has_changed)
}

// Returns the steps that make a patch's edits to `items`, which needn't be the list that the patch
// was made from. An edit that has been made already needs no step.
//
// A damaged patch is reported before a bad key in the list, and that before any clashes.
pub fn fit_patch<T: Copy, K: Ordered + Copy + Owned>(
  items: [T],
  patch: Patch<T, K>,
  key: fn(T) -> K,
  has_changed: fn(T, T) -> Bool,
) -> List<Step<T>> fails Damage | BadKey | Clashes<K> {
  spec keys = items.map(key)
  spec is_intact = is_undamaged(patch, key)

  // It fails exactly when one of the three refusals holds, and reports the first.
  claim succeeds
    == (is_intact and are_usable(keys) and has_no_clash(items, patch, key, has_changed))
  claim if fails Damage(_) { not is_intact }
  claim if fails BadKey(bad_key) { is_intact and is_first_bad_key(keys, :old_list, bad_key) }
  claim if fails Clashes(clashes) {
    is_intact and are_usable(keys) and are_clashes(items, patch, key, has_changed, clashes.all)
  }

  // The steps fit the list, and have the patch's effect.
  claim if succeeds { all_fit(items.size, result) }
  claim if succeeds {
    is_patched(items, patch, key, has_changed, applied(items, result))
  }

  // As in a plan, shared items are kept, with the fewest moves, and no step is wasted.
  claim if succeeds {
    spec list = applied(items, result)

    keeps_shared(keys, list.map(key), result)
      and has_fewest_moves(keys, list.map(key), result)
      and wastes_no_step(items, list, key, has_changed, result)
  }

  wanted = fitting.patched(items, patch, key, has_changed)
  steps = plan(items, wanted, key, has_changed)
  prove identical(applied(items, steps), wanted)
  steps
}

// Whether the steps end with each shared item in its new place, without having removed it, and with
// an inserted item in every other place.
spec fn keeps_shared<K: Equal, P>(old_keys: [K], new_keys: [K], steps: [Step<P>]) -> Bool {
  are_sources(old_keys, new_keys, origins(old_keys.size, steps))
}

// Whether no script that keeps the shared items has fewer moves than these steps.
spec fn has_fewest_moves<K: Equal, P>(old_keys: [K], new_keys: [K], steps: [Step<P>]) -> Bool {
  every other: List<Step<P>> {
    if keeps_shared(old_keys, new_keys, other) { counts(steps).moves <= counts(other).moves }
  }
}

// Whether the steps leave the item in use alone, or else every script that does has more moves.
spec fn spares_in_use<K: Equal, P>(
  old_keys: [K],
  new_keys: [K],
  in_use: K?,
  steps: [Step<P>],
) -> Bool {
  every at, id in new_keys {
    if in_use == id and moves_item(old_keys.size, steps, at) {
      every other: List<Step<P>> {
        if keeps_shared(old_keys, new_keys, other) and not moves_item(old_keys.size, other, at) {
          counts(steps).moves < counts(other).moves
        }
      }
    }
  }
}

// Whether each kept item that hasn't changed is never updated, and every other item ends up with
// what's carried for its place.
spec fn carries_changes<T, P>(
  old_items: [T],
  new_items: [T],
  has_changed: fn(T, T) -> Bool,
  carry: fn(Size) -> P,
  steps: [Step<P>],
) -> Bool {
  spec items = histories(old_items.size, steps)

  items.size == new_items.size and every at, item in items {
    if item.origin is some(origin)
        and origin < old_items.size
        and not has_changed(old_items[origin], new_items[at]) {
      item.carried is none
    } else {
      identical(item.carried, some(carry(at)))
    }
  }
}

// Whether there's just one removal for each item that goes, one insert for each that comes, and one
// update for each that has changed. That leaves none over to be repeated, or undone later.
spec fn wastes_no_step<T, K: Equal, P>(
  old_items: [T],
  new_items: [T],
  key: fn(T) -> K,
  has_changed: fn(T, T) -> Bool,
  steps: [Step<P>],
) -> Bool {
  spec old_keys = old_items.map(key)
  spec new_keys = new_items.map(key)

  counts(steps).removes == old_keys.count(old_key => not new_keys.has(old_key))
    and counts(steps).inserts == new_keys.count(new_key => not old_keys.has(new_key))
    and counts(steps).updates == new_items.count(item => {
      old_items.any(old_item => key(old_item) == key(item) and has_changed(old_item, item))
    })
}
