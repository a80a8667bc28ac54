// This file is only here for its proofs, and the package's users can't import it.
//
// A generic function is proved for the types and closures that it's given. These calls give it
// integers, texts and floats as keys, and a table that can stand for any test of whether an item
// changed.
import ./reconcile { Patch, Step, apply, fit_patch, make_patch, plan, plan_with }

pub data Item<K> { key: K, contents: Int }

pub fn plan_by_number(
  old_items: [Item<Int>],
  new_items: [Item<Int>],
  changes: Set<(Int, Int)>,
) -> List<Step<Item<Int>>> {
  claim never panics
  claim terminates

  plan(old_items, new_items, item => item.key, (a, b) => changes.has((a.contents, b.contents)))
}

pub fn plan_by_text(
  old_items: [Item<Text>],
  new_items: [Item<Text>],
  changes: Set<(Int, Int)>,
) -> List<Step<Item<Text>>> {
  claim never panics
  claim terminates

  plan(old_items, new_items, item => item.key, (a, b) => changes.has((a.contents, b.contents)))
}

pub fn plan_by_float(
  old_items: [Item<F64>],
  new_items: [Item<F64>],
  changes: Set<(Int, Int)>,
) -> List<Step<Item<F64>>> {
  claim never panics
  claim terminates

  plan(old_items, new_items, item => item.key, (a, b) => changes.has((a.contents, b.contents)))
}

// These items can't be copied. The steps carry positions, from which a caller can make anything.
pub unique type Handle { pub key: Int, pub contents: Int }

pub fn plan_by_position(
  old_items: [Handle],
  new_items: [Handle],
  changes: Set<(Int, Int)>,
) -> List<Step<Size>> {
  claim never panics
  claim terminates

  plan_with(
    old_items,
    new_items,
    item => item.key,
    (a, b) => changes.has((a.contents, b.contents)),
    at => at,
  )
}

// The whole trip, through the real functions and with none of the model's terms. If the test sees
// every change, the list becomes exactly the new one, unless either list repeats a key.
pub fn plan_and_apply(edit list: List<Item<Int>>, wanted: [Item<Int>]) {
  claim succeeds
    == ((old list).all_distinct(item => item.key) and wanted.all_distinct(item => item.key))
  claim list == if succeeds { wanted } else { old list }
  claim terminates
  claim never panics

  steps = plan(list, wanted, item => item.key, (a, b) => a.contents != b.contents)
  apply(edit list, steps)
}

pub fn make_by_number(
  old_items: [Item<Int>],
  new_items: [Item<Int>],
  changes: Set<(Int, Int)>,
) -> Patch<Item<Int>, Int> {
  claim never panics
  claim terminates

  make_patch(
    old_items,
    new_items,
    item => item.key,
    (a, b) => changes.has((a.contents, b.contents)),
  )
}

pub fn fit_by_number(
  items: [Item<Int>],
  patch: Patch<Item<Int>, Int>,
  changes: Set<(Int, Int)>,
) -> List<Step<Item<Int>>> {
  claim never panics
  claim terminates

  fit_patch(items, patch, item => item.key, (a, b) => changes.has((a.contents, b.contents)))
}

pub fn make_by_text(
  old_items: [Item<Text>],
  new_items: [Item<Text>],
  changes: Set<(Int, Int)>,
) -> Patch<Item<Text>, Text> {
  claim never panics
  claim terminates

  make_patch(
    old_items,
    new_items,
    item => item.key,
    (a, b) => changes.has((a.contents, b.contents)),
  )
}

pub fn fit_by_text(
  items: [Item<Text>],
  patch: Patch<Item<Text>, Text>,
  changes: Set<(Int, Int)>,
) -> List<Step<Item<Text>>> {
  claim never panics
  claim terminates

  fit_patch(items, patch, item => item.key, (a, b) => changes.has((a.contents, b.contents)))
}

pub fn make_by_float(
  old_items: [Item<F64>],
  new_items: [Item<F64>],
  changes: Set<(Int, Int)>,
) -> Patch<Item<F64>, F64> {
  claim never panics
  claim terminates

  make_patch(
    old_items,
    new_items,
    item => item.key,
    (a, b) => changes.has((a.contents, b.contents)),
  )
}

pub fn fit_by_float(
  items: [Item<F64>],
  patch: Patch<Item<F64>, F64>,
  changes: Set<(Int, Int)>,
) -> List<Step<Item<F64>>> {
  claim never panics
  claim terminates

  fit_patch(items, patch, item => item.key, (a, b) => changes.has((a.contents, b.contents)))
}
