// This file is only here for its proofs, and the package's users can't import it.
//
// A generic function is proved for the types and closures that it's given. These calls give it
// integers, texts, floats, lists and arrays as keys, and a table that can stand for any test of
// whether an item changed.
import ./reconcile { Patch, Step, apply, fit_patch, make_patch, plan, plan_with }
import ./src/model { applied, counts, origins }
import ./src/patch_lemmas { fits_own_list, has_one_result, keeps_others, stays_patched }
import ./src/patch_model { is_patched_item }

pub data Item<K> { key: K, contents: Int }

pub fn plan_by_number(
  old_items: [Item<Int>],
  new_items: [Item<Int>],
  changes: Set<(Int, Int)>,
  in_use: Int?,
) -> List<Step<Item<Int>>> {
  claim never panics
  claim terminates

  plan(
    old_items,
    new_items,
    item => item.key,
    (a, b) => changes.has((a.contents, b.contents)),
    in_use,
  )
}

pub fn plan_by_text(
  old_items: [Item<Text>],
  new_items: [Item<Text>],
  changes: Set<(Int, Int)>,
  in_use: Text?,
) -> List<Step<Item<Text>>> {
  claim never panics
  claim terminates

  plan(
    old_items,
    new_items,
    item => item.key,
    (a, b) => changes.has((a.contents, b.contents)),
    in_use,
  )
}

pub fn plan_by_float(
  old_items: [Item<F64>],
  new_items: [Item<F64>],
  changes: Set<(Int, Int)>,
  in_use: F64?,
) -> List<Step<Item<F64>>> {
  claim never panics
  claim terminates

  plan(
    old_items,
    new_items,
    item => item.key,
    (a, b) => changes.has((a.contents, b.contents)),
    in_use,
  )
}

// These items can't be copied. The steps carry positions, from which a caller can make anything.
pub unique type Handle { pub key: Int, pub contents: Int }

pub fn plan_by_position(
  old_items: [Handle],
  new_items: [Handle],
  changes: Set<(Int, Int)>,
  in_use: Int?,
) -> List<Step<Size>> {
  claim never panics
  claim terminates

  plan_with(
    old_items,
    new_items,
    item => item.key,
    (a, b) => changes.has((a.contents, b.contents)),
    at => at,
    in_use,
  )
}

// These items have a cleanup, so the claims also cover the code that drops whatever holds them.
pub unique type Widget { id: Int } cleanup release(id)

fn release(_id: Int) {}

pub fn apply_to_widgets(edit widgets: List<Widget>, take steps: List<Step<Widget>>) {
  claim never panics
  claim terminates

  apply(edit widgets, steps)
}

// The whole trip, through the real functions and with none of the model's terms. If the test sees
// every change, the list becomes exactly the new one, unless either list repeats a key.
pub fn plan_and_apply(edit list: List<Item<Int>>, wanted: [Item<Int>], in_use: Int?) {
  claim succeeds
    == ((old list).all_distinct(item => item.key) and wanted.all_distinct(item => item.key))
  claim list == if succeeds { wanted } else { old list }
  claim terminates
  claim never panics

  steps = plan(list, wanted, item => item.key, (a, b) => a.contents != b.contents, in_use)
  apply(edit list, steps)
}

// Whatever the test, the key that's named makes no difference to the list that the steps give.
pub fn plan_both_ways(
  olds: [Item<Int>],
  news: [Item<Int>],
  changes: Set<(Int, Int)>,
  in_use: Int,
) -> ProofOnly<Bool> {
  claim succeeds and result

  usual = plan_by_number(olds, news, changes, none) catch _ { return proof_only(true) }
  steps = plan_by_number(olds, news, changes, in_use)
  proof_only(applied(olds, steps) == applied(olds, usual))
}

pub fn make_by_number(
  old_items: [Item<Int>],
  new_items: [Item<Int>],
  changes: Set<(Int, Int)>,
) -> Patch<Item<Int>, Int> {
  claim never panics
  claim terminates

  make_patch(
    old_items,
    new_items,
    item => item.key,
    (a, b) => changes.has((a.contents, b.contents)),
  )
}

pub fn fit_by_number(
  items: [Item<Int>],
  patch: Patch<Item<Int>, Int>,
  changes: Set<(Int, Int)>,
) -> List<Step<Item<Int>>> {
  claim never panics
  claim terminates

  fit_patch(items, patch, item => item.key, (a, b) => changes.has((a.contents, b.contents)))
}

pub fn make_by_text(
  old_items: [Item<Text>],
  new_items: [Item<Text>],
  changes: Set<(Int, Int)>,
) -> Patch<Item<Text>, Text> {
  claim never panics
  claim terminates

  make_patch(
    old_items,
    new_items,
    item => item.key,
    (a, b) => changes.has((a.contents, b.contents)),
  )
}

pub fn fit_by_text(
  items: [Item<Text>],
  patch: Patch<Item<Text>, Text>,
  changes: Set<(Int, Int)>,
) -> List<Step<Item<Text>>> {
  claim never panics
  claim terminates

  fit_patch(items, patch, item => item.key, (a, b) => changes.has((a.contents, b.contents)))
}

pub fn make_by_float(
  old_items: [Item<F64>],
  new_items: [Item<F64>],
  changes: Set<(Int, Int)>,
) -> Patch<Item<F64>, F64> {
  claim never panics
  claim terminates

  make_patch(
    old_items,
    new_items,
    item => item.key,
    (a, b) => changes.has((a.contents, b.contents)),
  )
}

pub fn fit_by_float(
  items: [Item<F64>],
  patch: Patch<Item<F64>, F64>,
  changes: Set<(Int, Int)>,
) -> List<Step<Item<F64>>> {
  claim never panics
  claim terminates

  fit_patch(items, patch, item => item.key, (a, b) => changes.has((a.contents, b.contents)))
}

// Keys that are compared part by part are the hardest for the prover. Fitting sorts, searches and
// plans, so it covers each place that depends on the keys' order.
pub fn fit_by_list(
  items: [Item<List<Int>>],
  patch: Patch<Item<List<Int>>, List<Int>>,
  changes: Set<(Int, Int)>,
) -> List<Step<Item<List<Int>>>> {
  claim never panics
  claim terminates

  fit_patch(items, patch, item => item.key, (a, b) => changes.has((a.contents, b.contents)))
}

pub fn fit_by_array(
  items: [Item<[Int; 2]>],
  patch: Patch<Item<[Int; 2]>, [Int; 2]>,
  changes: Set<(Int, Int)>,
) -> List<Step<Item<[Int; 2]>>> {
  claim never panics
  claim terminates

  fit_patch(items, patch, item => item.key, (a, b) => changes.has((a.contents, b.contents)))
}

// Whatever the patch and the test, the list ends with no duplicate key, and still has each item
// that the patch doesn't remove or update.
pub fn fit_and_apply(
  edit list: List<Item<Int>>,
  patch: Patch<Item<Int>, Int>,
  changes: Set<(Int, Int)>,
) {
  claim if succeeds { list.all_distinct(item => item.key) } else { list == old list }
  claim every item in old list {
    list.has(item)
      or patch.removed.any(removed => removed.key == item.key)
      or patch.updated.any(update => update.was.key == item.key)
  }

  steps = fit_by_number(list, patch, changes)
  proof keeps_others(
    list,
    patch,
    item => item.key,
    (a, b) => changes.has((a.contents, b.contents)),
    applied(list, steps),
  )
  apply(edit list, steps)
}

// This stands for any test that never calls an item changed from itself.
fn differs(a: Item<Int>, b: Item<Int>, ignored: Set<(Int, Int)>) -> Bool {
  a.contents != b.contents and not ignored.has((a.contents, b.contents))
}

// A patch that has been applied fits again, with no steps.
pub fn fit_twice(
  edit list: List<Item<Int>>,
  patch: Patch<Item<Int>, Int>,
  ignored: Set<(Int, Int)>,
) -> Bool {
  claim succeeds and result

  steps = fit_patch(list, patch, item => item.key, (a, b) => differs(a, b, ignored)) catch _ {
    return true
  }

  apply(edit list, steps)
  proof stays_patched(old list, patch, item => item.key, (a, b) => differs(a, b, ignored), list)

  again = fit_patch(list, patch, item => item.key, (a, b) => differs(a, b, ignored))
  proof has_one_result(
    list,
    patch,
    item => item.key,
    (a, b) => differs(a, b, ignored),
    list,
    applied(list, again),
  )
  prove applied(list, again) == list
  prove every at, origin in origins(list.size, List<Step<Item<Int>>>()) { origin == at }
  prove counts(again).moves == 0
  prove counts(again).inserts == 0 and counts(again).removes == 0
  prove counts(again).updates == 0
  again.is_empty()
}

// On the list that it was made from, a patch has the plan's effect. If the test sees every change,
// that's by the very same steps.
pub fn fit_to_own_list(
  olds: [Item<Int>],
  news: [Item<Int>],
  ignored: Set<(Int, Int)>,
) -> ProofOnly<Bool> {
  claim succeeds and result

  matches_plan(olds, news, item => item.key, (a, b) => differs(a, b, ignored))
}

// This takes the closures as parameters, so that the prover knows that each call gets the same
// ones.
fn matches_plan(
  olds: [Item<Int>],
  news: [Item<Int>],
  key: fn(Item<Int>) -> Int,
  has_changed: fn(Item<Int>, Item<Int>) -> Bool,
) -> ProofOnly<Bool> {
  claim succeeds and result

  planned = plan(olds, news, key, has_changed) catch _ { return proof_only(true) }

  patch = make_patch(olds, news, key, has_changed)
  proof fits_own_list(olds, news, key, has_changed, patch)

  spec list = applied(olds, planned)
  prove list.map(key) == news.map(key)
  prove every kept in list { is_patched_item(olds, patch, key, has_changed, kept) }

  steps = fit_patch(olds, patch, key, has_changed)
  proof has_one_result(olds, patch, key, has_changed, list, applied(olds, steps))
  proof_only(applied(olds, steps) == list and if list == news { steps == planned })
}
