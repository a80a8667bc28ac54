// The rules that span several calls. This file is only here for its proofs, and the package's users
// can't import it.
//
// Each `pub` function makes the real calls, and its claims are the rule:
// - `plan_and_apply`: applying a plan gives the new list.
// - `plan_both_ways`: the key in use makes no difference to that list.
// - `fit_and_apply`: a patch leaves no duplicate key, and harms no item that it doesn't edit.
// - `fit_twice`: a patch that has been applied fits again with no steps.
// - `fit_to_own_list`: a patch has the plan's effect on the list that it was made from.
//
// These are proved with Int keys. The rules about one call are the claims in reconcile.stet, and
// src/proved_types.stet has the types for which those are proved.
import ./reconcile { Patch, Step, apply, fit_patch, make_patch, plan }
import ./src/model { applied, counts, origins }
import ./src/patch_lemmas { fits_own_list, has_one_result, keeps_others, stays_patched }
import ./src/patch_model { is_patched_item }
import ./src/proved_types { Changes, Item, fit_to_items, plan_items }

// The whole trip, through the real functions and with none of the model's terms. If the test sees
// every change, the list becomes exactly the new one, unless either list repeats a key.
pub fn plan_and_apply(edit list: List<Item<Int>>, wanted: [Item<Int>], in_use: Int?) {
  claim succeeds
    == ((old list).all_distinct(item => item.key) and wanted.all_distinct(item => item.key))
  claim list == if succeeds { wanted } else { old list }
  claim terminates
  claim never panics

  steps = plan(list, wanted, item => item.key, (a, b) => a.contents != b.contents, in_use)
  apply(edit list, steps)
}

// Whatever the test, the key that's named makes no difference to the list that the steps give.
pub fn plan_both_ways(
  olds: [Item<Int>],
  news: [Item<Int>],
  changes: Changes,
  in_use: Int,
) -> ProofOnly<Bool> {
  claim succeeds and result

  usual = plan_items(olds, news, changes, none) catch _ { return proof_only(true) }
  steps = plan_items(olds, news, changes, in_use)
  proof_only(applied(olds, steps) == applied(olds, usual))
}

// Whatever the patch and the test, the list ends with no duplicate key, and still has each item
// that the patch doesn't remove or update.
pub fn fit_and_apply(edit list: List<Item<Int>>, patch: Patch<Item<Int>, Int>, changes: Changes) {
  claim if succeeds { list.all_distinct(item => item.key) } else { list == old list }
  claim every item in old list {
    list.has(item)
      or patch.removed.any(removed => removed.key == item.key)
      or patch.updated.any(update => update.was.key == item.key)
  }

  steps = fit_to_items(list, patch, changes)
  proof keeps_others(
    list,
    patch,
    item => item.key,
    (a, b) => changes.has((a.contents, b.contents)),
    applied(list, steps),
  )
  apply(edit list, steps)
}

// This stands for any test that never calls an item changed from itself.
fn differs(a: Item<Int>, b: Item<Int>, ignored: Set<(Int, Int)>) -> Bool {
  a.contents != b.contents and not ignored.has((a.contents, b.contents))
}

// A patch that has been applied fits again, with no steps.
pub fn fit_twice(
  edit list: List<Item<Int>>,
  patch: Patch<Item<Int>, Int>,
  ignored: Set<(Int, Int)>,
) -> Bool {
  claim succeeds and result

  steps = fit_patch(list, patch, item => item.key, (a, b) => differs(a, b, ignored)) catch _ {
    return true
  }

  apply(edit list, steps)
  proof stays_patched(old list, patch, item => item.key, (a, b) => differs(a, b, ignored), list)

  again = fit_patch(list, patch, item => item.key, (a, b) => differs(a, b, ignored))
  proof has_one_result(
    list,
    patch,
    item => item.key,
    (a, b) => differs(a, b, ignored),
    list,
    applied(list, again),
  )
  prove applied(list, again) == list
  prove every at, origin in origins(list.size, List<Step<Item<Int>>>()) { origin == at }
  prove counts(again).moves == 0
  prove counts(again).inserts == 0 and counts(again).removes == 0
  prove counts(again).updates == 0
  again.is_empty()
}

// On the list that it was made from, a patch has the plan's effect. If the test sees every change,
// that's by the very same steps.
pub fn fit_to_own_list(
  olds: [Item<Int>],
  news: [Item<Int>],
  ignored: Set<(Int, Int)>,
) -> ProofOnly<Bool> {
  claim succeeds and result

  matches_plan(olds, news, item => item.key, (a, b) => differs(a, b, ignored))
}

// This takes the closures as parameters, so that the prover knows that each call gets the same
// ones.
fn matches_plan(
  olds: [Item<Int>],
  news: [Item<Int>],
  key: fn(Item<Int>) -> Int,
  has_changed: fn(Item<Int>, Item<Int>) -> Bool,
) -> ProofOnly<Bool> {
  claim succeeds and result

  planned = plan(olds, news, key, has_changed) catch _ { return proof_only(true) }

  patch = make_patch(olds, news, key, has_changed)
  proof fits_own_list(olds, news, key, has_changed, patch)

  spec list = applied(olds, planned)
  prove list.map(key) == news.map(key)
  prove every kept in list { is_patched_item(olds, patch, key, has_changed, kept) }

  steps = fit_patch(olds, patch, key, has_changed)
  proof has_one_result(olds, patch, key, has_changed, list, applied(olds, steps))
  proof_only(applied(olds, steps) == list and if list == news { steps == planned })
}
