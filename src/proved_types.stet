// The types for which the claims in reconcile.stet are proved. Only proved.stet imports this.
//
// A generic function is proved for the types and closures that it's given, so the functions here
// give them. The prover also shows that each of these calls ends, and never panics.
import ../reconcile { Patch, Step, apply, fit_patch, make_patch, plan, plan_with }

pub data Item<K> { key: K, contents: Int }

// The pairs of contents that count as a change. This can stand for any `has_changed`.
pub type Changes = Set<(Int, Int)>

// Any arguments for `plan`, `make_patch` and `fit_patch`.
pub data Inputs<K> {
  old_items: List<Item<K>>,
  new_items: List<Item<K>>,
  patch: Patch<Item<K>, K>,
  changes: Changes,
  in_use: K?,
}

pub fn with_number_keys(inputs: Inputs<Int>) { plan_make_and_fit(inputs) }
pub fn with_text_keys(inputs: Inputs<Text>) { plan_make_and_fit(inputs) }
pub fn with_float_keys(inputs: Inputs<F64>) { plan_make_and_fit(inputs) }

// Keys that are compared part by part are the hardest for the prover. Fitting sorts, searches and
// plans, so it covers each place that depends on the keys' order.
pub fn with_list_keys(inputs: Inputs<List<Int>>) { only_fit(inputs) }
pub fn with_array_keys(inputs: Inputs<[Int; 2]>) { only_fit(inputs) }

// Each failure is caught, or the later calls would only get inputs that the earlier ones accept.
fn plan_make_and_fit<K: Ordered + Copy + Owned>(inputs: Inputs<K>) {
  _ = plan_items(inputs.old_items, inputs.new_items, inputs.changes, inputs.in_use) catch _ {}
  _ = make_for_items(inputs.old_items, inputs.new_items, inputs.changes) catch _ {}
  only_fit(inputs)
}

fn only_fit<K: Ordered + Copy + Owned>(inputs: Inputs<K>) {
  _ = fit_to_items(inputs.old_items, inputs.patch, inputs.changes) catch _ {}
}

pub fn plan_items<K: Ordered + Copy + Owned>(
  old_items: [Item<K>],
  new_items: [Item<K>],
  changes: Changes,
  in_use: K?,
) -> List<Step<Item<K>>> {
  claim never panics
  claim terminates

  plan(
    old_items,
    new_items,
    item => item.key,
    (a, b) => changes.has((a.contents, b.contents)),
    in_use,
  )
}

fn make_for_items<K: Ordered + Copy + Owned>(
  old_items: [Item<K>],
  new_items: [Item<K>],
  changes: Changes,
) -> Patch<Item<K>, K> {
  claim never panics
  claim terminates

  make_patch(
    old_items,
    new_items,
    item => item.key,
    (a, b) => changes.has((a.contents, b.contents)),
  )
}

pub fn fit_to_items<K: Ordered + Copy + Owned>(
  items: [Item<K>],
  patch: Patch<Item<K>, K>,
  changes: Changes,
) -> List<Step<Item<K>>> {
  claim never panics
  claim terminates

  fit_patch(items, patch, item => item.key, (a, b) => changes.has((a.contents, b.contents)))
}

// These items can't be copied. The steps carry positions, from which a caller can make anything.
pub unique type Handle { pub key: Int, pub contents: Int }

pub fn plan_by_position(
  old_items: [Handle],
  new_items: [Handle],
  changes: Changes,
  in_use: Int?,
) -> List<Step<Size>> {
  claim never panics
  claim terminates

  plan_with(
    old_items,
    new_items,
    item => item.key,
    (a, b) => changes.has((a.contents, b.contents)),
    at => at,
    in_use,
  )
}

// These items have a cleanup, so the claims also cover the code that drops whatever holds them.
pub unique type Widget { id: Int } cleanup release(id)

fn release(_id: Int) {}

pub fn apply_to_widgets(edit widgets: List<Widget>, take steps: List<Step<Widget>>) {
  claim never panics
  claim terminates

  apply(edit widgets, steps)
}
