import ../reconcile { Update }

const nan = 0.0 / 0.0

// Each item is its own key.
fn damage_to(
  removed: [F64] = [],
  updated: [(F64, F64)] = [],
  placed: [Placement<F64, F64>] = [],
) -> Damage? {
  updates = updated.map(((was, becomes)) => Update { was, becomes })
  _ = check(Patch<F64, F64> { removed, updated: updates, placed }, n => n) catch damage {
    return damage
  }

  none
}

test "a NaN is found wherever it is" {
  expect damage_to(removed: [nan]) == :unordered_key
  expect damage_to(updated: [each((nan, 1.0), (1.0, nan))]) == :unordered_key
  expect damage_to(placed: [:insert(nan, :front)]) == :unordered_key
  expect damage_to(placed: [:move(nan, :front)]) == :unordered_key
  expect damage_to(placed: [:move(1.0, :after(nan))]) == :unordered_key
}

test "a key may be both moved and updated, and have no other two edits" {
  expect damage_to(updated: [(1.0, 1.0)], placed: [:move(1.0, :front)]) is none
  expect damage_to(updated: [(1.0, 1.0)], placed: [:insert(1.0, :front)]) == :edited_twice
  expect damage_to(updated: [(1.0, 1.0), (1.0, 1.0)]) == :edited_twice
  expect damage_to(removed: [0.0, -0.0]) == :edited_twice
  expect damage_to(removed: [1.0], updated: [(1.0, 1.0)]) == :edited_twice

  placements: List<Placement<F64, F64>> = [:insert(1.0, :front), :move(1.0, :front)]
  placement = each(placements)
  expect damage_to(removed: [1.0], placed: [placement]) == :edited_twice
  expect damage_to(placed: [placement, :move(1.0, :after(2.0))]) == :edited_twice
  expect damage_to(placed: [placement, :insert(1.0, :after(2.0))]) == :edited_twice
}

expect damage_to(updated: [(1.0, 2.0), (2.0, 1.0)]) == :changed_key
expect damage_to(updated: [(0.0, -0.0)]) is none
expect damage_to(placed: [:move(1.0, :front), :insert(2.0, :front)]) == :shared_place
expect damage_to(placed: [:move(1.0, :after(0.0)), :move(2.0, :after(-0.0))]) == :shared_place
expect damage_to(removed: [1.0], placed: [:move(2.0, :after(1.0))]) == :after_removed
expect damage_to(placed: [:move(1.0, :after(1.0))]) == :ring

expect damage_to(placed: [:move(3.0, :front), :move(1.0, :after(2.0)), :insert(2.0, :after(1.0))])
  == :ring

expect "{Damage.ring}" == "the patch is damaged: it has places that form a ring"
