// Tests patches against a slow, plain model that's written from the rules in NOTES.md.
import random
import reconcile {
  BadKey, Clashes, Damage, Patch, Place, Placement, Reason, Update, apply, fit_patch, make_patch,
  plan,
}
import ./helpers { Row }

// Tests of change. Only the first is symmetric and transitive, and only the last calls a row
// changed from itself.
type Test = differs | is_newer | is_far | always

fn has_changed(kind: Test, a: Row, b: Row) -> Bool {
  match kind {
    :differs => a.contents != b.contents
    :is_newer => b.contents > a.contents
    :is_far => (a.contents - b.contents).abs() > 1
    :always => true
  }
}

type Outcome = damaged(Damage) | duplicate | clashes(List<(Int, Reason)>) | rows(List<Row>)

fn places(patch: Patch<Row, Int>) -> List<(Int, Place<Int>)> {
  patch.placed.map(placement => match placement {
    :insert(row, place) => (row.key, place)
    :move(key, place) => (key, place)
  })
}

fn inserts(patch: Patch<Row, Int>) -> List<Row> {
  patch.placed.filter_map(placement => if placement is :insert(row, _) { some(row) } else { none })
}

fn repeats<T: Equal>(values: [T]) -> Bool { values.any(a => values.count(b => a == b) > 1) }

fn plain_damage(patch: Patch<Row, Int>) -> Damage? {
  removed = patch.removed.map(row => row.key)
  updated = patch.updated.map(update => update.was.key)
  var placed = places(patch)
  if repeats(removed + placed.map(entry => entry.0)) { return :edited_twice }
  if repeats(removed + updated + inserts(patch).map(row => row.key)) { return :edited_twice }
  if patch.updated.any(update => update.was.key != update.becomes.key) { return :changed_key }
  if repeats(placed.map(entry => entry.1)) { return :shared_place }
  if placed.any(entry => entry.1 is :after(key) and removed.has(key)) { return :after_removed }

  // Dropping the head of each chain, again and again, leaves just the rings.
  for _ in patch.placed {
    keys = placed.map(entry => entry.0)
    placed.retain(entry => entry.1 is :after(key) and keys.has(key))
  }

  if placed.is_empty() { none } else { :ring }
}

fn plain_outcome(start: [Row], patch: Patch<Row, Int>, kind: Test) -> Outcome {
  if plain_damage(patch) is some(damage) { return :damaged(damage) }
  if repeats(start.map(row => row.key)) { return :duplicate }

  var rows = Map.of(start, row => (row.key, row)), clashes = Map<Int, Reason>()
  for row in patch.removed {
    if rows.get(row.key) is some(found) and has_changed(kind, row, found) {
      clashes[row.key] = :changed
    }

    rows.retain((key, _) => key != row.key)
  }

  for update in patch.updated {
    key = update.was.key
    if not rows.has(key) {
      clashes[key] = :gone
    } else if has_changed(kind, rows[key], update.becomes) {
      if has_changed(kind, update.was, rows[key]) { clashes[key] = :changed }
      rows[key] = update.becomes
    }
  }

  for row in inserts(patch) {
    if not rows.has(row.key) {
      rows[row.key] = row
    } else if has_changed(kind, rows[row.key], row) {
      clashes[row.key] = :changed
    }
  }

  for (key, place) in places(patch) {
    if not rows.has(key) { clashes[key] = :gone }
    if place is :after(leader) and not rows.has(leader) and not clashes.has(key) {
      clashes[key] = :no_place
    }
  }

  if clashes.size > 0 {
    return :clashes(clashes.keys().sorted().map(key => (key, clashes[key])))
  }

  :rows(plain_order(rows.keys(), places(patch)).map(key => rows[key]))
}

// Takes out the placed keys, and puts each back once the key that it follows is there.
fn plain_order(keys: [Int], placed: [(Int, Place<Int>)]) -> List<Int> {
  var order = keys.filter(key => not placed.any(entry => entry.0 == key))
  for _ in placed {
    for (key, place) in placed {
      if order.has(key) { continue }
      match place {
        :front => order.insert(0, key)
        :after(leader) => if order.find(leader) is some(at) { order.insert(at + 1, key) }
      }
    }
  }

  order
}

// Fits and applies a patch, and checks the rules that hold of any steps that it gives.
fn checked_outcome(start: [Row], patch: Patch<Row, Int>, kind: Test) -> Outcome {
  steps = fit_patch(start, patch, row => row.key, (a, b) => has_changed(kind, a, b)) catch e {
    return match e {
      Damage(damage) => :damaged(damage)
      BadKey(_) => :duplicate
      Clashes(clashes) => :clashes(clashes.all.map(clash => (clash.key, clash.reason)))
    }
  }

  var rows = copy start
  apply(edit rows, steps)
  expect steps == plan(start, rows, row => row.key, (a, b) => has_changed(kind, a, b))
  expect not repeats(rows.map(row => row.key))

  edited = patch.removed.map(row => row.key) + patch.updated.map(update => update.was.key)
  expect start.all(row => edited.has(row.key) or rows.has(row))
  if kind != :always {
    expect fit_patch(rows, patch, row => row.key, (a, b) => has_changed(kind, a, b)) == []
  }

  :rows(rows)
}

fn random_row(edit rng: random.Rng, size: Int) -> Row {
  Row { key: rng.below(size), contents: rng.below(3) }
}

// Makes a few random edits, which leave the keys distinct.
fn edited_rows(edit rng: random.Rng, start: [Row], size: Int) -> List<Row> {
  var rows = copy start
  for _ in 0..rng.below(7) {
    row = random_row(edit rng, size)
    if rows.find_where(other => other.key == row.key) is some(at) {
      match rng.below(3) {
        0 => _ = rows.remove(at)
        1 => rows[at] = row
        else => rows.swap(at, rng.below(rows.size))
      }
    } else {
      rows.insert(rng.below(rows.size + 1), row)
    }
  }

  rows
}

test "a patch is fitted as the model says, to its own lists and to edited ones" {
  var rng = random.new(1), fitted = 0
  (kind, size) = (each(Test.all), each(3, 8, 40))
  for _ in 0..500 {
    olds =
      edited_rows(edit rng, List.filled_by(size * 2 / 3, key => Row { key, contents: 1 }), size)
    news = edited_rows(edit rng, olds, size)
    patch = make_patch(olds, news, row => row.key, (a, b) => has_changed(kind, a, b))
    if kind != :always {
      expect fit_patch(olds, patch, row => row.key, (a, b) => has_changed(kind, a, b))
        == plan(olds, news, row => row.key, (a, b) => has_changed(kind, a, b))
    }

    for rows in [edited_rows(edit rng, olds, size), edited_rows(edit rng, news, size)] {
      outcome = checked_outcome(rows, patch, kind)
      expect outcome == plain_outcome(rows, patch, kind)
      if outcome is :rows(_) { fitted += 1 }
    }
  }

  expect kind == :always or 300 < fitted < 1000
}

fn random_placement(edit rng: random.Rng, size: Int) -> Placement<Row, Int> {
  place: Place<Int> = if rng.below(size) == 0 { :front } else { :after(rng.below(size)) }
  row = random_row(edit rng, size)
  if rng.below(2) == 0 { :insert(row, place) } else { :move(row.key, place) }
}

fn random_update(edit rng: random.Rng, size: Int) -> Update<Row> {
  (was, other) = (random_row(edit rng, size), random_row(edit rng, size))
  Update { was, becomes: if rng.below(8) == 0 { other } else { Row { ..other, key: was.key } } }
}

test "a patch of random edits is refused or fitted as the model says" {
  var rng = random.new(2), seen = Set<Text>()
  (kind, size) = (each(Test.all), 7)
  for _ in 0..10_000 {
    patch = Patch<Row, Int> {
      removed: List.filled_by(rng.below(3), _ => random_row(edit rng, size)),
      updated: List.filled_by(rng.below(3), _ => random_update(edit rng, size)),
      placed: List.filled_by(rng.below(5), _ => random_placement(edit rng, size)),
    }

    var rows = edited_rows(edit rng, List.filled_by(size, key => Row { key, contents: 1 }), size)
    if rng.below(10) == 0 { rows.push(random_row(edit rng, size)) }
    outcome = checked_outcome(rows, patch, kind)
    expect outcome == plain_outcome(rows, patch, kind)
    seen.add(match outcome {
      :damaged(damage) => damage.name
      :duplicate => "duplicate"
      :clashes(_) => "clashes"
      :rows(_) => "rows"
    })
  }

  // That's every kind of outcome but a NaN key.
  expect seen.size == 8
}
