// Tests patches against a slow, plain model that's written from the rules in NOTES.md.
import random
import reconcile {
  BadKey, Clashes, Damage, Patch, Place, Placement, Reason, Update, apply, fit_patch, make_patch,
  plan,
}

data Row { id: Int, version: Int }

// Tests of change. Only the first is symmetric and transitive, and only the last calls a row
// changed from itself.
type Test = differs | is_newer | is_far | always

fn has_changed(kind: Test, a: Row, b: Row) -> Bool {
  match kind {
    :differs => a.version != b.version
    :is_newer => b.version > a.version
    :is_far => (a.version - b.version).abs() > 1
    :always => true
  }
}

type Outcome = damaged(Damage) | duplicate | clashes(List<(Int, Reason)>) | rows(List<Row>)

fn places(patch: Patch<Row, Int>) -> List<(Int, Place<Int>)> {
  patch.placed.map(placement => match placement {
    :insert(row, place) => (row.id, place)
    :move(id, place) => (id, place)
  })
}

fn inserts(patch: Patch<Row, Int>) -> List<Row> {
  patch.placed.filter_map(placement => if placement is :insert(row, _) { some(row) } else { none })
}

fn repeats<T: Equal>(values: [T]) -> Bool { values.any(a => values.count(b => a == b) > 1) }

fn plain_damage(patch: Patch<Row, Int>) -> Damage? {
  removed = patch.removed.map(row => row.id)
  updated = patch.updated.map(update => update.was.id)
  var placed = places(patch)
  if repeats(removed + placed.map(entry => entry.0)) { return :edited_twice }
  if repeats(removed + updated + inserts(patch).map(row => row.id)) { return :edited_twice }
  if patch.updated.any(update => update.was.id != update.becomes.id) { return :changed_key }
  if repeats(placed.map(entry => entry.1)) { return :shared_place }
  if placed.any(entry => entry.1 is :after(id) and removed.has(id)) { return :after_removed }

  // Dropping the head of each chain, again and again, leaves just the rings.
  for _ in patch.placed {
    ids = placed.map(entry => entry.0)
    placed.retain(entry => entry.1 is :after(id) and ids.has(id))
  }

  if placed.is_empty() { none } else { :ring }
}

fn plain_outcome(start: [Row], patch: Patch<Row, Int>, kind: Test) -> Outcome {
  if plain_damage(patch) is some(damage) { return :damaged(damage) }
  if repeats(start.map(row => row.id)) { return :duplicate }

  var rows = Map.of(start, row => (row.id, row)), clashes = Map<Int, Reason>()
  for row in patch.removed {
    if rows.get(row.id) is some(found) and has_changed(kind, row, found) {
      clashes[row.id] = :changed
    }

    rows.retain((id, _) => id != row.id)
  }

  for update in patch.updated {
    id = update.was.id
    if not rows.has(id) {
      clashes[id] = :gone
    } else if has_changed(kind, rows[id], update.becomes) {
      if has_changed(kind, update.was, rows[id]) { clashes[id] = :changed }
      rows[id] = update.becomes
    }
  }

  for row in inserts(patch) {
    if not rows.has(row.id) {
      rows[row.id] = row
    } else if has_changed(kind, rows[row.id], row) {
      clashes[row.id] = :changed
    }
  }

  for (id, place) in places(patch) {
    if not rows.has(id) { clashes[id] = :gone }
    if place is :after(leader) and not rows.has(leader) and not clashes.has(id) {
      clashes[id] = :no_place
    }
  }

  if clashes.size > 0 {
    return :clashes(clashes.keys().sorted().map(id => (id, clashes[id])))
  }

  :rows(plain_order(rows.keys(), places(patch)).map(id => rows[id]))
}

// Takes out the placed ids, and puts each back once the id that it follows is there.
fn plain_order(ids: [Int], placed: [(Int, Place<Int>)]) -> List<Int> {
  var order = ids.filter(id => not placed.any(entry => entry.0 == id))
  for _ in placed {
    for (id, place) in placed {
      if order.has(id) { continue }
      match place {
        :front => order.insert(0, id)
        :after(leader) => if order.find(leader) is some(at) { order.insert(at + 1, id) }
      }
    }
  }

  order
}

// Fits and applies a patch, and checks the rules that hold of any steps that it gives.
fn checked_outcome(start: [Row], patch: Patch<Row, Int>, kind: Test) -> Outcome {
  steps = fit_patch(start, patch, row => row.id, (a, b) => has_changed(kind, a, b)) catch e {
    return match e {
      Damage(damage) => :damaged(damage)
      BadKey(_) => :duplicate
      Clashes(clashes) => :clashes(clashes.all.map(clash => (clash.key, clash.reason)))
    }
  }

  var rows = copy start
  apply(edit rows, steps)
  expect steps == plan(start, rows, row => row.id, (a, b) => has_changed(kind, a, b))
  expect not repeats(rows.map(row => row.id))

  edited = patch.removed.map(row => row.id) + patch.updated.map(update => update.was.id)
  expect start.all(row => edited.has(row.id) or rows.has(row))
  if kind != :always {
    expect fit_patch(rows, patch, row => row.id, (a, b) => has_changed(kind, a, b)) == []
  }

  :rows(rows)
}

fn random_row(edit rng: random.Rng, size: Int) -> Row {
  Row { id: rng.below(size), version: rng.below(3) }
}

// Makes a few random edits, which leave the ids distinct.
fn edited_rows(edit rng: random.Rng, start: [Row], size: Int) -> List<Row> {
  var rows = copy start
  for _ in 0..rng.below(7) {
    row = random_row(edit rng, size)
    if rows.find_where(other => other.id == row.id) is some(at) {
      match rng.below(3) {
        0 => _ = rows.remove(at)
        1 => rows[at] = row
        else => rows.swap(at, rng.below(rows.size))
      }
    } else {
      rows.insert(rng.below(rows.size + 1), row)
    }
  }

  rows
}

test "a patch is fitted as the model says, to its own lists and to edited ones" {
  var rng = random.new(1), fitted = 0
  (kind, size) = (each(Test.all), each(3, 8, 40))
  for _ in 0..500 {
    olds = edited_rows(edit rng, List.filled_by(size * 2 / 3, id => Row { id, version: 1 }), size)
    news = edited_rows(edit rng, olds, size)
    patch = make_patch(olds, news, row => row.id, (a, b) => has_changed(kind, a, b))
    if kind != :always {
      expect fit_patch(olds, patch, row => row.id, (a, b) => has_changed(kind, a, b))
        == plan(olds, news, row => row.id, (a, b) => has_changed(kind, a, b))
    }

    for rows in [edited_rows(edit rng, olds, size), edited_rows(edit rng, news, size)] {
      outcome = checked_outcome(rows, patch, kind)
      expect outcome == plain_outcome(rows, patch, kind)
      if outcome is :rows(_) { fitted += 1 }
    }
  }

  expect kind == :always or 300 < fitted < 1000
}

fn random_placement(edit rng: random.Rng, size: Int) -> Placement<Row, Int> {
  place: Place<Int> = if rng.below(size) == 0 { :front } else { :after(rng.below(size)) }
  row = random_row(edit rng, size)
  if rng.below(2) == 0 { :insert(row, place) } else { :move(row.id, place) }
}

fn random_update(edit rng: random.Rng, size: Int) -> Update<Row> {
  (was, other) = (random_row(edit rng, size), random_row(edit rng, size))
  Update { was, becomes: if rng.below(8) == 0 { other } else { Row { ..other, id: was.id } } }
}

test "a patch of random edits is refused or fitted as the model says" {
  var rng = random.new(2), seen = Set<Text>()
  (kind, size) = (each(Test.all), 7)
  for _ in 0..10_000 {
    patch = Patch<Row, Int> {
      removed: List.filled_by(rng.below(3), _ => random_row(edit rng, size)),
      updated: List.filled_by(rng.below(3), _ => random_update(edit rng, size)),
      placed: List.filled_by(rng.below(5), _ => random_placement(edit rng, size)),
    }

    var rows = edited_rows(edit rng, List.filled_by(size, id => Row { id, version: 1 }), size)
    if rng.below(10) == 0 { rows.push(random_row(edit rng, size)) }
    outcome = checked_outcome(rows, patch, kind)
    expect outcome == plain_outcome(rows, patch, kind)
    seen.add(match outcome {
      :damaged(damage) => damage.name
      :duplicate => "duplicate"
      :clashes(_) => "clashes"
      :rows(_) => "rows"
    })
  }

  // That's every kind of outcome but a NaN key.
  expect seen.size == 8
}
