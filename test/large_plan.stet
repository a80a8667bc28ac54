// Plans lists of a million items in several arrangements, and prints how long each took. A plan
// that took quadratic time would need many minutes.
import reconcile
import ./support/large { check_time, shuffled, size }

const time_limit = 60s
const in_use_time_limit = 10s

data Counts { removes: Int = 0, inserts: Int = 0, updates: Int = 0, moves: Int = 0 }

fn timed_counts(name: Str, old_ids: [Int], new_ids: [Int]) -> Counts {
  start = Clock.monotonic()
  steps = reconcile.plan(old_ids, new_ids, id => id, (_, _) => false)
  check_time(name, start, time_limit)
  count_steps(steps)
}

fn count_steps<T>(steps: [reconcile.Step<T>]) -> Counts {
  Counts {
    removes: steps.count(step => step is :remove(_)),
    inserts: steps.count(step => step is :insert(_, _)),
    updates: steps.count(step => step is :update(_, _)),
    moves: steps.count(step => step is :move(_, _)),
  }
}

fn check(name: Str, old_ids: [Int], new_ids: [Int], expected: Counts) {
  check_counts(timed_counts(name, old_ids, new_ids), expected)
}

fn check_counts(counts: Counts, expected: Counts) {
  if counts != expected { panic("expected {expected}, but got {counts}") }
}

// Every title is in both lists and counts as changed, so each one is both moved and updated.
fn check_titles(ids: [Int]) {
  titles = ids.map(id => "Track {id}")
  reversed = titles.reversed()
  start = Clock.monotonic()
  steps = reconcile.plan(titles, reversed, title => title[..], (_, _) => true)
  check_time("changed titles", start, time_limit)
  check_counts(count_steps(steps), Counts { updates: size, moves: size - 1 })
}

// Reverses the ids around the middle one, whose index is followed through the steps.
fn check_in_use(ids: [Int]) {
  (reversed, in_use) = (ids.reversed(), size / 2)
  start = Clock.monotonic()
  steps = reconcile.plan(ids, reversed, id => id, (_, _) => false, in_use)
  check_time("reversed around one", start, in_use_time_limit)
  check_counts(count_steps(steps), Counts { moves: size - 1 })

  var index = in_use
  for step in steps {
    :move(from, to) = step else continue
    if from == index { panic("the item in use was moved") }
    if from < index { index -= 1 }
    if to <= index { index += 1 }
  }

  if reversed[index] != in_use { panic("the item in use ended up at {index}") }
}

fn main() {
  ids = List.filled_by(size, id => id)
  mixed = shuffled(ids, 1)
  check("identical", ids, ids, Counts {})
  check("reversed", mixed, mixed.reversed(), Counts { moves: size - 1 })
  check("rotated", ids, ids[size / 4..] + ids[..size / 4], Counts { moves: size / 4 })
  check("replaced", ids, ids.map(id => id + size), Counts { removes: size, inserts: size })

  // A random order's longest increasing subsequence has close to 2 * sqrt(size) items.
  unmoved = size - timed_counts("shuffled", mixed, shuffled(ids, 2)).moves
  if not (1900 < unmoved < 2100) { panic("{unmoved} items weren't moved") }

  check_in_use(ids)
  check_titles(mixed)
}
