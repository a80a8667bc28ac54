// Tests `plan` as a user would call it, against rules that are written from the spec.
import random
import reconcile { Step, apply, plan, plan_with }

data Row { id: Int, version: Int = 0 }

fn plan_rows(old_rows: [Row], new_rows: [Row]) -> List<Step<Row>> {
  plan(old_rows, new_rows, row => row.id, (a, b) => a.version != b.version)
}

fn plan_letters(from: Str, to: Str) -> List<Step<Char>> {
  plan(from.char_list(), to.char_list(), letter => letter.lower_ascii(), (a, b) => a != b)
}

expect plan_letters("", "") == []
expect plan_letters("abc", "abc") == []
expect plan_letters("", "ab") == [:insert(0, 'a'), :insert(1, 'b')]
expect plan_letters("ab", "") == [:remove(1), :remove(0)]
expect plan_letters("abc", "aBc") == [:update(1, 'B')]
expect plan_letters("abcd", "bcda") == [:move(0, 3)]
expect plan_letters("abcd", "dabc") == [:move(3, 0)]
expect plan_letters("abcd", "cxdA") == [:remove(1), :insert(2, 'x'), :move(0, 3), :update(3, 'A')]
expect plan_letters("aba", "ab") fails :duplicate(:old_list, 0, 2)
expect plan_letters("ab", "axX") fails :duplicate(:new_list, 1, 2)
expect plan_letters("aa", "aa") fails :duplicate(:old_list, 0, 1)

test "an item that the test calls unchanged is left as it is" {
  expect plan(['a'], ['A'], letter => letter.lower_ascii(), (_, _) => false) == []
}

test "an item that the test says differs from itself is updated, even in identical lists" {
  gains = [(1, 0.5), (2, 0.0 / 0.0)]
  expect plan(gains, gains, gain => gain.0, (a, b) => a != b) is [:update(1, _)]
}

test "a key is made once for each item, and each shared pair is compared once, old item first" {
  var keyed = List<Int>(), compared = List<(Int, Int)>()
  _ = plan(
    [10, 20, 30],
    [31, 41, 11],
    n => {
      keyed.push(n)
      n / 10
    },
    (a, b) => {
      compared.push((a, b))
      true
    },
  )

  expect keyed == [10, 20, 30, 31, 41, 11]
  expect compared == [(30, 31), (10, 11)]
}

data Person { name: Text, age: Int }

test "a key can borrow from its item" {
  (ann, bo) = (Person { name: "Ann", age: 30 }, Person { name: "Bo", age: 4 })
  steps = plan([ann, bo], [bo], person => person.name[..], (a, b) => a.age != b.age)
  expect steps == [:remove(0)]
}

test "an item can be a borrow" {
  steps = plan(["a", "b"], ["b", "c"], word => word, (a, b) => a != b)
  expect steps == [:remove(0), :insert(1, "c")]
}

unique type Widget { id: Int }

fn widgets_of(ids: [Int]) -> List<Widget> { ids.map(id => Widget { id }) }

test "items that can't be copied are planned by their positions" {
  steps = plan_with(widgets_of([1, 2]), widgets_of([2, 3]), w => w.id, (_, _) => false, at => at)
  expect steps == [:remove(0), :insert(1, 1)]
}

test "steps can build and rearrange widgets, and only the new one is built" {
  (old_ids, new_ids) = ([1, 2, 3], [3, 4, 1])
  var widgets = widgets_of(old_ids), built = 0
  steps = plan_with(
    old_ids,
    new_ids,
    id => id,
    (_, _) => false,
    at => {
      built += 1
      Widget { id: new_ids[at] }
    },
  )

  apply(edit widgets, steps)
  expect widgets.map(widget => widget.id) == new_ids and built == 1
}

// Plans, and runs the steps one at a time, checking that each is needed. Returns how many moved.
fn checked_moves(old_rows: [Row], new_rows: [Row]) -> Int {
  var rows = copy old_rows, moves = 0
  for step in plan_rows(old_rows, new_rows) {
    match step {
      :remove(at) => expect not new_rows.any(row => row.id == rows[at].id)
      :insert(_, added) => expect not old_rows.any(row => row.id == added.id)
      :update(at, row) => expect rows[at].id == row.id and rows[at].version != row.version
      :move(_, _) => moves += 1
    }

    apply(edit rows, [step])
  }

  expect rows == new_rows
  moves
}

// The fewest moves that take `start` to each of its orders, by trying every move breadth first.
fn distances_from(start: List<Int>) -> Map<List<Int>, Int> {
  var distances = Map.of_pairs([(start, 0)]), waiting = Deque<List<Int>>()
  waiting.push_back(start)
  while waiting.pop_front() is some(order) {
    for from in 0..order.size {
      for to in 0..order.size {
        var moved = copy order
        moved.insert(to, moved.remove(from))
        if not distances.has(moved) {
          distances[moved] = distances[order] + 1
          waiting.push_back(moved)
        }
      }
    }
  }

  distances
}

fn rows_of(ids: [Int]) -> List<Row> { ids.map(id => Row { id }) }

test "every order of up to seven items takes as few moves as a search of all scripts finds" {
  ids = List.filled_by(each(0..8), id => id)
  for order, distance in distances_from(ids) {
    expect checked_moves(rows_of(ids), rows_of(order)) == distance
  }
}

// The length of a longest common subsequence, by the textbook table.
fn common_length(a: [Row], b: [Row]) -> Int {
  var lengths = List.filled(a.size + 1, List.filled(b.size + 1, 0))
  for i, x in a {
    for j, y in b {
      lengths[i + 1][j + 1] = if x.id == y.id {
        lengths[i][j] + 1
      } else {
        max(lengths[i][j + 1], lengths[i + 1][j])
      }
    }
  }

  lengths[a.size][b.size]
}

fn check_plan(old_rows: [Row], new_rows: [Row]) {
  shared_count = old_rows.count(row => new_rows.any(other => other.id == row.id))
  expect checked_moves(old_rows, new_rows) == shared_count - common_length(old_rows, new_rows)
  expect plan_rows(old_rows, old_rows) == []
}

type Id = Int where 0 <= it < 12

fn distinct_rows(entries: [(Id, Bool)]) -> List<Row> {
  Map.of(entries, ((id, is_edited)) => (id, Row { id, version: Int(is_edited) })).values()
}

test "short lists are reconciled" (olds: List<(Id, Bool)>, news: List<(Id, Bool)>) {
  check_plan(distinct_rows(olds), distinct_rows(news))
}

fn random_rows(edit rng: random.Rng) -> List<Row> {
  var rows = List.filled_by(200, id => Row { id, version: rng.below(2) })
  rows.retain(_ => rng.below(5) > 0)
  for _ in 0..rng.below(150) { rows.swap(rng.below(rows.size), rng.below(rows.size)) }
  rows
}

test "longer lists are reconciled, from nearly in order to shuffled" {
  var rng = random.new(each(0..50))
  check_plan(random_rows(edit rng), random_rows(edit rng))
}
