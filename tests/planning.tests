// Tests `plan` as a user would call it, against rules that are written from the spec.
import random
import reconcile { Step, apply, plan, plan_with }
import ./helpers {
  Id, Row, Widget, checked_moves, distinct_rows, plan_items, random_rows, rows_of, widgets_of,
}

fn plan_letters(from: Str, to: Str) -> List<Step<Char>> {
  plan(from.char_list(), to.char_list(), letter => letter.lower_ascii(), (a, b) => a != b)
}

expect plan_letters("", "") == []
expect plan_letters("abc", "abc") == []
expect plan_letters("", "ab") == [:insert(0, 'a'), :insert(1, 'b')]
expect plan_letters("ab", "") == [:remove(1), :remove(0)]
expect plan_letters("abc", "aBc") == [:update(1, 'B')]
expect plan_letters("abcd", "bcda") == [:move(0, 3)]
expect plan_letters("abcd", "dabc") == [:move(3, 0)]
expect plan_letters("abcd", "cxdA") == [:remove(1), :insert(2, 'x'), :move(0, 3), :update(3, 'A')]
expect plan_letters("aba", "ab") fails :duplicate(:old_list, 0, 2)
expect plan_letters("ab", "axX") fails :duplicate(:new_list, 1, 2)
expect plan_letters("aa", "aa") fails :duplicate(:old_list, 0, 1)

test "an item that the test calls unchanged is left as it is" {
  expect plan(['a'], ['A'], letter => letter.lower_ascii(), (_, _) => false) == []
}

test "an item that the test says differs from itself is updated, even in identical lists" {
  gains = [(1, 0.5), (2, 0.0 / 0.0)]
  expect plan(gains, gains, gain => gain.0, (a, b) => a != b) is [:update(1, _)]
}

test "a key is made once for each item, and each shared pair is compared once, old item first" {
  var keyed = List<Int>(), compared = List<(Int, Int)>()
  _ = plan(
    [10, 20, 30],
    [31, 41, 11],
    n => {
      keyed.push(n)
      n / 10
    },
    (a, b) => {
      compared.push((a, b))
      true
    },
  )

  expect keyed == [10, 20, 30, 31, 41, 11]
  expect compared == [(30, 31), (10, 11)]
}

data Person { name: Text, age: Int }

test "a key can borrow from its item" {
  (ann, bo) = (Person { name: "Ann", age: 30 }, Person { name: "Bo", age: 4 })
  steps = plan([ann, bo], [bo], person => person.name[..], (a, b) => a.age != b.age)
  expect steps == [:remove(0)]
}

test "an item can be a borrow" {
  steps = plan(["a", "b"], ["b", "c"], word => word, (a, b) => a != b)
  expect steps == [:remove(0), :insert(1, "c")]
}

test "items that can't be copied are planned by their positions" {
  (olds, news) = (widgets_of(rows_of([1, 2])), widgets_of(rows_of([2, 3])))
  steps = plan_with(olds, news, widget => widget.item.key, (_, _) => false, at => at)
  expect steps == [:remove(0), :insert(1, 1)]
}

test "steps can build and rearrange widgets, and only the new one is built" {
  (old_ids, new_ids) = ([1, 2, 3], [3, 4, 1])
  var widgets = widgets_of(rows_of(old_ids)), built = 0
  steps = plan_with(
    old_ids,
    new_ids,
    id => id,
    (_, _) => false,
    at => {
      built += 1
      Widget { item: Row { key: new_ids[at] } }
    },
  )

  apply(edit widgets, steps)
  expect widgets.map(widget => widget.item.key) == new_ids and built == 1
}

// The fewest moves that take `start` to each of its orders, by trying every move breadth first.
// The item `fixed` is never moved.
fn distances_from(start: List<Int>, fixed: Int? = none) -> Map<List<Int>, Int> {
  var distances = Map.of_pairs([(start, 0)]), waiting = Deque<List<Int>>()
  waiting.push_back(start)
  while waiting.pop_front() is some(order) {
    for from in 0..order.size {
      if order[from] == fixed { continue }
      for to in 0..order.size {
        var moved = copy order
        moved.insert(to, moved.remove(from))
        if not distances.has(moved) {
          distances[moved] = distances[order] + 1
          waiting.push_back(moved)
        }
      }
    }
  }

  distances
}

test "every order of up to seven items takes as few moves as a search of all scripts finds" {
  ids = List.filled_by(each(0..8), id => id)
  for order, distance in distances_from(ids) {
    expect checked_moves(rows_of(ids), rows_of(order)).size == distance
  }
}

test "of up to six items, the one in use moves only if every shortest script moves it" {
  ids = List.filled_by(each(1..7), id => id)
  distances = distances_from(ids)
  for in_use in ids {
    distances_around = distances_from(ids, in_use)
    for order, distance in distances {
      moves = checked_moves(rows_of(ids), rows_of(order), in_use)
      expect moves.size == distance
      expect moves.has(in_use) == (distances_around[order] > distance)
    }
  }
}

// The length of a longest common subsequence, by the textbook table.
fn common_length(a: [Row], b: [Row]) -> Int {
  var lengths = List.filled(a.size + 1, List.filled(b.size + 1, 0))
  for i, x in a {
    for j, y in b {
      lengths[i + 1][j + 1] = if x.key == y.key {
        lengths[i][j] + 1
      } else {
        max(lengths[i][j + 1], lengths[i + 1][j])
      }
    }
  }

  lengths[a.size][b.size]
}

fn check_plan(old_rows: [Row], new_rows: [Row]) {
  shared_count = old_rows.count(row => new_rows.any(other => other.key == row.key))
  expect checked_moves(old_rows, new_rows).size == shared_count - common_length(old_rows, new_rows)
  expect plan_items(old_rows, old_rows) == []
}

// Whether the id is in both lists, and no longest common subsequence has it.
fn has_to_move(old_rows: [Row], new_rows: [Row], id: Int) -> Bool {
  from = old_rows.find_where(row => row.key == id) else return false
  to = new_rows.find_where(row => row.key == id) else return false
  before = common_length(old_rows[..from], new_rows[..to])
  after = common_length(old_rows[from + 1..], new_rows[to + 1..])
  before + 1 + after < common_length(old_rows, new_rows)
}

fn check_in_use(old_rows: [Row], new_rows: [Row], id: Int) {
  (moves, usual_moves) = (checked_moves(old_rows, new_rows, id), checked_moves(old_rows, new_rows))
  expect moves.size == usual_moves.size
  expect moves.has(id) == has_to_move(old_rows, new_rows, id)
  if moves.has(id) == usual_moves.has(id) {
    expect plan_items(old_rows, new_rows, id) == plan_items(old_rows, new_rows)
  }
}

test "short lists are reconciled" (olds: List<(Id, Bool)>, news: List<(Id, Bool)>) {
  check_plan(distinct_rows(olds), distinct_rows(news))
}

test "short lists are reconciled around each key" (olds: List<(Id, Bool)>, news: List<(Id, Bool)>) {
  for id in 0..12 { check_in_use(distinct_rows(olds), distinct_rows(news), id) }
}

test "longer lists are reconciled, from nearly in order to shuffled" {
  var rng = random.new(each(0..50))
  check_plan(random_rows(edit rng), random_rows(edit rng))
}

test "longer lists are reconciled around a row that would have moved" {
  var rng = random.new(each(0..20))
  (old_rows, new_rows) = (random_rows(edit rng), random_rows(edit rng))
  moves = checked_moves(old_rows, new_rows)
  for _ in 0..3 { check_in_use(old_rows, new_rows, try rng.choice(moves)) }
}
