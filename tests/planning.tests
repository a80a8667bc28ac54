// Tests `plan` as a user would call it, against rules that are written from the spec.
import random
import reconcile { BadIndex, Step, apply, plan }
import ./helpers {
  Id, Row, checked_moves, distinct_rows, plan_items, plan_songs, random_rows, rows_of, song, songs,
}
import ./plain_moves { common_length, distances_from }

fn plan_letters(from: Str, to: Str) -> List<Step<Char>> {
  plan(from.char_list(), to.char_list(), letter => letter.lower_ascii(), (a, b) => a != b)
}

expect plan_letters("", "") == []
expect plan_letters("abc", "abc") == []
expect plan_letters("", "ab") == [:insert(0, 'a'), :insert(1, 'b')]
expect plan_letters("ab", "") == [:remove(1), :remove(0)]
expect plan_letters("abc", "aBc") == [:update(1, 'B')]
expect plan_letters("abcd", "bcda") == [:move(0, 3)]
expect plan_letters("abcd", "dabc") == [:move(3, 0)]
expect plan_letters("abcd", "cxdA") == [:remove(1), :insert(2, 'x'), :move(0, 3), :update(3, 'A')]
expect plan_letters("aba", "ab") fails :duplicate(:old_list, 0, 2)
expect plan_letters("ab", "axX") fails :duplicate(:new_list, 1, 2)
expect plan_letters("aa", "aa") fails :duplicate(:old_list, 0, 1)

test "an item that the test calls unchanged is left as it is" {
  expect plan(['a'], ['A'], letter => letter.lower_ascii(), (_, _) => false) == []
}

test "an item that the test says differs from itself is updated, even in identical lists" {
  gains = [(1, 0.5), (2, 0.0 / 0.0)]
  expect plan(gains, gains, gain => gain.0, (a, b) => a != b) is [:update(1, _)]
}

test "a key is made once for each item, and each shared pair is compared once, old item first" {
  var keyed = List<Int>(), compared = List<(Int, Int)>()
  _ = plan(
    [10, 20, 30],
    [31, 41, 11],
    n => {
      keyed.push(n)
      n / 10
    },
    (a, b) => {
      compared.push((a, b))
      true
    },
  )

  expect keyed == [10, 20, 30, 31, 41, 11]
  expect compared == [(30, 31), (10, 11)]
}

data Person { name: Text, age: Int }

test "a key can borrow from its item" {
  (ann, bo) = (Person { name: "Ann", age: 30 }, Person { name: "Bo", age: 4 })
  steps = plan([ann, bo], [bo], person => person.name[..], (a, b) => a.age != b.age)
  expect steps == [:remove(0)]
}

test "an item can be a borrow" {
  steps = plan(["a", "b"], ["b", "c"], word => word, (a, b) => a != b)
  expect steps == [:remove(0), :insert(1, "c")]
}

test "a plan runs on any list that its indexes fit" {
  steps = plan_songs("A B C", "B C")
  expect steps == [:remove(0)]

  var list = songs("X Y Z")
  for rest in ["Y Z", "Z", ""] {
    apply(edit list, steps)
    expect list == songs(rest)
  }

  expect apply(edit list, steps) fails BadIndex { step: 0, size: 0 }
}

test "plans can be joined end to end, and applied in one call" {
  steps = plan_songs("A B C", "C A B") + plan_songs("C A B", "B X C1")
  expect steps
    == [:move(2, 0), :remove(1), :move(1, 0), :insert(1, song("X")), :update(2, song("C1"))]

  var list = songs("A B C")
  apply(edit list, steps)
  expect list == songs("B X C1")
}

test "every order of up to seven items takes as few moves as a search of all scripts finds" {
  ids = List.filled_by(each(0..8), id => id)
  for order, distance in distances_from(ids) {
    expect checked_moves(rows_of(ids), rows_of(order)).size == distance
  }
}

fn check_plan(old_rows: [Row], new_rows: [Row]) {
  shared_count = old_rows.count(row => new_rows.any(other => other.key == row.key))
  expect checked_moves(old_rows, new_rows).size == shared_count - common_length(old_rows, new_rows)
  expect plan_items(old_rows, old_rows) == []
}

test "short lists are reconciled" (olds: List<(Id, Bool)>, news: List<(Id, Bool)>) {
  check_plan(distinct_rows(olds), distinct_rows(news))
}

test "longer lists are reconciled, from nearly in order to shuffled" {
  var rng = random.new(each(0..50))
  check_plan(random_rows(edit rng), random_rows(edit rng))
}
