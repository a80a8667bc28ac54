// Tests naming the item that's in use, as a user would.
import random
import reconcile { Step, plan, plan_with }
import ./helpers {
  Id, Row, checked_moves, differs, distinct_rows, plan_items, plan_songs, random_rows, rows_of,
  song, songs, widgets_of,
}
import ./plain_moves { distances_from, has_to_move }

test "of two neighbors that swap, the one that isn't in use moves" {
  expect plan_songs("A B C", "B A C", "B") == [:move(0, 1)]
  expect plan_songs("A B C", "B A C", each<Text?>("A", none)) == [:move(1, 0)]
}

test "of two halves that swap, the one without the item in use moves" {
  expect plan_songs("A B C D", "C D A B", "D").size == 2
  expect checked_moves(songs("A B C D"), songs("C D A B"), "D") == ["A", "B"]
  expect plan_songs("A B C D", "C D A B", "B") == [:move(2, 0), :move(3, 1)]
}

test "a list is reversed around the item in use" {
  expect plan_songs("A B C D E", "E D C B A", "C").size == 4
  expect checked_moves(songs("A B C D E"), songs("E D C B A"), "C") == ["E", "D", "B", "A"]
}

test "the item in use is still updated" {
  expect plan_songs("A B C D", "C1 B X D", "C")
    == [:remove(0), :update(1, song("C1")), :move(0, 1), :insert(2, song("X"))]
}

test "the item in use may be one that can't be copied" {
  steps = plan_with(
    widgets_of(songs("A B C D")),
    widgets_of(songs("C1 B X D")),
    widget => widget.item.key,
    (a, b) => differs(a.item, b.item),
    at => at,
    in_use: "C",
  )

  expect steps == [:remove(0), :update(1, 0), :move(0, 1), :insert(2, 2)]
}

test "a key that's removed, inserted or in neither list has no effect" {
  expect plan_songs("A B C D", "C1 B X D", each<Text?>("A", "X", "Z", none))
    == [:remove(0), :move(1, 0), :update(0, song("C1")), :insert(2, song("X"))]
}

expect plan_songs("A B", "B A B", "A") fails :duplicate(:new_list, 0, 2)
expect plan_songs("A B", "A B", "B") == []
expect plan_songs("", "", "A") == []

test "the item in use is moved if leaving it alone would cost extra moves" {
  expect plan_songs("A B C D", "D A B C", "D") == [:move(3, 0)]
  expect plan_songs("A B C", "B C A", "A") == [:move(0, 2)]
}

test "the item in use may be moved even though it starts and ends at the same index" {
  expect plan_songs("A B X C D", "C D X A B", "X") == [:move(3, 0), :move(4, 1), :move(4, 2)]
  expect checked_moves(songs("A B X C D"), songs("C D X A B"), "X") == ["C", "D", "X"]
}

test "neither 'move up' nor 'move down' moves the row in use, in a list of 20" {
  ids = List.filled_by(20, id => id)
  lower = each(1..20)
  var swapped = copy ids
  swapped.swap(lower - 1, lower)
  expect plan(ids, swapped, id => id, (_, _) => false, in_use: lower) == [:move(lower - 1, lower)]
  expect plan(ids, swapped, id => id, (_, _) => false, in_use: lower - 1)
    == [:move(lower, lower - 1)]
}

fn plan_swap<K: Ordered + Copy>(first: K, second: K, in_use: K) -> List<Step<K>> {
  plan([first, second], [second, first], key => key, (_, _) => false, in_use)
}

const nan = 0.0 / 0.0

expect plan_swap(1.5, 0.0, -0.0) == [:move(0, 1)]
expect plan_swap(1.5, 0.0, nan) == [:move(1, 0)]
expect plan_swap(1.5, nan, nan) fails :unordered(:old_list, 1)
expect plan_swap((1, 1.5), (1, 0.0), (1, -0.0)) == [:move(0, 1)]
expect plan_swap((1, 1.5), (1, 0.0), (1, nan)) == [:move(1, 0)]
expect plan_swap('A', 'B', 'B') == [:move(0, 1)]
expect plan_swap<Id>(1, 2, 2) == [:move(0, 1)]
expect plan_swap<List<Int>>([1], [1, 2], [1, 2]) == [:move(0, 1)]

data Person { name: Text }
Person is Ordered

test "the key may be a text, a borrow or a record" {
  (ann, bo) = (Person { name: "Ann" }, Person { name: "Bo" })
  (olds, news) = ([ann, bo], [bo, ann])
  focused: Text? = "Bo"
  expect plan(olds, news, person => person.name, (_, _) => false, focused) == [:move(0, 1)]
  expect plan(olds, news, person => person.name[..], (_, _) => false, "Bo") == [:move(0, 1)]
  expect plan(olds, news, person => (1, person.name[..]), (_, _) => false, (1, bo.name[..]))
    == [:move(0, 1)]
  expect plan_swap(ann, bo, bo) == [:move(0, 1)]
}

test "of up to six items, the one in use moves only if every shortest script moves it" {
  ids = List.filled_by(each(1..7), id => id)
  distances = distances_from(ids)
  for in_use in ids {
    distances_around = distances_from(ids, in_use)
    for order, distance in distances {
      moves = checked_moves(rows_of(ids), rows_of(order), in_use)
      expect moves.size == distance
      expect moves.has(in_use) == (distances_around[order] > distance)
    }
  }
}

fn check_in_use(old_rows: [Row], new_rows: [Row], id: Int) {
  (moves, usual_moves) = (checked_moves(old_rows, new_rows, id), checked_moves(old_rows, new_rows))
  expect moves.size == usual_moves.size
  expect moves.has(id) == has_to_move(old_rows, new_rows, id)
  if moves.has(id) == usual_moves.has(id) {
    expect plan_items(old_rows, new_rows, id) == plan_items(old_rows, new_rows)
  }
}

test "short lists are reconciled around each key" (olds: List<(Id, Bool)>, news: List<(Id, Bool)>) {
  for id in 0..12 { check_in_use(distinct_rows(olds), distinct_rows(news), id) }
}

test "longer lists are reconciled around a row that would have moved" {
  var rng = random.new(each(0..20))
  (old_rows, new_rows) = (random_rows(edit rng), random_rows(edit rng))
  moves = checked_moves(old_rows, new_rows)
  for _ in 0..3 { check_in_use(old_rows, new_rows, try rng.choice(moves)) }
}
