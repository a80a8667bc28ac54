// Tests naming the item that's in use, as a user would.
import reconcile { Step, apply, plan, plan_with }

data Row { id: Char, contents: Int = 0 }

// Reads rows such as "A B1", where a letter is a key, and a digit after it is the contents.
fn rows_of(words: Str) -> List<Row> {
  words.words().map(word => Row { id: Char(word[0]), contents: word[1..].to_int() else 0 })
}

fn plan_rows(from: Str, to: Str, in_use: Char?) -> List<Step<Row>> {
  plan(rows_of(from), rows_of(to), row => row.id, (a, b) => a.contents != b.contents, in_use)
}

// Runs the steps one at a time, and returns the items that they move, in order.
fn moved_by<T: Copy>(steps: [Step<T>], start: [T]) -> List<T> {
  var items = copy start, moved = List<T>()
  for step in steps {
    if step is :move(from, _) { moved.push(items[from]) }
    apply(edit items, [step])
  }

  moved
}

test "of two neighbors that swap, the one that isn't in use moves" {
  expect plan_rows("A B C", "B A C", 'B') == [:move(0, 1)]
  expect plan_rows("A B C", "B A C", each<Char?>('A', none)) == [:move(1, 0)]
}

test "of two halves that swap, the one without the item in use moves" {
  steps = plan_rows("A B C D", "C D A B", 'D')
  expect steps.size == 2 and moved_by(steps, rows_of("A B C D")) == rows_of("A B")
  expect plan_rows("A B C D", "C D A B", 'B') == [:move(2, 0), :move(3, 1)]
}

test "a list is reversed around the item in use" {
  steps = plan_rows("A B C D E", "E D C B A", 'C')
  expect steps.size == 4 and moved_by(steps, rows_of("A B C D E")) == rows_of("E D B A")
}

const changed_c = Row { id: 'C', contents: 1 }
const new_x = Row { id: 'X' }

test "the item in use is still updated" {
  expect plan_rows("A B C D", "C1 B X D", 'C')
    == [:remove(0), :update(1, changed_c), :move(0, 1), :insert(2, new_x)]
}

unique type Widget { row: Row }

fn widgets_of(words: Str) -> List<Widget> { rows_of(words).map(row => Widget { row }) }

test "the item in use may be one that can't be copied" {
  steps = plan_with(
    widgets_of("A B C D"),
    widgets_of("C1 B X D"),
    widget => widget.row.id,
    (a, b) => a.row.contents != b.row.contents,
    at => at,
    in_use: 'C',
  )

  expect steps == [:remove(0), :update(1, 0), :move(0, 1), :insert(2, 2)]
}

test "a key that's removed, inserted or in neither list has no effect" {
  expect plan_rows("A B C D", "C1 B X D", each<Char?>('A', 'X', 'Z', none))
    == [:remove(0), :move(1, 0), :update(0, changed_c), :insert(2, new_x)]
}

expect plan_rows("A B", "B A B", 'A') fails :duplicate(:new_list, 0, 2)
expect plan_rows("A B", "A B", 'B') == []
expect plan_rows("", "", 'A') == []

test "the item in use is moved if leaving it alone would cost extra moves" {
  expect plan_rows("A B C D", "D A B C", 'D') == [:move(3, 0)]
  expect plan_rows("A B C", "B C A", 'A') == [:move(0, 2)]
}

test "neither 'move up' nor 'move down' moves the row in use, in a list of 20" {
  ids = List.filled_by(20, id => id)
  lower = each(1..20)
  var swapped = copy ids
  swapped.swap(lower - 1, lower)
  expect plan(ids, swapped, id => id, (_, _) => false, in_use: lower) == [:move(lower - 1, lower)]
  expect plan(ids, swapped, id => id, (_, _) => false, in_use: lower - 1)
    == [:move(lower, lower - 1)]
}

fn plan_swap<K: Ordered + Copy>(first: K, second: K, in_use: K) -> List<Step<K>> {
  plan([first, second], [second, first], key => key, (_, _) => false, in_use)
}

const nan = 0.0 / 0.0

expect plan_swap(1.5, 0.0, -0.0) == [:move(0, 1)]
expect plan_swap(1.5, 0.0, nan) == [:move(1, 0)]
expect plan_swap(1.5, nan, nan) fails :unordered(:old_list, 1)
expect plan_swap((1, 1.5), (1, 0.0), (1, -0.0)) == [:move(0, 1)]
expect plan_swap((1, 1.5), (1, 0.0), (1, nan)) == [:move(1, 0)]
expect plan_swap<List<Int>>([1], [1, 2], [1, 2]) == [:move(0, 1)]

data Person { name: Text }
Person is Ordered

test "the key may be a text, a borrow or a record" {
  (ann, bo) = (Person { name: "Ann" }, Person { name: "Bo" })
  (olds, news) = ([ann, bo], [bo, ann])
  focused: Text? = "Bo"
  expect plan(olds, news, person => person.name, (_, _) => false, focused) == [:move(0, 1)]
  expect plan(olds, news, person => person.name[..], (_, _) => false, "Bo") == [:move(0, 1)]
  expect plan(olds, news, person => (1, person.name[..]), (_, _) => false, (1, bo.name[..]))
    == [:move(0, 1)]
  expect plan_swap(ann, bo, bo) == [:move(0, 1)]
}
