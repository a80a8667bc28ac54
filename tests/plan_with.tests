// Tests `plan_with` as a toolkit would use it, and what no claim can say: when it calls the user's
// functions, and the order of its steps.
import reconcile { Step, apply, plan_with }
import ./helpers { Id, Row, Widget, differs, distinct_rows, plan_items, rows_of, widgets_of }

test "items that can't be copied are planned by their positions" {
  (olds, news) = (widgets_of(rows_of([1, 2])), widgets_of(rows_of([2, 3])))
  steps = plan_with(olds, news, widget => widget.item.key, (_, _) => false, at => at)
  expect steps == [:remove(0), :insert(1, 1)]
}

test "steps can build and rearrange widgets, and only the new one is built" {
  (old_ids, new_ids) = ([1, 2, 3], [3, 4, 1])
  var widgets = widgets_of(rows_of(old_ids)), built = 0
  steps = plan_with(
    old_ids,
    new_ids,
    id => id,
    (_, _) => false,
    at => {
      built += 1
      Widget { item: Row { key: new_ids[at] } }
    },
  )

  apply(edit widgets, steps)
  expect widgets.map(widget => widget.item.key) == new_ids and built == 1
}

fn position_of(key: Int, rows: [Row]) -> Int? { rows.find_where(row => row.key == key) }

fn plan_positions(old_rows: [Row], new_rows: [Row], in_use: Id?) -> List<Step<Size>> {
  plan_with(old_rows, new_rows, row => row.key, differs, at => at, in_use)
}

test "its steps are plan's, with positions in place of items" (
  olds: List<(Id, Bool)>,
  news: List<(Id, Bool)>,
  in_use: Id?,
) {
  (old_rows, new_rows) = (distinct_rows(olds), distinct_rows(news))
  steps: List<Step<Row>> = plan_positions(old_rows, new_rows, in_use).map(step => match step {
    :remove(at) => :remove(at)
    :insert(at, position) => :insert(at, new_rows[position])
    :update(at, position) => :update(at, new_rows[position])
    :move(from, to) => :move(from, to)
  })

  expect steps == plan_items(old_rows, new_rows, in_use)
}

test "a widget is built once for each new or changed row, and no other" (
  olds: List<(Id, Bool)>,
  news: List<(Id, Bool)>,
  in_use: Id?,
) {
  (old_rows, new_rows) = (distinct_rows(olds), distinct_rows(news))
  var widgets = widgets_of(old_rows), built = List<Row>()
  steps = plan_with(
    old_rows,
    new_rows,
    row => row.key,
    differs,
    at => {
      built.push(new_rows[at])
      Widget { item: new_rows[at], is_rebuilt: true }
    },
    in_use,
  )

  apply(edit widgets, steps)
  expect built == new_rows.filter(row => not old_rows.has(row))
  expect widgets.map(widget => widget.item) == new_rows
  expect widgets.all(widget => widget.is_rebuilt == not old_rows.has(widget.item))
}

test "each item is keyed once, and each shared pair is compared once, old item first" (
  olds: List<(Id, Bool)>,
  news: List<(Id, Bool)>,
  in_use: Id?,
) {
  (old_rows, new_rows) = (distinct_rows(olds), distinct_rows(news))
  var keyed = List<Row>(), compared = List<(Row, Row)>()
  _ = plan_with(
    old_rows,
    new_rows,
    row => {
      keyed.push(row)
      row.key
    },
    (a, b) => {
      compared.push((a, b))
      a != b
    },
    at => at,
    in_use,
  )

  expect keyed == old_rows + new_rows
  expect compared == new_rows.filter_map(row => (old_rows[try position_of(row.key, old_rows)], row))
}

test "nothing is compared or built for lists that are refused" {
  (old_ids, new_ids) = each(([1, 2, 2], [1, 2, 3]), ([1, 2, 3], [1, 4, 4]))
  expect plan_with<Int, Int, Int>(
    old_ids,
    new_ids,
    id => id,
    (_, _) => panic("it compared two items"),
    _ => panic("it built an item"),
    in_use: each<Int?>(none, 1),
  ) fails :duplicate(_, 1, 2)
}

// Each step has a turn: removals from the back, and then each new row's own steps, update last.
fn turn_of(step: Step<Row>, rows: [Row], new_rows: [Row]) -> (Int, Int)? {
  match step {
    :remove(at) => (-1, -at)
    :insert(_, row) => (try position_of(row.key, new_rows), 0)
    :move(from, _) => (try position_of(rows[from].key, new_rows), 0)
    :update(_, row) => (try position_of(row.key, new_rows), 1)
  }
}

test "removals come first, from the back, and the rest follow in the new list's order" (
  olds: List<(Id, Bool)>,
  news: List<(Id, Bool)>,
  in_use: Id?,
) {
  (old_rows, new_rows) = (distinct_rows(olds), distinct_rows(news))
  var rows = copy old_rows, turns = List<(Int, Int)>()
  for step in plan_items(old_rows, new_rows, in_use) {
    turns.push(try turn_of(step, rows, new_rows))
    apply(edit rows, [step])
  }

  expect every at in 1..turns.size { turns[at - 1] < turns[at] }
}
