import random

// Steps of every kind, in any order, that fit a list of this size.
fn random_steps(edit rng: random.Rng, start: Size, count: Size) -> List<Step<Text>> {
  var size = start
  List.filled_by(count, id => match if size == 0 { 0 } else { rng.below(4) } {
    0 => {
      size += 1
      :insert(rng.below(size), "inserted {id}")
    }
    1 => {
      size -= 1
      :remove(rng.below(size + 1))
    }
    2 => :update(rng.below(size), "updated {id}")
    else => :move(rng.below(size), rng.below(size))
  })
}

test "a tree gives the list that running the steps one at a time does" {
  var rng = random.new(each(0..3)), list = List.filled_by(each(0, 1, 33, 1000), id => "old {id}")
  var expected = copy list
  steps = random_steps(edit rng, list.size, each(0, 5, 1500))
  for step in steps { run_in_place(edit expected, check_indexes(expected, [step])) }
  run_in_tree(edit list, check_indexes(list, steps))
  expect list == expected
}

port Bin {
  collect(label: Str)
}

unique type Widget { label: Text } cleanup Bin.collect(label)

fn cleaned_up() -> List<Text> { Bin.collect.calls.map(call => call.args.label) }

fn for_widgets(steps: [Step<Text>]) -> List<Step<Widget>> {
  steps.map(step => match step {
    :remove(at) => :remove(at)
    :insert(at, label) => :insert(at, Widget { label })
    :update(at, label) => :update(at, Widget { label })
    :move(from, to) => :move(from, to)
  })
}

test "a step cleans up the item that it removes or replaces, and nothing else is cleaned up" {
  var rng = random.new(each(0..3)), labels = List.filled_by(each(0, 1, 33, 1000), id => "old {id}")
  var widgets = labels.map(label => Widget { label }), dropped = List<Text>()
  steps = random_steps(edit rng, labels.size, each(0, 5, 1500))
  for step in steps {
    if step is :remove(at) | :update(at, _) { dropped.push(labels[at]) }
    run_in_place(edit labels, check_indexes(labels, [step]))
  }

  checked = check_indexes(widgets, for_widgets(steps))
  if each(true, false) {
    run_in_tree(edit widgets, checked)
  } else {
    run_in_place(edit widgets, checked)
  }

  expect cleaned_up() == dropped
  expect widgets.map(widget => widget.label) == labels
}

test "a refusal cleans up each of the steps' items, and none of the list's" {
  var rng = random.new(each(0..3)), steps = random_steps(edit rng, 33, 100)
  steps.insert(each(0, 50, 100), :update(1000, "misfit"))
  var widgets = List.filled_by(33, id => Widget { label: "old {id}" }), carried = List<Text>()
  for step in steps {
    if step is :insert(_, label) | :update(_, label) { carried.push(label) }
  }

  expect reconcile.apply(edit widgets, for_widgets(steps)) fails BadIndex { .. }
  expect cleaned_up().sorted() == carried.sorted()
  expect widgets.map(widget => widget.label) == List.filled_by(33, id => "old {id}")
}

test "a tree keeps items that are none" {
  var list: List<Int?> = [none, 1, none]
  run_in_tree(edit list, check_indexes(list, [:move(1, 0), :update(2, 2), :insert(3, none)]))
  expect list == [1, none, 2, none]
}

fn has_few_shifts(list: [Int], take steps: List<Step<Int>>) -> Bool {
  shifts_few(list, check_indexes(list, steps))
}

// Whether this many rounds of some steps run in place, on a list of 10,000 items.
fn runs_in_place(rounds: Size, steps: List<Step<Int>>) -> Bool {
  has_few_shifts(List.filled(10_000, 0), List.filled(rounds, steps).flatten())
}

test "short plans run in place, and so do long ones that shift nothing" {
  expect runs_in_place(0, [])
  expect runs_in_place(15, [:move(0, 1)])
  expect runs_in_place(5000, [:update(0, 1)])
  expect runs_in_place(5000, [:insert(10_000, 1), :remove(10_000)])
}

expect 2 * max_short_plan <= shifts_per_item

test "64 steps run in place, even if each shifts a long list twice" {
  expect has_few_shifts(List.filled(1_000_000, 0), List.filled(64, :move(0, 0)))
}

test "many steps near the front run in a tree" {
  steps: List<Step<Int>> = [:remove(0), :insert(0, 1), :move(0, 9999), :move(9999, 0)]
  expect not runs_in_place(5000, [each(steps)])
}

test "the shifts are counted for the list as it grows and shrinks" {
  ids = List.filled_by(5000, id => id)
  expect has_few_shifts([], ids.map(id => :insert(id, id)))
  expect has_few_shifts(ids, ids.reversed().map(id => :remove(id)))
  expect not has_few_shifts([], ids.map(id => :insert(0, id)))
}
