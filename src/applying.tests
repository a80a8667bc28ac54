import random

// Steps of every kind, in any order, that fit a list of this size.
fn random_steps(edit rng: random.Rng, start: Size, count: Size) -> List<Step<Text>> {
  var size = start
  List.filled_by(count, id => match if size == 0 { 0 } else { rng.below(4) } {
    0 => {
      size += 1
      :insert(rng.below(size), "inserted {id}")
    }
    1 => {
      size -= 1
      :remove(rng.below(size + 1))
    }
    2 => :update(rng.below(size), "updated {id}")
    else => :move(rng.below(size), rng.below(size))
  })
}

test "a tree gives the list that running the steps one at a time does" {
  var rng = random.new(each(0..3)), list = List.filled_by(each(0, 1, 33, 1000), id => "old {id}")
  var expected = copy list
  steps = random_steps(edit rng, list.size, each(0, 5, 1500))
  for step in steps { run_in_place(edit expected, check_indexes(expected, [step])) }
  run_in_tree(edit list, check_indexes(list, steps))
  expect list == expected
}

fn has_few_shifts(list: [Int], take steps: List<Step<Int>>) -> Bool {
  shifts_few(list, check_indexes(list, steps))
}

// Whether this many rounds of some steps run in place, on a list of 10,000 items.
fn runs_in_place(rounds: Size, steps: List<Step<Int>>) -> Bool {
  has_few_shifts(List.filled(10_000, 0), List.filled(rounds, steps).flatten())
}

test "short plans run in place, and so do long ones that shift nothing" {
  expect runs_in_place(0, [])
  expect runs_in_place(15, [:move(0, 1)])
  expect runs_in_place(5000, [:update(0, 1)])
  expect runs_in_place(5000, [:insert(10_000, 1), :remove(10_000)])
}

test "many steps near the front run in a tree" {
  steps: List<Step<Int>> = [:remove(0), :insert(0, 1), :move(0, 9999), :move(9999, 0)]
  expect not runs_in_place(5000, [each(steps)])
}

test "the shifts are counted for the list as it grows and shrinks" {
  ids = List.filled_by(5000, id => id)
  expect has_few_shifts([], ids.map(id => :insert(id, id)))
  expect has_few_shifts(ids, ids.reversed().map(id => :remove(id)))
  expect not has_few_shifts([], ids.map(id => :insert(0, id)))
}
