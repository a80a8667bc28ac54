fn letters_after(start: Str, take steps: List<Step<Char>>) -> List<Char> {
  var letters = start.char_list()
  apply(edit letters, steps)
  letters
}

expect letters_after("abc", []) == ['a', 'b', 'c']
expect letters_after("abc", [:remove(1)]) == ['a', 'c']
expect letters_after("ab", [:insert(2, 'x'), :insert(0, 'y')]) == ['y', 'a', 'b', 'x']
expect letters_after("abc", [:update(2, 'x')]) == ['a', 'b', 'x']

test "a move's second index is where the item ends up" {
  expect letters_after("abcd", [:move(0, 2)]) == ['b', 'c', 'a', 'd']
  expect letters_after("abcd", [:move(3, 1)]) == ['a', 'd', 'b', 'c']
}

test "an index refers to the list that the earlier steps left" {
  expect letters_after("", [:insert(0, 'a'), :insert(1, 'b'), :move(1, 0)]) == ['b', 'a']
  expect letters_after("ab", [:remove(0), :remove(1)]) fails BadIndex { step: 1, size: 1 }
}

test "a step that doesn't fit is refused, and the steps before it don't run" {
  bad_steps: List<Step<Char>> = [
    :remove(2),
    :insert(3, 'x'),
    :update(2, 'x'),
    :move(2, 0),
    :move(0, 2),
  ]
  var letters = "abc".char_list()
  expect apply(edit letters, [:remove(0), each(bad_steps)]) fails BadIndex { step: 1, size: 2 }
  expect letters == ['a', 'b', 'c']
}

test "kinds of step come in any order, and several may touch one item" {
  steps: List<Step<Char>> = [
    :insert(0, 'X'),
    :move(0, 5),
    :update(5, 'Y'),
    :remove(1),
    :move(3, 0),
    :move(0, 2),
    :remove(0),
    :insert(4, 'Z'),
  ]
  expect letters_after("ABCDE", steps) == ['C', 'E', 'D', 'Y', 'Z']
}

// These reverse 10,000 items, and shift too many to run in place.
fn reversing_steps<T>() -> List<Step<T>> { List.filled_by(10_000, at => :move(9999, at)) }

test "a long plan with a step that doesn't fit changes nothing" {
  ids = List.filled_by(10_000, id => id)
  var list = copy ids, steps = reversing_steps<Int>()
  steps.append([:remove(0), :remove(9999), :remove(20_000)])
  expect apply(edit list, steps) fails BadIndex { step: 10_001, size: 9999 }
  expect list == ids
}

unique type Widget { id: Int }

test "a long plan takes items that can't be copied or compared" {
  var widgets = List.filled_by(10_000, id => Widget { id })
  apply(edit widgets, reversing_steps())
  expect widgets.map(widget => widget.id) == List.filled_by(10_000, at => 9999 - at)
}

test "a long plan takes items that are borrows" {
  names = List.filled_by(10_000, id => "{id}")
  var borrowed = names.map(name => name[..])
  apply(edit borrowed, reversing_steps())
  expect borrowed.join(" ") == names.reversed().join(" ")
}

expect "{BadIndex { step: 1, size: 2 }}" == "step 1 has an index outside a list of size 2"
