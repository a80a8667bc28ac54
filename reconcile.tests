fn letters_after(start: Str, take steps: List<Step<Char>>) -> List<Char> {
  var letters = start.char_list()
  apply(edit letters, steps)
  letters
}

expect letters_after("abc", []) == ['a', 'b', 'c']
expect letters_after("abc", [:remove(1)]) == ['a', 'c']
expect letters_after("ab", [:insert(2, 'x'), :insert(0, 'y')]) == ['y', 'a', 'b', 'x']
expect letters_after("abc", [:update(2, 'x')]) == ['a', 'b', 'x']

test "a move's second index is where the item ends up" {
  expect letters_after("abcd", [:move(0, 2)]) == ['b', 'c', 'a', 'd']
  expect letters_after("abcd", [:move(3, 1)]) == ['a', 'd', 'b', 'c']
}

test "an index refers to the list that the earlier steps left" {
  expect letters_after("", [:insert(0, 'a'), :insert(1, 'b'), :move(1, 0)]) == ['b', 'a']
  expect letters_after("ab", [:remove(0), :remove(1)]) fails BadIndex { step: 1, size: 1 }
}

test "a step that doesn't fit is refused, and the steps before it don't run" {
  bad_steps: List<Step<Char>> = [
    :remove(2),
    :insert(3, 'x'),
    :update(2, 'x'),
    :move(2, 0),
    :move(0, 2),
  ]
  var letters = "abc".char_list()
  expect apply(edit letters, [:remove(0), each(bad_steps)]) fails BadIndex { step: 1, size: 2 }
  expect letters == ['a', 'b', 'c']
}

expect "{BadIndex { step: 1, size: 2 }}" == "step 1 has an index outside a list of size 2"
