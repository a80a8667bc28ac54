expect mark_longest([]) == []
expect mark_longest([none, none]) == [false, false]
expect mark_longest([3, 0, none, 1, 2]) == [false, true, false, true, true]
expect mark_longest([1, 2, 3, 0]) == [true, true, true, false]

// Tries each earlier value as the one before each value, which takes quadratic time.
fn plain_longest_size(values: [Size]) -> Int {
  var lengths = List.filled(values.size, 1)
  for at, value in values {
    for earlier in 0..at {
      if values[earlier] < value { lengths[at] = max(lengths[at], lengths[earlier] + 1) }
    }
  }

  lengths.max() else 0
}

test "the marked values increase, and no more of them could" (entries: List<u8?>) {
  values: List<Size?> = entries.map(entry => entry.map(Size))
  var marked = List<Size>()
  for at, is_marked in mark_longest(values) {
    if is_marked { marked.push(try values[at]) }
  }

  expect every at in 1..marked.size { marked[at - 1] < marked[at] }
  expect marked.size == plain_longest_size(values.filter_map(value => value))
}

expect mark_longest_favoring([1, 0, 2], none) == [false, true, true]
expect mark_longest_favoring([1, 0, 2], 0) == [true, false, true]
expect mark_longest_favoring([1, none, 0], 1) == [false, false, true]
expect mark_longest_favoring([3, 0, 1, 2], 0) == [false, true, true, true]

// Tries every set of positions, and returns the marks of the longest increasing ones.
fn all_longest(values: [Size?]) -> List<List<Bool>> {
  var found = List<List<Bool>>()
  longest = plain_longest_size(values.filter_map(value => value))
  for bits in 0..1 << values.size {
    marks = List.filled_by(values.size, at => (bits >> at) & 1 == 1)
    marked = List.filled_by(values.size, at => at).filter(at => marks[at]).map(at => values[at])
    numbers = marked.filter_map(value => value)
    if marked.size == longest
        and numbers.size == longest
        and every at in 1..longest { numbers[at - 1] < numbers[at] } {
      found.push(marks)
    }
  }

  found
}

type Small = Int where 0 <= it < 8

test "the favorite is marked if any longest subsequence has it" (entries: [Small?; 8]) {
  values: List<Size?> = entries.map(entry => entry.map(Size))
  (choices, usual) = (all_longest(values), mark_longest(values))
  for favorite in 0..values.size {
    marks = mark_longest_favoring(values, favorite)
    expect choices.has(marks)
    expect marks[favorite] == choices.any(choice => choice[favorite])
    expect marks == usual or (marks[favorite] and not usual[favorite])
  }
}

// A plan with no item in use has to keep giving the same steps, so this choice can't change.
test "with no favorite, each mark from the back is as late as it can be" (entries: [Small?; 8]) {
  values: List<Size?> = entries.map(entry => entry.map(Size))
  expect mark_longest_favoring(values, none)
    == all_longest(values).max_by(marks => marks.reversed())
}
