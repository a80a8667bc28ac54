expect mark_longest([]) == []
expect mark_longest([none, none]) == [false, false]
expect mark_longest([3, 0, none, 1, 2]) == [false, true, false, true, true]
expect mark_longest([1, 2, 3, 0]) == [true, true, true, false]

// Tries each earlier value as the one before each value, which takes quadratic time.
fn plain_longest_size(values: [Size]) -> Int {
  var lengths = List.filled(values.size, 1)
  for at, value in values {
    for earlier in 0..at {
      if values[earlier] < value { lengths[at] = max(lengths[at], lengths[earlier] + 1) }
    }
  }

  lengths.max() else 0
}

test "the marked values increase, and no more of them could" (entries: List<u8?>) {
  values: List<Size?> = entries.map(entry => entry.map(Size))
  var marked = List<Size>()
  for at, is_marked in mark_longest(values) {
    if is_marked { marked.push(try values[at]) }
  }

  expect every at in 1..marked.size { marked[at - 1] < marked[at] }
  expect marked.size == plain_longest_size(values.filter_map(value => value))
}
