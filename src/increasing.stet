// Finds a longest increasing subsequence, by patience sorting.

// Marks the values of one longest strictly increasing subsequence. A none is never part of it.
pub fn mark_longest(values: [Size?]) -> List<Bool> {
  lengths = lengths_ending_at(values)

  // Going backward, the first value that ends a subsequence of the length that's wanted is the
  // least one that does, so it's below the value that was marked before it.
  var marks = List.filled(values.size, false), wanted = lengths.max() else 0
  for at in reverse 0..values.size {
    if wanted > 0 and lengths[at] == wanted {
      marks[at] = true
      wanted -= 1
    }
  }

  marks
}

// For each value, the length of the longest increasing subsequence that ends with it. A none has 0.
fn lengths_ending_at(values: [Size?]) -> List<Size> {
  // tails[n] is the least value so far that ends a subsequence of length n + 1.
  var tails = List<Size>(), lengths = List<Size>.filled(values.size, 0)
  for at, entry in values {
    value = entry else continue
    below = tails.partition_point(tail => tail < value)
    if below == tails.size { tails.push(value) } else { tails[below] = value }
    lengths[at] = below + 1
  }

  lengths
}
