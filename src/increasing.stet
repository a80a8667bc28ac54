// Finds a longest increasing subsequence, by patience sorting.

// Marks the values of one longest strictly increasing subsequence. A none is never part of it.
pub fn mark_longest(values: [Size?]) -> List<Bool> {
  claim is_increasing(values, result)
  claim is_longest(values, result)
  claim never panics

  lengths = lengths_ending_at(values)
  longest = lengths.max() else 0

  // Going backward, the first value that ends a subsequence of the length that's wanted is the
  // least one that does, so it's below the value that was marked before it.
  var marks = List.filled(values.size, false), wanted = longest
  for at in reverse 0..values.size {
    invariant 0 <= wanted and marks.count(mark => mark) + wanted == longest
    invariant wanted == 0 or any i in 0..at {
      lengths[i] == wanted and every j in at..values.size { not marks[j] or rises(values, i, j) }
    }

    if wanted > 0 and lengths[at] == wanted {
      marks[at] = true
      wanted -= 1
    }
  }

  prove every other: List<Bool> {
    if is_increasing(values, other) { other.count(mark => mark) <= longest }
  } by {
    lengths_limit_marks(values, lengths, other, values.size, longest)
  }

  marks
}

// Marks a longest subsequence that includes the value at `favorite`, if any longest one does.
// Otherwise, or if `mark_longest` includes that value anyway, the marks are that function's.
pub fn mark_longest_favoring(values: [Size?], favorite: Size?) -> List<Bool> {
  require if favorite is some(at) { at < values.size }
  claim is_increasing(values, result)
  claim is_longest(values, result)
  claim if favorite is some(at) { result[at] or costs_length(values, result, at) }
  claim result == mark_longest(values)
    or (favorite is some(at) and result[at] and not mark_longest(values)[at])
  claim never panics

  marks = mark_longest(values)
  at = favorite else return marks
  pivot = values[at] else return marks
  if marks[at] { return marks }

  // The favorite can join any subsequence of the candidates, so a longest one has it.
  candidates = in_order_with(values, at, pivot)
  favoring = mark_longest(candidates)
  prove is_increasing(candidates, favoring.with_item_at(at, true))

  // Without the favorite, it wouldn't be a longest one.
  prove favoring[at]
  prove is_increasing(values, favoring)

  // Any subsequence that has the favorite is made of candidates, so none is longer than this one.
  prove every other: List<Bool> {
    if is_increasing(values, other) and other[at] { is_increasing(candidates, other) }
  }

  if favoring.count(mark => mark) == marks.count(mark => mark) { favoring } else { marks }
}

// Keeps the value `pivot` at `at`, the lesser values before it and the greater ones after it. Each
// other value becomes none.
fn in_order_with(values: [Size?], at: Size, pivot: Size) -> List<Size?> {
  List<Size?>.filled_by(values.size, i => {
    value = try values[i]
    if i == at or (i < at and value < pivot) or (i > at and value > pivot) { value } else { none }
  })
}

// For each value, the length of the longest increasing subsequence that ends with it. A none has 0.
fn lengths_ending_at(values: [Size?]) -> List<Size> {
  claim result.size == values.size and are_lengths(values, result, values.size)

  // tails[n] is the least value so far that ends a subsequence of length n + 1.
  var tails = List<Size>(), lengths = List<Size>.filled(values.size, 0)
  spec var tail_positions = List<Int>()
  for at, entry in values {
    // The lengths so far are final. The other invariants say how `tails` sums them up.
    invariant are_lengths(values, lengths, at)
    invariant tails.sorted((a, b) => a <= b)
    invariant tail_positions.size == tails.size and every n, i in tail_positions {
      0 <= i < at and lengths[i] == n + 1 and values[i] == tails[n]
    }

    invariant every i in 0..at {
      if values[i] is some(value) { lengths[i] <= tails.size and tails[lengths[i] - 1] <= value }
    }

    value = entry else continue
    below = tails.partition_point(tail => tail < value)
    if below == tails.size {
      tails.push(value)
      spec tail_positions = tail_positions + [at]
    } else {
      tails[below] = value
      spec tail_positions = tail_positions.with_item_at(below, at)
    }

    lengths[at] = below + 1
  }

  lengths
}

// Whether there are values at both positions, and the first is less.
pub spec fn rises(values: [Size?], i: Int, j: Int) -> Bool {
  values.get(i) is some(some(a)) and values.get(j) is some(some(b)) and a < b
}

pub spec fn is_increasing(values: [Size?], marks: [Bool]) -> Bool {
  marks.size == values.size and every j in 0..marks.size {
    if marks[j] {
      values[j] is not none and every i in 0..j { not marks[i] or rises(values, i, j) }
    }
  }
}

pub spec fn is_longest(values: [Size?], marks: [Bool]) -> Bool {
  every other: List<Bool> {
    if is_increasing(values, other) { other.count(mark => mark) <= marks.count(mark => mark) }
  }
}

// Whether every increasing subsequence that includes position `at` is shorter than the marked one.
pub spec fn costs_length(values: [Size?], marks: [Bool], at: Size) -> Bool {
  every other: List<Bool> {
    if is_increasing(values, other) and other.get(at) == true {
      other.count(mark => mark) < marks.count(mark => mark)
    }
  }
}

// Up to `end`, each length is one more than the greatest among the lesser values before it.
spec fn are_lengths(values: [Size?], lengths: [Size], end: Int) -> Bool {
  end <= values.size and end <= lengths.size and every j in 0..end {
    (lengths[j] == 0) == (values[j] is none)
      and (every i in 0..j { not rises(values, i, j) or lengths[i] < lengths[j] })
      and (lengths[j] <= 1
        or any i in 0..j { rises(values, i, j) and lengths[i] + 1 == lengths[j] })
  }
}

// The lengths rise along any increasing subsequence, so it can't be longer than the last of them.
proof fn lengths_limit_marks(
  values: [Size?],
  lengths: [Size],
  marks: [Bool],
  end: Int,
  limit: Int,
) {
  require are_lengths(values, lengths, values.size), is_increasing(values, marks)
  require 0 <= end <= values.size, 0 <= limit
  require every i in 0..end { not marks[i] or lengths[i] <= limit }
  decreases end
  claim marks[..end].count(mark => mark) <= limit

  if end > 0 {
    rest = if marks[end - 1] { lengths[end - 1] - 1 } else { limit }
    lengths_limit_marks(values, lengths, marks, end - 1, rest)
  }
}
