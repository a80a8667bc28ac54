type Position = Int where 0 <= it <= 70

test "it agrees with shifting a plain list" (size: Position, shifts: List<(Position, i8)>) {
  var indexes = Indexes.new(size), plain = List.filled_by(size, position => position)
  for (first, amount) in shifts {
    indexes.shift_from(first, amount)
    for position in first..size { plain[position] += amount }
  }

  expect List.filled_by(size, position => indexes.get(position)) == plain
}
