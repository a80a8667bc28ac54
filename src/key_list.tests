type FewKeys = Int where 0 <= it < 12

test "it agrees with a plain search" (some_keys: Set<FewKeys>, wanted: FewKeys) {
  keys = some_keys.keys()
  expect KeyList.new(keys).find(wanted) == keys.find(wanted).map(Size)
}

test "either zero finds the other, and a NaN finds nothing" {
  list = KeyList<F64>.new([1.0, -0.0])
  expect list.find(0.0) == 1 and not list.has(0.0 / 0.0)
}
