fn find_sources<K: Ordered>(old_keys: [K], new_keys: [K]) -> List<Size?> {
  pair_keys(old_keys, new_keys).sources
}

expect find_sources([30, 10, 20], [20, 40, 30, 5]) == [2, none, 0, none]
expect find_sources(["b", "a"], ["a", "ab", "b"]) == [1, none, 0]
expect find_sources([(1, "b"), (1, "a")], [(1, "a"), (2, "a")]) == [1, none]

test "a duplicate is refused, whether or not the other list has its key" {
  expect find_sources([7, 1, 7], [each(1, 7)]) fails :duplicate(:old_list, 0, 2)
  expect find_sources([each(1, 7)], [1, 7, 7]) fails :duplicate(:new_list, 1, 2)
}

test "floats can be keys, apart from NaN" {
  nan = 0.0 / 0.0
  expect find_sources([1.5, F64.infinity(), 0.0], [-0.0, F64.infinity()]) == [2, 1]
  expect find_sources([0.0, -0.0], [1.0]) fails :duplicate(:old_list, 0, 1)
  expect find_sources([1.0, nan, 1.0], [1.0]) fails :unordered(:old_list, 1)
  expect find_sources([(1, 1.0)], [(1, nan)]) fails :unordered(:new_list, 0)
}

type FewKeys = Int where 0 <= it < 12

test "it agrees with a plain search" (old_keys: List<FewKeys>, new_keys: List<FewKeys>) {
  if Set.of(old_keys).size < old_keys.size {
    expect find_sources(old_keys, new_keys) fails :duplicate(:old_list, _, _)
  } else if Set.of(new_keys).size < new_keys.size {
    expect find_sources(old_keys, new_keys) fails :duplicate(:new_list, _, _)
  }

  (olds, news) = (Set.of(old_keys).keys(), Set.of(new_keys).keys())
  expect find_sources(olds, news) == news.map(key => olds.find(key).map(Size))
}
