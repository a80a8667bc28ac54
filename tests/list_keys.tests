// Tests keys that are lists or arrays, as the paths of an outline's rows are.
import reconcile { Step, fit_patch, make_patch, plan }

// `paths` has the keys of rows 1, 1.2, 1.3 and 2.
fn check_outline<K: Ordered + Copy + Owned>(paths: [K]) {
  (olds, news) = ([paths[0], paths[1], paths[3]], [paths[3], paths[0], paths[2]])
  expected: List<Step<K>> = [:remove(1), :move(1, 0), :insert(2, paths[2])]
  expect plan(olds, news, key => key, (_, _) => false) == expected

  patch = make_patch(olds, news, key => key, (_, _) => false)
  expect fit_patch(olds, patch, key => key, (_, _) => false) == expected
  expect plan(olds, news, key => key, (_, _) => false, in_use: paths[3])
    == [:remove(1), :move(0, 1), :insert(2, paths[2])]

  repeated = [paths[0], paths[1], paths[0]]
  expect plan(repeated, news, key => key, (_, _) => false) fails :duplicate(:old_list, 0, 2)
}

test "a key may be a list of numbers" { check_outline<List<Int>>([[1], [1, 2], [1, 3], [2]]) }

test "a key may be a list of texts" {
  check_outline<List<Text>>([["1"], ["1", "2"], ["1", "3"], ["2"]])
}

test "a key may be an array" { check_outline<[Int; 2]>([[1, 0], [1, 2], [1, 3], [2, 0]]) }
