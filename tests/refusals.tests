// Tests which bad key a refusal reports, against the rules in README.md.
import random
import reconcile { BadKey, Side, plan, plan_with }

fn plan_keys<K: Ordered + Copy>(old_keys: [K], new_keys: [K]) {
  _ = plan(old_keys, new_keys, key => key, (_, _) => false)
}

const nan = 0.0 / 0.0

test "of several duplicates, the least key's first two positions are reported" {
  expect plan_keys([5, 2, 5, 2, 2], [1]) fails :duplicate(:old_list, 1, 3)
  expect plan_keys([1], [5, 2, 5, 2, 2]) fails :duplicate(:new_list, 1, 3)
  expect plan_keys(["b", "b", "ab", "c", "ab"], ["a"]) fails :duplicate(:old_list, 2, 4)
}

test "the old list's bad key is reported before the new list's" {
  expect plan_keys([9.0, 9.0], [1.0, 1.0]) fails :duplicate(:old_list, 0, 1)
  expect plan_keys([9.0, 9.0], [nan]) fails :duplicate(:old_list, 0, 1)
  expect plan_keys([9.0, nan], [1.0, 1.0]) fails :unordered(:old_list, 1)
}

test "the first NaN is reported before a duplicate" {
  expect plan_keys([1.0, 1.0, nan, nan], [1.0]) fails :unordered(:old_list, 2)
  expect plan_keys([1.0], [1.0, 1.0, nan, nan]) fails :unordered(:new_list, 2)
}

data Score { round: Int, points: F64 }
Score is Ordered

test "a float inside a list or a record counts as it does by itself" {
  expect plan_keys<List<F64>>([[1.0], [2.0, nan]], []) fails :unordered(:old_list, 1)
  expect plan_keys<List<F64>>([], [[0.0], [-0.0, 1.0], [-0.0]]) fails :duplicate(:new_list, 0, 2)
  expect plan_keys<Score>([Score { round: 1, points: nan }], []) fails :unordered(:old_list, 0)
}

// Finds a list's bad key by looking at every pair, with no sorting.
fn plain_bad_key(keys: [F64], side: Side) -> BadKey? {
  if keys.find_where(key => key.is_nan()) is some(at) { return :unordered(side, at) }
  least = try keys.filter(key => keys.count(other => other == key) > 1).min_by(key => key)
  positions = List<Size>.filled_by(keys.size, at => at).filter(at => keys[at] == least)
  :duplicate(side, positions[0], positions[1])
}

fn reported_bad_key(old_keys: [F64], new_keys: [F64]) -> BadKey? {
  _ = plan_with(old_keys, new_keys, key => key, (_, _) => false, at => at) catch bad_key {
    return bad_key
  }

  none
}

fn check_refusal(old_keys: [F64], new_keys: [F64]) {
  expect reported_bad_key(old_keys, new_keys)
    == (plain_bad_key(old_keys, :old_list) else plain_bad_key(new_keys, :new_list))
}

fn lists_up_to(size: Size) -> List<List<F64>> {
  var lists: List<List<F64>> = [[]]
  if size == 0 { return lists }
  for rest in lists_up_to(size - 1) {
    for key in [-1.0, -0.0, 0.0, 1.0, nan] { lists.push(rest + [key]) }
  }

  lists
}

test "every pair of short lists is refused as a plain search says" {
  short_lists = lists_up_to(2)
  for longer in lists_up_to(5) {
    for shorter in short_lists {
      check_refusal(longer, shorter)
      check_refusal(shorter, longer)
    }
  }
}

// A sort may handle short lists another way, and keep their ties in order by luck.
test "long lists with many duplicates are refused as a plain search says" {
  var rng = random.new(1)
  key_count = each(1, 3, 40, 2000)
  keys = List.filled_by(each(30, 500), _ => F64(rng.below(key_count)))
  check_refusal(keys, [])
  check_refusal([], keys)
}
