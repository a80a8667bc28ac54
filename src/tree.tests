import random

test "a new tree counts up from 0" {
  size = each(0, 1, 16, 17, 32, 33, 49, 600, 10_000)
  expect Tree.counting(size).into_list() == List<Size>.filled_by(size, id => id)
}

test "random edits agree with a plain list's" {
  size = each(0, 40, 500, 9000)
  var rng = random.new(1), tree = Tree.counting(size), plain = List<Size>.filled_by(size, id => id)
  for id in size..size + 3000 {
    at = rng.below(plain.size + 1)
    if at == plain.size or rng.below(2) == 0 {
      tree.insert(at, id)
      plain.insert(at, id)
    } else if rng.below(2) == 0 {
      expect tree.remove(at) == plain.remove(at)
    } else {
      expect tree.get(at) == plain[at]
    }
  }

  expect tree.size == plain.size and tree.into_list() == plain
}

test "a tree whose leaves have all been emptied can be filled again" {
  var tree = Tree.counting(1000)
  for id in 0..1000 { expect tree.remove(0) == id }
  for id in 0..100 { tree.insert(id, id) }
  expect tree.into_list() == List<Size>.filled_by(100, id => id)
}

// Returns a node's height, having checked what keeps that logarithmic and each level cheap.
fn checked_height(node: Node, min_children: Size) -> Int {
  expect node.width() <= max_width
  :branch(branch) = node else return 0
  heights = branch.children.map(child => checked_height(child, max_width / 2))
  expect heights.size >= min_children and heights.min() == heights.max()
  heights[0] + 1
}

test "the tree stays balanced, wherever the inserts go" {
  percent = each(0, 37, 50, 100)
  var tree = Tree.counting(each(0, 10_000))
  while tree.size < 20_000 { tree.insert(tree.size * percent / 100, 0) }
  expect checked_height(tree.take_root(), 2) == 3
}
