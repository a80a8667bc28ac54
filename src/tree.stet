// A list of numbers that can be edited at any index in logarithmic time.
//
// It mustn't hold a user's items. If they had a cleanup, dropping a node would recurse, and a
// program that says `must not panic` or `must terminate` could no longer be proved.
import ./model { inserted }

// The most that a Size can count. No list and steps come near it.
const max_size = 1 << 56

// A node with more numbers or children than this is split in two.
const max_width = 32

// A B-tree whose branches count their numbers. Nodes are never merged, so a leaf may be empty, and
// the height is logarithmic in how many numbers were ever added.
//
// The tree is held open at one leaf, with the branches above it on a stack. That takes the place of
// recursion, which can't be proved not to panic.
pub type Tree { path: List<Fork>, leaf: List<Size>, pub readonly size: Size }
  claim @size == before(@path).size + @leaf.size + after(@path).size

type Node = leaf(List<Size>) | branch(Branch)

type Branch { children: List<Node>, size: Size }
  claim @children.size > 0 and @size == joined(@children).size

// A branch whose child at `slot` has been taken out. `size` counts the numbers of the others.
type Fork { others: List<Node>, slot: Size, size: Size }
  claim @slot <= @others.size
  claim @size == joined(@others[..@slot]).size + joined(@others[@slot..]).size

// A tree of the numbers in 0..size.
pub fn Tree.counting(size: Size) -> Tree {
  claim result.size == size and every at, number in result.numbers() { number == at }
  claim never panics

  var tree = Tree { path: [], leaf: [], size: 0 }
  while tree.size < size {
    invariant tree.size <= size
      and every at, number in tree.numbers() { number == size - tree.size + at }

    end = size - tree.size
    start = max(end - max_width / 2, 0)
    tree.prepend(List<Size>.filled_by(end - start, at => start + at))
  }

  tree
}

// Adds a few numbers at the front. A wide leaf is only split once, so many would be slow.
fn Tree.prepend(edit self, take numbers: List<Size>) {
  require @size + numbers.size <= max_size
  claim identical(@numbers(), old numbers + (old self).numbers())
  claim never panics

  _ = @seek(0)
  @size += numbers.size
  @leaf.replace_range(0, 0, numbers)
}

pub fn Tree.insert(edit self, at: Size, number: Size) {
  require at <= @size < max_size
  claim identical(@numbers(), inserted((old self).numbers(), at, number))
  claim never panics

  offset = @seek(at)
  @leaf.insert(offset, number)
  @size += 1
}

pub fn Tree.remove(edit self, at: Size) -> Size {
  require at < @size
  claim identical(result, (old self).numbers()[at])
  claim identical(@numbers(), (old self).numbers().without(at))
  claim never panics

  offset = @seek(at)
  @size -= 1
  @leaf.remove(offset)
}

// This edits the tree because only the open leaf can be read, so it has to open the one that has
// this index. The numbers stay as they are.
pub fn Tree.get(edit self, at: Size) -> Size {
  require at < @size
  claim result == (old self).numbers()[at] and identical(@numbers(), (old self).numbers())
  claim never panics

  offset = @seek(at)
  @leaf[offset]
}

pub fn Tree.into_list(take self) -> List<Size> {
  claim identical(result, (old self).numbers())
  claim never panics

  var list = List<Size>()
  list.reserve(@size)

  // This holds at most one branch's children for each level, so it's cheap to shift.
  var waiting: List<Node> = [@take_root()]
  while waiting.size > 0 {
    invariant identical(list + joined(waiting), (old self).numbers())
    decreases waiting.sum(node => node_count(node))

    match waiting.remove(0) {
      :leaf(numbers) => list.append(numbers)
      :branch(branch) => waiting.replace_range(0, 0, take branch.children)
    }
  }

  list
}

// Opens the leaf that has this index, or the last leaf for the end. Returns the index within it.
fn Tree.seek(edit self, at: Size) -> Size {
  require at <= @size
  claim identical(@numbers(), (old self).numbers()) and @size == old @size
  claim before(@path).size + result == at
  claim result < @leaf.size or (result == @leaf.size and at == @size)
  claim never panics

  size = @size
  var node = @take_root(), offset = at
  loop {
    invariant identical(before(@path) + contents(node) + after(@path), (old self).numbers())

    // `offset` is the same place as `at`, counted from this node's start.
    invariant before(@path).size + offset == at
    invariant offset < node.size() or (offset == node.size() and at == size)
    decreases node_count(node)

    match take node {
      :leaf(numbers) => {
        @leaf = numbers
        @size = size
        return offset
      }
      :branch(branch) => {
        (slot, rest) = branch.locate(offset)
        (fork, child) = branch.open(slot)
        @path.push(fork)
        node = child
        offset = rest
      }
    }
  }
}

// Closes the branches above the open leaf, and returns the root. That leaves the tree empty.
fn Tree.take_root(edit self) -> Node {
  claim identical(contents(result), (old self).numbers()) and @path.size == 0
  claim never panics

  var node: Node = :leaf(@leaf.take())
  while @path.pop() is some(fork) {
    invariant identical(before(@path) + contents(node) + after(@path), (old self).numbers())

    node = fork.close(node)
  }

  @size = 0

  // The tree only gets taller here, so all its leaves are at the same depth.
  if node.width() > max_width { Fork { others: [], slot: 0, size: 0 }.close(node) } else { node }
}

// Returns which child has this index, or the last for the end, and the index within that child.
fn Branch.locate(self, at: Size) -> (Size, Size) {
  require at <= @size
  claim result.0 < @children.size and joined(@children[..result.0]).size + result.1 == at
  claim result.1 < @children[result.0].size()
    or (result.1 == @children[result.0].size() and at == @size)
  claim never panics

  var slot: Size = 0, offset = at
  while slot < @children.size - 1 and offset >= @children[slot].size() {
    // The children before `slot` hold the numbers that have been passed.
    invariant slot < @children.size and joined(@children[..slot]).size + offset == at

    offset -= @children[slot].size()
    slot += 1
  }

  (slot, offset)
}

fn Branch.open(take self, slot: Size) -> (Fork, Node) {
  require slot < @children.size
  claim identical(result.1, (old @children)[slot])
  claim identical(result.0.before(), joined((old @children)[..slot]))
  claim identical(result.0.before() + contents(result.1) + result.0.after(), joined(old @children))
  claim never panics

  proof split_around(@children, slot)
  var others = take @children
  child = others.remove(slot)
  (Fork { others, slot, size: @size - child.size() }, child)
}

// Puts the child back, in two halves if it has grown too wide.
fn Fork.close(take self, take child: Node) -> Node {
  require @size + child.size() <= max_size
  claim identical(contents(result), (old self).before() + contents(old child) + (old self).after())
  claim never panics

  size = @size + child.size()
  var children = take @others
  if child.width() > max_width {
    (front, back) = child.halves()
    children.replace_range(@slot, @slot, [front, back])
  } else {
    children.insert(@slot, child)
  }

  :branch(Branch { children, size })
}

fn Node.halves(take self) -> (Node, Node) {
  require @width() >= 2
  claim identical(contents(result.0) + contents(result.1), contents(old self))
  claim never panics

  match take self {
    :leaf(numbers) => {
      (front, back) = halve(numbers)
      (:leaf(front), :leaf(back))
    }
    :branch(branch) => {
      (front, back) = branch.halves()
      (:branch(front), :branch(back))
    }
  }
}

fn Branch.halves(take self) -> (Branch, Branch) {
  require @children.size >= 2
  claim identical(joined(result.0.children) + joined(result.1.children), joined(old @children))
  claim never panics

  (front, back) = halve(take @children)
  var size: Size = 0
  for done, child in front {
    invariant size == joined(front[..done]).size

    size += child.size()
  }

  (Branch { children: front, size }, Branch { children: back, size: @size - size })
}

fn halve<T>(take list: List<T>) -> (List<T>, List<T>) {
  back = list.split_off(list.size / 2)
  (list, back)
}

fn Node.size(self) -> Size {
  claim result == contents(self).size

  match self {
    :leaf(numbers) => numbers.size
    :branch(branch) => branch.size
  }
}

fn Node.width(self) -> Size {
  match self {
    :leaf(numbers) => numbers.size
    :branch(branch) => branch.children.size
  }
}

// The list that the tree stands for.
pub spec fn Tree.numbers(self) -> [Size] { before(@path) + @leaf + after(@path) }

spec fn contents(node: Node) -> [Size] {
  match node {
    :leaf(numbers) => numbers
    :branch(branch) => branch.children.flat_map(child => contents(child))
  }
}

spec fn joined(nodes: [Node]) -> [Size] { nodes.flat_map(child => contents(child)) }

// The numbers on each side of the child that was taken out.
spec fn Fork.before(self) -> [Size] { joined(@others[..@slot]) }
spec fn Fork.after(self) -> [Size] { joined(@others[@slot..]) }

// The numbers on each side of the node that a path leads to.
spec fn before(path: [Fork]) -> [Size] {
  fork = path.last() else return []
  before(path[..path.size - 1]) + fork.before()
}

spec fn after(path: [Fork]) -> [Size] {
  fork = path.last() else return []
  fork.after() + after(path[..path.size - 1])
}

spec fn node_count(node: Node) -> Int {
  claim result > 0

  match node {
    :leaf(_) => 1
    :branch(branch) => 1 + branch.children.sum(child => node_count(child))
  }
}

proof fn split_around(nodes: [Node], slot: Int) {
  require 0 <= slot < nodes.size
  claim identical(
    joined(nodes),
    joined(nodes[..slot]) + contents(nodes[slot]) + joined(nodes[slot + 1..]),
  )
}
