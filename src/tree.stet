// A list that can be edited at any index in logarithmic time.

// A node with more items or children than this is split in two.
const max_width = 32

// A B-tree whose branches count their items. Nodes are never merged, so a leaf may be empty, and
// the height is logarithmic in the number of items that were ever added.
//
// The tree is held open at one leaf, with the branches above it on a stack. That takes the place of
// recursion, which can't be proved not to panic.
pub type Tree<T> { path: List<Fork<T>>, leaf: List<T>, pub readonly size: Size }

type Node<T> = leaf(List<T>) | branch(Branch<T>)

type Branch<T> { children: List<Node<T>>, size: Size }

// A branch whose child at `slot` has been taken out. `size` counts the items of the others.
type Fork<T> { others: List<Node<T>>, slot: Size, size: Size }

// Moves a list's items into a tree. The list keeps its capacity.
pub fn Tree.drain(edit list: List<T>) -> Tree<T> {
  var tree = Tree<T> { path: [], leaf: [], size: 0 }
  while list.size > 0 {
    tree.prepend(list.split_off(max(list.size - max_width / 2, 0)))
  }

  tree
}

// Adds a few items at the front. A leaf that's too wide is only split once, so many would be slow.
fn Tree.prepend(edit self, take items: List<T>) {
  _ = @seek(0)
  @size += items.size
  @leaf.replace_range(0, 0, items)
}

pub fn Tree.insert(edit self, at: Size, take item: T) {
  require at <= @size

  offset = @seek(at)
  @leaf.insert(offset, item)
  @size += 1
}

pub fn Tree.remove(edit self, at: Size) -> T {
  require at < @size

  offset = @seek(at)
  @size -= 1
  @leaf.remove(offset)
}

pub fn Tree.update(edit self, at: Size, take item: T) {
  require at < @size

  offset = @seek(at)
  @leaf[offset] = item
}

// Moves the items to the end of a list.
pub fn Tree.append_to(take self, edit list: List<T>) {
  var waiting: List<Node<T>> = [climb(edit @path, @leaf.take())]  // The next node is the last.
  while waiting.pop() is some(node) {
    match take node {
      :leaf(items) => list.append(items)
      :branch(branch) => {
        var children = take branch.children
        children.reverse()
        waiting.append(children)
      }
    }
  }
}

// Opens the leaf that has this index, or the last leaf for the end. Returns the index within it.
fn Tree.seek(edit self, at: Size) -> Size {
  root = climb(edit @path, @leaf.take())
  (leaf, offset) = descend(edit @path, root, at)
  @leaf = leaf
  offset
}

// Opens the branches from the root down to an index. Returns its leaf, and the index within that.
fn descend<T>(edit path: List<Fork<T>>, take root: Node<T>, at: Size) -> (List<T>, Size) {
  var node = root, offset = at
  loop {
    match take node {
      :leaf(items) => return (items, offset)
      :branch(branch) => {
        (slot, rest) = branch.locate(offset)
        (fork, child) = branch.open(slot)
        path.push(fork)
        node = child
        offset = rest
      }
    }
  }
}

// Closes the branches above a leaf, and returns the root.
fn climb<T>(edit path: List<Fork<T>>, take leaf: List<T>) -> Node<T> {
  var node: Node<T> = :leaf(leaf)
  while path.pop() is some(fork) { node = fork.close(node) }

  // The tree only gets taller here, so all its leaves are at the same depth.
  if node.width() > max_width { Fork<T> { others: [], slot: 0, size: 0 }.close(node) } else { node }
}

// Returns which child has this index, or the last for the end, and the index within that child.
fn Branch.locate(self, at: Size) -> (Size, Size) {
  var slot: Size = 0, offset = at
  while slot < @children.size - 1 and offset >= @children[slot].size() {
    offset -= @children[slot].size()
    slot += 1
  }

  (slot, offset)
}

fn Branch.open(take self, slot: Size) -> (Fork<T>, Node<T>) {
  var others = take @children
  child = others.remove(slot)
  (Fork { others, slot, size: @size - child.size() }, child)
}

// Puts the child back, in two halves if it has grown too wide.
fn Fork.close(take self, take child: Node<T>) -> Node<T> {
  size = @size + child.size()
  var children = take @others
  if child.width() > max_width {
    (front, back) = child.halves()
    children.replace_range(@slot, @slot, [front, back])
  } else {
    children.insert(@slot, child)
  }

  :branch(Branch { children, size })
}

fn Node.halves(take self) -> (Node<T>, Node<T>) {
  match take self {
    :leaf(items) => {
      (front, back) = halve(items)
      (:leaf(front), :leaf(back))
    }
    :branch(branch) => {
      (front, back) = halve(take branch.children)
      (branch_of(front), branch_of(back))
    }
  }
}

fn halve<T>(take list: List<T>) -> (List<T>, List<T>) {
  back = list.split_off(list.size / 2)
  (list, back)
}

fn branch_of<T>(take children: List<Node<T>>) -> Node<T> {
  size = children.sum(child => child.size())
  :branch(Branch { children, size })
}

fn Node.size(self) -> Size {
  match self {
    :leaf(items) => items.size
    :branch(branch) => branch.size
  }
}

fn Node.width(self) -> Size {
  match self {
    :leaf(items) => items.size
    :branch(branch) => branch.children.size
  }
}
