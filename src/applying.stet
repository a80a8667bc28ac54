// Checks steps' indexes, and runs the steps on the list itself or in a tree.
import ../reconcile { BadIndex, Step }
import ./model { all_fit, applied, is_first_misfit, size_after }
import ./tree { Tree }

// README.md promises that a plan of up to this many steps runs in place. Each step shifts an item
// at most twice, so such a plan is always within the allowance below.
const max_short_plan = 64

// Steps run in place if they shift at most this many items for each item of the list, and for each
// step. That's linear time, and for a list of numbers it's about what using a tree would cost.
const shifts_per_item = 128
const shifts_per_step = 1024

// Steps that fit a list of this size.
pub type Checked<T> { pub readonly size: Size, pub readonly steps: List<Step<T>> }
  claim all_fit(@size, @steps)

pub fn check_indexes<T>(list: [T], take steps: List<Step<T>>) -> Checked<T> fails BadIndex {
  claim succeeds == all_fit(list.size, old steps)
  claim if fails bad_index { is_first_misfit(list.size, old steps, bad_index) }
  claim if succeeds {
    result.size == list.size and identical(result.steps, old steps)
  }

  claim never panics

  var size: Size = list.size
  for position, step in steps {
    size = match step {
      :remove(at) if at < size => size - 1
      :insert(at, _) if at <= size => size + 1
      :update(at, _) if at < size => size
      :move(from, to) if from < size and to < size => size
      else => fail BadIndex { step: position, size }
    }
  }

  Checked { size: list.size, steps }
}

pub fn run<T>(edit list: List<T>, take checked: Checked<T>) {
  require list.size == checked.size
  claim identical(list, applied(old list, old checked.steps))
  claim never panics

  if shifts_few(list, checked) {
    run_in_place(edit list, checked)
  } else {
    run_in_tree(edit list, checked)
  }
}

// Whether running the steps in place would stay within the allowance. Counting the steps wouldn't
// do, since any number of updates, or of edits at the list's end, shift nothing.
fn shifts_few<T>(list: [T], checked: Checked<T>) -> Bool {
  require list.size == checked.size
  claim never panics

  steps = checked.steps
  if steps.size <= max_short_plan { return true }

  var size: Int = list.size, allowed = shifts_per_item * list.size + shifts_per_step * steps.size
  for done, step in steps {
    invariant size == size_after(list.size, steps[..done])

    match step {
      :remove(at) => {
        size -= 1
        allowed -= size - at
      }
      :insert(at, _) => {
        allowed -= size - at
        size += 1
      }
      :update(_, _) => {}
      :move(from, to) => allowed -= (size - 1 - from) + (size - 1 - to)
    }

    if allowed < 0 { return false }
  }

  true
}

fn run_in_place<T>(edit list: List<T>, take checked: Checked<T>) {
  require list.size == checked.size
  claim identical(list, applied(old list, old checked.steps))
  claim never panics

  for done, step in take checked.steps {
    invariant list.size == size_after(old list.size, (old checked.steps)[..done])
    invariant identical(list, applied(old list, (old checked.steps)[..done]))

    match take step {
      :remove(at) => _ = list.remove(at)
      :insert(at, item) => list.insert(at, item)
      :update(at, item) => list[at] = item
      :move(from, to) => list.insert(to, list.remove(from))
    }
  }
}

// The items wait on a shelf, and the tree holds their positions there, in the list's order.
fn run_in_tree<T>(edit list: List<T>, take checked: Checked<T>) {
  require list.size == checked.size
  claim identical(list, applied(old list, old checked.steps))
  claim never panics

  var tree = Tree.counting(list.size), shelf = shelve(edit list)
  for done, step in take checked.steps {
    invariant tree.size == size_after(old list.size, (old checked.steps)[..done])
    invariant shelf.size <= old list.size + done
    invariant is_shelved(applied(old list, (old checked.steps)[..done]), shelf, tree.numbers())

    match take step {
      :remove(at) => shelf[tree.remove(at)] = none
      :insert(at, item) => {
        tree.insert(at, shelf.size)
        shelf.push(some(item))
      }
      :update(at, item) => shelf[tree.get(at)] = some(item)
      :move(from, to) => tree.insert(to, tree.remove(from))
    }
  }

  spec wanted = applied(old list, old checked.steps)
  positions = tree.into_list()
  for done, position in positions {
    invariant identical(list, wanted[..done])
    invariant is_shelved(wanted[done..], shelf, positions[done..])

    list.push(shelf[position].take() else panic("each item is taken off the shelf just once"))
  }
}

// Moves a list's items onto a shelf. The list keeps its capacity.
fn shelve<T>(edit list: List<T>) -> List<T?> {
  claim list.size == 0 and result.size == old list.size
  claim every at, item in old list { identical(result[at], some(item)) }
  claim never panics

  var shelf = List<T?>.filled_by(list.size, _ => none)
  for at in reverse 0..shelf.size { shelf[at] = list.pop() }
  shelf
}

// Whether these positions on the shelf, which are all different, hold these items.
spec fn is_shelved<T>(items: [T], shelf: [T?], positions: [Size]) -> Bool {
  positions.size == items.size and every at, position in positions {
    position < shelf.size
      and identical(shelf[position], some(items[at]))
      and every other in 0..at { positions[other] != position }
  }
}
