// Runs steps whose indexes have been checked, on the list itself or in a tree.
import ../reconcile { Step }
import ./model { applied, size_after }
import ./tree { Tree }

// Steps run in place if they shift at most this many items for each item of the list, and for each
// step. That's linear time, and for a list of numbers it's about what using a tree would cost.
const shifts_per_item = 128
const shifts_per_step = 1024

pub fn run<T>(edit list: List<T>, take steps: List<Step<T>>) {
  if shifts_few(list, steps) {
    run_in_place(edit list, steps)
  } else {
    run_in_tree(edit list, steps)
  }
}

// Whether running the steps in place would stay within the allowance. Counting the steps wouldn't
// do, since any number of updates, or of edits at the list's end, shift nothing.
fn shifts_few<T>(list: [T], steps: [Step<T>]) -> Bool {
  // A step shifts each item at most twice, so a short plan's shifts needn't be counted.
  if steps.size <= shifts_per_item / 2 { return true }

  var size: Int = list.size, allowed = shifts_per_item * list.size + shifts_per_step * steps.size
  for step in steps {
    match step {
      :remove(at) => {
        size -= 1
        allowed -= size - at
      }
      :insert(at, _) => {
        allowed -= size - at
        size += 1
      }
      :update(_, _) => {}
      :move(from, to) => allowed -= (size - 1 - from) + (size - 1 - to)
    }

    if allowed < 0 { return false }
  }

  true
}

fn run_in_place<T>(edit list: List<T>, take steps: List<Step<T>>) {
  for done, step in take steps {
    invariant list.size == size_after(old list.size, (old steps)[..done])
    invariant identical(list, applied(old list, (old steps)[..done]))

    match take step {
      :remove(at) => _ = list.remove(at)
      :insert(at, item) => list.insert(at, item)
      :update(at, item) => list[at] = item
      :move(from, to) => list.insert(to, list.remove(from))
    }
  }
}

fn run_in_tree<T>(edit list: List<T>, take steps: List<Step<T>>) {
  var items = Tree.drain(edit list)
  for step in take steps {
    match take step {
      :remove(at) => _ = items.remove(at)
      :insert(at, item) => items.insert(at, item)
      :update(at, item) => items.update(at, item)
      :move(from, to) => items.insert(to, items.remove(from))
    }
  }

  items.append_to(edit list)
}
