// What steps mean. The claims are written in these terms, which are never compiled.
import ../reconcile { Step }

// Whether a step's indexes are valid for a list of this size.
pub spec fn fits<T>(size: Int, step: Step<T>) -> Bool {
  match step {
    :remove(at) | :update(at, _) => at < size
    :insert(at, _) => at <= size
    :move(from, to) => from < size and to < size
  }
}

pub spec fn size_after<T>(size: Int, steps: [Step<T>]) -> Int {
  size + steps.count(step => step is :insert(_, _)) - steps.count(step => step is :remove(_))
}

// Whether every index is valid at the moment when its step runs.
pub spec fn all_fit<T>(size: Int, steps: [Step<T>]) -> Bool {
  every at, step in steps { fits(size_after(size, steps[..at]), step) }
}

pub spec fn inserted<T: Exact>(list: [T], at: Int, item: T) -> [T] {
  require 0 <= at <= list.size

  list[..at] + [item] + list[at..]
}

// The list that the steps make, leaving out any that don't fit.
pub spec fn applied<T>(start: [T], steps: [Step<T>]) -> [T] {
  step = steps.last() else return start
  list = applied(start, steps[..steps.size - 1])
  if not fits(list.size, step) { return list }
  match step {
    :remove(at) => list.without(at)
    :insert(at, item) => inserted(list, at, item)
    :update(at, item) => list.with_item_at(at, item)
    :move(from, to) => inserted(list.without(from), to, list[from])
  }
}
