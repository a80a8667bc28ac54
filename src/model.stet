// What steps mean. The claims are written in these terms, which are never compiled.
import ../reconcile { BadIndex, Step }

// Whether a step's indexes are valid for a list of this size.
pub spec fn fits<T>(size: Int, step: Step<T>) -> Bool {
  match step {
    :remove(at) | :update(at, _) => at < size
    :insert(at, _) => at <= size
    :move(from, to) => from < size and to < size
  }
}

pub spec fn size_after<T>(size: Int, steps: [Step<T>]) -> Int {
  size + counts(steps).inserts - counts(steps).removes
}

// Whether every index is valid at the moment when its step runs.
pub spec fn all_fit<T>(size: Int, steps: [Step<T>]) -> Bool {
  every at, step in steps { fits(size_after(size, steps[..at]), step) }
}

// Whether this names the first step that doesn't fit, and the size that the list would have had.
pub spec fn is_first_misfit<T>(size: Int, steps: [Step<T>], bad_index: BadIndex) -> Bool {
  bad_index.step < steps.size
    and all_fit(size, steps[..bad_index.step])
    and bad_index.size == size_after(size, steps[..bad_index.step])
    and not fits(bad_index.size, steps[bad_index.step])
}

pub spec fn inserted<T: Exact>(list: [T], at: Int, item: T) -> [T] {
  require 0 <= at <= list.size

  list[..at] + [item] + list[at..]
}

// The list that the steps make, leaving out any that don't fit.
pub spec fn applied<T>(start: [T], steps: [Step<T>]) -> [T] {
  step = steps.last() else return start
  list = applied(start, steps[..steps.size - 1])
  if not fits(list.size, step) { return list }
  match step {
    :remove(at) => list.without(at)
    :insert(at, item) => inserted(list, at, item)
    :update(at, item) => list.with_item_at(at, item)
    :move(from, to) => inserted(list.without(from), to, list[from])
  }
}

// What has happened to one item of a list, as a script has run.
pub spec data History<P> {
  origin: Size?,       // Its position in the old list, or none if it was inserted.
  carried: P? = none,  // What its last insert or update held.
  was_moved: Bool = false,
}

// The history of each item that the steps leave in a list of this size. This says which items were
// kept, which `applied` can't, since an item that's removed and inserted again looks the same.
pub spec fn histories<P>(size: Size, steps: [Step<P>]) -> [History<P>] {
  opaque

  step = steps.last() else return untouched<P>(size)
  advanced(histories(size, steps[..steps.size - 1]), step)
}

// The old position of each item that the steps leave, or none for one that they inserted.
pub spec fn origins<P>(size: Size, steps: [Step<P>]) -> [Size?] {
  histories(size, steps).map(item => item.origin)
}

// Whether the steps move the item that they leave at this position.
pub spec fn moves_item<P>(size: Size, steps: [Step<P>], at: Int) -> Bool {
  histories(size, steps).get(at) is some(item) and item.was_moved
}

pub spec fn untouched<P>(size: Size) -> [History<P>] {
  claim result.size == size
  claim every at in 0..size { identical(result[at], History<P> { origin: at }) }

  if size == 0 { [] } else { untouched<P>(size - 1) + [History<P> { origin: size - 1 }] }
}

pub spec fn advanced<P>(list: [History<P>], step: Step<P>) -> [History<P>] {
  if not fits(list.size, step) { return list }
  match step {
    :remove(at) => list.without(at)
    :insert(at, item) => inserted(list, at, History { origin: none, carried: item })
    :update(at, item) => list.with_item_at(at, History { ..list[at], carried: item })
    :move(from, to) => inserted(list.without(from), to, History { ..list[from], was_moved: true })
  }
}

pub spec data Counts { removes: Int = 0, inserts: Int = 0, updates: Int = 0, moves: Int = 0 }

pub spec fn counts<P>(steps: [Step<P>]) -> Counts {
  Counts {
    removes: steps.count(step => step is :remove(_)),
    inserts: steps.count(step => step is :insert(_, _)),
    updates: steps.count(step => step is :update(_, _)),
    moves: steps.count(step => step is :move(_, _)),
  }
}
