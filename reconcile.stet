// Turns one keyed list into another, by removals, inserts, updates and the fewest possible moves.

pub module

// One edit to a list. Each index refers to the list as it stands when the step runs.
pub type Step<T> =
  | remove(Size)      // Takes out the item at this index.
  | insert(Size, T)   // Adds an item, which then has this index.
  | update(Size, T)   // Replaces the item at this index.
  | move(Size, Size)  // Takes out the item at the first index, and puts it back to have the second.

// The step at position `step` has an index outside the list, which would have had `size` items.
pub data BadIndex { step: Size, size: Size }

BadIndex is Shown {
  fn text(self) -> Text { "step {@step} has an index outside a list of size {@size}" }
}

// Runs the steps on a list, in order. Steps may come from elsewhere, so it checks them all first,
// and a failure leaves the list as it was.
pub fn apply<T>(edit list: List<T>, take steps: List<Step<T>>) fails BadIndex {
  check_indexes(list.size, steps)
  for step in take steps {
    match take step {
      :remove(at) => _ = list.remove(at)
      :insert(at, item) => list.insert(at, item)
      :update(at, item) => list[at] = item
      :move(from, to) => list.insert(to, list.remove(from))
    }
  }
}

fn check_indexes<T>(first_size: Size, steps: [Step<T>]) fails BadIndex {
  var size = first_size
  for position, step in steps {
    size = match step {
      :remove(at) if at < size => size - 1
      :insert(at, _) if at <= size => size + 1
      :update(at, _) if at < size => size
      :move(from, to) if from < size and to < size => size
      else => fail BadIndex { step: position, size }
    }
  }
}
