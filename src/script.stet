// Writes the steps for two lists whose items have been matched, and works out each step's indexes.
import ../reconcile { Step }
import ./increasing
import ./indexes { Indexes }

// `sources` has the old position of each new item, or none if it has to be inserted. `has_changed`
// is given an old position and a new one, and `carry` is given a new one.
pub fn write<P>(
  old_size: Size,
  sources: [Size?],
  has_changed: fn(Size, Size) -> Bool,
  carry: fn(Size) -> P,
) -> List<Step<P>> {
  from carry

  is_kept = mark_kept(old_size, sources)
  stays = increasing.mark_longest(sources)
  var steps = List<Step<P>>(), indexes = Indexes.new(old_size)

  // Going backward, no removal changes the index of the next one.
  for position in reverse 0..old_size {
    if not is_kept[position] {
      steps.push(:remove(position))
      indexes.shift_from(position, -1)
    }
  }

  // Each new item that doesn't stay is put straight after the one before it, at the index `next`.
  // Old items that are waiting to move may be on either side of that: those whose positions are
  // below `passed` are before it, and the rest are after it.
  var next: Size = 0, passed: Size = 0
  for target, source in sources {
    if source is some(position) {
      index = Size(indexes.get(position))
      if stays[target] {
        (next, passed) = (index, position + 1)
      } else {
        if index < next { next -= 1 }
        steps.push(:move(index, next))
        indexes.shift_from(position, -1)
        indexes.shift_from(passed, 1)
      }

      if has_changed(position, target) { steps.push(:update(next, carry(target))) }
    } else {
      steps.push(:insert(next, carry(target)))
      indexes.shift_from(passed, 1)
    }

    next += 1
  }

  steps
}

// For each old position, whether its item is in the new list.
fn mark_kept(old_size: Size, sources: [Size?]) -> List<Bool> {
  var is_kept = List.filled(old_size, false)
  for source in sources {
    if source is some(position) { is_kept[position] = true }
  }

  is_kept
}
