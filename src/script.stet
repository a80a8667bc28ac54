// Chooses the steps for two lists whose items have been matched.
import ../reconcile { Step }
import ./increasing
import ./writer { Writer }

// `sources` has the old position of each new item, or none if it has to be inserted. `has_changed`
// is given an old position and a new one, and `carry` is given a new one.
pub fn write<P>(
  old_size: Size,
  sources: [Size?],
  has_changed: fn(Size, Size) -> Bool,
  carry: fn(Size) -> P,
) -> List<Step<P>> {
  from carry

  is_kept = mark_kept(old_size, sources)
  stays = increasing.mark_longest(sources)
  var writer = Writer<P>.new(old_size)

  // Removing from the back leaves fewer items to shift when the steps run.
  for position in reverse 0..old_size {
    if not is_kept[position] { writer.remove(position) }
  }

  for target, source in sources {
    if source is some(position) {
      if stays[target] { writer.leave(position) } else { writer.move(position) }
      if has_changed(position, target) { writer.update_last(carry(target)) }
    } else {
      writer.insert(carry(target))
    }
  }

  writer.finish()
}

// For each old position, whether its item is in the new list.
fn mark_kept(old_size: Size, sources: [Size?]) -> List<Bool> {
  var is_kept = List.filled(old_size, false)
  for source in sources {
    if source is some(position) { is_kept[position] = true }
  }

  is_kept
}
