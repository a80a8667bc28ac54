// Why no script can make do with fewer moves: the items that it never moves stay in their old
// order, so they're an increasing subsequence, and each other item that it keeps costs a move.
import ../reconcile { Step }
import ./increasing { costs_length, is_increasing, is_longest }
import ./model { History, counts, histories, moves_item, origins }

pub proof fn needs_moves<P>(size: Size, steps: [Step<P>], sources: [Size?], longest: [Bool]) {
  spec fewest = sources.count(source => source is not none) - longest.count(mark => mark)

  require origins(size, steps) == sources, is_longest(sources, longest)

  claim counts(steps).moves >= fewest

  // It takes more to leave alone an item that no longest subsequence has.
  claim every at, source in sources {
    if source is not none
        and costs_length(sources, longest, at)
        and not moves_item(size, steps, at) {
      counts(steps).moves > fewest
    }
  }

  items = histories(size, steps)
  unmoved_keep_order(size, steps)
  moved_cost_moves(size, steps)
  marks = items.map(item => is_unmoved(item))
  prove is_increasing(sources, marks)

  // No more items stay than the longest subsequence has.
  prove marks.count(mark => mark) <= longest.count(mark => mark)

  // The rest of the kept items have moved.
  prove items.count(item => item.origin is not none)
    == items.count(item => is_unmoved(item)) + items.count(item => is_moved(item))
}

spec fn is_unmoved<P>(item: History<P>) -> Bool { item.origin is not none and not item.was_moved }

spec fn is_moved<P>(item: History<P>) -> Bool { item.origin is not none and item.was_moved }

spec fn are_in_order<P>(first: History<P>, second: History<P>) -> Bool {
  first.was_moved
    or second.was_moved
    or if first.origin is some(a) and second.origin is some(b) { a < b }
}

proof fn unmoved_keep_order<P>(size: Size, steps: [Step<P>]) {
  spec items = histories(size, steps)

  decreases steps.size

  claim every j in 0..items.size {
    every i in 0..j { are_in_order(items[i], items[j]) }
  }

  if steps.size > 0 { unmoved_keep_order(size, steps[..steps.size - 1]) }
}

proof fn moved_cost_moves<P>(size: Size, steps: [Step<P>]) {
  decreases steps.size
  claim histories(size, steps).count(item => is_moved(item)) <= counts(steps).moves

  if steps.size > 0 { moved_cost_moves(size, steps[..steps.size - 1]) }
}
