// Ties a list's contents to its items' histories, so that a claim about one gives the other.
import ../reconcile { Step }
import ./model { applied, histories }

// An item is what the last insert or update gave it, or else what it was in the old list.
pub proof fn follow_histories<T>(start: [T], steps: [Step<T>]) {
  spec list = applied(start, steps)
  spec items = histories(start.size, steps)

  decreases steps.size

  claim list.size == items.size and every at, item in items {
    if item.carried is some(carried) {
      identical(list[at], carried)
    } else {
      item.origin is some(origin) and origin < start.size and identical(list[at], start[origin])
    }
  }

  if steps.size > 0 { follow_histories(start, steps[..steps.size - 1]) }
}
