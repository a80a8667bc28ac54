// Writes steps, and works out the indexes that they'll have when they run.
import ../reconcile { Step }
import ./indexes { Indexes }

// Builds the new list from the front. Each old item waits where it is until it's removed or placed,
// and is named by its position in the old list.
pub type Writer<P> {
  steps: List<Step<P>>,
  indexes: Indexes,  // These are only right for items that are waiting.
  next: Size,        // The index just after the item that was placed last.
  passed: Size,      // Waiting items whose positions are below this are before `next`.
}

pub fn Writer.new(old_size: Size) -> Writer<P> {
  Writer { steps: [], indexes: Indexes.new(old_size), next: 0, passed: 0 }
}

// Removes an old item. Removals come before any item is placed.
pub fn Writer.remove(edit self, position: Size) {
  @steps.push(:remove(Size(@indexes.get(position))))
  @indexes.shift_from(position, -1)
}

// Places an old item by leaving it where it is. The waiting items that this passes have to move.
pub fn Writer.leave(edit self, position: Size) {
  @next = @indexes.get(position) + 1
  @passed = position + 1
}

// Places an old item by moving it to just after the last one that was placed.
pub fn Writer.move(edit self, position: Size) {
  from = Size(@indexes.get(position))
  to: Size = if from < @next { @next - 1 } else { @next }
  @steps.push(:move(from, to))
  @indexes.shift_from(position, -1)
  @indexes.shift_from(@passed, 1)
  @next = to + 1
}

// Places a new item just after the last one that was placed.
pub fn Writer.insert(edit self, take item: P) {
  @steps.push(:insert(@next, item))
  @indexes.shift_from(@passed, 1)
  @next += 1
}

// Updates the item that was placed last.
pub fn Writer.update_last(edit self, take item: P) { @steps.push(:update(@next - 1, item)) }

pub fn Writer.finish(take self) -> List<Step<P>> { take @steps }
