// Writes steps, and works out the indexes that they'll have when they run.
import ../reconcile { Step }
import ./indexes { Indexes }
import ./model { Counts, History, advanced, all_fit, counts, fits, histories, size_after }

// Builds the new list from the front. Each old item waits where it is until it's removed or placed,
// and is named by its position in the old list.
//
// The methods' conditions are all plain `require`s, which are cheap to test. A `proved require`
// would have to be proved again by each program that imports this package.
pub type Writer<P> {
  pub readonly steps: List<Step<P>>,
  indexes: Indexes,  // These are only right for items that are waiting.
  next: Size,  // The index just after the item that was placed last.
  pub readonly passed: Size,  // Waiting items whose positions are below this are before `next`.
  pub readonly waiting: List<Bool>,  // Whether each old item is waiting.
  places: ProofOnly<List<Int>>,  // The index of each item that has been placed.
}
  claim @waiting.size == @indexes.count() and all_fit(@indexes.count(), @steps)
  claim @list().size == size_after(@indexes.count(), @steps)
  claim @list().size == @places.size + @waiting.count(waits => waits)
  // A step shifts the indexes at most twice.
  claim @indexes.drifts_at_most(2 * @steps.size)
  // The placed items are in order, and end at `next`.
  claim @next <= @list().size and @next == (@places.last() else -1) + 1
  claim (every place in @places { 0 <= place < @next }) and @places.sorted((a, b) => a <= b)
  // The waiting items are untouched and in order, and `indexes` knows where they are.
  claim every position, waits in @waiting {
    spec index = @indexes.at(position)

    if waits {
      0 <= index < @list().size
        and identical(@list()[index], History<P> { origin: position })
        and (index < @next) == (position < @passed)
        and (every place in @places { place != index })
        and every earlier in 0..position { not @waiting[earlier] or @indexes.at(earlier) < index }
    }
  }

pub fn Writer.new(old_size: Size) -> Writer<P> {
  claim result.waiting.size == old_size and every waits in result.waiting { waits }
  claim result.placed().size == 0 and result.steps.size == 0 and result.passed == 0

  Writer {
    steps: [],
    indexes: Indexes.new(old_size),
    next: 0,
    passed: 0,
    waiting: List.filled(old_size, true),
    places: proof_only([]),
  }
}

// Removes an old item. Removals come before any item is placed.
pub fn Writer.remove(edit self, position: Size) {
  require @waiting[position], @next == 0
  claim @waiting == (old @waiting).with_item_at(position, false) and @passed == old @passed
  claim @placed().size == 0
  claim counts(@steps) == Counts { ..counts(old @steps), removes: counts(old @steps).removes + 1 }
  claim never panics

  write_step(edit @steps, :remove(Size(@indexes.get(position))), proof_only(@indexes.count()))
  @indexes.shift_from(position, -1)
  @waiting[position] = false
}

// Places an old item by leaving it where it is. The waiting items that this passes have to move.
pub fn Writer.leave(edit self, position: Size) {
  require @waiting[position], position >= @passed
  claim @waiting == (old @waiting).with_item_at(position, false) and @passed == position + 1
  claim identical(@placed(), (old self).placed() + [History<P> { origin: position }])
  claim counts(@steps) == counts(old @steps)
  claim never panics

  @next = @indexes.get(position) + 1
  @passed = position + 1
  @waiting[position] = false
  @places = proof_only(@places + [@next - 1])
}

// Places an old item by moving it to just after the last one that was placed.
pub fn Writer.move(edit self, position: Size) {
  require @waiting[position]
  claim @waiting == (old @waiting).with_item_at(position, false) and @passed == old @passed
  claim identical(
    @placed(),
    (old self).placed() + [History<P> { origin: position, was_moved: true }],
  )
  claim counts(@steps) == Counts { ..counts(old @steps), moves: counts(old @steps).moves + 1 }
  claim never panics

  from = Size(@indexes.get(position))
  to: Size = if from < @next { @next - 1 } else { @next }
  write_step(edit @steps, :move(from, to), proof_only(@indexes.count()))
  @indexes.shift_from(position, -1)
  @indexes.shift_from(@passed, 1)
  @next = to + 1
  @waiting[position] = false
  @places = proof_only(@places.map(place => place - Int(place > from)) + [to])
}

// Places a new item just after the last one that was placed.
pub fn Writer.insert(edit self, take item: P) {
  claim @waiting == old @waiting and @passed == old @passed
  claim identical(@placed(), (old self).placed() + [History<P> { origin: none, carried: old item }])
  claim counts(@steps) == Counts { ..counts(old @steps), inserts: counts(old @steps).inserts + 1 }
  claim never panics

  write_step(edit @steps, :insert(@next, item), proof_only(@indexes.count()))
  @indexes.shift_from(@passed, 1)
  @places = proof_only(@places + [@next])
  @next += 1
}

// Updates the item that was placed last.
pub fn Writer.update_last(edit self, take item: P) {
  spec before = (old self).placed()
  spec last = before.size - 1

  require @next > 0
  claim @waiting == old @waiting and @passed == old @passed
  claim identical(
    @placed(),
    before.with_item_at(last, History { ..before[last], carried: old item }),
  )
  claim counts(@steps) == Counts { ..counts(old @steps), updates: counts(old @steps).updates + 1 }
  claim never panics

  write_step(edit @steps, :update(@next - 1, item), proof_only(@indexes.count()))
}

pub fn Writer.finish(take self) -> List<Step<P>> {
  claim identical(result, old @steps) and all_fit(old @waiting.size, result)
  claim if not (old @waiting).has(true) {
    identical(histories(old @waiting.size, result), (old self).placed())
      and size_after(old @waiting.size, result) == (old self).placed().size
  }

  proof if not @waiting.has(true) { fills_range(@places) }
  take @steps
}

fn write_step<P>(edit steps: List<Step<P>>, take step: Step<P>, old_size: ProofOnly<Size>) {
  claim identical(steps, old steps + [old step])
  claim identical(histories(old_size, steps), advanced(histories(old_size, old steps), old step))
  claim all_fit(old_size, steps)
    == (all_fit(old_size, old steps) and fits(size_after(old_size, old steps), old step))

  steps.push(step)
}

// The list that the steps so far would make.
spec fn Writer.list(self) -> [History<P>] { histories(@indexes.count(), @steps) }

// The items that have been placed, in order.
pub spec fn Writer.placed(self) -> [History<P>] { @places.map(place => @list()[place]) }

// If n numbers below n are in order, and none repeats, they count up from 0.
proof fn fills_range(places: [Int]) {
  require places.sorted((a, b) => a <= b), every place in places { 0 <= place < places.size }
  claim every at, place in places { place == at }

  if places.size > 0 { fills_range(places[..places.size - 1]) }
}
