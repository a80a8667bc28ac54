// Writes the steps for two lists whose items have been matched.
import ../reconcile { Step }
import ./choice { Choice, choose }
import ./fewest_moves
import ./matching { Pairing }
import ./model { Counts, all_fit, counts, histories, moves_item, origins }
import ./writer { Writer }

// `has_changed` is given an old position and a new one, and `carry` is given a new one. `in_use` is
// the new position of an item that shouldn't move, unless that would cost extra moves.
pub fn write<P>(
  pairing: Pairing,
  has_changed: fn(Size, Size) -> Bool,
  carry: fn(Size) -> P,
  in_use: Size?,
) -> List<Step<P>> {
  spec old_size = pairing.old_size
  spec sources = pairing.sources

  from carry
  require if in_use is some(at) { at < pairing.sources.size }
  claim all_fit(old_size, result) and histories(old_size, result).size == sources.size
  claim every target, item in histories(old_size, result) {
    item.origin == sources[target]
      and if item.origin is some(position) and not has_changed(position, target) {
        item.carried is none
      } else {
        identical(item.carried, some(carry(target)))
      }
  }

  claim every other: List<Step<P>> {
    if origins(old_size, other) == sources { counts(result).moves <= counts(other).moves }
  }

  claim if in_use is some(at) and moves_item(old_size, result, at) {
    every other: List<Step<P>> {
      if origins(old_size, other) == sources and not moves_item(old_size, other, at) {
        counts(result).moves < counts(other).moves
      }
    }
  }

  // No step is wasted, as one that's undone by a later step would be.
  claim counts(result).inserts == sources.count(source => source is none)
  claim counts(result).removes
    == range_list(0, old_size).count(position => not sources.any(source => source == position))
  claim counts(result).updates
    == range_list(0, sources.size).count(at => sources[at] is some(from) and has_changed(from, at))

  claim if old_size == sources.size
      and (every at in 0..old_size { sources[at] == at and not has_changed(at, at) }) {
    result.size == 0
  } by {
    prove origins(old_size, List<Step<P>>()) == sources
    prove counts(result).moves == 0
    prove counts(result).inserts == 0
    prove counts(result).updates == 0
    prove counts(result).removes == 0
  }

  Choice { is_kept, stays } = choose(pairing, in_use)
  var writer = Writer<P>.new(pairing.old_size)

  // Removing from the back leaves fewer items to shift when the steps run.
  for position in reverse 0..pairing.old_size {
    invariant writer.waiting.size == old_size
    invariant writer.placed().size == 0 and writer.passed == 0
    invariant every at, waits in writer.waiting { waits == (at < position or is_kept[at]) }
    invariant counts(writer.steps)
      == Counts { removes: is_kept[position..].count(kept => not kept) }

    if not is_kept[position] { writer.remove(position) }
  }

  for target, source in pairing.sources {
    invariant writer.waiting.size == old_size
    invariant writer.placed().size == target
    invariant every at in target..sources.size {
      if sources[at] is some(position) {
        writer.waiting[position] and (not stays[at] or position >= writer.passed)
      }
    }

    invariant every position, waits in writer.waiting {
      not waits or any at in target..sources.size { sources[at] == position }
    }

    invariant every at, item in writer.placed() {
      item.origin == sources[at]
        and if item.origin is some(position) and not has_changed(position, at) {
          item.carried is none
        } else {
          identical(item.carried, some(carry(at)))
        }
    }

    invariant every at, item in writer.placed() {
      item.was_moved == (sources[at] is not none and not stays[at])
    }

    invariant counts(writer.steps).moves + stays[..target].count(mark => mark)
      == sources[..target].count(entry => entry is not none)
    invariant counts(writer.steps).inserts == sources[..target].count(entry => entry is none)
    invariant counts(writer.steps).removes == is_kept.count(kept => not kept)
    invariant counts(writer.steps).updates
      == range_list(0, target).count(at => sources[at] is some(from) and has_changed(from, at))

    if source is some(position) {
      if stays[target] { writer.leave(position) } else { writer.move(position) }
      if has_changed(position, target) { writer.update_last(carry(target)) }
    } else {
      writer.insert(carry(target))
    }
  }

  prove every other: List<Step<P>> {
    if origins(old_size, other) == sources { counts(writer.steps).moves <= counts(other).moves }
  } by {
    fewest_moves.needs_moves(old_size, other, sources, stays)
  }

  prove every other: List<Step<P>> {
    if origins(old_size, other) == sources
        and in_use is some(at)
        and sources[at] is not none
        and not stays[at]
        and not moves_item(old_size, other, at) {
      counts(writer.steps).moves < counts(other).moves
    }
  } by {
    fewest_moves.needs_moves(old_size, other, sources, stays)
  }

  writer.finish()
}
