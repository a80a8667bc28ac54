// Chooses which items are kept, and which of those stay put. Plans and patches both start from this
// choice, which is why a patch moves just the items that the plan does.
import ./increasing { costs_length, is_increasing, is_longest }
import ./matching { Pairing }

pub data Choice {
  is_kept: List<Bool>,  // For each old position, whether its item is in the new list.
  stays: List<Bool>,    // For each new position, whether its item is kept and isn't moved.
}

// `in_use` is the new position of an item that should stay, unless fewer items could stay then.
pub fn choose(pairing: Pairing, in_use: Size?) -> Choice {
  require if in_use is some(at) { at < pairing.sources.size }
  claim marks_kept(pairing, result.is_kept)
  claim result.is_kept.count(kept => not kept)
    == range_list(0, pairing.old_size).count(at => not pairing.sources.any(source => source == at))
  claim is_increasing(pairing.sources, result.stays) and is_longest(pairing.sources, result.stays)
  claim if in_use is some(at) {
    result.stays[at] or costs_length(pairing.sources, result.stays, at)
  }

  Choice {
    is_kept: mark_kept(pairing),
    stays: increasing.mark_longest_favoring(pairing.sources, in_use),
  }
}

fn mark_kept(pairing: Pairing) -> List<Bool> {
  claim marks_kept(pairing, result)

  var is_kept = List.filled(pairing.old_size, false)
  for done, source in pairing.sources {
    // Just the sources so far have been marked.
    invariant every position, was_seen in is_kept {
      was_seen == any at in 0..done { pairing.sources[at] == position }
    }

    if source is some(position) { is_kept[position] = true }
  }

  is_kept
}

pub spec fn marks_kept(pairing: Pairing, marks: [Bool]) -> Bool {
  marks.size == pairing.old_size and every position, is_kept in marks {
    is_kept == pairing.sources.any(source => source == position)
  }
}
