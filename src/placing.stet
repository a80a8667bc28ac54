// Puts keys in their places.
import ../reconcile { Place }
import ./chains
import ./key_list { KeyList }
import ./patch_model { has_no_ring, is_in_place, is_ring, keeps_order }
import ./sorting { are_usable }

// The list's first keys have these places, and the rest keep their order. A key that's placed after
// one that isn't in the list stays in order too. Returns none if the places can't all be met.
pub fn arrange<K: Ordered + Copy + Owned>(list: KeyList<K>, places: [Place<K>]) -> List<K>? {
  spec keys = list.keys

  require places.size <= list.keys.size
  claim if are_usable(places) { (result is not none) == has_no_ring(keys, places) }
  claim if result is some(arranged) {
    are_usable(arranged)
      and (every key in keys { arranged.has(key) })
      and (every key in arranged { keys.has(key) })
      and keeps_order(keys, keys[..places.size], arranged)
  }

  claim if result is some(arranged)
      and are_usable(places)
      and (every place in places {
        if place is :after(leader) { keys.has(leader) }
      }) {
    every at, place in places { is_in_place(arranged, keys[at], place) }
  }

  // A key at the front needs no leader, since it's listed before all those that have no place.
  leaders = List<Size?>.filled_by(list.keys.size, at => {
    if places.get(at) is some(:after(leader)) { list.find(leader) } else { none }
  })

  // A ring of places is a ring of leaders, so `line_up` refuses just those.
  prove every marks: List<Bool> {
    is_ring(keys, places, marks) == chains.is_ring(leaders, marks)
  }

  order = try chains.line_up(leaders)
  prove order.size == 0 or leaders[order[0]] is none
  order.map(at => list.keys[at])
}
