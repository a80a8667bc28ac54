// Puts keys in their places.
import ../reconcile { Place }
import ./chains
import ./key_list { KeyList }

// The list's first keys have these places, and the rest keep their order. A key that's placed after
// one that isn't in the list stays in order too. Returns none if the places can't all be met.
pub fn arrange<K: Ordered + Copy + Owned>(list: KeyList<K>, places: [Place<K>]) -> List<K>? {
  // A key at the front needs no leader, since it's listed before all those that have no place.
  leaders = List<Size?>.filled_by(list.keys.size, at => {
    if places.get(at) is some(:after(leader)) { list.find(leader) } else { none }
  })

  order = try chains.line_up(leaders)
  order.map(at => list.keys[at])
}
