// Orders numbered items, some of which have to come straight after another.

// Returns the items in an order where each comes straight after its leader, and those with no
// leader are in ascending order. There's none if two share a leader, or the leaders form a ring.
pub fn line_up(leaders: [Size?]) -> List<Size>? {
  require every entry in leaders {
    if entry is some(leader) { leader < leaders.size }
  }

  var followers = List<Size?>.filled(leaders.size, none)
  for item, entry in leaders {
    if entry is some(leader) { followers[leader] = item }
  }

  // An item has only one leader, so a chain that starts with no leader can't run into a ring.
  var order = List<Size>()
  for first, leader in leaders {
    var next: Size? = if leader is none { first } else { none }
    while next is some(item) {
      order.push(item)
      next = followers[item]
    }
  }

  if order.size == leaders.size { order } else { none }
}
