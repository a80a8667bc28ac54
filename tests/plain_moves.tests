// Slow, plain ways to find the fewest moves, which share nothing with the package's.
import ./helpers { Row }

// The fewest moves that take `start` to each of its orders, by trying every move breadth first.
// The item `fixed` is never moved.
pub fn distances_from(start: List<Int>, fixed: Int? = none) -> Map<List<Int>, Int> {
  var distances = Map.of_pairs([(start, 0)]), waiting = Deque<List<Int>>()
  waiting.push_back(start)
  while waiting.pop_front() is some(order) {
    for from in 0..order.size {
      if order[from] == fixed { continue }
      for to in 0..order.size {
        var moved = copy order
        moved.insert(to, moved.remove(from))
        if not distances.has(moved) {
          distances[moved] = distances[order] + 1
          waiting.push_back(moved)
        }
      }
    }
  }

  distances
}

// The length of a longest common subsequence, by the textbook table.
pub fn common_length(a: [Row], b: [Row]) -> Int {
  var lengths = List.filled(a.size + 1, List.filled(b.size + 1, 0))
  for i, x in a {
    for j, y in b {
      lengths[i + 1][j + 1] = if x.key == y.key {
        lengths[i][j] + 1
      } else {
        max(lengths[i][j + 1], lengths[i + 1][j])
      }
    }
  }

  lengths[a.size][b.size]
}

// Whether the id is in both lists, and no longest common subsequence has it.
pub fn has_to_move(old_rows: [Row], new_rows: [Row], id: Int) -> Bool {
  from = old_rows.find_where(row => row.key == id) else return false
  to = new_rows.find_where(row => row.key == id) else return false
  before = common_length(old_rows[..from], new_rows[..to])
  after = common_length(old_rows[from + 1..], new_rows[to + 1..])
  before + 1 + after < common_length(old_rows, new_rows)
}
