// The laws of `<` and `==` on keys, for the proofs about sorting and finding them.
//
// The prover applies these laws to numbers by itself. For keys that are compared part by part, such
// as lists and arrays, it only finds them in a small proof. So a step that cites one may look
// needless here, and still be needed for a user's keys.

// This matters for keys that can be equal without being identical, as [0.0] and [-0.0] are.
pub proof fn equality_is_transitive<K: Equal>() {
  claim every a: K {
    every b: K { (a == b) == (b == a) }
  }

  claim every a: K {
    every b: K {
      every c: K {
        if a == b and b == c { a == c }
      }
    }
  }
}

// What a sort needs of `<`.
pub proof fn are_sortable<K: Ordered>(keys: [K]) {
  require every key in keys { key == key }
  claim is_strict_weak_order(keys, (a, b) => a < b)
  claim every a in keys {
    every b in keys { (a == b) == not (a < b or b < a) }
  }
}

// How the first of three keys that are in order compares with the last.
pub proof fn order_is_transitive<K: Ordered>(a: K, b: K, c: K) {
  require a == a, b == b, c == c, not b < a, not c < b
  claim (a < c) == (a < b or b < c)
  claim (a < c) == (a != b or b != c)
  claim (a == c) == (a == b and b == c)
}

pub proof fn less_is_unequal<K: Ordered>(a: K, b: K) {
  require a == a, b == b, a < b
  claim a != b
}

// Sorted keys have no duplicate if no two neighbors are equal.
pub proof fn increase_strictly<K: Ordered>(keys: [K]) {
  require every key in keys { key == key }
  require keys.sorted((a, b) => a < b), every at in 1..keys.size { keys[at] != keys[at - 1] }

  // Of two keys, the earlier is no greater than the one just before the later.
  claim every j in 0..keys.size {
    every i in 0..j { not keys[j] <= keys[i] }
  } by {
    order_is_transitive(keys[i], keys[j - 1], keys[j])
  }
}
