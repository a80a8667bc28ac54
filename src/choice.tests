import ./matching

test "the shared items are kept, and the one in use stays if as many can stay with it" {
  pairing = matching.pair_keys("abcd".bytes, "baxd".bytes)
  is_kept: List<Bool> = [true, true, false, true]
  expect choose(pairing, none) == Choice { is_kept, stays: [false, true, false, true] }
  expect choose(pairing, 0) == Choice { is_kept, stays: [true, false, false, true] }
}
