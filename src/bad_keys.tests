test "a refusal says where the key is" {
  expect "{BadKey.duplicate(:old_list, 0, 2)}" == "items 0 and 2 of the old list have the same key"
  expect "{BadKey.unordered(:new_list, 1)}"
    == "item 1 of the new list has a key that can't be ordered"
}
