// Tests what a patch records.
import json
import reconcile { Patch, Update, make_patch }
import ./helpers { Message, Song, sent_patch, song, songs }

test "a patch records each kind of edit, and names the places by key" {
  expect sent_patch("A B C D E", "E A X C1 D") == Patch<Song, Text> {
    removed: songs("B"),
    updated: [Update { was: song("C"), becomes: song("C1") }],
    placed: [:move("E", :front), :insert(song("X"), :after("A"))],
  }
}

test "a patch moves the items that the plan moves" {
  expect sent_patch("A B C D E", "D E A B C").placed
    == [:move("D", :front), :move("E", :after("D"))]
}

test "an item can be both moved and updated" {
  expect sent_patch("A B C", "B C A1") == Patch<Song, Text> {
    removed: [],
    updated: [Update { was: song("A"), becomes: song("A1") }],
    placed: [:move("A", :after("C"))],
  }
}

test "identical lists give an empty patch" {
  expect sent_patch("A B", "A B") == Patch<Song, Text> { removed: [], updated: [], placed: [] }
}

test "a patch's JSON names only what's edited" {
  expect json.encode(Message { patch: sent_patch("A B C D", "D A B C X") })
    == `{"patch":{"removed":[],"updated":[],"placed":[{"move":["D","front"]},`
      + `{"insert":[{"key":"X","contents":0},{"after":"C"}]}]}}`
}

test "bad keys are refused as they are in planning" {
  expect sent_patch("A", "B B") fails :duplicate(:new_list, 0, 1)
  expect sent_patch("A B A", "B B") fails :duplicate(:old_list, 0, 2)
  expect make_patch([1.0], [1.0, 0.0 / 0.0], n => n, (_, _) => false) fails :unordered(:new_list, 1)
}
