// The items that the tests plan and patch, and the ways to make lists of them.
import json { Json }
import random
import reconcile { Patch, Step, apply, make_patch, plan }

pub data Item<K> { key: K, contents: Int = 0 }

// Songs are for cases that are written out, and rows are for those that are generated.
pub type Song = Item<Text>
pub type Row = Item<Int>

pub fn differs<K>(a: Item<K>, b: Item<K>) -> Bool { a.contents != b.contents }

// A letter is the key, and a digit after it is the contents, which are otherwise 0.
pub fn song(word: Str) -> Song { Song { key: word[..1], contents: word[1..].to_int() else 0 } }

pub fn songs(words: Str) -> List<Song> { words.words().map(song) }

pub fn rows_of(keys: [Int]) -> List<Row> { keys.map(key => Row { key }) }

// There are few of these, so that two generated lists share some.
pub type Id = Int where 0 <= it < 12

pub fn distinct_rows(entries: [(Id, Bool)]) -> List<Row> {
  Map.of(entries, ((key, is_edited)) => (key, Row { key, contents: Int(is_edited) })).values()
}

pub fn random_rows(edit rng: random.Rng) -> List<Row> {
  var rows = List.filled_by(200, key => Row { key, contents: rng.below(2) })
  rows.retain(_ => rng.below(5) > 0)
  for _ in 0..rng.below(150) { rows.swap(rng.below(rows.size), rng.below(rows.size)) }
  rows
}

// An item that can't be copied.
pub unique type Widget<K> { pub item: Item<K>, pub is_rebuilt: Bool = false }

pub fn widgets_of<K: Copy + Owned>(items: [Item<K>]) -> List<Widget<K>> {
  items.map(item => Widget { item })
}

pub fn plan_items<K: Ordered + Copy + Owned>(
  old_items: [Item<K>],
  new_items: [Item<K>],
  in_use: K? = none,
) -> List<Step<Item<K>>> {
  plan(old_items, new_items, item => item.key, differs, in_use)
}

pub fn plan_songs(from: Str, to: Str, in_use: Text? = none) -> List<Step<Song>> {
  plan_items(songs(from), songs(to), in_use)
}

// Plans, and runs the steps one at a time, checking that each is needed. Returns each move's key.
pub fn checked_moves<K: Ordered + Copy + Owned>(
  old_items: [Item<K>],
  new_items: [Item<K>],
  in_use: K? = none,
) -> List<K> {
  var items = copy old_items, moves = List<K>()
  for step in plan_items(old_items, new_items, in_use) {
    match step {
      :remove(at) => expect not new_items.any(item => item.key == items[at].key)
      :insert(_, added) => expect not old_items.any(item => item.key == added.key)
      :update(at, item) => expect items[at].key == item.key and differs(items[at], item)
      :move(from, _) => moves.push(items[from].key)
    }

    apply(edit items, [step])
  }

  expect items == new_items
  moves
}

pub data Message { patch: Patch<Song, Text> }
pub Message is Json

// The patch from one list to another, sent as JSON and read back.
pub fn sent_patch(from: Str, to: Str) -> Patch<Song, Text> {
  patch = make_patch(songs(from), songs(to), item => item.key, differs)
  json.decode<Message>(json.encode(Message { patch })).patch
}
