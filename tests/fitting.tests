// Tests `fit_patch` as a user would call it.
import json
import reconcile { BadKey, Clash, Clashes, Damage, Patch, Step, apply, fit_patch, make_patch }
import ./helpers { Message, Song, differs, sent_patch, song, songs }

// This removes B, moves E to the front, inserts X after A, and updates C.
fn mixed_patch() -> Patch<Song, Text> { sent_patch("A B C D E", "E A X C1 D") }

fn fit(patch: Patch<Song, Text>, list: Str) -> List<Step<Song>> {
  fit_patch(songs(list), patch, item => item.key, differs)
}

fn patched(patch: Patch<Song, Text>, list: Str) -> List<Song> {
  var items = songs(list)
  apply(edit items, fit(patch, list))
  items
}

fn refusal(patch: Patch<Song, Text>, list: Str) -> Text? {
  _ = fit(patch, list) catch e {
    return match e {
      Damage(damage) => "damaged: {damage.name}"
      BadKey(bad_key) => "{bad_key}"
      Clashes(clashes) => clashes.all.map(clash => "{clash.key} {clash.reason.name}").join(", ")
    }
  }

  none
}

test "on its own list a patch gives the plan's steps, and after them it gives none" {
  expect fit(mixed_patch(), "A B C D E")
    == [:remove(1), :move(3, 0), :insert(2, song("X")), :update(3, song("C1"))]
  expect fit(mixed_patch(), "E A X C1 D") == []
}

test "edits that were made to the list meanwhile are kept" {
  expect fit(mixed_patch(), "Y A Z C D2 E2")
    == [:move(5, 0), :insert(3, song("X")), :update(5, song("C1"))]
  expect patched(mixed_patch(), "Y A Z C D2 E2") == songs("E2 Y A X Z C1 D2")
}

test "two devices that fit each other's patches may end in different orders" {
  expect patched(sent_patch("A", "A X"), "A Y") == songs("A X Y")
  expect patched(sent_patch("A", "A Y"), "A X") == songs("A Y X")
}

test "a patch's move undoes a move that was made at the device, with no clash" {
  patch = sent_patch("A B C D", "A C B D")
  expect fit(patch, "A B D C") == [:move(3, 1)]
  expect patched(patch, "A B D C") == songs("A C B D")
  expect refusal(patch, "A B D") == "C gone"
}

test "patches that arrive in the wrong order fit, and give a list that the sender never had" {
  (earlier, later) = (sent_patch("A", "A B"), sent_patch("A B", "A"))
  expect fit(later, "A") == []
  expect fit(earlier, "A") == [:insert(1, song("B"))]
  expect patched(sent_patch("A", "A C"), "A B") == songs("A C B")
}

test "the order of a patch's entries makes no difference" {
  patch = sent_patch("A B C D E F", "F X Y C1 D1 E")
  reversed = Patch<Song, Text> {
    removed: patch.removed.reversed(),
    updated: patch.updated.reversed(),
    placed: patch.placed.reversed(),
  }

  expect fit(each(patch, reversed), "A B C D E F") == [
    :remove(1),
    :remove(0),
    :move(3, 0),
    :insert(1, song("X")),
    :insert(2, song("Y")),
    :update(3, song("C1")),
    :update(4, song("D1")),
  ]
}

test "an inserted item that's there already takes its place" {
  expect fit(mixed_patch(), "X C1 E D A") is [:move(_, _), :move(_, _)]
  expect patched(mixed_patch(), "X C1 E D A") == songs("E C1 D A X")
}

test "the steps have the fewest moves, even if those aren't the patch's" {
  expect fit(sent_patch("A B C D E", "D E A B C"), "A D E") == [:move(0, 2)]
}

test "every clash is reported, in key order" {
  expect refusal(mixed_patch(), "X2 D C2 B2") == "B changed, C changed, E gone, X changed"
  expect refusal(mixed_patch(), "B D E") == "C gone, X no_place"
}

test "a key that's both moved and updated has one clash at most" {
  patch = sent_patch("A B C", "B C A1")
  expect refusal(patch, "B") == "A gone"
  expect refusal(patch, "A2 B") == "A changed"
  expect refusal(patch, each("A B", "A1 B")) == "A no_place"
}

test "an absent item is a place to follow if it's inserted, and not if it's moved" {
  expect refusal(sent_patch("A", "A X Y"), "") == "X no_place"
  expect refusal(sent_patch("A B C", "C X A B"), "A B") == "C gone, X no_place"
}

test "a bad key in the list is reported before any clash" {
  expect fit(mixed_patch(), "A B2 A") fails BadKey.duplicate(:old_list, 0, 2)

  patch = make_patch([1.0], [1.0, 2.0], n => n, (_, _) => false)
  expect fit_patch([3.0, 3.0, 0.0 / 0.0], patch, n => n, (_, _) => false) fails BadKey.unordered(
    :old_list,
    2,
  )
}

fn is_newer(a: Song, b: Song) -> Bool { b.contents > a.contents }

test "the test of change is given the earlier item first" {
  patch = make_patch(songs("A1 B1"), songs("A2"), item => item.key, is_newer)
  expect fit_patch(songs("A3 B"), patch, item => item.key, is_newer) == [:remove(1)]
  expect fit_patch(songs("A1 B2"), patch, item => item.key, is_newer) fails Clashes {
    all: [Clash { key: "B", reason: :changed }],
  }
}

fn is_far(a: Song, b: Song) -> Bool { (a.contents - b.contents).abs() > 5 }

// Makes a patch with a test that ignores small differences, and fits it to a list of just A.
fn fit_roughly(from: Str, to: Str) -> List<Step<Song>> {
  patch = make_patch(songs(from), songs(to), item => item.key, is_far)
  fit_patch(songs("A"), patch, item => item.key, is_far)
}

test "small differences that the test ignores add up to a clash, at a device that nobody edited" {
  expect fit_roughly("A", "A4") == []
  expect fit_roughly("A4", "A8") == []
  expect fit_roughly("A8", "") fails Clashes { all: [Clash { key: "A", reason: :changed }] }
}

data Track { id: Int, title: Text, plays: Int }

// Retitles a track that has 1 play, and fits that patch to a list where it has 50.
fn retitled_at_device(has_changed: fn(Track, Track) -> Bool) -> List<Track> {
  was = Track { id: 1, title: "Noon", plays: 1 }
  patch = make_patch([was], [Track { ..was, title: "Midday" }], track => track.id, has_changed)
  var tracks: List<Track> = [Track { ..was, plays: 50 }]
  apply(edit tracks, fit_patch(tracks, patch, track => track.id, has_changed))
  tracks
}

test "an update overwrites a change that the test ignores, and clashes with one that it sees" {
  expect retitled_at_device((a, b) => a.title != b.title)
    == [Track { id: 1, title: "Midday", plays: 1 }]
  expect retitled_at_device((a, b) => a.title != b.title or a.plays != b.plays) fails Clashes {
    all: [Clash { key: 1, reason: :changed }],
  }
}

test "a patch that was altered on the way is refused, whatever the list" {
  sent = json.encode(Message { patch: sent_patch("A", "A X Y") })
  (from, to, damage) = each(("A", "Y", "ring"), ("X", "A", "shared_place"), ("X", "Y", "ring"))
  altered = sent.replace("\"after\":\"{from}\"", "\"after\":\"{to}\"")
  expect refusal(json.decode<Message>(altered).patch, each("A", "A A")) == "damaged: {damage}"
}

test "clashes print readably" {
  patch = mixed_patch()
  message = { "{fit(patch, "B2 D E")}" } catch e { "{e}" }
  expect message
    == "the patch clashes with the list: item B has changed, item C is gone, item X has no place"
}

test "an item that the test says differs from itself is updated with itself, as in a plan" {
  patch = make_patch([1], [2], n => n, (_, _) => true)
  expect fit_patch([3], patch, n => n, (_, _) => true) == [:insert(0, 2), :update(1, 3)]
}

test "a patch clashes with its own list if it updates an item that differs from itself" {
  gains = [(1, 0.0 / 0.0), (2, 0.5)]
  patch = make_patch(gains, gains[..] + [(3, 0.5)], gain => gain.0, (a, b) => a != b)
  expect fit_patch(gains, patch, gain => gain.0, (a, b) => a != b) fails Clashes {
    all: [Clash { key: 1, reason: :changed }],
  }
}

type Id { number: Int }
Id is Ordered

test "a key needn't be printable" {
  patch = make_patch([1, 2], [2, 3], number => Id { number }, (_, _) => false)
  expect fit_patch([2], patch, number => Id { number }, (_, _) => false) == [:insert(1, 3)]
}

test "an item can be a borrow" {
  patch = make_patch<Str, Text>(["a", "b"], ["b", "c"], word => word, (a, b) => a != b)
  expect fit_patch(["b", "d"], patch, word => word, (a, b) => a != b) == [:insert(1, "c")]
}
