// A music player sends the edits to a playlist to a speaker, which has the old one. Then it sends a
// patch, which works even though the speaker's playlist has been edited meanwhile.

// These cover the package's code too, so proving the demo shows that its users can write them.
must not panic
must terminate

import json { Json }
import reconcile { Patch, Step }

data Song { id: Int, title: Text }
data Edits is Json { steps: List<Step<Song>> }
data PatchMessage is Json { patch: Patch<Song, Int> }

// This runs on the player.
fn edits_message(sent: [Song], wanted: [Song]) -> Text {
  steps = reconcile.plan(sent, wanted, song => song.id, (a, b) => a.title != b.title)
  json.encode(Edits { steps })
}

// This runs on the speaker.
fn receive(edit playlist: List<Song>, message: Str) {
  reconcile.apply(edit playlist, json.decode<Edits>(message).steps)
}

fn patch_message(sent: [Song], wanted: [Song]) -> Text {
  patch = reconcile.make_patch(sent, wanted, song => song.id, (a, b) => a.title != b.title)
  json.encode(PatchMessage { patch })
}

fn receive_patch(edit playlist: List<Song>, message: Str) {
  patch = json.decode<PatchMessage>(message).patch
  steps = reconcile.fit_patch(playlist, patch, song => song.id, (a, b) => a.title != b.title)
  reconcile.apply(edit playlist, steps)
}

fn titles(playlist: [Song]) -> Text { playlist.map(song => song.title).join(", ") }

fn main() {
  var playlist: List<Song> = [
    Song { id: 1, title: "Dawn" },
    Song { id: 2, title: "Noon" },
    Song { id: 3, title: "Dusk" },
    Song { id: 4, title: "Night" },
  ]

  wanted = [
    Song { id: 3, title: "Dusk" },
    Song { id: 4, title: "Night (live)" },
    Song { id: 5, title: "Stars" },
    Song { id: 1, title: "Dawn" },
  ]

  message = edits_message(playlist, wanted)
  Console.print("The speaker has: {titles(playlist)}")
  Console.print("The player sends: {message}")
  receive(edit playlist, message)
  Console.print("The speaker has: {titles(playlist)}")

  playlist.insert(0, Song { id: 6, title: "Rain" })
  patch = patch_message(wanted, wanted[1..])
  Console.print("Someone adds Rain at the speaker, and the player sends: {patch}")
  receive_patch(edit playlist, patch)
  Console.print("The speaker has: {titles(playlist)}")
}
