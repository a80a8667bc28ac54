// A music player sends the edits to a playlist to a speaker, which has the old one.

// These cover the package's code too, so proving the demo shows that its users can write them.
must not panic
must terminate

import json { Json }
import reconcile { Step }

data Song { id: Int, title: Text }
data Edits is Json { steps: List<Step<Song>> }

// This runs on the player.
fn edits_message(sent: [Song], wanted: [Song]) -> Text {
  steps = reconcile.plan(sent, wanted, song => song.id, (a, b) => a.title != b.title)
  json.encode(Edits { steps })
}

// This runs on the speaker.
fn receive(edit playlist: List<Song>, message: Str) {
  reconcile.apply(edit playlist, json.decode<Edits>(message).steps)
}

fn titles(playlist: [Song]) -> Text { playlist.map(song => song.title).join(", ") }

fn main() {
  var playlist: List<Song> = [
    Song { id: 1, title: "Dawn" },
    Song { id: 2, title: "Noon" },
    Song { id: 3, title: "Dusk" },
    Song { id: 4, title: "Night" },
  ]

  wanted = [
    Song { id: 3, title: "Dusk" },
    Song { id: 4, title: "Night (live)" },
    Song { id: 5, title: "Stars" },
    Song { id: 1, title: "Dawn" },
  ]

  message = edits_message(playlist, wanted)
  Console.print("The speaker has: {titles(playlist)}")
  Console.print("The player sends: {message}")
  receive(edit playlist, message)
  Console.print("The speaker has: {titles(playlist)}")
}
