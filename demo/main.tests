import system { FakeLog, FakeStdout }

test "the speaker ends up with the player's playlist" {
  var stdout = FakeStdout.new()
  code = with Console = edit stdout, Log = FakeLog.new() { main() }
  expect code == 0
  printed = stdout.out.utf8_lossy()
  expect printed.lines()[2] == "The speaker has: Dusk, Night (live), Stars, Dawn"
  expect printed.ends_with("The speaker has: Rain, Night (live), Stars, Dawn\n")
}

test "a message with a bad index leaves the playlist alone" {
  var playlist: List<Song> = [Song { id: 1, title: "Dawn" }]
  expect receive(edit playlist, `{"steps":[{"remove":0},{"remove":0}]}`) fails reconcile.BadIndex {
    step: 1,
    size: 0,
  }

  expect receive(edit playlist, `{"steps":[{"remove":-1}]}`) fails json.Error { .. }
  expect playlist.size == 1
}
