#!/bin/sh
# Proves a separate program whose own claims rest on this package's. It has to prove those again
# for its own types, by stricter rules than the package's own project does, and without proofs/.
# That takes minutes, so run it by hand, from the project's top, after you change a proof.
set -eu

. test/support/scratch_project.sh

cat > src/main.stet <<'END'
import lists/reconcile

data Song { id: Int, title: Text }

fn sync(edit playlist: List<Song>, wanted: [Song]) {
  claim if succeeds { playlist == wanted }
  claim never panics

  steps = reconcile.plan(playlist, wanted, song => song.id, (a, b) => a.title != b.title)
  reconcile.apply(edit playlist, steps)
}

fn main() {
  var playlist = List<Song>()
  sync(edit playlist, [Song { id: 1, title: "Dawn" }])
}
END

stet prove --thorough
