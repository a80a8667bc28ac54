#!/bin/sh
# Proves a separate program that says `must not panic`, which covers this package's code too. It has
# no `claim never panics`, since that would let the prover look deeper than the `must` line does.
# That takes minutes, so run it by hand, from the project's top, after you change the package.
set -eu

package=$PWD
scratch=$(mktemp -d)
trap 'rm -rf "$scratch"' EXIT

stet new "$scratch/app" tool empty
cd "$scratch/app"
stet add "$package" lists/reconcile

cat > src/main.stet <<'END'
must not panic

import lists/reconcile

data Song { id: Int, title: Text }

fn sync(edit playlist: List<Song>, wanted: [Song]) {
  steps = reconcile.plan(playlist, wanted, song => song.id, (a, b) => a.title != b.title)
  reconcile.apply(edit playlist, steps)
}

fn main() {
  var playlist = List<Song>()
  sync(edit playlist, [Song { id: 1, title: "Dawn" }])
}
END

stet prove --thorough
