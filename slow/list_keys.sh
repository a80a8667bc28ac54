#!/bin/sh
# Proves and runs separate programs whose keys are lists or arrays.
# That takes minutes, so run it by hand, from the project's top, after you change a proof.
#
# The first proof may stop with Stet's own message that its cache was cleared, as it once did in
# three runs of three. That isn't a fault in the package, and running that proof again passed.
set -eu

. test/support/scratch_project.sh

# Checks a strict program with keys of the given type, and the keys for rows 1, 1.2, 1.3 and 2.
check_keys() {
  cat > src/main.stet <<END
must not panic
must terminate

import lists/reconcile { Step }

type RowKey = $1

fn show(steps: [Step<RowKey>], new_key: RowKey) {
  for step in steps {
    match step {
      :remove(at) => Console.print("remove {at}")
      :insert(at, key) => Console.print("insert {if key == new_key { "1.3" } else { "?" }} at {at}")
      :update(at, _) => Console.print("update {at}")
      :move(from, to) => Console.print("move {from} to {to}")
    }
  }
}

fn main() {
  olds: List<RowKey> = [$2, $3, $5]
  news: List<RowKey> = [$5, $2, $4]
  show(reconcile.plan(olds, news, key => key, (_, _) => false), news[2])

  patch = reconcile.make_patch(olds, news, key => key, (_, _) => false)
  show(reconcile.fit_patch(olds, patch, key => key, (_, _) => false), news[2])
  show(reconcile.plan(olds, news, key => key, (_, _) => false, in_use: news[0]), news[2])

  repeated: List<RowKey> = [$2, $3, $2]
  _ = reconcile.plan(repeated, news, key => key, (_, _) => false) catch e { Console.print("{e}") }
}
END

  stet prove --thorough
  stet run src/main.stet > "$scratch/printed"
  diff - "$scratch/printed" <<'END'
remove 1
move 1 to 0
insert 1.3 at 2
remove 1
move 1 to 0
insert 1.3 at 2
remove 1
move 0 to 1
insert 1.3 at 2
items 0 and 2 of the old list have the same key
END
}

check_keys 'List<Int>' '[1]' '[1, 2]' '[1, 3]' '[2]'
check_keys 'List<Text>' '["1"]' '["1", "2"]' '["1", "3"]' '["2"]'
check_keys '[Int; 2]' '[1, 0]' '[1, 2]' '[1, 3]' '[2, 0]'

# These keys may be equal without being identical, and may not be equal to themselves.
check_keys '[F64; 2]' '[1.0, 0.0]' '[1.0, 2.0]' '[1.0, 3.0]' '[2.0, 0.0]'

# A program's own claim rests on the package's.
cat > src/main.stet <<'END'
import lists/reconcile

data Row { path: List<Int>, title: Text }

fn sync(edit rows: List<Row>, wanted: [Row]) {
  claim if succeeds { rows == wanted }

  steps = reconcile.plan(rows, wanted, row => row.path, (a, b) => a.title != b.title)
  reconcile.apply(edit rows, steps)
}

fn main() {
  var rows = List<Row>()
  sync(edit rows, [Row { path: [1, 2], title: "Dawn" }])
}
END

stet prove --thorough
