#!/bin/sh
# Proves and runs separate programs that say `must not panic`, and whose items have a cleanup.
set -eu

. test/support/scratch_project.sh

# Makes a strict program of the code on standard input. A widget's cleanup logs its number.
write_program() {
  cat > src/main.stet <<'END'
must not panic
must terminate

import lists/reconcile

unique type Widget { id: Int } cleanup release(id)

fn release(id: Int) { Log.line("{id}") }

END
  cat >> src/main.stet
}

write_program <<'END'
fn main() {
  var widgets = List<Widget>()
  reconcile.apply(edit widgets, [:insert(0, Widget { id: 1 })])
}
END

stet release
out/main 2> "$scratch/logged"
echo 1 | diff - "$scratch/logged"

# These steps run in the tree. The list's widgets are cleaned up in order as `edit_widgets` ends, so
# the log shows the list too.
write_program <<'END'
fn edit_widgets(ends_badly: Bool) {
  var widgets = List.filled_by(20_000, id => Widget { id })
  var steps = List<reconcile.Step<Widget>>.filled_by(10_000, _ => :remove(0))
  steps.push(:update(0, Widget { id: 20_000 }))
  steps.push(:move(0, 9999))
  if ends_badly { steps.push(:remove(10_000)) }

  reconcile.apply(edit widgets, steps) catch e { Log.line("step {e.step}, size {e.size}") }
  Log.line("the list has")
}

fn main() {
  edit_widgets(false)
  edit_widgets(true)
}
END

stet prove
stet run src/main.stet 2> "$scratch/logged"
{
  seq 0 10000
  echo "the list has"
  seq 10001 20000

  echo 20000
  echo "step 10002, size 10000"
  echo "the list has"
  seq 0 19999
} | diff - "$scratch/logged"

# The host closes a file, which is another kind of cleanup.
cat > src/main.stet <<'END'
must not panic

import io
import lists/reconcile

fn main() {
  var files: List<io.File> = [io.open("README.md")]
  reconcile.apply(edit files, [:remove(0)])
}
END

stet needs src/main.stet --fix
stet prove
