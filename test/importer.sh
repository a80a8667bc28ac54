#!/bin/sh
# Adds this package to a separate project, as a user would, and proves and runs programs there.
# That can fail while the package's own proofs pass, since an importer has to prove each
# `proved require` inside the package again, for its own types.
set -eu

. test/support/scratch_project.sh

# Prints README.md's code block that has the given language and number.
readme_block() {
  awk -v fence="\`\`\`$1" -v wanted="$2" \
    '$0 == fence { inside = ++seen == wanted; next } /^```/ { inside = 0 } inside' \
    "$package/README.md"
}

# Proves and runs the program on standard input, which has to print the given text.
check_program() {
  cat > src/main.stet
  stet prove
  stet run src/main.stet > "$scratch/printed"
  printf '%s\n' "$1" | diff - "$scratch/printed"
}

for example in 1 2 3; do
  readme_block stet $example | check_program "$(readme_block text $example)"
done

# This uses what the README's example doesn't: `plan_with`, items that can't be copied, a key that
# borrows, and the failures' types.
check_program "b c
items 0 and 1 of the new list have the same key" <<'END'
import lists/reconcile { BadKey }

unique type Widget { label: Text }

fn show(edit widgets: List<Widget>, old_labels: [Text], new_labels: [Text]) {
  steps = reconcile.plan_with(
    old_labels,
    new_labels,
    label => (label.size, label[..]),
    (_, _) => false,
    at => Widget { label: new_labels[at] },
  )

  reconcile.apply(edit widgets, steps)
  Console.print(widgets.map(widget => widget.label).join(" "))
}

fn main() {
  var widgets: List<Widget> = [Widget { label: "a" }, Widget { label: "b" }]
  show(edit widgets, ["a", "b"], ["b", "c"])
  show(edit widgets, ["b", "c"], ["d", "d"]) catch BadKey(bad_key) { Console.print("{bad_key}") }
}
END
