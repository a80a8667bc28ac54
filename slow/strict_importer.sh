#!/bin/sh
# Proves a separate program that says `must not panic` and `must terminate`, which cover this
# package's code too. It has no `claim never panics`, since that would let the prover look deeper
# than the `must` line does.
# It reaches all that the package offers, with numbers, texts, floats, tuples and nested lists as
# keys, and with items that have a cleanup.
# That takes minutes, so run it by hand, from the project's top, after you change the package.
set -eu

. test/support/scratch_project.sh

cat > src/main.stet <<'END'
must not panic
must terminate

import lists/reconcile { BadIndex, BadKey }

data Item<K> { key: K, title: Text }
unique type Widget { label: Text } cleanup release(label)

fn release(label: Str) { Log.line("released {label}") }

fn sync<K: Ordered + Copy + Owned>(take key: K) {
  var items = List<Item<K>>()
  wanted = [Item { key, title: "Dawn" }]
  steps = reconcile.plan(items, wanted, item => item.key, (a, b) => a.title != b.title, key)
  reconcile.apply(edit items, steps)
}

fn patch<K: Ordered + Copy + Owned + Shown>(take key: K) {
  var items = List<Item<K>>()
  wanted = [Item { key, title: "Dawn" }]
  {
    made = reconcile.make_patch(items, wanted, item => item.key, (a, b) => a.title != b.title)
    steps = reconcile.fit_patch(items, made, item => item.key, (a, b) => a.title != b.title)
    reconcile.apply(edit items, steps)
  } catch e { Console.print("{e}") }
}

// The claims that call `key` or `has_changed` don't cover these closures, which have effects.
fn patch_with_log(ids: [Int]) {
  {
    made = reconcile.make_patch(ids, [2, 3], id => logged(id), (a, b) => logged(a) != b)
    _ = reconcile.fit_patch(ids, made, id => logged(id), (a, b) => logged(a) != b)
    _ = reconcile.plan(ids, [2, 3], id => logged(id), (a, b) => logged(a) != b, in_use: 2)
  } catch e { Console.print("{e}") }
}

fn logged(id: Int) -> Int {
  Log.line("looking at {id}")
  id
}

fn show(old_labels: [Text], new_labels: [Text]) {
  var widgets = old_labels.map(label => Widget { label })
  steps = reconcile.plan_with(
    old_labels,
    new_labels,
    label => (label.size, label[..]),
    (_, _) => false,
    at => Widget { label: new_labels[at] },
    in_use: (1, "b"),
  )

  reconcile.apply(edit widgets, steps)
}

fn main() {
  patch_with_log([1, 2])
  patch<Int>(1)
  patch<Text>("a")
  patch<F64>(1.5)
  patch<(Int, Text)>((1, "a"))
  patch<List<List<Text>>>([["a"]])
  {
    sync<Int>(1)
    sync<Text>("a")
    sync<F64>(1.5)
    show(["a", "b"], ["b", "c"])
  } catch e {
    match e {
      BadKey(bad_key) => Console.print("{bad_key}")
      BadIndex(bad_index) => Console.print("{bad_index}")
    }
  }
}
END

stet prove --thorough
