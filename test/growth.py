#!/usr/bin/env python3
"""Checks that the work of each call grows as n log n, and how often keys are compared.

`stet eval --cost` counts work and not time, so the results are the same on a busy machine.
"""
import json
import math
import subprocess
import sys

HELPERS = """
import random
fn ids(n: Int) -> List<Int> { List.filled_by(n, id => id) }
fn shuffled(n: Int, seed: Int) -> List<Int> {
  var rng = random.new(seed), mixed = ids(n)
  rng.shuffle(edit mixed)
  mixed
}
fn texts(numbers: [Int], prefix: Int) -> List<Text> {
  numbers.map(number => "x".repeat(prefix) + number.zero_pad(6))
}
fn rounds(count: Int, steps: fn(Int) -> List<Step<Int>>) -> List<Step<Int>> {
  ids(count).flat_map(steps)
}
"""

# Each has the keys of an old list and a new one, of n items.
ARRANGEMENTS = {
    "identical": ("ids(n)", "ids(n)"),
    "reversed": ("ids(n)", "ids(n).reversed()"),
    "rotated": ("ids(n)", "ids(n).map(id => (id + n / 4) % n)"),
    "riffled": ("ids(n)", "ids(n).map(id => id / 2 + id % 2 * (n / 2))"),
    "neighbors swapped": ("ids(n)", "ids(n).map(id => id ^ 1)"),
    "shuffled": ("shuffled(n, 1)", "shuffled(n, 2)"),
    "half replaced": ("shuffled(n, 1)", "shuffled(n, 2).map(id => id + n / 2)"),
    "all replaced": ("shuffled(n, 1)", "shuffled(n, 2).map(id => id + n)"),
    "one duplicate": ("shuffled(n, 1)", "shuffled(n, 2).map(id => min(id, n - 2))"),
}

# Every shared item has changed, so it needs an update. The second call copies no text.
PLAN = "plan(olds, news, item => item, (_, _) => true).size catch _ { 0 }"
PLAN_IN_USE = "plan(olds, news, item => item, (_, _) => true, n / 2 + 1).size catch _ { 0 }"
PLAN_BORROWED = (
    "plan_with(olds, news, item => item[..], (_, _) => true, at => at).size catch _ { 0 }"
)

# Each has steps for a list of n items. Run in place, any of them would take quadratic work.
LONG_PLANS = {
    "removals": "rounds(n / 2, i => [:remove(n - 1 - 2 * i)])",
    "inserts": "rounds(n, i => [:insert(i, i)])",
    "reversing moves": "rounds(n - 1, i => [:move(n - 1, i)])",
    "rotating moves": "rounds(n * 3 / 2, _ => [:move(0, n - 1)])",
    "mixed": "rounds(n / 4, i => [:insert(0, -1), :update(0, i), :move(0, n), :remove(0)])",
}

# These shift nothing, so their work mustn't depend on n.
UNSHIFTING_PLANS = {
    "no steps": "List<Step<Int>>()",
    "updates": "rounds(200, i => [:update(i, -1)])",
    "a few edits at the end": "rounds(1, i => [:update(i, -1), :insert(n, 7), :remove(n)])",
    "many edits at the end": "rounds(200, i => [:update(i, -1), :insert(n, 7), :remove(n)])",
}

APPLY = "apply(edit olds, news); olds.size"

# The patch updates every shared item, since the new one is the old one plus a half.
PATCH = (
    "{ was = olds.map(id => F64(id)); wanted = news.map(id => F64(id) + 0.5); "
    "patch = make_patch(was, wanted, item => item.floor(), (a, b) => a != b); "
    "fit_patch(was, patch, item => item.floor(), (a, b) => a != b).size } catch BadKey(_) { 0 }"
)


def work_of(setups, action):
    """For each setup, returns the work that `action` does after it."""
    lines = [f"{setup}; {end}" for setup in setups for end in (action, "olds.size + news.size")]
    report = subprocess.run(
        ["stet", "eval", "reconcile.stet", "--cost", "--json", "--for", "5m"],
        input=HELPERS + "\n".join(lines), stdout=subprocess.PIPE, text=True,
    )
    work = []
    for line in json.loads(report.stdout)["lines"][-len(lines):]:
        if [case["ending"] for case in line["cases"]] != ["finished"]:
            sys.exit(f"This didn't finish: {line}")
        work.append(line["cases"][0]["work"])
    return [whole - setup for whole, setup in zip(work[::2], work[1::2])]


def number_lists(n):
    return [f"n = {n}; olds = {old}; news = {new}" for old, new in ARRANGEMENTS.values()]


def text_lists(n, prefix=0):
    return [
        f"n = {n}; olds = texts({old}, {prefix}); news = texts({new}, {prefix})"
        for old, new in ARRANGEMENTS.values()
    ]


def lists_with_steps(plans, n):
    # The list has room for one more item, and `news` holds the steps.
    return [
        f"n = {n}; var olds = ids(n + 1); olds.pop(); news = {steps}" for steps in plans.values()
    ]


def n_log_n(n):
    return n * math.log2(n)


def is_within(what, value, low, high):
    passed = low < value <= high
    print(f"{'ok' if passed else 'FAILED'}: {what}: {value:.2f}, with a limit of {high:.2f}")
    return passed


def check_growth(kind, lists, names=ARRANGEMENTS, action=PLAN, small=1 << 8, large=1 << 15):
    # By default, work of n gives 0.5, n log n gives 1, n log^2 n gives 1.9 and n^2 gives 68.
    small_work, large_work = work_of(lists(small), action), work_of(lists(large), action)
    for name, less, more in zip(names, small_work, large_work):
        growth = (more / n_log_n(large)) / (less / n_log_n(small))
        yield is_within(f"growth of work per n log n, {kind}, {name}", growth, 0, 1.2)


def work_on_prefix(lists, action):
    """Returns the work that 1,000 more bytes at the start of every key add to `action`."""
    return [b - a for a, b in zip(work_of(lists(1000), action), work_of(lists(2000), action))]


def check_comparisons():
    # A key can't count its own comparisons. But only a comparison reads a borrowed key, so the
    # work that a longer prefix adds is a multiple of what it adds to one `<`. An `==` costs less,
    # and counts as a fraction of one.
    n = 1 << 12
    [one] = work_on_prefix(lambda prefix: text_lists(2, prefix)[:1], "olds[0] < olds[1]")
    works = work_on_prefix(lambda prefix: text_lists(n, prefix), PLAN_BORROWED)
    for name, work in zip(ARRANGEMENTS, works):
        # That's a merge sort of each list, and a few passes over them.
        yield is_within(f"comparisons per item, {name}", work / one / n, 1, 2 * math.log2(n) + 6)


def check_applying():
    # A list of a few hundred items is edited in place, which is cheaper still, and so isn't a fair
    # start. Over these sizes, work of n^2 gives 12.
    return check_growth(
        "applying", lambda n: lists_with_steps(LONG_PLANS, n), LONG_PLANS, APPLY, 1 << 13, 1 << 17
    )


def check_unshifting():
    small_work, large_work = (
        work_of(lists_with_steps(UNSHIFTING_PLANS, n), APPLY) for n in (1 << 8, 1 << 15)
    )
    for name, less, more in zip(UNSHIFTING_PLANS, small_work, large_work):
        yield is_within(f"growth of work, applying, {name}", more / less, 0, 1)


results = [
    *check_growth("numbers", number_lists),
    *check_growth("texts", text_lists),
    *check_growth("with an item in use", number_lists, action=PLAN_IN_USE),
    *check_comparisons(),
    *check_applying(),
    *check_unshifting(),
    *check_growth("making and fitting a patch", number_lists, action=PATCH),
]
sys.exit(0 if all(results) else 1)
