// Makes and fits patches for lists of a million items, and prints how long each took.
import json { Json }
import reconcile { Clashes, Damage, Patch, Step }
import ./support/large { check_time, shuffled, size }

const time_limit = 10s

// Shuffled keys miss the cache at most steps of a search. Quadratic time would need far longer.
const shuffled_time_limit = 60s

data Message is Json { patch: Patch<Int, Int> }

fn make(name: Str, old_ids: [Int], new_ids: [Int]) -> Patch<Int, Int> {
  start = Clock.monotonic()
  patch = reconcile.make_patch(old_ids, new_ids, id => id, (_, _) => false)
  check_time("making {name}", start, time_limit)
  patch
}

fn fit(
  name: Str,
  ids: [Int],
  patch: Patch<Int, Int>,
  limit: Duration = time_limit,
) -> List<Step<Int>> {
  start = Clock.monotonic()
  steps = reconcile.fit_patch(ids, patch, id => id, (_, _) => false) catch e {
    check_time("refusing {name}", start, limit)
    fail e
  }

  check_time("fitting {name}", start, limit)
  steps
}

fn check_inserts(ids: [Int]) {
  var list: List<Int> = [-1]
  steps = fit("a million inserts", list, make("a million inserts", [], ids))
  if steps != ids.map(id => Step.insert(Size(id), id)) { panic("the steps aren't the inserts") }
  reconcile.apply(edit list, steps)
  if list != ids + [-1] { panic("the inserts gave the wrong list") }
}

fn check_one_move(ids: [Int]) {
  sent = json.encode(Message { patch: make("one move", ids, [size - 1] + ids[..size - 1]) })
  if sent.size >= 500 { panic("the patch takes {sent.size} bytes") }
  steps = fit("one move", ids.map(id => id + size / 2), json.decode<Message>(sent).patch)
  if steps != [:move(499_999, 0)] { panic("the steps aren't the one move") }
}

fn check_shuffle(ids: [Int]) {
  (olds, news) = (shuffled(ids[..size * 9 / 10], 1), shuffled(ids[size / 10..], 2))
  steps = fit("a shuffle", olds, make("a shuffle", olds, news), shuffled_time_limit)
  if steps != reconcile.plan(olds, news, id => id, (_, _) => false) {
    panic("the steps aren't the plan's")
  }
}

// Moves each id to follow the next, and the last to follow `end`.
fn chain(ids: [Int], end: Int) -> Patch<Int, Int> {
  Patch {
    removed: [],
    updated: [],
    placed: ids.map(id => :move(id, :after(if id == size - 1 { end } else { id + 1 }))),
  }
}

fn check_ring(ids: [Int]) {
  _ = fit("a ring", ids, chain(ids, 0)) catch Damage(:ring) { return }
  panic("the ring wasn't refused")
}

fn check_clashes(ids: [Int]) {
  _ = fit("a million clashes", [], chain(ids, -1)) catch Clashes(clashes) {
    if clashes.all.map(clash => clash.key) == ids { return }
  }

  panic("the clashes weren't all reported")
}

fn main() {
  ids = List.filled_by(size, id => id)
  check_inserts(ids)
  check_one_move(ids)
  check_shuffle(ids)
  check_ring(ids)
  check_clashes(ids)
}
