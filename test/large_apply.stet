// Applies long plans to a million items, and prints how long each took. Shifting the list at every
// step would take many times the limit, for each of removals, inserts and moves.
import reconcile { BadIndex, Step }
import ./support/large { check_time, shuffled, size }

const time_limit = 10s

data Song { id: Int, title: Text, artist: Text }
unique type Widget { id: Int }

fn numbers(start: Int, end: Int) -> List<Int> { List.filled_by(end - start, at => start + at) }

fn timed_apply<T>(name: Str, edit list: List<T>, take steps: List<Step<T>>) {
  start = Clock.monotonic()
  reconcile.apply(edit list, steps)
  check_time(name, start, time_limit)
}

fn check<T: Equal>(name: Str, take list: List<T>, take steps: List<Step<T>>, expected: [T]) {
  timed_apply(name, edit list, steps)
  if list != expected { panic("the steps didn't give the expected list") }
}

fn check_plan(name: Str, old_ids: [Int], new_ids: [Int], step_count: Size) {
  steps = reconcile.plan(old_ids, new_ids, id => id, (_, _) => false)
  if steps.size != step_count { panic("the plan has {steps.size} steps") }
  check(name, copy old_ids, steps, new_ids)
}

// This plan has removals, inserts and moves together.
fn check_shuffle(ids: [Int]) {
  (olds, news) = (shuffled(ids[..size * 9 / 10], 3), shuffled(ids[size / 10..], 4))
  steps = reconcile.plan(olds, news, id => id, (_, _) => false)
  check("shuffled and partly replaced", olds, steps, news)
}

fn check_widgets(ids: [Int]) {
  wanted = ids.reversed()
  steps =
    reconcile.plan_with(ids, wanted, id => id, (_, _) => false, at => Widget { id: wanted[at] })
  var widgets = ids.map(id => Widget { id })
  timed_apply("reversed widgets", edit widgets, steps)
  if widgets.map(widget => widget.id) != wanted { panic("the widgets weren't reversed") }
}

fn check_songs(ids: [Int]) {
  songs = ids.map(id => Song { id, title: "Track {id}", artist: "Artist {id}" })
  mixed = shuffled(songs, 1)
  steps = reconcile.plan(songs, mixed, song => song.id, (a, b) => a != b)
  check("shuffled songs", songs, steps, mixed)
}

// Each round brings in an item, changes it and moves it to the back, and drops the first.
fn mixed_steps() -> List<Step<Int>> {
  var steps = List<Step<Int>>()
  for round in 0..250_000 {
    steps.append([:insert(0, -1), :update(0, size + round), :move(0, size), :remove(0)])
  }

  steps
}

fn rotating_steps() -> List<Step<Int>> { List.filled(1_500_000, :move(0, size - 1)) }

fn check_refusal(ids: [Int]) {
  var list = copy ids, steps = rotating_steps(), refusal: BadIndex? = none
  steps.push(:remove(size))
  start = Clock.monotonic()
  reconcile.apply(edit list, steps) catch bad_index { refusal = bad_index }
  check_time("refused", start, time_limit)
  if refusal != BadIndex { step: 1_500_000, size } { panic("the last step wasn't reported") }
  if list != ids { panic("a refusal changed the list") }
}

fn check_short_calls(take list: List<Int>) {
  start = Clock.monotonic()
  for at in 0..100_000 {
    reconcile.apply(edit list, [:update(at, -1), :insert(size, 7), :remove(size)])
  }

  check_time("100,000 short calls", start, time_limit)
  if list != List.filled(100_000, -1) + numbers(100_000, size) {
    panic("the calls didn't give the expected list")
  }
}

fn main() {
  ids = numbers(0, size)
  check_plan("removals", ids, ids.filter(id => id % 2 == 0), 500_000)
  check_plan("inserts", ids[500_000..], ids, 500_000)
  check_plan("reversed", ids, ids.reversed(), 999_999)
  check_shuffle(ids)
  check_widgets(ids)
  check_songs(ids)
  check("rotated", ids, rotating_steps(), ids[500_000..] + ids[..500_000])
  check("mixed steps", ids, mixed_steps(), numbers(250_000, 1_250_000))
  check_refusal(ids)
  check_short_calls(ids)
}
