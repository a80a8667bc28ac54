// What the tests on large lists share.
import random

pub const size = 1_000_000

// Prints how long the work that began at `start` took, and panics if that's over the limit.
pub fn check_time(name: Str, start: MonotonicTime, limit: Duration) {
  elapsed = Clock.monotonic() - start
  Console.print("{name}: {elapsed}")
  if elapsed > limit { panic("that took longer than {limit}") }
}

pub fn shuffled<T: Copy>(items: [T], seed: Int) -> List<T> {
  var rng = random.new(seed), mixed = copy items
  rng.shuffle(edit mixed)
  mixed
}
