// What the programs here share: one way to check a rule, and one clock.

import unix { Process }

pub fn check(is_true: Bool, rule: Str) {
  if not is_true { panic("it should be true that {rule}") }
}

// Returns the processor time that the work uses. Scripts run side by side, so a wall clock would
// also count the time that one spends waiting for a core. `work` mustn't wait or use other cores,
// since that time isn't counted.
pub fn time_of<E>(work: fn() fails E) -> Duration fails E {
  start = Process.read_clock(:thread)
  work()
  (Process.read_clock(:thread) - start) / 1_000_000 * 1ms
}

// Prints that time, and returns it.
pub fn timed<E>(title: Str, work: fn() fails E) -> ignorable Duration fails E {
  taken = time_of(work)
  Console.print("{taken.ms()} ms: {title}")
  taken
}

pub fn timed_under<E>(title: Str, limit: Duration, work: fn() fails E) fails E {
  check(timed(title, work) < limit, "it takes under {limit}")
}
