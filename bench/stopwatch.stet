// Times work by the processor time that it uses. Scripts run side by side, so a wall clock would
// also count the time that one spends waiting for a core.

import unix { Process }

// `work` mustn't wait or use other cores, since that time isn't counted.
pub fn time_of<E>(work: fn() fails E) -> Duration fails E {
  start = Process.read_clock(:thread)
  work()
  (Process.read_clock(:thread) - start) / 1_000_000 * 1ms
}
