// What the running script has used so far.

import unix

// The processor time of all its threads. Unlike the clock, that doesn't depend on how many other
// scripts run beside it.
pub fn time_used() -> Duration {
  :ok(user, system, _) = Process.resource_usage() else panic("the time used isn't known")
  Duration.from_ms((user + system) / 1000)
}

// Panics if it has ever held `limit` bytes of memory.
pub fn check_peak_is_under(limit: Int) {
  :ok(_, _, peak) = Process.resource_usage() else panic("the peak memory isn't known")
  if peak >= limit {
    panic("it peaked at {peak >> 20} MiB, and has to stay under {limit >> 20}")
  }
}
