// What the running script has used so far.

import unix

// The processor time of all its threads. Unlike the clock, that doesn't depend on how many other
// scripts run beside it.
pub fn time_used() -> Duration {
  :ok(user, system, _) = Process.resource_usage() else panic("the time used isn't known")
  Duration.from_ms((user + system) / 1000)
}

// The most bytes of memory that it has held.
pub fn peak_memory() -> Int {
  :ok(_, _, peak) = Process.resource_usage() else panic("the peak memory isn't known")
  peak
}
