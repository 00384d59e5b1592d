// How often a running job is looked at. Slow looks are rarer, to leave the machine to the job.

pub data Pace { shortest_rest: Duration, longest_rest: Duration }

// How long to rest after a look that has just ended.
pub fn Pace.rest_after(self, began: MonotonicTime) -> Duration {
  min(max(@shortest_rest, (Clock.monotonic() - began) * 20), @longest_rest)
}
