// How long to wait before trying again.

must not panic

// The first retry is immediate, because someone may be on the air.
table wait_after(setbacks: Int) -> Duration {
  0    => 0s
  1    => 1s
  2    => 2s
  3    => 4s
  4    => 8s
  5    => 16s
  else => 30s
}

// The count stops once the wait can get no longer.
const most_setbacks = 6

pub type Backoff { setbacks: Int = 0 } where 0 <= setbacks <= most_setbacks

pub fn Backoff.new() -> Backoff { Backoff {} }

// Counts a setback, and returns the wait that follows it. The setbacks of `along_with` lengthen
// that too.
pub fn Backoff.next(edit self, along_with: Backoff = Backoff {}) -> Duration {
  wait = wait_after(@setbacks + along_with.setbacks)
  @setbacks = min(@setbacks + 1, most_setbacks)
  wait
}
