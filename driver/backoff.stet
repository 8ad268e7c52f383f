// How long to wait before trying again.

must not panic

const shortest_backoff = 1s
const longest_backoff = 30s

// The first retry is immediate, because someone may be on the air.
pub type Backoff { delay: Duration = 0s } where 0s <= delay <= longest_backoff

pub fn Backoff.new() -> Backoff { Backoff {} }

pub fn Backoff.next(edit self) -> Duration {
  delay = @delay
  @delay = (delay * 2).clamp(shortest_backoff, longest_backoff)
  delay
}
