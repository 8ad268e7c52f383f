// Counts toward the idle limit, from the first step or the latest call or hang-up.

must not panic

pub type IdleTimer { pub readonly limit: Duration?, pub readonly started: MonotonicTime? = none }

pub fn IdleTimer.new(limit: Duration?) -> IdleTimer { IdleTimer { limit } }

pub fn IdleTimer.restart(edit self, now: MonotonicTime) { @started = now }

// Begins the count if nothing has yet, and returns whether it has reached the limit.
pub inline fn IdleTimer.tick(edit self, now: MonotonicTime) -> Bool {
  limit = @limit else return false
  started = @started else now
  @started = started
  now - started >= limit
}
