// Counts toward the idle limit, from the first step or the latest call or hang-up.

must not panic

pub type IdleTimer {
  pub readonly limit: Duration?,
  pub readonly started: MonotonicTime? = none,
  pub readonly last_tick: MonotonicTime? = none,
  // How long the count has stood still since it started.
  pub readonly paused: Duration = 0s,
}

pub fn IdleTimer.new(limit: Duration?) -> IdleTimer { IdleTimer { limit } }

pub fn IdleTimer.restart(edit self, now: MonotonicTime) {
  self = IdleTimer { limit: @limit, started: now, last_tick: now }
}

// Leaves the time since the last tick out of the count.
pub fn IdleTimer.stand_still(edit self, now: MonotonicTime) {
  if @last_tick is some(last) and now > last { @paused += now - last }
}

// Begins the count if nothing has yet, and returns whether it has reached the limit.
pub inline fn IdleTimer.tick(edit self, now: MonotonicTime) -> Bool {
  limit = @limit else return false
  started = @started else now
  (@started, @last_tick) = (started, now)
  now - started - @paused >= limit
}
