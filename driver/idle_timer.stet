// Counts toward the idle limit, from the first step or the latest call or hang-up.

must not panic

pub type IdleTimer { pub readonly limit: Duration?, pub readonly started: MonotonicTime? = none }

pub fn IdleTimer.new(limit: Duration?) -> IdleTimer { IdleTimer { limit } }

pub fn IdleTimer.start_once(edit self, now: MonotonicTime) {
  if @started is none { @started = now }
}

pub fn IdleTimer.restart(edit self, now: MonotonicTime) { @started = now }

pub fn IdleTimer.has_run_out(self, now: MonotonicTime) -> Bool {
  @limit is some(limit) and @started is some(started) and now - started >= limit
}
