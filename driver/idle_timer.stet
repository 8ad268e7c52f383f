// Decides when a box that has been left idle switches itself off. The whole rule is here.
//
// The count runs from the first step, or from the latest call or hang-up. It stands still while a
// call may just lack coverage. Once it has reached the limit, a box that's idle is switched off.

must only panic explicitly

import ./session { Request, Session }
import ./status { Status }

pub type IdleTimer {
  pub readonly limit: Duration?,
  pub readonly started: MonotonicTime? = none,
  pub readonly last_step: MonotonicTime? = none,
  // How long the count has stood still since it started.
  pub readonly paused: Duration = 0s,
}

pub fn IdleTimer.new(limit: Duration?) -> IdleTimer { IdleTimer { limit } }

// Call this at each hang-up and each accepted call.
pub fn IdleTimer.restart(edit self, now: MonotonicTime) {
  self = IdleTimer { limit: @limit, started: now, last_step: now }
}

// Counts the time up to a step, and returns whether to switch off. That time was spent in the
// status that the step `found`. The session has since been told of the step's bytes, so a box that
// they put online stays on.
pub inline fn IdleTimer.step(
  edit self,
  now: MonotonicTime,
  found: Status,
  session: Session,
) -> Bool {
  limit = @limit else return false
  if may_await_coverage(session.request, found) and @last_step is some(last) and now > last {
    @paused += now - last
  }

  started = @started else now
  (@started, @last_step) = (started, now)
  now - started - @paused >= limit and is_idle(session)
}

// A call that has dropped has to come back by itself, and poor coverage alone mustn't cut the
// power, so those are spared.
pub fn is_idle(session: Session) -> Bool {
  match session.request {
    :call => not session.has_been_online and not may_await_coverage(:call, session.status)
    :hang_up => true
    :switch_off(_) => false
  }
}

// Whether there's a call, and coverage could be all that it's waiting for. Damage on the line hides
// the status that it interrupted.
pub table may_await_coverage(request: Request, status: Status) -> Bool {
  :call | :attaching or :opening => true
  :call | :down(:searching | :attach_failed | :detached | :open_failed | :line_damaged) => true
  _     | _                      => false
}
