// The end of a wait.
//
// The step that returns an order may take any time, and the program only carries the order out
// afterward. So the modem's time to answer, or to start, can only begin at the next step.

must not panic

pub data Deadline {
  earliest: MonotonicTime = MonotonicTime.distant_past(),
  // How long the wait has to last from the next step, until that step has come.
  from_next_step: Duration? = none,
}

pub fn Deadline.at(time: MonotonicTime) -> Deadline { Deadline { earliest: time } }

// Call this at each step.
pub fn Deadline.begin_wait(edit self, now: MonotonicTime) {
  wait = @from_next_step else return
  @earliest = max(@earliest, now + wait)
  @from_next_step = none
}

// This is none until the wait has begun.
pub fn Deadline.time(self) -> MonotonicTime? {
  if @from_next_step is none { @earliest } else { none }
}
