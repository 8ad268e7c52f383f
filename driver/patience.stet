// How long a slow network is given before a stage is taken down.
//
// If turning the radio off hasn't helped, the network may just be slow, and a teardown would undo
// what it's about to finish. So the network that's found next is given longer.

must not panic

import ./commands { Command }

// The longest that a steady network may take to attach or to open, and still get connected.
const slowest_network = 5m

// A step that gets no teardown until this time, however many of its tries fail.
pub data SparedStep { command: Command, until: MonotonicTime }

pub type Patience =
  | usual
  // The radio has been turned off, and no network has been found since.
  | promised
  // This network is the first since then. It holds the step that's being tried, if one is.
  | extended(SparedStep?)

pub fn Patience.for_next_network(self) -> Patience {
  if self is :promised { :extended(none) } else { :usual }
}

// Counting from the first try's deadline leaves the modem time to pass the news on.
pub fn Patience.note_trying(edit self, command: Command, deadline: MonotonicTime) {
  if self is :extended(step) and step?.command != command {
    self = :extended(SparedStep { command, until: deadline + slowest_network })
  }
}

// The step has worked or been canceled, so its next try is a first one.
pub fn Patience.note_step_over(edit self, command: Command) {
  if self is :extended(step) and step?.command == command { self = :extended(none) }
}

pub fn Patience.spares(self, command: Command, now: MonotonicTime) -> Bool {
  self is :extended(some(step)) and step.command == command and now < step.until
}
