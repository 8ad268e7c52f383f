// Matches replies to commands. One command is awaited at a time, and no tag is ever used twice.

must only panic explicitly

import ./commands { Command }
import ./deadline { Deadline }
import ./messages { Tag }

// The data sheet promises an answer within a second. The rest is for audio that's ahead of it.
const local_timeout = 2s
pub const network_timeout = 30s

pub data Awaited { command: Command, deadline: Deadline }

// An OPEN that was dropped for CLOSE. Its outcome no longer matters, but ERROR still shows a fault.
pub data Overtaken { tag: Tag, deadline: MonotonicTime, got_error: Bool = false }

// The command that's awaited is always the one with the last tag.
pub type Exchange {
  pub readonly last_tag: Size = 0,
  pub readonly awaited: Awaited? = none,
  pub readonly overtaken: Overtaken? = none,
}
  claim if @overtaken is some(overtaken) { overtaken.tag + Int(@awaited is not none) <= @last_tag }

  // Once a command is over, it stays over.
  claim every method {
    every tag: Tag {
      if (old self).is_over(tag) { @is_over(tag) }
    }
  }

pub fn Exchange.new() -> Exchange { Exchange {} }

// Whether a command was sent with this tag, and has since been answered or given up on.
pub spec fn Exchange.is_over(self, tag: Int) -> Bool {
  (tag < @last_tag or (tag == @last_tag and @awaited is none)) and @overtaken?.tag != tag
}

// Starts to await a command, in place of any other, and returns the tag to send it with.
pub fn Exchange.start(edit self, command: Command, now: MonotonicTime) -> Tag {
  claim result == @last_tag and result > old @last_tag

  deadline = if waits_for_network(command) {
    Deadline.at(now + network_timeout)
  } else {
    Deadline { from_next_step: local_timeout }
  }

  @awaited = Awaited { command, deadline }
  @last_tag += 1
  @last_tag
}

// Returns the command that a reply with this tag completes, if it's still awaited.
pub fn Exchange.complete(edit self, tag: Tag) -> Command? {
  claim if (old self).is_over(tag) { result is none and identical(self, old self) }
  claim result == if tag == old @last_tag { old @awaited?.command } else { none }

  if tag != @last_tag { return none }
  @awaited.take()?.command
}

// Whether any reply could still matter.
pub fn Exchange.is_listening(self) -> Bool { @awaited is not none or @overtaken is not none }

// Call this at each step, so that the modem's time for the last step's command begins.
pub fn Exchange.begin_wait(edit self, now: MonotonicTime) {
  if edit @awaited is some(awaited) { awaited.deadline.begin_wait(now) }
}

// Gives up on the awaited command if its time has run out, and returns it.
pub fn Exchange.expire(edit self, now: MonotonicTime) -> Command? {
  claim if result is not none { @is_over(old @last_tag) }

  if @overtaken is some(overtaken) and now >= overtaken.deadline { @overtaken = none }
  if now < (try @awaited?.deadline.time()) { return none }

  // `take` would copy the deadline at each step, which is measurably slower.
  command = @awaited?.command
  @abandon()
  command
}

pub fn Exchange.abandon(edit self) { @awaited = none }

// Stops awaiting the command, but goes on listening for its ERROR until its deadline.
pub fn Exchange.overtake(edit self) {
  deadline = @awaited.take()?.deadline.time() else return
  @overtaken = Overtaken { tag: @last_tag, deadline }
}

pub fn Exchange.note_error(edit self, tag: Tag) {
  if edit @overtaken is some(overtaken) and overtaken.tag == tag { overtaken.got_error = true }
}

// Stops listening for the overtaken command, and returns whether it got ERROR.
pub fn Exchange.settle_overtaken(edit self) -> Bool { @overtaken.take()?.got_error == true }

// Whether the reply depends on coverage, so that its absence says nothing about the modem.
pub fn waits_for_network(command: Command) -> Bool { command is :attach | :open }
