// Decides when the unlock code may be sent. Three wrong tries block a SIM, far from anyone who
// could mend it.
//
// A rejection can be lost on the line, or forgotten when the box restarts, but the SIM's own count
// of tries can't. So a code is only sent while that count shows that it hasn't been rejected. The
// right code restores the count, so the rejected ones are also listed for the next run.

must not panic

import ./commands { Code }
import ./messages { Tries, full_tries }

// `in_doubt` means that the code was sent, and its outcome isn't known yet.
pub type Standing = usable | in_doubt | rejected

pub type CodeRefused = not_4_to_8_digits | already_rejected | still_trying_another | not_needed

CodeRefused is Shown {
  fn text(self) -> Text {
    match self {
      :not_4_to_8_digits => "an unlock code has to be 4 to 8 digits"
      :already_rejected => "the SIM has already rejected that code"
      :still_trying_another => "the SIM hasn't answered the last code yet"
      :not_needed => "the SIM doesn't need a code"
    }
  }
}

pub type SimLock {
  configured: Code?,
  // The last code that was entered, or else the configured one if no earlier run rejected it.
  pub readonly code: Code?,
  pub readonly standing: Standing = :usable,
  // The code is only sent to a SIM that has at least this many tries left.
  pub readonly tries_needed: Tries = full_tries,
  // Whether the SIM has been found unlocked, and hasn't been found locked since.
  pub readonly is_unlocked: Bool = false,
  earlier_rejected: List<Code> = [],
  // The configured code, if it's only known to be wrong because the SIM accepted another. It isn't
  // pushed onto the list, since a step mustn't allocate.
  superseded: Code? = none,
} where tries_needed > 0
  claim if @code is some(code) { not @earlier_rejected.has(code) and @superseded != code }
  claim @superseded is none or @superseded == @configured

  // A rejection is never forgotten.
  claim every method {
    every code: Code {
      if (old self).has_rejected(code) { @has_rejected(code) }
    }
  }

  // The count changes just when the list does.
  claim every method {
    (@rejected_count() == (old self).rejected_count())
      == (@rejected_codes() == (old self).rejected_codes())
  }

// `rejected` is the codes that were rejected in earlier runs.
pub fn SimLock.new(configured: Code?, take rejected: List<Code> = []) -> SimLock {
  if configured is some(code) and rejected.has(code) {
    SimLock { configured, code: none, standing: :rejected, earlier_rejected: rejected }
  } else {
    SimLock { configured, code: configured, earlier_rejected: rejected }
  }
}

pub fn SimLock.has_rejected(self, code: Code) -> Bool {
  @earlier_rejected.has(code) or @last_rejected() == code or @superseded == code
}

pub fn SimLock.rejected_codes(self) -> List<Code> {
  claim every code: Code { result.has(code) == @has_rejected(code) }
  claim result.size == @rejected_count()

  var codes = copy @earlier_rejected
  if @last_rejected() is some(code) { codes.push(code) }
  if @superseded is some(code) { codes.push(code) }
  codes
}

pub fn SimLock.rejected_count(self) -> Int {
  @earlier_rejected.size + Int(@last_rejected() is not none) + Int(@superseded is not none)
}

fn SimLock.last_rejected(self) -> Code? {
  if @standing is :rejected { @code } else { none }
}

// Takes the news that the SIM is locked, and returns the code to send, if one may be sent.
pub fn SimLock.code_to_try(edit self, tries_left: Tries) -> Code? {
  claim if result is some(code) { not @has_rejected(code) and tries_left > 0 }

  @is_unlocked = false
  if tries_left < @tries_needed {
    // If a try has been used up since the code was sent, it was rejected.
    @note_rejected()
    return none
  }

  if @standing is :rejected { return none }
  code = try @code
  @standing = :in_doubt
  @tries_needed = tries_left
  code
}

pub fn SimLock.note_unlocked(edit self) {
  @is_unlocked = true
  if @standing is not :in_doubt { return }
  @standing = :usable
  @tries_needed = full_tries
  if @configured is some(code) and @code != code and not @has_rejected(code) { @superseded = code }
}

pub fn SimLock.note_rejected(edit self) {
  if @standing is :in_doubt { @standing = :rejected }
}

// Takes a code that a person has entered, which may use even the SIM's last try.
pub fn SimLock.enter(edit self, code: Code) fails CodeRefused {
  claim fails == ((old self).has_rejected(code) or old @standing is :in_doubt or old @is_unlocked)

  if @has_rejected(code) { fail :already_rejected }
  if @standing is :in_doubt { fail :still_trying_another }
  if @is_unlocked { fail :not_needed }
  if @last_rejected() is some(rejected) { @earlier_rejected.push(rejected) }
  @code = code
  @standing = :usable
  @tries_needed = 1
}
