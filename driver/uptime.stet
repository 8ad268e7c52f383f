// How long a session has been online, and how long it has been silent. It also times a standby.
//
// A session can outlive a fade or a fault. Both clocks stand still during one, since the audio
// couldn't be relied on to get through, and then carry on.

must not panic

// The first two times are moved later by each pause.
pub type Uptime {
  started: MonotonicTime = MonotonicTime.distant_past(),
  // When audio last came, or when the session opened if that's later.
  last_progress: MonotonicTime = MonotonicTime.distant_past(),
  paused_at: MonotonicTime? = none,
}

pub fn Uptime.new() -> Uptime { Uptime {} }

// Carries on from a pause, or else starts to time a new session.
pub fn Uptime.run(edit self, now: MonotonicTime) {
  self = match @paused_at {
    none => Uptime { started: now, last_progress: now }
    some(paused_at) => Uptime {
      started: @started + (now - paused_at),
      // Audio may have come during the pause.
      last_progress: min(@last_progress, paused_at) + (now - paused_at),
    }
  }
}

pub fn Uptime.pause(edit self, now: MonotonicTime) { @paused_at = now }

// The session is gone, so the next one doesn't carry on from it.
pub fn Uptime.end(edit self) { @paused_at = none }

pub fn Uptime.note_audio(edit self, now: MonotonicTime) { @last_progress = now }

pub fn Uptime.total(self, now: MonotonicTime) -> Duration { now - @started }

pub fn Uptime.until_last_audio(self) -> Duration { @last_progress - @started }

pub fn Uptime.silence(self, now: MonotonicTime) -> Duration { now - @last_progress }
