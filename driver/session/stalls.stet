// A session whose audio stops, and may come back.

part of session

// A modem can go on calling a session open long after its far end has gone.
fn Session.has_stalled(self, now: MonotonicTime) -> Bool {
  @status is :online and @audio_timeout is some(timeout) and @uptime.silence(now) >= timeout
}

pub fn Session.heard_audio(edit self, now: MonotonicTime) {
  // Audio only ever ends a stall's own wait, and leaves alone whatever a fault has called for.
  claim identical(self, Session { ..old self, uptime: @uptime, network: @network, due: @due })
  claim @due == old @due
    or (@status is :down(:stalled) and @due == Deadline { ..old @due, earliest: now })

  @uptime.note_audio(now)
  if @network.teardown != :stall { return }
  @network.call_off_close()
  if @task is :check and @status is :down(:stalled) { @due.earliest = now }
}
