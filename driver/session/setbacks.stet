// Trouble outside the modem: a stage that's lost, or that can't be set up. None of it leads to a
// restart.

part of session

// Apart from what it says of the signal, a notice only brings a check forward. A check that's under
// way carries on, since its next question or step will run into the same loss.
pub fn Session.receive_notice(edit self, notice: Notice, now: MonotonicTime) {
  if @status is :switched_off { return }
  is_up = @status is :online | :standing_by
  match notice {
    :signal(bars) => @signal = bars
    :booted => {
      @forget_network()
      if @is_relying_on_modem() { @crashed(now) }
    }
    :network_up => {
      @network_is_up()
      if @task is :check and @status is :down(:searching | :denied) { @due.earliest = now }
    }
    :network_down => {
      @forget_network()
      if is_up or @is_awaiting_network() { @wait_for_network(:searching, now) }
    }
    :data_down => if is_up { @lose_session(:detached, now) }
    :session_down => if @status is :online { @lose_session(:dropped, now) }
  }
}

fn Session.lose_session(edit self, trouble: Trouble, now: MonotonicTime) {
  @go_down(trouble, now)  // This comes first, since it may start the backoff afresh.
  @uptime.end()
  delay = match trouble {
    :stalled => @network.note_stall()
    :detached => @network.note_data_setback()
    else => @network.note_session_setback()
  }

  @wait(trouble, delay, now)
}

fn Session.wait_for_network(edit self, trouble: Trouble, now: MonotonicTime) {
  @network.note_unregistered(now)

  // A search that has run out is ended at once, since it could succeed during a wait.
  @wait(trouble, if @network.teardown == :long_search { 0s } else { poll_interval }, now)
}

// Ends a check that found trouble outside the modem.
fn Session.wait(edit self, trouble: Trouble, delay: Duration, now: MonotonicTime) {
  @go_down(trouble, now)
  @modem.note_healthy(now)
  @schedule(:check, now + delay)
}
