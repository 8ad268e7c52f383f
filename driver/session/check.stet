// The check, which asks about each stage from the bottom and sets up only what's missing. Each
// reply decides what comes next.

part of session

fn Session.first_command_of_check(self) -> Command {
  if @needs_sync { return :sync }
  if @link is :left { return :close }
  @network.teardown?.command else :ask_sim
}

pub fn Session.receive_reply(edit self, tag: Tag, reply: Reply, now: MonotonicTime) {
  if reply is :error { @exchange.note_error(tag) }
  command = @exchange.complete(tag) else return
  @note_network_news(command, reply)

  match (command, reply) {
    (:sync, :ok) => {
      @needs_sync = false
      if @link is :cut_off { @link = :closed }
      @schedule(:check, now)
    }
    (:close, :ok) => @session_is_closed(now)
    (:detach | :radio_off, :ok) => {
      if command is :radio_off {
        // A report that came ahead of this reply was made while the radio was still on.
        @forget_network()
        @network.note_radio_off()
      }

      @network.note_torn_down()
      @schedule(:check, now)
    }

    (:ask_sim, :sim(:ready)) | (:unlock(_), :ok) => {
      @lock.note_unlocked()
      @tries_left = none
      @schedule_command(:ask_network, now)
    }
    (:ask_sim, :sim(:locked(tries_left))) => @sim_is_locked(tries_left, now)
    (:ask_sim, :sim(:absent)) => {
      @tries_left = none
      @network.note_search_over()
      @wait(:no_sim, poll_interval, now)
    }
    (:unlock(_), :wrong_code) => {
      @lock.note_rejected()
      @schedule_command(:ask_sim, now)
    }

    (:ask_network, :network(:registered)) => {
      @network.note_search_over()
      @schedule_command(:ask_data, now)
    }
    (:ask_network, :network(:off)) => @schedule_command(:radio_on, now)
    (:ask_network, :network(:searching)) | (:radio_on, :ok) => @wait_for_network(:searching, now)
    (:ask_network, :network(:denied)) => @wait_for_network(:denied, now)

    (:ask_data, :attached(true)) | (:attach, :ok) if not @is_on_call() => {
      @network.note_attached()
      @end_check_at_data(now)
    }
    (:ask_data, :attached(true)) => {
      @network.note_attached()
      @schedule_command(:ask_session, now)
    }
    (:ask_data, :attached(false)) if @status is :standing_by => @lose_session(:detached, now)
    (:ask_data, :attached(false)) => {
      @network.note_data_missing(now)
      @set_up(:attach, :attaching, now)
    }
    (:attach, :ok) => {
      @network.note_attached()
      @set_up(:open, :opening, now)
    }
    (:attach, :failed) => @wait(:attach_failed, @network.note_attach_failed(), now)

    (:ask_session, :session_open(is_open)) if not @is_on_call() => {
      if is_open { @link = :left }
      @end_check_at_data(now)
    }
    (:ask_session, :session_open(false)) if @status is :online => @lose_session(:dropped, now)
    (:ask_session, :session_open(false)) => {
      @network.note_session_missing(now)
      @set_up(:open, :opening, now)
    }
    (:ask_session, :session_open(true)) | (:open, :ok) => @session_is_open(now)
    (:open, :failed) => @wait(:open_failed, @network.note_session_failed(), now)
    (:open, :refused) => @wait(:refused, @network.note_session_setback(), now)

    // ERROR, or a reply that doesn't fit its command.
    (:ask_session | :open, _) => @session_error(now)
    else => @fault(:modem_error, now)
  }
}

fn Session.sim_is_locked(edit self, tries_left: Tries, now: MonotonicTime) {
  @tries_left = tries_left
  @network.note_search_over()
  if @lock.code_to_try(tries_left) is some(code) {
    @change_status(:unlocking, now)
    @schedule_command(:unlock(code), now)
  } else if tries_left == 0 {
    @wait(:sim_blocked, poll_interval, now)
  } else {
    @wait(
      if @lock.standing is :rejected { :code_rejected } else { :code_needed },
      poll_interval,
      now,
    )
  }
}

// Sets up a missing stage, unless a lower one has to be taken down first.
fn Session.set_up(edit self, command: Command, status: Status, now: MonotonicTime) {
  @uptime.end()
  if @network.teardown is not none {
    @modem.note_healthy(now)
    return @schedule(:check, now)
  }

  @status = status
  @schedule_command(command, now)
}

fn Session.session_is_open(edit self, now: MonotonicTime) {
  if @status is not :online { @uptime.run(now) }
  @status = :online
  @has_been_online = true
  @link = :in_use
  @network.note_opened()
  @modem.note_healthy(now)
  @schedule(:send(:ask_session), now + poll_interval)
}

// Ends a check that has found the data service up, and mustn't go on to open a session.
fn Session.end_check_at_data(edit self, now: MonotonicTime) {
  @modem.note_healthy_below_session(now)
  if @link is :left { return @schedule(:check, now) }
  if @status is not :standing_by { @uptime.run(now) }
  @status = :standing_by
  @schedule(:send(:ask_sim), now + poll_interval)
}
