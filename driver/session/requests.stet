// The program's requests, each of which leaves the station.

part of session

// Whether a station is wanted, and no other can be on the line. Audio is only played while it is.
pub fn Session.is_on_call(self) -> Bool { @request is :call and @link is :closed | :in_use }

// Calls a station other than the one that's wanted, if any is. The keeper knows which.
pub fn Session.call(edit self, now: MonotonicTime) {
  @leave_station(:call, now)
  if @status is :standing_by {
    @change_status(:opening, now)
    @uptime.end()
    @due.earliest = now  // The next check opens the session, so it's brought forward.
  }
}

pub fn Session.hang_up(edit self, now: MonotonicTime) {
  if @request is not :hang_up { @leave_station(:hang_up, now) }
}

pub fn Session.switch_off(edit self, now: MonotonicTime) {
  if @request is not :switch_off(_) { @leave_station(:switch_off(now), now) }
}

// Only what concerns the session is cut short, so that no request disturbs a lower stage's remedy.
fn Session.leave_station(edit self, request: Request, now: MonotonicTime) {
  @request = request
  @has_been_online = false
  if @link is :in_use { @link = :left }
  if @status is :online | :opening { @change_status(:hanging_up, now) }
  @uptime.end()
  @network.forget_station()

  // A question that has been asked isn't given up, since its silence may show a hung modem.
  match @task {
    :check if @troubled_stage() == :session => {}
    :send(:ask_session) => {}
    :send(:open) => @modem.note_healthy_below_session(now)
    :await_reply if @exchange.awaited?.command == :open => @exchange.overtake()
    else => return
  }

  @schedule(:check, now)
}

fn Session.session_is_closed(edit self, now: MonotonicTime) {
  @link = :closed
  @network.note_closed()
  has_open_erred = @exchange.settle_overtaken()

  // Nothing has gone wrong since the request, so this ends the check that it cut short. Otherwise
  // frequent calls would keep every check from ending, and unrelated faults would add up.
  if @status is :hanging_up {
    if has_open_erred { return @session_error(now) }
    @modem.note_healthy_below_session(now)
  }

  @schedule(:check, now)
}
