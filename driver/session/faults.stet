// The modem's own faults, and damage on its line.

part of session

// The parser has lost its place, and hears nothing until the modem is asked to sync.
pub fn Session.line_damaged(edit self, now: MonotonicTime) {
  if @needs_sync { return }
  @needs_sync = true
  if @is_awaiting_network() { @network.note_try_interrupted(now) }
  if @is_relying_on_modem() { @fault(:line_damaged, now) }
}

// While the connection is down and between checks, a modem that's booting or making noise does no
// harm, and isn't counted as faulty.
fn Session.is_relying_on_modem(self) -> Bool {
  @task is :send(_) | :await_reply or (@task is :check and @status is :hanging_up)
}

fn Session.fault(edit self, trouble: Trouble, now: MonotonicTime) {
  // These steps can take so long that unrelated line errors would add up to a remedy.
  is_excusable = trouble is :line_damaged and @status is :attaching | :opening | :hanging_up
  response = @modem.note_fault(now, is_excusable)
  @respond_to_fault(trouble, response, now)
}

fn Session.crashed(edit self, now: MonotonicTime) {
  response = @modem.note_crash(now)
  @respond_to_fault(:modem_restarted, response, now)
}

fn Session.session_error(edit self, now: MonotonicTime) {
  response = @modem.note_session_error(now)
  @respond_to_fault(:modem_error, response, now)
}

// Ends a check in which the modem itself failed. This is the only way to a remedy.
fn Session.respond_to_fault(edit self, trouble: Trouble, response: Response, now: MonotonicTime) {
  @go_down(trouble, now)
  match response {
    :retry_after(delay) => @schedule(:check, now + delay)
    :apply(:restart_command) => @schedule(:restart, now)
    :apply(:reset_pin) => @schedule(:hold_reset, now)
    :apply(:power_cycle) => @schedule(:cut_power, now)
  }
}
