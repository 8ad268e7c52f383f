// Carries out a request to switch off, which closes the session if it can and then cuts the power.

part of session

// Switching off waits this long at most. That leaves a slow program a second to cut the power.
const closing_time = 4s

// Takes the place of the usual work while the request stands. `waited` is how long it has stood.
// It's inline since a box may stay off for many steps.
inline fn Session.advance_switching_off(edit self, waited: Duration, now: MonotonicTime) -> Order? {
  if @status is :switched_off { return none }
  if not @may_put_off_cut(waited) { return @power_down(now) }
  if @is_holding_up_close(waited) {
    // A check that had got as far as attaching mustn't leave earlier faults standing.
    if @status is :attaching { @modem.note_healthy_below_session(now) }
    @schedule(:check, now)
  }

  @do_task_if_due(now)
}

// Whether switching off should go on waiting, for CLOSE or for an answer that the record may need.
// A remedy that's due ends the wait.
fn Session.may_put_off_cut(self, waited: Duration) -> Bool {
  may_still_close = @link is :left and @task is :check | :send(_) | :await_reply
  waited < closing_time and (may_still_close or @exchange.awaited?.command is some(:unlock(_)))
}

// Whether switching off should drop the task for CLOSE. A modem that may be starting is given time
// to, since its silence would count against it if the program then changed its mind.
fn Session.is_holding_up_close(self, waited: Duration) -> Bool {
  match @task {
    :check => @troubled_stage() != :modem or waited >= longest_boot
    :send(_) => true
    else => @is_awaiting_network()
  }
}

// The modem's next start is left ready, and is held back for as long as the request stands.
fn Session.power_down(edit self, now: MonotonicTime) -> Order {
  @status = :switched_off
  @link = :cut_off
  @needs_sync = true
  _ = @exchange.settle_overtaken()
  @modem = ModemRecovery.new()
  @network = NetworkRecovery.new()
  @cut_power(now)
}
