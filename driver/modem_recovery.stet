// Decides how long to wait after one of the modem's own faults, and when to restart it.
//
// The network's failures climb a ladder of their own, and nothing leads from that one to this.

must not panic

import ./backoff { Backoff }

const faults_per_remedy = 3

// A remedy has worked if the modem is still healthy this long afterward.
const probation = 5m

// A third crash within this time gets a remedy.
const crash_window = 5m

pub type Remedy = restart_command | reset_pin | power_cycle
pub type Response = retry_after(Duration) | apply(Remedy)

// An unexpected start, and the last remedy that wasn't known to have worked by then.
pub data Crash { at: MonotonicTime, after: Remedy? }

pub type ModemRecovery {
  // How many faults there have been in a row, since the last remedy.
  pub readonly faults: Int = 0,
  // How many of the latest faults were errors from a session's own commands. A check that stops
  // short of those commands can't show that they work, so this count outlasts it.
  pub readonly session_errors: Int = 0,
  // The last two crashes since the last remedy. A modem that has just started always gets through a
  // check, by finding no network yet, so these outlast that.
  pub readonly earlier_crash: Crash? = none,
  pub readonly latest_crash: Crash? = none,
  // The last remedy, unless it's known to have worked.
  pub readonly last_remedy: Remedy? = none,
  probation_ends: MonotonicTime = MonotonicTime.distant_past(),
  backoff: Backoff = Backoff.new(),
  // If the last fault can still be excused, this is the backoff from before it.
  pub readonly backoff_if_excused: Backoff? = none,
} where 0 <= faults < faults_per_remedy and 0 <= session_errors < faults_per_remedy
  claim @backoff_if_excused is none or @faults > 0

pub fn ModemRecovery.new() -> ModemRecovery { ModemRecovery {} }

pub fn ModemRecovery.note_fault(
  edit self,
  now: MonotonicTime,
  is_excusable: Bool = false,
) -> Response {
  claim (result is :apply(_)) == (old @faults == 2)
  claim if result is :apply(:reset_pin) { old @last_remedy == :restart_command }
  claim if result is :apply(:power_cycle) { old @last_remedy == :reset_pin }

  if @faults + 1 < faults_per_remedy {
    @faults += 1
    @backoff_if_excused = if is_excusable { @backoff } else { none }
    return :retry_after(@backoff.next())
  }

  @apply_remedy(now, after: @last_remedy)
}

pub fn ModemRecovery.note_crash(edit self, now: MonotonicTime) -> Response {
  // Slow crashes outlast a probation, and would otherwise never get further than a restart.
  if @earlier_crash is some(first) and now - first.at <= crash_window {
    return @apply_remedy(now, after: first.after)
  }

  @earlier_crash = @latest_crash
  @latest_crash = Crash { at: now, after: @last_remedy }
  @note_fault(now)
}

fn ModemRecovery.apply_remedy(edit self, now: MonotonicTime, after: Remedy?) -> Response {
  remedy: Remedy = match after {
    none | some(:power_cycle) => :restart_command
    some(:restart_command) => :reset_pin
    some(:reset_pin) => :power_cycle
  }

  @faults = 0
  @session_errors = 0
  @earlier_crash = none
  @latest_crash = none
  @backoff_if_excused = none
  @last_remedy = remedy
  @probation_ends = now + probation
  :apply(remedy)
}

pub fn ModemRecovery.note_session_error(edit self, now: MonotonicTime) -> Response {
  @faults = max(@faults, @session_errors)
  response = @note_fault(now)
  if response is :retry_after(_) { @session_errors += 1 }
  response
}

// Takes back the last fault, if it was excusable. Any earlier ones still count.
pub fn ModemRecovery.excuse_last_fault(edit self) {
  @backoff = @backoff_if_excused.take() else return
  @faults -= 1
}

// The modem has answered all that it was asked, whether or not the news was good.
pub fn ModemRecovery.note_healthy(edit self, now: MonotonicTime) {
  @session_errors = 0
  @note_healthy_below_session(now)
}

// The same, when a request has kept the check from seeing a session through.
pub fn ModemRecovery.note_healthy_below_session(edit self, now: MonotonicTime) {
  @faults = 0
  @backoff = Backoff.new()
  @backoff_if_excused = none

  // A restart can hide a fault until the modem has registered again. Without a probation, such a
  // modem would be restarted forever, and never reset.
  if now >= @probation_ends { @last_remedy = none }
}
