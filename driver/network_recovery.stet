// Decides how long to wait after one of the network's failures, and when to take a stage down.
//
// This ladder ends with the radio. Only the modem's own faults climb the one that restarts it.

must not panic

import ./backoff { Backoff }
import ./commands { Command }
import ./patience { Patience }

const failures_per_teardown = 3

// A search that has found nothing for this long is started afresh.
const longest_search = 10m

// Why a stage is to be taken down, so that it's set up afresh. A request calls off the teardowns
// that the station was to blame for.
pub table Teardown             | command: Command | blames_station: Bool {
  stall                        | :close           | true
  // CLOSE has been sent for a stall, so it's too late for audio to call it off.
  unconfirmed_close            | :close           | true
  failed_sessions              | :detach          | true
  failed_sessions_after_detach | :radio_off       | true
  failed_attaching             | :radio_off       | false
  long_search                  | :radio_off       | false
}

// A count that stops once it calls for a teardown.
pub type Failures = Int where 0 <= it <= failures_per_teardown

// What has gone wrong with one stage. Its failures are evidence against the stage below, and only
// count on one network. Its backoff also counts drops and refusals, and outlasts the network.
pub data StageTroubles { failures: Failures = 0, backoff: Backoff = Backoff.new() }

fn StageTroubles.note_failure(edit self) { @failures = min(@failures + 1, failures_per_teardown) }

// A try to attach or open. If it's interrupted, it carries on when its command is sent again.
pub data Try { command: Command, deadline: MonotonicTime }

// When a stage keeps failing, the one below is taken down, since the modem may wrongly believe that
// it's up. That waits until a check has found the stage still missing, because a step that timed
// out may have succeeded since. Failures are no evidence against a stage that was set up after
// them.
pub type NetworkRecovery {
  // The two stages are counted apart, since a request forgets just the session's troubles.
  pub readonly data: StageTroubles = StageTroubles {},
  pub readonly session: StageTroubles = StageTroubles {},
  // Whether the last teardown for failed sessions was DETACH, so that the next is RADIO OFF.
  has_detached: Bool = false,

  // What's under way.
  pub readonly search_ends: MonotonicTime? = none,
  pub readonly current_try: Try? = none,
  patience: Patience = :usual,

  // This stays set until the modem has confirmed it, or a new network, audio or a request has made
  // it needless.
  pub readonly teardown: Teardown? = none,
}

pub fn NetworkRecovery.new() -> NetworkRecovery { NetworkRecovery {} }

// The search for a network.

pub fn NetworkRecovery.note_unregistered(edit self, now: MonotonicTime) {
  match @search_ends {
    none => @search_ends = now + longest_search
    some(ends) => if now >= ends { @teardown = :long_search }
  }
}

// The modem has registered, or has no SIM to search with.
pub fn NetworkRecovery.note_search_over(edit self) { @search_ends = none }

// The ladder begins again. A session can outlive a fade, so one that had stalled is still closed.
pub fn NetworkRecovery.note_new_network(edit self) {
  self = NetworkRecovery {
    data: StageTroubles { backoff: @data.backoff },
    session: StageTroubles { backoff: @session.backoff },
    patience: @patience.for_next_network(),
    teardown: if @teardown is some(:stall | :unconfirmed_close) { @teardown } else { none },
  }
}

// A try to attach or open.

pub fn NetworkRecovery.note_trying(edit self, command: Command, deadline: MonotonicTime) {
  if @current_try?.command != command { @current_try = Try { command, deadline } }
  @patience.note_trying(command, deadline)
}

// A command that keeps being interrupted never times out, so its try has to fail here. Failing it
// any sooner would let a noisy line take down a network that's only slow.
pub fn NetworkRecovery.note_try_interrupted(edit self, now: MonotonicTime) {
  current = @current_try else return
  if now < current.deadline { return }
  _ = if current.command is :attach { @note_attach_failed() } else { @note_session_failed() }
}

// The data service. Each setback returns how long to wait, which goes by those of both stages.

pub fn NetworkRecovery.note_data_setback(edit self) -> Duration {
  @current_try = none
  @data.backoff.next(along_with: @session.backoff)
}

pub fn NetworkRecovery.note_attach_failed(edit self) -> Duration {
  @data.note_failure()
  @note_data_setback()
}

pub fn NetworkRecovery.note_attached(edit self) {
  @data.failures = 0
  @patience.note_step_over(:attach)
}

pub fn NetworkRecovery.note_data_missing(edit self, now: MonotonicTime) {
  @session.failures = 0
  if @data.failures < failures_per_teardown or @patience.spares(:attach, now) { return }
  @data.failures = 0
  @teardown = :failed_attaching
}

// The session.

// A refusal or a drop is only a setback, since it doesn't put the lower stages in doubt.
pub fn NetworkRecovery.note_session_setback(edit self) -> Duration {
  @current_try = none
  @session.backoff.next(along_with: @data.backoff)
}

// A session has failed if it didn't open, or if it opened and carried nothing.
pub fn NetworkRecovery.note_session_failed(edit self) -> Duration {
  @session.note_failure()
  @note_session_setback()
}

// This one is still open, so it has to be closed too.
pub fn NetworkRecovery.note_stall(edit self) -> Duration {
  @teardown = :stall
  @note_session_failed()
}

// The last try has worked, even if it had timed out, so a teardown takes another failure. The
// earlier ones still count, since this session may carry nothing.
pub fn NetworkRecovery.note_opened(edit self) {
  @session.failures = min(@session.failures, failures_per_teardown - 1)
  @current_try = none
  @patience.note_step_over(:open)
}

pub fn NetworkRecovery.note_session_missing(edit self, now: MonotonicTime) {
  if @session.failures < failures_per_teardown or @patience.spares(:open, now) { return }
  @session.failures = 0
  @teardown = if @has_detached { :failed_sessions_after_detach } else { :failed_sessions }
  @has_detached = not @has_detached
}

// The troubles of a station that has been left say nothing of the next one.
pub fn NetworkRecovery.forget_station(edit self) {
  @session = StageTroubles {}
  @has_detached = false
  if @current_try?.command == :open { @current_try = none }
  @patience.note_step_over(:open)
  if @teardown?.blames_station == true { @teardown = none }
}

// A teardown that's due.

// The stalled session works after all. The stall still lengthens later waits.
pub fn NetworkRecovery.call_off_close(edit self) {
  @teardown = none
  @note_opened()
}

// CLOSE is also sent to leave a station, which is no part of any teardown.
pub fn NetworkRecovery.note_close_sent(edit self) {
  if @teardown == :stall { @teardown = :unconfirmed_close }
}

pub fn NetworkRecovery.note_closed(edit self) {
  if @teardown == :unconfirmed_close { @note_torn_down() }
}

pub fn NetworkRecovery.note_radio_off(edit self) { @patience = :promised }

pub fn NetworkRecovery.note_torn_down(edit self) {
  @teardown = none
  @search_ends = none
}
