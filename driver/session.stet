// Decides what to do next, from the modem's messages and the time. It never sees a byte.
//
// It acts on no belief about which stages are up, since a notice can be missed. After any setback
// it runs a check, which asks about each stage from the bottom, and sets up only what's missing. So
// the first connection and every later one take the same path.

must only panic explicitly

part session/check, session/signal, session/requests, session/switching_off

import ./commands { Code, Command }
import ./deadline { Deadline }
import ./exchange { Exchange }
import ./messages { Bars, Notice, Reply, Tag, Tries }
import ./modem_recovery { ModemRecovery, Response }
import ./network_recovery { NetworkRecovery }
import ./sim_lock { CodeRefused, SimLock }
import ./status { Stage, Status, Trouble }
import ./uptime { Uptime }

const power_off_time = 1s
const reset_time = 200ms

// The data sheet allows the first, and a new start is given the second.
const longest_boot = 3s
const boot_time = 4s

// How often to ask about what's up, or about something that the driver can only wait for.
const poll_interval = 5s

// Being online or standing by for this long starts the network's backoff afresh.
const steady_time = 30s

// The modem runs while it has power and isn't held in reset.
pub data Pins { power: Bool, reset: Bool }

pub type Order = send(Tag, Command) | set_pins(Pins)

// The next thing to do, once it's due.
pub type Task = cut_power | hold_reset | let_run | restart | check | send(Command) | await_reply

// The program's latest request. `switch_off` holds when it was made.
pub type Request = call | hang_up | switch_off(MonotonicTime)

// Whether a session may be open, or may yet open. One that's `left` has to be closed. One that's
// `cut_off` went with the power, but its audio may be on the line until the modem has next synced.
pub type Link = closed | in_use | left | cut_off

pub type Session {
  pub readonly status: Status = :starting,
  pub readonly request: Request = :call,
  // Whether the call that's wanted has ever been online.
  pub readonly has_been_online: Bool = false,
  pub readonly link: Link = :closed,
  // This is none unless the SIM was locked when it was last asked.
  pub readonly tries_left: Tries? = none,
  pub readonly signal: Bars? = none,
  // Whether the last news of the network was good. This tells a loss, which clears the signal, from
  // a search that's still going on, which doesn't.
  pub readonly has_network: Bool = false,
  // The modem may have been left in any state, with replies to another run's tags still to come.
  pub readonly task: Task = :cut_power,
  pub readonly due: Deadline = Deadline {},
  pub readonly needs_sync: Bool = true,
  pub readonly exchange: Exchange = Exchange.new(),
  pub readonly lock: SimLock,
  pub readonly modem: ModemRecovery = ModemRecovery.new(),
  pub readonly network: NetworkRecovery = NetworkRecovery.new(),
  audio_timeout: Duration?,
  uptime: Uptime = Uptime.new(),
}
  claim every pub method {
    if (old self).is_consistent() { @is_consistent() }
  }

// How a session's parts agree with each other between calls.
pub spec fn Session.is_consistent(self) -> Bool {
  (if @status is :online {
    @task is :send(_) | :await_reply and @request is :call and @link is :in_use
  })
    and (if @status is :standing_by {
      @task is :check | :send(_) | :await_reply and @request is not :call
    })
    and (if @link is :cut_off { @needs_sync })
    and (if @due.time() is none { @task is :check })
    and (if @status is :switched_off {
      @task is :let_run and @link is :cut_off and @signal is none
    })
    and (if @task is :send(command) { @may_send(command) })
    and (if @exchange.awaited is some(awaited) {
      @task is :await_reply and @may_send(awaited.command)
    })
}

pub spec fn Session.may_send(self, command: Command) -> Bool {
  if @status is :online { return command is :ask_session }
  if @link is :cut_off { return command is :sync }
  match command {
    :unlock(code) => @lock.code == code and @lock.standing is :in_doubt
    :open => @request is :call and (@link is :in_use or (@link is :closed and @task is :send(_)))
    :restart => false  // That's a task of its own.
    else => true
  }
}

pub fn Session.new(
  code: Code?,
  audio_timeout: Duration?,
  take rejected: List<Code> = [],
) -> Session {
  Session { lock: SimLock.new(code, rejected), audio_timeout }
}

// Notices timeouts, and returns the order that's due, if there is one. It's inline since most steps
// find nothing to do.
pub inline fn Session.advance(edit self, now: MonotonicTime) -> Order? {
  // What's awaited is what was sent, and only the network's timeout has begun.
  claim if result is some(:send(tag, command)) and command is not :restart {
    tag == @exchange.last_tag
      and @exchange.awaited is some(awaited)
      and awaited.command == command
      and (if awaited.deadline.time() is some(deadline) { deadline >= now + 30s })
  }

  // No command is awaited past its deadline.
  claim @exchange.is_over(old @exchange.last_tag)
    or (old @exchange.awaited is some(awaited)
      and if awaited.deadline.time() is some(deadline) { now < deadline })
    or (old @exchange.overtaken is some(overtaken)
      and overtaken.tag == old @exchange.last_tag
      and now < overtaken.deadline)

  // The last step's order has been carried out by now, so the modem's time for it begins.
  if @exchange.is_listening() {
    if @exchange.expire(now) is some(command) { @timed_out(command, now) }
    @exchange.begin_wait(now)
  }

  @due.begin_wait(now)
  if @has_stalled(now) { @lose_session(:stalled, now) }
  if @request is :switch_off(asked_at) { return @advance_switching_off(now - asked_at, now) }
  @do_task_if_due(now)
}

// An awaited reply is looked for here only to save its steps a call.
inline fn Session.do_task_if_due(edit self, now: MonotonicTime) -> Order? {
  if now < @due.earliest or @task is :await_reply { none } else { @do_task(now) }
}

fn Session.do_task(edit self, now: MonotonicTime) -> Order? {
  match @task {
    :cut_power => @cut_power(now)
    :hold_reset => {
      @forget_network()
      @schedule(:let_run, now + reset_time)
      :set_pins(Pins { power: true, reset: true })
    }
    :let_run => {
      @forget_network()  // A report may have been on its way when the modem was stopped.
      if @status is :switched_off { @status = :starting }
      @schedule_check_after_boot(now)
      :set_pins(Pins { power: true, reset: false })
    }
    :restart => {
      @forget_network()

      // There's no reply to await.
      tag = @exchange.start(:restart, now)
      @schedule_check_after_boot(now)
      :send(tag, :restart)
    }
    :check => @send(@first_command_of_check(), now)
    // CLOSE cuts into a check, unless that would put off a try to attach.
    :send(command) if @link is :left and command is not :attach => @send(:close, now)
    :send(command) => @send(command, now)
    :await_reply => none
  }
}

// Apart from what it says of the signal, a notice only brings a check forward. A check that's under
// way carries on, since its next question or step will run into the same loss.
pub fn Session.receive_notice(edit self, notice: Notice, now: MonotonicTime) {
  if @status is :switched_off { return }
  is_up = @status is :online | :standing_by
  match notice {
    :signal(bars) => @signal = bars
    :booted => {
      @forget_network()
      if @is_relying_on_modem() { @crashed(now) }
    }
    :network_up => {
      @network_is_up()
      if @task is :check and @status is :down(:searching | :denied) { @due.earliest = now }
    }
    :network_down => {
      @forget_network()
      if is_up or @is_awaiting_network() { @wait_for_network(:searching, now) }
    }
    :data_down => if is_up { @lose_session(:detached, now) }
    :session_down => if @status is :online { @lose_session(:dropped, now) }
  }
}

pub fn Session.heard_audio(edit self, now: MonotonicTime) {
  // Audio only ever ends a stall's own wait, and leaves alone whatever a fault has called for.
  claim identical(self, Session { ..old self, uptime: @uptime, network: @network, due: @due })
  claim @due == old @due
    or (@status is :down(:stalled) and @due == Deadline { ..old @due, earliest: now })

  @uptime.note_audio(now)
  if @network.teardown != :stall { return }
  @network.call_off_close()
  if @task is :check and @status is :down(:stalled) { @due.earliest = now }
}

// The parser has lost its place, and hears nothing until the modem is asked to sync.
pub fn Session.line_damaged(edit self, now: MonotonicTime) {
  if @needs_sync { return }
  @needs_sync = true
  if @is_awaiting_network() { @network.note_try_interrupted(now) }
  if @is_relying_on_modem() { @fault(:line_damaged, now) }
}

pub fn Session.enter_code(edit self, code: Code) fails CodeRefused { @lock.enter(code) }

fn Session.cut_power(edit self, now: MonotonicTime) -> Order {
  @forget_network()
  @schedule(:let_run, now + power_off_time)
  :set_pins(Pins { power: false, reset: false })
}

fn Session.wait_for_network(edit self, trouble: Trouble, now: MonotonicTime) {
  @network.note_unregistered(now)

  // A search that has run out is ended at once, since it could succeed during a wait.
  @wait(trouble, if @network.teardown == :long_search { 0s } else { poll_interval }, now)
}

// A modem can go on calling a session open long after its far end has gone.
fn Session.has_stalled(self, now: MonotonicTime) -> Bool {
  @status is :online and @audio_timeout is some(timeout) and @uptime.silence(now) >= timeout
}

fn Session.lose_session(edit self, trouble: Trouble, now: MonotonicTime) {
  @go_down(trouble, now)  // This comes first, since it may start the backoff afresh.
  @uptime.end()
  delay = match trouble {
    :stalled => @network.note_stall()
    :detached => @network.note_data_setback()
    else => @network.note_session_setback()
  }

  @wait(trouble, delay, now)
}

fn Session.is_awaiting_network(self) -> Bool {
  @exchange.awaited is some(awaited) and exchange.waits_for_network(awaited.command)
}

fn Session.timed_out(edit self, command: Command, now: MonotonicTime) {
  match command {
    :attach => @wait(:attach_failed, @network.note_attach_failed(), now)
    :open => @wait(:open_failed, @network.note_session_failed(), now)
    else => @fault(:modem_silent, now)
  }
}

// While the connection is down and between checks, a modem that's booting or making noise does no
// harm, and isn't counted as faulty.
fn Session.is_relying_on_modem(self) -> Bool {
  @task is :send(_) | :await_reply or (@task is :check and @status is :hanging_up)
}

// Ends a check that found trouble outside the modem.
fn Session.wait(edit self, trouble: Trouble, delay: Duration, now: MonotonicTime) {
  @go_down(trouble, now)
  @modem.note_healthy(now)
  @schedule(:check, now + delay)
}

fn Session.fault(edit self, trouble: Trouble, now: MonotonicTime) {
  // These steps can take so long that unrelated line errors would add up to a remedy.
  is_excusable = trouble is :line_damaged and @status is :attaching | :opening | :hanging_up
  response = @modem.note_fault(now, is_excusable)
  @respond_to_fault(trouble, response, now)
}

fn Session.crashed(edit self, now: MonotonicTime) {
  response = @modem.note_crash(now)
  @respond_to_fault(:modem_restarted, response, now)
}

fn Session.session_error(edit self, now: MonotonicTime) {
  response = @modem.note_session_error(now)
  @respond_to_fault(:modem_error, response, now)
}

// Ends a check in which the modem itself failed. This is the only way to a remedy.
fn Session.respond_to_fault(edit self, trouble: Trouble, response: Response, now: MonotonicTime) {
  @go_down(trouble, now)
  match response {
    :retry_after(delay) => @schedule(:check, now + delay)
    :apply(:restart_command) => @schedule(:restart, now)
    :apply(:reset_pin) => @schedule(:hold_reset, now)
    :apply(:power_cycle) => @schedule(:cut_power, now)
  }
}

fn Session.go_down(edit self, trouble: Trouble, now: MonotonicTime) {
  @change_status(:down(trouble), now)
}

fn Session.change_status(edit self, status: Status, now: MonotonicTime) {
  if @status is :online | :standing_by {
    needs_audio = @status is :online and @audio_timeout is not none
    worked = if needs_audio { @uptime.until_last_audio() } else { @uptime.total(now) }
    if worked >= steady_time { @network = NetworkRecovery.new() }
    @uptime.pause(now)
  }

  @status = status
}

fn Session.schedule_check_after_boot(edit self, now: MonotonicTime) {
  @schedule(:check, now + boot_time)
  @due.from_next_step = longest_boot
}

fn Session.schedule_command(edit self, command: Command, now: MonotonicTime) {
  @schedule(:send(command), now)
}

// Replaces the task, and stops awaiting any reply.
fn Session.schedule(edit self, task: Task, due: MonotonicTime) {
  @exchange.abandon()
  @task = task
  @due = Deadline.at(due)
}

fn Session.send(edit self, command: Command, now: MonotonicTime) -> Order {
  if command is :radio_off { @forget_network() }
  if command is :open { @link = :in_use }
  if command is :close { @network.note_close_sent() }
  if exchange.waits_for_network(command) {
    @modem.excuse_last_fault()
    @network.note_trying(command, now + exchange.network_timeout)
  }

  @task = :await_reply
  :send(@exchange.start(command, now), command)
}

fn Session.troubled_stage(self) -> Stage? {
  if @status is :down(trouble) { trouble.stage } else { none }
}
