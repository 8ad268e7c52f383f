// Decides what to do next, from the modem's messages and the time. It never sees a byte.
//
// It acts on no belief about which stages are up, since a notice can be missed. After any setback
// it runs a check, which asks about each stage from the bottom, and sets up only what's missing. So
// the first connection and every later one take the same path.
//
// This file has the state, and carries out the task that's due. The parts choose that task.

must only panic explicitly

part session/check, session/setbacks, session/stalls, session/faults, session/signal
part session/requests, session/switching_off

import ./commands { Code, Command }
import ./deadline { Deadline }
import ./exchange { Exchange }
import ./messages { Bars, Notice, Reply, Tag, Tries }
import ./modem_recovery { ModemRecovery, Response }
import ./network_recovery { NetworkRecovery }
import ./sim_lock { CodeRefused, SimLock }
import ./status { Stage, Status, Trouble }
import ./uptime { Uptime }

const power_off_time = 1s
const reset_time = 200ms

// The data sheet allows a start the first. It's given that from the next step, and the second from
// the step that ordered it.
const longest_boot = 3s
const boot_time = 4s

// How often to ask about what's up, or about something that the driver can only wait for.
const poll_interval = 5s

// Being online or standing by for this long starts the network's backoff afresh.
const steady_time = 30s

// The modem runs while it has power and isn't held in reset.
pub data Pins { power: Bool, reset: Bool }

pub type Order = send(Tag, Command) | set_pins(Pins)

// The next thing to do, once it's due.
pub type Task = cut_power | hold_reset | let_run | restart | check | send(Command) | await_reply

// The program's latest request. `switch_off` holds when it was made.
pub type Request = call | hang_up | switch_off(MonotonicTime)

// Whether a session may be open, or may yet open. One that's `left` has to be closed. One that's
// `cut_off` went with the power, but its audio may be on the line until the modem has next synced.
pub type Link = closed | in_use | left | cut_off

pub type Session {
  pub readonly status: Status = :starting,
  pub readonly request: Request = :call,
  // Whether the call that's wanted has ever been online.
  pub readonly has_been_online: Bool = false,
  pub readonly link: Link = :closed,
  // This is none unless the SIM was locked when it was last asked.
  pub readonly tries_left: Tries? = none,
  pub readonly signal: Bars? = none,
  // Whether the last news of the network was good. This tells a loss, which clears the signal, from
  // a search that's still going on, which doesn't.
  pub readonly has_network: Bool = false,
  // The modem may have been left in any state, with replies to another run's tags still to come.
  pub readonly task: Task = :cut_power,
  pub readonly due: Deadline = Deadline {},
  pub readonly needs_sync: Bool = true,
  pub readonly exchange: Exchange = Exchange.new(),
  pub readonly lock: SimLock,
  pub readonly modem: ModemRecovery = ModemRecovery.new(),
  pub readonly network: NetworkRecovery = NetworkRecovery.new(),
  audio_timeout: Duration?,
  uptime: Uptime = Uptime.new(),
}
  claim every pub method {
    if (old self).is_consistent() { @is_consistent() }
  }

// How a session's parts agree with each other between calls.
pub spec fn Session.is_consistent(self) -> Bool {
  (if @status is :online {
    @task is :send(_) | :await_reply and @request is :call and @link is :in_use
  })
    and (if @status is :standing_by {
      @task is :check | :send(_) | :await_reply and @request is not :call
    })
    and (if @link is :cut_off { @needs_sync })
    and (if @due.time() is none { @task is :check })
    and (if @status is :switched_off {
      @task is :let_run and @link is :cut_off and @signal is none
    })
    and (if @task is :send(command) { @may_send(command) })
    and (if @exchange.awaited is some(awaited) {
      @task is :await_reply and @may_send(awaited.command)
    })
}

pub spec fn Session.may_send(self, command: Command) -> Bool {
  if @status is :online { return command is :ask_session }
  if @link is :cut_off { return command is :sync }
  match command {
    :unlock(code) => @lock.code == code and @lock.standing is :in_doubt
    :open => @request is :call and (@link is :in_use or (@link is :closed and @task is :send(_)))
    :restart => false  // That's a task of its own.
    else => true
  }
}

pub fn Session.new(
  code: Code?,
  audio_timeout: Duration?,
  take rejected: List<Code> = [],
) -> Session {
  Session { lock: SimLock.new(code, rejected), audio_timeout }
}

pub fn Session.enter_code(edit self, code: Code) fails CodeRefused { @lock.enter(code) }

// Notices timeouts, and returns the order that's due, if there is one. It's inline since most steps
// find nothing to do.
pub inline fn Session.advance(edit self, now: MonotonicTime) -> Order? {
  // What's awaited is what was sent, and only the network's timeout has begun.
  claim if result is some(:send(tag, command)) and command is not :restart {
    tag == @exchange.last_tag
      and @exchange.awaited is some(awaited)
      and awaited.command == command
      and (if awaited.deadline.time() is some(deadline) { deadline >= now + 30s })
  }

  // No command is awaited past its deadline.
  claim @exchange.is_over(old @exchange.last_tag)
    or (old @exchange.awaited is some(awaited)
      and if awaited.deadline.time() is some(deadline) { now < deadline })
    or (old @exchange.overtaken is some(overtaken)
      and overtaken.tag == old @exchange.last_tag
      and now < overtaken.deadline)

  // The last step's order has been carried out by now, so the modem's time for it begins.
  if @exchange.is_listening() {
    if @exchange.expire(now) is some(command) { @timed_out(command, now) }
    @exchange.begin_wait(now)
  }

  if @task is :check { @due.begin_wait(now) }  // Only a check ever follows a start.
  if @has_stalled(now) { @lose_session(:stalled, now) }
  if @request is :switch_off(asked_at) { return @advance_switching_off(now - asked_at, now) }
  @do_task_if_due(now)
}

fn Session.timed_out(edit self, command: Command, now: MonotonicTime) {
  match command {
    :attach => @wait(:attach_failed, @network.note_attach_failed(), now)
    :open => @wait(:open_failed, @network.note_session_failed(), now)
    else => @fault(:modem_silent, now)
  }
}

// The second test only saves a call of `do_task` at each step that awaits a reply.
inline fn Session.do_task_if_due(edit self, now: MonotonicTime) -> Order? {
  if now < @due.earliest or @task is :await_reply { none } else { @do_task(now) }
}

fn Session.do_task(edit self, now: MonotonicTime) -> Order? {
  match @task {
    :cut_power => @cut_power(now)
    :hold_reset => {
      @forget_network()
      @schedule(:let_run, now + reset_time)
      :set_pins(Pins { power: true, reset: true })
    }
    :let_run => {
      @forget_network()  // A report may have been on its way when the modem was stopped.
      if @status is :switched_off { @status = :starting }
      @schedule_check_after_boot(now)
      :set_pins(Pins { power: true, reset: false })
    }
    :restart => {
      @forget_network()

      // There's no reply to await.
      tag = @exchange.start(:restart, now)
      @schedule_check_after_boot(now)
      :send(tag, :restart)
    }
    :check => @send(@first_command_of_check(), now)
    // CLOSE cuts into a check, unless that would put off a try to attach.
    :send(command) if @link is :left and command is not :attach => @send(:close, now)
    :send(command) => @send(command, now)
    :await_reply => none
  }
}

fn Session.send(edit self, command: Command, now: MonotonicTime) -> Order {
  if command is :radio_off { @forget_network() }
  if command is :open { @link = :in_use }
  if command is :close { @network.note_close_sent() }
  if exchange.waits_for_network(command) {
    @modem.excuse_last_fault()
    @network.note_trying(command, now + exchange.network_timeout)
  }

  @task = :await_reply
  :send(@exchange.start(command, now), command)
}

// Replaces the task, and stops awaiting any reply.
fn Session.schedule(edit self, task: Task, due: MonotonicTime) {
  @exchange.abandon()
  @task = task
  @due = Deadline.at(due)
}

fn Session.schedule_command(edit self, command: Command, now: MonotonicTime) {
  @schedule(:send(command), now)
}

fn Session.schedule_check_after_boot(edit self, now: MonotonicTime) {
  @schedule(:check, now + boot_time)
  @due.from_next_step = longest_boot
}

fn Session.cut_power(edit self, now: MonotonicTime) -> Order {
  @forget_network()
  @schedule(:let_run, now + power_off_time)
  :set_pins(Pins { power: false, reset: false })
}

fn Session.is_awaiting_network(self) -> Bool {
  @exchange.awaited is some(awaited) and exchange.waits_for_network(awaited.command)
}

fn Session.go_down(edit self, trouble: Trouble, now: MonotonicTime) {
  @change_status(:down(trouble), now)
}

fn Session.change_status(edit self, status: Status, now: MonotonicTime) {
  if @status is :online | :standing_by {
    needs_audio = @status is :online and @audio_timeout is not none
    worked = if needs_audio { @uptime.until_last_audio() } else { @uptime.total(now) }
    if worked >= steady_time { @network = NetworkRecovery.new() }
    @uptime.pause(now)
  }

  @status = status
}

fn Session.troubled_stage(self) -> Stage? {
  if @status is :down(trouble) { trouble.stage } else { none }
}
