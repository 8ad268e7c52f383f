// Decides what to do next, from the modem's messages and the time. It never sees a byte.
//
// It acts on no belief about which stages are up, since a notice can be missed. After any setback
// it runs a check, which asks about each stage from the bottom, and sets up only what's missing. So
// the first connection and every later one take the same path.

must only panic explicitly

part session/switching_off

import ./commands { Code, Command }
import ./deadline { Deadline }
import ./exchange { Exchange }
import ./messages { Bars, Notice, Reply, Tag, Tries }
import ./modem_recovery { ModemRecovery, Response }
import ./network_recovery { NetworkRecovery }
import ./sim_lock { CodeRefused, SimLock }
import ./status { Stage, Status, Trouble }
import ./uptime { Uptime }

const power_off_time = 1s
const reset_time = 200ms

// The data sheet allows the first, and a new start is given the second.
const longest_boot = 3s
const boot_time = 4s

// How often to ask about what's up, or about something that the driver can only wait for.
const poll_interval = 5s

// Being online or standing by for this long starts the network's backoff afresh.
const steady_time = 30s

// The modem runs while it has power and isn't held in reset.
pub data Pins { power: Bool, reset: Bool }

pub type Order = send(Tag, Command) | set_pins(Pins)

// The next thing to do, once it's due.
pub type Task = cut_power | hold_reset | let_run | restart | check | send(Command) | await_reply

// The program's latest request. `switch_off` holds when it was made.
pub type Request = call | hang_up | switch_off(MonotonicTime)

// Whether a session may be open, or may yet open. One that's `left` has to be closed. One that's
// `cut_off` went with the power, but its audio may be on the line until the modem has next synced.
pub type Link = closed | in_use | left | cut_off

type NetworkNews = up | down | nothing

pub type Session {
  pub readonly status: Status = :starting,
  pub readonly request: Request = :call,
  // Whether the call that's wanted has ever been online.
  pub readonly has_been_online: Bool = false,
  pub readonly link: Link = :closed,
  // This is none unless the SIM was locked when it was last asked.
  pub readonly tries_left: Tries? = none,
  pub readonly signal: Bars? = none,
  // Whether the last news of the network was good. This tells a loss, which clears the signal, from
  // a search that's still going on, which doesn't.
  pub readonly has_network: Bool = false,
  // The modem may have been left in any state, with replies to another run's tags still to come.
  pub readonly task: Task = :cut_power,
  pub readonly due: Deadline = Deadline {},
  pub readonly needs_sync: Bool = true,
  pub readonly exchange: Exchange = Exchange.new(),
  pub readonly lock: SimLock,
  pub readonly modem: ModemRecovery = ModemRecovery.new(),
  pub readonly network: NetworkRecovery = NetworkRecovery.new(),
  audio_timeout: Duration?,
  uptime: Uptime = Uptime.new(),
}
  claim every pub method {
    if (old self).is_consistent() { @is_consistent() }
  }

// How a session's parts agree with each other between calls.
pub spec fn Session.is_consistent(self) -> Bool {
  (if @status is :online {
    @task is :send(_) | :await_reply and @request is :call and @link is :in_use
  })
    and (if @status is :standing_by {
      @task is :check | :send(_) | :await_reply and @request is not :call
    })
    and (if @link is :cut_off { @needs_sync })
    and (if @due.time() is none { @task is :check })
    and (if @status is :switched_off {
      @task is :let_run and @link is :cut_off and @signal is none
    })
    and (if @task is :send(command) { @may_send(command) })
    and (if @exchange.awaited is some(awaited) {
      @task is :await_reply and @may_send(awaited.command)
    })
}

pub spec fn Session.may_send(self, command: Command) -> Bool {
  if @status is :online { return command is :ask_session }
  if @link is :cut_off { return command is :sync }
  match command {
    :unlock(code) => @lock.code == code and @lock.standing is :in_doubt
    :open => @request is :call and (@link is :in_use or (@link is :closed and @task is :send(_)))
    :restart => false  // That's a task of its own.
    else => true
  }
}

pub fn Session.new(
  code: Code?,
  audio_timeout: Duration?,
  take rejected: List<Code> = [],
) -> Session {
  Session { lock: SimLock.new(code, rejected), audio_timeout }
}

// Whether a station is wanted, and no other can be on the line. Audio is only played while it is.
pub fn Session.is_on_call(self) -> Bool { @request is :call and @link is :closed | :in_use }

// Calls a station other than the one that's wanted, if any is. The keeper knows which.
pub fn Session.call(edit self, now: MonotonicTime) {
  @leave_station(:call, now)
  if @status is :standing_by {
    @change_status(:opening, now)
    @uptime.end()
    @due.earliest = now  // The next check opens the session, so it's brought forward.
  }
}

pub fn Session.hang_up(edit self, now: MonotonicTime) {
  if @request is not :hang_up { @leave_station(:hang_up, now) }
}

pub fn Session.switch_off(edit self, now: MonotonicTime) {
  if @request is not :switch_off(_) { @leave_station(:switch_off(now), now) }
}

// Notices timeouts, and returns the order that's due, if there is one. It's inline since most steps
// find nothing to do.
pub inline fn Session.advance(edit self, now: MonotonicTime) -> Order? {
  // What's awaited is what was sent, and only the network's timeout has begun.
  claim if result is some(:send(tag, command)) and command is not :restart {
    tag == @exchange.last_tag
      and @exchange.awaited is some(awaited)
      and awaited.command == command
      and (if awaited.deadline.time() is some(deadline) { deadline >= now + 30s })
  }

  // No command is awaited past its deadline.
  claim @exchange.is_over(old @exchange.last_tag)
    or (old @exchange.awaited is some(awaited)
      and if awaited.deadline.time() is some(deadline) { now < deadline })
    or (old @exchange.overtaken is some(overtaken)
      and overtaken.tag == old @exchange.last_tag
      and now < overtaken.deadline)

  // The last step's order has been carried out by now, so the modem's time for it begins.
  if @exchange.is_listening() {
    if @exchange.expire(now) is some(command) { @timed_out(command, now) }
    @exchange.begin_wait(now)
  }

  @due.begin_wait(now)
  if @has_stalled(now) { @lose_session(:stalled, now) }
  if @request is :switch_off(asked_at) { return @advance_switching_off(now - asked_at, now) }
  @do_task_if_due(now)
}

// An awaited reply is looked for here only to save its steps a call.
inline fn Session.do_task_if_due(edit self, now: MonotonicTime) -> Order? {
  if now < @due.earliest or @task is :await_reply { none } else { @do_task(now) }
}

fn Session.do_task(edit self, now: MonotonicTime) -> Order? {
  match @task {
    :cut_power => @cut_power(now)
    :hold_reset => {
      @forget_network()
      @schedule(:let_run, now + reset_time)
      :set_pins(Pins { power: true, reset: true })
    }
    :let_run => {
      @forget_network()  // A report may have been on its way when the modem was stopped.
      if @status is :switched_off { @status = :starting }
      @schedule_check_after_boot(now)
      :set_pins(Pins { power: true, reset: false })
    }
    :restart => {
      @forget_network()

      // There's no reply to await.
      tag = @exchange.start(:restart, now)
      @schedule_check_after_boot(now)
      :send(tag, :restart)
    }
    :check => @send(@first_command_of_check(), now)
    // CLOSE cuts into a check, unless that would put off a try to attach.
    :send(command) if @link is :left and command is not :attach => @send(:close, now)
    :send(command) => @send(command, now)
    :await_reply => none
  }
}

pub fn Session.receive_reply(edit self, tag: Tag, reply: Reply, now: MonotonicTime) {
  if reply is :error { @exchange.note_error(tag) }
  command = @exchange.complete(tag) else return
  match network_news(command, reply) {
    :up => @network_is_up()
    :down => if @has_network { @forget_network() }
    :nothing => {}
  }

  match (command, reply) {
    (:sync, :ok) => {
      @needs_sync = false
      if @link is :cut_off { @link = :closed }
      @schedule(:check, now)
    }
    (:close, :ok) => @session_is_closed(now)
    (:detach | :radio_off, :ok) => {
      if command is :radio_off {
        // A report that came ahead of this reply was made while the radio was still on.
        @forget_network()
        @network.note_radio_off()
      }

      @network.note_torn_down()
      @schedule(:check, now)
    }

    (:ask_sim, :sim(:ready)) | (:unlock(_), :ok) => {
      @lock.note_unlocked()
      @tries_left = none
      @schedule_command(:ask_network, now)
    }
    (:ask_sim, :sim(:locked(tries_left))) => @sim_is_locked(tries_left, now)
    (:ask_sim, :sim(:absent)) => {
      @tries_left = none
      @network.note_search_over()
      @wait(:no_sim, poll_interval, now)
    }
    (:unlock(_), :wrong_code) => {
      @lock.note_rejected()
      @schedule_command(:ask_sim, now)
    }

    (:ask_network, :network(:registered)) => {
      @network.note_search_over()
      @schedule_command(:ask_data, now)
    }
    (:ask_network, :network(:off)) => @schedule_command(:radio_on, now)
    (:ask_network, :network(:searching)) | (:radio_on, :ok) => @wait_for_network(:searching, now)
    (:ask_network, :network(:denied)) => @wait_for_network(:denied, now)

    (:ask_data, :attached(true)) | (:attach, :ok) if not @is_on_call() => {
      @network.note_attached()
      @end_check_at_data(now)
    }
    (:ask_data, :attached(true)) => {
      @network.note_attached()
      @schedule_command(:ask_session, now)
    }
    (:ask_data, :attached(false)) if @status is :standing_by => @lose_session(:detached, now)
    (:ask_data, :attached(false)) => {
      @network.note_data_missing(now)
      @set_up(:attach, :attaching, now)
    }
    (:attach, :ok) => {
      @network.note_attached()
      @set_up(:open, :opening, now)
    }
    (:attach, :failed) => @wait(:attach_failed, @network.note_attach_failed(), now)

    (:ask_session, :session_open(is_open)) if not @is_on_call() => {
      if is_open { @link = :left }
      @end_check_at_data(now)
    }
    (:ask_session, :session_open(false)) if @status is :online => @lose_session(:dropped, now)
    (:ask_session, :session_open(false)) => {
      @network.note_session_missing(now)
      @set_up(:open, :opening, now)
    }
    (:ask_session, :session_open(true)) | (:open, :ok) => @session_is_open(now)
    (:open, :failed) => @wait(:open_failed, @network.note_session_failed(), now)
    (:open, :refused) => @wait(:refused, @network.note_session_setback(), now)

    // ERROR, or a reply that doesn't fit its command.
    (:ask_session | :open, _) => @session_error(now)
    else => @fault(:modem_error, now)
  }
}

// Apart from what it says of the signal, a notice only brings a check forward. A check that's under
// way carries on, since its next question or step will run into the same loss.
pub fn Session.receive_notice(edit self, notice: Notice, now: MonotonicTime) {
  if @status is :switched_off { return }
  is_up = @status is :online | :standing_by
  match notice {
    :signal(bars) => @signal = bars
    :booted => {
      @forget_network()
      if @is_relying_on_modem() { @crashed(now) }
    }
    :network_up => {
      @network_is_up()
      if @task is :check and @status is :down(:searching | :denied) { @due.earliest = now }
    }
    :network_down => {
      @forget_network()
      if is_up or @is_awaiting_network() { @wait_for_network(:searching, now) }
    }
    :data_down => if is_up { @lose_session(:detached, now) }
    :session_down => if @status is :online { @lose_session(:dropped, now) }
  }
}

pub fn Session.heard_audio(edit self, now: MonotonicTime) {
  // Audio only ever ends a stall's own wait, and leaves alone whatever a fault has called for.
  claim identical(self, Session { ..old self, uptime: @uptime, network: @network, due: @due })
  claim @due == old @due
    or (@status is :down(:stalled) and @due == Deadline { ..old @due, earliest: now })

  @uptime.note_audio(now)
  if @network.teardown != :stall { return }
  @network.call_off_close()
  if @task is :check and @status is :down(:stalled) { @due.earliest = now }
}

// The parser has lost its place, and hears nothing until the modem is asked to sync.
pub fn Session.line_damaged(edit self, now: MonotonicTime) {
  if @needs_sync { return }
  @needs_sync = true
  if @is_awaiting_network() { @network.note_try_interrupted(now) }
  if @is_relying_on_modem() { @fault(:line_damaged, now) }
}

pub fn Session.enter_code(edit self, code: Code) fails CodeRefused { @lock.enter(code) }

// Only what concerns the session is cut short, so that no request disturbs a lower stage's remedy.
fn Session.leave_station(edit self, request: Request, now: MonotonicTime) {
  @request = request
  @has_been_online = false
  if @link is :in_use { @link = :left }
  if @status is :online | :opening { @change_status(:hanging_up, now) }
  @uptime.end()
  @network.forget_station()

  // A question that has been asked isn't given up, since its silence may show a hung modem.
  match @task {
    :check if @troubled_stage() == :session => {}
    :send(:ask_session) => {}
    :send(:open) => @modem.note_healthy_below_session(now)
    :await_reply if @exchange.awaited?.command == :open => @exchange.overtake()
    else => return
  }

  @schedule(:check, now)
}

fn Session.cut_power(edit self, now: MonotonicTime) -> Order {
  @forget_network()
  @schedule(:let_run, now + power_off_time)
  :set_pins(Pins { power: false, reset: false })
}

// Each stage needs the one before, so a reply about any of them may show if there's a network.
table network_news(command: Command, reply: Reply) -> NetworkNews {
  :ask_sim     | :sim(:absent | :locked(_)) => :down
  :ask_network | :network(:registered)      => :up
  :ask_network | :network(_)                => :down
  :ask_data    | :attached(true)            => :up
  :attach      | :ok                        => :up
  :ask_session | :session_open(true)        => :up
  :open        | :ok or :refused            => :up
  _            | _                          => :nothing
}

fn Session.network_is_up(edit self) {
  if not @has_network { @network.note_new_network() }
  @has_network = true
}

fn Session.forget_network(edit self) {
  @has_network = false
  @signal = none
}

fn Session.first_command_of_check(self) -> Command {
  if @needs_sync { return :sync }
  if @link is :left { return :close }
  @network.teardown?.command else :ask_sim
}

fn Session.sim_is_locked(edit self, tries_left: Tries, now: MonotonicTime) {
  @tries_left = tries_left
  @network.note_search_over()
  if @lock.code_to_try(tries_left) is some(code) {
    @change_status(:unlocking, now)
    @schedule_command(:unlock(code), now)
  } else if tries_left == 0 {
    @wait(:sim_blocked, poll_interval, now)
  } else {
    @wait(
      if @lock.standing is :rejected { :code_rejected } else { :code_needed },
      poll_interval,
      now,
    )
  }
}

// Sets up a missing stage, unless a lower one has to be taken down first.
fn Session.set_up(edit self, command: Command, status: Status, now: MonotonicTime) {
  @uptime.end()
  if @network.teardown is not none {
    @modem.note_healthy(now)
    return @schedule(:check, now)
  }

  @status = status
  @schedule_command(command, now)
}

fn Session.wait_for_network(edit self, trouble: Trouble, now: MonotonicTime) {
  @network.note_unregistered(now)

  // A search that has run out is ended at once, since it could succeed during a wait.
  @wait(trouble, if @network.teardown == :long_search { 0s } else { poll_interval }, now)
}

fn Session.session_is_open(edit self, now: MonotonicTime) {
  if @status is not :online { @uptime.run(now) }
  @status = :online
  @has_been_online = true
  @link = :in_use
  @network.note_opened()
  @modem.note_healthy(now)
  @schedule(:send(:ask_session), now + poll_interval)
}

fn Session.session_is_closed(edit self, now: MonotonicTime) {
  @link = :closed
  @network.note_closed()
  has_open_erred = @exchange.settle_overtaken()

  // Nothing has gone wrong since the request, so this ends the check that it cut short. Otherwise
  // frequent calls would keep every check from ending, and unrelated faults would add up.
  if @status is :hanging_up {
    if has_open_erred { return @session_error(now) }
    @modem.note_healthy_below_session(now)
  }

  @schedule(:check, now)
}

// Ends a check that has found the data service up, and mustn't go on to open a session.
fn Session.end_check_at_data(edit self, now: MonotonicTime) {
  @modem.note_healthy_below_session(now)
  if @link is :left { return @schedule(:check, now) }
  if @status is not :standing_by { @uptime.run(now) }
  @status = :standing_by
  @schedule(:send(:ask_sim), now + poll_interval)
}

// A modem can go on calling a session open long after its far end has gone.
fn Session.has_stalled(self, now: MonotonicTime) -> Bool {
  @status is :online and @audio_timeout is some(timeout) and @uptime.silence(now) >= timeout
}

fn Session.lose_session(edit self, trouble: Trouble, now: MonotonicTime) {
  @go_down(trouble, now)  // This comes first, since it may start the backoff afresh.
  @uptime.end()
  delay = match trouble {
    :stalled => @network.note_stall()
    :detached => @network.note_data_setback()
    else => @network.note_session_setback()
  }

  @wait(trouble, delay, now)
}

fn Session.is_awaiting_network(self) -> Bool {
  @exchange.awaited is some(awaited) and exchange.waits_for_network(awaited.command)
}

fn Session.timed_out(edit self, command: Command, now: MonotonicTime) {
  match command {
    :attach => @wait(:attach_failed, @network.note_attach_failed(), now)
    :open => @wait(:open_failed, @network.note_session_failed(), now)
    else => @fault(:modem_silent, now)
  }
}

// While the connection is down and between checks, a modem that's booting or making noise does no
// harm, and isn't counted as faulty.
fn Session.is_relying_on_modem(self) -> Bool {
  @task is :send(_) | :await_reply or (@task is :check and @status is :hanging_up)
}

// Ends a check that found trouble outside the modem.
fn Session.wait(edit self, trouble: Trouble, delay: Duration, now: MonotonicTime) {
  @go_down(trouble, now)
  @modem.note_healthy(now)
  @schedule(:check, now + delay)
}

fn Session.fault(edit self, trouble: Trouble, now: MonotonicTime) {
  // These steps can take so long that unrelated line errors would add up to a remedy.
  is_excusable = trouble is :line_damaged and @status is :attaching | :opening | :hanging_up
  response = @modem.note_fault(now, is_excusable)
  @respond_to_fault(trouble, response, now)
}

fn Session.crashed(edit self, now: MonotonicTime) {
  response = @modem.note_crash(now)
  @respond_to_fault(:modem_restarted, response, now)
}

fn Session.session_error(edit self, now: MonotonicTime) {
  response = @modem.note_session_error(now)
  @respond_to_fault(:modem_error, response, now)
}

// Ends a check in which the modem itself failed. This is the only way to a remedy.
fn Session.respond_to_fault(edit self, trouble: Trouble, response: Response, now: MonotonicTime) {
  @go_down(trouble, now)
  match response {
    :retry_after(delay) => @schedule(:check, now + delay)
    :apply(:restart_command) => @schedule(:restart, now)
    :apply(:reset_pin) => @schedule(:hold_reset, now)
    :apply(:power_cycle) => @schedule(:cut_power, now)
  }
}

fn Session.go_down(edit self, trouble: Trouble, now: MonotonicTime) {
  @change_status(:down(trouble), now)
}

fn Session.change_status(edit self, status: Status, now: MonotonicTime) {
  if @status is :online | :standing_by {
    needs_audio = @status is :online and @audio_timeout is not none
    worked = if needs_audio { @uptime.until_last_audio() } else { @uptime.total(now) }
    if worked >= steady_time { @network = NetworkRecovery.new() }
    @uptime.pause(now)
  }

  @status = status
}

fn Session.schedule_check_after_boot(edit self, now: MonotonicTime) {
  @schedule(:check, now + boot_time)
  @due.from_next_step = longest_boot
}

fn Session.schedule_command(edit self, command: Command, now: MonotonicTime) {
  @schedule(:send(command), now)
}

// Replaces the task, and stops awaiting any reply.
fn Session.schedule(edit self, task: Task, due: MonotonicTime) {
  @exchange.abandon()
  @task = task
  @due = Deadline.at(due)
}

fn Session.send(edit self, command: Command, now: MonotonicTime) -> Order {
  if command is :radio_off { @forget_network() }
  if command is :open { @link = :in_use }
  if command is :close { @network.note_close_sent() }
  if exchange.waits_for_network(command) {
    @modem.excuse_last_fault()
    @network.note_trying(command, now + exchange.network_timeout)
  }

  @task = :await_reply
  :send(@exchange.start(command, now), command)
}

fn Session.troubled_stage(self) -> Stage? {
  if @status is :down(trouble) { trouble.stage } else { none }
}
