// Keeps a data session open through the cellular modem that PROTOCOL.md describes.
//
// A Keeper never waits, and touches no device. Call `step` every few milliseconds with the bytes
// that the serial line has delivered, and carry out the action that it returns.

pub module

must only panic explicitly

import ./driver/commands { Apn, Code, Destination, Host, Port }
import ./driver/framing { Item, Reading }
import ./driver/idle_timer { IdleTimer }
import ./driver/listening { advanced, asked, audible, told }
import ./driver/messages { max_block_size }
import ./driver/parser { Parser }
import ./driver/record
import ./driver/session { Order, Session }
import ./driver/sim_lock
import ./driver/status
import ./driver/wording

pub type Status = status.Status
pub type Trouble = status.Trouble
pub type Stage = status.Stage
pub type Line = commands.Line
pub type Pins = session.Pins
pub type CodeRefused = sim_lock.CodeRefused

// A frame that pauses for this long is given up. It's less than the modem takes to boot, so if the
// modem restarts quietly partway through a block, its next words aren't played as audio.
const frame_timeout = 500ms

pub data Settings {
  // The carrier's access point name.
  apn: Text,
  // The station's name or address.
  host: Text,
  port: u16,
  // This is only sent to a SIM that has all three of its tries left, and never once it's rejected.
  unlock_code: Text? = none,
  // The session is reopened if no audio comes for this long. Use none if the station may be silent.
  audio_timeout: Duration? = 10s,
  // The keeper switches off once the box has been left idle for this long. The time that a call
  // spends waiting for coverage doesn't count.
  idle_limit: Duration? = none,
}

// The first setting that's bad. A damaged `saved_record` fails with `unlock_code` too.
pub type BadSetting = apn | host | port | unlock_code | audio_timeout | idle_limit

BadSetting is Shown {
  fn text(self) -> Text {
    match self {
      :apn => "apn has to be 1 to 100 letters, digits or any of . - _ :"
      :host => "host has to be 1 to 253 letters, digits or any of . - _ :"
      :port => "port can't be 0"
      :unlock_code => "unlock_code has to be 4 to 8 digits, and any saved_record has to be intact"
      :audio_timeout => "audio_timeout has to be more than 0"
      :idle_limit => "idle_limit has to be more than 0"
    }
  }
}

// What the program has to do for the keeper. A Line's `bytes()` go to the serial line.
pub type Action = nothing | write(Line) | set_pins(Pins)

pub data Offline {}

Offline is Shown {
  fn text(self) -> Text { "the session isn't open" }
}

// It's unique because a copy would reuse tags, and wouldn't learn of a rejected code.
pub unique type Keeper {
  internal readonly destination: Destination,
  internal readonly session: Session,
  internal readonly idle_timer: IdleTimer,
  internal readonly parser: Parser = Parser.new(),
  internal readonly last_heard: MonotonicTime = MonotonicTime.distant_past(),
  // A claim can't name a closure's calls, so this lists the audio for proofs. It's never built.
  internal readonly played: ProofOnly<List<u8>> = proof_only([]),
}
  // Only a call changes the station.
  claim every pub method except [call] { @destination == old @destination }
  claim every pub method { @idle_timer.limit == old @idle_timer.limit }

// The keeper's first actions switch the modem off and on, so that it starts from a known state.
// `saved_record` is what `record()` returned in the last run with the same SIM.
pub fn Keeper.new(settings: Settings, saved_record: [u8]? = none) -> Keeper fails BadSetting {
  apn = Apn.of(settings.apn) else fail :apn
  host = Host.of(settings.host) else fail :host
  port = Port.of(settings.port) else fail :port
  if settings.audio_timeout is some(timeout) and timeout <= 0s { fail :audio_timeout }
  if settings.idle_limit is some(limit) and limit <= 0s { fail :idle_limit }

  var code: Code? = none
  if settings.unlock_code is some(digits) { code = Code.parse(digits) else fail :unlock_code }

  var rejected = List<Code>()
  if saved_record is some(bytes) { rejected = record.decode(bytes) else fail :unlock_code }

  Keeper {
    destination: Destination { apn, host, port },
    session: Session.new(code, settings.audio_timeout, rejected),
    idle_timer: IdleTimer.new(settings.idle_limit),
  }
}

// Takes all the bytes that have arrived by `now`, which may be none, and passes each run of audio
// in them to `play`, which may wait. A block that arrives in pieces is played in pieces. The audio
// of a station that has been left is dropped. Carry out the action before the next step.
pub fn Keeper.step(edit self, now: MonotonicTime, received: [u8], play: fn([u8])) -> Action {
  spec reading = (old self).reading(now, received)
  spec informed = (old self).informed(now, reading.items)
  spec outcome = advanced(informed, now)

  claim @parser.position() == reading.position
  claim advanced(informed, now) returns _
  claim identical(@session, outcome.0) and order_in(result) == outcome.1
  claim if result is :write(line) {
    outcome.1 is some(:send(tag, command))
      and line.bytes() == wording.line_of(tag, command, old @destination)
  }

  claim @last_heard == if received.is_empty() { old @last_heard } else { now }
  claim @played == old @played + audible(old @session, reading.items, now)
  claim if @idle_timer.limit is not none {
    @idle_timer.started == (old @idle_timer.started else now)
      and @idle_timer.last_step == now
      and @idle_timer.paused == (old self).paused_by(now)
  }

  found = @session.status  // The time since the last step was spent in this.

  // The input comes first, so that a program that calls late doesn't make the modem look silent.
  if not received.is_empty() {
    @last_heard = now
    @receive(received, now, play)
  } else if @parser.is_inside_frame() and now - @last_heard >= frame_timeout {
    @report_line_error(now)
  }

  if @idle_timer.step(now, found, @session) { @switch_off(now) }

  match @session.advance(now) else return :nothing {
    :set_pins(pins) => :set_pins(pins)
    :send(tag, command) => {
      proof wording.a_command_reads_back(tag, command, @destination)
      :write(commands.command_line(tag, command, @destination))
    }
  }
}

// Sends audio of any size to the station, by passing its blocks to `write`. All that's written has
// to reach the serial line whole and in order, along with the lines from `step`.
pub fn Keeper.send_audio<E>(self, audio: [u8], write: fn([u8]) fails E) fails Offline | E {
  if @status() is not :online { fail Offline {} }
  for start in 0..audio.size by max_block_size {
    block = audio[start..].first_items(max_block_size)
    write(commands.block_header(block.size).bytes())
    write(block)
    write("\r\n")
  }
}

// Leaves the station, and keeps a session with this one from now on. If it's already the one that's
// wanted, with the same spelling and port, this only begins the idle count afresh.
pub fn Keeper.call(edit self, now: MonotonicTime, host: Str, port: u16) fails BadSetting {
  spec was_wanted = old @session.request is :call
    and old @destination.host == host
    and old @destination.port == port

  claim fails == (Host.of(host) is none or port == 0)
  claim if succeeds {
    @destination.host == host
      and @destination.port == port
      and @destination.apn == old @destination.apn
  }

  claim if fails or was_wanted {
    identical(@session, old @session) and @destination == old @destination
  } else {
    identical(@session, asked(old @session, :call, now))
  }

  destination = Destination {
    apn: @destination.apn,
    host: Host.of(host) else fail :host,
    port: Port.of(port) else fail :port,
  }

  @idle_timer.restart(now)
  if @session.request is :call and destination == @destination { return }
  @destination = destination
  @session.call(now)
}

// Leaves the station, and stands by with the data service up. If the box has already hung up, this
// only begins the idle count afresh.
pub fn Keeper.hang_up(edit self, now: MonotonicTime) {
  claim identical(@session, asked(old @session, :hang_up, now))

  @idle_timer.restart(now)
  @session.hang_up(now)
}

// Leaves the station and then cuts the power, within 5 seconds. Keep calling `step` until the
// status is `:switched_off`. A later call or hang-up starts the modem again.
pub fn Keeper.switch_off(edit self, now: MonotonicTime) {
  claim identical(@session, asked(old @session, :switch_off(now), now))

  @session.switch_off(now)
}

// Call this when the UART reports an overrun, or a parity or framing error, after passing on the
// bytes that came before it and none that came after. If you can't tell which those are, discard
// all that's waiting first. The keeper then believes nothing until it has found its place again.
pub fn Keeper.report_line_error(edit self, now: MonotonicTime) {
  claim @parser.position() == framing.damaged().position
  claim identical(@session, told(old @session, framing.damaged().items, now))

  @parser.lose_place()
  @session.line_damaged(now)
}

// Takes a code that a person has just entered, and tries it when the SIM is next found locked. It
// may use the SIM's last try, so a stored code belongs in Settings and never here. It's refused
// from when the SIM is found unlocked until it's next found locked.
pub fn Keeper.enter_code(edit self, digits: Str) fails CodeRefused {
  @session.enter_code(Code.parse(digits) else fail :not_4_to_8_digits)
}

// The rejected codes, as bytes for the program to save and give to its next keeper.
pub fn Keeper.record(self) -> List<u8> { record.encode(@session.lock.rejected_codes()) }

// How many codes the record holds. It changes just when the record does, and is cheap enough to
// call after every step.
pub fn Keeper.rejected_count(self) -> Int { @session.lock.rejected_count() }

pub fn Keeper.status(self) -> Status { @session.status }

// How many wrong codes would block the SIM. It's none unless the SIM was locked when last asked.
pub fn Keeper.tries_left(self) -> Int? { @session.tries_left }

// The signal from 0 to 5 bars, if the modem has reported it since the network was last lost, the
// radio was turned off or the modem was started again.
pub fn Keeper.signal(self) -> Int? { @session.signal }

fn Keeper.receive(edit self, received: [u8], now: MonotonicTime, play: fn([u8])) {
  spec start = (old @parser).position()
  spec reading = framing.read(start, received)

  claim @parser.position() == reading.position
  claim identical(@session, told(old @session, reading.items, now))
  claim @played == old @played + audible(old @session, reading.items, now)

  var rest = received
  while not rest.is_empty() {
    spec done = received[..received.size - rest.size]
    spec so_far = framing.read(start, done)

    invariant rest.size <= received.size and rest == received[done.size..]
    invariant @parser.position() == so_far.position
    invariant identical(@session, told(old @session, so_far.items, now))
    invariant @played == old @played + audible(old @session, so_far.items, now)
    decreases rest.size

    spec before = @session
    (size, event) = @parser.next(rest)
    proof {
      prove received[..done.size + size] == done + rest[..size]
      framing.read_in_two(start, done, rest[..size])
      listening.told_in_two(old @session, so_far.items, parser.items_in(rest[..size], event), now)
      listening.told_audio(before, rest[..size], now)
      framing.audio_reads_back(rest[..size])
    }

    match event {
      :nothing => {}
      :audio => {
        @session.heard_audio(now)
        if @session.is_on_call() {
          play(rest[..size])
          @played = proof_only(@played + rest[..size])
        }
      }
      :message(:reply(tag, reply)) => @session.receive_reply(tag, reply, now)
      :message(:notice(notice)) => @session.receive_notice(notice, now)
      :damage => @session.line_damaged(now)
    }

    rest = rest[size..]
  }
}

// The terms that the claims above use. None of them is built.

// What a step finds on the line, whatever the status is.
internal spec fn Keeper.reading(self, now: MonotonicTime, received: [u8]) -> Reading {
  if @has_paused(now, received) {
    framing.damaged()
  } else {
    framing.read(@parser.position(), received)
  }
}

internal spec fn Keeper.has_paused(self, now: MonotonicTime, received: [u8]) -> Bool {
  received.is_empty() and framing.is_inside_frame(@parser.position()) and now - @last_heard >= 500ms
}

// The session once a step has told it of these items, and has switched off if it's time to.
internal spec fn Keeper.informed(self, now: MonotonicTime, items: [Item]) -> Session {
  heard = told(@session, items, now)
  is_due = @idle_timer.limit is some(limit)
    and now - (@idle_timer.started else now) - @paused_by(now) >= limit
  if is_due and idle_timer.is_idle(heard) { asked(heard, :switch_off(now), now) } else { heard }
}

// How long the idle count has stood still by a step at this time.
internal spec fn Keeper.paused_by(self, now: MonotonicTime) -> Duration {
  gap = max(now - (@idle_timer.last_step else now), 0s)
  is_waiting = idle_timer.may_await_coverage(@session.request, @session.status)
  @idle_timer.paused + if is_waiting { gap } else { 0s }
}

// What the modem takes an action for.
internal spec fn order_in(action: Action) -> Order? {
  match action {
    :nothing => none
    :set_pins(pins) => :set_pins(pins)
    :write(line) => {
      (tag, command) = try wording.read_command(line.bytes())
      :send(tag, command)
    }
  }
}
