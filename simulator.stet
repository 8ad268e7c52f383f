// A modem that follows PROTOCOL.md, with a network and stations behind it, for trying a program
// without the hardware. It shares no parsing with the driver, and panics on a line that isn't a
// command.

pub module

import random
import ./modem { Action, Pins }

const search_time = 3s

// Two stations are the same if their hosts are spelled alike and their ports are equal.
pub data Station { host: Text, port: u16 }

// The modem's surroundings, which a program may change at any time.
pub data World {
  has_sim: Bool = true,
  sim_code: Text? = none,
  tries_left: Int = 3,
  has_coverage: Bool = true,
  is_denied: Bool = false,
  // While this is false, every station refuses. Otherwise just those in `refusing` do.
  station_accepts: Bool = true,
  refusing: List<Station> = [],
  // How long ATTACH and OPEN take.
  network_delay: Duration = 1s,
}

// How a working modem may differ from a quick and quiet one. A program may change these at any
// time.
pub data Quirks {
  // How long it takes to get to a command. PROTOCOL.md allows up to a second.
  reply_delay: Duration = 0s,
  // PROTOCOL.md allows 1 to 3 seconds.
  boot_time: Duration = 2s,
  // How many random bytes it sends while it starts, spread evenly until +BOOT.
  boot_noise: u16 = 0,
}

// The ways of starting the modem again, from the gentlest.
pub type Restart = command | reset_pin | power

// Each level needs the ones before it.
pub type Level = locked | unlocked | registered | attached | open

// An ATTACH or an OPEN that's waiting for the network. Only an OPEN has a station.
data Attempt { tag: Text, from: Level, to: Level, ends: MonotonicTime, station: Station? = none }

// A command that the modem hasn't got to yet.
data Queued { tag: Text, command: Text, due: MonotonicTime }

// An internal fault, in which the commands that start with `prefix` get ERROR.
data Fault { prefix: Text, until: Restart }

pub type Modem {
  pub world: World,
  pub quirks: Quirks = Quirks {},
  pub readonly level: Level = :locked,
  // What has been done to the modem, not counting the first time that it got power.
  pub readonly restarts: List<Restart> = [],
  // Every command so far, without its tag.
  pub readonly commands: List<Text> = [],
  // Each code that the SIM has rejected.
  pub readonly wrong_codes: List<Text> = [],
  // The audio that has reached any station.
  pub readonly station_heard: List<u8> = [],

  now: MonotonicTime = MonotonicTime.distant_past(),
  pins: Pins = Pins { power: false, reset: false },
  boot_ends: MonotonicTime? = none,
  noise_left: Int = 0,
  rng: random.Rng = random.new(1),
  hung_until: Restart? = none,
  fault: Fault? = none,
  is_radio_on: Bool = true,
  bars: Int = 4,
  search_ends: MonotonicTime = MonotonicTime.distant_past(),
  queue: List<Queued> = [],
  attempts: List<Attempt> = [],
  last_opened: Station? = none,
  heard: Map<Station, List<u8>> = Map(),
  input: List<u8> = [],
  output: List<u8> = [],
}

pub fn Modem.new(take world: World = World {}) -> Modem { Modem { world } }

// Moves the time on, and returns what the modem has sent since the last call.
pub fn Modem.read(edit self, now: MonotonicTime) -> List<u8> {
  @make_noise(until: now)
  @now = now
  if @boot_ends is some(ends) and now >= ends {
    @boot_ends = none
    @say("+BOOT")
  }

  if @is_running() {
    @follow_world()
    @answer_queue()
    for attempt in @attempts.filter(attempt => now >= attempt.ends) { @finish(attempt) }
    @attempts.retain(attempt => now < attempt.ends)
  }

  replace(edit @output, [])
}

// Carries out what a keeper's `step` returned.
pub fn Modem.apply(edit self, action: Action) {
  match action {
    :nothing => {}
    :write(line) => @write(line.bytes())
    :set_pins(pins) => @set_pins(pins)
  }
}

pub fn Modem.write(edit self, bytes: [u8]) {
  if not @is_listening() { return }
  @input.extend(bytes)
  while @input.find_bytes("\r\n") is some(line_size) {
    line = @input[..line_size].utf8_lossy()
    start = line_size + 2
    if line.strip_prefix("AT+AUDIO ") is some(digits) {
      size = digits.parse_digits(10) else panic("a block's header has a size")
      if not (1 <= size <= 1024) { panic("a block has 1 to 1,024 bytes") }
      end = start + size
      ending = @input.slice(end, end + 2) else return
      if ending != "\r\n" { panic("a block ends with CR LF") }
      if @station() is some(station) {
        @station_heard.extend(@input[start..end])
        @heard.get_or_insert(station, []).extend(@input[start..end])
      }

      @input.remove_range(0, end + 2)
    } else {
      @input.remove_range(0, start)
      @run(line)
    }
  }
}

// The station that the session is with, if one is open.
pub fn Modem.station(self) -> Station? {
  if @level is :open { @last_opened } else { none }
}

// The audio that has reached this station.
pub fn Modem.heard_by(self, station: Station) -> List<u8> { @heard.get(station) else [] }

// A station sends a block of audio, which is lost unless the session is with it. Without `from`,
// it's whichever station the session is with.
pub fn Modem.station_says(edit self, audio: [u8], from: Station? = none) {
  require 1 <= audio.size <= 1024

  if from is not none and from != @station() { return }
  if @level is :open and @is_running() {
    @output.extend(concat(["+AUDIO {audio.size}\r\n", audio, "\r\n"]))
  }
}

pub fn Modem.drop_session(edit self) { @lose(:attached, "+LINK DOWN") }

pub fn Modem.drop_data(edit self) { @lose(:registered, "+DATA DOWN") }

// The modem reports the new signal if its radio is on, and again whenever it registers.
pub fn Modem.change_signal(edit self, bars: Int) {
  require 0 <= bars <= 5

  @bars = bars
  if @is_radio_on { @say("+SIGNAL {bars}") }
}

// The modem falls silent until it gets this kind of restart, or a stronger one.
pub fn Modem.hang(edit self, until: Restart) { @hung_until = until }

// The modem answers ERROR until it gets this kind of restart, or a stronger one. With a `prefix`,
// only the commands that start with it are affected.
pub fn Modem.break_down(edit self, until: Restart, prefix: Str = "") {
  @fault = Fault { prefix, until }
}

// The modem starts again by itself.
pub fn Modem.crash(edit self) {
  if @is_running() { @boot() }
}

pub fn Modem.set_pins(edit self, pins: Pins) {
  if @pins.power and not pins.power { @restart(:power) }
  if pins.reset and not @pins.reset { @restart(:reset_pin) }
  if pins != @pins { @boot() }
  if not pins.power or pins.reset { @boot_ends = none }
  @pins = pins
}

fn Modem.restart(edit self, kind: Restart) {
  @restarts.push(kind)
  if @hung_until is some(cure) and Int(kind) >= Int(cure) { @hung_until = none }
  if @fault is some(fault) and Int(kind) >= Int(fault.until) { @fault = none }
}

fn Modem.is_broken_for(self, command: Str) -> Bool {
  @fault is some(fault) and command.starts_with(fault.prefix)
}

fn Modem.boot(edit self) {
  @boot_ends = @now + @quirks.boot_time
  @noise_left = @quirks.boot_noise
  @level = :locked
  @is_radio_on = true
  @queue.clear()
  @attempts.clear()
  @input.clear()
}

fn Modem.make_noise(edit self, until: MonotonicTime) {
  ends = @boot_ends else return
  if until <= @now { return }
  share = (until - @now).float_seconds() / (ends - @now).float_seconds()
  size = if until >= ends {
    @noise_left
  } else {
    (F64(@noise_left) * share).to_int_clamped(0, @noise_left)
  }

  @output.extend(@rng.bytes(size))
  @noise_left -= size
}

fn Modem.is_listening(self) -> Bool { @pins.power and not @pins.reset and @boot_ends is none }

fn Modem.is_running(self) -> Bool { @is_listening() and @hung_until is none }

fn Modem.has(self, level: Level) -> Bool { Int(@level) >= Int(level) }

fn Modem.say(edit self, line: Str) {
  if @is_running() { @output.extend("{line}\r\n") }
}

fn Modem.fall_to(edit self, level: Level) {
  if @has(level) { @level = level }
}

fn Modem.lose(edit self, level: Level, notice: Str) {
  if Int(@level) > Int(level) { @say(notice) }
  @fall_to(level)
}

fn Modem.follow_world(edit self) {
  can_register = @world.has_sim and @is_radio_on and @world.has_coverage and not @world.is_denied
  if not can_register { @lose(:unlocked, "+NET DOWN") }
  if not can_register or @level is :locked { @search_ends = @now + search_time }

  if not @world.has_sim {
    @level = :locked
  } else if @level is :locked and @world.sim_code is none {
    @level = :unlocked
  } else if @level is :unlocked and @now >= @search_ends {
    @level = :registered
    @say("+NET UP")
    @say("+SIGNAL {@bars}")
  }
}

fn Modem.run(edit self, line: Str) {
  (tag, rest) = (line.strip_prefix("AT#") else panic("not a command: {line}")).cut(' ')
  command = rest else panic("not a command: {line}")
  @commands.push(command)
  if command == "RESTART" { @restart(:command) }
  if command == "RESTART" and not @is_broken_for(command) {
    if @is_running() { @boot() }
  } else if @is_running() {
    @queue.push(Queued { tag, command, due: @now + @quirks.reply_delay })
    @answer_queue()
  }
}

fn Modem.answer_queue(edit self) {
  while @queue.first() is some(first) and first.due <= @now {
    next = @queue.remove(0)
    if @reply_to(next.tag, next.command) is some(reply) { @say("#{next.tag} {reply}") }
  }
}

// Returns none if the reply will come later.
fn Modem.reply_to(edit self, tag: Str, command: Str) -> Text? {
  if @is_broken_for(command) { return "ERROR" }
  ends = @now + @world.network_delay
  match command.words().list() {
    ["SIM?"] => return "SIM {@sim_state()}"
    ["NET?"] => return "NET {@network_state()}"
    ["DATA?"] => return if @has(:attached) { "DATA UP" } else { "DATA DOWN" }
    ["LINK?"] => return if @has(:open) { "LINK UP" } else { "LINK DOWN" }
    ["UNLOCK", code] => return @unlock(code)
    ["ATTACH", _] => {
      @attempts.push(Attempt { tag, from: :registered, to: :attached, ends })
      return none
    }
    ["OPEN", host, digits] => {
      station = Station { host, port: parse_port(digits) else panic("not a command: {command}") }
      @attempts.push(Attempt { tag, from: :attached, to: :open, ends, station })
      return none
    }
    ["RESTART"] => return "ERROR"  // It's only queued if the modem was broken when it came.
    ["SYNC"] => @output.grow_by(1025, 0x16)
    ["RADIO", "ON"] => @is_radio_on = true
    ["RADIO", "OFF"] => {
      @is_radio_on = false
      @fall_to(:unlocked)
    }
    ["DETACH"] => @fall_to(:registered)
    ["CLOSE"] => {
      @attempts.retain(attempt => attempt.to is not :open)
      @fall_to(:attached)
    }
    else => panic("not a command: {command}")
  }

  "OK"
}

fn parse_port(digits: Str) -> u16? { u16.of(try digits.parse_digits(10)) }

fn Modem.sim_state(self) -> Text {
  if not @world.has_sim { return "ABSENT" }
  if @has(:unlocked) { "READY" } else { "LOCKED {@world.tries_left}" }
}

fn Modem.network_state(self) -> Text {
  if @has(:registered) { return "UP" }
  if not @is_radio_on { return "OFF" }
  if @world.is_denied and @world.has_coverage { "DENIED" } else { "SEARCHING" }
}

fn Modem.unlock(edit self, code: Str) -> Text {
  if not @world.has_sim or @world.tries_left == 0 { return "ERROR" }
  if @world.sim_code is some(right) and code != right {
    @world.tries_left -= 1
    @wrong_codes.push(code)
    return "WRONG CODE"
  }

  @world.tries_left = 3
  if @level is :locked { @level = :unlocked }
  "OK"
}

fn World.accepts(self, station: Station) -> Bool { @station_accepts and not @refusing.has(station) }

fn Modem.finish(edit self, attempt: Attempt) {
  if not @has(attempt.from) {
    @say("#{attempt.tag} FAILED")
  } else if attempt.station is some(station) and not @world.accepts(station) {
    @say("#{attempt.tag} REFUSED")
  } else {
    // A session that's already open stays with its station, whichever one this OPEN names.
    if not @has(attempt.to) {
      @level = attempt.to
      @last_opened = attempt.station
    }

    @say("#{attempt.tag} OK")
  }
}
