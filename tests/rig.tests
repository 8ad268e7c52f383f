// A guest's box: a keeper and a simulated modem, joined by a line that a test can spoil.

import modem { CodeRefused, Keeper, Settings, Status }
import ../simulator { Modem, Quirks, Station, World }

// The time between two steps, and how many bytes a line of 115,200 baud carries in it.
pub const tick = 50ms
pub const line_speed = 576

// A count of tenths of a second, for a generated delay.
pub type Tenths = Int where 0 <= it <= 10

// No test has the modem report a signal of 5, so a keeper that does has taken audio for a notice.
const tricky_audio = "\r\n+SIGNAL 5\r\n+LINK DOWN\r\n+BOOT\r\n#7 ERROR\r\n+AUDIO 9\r\n"

// The box is configured with the studio.
pub const studio = Station { host: "studio", port: 9000 }
pub const booth = Station { host: "booth", port: 9001 }

pub data Rig {
  keeper: Keeper,
  modem: Modem,
  now: MonotonicTime = MonotonicTime.distant_past(),
  played: List<u8> = [],
  is_station_silent: Bool = false,
  // Whether each station says its host's name, so that a test can tell whose audio was played.
  do_stations_say_names: Bool = false,
  // Bytes from the modem that haven't reached the keeper.
  in_transit: List<u8> = [],
  bytes_per_tick: Int = line_speed,
  loses_commands: Bool = false,
  // Whether +NET DOWN and +BOOT go missing.
  loses_notices: Bool = false,
}

pub fn new_keeper(
  unlock_code: Text?,
  record: [u8]? = none,
  idle_limit: Duration? = none,
) -> Keeper {
  settings = Settings { apn: "internet", host: "studio", port: 9000, unlock_code, idle_limit }
  Keeper.new(settings, record) catch _ { panic("the settings are valid") }
}

pub fn Rig.new(take world: World = World { sim_code: "1234" }) -> Rig {
  Rig { keeper: new_keeper("1234"), modem: Modem.new(world) }
}

// Starts the program again, with all that a box can keep between runs.
pub fn Rig.restart_box(edit self, idle_limit: Duration? = none) {
  @keeper = new_keeper("1234", @keeper.record(), idle_limit)
}

pub fn Rig.call(edit self, station: Station) { @keeper.call(@now, station.host, station.port) }

pub fn Rig.tick(edit self, after: Duration = tick) {
  @now += after
  if not @is_station_silent { @let_stations_talk() }
  @in_transit.extend(@modem.read(@now))
  if @loses_notices {
    @in_transit = @in_transit.replace("+NET DOWN\r\n", "").replace("+BOOT\r\n", "")
  }

  size = min(@bytes_per_tick, @in_transit.size)
  action = @keeper.step(@now, @in_transit[..size], audio => @played.extend(audio))
  @in_transit.remove_range(0, size)
  if not (@loses_commands and action is :write(_)) { @modem.apply(action) }
  expect @keeper.signal() != 5
}

fn Rig.let_stations_talk(edit self) {
  if not @do_stations_say_names { return @modem.station_says(tricky_audio) }
  for station in [studio, booth] { @modem.station_says(station.host, from: station) }
}

pub fn Rig.run(edit self, time: Duration) {
  for _ in 0..time / tick { @tick() }
}

// Runs until something has happened, and returns how long that took. That's expected to be no
// longer than the limit.
pub fn Rig.time_until(
  edit self,
  has_happened: fn(Rig) -> Bool,
  limit: Duration = 1h,
  gap: Duration = tick,
) -> Duration {
  start = @now
  while not has_happened(self) {
    expect @now - start < limit
    @tick(after: gap)
  }

  @now - start
}

// Runs until the modem is next sent this command, and returns how long that took.
pub fn Rig.time_to(edit self, command: Str) -> Duration {
  before = @modem.commands.size
  @time_until(rig => rig.modem.commands[before..].has(command))
}

// Runs until the keeper has this status.
pub fn Rig.reach(edit self, status: Status, limit: Duration) {
  _ = @time_until(rig => rig.keeper.status() == status, limit)
}

pub fn Rig.stay(edit self, status: Status, time: Duration) {
  for _ in 0..time / tick {
    @tick()
    expect @keeper.status() == status
  }
}

// Returns the commands that changed something, without the questions.
pub fn Rig.steps_taken(self, since: Int = 0) -> List<Text> {
  @modem.commands[since..].filter(command => not command.ends_with("?"))
}

pub fn Rig.codes_sent(self, since: Int = 0) -> List<Text> {
  @modem.commands[since..].filter_map(command => copy (try command.strip_prefix("UNLOCK ")))
}

// Expects audio to be getting through in both directions.
pub fn Rig.expect_on_air(edit self) {
  expect @keeper.status() == :online
  @played.clear()
  @keeper.send_audio(tricky_audio, bytes => @modem.write(bytes))
  @run(1s)
  expect @played == tricky_audio.repeat(1s / tick) and @modem.station_heard.ends_with(tricky_audio)
}

pub fn on_air() -> Rig {
  var rig = Rig.new()
  rig.run(15s)
  rig.expect_on_air()
  rig
}

// Modems at each edge of what PROTOCOL.md allows. Thin noise pauses, and thick noise doesn't.
pub fn each_awkward_modem() -> Quirks {
  Quirks { reply_delay: each(0s, 1s), boot_time: each(1s, 3s), boot_noise: each(0, 3, 2000) }
}

pub fn on_air_with(quirks: Quirks) -> Rig {
  var rig = Rig.new()
  rig.modem.quirks = quirks
  rig.run(25s)
  rig.expect_on_air()
  rig
}

// The commands that an internal fault can spoil.
pub table Spoiled | prefix: Str {
  everything      | ""
  sync            | "SYNC"
  ask_sim         | "SIM?"
  unlock          | "UNLOCK"
  ask_network     | "NET?"
  ask_data        | "DATA?"
  attach          | "ATTACH"
  ask_session     | "LINK?"
  open            | "OPEN"
  radio           | "RADIO"
  detach          | "DETACH"
  close           | "CLOSE"
}

// What a person may enter, for a SIM whose code is 7777.
pub table Guess | digits: Str {
  configured    | "1234"
  wrong         | "5555"
  longer        | "12340000"
  right         | "7777"
}

// The right code is only refused while another is being tried, or once it has unlocked the SIM.
pub fn Rig.may_refuse_right_code(self, refusal: CodeRefused) -> Bool {
  has_unlocked = @codes_sent().last() == Guess.right.digits and @keeper.tries_left() is none
  refusal is :still_trying_another or (refusal is :not_needed and has_unlocked)
}
