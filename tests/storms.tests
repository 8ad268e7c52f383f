// Generated runs of bad luck. After each, the box has to get back on the air by itself.

import modem { Status }
import ../simulator { Quirks, Restart, Station, World }
import ./rig { Guess, Rig, Spoiled, Tenths, booth, line_speed, new_keeper, on_air, studio, tick }

// The rig keeps 5 for its audio to spell.
type Bars = Int where 0 <= it <= 4

// What poor coverage can do, and what a working modem may.
type Weather =
  | quirks(Tenths, Tenths, u8)
  | signal(Bars)
  | coverage(Bool)
  | denied(Bool)
  | network_delay(u8)
  | station_accepts(Bool)
  | station_silent(Bool)
  | drop_session
  | drop_data

// What else can go wrong.
type Mishap =
  | weather(Weather)
  | crash
  | hang(Restart)
  | break_down(Restart, Spoiled)
  | sim_present(Bool)
  | lose_commands(Bool)
  | line_speed(u8)
  | overrun(u8)
  | noise(List<u8>)
  | restart_box
  | restart_box_with_record

// How long passes after each event. The short ones land in the middle of a check.
table Pause | time: Duration {
  one_tick  | tick
  moment    | 300ms
  seconds   | 3s
  long      | 40s
}

type Spell = List<(Weather, Pause)> where it.size <= 24
type Storm = List<(Mishap, Pause)> where it.size <= 24

fn change_weather(edit rig: Rig, weather: Weather) {
  match weather {
    :quirks(delay, boot, noise) => rig.modem.quirks = Quirks {
      reply_delay: delay * 100ms,
      boot_time: 1s + boot * 200ms,
      boot_noise: u16(noise) * noise,
    }
    :signal(bars) => rig.modem.change_signal(bars)
    :coverage(has) => rig.modem.world.has_coverage = has
    :denied(is_denied) => rig.modem.world.is_denied = is_denied
    :network_delay(seconds) => rig.modem.world.network_delay = Int(seconds) * 1s
    :station_accepts(accepts) => rig.modem.world.station_accepts = accepts
    :station_silent(is_silent) => rig.is_station_silent = is_silent
    :drop_session => rig.modem.drop_session()
    :drop_data => rig.modem.drop_data()
  }
}

fn restarts_box(mishap: Mishap?) -> Bool { mishap is some(:restart_box | :restart_box_with_record) }

// `idle_limit` is the setting of a box that restarts.
fn suffer(edit rig: Rig, mishap: Mishap, idle_limit: Duration? = none) {
  match mishap {
    :weather(weather) => change_weather(edit rig, weather)
    :crash => rig.modem.crash()
    :hang(until) => rig.modem.hang(until)
    :break_down(until, spoiled) => rig.modem.break_down(until, spoiled.prefix)
    :sim_present(has) => rig.modem.world.has_sim = has
    :lose_commands(loses) => rig.loses_commands = loses
    :line_speed(bytes) => rig.bytes_per_tick = bytes
    :overrun(size) => {
      rig.in_transit.extend(rig.modem.read(rig.now))
      rig.in_transit.remove_range(0, min(Int(size), rig.in_transit.size))
      rig.keeper.report_line_error(rig.now)
    }
    :noise(bytes) => rig.in_transit.extend(concat([[u8(0xff)], bytes]))
    :restart_box => rig.keeper = new_keeper("1234", idle_limit: idle_limit)
    :restart_box_with_record => rig.restart_box(idle_limit)
  }
}

fn calm_down(edit rig: Rig) {
  world = rig.modem.world
  rig.modem.world = World { sim_code: world.sim_code, tries_left: world.tries_left }
  rig.is_station_silent = false
  rig.loses_commands = false
  rig.bytes_per_tick = line_speed
}

test "no weather restarts the modem, and the session comes back after it" (spell: Spell) {
  var rig = on_air()
  for (weather, pause) in spell {
    change_weather(edit rig, weather)
    rig.run(pause.time)
  }

  calm_down(edit rig)
  rig.run(90s)
  rig.expect_on_air()
  expect rig.modem.restarts.is_empty()
}

test "no weather restarts the modem, even with a line error now and then" (
  spell: Spell,
  extra_ticks: u8,
) {
  // A slow modem needs this long to get through a check, if the error hides its padding.
  gap = 9s + Int(extra_ticks) * tick
  var rig = on_air(), last_error = MonotonicTime.distant_past()
  for (weather, pause) in spell {
    change_weather(edit rig, weather)
    for _ in 0..pause.time / tick {
      rig.tick()
      if rig.now - last_error < gap { continue }
      rig.keeper.report_line_error(rig.now)
      last_error = rig.now
    }
  }

  calm_down(edit rig)
  rig.run(90s)
  rig.expect_on_air()
  expect rig.modem.restarts.is_empty()
}

type Cutoff = coverage | denied | sim | crash | hang(Restart)

test "a box that has been cut off shows no bars but those of its present search" (
  spell: Spell,
  cutoff: Cutoff,
  misses_notices: Bool,
) {
  var rig = on_air(), reported_in_search: Int? = none
  for (weather, pause) in spell {
    change_weather(edit rig, weather)
    rig.run(pause.time)
    if weather is :signal(bars) { reported_in_search = bars }
    if rig.modem.level is not :unlocked { reported_in_search = none }
  }

  rig.modem.world.has_coverage = cutoff is :denied | :sim
  match cutoff {
    :coverage => {}
    :denied => rig.modem.world.is_denied = true
    :sim => rig.modem.world.has_sim = false
    :crash => rig.modem.crash()
    :hang(until) => rig.modem.hang(until)
  }

  rig.loses_notices = misses_notices
  rig.run(90s)

  // A report stands until the keeper knows that the modem has started again. Noise hides +BOOT.
  hears_boot = not misses_notices and rig.modem.quirks.boot_noise == 0
  if cutoff is :hang(_) or (cutoff is :crash and hears_boot) { reported_in_search = none }
  expect rig.keeper.signal() is none or rig.keeper.signal() == reported_in_search
}

test "the session comes back after any storm" (storm: Storm) {
  var rig = Rig.new()
  for (mishap, pause) in storm {
    suffer(edit rig, mishap)
    rig.run(pause.time)
  }

  calm_down(edit rig)
  rig.run(7m)
  rig.expect_on_air()
}

test "no storm gets a wrong code tried twice" (storm: Storm, ticks_before: u8) {
  var rig = Rig.new(World { sim_code: "7777" })

  // The code is first sent a little after five seconds.
  rig.run(5s + Int(ticks_before % 10) * tick)
  for (mishap, pause) in storm {
    suffer(edit rig, mishap)
    rig.run(pause.time)
  }

  calm_down(edit rig)
  rig.run(7m)
  expect rig.modem.world.tries_left == 2
  expect rig.keeper.status() is :down(:code_rejected | :code_needed)
}

test "a reply that's held up past its timeout doesn't spoil what follows" (ticks_before: u8) {
  var rig = Rig.new()
  rig.run(Int(ticks_before) * tick)
  rig.bytes_per_tick = 0
  rig.run(2500ms)  // A command times out after 2 seconds.
  rig.bytes_per_tick = line_speed
  rig.run(20s)
  rig.expect_on_air()
  expect rig.modem.restarts.is_empty() and rig.modem.world.tries_left == 3
}

// With `until_code`, the next event lands while a code is on its way or unanswered.
type Ordeal =
  | mishap(Mishap)
  | request(Request)
  | enter(Guess)
  | lose_replies
  | wait(Pause)
  | until_code

type Ordeals = List<Ordeal> where it.size <= 40

// Runs for a while, and expects that no code is sent that the SIM has rejected since `run_start`.
fn watch_codes(edit rig: Rig, run_start: Int, time: Duration, stops_at_code: Bool = false) {
  for _ in 0..time / tick {
    (commands, wrong) = (rig.modem.commands.size, rig.modem.wrong_codes.size)
    rig.tick()
    code = rig.codes_sent(commands).first() else continue
    expect not rig.modem.wrong_codes[run_start..wrong].has(code)
    if stops_at_code { return }
  }
}

test "no storm gets an entered code retried, or the right one ruled out" (
  ordeals: Ordeals,
  is_slow: Bool,
) {
  var rig = Rig.new(World { sim_code: "7777" }), run_start = 0
  if is_slow { rig.modem.quirks.reply_delay = 1s }
  watch_codes(edit rig, run_start, 10s, stops_at_code: true)
  for ordeal in ordeals {
    match ordeal {
      :mishap(mishap) => suffer(edit rig, mishap)
      :request(request) => ask(edit rig, request)
      :enter(guess) => rig.keeper.enter_code(guess.digits) catch refusal {
        expect guess is not :right or rig.may_refuse_right_code(refusal)
      }
      :lose_replies => {
        rig.bytes_per_tick = 0
        watch_codes(edit rig, run_start, 1s)
        suffer(edit rig, :overrun(255))
        rig.bytes_per_tick = line_speed
      }
      :wait(pause) => watch_codes(edit rig, run_start, pause.time)
      :until_code => watch_codes(edit rig, run_start, 15s, stops_at_code: true)
    }

    if ordeal is :mishap(mishap) and restarts_box(mishap) {
      rig.tick()  // This cuts the power, which ends whatever the last run had sent.
      run_start = rig.modem.wrong_codes.size
    }
  }

  calm_down(edit rig)
  rig.call(studio)
  watch_codes(edit rig, run_start, 7m)
  if rig.modem.world.tries_left == 0 {
    expect rig.keeper.status() == :down(:sim_blocked)
    expect ordeals.count(ordeal => ordeal is :enter(guess) and guess is not :right) >= 2
  } else {
    if rig.keeper.status() is :online {
      expect rig.keeper.enter_code("7777") fails :not_needed
    } else {
      rig.keeper.enter_code("7777")
    }

    watch_codes(edit rig, run_start, 5m)
    rig.expect_on_air()
  }
}

type Request = call_studio | call_booth | hang_up | switch_off

fn station_of(request: Request) -> Station? {
  match request {
    :call_studio => studio
    :call_booth => booth
    :hang_up | :switch_off => none
  }
}

fn ask(edit rig: Rig, request: Request) {
  if station_of(request) is some(station) { return rig.call(station) }
  if request is :hang_up { rig.keeper.hang_up(rig.now) } else { rig.keeper.switch_off(rig.now) }
}

// A box, and its program's latest request.
data Guest { rig: Rig, request: Request = :call_studio, asked_at: MonotonicTime }

fn Guest.new() -> Guest {
  var rig = on_air()
  rig.do_stations_say_names = true
  Guest { asked_at: rig.now, rig }
}

fn Guest.ask(edit self, request: Request) {
  if request != @request { (@request, @asked_at) = (request, @rig.now) }
  ask(edit @rig, request)
}

// A box that restarts loses what its UART held, and has to make its request again.
fn Guest.suffer(edit self, mishap: Mishap, idle_limit: Duration? = none) {
  suffer(edit @rig, mishap, idle_limit)
  if not restarts_box(mishap) { return }
  _ = @rig.modem.read(@rig.now)
  @rig.in_transit.clear()
  ask(edit @rig, @request)
}

// Runs for a while, and expects that audio only passes to and from the station that's wanted.
fn Guest.talk(edit self, time: Duration) {
  wanted = station_of(@request)
  for _ in 0..time / tick {
    (was_off, restarts) = (@rig.keeper.status() is :switched_off, @rig.modem.restarts.size)
    @rig.played.clear()
    @rig.tick()

    expect wanted is not none or @rig.played == ""
    for station in [studio, booth] {
      expect station == wanted or not @rig.played.contains(station.host)
    }

    if @rig.keeper.status() is :online {
      expect wanted is not none and (@rig.modem.station() is none or @rig.modem.station() == wanted)
    }

    if @request is :switch_off {
      expect @rig.modem.restarts[restarts..].all(restart => restart is :power)
      if was_off or @rig.now - @asked_at >= 5s { expect @rig.keeper.status() == :switched_off }
    }
  }
}

fn Guest.expect_request_met(edit self, time: Duration) {
  calm_down(edit @rig)
  @talk(time)
  expect @rig.modem.station() == station_of(@request)
  expect @rig.keeper.status() == match @request {
    :hang_up => Status.standing_by
    :switch_off => :switched_off
    :call_studio | :call_booth => :online
  }
}

type BusySpell = List<(Weather?, Request?, Pause)> where it.size <= 24
type BusyStorm = List<(Mishap?, Request?, Pause)> where it.size <= 24

test "no storm lets the guest hear or be heard by a station that isn't wanted" (storm: BusyStorm) {
  var guest = Guest.new()
  for (mishap, request, pause) in storm {
    if mishap is some(trouble) { guest.suffer(trouble) }
    if request is some(latest) { guest.ask(latest) }
    guest.talk(pause.time)
  }

  guest.expect_request_met(7m)
}

test "no requests get a healthy modem restarted, in any weather" (spell: BusySpell) {
  var guest = Guest.new()
  for (weather, request, pause) in spell {
    if weather is some(change) { change_weather(edit guest.rig, change) }
    if request is some(latest) { guest.ask(latest) }
    before = guest.rig.modem.restarts.size
    guest.talk(pause.time)
    expect guest.request is :switch_off or guest.rig.modem.restarts.size == before
  }

  guest.expect_request_met(90s)
  expect guest.rig.modem.restarts.all(restart => restart is :power)
}

test "in any storm, a box is only switched off when it's idle, and always once it has hung up" (
  storm: BusyStorm,
  extra_seconds: u8,
) {
  limit = 2s + Int(extra_seconds % 60) * 1s
  var rig = Rig.new()
  rig.keeper = new_keeper("1234", idle_limit: limit)
  rig.do_stations_say_names = true
  var guest = Guest { asked_at: rig.now, rig }
  var count_began = guest.rig.now, has_been_online = false
  for (mishap, request, pause) in storm {
    if mishap is some(trouble) { guest.suffer(trouble, idle_limit: limit) }
    if restarts_box(mishap) { (count_began, has_been_online) = (guest.rig.now, false) }
    if request is some(latest) {
      (count_began, has_been_online) = (guest.rig.now, has_been_online and latest == guest.request)
      guest.ask(latest)
    }

    for _ in 0..pause.time / tick {
      was_off = guest.rig.keeper.status() is :switched_off
      guest.talk(tick)
      (status, waited) = (guest.rig.keeper.status(), guest.rig.now - count_began)
      if status is :online { has_been_online = true }
      if guest.request is :hang_up and waited >= limit + 4s { expect status == :switched_off }
      if status is :switched_off and not was_off and guest.request is not :switch_off {
        expect waited >= limit and not has_been_online
      }
    }
  }
}
