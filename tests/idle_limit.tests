// A box that's left idle, and switches itself off.

import modem { Offline, Pins, Status }
import ../simulator { Modem, Restart, World }
import ./rig { Rig, booth, new_keeper, on_air, studio, tick }

fn with_limit(take world: World = World { sim_code: "1234" }, idle_limit: Duration = 10m) -> Rig {
  Rig { keeper: new_keeper("1234", idle_limit: idle_limit), modem: Modem.new(world) }
}

fn online() -> Rig {
  var rig = with_limit()
  rig.reach(:online, 15s)
  rig
}

// Returns the time of the hang-up.
fn hang_up(edit rig: Rig) -> MonotonicTime {
  rig.keeper.hang_up(rig.now)
  rig.now
}

// Runs until the idle count has gone up by this much. A call's count stands still while it's
// searching, attaching or opening.
fn run_idle(edit rig: Rig, time: Duration, is_call: Bool) {
  for _ in 0..time / tick {
    if is_call {
      _ = rig.time_until(
        box => box.keeper.status() is not :down(:searching) | :attaching | :opening
      )
    }

    rig.tick()
  }
}

// Expects this status a second before the deadline, and the power to be cut a second after it. A
// call's deadline is put off for as long as its count stands still.
fn expect_cut_at(
  edit rig: Rig,
  deadline: MonotonicTime,
  status: Status = :standing_by,
  is_call: Bool = false,
) {
  before = rig.modem.restarts.size
  run_idle(edit rig, deadline - 1s - rig.now, is_call)
  expect rig.keeper.status() == status and rig.modem.restarts.size == before
  expect rig.keeper.send_audio("Hello?", _ => {}) fails Offline {}
  run_idle(edit rig, 2s, is_call)
  expect rig.keeper.status() == :switched_off and rig.keeper.signal() is none
  expect rig.modem.restarts[before..] == [Restart.power]
}

test "a box stays on while it's online, and switches off for good ten minutes after hanging up" {
  var rig = online()
  rig.stay(:online, 1h)
  expect rig.modem.restarts == []

  before = rig.modem.commands.size
  start = hang_up(edit rig)
  expect_cut_at(edit rig, start + 10m)
  expect rig.steps_taken(before) == ["CLOSE"]
  for _ in 0..3600 {
    rig.now += 1s
    expect rig.keeper.step(rig.now, "", _ => {}) is :nothing
    expect rig.keeper.send_audio("Hello?", _ => {}) fails Offline {}
  }
}

test "a box that hangs up before its first step switches off, and a call starts it again" {
  var rig = with_limit()
  start = hang_up(edit rig)
  expect_cut_at(edit rig, start + 10m)
  expect rig.steps_taken() == ["SYNC", "UNLOCK 1234", "ATTACH internet"]

  rig.stay(:switched_off, start + 20m - rig.now)
  rig.call(booth)
  rig.reach(:online, 15s)
  expect rig.modem.station() == booth
}

test "hanging up again begins the count afresh, and changes nothing else" {
  var rig = online()
  before = rig.modem.commands.size
  start = hang_up(edit rig)
  rig.run(9m)
  rig.keeper.hang_up(rig.now)
  expect_cut_at(edit rig, start + 19m)
  expect rig.steps_taken(before) == ["CLOSE"]
}

test "a refused call doesn't begin the count afresh" {
  var rig = online()
  start = hang_up(edit rig)
  rig.run(9m)
  expect rig.keeper.call(rig.now, "", 9001) fails :host
  expect rig.keeper.call(rig.now, "booth", 0) fails :port
  expect_cut_at(edit rig, start + 10m)
}

test "a call in the last second keeps the box on" {
  var rig = online()
  rig.keeper.hang_up(rig.now)
  rig.run(10m - 1s)
  rig.call(booth)
  rig.reach(:online, 2s)
  rig.stay(:online, 1h)
  expect rig.modem.station() == booth and rig.modem.restarts == []
}

test "troubles don't begin the count afresh" {
  var rig = online()
  start = hang_up(edit rig)
  rig.run(3m)
  rig.modem.drop_data()
  rig.reach(:down(:detached), 1s)
  rig.reach(:standing_by, 15s)

  rig.run(start + 6m - rig.now)
  rig.modem.crash()
  rig.reach(:unlocking, 15s)
  rig.reach(:standing_by, 15s)
  expect_cut_at(edit rig, start + 10m)
}

test "remedies don't begin the count afresh" {
  var rig = online()
  start = hang_up(edit rig)
  rig.modem.hang(until: :power)
  rig.reach(:standing_by, 5m)
  expect rig.modem.restarts == [Restart.command, :reset_pin, :power]
  expect_cut_at(edit rig, start + 10m)
}

test "a hung modem is switched off with no remedy, and the limit applies again after a hang-up" {
  var rig = online()
  start = hang_up(edit rig)
  rig.run(10m - 2s)
  rig.modem.hang(until: :power)
  rig.reach(:switched_off, 3s)
  expect rig.modem.restarts == [Restart.power]

  rig.run(start + 11m - rig.now)
  rig.keeper.hang_up(rig.now)
  rig.reach(:standing_by, 15s)
  rig.stay(:standing_by, start + 21m - 1s - rig.now)
  expect_cut_at(edit rig, start + 21m)
}

test "without a limit, a box stands by for hours" {
  var rig = on_air()
  rig.keeper.hang_up(rig.now)
  rig.reach(:standing_by, 1s)
  rig.stay(:standing_by, 2h)
}

test "the count begins at a request that comes long before the first step, and is exact" {
  var rig = with_limit()
  start = hang_up(edit rig)
  _ = rig.keeper.step(start + 10m - 1us, "", _ => {})
  expect rig.keeper.status() == :starting
  expect rig.keeper.step(start + 10m, "", _ => {}) == :set_pins(Pins { power: false, reset: false })
  expect rig.keeper.status() == :switched_off
}

test "the shortest limit still lets CLOSE come before the cut" {
  var rig = with_limit(idle_limit: 1us)
  while rig.keeper.status() is not :online {
    rig.keeper.call(rig.now + tick, "studio", 9000)  // This is the time of the next step.
    rig.tick()
  }

  before = rig.modem.commands.size
  rig.keeper.hang_up(rig.now)
  rig.reach(:switched_off, 2 * tick)
  expect rig.modem.commands[before..] == ["CLOSE"]
}

test "the longest limit doesn't run out early" {
  var rig = with_limit(idle_limit: MonotonicTime.distant_future() - MonotonicTime.distant_past())
  rig.keeper.hang_up(rig.now + 1us)
  _ = rig.keeper.step(MonotonicTime.distant_future(), "", _ => {})
  expect rig.keeper.status() == :starting
}

test "a call that can't get through is switched off, counting from the first step" {
  (world, status) = each<(World, Status)>(
    (World { has_sim: false }, :down(:no_sim)),
    (World { sim_code: "7777" }, :down(:code_rejected)),
    (World { sim_code: "1234", tries_left: 2 }, :down(:code_needed)),
    (World { sim_code: "1234", tries_left: 0 }, :down(:sim_blocked)),
    (World { is_denied: true }, :down(:denied)),
    (World { station_accepts: false }, :down(:refused)),
  )
  var rig = with_limit(world)
  rig.keeper.report_line_error(rig.now)
  expect rig.keeper.call(rig.now, "", 9001) fails :host
  rig.now += 1h
  expect_cut_at(edit rig, rig.now + 10m, status, is_call: true)
}

test "an accepted call begins the count afresh, even to the station that's wanted" {
  var rig = online()
  rig.modem.world.station_accepts = false
  rig.call(booth)
  rig.run(9m)
  rig.call(each(studio, booth))
  expect_cut_at(edit rig, rig.now + 10m, :down(:refused), is_call: true)
  expect rig.modem.restarts == [Restart.power]
}

test "an entered code doesn't begin the count afresh, and codes are remembered after the cut" {
  var rig = with_limit(World { sim_code: "7777" })
  start = hang_up(edit rig)
  rig.run(9m)
  rig.keeper.enter_code("7777")
  expect_cut_at(edit rig, start + 10m)

  rig.call(studio)
  rig.reach(:online, 15s)
  expect rig.codes_sent() == ["1234", "7777", "7777"] and rig.keeper.rejected_count() == 1
}

test "a call that has dropped still comes back, however long that takes" {
  var rig = online()
  rig.modem.world =
    each(World { has_coverage: false }, World { has_sim: false }, World { station_accepts: false })
  rig.modem.drop_session()
  rig.run(1m)
  rig.call(studio)  // It's still the same call.
  rig.run(15m)
  rig.modem.world = World {}
  rig.reach(:online, 35s)
  expect rig.modem.restarts == []
}

test "poor coverage doesn't end a call that has never been online, even with line errors" {
  var rig = with_limit(each(World { has_coverage: false }, World { network_delay: 1h }))
  for _ in 0..75 {
    rig.run(20s)
    rig.keeper.report_line_error(rig.now)
  }

  rig.modem.world = World {}
  rig.reach(:online, 65s)
  expect rig.modem.restarts == []
}

test "a box that has hung up switches off without coverage too" {
  var rig = online()
  start = hang_up(edit rig)
  rig.modem.world.has_coverage = false
  expect_cut_at(edit rig, start + 10m, :down(:searching))
}

test "a hang-up that comes between the limit and the next step keeps the box on" {
  var rig = online()
  rig.keeper.hang_up(rig.now)
  rig.reach(:standing_by, 1s)
  rig.now += 11m
  start = hang_up(edit rig)
  expect_cut_at(edit rig, start + 10m)
}

test "line errors or a crash don't switch off a call that has only lacked coverage" {
  var rig = with_limit(World { sim_code: "1234", has_coverage: false })
  rig.run(11m)
  if each(true, false) {
    rig.keeper.report_line_error(rig.now)
    _ = rig.time_to("SYNC")
    rig.tick()  // This brings about half of the padding.
    rig.keeper.report_line_error(rig.now)
  } else {
    rig.modem.crash()
  }

  rig.run(10s)
  rig.modem.world.has_coverage = true
  rig.reach(:online, 15s)
}

// A box that has called a station that refuses, and gets coverage after this long.
fn refused_after(cellar: Duration) -> Rig {
  var rig = with_limit(World { sim_code: "1234", has_coverage: false, station_accepts: false })
  rig.run(cellar)
  rig.modem.world.has_coverage = true
  rig
}

test "a call that has waited for coverage gets its retries" {
  var rig = refused_after(11m)
  rig.run(1m)
  rig.modem.world.station_accepts = true
  rig.reach(:online, 35s)
}

test "the count stands still while a call may just lack coverage, and then carries on" {
  // The limit comes after the cellar, and after some half a minute of attaching and opening.
  (cellar, still_on, off) = each((11m, 21m, 22m), (0s, 10m + 15s, 11m))
  var rig = refused_after(cellar)
  rig.run(still_on - cellar)
  expect rig.modem.restarts == [] and rig.keeper.status() is :opening | :down(:refused)
  rig.reach(:switched_off, off - still_on)
  expect rig.modem.commands.last() == "CLOSE"
}
