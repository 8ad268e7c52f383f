// A program that hangs up, and a box that stands by.

import modem { Offline }
import ../simulator { Restart, World }
import ./rig { Rig, on_air, studio, tick }

test "a box that hangs up closes its session once, and stands by until it calls" {
  var rig = on_air()
  before = rig.modem.commands.size
  rig.played.clear()
  rig.keeper.hang_up(rig.now)
  expect "{rig.keeper.status()}" == "hanging up"
  expect rig.keeper.send_audio("Bye", _ => {}) fails Offline {}

  rig.reach(:standing_by, 1s)
  rig.stay(:standing_by, 15m)
  expect "{rig.keeper.status()}" == "standing by"
  expect rig.steps_taken(before) == ["CLOSE"] and rig.played == ""

  rig.call(studio)
  expect rig.keeper.status() == :opening
  rig.reach(:online, 2s)
  rig.expect_on_air()
  expect rig.steps_taken(before) == ["CLOSE", "OPEN studio 9000"]
}

fn standing_by() -> Rig {
  var rig = Rig.new()
  rig.keeper.hang_up(rig.now)
  rig.reach(:standing_by, 15s)
  rig
}

test "a box that's standing by restores what it loses, even unannounced, and opens nothing" {
  misses_notices = each(false, true)
  var rig = standing_by()
  rig.modem.drop_data()
  if misses_notices { _ = rig.modem.read(rig.now) }
  rig.reach(:down(:detached), if misses_notices { 6s } else { tick })
  rig.reach(:standing_by, 2s)

  rig.loses_notices = misses_notices
  rig.modem.crash()
  rig.reach(:unlocking, 6s)
  rig.reach(:standing_by, 5s)

  rig.modem.world.has_coverage = false
  rig.reach(:down(:searching), if misses_notices { 6s } else { tick })
  rig.modem.world.has_coverage = true
  rig.reach(:standing_by, 5s)

  (unlock, attach) = ("UNLOCK 1234", "ATTACH internet")
  expect rig.steps_taken() == ["SYNC", unlock, attach, attach, unlock, attach, attach]
}

test "a box that's standing by checks each stage every five seconds, however often it hangs up" {
  var rig = standing_by()
  for _ in 0..3 {
    before = rig.modem.commands.size
    rig.keeper.hang_up(rig.now)
    expect rig.time_to("SIM?") == 5s
    rig.run(3 * tick)
    expect rig.modem.commands[before..] == ["SIM?", "NET?", "DATA?"]
  }
}

test "a data service that keeps dropping is backed off, until the box has stood by for a while" {
  var rig = standing_by()
  for (held, delay) in [(0s, 0s), (0s, 1s), (29s, 2s), (30s, 0s)] {
    rig.run(held)
    rig.modem.drop_data()
    expect rig.time_to("SIM?") == delay + tick
    rig.reach(:standing_by, 2s)
  }
}

test "hanging up waits neither for an unanswered OPEN nor for the next try" {
  var rig = Rig.new(World { station_accepts: false })
  rig.run(2m)
  if each(true, false) { rig.modem.world = World { network_delay: 20s } }
  _ = rig.time_to("OPEN studio 9000")
  rig.run(2s)
  rig.keeper.hang_up(rig.now)
  expect rig.time_to("CLOSE") == tick
  rig.reach(:standing_by, 1s)
  rig.stay(:standing_by, 1m)
  expect rig.modem.station() is none
}

test "CLOSE is repeated until it's confirmed, and the station isn't heard meanwhile" {
  var rig = on_air()
  rig.played.clear()
  rig.loses_commands = true
  rig.keeper.hang_up(rig.now)
  rig.run(3s)
  expect rig.keeper.status() == :down(:modem_silent) and rig.modem.station() is not none

  rig.loses_commands = false
  rig.reach(:standing_by, 3s)
  expect rig.modem.station() is none and rig.played == "" and rig.modem.restarts == []
}

test "a modem that answers each CLOSE with ERROR is restarted, and the station isn't heard" {
  var rig = on_air()
  rig.modem.break_down(until: :command, prefix: "CLOSE")
  before = rig.modem.commands.size
  rig.played.clear()
  rig.keeper.hang_up(rig.now)
  rig.reach(:standing_by, 15s)
  expect rig.steps_taken(before)
    == ["CLOSE", "CLOSE", "CLOSE", "RESTART", "CLOSE", "UNLOCK 1234", "ATTACH internet"]
  expect rig.modem.restarts == [Restart.command] and rig.played == ""
}

test "a fault shows even if it comes before CLOSE is sent" {
  var rig = on_air()
  rig.keeper.hang_up(rig.now)
  is_damage = each(true, false)
  if is_damage { rig.keeper.report_line_error(rig.now) } else { rig.in_transit.extend("+BOOT\r\n") }
  rig.tick()
  expect rig.keeper.status() == :down(if is_damage { :line_damaged } else { :modem_restarted })
  rig.reach(:standing_by, 1s)
}
