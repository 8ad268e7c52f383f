// A program that calls another station.

import modem { Offline }
import ../simulator { Restart, Station, World }
import ./rig { Rig, booth, on_air, studio, tick }
import ./stalls { stalled }

test "a refused call changes nothing, and nor does calling the station that's wanted" {
  var rig = on_air()
  before = rig.modem.commands.size
  rig.call(studio)
  expect rig.keeper.call(rig.now, each("", "a b", "h".repeat(254)), 9001) fails :host
  expect rig.keeper.call(rig.now, "booth", 0) fails :port
  rig.stay(:online, 10s)
  rig.expect_on_air()
  expect rig.steps_taken(before) == []

  rig.modem.drop_session()
  rig.run(2s)
  expect rig.modem.station() == studio
}

test "a call partway through a block drops the rest, and moves the guest for good" {
  var rig = on_air()
  (before, studio_heard) = (rig.modem.commands.size, rig.modem.heard_by(studio))
  rig.played.clear()
  _ = rig.keeper.step(rig.now, "+AUDIO 18\r\nfirst one", audio => rig.played.extend(audio))
  rig.call(booth)
  expect rig.keeper.send_audio("Hello", _ => {}) fails Offline {}

  rig.in_transit.extend("\r\n+BOOT\r\n\r\n")
  rig.stay(:hanging_up, 4 * tick)  // That's CLOSE and the check's questions.
  rig.reach(:online, 2s - 4 * tick)
  expect rig.played == "first one" and rig.keeper.signal() == 4
  expect rig.steps_taken(before) == ["CLOSE", "OPEN booth 9001"]
  rig.keeper.send_audio("Hello", bytes => rig.modem.write(bytes))
  expect rig.modem.heard_by(booth) == "Hello" and rig.modem.heard_by(studio) == studio_heard

  rig.modem.crash()
  rig.run(15s)
  rig.expect_on_air()
  expect rig.modem.station() == booth
}

test "another spelling or port is another station" {
  station = each(
    Station { ..studio, host: "Studio" },
    Station { ..studio, port: 9001 },
    Station { host: "h".repeat(253), port: 65535 },
  )
  var rig = on_air()
  rig.call(station)
  rig.reach(:online, 2s)
  expect rig.modem.station() == station
}

test "a call before the first step opens just that station" {
  var rig = Rig.new()
  rig.call(booth)
  rig.reach(:online, 15s)
  expect rig.steps_taken() == ["SYNC", "UNLOCK 1234", "ATTACH internet", "OPEN booth 9001"]
}

test "calling straight back doesn't call off the CLOSE" {
  var rig = on_air()
  before = rig.modem.commands.size
  if each(true, false) { rig.call(booth) } else { rig.keeper.hang_up(rig.now) }
  rig.call(studio)
  rig.reach(:online, 2s)
  expect rig.steps_taken(before) == ["CLOSE", "OPEN studio 9000"]
}

test "a call cancels each OPEN that's still waiting, even one that has timed out" {
  var rig = Rig.new()
  rig.reach(:attaching, 15s)
  rig.modem.world.network_delay = 40s
  _ = rig.time_to("OPEN studio 9000")
  rig.run(35s)
  rig.call(booth)
  expect rig.time_to("CLOSE") == tick
  _ = rig.time_until(
    box => box.keeper.status() is :online or box.modem.station() == studio,
    90s - tick,
  )
  expect rig.modem.station() == booth
}

test "a call ends the wait after a refusal" {
  var rig = Rig.new(World { refusing: [studio] })
  rig.run(5m)
  rig.reach(:opening, 1m)
  rig.reach(:down(:refused), 1s)
  rig.run(2s)
  rig.call(booth)
  rig.reach(:online, 2s)
  expect rig.modem.station() == booth
}

test "a call ends the wait after a stall, and audio doesn't bring that station back" {
  var rig = stalled()
  before = rig.modem.commands.size
  rig.played.clear()
  rig.call(booth)
  rig.modem.station_says("Are you there?", from: studio)
  rig.is_station_silent = false
  rig.reach(:online, 2s)
  expect rig.played == "" and rig.modem.station() == booth
  expect rig.steps_taken(before) == ["CLOSE", "OPEN booth 9001"]
}

test "a guest who calls from a stall can't be heard until the new station is online" {
  var rig = stalled()
  studio_heard = rig.modem.heard_by(studio)
  expect rig.keeper.send_audio("Hello?", bytes => rig.modem.write(bytes)) fails Offline {}

  rig.call(booth)
  called_at = rig.now
  while rig.keeper.status() is not :online {
    expect rig.keeper.send_audio("Hello?", bytes => rig.modem.write(bytes)) fails Offline {}
    rig.tick()
    expect rig.now - called_at <= 2s
  }

  rig.keeper.send_audio("Hello", bytes => rig.modem.write(bytes))
  expect rig.modem.heard_by(booth) == "Hello" and rig.modem.heard_by(studio) == studio_heard
}

fn call_each_in_turn(edit rig: Rig, time: Duration) {
  for second in 0..time / 1s {
    rig.call(if second % 2 == 0 { booth } else { studio })
    rig.run(1s)
  }
}

test "a hung modem gets its remedies in order, through a call every second" {
  var rig = on_air()
  rig.modem.hang(until: :power)
  call_each_in_turn(edit rig, 2m)
  expect rig.modem.restarts == Restart.all
}

test "a long search turns the radio off once, through a call every second" {
  var rig = on_air()
  before = rig.modem.commands.size
  rig.modem.world.has_coverage = false
  call_each_in_turn(edit rig, 11m)
  expect rig.steps_taken(before) == ["CLOSE", "RADIO OFF", "RADIO ON"] and rig.modem.restarts == []
}
