// A station whose audio comes back while the keeper is waiting to close the session.

import ./rig { Rig, on_air }

// The station has been silent for five minutes, and the next stall was two seconds ago.
pub fn stalled() -> Rig {
  var rig = on_air()
  rig.is_station_silent = true
  rig.run(5m)
  rig.reach(:online, 35s)
  rig.reach(:down(:stalled), 10s)
  rig.stay(:down(:stalled), 2s)
  rig
}

test "a stalled session is kept when its audio comes back" {
  var rig = stalled()
  before = rig.modem.commands.size
  rig.is_station_silent = false
  rig.run(1s)
  rig.expect_on_air()
  rig.run(1m)
  expect rig.steps_taken(before) == []
}

test "one block of audio gets a stalled session a new timeout, and no shorter wait" {
  var rig = stalled()
  rig.modem.station_says("Hello?")
  expect rig.time_until(box => box.keeper.status() is :online) <= 1s
  expect rig.time_until(box => box.keeper.status() is :down(:stalled)) == 10s
  expect rig.time_until(box => box.modem.commands.last() == "CLOSE") == 30s
}
