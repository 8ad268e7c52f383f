// A station whose audio comes back while the keeper is waiting to close the session.

import ./rig { Rig, on_air }

// The station has been silent for five minutes, and the next stall was two seconds ago.
pub fn stalled() -> Rig {
  var rig = on_air()
  rig.is_station_silent = true
  rig.run(5m)
  while rig.keeper.status() is not :online { rig.tick() }
  while rig.keeper.status() is :online { rig.tick() }
  rig.run(2s)
  expect rig.keeper.status() == :down(:stalled)
  rig
}

fn time_until(edit rig: Rig, has_happened: fn(Rig) -> Bool) -> Duration {
  start = rig.now
  while not has_happened(rig) { rig.tick() }
  rig.now - start
}

test "a stalled session is kept when its audio comes back" {
  var rig = stalled()
  before = rig.modem.commands.size
  rig.is_station_silent = false
  rig.run(1s)
  rig.expect_on_air()
  rig.run(1m)
  expect rig.steps_taken(before) == []
}

test "one block of audio gets a stalled session a new timeout, and no shorter wait" {
  var rig = stalled()
  rig.modem.station_says("Hello?")
  expect time_until(edit rig, box => box.keeper.status() is :online) <= 1s
  expect time_until(edit rig, box => box.keeper.status() is :down(:stalled)) == 10s
  expect time_until(edit rig, box => box.modem.commands.last() == "CLOSE") == 30s
}
