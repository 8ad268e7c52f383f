// A network that takes minutes over ATTACH and OPEN, or never answers them.

import ../simulator { World }
import ./rig { Rig, on_air }

test "a steady delay of up to five minutes connects within thirty" {
  var rig = on_air()
  rig.modem.world.network_delay = each(1..=300) * 1s
  rig.modem.drop_session()
  rig.tick()
  rig.reach(:online, 30m)
  expect rig.modem.restarts == []
}

test "a network that never answers keeps having the radio turned off, and is used once it does" {
  var rig = Rig.new(World { sim_code: "1234", network_delay: 24h })
  expect rig.time_to("RADIO OFF") == 101.8s

  start = rig.now
  while rig.now - start < 3h { expect rig.time_to("RADIO OFF") <= 30m }

  rig.run(each(0s, 45s, 200s, 320s))
  rig.modem.world.network_delay = 1s
  rig.reach(:online, 2m)
  expect rig.modem.restarts == []
}
