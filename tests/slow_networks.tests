// A network that takes minutes over ATTACH and OPEN, or never answers them.

import ../simulator { World }
import ./rig { Rig, booth, on_air, tick }

test "a steady delay of up to five minutes connects within thirty" {
  var rig = on_air()
  rig.modem.world.network_delay = each(1..=300) * 1s
  rig.modem.drop_session()
  rig.tick()
  rig.reach(:online, 30m)
  expect rig.modem.restarts == []
}

test "a network that never answers keeps having the radio turned off, and is used once it does" {
  var rig = Rig.new(World { sim_code: "1234", network_delay: 24h })

  // The modem has a second without power, 4 to start and 3 to find the network. The first step and
  // the replies take the rest.
  expect rig.time_to("ATTACH internet") == 1s + 4s + 3s + 7 * tick

  // Each of three tries times out, and is followed by its wait and a check of three questions.
  expect rig.time_to("RADIO OFF") == 3 * (30s + 3 * tick) + (0s + 1s + 2s)

  start = rig.now
  while rig.now - start < 3h { expect rig.time_to("RADIO OFF") <= 30m }

  rig.run(each(0s, 45s, 200s, 320s))  // These are spread over the 330 seconds that ATTACH is given.
  rig.modem.world.network_delay = 1s
  rig.reach(:online, 2m)
  expect rig.modem.restarts == []
}

// The radio has been turned off once, and the next network is taking its time too.
fn after_radio_off(network_delay: Duration) -> Rig {
  var rig = Rig.new(World { network_delay: 24h })
  _ = rig.time_to("RADIO OFF")
  rig.modem.world.network_delay = network_delay
  _ = rig.time_to("ATTACH internet")
  rig
}

test "the remedies are quick again once a session has worked, or the network has been lost" {
  var rig = after_radio_off(1s)
  if each(true, false) {
    rig.run(40s)
    rig.expect_on_air()
    rig.modem.drop_data()
  } else {
    rig.modem.world.has_coverage = false
    rig.run(10s)
  }

  rig.modem.world = World { network_delay: 24h }
  expect rig.time_to("RADIO OFF") <= 2m + 30s
}

test "a new station's OPEN gets its own five minutes" {
  var rig = after_radio_off(5m)
  _ = rig.time_to("OPEN studio 9000")
  rig.run(4m)
  before = rig.modem.commands.size
  rig.call(booth)
  rig.reach(:online, 6m)
  expect rig.steps_taken(before).all(step => step is "CLOSE" | "OPEN booth 9001")
}

test "sessions that open and stall get no extra time after the radio has been turned off" {
  var rig = Rig.new(World { sim_code: "1234", network_delay: 24h })
  _ = rig.time_to("RADIO OFF")
  (rig.modem.world.network_delay, rig.is_station_silent) = (1s, true)
  _ = rig.time_to("ATTACH internet")
  before = rig.modem.commands.size
  open = "OPEN studio 9000"
  _ = rig.time_to(open)

  // Each session takes a second to open and 10 to stall. The failures to attach have already
  // lengthened the waits that follow, to 4, 8 and 16 seconds.
  expect 60s <= rig.time_to("DETACH") <= 65s
  expect rig.steps_taken(before) == [open, "CLOSE", open, "CLOSE", open, "CLOSE", "DETACH"]
}

test "a box that has stood by only briefly still gives ATTACH its five minutes" {
  var rig = Rig.new(World { sim_code: "1234", network_delay: 24h })
  rig.keeper.hang_up(rig.now)
  _ = rig.time_to("RADIO OFF")
  rig.modem.world.network_delay = 20s
  rig.reach(:standing_by, 30s)
  rig.stay(:standing_by, 10s)

  rig.modem.world.network_delay = 24h
  rig.modem.drop_data()
  _ = rig.time_to("ATTACH internet")

  // The first check after 330 seconds follows seven tries of 30, and waits of 8, 16 and five of 30.
  expect 380s <= rig.time_to("RADIO OFF") <= 390s
}
