// What a box remembers of its SIM's codes when it restarts. The configured code is 1234.

import ../simulator { World }
import ./rig { Rig }

fn get_on_air_with(edit rig: Rig, digits: Str) {
  rig.keeper.enter_code(digits)
  rig.run(15s)
  rig.expect_on_air()
}

test "a rejected code isn't sent again once the right one has restored the SIM's tries" {
  var rig = Rig.new(World { sim_code: "7777" })
  rig.run(15s)
  get_on_air_with(edit rig, "7777")

  for _ in 0..2 {
    before = rig.codes_sent()
    rig.restart_box()
    rig.run(1m)
    expect rig.codes_sent() == before
    expect rig.keeper.status() == :down(:code_rejected) and rig.keeper.tries_left() == 3
    get_on_air_with(edit rig, "7777")
  }

  expect rig.codes_sent() == ["1234", "7777", "7777", "7777"]
}
