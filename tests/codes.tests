// When a box takes a code from a person. The SIM's code is 1234.

import ./rig { Rig, new_keeper, on_air }

const not_needed = "the SIM doesn't need a code"

// Enters a code, and returns what the person is told if it's refused.
fn refusal_of(edit rig: Rig, digits: Str) -> Text? {
  rig.keeper.enter_code(digits) catch refusal { return "{refusal}" }
  none
}

test "a code that's entered while online is refused, and the box comes back with its own" {
  var rig = on_air()
  refusals = ["1234", "5555", "12"].filter_map(digits => refusal_of(edit rig, digits))
  before = rig.modem.commands.size
  rig.modem.crash()
  rig.run(20s)
  expect rig.codes_sent(before) == ["1234"]
  rig.expect_on_air()
  expect rig.modem.world.tries_left == 3 and rig.keeper.record() == new_keeper(none).record()
  expect refusals == [not_needed, not_needed, "an unlock code has to be 4 to 8 digits"]
}

test "a code is still refused when the coverage or the SIM has gone" {
  var rig = on_air()
  world = rig.modem.world
  if each(true, false) {
    rig.modem.world.has_coverage = false
  } else {
    rig.modem.world.has_sim = false
  }

  rig.run(20s)
  expect refusal_of(edit rig, "5555") == not_needed
  rig.modem.world = world
  rig.run(20s)
  rig.expect_on_air()
  expect rig.modem.world.tries_left == 3
}

test "a code is taken before the SIM's first answer, and once it's found locked again" {
  var rig = Rig.new()
  rig.keeper = new_keeper(none)
  rig.keeper.enter_code("1234")
  rig.run(15s)
  rig.expect_on_air()

  rig.modem.world.sim_code = "7777"
  rig.modem.crash()
  rig.run(15s)
  expect rig.keeper.status() == :down(:code_rejected)
  rig.keeper.enter_code("7777")
  rig.run(15s)
  rig.expect_on_air()
  expect rig.keeper.enter_code("1234") fails :already_rejected
}
