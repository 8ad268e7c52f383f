// When a box takes a code from a person, when it sends one, and what it remembers of them when it
// restarts. The configured code is 1234, and so is the SIM's unless a test gives it another.

import ../simulator { World }
import ./rig { Guess, Rig, new_keeper, on_air, tick }

const not_needed = "the SIM doesn't need a code"

// Enters a code, and returns what the person is told if it's refused.
fn refusal_of(edit rig: Rig, digits: Str) -> Text? {
  rig.keeper.enter_code(digits) catch refusal { return "{refusal}" }
  none
}

fn get_on_air_with(edit rig: Rig, digits: Str) {
  rig.keeper.enter_code(digits)
  rig.run(15s)
  rig.expect_on_air()
}

test "a code that's entered while online is refused, and the box comes back with its own" {
  var rig = on_air()
  refusals = ["1234", "5555", "12"].filter_map(digits => refusal_of(edit rig, digits))
  before = rig.modem.commands.size
  rig.modem.crash()
  rig.run(20s)
  expect rig.codes_sent(before) == ["1234"]
  rig.expect_on_air()
  expect rig.modem.world.tries_left == 3 and rig.keeper.record() == new_keeper(none).record()
  expect refusals == [not_needed, not_needed, "an unlock code has to be 4 to 8 digits"]
}

test "a code is still refused when the coverage or the SIM has gone" {
  var rig = on_air()
  world = rig.modem.world
  if each(true, false) {
    rig.modem.world.has_coverage = false
  } else {
    rig.modem.world.has_sim = false
  }

  rig.run(20s)
  expect refusal_of(edit rig, "5555") == not_needed
  rig.modem.world = world
  rig.run(20s)
  rig.expect_on_air()
  expect rig.modem.world.tries_left == 3
}

test "a code is taken before the SIM's first answer, and once it's found locked again" {
  var rig = Rig.new()
  rig.keeper = new_keeper(none)
  rig.keeper.enter_code("1234")
  rig.run(15s)
  rig.expect_on_air()

  rig.modem.world.sim_code = "7777"
  rig.modem.crash()
  rig.run(15s)
  expect rig.keeper.status() == :down(:code_rejected)
  rig.keeper.enter_code("7777")
  rig.run(15s)
  rig.expect_on_air()
  expect rig.keeper.enter_code("1234") fails :already_rejected
}

test "a blocked SIM is reported, and sent nothing" {
  var rig = Rig.new(World { sim_code: "1234", tries_left: 0 })
  rig.keeper.enter_code("1234")
  rig.run(1m)
  expect rig.keeper.status() == :down(:sim_blocked) and rig.steps_taken() == ["SYNC"]
}

test "a wrong code costs one try, however often the box restarts" {
  var rig = Rig.new(World { sim_code: "7777" })
  rig.run(1m)
  expect rig.keeper.status() == :down(:code_rejected)
  expect rig.keeper.enter_code("1234") fails :already_rejected

  for _ in 0..3 {
    rig.keeper = new_keeper("1234")
    rig.run(1m)
    expect rig.keeper.status() == :down(:code_needed) and rig.keeper.tries_left() == 2
  }

  rig.keeper.enter_code("7777")
  rig.run(15s)
  rig.expect_on_air()
}

test "a rejected code isn't sent again once the right one has restored the SIM's tries" {
  var rig = Rig.new(World { sim_code: "7777" })
  rig.run(15s)
  get_on_air_with(edit rig, "7777")

  for _ in 0..2 {
    before = rig.codes_sent()
    rig.restart_box()
    rig.run(1m)
    expect rig.codes_sent() == before
    expect rig.keeper.status() == :down(:code_rejected) and rig.keeper.tries_left() == 3
    get_on_air_with(edit rig, "7777")
  }

  expect rig.codes_sent() == ["1234", "7777", "7777", "7777"]
}

test "an entered code that was rejected is refused after a restart" {
  var rig = Rig.new(World { sim_code: "7777" })
  rig.run(15s)
  expect rig.keeper.rejected_count() == 1
  rig.keeper.enter_code("5555")
  rig.run(15s)

  record = rig.keeper.record()
  rig.restart_box()
  rig.run(15s)
  for digits in ["1234", "5555"] { expect rig.keeper.enter_code(digits) fails :already_rejected }
  expect rig.keeper.tries_left() == 1
  get_on_air_with(edit rig, "7777")
  expect rig.keeper.record() == record and rig.keeper.rejected_count() == 2
}

test "the configured code counts as rejected once another is accepted" {
  var rig = Rig.new(World { sim_code: "7777" })
  _ = rig.time_to("UNLOCK 1234")
  rig.restart_box()
  rig.run(1m)
  expect rig.codes_sent() == ["1234"] and rig.keeper.tries_left() == 2
  expect rig.keeper.rejected_count() == 0
  get_on_air_with(edit rig, "7777")
  expect rig.keeper.rejected_count() == 1

  rig.restart_box()
  rig.run(1m)
  expect rig.codes_sent() == ["1234", "7777"] and rig.keeper.tries_left() == 3
}

test "an answer that's lost on the line is recorded once the SIM has been asked" {
  var rig = Rig.new(World { sim_code: "7777" })
  digits = each("1234", "7777")
  rig.keeper.enter_code(digits)
  _ = rig.time_to("UNLOCK {digits}")
  _ = rig.modem.read(rig.now)
  rig.run(3s)
  rig.restart_box()
  expect rig.keeper.enter_code("1234") fails :already_rejected
  expect rig.keeper.rejected_count() == 1
}

test "the right configured code unlocks the SIM at every start, and the record never changes" {
  var rig = Rig.new()
  record = rig.keeper.record()
  for _ in 0..3 {
    for _ in 0..15s / tick {
      rig.tick()
      expect rig.keeper.record() == record and rig.keeper.rejected_count() == 0
    }

    rig.expect_on_air()
    rig.restart_box()
  }
}

test "a SIM that needs no code rules none out" {
  var rig = Rig.new(World {})
  get_on_air_with(edit rig, "7777")
  expect rig.keeper.rejected_count() == 0
}

test "a record is kept when the configured code is corrected or removed" {
  var rig = Rig.new(World { sim_code: "7777" })
  get_on_air_with(edit rig, "7777")
  record = rig.keeper.record()

  is_corrected = each(true, false)
  rig.keeper = new_keeper(if is_corrected { "7777" } else { none }, record)
  rig.run(15s)
  expect rig.keeper.status() == if is_corrected { :online } else { :down(:code_needed) }
  expect rig.keeper.record() == record
}

// With `restore_tries`, someone has unlocked the SIM in a phone.
type Step = enter(Guess) | restart_box | crash_modem | lose_replies | restore_tries

// Each step is followed by a full wait, or if it's cut short, by one that ends as a code is sent.
type Steps = List<(Step, Bool)> where it.size <= 24

test "no code that's known to be wrong is sent, whatever is entered, lost or restarted" (
  steps: Steps,
) {
  var rig = Rig.new(World { sim_code: "7777" })
  var known_wrong = Set<Text>(), unanswered: Text? = none
  for (step, is_cut_short) in steps {
    match step {
      :enter(guess) => if known_wrong.has(guess.digits) {
        expect rig.keeper.enter_code(guess.digits) fails :already_rejected
      } else {
        rig.keeper.enter_code(guess.digits) catch refusal {
          expect guess is not :right or rig.may_refuse_right_code(refusal)
        }
      }
      :restart_box => rig.restart_box()
      :crash_modem => rig.modem.crash()
      :lose_replies => _ = rig.modem.read(rig.now)
      :restore_tries => rig.modem.world.tries_left = 3
    }

    if step is :restart_box | :lose_replies { unanswered = none }
    for _ in 0..15s / tick {
      before = rig.modem.commands.size
      rig.tick()
      if unanswered is some(code) {
        known_wrong.add(if code == "7777" { "1234" } else { code })
      }

      unanswered = rig.codes_sent(before).first()
      code = unanswered else continue
      expect not known_wrong.has(code)
      if is_cut_short { break }
    }
  }
}
