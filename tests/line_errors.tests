// Line errors while the network leaves ATTACH or OPEN unanswered.

import ../simulator { Restart }
import ./rig { Rig, Tenths }

// A step that waits for the network, and the first remedy for one that keeps failing.
table Step | command: Str       | remedy: Str {
  attach   | "ATTACH internet"  | "RADIO OFF"
  open     | "OPEN studio 9000" | "DETACH"
}

// A box that has just sent the step's command, to a network that takes this long over it.
fn awaiting(step: Step, network_delay: Duration = 24h) -> Rig {
  var rig = Rig.new()
  if step is :open { rig.reach(:attaching, 15s) }
  rig.modem.world.network_delay = network_delay
  _ = rig.time_to(step.command)
  rig
}

fn line_error_after(edit rig: Rig, time: Duration) {
  rig.run(time)
  rig.keeper.report_line_error(rig.now)
}

test "line errors during an unanswered step get the network's remedies, and not the modem's" {
  step = each(Step.all)
  var rig = awaiting(step)
  for _ in 0..12 { line_error_after(edit rig, 25s) }
  in_five_minutes = rig.steps_taken()
  for _ in 12..48 { line_error_after(edit rig, 25s) }
  expect rig.modem.restarts == []
  expect in_five_minutes.has(step.remedy)

  rig.modem.world.network_delay = 1s
  rig.run(70s)
  rig.expect_on_air()
}

test "a modem that answers each try with ERROR gets its remedies in order" {
  step = each(Step.all)
  var rig = Rig.new()
  rig.run(2s)
  rig.modem.break_down(until: :power, prefix: step.command)
  rig.run(2m)
  expect rig.modem.restarts == Restart.all
  expect rig.modem.commands.count(command => command == step.command) == 10
  rig.expect_on_air()
}

// How many tenths of a second of waiting for the step come before each error. The list repeats.
type Gap = Int where 1 <= it <= 400
type Gaps = List<Gap> where 1 <= it.size <= 6

test "line errors neither put off nor hurry the network's remedy, however they're spaced" (
  step: Step,
  gaps: Gaps,
  reply_delay: Tenths,
) {
  var rig = awaiting(step), errors = 0, waited = 0
  rig.modem.quirks.reply_delay = reply_delay * 100ms
  start = rig.now
  while not rig.modem.commands.last_items(2).has(step.remedy) {
    rig.run(100ms)
    expect rig.modem.restarts == [] and rig.now - start <= 5m
    if rig.keeper.status() is :attaching | :opening { waited += 1 }
    if waited == gaps[errors % gaps.size] {
      rig.keeper.report_line_error(rig.now)
      (errors, waited) = (errors + 1, 0)
    }
  }

  expect rig.now - start >= 3 * 30s  // That's three whole tries.
}
