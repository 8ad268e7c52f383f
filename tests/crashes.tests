// A modem that keeps restarting by itself, with checks that end well in between.

import ../simulator { Restart }
import ./rig { Rig, on_air, studio, tick }

test "a modem that crashes at each try to attach or open gets its remedies in order" {
  command = each("ATTACH internet", "OPEN studio 9000")
  var rig = Rig.new(), crashes = 0, crashes_by_remedy = List<Int>()
  for _ in 0..2m / tick {
    (commands, restarts) = (rig.modem.commands.size, rig.modem.restarts.size)
    rig.tick()
    if rig.modem.restarts.size > restarts { crashes_by_remedy.push(crashes) }
    if rig.modem.commands[commands..].has(command) and not rig.modem.restarts.has(:reset_pin) {
      rig.modem.crash()
      crashes += 1
    }
  }

  expect rig.modem.restarts == [Restart.command, :reset_pin] and crashes_by_remedy == [3, 6]
  rig.expect_on_air()
}

test "a crash every three minutes gets no remedy" {
  var rig = on_air()
  for _ in 0..20 { crash(edit rig, then: 3m) }
  expect rig.modem.restarts == []
}

// Crashes the modem, and gives the box this long to get back on the air.
fn crash(edit rig: Rig, then: Duration = 1m) {
  rig.modem.crash()
  rig.run(then - 1s)
  rig.expect_on_air()
}

test "crashes two minutes apart get each remedy in turn, though three outlast its probation" {
  var rig = on_air()
  for crashes in 1..=9 {
    crash(edit rig, then: 2m)
    expect rig.modem.restarts == Restart.all[..crashes / 3]
  }
}

test "a remedy that has worked for five minutes isn't held against later crashes" {
  var rig = on_air()
  for _ in 0..2 {
    for _ in 0..3 { crash(edit rig) }
    rig.run(5m)
  }

  expect rig.modem.restarts == [Restart.command, :command]
}

test "the count of crashes begins afresh after any remedy, and after switching off" {
  var rig = on_air()
  for _ in 0..2 { crash(edit rig, then: 20s) }
  if each(true, false) {
    rig.modem.hang(until: :command)
  } else {
    rig.keeper.switch_off(rig.now)
    rig.reach(:switched_off, 1s)
    rig.call(studio)
  }

  rig.run(1m)
  for _ in 0..2 { crash(edit rig, then: 20s) }
  expect rig.modem.restarts.size == 1
  crash(edit rig)
  expect rig.modem.restarts.size == 2
}
