// A modem that keeps restarting by itself, with checks that end well in between.

import ../simulator { Restart }
import ./rig { Rig, on_air }

test "a modem that crashes at each try to attach or open gets its remedies in order" {
  command = each("ATTACH internet", "OPEN studio 9000")
  var rig = Rig.new(), crashes = 0, crashes_by_remedy = List<Int>()
  for _ in 0..2m / 50ms {
    (commands, restarts) = (rig.modem.commands.size, rig.modem.restarts.size)
    rig.tick()
    if rig.modem.restarts.size > restarts { crashes_by_remedy.push(crashes) }
    if rig.modem.commands[commands..].has(command) and not rig.modem.restarts.has(:reset_pin) {
      rig.modem.crash()
      crashes += 1
    }
  }

  expect rig.modem.restarts == [Restart.command, :reset_pin] and crashes_by_remedy == [3, 6]
  rig.expect_on_air()
}

test "a crash every three minutes gets no remedy" {
  var rig = on_air()
  for _ in 0..20 {
    rig.modem.crash()
    rig.run(3m - 1s)
    rig.expect_on_air()
  }

  expect rig.modem.restarts == []
}
