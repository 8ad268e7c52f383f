// Calls and hang-ups that come too often for any session to open, and the remedies beneath them.

import ../simulator { Restart, World }
import ./rig { Rig, Spoiled, booth, on_air, studio, tick }

// What a program alternates with calls to the studio.
type Habit = calls_booth | hangs_up

// Makes a request after each gap, and returns when each restart came.
fn pester(edit rig: Rig, habit: Habit?, gap: Duration, time: Duration) -> List<Duration> {
  var restarted_at = List<Duration>()
  for ticks in 0..time / tick {
    elapsed = ticks * tick
    if habit is not none and elapsed / gap % 2 == 1 {
      if habit == :hangs_up { rig.keeper.hang_up(rig.now) } else { rig.call(booth) }
    } else {
      rig.call(studio)
    }

    before = rig.modem.restarts.size
    rig.tick()
    if rig.modem.restarts.size > before { restarted_at.push(elapsed) }
  }

  restarted_at
}

test "a modem that never answers gets each remedy at the same moment, with or without requests" {
  var quiet = Rig.new(), busy = Rig.new()
  (quiet.loses_commands, busy.loses_commands) = (true, true)
  expected = pester(edit quiet, none, 1s, 5m)
  expect expected.size >= 2
  expect pester(edit busy, each(Habit.all), each(tick, 700ms, 9s), 5m) == expected
}

test "a search or an attachment that fails gets the same commands, with or without requests" {
  world = each(World { has_coverage: false }, World { network_delay: 1h })
  var quiet = Rig.new(world), busy = Rig.new(world)
  (habit, gap) = (each(Habit.all), each(tick, 700ms))
  for _ in 0..11m / 2s {
    _ = pester(edit quiet, none, gap, 2s)
    _ = pester(edit busy, habit, gap, 2s)
    expect busy.modem.commands == quiet.modem.commands
  }

  expect busy.modem.commands.has("RADIO OFF")
}

test "requests don't save a modem that answers ERROR to any one step from its remedies" {
  var rig = Rig.new()
  rig.modem.quirks.reply_delay = each(0s, 1s)
  rig.run(2s)
  spoiled = each(Spoiled.all.filter(commands => commands is not :radio | :detach | :close))
  rig.modem.break_down(until: :power, prefix: spoiled.prefix)

  // A call has to last long enough for a check to reach the broken step.
  check_time = 6 * tick + 4 * rig.modem.quirks.reply_delay
  (habit, gap) = each((Habit.calls_booth, tick), (Habit.hangs_up, check_time))
  _ = pester(edit rig, habit, gap, 4m)
  expect rig.modem.restarts == Restart.all
}

test "faults that are a minute apart don't add up because calls keep OPEN from finishing" {
  var rig = on_air()
  loses_close = each(true, false)
  for _ in 0..6 {
    rig.call(studio)
    rig.loses_commands = loses_close
    rig.tick()
    rig.loses_commands = false
    if not loses_close { rig.keeper.report_line_error(rig.now) }
    _ = pester(edit rig, :calls_booth, 500ms, 1m)
  }

  expect rig.modem.restarts == []
}
