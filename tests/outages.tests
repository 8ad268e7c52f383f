// One outage at a time, through the public interface, against the simulator.

import ../simulator { Quirks, Restart, World }
import ./rig { Rig, Spoiled, each_awkward_modem, on_air, on_air_with, studio }

test "a healthy connection is made once, and left alone" {
  var rig = on_air()
  rig.run(10m)
  expect rig.steps_taken() == ["SYNC", "UNLOCK 1234", "ATTACH internet", "OPEN studio 9000"]
  expect rig.modem.restarts.is_empty()
}

type Loss = session | data | network | modem

table steps_to_restore(loss: Loss) -> Str {
  :session          => "OPEN studio 9000"
  :data or :network => "ATTACH internet, OPEN studio 9000"
  :modem            => "UNLOCK 1234, ATTACH internet, OPEN studio 9000"
}

test "only the lost stages are set up again, even if the notice is missed" {
  var rig = on_air()
  before = rig.modem.commands.size
  loss = each(Loss.all)
  match loss {
    :session => rig.modem.drop_session()
    :data => rig.modem.drop_data()
    :network => rig.modem.world.has_coverage = false
    :modem => rig.modem.crash()
  }

  if each(false, true) { _ = rig.modem.read(rig.now) }
  rig.run(1s)
  rig.modem.world.has_coverage = true
  rig.run(20s)
  rig.expect_on_air()
  expect rig.steps_taken(before).join(", ") == steps_to_restore(loss)
}

test "an hour without a network only ever touches the radio" {
  var rig = on_air()
  before = rig.modem.commands.size
  is_denied = each(false, true)
  rig.modem.world = World { ..rig.modem.world, has_coverage: is_denied, is_denied }
  rig.run(1h)
  expect rig.keeper.status() == :down(if is_denied { :denied } else { :searching })
  expect rig.steps_taken(before).join(", ") == ["RADIO OFF, RADIO ON"].repeat(5).join(", ")

  rig.modem.world = World { sim_code: "1234" }
  rig.run(10s)
  rig.expect_on_air()
  expect rig.modem.restarts.is_empty()
}

test "a network that's slower than every timeout still connects" {
  var rig = Rig.new(World { network_delay: each(31s, 45s, 60s, 90s) })
  rig.run(4m)
  rig.expect_on_air()
  expect rig.modem.restarts.is_empty()
}

test "a station that refuses is tried again, and nothing else is disturbed" {
  var rig = Rig.new(World { station_accepts: false })
  rig.run(5m)
  steps = rig.steps_taken()
  expect steps[..2] == ["SYNC", "ATTACH internet"]

  // Six waits of 0 to 16 seconds get through seven tries in the first minute, and the waits of 30
  // seconds leave time for eight more.
  expect steps[2..] == List<Text>.filled(7 + 8, "OPEN studio 9000")
  rig.modem.world.station_accepts = true
  rig.run(35s)
  rig.expect_on_air()
}

test "a session that has gone quiet is replaced" {
  var rig = on_air()
  before = rig.modem.commands.size
  rig.is_station_silent = true
  rig.run(11s)
  rig.is_station_silent = false
  rig.run(2s)
  rig.expect_on_air()
  expect rig.steps_taken(before) == ["CLOSE", "OPEN studio 9000"]
}

test "a hung modem gets the gentlest remedy that works, and no more" {
  var rig = on_air()
  cure = each(Restart.all)
  rig.modem.hang(until: cure)
  rig.run(2m)
  rig.expect_on_air()
  expect rig.modem.restarts == Restart.all[..Int(cure) + 1]
}

test "a crash partway through a block is survived without a remedy" {
  var rig = on_air()
  rig.in_transit.extend("+AUDIO 1024\r\nab")
  rig.modem.crash()
  rig.played.clear()
  rig.run(5s)
  expect rig.played == "ab"
  rig.run(10s)
  rig.expect_on_air()
  expect rig.modem.restarts.is_empty()
}

test "noise on the line costs a sync, and the session is kept" {
  var rig = on_air()
  before = rig.modem.commands.size
  rig.in_transit.extend([u8(0xff), 0x00])
  rig.run(1s)
  rig.expect_on_air()
  expect rig.steps_taken(before) == ["SYNC"]
}

data QueueFull {}

test "a write that fails between blocks ends send_audio with its error, and does no harm" {
  var rig = on_air()
  (before, heard) = (rig.modem.commands.size, rig.modem.heard_by(studio))
  audio = "x".repeat(3000)

  // There's room for one block, with its header and its ending.
  var room = "AT+AUDIO 1024\r\n".size + 1024 + 2, failures = 0
  expect room == 1041
  expect rig.keeper.send_audio(audio, bytes => {
    if room == 0 {
      failures += 1
      fail QueueFull {}
    }

    room -= bytes.size
    rig.modem.write(bytes)
  }) fails QueueFull {}

  expect failures == 1 and rig.modem.heard_by(studio) == concat([heard, audio[..1024]])
  rig.stay(:online, 1m)
  expect rig.steps_taken(before) == [] and rig.modem.restarts == []
}

test "a SIM that's put in late is noticed" {
  var rig = Rig.new(World { has_sim: false })
  rig.run(5m)
  expect rig.keeper.status() == :down(:no_sim)
  rig.modem.world.has_sim = true
  rig.run(15s)
  rig.expect_on_air()
  expect rig.modem.restarts.is_empty()
}

test "a slow or noisy modem is connected in the same steps, and left alone" {
  var rig = on_air_with(each_awkward_modem())
  rig.run(2m)
  rig.expect_on_air()
  expect rig.steps_taken() == ["SYNC", "UNLOCK 1234", "ATTACH internet", "OPEN studio 9000"]
  expect rig.modem.restarts.is_empty()
}

test "a slow or noisy modem that hangs gets no stronger remedy than it needs" {
  var rig = on_air_with(each_awkward_modem())
  cure = each(Restart.all)
  rig.modem.hang(until: cure)
  rig.run(2m)
  rig.expect_on_air()
  expect rig.modem.restarts == Restart.all[..Int(cure) + 1]
}

test "a slow or noisy modem that crashes, even in a block, comes back without a reset" {
  quirks = each_awkward_modem()
  var rig = on_air_with(quirks)
  rig.run(each(0s, 1s, 2s, 3s, 4s))
  rig.in_transit.extend(each("", "+AUDIO 1024\r\nab"))
  rig.modem.crash()
  rig.run(30s)
  rig.expect_on_air()

  // A lost reply, the noise and an ignored SYNC can make three faults within one long start.
  is_long_and_noisy = quirks.boot_time == 3s and quirks.boot_noise > 0
  expect rig.modem.restarts.is_empty()
    or (is_long_and_noisy and rig.modem.restarts == [Restart.command])
}

test "ten minutes of poor bars are shown, and disturb nothing" {
  var rig = on_air_with(Quirks { reply_delay: each(0s, 1s) })
  before = rig.modem.commands.size
  for second in 0..600 {
    rig.modem.change_signal(second / 7 % 3)
    rig.run(1s)
    expect rig.keeper.status() == :online and rig.keeper.signal() == second / 7 % 3
  }

  expect rig.steps_taken(before).is_empty()
}

test "a modem that answers ERROR to any step gets the gentlest remedy that works, and no more" {
  var rig = Rig.new()
  rig.modem.quirks.reply_delay = each(0s, 1s)
  rig.run(2s)
  cure = each(Restart.all)
  spoiled = each(Spoiled.all.filter(commands => commands is not :radio | :detach | :close))
  rig.modem.break_down(until: cure, prefix: spoiled.prefix)
  rig.run(4m)
  rig.expect_on_air()
  expect rig.modem.restarts == Restart.all[..Int(cure) + 1]
  expect rig.modem.world.tries_left == 3 and rig.keeper.rejected_count() == 0
}

test "a network that's found just as the search runs out is used" {
  var rig = on_air_with(Quirks { reply_delay: 100ms })
  rig.modem.world.has_coverage = false
  rig.run(10m + each(-6..=9) * 1s)  // The search runs out after ten minutes.
  rig.modem.world.has_coverage = true

  // The commands count from the start of the step in which the modem registers.
  var before = 0
  _ = rig.time_until(box => {
    is_registered = box.modem.level is :registered
    if not is_registered { before = box.modem.commands.size }
    is_registered
  })

  rig.run(15s)
  rig.expect_on_air()
  expect not rig.steps_taken(before).has("RADIO OFF")
}

test "time without a SIM doesn't count as a search" {
  var rig = on_air()
  before = rig.modem.commands.size
  rig.modem.world.has_sim = false
  rig.run(11m)
  rig.modem.world.has_sim = true
  rig.run(20s)
  rig.expect_on_air()
  expect rig.steps_taken(before).join(", ") == steps_to_restore(:modem)
}

test "a network that comes back isn't blamed for what failed as the last one faded" {
  var rig = Rig.new(World { network_delay: 1h })
  for _ in 0..3 { _ = rig.time_to("ATTACH internet") }
  rig.run(31s)
  before = rig.modem.commands.size
  rig.modem.world = World { has_coverage: false }
  rig.run(5m)
  rig.modem.world.has_coverage = true
  rig.run(20s)
  rig.expect_on_air()
  expect rig.steps_taken(before).join(", ") == steps_to_restore(:network)
}

test "a session that was slow to open is just opened again when the station hangs up" {
  var rig = on_air()
  rig.modem.world.network_delay = 80s  // It opens during the third try.
  rig.modem.drop_session()
  rig.tick()
  rig.reach(:online, 2m)
  rig.run(20s)
  before = rig.modem.commands.size
  rig.modem.world.network_delay = 1s
  rig.modem.drop_session()
  rig.run(40s)
  rig.expect_on_air()
  expect rig.steps_taken(before).join(", ") == steps_to_restore(:session)
}

test "a session that has gone quiet is replaced, though the line keeps having errors" {
  var rig = on_air()
  before = rig.modem.commands.size
  rig.is_station_silent = true
  for _ in 0..2 {
    rig.run(8s)
    rig.keeper.report_line_error(rig.now)
  }

  expect rig.steps_taken(before) == ["SYNC", "CLOSE", "OPEN studio 9000"]
}

test "a session that has worked for thirty seconds is reopened at once" {
  (line_errors, last_stretch) = each((0, 31s), (5, 2s))
  var rig = Rig.new(World { station_accepts: false })
  rig.run(3m)
  rig.modem.world.station_accepts = true
  rig.reach(:online, 35s)

  rig.modem.quirks.reply_delay = 700ms
  for _ in 0..line_errors {
    rig.keeper.report_line_error(rig.now)
    rig.run(20s)
  }

  rig.run(last_stretch)
  rig.modem.drop_session()
  rig.run(6s)
  rig.expect_on_air()
}
