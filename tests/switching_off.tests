// A program that switches the modem off, and starts it again.

import modem { Offline, Pins }
import ../simulator { Restart, World }
import ./rig {
  Rig, booth, each_awkward_modem, line_speed, new_keeper, on_air, on_air_with, studio, tick,
}

fn switch_off(edit rig: Rig, limit: Duration = 1s) {
  rig.keeper.switch_off(rig.now)
  rig.reach(:switched_off, limit)
}

test "a box closes its session before it cuts the power, and then ignores the line" {
  var rig = on_air()
  before = rig.modem.commands.size
  rig.played.clear()
  rig.keeper.switch_off(rig.now)
  expect rig.keeper.status() == :hanging_up
  expect rig.keeper.send_audio("Bye", _ => {}) fails Offline {}
  rig.reach(:switched_off, 1s)
  expect rig.modem.commands[before..] == ["CLOSE"] and rig.modem.restarts == [Restart.power]

  frames = concat([List.filled(1025, u8(0x16)), "+AUDIO 2\r\nhi\r\n+BOOT\r\n+SIGNAL 4\r\n"])
  for second in 0..3600 {
    rig.now += 1s
    if second % 7 == 6 { rig.keeper.report_line_error(rig.now) }
    received = concat([frames, if second % 3 == 2 { "?~\r\n" } else { "" }])
    expect rig.keeper.step(rig.now, received, audio => rig.played.extend(audio)) is :nothing
    expect "{rig.keeper.status()}" == "switched off" and rig.keeper.signal() is none
  }

  expect rig.played == ""
  rig.call(booth)
  rig.reach(:online, 15s)
  rig.expect_on_air()
  expect rig.modem.station() == booth
}

test "a hung modem is switched off without a remedy, and gets its whole second without power" {
  var rig = on_air()
  rig.modem.hang(until: :power)
  for _ in 0..3 {
    rig.keeper.switch_off(rig.now)  // Asking again doesn't put it off.
    rig.run(1s)
  }

  switch_off(edit rig, 2s)
  expect rig.modem.restarts == [Restart.power]

  rig.run(200ms)
  rig.call(booth)
  rig.now += 800ms
  expect rig.keeper.step(rig.now - 1us, "", _ => {}) is :nothing
  expect rig.keeper.step(rig.now, "", _ => {}) == :set_pins(Pins { power: true, reset: false })
}

test "switching off starts no remedy, however near one is, and the remedies then begin afresh" {
  var rig = on_air()
  rig.loses_commands = true
  rig.run(each(0..60) * 1s)
  before = rig.modem.restarts.size
  rig.keeper.switch_off(rig.now)
  for _ in 0..5s / tick {
    rig.now += tick
    action = rig.keeper.step(rig.now, "", _ => {})
    match action {
      :nothing => {}
      :write(line) => expect line.bytes().ends_with(" CLOSE\r\n")
      :set_pins(_) => rig.modem.apply(action)
    }
  }

  expect rig.keeper.status() == :switched_off and rig.modem.restarts[before..] == [Restart.power]

  rig.loses_commands = false
  rig.modem.hang(until: :command)
  rig.keeper.hang_up(rig.now)
  rig.reach(:starting, 1s)

  // The modem gets 4 seconds to start, and a second's wait after its second fault.
  timeout = tick + 2s  // It begins at the next step.
  expect rig.time_to("RESTART") == 4s + timeout + timeout + 1s + timeout
  rig.reach(:standing_by, 15s)
}

test "entered and rejected codes are remembered while the modem is off" {
  var rig = Rig.new()
  rig.keeper = new_keeper("1111")
  _ = rig.time_to("UNLOCK 1111")
  expect rig.modem.read(rig.now).contains("WRONG CODE")
  switch_off(edit rig, 2s + 2 * tick)  // That answer was lost, so it times out first.
  rig.run(1m)
  rig.call(studio)
  rig.run(30s)
  expect rig.keeper.status() == :down(:code_rejected) and rig.keeper.tries_left() == 2

  rig.keeper.enter_code("1234")
  rig.reach(:online, 15s)
  switch_off(edit rig)
  rig.run(1m)
  rig.call(studio)
  rig.reach(:online, 15s)
  expect rig.codes_sent() == ["1111", "1234", "1234"] and rig.modem.world.tries_left == 3
}

test "a box that's switched off before its first step never starts the modem" {
  var rig = Rig.new()
  rig.keeper.switch_off(rig.now)
  expect rig.keeper.step(rig.now, "", _ => {}) == :set_pins(Pins { power: false, reset: false })
  expect rig.keeper.step(rig.now + 1h, "", _ => {}) is :nothing
  expect rig.keeper.status() == :switched_off
}

test "a call that comes before the cut calls it off, but not the CLOSE" {
  var rig = on_air()
  before = rig.modem.commands.size
  rig.keeper.switch_off(rig.now)
  rig.run(each(0s, tick))
  rig.call(studio)
  rig.reach(:online, 2s)
  expect rig.steps_taken(before) == ["CLOSE", "OPEN studio 9000"] and rig.modem.restarts == []
}

test "CLOSE comes before the cut, whatever the keeper was waiting for" {
  var rig = on_air_with(each_awkward_modem())
  rig.modem.world = each(World { has_coverage: false }, World { network_delay: 1h })
  rig.modem.drop_data()
  rig.run(each(1s, 10s))
  if each(false, true) { rig.keeper.report_line_error(rig.now) }
  switch_off(edit rig, 2s + 2 * tick)
  expect rig.modem.commands.last() == "CLOSE"
}

test "audio that was held up from before the cut isn't played to the next call" {
  var rig = on_air()
  rig.played.clear()
  (rig.bytes_per_tick, rig.loses_commands) = (0, true)
  switch_off(edit rig, 5s)
  before = rig.modem.commands.size
  rig.call(booth)
  rig.loses_commands = false

  // The longest delay leaves the first SYNC's answer behind so much audio that it's late.
  (delay, syncs) = each((0s, "SYNC"), (2s, "SYNC"), (6s, "SYNC, SYNC"))
  rig.run(delay)
  rig.bytes_per_tick = line_speed
  rig.reach(:online, 15s)
  expect rig.played == ""
  expect rig.steps_taken(before).join(", ")
    == "{syncs}, UNLOCK 1234, ATTACH internet, OPEN booth 9001"
}

// 1234 has been rejected, and the box has just sent 5555, which is wrong too.
fn awaiting_second_code(reply_delay: Duration = 0s, idle_limit: Duration? = none) -> Rig {
  var rig = Rig.new(World { sim_code: "7777" })
  rig.keeper = new_keeper("1234", idle_limit: idle_limit)
  rig.reach(:down(:code_rejected), 10s)
  rig.modem.quirks.reply_delay = reply_delay
  rig.keeper.enter_code("5555")
  _ = rig.time_to("UNLOCK 5555")
  rig
}

fn expect_both_codes_recorded(edit rig: Rig) {
  rig.bytes_per_tick = 11  // The answer takes two steps.
  _ = rig.time_until(box => box.keeper.status() is :switched_off, limit: 1s, gap: 1ms)
  expect rig.keeper.rejected_count() == 2
  rig.bytes_per_tick = line_speed
  rig.restart_box()
  expect rig.keeper.enter_code(each("1234", "5555")) fails :already_rejected
  rig.run(1m)
  expect rig.modem.world.tries_left == 1
}

test "switching off waits for the answer to a code, and records its rejection" {
  var rig = awaiting_second_code(reply_delay: each(0s, 900ms))
  rig.keeper.switch_off(rig.now)
  expect_both_codes_recorded(edit rig)
}

test "the idle limit waits for the answer to a code too" {
  // The first step comes after a tick, so this limit runs out just after the code is sent.
  sent_after = awaiting_second_code(900ms).now - Rig.new().now
  var rig = awaiting_second_code(900ms, idle_limit: sent_after)
  expect_both_codes_recorded(edit rig)
}

test "a code that's never answered puts off the cut until it times out, and gets no remedy" {
  var rig = awaiting_second_code()
  rig.bytes_per_tick = 0
  rig.keeper.switch_off(rig.now)
  rig.stay(:unlocking, 2s - tick)
  rig.reach(:switched_off, 2 * tick)
  expect rig.modem.commands.last() == "UNLOCK 5555" and rig.modem.restarts == [Restart.power]
}
