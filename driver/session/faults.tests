test "a silent modem is asked again, restarted, reset and then power cycled" {
  var script = powered_up()
  for delay in [0s, 2s, 3s] { _ = script.expect_command(:ask_sim, delay) }
  _ = script.expect_command(:restart, 2s)
  for delay in [4s, 4s, 6s] { _ = script.expect_command(:ask_sim, delay) }
  script.expect_pins(power: true, reset: true, delay: 2s)
  script.expect_pins(power: true, reset: false, delay: 200ms)
  for delay in [4s, 10s, 18s] { _ = script.expect_command(:ask_sim, delay) }
  script.expect_pins(power: false, reset: false, delay: 2s)
  script.expect_pins(power: true, reset: false, delay: 1s)
}

test "a modem that only fails partway through each check is still restarted" {
  var script = powered_up()
  for delay in [0s, 0s, 1s] {
    script.confirm_registered(delay)
    script.answer(:ask_data, each(Reply.error, Reply.ok))
  }

  _ = script.expect_command(:restart)
}

test "faults aren't in a row if a check got through between them, whatever it found" {
  has_network = each(true, false)
  var script = powered_up()
  script.answer(:ask_sim, :error)
  for _ in 0..10 {
    script.answer(:ask_sim, :error)
    if has_network {
      script.reopen(1s)
      script.answer(:ask_session, :error, 5s)
    } else {
      script.answer(:ask_sim, :sim(:ready), 1s)
      script.answer(:ask_network, :network(:searching))
      script.answer(:ask_sim, :error, 5s)
    }
  }
}

test "a modem that fails again gets the reset pin, unless it has worked for five minutes" {
  (polls, has_worked) = each((58, false), (60, true))
  var script = powered_up()
  for delay in [0s, 0s, 1s] { script.answer(:ask_sim, :error, delay) }
  _ = script.expect_command(:restart)
  script.reopen(4s)
  for _ in 0..polls { script.answer(:ask_session, :session_open(true), 5s) }

  script.answer(:ask_session, :error, 5s)
  for delay in [0s, 1s] { script.answer(:ask_sim, :error, delay) }
  if has_worked {
    _ = script.expect_command(:restart)
  } else {
    script.expect_pins(power: true, reset: true, delay: 0s)
  }
}

test "a start or damage while waiting to retry isn't a fault" {
  var script = powered_up()
  script.answer(:ask_sim, :sim(:absent))
  for _ in 0..each(0, 3) { script.session.receive_notice(:booted, script.now) }
  script.session.line_damaged(script.now)
  expect script.session.status == :down(:no_sim)
  script.answer(:sync, :ok, 5s)
}

test "a burst of damage is one fault, and is followed by a sync" {
  var script = powered_up()
  _ = script.expect_command(:ask_sim)
  for _ in 0..10 { script.session.line_damaged(script.now) }
  script.answer(:sync, :ok)
  script.confirm_registered()
}

test "excused damage leaves the modem's other faults, and their waits, as they were" {
  var script = powered_up()
  script.find_data_missing(0s)
  if each(true, false) {
    script.answer(:attach, :error)
    script.find_data_missing(0s)
  } else {
    script.answer(:attach, :failed)
    script.damage_during(:ask_sim)
    script.sync_and_find_data_missing(0s)
  }

  for _ in 0..each(0, 1, 5) {
    script.damage_during(:attach)
    script.sync_and_find_data_missing(1s)
  }

  script.answer(:attach, :error)
  script.find_data_missing(1s)
  script.answer(:attach, :error)
  _ = script.expect_command(:restart)
}

test "damage during a step still counts if the next check has another fault" {
  var script = powered_up()
  script.find_data_missing(0s)
  script.damage_during(:attach)
  script.answer(:sync, :ok)
  script.damage_during(:ask_sim)
  script.sync_and_find_data_missing(1s)
  script.damage_during(:attach)
  _ = script.expect_command(:restart)
}

test "a modem whose noise always keeps ATTACH from being sent is restarted" {
  var script = powered_up()
  script.find_data_missing(0s)
  for delay in [0s, 1s] {
    script.session.line_damaged(script.now)
    script.sync_and_find_data_missing(delay)
  }

  script.session.line_damaged(script.now)
  _ = script.expect_command(:restart)
}

test "line errors on each side of a teardown don't add up" {
  var script = powered_up()
  script.fail_to_open([0s, 0s, 1s])
  script.now += 2s
  script.damage_during(:ask_sim)
  script.answer(:sync, :ok)
  script.find_session_missing(0s)
  script.answer(:detach, :ok)
  script.damage_during(:ask_sim)
  script.sync_and_find_data_missing(0s)
  script.damage_during(:attach)
  script.sync_and_find_data_missing(1s)
}

test "a try's thirty seconds aren't taken over by the next try" {
  var script = powered_up()
  script.find_session_missing(0s)
  script.damage_during(:open, after: 29s)
  script.answer(:sync, :ok)
  reply = each<Reply?>(:ok, :refused, none)
  if reply is some(answer) {
    script.find_session_missing(0s)
    script.answer(:open, answer)
    script.session.receive_notice(:session_down, script.now)
    script.find_session_missing(0s)
  } else {
    script.find_data_missing(0s)
    script.answer(:attach, :ok)
  }

  for _ in 0..9 {
    script.damage_during(:open, after: 10s)
    script.answer(:sync, :ok)
    script.find_session_missing(0s)
  }

  _ = script.expect_command(:detach)
}
