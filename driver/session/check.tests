test "the first connection goes through every stage" {
  var script = powered_up()
  script.answer(:ask_sim, :sim(:locked(3)))
  script.answer(:unlock(code()), :ok)
  script.answer(:ask_network, :network(:searching))
  expect script.session.status == :down(:searching)
  script.confirm_registered(5s)
  script.answer(:ask_data, :attached(false))
  script.answer(:attach, :ok)
  script.answer(:open, :ok)
  expect script.session.status == :online
}

test "a late reply changes nothing, and the next check finds out what happened" {
  var script = powered_up()
  script.confirm_registered()
  script.answer(:ask_data, :attached(false))
  late = script.expect_command(:attach)
  script.confirm_registered(30s)
  script.answer(:ask_data, :attached(true))
  script.answer(:ask_session, :session_open(false))
  _ = script.expect_command(:open)
  script.session.receive_reply(late, :ok, script.now)
  expect script.session.status == :opening
}

test "a rejected code is reported, and only a new one is sent" {
  var script = powered_up()
  script.answer(:ask_sim, :sim(:locked(3)))
  script.answer(:unlock(code()), :wrong_code)
  script.answer(:ask_sim, :sim(:locked(2)))
  expect script.session.status == :down(:code_rejected) and script.session.tries_left == 2
  script.answer(:ask_sim, :sim(:locked(2)), 5s)

  other = try Code.parse("5678")
  script.session.enter_code(other)
  script.answer(:ask_sim, :sim(:locked(2)), 5s)
  script.answer(:unlock(other), :ok)
  expect script.session.tries_left is none
}

test "a missing SIM has no tries, and is asked about every five seconds" {
  var script = powered_up()
  script.answer(:ask_sim, :sim(:locked(1)))
  expect script.session.tries_left == 1
  for _ in 0..3 { script.answer(:ask_sim, :sim(:absent), 5s) }
  expect script.session.tries_left is none
}

test "a blocked SIM is sent no code, and is asked about every five seconds" {
  var script = powered_up()
  script.session.enter_code(try Code.parse("5678"))
  for delay in [0s, 5s, 5s] {
    script.answer(:ask_sim, :sim(:locked(0)), delay)
    expect script.session.status == :down(:sim_blocked)
  }
}

test "a modem that restarts by itself is unlocked again" {
  var script = online()
  script.session.receive_notice(:signal(4), script.now)
  expect script.session.signal == 4
  script.session.receive_notice(:booted, script.now)
  expect script.session.status == :down(:modem_restarted) and script.session.signal is none
  script.answer(:ask_sim, :sim(:locked(3)))
  script.answer(:unlock(code()), :ok)
}
