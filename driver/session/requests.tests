test "a new station gets the whole ladder, and no teardown that the last one called for" {
  var script = powered_up()
  script.fail_to_open([0s, 0s, 1s])
  script.find_session_missing(2s)
  if each(true, false) {
    script.answer(:detach, :ok)
    script.fail_to_open([0s, 4s, 8s])
    script.find_session_missing(16s)
  }

  script.session.call(script.now)
  script.answer(:close, :ok)
  script.fail_to_open([0s, 0s, 1s])
  script.find_session_missing(2s)
  _ = script.expect_command(:detach)
}

test "calls leave the waits between tries to attach, and the teardown that follows them" {
  var script = online()
  script.session.receive_notice(:data_down, script.now)
  call_at = each(0..4)
  for at, delay in [0s, 1s, 2s, 4s] {
    script.find_data_missing(if at == call_at + 1 { 0s } else { delay })
    if at == call_at { script.session.call(script.now) }
    if at < 3 { script.answer(:attach, :failed) }
    if at >= call_at { script.session.call(script.now) }
    if at == call_at { script.answer(:close, :ok, [1s, 2s, 4s, 0s][at]) }
  }

  _ = script.expect_command(:radio_off)
}

test "news that the old session is open doesn't put a box that has left it online" {
  var script = online()
  is_opening = each(true, false)
  if is_opening {
    script.answer(:ask_session, :session_open(false), 5s)
    script.find_session_missing(0s)
  }

  _ = script.next_order()
  script.session.call(script.now)
  reply: Reply = if is_opening { :ok } else { :session_open(true) }
  script.session.receive_reply(script.session.exchange.last_tag, reply, script.now)
  expect script.session.status == :hanging_up and not script.session.is_on_call()
  script.answer(:close, :ok)
  script.reopen()
}

test "an OPEN that a call overtakes is only a fault if it gets ERROR in time" {
  (reply, wait, is_fault) = each(
    (Reply.error, 0s, true),
    (Reply.error, 30s, false),
    (Reply.ok, 0s, false),
    (Reply.failed, 0s, false),
    (Reply.refused, 0s, false),
  )
  var script = powered_up()
  for delay in [0s, 0s, 1s] {
    script.find_session_missing(if is_fault { delay } else { 0s })
    open = script.expect_command(:open)
    script.session.call(script.now)
    script.now += wait
    close = script.expect_command(:close)
    script.session.receive_reply(open, reply, script.now)
    expect script.session.status == :hanging_up
    script.session.receive_reply(close, :ok, script.now)
  }

  _ = script.expect_command(if is_fault { :restart } else { :ask_sim })
}
