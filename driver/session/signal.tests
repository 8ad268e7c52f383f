fn Script.report(edit self, bars: Bars) {
  @session.receive_notice(:signal(bars), @now)
  expect @session.signal == bars
}

test "each answer that shows the network lost clears the signal, but only the first time" {
  var script = online()
  script.answer(:ask_session, :session_open(false), 5s)
  reply = each(
    Reply.sim(:absent),
    Reply.sim(:locked(2)),
    Reply.network(:searching),
    Reply.network(:denied),
  )
  for is_first in [true, false] {
    script.report(4)
    delay = if is_first { 0s } else { 5s }
    if reply is :sim(_) {
      script.answer(:ask_sim, reply, delay)
    } else {
      script.answer(:ask_sim, :sim(:ready), delay)
      script.answer(:ask_network, reply)
    }

    expect (script.session.signal is none) == is_first
  }
}

test "either notice is enough to clear the bars of a network that came and went between checks" {
  var script = online()
  script.session.receive_notice(:network_down, script.now)
  script.report(4)
  script.session.receive_notice(each(Notice.network_up, Notice.network_down), script.now)
  script.now += 5s
  script.answer(:ask_sim, :sim(:ready))
  script.answer(:ask_network, :network(:searching))
  expect script.session.signal is none
}

test "turning the radio off clears the signal, and a report in the new search stands" {
  var script = online()
  script.session.receive_notice(:network_down, script.now)
  script.report(1)
  for _ in 0..120 {
    script.answer(:ask_sim, :sim(:ready), 5s)
    script.answer(:ask_network, :network(:searching))
  }

  expect script.session.signal == 1
  tag = script.expect_command(:radio_off)
  expect script.session.signal is none
  script.report(1)  // This was already on its way.
  script.session.receive_reply(tag, :ok, script.now)
  expect script.session.signal is none

  script.answer(:ask_sim, :sim(:ready))
  script.answer(:ask_network, :network(:off))
  script.answer(:radio_on, :ok)
  script.report(2)
  script.answer(:ask_sim, :sim(:ready), 5s)
  script.answer(:ask_network, :network(:searching))
  expect script.session.signal == 2
}

test "each remedy clears the signal, and asking again doesn't" {
  var script = online()
  var order = Order.send(0, :sync)
  while order != :set_pins(Pins { power: false, reset: false }) {
    script.report(4)
    order = script.next_order().1
    expect (script.session.signal is none) == (order is :set_pins(_) | :send(_, :restart))
  }
}

test "a report stands in the search that follows a restart" {
  var script = online()
  while script.next_order().1 is not :send(_, :restart) {}
  script.report(3)
  script.answer(:ask_sim, :sim(:locked(3)), 4s)
  script.answer(:unlock(code()), :ok)
  script.answer(:ask_network, :network(:searching))
  expect script.session.signal == 3
}

test "the signal outlasts the loss of a stage above the network" {
  var script = online()
  script.report(4)
  script.session.receive_notice(each(Notice.session_down, Notice.data_down), script.now)
  script.confirm_registered()
  script.answer(:ask_data, :attached(false))
  script.answer(:attach, :failed)
  expect script.session.signal == 4
}

test "a higher stage that works shows that the network came back unannounced" {
  var script = powered_up()
  script.confirm_registered()
  script.session.receive_notice(:network_down, script.now)
  script.report(4)

  is_attached = each(true, false)
  script.answer(:ask_data, :attached(is_attached))
  if is_attached {
    script.answer(:ask_session, :session_open(false))
  } else {
    script.answer(:attach, :ok)
  }

  script.answer(:open, :failed)
  expect script.session.signal == 4

  script.answer(:ask_sim, :sim(:ready))
  script.answer(:ask_network, each(Reply.network(:searching), Reply.network(:off)))
  expect script.session.signal is none
}
