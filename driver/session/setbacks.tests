// A stage is lost.

test "a dropped session is reopened at once, with or without a notice" {
  var script = online()
  if each(true, false) {
    script.session.receive_notice(:session_down, script.now)
  } else {
    script.answer(:ask_session, :session_open(false), 5s)
  }

  expect script.session.status == :down(:dropped)
  script.reopen()
}

test "a session that keeps dropping is backed off, until it has held for a while" {
  var script = online()
  for delay in [0s, 1s, 2s, 4s] {
    script.session.receive_notice(:session_down, script.now)
    script.reopen(delay)
  }

  for _ in 0..6 { script.answer(:ask_session, :session_open(true), 5s) }
  script.session.receive_notice(:session_down, script.now)
  script.reopen(0s)
}

test "a data service that keeps dropping is backed off too" {
  var script = online()
  for delay in [0s, 1s, 2s, 4s] {
    script.session.receive_notice(:data_down, script.now)
    script.reopen(delay)
  }
}

test "an answer that was overtaken by a loss doesn't bring the session back" {
  var script = online()
  tag = script.expect_command(:ask_session, 5s)
  script.session.receive_notice(:data_down, script.now)
  script.session.receive_reply(tag, :session_open(true), script.now)
  expect script.session.status == :down(:detached)
}

test "a session that outlives a short fade is kept" {
  var script = online()
  script.session.receive_notice(:network_down, script.now)
  expect script.session.status == :down(:searching)
  script.session.receive_notice(:network_up, script.now)
  script.confirm_registered()
  script.answer(:ask_data, :attached(true))
  script.answer(:ask_session, :session_open(true))
  expect script.session.status == :online
}

test "a network that comes back ends the wait, whether it was missing or had refused" {
  var script = powered_up()
  script.answer(:ask_sim, :sim(:ready))
  script.answer(:ask_network, each(Reply.network(:searching), Reply.network(:denied)))
  script.now += 1s
  script.session.receive_notice(:network_up, script.now)
  script.confirm_registered(0s)
}

test "a step that needs the network is given up as soon as the network is lost" {
  var script = powered_up()
  script.confirm_registered()
  script.answer(:ask_data, :attached(false))
  if each(true, false) { script.answer(:attach, :ok) }
  _ = script.next_order()
  script.session.receive_notice(:network_down, script.now)
  expect script.session.status == :down(:searching)
  _ = script.expect_command(:ask_sim, 5s)
}

test "searches that each end within ten minutes never turn the radio off" {
  var script = powered_up()
  for _ in 0..3 {
    script.reopen()
    script.session.receive_notice(:network_down, script.now)
    for _ in 0..110 {
      script.answer(:ask_sim, :sim(:ready), 5s)
      script.answer(:ask_network, :network(:searching))
    }

    script.session.receive_notice(:network_up, script.now)
  }
}

// A stage can't be set up.

// Fails a step that needs the network, or lets its 30 seconds pass without a reply.
fn Script.fail_step(edit self, command: Command, is_answered: Bool) {
  tag = @expect_command(command)
  if is_answered { return @session.receive_reply(tag, :failed, @now) }
  @now += 30s
}

test "three failures to attach turn the radio off, whether or not they were answered" {
  is_answered = each(true, false)
  var script = powered_up()
  for delay in [0s, 0s, 1s] {
    script.find_data_missing(delay)
    script.fail_step(:attach, is_answered)
  }

  script.find_data_missing(2s)
  _ = script.expect_command(:radio_off)
}

test "a network that's announced again is only spared if it was lost in between" {
  was_lost = each(true, false)
  var script = powered_up()
  for delay in [0s, 0s, 1s] {
    script.find_data_missing(delay)
    script.answer(:attach, :failed)
  }

  script.find_data_missing(2s)
  if was_lost { script.session.receive_notice(:network_down, script.now) }
  script.session.receive_notice(:network_up, script.now)
  if was_lost { script.find_data_missing(0s) }
  _ = script.expect_command(if was_lost { :attach } else { :radio_off })
}

test "failures to attach are forgotten once it has attached, even if that was never answered" {
  var script = powered_up()
  for delay in [0s, 0s] {
    script.find_data_missing(delay)
    script.fail_step(:attach, is_answered: true)
  }

  script.find_data_missing(1s)
  if each(true, false) {
    script.answer(:attach, :ok)
  } else {
    script.fail_step(:attach, is_answered: false)
    script.find_session_missing(2s)
  }

  script.answer(:open, :ok)
  script.session.receive_notice(:data_down, script.now)
  script.now += 30s
  script.find_data_missing(0s)
  script.fail_step(:attach, is_answered: true)
  script.now += 30s
  script.find_data_missing(0s)
  _ = script.expect_command(:attach)
}

test "a session that won't open gets a fresh attachment, and then a fresh radio" {
  var script = powered_up()
  script.fail_to_open([0s, 0s, 1s])
  script.find_session_missing(2s)
  script.answer(:detach, :ok)
  script.fail_to_open([0s, 4s, 8s])
  script.find_session_missing(16s)
  script.answer(:radio_off, :ok)
  script.answer(:ask_sim, :sim(:ready))
  script.answer(:ask_network, :network(:off))
  script.answer(:radio_on, :ok)
  expect script.session.status == :down(:searching)
}

test "an attachment that the network dropped gets three tries of its own when it's made again" {
  var script = powered_up()
  script.fail_to_open([0s, 0s, 1s])
  script.find_data_missing(2s)
  script.answer(:attach, :ok)
  script.answer(:open, :failed)
  script.fail_to_open([4s, 8s])
  script.find_session_missing(16s)
  _ = script.expect_command(:detach)
}

test "three sessions that are never answered, or carry no audio, get a fresh attachment" {
  is_opened = each(true, false)
  var script = powered_up(audio_timeout: 3s)
  var delay = 0s
  for next_delay in [0s, 1s, 2s] {
    script.find_session_missing(delay)
    if is_opened {
      script.answer(:open, :ok)
      script.answer(:close, :ok, 3s + next_delay)
    } else {
      script.fail_step(:open, is_answered: false)
      delay = next_delay
    }
  }

  script.find_session_missing(delay)
  _ = script.expect_command(:detach)
}

// The network is slow.

// How many seconds short of five minutes a step takes.
type Margin = Int where 0 <= it < 300

// A step that has no margin is never answered.
data Delays { attach: Margin?, open: Margin? }

// Unlike the simulator's, this network forgets a step when the stage below it is taken down, so no
// step can succeed by luck.
data SlowNetwork {
  delays: Delays,
  reply_delay: Duration,
  is_radio_on: Bool = true,
  attaches_at: MonotonicTime? = none,
  opens_at: MonotonicTime? = none,
}

fn is_reached(time: MonotonicTime?, now: MonotonicTime) -> Bool { time is some(it) and now >= it }

// Carries out a command, and returns its reply. The keeper has to find a step's outcome by asking.
fn SlowNetwork.run(edit self, command: Command, now: MonotonicTime) -> Reply? {
  match command {
    :ask_sim => return :sim(:ready)
    :ask_network => return :network(if @is_radio_on { :registered } else { :off })
    :ask_data => return :attached(is_reached(@attaches_at, now))
    :ask_session => return :session_open(is_reached(@opens_at, now))
    :attach => @attaches_at = @attaches_at else (now + 5m - (try @delays.attach) * 1s)
    :open => @opens_at = @opens_at else (now + 5m - (try @delays.open) * 1s)
    :radio_on => @is_radio_on = true
    :radio_off => (@is_radio_on, @attaches_at, @opens_at) = (false, none, none)
    :detach => (@attaches_at, @opens_at) = (none, none)
    else => panic("the modem is healthy, and no session is left")
  }

  if command is :attach | :open { none } else { :ok }
}

fn Script.serve(edit self, edit network: SlowNetwork) -> Command {
  :send(tag, command) = @next_order().1 else panic("the modem is healthy")
  reply = network.run(command, @now)
  @now += network.reply_delay
  if reply is some(answer) { @session.receive_reply(tag, answer, @now) }
  command
}

test "steady delays connect within thirty minutes, or keep getting the radio turned off" (
  earlier: Delays,
  earlier_tens_of_seconds: u8,
  delays: Delays,
  is_modem_slow: Bool,
) {
  var script = powered_up()
  var network = SlowNetwork { delays: earlier, reply_delay: if is_modem_slow { 1s } else { 0s } }
  changes_at = script.now + Int(earlier_tens_of_seconds) * 10s
  while script.now < changes_at { _ = script.serve(edit network) }

  network = SlowNetwork { ..network, delays, opens_at: none }
  script.session.receive_notice(:session_down, script.now)
  var deadline = script.now + 30m
  while script.session.status is not :online and script.now < changes_at + 2h {
    command = script.serve(edit network)
    expect script.now <= deadline
    if command is :radio_off and (delays.attach is none or delays.open is none) {
      deadline = script.now + 30m
    }
  }
}
