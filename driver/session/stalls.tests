test "a session whose audio has stopped is closed and reopened" {
  var script = online(audio_timeout: 8s)
  script.answer(:ask_session, :session_open(true), 5s)
  script.session.heard_audio(script.now)
  script.answer(:ask_session, :session_open(true), 5s)
  script.answer(:close, :ok, 3s)
  expect script.session.status == :down(:stalled)
  script.reopen()
}

test "a session whose audio has stopped is still closed after a short fade" {
  var script = online(audio_timeout: 3s)
  _ = script.expect_command(:close, 3s)
  script.session.receive_notice(:network_down, script.now)
  script.session.receive_notice(:network_up, script.now)
  _ = script.expect_command(:close, 2s)
}

// The session has just stalled for the third time in a row, so CLOSE is due in two seconds.
fn stalled() -> Script {
  var script = online(audio_timeout: 3s)
  for delay in [3s, 4s] {
    script.answer(:close, :ok, delay)
    script.reopen()
  }

  script.now += 3s
  expect script.session.advance(script.now) is none and script.session.status == :down(:stalled)
  script
}

test "audio calls off the close until the last moment, and the session is then asked about" {
  var script = stalled()
  script.now += each(0s, 1s, 2s)
  script.session.heard_audio(script.now)
  script.confirm_registered()
  script.answer(:ask_data, :attached(true))
  expect script.session.status == :down(:stalled)
  if each(true, false) {
    script.answer(:ask_session, :session_open(true))
    _ = script.expect_command(:close, 3s + 4s)
  } else {
    script.answer(:ask_session, :session_open(false))
    _ = script.expect_command(:open)
  }
}

test "audio doesn't call off a CLOSE that has been sent" {
  var script = stalled()
  _ = script.expect_command(:close, 2s)
  script.session.heard_audio(script.now)
  script.answer(:close, :error, 2s)
  script.session.heard_audio(script.now)
  _ = script.expect_command(:close, 1s)
}

test "audio calls off the close during a fault, and none of the fault's waits or remedies" {
  var script = stalled()
  script.session.line_damaged(script.now)
  for _ in 0..each(1..=14) { _ = script.next_order() }

  var unaware = copy script
  script.session.heard_audio(script.now)
  for _ in 0..14 { expect script.next_order() == unaware.next_order() }

  while script.next_order().1 is not :send(_, :sync) {}
  script.session.receive_reply(script.session.exchange.last_tag, :ok, script.now)
  _ = script.expect_command(:ask_sim)
}

// The setbacks that a session can outlive.
type Interruption = damage | fade

// Each comes after that many tenths of a second online.
type Interruptions = List<(u8, Interruption)> where it.size <= 12

// Stays online for a tenth of a second, unless the keeper closes the session.
fn Script.stay_online(edit self, has_audio: Bool) -> Bool {
  @now += 100ms
  if has_audio { @session.heard_audio(@now) }
  if @session.advance(@now) is some(:send(tag, command)) {
    if command is :close { return false }
    @session.receive_reply(tag, :session_open(true), @now)
  }

  expect @session.status == :online
  true
}

// Each takes a few seconds, and ends with the same session found open.
fn Script.interrupt(edit self, interruption: Interruption) {
  match interruption {
    :damage => {
      @session.line_damaged(@now)
      _ = @expect_command(:sync)
      @answer(:sync, :ok, 3s)
      @confirm_registered()
    }
    :fade => {
      @session.receive_notice(:network_down, @now)
      @confirm_registered(5s)
    }
  }

  @answer(:ask_data, :attached(true))
  @answer(:ask_session, :session_open(true))
}

test "a silent session is online for just the audio timeout, however it's interrupted" (
  interruptions: Interruptions,
) {
  var script = online(audio_timeout: 30s), silence = 0s
  for (tenths, interruption) in interruptions {
    for _ in 0..tenths {
      silence += 100ms
      expect script.stay_online(has_audio: false) == (silence < 30s)
      if silence == 30s { return }
    }

    script.interrupt(interruption)
  }
}

test "a new session gets the whole audio timeout, however the last one ended" {
  var script = online(audio_timeout: 3s)
  for _ in 0..20 { expect script.stay_online(has_audio: false) }
  if each(true, false) {
    script.session.receive_notice(:network_down, script.now)
    script.reopen(5s)
  } else {
    // An earlier OPEN can finish late, so that the new session is found already open.
    script.answer(:close, :ok, 1s)
    script.confirm_registered()
    script.answer(:ask_data, :attached(true))
    script.answer(:ask_session, :session_open(true))
  }

  for _ in 0..29 { expect script.stay_online(has_audio: false) }
}

test "audio that comes during an interruption ends the silence" {
  var script = online(audio_timeout: 3s)
  for _ in 0..20 { expect script.stay_online(has_audio: false) }
  script.session.receive_notice(:network_down, script.now)
  script.confirm_registered(5s)
  script.session.heard_audio(script.now)
  script.answer(:ask_data, :attached(true))
  script.answer(:ask_session, :session_open(true))
  _ = script.expect_command(:close, 3s)
}

test "a session only ends the backoff once it has carried audio for thirty seconds" {
  (polls_with_audio, delay) = each((5, 1s), (6, 0s))
  var script = online(audio_timeout: 1m)
  script.session.receive_notice(:session_down, script.now)
  script.reopen()
  for at in 0..8 {
    tag = script.expect_command(:ask_session, 5s)
    if at < polls_with_audio { script.session.heard_audio(script.now) }
    script.session.receive_reply(tag, :session_open(true), script.now)
  }

  script.session.receive_notice(:session_down, script.now)
  script.reopen(delay)
}

test "the backoff ends after just thirty seconds online, however they're interrupted" (
  interruptions: Interruptions,
  has_audio: Bool,
) {
  var script = online(audio_timeout: if has_audio { 1s } else { none }), worked = 0s
  script.session.receive_notice(:session_down, script.now)
  script.reopen()
  for (tenths, interruption) in interruptions {
    for _ in 0..tenths { expect script.stay_online(has_audio) }
    worked += Int(tenths) * 100ms
    script.interrupt(interruption)
  }

  script.session.receive_notice(:session_down, script.now)
  script.reopen(if worked >= 30s { 0s } else { 1s })
}
